import test_tabs { css }
import server/scenarios { TestClient, becomes_true, wait }
import ../share/work { Work }
import ./helpers { book_march, change_home, change_rules, home_named, kitchen, laid_out, resident }
import ./main { play }
import ./page_helpers { check_rows_are_found, search }

with scenarios

// Returns the manager of a block with work on each side of 2B.
fn busy_block() -> TestClient {
  manager = laid_out()
  book_march(resident(manager, "ann", "2A"), [2, 3, 9])
  book_march(resident(manager, "cy", "2C"), [3, 7])
  manager
}

test "the drawing shows each home's noisy days, and who is working" with test_tabs {
  play(() => {
    tab = busy_block().open_tab("/")
    expect tab.texts(css(".tile .meter"))
      == [2, 0, 2, 0, 3, 0, 2, 0, 2].map(count => "{count} of 3")
    expect tab.texts(css(".tile.working strong")) == ["2A", "2C"]
    expect tab.texts(css(".tile .badge")) == ["2 days", "2 days"]
    tab.click("Later")
    expect tab.texts(css(".tile .meter"))
      == [1, 0, 0, 0, 1, 0, 1, 0, 0].map(count => "{count} of 3")
    expect tab.texts(css(".tile .badge")) == ["1 day"]
  })
}

test "a manager is warned when a new wall or a lower limit leaves a home over it" with test_tabs {
  play(() => {
    manager = busy_block()
    book_march(resident(manager, "di", "1A"), [5])
    tab = manager.open_tab("/building")
    expect tab.count(css(".overloads")) == 0

    corner = copy home_named(manager, "1A").id
    change_home(manager, "2B", home => home.neighbors.push(corner))
    change_home(manager, "3C", home => { home.own_limit = 1 })
    expect becomes_true(
      5s,
      () => tab.texts(css(".overloads li")) == [
        "2B has 4 noisy days in the week of Mar 1, and its limit is 3.",
        "3C has 2 noisy days in the week of Mar 1, and its limit is 1.",
      ],
    )

    tab.close()
    wait(24h * 7)
    expect manager.send(Server.overview.overloads()).is_empty()
  })
}

test "the list has each coming job, who hears it, and whom it's too much for" with test_tabs {
  play(() => {
    manager = busy_block()
    change_home(manager, "3A", home => { home.own_limit = 1 })
    wait(48h)
    tab = manager.open_tab("/bookings")
    expect tab.texts(css("tbody tr > :nth-child(1)"))
      == ["Wed, Mar 3", "Wed, Mar 3", "Sun, Mar 7", "Tue, Mar 9"]
    expect tab.texts(css("tbody a")) == ["2A", "2C", "2C", "2A"]
    expect tab.texts(css("tbody td:nth-child(4)")) == ["ann", "cy", "cy", "ann"]
    expect tab.texts(css("tbody td:nth-child(5)"))[2..] == ["1C, 2B, 3C", "1A, 2B, 3A"]
    expect tab.texts(css("tbody .danger")) == ["Over the limit: 3A"]
    expect tab.texts(css(".overloads li"))
      == ["3A has 2 noisy days in the week of Mar 1, and its limit is 1."]
  })
}

test "the list is in order of day, which a press reverses, and a filter keeps" with test_tabs {
  play(() => {
    (manager, _) = kitchen()
    book_march(resident(manager, "di", "3C"), [5, 32])
    (tab, dates) = (manager.open_tab("/bookings"), css("tbody tr > :nth-child(1)"))
    in_order: List<Text> = ["Fri, Mar 5", "Mon, Mar 8", "Tue, Mar 9", "Wed, Mar 10", "Thu, Apr 1"]
    expect tab.texts(dates) == in_order
    tab.click("Day")
    expect tab.texts(dates) == in_order.reversed()
    tab.click("Filter by Home")
    tab.click(css("label", showing: "3C"))
    expect tab.texts(dates) == ["Thu, Apr 1", "Fri, Mar 5"]
  })
}

// ## Searching

test "the search finds a booking by its day, hours, kind, note or warning" with test_tabs {
  play(() => {
    (manager, _) = kitchen()
    book_march(resident(manager, "di", "3C"), [18], Work { kind: :other })
    tab = manager.open_tab("/bookings")
    for words in ["Mon, Mar 8", "morning", "Tiles", "2027-03-08", "Mar 8, 2027 drilling"] {
      expect search(tab, words, column: 1) == ["Mon, Mar 8"]
    }

    for words in ["Other work", "Thu"] { expect search(tab, words, column: 1) == ["Thu, Mar 18"] }
    expect search(tab, "All day", column: 1) == ["Tue, Mar 9", "Wed, Mar 10", "Thu, Mar 18"]
    expect search(tab, "Over the limit", column: 1).is_empty()

    change_rules(manager, rules => { rules.weekly_limit = 2 })
    wait(5s)
    expect search(tab, "Over the limit", column: 1) == ["Mon, Mar 8", "Tue, Mar 9", "Wed, Mar 10"]
  })
}

// March 1 is today, and the last of these is in August.
type Date = Int where 1 <= it <= 180

test "whatever a booking's row shows finds it" (work: Work, date: Date, is_over_limit: Bool)
    with test_tabs {
  set_time_limit(5m)
  play(() => {
    manager = laid_out()
    book_march(resident(manager, "ann", "2A"), [date, date + 1], work)
    if is_over_limit {
      change_home(manager, "3A", home => { home.own_limit = 1 })
    }

    check_rows_are_found(manager.open_tab("/bookings"), 2)
  })
}
