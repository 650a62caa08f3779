import test_tabs { BrowserTab, css }
import server/scenarios { becomes_true, kill, move_clock, set_disk_fault, start, wait }
import ../share/days { march }
import ../share/work { Work }
import ./bookings
import ./helpers { Resident, book_march, change_rules, kitchen, laid_out, resident }
import ./homes
import ./main { play }
import ./page_helpers { captions, press_all_while_saving, try_pressing }

with scenarios

// A home of the three-by-three block, counted along each floor from 1A, and a date in March.
type Place = Int where 0 <= it < 9
type Date = Int where 1 <= it <= 10

// The limit of 3, worked out from where the homes are, with none of the app's code.
fn is_bearable(jobs: [(Place, Date)]) -> Bool {
  for home in 0..9 {
    heard =
      jobs.filter(((place, _)) => (place / 3 - home / 3).abs() + (place % 3 - home % 3).abs() == 1)
    for week in 0..2 {
      dates = heard.map(job => job.1).filter(date => (date - 1) / 7 == week)
      if Set.of(dates).size > 3 { return false }
    }
  }

  true
}

test "the planner offers, and the server takes, just the bookings that a plain model allows" (
  attempts: [(Place, Date, Date); 12],
) {
  set_time_limit(5m)
  play(() => {
    manager = laid_out()
    ids = manager.send(Server.homes.list()).map(home => home.id)
    var jobs = List<(Place, Date)>()
    for (place, first, second) in attempts {
      wanted = [(place, first), (place, second)]
      is_allowed = not wanted.any(job => jobs.has(job)) and is_bearable(jobs + wanted)

      chosen = [march(first), march(second)]
      offered = manager.send(Server.planning.for_home(ids[place]))
      expect chosen.all(day => offered.verdict(chosen, day) is :open(_)) == is_allowed

      reply = manager.post_call(Server.bookings.book(ids[place], chosen.list(), Work {}))
      expect reply.status() == if is_allowed { 200 } else { 400 }
      if is_allowed { jobs.extend(wanted) }
    }
  })
}

// ## Planning a move

test "the planner's figures are as if the picked days were gone" {
  play(() => {
    (manager, ann) = kitchen()
    book_march(resident(manager, "cy", "2C"), [8])
    plan = ann.client.send(Server.planning.for_home(ann.home, [8, 9, 10].map(march)))
    expect [8, 9, 10].map(date => plan.already_hearing(march(date)).join(" ")) == ["2B", "", ""]
    expect plan.suggestions([], days.through(march(1), march(35))) == [march(8)]
    expect plan.earliest(march(9), 3, false) == [9, 10, 15].map(march)
    expect plan.earliest(march(12), 3, false) == [12, 15, 16].map(march)
    expect plan.earliest(march(12), 3, true) == [12, 13, 15].map(march)
    expect plan.earliest(march(180), 3, true) == [180, 181].map(march)

    partly = ann.client.send(Server.planning.for_home(ann.home, [march(9)]))
    expect [8, 9, 10].map(date => partly.verdict([], march(date))) == [:booked, :open(0), :booked]
  })
}

test "the picked days are asked about and sent by the names that an open page knows" {
  play(() => {
    (_, ann) = kitchen()
    asking = Server.planning.for_home(ann.home, [march(9)])
    expect asking.body.contains("\"moving\":[{march(9)}]")
    expect ann.client.post_call(asking).contains("\"left_out\":[{march(9)}]")
  })
}

test "the planner leaves out no day that has begun, and nobody else's work" {
  play(() => {
    (manager, ann) = kitchen()
    book_march(ann, [1, 2])
    book_march(resident(manager, "cy", "2C"), [3])
    move_clock(24h)
    expect ann.client.send(Server.planning.for_home(ann.home, [1, 2, 3].map(march)))
      == ann.client.send(Server.planning.for_home(ann.home))
  })
}

// ## Through the page

// Cy lives in 2C, beside 2B and between 1C and 3C. Ann's work reaches 2B, and Di's 2B and 3C.
fn open_planner() -> (BrowserTab, Resident) {
  manager = laid_out()
  change_rules(manager, rules => { rules.quiet_days = [:sunday] })
  ann = resident(manager, "ann", "2A")
  book_march(ann, [2, 3, 4])
  book_march(resident(manager, "di", "3B"), [10])
  tab = resident(manager, "cy", "2C").client.open_tab("/")
  tab.click("Book days")
  (tab, ann)
}

test "a resident takes a suggestion, sees what it means for each neighbor, and books"
    with test_tabs {
  play(() => {
    (tab, _) = open_planner()
    expect tab.texts(css(".suggestions b"))
      == ["Wed, Mar 10", "Tue, Mar 2", "Wed, Mar 3", "Thu, Mar 4"]
    expect tab.texts(css(".suggestions small"))[0] == "Already noisy for 3C and 2B"
    expect captions(tab, [4, 5, 7, 8, 10])
      == ["Noisy for 2B", "Full for 2B", "Quiet day", "", "Noisy for 3C, 2B"]
    expect tab.is_disabled("Fri, Mar 5") and tab.is_disabled("Book")

    tab.click("Add Wed, Mar 10")
    tab.click("Thu, Mar 11")
    tab.click("Tue, Mar 2")
    expect tab.texts(css(".effect .who"))[..3] == ["3C above", "2B next door", "1C below"]
    expect tab.texts(css(".effect .meter"))
      == ["1 of 3", "3 of 3", "1 of 3", "2 of 3", "2 of 3", "2 of 3"]
    expect tab.count(css(".pips .added")) == 6 and tab.count(css(".pips .heard")) == 5

    tab.type("Work", "sanding")
    tab.click("Book 3 days")
    expect tab.is_visible("You've booked 3 days.")
    expect tab.texts(css(".job.own")) == ["2C Sanding", "2C Sanding", "2C Sanding"]
  })
}

// How many pixels from its left edge a part of each card begins.
fn insets(tab: BrowserTab, card: Str, part: Str) -> List<Int> {
  (cards, parts) = (tab.bounding_boxes(css(card)), tab.bounding_boxes(css("{card} {part}")))
  List.filled_by(
    cards.size,
    i => (parts[i].x - cards[i].x).round().to_int() else panic("not a number"),
  )
}

test "a suggestion that fits on one line is flush left with one that doesn't" with test_tabs {
  play(() => {
    (tab, _) = open_planner()
    expect insets(tab, ".suggestions button", "b") == [11, 11, 11, 11]
  })
}

test "all of the planner's cards of a kind begin alike, however wide the window" with test_tabs {
  set_time_limit(5m)
  play(() => {
    (tab, _) = open_planner()
    for width in [360, 600, 900, 1400] {
      tab.resize(width, 900)
      suggested =
        insets(tab, ".suggestions button", "b") + insets(tab, ".suggestions button", "small")
      for found in [suggested, insets(tab, "button.day", ".day-number")] {
        expect found.min() == found.max() and found[0] < 16
      }
    }
  })
}

test "the chosen days are still there after a look at the calendar" with test_tabs {
  play(() => {
    (tab, _) = open_planner()
    tab.click("Wed, Mar 10")
    tab.click("Calendar")
    tab.back()
    expect tab.texts(css(".chosen button")) == ["Wed, Mar 10"]
  })
}

type Detour = other_weeks | link_and_back | back_and_forward | reload | outage

test "a booking that's half made outlasts any detour, and is then booked as it was made"
    with test_tabs {
  set_time_limit(5m)
  detour = Detour.all[each(0..5)]
  play(() => {
    (tab, _) = open_planner()
    for label in ["Thu, Mar 11", "Fri, Mar 12", "Tue, Mar 2", "Drop Fri, Mar 12"] {
      tab.click(label)
    }

    tab.type("Work", "sanding")
    tab.type("Note for your neighbors", "The hall")
    wait(2s)
    match detour {
      :other_weeks => tab.click("Later")
      :link_and_back => {
        tab.click("Calendar")
        tab.back()
      }
      :back_and_forward => {
        tab.back()
        tab.forward()
      }
      :reload => tab.reload()
      :outage => {
        kill()
        wait(1m)
        start([])
        wait(1m)
      }
    }

    expect tab.texts(css(".chosen button")) == ["Tue, Mar 2", "Thu, Mar 11"]
    tab.click("Book 2 days")
    expect tab.texts(css("#own .date")) == ["Tue, Mar 2", "Thu, Mar 11"]
    expect tab.texts(css(".job.own")) == ["2C Sanding", "2C Sanding"]
    expect tab.texts(css("#own small")) == ["All day · The hall", "All day · The hall"]

    // Once they're booked, they aren't offered again.
    tab.back()
    expect tab.count(css(".chosen button")) == 0
  })
}

test "an address that repeats a day, or has them out of order, books each once" with test_tabs {
  play(() => {
    ann = resident(laid_out(), "ann", "2A")
    repeats = "&chosen={march(3)}".repeat(200)
    tab = ann.client.open_tab("/homes/{ann.home}/book?chosen={march(9)}" + repeats)
    expect tab.texts(css(".chosen button")) == ["Wed, Mar 3", "Tue, Mar 9"]
    tab.click("Book 2 days")
    expect tab.texts(css("#own .date")) == ["Wed, Mar 3", "Tue, Mar 9"]
  })
}

test "the days of this week that have passed still count" with test_tabs {
  play(() => {
    (tab, _) = open_planner()
    move_clock(24h * 4)
    tab.reload()
    expect tab.is_disabled("Thu, Mar 4") and captions(tab, [5]) == ["Full for 2B"]
    expect tab.texts(css(".suggestions b")) == ["Wed, Mar 10"]
  })
}

test "the form says that today can't be taken back, and its row can then only be edited"
    with test_tabs {
  play(() => {
    ann = resident(laid_out(), "ann", "2A")
    tab = ann.client.open_tab("/homes/{ann.home}/book")
    hint = "Today has begun, so once it's booked only a manager can cancel it."
    expect not tab.is_visible(hint)
    tab.click("Mon, Mar 1")
    expect tab.is_visible(hint)
    tab.click("Book 1 day")
    expect tab.texts(css("#own .date")) == ["Mon, Mar 1"] and tab.is_visible("Edit Mon, Mar 1")
    expect tab.texts(css("#own button")) == ["Edit"] and tab.count(css("#own input")) == 0
  })
}

test "chosen days that have passed, been booked or become quiet each say so, and can be dropped"
    with test_tabs {
  play(() => {
    manager = laid_out()
    (ann, al) = (resident(manager, "ann", "2A"), resident(manager, "al", "2A"))
    tab = ann.client.open_tab("/homes/{ann.home}/book")
    for label in ["Tue, Mar 2", "Thu, Mar 11", "Fri, Mar 12", "Mon, Mar 15"] { tab.click(label) }
    book_march(al, [11])
    change_rules(manager, rules => { rules.quiet_days = [:friday] })
    move_clock(48h)
    tab.reload()
    expect tab.texts(css("form .alert")) == [
      "Tue, Mar 2 has passed.",
      "Thu, Mar 11 is booked now.",
      "Fri, Mar 12 has become a quiet day.",
    ]
    expect tab.is_disabled("Book 4 days")

    for label in ["Drop Tue, Mar 2", "Drop Thu, Mar 11", "Drop Fri, Mar 12", "Book 1 day"] {
      tab.click(label)
    }

    expect tab.texts(css("#own .date")) == ["Thu, Mar 11", "Mon, Mar 15"]
  })
}

test "a day that costs no neighbor anything is suggested first, once there's work to join"
    with test_tabs {
  play(() => {
    manager = laid_out()
    di = resident(manager, "di", "1A")
    tab = di.client.open_tab("/homes/{di.home}/book")
    nothing_to_join = "There's no other work that you could join in these weeks."
    expect tab.is_visible(nothing_to_join)

    book_march(resident(manager, "bo", "2B"), [10])
    book_march(resident(manager, "cy", "1C"), [9])
    expect becomes_true(5s, () => tab.texts(css(".suggestions b")) == ["Wed, Mar 10", "Tue, Mar 9"])
    expect tab.texts(css(".suggestions small"))
      == ["No extra noisy day for anyone", "Already noisy for 1B"]
    expect not tab.is_visible(nothing_to_join)
  })
}

test "a resident is told when someone else takes the room for a day that they've chosen"
    with test_tabs {
  play(() => {
    (tab, ann) = open_planner()
    tab.click("Fri, Mar 12")
    book_march(ann, [8, 9])
    expect becomes_true(5s, () => tab.is_visible("Fri, Mar 12 would now be too much for 2B."))
    expect tab.is_disabled("Book 1 day")
    wait(1s)
    tab.click("Drop Fri, Mar 12")
    expect tab.is_disabled("Fri, Mar 12")
  })
}

test "a booking that's overtaken on its way is refused, and says why" with test_tabs {
  play(() => {
    (tab, ann) = open_planner()
    tab.click("Fri, Mar 12")
    tab.set_network(:late_request(2s))
    tab.click("Book 1 day")
    book_march(ann, [8, 9])
    expect becomes_true(
      10s,
      () => tab.has_text(css("form"), "would give 2B more than 3 noisy days"),
    )
  })
}

test "a booking goes through once, whatever the network does" with test_tabs {
  play(() => {
    (tab, _) = open_planner()
    tab.click("Fri, Mar 12")
    tab.set_network(each(:lost_request(1), :lost_reply(1), :repeat(5s)))
    tab.click("Book 1 day")
    wait(45s)
    expect tab.texts(css(".job.own")) == ["2C Drilling"]
  })
}

// ## While a booking is being saved

// Returns Ann's planner with March 15 and 16 chosen, and Cy, who lives on the other side of 2B.
fn two_days_chosen() -> (BrowserTab, Resident) {
  manager = laid_out()
  (ann, cy) = (resident(manager, "ann", "2A"), resident(manager, "cy", "2C"))
  tab = ann.client.open_tab("/homes/{ann.home}/book")
  for label in ["Mon, Mar 15", "Tue, Mar 16"] { tab.click(label) }
  (tab, cy)
}

test "the calendar can't change the days of a booking that's being saved" with test_tabs {
  play(() => {
    (tab, _) = two_days_chosen()
    set_disk_fault(:slow(6s))
    tab.click("Book 2 days")
    for label in ["Tue, Mar 16", "Wed, Mar 17"] { try_pressing(tab, label) }
    expect tab.texts(css(".chosen button")) == ["Mon, Mar 15", "Tue, Mar 16"]
    expect becomes_true(10s, () => tab.texts(css("#own .date")) == ["Mon, Mar 15", "Tue, Mar 16"])
  })
}

test "once a slow booking is refused, its days are still chosen and can be changed" with test_tabs {
  play(() => {
    (tab, cy) = two_days_chosen()
    tab.set_network(:late_request(6s), only: "bookings/book")
    tab.click("Book 2 days")
    try_pressing(tab, "Tue, Mar 16")
    book_march(cy, [17, 18, 19])
    wait(10s)
    expect tab.has_text(css("form"), "would give 2B more than 3 noisy days")
    expect tab.texts(css(".chosen button")) == ["Mon, Mar 15", "Tue, Mar 16"]

    for label in ["Drop Mon, Mar 15", "Tue, Mar 16", "Wed, Mar 17", "Book 1 day"] {
      tab.click(label)
    }

    expect tab.texts(css("#own .date")) == ["Wed, Mar 17"]
  })
}

test "whatever is pressed meanwhile, a booking is saved as it was shown, or fails and stays so"
    with test_tabs {
  set_time_limit(5m)
  is_saved = each(true, false)
  play(() => {
    (tab, cy) = two_days_chosen()
    book_march(cy, [17, 38])  // so that these weeks and the later ones each have a suggestion
    wait(5s)
    press_all_while_saving(
      tab,
      "Book 2 days",
      is_saved,
      () => tab.texts(css(".chosen button")).join("; "),
    )
    if is_saved {
      expect tab.texts(css("#own .date")) == ["Mon, Mar 15", "Tue, Mar 16"]
    } else {
      expect tab.texts(css(".chosen button")) == ["Mon, Mar 15", "Tue, Mar 16"]
      for label in ["Drop Tue, Mar 16", "Book 1 day"] { tab.click(label) }
      expect tab.texts(css("#own .date")) == ["Mon, Mar 15"]
    }
  })
}
