// Moving work through the page. What the server accepts is tested in moves.tests.
import calls { Edit }
import test_tabs { BrowserTab, css }
import server/scenarios { TestClient, becomes_true, move_clock, set_disk_fault, wait }
import ../share/days { march }
import ../share/work { Note, Work }
import ./bookings
import ./helpers {
  book_march, change_rules, drilling, kitchen, laid_out, noisy_weeks, overrule, picks_in_march,
  resident, seen_in_march, water, work_of,
}
import ./main { play }
import ./page_helpers { captions, choose, fits_a_phone, press_all_while_saving, try_pressing }

with scenarios

// Ticks these days in a home's list of its own work, and goes on to the planner.
fn start_moving(client: TestClient, home_id: Str, dates: [Int]) -> BrowserTab {
  tab = client.open_tab("/homes/{home_id}")
  for date in dates { tab.click("Pick {days.label(march(date))}") }
  tab.click("Move {dates.size.with_noun("day", "days")}")
  tab
}

fn pairs(tab: BrowserTab) -> List<Text> { tab.texts(css(".pairs b")) }

test "a resident picks work, sees the planner without it, checks the pairs, and moves it"
    with test_tabs {
  play(() => {
    (manager, ann) = kitchen()
    book_march(resident(manager, "cy", "2C"), [8])
    tab = start_moving(ann.client, ann.home, [10, 8, 9])
    expect captions(tab, [8, 9, 10]) == ["Noisy for 2B", "", ""]
    expect tab.texts(css(".suggestions b")) == ["Mon, Mar 8"] and not tab.is_visible("Reason")

    choose(tab, [9, 10])
    expect captions(tab, [11]) == ["Full for 2B"] and tab.is_disabled("Move 3 days")
    expect tab.is_visible("Choose 1 more day, so that each job has one.")
    choose(tab, [8])
    expect tab.is_visible("Those are the same days, so nothing would move.")
      and tab.is_disabled("Move 3 days")
    choose(tab, [9, 10, 12, 11, 15])
    expect tab.is_visible("Drop 1 day, so that each job has just one.")
      and tab.is_disabled("Move 3 days")
    tab.click("Drop Mon, Mar 15")

    tab.reload()
    expect pairs(tab)
      == ["Mon, Mar 8 stays", "Tue, Mar 9 → Thu, Mar 11", "Wed, Mar 10 → Fri, Mar 12"]
    expect tab.texts(css(".pairs small"))
      == ["Drilling · Morning · Tiles off", "Sanding · All day", "Sawing · All day"]
    expect tab.texts(css(".effect .meter")) == ["3 of 3", "3 of 3", "3 of 3"]
      and tab.count(css(".pips .heard")) == 1
    tab.click("Move 3 days")
    expect tab.is_visible("The work has been moved.")
    expect tab.texts(css("#own .date")) == ["Mon, Mar 8", "Thu, Mar 11", "Fri, Mar 12"]

    // Once they're moved, they aren't offered again.
    tab.back()
    expect pairs(tab).is_empty() and tab.is_visible("Tick the work to move.")
  })
}

test "today's work can't be picked, and a ticked job that's canceled isn't counted" with test_tabs {
  play(() => {
    (_, ann) = kitchen()
    book_march(ann, [1])
    tab = ann.client.open_tab("/")
    expect not tab.is_visible("Pick Mon, Mar 1") and tab.is_disabled("Move")
    for label in [
      "Pick Mon, Mar 8", "Pick Tue, Mar 9", "Cancel Tue, Mar 9", "Cancel the day", "Move 1 day",
    ] {
      tab.click(label)
    }

    expect pairs(tab) == ["Mon, Mar 8 → …"]
    expect tab.texts(css(".work-to-move label"))
      == ["Drilling on Mon, Mar 8", "Sawing on Wed, Mar 10"]
  })
}

test "the form says that work which is moved to today can't be moved again" with test_tabs {
  play(() => {
    (_, ann) = kitchen()
    tab = start_moving(ann.client, ann.home, [8])
    hint = "Today has begun, so work that's moved to it can't be moved again."
    expect not tab.is_visible(hint)
    choose(tab, [1])
    expect tab.is_visible(hint)
    tab.click("Move 1 day")
    expect work_of(ann) == "1 drilling, 9 sanding, 10 sawing"
  })
}

test "a job that's changed at any time after its tick has to be picked again, even after a reload"
    with test_tabs {
  is_early = each(false, true)
  play(() => {
    (_, ann) = kitchen()
    tab = ann.client.open_tab("/")
    tab.click("Pick Mon, Mar 8")
    if not is_early { tab.click("Move 1 day") }
    _ = ann.client.send(
      Server.bookings.change(ann.home, march(8), Edit.of(drilling, Work { note: "Tiles on" }))
    )
    wait(5s)
    if is_early { tab.click("Move 1 day") }
    choose(tab, [16])
    tab.reload()
    expect tab.is_visible("This work has been changed since you picked it.")
      and tab.is_disabled("Move 1 day")
    expect tab.texts(css(".pairs small")) == ["Drilling · All day · Tiles on"]

    tab.click("Pick Mon, Mar 8 again")
    tab.click("Move 1 day")
    expect work_of(ann) == "9 sanding, 10 sawing, 16 drilling"
  })
}

test "a picked job that's canceled, or whose day begins, can be left out" with test_tabs {
  play(() => {
    (_, ann) = kitchen()
    tab = start_moving(ann.client, ann.home, [8, 9, 10])
    choose(tab, [15])
    ann.client.send(Server.bookings.cancel(seen_in_march(ann, 9, Work { kind: :sanding })))
    move_clock(24h * 7)
    tab.reload()
    expect tab.texts(css(".pairs .alert p")) == [
      "This day has already begun, so its work can't be moved.",
      "This work has been canceled or moved since you picked it.",
    ]

    for label in ["Leave out Mon, Mar 8", "Leave out Tue, Mar 9", "Move 1 day"] { tab.click(label) }
    expect work_of(ann) == "8 drilling, 15 sawing"
  })
}

test "a manager starts from the Bookings screen, adds more of that home's work, and says why"
    with test_tabs {
  play(() => {
    (manager, ann) = kitchen()
    book_march(ann, [1])
    office = manager.open_tab("/bookings")
    expect not office.is_visible("Move 2A on Mon, Mar 1")
    for label in ["Move 2A on Tue, Mar 9", "Drilling on Mon, Mar 8", "Sawing on Wed, Mar 10"] {
      office.click(label)
    }

    choose(office, [9, 10, 11])
    office.type("Reason", " ")
    office.click("Move 3 days")
    expect office.is_visible("Say why, in up to 200 characters.") and pairs(office).size == 3

    office.type("Reason", water)
    office.click("Move 3 days")
    expect office.texts(css(".alert p")) == [water]
    expect work_of(ann) == "1 drilling, 9 drilling, 10 sanding, 11 sawing"
  })
}

test "a move that's half made outlasts a reload or a detour, which picks nothing afresh"
    with test_tabs {
  is_reload = each(false, true)
  play(() => {
    (manager, ann) = kitchen()
    office = start_moving(manager, ann.home, [9, 10])
    for label in ["Drilling on Mon, Mar 8", "Sawing on Wed, Mar 10"] { office.click(label) }
    choose(office, [15, 16])
    office.type("Reason", water)
    wait(2s)
    if not is_reload { office.click("Bookings") }
    _ = ann.client.send(Server.bookings.change(ann.home, march(8), Edit.of(drilling, Work {})))
    if is_reload { office.reload() } else { office.back() }

    expect pairs(office) == ["Mon, Mar 8 → Mon, Mar 15", "Tue, Mar 9 → Tue, Mar 16"]
    expect office.is_visible("Pick Mon, Mar 8 again") and office.value("Reason") == water
  })
}

test "work can be moved on a phone, with nothing off the side of the screen" with test_tabs {
  set_time_limit(5m)
  play(() => {
    (manager, ann) = kitchen()
    tab = manager.open_tab("/homes/{ann.home}")
    tab.resize(360, 800)
    for label in ["Pick Mon, Mar 8", "Pick Tue, Mar 9"] { tab.click(label) }
    expect not tab.overflows_horizontally(css("main"))
    tab.click("Move 2 days")
    expect ask_for_earliest(tab, "2027-03-15") == "Mon, Mar 15; Tue, Mar 16"
    expect fits_a_phone(tab, "main :is(input, button, li)")
    tab.type("Reason", water)
    tab.click("Move 2 days")
    expect work_of(ann) == "10 sawing, 15 drilling, 16 sanding"
  })
}

test "the most that can be picked is moved at once, through the page and a reload" with test_tabs {
  set_time_limit(5m)
  play(() => {
    manager = laid_out()
    change_rules(manager, rules => { rules.weekly_limit = 7 })
    ann = resident(manager, "ann", "2A")
    dates = List.filled_by(180, i => i + 2)
    book_march(ann, dates, Work { note: Note("é".repeat(200)) })
    picked = picks_in_march(ann, dates).map(it => "{it.day}-{it.revision}").join("_")
    tab = ann.client.open_tab("/homes/{ann.home}/move?picked={picked}")
    tab.click("Weekends will do")
    _ = ask_for_earliest(tab, "2027-03-01")
    tab.reload()
    tab.click("Move 180 days")
    expect ann.client.send(Server.bookings.upcoming(ann.home)).map(own => own.booked.day)
      == dates.map(date => march(date - 1))
  })
}

// ## While a move is being saved

test "a move that's overtaken on its way says who lacks room, and the choice stays" with test_tabs {
  play(() => {
    (manager, ann) = kitchen()
    cy = resident(manager, "cy", "2C")
    tab = start_moving(ann.client, ann.home, [8, 9, 10])
    choose(tab, [9, 10, 11])
    tab.set_network(:late_request(2s))
    tab.click("Move 3 days")
    book_march(cy, [8])
    expect becomes_true(
      10s,
      () => tab.has_text(css("form.card"), "Thu, Mar 11 would be a noisy day too many for 2B."),
    )
    expect pairs(tab)
      == ["Mon, Mar 8 → Tue, Mar 9", "Tue, Mar 9 → Wed, Mar 10", "Wed, Mar 10 → Thu, Mar 11"]
    expect work_of(ann) == "8 drilling, 9 sanding, 10 sawing"
  })
}

test "a move goes through once, whatever the network does" with test_tabs {
  play(() => {
    (_, ann) = kitchen()
    tab = start_moving(ann.client, ann.home, [8, 9, 10])
    choose(tab, [9, 10, 11])
    tab.set_network(each(:lost_request(1), :lost_reply(1), :repeat(5s)))
    tab.click("Move 3 days")
    wait(45s)
    expect tab.texts(css("#own .date")) == ["Tue, Mar 9", "Wed, Mar 10", "Thu, Mar 11"]
  })
}

test "nothing on the screen changes a move that's being saved" with test_tabs {
  play(() => {
    (manager, ann) = kitchen()
    book_march(resident(manager, "cy", "2C"), [17])
    tab = start_moving(ann.client, ann.home, [8])
    tab.type("Not before", "2027-03-22")
    choose(tab, [15])
    set_disk_fault(:slow(6s))
    tab.click("Move 1 day")
    for label in [
      "Mon, Mar 15",
      "Tue, Mar 16",
      "Add Wed, Mar 17",
      "Sanding on Tue, Mar 9",
      "Earliest days that fit",
    ] {
      try_pressing(tab, label)
      expect pairs(tab) == ["Mon, Mar 8 → Mon, Mar 15"]
    }

    expect becomes_true(10s, () => tab.is_visible("The work has been moved."))
    expect work_of(ann) == "9 sanding, 10 sawing, 15 drilling"
  })
}

test "whatever is pressed meanwhile, a move is saved as it was shown, or fails and stays so"
    with test_tabs {
  set_time_limit(5m)
  is_saved = each(true, false)
  play(() => {
    (manager, ann) = kitchen()
    book_march(resident(manager, "cy", "2C"), [17])
    tab = start_moving(ann.client, ann.home, [8, 9])
    tab.type("Not before", "2027-03-22")
    choose(tab, [15, 16])
    press_all_while_saving(tab, "Move 2 days", is_saved, () => {
      (pairs(tab) + tab.texts(css(".work-to-move label:has(:checked)"))).join("; ")
    })

    if is_saved {
      expect work_of(ann) == "10 sawing, 15 drilling, 16 sanding"
    } else {
      expect pairs(tab) == ["Mon, Mar 8 → Mon, Mar 15", "Tue, Mar 9 → Tue, Mar 16"]
      for label in ["Sanding on Tue, Mar 9", "Earliest days that fit", "Move 1 day"] {
        tab.click(label)
      }

      expect work_of(ann) == "9 sanding, 10 sawing, 22 drilling"
    }
  })
}

// ## The earliest days that fit

fn ask_for_earliest(tab: BrowserTab, first: Str) -> Text {
  tab.type("Not before", first)
  tab.click("Earliest days that fit")
  tab.texts(css(".chosen button")).join("; ")
}

test "the earliest days that fit replace the choice if there are enough, and nothing is saved"
    with test_tabs {
  play(() => {
    (manager, ann) = kitchen()
    book_march(resident(manager, "cy", "2C"), [8])
    tab = start_moving(ann.client, ann.home, [8, 9, 10])
    choose(tab, [22])
    expect ask_for_earliest(tab, "2027-03-09") == "Tue, Mar 9; Wed, Mar 10; Mon, Mar 15"
    expect ask_for_earliest(tab, "2027-03-12") == "Fri, Mar 12; Mon, Mar 15; Tue, Mar 16"
    tab.click("Weekends will do")
    expect ask_for_earliest(tab, "2027-03-12") == "Fri, Mar 12; Sat, Mar 13; Mon, Mar 15"

    too_few = "There aren't enough days that fit. Sat, Aug 28 is the last that can be booked."
    expect ask_for_earliest(tab, "2027-08-27") == "Fri, Mar 12; Sat, Mar 13; Mon, Mar 15"
    expect tab.is_visible(too_few) and work_of(ann) == "8 drilling, 9 sanding, 10 sawing"

    // The calendar turns to the days that were found.
    expect ask_for_earliest(tab, "2027-08-26") == "Thu, Aug 26; Fri, Aug 27; Sat, Aug 28"
    expect not tab.is_visible(too_few) and tab.count(css(".day[aria-pressed=true]")) == 3
    tab.click("Move 3 days")
    expect work_of(ann) == "179 drilling, 180 sanding, 181 sawing"
    expect not tab.screen().contains("may not have been saved")
  })
}

// Asks as soon as the button lets them, by that or by Enter, and returns the days that it chose.
fn earliest_at_once(tab: BrowserTab, is_by_key: Bool = false) -> Text {
  expect becomes_true(10s, () => tab.is_enabled("Earliest days that fit"))
  if is_by_key { tab.press_in("Not before", "enter") } else { tab.click("Earliest days that fit") }
  wait(5s)
  tab.texts(css(".chosen button")).join("; ")
}

test "the earliest days go by the jobs that are ticked, even just after a tick on a slow connection"
    with test_tabs {
  play(() => {
    (_, ann) = kitchen()
    tab = start_moving(ann.client, ann.home, [8])
    tab.type("Not before", "2027-03-09")
    for earliest in ["Tue, Mar 9; Thu, Mar 11", "Thu, Mar 11"] {
      tab.set_network(:late_reply(3s), only: "for_home")
      tab.click("Sanding on Tue, Mar 9")
      expect earliest_at_once(tab) == earliest
    }
  })
}

// One of the kitchen's jobs is ticked or unticked, and the server's answer to that may be late.
type KitchenJob = Int where 0 <= it < 3
data Tick { job: KitchenJob, is_late: Bool }

// From March 8, with the kitchen's other jobs in place and a limit of 3, just as many days fit that
// week as there are ticks. They're the first weekdays that no other job is on.
fn earliest_by_hand(ticked: [Int]) -> Text {
  free = [8, 9, 10, 11, 12].filter(date => date > 10 or ticked.has(date))
  free[..ticked.size].map(date => days.label(march(date))).join("; ")
}

test "whatever is ticked, and however late the answers are, the earliest days are the same" (
  rounds: [([Tick; 2], Tick?, Bool); 3],
) with test_tabs {
  set_time_limit(5m)
  labels = ["Drilling on Mon, Mar 8", "Sanding on Tue, Mar 9", "Sawing on Wed, Mar 10"]
  play(() => {
    (_, ann) = kitchen()
    tab = start_moving(ann.client, ann.home, [8])
    tab.type("Not before", "2027-03-08")
    for (ticks, third, is_by_key) in rounds {
      for tick in ticks.list() + if third is some(it) { [it] } else { [] } {
        if tick.is_late {
          tab.set_network(:late_reply(3s), only: "for_home", optional: true)
        }

        tab.click(labels[tick.job])
      }

      ticked = [8, 9, 10].filter(date => tab.is_checked(labels[date - 8]))
      if ticked.is_empty() { continue }

      // Enter can be pressed sooner than the button, and may do nothing.
      before = tab.texts(css(".chosen button")).join("; ")
      tab.press_in("Not before", "enter")
      expect [before, earliest_by_hand(ticked)].has(tab.texts(css(".chosen button")).join("; "))
      expect earliest_at_once(tab, is_by_key: is_by_key) == earliest_by_hand(ticked)
    }
  })
}

test "a ticked job that's canceled, or whose day begins, doesn't keep the earliest days waiting"
    with test_tabs {
  play(() => {
    (_, ann) = kitchen()
    tab = start_moving(ann.client, ann.home, [8, 9, 10])
    ann.client.send(Server.bookings.cancel(seen_in_march(ann, 9, Work { kind: :sanding })))
    move_clock(24h * 7)
    wait(5s)
    expect ask_for_earliest(tab, "2027-03-15") == "Mon, Mar 15; Tue, Mar 16; Wed, Mar 17"
  })
}

test "a stopped day isn't offered to its own home's move, but can be chosen by hand"
    with test_tabs {
  play(() => {
    manager = laid_out()
    ann = resident(manager, "ann", "2A")
    book_march(ann, [1, 8])
    overrule(manager, ann, 1)
    tab = start_moving(ann.client, ann.home, [8])
    expect tab.count(css(".suggestions b")) == 0
    expect ask_for_earliest(tab, "2027-03-01") == "Tue, Mar 2"

    choose(tab, [2, 1])
    tab.click("Move 1 day")
    expect tab.texts(css(".job.own")) == ["2A Drilling"] and tab.count(css(".alert")) == 0
    expect noisy_weeks(manager, "2B") == [1, 0, 0]
  })
}
