import calls { Edit }
import test_tabs { BrowserTab, css }
import server/scenarios {
  TestClient, becomes_true, checkpoint, kill, move_clock, set_disk_fault, start, wait,
}
import ../share/days { march }
import ../share/work { Note, Work }
import ./bookings
import ./calendar
import ./cancellations
import ./helpers {
  Resident, book_march, change_home, change_rules, drilling, kitchen, laid_out, noisy_weeks,
  notices_of, overrule, picks_in_march, resident, seen_in_march, try_moving, try_picks, water,
  work_of,
}
import ./main { play }
import ./page_helpers { captions, choose, fits_a_phone, press_all_while_saving, try_pressing }
import ./planning
import ./rows { Limit }

with scenarios

test "a partner moves the kitchen a day later, and each job keeps its details and its booker" {
  is_restarted = each(false, true)
  play(() => {
    (manager, ann) = kitchen()
    (al, bo) = (resident(manager, "al", "2A"), resident(manager, "bo", "2B"))
    wait(1m)
    since = checkpoint()
    expect try_moving(al, [10, 8, 9], [11, 10, 9]) == "moved"
    if is_restarted {
      kill()
      start([])
    }

    expect manager.send(Server.overview.upcoming())
        .map(it => (it.booked.day, it.booked.work, it.booker))
      == [
        (march(9), drilling, "ann"),
        (march(10), Work { kind: :sanding }, "ann"),
        (march(11), Work { kind: :sawing }, "ann"),
      ]
    heard = bo.client.send(Server.calendar.of_home(bo.home, 0)).jobs
    expect heard.map(job => job.day) == [9, 10, 11].map(march)
      and noisy_weeks(manager, "2B") == [0, 3, 0]
    expect heard.filter_map(job => job.moved_from) == [8, 9, 10].map(march)

    wait(1m)
    expect notices_of(ann).is_empty()
    expect since.outgoing_calls("MAIL").is_empty()
  })
}

test "an old day that a neighbor still hears from another home makes no room" {
  play(() => {
    (manager, ann) = kitchen()
    book_march(resident(manager, "cy", "2C"), [8])
    expect try_moving(ann, [8, 9, 10], [9, 10, 11])
      == "Thu, Mar 11 would be a noisy day too many for 2B. Nothing was moved."
    expect try_moving(ann, [8, 9, 10], [8, 11, 12]) == "moved"
    expect work_of(ann) == "8 drilling, 11 sanding, 12 sawing"
    expect ann.client.send(Server.calendar.of_home(ann.home, 0)).jobs.map(job => job.moved_from)
      == [none, some(march(9)), some(march(10))]
  })
}

test "a refusal names every neighbor that lacks room, with its own day" {
  play(() => {
    (manager, ann) = kitchen()
    for (name, limit) in [("3A", 1), ("1A", 1), ("2B", 2)] {
      change_home(manager, name, home => { home.own_limit = Limit(limit) })
    }

    expect try_moving(ann, [8, 9, 10], [17, 16, 15])
      == "Tue, Mar 16 would be a noisy day too many for 1A, 3A. Wed, Mar 17 would be a noisy day too many for 2B. Nothing was moved."
  })
}

test "a move is refused, and changes nothing, unless its jobs can move and its days are open" {
  play(() => {
    (manager, ann) = kitchen()
    book_march(ann, [1])
    change_rules(manager, rules => { rules.quiet_days = [:sunday] })
    for client in [ann.client, manager] {
      expect try_moving(Resident { client, home: ann.home }, [1], [2], reason: "No")
        == "Mon, Mar 1 has already begun, so its work can't be moved."
    }

    expect try_moving(ann, [8], [9]) == "2A has already booked Tue, Mar 9."
    expect try_moving(ann, [8], [14]) == "Sun, Mar 14 is a quiet day in this building."
    expect try_moving(ann, [8], [183]) == "Mon, Aug 30 is more than 180 days away."
    expect try_moving(ann, [8], [-1]) == "Sat, Feb 27 has already passed."
    expect try_moving(ann, [8, 9], [16]) == "Choose 2 new days, one for each job that you picked."
    expect try_moving(ann, [8, 9], [9, 8]) == "Those are the same days, so nothing would move."

    picked = picks_in_march(ann, [8])
    neighbor = Resident { client: resident(manager, "bo", "2B").client, home: ann.home }
    expect try_picks(neighbor, picked, [16]) == "You aren't listed as living in that home."

    editing = Server.bookings.change(
      ann.home,
      march(8),
      Edit.of(drilling, Work { ..drilling, note: "Tiles on" }),
    )
    _ = resident(manager, "al", "2A").client.send(editing)
    expect try_picks(ann, picked, [16])
      == "The work on Mon, Mar 8 has been changed since you picked it."
    expect try_moving(ann, [8], [2]) == "moved"
    expect work_of(ann) == "1 drilling, 2 drilling, 9 sanding, 10 sawing"
  })
}

test "naming a day twice neither copies a job nor drops one" {
  play(() => {
    (_, ann) = kitchen()
    expect try_moving(ann, [8, 8], [15, 16]).starts_with("Choose 1 new day,")
    expect try_moving(ann, [8, 9], [15, 15]).starts_with("Choose 2 new days,")
    expect try_moving(ann, [8, 8], [15, 15]) == "moved"
    expect work_of(ann) == "9 sanding, 10 sawing, 15 drilling"
  })
}

test "a pick ends with its job, even if one that looks the same takes its day" {
  play(() => {
    ann = resident(laid_out(), "ann", "2A")
    book_march(ann, [8, 9, 15])
    (shifted, canceled) = (picks_in_march(ann, [9]), picks_in_march(ann, [15]))
    expect try_moving(ann, [8, 9], [9, 10]) == "moved"
    expect try_picks(ann, shifted, [22]).ends_with("has been changed since you picked it.")

    ann.client.send(Server.bookings.cancel(seen_in_march(ann, 15)))
    expect try_picks(ann, canceled, [22])
      == "The work on Mon, Mar 15 has been canceled or moved since you picked it."
    book_march(ann, [15])
    expect try_picks(ann, canceled, [22]).ends_with("has been changed since you picked it.")
  })
}

test "a pick outlasts a save that changes nothing, but not the start of its day" {
  play(() => {
    (_, ann) = kitchen()
    (first, second) = (picks_in_march(ann, [8]), picks_in_march(ann, [9]))
    sanding = Work { kind: :sanding }
    _ = ann.client.send(Server.bookings.change(ann.home, march(9), Edit.of(sanding, sanding)))
    move_clock(24h * 6 + 15h)
    expect try_picks(ann, first + second, [15, 16]).starts_with("Mon, Mar 8 has already begun")
    expect try_picks(ann, second, [16]) == "moved"
  })
}

test "stopped work can't be moved, and work that's moved to its day replaces it" {
  play(() => {
    manager = laid_out()
    ann = resident(manager, "ann", "2A")
    book_march(ann, [1])
    book_march(ann, [8], Work { kind: :sanding })
    overrule(manager, ann, 1)
    expect try_moving(ann, [1], [2]).starts_with("Mon, Mar 1 has already begun")
    expect try_moving(ann, [8], [1]) == "moved" and work_of(ann) == "1 sanding"
    expect notices_of(ann).is_empty()
    expect noisy_weeks(manager, "2B") == [1, 0, 0]
  })
}

test "once a limit is lowered, a day can be moved out of a week that's over it, but not within" {
  play(() => {
    (manager, ann) = kitchen()
    change_rules(manager, rules => { rules.weekly_limit = 2 })
    expect try_moving(ann, [10], [11])
      == "Thu, Mar 11 would be a noisy day too many for 1A, 2B, 3A. Nothing was moved."
    expect manager.send(Server.overview.overloads()).size == 3
    expect try_moving(ann, [10], [15]) == "moved"
    expect manager.send(Server.overview.overloads()).is_empty()
  })
}

test "work on a day that has become quiet stands, and can be moved off it but not onto it" {
  play(() => {
    (manager, ann) = kitchen()
    change_rules(manager, rules => { rules.quiet_days = [:monday] })
    expect work_of(ann) == "8 drilling, 9 sanding, 10 sawing"
    expect try_moving(ann, [8, 9], [8, 11]) == "Mon, Mar 8 is a quiet day in this building."
    expect try_moving(ann, [9], [11]) == "moved" and try_moving(ann, [8], [9]) == "moved"
    expect work_of(ann) == "9 drilling, 10 sawing, 11 sanding"
  })
}

test "a neighbor reads at once where a job last was, and that outlasts an edit" with test_tabs {
  play(() => {
    (manager, ann) = kitchen()
    tab = resident(manager, "bo", "2B").client.open_tab("/")
    marks = css("#coming .moved")
    expect tab.count(marks) == 0 and try_moving(ann, [8, 9, 10], [9, 10, 11]) == "moved"
    expect becomes_true(5s, () => tab.count(marks) == 3)
    expect tab.has_text(css("#coming li:first-child"), "Drilling in 2A")
    expect tab.texts(css("#coming li:first-child :is(b, small)"))
      == ["Tue, Mar 9", "Morning · Tiles off", "Moved from Mon, Mar 8"]

    // The drilling is edited and stays on its day, the sanding moves again, and the 11th is new.
    _ = ann.client.send(Server.bookings.change(ann.home, march(9), Edit.of(drilling, Work {})))
    expect try_moving(ann, [9, 10], [9, 15]) == "moved"
    ann.client.send(Server.bookings.cancel(seen_in_march(ann, 11, Work { kind: :sawing })))
    book_march(ann, [11])
    expect becomes_true(
      5s,
      () => tab.texts(marks) == ["Moved from Mon, Mar 8", "Moved from Wed, Mar 10"],
    )
  })
}

test "the most that can be picked is moved at once, through the page and a reload" with test_tabs {
  set_time_limit(5m)
  play(() => {
    manager = laid_out()
    change_rules(manager, rules => { rules.weekly_limit = 7 })
    ann = resident(manager, "ann", "2A")
    dates = List.filled_by(180, i => i + 2)
    book_march(ann, dates, Work { note: Note("é".repeat(200)) })
    picked = picks_in_march(ann, dates).map(it => "{it.day}-{it.revision}").join("_")
    tab = ann.client.open_tab("/homes/{ann.home}/move?picked={picked}")
    tab.click("Weekends will do")
    _ = ask_for_earliest(tab, "2027-03-01")
    tab.reload()
    tab.click("Move 180 days")
    expect ann.client.send(Server.bookings.upcoming(ann.home)).map(own => own.booked.day)
      == dates.map(date => march(date - 1))
  })
}

test "a move is saved whole and once, with its notice, even if the server crashes or its disk fails" {
  set_time_limit(5m)
  play(() => {
    (manager, ann) = kitchen()
    same_call = manager.with_header("idempotency-key", "kitchen")
    moving =
      Server.moves.move(ann.home, picks_in_march(ann, [8, 9, 10]), [9, 10, 11].map(march), water)
    reading = Server.cancellations.notices(ann.home)
    reply = simulate(() => same_call.post_call(moving))
    saved = (work_of(ann), ann.client.send(reading).size)
    moved = (Text("9 drilling, 10 sanding, 11 sawing"), 1)
    expect saved == moved
      or (saved == ("8 drilling, 9 sanding, 10 sawing", 0) and reply.end is not :status(200))

    same_call.send(moving)
    expect (work_of(ann), ann.client.send(reading).size) == moved
  })
}

// ## Planning a move

test "the planner's figures are as if the picked days were gone" {
  play(() => {
    (manager, ann) = kitchen()
    book_march(resident(manager, "cy", "2C"), [8])
    plan = ann.client.send(Server.planning.for_home(ann.home, [8, 9, 10].map(march)))
    expect [8, 9, 10].map(date => plan.already_hearing(march(date)).join(" ")) == ["2B", "", ""]
    expect plan.suggestions([], days.through(march(1), march(35))) == [march(8)]
    expect plan.earliest(march(9), 3, false) == [9, 10, 15].map(march)
    expect plan.earliest(march(12), 3, false) == [12, 15, 16].map(march)
    expect plan.earliest(march(12), 3, true) == [12, 13, 15].map(march)
    expect plan.earliest(march(180), 3, true) == [180, 181].map(march)

    partly = ann.client.send(Server.planning.for_home(ann.home, [march(9)]))
    expect [8, 9, 10].map(date => partly.verdict([], march(date))) == [:booked, :open(0), :booked]
  })
}

test "the planner leaves out no day that has begun, and nobody else's work" {
  play(() => {
    (manager, ann) = kitchen()
    book_march(ann, [1, 2])
    book_march(resident(manager, "cy", "2C"), [3])
    move_clock(24h)
    expect ann.client.send(Server.planning.for_home(ann.home, [1, 2, 3].map(march)))
      == ann.client.send(Server.planning.for_home(ann.home))
  })
}

// ## Through the page

// Ticks these days in a home's list of its own work, and goes on to the planner.
fn start_moving(client: TestClient, home_id: Str, dates: [Int]) -> BrowserTab {
  tab = client.open_tab("/homes/{home_id}")
  for date in dates { tab.click("Pick {days.label(march(date))}") }
  tab.click("Move {dates.size.with_noun("day", "days")}")
  tab
}

fn pairs(tab: BrowserTab) -> List<Text> { tab.texts(css(".pairs b")) }

test "a resident picks work, sees the planner without it, checks the pairs, and moves it"
    with test_tabs {
  play(() => {
    (manager, ann) = kitchen()
    book_march(resident(manager, "cy", "2C"), [8])
    tab = start_moving(ann.client, ann.home, [10, 8, 9])
    expect captions(tab, [8, 9, 10]) == ["Noisy for 2B", "", ""]
    expect tab.texts(css(".suggestions b")) == ["Mon, Mar 8"] and not tab.is_visible("Reason")

    choose(tab, [9, 10])
    expect captions(tab, [11]) == ["Full for 2B"] and tab.is_disabled("Move 3 days")
    expect tab.is_visible("Choose 1 more day, so that each job has one.")
    choose(tab, [8])
    expect tab.is_visible("Those are the same days, so nothing would move.")
      and tab.is_disabled("Move 3 days")
    choose(tab, [9, 10, 12, 11, 15])
    expect tab.is_visible("Drop 1 day, so that each job has just one.")
      and tab.is_disabled("Move 3 days")
    tab.click("Drop Mon, Mar 15")

    tab.reload()
    expect pairs(tab)
      == ["Mon, Mar 8 stays", "Tue, Mar 9 → Thu, Mar 11", "Wed, Mar 10 → Fri, Mar 12"]
    expect tab.texts(css(".pairs small"))
      == ["Drilling · Morning · Tiles off", "Sanding · All day", "Sawing · All day"]
    expect tab.texts(css(".effect .meter")) == ["3 of 3", "3 of 3", "3 of 3"]
      and tab.count(css(".pips .heard")) == 1
    tab.click("Move 3 days")
    expect tab.is_visible("The work has been moved.")
    expect tab.texts(css("#own .date")) == ["Mon, Mar 8", "Thu, Mar 11", "Fri, Mar 12"]

    // Once they're moved, they aren't offered again.
    tab.back()
    expect pairs(tab).is_empty() and tab.is_visible("Tick the work to move.")
  })
}

test "today's work can't be picked, and a ticked job that's canceled isn't counted" with test_tabs {
  play(() => {
    (_, ann) = kitchen()
    book_march(ann, [1])
    tab = ann.client.open_tab("/")
    expect not tab.is_visible("Pick Mon, Mar 1") and tab.is_disabled("Move")
    for label in [
      "Pick Mon, Mar 8", "Pick Tue, Mar 9", "Cancel Tue, Mar 9", "Cancel the day", "Move 1 day",
    ] {
      tab.click(label)
    }

    expect pairs(tab) == ["Mon, Mar 8 → …"]
    expect tab.texts(css(".work-to-move label"))
      == ["Drilling on Mon, Mar 8", "Sawing on Wed, Mar 10"]
  })
}

test "the form says that work which is moved to today can't be moved again" with test_tabs {
  play(() => {
    (_, ann) = kitchen()
    tab = start_moving(ann.client, ann.home, [8])
    hint = "Today has begun, so work that's moved to it can't be moved again."
    expect not tab.is_visible(hint)
    choose(tab, [1])
    expect tab.is_visible(hint)
    tab.click("Move 1 day")
    expect work_of(ann) == "1 drilling, 9 sanding, 10 sawing"
  })
}

test "a job that's changed at any time after its tick has to be picked again, even after a reload"
    with test_tabs {
  is_early = each(false, true)
  play(() => {
    (_, ann) = kitchen()
    tab = ann.client.open_tab("/")
    tab.click("Pick Mon, Mar 8")
    if not is_early { tab.click("Move 1 day") }
    _ = ann.client.send(
      Server.bookings.change(ann.home, march(8), Edit.of(drilling, Work { note: "Tiles on" }))
    )
    wait(5s)
    if is_early { tab.click("Move 1 day") }
    choose(tab, [16])
    tab.reload()
    expect tab.is_visible("This work has been changed since you picked it.")
      and tab.is_disabled("Move 1 day")
    expect tab.texts(css(".pairs small")) == ["Drilling · All day · Tiles on"]

    tab.click("Pick Mon, Mar 8 again")
    tab.click("Move 1 day")
    expect work_of(ann) == "9 sanding, 10 sawing, 16 drilling"
  })
}

test "a picked job that's canceled, or whose day begins, can be left out" with test_tabs {
  play(() => {
    (_, ann) = kitchen()
    tab = start_moving(ann.client, ann.home, [8, 9, 10])
    choose(tab, [15])
    ann.client.send(Server.bookings.cancel(seen_in_march(ann, 9, Work { kind: :sanding })))
    move_clock(24h * 7)
    tab.reload()
    expect tab.texts(css(".pairs .alert p")) == [
      "This day has already begun, so its work can't be moved.",
      "This work has been canceled or moved since you picked it.",
    ]

    for label in ["Leave out Mon, Mar 8", "Leave out Tue, Mar 9", "Move 1 day"] { tab.click(label) }
    expect work_of(ann) == "8 drilling, 15 sawing"
  })
}

test "a move that's overtaken on its way says who lacks room, and the choice stays" with test_tabs {
  play(() => {
    (manager, ann) = kitchen()
    cy = resident(manager, "cy", "2C")
    tab = start_moving(ann.client, ann.home, [8, 9, 10])
    choose(tab, [9, 10, 11])
    tab.set_network(:late_request(2s))
    tab.click("Move 3 days")
    book_march(cy, [8])
    expect becomes_true(
      10s,
      () => tab.has_text(css("form.card"), "Thu, Mar 11 would be a noisy day too many for 2B."),
    )
    expect pairs(tab)
      == ["Mon, Mar 8 → Tue, Mar 9", "Tue, Mar 9 → Wed, Mar 10", "Wed, Mar 10 → Thu, Mar 11"]
    expect work_of(ann) == "8 drilling, 9 sanding, 10 sawing"
  })
}

test "a move goes through once, whatever the network does" with test_tabs {
  play(() => {
    (_, ann) = kitchen()
    tab = start_moving(ann.client, ann.home, [8, 9, 10])
    choose(tab, [9, 10, 11])
    tab.set_network(each(:lost_request(1), :lost_reply(1), :repeat(5s)))
    tab.click("Move 3 days")
    wait(45s)
    expect tab.texts(css("#own .date")) == ["Tue, Mar 9", "Wed, Mar 10", "Thu, Mar 11"]
  })
}

test "nothing on the screen changes a move that's being saved" with test_tabs {
  play(() => {
    (manager, ann) = kitchen()
    book_march(resident(manager, "cy", "2C"), [17])
    tab = start_moving(ann.client, ann.home, [8])
    tab.type("Not before", "2027-03-22")
    choose(tab, [15])
    set_disk_fault(:slow(6s))
    tab.click("Move 1 day")
    for label in [
      "Mon, Mar 15",
      "Tue, Mar 16",
      "Add Wed, Mar 17",
      "Sanding on Tue, Mar 9",
      "Earliest days that fit",
    ] {
      try_pressing(tab, label)
      expect pairs(tab) == ["Mon, Mar 8 → Mon, Mar 15"]
    }

    expect becomes_true(10s, () => tab.is_visible("The work has been moved."))
    expect work_of(ann) == "9 sanding, 10 sawing, 15 drilling"
  })
}

test "whatever is pressed meanwhile, a move is saved as it was shown, or fails and stays so"
    with test_tabs {
  set_time_limit(5m)
  is_saved = each(true, false)
  play(() => {
    (manager, ann) = kitchen()
    book_march(resident(manager, "cy", "2C"), [17])
    tab = start_moving(ann.client, ann.home, [8, 9])
    tab.type("Not before", "2027-03-22")
    choose(tab, [15, 16])
    press_all_while_saving(tab, "Move 2 days", is_saved, () => {
      (pairs(tab) + tab.texts(css(".work-to-move label:has(:checked)"))).join("; ")
    })

    if is_saved {
      expect work_of(ann) == "10 sawing, 15 drilling, 16 sanding"
    } else {
      expect pairs(tab) == ["Mon, Mar 8 → Mon, Mar 15", "Tue, Mar 9 → Tue, Mar 16"]
      for label in ["Sanding on Tue, Mar 9", "Earliest days that fit", "Move 1 day"] {
        tab.click(label)
      }

      expect work_of(ann) == "9 sanding, 10 sawing, 22 drilling"
    }
  })
}

fn ask_for_earliest(tab: BrowserTab, first: Str) -> Text {
  tab.type("Not before", first)
  tab.click("Earliest days that fit")
  tab.texts(css(".chosen button")).join("; ")
}

test "the earliest days that fit replace the choice if there are enough, and nothing is saved"
    with test_tabs {
  play(() => {
    (manager, ann) = kitchen()
    book_march(resident(manager, "cy", "2C"), [8])
    tab = start_moving(ann.client, ann.home, [8, 9, 10])
    choose(tab, [22])
    expect ask_for_earliest(tab, "2027-03-09") == "Tue, Mar 9; Wed, Mar 10; Mon, Mar 15"
    expect ask_for_earliest(tab, "2027-03-12") == "Fri, Mar 12; Mon, Mar 15; Tue, Mar 16"
    tab.click("Weekends will do")
    expect ask_for_earliest(tab, "2027-03-12") == "Fri, Mar 12; Sat, Mar 13; Mon, Mar 15"

    too_few = "There aren't enough days that fit. Sat, Aug 28 is the last that can be booked."
    expect ask_for_earliest(tab, "2027-08-27") == "Fri, Mar 12; Sat, Mar 13; Mon, Mar 15"
    expect tab.is_visible(too_few) and work_of(ann) == "8 drilling, 9 sanding, 10 sawing"

    // The calendar turns to the days that were found.
    expect ask_for_earliest(tab, "2027-08-26") == "Thu, Aug 26; Fri, Aug 27; Sat, Aug 28"
    expect not tab.is_visible(too_few) and tab.count(css(".day[aria-pressed=true]")) == 3
    tab.click("Move 3 days")
    expect work_of(ann) == "179 drilling, 180 sanding, 181 sawing"
    expect not tab.screen().contains("may not have been saved")
  })
}

// Asks as soon as the button lets them, by that or by Enter, and returns the days that it chose.
fn earliest_at_once(tab: BrowserTab, is_by_key: Bool = false) -> Text {
  expect becomes_true(10s, () => tab.is_enabled("Earliest days that fit"))
  if is_by_key { tab.press_in("Not before", "enter") } else { tab.click("Earliest days that fit") }
  wait(5s)
  tab.texts(css(".chosen button")).join("; ")
}

test "the earliest days go by the jobs that are ticked, even just after a tick on a slow connection"
    with test_tabs {
  play(() => {
    (_, ann) = kitchen()
    tab = start_moving(ann.client, ann.home, [8])
    tab.type("Not before", "2027-03-09")
    for earliest in ["Tue, Mar 9; Thu, Mar 11", "Thu, Mar 11"] {
      tab.set_network(:late_reply(3s), only: "for_home")
      tab.click("Sanding on Tue, Mar 9")
      expect earliest_at_once(tab) == earliest
    }
  })
}

// One of the kitchen's jobs is ticked or unticked, and the server's answer to that may be late.
type KitchenJob = Int where 0 <= it < 3
data Tick { job: KitchenJob, is_late: Bool }

// From March 8, with the kitchen's other jobs in place and a limit of 3, just as many days fit that
// week as there are ticks. They're the first weekdays that no other job is on.
fn earliest_by_hand(ticked: [Int]) -> Text {
  free = [8, 9, 10, 11, 12].filter(date => date > 10 or ticked.has(date))
  free[..ticked.size].map(date => days.label(march(date))).join("; ")
}

test "whatever is ticked, and however late the answers are, the earliest days are the same" (
  rounds: [([Tick; 2], Tick?, Bool); 3],
) with test_tabs {
  set_time_limit(5m)
  labels = ["Drilling on Mon, Mar 8", "Sanding on Tue, Mar 9", "Sawing on Wed, Mar 10"]
  play(() => {
    (_, ann) = kitchen()
    tab = start_moving(ann.client, ann.home, [8])
    tab.type("Not before", "2027-03-08")
    for (ticks, third, is_by_key) in rounds {
      for tick in ticks.list() + if third is some(it) { [it] } else { [] } {
        if tick.is_late {
          tab.set_network(:late_reply(3s), only: "for_home", optional: true)
        }

        tab.click(labels[tick.job])
      }

      ticked = [8, 9, 10].filter(date => tab.is_checked(labels[date - 8]))
      if ticked.is_empty() { continue }

      // Enter can be pressed sooner than the button, and may do nothing.
      before = tab.texts(css(".chosen button")).join("; ")
      tab.press_in("Not before", "enter")
      expect [before, earliest_by_hand(ticked)].has(tab.texts(css(".chosen button")).join("; "))
      expect earliest_at_once(tab, is_by_key: is_by_key) == earliest_by_hand(ticked)
    }
  })
}

test "a ticked job that's canceled, or whose day begins, doesn't keep the earliest days waiting"
    with test_tabs {
  play(() => {
    (_, ann) = kitchen()
    tab = start_moving(ann.client, ann.home, [8, 9, 10])
    ann.client.send(Server.bookings.cancel(seen_in_march(ann, 9, Work { kind: :sanding })))
    move_clock(24h * 7)
    wait(5s)
    expect ask_for_earliest(tab, "2027-03-15") == "Mon, Mar 15; Tue, Mar 16; Wed, Mar 17"
  })
}

test "a stopped day isn't offered to its own home's move, but can be chosen by hand"
    with test_tabs {
  play(() => {
    manager = laid_out()
    ann = resident(manager, "ann", "2A")
    book_march(ann, [1, 8])
    overrule(manager, ann, 1)
    tab = start_moving(ann.client, ann.home, [8])
    expect tab.count(css(".suggestions b")) == 0
    expect ask_for_earliest(tab, "2027-03-01") == "Tue, Mar 2"

    choose(tab, [2, 1])
    tab.click("Move 1 day")
    expect tab.texts(css(".job.own")) == ["2A Drilling"] and tab.count(css(".alert")) == 0
    expect noisy_weeks(manager, "2B") == [1, 0, 0]
  })
}

test "a manager starts from the Bookings screen, adds more of that home's work, and says why"
    with test_tabs {
  play(() => {
    (manager, ann) = kitchen()
    book_march(ann, [1])
    office = manager.open_tab("/bookings")
    expect not office.is_visible("Move 2A on Mon, Mar 1")
    for label in ["Move 2A on Tue, Mar 9", "Drilling on Mon, Mar 8", "Sawing on Wed, Mar 10"] {
      office.click(label)
    }

    choose(office, [9, 10, 11])
    office.type("Reason", " ")
    office.click("Move 3 days")
    expect office.is_visible("Say why, in up to 200 characters.") and pairs(office).size == 3

    office.type("Reason", water)
    office.click("Move 3 days")
    expect office.texts(css(".alert p")) == [water]
    expect work_of(ann) == "1 drilling, 9 drilling, 10 sanding, 11 sawing"
  })
}

test "a move that's half made outlasts a reload or a detour, which picks nothing afresh"
    with test_tabs {
  is_reload = each(false, true)
  play(() => {
    (manager, ann) = kitchen()
    office = start_moving(manager, ann.home, [9, 10])
    for label in ["Drilling on Mon, Mar 8", "Sawing on Wed, Mar 10"] { office.click(label) }
    choose(office, [15, 16])
    office.type("Reason", water)
    wait(2s)
    if not is_reload { office.click("Bookings") }
    _ = ann.client.send(Server.bookings.change(ann.home, march(8), Edit.of(drilling, Work {})))
    if is_reload { office.reload() } else { office.back() }

    expect pairs(office) == ["Mon, Mar 8 → Mon, Mar 15", "Tue, Mar 9 → Tue, Mar 16"]
    expect office.is_visible("Pick Mon, Mar 8 again") and office.value("Reason") == water
  })
}

test "work can be moved on a phone, with nothing off the side of the screen" with test_tabs {
  set_time_limit(5m)
  play(() => {
    (manager, ann) = kitchen()
    tab = manager.open_tab("/homes/{ann.home}")
    tab.resize(360, 800)
    for label in ["Pick Mon, Mar 8", "Pick Tue, Mar 9"] { tab.click(label) }
    expect not tab.overflows_horizontally(css("main"))
    tab.click("Move 2 days")
    expect ask_for_earliest(tab, "2027-03-15") == "Mon, Mar 15; Tue, Mar 16"
    expect fits_a_phone(tab, "main :is(input, button, li)")
    tab.type("Reason", water)
    tab.click("Move 2 days")
    expect work_of(ann) == "10 sawing, 15 drilling, 16 sanding"
  })
}
