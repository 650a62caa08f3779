import calls { Edit }
import test_tabs { css }
import server/scenarios { anonymous, becomes_true, move_clock, wait }
import ../share/days { march }
import ./bookings
import ./helpers {
  Resident, book_march, change_home, drilling, joined, kitchen, laid_out, resident, seen_in_march,
  set_home, stopped_at_noon, try_march, try_moving,
}
import ./main { play }

with scenarios

// Returns Bo, who lives in the middle of the block and hears three of his neighbors.
fn surrounded() -> Resident {
  manager = laid_out()
  book_march(resident(manager, "ann", "2A"), [1, 3], Work { note: "New shelves" })
  book_march(resident(manager, "cy", "3B"), [3, 9], Work { kind: :sanding, hours: :morning })
  book_march(resident(manager, "di", "1B"), [37], Work { kind: :sawing })
  book_march(resident(manager, "ed", "1C"), [2], Work { kind: :demolition })
  bo = resident(manager, "bo", "2B")
  book_march(bo, [3, 10], Work { kind: :hammering })
  bo
}

test "a calendar has the work of its home and of those that adjoin it, and no other" {
  play(() => {
    bo = surrounded()
    asking = Server.calendar.of_home(bo.home, 0)
    shown = bo.client.send(asking)
    expect shown.jobs.map(job => "{job.home} {job.side.name}")
      == ["2A beside", "2B own", "3B above", "2A beside", "3B above", "2B own"]
    expect shown.weeks.map(week => week.noisy_days) == [2, 1, 0, 0, 0]
    expect joined("mal").send(asking) fails e and e.kind is :forbidden
    expect anonymous().send(asking) fails e and e.kind is :signed_out
  })
}

// ## Through the page

test "a resident lands on their calendar, where two jobs on a day count once" with test_tabs {
  play(() => {
    tab = surrounded().client.open_tab("/")
    expect tab.is_visible("What 2B will hear")
    expect tab.texts(css(".stats dd")) == ["Noisy", "Drilling in 2A", "2 of 3", "Wed, Mar 3"]
    expect tab.texts(css(".day.noisy .day-number")) == ["Mar 1", "3", "9"]
    expect tab.texts(css(`[aria-label="Wed, Mar 3"] .job`))
      == ["2B Hammering", "3B Sanding", "2A Drilling"]
    expect tab.texts(css(".meter")) == ["2 of 3", "1 of 3", "0 of 3", "0 of 3", "0 of 3"]
    expect tab.texts(css("#coming .date"))
      == ["Mon, Mar 1", "Wed, Mar 3", "Wed, Mar 3", "Tue, Mar 9"]
    expect tab.has_text(css("#coming li:nth-child(2)"), "Sanding in 3B, above")
    expect tab.texts(css("#coming small"))[..2] == ["All day · New shelves", "Morning"]

    tab.click("Later")
    expect tab.is_visible("Apr 5 – May 9, 2027")
      and tab.has_text(css("#coming li"), "Sawing in 1B, below")
    expect tab.texts(css(".stats dd"))[2] == "2 of 3"
  })
}

test "a calendar moves on with the days" with test_tabs {
  play(() => {
    bo = surrounded()
    wait(24h * 9)
    tab = bo.client.open_tab("/")
    expect tab.texts(css(".stats dd")) == ["Quiet", "1 of 3", "Tue, Apr 6"]
    expect tab.texts(css("#coming .date")) == ["Tue, Apr 6"]
    tab.click("Earlier")
    expect tab.texts(css(".day.noisy .day-number")) == ["Mar 1", "3"]
  })
}

test "a neighbor's booking appears on a calendar that's open" with test_tabs {
  play(() => {
    manager = laid_out()
    tab = resident(manager, "bo", "2B").client.open_tab("/")
    expect tab.texts(css(".stats dd")) == ["Quiet", "0 of 3", "None booked"]
    expect tab.is_visible("No neighbor has work coming in these weeks.")
    book_march(resident(manager, "ann", "2A"), [5])
    expect becomes_true(5s, () => tab.texts(css(".stats dd")) == ["Quiet", "1 of 3", "Fri, Mar 5"])
  })
}

test "someone who is moved out loses the calendar, and their bookings stay" with test_tabs {
  play(() => {
    manager = laid_out()
    ann = resident(manager, "ann", "2A")
    book_march(ann, [5])
    tab = ann.client.open_tab("/")
    set_home(manager, "ann", from: ann.home)
    expect becomes_true(5s, () => tab.is_visible("You aren't listed as living in that home."))
    expect try_march(ann, [6]) == "You aren't listed as living in that home."
    expect manager.send(Server.bookings.upcoming(ann.home)).size == 1
  })
}

test "a home's own limit shows on its calendar, and in its neighbor's planner" with test_tabs {
  play(() => {
    manager = laid_out()
    ann = resident(manager, "ann", "2A")
    book_march(ann, [2, 3])
    change_home(manager, "2B", home => { home.own_limit = 1 })
    tab = resident(manager, "bo", "2B").client.open_tab("/")
    expect tab.texts(css(".meter"))[..2] == ["2 of 1", "0 of 1"]
    expect tab.is_visible("Booked before the manager changed a limit or a wall")

    planning = ann.client.open_tab("/homes/{ann.home}/book")
    planning.click("Mon, Mar 8")
    expect planning.texts(css(".effect .meter")) == ["1 of 3", "1 of 1", "1 of 3"]
    expect planning.is_disabled("Thu, Mar 4") and planning.is_disabled("Tue, Mar 9")
  })
}

test "a neighbor's calendar keeps a stopped job, and says so, with no reason" with test_tabs {
  play(() => {
    (manager, _) = stopped_at_noon()
    tab = resident(manager, "bo", "2B").client.open_tab("/")
    marks = css(`[aria-label="Wed, Mar 3"] .job`, showing: "Stopped")
    expect tab.texts(css(".stats dd"))
      == ["Stopped", "Drilling in 2A (Stopped)", "3 of 3", "None booked"]
    expect tab.count(marks) == 1 and tab.texts(css(".job small")) == ["Stopped"]
    expect tab.is_visible("No neighbor has work coming in these weeks.")
    expect not tab.received_text().contains("at noon")

    book_march(resident(manager, "cy", "2C"), [3], Work { kind: :sanding })
    expect becomes_true(5s, () => tab.texts(css("#coming .date")) == ["Wed, Mar 3"])
    expect tab.texts(css(".stats dd"))[..3]
      == ["Noisy", "Drilling in 2A (Stopped) and Sanding in 2C", "3 of 3"]

    move_clock(24h)
    tab.reload()
    expect tab.texts(css(".stats dd"))[..2] == ["Quiet", "3 of 3"] and tab.count(marks) == 1
  })
}

test "a neighbor reads at once where a job last was, and that outlasts an edit" with test_tabs {
  play(() => {
    (manager, ann) = kitchen()
    tab = resident(manager, "bo", "2B").client.open_tab("/")
    marks = css("#coming .moved")
    expect tab.count(marks) == 0 and try_moving(ann, [8, 9, 10], [9, 10, 11]) == "moved"
    expect becomes_true(5s, () => tab.count(marks) == 3)
    expect tab.has_text(css("#coming li:first-child"), "Drilling in 2A")
    expect tab.texts(css("#coming li:first-child :is(b, small)"))
      == ["Tue, Mar 9", "Morning · Tiles off", "Moved from Mon, Mar 8"]

    // The drilling is edited and stays on its day, the sanding moves again, and the 11th is new.
    _ = ann.client.send(Server.bookings.change(ann.home, march(9), Edit.of(drilling, Work {})))
    expect try_moving(ann, [9, 10], [9, 15]) == "moved"
    ann.client.send(Server.bookings.cancel(seen_in_march(ann, 11, Work { kind: :sawing })))
    book_march(ann, [11])
    expect becomes_true(
      5s,
      () => tab.texts(marks) == ["Moved from Mon, Mar 8", "Moved from Wed, Mar 10"],
    )
  })
}

test "the word Stopped fits in its day, on one line, on a phone" with test_tabs {
  play(() => {
    (_, ann) = stopped_at_noon()
    tab = ann.client.open_tab("/")
    tab.resize(360, 800)
    (word, day) =
      (tab.bounding_box(css(".job small")), tab.bounding_box(css(`[aria-label="Wed, Mar 3"]`)))
    expect day.x <= word.x and word.x + word.width <= day.x + day.width
    expect word.height < 20.0 and not tab.overflows_horizontally(css(".job small"))
  })
}
