import calls { Edit }
import test_tabs { css }
import server/scenarios { becomes_true, checkpoint, kill, move_clock, start, wait }
import ../share/days { march }
import ../share/work { Work }
import ./bookings
import ./calendar
import ./helpers {
  Resident, book_march, calendar_of, change_rules, home_named, laid_out, notices_of, overrule,
  resident, seen_in_march, set_home, stopped_at_noon, try_march,
}
import ./homes
import ./main { play }
import ./overview

with scenarios

test "the form for canceling a day doesn't open by itself when that day is booked again"
    with test_tabs {
  play(() => {
    manager = laid_out()
    ann = resident(manager, "ann", "2A")
    book_march(ann, [3])
    office = manager.open_tab("/bookings")
    office.click("Cancel 2A on Wed, Mar 3")
    ann.client.send(Server.bookings.cancel(seen_in_march(ann, 3)))
    wait(5s)
    book_march(ann, [3])
    wait(5s)
    expect not office.is_visible("Reason")
  })
}

test "each form about a booking ends with that booking, whoever cancels it" with test_tabs {
  set_time_limit(5m)
  (is_office, is_overruled) = (each(false, true), each(false, true))
  play(() => {
    manager = laid_out()
    ann = resident(manager, "ann", "2A")
    book_march(ann, [3])
    tab = if is_office { manager.open_tab("/bookings") } else { ann.client.open_tab("/") }
    opener = if is_office { "Cancel 2A on Wed, Mar 3" } else { "Edit Wed, Mar 3" }
    tab.click(opener)
    if is_overruled {
      overrule(manager, ann, 3)
    } else {
      ann.client.send(Server.bookings.cancel(seen_in_march(ann, 3)))
    }

    expect becomes_true(5s, () => tab.count(css("dialog form")) == 0)
    book_march(ann, [3])
    wait(5s)
    expect tab.count(css("dialog form")) == 0
    tab.click(opener)
    expect tab.count(css("dialog form")) == 1
  })
}

test "a manager can cancel today but not yesterday, and a neighbor can neither cancel nor read why" {
  play(() => {
    manager = laid_out()
    (ann, bo) = (resident(manager, "ann", "2A"), resident(manager, "bo", "2B"))
    book_march(ann, [1, 2])
    wait(24h)
    expect overrule(manager, ann, 1) fails e and e.message == "Mon, Mar 1 has already passed."

    expect overrule(bo.client, ann, 2) fails e and e.kind is :forbidden
    expect overrule(ann.client, ann, 2) fails e and e.kind is :forbidden
    overrule(manager, ann, 2)

    reading = Server.cancellations.notices(ann.home)
    expect bo.client.send(reading) fails e and e.kind is :forbidden
    expect ann.client.send(reading).size == 1
    wait(24h)
    expect ann.client.send(reading).is_empty()
  })
}

test "nobody cancels a day whose work has been changed since they saw it" {
  play(() => {
    manager = laid_out()
    ann = resident(manager, "ann", "2A")
    book_march(ann, [2], Work { note: "The builders are paid for" })

    // Each of them saw it with no note.
    expect ann.client.send(Server.bookings.cancel(seen_in_march(ann, 2))) fails e
      and e.code == "changed_elsewhere"
    expect overrule(manager, ann, 2) fails e and e.code == "changed_elsewhere"
  })
}

// ## Stopping today's work

test "stopping today's work doesn't give the neighbors another noisy day" {
  play(() => {
    manager = laid_out()
    change_rules(manager, rules => { rules.weekly_limit = 1 })
    (ann, bo, cy) =
      (resident(manager, "ann", "2A"), resident(manager, "bo", "2B"), resident(manager, "cy", "2C"))
    wait(24h * 4)
    book_march(ann, [5])
    overrule(manager, ann, 5, reason: "Stopped at noon")
    expect bo.client.send(Server.calendar.of_home(bo.home, 0)).noisy_this_week == 1
    expect try_march(cy, [6]).starts_with("Sat, Mar 6 would give 2B more than 1 noisy day")
  })
}

test "a stopped day stays counted, its home is told, and it can't be changed or canceled again" {
  play(() => {
    since = checkpoint()
    (manager, ann) = stopped_at_noon()
    expect notices_of(ann) == [ShownNotice { day: march(3), reason: "Stopped at noon" }]
    expect calendar_of(manager, "2B").noisy_this_week == 3
    expect try_march(resident(manager, "cy", "2C"), [4]).contains("2B more than 3 noisy days")
    expect ann.client.send(Server.bookings.upcoming(ann.home)).is_empty()
    expect manager.send(Server.overview.upcoming()).is_empty()

    refusal = "That day has already been canceled."
    editing = Server.bookings.change(ann.home, march(3), Edit.of(Work {}, Work { hours: :morning }))
    for client in [ann.client, manager] {
      expect client.send(editing) fails e and e.message == refusal
    }

    expect ann.client.send(Server.bookings.cancel(seen_in_march(ann, 3))) fails e
      and e.message == refusal
    expect overrule(manager, ann, 3) fails e and e.message == refusal

    wait(1m)
    expect since.outgoing_calls("MAIL ann@example.com")
        .count(it => it.contains("canceled the work in 2A on Wed, Mar 3"))
      == 1
  })
}

test "a stopped day can be shared" {
  play(() => {
    (manager, _) = stopped_at_noon()
    book_march(resident(manager, "cy", "2C"), [3])
    expect ["2B", "1C"].map(name => calendar_of(manager, name).noisy_this_week) == [3, 1]
  })
}

test "booking a stopped day again replaces its job, and counts once" {
  work = each(Work {}, Work { kind: :sanding })
  play(() => {
    (manager, ann) = stopped_at_noon()
    book_march(ann, [3], work)
    expect notices_of(ann).is_empty()
    shown = calendar_of(manager, "2B")
    expect shown.noisy_this_week == 3
    expect shown.heard_today.map(job => (job.home, job.work, job.is_stopped))
      == [("2A", work, false)]
    expect try_march(ann, [3]) == "2A has already booked Wed, Mar 3."
  })
}

test "a stopped day can't be booked again once it has been made a quiet day" {
  play(() => {
    (manager, ann) = stopped_at_noon()
    change_rules(manager, rules => { rules.quiet_days = [:wednesday] })
    expect try_march(ann, [3]) == "Wed, Mar 3 is a quiet day in this building."
  })
}

test "a manager who books and cancels their own home each day still runs out of days" {
  play(() => {
    manager = laid_out()
    own = Resident { client: manager, home: home_named(manager, "2A").id }
    set_home(manager, "admin", to: own.home)
    for date in 1..=3 {
      book_march(own, [date])
      overrule(manager, own, date, reason: "Done")
      move_clock(24h)
    }

    expect try_march(own, [4]).starts_with("Thu, Mar 4 would give")
    move_clock(24h * 4)
    kill()
    start([])
    shown = manager.send(Server.calendar.of_home(home_named(manager, "2B").id, -1))
    expect shown.jobs.map(job => job.day) == [1, 2, 3].map(march)
      and shown.jobs.all(job => job.is_stopped)
    expect shown.weeks[..2].map(week => week.noisy_days) == [3, 0] and shown.noisy_this_week == 0
  })
}

test "canceling a later day frees it" {
  play(() => {
    manager = laid_out()
    ann = resident(manager, "ann", "2A")
    book_march(ann, [2, 3, 4])
    overrule(manager, ann, 2)
    shown = calendar_of(manager, "2B")
    expect shown.noisy_this_week == 2 and shown.jobs.map(job => job.day) == [3, 4].map(march)
    expect try_march(resident(manager, "cy", "2C"), [5]) == "booked"
  })
}

test "stopped work keeps its home from being removed" {
  play(() => {
    manager = laid_out()
    home = home_named(manager, "2A")
    empty = Resident { client: manager, home: home.id }
    book_march(empty, [1])
    overrule(manager, empty, 1)
    expect manager.send(Server.homes.remove(Seen.of(home))) fails e
      and e.message == "2A has had work booked, so it can't be removed."
  })
}

test "the form says that today will stay counted, even if it was opened the night before"
    with test_tabs {
  play(() => {
    manager = laid_out()
    book_march(resident(manager, "ann", "2A"), [2])
    move_clock(14h + 59m)
    office = manager.open_tab("/bookings")
    office.click("Cancel 2A on Tue, Mar 2")
    warning = "today will stay counted"
    expect not office.has_text(css("dialog form"), warning)
    expect becomes_true(70s, () => office.has_text(css("dialog form"), warning))

    office.type("Reason", "Booked by mistake")
    office.click("Cancel the day")
    expect office.is_visible("No work is booked.")
      and calendar_of(manager, "2B").noisy_this_week == 1
  })
}

test "a stopped day is suggested to other homes, and not to the one that was stopped"
    with test_tabs {
  play(() => {
    (manager, ann) = stopped_at_noon()
    for (booker, best) in [(ann, ""), (resident(manager, "cy", "2C"), "Wed, Mar 3")] {
      tab = booker.client.open_tab("/homes/{booker.home}/book")
      expect tab.texts(css(".suggestions b")).join(" ") == best
      expect not tab.is_disabled("Wed, Mar 3")
    }
  })
}

test "a home books its stopped day again from the planner" with test_tabs {
  play(() => {
    (_, ann) = stopped_at_noon()
    tab = ann.client.open_tab("/")
    today = css(`[aria-label="Wed, Mar 3"] .job`)
    expect tab.has_text(today, "Stopped") and tab.is_visible("Stopped at noon")
    expect tab.is_visible("You have no days booked.")

    tab.click("Book days")
    tab.click("Wed, Mar 3")
    expect tab.texts(css(".effect .meter")) == ["3 of 3", "3 of 3", "3 of 3"]
    tab.click("Book 1 day")
    expect tab.texts(today) == ["2A Drilling"] and not tab.is_visible("Stopped at noon")
  })
}
