import calls { Edit }
import test_tabs { css }
import server/scenarios {
  becomes_true, checkpoint, kill, move_clock, set_peer, start, stored_rows, wait,
}
import ../share/days { march }
import ../share/work { Work }
import ./bookings
import ./calendar
import ./helpers {
  Resident, book_march, calendar_of, change_rules, home_named, id_of, laid_out, notices_of,
  overrule, resident, seen_in_march, set_home, stopped_at_noon, stored_notices, try_march, water,
}
import ./homes
import ./main { play }
import ./overview
import ./people

with scenarios

test "a manager cancels a day, and its home is told why until it books that day again"
    with test_tabs {
  play(() => {
    manager = laid_out()
    ann = resident(manager, "ann", "2A")
    book_march(ann, [2, 3])
    (office, tab) = (manager.open_tab("/bookings"), ann.client.open_tab("/"))
    office.click("Cancel 2A on Wed, Mar 3")
    office.type("Reason", " ")
    office.click("Cancel the day")
    expect office.is_visible("Say why, in up to 200 characters.")
    office.type("Reason", "The power will be off.")
    office.click("Cancel the day")

    expect becomes_true(5s, () => tab.is_visible("A manager canceled your work on Wed, Mar 3."))
    expect tab.is_visible("The power will be off.")
      and tab.texts(css("#own .date")) == ["Tue, Mar 2"]

    book_march(ann, [3])
    expect becomes_true(5s, () => not tab.is_visible("The power will be off."))
    expect becomes_true(5s, () => office.count(css("tbody tr")) == 2)
      and not office.is_visible("Reason")
  })
}

test "Cancel on the Bookings screen takes a reason and tells the home, even the manager's own"
    with test_tabs {
  play(() => {
    manager = laid_out()
    ann = resident(manager, "ann", "2A")
    set_home(manager, "admin", to: ann.home)
    book_march(ann, [8])
    (office, since) = (manager.open_tab("/bookings"), checkpoint())
    office.click("Cancel 2A on Mon, Mar 8")
    office.type("Reason", "The power will be off.")
    office.click("Cancel the day")
    wait(1m)
    expect notices_of(ann) == [ShownNotice { day: march(8), reason: "The power will be off." }]
    for name in ["ann", "admin"] {
      expect since.outgoing_calls("MAIL {name}@example.com").size == 1
    }
  })
}

test "the form for canceling a day doesn't open by itself when that day is booked again"
    with test_tabs {
  play(() => {
    manager = laid_out()
    ann = resident(manager, "ann", "2A")
    book_march(ann, [3])
    office = manager.open_tab("/bookings")
    office.click("Cancel 2A on Wed, Mar 3")
    ann.client.send(Server.bookings.cancel(seen_in_march(ann, 3)))
    wait(5s)
    book_march(ann, [3])
    wait(5s)
    expect not office.is_visible("Reason")
  })
}

test "each form about a booking ends with that booking, whoever cancels it" with test_tabs {
  set_time_limit(5m)
  (is_office, is_overruled) = (each(false, true), each(false, true))
  play(() => {
    manager = laid_out()
    ann = resident(manager, "ann", "2A")
    book_march(ann, [3])
    tab = if is_office { manager.open_tab("/bookings") } else { ann.client.open_tab("/") }
    opener = if is_office { "Cancel 2A on Wed, Mar 3" } else { "Edit Wed, Mar 3" }
    tab.click(opener)
    if is_overruled {
      overrule(manager, ann, 3)
    } else {
      ann.client.send(Server.bookings.cancel(seen_in_march(ann, 3)))
    }

    expect becomes_true(5s, () => tab.count(css("dialog form")) == 0)
    book_march(ann, [3])
    wait(5s)
    expect tab.count(css("dialog form")) == 0
    tab.click(opener)
    expect tab.count(css("dialog form")) == 1
  })
}

test "a manager can cancel today but not yesterday, and a neighbor can neither cancel nor read why" {
  play(() => {
    manager = laid_out()
    (ann, bo) = (resident(manager, "ann", "2A"), resident(manager, "bo", "2B"))
    book_march(ann, [1, 2])
    wait(24h)
    expect overrule(manager, ann, 1) fails e and e.message == "Mon, Mar 1 has already passed."

    expect overrule(bo.client, ann, 2) fails e and e.kind is :forbidden
    expect overrule(ann.client, ann, 2) fails e and e.kind is :forbidden
    overrule(manager, ann, 2)

    reading = Server.cancellations.notices(ann.home)
    expect bo.client.send(reading) fails e and e.kind is :forbidden
    expect ann.client.send(reading).size == 1
    wait(24h)
    expect ann.client.send(reading).is_empty()
  })
}

test "everyone in the home is mailed, even if the relay is down and the server restarts" {
  play(() => {
    manager = laid_out()
    ann = resident(manager, "ann", "2A")
    _ = (resident(manager, "al", "2A"), resident(manager, "bo", "2B"))
    book_march(ann, [3])
    set_peer("smtp", :down)
    overrule(manager, ann, 3)
    wait(5s)
    kill()
    set_peer("smtp", :ok)
    since = checkpoint()
    start([])
    wait(15m)

    for name in ["ann", "al"] {
      [letter] = since.outgoing_calls("MAIL {name}@example.com") else panic("not one mail")
      expect letter.body.contains("A manager has canceled the work in 2A on Wed, Mar 3.")
    }

    expect since.outgoing_calls("MAIL bo@example.com").is_empty()
  })
}

test "a mail that had to wait isn't sent once they've left, or the day is booked again" {
  play(() => {
    manager = laid_out()
    (ann, cy) = (resident(manager, "ann", "2A"), resident(manager, "cy", "2C"))
    _ = (resident(manager, "al", "2A"), resident(manager, "abe", "2A"))
    set_peer("smtp", :down)
    for booker in [ann, cy] {
      book_march(booker, [3])
      overrule(manager, booker, 3, reason: "Your rent is late")
    }

    set_home(manager, "al", from: ann.home)
    manager.send(Server.people.set_disabled(id_of(manager, "abe"), true))
    book_march(cy, [3])
    since = checkpoint()
    set_peer("smtp", :ok)
    wait(15m)

    expect since.outgoing_calls("MAIL ann@example.com").size == 1
    expect since.outgoing_calls("MAIL").size == 1
    expect since.places_reached("Your rent is late").is_empty()
  })
}

test "a home whose only day was canceled can be removed, and its notice goes with it" {
  play(() => {
    manager = laid_out()
    home = home_named(manager, "2A")
    empty = Resident { client: manager, home: home.id }
    book_march(empty, [3])
    overrule(manager, empty, 3)
    expect stored_notices().size == 1
    manager.send(Server.homes.remove(Seen.of(home)))
    expect stored_notices().is_empty() and stored_rows("work_changes").is_empty()
  })
}

test "nobody cancels a day whose work has been changed since they saw it" {
  play(() => {
    manager = laid_out()
    ann = resident(manager, "ann", "2A")
    book_march(ann, [2], Work { note: "The builders are paid for" })

    // Each of them saw it with no note.
    expect ann.client.send(Server.bookings.cancel(seen_in_march(ann, 2))) fails e
      and e.code == "changed_elsewhere"
    expect overrule(manager, ann, 2) fails e and e.code == "changed_elsewhere"
  })
}

// ## Stopping today's work

test "stopping today's work doesn't give the neighbors another noisy day" {
  play(() => {
    manager = laid_out()
    change_rules(manager, rules => { rules.weekly_limit = 1 })
    (ann, bo, cy) =
      (resident(manager, "ann", "2A"), resident(manager, "bo", "2B"), resident(manager, "cy", "2C"))
    wait(24h * 4)
    book_march(ann, [5])
    overrule(manager, ann, 5, reason: "Stopped at noon")
    expect bo.client.send(Server.calendar.of_home(bo.home, 0)).noisy_this_week == 1
    expect try_march(cy, [6]).starts_with("Sat, Mar 6 would give 2B more than 1 noisy day")
  })
}

test "a stopped day stays counted, its home is told, and it can't be changed or canceled again" {
  play(() => {
    since = checkpoint()
    (manager, ann) = stopped_at_noon()
    expect notices_of(ann) == [ShownNotice { day: march(3), reason: "Stopped at noon" }]
    expect calendar_of(manager, "2B").noisy_this_week == 3
    expect try_march(resident(manager, "cy", "2C"), [4]).contains("2B more than 3 noisy days")
    expect ann.client.send(Server.bookings.upcoming(ann.home)).is_empty()
    expect manager.send(Server.overview.upcoming()).is_empty()

    refusal = "That day has already been canceled."
    editing = Server.bookings.change(ann.home, march(3), Edit.of(Work {}, Work { hours: :morning }))
    for client in [ann.client, manager] {
      expect client.send(editing) fails e and e.message == refusal
    }

    expect ann.client.send(Server.bookings.cancel(seen_in_march(ann, 3))) fails e
      and e.message == refusal
    expect overrule(manager, ann, 3) fails e and e.message == refusal

    wait(1m)
    expect since.outgoing_calls("MAIL ann@example.com")
        .count(it => it.contains("canceled the work in 2A on Wed, Mar 3"))
      == 1
  })
}

test "a stopped day can be shared" {
  play(() => {
    (manager, _) = stopped_at_noon()
    book_march(resident(manager, "cy", "2C"), [3])
    expect ["2B", "1C"].map(name => calendar_of(manager, name).noisy_this_week) == [3, 1]
  })
}

test "booking a stopped day again replaces its job, and counts once" {
  work = each(Work {}, Work { kind: :sanding })
  play(() => {
    (manager, ann) = stopped_at_noon()
    book_march(ann, [3], work)
    expect notices_of(ann).is_empty()
    shown = calendar_of(manager, "2B")
    expect shown.noisy_this_week == 3
    expect shown.heard_today.map(job => (job.home, job.work, job.is_stopped))
      == [("2A", work, false)]
    expect try_march(ann, [3]) == "2A has already booked Wed, Mar 3."
  })
}

test "a stopped day can't be booked again once it has been made a quiet day" {
  play(() => {
    (manager, ann) = stopped_at_noon()
    change_rules(manager, rules => { rules.quiet_days = [:wednesday] })
    expect try_march(ann, [3]) == "Wed, Mar 3 is a quiet day in this building."
  })
}

test "a manager who books and cancels their own home each day still runs out of days" {
  play(() => {
    manager = laid_out()
    own = Resident { client: manager, home: home_named(manager, "2A").id }
    set_home(manager, "admin", to: own.home)
    for date in 1..=3 {
      book_march(own, [date])
      overrule(manager, own, date, reason: "Done")
      move_clock(24h)
    }

    expect try_march(own, [4]).starts_with("Thu, Mar 4 would give")
    move_clock(24h * 4)
    kill()
    start([])
    shown = manager.send(Server.calendar.of_home(home_named(manager, "2B").id, -1))
    expect shown.jobs.map(job => job.day) == [1, 2, 3].map(march)
      and shown.jobs.all(job => job.is_stopped)
    expect shown.weeks[..2].map(week => week.noisy_days) == [3, 0] and shown.noisy_this_week == 0
  })
}

test "canceling a later day frees it" {
  play(() => {
    manager = laid_out()
    ann = resident(manager, "ann", "2A")
    book_march(ann, [2, 3, 4])
    overrule(manager, ann, 2)
    shown = calendar_of(manager, "2B")
    expect shown.noisy_this_week == 2 and shown.jobs.map(job => job.day) == [3, 4].map(march)
    expect try_march(resident(manager, "cy", "2C"), [5]) == "booked"
  })
}

test "stopped work keeps its home from being removed" {
  play(() => {
    manager = laid_out()
    home = home_named(manager, "2A")
    empty = Resident { client: manager, home: home.id }
    book_march(empty, [1])
    overrule(manager, empty, 1)
    expect manager.send(Server.homes.remove(Seen.of(home))) fails e
      and e.message == "2A has had work booked, so it can't be removed."
  })
}

test "the form says that today will stay counted, even if it was opened the night before"
    with test_tabs {
  play(() => {
    manager = laid_out()
    book_march(resident(manager, "ann", "2A"), [2])
    move_clock(14h + 59m)
    office = manager.open_tab("/bookings")
    office.click("Cancel 2A on Tue, Mar 2")
    warning = "today will stay counted"
    expect not office.has_text(css("dialog form"), warning)
    expect becomes_true(70s, () => office.has_text(css("dialog form"), warning))

    office.type("Reason", "Booked by mistake")
    office.click("Cancel the day")
    expect office.is_visible("No work is booked.")
      and calendar_of(manager, "2B").noisy_this_week == 1
  })
}

test "a stopped day is suggested to other homes, and not to the one that was stopped"
    with test_tabs {
  play(() => {
    (manager, ann) = stopped_at_noon()
    for (booker, best) in [(ann, ""), (resident(manager, "cy", "2C"), "Wed, Mar 3")] {
      tab = booker.client.open_tab("/homes/{booker.home}/book")
      expect tab.texts(css(".suggestions b")).join(" ") == best
      expect not tab.is_disabled("Wed, Mar 3")
    }
  })
}

test "a home books its stopped day again from the planner" with test_tabs {
  play(() => {
    (_, ann) = stopped_at_noon()
    tab = ann.client.open_tab("/")
    today = css(`[aria-label="Wed, Mar 3"] .job`)
    expect tab.has_text(today, "Stopped") and tab.is_visible("Stopped at noon")
    expect tab.is_visible("You have no days booked.")

    tab.click("Book days")
    tab.click("Wed, Mar 3")
    expect tab.texts(css(".effect .meter")) == ["3 of 3", "3 of 3", "3 of 3"]
    tab.click("Book 1 day")
    expect tab.texts(today) == ["2A Drilling"] and not tab.is_visible("Stopped at noon")
  })
}

// ## Who reads a reason

test "a new tenant isn't sent why the last tenant's day was canceled" {
  play(() => {
    manager = laid_out()
    ann = resident(manager, "ann", "2A")
    book_march(ann, [15])
    overrule(manager, ann, 15, reason: "Ann is behind with the rent")
    set_home(manager, "ann", from: ann.home)
    dee = resident(manager, "dee", "2A")

    reading = Server.cancellations.notices(dee.home)
    expect dee.client.send(reading).map(notice => notice.day) == [march(15)]
    expect not dee.client.post_call(reading).contains("behind with the rent")
  })
}

// One of three people, and one of two homes that adjoin.
type Tenant = Int where 0 <= it < 3
type Side = Int where 0 <= it < 2

// Each turn moves someone, and then books and cancels one of three days, of which the 1st is today.
data Turn { tenant: Tenant, moves_to: Side?, side: Side, is_restarted: Bool }
data Written { side: Side, date: Int, reason: Text, lived_there: List<Int> }

test "a reason is sent to just the managers, and those who live there and did when it was written" (
  turns: [Turn; 8],
) {
  set_time_limit(5m)
  play(() => {
    manager = laid_out()
    ids = ["2A", "2B"].map(name => home_named(manager, name).id)
    logins = ["ann", "al", "dee"]
    clients = logins.map(login => resident(manager, login, "2A").client)
    var lives_in: List<Side?> = [0, 0, 0]
    var written = List<Written>()
    for number, turn in turns {
      Turn { tenant, moves_to, side, is_restarted } = turn
      (from, to) = (lives_in[tenant].map(it => copy ids[it]), moves_to.map(it => copy ids[it]))
      set_home(manager, logins[tenant], from: from, to: to)
      lives_in[tenant] = moves_to

      (office, date, reason) =
        (Resident { client: manager, home: ids[side] }, 1 + number % 3, "Reason {number}")
      book_march(office, [date])
      overrule(manager, office, date, reason: reason)
      written.retain(it => (it.side, it.date) != (side, date))
      written.push(Written {
        side,
        date,
        reason,
        lived_there: [0, 1, 2].filter(who => lives_in[who] == side),
      })

      if is_restarted {
        kill()
        start([])
      }

      for note in written {
        reading = Server.cancellations.notices(ids[note.side])
        expect manager.post_call(reading).contains(note.reason)
        for who, client in clients {
          expect client.post_call(reading).contains(note.reason)
            == (lives_in[who] == note.side and note.lived_there.has(who))
        }
      }
    }
  })
}

test "a new tenant sees the old notice with no reason, and later ones in full" with test_tabs {
  rent = "Ann is behind with the rent"
  play(() => {
    manager = laid_out()
    (ann, al) = (resident(manager, "ann", "2A"), resident(manager, "al", "2A"))
    reading = Server.cancellations.notices(ann.home)
    book_march(ann, [15, 16])
    overrule(manager, ann, 15, reason: rent)
    set_home(manager, "ann", from: ann.home)
    dee = resident(manager, "dee", "2A")
    for client in [al.client, manager] {
      expect client.send(reading) == [ShownNotice { day: march(15), reason: rent }]
    }

    expect ann.client.send(reading) fails e and e.kind is :forbidden
    tab = dee.client.open_tab("/")
    expect tab.texts(css(".alert")) == ["A manager canceled your work on Mon, Mar 15."]

    overrule(manager, dee, 16, reason: water)
    expect becomes_true(5s, () => tab.texts(css(".alert p")) == [water])
    expect not tab.received_text().contains(rent)
    kill()
    start([])
    expect dee.client.send(reading).map(it => it.reason) == [none, some(water)]
    expect al.client.send(reading).map(it => it.reason) == [some(rent), some(water)]

    set_home(manager, "ann", to: ann.home)
    expect ann.client.send(reading).map(it => it.reason) == [some(rent), none]
  })
}
