import test_tabs { css }
import server/scenarios { anonymous, wait }
import ../share/days { march }
import ./helpers {
  book_march, calendar_of, change_home, change_rules, home_named, joined, laid_out, resident,
  seen_in_march, try_march,
}
import ./homes
import ./main { play }

with scenarios

test "days count against the home in between, whoever books them, and a shared day counts once" {
  play(() => {
    manager = laid_out()
    (ann, cy) = (resident(manager, "ann", "2A"), resident(manager, "cy", "2C"))
    book_march(ann, [1, 2])
    book_march(cy, [3])
    expect try_march(cy, [7])
      == "Sun, Mar 7 would give 2B more than 3 noisy days that week, so nothing was booked."
    expect try_march(cy, [1, 2]) == "booked" and try_march(ann, [3]) == "booked"
    expect try_march(cy, [8]) == "booked"
  })
}

test "work counts against neither its own home nor one that doesn't adjoin it" {
  play(() => {
    manager = laid_out()
    book_march(resident(manager, "ann", "1A"), [1, 2, 3])
    expect try_march(resident(manager, "bo", "1B"), [4, 5, 6]) == "booked"
    expect try_march(resident(manager, "cy", "3C"), [5, 6, 7]) == "booked"
  })
}

test "days that are booked together are all saved, or none is" {
  play(() => {
    ann = resident(laid_out(), "ann", "2A")
    expect try_march(ann, [9, 2, 3, 4, 5]).starts_with("Fri, Mar 5 would give")
    expect try_march(ann, [9, 5, 6, 7]) == "booked"
  })
}

test "a home's own limit can be lower than the building's, but not higher" {
  play(() => {
    manager = laid_out()
    ann = resident(manager, "ann", "1A")
    for name in ["1B", "2A"] {
      change_home(manager, name, home => { home.own_limit = 7 })
    }

    expect try_march(ann, [1, 2, 3, 4]).contains("more than 3 noisy days")
    change_home(manager, "2A", home => { home.own_limit = 1 })
    expect try_march(ann, [1, 2]).contains("2A more than 1 noisy day that week")
  })
}

test "once a lower limit has left a home over it, only its noisy days can be booked" {
  play(() => {
    manager = laid_out()
    (ann, cy) = (resident(manager, "ann", "2A"), resident(manager, "cy", "2C"))
    book_march(ann, [2, 3, 4])
    change_rules(manager, rules => { rules.weekly_limit = 2 })
    expect try_march(cy, [5]).contains("2B more than 2 noisy days")
    expect try_march(cy, [4]) == "booked"
  })
}

test "a day can't be booked if it has passed, is quiet, is too far off or is booked already" {
  play(() => {
    manager = laid_out()
    ann = resident(manager, "ann", "2A")
    change_rules(manager, rules => {
      (rules.quiet_days, rules.time_zone) = ([:sunday], "Pacific/Auckland")
    })

    wait(3h)  // It's now noon on Monday in UTC, and Tuesday at the building.
    expect try_march(ann, [1]) == "Mon, Mar 1 has already passed."
    expect try_march(ann, [7]) == "Sun, Mar 7 is a quiet day in this building."
    expect try_march(ann, [183]) == "Mon, Aug 30 is more than 180 days away."
    expect try_march(ann, [2, 2, 181]) == "booked"
    expect try_march(ann, [3, 2]) == "2A has already booked Tue, Mar 2."
  })
}

test "only a home's own residents and the managers can book for it" {
  play(() => {
    manager = laid_out()
    home = home_named(manager, "2A")
    booking = Server.bookings.book(home.id, [march(2)], Work {})
    expect anonymous().send(booking) fails e and e.kind is :signed_out
    expect joined("mal").send(booking) fails e and e.kind is :forbidden
    expect resident(manager, "bo", "2B").client.send(booking) fails e and e.kind is :forbidden
    manager.send(booking)
    expect manager.send(Server.homes.remove(calls.Seen.of(home))) fails e
      and e.message == "2A has had work booked, so it can't be removed."
  })
}

// ## Changing and canceling

test "a canceled day makes room, unless another job still has it" {
  play(() => {
    manager = laid_out()
    (ann, cy) = (resident(manager, "ann", "2A"), resident(manager, "cy", "2C"))
    book_march(ann, [2, 3, 4])
    book_march(cy, [4])
    ann.client.send(Server.bookings.cancel(seen_in_march(ann, 4)))
    expect try_march(cy, [5]).contains("2B more than 3")
    ann.client.send(Server.bookings.cancel(seen_in_march(ann, 3)))
    expect try_march(cy, [5]) == "booked"
    expect ann.client.send(Server.bookings.cancel(seen_in_march(ann, 3))) fails e
      and e.message == "That day has already been canceled."

    // A form that was left open can't bring the day back.
    editing = Server.bookings.change(ann.home, march(3), Edit.of(Work {}, Work { hours: :morning }))
    expect ann.client.send(editing) fails e and e.message == "That day has already been canceled."
  })
}

test "a day can't be canceled once it has begun, changed once it's over, or touched by a neighbor" {
  play(() => {
    manager = laid_out()
    (ann, bo) = (resident(manager, "ann", "2A"), resident(manager, "bo", "2B"))
    book_march(ann, [2])
    canceling = Server.bookings.cancel(seen_in_march(ann, 2))
    editing = Server.bookings.change(ann.home, march(2), Edit.of(Work {}, Work { hours: :morning }))
    expect bo.client.send(editing) fails e and e.kind is :forbidden
    expect bo.client.send(canceling) fails e and e.kind is :forbidden
    expect manager.send(canceling) fails e and e.kind is :forbidden

    wait(15h)
    expect ann.client.send(canceling) fails e
      and e.message == "Tue, Mar 2 has already begun, so it stays counted."
    wait(24h)
    expect ann.client.send(editing) fails e and e.message == "Tue, Mar 2 has already passed."
  })
}

test "someone edits and cancels the days that their partner booked" with test_tabs {
  play(() => {
    manager = laid_out()
    book_march(resident(manager, "ann", "2A"), [60, 1, 2, 3])
    wait(24h)
    tab = resident(manager, "al", "2A").client.open_tab("/")
    expect tab.texts(css("#own .date")) == ["Tue, Mar 2", "Wed, Mar 3", "Thu, Apr 29"]
    expect not tab.is_visible("Cancel Tue, Mar 2")

    tab.click("Edit Wed, Mar 3")
    tab.type("Hours", "afternoon")
    tab.type("Note for your neighbors", "Just two holes")
    tab.click("Save")
    expect tab.texts(css("#own small")) == ["All day", "Afternoon · Just two holes", "All day"]

    tab.click("Cancel Thu, Apr 29")
    tab.click("Cancel the day")
    expect tab.texts(css("#own .date")) == ["Tue, Mar 2", "Wed, Mar 3"]
  })
}

// ## Crashes

test "a booking is saved whole and once, even if the server crashes or its disk fails" {
  set_time_limit(5m)
  play(() => {
    manager = laid_out()
    ann = resident(manager, "ann", "2A")
    same_call = ann.client.with_header("idempotency-key", "kitchen")
    booking = Server.bookings.book(ann.home, [march(2), march(3)], Work {})
    reply = simulate(() => same_call.post_call(booking))
    saved = calendar_of(manager, "2B").noisy_this_week
    expect saved == 2 or (saved == 0 and reply.end is not :status(200))

    same_call.send(booking)
    expect calendar_of(manager, "2B").noisy_this_week == 2
  })
}
