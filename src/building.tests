import test_tabs { css }
import server/scenarios { kill, move_clock, start, wait }
import ../share/days { march }
import ./bookings
import ./calendar
import ./helpers {
  book_march, change_rules, home_named, joined, laid_out, overrule, resident, seen_in_march,
  signed_in, try_march,
}
import ./main { play }
import ./planning

test "a manager sets the house rules, and they last through a restart" with scenarios, test_tabs {
  play(() => {
    admin = signed_in("admin")
    tab = admin.open_tab("/settings")
    tab.type("Building's name", "Alder Court")
    tab.type("Most noisy days in a week", "8")
    tab.click("Sunday")
    tab.type("Time zone", "Europe/Berlin")
    tab.click("Save")
    expect tab.is_visible("Choose from 1 to 7 days.")
    tab.type("Most noisy days in a week", "2")
    tab.click("Save")
    expect tab.texts(css(".brand")) == ["Alder Court"]
    tab.click("Building")
    expect tab.is_visible("The limit is 2 noisy days a week, and the time zone is Europe/Berlin.")

    kill()
    start([])
    expect admin.send(Server.building.settings()) == Settings {
      name: "Alder Court",
      weekly_limit: 2,
      quiet_days: [:sunday],
      time_zone: "Europe/Berlin",
    }
  })
}

test "the rules aren't changed by a resident, from an old screen or to a made-up zone"
    with scenarios {
  play(() => {
    admin = signed_in("admin")
    first = admin.send(Server.building.settings())
    raise = Server.building.change_settings(Edit.of(first, Settings { ..first, weekly_limit: 7 }))
    expect joined("ann").send(raise) fails e and e.kind is :forbidden
    expect change_rules(admin, rules => { rules.time_zone = "Mars" }) fails e
      and e.message == "Choose a time zone from the list."

    change_rules(admin, rules => { rules.weekly_limit = 1 })
    expect admin.send(raise) fails e and e.code == "changed_elsewhere"
  })
}

test "a quiet day that's named more than once is saved once" with scenarios {
  play(() => {
    manager = laid_out()
    change_rules(manager, rules => { rules.quiet_days = [:sunday, :saturday, :sunday, :sunday] })
    expect manager.send(Server.building.settings()).quiet_days == [:sunday, :saturday]

    change_rules(manager, rules => { rules.quiet_days = List.filled(5000, Weekday.sunday) })
    bo = resident(manager, "bo", "2B")
    expect bo.client.send(Server.calendar.of_home(bo.home, 0)).quiet_days == [:sunday]
  })
}

test "a change of time zone doesn't hand back noise that has been heard" with scenarios {
  play(() => {
    manager = laid_out()
    ann = resident(manager, "ann", "2A")
    change_rules(manager, rules => { rules.time_zone = "Pacific/Auckland" })
    book_march(ann, [1, 2, 3])

    wait(20h)  // It's 6 pm on Tuesday at the building, and still Monday in Chicago.
    change_rules(manager, rules => { rules.time_zone = "America/Chicago" })
    expect ann.client.send(Server.bookings.cancel(seen_in_march(ann, 2))) fails e
      and e.message == "Tue, Mar 2 has already begun, so it stays counted."
    expect overrule(manager, ann, 1) fails e and e.message == "Mon, Mar 1 has already passed."
    expect try_march(ann, [4]).starts_with("Thu, Mar 4 would give")
  })
}

// The two zones are 25 hours apart.
test "today waits for a new zone that's behind, through other changes and a restart, and then goes on"
    with scenarios {
  play(() => {
    manager = laid_out()
    asking = Server.planning.for_home(home_named(manager, "2A").id)
    wait(90m)
    change_rules(manager, rules => { rules.time_zone = "Pacific/Kiritimati" })
    change_rules(manager, rules => { rules.time_zone = "Pacific/Pago_Pago" })
    change_rules(manager, rules => { rules.weekly_limit = 2 })
    kill()
    start([])

    // It's half past 11 on the night of February 28 in Pago Pago.
    for date in [2, 2, 2, 3, 4] {
      expect manager.send(asking).today == march(date)
      move_clock(24h)
    }
  })
}

test "today is the date at the building" {
  late = days.to_date(march(1)).start_of_day() + 23h + 30m
  expect Building {}.today(late) == march(1)
  expect Building { time_zone: "Europe/Berlin" }.today(late) == march(2)
  expect Building { time_zone: "America/Chicago" }.today(late + 6h) == march(1)
}

// Each row is a zone, a day of March, and when that day begins there. Berlin's clocks go forward on
// the 28th, and Chicago's on the 14th.
test "a day begins at midnight in the building, before and after the clocks change" {
  (time_zone, date, from_utc) = each(
    ("UTC", 8, 0h),
    ("Europe/Berlin", 28, -1h),
    ("Europe/Berlin", 29, -2h),
    ("America/Chicago", 14, 6h),
    ("America/Chicago", 15, 5h),
    ("Asia/Kathmandu", 8, -345m),
  )
  (building, midnight) =
    (Building { time_zone }, days.to_date(march(date)).start_of_day() + from_utc)
  expect building.today(midnight - 1ms) == march(date - 1)
    and building.today(midnight) == march(date)
}

// `today` panics on a zone that it can't load, which would stop every booking.
test "each time zone that a manager can choose has a today" {
  noon = days.to_date(march(8)).start_of_day() + 12h
  for time_zone in tzdata.names() {
    expect march(8) <= Building { time_zone }.today(noon) <= march(9)
  }
}
