// These tests break each rule in `State.rules` on purpose. The mutations never do, so nothing else
// would notice if a rule were weakened or removed.
import ../share/days { march }
import ../share/work { Work }
import ./rows { Reason }

const manager = Role.manager.rank()

// Three homes in a row, whose ids are their names. Ann lives in A, and Cy in C. Today is
// Wednesday the 3rd, and Ann has booked yesterday, today and tomorrow, which fills B's week. A
// manager has canceled her 1st and her 15th, and Mal has asked for B.
fn sample() -> State {
  var row = State {}
  row.homes.put("A", Home { name: "A", floor: 1, neighbors: ["B"] })
  row.homes.put("B", Home { name: "B", floor: 1, neighbors: ["A", "C"] })
  row.homes.put("C", Home { name: "C", floor: 1, neighbors: ["B"] })
  row.residents.put("ann", "A")
  row.residents.put("cy", "C")
  row.requests.put("mal", "B")
  row.building.quiet_days = [:sunday]
  for date in 2..=4 { force(edit row, "A", date) }
  for date in [1, 15] { tell(edit row, "A", date) }
  row
}

fn now() -> Moment { days.to_date(march(3)).start_of_day() }

// Books a day of March with none of the mutation's checks.
fn force(edit current: State, home_id: Str, date: Int) {
  current.bookings.put((home_id, march(date)), Private(home_id, Booking(Work {}, "")))
}

// Marks a day as stopped, with no notice.
fn stop(edit current: State, home_id: Str, date: Int, work: Work = Work {}) {
  stopped = Booking { ..Booking(work, ""), is_stopped: true }
  current.bookings.put((home_id, march(date)), Private(home_id, stopped))
}

fn tell(edit current: State, home_id: Str, date: Int, reason: Reason = "No power") {
  current.notices.put((home_id, march(date)), Private(home_id, Notice { reason }))
}

// Returns whether the rules let `user_id` make this edit. It's counted as a change to every home's
// work, so that the rule on counting doesn't refuse it and hide a slip in another.
fn is_allowed(user_id: Str, role: Int = 0, make_edit: fn(edit State)) -> Bool {
  before = sample()
  var after = copy before
  var tx = saved_state.fake_tx(user_id, now(), role)
  make_edit(edit after)
  for home_id in ["A", "B", "C", "Z"] { after.count_work_change(home_id) }
  saved_state.run_rules(before, after, edit tx)
  tx.broken_rule is none  // It's an Error, whose text() is the rule's message, or else its name.
}

// Returns the State before and after an edit. It's for asking one rule, where a second would also
// refuse the change, and so hide a slip in the first.
fn change(set_up: fn(edit State), make_edit: fn(edit State)) -> (State, State) {
  var before = sample()
  set_up(edit before)
  var after = copy before
  make_edit(edit after)
  (before, after)
}

test "only a manager can set someone else's name" {
  expect is_allowed("ann", current => current.names.put("ann", "Ann"))
  expect not is_allowed("bo", current => current.names.put("ann", "Ann"))
  expect is_allowed("bo", manager, current => current.names.put("ann", "Ann"))
}

test "only a manager changes the homes" {
  home = Home { name: "9Z", floor: 9, neighbors: [] }
  expect is_allowed("max", manager, current => current.homes.put("9Z", home))
  expect not is_allowed("ann", current => current.homes.put("9Z", home))
}

test "only a manager changes the house rules" {
  expect is_allowed("max", manager, current => { current.building.weekly_limit = 7 })
  expect not is_allowed("ann", current => { current.building.weekly_limit = 7 })
}

test "nobody saves a quiet day twice" {
  expect is_allowed("max", manager, it => it.building.quiet_days.push(:saturday))
  expect not is_allowed("max", manager, it => it.building.quiet_days.push(:sunday))
}

test "repeats that an earlier release saved don't stop other changes" {
  (before, after) = change(it => it.building.quiet_days.push(:sunday), it => force(edit it, "C", 8))
  expect rules.names_quiet_days_once(before, after)
}

test "a wall has a different home on each side" {
  neighbors = each("B C", "A B", "B Z", "").words().list().map(id => Text(id))
  expect not is_allowed("max", manager, current => current.homes.put("A", Home {
    name: "A",
    floor: 1,
    neighbors,
  }))

  expect not is_allowed("max", manager, current => current.homes.remove("B"))
}

test "the first homes, which a start takes all the stored ones to be, need whole walls too" {
  (walls, is_whole) = each(("B", true), ("", false), ("A B", false), ("B Z", false))
  before = State {}
  var after = copy before
  neighbors = walls.words().list().map(id => Text(id))
  after.homes.put("A", Home { name: "A", floor: 1, neighbors })
  after.homes.put("B", Home { name: "B", floor: 1, neighbors: ["A"] })
  expect rules.walls_have_two_sides(before, after) == is_whole
}

test "only a manager says who lives where, and only in a home that exists" {
  expect is_allowed("max", manager, current => current.residents.put("ann", "B"))
  expect not is_allowed("ann", current => current.residents.put("ann", "B"))
  expect not is_allowed("max", manager, current => current.residents.put("ann", "Z"))
  expect not is_allowed("max", manager, current => {
    current.homes.remove("A")
    current.homes.put("B", Home { name: "B", floor: 1, neighbors: ["C"] })
  })
}

test "a home isn't removed while anyone lives in it, or it has a booking" {
  (home_id, booked, is_free) = each(("B", "A", true), ("B", "B", false), ("C", "A", false))
  (before, after) = change(it => force(edit it, booked, 9), it => it.homes.remove(home_id))
  expect rules.homes_exist(before, after) == is_free
}

test "a booking is kept where its own home can read it" {
  expect not is_allowed("ann", current => {
    current.bookings.put(("A", march(8)), Private("C", Booking(Work {}, "")))
  })
}

test "a home's own limit is kept too" {
  (before, after) = change(
    it => {
      _ = it.homes.update("B", home => { home.own_limit = 1 })
    },
    it => {
      for date in [8, 9] { force(edit it, "C", date) }
    },
  )
  expect not rules.keeps_to_limits(before, after)
}

test "a wall that comes with a booking on a shared day can't push a home past its limit" {
  (before, after) = change(
    it => {
      it.homes.put("D", Home { name: "D", floor: 2, neighbors: [] })
      force(edit it, "D", 5)
    },
    it => {
      _ = it.homes.update("B", home => home.neighbors.push("D"))
      force(edit it, "C", 4)
    },
  )
  expect not rules.keeps_to_limits(before, after)
}

test "no booking pushes a home past its weekly limit, even a manager's" {
  expect is_allowed("cy", current => force(edit current, "C", each(4, 8)))
  expect not is_allowed("cy", each(0, manager), current => force(edit current, "C", 5))
  expect not is_allowed("cy", current => {
    for date in 8..=11 { force(edit current, "C", date) }
  })
}

test "a home that's over its limit gets no new noisy day, even in exchange for another" {
  (date, is_heard_anyway) = each((4, true), (5, false))
  (before, after) = change(
    it => { it.building.weekly_limit = 2 },
    it => {
      it.bookings.remove(("A", march(4)))
      force(edit it, "C", date)
    },
  )
  expect rules.keeps_to_limits(before, after) == is_heard_anyway
}

test "nobody books a past day or a quiet one" {
  expect is_allowed("cy", current => force(edit current, "C", 3))
  expect not is_allowed("max", manager, current => force(edit current, "C", each(2, 14)))

  (before, after) = change(_ => {}, it => force(edit it, "C", 2))
  expect not rules.books_only_open_days(before, after, now())
}

test "only its residents and the managers change a home's bookings" {
  expect is_allowed("max", manager, current => force(edit current, "A", 8))
  expect not is_allowed("max", manager, current => force(edit current, "Z", 8))
  expect not is_allowed(each("cy", ""), current => force(edit current, "A", 8))
  expect not is_allowed("cy", current => current.bookings.remove(("A", march(4))))
}

test "a change to a home's bookings has to be counted, for that home" {
  (counted, date) = (each("A", "C"), each(4, 8))
  (before, after) = change(
    _ => {},
    it => {
      if date == 4 { it.bookings.remove(("A", march(4))) } else { force(edit it, "A", date) }
      it.count_work_change(counted)
    },
  )
  var tx = saved_state.fake_tx("ann", now(), 0)
  saved_state.run_rules(before, after, edit tx)
  expect (tx.broken_rule is none) == (counted == "A")
}

test "a home's count of changes never goes back, and only goes with that home" {
  is_home_removed = each(false, true)
  (before, after) = change(
    it => it.count_work_change("B"),
    it => {
      it.work_changes.remove("B")
      if is_home_removed { it.homes.remove("B") }
    },
  )
  expect rules.counts_work_changes(before, after) == is_home_removed
}

test "nobody takes away a day that has begun, even a manager" {
  expect is_allowed("ann", current => current.bookings.remove(("A", march(4))))
  expect not is_allowed("ann", current => current.bookings.remove(("A", march(3))))
  expect not is_allowed("ann", manager, current => current.bookings.remove(("A", march(3))))
  expect not is_allowed("ann", manager, current => current.bookings.remove(("A", march(2))))
}

// It's midnight in UTC.
test "nobody turns today back, even a manager" {
  (time_zone, is_behind) =
    each(("Europe/Berlin", false), ("Pacific/Kiritimati", false), ("Atlantic/Azores", true))
  expect is_allowed("max", manager, it => { it.building.time_zone = time_zone }) != is_behind
}

test "nobody rewrites the work of a day that's over" {
  (date, is_open) = each((2, false), (3, true))
  sanding = Private("A", Booking(Work { kind: :sanding }, ""))
  expect is_allowed("ann", each(0, manager), it => it.bookings.put(("A", march(date)), sanding))
    == is_open
}

test "a home is told when someone else cancels its day" {
  expect not is_allowed("max", manager, current => current.bookings.remove(("A", march(4))))
  expect is_allowed("max", manager, current => {
    current.bookings.remove(("A", march(4)))
    tell(edit current, "A", 4)
  })
}

test "a notice from an earlier time doesn't tell a home of a new cancellation" {
  (before, after) =
    change(it => force(edit it, "A", 15), it => it.bookings.remove(("A", march(15))))
  expect not rules.gives_notice(before, after, "max")
}

test "only a manager stops work, only on its own day, and only with a notice" {
  (role, date, is_told) = (each(0, manager), each(2, 3, 4), each(false, true))
  (before, after) = change(
    _ => {},
    it => {
      stop(edit it, "A", date)
      if is_told { tell(edit it, "A", date) }
    },
  )
  is_right = role == manager and date == 3 and is_told
  expect rules.stops_only_todays_work(before, after, now(), role == manager) == is_right
  expect is_allowed("ann", role, current => { current = copy after }) == is_right
}

fn stop_today(edit current: State) {
  stop(edit current, "A", 3)
  tell(edit current, "A", 3)
}

test "stopped work isn't changed, and keeps its notice for the day" {
  (before, after) = change(stop_today, it => stop(edit it, "A", 3, Work { kind: :sanding }))
  expect not rules.stops_only_todays_work(before, after, now(), true)

  (_, untold) = change(stop_today, it => it.notices.remove(("A", march(3))))
  expect not rules.keeps_notices(before, untold, now())
}

test "replacing stopped work is booking it, so the day has to be open and its notice has to go" {
  is_quiet = each(false, true)
  (before, after) = change(
    it => {
      stop_today(edit it)
      if is_quiet { it.building.quiet_days = [:wednesday] }
    },
    it => force(edit it, "A", 3),
  )
  expect rules.books_only_open_days(before, after, now()) != is_quiet
  expect not rules.notices_fit(before, after)
}

test "a notice is only written by a manager, as they cancel that day" {
  expect not is_allowed("max", manager, current => tell(edit current, "A", each(4, 8)))
  expect not is_allowed("ann", current => {
    current.bookings.remove(("A", march(4)))
    tell(edit current, "A", 4)
  })
}

test "nobody rewords a notice, or erases one whose day is still to come" {
  (user_id, role) = each(("ann", 0), ("cy", 0), ("max", manager))
  expect not is_allowed(user_id, role, current => tell(edit current, "A", 15, "Never mind"))
  expect not is_allowed(user_id, role, current => current.notices.remove(("A", march(15))))
  expect is_allowed(user_id, role, current => current.notices.remove(("A", march(1))))
}

test "nobody adds a reader to a notice" {
  shared = Private("A", Notice { reason: "No power", resident_ids: ["cy"] })
  expect not is_allowed("max", manager, it => it.notices.put(("A", march(15)), shared))
}

test "today's notice stays until the day is over, unless its home is removed" {
  is_home_removed = each(false, true)
  (before, after) = change(
    it => tell(edit it, "B", 3),
    it => {
      it.notices.remove(("B", march(3)))
      if is_home_removed { it.homes.remove("B") }
    },
  )
  expect rules.keeps_notices(before, after, now()) == is_home_removed
}

test "booking a day again has to take its notice away" {
  expect not is_allowed("ann", current => force(edit current, "A", 15))
  expect is_allowed("ann", current => {
    force(edit current, "A", 15)
    current.notices.remove(("A", march(15)))
  })
}

test "a notice is kept where its home can read it, and goes with that home" {
  expect not is_allowed("max", manager, current => {
    current.bookings.remove(("A", march(4)))
    current.notices.put(("A", march(4)), Private("C", Notice { reason: "No power" }))
  })

  (before, after) = each(
    change(it => tell(edit it, "B", 9), it => it.homes.remove("B")),
    change(_ => {}, it => tell(edit it, "Z", 9)),
  )
  expect not rules.notices_fit(before, after)
}

test "only its asker writes a request, and only they or a manager end it" {
  expect is_allowed("mal", current => current.requests.put("mal", "C"))
  (user_id, role) = each(("ann", 0), ("", 0), ("max", manager))
  expect not is_allowed(user_id, role, current => current.requests.put(each("mal", "nat"), "C"))
  expect is_allowed(user_id, role, current => current.requests.remove("mal")) == (role == manager)
}

test "nobody who has a home is asking for one" {
  expect not is_allowed("ann", current => current.requests.put("ann", "B"))
  expect not is_allowed("max", manager, current => current.residents.put("mal", "B"))
  expect is_allowed("max", manager, current => {
    current.residents.put("mal", "B")
    current.requests.remove("mal")
  })
}
