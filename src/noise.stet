// How noise is counted, and the one way to add to it. Nothing here is stored: every count comes
// from the bookings, stopped or not, and the walls as they are now.
import calls
import server/private_rows { Private }
import ../share/days { Day }
import ./rows { Booking, Limit }
import ./state { State }

// Whether any adjoining home has work on that day. It makes no difference how many do.
pub fn hears(db: State, home_id: Str, day: Day) -> Bool {
  db.neighbors_of(home_id).any(neighbor => db.bookings.has((neighbor, day)))
}

// Whether it would still hear work on that day if one home's were gone.
pub fn hears_others(db: State, home_id: Str, day: Day, source_id: Str) -> Bool {
  db.neighbors_of(home_id)
    .any(neighbor => neighbor != source_id and db.bookings.has((neighbor, day)))
}

// How many noisy days a home has in the week that `day` is in.
pub fn count_in_week(db: State, home_id: Str, day: Day) -> Int {
  days.week_of(day).count(other => hears(db, home_id, other))
}

pub fn limit_of(db: State, home_id: Str) -> Limit {
  claim result <= db.building.weekly_limit
  claim if db.homes.get(home_id)?.own_limit is some(own) { result <= own }

  own_limit = db.homes.get(home_id)?.own_limit else return db.building.weekly_limit
  min(own_limit, db.building.weekly_limit)
}

pub fn is_over_limit(db: State, home_id: Str, day: Day) -> Bool {
  count_in_week(db, home_id, day) > limit_of(db, home_id)
}

fn has_room(db: State, home_id: Str, day: Day) -> Bool {
  hears(db, home_id, day) or count_in_week(db, home_id, day) < limit_of(db, home_id)
}

// In every week, each home that adjoins this one is within its limit, or no worse off than before.
spec fn spares_neighbors(before: State, after: State, home_id: Str) -> Bool {
  every neighbor in before.neighbors_of(home_id) {
    every day: Day {
      count_in_week(after, neighbor, day)
        <= max(limit_of(before, neighbor), count_in_week(before, neighbor, day))
    }
  }
}

// Each home that adjoins this one heard work on these days already, or is within its limit.
spec fn had_room(before: State, after: State, home_id: Str, chosen: [Day]) -> Bool {
  every neighbor in before.neighbors_of(home_id) {
    every day in chosen {
      hears(before, neighbor, day)
        or count_in_week(after, neighbor, day) <= limit_of(before, neighbor)
    }
  }
}

pub spec fn would_fit(db: State, home_id: Str, chosen: [Day]) -> Bool {
  every neighbor in db.neighbors_of(home_id) {
    every day in chosen {
      hears(db, neighbor, day)
        or days.week_of(day).count(other => hears(db, neighbor, other) or chosen.has(other))
          <= limit_of(db, neighbor)
    }
  }
}

// Nothing has changed but this home's bookings on these days.
spec fn changes_only(before: State, after: State, home_id: Str, chosen: [Day]) -> Bool {
  identical(after, State { ..before, bookings: after.bookings }) and every key: (Text, Day) {
    (key.0 == home_id and chosen.has(key.1))
      or identical(after.bookings.row(key), before.bookings.row(key))
  }
}

// However many jobs are added on one day, a home gets at most one more noisy day, in that week
// alone, and none if it already heard work then.
proof fn a_day_counts_once(before: State, after: State, home_id: Str, day: Day, week: Day) {
  require identical(after.homes, before.homes)
  require every key: (Text, Day) {
    key.1 == day or after.bookings.has(key) == before.bookings.has(key)
  }

  claim count_in_week(after, home_id, week) <= count_in_week(before, home_id, week)
    or (not hears(before, home_id, day)
      and count_in_week(after, home_id, week) <= count_in_week(before, home_id, day) + 1)

  prove every other: Day {
    other == day or hears(after, home_id, other) == hears(before, home_id, other)
  }
}

// Days that fit together also fit one after another.
proof fn fits_in_turn(before: State, after: State, home_id: Str, chosen: [Day], id: Str, day: Day) {
  require changes_only(before, after, home_id, chosen)
  require every key: (Text, Day) {
    if before.bookings.has(key) { after.bookings.has(key) }
  }

  require would_fit(before, home_id, chosen) and chosen.has(day) and before.adjoins(home_id, id)

  claim has_room(after, id, day)

  prove every other: Day {
    if hears(after, id, other) {
      hears(before, id, other) or chosen.has(other)
    } else {
      not hears(before, id, other)
    }
  }

  // `day` is in the week that would be booked, and isn't in the count so far.
  proof if not hears(after, id, day) {
    prove not hears(before, id, day) and days.week_of(day)[day % 7] == day
    prove count_in_week(after, id, day)
        < days.week_of(day).count(other => hears(before, id, other) or chosen.has(other)) by {
      cases day % 7
    }
  }
}

// In the weeks of these days, each home that adjoins this one is within its limit, or else heard
// work on that day already and is no worse off.
pub spec fn is_fair_exchange(before: State, after: State, home_id: Str, chosen: [Day]) -> Bool {
  every neighbor in before.neighbors_of(home_id) {
    every day in chosen {
      count_in_week(after, neighbor, day) <= limit_of(before, neighbor)
        or (hears(before, neighbor, day)
          and count_in_week(after, neighbor, day) <= count_in_week(before, neighbor, day))
    }
  }
}

// Canceling only takes noise away, so days that had room afterwards are a fair exchange.
pub proof fn canceling_first_is_fair(
  before: State,
  canceled: State,
  after: State,
  home_id: Str,
  chosen: [Day],
) {
  require identical(canceled.homes, before.homes) and identical(canceled.building, before.building)
  require every key: (Text, Day) {
    if canceled.bookings.has(key) { before.bookings.has(key) }
  }

  require spares_neighbors(canceled, after, home_id) and had_room(canceled, after, home_id, chosen)

  claim is_fair_exchange(before, after, home_id, chosen)

  prove every id: Text {
    every day: Day {
      if hears(canceled, id, day) { hears(before, id, day) }
    }
  }

  prove every id: Text {
    every day: Day {
      count_in_week(canceled, id, day) <= count_in_week(before, id, day)
    }
  }
}

// Days that were booked one after another also fit together.
pub proof fn what_was_booked_fit(before: State, after: State, home_id: Str, chosen: [Day]) {
  require changes_only(before, after, home_id, chosen) and had_room(before, after, home_id, chosen)
  require every day in chosen { after.bookings.has((home_id, day)) }
  require every id in before.neighbors_of(home_id) { before.adjoins(id, home_id) }

  claim would_fit(before, home_id, chosen)

  prove every id in before.neighbors_of(home_id) {
    every day: Day {
      hears(after, id, day) == (hears(before, id, day) or chosen.has(day))
    }
  }
}

// Books the days in turn, each with its own job, so that each is checked against those before it.
pub fn reserve_all(edit db: State, home_id: Str, chosen: [Day], jobs: [Booking]) {
  proved require jobs.size == chosen.size
  proved require every i in 0..chosen.size {
    every j in 0..i { chosen[i] != chosen[j] or identical(jobs[i], jobs[j]) }
  }

  claim spares_neighbors(old db, db, home_id)
  claim changes_only(old db, db, home_id, chosen)
  claim if succeeds { had_room(old db, db, home_id, chosen) }
  claim if would_fit(old db, home_id, chosen) { succeeds }
  claim if succeeds {
    every i in 0..chosen.size {
      db.bookings.row((home_id, chosen[i])) == Private(home_id, jobs[i])
    }
  }

  // No home in the building goes from within its limit to past it, given that its walls are
  // recorded on both sides, which `State.invariants` sees to.
  claim every id: Text {
    every week: Day {
      if db.adjoins(id, home_id) == db.adjoins(home_id, id)
          and not is_over_limit(old db, id, week) {
        not is_over_limit(db, id, week)
      }
    }
  }

  for done, day in chosen {
    invariant changes_only(old db, db, home_id, chosen[..done])
    invariant every i in 0..done {
      db.bookings.row((home_id, chosen[i])) == Private(home_id, jobs[i])
    }

    invariant had_room(old db, db, home_id, chosen[..done])
    invariant spares_neighbors(old db, db, home_id)

    prove every id in db.neighbors_of(home_id) {
      if would_fit(old db, home_id, chosen) { has_room(db, id, day) }
    } by {
      if would_fit(old db, home_id, chosen) { fits_in_turn(old db, db, home_id, chosen, id, day) }
    }

    reserve(edit db, home_id, day, jobs[done])
  }
}

fn reserve(edit db: State, home_id: Str, day: Day, booking: Booking) {
  claim spares_neighbors(old db, db, home_id)

  // Refusing everything would spare them too, so this says exactly when a day is accepted.
  claim succeeds == every other in (old db).neighbors_of(home_id) {
    hears(old db, other, day) or count_in_week(old db, other, day) < limit_of(old db, other)
  }

  claim if succeeds {
    db.bookings.has((home_id, day)) and had_room(old db, db, home_id, [day])
  }

  if db.neighbors_of(home_id).first_where(it => not has_room(db, it, day)) is some(neighbor) {
    fail too_noisy(db, neighbor, day)
  }

  db.bookings.put((home_id, day), Private(home_id, booking))
  prove every other in db.neighbors_of(home_id) {
    every week: Day {
      count_in_week(db, other, week)
        <= max(limit_of(old db, other), count_in_week(old db, other, week))
    }
  } by {
    a_day_counts_once(old db, db, other, day, week)
  }
}

// The first of these days, which are in order, that a home would have no room to hear.
pub fn first_too_many(db: State, home_id: Str, chosen: [Day]) -> Day? {
  chosen.first_where(day => {
    count = days.week_of(day)
      .count(other => hears(db, home_id, other) or (other <= day and chosen.has(other)))
    not hears(db, home_id, day) and count > limit_of(db, home_id)
  })
}

fn too_noisy(db: State, home_id: Str, day: Day) -> calls.CallError {
  most = limit_of(db, home_id).with_noun("noisy day", "noisy days")
  calls.invalid(
    "{days.label(day)} would give {db.home_name(home_id)} more than {most} that week, so nothing was booked."
  )
}
