// Steps of the proofs about src/noise.stet. Nothing here runs, and none of it is a promise: these
// go by the server's own counting, which src/promises.stet checks.
import ../share/days { Day }
import ./noise { count_in_week, has_room, hears, limit_of }
import ./state { State }

// ## For every booking

// In every week, each home that adjoins this one is within its limit, or no worse off than before.
pub spec fn spares_neighbors(before: State, after: State, home_id: Str) -> Bool {
  every neighbor in before.neighbors_of(home_id) {
    every day: Day {
      count_in_week(after, neighbor, day)
        <= max(limit_of(before, neighbor), count_in_week(before, neighbor, day))
    }
  }
}

// Each home that adjoins this one heard work on these days already, or is within its limit.
pub spec fn had_room(before: State, after: State, home_id: Str, chosen: [Day]) -> Bool {
  every neighbor in before.neighbors_of(home_id) {
    every day in chosen {
      hears(before, neighbor, day)
        or count_in_week(after, neighbor, day) <= limit_of(before, neighbor)
    }
  }
}

pub spec fn would_fit(db: State, home_id: Str, chosen: [Day]) -> Bool {
  every neighbor in db.neighbors_of(home_id) {
    every day in chosen {
      hears(db, neighbor, day)
        or days.week_of(day).count(other => hears(db, neighbor, other) or chosen.has(other))
          <= limit_of(db, neighbor)
    }
  }
}

// Nothing has changed but this home's bookings on these days.
pub spec fn changes_only(before: State, after: State, home_id: Str, chosen: [Day]) -> Bool {
  identical(after, State { ..before, bookings: after.bookings }) and every key: (Text, Day) {
    (key.0 == home_id and chosen.has(key.1))
      or identical(after.bookings.row(key), before.bookings.row(key))
  }
}

// However many jobs are added on one day, a home gets at most one more noisy day, in that week
// alone, and none if it already heard work then.
pub proof fn a_day_counts_once(before: State, after: State, home_id: Str, day: Day, week: Day) {
  require identical(after.homes, before.homes)
  require every key: (Text, Day) {
    key.1 == day or after.bookings.has(key) == before.bookings.has(key)
  }

  claim count_in_week(after, home_id, week) <= count_in_week(before, home_id, week)
    or (not hears(before, home_id, day)
      and count_in_week(after, home_id, week) <= count_in_week(before, home_id, day) + 1)

  prove every other: Day {
    other == day or hears(after, home_id, other) == hears(before, home_id, other)
  }
}

// Days that fit together also fit one after another.
pub proof fn fits_in_turn(
  before: State,
  after: State,
  home_id: Str,
  chosen: [Day],
  id: Str,
  day: Day,
) {
  require changes_only(before, after, home_id, chosen)
  require every key: (Text, Day) {
    if before.bookings.has(key) { after.bookings.has(key) }
  }

  require would_fit(before, home_id, chosen) and chosen.has(day) and before.adjoins(home_id, id)

  claim has_room(after, id, day)

  prove every other: Day {
    if hears(after, id, other) {
      hears(before, id, other) or chosen.has(other)
    } else {
      not hears(before, id, other)
    }
  }

  // `day` is in the week that would be booked, and isn't in the count so far.
  proof if not hears(after, id, day) {
    prove not hears(before, id, day) and days.week_of(day)[day % 7] == day
    prove count_in_week(after, id, day)
        < days.week_of(day).count(other => hears(before, id, other) or chosen.has(other)) by {
      cases day % 7
    }
  }
}

// ## Only for moves

// In the weeks of these days, each home that adjoins this one is within its limit, or else heard
// work on that day already and is no worse off.
pub spec fn is_fair_exchange(before: State, after: State, home_id: Str, chosen: [Day]) -> Bool {
  every neighbor in before.neighbors_of(home_id) {
    every day in chosen {
      count_in_week(after, neighbor, day) <= limit_of(before, neighbor)
        or (hears(before, neighbor, day)
          and count_in_week(after, neighbor, day) <= count_in_week(before, neighbor, day))
    }
  }
}

// Canceling only takes noise away, so days that had room afterwards are a fair exchange.
pub proof fn canceling_first_is_fair(
  before: State,
  canceled: State,
  after: State,
  home_id: Str,
  chosen: [Day],
) {
  require identical(canceled.homes, before.homes) and identical(canceled.building, before.building)
  require every key: (Text, Day) {
    if canceled.bookings.has(key) { before.bookings.has(key) }
  }

  require spares_neighbors(canceled, after, home_id) and had_room(canceled, after, home_id, chosen)

  claim is_fair_exchange(before, after, home_id, chosen)

  prove every id: Text {
    every day: Day {
      if hears(canceled, id, day) { hears(before, id, day) }
    }
  }

  prove every id: Text {
    every day: Day {
      count_in_week(canceled, id, day) <= count_in_week(before, id, day)
    }
  }
}

// Days that were booked one after another also fit together.
pub proof fn what_was_booked_fit(before: State, after: State, home_id: Str, chosen: [Day]) {
  require changes_only(before, after, home_id, chosen) and had_room(before, after, home_id, chosen)
  require every day in chosen { after.bookings.has((home_id, day)) }
  require every id in before.neighbors_of(home_id) { before.adjoins(id, home_id) }

  claim would_fit(before, home_id, chosen)

  prove every id in before.neighbors_of(home_id) {
    every day: Day {
      hears(after, id, day) == (hears(before, id, day) or chosen.has(day))
    }
  }
}
