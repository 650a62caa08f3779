// The weekly limit: how noise is counted, and the one way to add to it. Nothing here is stored:
// every count comes from the bookings, stopped or not, and the walls as they are now.
import calls
import server/private_rows { Private }
import ../share/days { Day }
import ./noise_proofs { changes_only, had_room, spares_neighbors, would_fit }
import ./rows { Booking, Limit }
import ./state { State }

// ## Counting

// Whether any adjoining home has work on that day. It makes no difference how many do.
pub fn hears(db: State, home_id: Str, day: Day) -> Bool {
  db.neighbors_of(home_id).any(neighbor => db.bookings.has((neighbor, day)))
}

// Whether it would still hear work on that day if one home's were gone.
pub fn hears_others(db: State, home_id: Str, day: Day, source_id: Str) -> Bool {
  db.neighbors_of(home_id)
    .any(neighbor => neighbor != source_id and db.bookings.has((neighbor, day)))
}

// How many noisy days a home has in the week that `day` is in.
pub fn count_in_week(db: State, home_id: Str, day: Day) -> Int {
  days.week_of(day).count(other => hears(db, home_id, other))
}

pub fn limit_of(db: State, home_id: Str) -> Limit {
  // `promises.counting_is_right` says more, but only once the walls are known to be whole.
  claim result <= db.building.weekly_limit
  claim if db.homes.get(home_id)?.own_limit is some(own) { result <= own }

  own_limit = db.homes.get(home_id)?.own_limit else return db.building.weekly_limit
  min(own_limit, db.building.weekly_limit)
}

pub fn is_over_limit(db: State, home_id: Str, day: Day) -> Bool {
  count_in_week(db, home_id, day) > limit_of(db, home_id)
}

// ## Keeping to the limit

// This is the rule. A home can take work on a day that it hears anyway, or while it has fewer noisy
// days that week than its limit.
pub fn has_room(db: State, home_id: Str, day: Day) -> Bool {
  hears(db, home_id, day) or count_in_week(db, home_id, day) < limit_of(db, home_id)
}

// Books the days in turn, each with its own job, so that each is checked against those before it.
//
// The promise is `promises.spares_every_home`, which `State.rules` has proved of every change. The
// claims here and in `reserve` are what that proof, and those of booking and moving, go by.
pub fn reserve_all(edit db: State, home_id: Str, chosen: [Day], jobs: [Booking]) {
  proved require jobs.size == chosen.size
  proved require every i in 0..chosen.size {
    every j in 0..i { chosen[i] != chosen[j] or identical(jobs[i], jobs[j]) }
  }

  claim spares_neighbors(old db, db, home_id)
  claim changes_only(old db, db, home_id, chosen)
  claim if succeeds { had_room(old db, db, home_id, chosen) }
  claim if would_fit(old db, home_id, chosen) { succeeds }
  claim if succeeds {
    every i in 0..chosen.size {
      db.bookings.row((home_id, chosen[i])) == Private(home_id, jobs[i])
    }
  }

  for done, day in chosen {
    invariant changes_only(old db, db, home_id, chosen[..done])
    invariant every i in 0..done {
      db.bookings.row((home_id, chosen[i])) == Private(home_id, jobs[i])
    }

    invariant had_room(old db, db, home_id, chosen[..done])
    invariant spares_neighbors(old db, db, home_id)

    prove every id in db.neighbors_of(home_id) {
      if would_fit(old db, home_id, chosen) { has_room(db, id, day) }
    } by {
      if would_fit(old db, home_id, chosen) {
        noise_proofs.fits_in_turn(old db, db, home_id, chosen, id, day)
      }
    }

    reserve(edit db, home_id, day, jobs[done])
  }
}

fn reserve(edit db: State, home_id: Str, day: Day, booking: Booking) {
  claim spares_neighbors(old db, db, home_id)

  // Refusing everything would spare them too, so this says exactly when a day is accepted.
  claim succeeds == every other in (old db).neighbors_of(home_id) {
    hears(old db, other, day) or count_in_week(old db, other, day) < limit_of(old db, other)
  }

  claim if succeeds {
    db.bookings.has((home_id, day)) and had_room(old db, db, home_id, [day])
  }

  if db.neighbors_of(home_id).first_where(it => not has_room(db, it, day)) is some(neighbor) {
    fail too_noisy(db, neighbor, day)
  }

  db.bookings.put((home_id, day), Private(home_id, booking))
  prove every other in db.neighbors_of(home_id) {
    every week: Day {
      count_in_week(db, other, week)
        <= max(limit_of(old db, other), count_in_week(old db, other, week))
    }
  } by {
    noise_proofs.a_day_counts_once(old db, db, other, day, week)
  }
}

fn too_noisy(db: State, home_id: Str, day: Day) -> calls.CallError {
  most = limit_of(db, home_id).with_noun("noisy day", "noisy days")
  calls.invalid(
    "{days.label(day)} would give {db.home_name(home_id)} more than {most} that week, so nothing was booked."
  )
}
