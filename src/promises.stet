// What NOTES.md promises, said of the saved rows alone. Only proofs use this file. Its definitions
// call none of the code that they judge, so they can't share its slips.
import server/backend { User }
import server/private_rows
import ../share/days { Day }
import ./noise
import ./noise_proofs
import ./roles { Role }
import ./rows { Booking, Notice, Reason }
import ./state { State }

// ## The weekly limit

// A wall carries noise whichever of its sides has recorded it.
pub spec fn share_a_wall(db: State, a: Str, b: Str) -> Bool { lists(db, a, b) or lists(db, b, a) }

pub spec fn is_noisy(db: State, home_id: Str, day: Day) -> Bool {
  any source_id: Text {
    share_a_wall(db, home_id, source_id) and db.bookings.row((source_id, day)) is not none
  }
}

// From Monday to Sunday, in the week that `day` is in. It counts days, and not jobs.
pub spec fn noisy_days(db: State, home_id: Str, day: Day) -> Int {
  days.week_of(day).count(other => is_noisy(db, home_id, other))
}

pub spec fn can_bear(db: State, home_id: Str, count: Int) -> Bool {
  count <= db.building.weekly_limit
    and if db.homes.row(home_id)?.own_limit is some(own) { count <= own }
}

// Whenever a booking gives any home a new noisy day, that home's week ends up within its limit.
pub spec fn spares_every_home(before: State, after: State) -> Bool {
  every key: (Text, Day) {
    every home_id: Text {
      if before.bookings.row(key) is none
          and after.bookings.row(key) is not none
          and share_a_wall(after, home_id, key.0)
          and not is_noisy(before, home_id, key.1) {
        can_bear(after, home_id, noisy_days(after, home_id, key.1))
      }
    }
  }
}

// The harm, from a neighbor's side. Unless the homes or the house rules are changed, a week that
// was bearable stays so, and one that wasn't gets no worse.
pub proof fn no_week_is_spoiled(before: State, after: State, home_id: Str, day: Day) {
  require spares_every_home(before, after)
  require identical(after.homes, before.homes) and identical(after.building, before.building)

  claim can_bear(after, home_id, noisy_days(after, home_id, day))
    or noisy_days(after, home_id, day) <= noisy_days(before, home_id, day)
}

// The other way to hear too much is for a day to be forgotten. So if a home no longer hears a day
// that a home beside it had booked, that day hasn't begun.
pub spec fn remembers_noise(before: State, after: State, now: Moment) -> Bool {
  every key: (Text, Day) {
    every home_id: Text {
      if before.bookings.row(key) is not none
          and share_a_wall(after, home_id, key.0)
          and not is_noisy(after, home_id, key.1) {
        key.1 > before.building.today(now)
      }
    }
  }
}

pub proof fn the_past_is_remembered(before: State, after: State, now: Moment) {
  require every key: (Text, Day) {
    if before.bookings.row(key) is not none and after.bookings.row(key) is none {
      key.1 > before.building.today(now)
    }
  }

  claim remembers_noise(before, after, now)
}

// Whether these days would leave each home that hears them no new noisy day past its limit.
pub spec fn is_bearable(db: State, source_id: Str, chosen: [Day]) -> Bool {
  every home_id: Text {
    every day in chosen {
      if share_a_wall(db, home_id, source_id) and not is_noisy(db, home_id, day) {
        can_bear(
          db,
          home_id,
          days.week_of(day).count(other => is_noisy(db, home_id, other) or chosen.has(other)),
        )
      }
    }
  }
}

// The server's own counting, which its refusals and its screens use, gives just these answers.
pub proof fn counting_is_right(db: State) {
  require has_whole_walls(db)

  claim every id: Text {
    every day: Day { noise.hears(db, id, day) == is_noisy(db, id, day) }
  }

  claim every id: Text {
    every day: Day { noise.count_in_week(db, id, day) == noisy_days(db, id, day) }
  }

  claim every id: Text {
    every count: Int { (count <= noise.limit_of(db, id)) == can_bear(db, id, count) }
  }
}

// So a change spares every home if, by the server's count, it spares each new booking's neighbors.
pub proof fn neighbors_are_everyone(before: State, after: State) {
  require has_whole_walls(before) and has_whole_walls(after)
  require every key: (Text, Day) {
    if before.bookings.row(key) is none and after.bookings.row(key) is not none {
      every id in after.neighbors_of(key.0) {
        noise.hears(before, id, key.1)
          or noise.count_in_week(after, id, key.1) <= noise.limit_of(after, id)
      }
    }
  }

  claim spares_every_home(before, after)

  counting_is_right(before)
  counting_is_right(after)
}

// ## Moves

pub spec fn job_at(db: State, key: (Text, Day)) -> Booking? {
  row = try db.bookings.row(key)
  row.read(private_rows.read_as(key.0))
}

// The same work, by the same booker, is going ahead on its new day, and says where it last was.
pub spec fn is_carried(was: Booking, job: Booking, from: Day, to: Day) -> Bool {
  not was.is_stopped
    and not job.is_stopped
    and job.kind == was.kind
    and job.hours == was.hours
    and job.note == was.note
    and job.booker_id == was.booker_id
    and job.moved_from == if from == to { was.moved_from } else { some(from) }
}

// No job is lost, added or altered. Each is on the day that it's paired with, which had no other
// work. The days that are left are empty, and every other day of every home is as it was.
pub spec fn moves_just(before: State, after: State, home_id: Str, from: [Day], to: [Day]) -> Bool {
  from.size == to.size
    and (every i in 0..from.size {
      job_at(before, (home_id, from[i])) is some(was)
        and job_at(after, (home_id, to[i])) is some(job)
        and is_carried(was, job, from[i], to[i])
    })
    and (every day in to { from.has(day) or not has_work(before, (home_id, day)) })
    and every key: (Text, Day) {
      if key.0 != home_id or not (from.has(key.1) or to.has(key.1)) {
        identical(after.bookings.row(key), before.bookings.row(key))
      } else {
        to.has(key.1) or after.bookings.row(key) is none
      }
    }
}

// Whether a home would hear work on that day if another's picked days were canceled.
pub spec fn is_noisy_without(
  db: State,
  home_id: Str,
  day: Day,
  mover_id: Str,
  picked_days: [Day],
) -> Bool {
  any source_id: Text {
    share_a_wall(db, home_id, source_id)
      and db.bookings.row((source_id, day)) is not none
      and not (source_id == mover_id and picked_days.has(day))
  }
}

// Whether the neighbors could bear the new days, if the old ones were canceled.
pub spec fn is_bearable_without(
  db: State,
  mover_id: Str,
  picked_days: [Day],
  chosen: [Day],
) -> Bool {
  every home_id: Text {
    every day in chosen {
      if share_a_wall(db, home_id, mover_id)
          and not is_noisy_without(db, home_id, day, mover_id, picked_days) {
        can_bear(
          db,
          home_id,
          days.week_of(day).count(
            other => is_noisy_without(db, home_id, other, mover_id, picked_days)
              or chosen.has(other)
          ),
        )
      }
    }
  }
}

pub spec fn cancels_just(before: State, after: State, home_id: Str, freed: [Day]) -> Bool {
  identical(after, State { ..before, bookings: after.bookings }) and every key: (Text, Day) {
    if key.0 == home_id and freed.has(key.1) {
      after.bookings.row(key) is none
    } else {
      identical(after.bookings.row(key), before.bookings.row(key))
    }
  }
}

// That's just what a booking would be asked, once they had been.
pub proof fn canceling_is_going_without(
  db: State,
  canceled: State,
  mover_id: Str,
  picked_days: [Day],
  chosen: [Day],
) {
  require cancels_just(db, canceled, mover_id, picked_days)

  claim is_bearable(canceled, mover_id, chosen)
    == is_bearable_without(db, mover_id, picked_days, chosen)

  prove every id: Text {
    every day: Day {
      is_noisy(canceled, id, day) == is_noisy_without(db, id, day, mover_id, picked_days)
    }
  }
}

pub proof fn fitting_is_bearable(db: State, home_id: Str, chosen: [Day]) {
  require has_whole_walls(db)

  claim noise_proofs.would_fit(db, home_id, chosen) == is_bearable(db, home_id, chosen)

  counting_is_right(db)
}

// ## Notices

pub spec fn notice_at(db: State, key: (Text, Day)) -> Notice? {
  row = try db.notices.row(key)
  row.read(private_rows.read_as(key.0))
}

// A new notice lists just the people who live in its home as it's written.
pub spec fn records_who_lived_there(before: State, after: State) -> Bool {
  every key: (Text, Day) {
    if before.notices.row(key) is none and notice_at(after, key) is some(notice) {
      every user_id: Text {
        notice.resident_ids.has(user_id) == (before.residents.row(user_id) == key.0)
      }
    }
  }
}

// Of the first `count` old days, each that's left without work has a notice of where its job went,
// for those who live there now. No other notice has changed.
pub spec fn tells_just(
  before: State,
  after: State,
  home_id: Str,
  from: [Day],
  to: [Day],
  count: Int,
  reason: Reason,
) -> Bool {
  require 0 <= count <= from.size and from.size == to.size

  every key: (Text, Day) {
    if key.0 == home_id and from[..count].has(key.1) and not to.has(key.1) {
      notice_at(after, key) is some(notice)
        and notice.reason == reason
        and (any i in 0..count { from[i] == key.1 and notice.moved_to == to[i] })
        and every user_id: Text {
          notice.resident_ids.has(user_id) == (before.residents.row(user_id) == home_id)
        }
    } else {
      identical(after.notices.row(key), before.notices.row(key))
    }
  }
}

// What this person may be told of a notice's reason.
pub spec fn reason_for(db: State, user: User, key: (Text, Day)) -> Reason? {
  notice = try notice_at(db, key)
  if user.role >= Role.manager.rank()
      or (db.residents.row(user.id) == key.0 and notice.resident_ids.has(user.id)) {
    notice.reason
  } else {
    none
  }
}

// ## A valid State

pub spec fn is_valid(db: State) -> Bool {
  has_whole_walls(db) and has_no_strays(db) and has_fitting_notices(db) and only_newcomers_ask(db)
}

pub proof fn new_state_is_valid() { claim is_valid(State {}) }

pub spec fn lists(db: State, home_id: Str, other_id: Str) -> Bool {
  db.homes.row(home_id) is some(home) and home.neighbors.has(other_id)
}

// If one home adjoins another, the other adjoins it. No home adjoins itself.
pub spec fn has_whole_walls(db: State) -> Bool {
  every a: Text {
    every b: Text {
      if lists(db, a, b) { a != b and lists(db, b, a) }
    }
  }
}

// Every resident and every booking belongs to a home that exists.
pub spec fn has_no_strays(db: State) -> Bool {
  (every user_id: Text {
    if db.residents.row(user_id) is some(home_id) { db.homes.row(home_id) is not none }
  })
    and every key: (Text, Day) {
      if db.bookings.row(key) is some(row) {
        row.owner == key.0 and db.homes.row(key.0) is not none
      }
    }
}

pub spec fn has_work(db: State, key: (Text, Day)) -> Bool {
  db.bookings.row(key) is some(row)
    and row.read(private_rows.read_as(key.0)) is some(booking)
    and not booking.is_stopped
}

// A notice is for a day that's free or stopped, and is kept where its home can read it.
pub spec fn has_fitting_notices(db: State) -> Bool {
  every key: (Text, Day) {
    if db.notices.row(key) is some(row) {
      row.owner == key.0 and db.homes.row(key.0) is not none and not has_work(db, key)
    }
  }
}

pub spec fn only_newcomers_ask(db: State) -> Bool {
  every user_id: Text {
    db.requests.row(user_id) is none or db.residents.row(user_id) is none
  }
}
