// The tests that `State.rules` and `State.invariants` make of every change. Each compares the State
// before the change with the State after it.
import ./access { has_work }
import ./noise
import ./promises
import ./state { State }

// ## The weekly limit

// After a new booking, each home that hears it is within its limit that week, or else heard work on
// that day already and is no worse off than it was.
pub fn keeps_to_limits(before: State, after: State) -> Bool {
  after.bookings.all_changes(before.bookings, ((home_id, day), old_row, _) => {
    old_row is not none or after.neighbors_of(home_id).all(neighbor => {
      count = noise.count_in_week(after, neighbor, day)
      count <= noise.limit_of(after, neighbor)
        or (noise.hears(before, neighbor, day)
          and count <= noise.count_in_week(before, neighbor, day))
    })
  })
}

// ## Days

// Replacing a stopped job is booking its day.
pub fn books_only_open_days(before: State, after: State, now: Moment) -> Bool {
  after.bookings.all_changes(before.bookings, ((home_id, day), _, new_row) => {
    new_row is none
      or has_work(before, home_id, day)
      or (day >= before.building.today(now) and not before.building.is_quiet(day))
  })
}

// Nobody touches a day that's over, or takes away the booking of one that has begun.
pub fn leaves_the_past(before: State, after: State, now: Moment) -> Bool {
  after.bookings.all_changes(before.bookings, ((_, day), _, new_row) => {
    today = before.building.today(now)
    day > today or (day == today and new_row is not none)
  })
}

// A stopped job is only ever written in place of today's work, along with its notice.
pub fn stops_only_todays_work(before: State, after: State, now: Moment, is_manager: Bool) -> Bool {
  after.bookings.all_changes(before.bookings, ((home_id, day), _, new_row) => {
    new_row is none
      or has_work(after, home_id, day)
      or (is_manager
        and has_work(before, home_id, day)
        and day == before.building.today(now)
        and after.notices.has((home_id, day)))
  })
}

// The rules above go by today's date, so moving that back would be a way around them.
pub fn never_turns_back(before: State, after: State, now: Moment) -> Bool {
  after.building == before.building or after.building.today(now) >= before.building.today(now)
}

// An earlier release may have saved repeats, so this only looks at a list that has changed.
pub fn names_quiet_days_once(before: State, after: State) -> Bool {
  quiet_days = after.building.quiet_days
  quiet_days == before.building.quiet_days or Set.of(quiet_days).size == quiet_days.size
}

// ## Who changes what

pub fn leaves_building(before: State, after: State) -> Bool {
  after.building == before.building
    and after.homes.all_changes(before.homes, (_, _, _) => false)
    and after.residents.all_changes(before.residents, (_, _, _) => false)
}

pub fn changes_only_own_bookings(before: State, after: State, user_id: Str) -> Bool {
  after.bookings.all_changes(
    before.bookings,
    ((home_id, _), _, _) => before.residents.get(user_id) == home_id,
  )
}

// So while a home's count is the same, nobody has touched its work.
pub fn counts_work_changes(before: State, after: State) -> Bool {
  after.bookings.all_changes(before.bookings, ((home_id, _), _, _) => {
    after.changes_to_work(home_id) > before.changes_to_work(home_id)
  })
    and after.work_changes.all_changes(before.work_changes, (home_id, _, _) => {
      after.changes_to_work(home_id) >= before.changes_to_work(home_id)
        or not after.homes.has(home_id)
    })
}

// A request is the asker's own word. Others can only end it, and only if they're managers.
pub fn changes_only_own_request(
  before: State,
  after: State,
  user_id: Str,
  is_manager: Bool,
) -> Bool {
  after.requests.all_changes(before.requests, (asker_id, _, new_row) => {
    asker_id == user_id or (new_row is none and is_manager)
  })
}

pub fn changes_only_own_name(before: State, after: State, user_id: Str) -> Bool {
  after.names.all_changes(before.names, (member_id, _, _) => member_id == user_id)
}

// ## Notices

// The notice has to be written in the same change, so one from an earlier time won't do.
pub fn gives_notice(before: State, after: State, user_id: Str) -> Bool {
  after.bookings.all_changes(before.bookings, (key, _, _) => {
    has_work(after, key.0, key.1)
      or before.residents.get(user_id) == key.0
      or (after.notices.has(key) and not before.notices.has(key))
  })
}

pub fn writes_only_true_notices(before: State, after: State, is_manager: Bool) -> Bool {
  after.notices.all_changes(before.notices, (key, old_row, new_row) => {
    old_row is not none
      or new_row is none
      or (is_manager and has_work(before, key.0, key.1) and not has_work(after, key.0, key.1))
  })
}

// A notice is never reworded. It can go once its day is over or booked again, or its home has gone.
pub fn keeps_notices(before: State, after: State, now: Moment) -> Bool {
  after.notices.all_changes(before.notices, ((home_id, day), old_row, new_row) => {
    old_row is none
      or (new_row is none
        and (has_work(after, home_id, day)
          or not after.homes.has(home_id)
          or day < before.building.today(now)))
  })
}

// ## How rows agree

pub fn walls_have_two_sides(before: State, after: State) -> Bool {
  // Every home is new here, as at a start, and a proof can follow a plain walk of them.
  if before.homes.size() == 0 { return all_walls_have_two_sides(after) }

  after.homes.all_changes(before.homes, (id, _, _) => {
    others = before.neighbors_of(id) + after.neighbors_of(id)
    others.all(other => other != id and after.adjoins(id, other) == after.adjoins(other, id))
  })
}

fn all_walls_have_two_sides(db: State) -> Bool {
  claim if result { promises.has_whole_walls(db) }

  db.homes.all().keys().all(id => {
    db.neighbors_of(id).all(other => other != id and db.adjoins(other, id))
  })
}

pub fn homes_exist(before: State, after: State) -> Bool {
  State { homes, residents, bookings, .. } = after
  residents.all_new_values(before.residents, id => id, id => homes.has(id))
    and bookings.all_changes(
      before.bookings,
      ((id, _), _, row) => row is none or (homes.has(id) and row?.owner == id),
    )
    and homes.all_changes(
      before.homes,
      (id, _, _) => homes.has(id) or not (after.is_lived_in(id) or after.has_bookings(id)),
    )
}

pub fn notices_fit(before: State, after: State) -> Bool {
  State { homes, bookings, notices, .. } = after
  notices.all_changes(before.notices, (key, _, row) => {
    row is none or (row?.owner == key.0 and homes.has(key.0) and not has_work(after, key.0, key.1))
  })
    and bookings.all_changes(
      before.bookings,
      (key, _, _) => not (notices.has(key) and has_work(after, key.0, key.1)),
    )
    and homes.all_changes(before.homes, (id, _, _) => homes.has(id) or notices.count_under(id) == 0)
}

pub fn only_newcomers_ask(before: State, after: State) -> Bool {
  State { residents, requests, .. } = after
  requests.all_changes(before.requests, (id, _, row) => row is none or not residents.has(id))
    and residents.all_changes(before.residents, (id, _, row) => row is none or not requests.has(id))
}
