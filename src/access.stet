// Who may see and do what. Queries and mutations ask these functions, and don't test the user
// themselves. What only managers may call takes a `Staff` instead.
import calls
import server/backend { Staff, User }
import server/private_rows
import ../share/days { Day }
import ./promises
import ./roles { Role }
import ./rows { Booking, Reason }
import ./state { State }

pub fn is_manager(user: User) -> Bool { user.role >= Role.manager.rank() }

pub fn lives_in(db: State, user: User, home_id: Str) -> Bool {
  db.residents.get(user.id) == home_id
}

// Shows that the caller may act for a home. Only this module can make one.
pub check Household { pub readonly home_id: Text }

// A home's residents act for it, and so do the managers.
pub fn household(db: State, user: User, home_id: Str) -> Household {
  claim succeeds
    == (db.homes.has(home_id)
      and (user.role >= Role.manager.rank() or db.residents.get(user.id) == home_id))
  claim if succeeds { result.home_id == home_id }

  if not is_manager(user) and not lives_in(db, user, home_id) { fail not_yours() }
  if not db.homes.has(home_id) { fail calls.not_found("That home has been removed.") }
  Household { home_id }
}

// For what only its residents may do.
pub fn own_household(db: State, user: User, home_id: Str) -> Household {
  claim succeeds == (db.homes.has(home_id) and db.residents.get(user.id) == home_id)
  claim if succeeds { result.home_id == home_id }

  if not lives_in(db, user, home_id) { fail not_yours() }
  household(db, user, home_id)
}

pub fn managed(_: Staff, home_id: Str) -> Household { Household { home_id } }

fn not_yours() -> calls.CallError { calls.forbidden("You aren't listed as living in that home.") }

// A household may read its own bookings, and those that it will hear.
pub fn booking(db: State, reader: Household, source_id: Str, day: Day) -> Booking? {
  claim if result is some(found) {
    (source_id == reader.home_id or promises.lists(db, reader.home_id, source_id))
      and db.bookings.row((source_id, day)) == private_rows.Private(source_id, found)
  }

  if source_id != reader.home_id and not db.adjoins(reader.home_id, source_id) { return none }
  stored = try db.bookings.get((source_id, day))
  stored.read(private_rows.read_as(source_id))
}

// Whether a home has booked that day, and hasn't been stopped. The rules have to know this of every
// home, so it's no more private than a booking's key.
pub fn has_work(db: State, home_id: Str, day: Day) -> Bool {
  claim result == promises.has_work(db, (home_id, day))

  stored = db.bookings.get((home_id, day)) else return false
  stored.read(private_rows.read_as(home_id)) is some(found) and not found.is_stopped
}

// A reason is for the managers, and for those who live in the home and did when it was written.
pub fn reason(db: State, user: User, home_id: Str, day: Day) -> Reason? {
  claim result == promises.reason_for(db, user, (home_id, day))

  stored = try db.notices.get((home_id, day))
  notice = try stored.read(private_rows.read_as(home_id))
  is_theirs = lives_in(db, user, home_id) and notice.resident_ids.has(user.id)
  if is_manager(user) or is_theirs { notice.reason } else { none }
}

// Where a notice says that its day's work went. The neighbors see that too, so it's no more private
// than the notice's key.
pub fn moved_to(db: State, home_id: Str, day: Day) -> Day? {
  claim result == promises.notice_at(db, (home_id, day))?.moved_to

  stored = try db.notices.get((home_id, day))
  stored.read(private_rows.read_as(home_id))?.moved_to
}
