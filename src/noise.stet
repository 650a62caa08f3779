// How noise is counted, and the one way to add to it. Nothing here is stored: every count comes
// from the bookings and the walls as they are now.
import calls
import server/private_rows { Private }
import ../share/days { Day }
import ./rows { Booking, Limit }
import ./state { State }

// Whether any adjoining home has work on that day. It makes no difference how many do.
pub fn hears(db: State, home_id: Str, day: Day) -> Bool {
  db.neighbors_of(home_id).any(neighbor => db.bookings.has((neighbor, day)))
}

// How many noisy days a home has in the week that `day` is in.
pub fn count_in_week(db: State, home_id: Str, day: Day) -> Int {
  days.week_of(day).count(other => hears(db, home_id, other))
}

pub fn limit_of(db: State, home_id: Str) -> Limit {
  own_limit = db.homes.get(home_id)?.own_limit else return db.building.weekly_limit
  min(own_limit, db.building.weekly_limit)
}

fn has_room(db: State, home_id: Str, day: Day) -> Bool {
  hears(db, home_id, day) or count_in_week(db, home_id, day) < limit_of(db, home_id)
}

// Books one day, unless that would push an adjoining home past its limit.
pub fn reserve(edit db: State, home_id: Str, day: Day, booking: Booking) {
  if db.neighbors_of(home_id).first_where(it => not has_room(db, it, day)) is some(neighbor) {
    fail too_noisy(db, neighbor, day)
  }

  db.bookings.put((home_id, day), Private(home_id, booking))
}

fn too_noisy(db: State, home_id: Str, day: Day) -> calls.CallError {
  most = limit_of(db, home_id).with_noun("noisy day", "noisy days")
  calls.invalid(
    "{days.label(day)} would give {db.home_name(home_id)} more than {most} that week, so nothing was booked."
  )
}
