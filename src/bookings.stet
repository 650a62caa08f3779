// Booking days for loud work.
import calls
import server/backend { Tx, User }
import ../share/days { Day, days_ahead }
import ../share/work { Work }
import ./access
import ./noise
import ./rows { Booking }
import ./state { State }

pub type ChosenDays = List<Day> where 1 <= it.size <= days_ahead + 1, "Choose the days to book."

// A mutation is one transaction, and they take effect one at a time. So if one of the days is
// refused none is saved, and whoever books second is checked against whoever booked first.
export mutation book(
  user: User,
  edit db: State,
  edit tx: Tx,
  home_id: Text,
  chosen: ChosenDays,
  work: Work,
) {
  _ = access.household(db, user, home_id)
  today = db.building.today(tx.now)
  for day in chosen { check_is_open(db, home_id, day, today) }
  noise.reserve_all(edit db, home_id, chosen, Booking(work, user.id))
}

fn check_is_open(db: State, home_id: Str, day: Day, today: Day) {
  date = days.label(day)
  if day < today { fail calls.invalid("{date} has already passed.") }
  if day > today + days_ahead {
    fail calls.invalid("{date} is more than {days_ahead} days away.")
  }

  if db.building.is_quiet(day) {
    fail calls.invalid("{date} is a quiet day in this building.")
  }

  if db.bookings.has((home_id, day)) {
    fail calls.invalid("{db.home_name(home_id)} has already booked {date}.")
  }
}
