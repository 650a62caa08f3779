// Booking days for loud work, and changing or canceling them.
import calls { Edit, Seen }
import server/backend { Now, Tx, User }
import server/private_rows { Private }
import ../share/days { Day, days_ahead }
import ../share/work { Work }
import ./access { Household }
import ./noise
import ./noise_proofs
import ./notices
import ./promises
import ./roles { Role }
import ./rows { Booking }
import ./state { State }

pub type ChosenDays = List<Day> where 1 <= it.size <= days_ahead + 1, "Choose the days to book."

pub data BookedDay { home_id: Text, day: Day, work: Work }

// A job as it was when someone picked it to move.
pub data Pick { day: Day, revision: Text }

// It has no `pick` once its day has begun.
pub data OwnBooking { booked: BookedDay, may_cancel: Bool, pick: Pick? }

// All of a home's days after today, in order, and how many times its work had changed by then.
pub data LaterWork { home_id: Text, days: List<Day>, changes: Int }

pub data CancelAllQuestion { later: LaterWork, leaves_today: Bool }

// A mutation is one transaction, and they take effect one at a time. So if one of the days is
// refused none is saved, and whoever books second is checked against whoever booked first.
export mutation book(
  user: User,
  edit db: State,
  edit tx: Tx,
  home_id: Text,
  chosen: ChosenDays,
  work: Work,
) {
  // Refusing everything would keep each rule too, so this says when a booking has to be taken.
  claim if promises.is_valid(old db)
      and (old db).homes.has(home_id)
      and (user.role >= Role.manager.rank() or (old db).residents.get(user.id) == home_id)
      and (every day in chosen {
        is_open(old db, home_id, day, (old db).building.today(old tx.now))
      })
      and promises.is_bearable(old db, home_id, chosen) {
    succeeds
  }

  // It books the days that were asked for, and no others.
  claim if succeeds {
    every key: (Text, Day) {
      db.bookings.has(key)
        == ((old db).bookings.has(key) or (key.0 == home_id and chosen.has(key.1)))
    }
  }

  // Each replaces any job that was stopped on it, and other stopped jobs stay so.
  claim if succeeds {
    every key: (Text, Day) {
      promises.has_work(db, key)
        == (promises.has_work(old db, key) or (key.0 == home_id and chosen.has(key.1)))
    }
  }

  proof if promises.is_valid(db) { promises.counting_is_right(db) }
  prove if promises.is_valid(db) and promises.is_bearable(db, home_id, chosen) {
    noise_proofs.would_fit(db, home_id, chosen)
  }

  _ = access.household(db, user, home_id)
  today = db.building.today(tx.now)
  for day in chosen { check_is_open(db, home_id, day, today) }
  booking = Booking(work, user.id, revision: tx.new_id())
  noise.reserve_all(edit db, home_id, chosen, chosen.map(_ => booking))
  notices.end_for_days(edit db, home_id, chosen)
  db.count_work_change(home_id)
}

spec fn is_open(db: State, home_id: Str, day: Day, today: Day) -> Bool {
  today <= day <= today + 180
    and not db.building.is_quiet(day)
    and not promises.has_work(db, (home_id, day))
}

pub fn check_is_open(db: State, home_id: Str, day: Day, today: Day) {
  date = days.label(day)
  if day < today { fail already_passed(day) }
  if day > today + days_ahead {
    fail calls.invalid("{date} is more than {days_ahead} days away.")
  }

  if db.building.is_quiet(day) {
    fail calls.invalid("{date} is a quiet day in this building.")
  }

  if access.has_work(db, home_id, day) {
    fail calls.invalid("{db.home_name(home_id)} has already booked {date}.")
  }
}

// A home's work from today on, in order.
export query upcoming(user: User, db: State, now: Now, home_id: Text) -> List<OwnBooking> {
  household = access.household(db, user, home_id)
  today = db.building.today(now)
  db.booked_days(home_id, today).filter_map(day => {
    booking = try access.booking(db, household, home_id, day)
    if booking.is_stopped { return none }
    some(OwnBooking {
      booked: BookedDay { home_id, day, work: booking.work() },
      may_cancel: day > today and access.lives_in(db, user, home_id),
      pick: if day > today { Pick { day, revision: booking.revision } } else { none },
    })
  })
}

export mutation change(
  user: User,
  edit db: State,
  edit tx: Tx,
  home_id: Text,
  day: Day,
  details: Edit<Work>,
) -> Work {
  saved = find(db, access.household(db, user, home_id), day)
  if day < db.building.today(tx.now) { fail already_passed(day) }
  typed = details.over(saved.work())
  if typed == saved.work() { return typed }
  Work { kind, hours, note } = typed
  changed = Booking { ..saved, kind, hours, note, revision: tx.new_id() }
  db.bookings.put((home_id, day), Private(home_id, changed))
  db.count_work_change(home_id)
  typed
}

// If today could be canceled, someone could drill all morning and then hand the day back.
export mutation cancel(user: User, edit db: State, edit tx: Tx, seen: Seen<BookedDay>) {
  BookedDay { home_id, day, .. } = seen.value
  saved = find(db, access.own_household(db, user, home_id), day)
  seen.check_unchanged(BookedDay { home_id, day, work: saved.work() })
  if day <= db.building.today(tx.now) {
    fail calls.invalid("{days.label(day)} has already begun, so it stays counted.")
  }

  db.bookings.remove((home_id, day))
  db.count_work_change(home_id)
}

// What a resident is asked to agree to before `cancel_all`.
export query cancel_all_question(
  user: User,
  db: State,
  now: Now,
  home_id: Text,
) -> CancelAllQuestion {
  claim succeeds == (db.homes.has(home_id) and db.residents.get(user.id) == home_id)
  claim if succeeds {
    result.later.home_id == home_id and is_current(db, result.later, db.building.today(now))
  }

  household = access.own_household(db, user, home_id)
  today = db.building.today(now)
  CancelAllQuestion {
    later: later_work(db, household, today),
    leaves_today: access.has_work(db, home_id, today),
  }
}

// Today's work stays, for the same reason as in `cancel`.
export mutation cancel_all(user: User, edit db: State, edit tx: Tx, seen: Seen<LaterWork>) {
  spec asked = seen.value
  spec start = (old db).building.today(old tx.now)

  // It's accepted just when a resident agrees to all of their later days, and nothing has changed.
  claim succeeds
    == ((old db).homes.has(asked.home_id)
      and (old db).residents.get(user.id) == asked.home_id
      and not asked.days.is_empty()
      and is_current(old db, asked, start))

  // Those days go. Every other job stays as it was, and so does every notice.
  claim if succeeds {
    promises.cancels_just(
      State { ..old db, work_changes: db.work_changes },
      db,
      asked.home_id,
      asked.days,
    )
  }

  // No day is left behind to tell the neighbors to expect noise.
  claim if succeeds {
    every day: Day { day <= start or not db.bookings.has((asked.home_id, day)) }
  }

  LaterWork { home_id, days: agreed, .. } = seen.value
  household = access.own_household(db, user, home_id)
  today = db.building.today(tx.now)
  if agreed.first_where(day => day <= today) is some(begun) {
    fail calls.invalid("{days.label(begun)} has already begun, so nothing was canceled.")
  }

  current = later_work(db, household, today)
  proof if is_current(db, asked, today) {
    same_members_sorted(agreed, current.days, (a, b) => a < b)
  }

  seen.check_unchanged(
    current,
    message: "The work has changed since you were asked, so nothing was canceled.",
  )
  if agreed.is_empty() { fail calls.invalid("There's no work to cancel.") }

  for done, day in agreed {
    invariant promises.cancels_just(old db, db, home_id, agreed[..done])

    db.bookings.remove((home_id, day))
  }

  db.count_work_change(home_id)
}

fn later_work(db: State, household: Household, today: Day) -> LaterWork {
  claim result.home_id == household.home_id and is_current(db, result, today)

  home_id = household.home_id
  keys = db.bookings.all().under(home_id).after((home_id, today)).keys()
  prove every key in keys { key.0 == home_id }
  prove every key in keys { key.1 > today }
  prove every key in keys { db.bookings.has(key) }
  LaterWork {
    home_id,
    days: days.in_order(keys.map(key => key.1)),
    changes: db.changes_to_work(home_id),
  }
}

// It has the home's count of changes, and each of its booked days after today, once and in order.
spec fn is_current(db: State, later: LaterWork, today: Day) -> Bool {
  later.changes == (db.work_changes.row(later.home_id) else 0)
    and (every day: Day {
      later.days.has(day) == (day > today and db.bookings.has((later.home_id, day)))
    })
    and every i in 0..later.days.size {
      every j in 0..i { later.days[j] < later.days[i] }
    }
}

// Finds a household's own work, to change or cancel it.
pub fn find(db: State, household: Household, day: Day) -> Booking {
  if access.booking(db, household, household.home_id, day) is some(saved) and not saved.is_stopped {
    return saved
  }

  fail calls.not_found("That day has already been canceled.")
}

pub fn already_passed(day: Day) -> calls.CallError {
  calls.invalid("{days.label(day)} has already passed.")
}
