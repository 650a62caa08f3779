// Moving booked work to other days, in one step.
import calls
import server/backend { Tx, User }
import server/private_rows { Private }
import ../share/days { Day, days_ahead }
import ./access { Household }
import ./bookings { ChosenDays, Pick }
import ./cancellation_mail
import ./noise
import ./overview
import ./rows { Booking, Cancellation, Reason }
import ./state { State }

pub type Picks = List<Pick> where 1 <= it.size <= days_ahead + 1, "Pick the work to move."

// This takes the jobs off their days and books them on the new ones, in one transaction. So nobody
// can take the room in between, and a refusal puts everything back.
export mutation move(
  user: User,
  edit db: State,
  edit tx: Tx,
  home_id: Text,
  picked: Picks,
  chosen: ChosenDays,
  reason: Reason? = none,
) {
  household = access.household(db, user, home_id)
  today = db.building.today(tx.now)
  for pick in picked { check_is_movable(db, household, pick, today) }
  (old_days, new_days) = (days.in_order(picked.map(pick => pick.day)), days.in_order(chosen))
  if new_days.size != old_days.size {
    wanted = old_days.size.with_noun("new day", "new days")
    fail calls.invalid("Choose {wanted}, one for each job that you picked.")
  }

  if new_days == old_days {
    fail calls.invalid("Those are the same days, so nothing would move.")
  }

  revision = tx.new_id()
  jobs = List.filled_by(old_days.size, i => {
    job = bookings.find(db, household, old_days[i])
    if new_days[i] == old_days[i] {
      job
    } else {
      Booking { ..job, revision, moved_from: old_days[i] }
    }
  })

  for day in old_days { db.bookings.remove((home_id, day)) }
  for day in new_days { bookings.check_is_open(db, home_id, day, today) }
  noise.reserve_all(edit db, home_id, new_days, jobs) catch calls.CallError(_) {
    fail no_room(db, home_id, new_days)
  }

  for day in new_days { db.cancellations.remove((home_id, day)) }

  if access.lives_in(db, user, home_id) { return }
  why = reason else fail calls.invalid("Say why, in up to 200 characters.", field: "reason")
  leave_notices(edit db, home_id, old_days, new_days, why)
  cancellation_mail.queue(db, edit tx, home_id, none)
}

// Each old day that's left without work says where its job went.
fn leave_notices(edit db: State, home_id: Str, old_days: [Day], new_days: [Day], reason: Reason) {
  resident_ids = db.residents_of(home_id)
  for i, day in old_days {
    if new_days.has(day) { continue }
    notice = Cancellation { reason, resident_ids, moved_to: new_days[i] }
    db.cancellations.put((home_id, day), Private(home_id, notice))
  }
}

fn check_is_movable(db: State, household: Household, pick: Pick, today: Day) {
  date = days.label(pick.day)
  if pick.day <= today {
    fail calls.invalid("{date} has already begun, so its work can't be moved.")
  }

  saved = access.booking(db, household, household.home_id, pick.day)
    else fail calls.not_found("The work on {date} has been canceled or moved since you picked it.")

  if saved.revision != pick.revision {
    fail calls.invalid("The work on {date} has been changed since you picked it.")
  }
}

// A booking's refusal names one neighbor, but this names every one that lacks room.
fn no_room(db: State, home_id: Str, new_days: [Day]) -> calls.CallError {
  var lacking = Map<Day, List<Text>>()
  for id in db.neighbors_of(home_id) {
    day = noise.first_too_many(db, id, new_days) else continue
    lacking.get_or_insert(day, []).push(id)
  }

  problems = lacking.keys().sorted().map(day => {
    "{days.label(day)} would be a noisy day too many for {overview.names(db, lacking[day])}."
  })

  calls.invalid("{problems.join(" ")} Nothing was moved.")
}
