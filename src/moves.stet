// Moving booked work to other days, in one step.
import calls
import server/backend { Tx, User }
import ../share/days { Day, days_ahead }
import ./access { Household }
import ./bookings { ChosenDays, Pick }
import ./noise
import ./noise_proofs
import ./notices
import ./overview
import ./promises
import ./roles { Role }
import ./rows { Booking, Reason }
import ./state { State }

pub type Picks = List<Pick> where 1 <= it.size <= days_ahead + 1, "Pick the work to move."

// This takes the jobs off their days and books them on the new ones, in one transaction. So nobody
// can take the room in between, and a refusal puts everything back.
export mutation move(
  user: User,
  edit db: State,
  edit tx: Tx,
  home_id: Text,
  picked: Picks,
  chosen: ChosenDays,
  reason: Reason? = none,
) {
  spec from = days.in_order(picked.map(pick => pick.day))
  spec to = days.in_order(chosen)
  spec start = (old db).building.today(old tx.now)
  spec is_resident = (old db).residents.get(user.id) == home_id

  claim if succeeds { promises.moves_just(old db, db, home_id, from, to) }

  // Nobody moves work off a day that has begun, or work that isn't as they picked it.
  claim if succeeds {
    every pick in picked { is_movable(old db, home_id, pick, start) }
  }

  // A move is accepted just when it's allowed, and its days could be booked without the old ones.
  claim if promises.is_valid(old db) {
    succeeds
      == ((old db).homes.has(home_id)
        and (is_resident or (user.role >= Role.manager.rank() and reason is not none))
        and (every pick in picked { is_movable(old db, home_id, pick, start) })
        and from.size == to.size
        and from != to
        and (every day in to { is_open_without(old db, home_id, from, day, start) })
        and promises.is_bearable_without(old db, home_id, from, to))
  }

  // A manager's move leaves a notice of where each job went, and a resident's leaves none.
  claim if succeeds and not is_resident {
    every i in 0..from.size {
      to.has(from[i])
        or (promises.notice_at(db, (home_id, from[i])) is some(notice)
          and notice.moved_to == to[i]
          and notice.reason == reason)
    }
  }

  claim if succeeds and is_resident {
    every key: (Text, Day) { (old db).notices.has(key) or not db.notices.has(key) }
  }

  household = access.household(db, user, home_id)
  today = db.building.today(tx.now)
  for done, pick in picked {
    invariant every earlier in picked[..done] { is_movable(db, home_id, earlier, today) }

    check_is_movable(db, household, pick, today)
  }

  (old_days, new_days) = (days.in_order(picked.map(pick => pick.day)), days.in_order(chosen))
  if new_days.size != old_days.size {
    wanted = old_days.size.with_noun("new day", "new days")
    fail calls.invalid("Choose {wanted}, one for each job that you picked.")
  }

  if new_days == old_days {
    fail calls.invalid("Those are the same days, so nothing would move.")
  }

  prove every day in old_days { day > today and promises.has_work(db, (home_id, day)) }
  relocate(edit db, household, old_days, new_days, today, tx.new_id())
  notices.end_for_days(edit db, home_id, new_days)
  db.count_work_change(home_id)

  if access.lives_in(db, user, home_id) { return }
  why = reason else fail calls.invalid("Say why, in up to 200 characters.", field: "reason")
  notices.tell_of_move(edit db, edit tx, home_id, old_days, new_days, why)

  // The rules about notices need to know that these are new, and that the new days have work.
  prove if promises.is_valid(old db) {
    every day in old_days { (old db).notices.row((home_id, day)) is none }
  }

  prove every day in new_days { promises.has_work(db, (home_id, day)) }
}

// Takes the jobs off their old days, and books them on the new ones as any booking would be.
fn relocate(
  edit db: State,
  household: Household,
  old_days: [Day],
  new_days: [Day],
  today: Day,
  revision: Str,
) {
  spec home = household.home_id
  proved require old_days.size == new_days.size
  proved require every i in 0..new_days.size {
    every j in 0..i { new_days[j] < new_days[i] }
  }

  proved require every day in old_days { promises.has_work(db, (home, day)) }

  spec are_open = every day in new_days { is_open_without(old db, home, old_days, day, today) }
  claim identical(db, State { ..old db, bookings: db.bookings })
  claim if succeeds {
    are_open and promises.moves_just(old db, db, home, old_days, new_days)
  }

  claim if succeeds {
    every day in new_days { promises.has_work(db, (home, day)) }
  }

  claim if succeeds { noise_proofs.is_fair_exchange(old db, db, home, new_days) }
  claim if promises.has_whole_walls(old db) {
    succeeds == (are_open and promises.is_bearable_without(old db, home, old_days, new_days))
  }

  home_id = household.home_id
  var jobs = List<Booking>()
  for done, day in old_days {
    invariant jobs.size == done
    invariant every i in 0..done {
      promises.job_at(db, (home_id, old_days[i])) is some(was)
        and promises.is_carried(was, jobs[i], old_days[i], new_days[i])
    }

    job = bookings.find(db, household, day)
    jobs.push(
      if new_days[done] == day { job } else { Booking { ..job, revision, moved_from: day } }
    )
  }

  for done, day in old_days {
    invariant promises.cancels_just(old db, db, home_id, old_days[..done])

    db.bookings.remove((home_id, day))
  }

  spec canceled = db
  proof promises.canceling_is_going_without(old db, db, home_id, old_days, new_days)
  proof if promises.has_whole_walls(db) { promises.fitting_is_bearable(db, home_id, new_days) }
  for done, day in new_days {
    invariant every earlier in new_days[..done] {
      is_open_without(old db, home_id, old_days, earlier, today)
    }

    bookings.check_is_open(db, home_id, day, today)
  }

  noise.reserve_all(edit db, home_id, new_days, jobs) catch calls.CallError(_) {
    fail no_room(db, home_id, new_days)
  }

  proof noise_proofs.canceling_first_is_fair(old db, canceled, db, home_id, new_days)
  proof if promises.has_whole_walls(canceled) {
    noise_proofs.what_was_booked_fit(canceled, db, home_id, new_days)
  }
}

spec fn is_movable(db: State, home_id: Str, pick: Pick, today: Day) -> Bool {
  pick.day > today
    and promises.job_at(db, (home_id, pick.day)) is some(job)
    and job.revision == pick.revision
    and not job.is_stopped
}

spec fn is_open_without(db: State, home_id: Str, picked_days: [Day], day: Day, today: Day) -> Bool {
  today <= day <= today + 180
    and not db.building.is_quiet(day)
    and (picked_days.has(day) or not promises.has_work(db, (home_id, day)))
}

fn check_is_movable(db: State, household: Household, pick: Pick, today: Day) {
  claim succeeds == is_movable(db, household.home_id, pick, today)

  date = days.label(pick.day)
  if pick.day <= today {
    fail calls.invalid("{date} has already begun, so its work can't be moved.")
  }

  saved = access.booking(db, household, household.home_id, pick.day)
    else fail calls.not_found("The work on {date} has been canceled or moved since you picked it.")

  if saved.revision != pick.revision or saved.is_stopped {
    fail calls.invalid("The work on {date} has been changed since you picked it.")
  }
}

// A booking's refusal names one neighbor, but this names every one that lacks room.
fn no_room(db: State, home_id: Str, new_days: [Day]) -> calls.CallError {
  var lacking = Map<Day, List<Text>>()
  for id in db.neighbors_of(home_id) {
    day = first_too_many(db, id, new_days) else continue
    lacking.get_or_insert(day, []).push(id)
  }

  problems = lacking.keys().sorted().map(day => {
    "{days.label(day)} would be a noisy day too many for {overview.names(db, lacking[day])}."
  })

  calls.invalid("{problems.join(" ")} Nothing was moved.")
}

// The first of these days, which are in order, that a home would have no room to hear. It
// only words the refusal, which `noise.reserve_all` has already decided on.
fn first_too_many(db: State, home_id: Str, chosen: [Day]) -> Day? {
  chosen.first_where(day => {
    count = days.week_of(day)
      .count(other => noise.hears(db, home_id, other) or (other <= day and chosen.has(other)))
    not noise.hears(db, home_id, day) and count > noise.limit_of(db, home_id)
  })
}
