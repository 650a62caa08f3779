// A notice tells a home that a manager has taken its work off a day, by canceling or moving it.
// Only this file writes or ends one, or asks src/notice_mail.stet for its mail. What a change may
// do to a notice is under "Notices" in src/rules.stet.
//
// Notices were once only for cancellations. That word stays in the saved names of their table and
// their mail's queue, and in the route that lists them, `cancellations.notices`.
import server/backend { Now, Tx, User }
import server/private_rows { Private }
import ../share/days { Day }
import ./access
import ./notice_mail
import ./promises
import ./rows { Notice, Reason }
import ./state { State }

// ## Writing

pub fn tell_of_cancellation(edit db: State, edit tx: Tx, home_id: Str, day: Day, reason: Reason) {
  notice = Notice { reason, resident_ids: db.residents_of(home_id) }
  db.notices.put((home_id, day), Private(home_id, notice))
  notice_mail.queue_for_cancellation(db, edit tx, home_id, day)
}

// Each old day that's left without work says where its job went, and one mail covers them all.
pub fn tell_of_move(
  edit db: State,
  edit tx: Tx,
  home_id: Str,
  old_days: [Day],
  new_days: [Day],
  reason: Reason,
) {
  proved require old_days.size == new_days.size
  claim identical(db, State { ..old db, notices: db.notices })
  claim promises.tells_just(old db, db, home_id, old_days, new_days, old_days.size, reason)

  resident_ids = db.residents_of(home_id)
  for done, day in old_days {
    invariant promises.tells_just(old db, db, home_id, old_days, new_days, done, reason)

    if new_days.has(day) { continue }
    notice = Notice { reason, resident_ids, moved_to: new_days[done] }
    db.notices.put((home_id, day), Private(home_id, notice))
  }

  notice_mail.queue_for_move(db, edit tx, home_id)
}

// ## Showing

// It has no reason for someone who moved in after it was written.
pub data ShownNotice { key day: Day, reason: Reason?, moved_to: Day? = none }

// Nobody can dismiss a notice, so everyone in the home sees it. Once its day has passed it's no
// longer shown, but its row stays.
pub fn shown_to(db: State, user: User, now: Now, home_id: Str) -> List<ShownNotice> {
  _ = access.household(db, user, home_id)
  keys = db.notices.all().under(home_id).from((home_id, db.building.today(now))).keys()
  keys.map(((_, day)) => ShownNotice {
    day,
    reason: access.reason(db, user, home_id, day),
    moved_to: access.moved_to(db, home_id, day),
  })
}

// ## Ending

// A notice goes once its day has work again, by a booking or a move.
pub fn end_for_days(edit db: State, home_id: Str, booked: [Day]) {
  claim ends_just(old db, db, home_id, booked)

  for done, day in booked {
    invariant ends_just(old db, db, home_id, booked[..done])

    db.notices.remove((home_id, day))
  }
}

// A home that's removed takes its notices with it.
pub fn end_for_home(edit db: State, home_id: Str) {
  for key in db.notices.all().under(home_id).keys() {
    invariant every other: (Text, Day) {
      identical(db.notices.row(other), (old db).notices.row(other))
        or (db.notices.row(other) is none and other.0 == home_id)
    }

    db.notices.remove(key)
  }
}

spec fn ends_just(before: State, after: State, home_id: Str, booked: [Day]) -> Bool {
  identical(after, State { ..before, notices: after.notices }) and every key: (Text, Day) {
    if key.0 == home_id and booked.has(key.1) {
      after.notices.row(key) is none
    } else {
      identical(after.notices.row(key), before.notices.row(key))
    }
  }
}
