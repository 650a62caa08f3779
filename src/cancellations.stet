// A manager's cancellation of a home's day, and the notice that the home is given.
import calls { Seen }
import server/backend { Now, Staff, Tx, User }
import server/private_rows { Private }
import ../share/days { Day }
import ./access
import ./bookings { BookedDay }
import ./cancellation_mail
import ./promises
import ./roles { Role }
import ./rows { Booking, Cancellation, Reason }
import ./state { State }

// It has no reason for someone who moved in after it was written.
pub data Notice { key day: Day, reason: Reason?, moved_to: Day? = none }

export mutation overrule(
  staff: Staff,
  edit db: State,
  edit tx: Tx,
  seen: Seen<BookedDay>,
  reason: Reason,
) {
  BookedDay { home_id, day, .. } = seen.value
  saved = bookings.find(db, access.managed(staff, home_id), day)
  seen.check_unchanged(BookedDay { home_id, day, work: saved.work() })
  today = db.building.today(tx.now)
  if day < today { fail bookings.already_passed(day) }

  // The neighbors may have heard today's work already, so it stays counted.
  if day == today {
    db.bookings.put((home_id, day), Private(home_id, Booking { ..saved, is_stopped: true }))
  } else {
    db.bookings.remove((home_id, day))
  }

  db.count_work_change(home_id)
  notice = Cancellation { reason, resident_ids: db.residents_of(home_id) }
  db.cancellations.put((home_id, day), Private(home_id, notice))
  cancellation_mail.queue(db, edit tx, home_id, day)
}

// A notice stays until its day has passed or been booked again, so everyone in the home sees it.
export query notices(user: User, db: State, now: Now, home_id: Text) -> List<Notice> {
  claim if succeeds {
    user.role >= Role.manager.rank() or db.residents.get(user.id) == home_id
  }

  claim if succeeds {
    every notice in result {
      db.cancellations.row((home_id, notice.day)) is not none
        and notice.reason == promises.reason_for(db, user, (home_id, notice.day))
        and notice.moved_to == promises.notice_at(db, (home_id, notice.day))?.moved_to
    }
  }

  _ = access.household(db, user, home_id)
  keys = db.cancellations.all().under(home_id).from((home_id, db.building.today(now))).keys()
  keys.map(((_, day)) => Notice {
    day,
    reason: access.reason(db, user, home_id, day),
    moved_to: access.moved_to(db, home_id, day),
  })
}
