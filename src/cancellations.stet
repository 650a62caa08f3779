// A manager's cancellation of a home's day, and the route that lists a home's notices.
import calls { Seen }
import server/backend { Now, Staff, Tx, User }
import server/private_rows { Private }
import ./access
import ./bookings { BookedDay }
import ./notices { ShownNotice }
import ./promises
import ./roles { Role }
import ./rows { Booking, Reason }
import ./state { State }

export mutation overrule(
  staff: Staff,
  edit db: State,
  edit tx: Tx,
  seen: Seen<BookedDay>,
  reason: Reason,
) {
  BookedDay { home_id, day, .. } = seen.value
  saved = bookings.find(db, access.managed(staff, home_id), day)
  seen.check_unchanged(BookedDay { home_id, day, work: saved.work() })
  today = db.building.today(tx.now)
  if day < today { fail bookings.already_passed(day) }

  // The neighbors may have heard today's work already, so it stays counted.
  if day == today {
    db.bookings.put((home_id, day), Private(home_id, Booking { ..saved, is_stopped: true }))
  } else {
    db.bookings.remove((home_id, day))
  }

  db.count_work_change(home_id)
  notices.tell_of_cancellation(edit db, edit tx, home_id, day, reason)

  // The rules about notices need to know that this took the day's work away.
  prove promises.has_work(old db, (home_id, day)) and not promises.has_work(db, (home_id, day))
}

// This lists the notices of moves too. It's here, and not in src/notices.stet, because a route's
// address is made from its file's name.
export query notices(user: User, db: State, now: Now, home_id: Text) -> List<ShownNotice> {
  claim if succeeds {
    user.role >= Role.manager.rank() or db.residents.get(user.id) == home_id
  }

  claim if succeeds {
    every notice in result {
      db.notices.row((home_id, notice.day)) is not none
        and notice.reason == promises.reason_for(db, user, (home_id, notice.day))
        and notice.moved_to == promises.notice_at(db, (home_id, notice.day))?.moved_to
    }
  }

  notices.shown_to(db, user, now, home_id)
}
