// A manager's cancellation of a home's day, and the notice that the home is given.
import calls { Seen }
import server/backend { Now, Staff, Tx, User }
import server/private_rows { Private }
import ../share/days { Day }
import ./access
import ./bookings { BookedDay }
import ./cancellation_mail
import ./roles { Role }
import ./rows { Cancellation, Reason }
import ./state { State }

pub data Notice { key day: Day, reason: Reason }

export mutation overrule(
  staff: Staff,
  edit db: State,
  edit tx: Tx,
  seen: Seen<BookedDay>,
  reason: Reason,
) {
  BookedDay { home_id, day, .. } = seen.value
  saved = access.booking(db, access.managed(staff, home_id), home_id, day)
    else fail bookings.already_canceled()
  seen.check_unchanged(BookedDay { home_id, day, work: saved.work() })
  if day < db.building.today(tx.now) { fail bookings.already_passed(day) }

  db.bookings.remove((home_id, day))
  db.cancellations.put((home_id, day), Private(home_id, Cancellation { reason }))
  cancellation_mail.queue(db, edit tx, home_id, day)
}

// A notice stays until its day has passed or been booked again, so everyone in the home sees it.
export query notices(user: User, db: State, now: Now, home_id: Text) -> List<Notice> {
  claim if succeeds {
    user.role >= Role.manager.rank() or db.residents.get(user.id) == home_id
  }

  claim if succeeds {
    every notice in result {
      db.cancellations.row((home_id, notice.day))
        == Private(home_id, Cancellation { reason: notice.reason })
    }
  }

  household = access.household(db, user, home_id)
  keys = db.cancellations.all().under(home_id).from((home_id, db.building.today(now))).keys()
  keys.filter_map(((_, day)) => access.cancellation(db, household, day)
    .map(it => Notice { day, reason: it.reason }))
}
