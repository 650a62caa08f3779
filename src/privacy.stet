// Proves that what a resident or a newcomer is sent doesn't depend on what's hidden from them. Each
// function asks a query, changes a secret, and asks again. Nothing calls this code.
import calls { CallError }
import error
import server/backend { Now, User }
import server/private_rows { Private }
import ../share/days { Day, WeekOffset }
import ./account { Me }
import ./bookings { CancelAllQuestion, OwnBooking }
import ./calendar { Calendar }
import ./cancellations
import ./notices { ShownNotice }
import ./planning
import ../share/planner { Planner }
import ./roles { Role }
import ./rows { Notice, HomeName, UserName }
import ./state { State }

// Every query that doesn't take `Staff`. Add a case for each new one.
pub type Query =
  | me
  | calendar(WeekOffset)
  | upcoming
  | cancel_all_question
  | notices
  | planner(List<Day>)

type Reply =
  | me(Me)
  | calendar(Calendar)
  | upcoming(List<OwnBooking>)
  | cancel_all_question(CancelAllQuestion)
  | notices(List<ShownNotice>)
  | planner(Planner)
  | refused(CallError)
  | failed(error.Error)

fn reply_to(db: State, user: User, now: Now, home_id: Text, query: Query) -> Reply fails nothing {
  match query {
    :me => Reply.me(account.me(user, db))
    :calendar(offset) => Reply.calendar(calendar.of_home(user, db, now, home_id, offset))
    :upcoming => Reply.upcoming(bookings.upcoming(user, db, now, home_id))
    :cancel_all_question =>
      Reply.cancel_all_question(bookings.cancel_all_question(user, db, now, home_id))
    :notices => Reply.notices(cancellations.notices(user, db, now, home_id))
    :planner(moving) => Reply.planner(planning.for_home(user, db, now, home_id, moving))
  } catch failure {
    match failure {
      CallError(refusal) => Reply.refused(refusal)
      error.Error(cause) => Reply.failed(cause)
    }
  }
}

// Unless you're a manager, it makes no difference what anyone else is called, or which home they've
// asked for.
pub fn hides_other_people(
  edit db: State,
  user: User,
  now: Now,
  home_id: Text,
  query: Query,
  other_id: Text,
  name: UserName,
  asked_for: HomeName,
) -> ProofOnly<Bool> fails nothing {
  claim result

  if user.role >= Role.manager.rank() or other_id == user.id { return proof_only(true) }
  before = reply_to(db, user, now, home_id, query)
  db.names.put(other_id, name)
  db.requests.put(other_id, asked_for)
  after = reply_to(db, user, now, home_id, query)
  proof_only(identical(before, after))
}

// Nor does any notice, outside the list of them, except that a home's planner knows which of its
// own days have one. A proof can't compare two walks of a table, so `cancellations.notices` has
// claims of its own.
pub fn hides_notices(
  edit db: State,
  user: User,
  now: Now,
  home_id: Text,
  query: Query,
  key: (Text, Day),
  notice: Notice,
) -> ProofOnly<Bool> fails nothing {
  claim result

  if user.role >= Role.manager.rank() { return proof_only(true) }
  if query is :notices { return proof_only(true) }
  if query is :planner(_) and db.residents.get(user.id) == key.0 and not db.notices.has(key) {
    return proof_only(true)
  }

  before = reply_to(db, user, now, home_id, query)
  db.notices.put(key, Private(key.0, notice))
  after = reply_to(db, user, now, home_id, query)
  proof_only(identical(before, after))
}

// A newcomer gets the same replies from any two buildings that have the same name, and the same
// record of that newcomer.
pub fn hides_the_building(
  db: State,
  other: State,
  user: User,
  now: Now,
  home_id: Text,
  query: Query,
) -> ProofOnly<Bool> fails nothing {
  claim result

  if user.role >= Role.manager.rank() or db.residents.has(user.id) or other.residents.has(user.id) {
    return proof_only(true)
  }

  if db.building.name != other.building.name
      or db.names.get(user.id) != other.names.get(user.id)
      or db.requests.get(user.id) != other.requests.get(user.id) {
    return proof_only(true)
  }

  here = reply_to(db, user, now, home_id, query)
  there = reply_to(other, user, now, home_id, query)
  proof_only(identical(here, there))
}
