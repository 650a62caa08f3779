// What the scenes share for setting up, calling the server and reading back what it has. Those for
// a page are in page_helpers.tests, and `play` is in main.tests.
import calls { Edit, ExportCall, Seen }
import server/scenarios {
  Checkpoint, Reply, StoredRow, TestClient, anonymous, as_user, becomes_true, checkpoint,
  last_as_reply, move_clock, stored_rows,
}
import ../share/days { march }
import ../share/joining { anyone_may_join }
import ../share/work { Work }
import ./account
import ./bookings { BookedDay, LaterWork, Pick }
import ./building { Settings }
import ./calendar { Calendar }
import ./cancellations
import ./homes { Details, ListedHome }
import ./moves
import ./notices { ShownNotice }
import ./people
import ./reset
import ./roles { Role }
import ./rows { Reason }

// ## People

// `Server.FILE.NAME(…)` makes the call that the page would. A client's `send` sends it and returns
// the result, or fails as it would on the page. `post_call` returns the whole reply.
pub fn joined(name: Str) -> TestClient {
  if not anyone_may_join { return invited(name).0 }
  since = checkpoint()
  _ = post_join(name, none)
  as_user(name).with_login(post_join(name, mailed_code(name, since)))
}

pub fn post_join(name: Str, code: Text?) -> Reply {
  anonymous().post_call(Server.account.join(name, "{name}@example.com", "a-password", code))
}

// Returns the code in the newest mail to them, which starts with that or with a link that ends in
// it.
pub fn mailed_code(name: Str, since: Checkpoint) -> Text {
  to_them: Text = "MAIL {name.lower_ascii()}@example.com"
  expect becomes_true(20s, () => not since.outgoing_calls(to_them).is_empty())
  line = copy last_as_reply(since.outgoing_calls(to_them)).body.lines()[0]
  Text(line.cut('#').1 else line)
}

// The settings in `play` add an admin, who is `signed_in("admin")`.
pub fn signed_in(name: Str) -> TestClient {
  signing_in = Server.account.sign_in("{name}@example.com", "a-password")
  as_user(name).with_login(anonymous().post_call(signing_in))
}

// Returns someone whom the admin has invited, and their account's id.
pub fn invited(name: Str, role: Role = :resident) -> (TestClient, Text) {
  (admin, since) = (signed_in("admin"), checkpoint())
  admin.send(Server.people.invite(name, "{name}@example.com", role))
  anonymous().send(Server.reset.set_password(mailed_code(name, since), "a-password"))
  (signed_in(name), id_of(admin, name))
}

// Someone who is signed in, and the id of their home.
pub data Resident { client: TestClient, home: Text }

// Has someone join, and gives them the home with this name.
pub fn resident(manager: TestClient, name: Str, home_name: Str) -> Resident {
  (client, home) = (joined(name), home_named(manager, home_name).id)
  set_home(manager, name, to: home)
  Resident { client, home }
}

// Changes where someone lives. With no `from` they had no home, and with no `to` they're left none.
pub fn set_home(manager: TestClient, name: Str, from: Text? = none, to: Text? = none) {
  _ = manager.send(Server.people.set_home(id_of(manager, name), Edit.of(from, to)))
}

pub fn id_of(staff: TestClient, name: Str) -> Text {
  everyone = staff.send(Server.people.list())
  copy (everyone.first_where(it => it.email == "{name}@example.com") else panic("not listed")).id
}

// ## The building

// Lays out the building that most scenes use, and returns its manager.
//
//     3A 3B 3C
//     2A 2B 2C
//     1A 1B 1C
pub fn laid_out() -> TestClient {
  manager = signed_in("admin")
  manager.send(Server.homes.lay_out(3, 3))
  manager
}

pub fn home_named(manager: TestClient, name: Str) -> ListedHome {
  listed = manager.send(Server.homes.list())
  copy (listed.first_where(home => home.details.name == name) else panic("no such home"))
}

pub fn change_home(manager: TestClient, name: Str, make_edit: fn(edit Details)) {
  home = home_named(manager, name)
  var changed = copy home.details
  make_edit(edit changed)
  _ = manager.send(Server.homes.change(home.id, Edit.of(home.details, changed)))
}

pub fn change_rules(manager: TestClient, change: fn(edit Settings)) {
  saved = manager.send(Server.building.settings())
  var changed = copy saved
  change(edit changed)
  _ = manager.send(Server.building.change_settings(Edit.of(saved, changed)))
}

// ## Booking, moving and canceling

// Books these days of March for someone's own home.
pub fn book_march(booker: Resident, dates: [Int], work: Work = Work {}) {
  booker.client.send(Server.bookings.book(booker.home, dates.map(march), work))
}

// Sends a change, and returns `success` or why it was refused. A refusal has to leave every job and
// every notice as it was.
fn try_sending(caller: Resident, call: ExportCall<()>, success: Str) -> Text {
  before = (stored_rows("bookings"), stored_notices())
  caller.client.send(call) catch refusal {
    expect (stored_rows("bookings"), stored_notices()) == before
    return copy refusal.message
  }

  success
}

pub fn try_march(booker: Resident, dates: [Int]) -> Text {
  try_sending(booker, Server.bookings.book(booker.home, dates.map(march), Work {}), "booked")
}

// Picks these days of March as they are now. A day that isn't offered gets a made-up pick.
pub fn picks_in_march(mover: Resident, dates: [Int]) -> List<Pick> {
  offered = mover.client.send(Server.bookings.upcoming(mover.home)).filter_map(own => own.pick)
  dates.map(date => {
    offered.first_where(it => it.day == march(date)) else Pick { day: march(date), revision: "" }
  })
}

pub fn try_picks(mover: Resident, picked: [Pick], dates: [Int], reason: Reason? = none) -> Text {
  moving = Server.moves.move(mover.home, picked.list(), dates.map(march), reason)
  try_sending(mover, moving, "moved")
}

pub fn try_moving(mover: Resident, from: [Int], to: [Int], reason: Reason? = none) -> Text {
  try_picks(mover, picks_in_march(mover, from), to, reason: reason)
}

pub fn seen_in_march(booker: Resident, date: Int, work: Work = Work {}) -> Seen<BookedDay> {
  Seen.of(BookedDay { home_id: booker.home, day: march(date), work })
}

// A manager's cancellation of a home's day, as from the Bookings screen.
pub fn overruling(
  booker: Resident,
  date: Int,
  reason: Reason = "No",
  work: Work = Work {},
) -> ExportCall<()> {
  Server.cancellations.overrule(seen_in_march(booker, date, work), reason)
}

pub fn overrule(
  manager: TestClient,
  booker: Resident,
  date: Int,
  reason: Reason = "No",
  work: Work = Work {},
) {
  manager.send(overruling(booker, date, reason: reason, work: work))
}

// What someone would be asked to agree to now.
pub fn asked_of(owner: Resident) -> Seen<LaterWork> {
  Seen.of(owner.client.send(Server.bookings.cancel_all_question(owner.home)).later)
}

// Answers the question of "Cancel all". The notices have to stay, even if it's accepted.
pub fn try_agreeing(caller: Resident, asked: Seen<LaterWork>) -> Text {
  before = stored_notices()
  answer = try_sending(caller, Server.bookings.cancel_all(asked), "canceled")
  expect stored_notices() == before
  answer
}

// ## Reading back

// A home's coming work, such as "8 drilling, 9 sanding".
pub fn work_of(owner: Resident) -> Text {
  owner.client.send(Server.bookings.upcoming(owner.home))
    .map(own => "{own.booked.day - march(1) + 1} {own.booked.work.kind.name}")
    .join(", ")
}

pub fn calendar_of(manager: TestClient, name: Str) -> Calendar {
  manager.send(Server.calendar.of_home(home_named(manager, name).id, 0))
}

// How many noisy days a home has in each of three weeks, from this one.
pub fn noisy_weeks(manager: TestClient, name: Str) -> List<Int> {
  calendar_of(manager, name).weeks[..3].map(week => week.noisy_days)
}

pub fn notices_of(reader: Resident) -> List<ShownNotice> {
  reader.client.send(Server.cancellations.notices(reader.home))
}

// Their table is saved under its first name.
pub fn stored_notices() -> List<StoredRow> { stored_rows("cancellations") }

// ## Where several scenes start

pub const drilling = Work { hours: :morning, note: "Tiles off" }

pub const water: Reason = "The water is off on Monday"

// Ann has booked 2A's kitchen for March 8 to 10. Returns a manager and her.
pub fn kitchen() -> (TestClient, Resident) {
  manager = laid_out()
  ann = resident(manager, "ann", "2A")
  book_march(ann, [8], drilling)
  book_march(ann, [9], Work { kind: :sanding })
  book_march(ann, [10], Work { kind: :sawing })
  (manager, ann)
}

// Ann has booked March 1 to 3 for 2A, and a manager has just stopped the 3rd. Returns them both.
pub fn stopped_at_noon() -> (TestClient, Resident) {
  manager = laid_out()
  ann = resident(manager, "ann", "2A")
  book_march(ann, [1, 2, 3])
  move_clock(51h)
  overrule(manager, ann, 3, reason: "Stopped at noon")
  (manager, ann)
}
