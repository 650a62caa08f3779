import net
import server/saved_state
import server/scenarios {
  Behavior, Checkpoint, PeerResponse, TestClient, checkpoint, kill, listen_at, set_peer,
  set_peer_behavior, start, wait, write,
}
import ./helpers {
  Resident, book_march, drilling, id_of, joined, kitchen, laid_out, overrule, resident, set_home,
  try_moving, water,
}
import ./main { play, scene_settings }
import ./people

with scenarios

// Ann and Al live in 2A, which has booked March 22 and 23. Returns a manager and Ann.
fn two_days_booked() -> (TestClient, Resident) {
  manager = laid_out()
  (ann, _) = (resident(manager, "ann", "2A"), resident(manager, "al", "2A"))
  book_march(ann, [22, 23])
  wait(1m)
  (manager, ann)
}

fn cancel_and_move(manager: TestClient, ann: Resident) {
  overrule(manager, ann, 22)
  office = Resident { client: manager, home: ann.home }
  expect try_moving(office, [23], [25], reason: "No") == "moved"
}

fn subjects(since: Checkpoint, name: Str) -> List<Text> {
  since.outgoing_calls("MAIL {name}@example.com").map(it => it.header("subject")).sorted()
}

const canceled = "Your noisy work on Mon, Mar 22 has been canceled"
const both: List<Text> = ["Your noisy work has been moved", canceled]

fn refuse_ann(code: Int) {
  set_peer_behavior("smtp", Behavior { response: :status(code), path: "ann@example.com" })
}

test "everyone in the home is mailed, even if the relay is down and the server restarts" {
  play(() => {
    manager = laid_out()
    ann = resident(manager, "ann", "2A")
    _ = (resident(manager, "al", "2A"), resident(manager, "bo", "2B"))
    book_march(ann, [3])
    set_peer("smtp", :down)
    overrule(manager, ann, 3)
    wait(5s)
    kill()
    set_peer("smtp", :ok)
    since = checkpoint()
    start([])
    wait(15m)

    for name in ["ann", "al"] {
      [letter] = since.outgoing_calls("MAIL {name}@example.com") else panic("not one mail")
      expect letter.body.contains("A manager has canceled the work in 2A on Wed, Mar 3.")
    }

    expect since.outgoing_calls("MAIL bo@example.com").is_empty()
  })
}

test "a mail that had to wait isn't sent once they've left, or the day is booked again" {
  play(() => {
    manager = laid_out()
    (ann, cy) = (resident(manager, "ann", "2A"), resident(manager, "cy", "2C"))
    _ = (resident(manager, "al", "2A"), resident(manager, "abe", "2A"))
    set_peer("smtp", :down)
    for booker in [ann, cy] {
      book_march(booker, [3])
      overrule(manager, booker, 3, reason: "Your rent is late")
    }

    set_home(manager, "al", from: ann.home)
    manager.send(Server.people.set_disabled(id_of(manager, "abe"), true))
    book_march(cy, [3])
    since = checkpoint()
    set_peer("smtp", :ok)
    wait(15m)

    expect since.outgoing_calls("MAIL ann@example.com").size == 1
    expect since.outgoing_calls("MAIL").size == 1
    expect since.places_reached("Your rent is late").is_empty()
  })
}

test "a move's mail waits for the relay, and doesn't bring back a cancellation's that had lapsed" {
  play(() => {
    (manager, ann) = kitchen()
    _ = resident(manager, "al", "2A")
    wait(1m)
    set_peer("smtp", :down)
    overrule(manager, ann, 8, work: drilling)
    book_march(ann, [8])
    expect try_moving(Resident { client: manager, home: ann.home }, [8], [15], reason: water)
      == "moved"
    set_home(manager, "al", from: ann.home)
    kill()
    set_peer("smtp", :ok)
    since = checkpoint()
    start([])
    wait(15m)

    [letter] = since.outgoing_calls("MAIL") else panic("not one mail")
    expect letter.contains("ann@example.com") and letter.contains("has moved work in 2A")
  })
}

test "mail outlasts a long outage and a restart, and goes to those who still live there" {
  (outage, has_al_left) = (each(74h, 24h * 29), each(false, true))
  play(() => {
    (manager, ann) = two_days_booked()
    since = checkpoint()
    set_peer("smtp", :down)
    cancel_and_move(manager, ann)
    wait(outage / 2)
    if has_al_left { set_home(manager, "al", from: ann.home) }

    kill()
    start([])
    wait(outage / 2)
    set_peer("smtp", :ok)
    wait(1h)
    expect subjects(since, "ann") == both
    expect subjects(since, "al") == if has_al_left { [] } else { both }
  })
}

test "a mail that meets a full mailbox is sent once there's room, and holds up no other" {
  play(() => {
    (manager, ann) = two_days_booked()
    since = checkpoint()
    refuse_ann(552)
    overrule(manager, ann, 22)
    wait(1s)
    expect subjects(since, "al") == [canceled]
    wait(24h)
    expect subjects(since, "ann").is_empty()
    set_peer("smtp", :ok)
    wait(1h)
    expect subjects(since, "ann") == [canceled] and subjects(since, "al") == [canceled]
  })
}

fn either_build() -> u8 {
  if Env.get("BUILD") != "old" { return main.main() }
  send_as_before() catch _ { return 1 }
  0
}

// Only sends mail, and gives it up as earlier releases did. A scene waits for it to listen.
fn send_as_before() {
  _listener = net.listen("127.0.0.1", 8090)
  with saved_state.Store = database.open(state.store_options) {
    Letters {}.run_calls(database, :one_peer, send)
  }
}

test "mail that an earlier release gave up is sent after an upgrade, if it's still due" {
  scenarios.run(either_build, settings: scene_settings().map(it => it[..]), () => {
    (manager, ann) = two_days_booked()
    since = checkpoint()
    set_peer("smtp", :down)
    cancel_and_move(manager, ann)
    kill()
    start(["BUILD=old"])
    wait(80h)
    expect since.was_logged("gave up")
    kill()
    start(["BUILD=new"])
    set_home(manager, "al", from: ann.home)
    set_peer("smtp", :ok)
    wait(1h)
    expect subjects(since, "ann") == both and subjects(since, "al").is_empty()
  })
}

// ## Whatever the relay does

// Deferrals, and refusals of the session, the login, the address and the mail.
const codes = [421, 450, 452, 500, 530, 535, 550, 552, 553, 554]

test "whatever the relay does for over 30 days, each mail arrives once when it's mended" {
  set_time_limit(5m)
  troubles: List<PeerResponse> = [:down, :stall] + codes.map(code => :status(code))
  trouble = troubles[each(0..12)]
  play(() => {
    (manager, ann) = two_days_booked()
    set_peer("smtp", trouble)
    cancel_and_move(manager, ann)
    wait(24h * 31, jumps: 31)
    since = checkpoint()
    set_peer("smtp", :ok)
    wait(1h)
    expect subjects(since, "ann") == both and subjects(since, "al") == both
  })
}

// A manager books and cancels these days for a home, each of which mails its residents.
fn cancel_each(manager: TestClient, home_id: Str, dates: [Int]) {
  office = Resident { client: manager, home: home_id }
  for date in dates {
    book_march(office, [date])
    overrule(manager, office, date)
  }
}

const twelve_days = [2, 3, 4, 5, 6, 7, 8, 9, 10, 11, 12, 13]

test "whatever the relay says to Ann's mail, however much of it, Al gets his at once" {
  set_time_limit(5m)
  code = codes[each(0..10)]
  play(() => {
    (manager, ann) = two_days_booked()
    refuse_ann(code)
    cancel_each(manager, ann.home, twelve_days)
    wait(1s)
    since = checkpoint()
    overrule(manager, ann, 22)
    wait(1s)
    expect subjects(since, "al") == [canceled]
  })
}

// Plays the relay on the server's next connection, and returns how it names the mail's reader.
// The server is then left waiting for an answer.
fn next_recipient(connection: Str) -> Text? {
  listen_at(connection, 2525)
  for answer in ["220 relay", "250 relay"] {
    if write(connection, "{answer}\r\n", 1s).any(reply => reply.end is :refused) { return none }
  }

  copy (try write(connection, "250 ok\r\n", 1s).first()).body
}

test "however much of Ann's mail the relay hangs on, Al's is tried at once" {
  play(() => {
    manager = laid_out()
    (ann, _) = (resident(manager, "ann", "2A"), joined("al"))
    kill()
    start(["SMTP=127.0.0.1:2525"])
    listen_at("first", 2525)
    cancel_each(manager, ann.home, twelve_days)
    set_home(manager, "al", to: ann.home)
    cancel_each(manager, ann.home, [22])
    named = List.filled_by(13, i => next_recipient("smtp {i}") else "")
    for name in ["ann", "al"] { expect named.has("RCPT TO:<{name}@example.com>\r\n") }
  })
}
