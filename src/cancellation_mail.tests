import calls { Edit }
import server/scenarios {
  Behavior, Checkpoint, TestClient, checkpoint, kill, set_peer, set_peer_behavior, start, wait,
}
import ./bookings { book_march, seen_in_march }
import ./cancellations
import ./homes { laid_out }
import ./main { play }
import ./moves { try_moving }
import ./people { Resident, id_of, resident }

with scenarios

// Ann and Al live in 2A, which has booked March 22 and 23. Returns a manager and Ann.
fn two_days_booked() -> (TestClient, Resident) {
  manager = laid_out()
  (ann, _) = (resident(manager, "ann", "2A"), resident(manager, "al", "2A"))
  book_march(ann, [22, 23])
  wait(1m)
  (manager, ann)
}

fn cancel(manager: TestClient, booker: Resident, date: Int) {
  manager.send(Server.cancellations.overrule(seen_in_march(booker, date), "No"))
}

fn cancel_and_move(manager: TestClient, ann: Resident) {
  cancel(manager, ann, 22)
  office = Resident { client: manager, home: ann.home }
  expect try_moving(office, [23], [25], reason: "No") == "moved"
}

fn subjects(since: Checkpoint, name: Str) -> List<Text> {
  since.outgoing_calls("MAIL {name}@example.com").map(it => it.header("subject")).sorted()
}

const canceled = "Your noisy work on Mon, Mar 22 has been canceled"
const both: List<Text> = ["Your noisy work has been moved", canceled]

fn refuse_ann(code: Int) {
  set_peer_behavior("smtp", Behavior { response: :status(code), path: "ann@example.com" })
}

test "mail outlasts a long outage and a restart, and goes to those who still live there" {
  (outage, has_al_left) = (each(74h, 24h * 29), each(false, true))
  play(() => {
    (manager, ann) = two_days_booked()
    since = checkpoint()
    set_peer("smtp", :down)
    cancel_and_move(manager, ann)
    wait(outage / 2)
    if has_al_left {
      _ = manager.send(Server.people.set_home(id_of(manager, "al"), Edit.of(some(ann.home), none)))
    }

    kill()
    start([])
    wait(outage / 2)
    set_peer("smtp", :ok)
    wait(1h)
    expect subjects(since, "ann") == both
    expect subjects(since, "al") == if has_al_left { [] } else { both }
  })
}

test "a mail that meets a full mailbox is sent once there's room, and holds up no other" {
  play(() => {
    (manager, ann) = two_days_booked()
    since = checkpoint()
    refuse_ann(552)
    cancel(manager, ann, 22)
    wait(1s)
    expect subjects(since, "al") == [canceled]
    wait(24h)
    expect subjects(since, "ann").is_empty()
    set_peer("smtp", :ok)
    wait(1h)
    expect subjects(since, "ann") == [canceled] and subjects(since, "al") == [canceled]
  })
}
