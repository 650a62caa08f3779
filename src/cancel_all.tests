// Canceling all of a home's work at once.
import calls { Edit, Seen }
import server/scenarios { anonymous, checkpoint, kill, move_clock, start, stored_rows, wait }
import ../share/days { march }
import ../share/work { Work }
import ./account { joined }
import ./bookings { LaterWork, book_march, seen_in_march, try_march }
import ./calendar
import ./cancellations { Notice }
import ./homes { home_named, laid_out }
import ./main { play }
import ./moves { kitchen, try_moving, weeks_of_2b, work_of }
import ./people { Resident, id_of, resident }

with scenarios

const sanding = Work { kind: :sanding }
const whole_kitchen = "8 drilling, 9 sanding, 10 sawing"
const has_changed = "The work has changed since you were asked, so nothing was canceled."

// What someone would be asked to agree to now.
pub fn asked_of(owner: Resident) -> Seen<LaterWork> {
  Seen.of(owner.client.send(Server.bookings.cancel_all_question(owner.home)).later)
}

// Returns why it was refused, or "canceled". A refusal has to leave every job as it was, and the
// notices stay either way.
fn try_agreeing(caller: Resident, asked: Seen<LaterWork>) -> Text {
  (jobs, notices) = (stored_rows("bookings"), stored_rows("cancellations"))
  caller.client.send(Server.bookings.cancel_all(asked)) catch refusal {
    expect stored_rows("bookings") == jobs and stored_rows("cancellations") == notices
    return copy refusal.message
  }

  expect stored_rows("cancellations") == notices
  "canceled"
}

test "the room is free for others at once, and another home's job on the same day stands" {
  play(() => {
    (manager, ann) = kitchen()
    cy = resident(manager, "cy", "2C")
    book_march(cy, [8])
    expect try_march(cy, [11]).starts_with("Thu, Mar 11 would give 2B more than 3")
    expect try_agreeing(ann, asked_of(ann)) == "canceled"

    below = manager.send(Server.calendar.of_home(home_named(manager, "1A").id, 0))
    expect below.weeks[1].noisy_days == 0 and weeks_of_2b(manager) == [0, 1, 0]
    expect try_march(cy, [11, 12]) == "booked"
    expect work_of(ann) == "" and work_of(cy) == "8 drilling, 11 drilling, 12 drilling"
  })
}

test "it's refused after any change to the home's work, even one that has been undone" {
  play(() => {
    (manager, ann) = kitchen()
    al = resident(manager, "al", "2A")
    book_march(ann, [1])
    asked = asked_of(ann)
    match each(0..5) {
      0 => {
        book_march(al, [15])
        al.client.send(Server.bookings.cancel(seen_in_march(al, 15)))
      }
      1 => {
        al.client.send(Server.bookings.cancel(seen_in_march(al, 9, sanding)))
        book_march(al, [9], sanding)
      }
      2 => {
        expect try_moving(al, [9], [11]) == "moved" and try_moving(al, [11], [9]) == "moved"
      }
      3 => {
        _ = al.client.send(Server.bookings.change(al.home, march(1), Edit.of(Work {}, sanding)))
      }
      else => manager.send(Server.cancellations.overrule(seen_in_march(ann, 1), "No"))
    }

    expect asked_of(ann).value.days == asked.value.days
    expect try_agreeing(ann, asked) == has_changed
    expect try_agreeing(ann, asked_of(ann)) == "canceled"
  })
}

test "another home's work, an empty edit, a restart or a new day doesn't stop it" {
  play(() => {
    (manager, ann) = kitchen()
    book_march(ann, [1])
    asked = asked_of(ann)
    book_march(resident(manager, "bo", "2B"), [9])
    _ = ann.client.send(Server.bookings.change(ann.home, march(9), Edit.of(sanding, sanding)))
    kill()
    start([])
    move_clock(24h)
    expect try_agreeing(ann, asked) == "canceled" and work_of(ann) == ""
    expect weeks_of_2b(manager) == [1, 0, 0]
  })
}

test "an answer that comes again doesn't cancel the same days once they've been booked anew" {
  play(() => {
    (_, ann) = kitchen()
    asked = asked_of(ann)
    expect try_agreeing(ann, asked) == "canceled"
    expect try_agreeing(ann, asked_of(ann)) == "There's no work to cancel."
    book_march(ann, [8, 9, 10])
    expect try_agreeing(ann, asked) == has_changed
  })
}

test "today's work stays counted, and nothing goes if a day begins before the answer comes" {
  play(() => {
    (manager, ann) = kitchen()
    book_march(ann, [1, 2])
    asked = asked_of(ann)
    expect asked.value.days == [2, 8, 9, 10].map(march)
    move_clock(15h)
    expect try_agreeing(ann, asked) == "Tue, Mar 2 has already begun, so nothing was canceled."
    expect try_agreeing(ann, asked_of(ann)) == "canceled"
    expect work_of(ann) == "2 drilling" and weeks_of_2b(manager) == [2, 0, 0]
  })
}

test "an answer has to name just the home's days after today" {
  play(() => {
    (_, ann) = kitchen()
    book_march(ann, [1])
    real = asked_of(ann).value
    with_days = [[1, 8, 9, 10], [8, 9, 10, 11], [8, 9, 9, 10]].map(dates => dates.map(march))
    answers = with_days.map(listed => Seen.of(LaterWork { ..real, days: listed.list() }))
    expect answers.map(answer => try_agreeing(ann, answer))
      == ["Mon, Mar 1 has already begun, so nothing was canceled.", has_changed, has_changed]
    expect try_agreeing(ann, Seen.of(LaterWork { ..real, days: [march(8)] })) == has_changed
  })
}

test "it's only for those who live in the home, and so for a manager once they do" {
  play(() => {
    (manager, ann) = kitchen()
    asked = asked_of(ann)
    for outsider in [resident(manager, "bo", "2B").client, joined("mal"), copy manager] {
      expect outsider.send(Server.bookings.cancel_all_question(ann.home)) fails e
        and e.kind is :forbidden
      expect outsider.send(Server.bookings.cancel_all(asked)) fails e and e.kind is :forbidden
    }

    expect anonymous().send(Server.bookings.cancel_all(asked)) fails e and e.kind is :signed_out
    _ = manager.send(Server.people.set_home(id_of(manager, "ann"), Edit.of(some(ann.home), none)))
    expect try_agreeing(ann, asked) == "You aren't listed as living in that home."

    at_home = Resident { client: manager, home: ann.home }
    expect work_of(at_home) == whole_kitchen
    _ = manager.send(Server.people.set_home(id_of(manager, "admin"), Edit.of(none, some(ann.home))))
    expect try_agreeing(at_home, asked) == "canceled" and work_of(at_home) == ""
  })
}
