// What the server does with a move. Its notices are tested in notices.tests, and its screen in
// move_screen.tests.
import calls { Edit }
import server/scenarios { checkpoint, kill, move_clock, start, wait }
import ../share/days { march }
import ../share/work { Work }
import ./bookings
import ./calendar
import ./cancellations
import ./helpers {
  Resident, book_march, change_home, change_rules, drilling, kitchen, laid_out, noisy_weeks,
  notices_of, overrule, picks_in_march, resident, seen_in_march, try_moving, try_picks, water,
  work_of,
}
import ./main { play }
import ./rows { Limit }

with scenarios

test "a partner moves the kitchen a day later, and each job keeps its details and its booker" {
  is_restarted = each(false, true)
  play(() => {
    (manager, ann) = kitchen()
    (al, bo) = (resident(manager, "al", "2A"), resident(manager, "bo", "2B"))
    wait(1m)
    since = checkpoint()
    expect try_moving(al, [10, 8, 9], [11, 10, 9]) == "moved"
    if is_restarted {
      kill()
      start([])
    }

    expect manager.send(Server.overview.upcoming())
        .map(it => (it.booked.day, it.booked.work, it.booker))
      == [
        (march(9), drilling, "ann"),
        (march(10), Work { kind: :sanding }, "ann"),
        (march(11), Work { kind: :sawing }, "ann"),
      ]
    heard = bo.client.send(Server.calendar.of_home(bo.home, 0)).jobs
    expect heard.map(job => job.day) == [9, 10, 11].map(march)
      and noisy_weeks(manager, "2B") == [0, 3, 0]
    expect heard.filter_map(job => job.moved_from) == [8, 9, 10].map(march)

    wait(1m)
    expect notices_of(ann).is_empty()
    expect since.outgoing_calls("MAIL").is_empty()
  })
}

test "an old day that a neighbor still hears from another home makes no room" {
  play(() => {
    (manager, ann) = kitchen()
    book_march(resident(manager, "cy", "2C"), [8])
    expect try_moving(ann, [8, 9, 10], [9, 10, 11])
      == "Thu, Mar 11 would be a noisy day too many for 2B. Nothing was moved."
    expect try_moving(ann, [8, 9, 10], [8, 11, 12]) == "moved"
    expect work_of(ann) == "8 drilling, 11 sanding, 12 sawing"
    expect ann.client.send(Server.calendar.of_home(ann.home, 0)).jobs.map(job => job.moved_from)
      == [none, some(march(9)), some(march(10))]
  })
}

test "a refusal names every neighbor that lacks room, with its own day" {
  play(() => {
    (manager, ann) = kitchen()
    for (name, limit) in [("3A", 1), ("1A", 1), ("2B", 2)] {
      change_home(manager, name, home => { home.own_limit = Limit(limit) })
    }

    expect try_moving(ann, [8, 9, 10], [17, 16, 15])
      == "Tue, Mar 16 would be a noisy day too many for 1A, 3A. Wed, Mar 17 would be a noisy day too many for 2B. Nothing was moved."
  })
}

test "a move is refused, and changes nothing, unless its jobs can move and its days are open" {
  play(() => {
    (manager, ann) = kitchen()
    book_march(ann, [1])
    change_rules(manager, rules => { rules.quiet_days = [:sunday] })
    for client in [ann.client, manager] {
      expect try_moving(Resident { client, home: ann.home }, [1], [2], reason: "No")
        == "Mon, Mar 1 has already begun, so its work can't be moved."
    }

    expect try_moving(ann, [8], [9]) == "2A has already booked Tue, Mar 9."
    expect try_moving(ann, [8], [14]) == "Sun, Mar 14 is a quiet day in this building."
    expect try_moving(ann, [8], [183]) == "Mon, Aug 30 is more than 180 days away."
    expect try_moving(ann, [8], [-1]) == "Sat, Feb 27 has already passed."
    expect try_moving(ann, [8, 9], [16]) == "Choose 2 new days, one for each job that you picked."
    expect try_moving(ann, [8, 9], [9, 8]) == "Those are the same days, so nothing would move."

    picked = picks_in_march(ann, [8])
    neighbor = Resident { client: resident(manager, "bo", "2B").client, home: ann.home }
    expect try_picks(neighbor, picked, [16]) == "You aren't listed as living in that home."

    editing = Server.bookings.change(
      ann.home,
      march(8),
      Edit.of(drilling, Work { ..drilling, note: "Tiles on" }),
    )
    _ = resident(manager, "al", "2A").client.send(editing)
    expect try_picks(ann, picked, [16])
      == "The work on Mon, Mar 8 has been changed since you picked it."
    expect try_moving(ann, [8], [2]) == "moved"
    expect work_of(ann) == "1 drilling, 2 drilling, 9 sanding, 10 sawing"
  })
}

test "naming a day twice neither copies a job nor drops one" {
  play(() => {
    (_, ann) = kitchen()
    expect try_moving(ann, [8, 8], [15, 16]).starts_with("Choose 1 new day,")
    expect try_moving(ann, [8, 9], [15, 15]).starts_with("Choose 2 new days,")
    expect try_moving(ann, [8, 8], [15, 15]) == "moved"
    expect work_of(ann) == "9 sanding, 10 sawing, 15 drilling"
  })
}

test "a pick ends with its job, even if one that looks the same takes its day" {
  play(() => {
    ann = resident(laid_out(), "ann", "2A")
    book_march(ann, [8, 9, 15])
    (shifted, canceled) = (picks_in_march(ann, [9]), picks_in_march(ann, [15]))
    expect try_moving(ann, [8, 9], [9, 10]) == "moved"
    expect try_picks(ann, shifted, [22]).ends_with("has been changed since you picked it.")

    ann.client.send(Server.bookings.cancel(seen_in_march(ann, 15)))
    expect try_picks(ann, canceled, [22])
      == "The work on Mon, Mar 15 has been canceled or moved since you picked it."
    book_march(ann, [15])
    expect try_picks(ann, canceled, [22]).ends_with("has been changed since you picked it.")
  })
}

test "a pick outlasts a save that changes nothing, but not the start of its day" {
  play(() => {
    (_, ann) = kitchen()
    (first, second) = (picks_in_march(ann, [8]), picks_in_march(ann, [9]))
    sanding = Work { kind: :sanding }
    _ = ann.client.send(Server.bookings.change(ann.home, march(9), Edit.of(sanding, sanding)))
    move_clock(24h * 6 + 15h)
    expect try_picks(ann, first + second, [15, 16]).starts_with("Mon, Mar 8 has already begun")
    expect try_picks(ann, second, [16]) == "moved"
  })
}

test "stopped work can't be moved, and work that's moved to its day replaces it" {
  play(() => {
    manager = laid_out()
    ann = resident(manager, "ann", "2A")
    book_march(ann, [1])
    book_march(ann, [8], Work { kind: :sanding })
    overrule(manager, ann, 1)
    expect try_moving(ann, [1], [2]).starts_with("Mon, Mar 1 has already begun")
    expect try_moving(ann, [8], [1]) == "moved" and work_of(ann) == "1 sanding"
    expect notices_of(ann).is_empty()
    expect noisy_weeks(manager, "2B") == [1, 0, 0]
  })
}

test "once a limit is lowered, a day can be moved out of a week that's over it, but not within" {
  play(() => {
    (manager, ann) = kitchen()
    change_rules(manager, rules => { rules.weekly_limit = 2 })
    expect try_moving(ann, [10], [11])
      == "Thu, Mar 11 would be a noisy day too many for 1A, 2B, 3A. Nothing was moved."
    expect manager.send(Server.overview.overloads()).size == 3
    expect try_moving(ann, [10], [15]) == "moved"
    expect manager.send(Server.overview.overloads()).is_empty()
  })
}

test "work on a day that has become quiet stands, and can be moved off it but not onto it" {
  play(() => {
    (manager, ann) = kitchen()
    change_rules(manager, rules => { rules.quiet_days = [:monday] })
    expect work_of(ann) == "8 drilling, 9 sanding, 10 sawing"
    expect try_moving(ann, [8, 9], [8, 11]) == "Mon, Mar 8 is a quiet day in this building."
    expect try_moving(ann, [9], [11]) == "moved" and try_moving(ann, [8], [9]) == "moved"
    expect work_of(ann) == "9 drilling, 10 sawing, 11 sanding"
  })
}

test "a move is saved whole and once, with its notice, even if the server crashes or its disk fails" {
  set_time_limit(5m)
  play(() => {
    (manager, ann) = kitchen()
    same_call = manager.with_header("idempotency-key", "kitchen")
    moving =
      Server.moves.move(ann.home, picks_in_march(ann, [8, 9, 10]), [9, 10, 11].map(march), water)
    reading = Server.cancellations.notices(ann.home)
    reply = simulate(() => same_call.post_call(moving))
    saved = (work_of(ann), ann.client.send(reading).size)
    moved = (Text("9 drilling, 10 sanding, 11 sawing"), 1)
    expect saved == moved
      or (saved == ("8 drilling, 9 sanding, 10 sawing", 0) and reply.end is not :status(200))

    same_call.send(moving)
    expect (work_of(ann), ann.client.send(reading).size) == moved
  })
}
