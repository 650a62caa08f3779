import calls { Edit }
import server/scenarios { TestClient, checkpoint, kill, move_clock, start, stored_rows, wait }
import ../share/days { march }
import ../share/work { Work }
import ./bookings { book_march, seen_in_march }
import ./building { change_rules }
import ./calendar
import ./cancellations
import ./homes { change_home, home_named, laid_out }
import ./main { play }
import ./people { Resident, resident }
import ./rows { Limit }

with scenarios

pub const drilling = Work { hours: :morning, note: "Tiles off" }

// Ann has booked 2A's kitchen for March 8 to 10. Returns a manager and her.
pub fn kitchen() -> (TestClient, Resident) {
  manager = laid_out()
  ann = resident(manager, "ann", "2A")
  book_march(ann, [8], drilling)
  book_march(ann, [9], Work { kind: :sanding })
  book_march(ann, [10], Work { kind: :sawing })
  (manager, ann)
}

// Picks these days of March as they are now. A day that isn't offered gets a made-up pick.
pub fn picks_in_march(mover: Resident, dates: [Int]) -> List<Pick> {
  offered = mover.client.send(Server.bookings.upcoming(mover.home)).filter_map(own => own.pick)
  dates.map(date => {
    offered.first_where(it => it.day == march(date)) else Pick { day: march(date), revision: "" }
  })
}

// Returns why the move was refused, or "moved". A refusal has to leave everything as it was.
fn try_picks(mover: Resident, picked: [Pick], dates: [Int]) -> Text {
  before = (stored_rows("bookings"), stored_rows("cancellations"))
  mover.client.send(Server.moves.move(mover.home, picked.list(), dates.map(march))) catch refusal {
    expect (stored_rows("bookings"), stored_rows("cancellations")) == before
    return copy refusal.message
  }

  "moved"
}

pub fn try_moving(mover: Resident, from: [Int], to: [Int]) -> Text {
  try_picks(mover, picks_in_march(mover, from), to)
}

// A home's coming work, such as "8 drilling, 9 sanding".
pub fn work_of(owner: Resident) -> Text {
  owner.client.send(Server.bookings.upcoming(owner.home))
    .map(own => "{own.booked.day - march(1) + 1} {own.booked.work.kind.name}")
    .join(", ")
}

// How many noisy days 2B has in each of the three weeks from March 1.
pub fn weeks_of_2b(manager: TestClient) -> List<Int> {
  shown = manager.send(Server.calendar.of_home(home_named(manager, "2B").id, 0))
  shown.weeks[..3].map(week => week.noisy_days)
}

test "a partner moves the kitchen a day later, and each job keeps its details and its booker" {
  is_restarted = each(false, true)
  play(() => {
    (manager, ann) = kitchen()
    (al, bo) = (resident(manager, "al", "2A"), resident(manager, "bo", "2B"))
    wait(1m)
    since = checkpoint()
    expect try_moving(al, [10, 8, 9], [11, 10, 9]) == "moved"
    if is_restarted {
      kill()
      start([])
    }

    expect manager.send(Server.overview.upcoming())
        .map(it => (it.booked.day, it.booked.work, it.booker))
      == [
        (march(9), drilling, "ann"),
        (march(10), Work { kind: :sanding }, "ann"),
        (march(11), Work { kind: :sawing }, "ann"),
      ]
    heard = bo.client.send(Server.calendar.of_home(bo.home, 0)).jobs
    expect heard.map(job => job.day) == [9, 10, 11].map(march) and weeks_of_2b(manager) == [0, 3, 0]

    wait(1m)
    expect ann.client.send(Server.cancellations.notices(ann.home)).is_empty()
    expect since.outgoing_calls("MAIL").is_empty()
  })
}

test "an old day that a neighbor still hears from another home makes no room" {
  play(() => {
    (manager, ann) = kitchen()
    book_march(resident(manager, "cy", "2C"), [8])
    expect try_moving(ann, [8, 9, 10], [9, 10, 11])
      == "Thu, Mar 11 would be a noisy day too many for 2B. Nothing was moved."
    expect try_moving(ann, [8, 9, 10], [8, 11, 12]) == "moved"
    expect work_of(ann) == "8 drilling, 11 sanding, 12 sawing"
  })
}

test "a refusal names every neighbor that lacks room, with its own day" {
  play(() => {
    (manager, ann) = kitchen()
    for (name, limit) in [("3A", 1), ("1A", 1), ("2B", 2)] {
      change_home(manager, name, home => { home.own_limit = Limit(limit) })
    }

    expect try_moving(ann, [8, 9, 10], [17, 16, 15])
      == "Tue, Mar 16 would be a noisy day too many for 1A, 3A. Wed, Mar 17 would be a noisy day too many for 2B. Nothing was moved."
  })
}

test "a move is refused, and changes nothing, unless its jobs can move and its days are open" {
  play(() => {
    (manager, ann) = kitchen()
    book_march(ann, [1])
    change_rules(manager, rules => { rules.quiet_days = [:sunday] })
    expect try_moving(ann, [1], [2]) == "Mon, Mar 1 has already begun, so its work can't be moved."
    expect try_moving(ann, [8], [9]) == "2A has already booked Tue, Mar 9."
    expect try_moving(ann, [8], [14]) == "Sun, Mar 14 is a quiet day in this building."
    expect try_moving(ann, [8], [183]) == "Mon, Aug 30 is more than 180 days away."
    expect try_moving(ann, [8], [-1]) == "Sat, Feb 27 has already passed."
    expect try_moving(ann, [8, 9], [16]) == "Choose 2 new days, one for each job that you picked."
    expect try_moving(ann, [8, 9], [9, 8]) == "Those are the same days, so nothing would move."

    picked = picks_in_march(ann, [8])
    neighbor = Resident { client: resident(manager, "bo", "2B").client, home: ann.home }
    expect try_picks(neighbor, picked, [16]) == "You aren't listed as living in that home."

    editing = Server.bookings.change(
      ann.home,
      march(8),
      Edit.of(drilling, Work { ..drilling, note: "Tiles on" }),
    )
    _ = resident(manager, "al", "2A").client.send(editing)
    expect try_picks(ann, picked, [16])
      == "The work on Mon, Mar 8 has been changed since you picked it."
    expect try_moving(ann, [8], [2]) == "moved"
    expect work_of(ann) == "1 drilling, 2 drilling, 9 sanding, 10 sawing"
  })
}

test "naming a day twice neither copies a job nor drops one" {
  play(() => {
    (_, ann) = kitchen()
    expect try_moving(ann, [8, 8], [15, 16]).starts_with("Choose 1 new day,")
    expect try_moving(ann, [8, 9], [15, 15]).starts_with("Choose 2 new days,")
    expect try_moving(ann, [8, 8], [15, 15]) == "moved"
    expect work_of(ann) == "9 sanding, 10 sawing, 15 drilling"
  })
}

test "a pick ends with its job, even if one that looks the same takes its day" {
  play(() => {
    ann = resident(laid_out(), "ann", "2A")
    book_march(ann, [8, 9, 15])
    (shifted, canceled) = (picks_in_march(ann, [9]), picks_in_march(ann, [15]))
    expect try_moving(ann, [8, 9], [9, 10]) == "moved"
    expect try_picks(ann, shifted, [22]).ends_with("has been changed since you picked it.")

    ann.client.send(Server.bookings.cancel(seen_in_march(ann, 15)))
    expect try_picks(ann, canceled, [22])
      == "The work on Mon, Mar 15 has been canceled or moved since you picked it."
    book_march(ann, [15])
    expect try_picks(ann, canceled, [22]).ends_with("has been changed since you picked it.")
  })
}

test "a pick outlasts a save that changes nothing, but not the start of its day" {
  play(() => {
    (_, ann) = kitchen()
    (first, second) = (picks_in_march(ann, [8]), picks_in_march(ann, [9]))
    sanding = Work { kind: :sanding }
    _ = ann.client.send(Server.bookings.change(ann.home, march(9), Edit.of(sanding, sanding)))
    move_clock(24h * 6 + 15h)
    expect try_picks(ann, first + second, [15, 16]).starts_with("Mon, Mar 8 has already begun")
    expect try_picks(ann, second, [16]) == "moved"
  })
}

test "stopped work can't be moved, and work that's moved to its day replaces it" {
  play(() => {
    manager = laid_out()
    ann = resident(manager, "ann", "2A")
    book_march(ann, [1])
    book_march(ann, [8], Work { kind: :sanding })
    manager.send(Server.cancellations.overrule(seen_in_march(ann, 1), "No"))
    expect try_moving(ann, [1], [2]).starts_with("Mon, Mar 1 has already begun")
    expect try_moving(ann, [8], [1]) == "moved" and work_of(ann) == "1 sanding"
    expect ann.client.send(Server.cancellations.notices(ann.home)).is_empty()
    expect weeks_of_2b(manager) == [1, 0, 0]
  })
}

test "once a limit is lowered, a day can be moved out of a week that's over it, but not within" {
  play(() => {
    (manager, ann) = kitchen()
    change_rules(manager, rules => { rules.weekly_limit = 2 })
    expect try_moving(ann, [10], [11])
      == "Thu, Mar 11 would be a noisy day too many for 1A, 2B, 3A. Nothing was moved."
    expect manager.send(Server.overview.overloads()).size == 3
    expect try_moving(ann, [10], [15]) == "moved"
    expect manager.send(Server.overview.overloads()).is_empty()
  })
}
