// Calls that arrive at the same moment. `simulate` alone gives a scene about a dozen orders, but it
// runs each generated input in an order of its own. Without it, a server's steps don't interleave.
import concurrency_check { Timing }
import tasks
import server/scenarios { TestClient, move_clock, wait }
import ../share/days { march }
import ../share/work { Work }
import ./bookings
import ./calendar
import ./cancellations
import ./helpers {
  asked_of, book_march, calendar_of, change_rules, kitchen, laid_out, noisy_weeks, notices_of,
  overrule, picks_in_march, resident, work_of,
}
import ./main { play }
import ./model { Block, Job, Model, Place, is_accepted, names, small_block }
import ./moves

with scenarios

// How many microseconds late a caller starts.
type Delay = Int where 0 <= it <= 1500

// 1B and 2A are on opposite sides of 1A.
test "of two homes that race for a neighbor's last day, exactly one gets it" (delays: [Delay; 2]) {
  set_time_limit(5m)
  play(() => {
    block = small_block()
    sides = [resident(block.manager, "ann", "1B"), resident(block.manager, "cy", "2A")]
    change_rules(block.manager, rules => { rules.weekly_limit = 1 })
    won = simulate(only: [], () => tasks.map_index(2, i => {
      wait(1us * delays[i])
      booking = Server.bookings.book(sides[i].home, [march(2 + i)], Work {})
      is_accepted(() => sides[i].client.send(booking))
    }))

    expect won[0] != won[1]
    job = if won[0] { Job { place: 1, date: 2 } } else { Job { place: 2, date: 3 } }
    block.check_home(Model { limit: 1, jobs: [job] }, 0)
  })
}

test "four neighbors of one home book four days at once, and exactly three get theirs" (
  delays: [Delay; 4],
) {
  set_time_limit(5m)
  play(() => {
    manager = laid_out()
    around =
      ["1B", "2A", "2C", "3B"].map(name => resident(manager, "in-{name.lower_ascii()}", name))
    replies = simulate(only: [], () => {
      tasks.map_index(around.size, i => {
        wait(1us * delays[i])
        around[i].client.post_call(Server.bookings.book(around[i].home, [march(2 + i)], Work {}))
      })
    })

    expect replies.map(reply => reply.status()).sorted() == [200, 200, 200, 400]
    expect calendar_of(manager, "2B").noisy_this_week == 3
  })
}

test "two neighbors who race for a home's last day both get it if it's the same day" (
  delays: [Delay; 2],
) {
  set_time_limit(5m)
  play(() => {
    manager = laid_out()
    sides = [resident(manager, "ann", "2A"), resident(manager, "cy", "2C")]
    book_march(sides[0], [2, 3])
    replies = simulate(only: [], () => {
      tasks.map_index(2, i => {
        wait(1us * delays[i])
        sides[i].client.post_call(Server.bookings.book(sides[i].home, [march(5)], Work {}))
      })
    })

    expect replies.all(reply => reply.status() == 200)
    expect calendar_of(manager, "2B").noisy_this_week == 3
  })
}

test "of a move and a booking or another move that race for a neighbor's last day, one gets it" (
  delays: [Delay; 2],
  is_other_a_move: Bool,
) {
  set_time_limit(5m)
  play(() => {
    (manager, ann) = kitchen()
    cy = resident(manager, "cy", "2C")
    book_march(cy, [15, 16, 22])
    moving = Server.moves.move(ann.home, picks_in_march(ann, [10]), [march(17)])
    other = if is_other_a_move {
      Server.moves.move(cy.home, picks_in_march(cy, [22]), [march(18)])
    } else {
      Server.bookings.book(cy.home, [march(18)], Work {})
    }

    won = simulate(only: [], () => tasks.map_index(2, i => {
      wait(1us * delays[i])
      is_accepted(() => if i == 0 { ann.client.send(moving) } else { cy.client.send(other) })
    }))

    expect won[0] != won[1] and noisy_weeks(manager, "2B")[2] == 3
    expect work_of(ann) == "8 drilling, 9 sanding, {if won[0] { 17 } else { 10 }} sawing"
  })
}

test "of a resident and a manager who move the same jobs at once, just one does" (
  delays: [Delay; 2],
) {
  set_time_limit(5m)
  play(() => {
    (manager, ann) = kitchen()
    (movers, picked) = ([ann.client, manager], picks_in_march(ann, [8, 9]))
    won = simulate(only: [], () => tasks.map_index(2, i => {
      wait(1us * delays[i])
      moving = Server.moves.move(ann.home, picked, [march(9), march(15 + i)], "No")
      is_accepted(() => movers[i].send(moving))
    }))

    expect won[0] != won[1]
    expect work_of(ann) == "9 drilling, 10 sawing, {if won[0] { 15 } else { 16 }} sanding"
    expect notices_of(ann).is_empty() == won[0]
  })
}

test "canceling all while a partner books, moves or cancels all takes just the agreed days, or none" (
  delays: [Delay; 2],
  rival: Rival,
) {
  set_time_limit(5m)
  play(() => {
    (manager, ann) = kitchen()
    al = resident(manager, "al", "2A")
    canceling = Server.bookings.cancel_all(asked_of(ann))
    other = match rival {
      :book => Server.bookings.book(al.home, [march(15)], Work {})
      :move => Server.moves.move(al.home, picks_in_march(al, [9]), [march(15)])
      :cancel_all => Server.bookings.cancel_all(asked_of(al))
    }

    won = simulate(only: [], () => tasks.map_index(2, i => {
      wait(1us * delays[i])
      is_accepted(() => if i == 0 { ann.client.send(canceling) } else { al.client.send(other) })
    }))

    expect (won[1], work_of(ann)) == outcome(rival, won[0])
  })
}

type Rival = book | move | cancel_all

// Whether the partner's call is accepted too, and what work is left.
table outcome(rival: Rival, is_canceled: Bool) -> (Bool, Text) {
  :book       | true  => (true, "15 drilling")
  :book       | false => (true, "8 drilling, 9 sanding, 10 sawing, 15 drilling")
  :move       | true  => (false, "")
  :move       | false => (true, "8 drilling, 10 sawing, 15 sanding")
  :cancel_all | true  => (false, "")
  :cancel_all | false => (true, "")
}

// With so few days, the calls often get in each other's way.
type Date = Int where 2 <= it <= 4
type Step = book(Place, Date, Date) | cancel(Place, Date) | overrule(Place, Date) | look(Place)

// What a call answered: whether a change was made, or how many noisy days a home had.
type Answer = done(Bool) | saw(Int)

fn Model.answer(edit self, step: Step) -> Answer {
  match step {
    :book(place, first, second) => :done(@book(place, [first, second]))
    :cancel(place, date) => :done(@cancel(Job { place, date }))
    :overrule(place, date) => :done(@overrule(Job { place, date }))
    :look(place) => :saw(@noisy_days(place, 0))
  }
}

fn Block.answer(self, residents: [TestClient], step: Step) -> Answer {
  match step {
    :book(place, first, second) => {
      booking = Server.bookings.book(@ids[place], [march(first), march(second)], Work {})
      :done(is_accepted(() => residents[place].send(booking)))
    }
    :cancel(place, date) => {
      canceling = Server.bookings.cancel(@seen(Job { place, date }))
      :done(is_accepted(() => residents[place].send(canceling)))
    }
    :overrule(place, date) => {
      overruling = Server.cancellations.overrule(@seen(Job { place, date }), "No")
      :done(is_accepted(() => @manager.send(overruling)))
    }
    :look(place) => {
      shown = residents[place].send(Server.calendar.of_home(@ids[place], 0)) catch e {
        panic("{e}")
      }

      :saw(shown.noisy_this_week)
    }
  }
}

test "calls that overlap get the answers that they would have got one at a time" (
  callers: [[Step; 4]; 3],
) {
  set_time_limit(5m)
  check_overlapping(callers, 1)
}

test "calls that overlap while today's work is being stopped get those answers too" (
  callers: [[Step; 4]; 3],
) {
  set_time_limit(5m)
  check_overlapping(callers, 2)
}

fn check_overlapping(callers: [[Step; 4]; 3], today: Int) {
  play(() => {
    block = small_block()
    residents = names.map(name => resident(block.manager, "in-{name.lower_ascii()}", name).client)
    change_rules(block.manager, rules => { rules.weekly_limit = 2 })

    // Each home starts with the 2nd, so there's work to cancel, and one day left to race for.
    move_clock(24h * (today - 1))
    var model = Model { today, limit: 2 }
    for place in 0..4 {
      first = Step.book(place, 2, 2)
      expect block.answer(residents, first) == model.answer(first)
    }

    pace = Timing { gaps: [0s, 0s, 1ms] }
    var history = simulate(only: [], () => tasks.map(callers, steps => {
      steps.map(step => concurrency_check.call(step, pace, it => block.answer(residents, it)))
    }))

    // What's left at the end has to fit the same order.
    wait(1s)
    history.push([0, 1, 2, 3].map(place => {
      concurrency_check.call(Step.look(Place(place)), pace, it => block.answer(residents, it))
    }))

    records = concurrency_check.merge(history)
    expect records.all(call => call.result is not none)
    expect concurrency_check.find_violation(
      model,
      records,
      (edit it, call) => call.result == it.answer(call.request),
    ) is none
  })
}
