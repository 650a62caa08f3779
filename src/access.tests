import calls { Edit, Seen }
import server/access_test { Customer }
import server/request_search
import server/scenarios { Reply, TestClient, anonymous, checkpoint }
import server/two_worlds
import ../share/days { march }
import ../share/work { Work }
import ./account
import ./bookings { LaterWork }
import ./calendar
import ./cancellations
import ./helpers {
  Resident, asked_of, book_march, change_home, home_named, id_of, invited, joined, laid_out,
  mailed_code, overrule, overruling, picks_in_march, resident, seen_in_march, set_home, signed_in,
}
import ./homes { Details, ListedHome }
import ./main { play }
import ./moves
import ./people
import ./planning
import ./reset

// This fails if a user can see or change what's another's, or use what's only for staff. It finds
// each export by itself. What the app is meant to share is listed here.
test "each route keeps users apart" with scenarios {
  set_time_limit(5m)
  access_test.run(play, set_up_users, [
    :shared("/_calls/account/join"),
    :shared("/_calls/reset/*"),

    // This only works once on a server, and the set-up runs twice. So homes.tests tries it.
    :untested("/_calls/homes/lay_out"),
  ])
}

// This also shows two_worlds a call that works for each of two writes that it can't make up.
fn asking_newcomer(name: Str) -> TestClient {
  (client, _) = invited(name)
  client.send(Server.account.ask_for_home("2A"))
  client
}

// The access test lets a `:shared` route send anything. This one plays a scene twice, changing only
// a secret, and fails if any route then sends an outsider something different.
test "only staff can tell what a member's email address is" with scenarios {
  set_time_limit(5m)
  two_worlds.run(play, worlds => {
    (admin, bo) = (laid_out(), asking_newcomer("bo"))
    admin.send(Server.bookings.book(home_named(admin, "2A").id, [march(3)], Work {}))
    _ = worlds.secretly_either(
      owner: admin,
      outsiders: [bo, anonymous()],
      () => admin.post_call(Server.people.invite("Ann", "ann@example.com", :resident)),
      () => admin.post_call(Server.people.invite("Ann", "amy@example.com", :resident)),
    )
  })
}

test "someone two doors away can't tell whose work their neighbor hears, or what it is"
    with scenarios {
  set_time_limit(5m)
  two_worlds.run(play, worlds => {
    manager = laid_out()
    (cy, mal) = (resident(manager, "cy", "2C"), asking_newcomer("mal"))
    (left, above) = (home_named(manager, "2A").id, home_named(manager, "3A").id)
    change_home(manager, "2B", home => home.neighbors.push(above))
    _ = worlds.secretly_either(
      owner: manager,
      outsiders: [copy cy.client, copy mal],
      () => manager.post_call(Server.bookings.book(left, [march(3)], Work { note: "We're away" })),
      () => manager.post_call(Server.bookings.book(above, [march(3)], Work { kind: :sawing })),
    )

    expect cy.client.send(Server.planning.for_home(cy.home)).already_hearing(march(3)) == ["2B"]
    for outsider in [cy.client, mal] { try_canceling_all(outsider, left) }
  })
}

test "a neighbor can't tell the name or the address of whoever booked the work" with scenarios {
  set_time_limit(5m)
  (other_name, other_login) = each(("Amy", "ann"), ("Ann", "amy"))

  // The outsiders try each word in the scene, and so would sign in with Ann's own password. The
  // first two_worlds test has them try an address without it.
  signing_in: [Str] = ["POST /_calls/account/sign_in"]
  two_worlds.run(play, worlds => {
    manager = laid_out()
    (bo, home) = (resident(manager, "bo", "2B"), home_named(manager, "2A").id)
    mal = asking_newcomer("mal")
    _ = worlds.secretly_either(
      owner: manager,
      outsiders: [copy bo.client, copy mal],
      () => invite_and_book(manager, "Ann", "ann", home),
      () => invite_and_book(manager, other_name, other_login, home),
    )

    expect bo.client.send(Server.calendar.of_home(bo.home, 0)).jobs.size == 1
    try_other_writes(bo.client, Resident { client: manager, home })
    try_canceling_all(mal, home)
  }, except: signing_in)
}

fn invite_and_book(manager: TestClient, name: Str, login: Str, home: Text) -> Reply {
  booker = invite_to_home(manager, name, home, login).client
  booker.post_call(Server.bookings.book(home, [march(3)], Work {}))
}

// Invites someone to a home. Their address is made from their name, unless a `login` is given.
fn invite_to_home(manager: TestClient, name: Str, home: Text, login: Str? = none) -> Resident {
  (since, mailbox) = (checkpoint(), login else name)
  manager.send(Server.people.invite(name, "{mailbox}@example.com", :resident, home))
  anonymous().send(Server.reset.set_password(mailed_code(mailbox, since), "a-password"))
  Resident { client: signed_in(mailbox), home }
}

test "a neighbor can't tell why a day was canceled, or whether a manager did it" with scenarios {
  set_time_limit(5m)
  is_own_choice = each(false, true)
  two_worlds.run(play, worlds => {
    manager = laid_out()
    (ann, bo) = (resident(manager, "ann", "2A"), resident(manager, "bo", "2B"))
    mal = asking_newcomer("mal")
    book_march(ann, [3, 4])
    book_march(bo, [3, 5])
    overrule(manager, bo, 5, reason: "No power")
    _ = worlds.secretly_either(
      owner: ann.client,
      outsiders: [copy bo.client, mal],
      () => manager.post_call(overruling(ann, 3, reason: "Your rent is late")),
      () => if is_own_choice {
        ann.client.post_call(Server.bookings.cancel(seen_in_march(ann, 3)))
      } else {
        manager.post_call(overruling(ann, 3, reason: "No permit"))
      },
    )

    try_other_writes(bo.client, ann)
  })
}

test "a neighbor can't tell who moved work, or why" with scenarios {
  set_time_limit(5m)
  is_own_choice = each(false, true)
  two_worlds.run(play, worlds => {
    manager = laid_out()
    (ann, bo) = (resident(manager, "ann", "2A"), resident(manager, "bo", "2B"))
    mal = asking_newcomer("mal")
    book_march(ann, [3, 4])
    picked = picks_in_march(ann, [4])
    mover = if is_own_choice { ann.client } else { manager }
    _ = worlds.secretly_either(
      owner: ann.client,
      outsiders: [copy bo.client, mal],
      () => manager.post_call(Server.moves.move(ann.home, picked, [march(5)], "Your rent is late")),
      () => mover.post_call(Server.moves.move(ann.home, picked, [march(5)], "No permit")),
    )

    try_other_writes(bo.client, ann)
  })
}

test "a neighbor can't tell why work was stopped, and the next home along can't tell that it was"
    with scenarios {
  set_time_limit(5m)
  is_next_door = each(true, false)
  two_worlds.run(play, worlds => {
    manager = laid_out()
    ann = resident(manager, "ann", "2A")
    outsider = resident(manager, "bo", if is_next_door { "2B" } else { "2C" })
    mal = asking_newcomer("mal")
    book_march(ann, [1, 3])
    _ = worlds.secretly_either(
      owner: ann.client,
      outsiders: [copy outsider.client, mal],
      () => manager.post_call(overruling(ann, 1, reason: "Your rent is late")),
      () => if is_next_door {
        manager.post_call(overruling(ann, 1, reason: "No permit"))
      } else {
        manager.post_call(Server.bookings.change(ann.home, march(1), Edit.of(Work {}, Work {})))
      },
    )

    try_other_writes(outsider.client, ann)
  })
}

test "someone who moves in can't tell why a day was canceled before they came" with scenarios {
  set_time_limit(5m)
  date = each(1, 15)
  two_worlds.run(play, worlds => {
    manager = laid_out()
    (ann, dee) = (resident(manager, "ann", "2A"), asking_newcomer("dee"))
    book_march(ann, [date, 3])
    _ = worlds.secretly_either(
      owner: manager,
      outsiders: [copy dee, asking_newcomer("mal")],
      () => manager.post_call(overruling(ann, date, reason: "Your rent is late")),
      () => manager.post_call(overruling(ann, date, reason: "No permit")),
    )

    set_home(manager, "dee", to: ann.home)
    expect dee.send(Server.cancellations.notices(ann.home)).size == 1
    try_other_writes(dee, ann)
  })
}

// These writes take a whole record, which two_worlds can't aim at the secret.
fn try_other_writes(outsider: TestClient, target: Resident) {
  _ = outsider.post_call(Server.bookings.cancel(seen_in_march(target, 3)))
  try_canceling_all(outsider, target.home)
  _ = outsider.post_call(Server.moves.move(target.home, picks_in_march(target, [3]), [march(16)]))
  _ = outsider.post_call(overruling(target, 3))
  _ = outsider.post_call(
    Server.bookings.change(target.home, march(3), Edit.of(Work {}, Work { kind: :other }))
  )
}

// The guess is right for a home that has only ever booked March 3.
fn try_canceling_all(outsider: TestClient, home_id: Text) {
  guess = LaterWork { home_id, days: [march(3)], changes: 1 }
  _ = outsider.post_call(Server.bookings.cancel_all(Seen.of(guess)))
}

test "a newcomer can't tell whether any work is booked" with scenarios {
  set_time_limit(5m)
  two_worlds.run(play, worlds => {
    ann = resident(laid_out(), "ann", "2A")
    mal = asking_newcomer("mal")
    _ = worlds.secretly(
      owner: ann.client,
      outsiders: [copy mal, anonymous()],
      () => ann.client.post_call(Server.bookings.book(ann.home, [march(3)], Work {})),
    )

    try_other_writes(mal, ann)
  })
}

test "no request breaks a rule, or gets a 500" (seed: request_search.Seed) with scenarios {
  set_time_limit(10m)
  request_search.run(play, seed, set_up_users)
}

// List what a lower role may use after `except`, so that a route that's added later is refused too.
const only_for_admins = """
  /_calls/people/* except /_calls/people/list /_calls/people/invite /_calls/people/withdraw
  /_calls/people/set_disabled /_calls/people/set_home
  """

// This is called for each of two users, on one server. If the test can't make an export work, it
// prints a line to add here, and a release waits for that.
fn set_up_users(name: Str) -> Customer {
  (signed_out, admin) = (joined("old-{name}"), signed_in("admin"))
  expect signed_out.post("/_calls/sign_out", "").status() == 204
  ((clerk, _), (leaver, leaver_id)) =
    (invited("clerk-{name}", :manager), invited("left-{name}", :manager))

  user = set_up_home(admin, name)
  newcomer = joined("new-{name}")
  newcomer.send(Server.account.ask_for_home(name))
  lodger = invite_to_home(admin, "lodger-{name}", user.home)
  leaving_home =
    Server.people.set_home(id_of(admin, "lodger-{name}"), Edit.of(some(lodger.home), none))
  make_last_changes(admin, name, user)
  Customer {
    people: [user.client, newcomer],
    staff: [copy admin, copy clerk],  // They may see every user's data.
    staff_only: [
      "/_calls/people/*", "/_calls/homes/*", "/_calls/cancellations/overrule", "/_calls/overview/*",
      "/_calls/building/*",
    ],
    refused: [(signed_out, "/_calls/account/me"), (clerk, only_for_admins)],
    leavers: [
      (leaver, admin.new_call(Server.people.set_disabled(leaver_id, true))),
      (lodger.client, admin.new_call(leaving_home)),
    ],
  }
}

// The two users' homes don't adjoin, so neither should learn anything of the other's work.
fn set_up_home(admin: TestClient, name: Str) -> Resident {
  sides = ["by", "on"].map(side => admin.send(Server.homes.add(Details { name: "{side} {name}" })))
  home = admin.send(Server.homes.add(Details { name, own_limit: 2, neighbors: sides }))
  invite_to_home(admin, name, home)
}

// Each of these only works once. They come last, so that everyone else can try them first.
// That's also why the people are looked up before any of them, and not by `set_home`.
fn make_last_changes(admin: TestClient, name: Str, user: Resident) {
  admin.send(Server.people.invite("due-{name}", "due-{name}@example.com", :resident))
  (due_id, old_id) = (id_of(admin, "due-{name}"), id_of(admin, "old-{name}"))
  spare = Details { name: "ex {name}" }
  (spare_id, moved) = (admin.send(Server.homes.add(spare)), Details { ..spare, floor: 2 })
  work = Work { note: "{name}'s kitchen" }
  shorter = Edit.of(work, Work { ..work, hours: :morning })

  book_march(user, [22, 23], work)
  user.client.send(Server.bookings.cancel_all(asked_of(user)))
  book_march(user, [3, 4, 10, 11, 12, 17], work)
  overrule(admin, user, 10, reason: "Ask {name}'s builder", work: work)
  user.client.send(Server.bookings.cancel(seen_in_march(user, 11, work)))
  _ = user.client.send(Server.bookings.change(user.home, march(12), shorter))
  user.client.send(Server.moves.move(user.home, picks_in_march(user, [17]), [march(18)]))
  admin.send(Server.people.withdraw(due_id))
  _ = admin.send(Server.people.set_home(old_id, Edit.of(none, some(user.home))))
  _ = admin.send(Server.homes.change(spare_id, Edit.of(spare, moved)))
  admin.send(Server.homes.remove(Seen.of(ListedHome { id: spare_id, details: moved })))
}
