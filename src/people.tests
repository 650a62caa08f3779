import test_tabs { BrowserTab, css, open_tab }
import server/scenarios { anonymous, becomes_true, checkpoint, wait }
import ./account
import ./helpers {
  Resident, change_home, home_named, id_of, invited, joined, kitchen, laid_out, mailed_code,
  resident, set_home, signed_in, work_of,
}
import ./homes
import ./main { play }
import ./page_helpers { check_rows_are_found, join_by_form, search }
import ./people
import ./reset
import ./roles { Role }

test "an admin invites someone as a manager, demotes them, and disables them"
    with scenarios, test_tabs {
  play(() => {
    (office, since) = (signed_in("admin").open_tab("/account"), checkpoint())
    office.click("People")
    office.click("Invite someone")
    office.type("Their name", "ann")
    office.type("Their email", "ann@example.com")
    office.type("Their role", "manager")
    office.click("Invite")
    anonymous().send(Server.reset.set_password(mailed_code("ann", since), "a-password"))

    ann = signed_in("ann")
    expect ann.send(Server.people.list()).size == 2
    office.click("Change ann@example.com")
    office.click("Make resident")
    expect ann.send(Server.people.list()) fails e and e.kind is :forbidden
    office.click("Change ann@example.com")
    office.click("Disable")
    expect ann.send(Server.people.list()) fails e and e.kind is :signed_out
  })
}

test "a manager can't give a role, or change their equals or an admin" with scenarios {
  play(() => {
    ((ann, _), _) = (invited("ann", :manager), invited("bo", :manager))
    inviting = Server.people.invite("cy", "cy@example.com", :manager)
    expect ann.send(inviting) fails e and e.kind is :forbidden
    for person in ann.send(Server.people.list()) {
      expect ann.send(Server.people.set_disabled(person.id, true)) fails e and e.kind is :forbidden
    }
  })
}

test "an admin can disable another, even the first, but not themselves" with scenarios {
  play(() => {
    ((ann, ann_id), first) = (invited("ann", :admin), signed_in("admin"))
    ann.send(Server.people.set_disabled(id_of(ann, "admin"), true))
    expect first.send(Server.people.list()) fails e and e.kind is :signed_out
    expect ann.send(Server.people.set_disabled(ann_id, true)) fails e and e.kind is :forbidden
  })
}

test "a newcomer says where they live, and a manager confirms it" with scenarios, test_tabs {
  play(() => {
    (manager, tab) = (laid_out(), open_tab("/"))
    join_by_form(tab, "ann")
    tab.type("Your apartment", "2b")
    tab.click("Ask the manager")
    expect tab.is_visible("You've asked for 2b. It's now up to the manager.")

    office = manager.open_tab("/")
    office.click("People (1)")
    office.click("Review ann@example.com")
    office.click("Save")
    expect office.texts(css("tbody td:nth-child(3)"))[0] == "2B"
    expect not office.is_visible("Review ann@example.com")
    expect becomes_true(5s, () => tab.is_visible("What 2B will hear"))
  })
}

test "an invitation can come with a home, which is empty again if that's withdrawn" with scenarios {
  play(() => {
    manager = laid_out()
    home = home_named(manager, "1A")
    manager.send(Server.people.invite("ann", "ann@example.com", :resident, home.id))
    removing = Server.homes.remove(calls.Seen.of(home))
    expect manager.send(removing) fails e
      and e.message == "Someone lives in 1A. Move them out first."
    manager.send(Server.people.withdraw(id_of(manager, "ann")))
    manager.send(removing)
    expect manager.send(Server.people.invite("bo", "bo@example.com", :resident, home.id)) fails e
      and e.message == "That home has been removed."
  })
}

test "inviting someone again replaces their name and role, and their home only if one is chosen"
    with scenarios, test_tabs {
  play(() => {
    office = laid_out().open_tab("/people")
    for (name, role, home, row) in [
      ("Di", "resident", "3C", "D Di invited; di@example.com; 3C; Resident"),
      ("Diana", "manager", "None", "D Diana invited; di@example.com; 3C; Manager"),
      ("Diana", "manager", "1B", "D Diana invited; di@example.com; 1B; Manager"),
    ] {
      office.click("Invite someone")
      office.type("Their name", name)
      office.type("Their email", "di@example.com")
      office.type("Their role", role)
      office.type("Their home", home)
      office.click("Invite")
      expect row_of(office, "di") == row
    }
  })
}

// What the People screen shows for someone. Their name comes after its initial.
fn row_of(office: BrowserTab, login: Str) -> Text {
  row = "tbody tr:has([aria-label='Change {login}@example.com'])"
  office.texts(css("{row} > :not(:last-child)")).join("; ")
}

test "someone who is disabled keeps their home and its work, and has them again once enabled"
    with scenarios, test_tabs {
  play(() => {
    (manager, ann) = kitchen()
    office = manager.open_tab("/people")
    for label in ["Change ann@example.com", "Disable"] { office.click(label) }
    expect ann.client.send(Server.account.me()) fails e and e.kind is :signed_out
    expect row_of(office, "ann") == "a ann disabled; ann@example.com; 2A; Resident"
    expect work_of(Resident { client: manager, home: ann.home })
      == "8 drilling, 9 sanding, 10 sawing"

    for label in ["Change ann@example.com", "Enable"] { office.click(label) }
    expect row_of(office, "ann") == "a ann; ann@example.com; 2A; Resident"
    expect signed_in("ann").open_tab("/").texts(css("#own .date"))
      == ["Mon, Mar 8", "Tue, Mar 9", "Wed, Mar 10"]
  })
}

test "a resident can't move themselves" with scenarios {
  play(() => {
    manager = laid_out()
    ann = resident(manager, "ann", "1A")
    upstairs = Edit.of(some(ann.home), some(home_named(manager, "2A").id))
    expect ann.client.send(Server.people.set_home(id_of(manager, "ann"), upstairs)) fails e
      and e.kind is :forbidden
    expect ann.client.send(Server.account.ask_for_home("2A")) fails e
      and e.message.starts_with("You already have a home.")
  })
}

test "a request finds its home whatever its case, spaces or way of typing an accent"
    with scenarios, test_tabs {
  typed: HomeName = each("Étage 1 ", " Étage 1", "étage 1", "E\u{301}TAGE 1")
  play(() => {
    (manager, ann) = (laid_out(), joined("ann"))
    change_home(manager, "1A", home => { home.name = "Étage 1" })
    ann.send(Server.account.ask_for_home(typed))
    office = manager.open_tab("/people")
    office.click("Review ann@example.com")
    office.click("Save")
    expect ann.send(Server.account.me()).home_id == home_named(manager, "Étage 1").id
  })
}

test "a newcomer who changes their request during its review doesn't get the other home"
    with scenarios, test_tabs {
  play(() => {
    (manager, mal) = (laid_out(), joined("mal"))
    mal.send(Server.account.ask_for_home("2B"))
    office = manager.open_tab("/people")
    office.click("Review mal@example.com")
    mal.send(Server.account.ask_for_home("3C"))
    wait(5s)
    expect office.is_visible("They say that they live in 3C.")
    office.click("Save")
    expect mal.send(Server.account.me()).home_id == home_named(manager, "2B").id
  })
}

// They ask for `first` before the form opens, and for `later` while it's open. "" is for no
// request, or for a manager who picks nothing.
test "a person only ever gets the home that the form opened with, or that the manager picked"
    with scenarios, test_tabs {
  set_time_limit(5m)
  (first, later, picked) = (each("", "2B"), each("", "2B", "3C", "9Z"), each("", "1A"))
  play(() => {
    (manager, mal) = (laid_out(), joined("mal"))
    if HomeName.of(first) is some(name) { mal.send(Server.account.ask_for_home(name)) }
    office = manager.open_tab("/people")
    office.click("Change mal@example.com")
    office.click("Set their home")
    if picked != "" { office.type("Their home", picked) }
    if HomeName.of(later) is some(name) { mal.send(Server.account.ask_for_home(name)) }
    wait(5s)

    office.click("Save")
    saved = manager.send(Server.people.list()).first_where(person => person.name == "mal")
    expect saved?.home == if picked == "" { first } else { picked }
  })
}

test "a review that was left open doesn't undo another manager's answer" with scenarios, test_tabs {
  is_accepted = each(false, true)
  play(() => {
    (manager, mal) = (laid_out(), joined("mal"))
    mal.send(Server.account.ask_for_home("2B"))
    office = manager.open_tab("/people")
    office.click("Review mal@example.com")
    answer = if is_accepted { some(copy home_named(manager, "1A").id) } else { none }
    set_home(manager, "mal", to: answer)
    wait(5s)
    office.click("Save")
    expect mal.send(Server.account.me()).home_id == answer
  })
}

test "a manager turns down a request for a home" with scenarios, test_tabs {
  play(() => {
    (manager, mal) = (laid_out(), joined("mal"))
    mal.send(Server.account.ask_for_home("2B"))
    office = manager.open_tab("/people")
    office.click("Review mal@example.com")
    office.type("Their home", "None")
    office.click("Save")
    me = mal.send(Server.account.me())
    expect me.home_id is none and me.asked_for is none
  })
}

test "disabling a newcomer ends their request, and nobody else's" with scenarios {
  play(() => {
    (manager, mal, nat) = (laid_out(), joined("mal"), joined("nat"))
    mal.send(Server.account.ask_for_home("2B"))
    nat.send(Server.account.ask_for_home("2B"))
    manager.send(Server.people.set_disabled(id_of(manager, "mal"), true))
    asking = manager.send(Server.people.list()).filter(person => person.asked_for is not none)
    expect asking.map(person => person.name) == ["nat"]
  })
}

// ## Searching

test "whatever a person's row shows finds it" with scenarios, test_tabs {
  play(() => {
    manager = laid_out()
    _ = (resident(manager, "ann", "2A"), joined("bo"))
    for role in Role.all {
      manager.send(Server.people.invite("Zoë O'Day", "new-{role.name}@example.com", role))
    }

    for name in ["bo", "new-manager"] {
      manager.send(Server.people.set_disabled(id_of(manager, name), true))
    }

    check_rows_are_found(manager.open_tab("/people"), 6)
  })
}

test "the search finds those who are invited or disabled" with scenarios, test_tabs {
  play(() => {
    manager = laid_out()
    _ = (resident(manager, "ann", "2A"), invited("bo"))
    manager.send(Server.people.set_disabled(id_of(manager, "ann"), true))
    manager.send(Server.people.invite("Di", "di@example.com", :resident))
    tab = manager.open_tab("/people")
    expect search(tab, "invited", column: 2) == ["di@example.com"]
    expect search(tab, "disabled", column: 2) == ["ann@example.com"]
  })
}
