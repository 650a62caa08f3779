// A notice's life, for cancellations and moves alike. Its mail is tested in notice_mail.tests.
import calls { Seen }
import test_tabs { css }
import server/scenarios { becomes_true, checkpoint, kill, move_clock, start, stored_rows, wait }
import ../share/days { march }
import ./cancellations
import ./helpers {
  Resident, book_march, home_named, kitchen, laid_out, notices_of, overrule, resident, set_home,
  stored_notices, try_moving, water,
}
import ./homes
import ./main { play }

with scenarios

// ## A cancellation's notice

test "a manager cancels a day, and its home is told why until it books that day again"
    with test_tabs {
  play(() => {
    manager = laid_out()
    ann = resident(manager, "ann", "2A")
    book_march(ann, [2, 3])
    (office, tab) = (manager.open_tab("/bookings"), ann.client.open_tab("/"))
    office.click("Cancel 2A on Wed, Mar 3")
    office.type("Reason", " ")
    office.click("Cancel the day")
    expect office.is_visible("Say why, in up to 200 characters.")
    office.type("Reason", "The power will be off.")
    office.click("Cancel the day")

    expect becomes_true(5s, () => tab.is_visible("A manager canceled your work on Wed, Mar 3."))
    expect tab.is_visible("The power will be off.")
      and tab.texts(css("#own .date")) == ["Tue, Mar 2"]

    book_march(ann, [3])
    expect becomes_true(5s, () => not tab.is_visible("The power will be off."))
    expect becomes_true(5s, () => office.count(css("tbody tr")) == 2)
      and not office.is_visible("Reason")
  })
}

test "Cancel on the Bookings screen takes a reason and tells the home, even the manager's own"
    with test_tabs {
  play(() => {
    manager = laid_out()
    ann = resident(manager, "ann", "2A")
    set_home(manager, "admin", to: ann.home)
    book_march(ann, [8])
    (office, since) = (manager.open_tab("/bookings"), checkpoint())
    office.click("Cancel 2A on Mon, Mar 8")
    office.type("Reason", "The power will be off.")
    office.click("Cancel the day")
    wait(1m)
    expect notices_of(ann) == [ShownNotice { day: march(8), reason: "The power will be off." }]
    for name in ["ann", "admin"] {
      expect since.outgoing_calls("MAIL {name}@example.com").size == 1
    }
  })
}

test "a home whose only day was canceled can be removed, and its notice goes with it" {
  play(() => {
    manager = laid_out()
    home = home_named(manager, "2A")
    empty = Resident { client: manager, home: home.id }
    book_march(empty, [3])
    overrule(manager, empty, 3)
    expect stored_notices().size == 1
    manager.send(Server.homes.remove(Seen.of(home)))
    expect stored_notices().is_empty() and stored_rows("work_changes").is_empty()
  })
}

// ## A move's notices

test "a manager has to say why, and the home is told once, until it has work on that day again"
    with test_tabs {
  play(() => {
    (manager, ann) = kitchen()
    (_, bo) = (resident(manager, "al", "2A"), resident(manager, "bo", "2B"))
    office = Resident { client: manager, home: ann.home }
    wait(1m)
    since = checkpoint()
    expect try_moving(office, [8, 9, 10], [9, 10, 11]) == "Say why, in up to 200 characters."
    expect try_moving(office, [8, 9, 10], [9, 10, 11], reason: water) == "moved"
    wait(1m)
    expect since.outgoing_calls("MAIL").size == 2
    for name in ["ann", "al"] {
      [letter] = since.outgoing_calls("MAIL {name}@example.com") else panic("not one mail")
      expect letter.contains("A manager has moved work in 2A") and not letter.contains(water)
      expect letter.contains("https://app.example/homes/{ann.home}")
    }

    told = "A manager moved your work on Mon, Mar 8 to Tue, Mar 9."
    tab = ann.client.open_tab("/")
    expect tab.texts(css(".alert b")) == [told] and tab.texts(css(".alert p")) == [water]
    newer = resident(manager, "dee", "2A").client.open_tab("/")
    expect newer.texts(css(".alert")) == [told]
    for outsider in [newer, bo.client.open_tab("/")] {
      expect not outsider.received_text().contains(water)
    }

    expect try_moving(ann, [11], [8]) == "moved"
    expect becomes_true(5s, () => tab.count(css(".alert")) == 0)
  })
}

test "each day that's left has a notice of its own job, until it has passed, and there's one mail" {
  play(() => {
    (manager, ann) = kitchen()
    wait(1m)
    since = checkpoint()
    office = Resident { client: manager, home: ann.home }
    expect try_moving(office, [8, 9, 10], [2, 9, 15], reason: water) == "moved"
    wait(1m)
    expect since.outgoing_calls("MAIL").size == 1

    reading = Server.cancellations.notices(ann.home)
    expect ann.client.send(reading) == [
      ShownNotice { day: march(8), reason: water, moved_to: march(2) },
      ShownNotice { day: march(10), reason: water, moved_to: march(15) },
    ]
    move_clock(24h * 8)
    expect ann.client.send(reading).map(notice => notice.day) == [march(10)]
  })
}

test "a notice stays as it was when its job moves again, and a neighbor reads where it last was"
    with test_tabs {
  play(() => {
    (manager, ann) = kitchen()
    office = Resident { client: manager, home: ann.home }
    expect try_moving(office, [8], [15], reason: "Lift repair") == "moved"
    expect try_moving(ann, [15], [22]) == "moved"

    tab = ann.client.open_tab("/")
    expect tab.texts(css(".alert b")) == ["A manager moved your work on Mon, Mar 8 to Mon, Mar 15."]
    expect tab.texts(css(".alert p")) == ["Lift repair"]
    next_door = resident(manager, "bo", "2B").client.open_tab("/")
    expect next_door.has_text(css("#coming li:last-child"), "Drilling in 2A")
    expect next_door.texts(css("#coming li:last-child :is(b, .moved)"))
      == ["Mon, Mar 22", "Moved from Mon, Mar 15"]
  })
}

test "a manager who lives in the home moves its work as a resident does" {
  reason = each(none, some(water))
  play(() => {
    (manager, ann) = kitchen()
    set_home(manager, "admin", to: ann.home)
    wait(1m)
    since = checkpoint()
    expect try_moving(Resident { client: manager, home: ann.home }, [8], [15], reason: reason)
      == "moved"
    wait(1m)
    expect stored_notices().is_empty() and since.outgoing_calls("MAIL").is_empty()
  })
}

// ## Who reads a reason

test "a new tenant isn't sent why the last tenant's day was canceled" {
  play(() => {
    manager = laid_out()
    ann = resident(manager, "ann", "2A")
    book_march(ann, [15])
    overrule(manager, ann, 15, reason: "Ann is behind with the rent")
    set_home(manager, "ann", from: ann.home)
    dee = resident(manager, "dee", "2A")

    reading = Server.cancellations.notices(dee.home)
    expect dee.client.send(reading).map(notice => notice.day) == [march(15)]
    expect not dee.client.post_call(reading).contains("behind with the rent")
  })
}

// One of three people, and one of two homes that adjoin.
type Tenant = Int where 0 <= it < 3
type Side = Int where 0 <= it < 2

// Each turn moves someone, and then books and cancels one of three days, of which the 1st is today.
data Turn { tenant: Tenant, new_home: Side?, side: Side, is_restarted: Bool }
data Written { side: Side, date: Int, reason: Text, lived_there: List<Int> }

test "a reason is sent to just the managers, and those who live there and did when it was written" (
  turns: [Turn; 8],
) {
  set_time_limit(5m)
  play(() => {
    manager = laid_out()
    ids = ["2A", "2B"].map(name => home_named(manager, name).id)
    logins = ["ann", "al", "dee"]
    clients = logins.map(login => resident(manager, login, "2A").client)
    var lives_in: List<Side?> = [0, 0, 0]
    var written = List<Written>()
    for number, turn in turns {
      Turn { tenant, new_home, side, is_restarted } = turn
      (from, to) = (lives_in[tenant].map(it => copy ids[it]), new_home.map(it => copy ids[it]))
      set_home(manager, logins[tenant], from: from, to: to)
      lives_in[tenant] = new_home

      (office, date, reason) =
        (Resident { client: manager, home: ids[side] }, 1 + number % 3, "Reason {number}")
      book_march(office, [date])
      overrule(manager, office, date, reason: reason)
      written.retain(it => (it.side, it.date) != (side, date))
      written.push(Written {
        side,
        date,
        reason,
        lived_there: [0, 1, 2].filter(who => lives_in[who] == side),
      })

      if is_restarted {
        kill()
        start([])
      }

      for note in written {
        reading = Server.cancellations.notices(ids[note.side])
        expect manager.post_call(reading).contains(note.reason)
        for who, client in clients {
          expect client.post_call(reading).contains(note.reason)
            == (lives_in[who] == note.side and note.lived_there.has(who))
        }
      }
    }
  })
}

test "a new tenant sees the old notice with no reason, and later ones in full" with test_tabs {
  rent = "Ann is behind with the rent"
  play(() => {
    manager = laid_out()
    (ann, al) = (resident(manager, "ann", "2A"), resident(manager, "al", "2A"))
    reading = Server.cancellations.notices(ann.home)
    book_march(ann, [15, 16])
    overrule(manager, ann, 15, reason: rent)
    set_home(manager, "ann", from: ann.home)
    dee = resident(manager, "dee", "2A")
    for client in [al.client, manager] {
      expect client.send(reading) == [ShownNotice { day: march(15), reason: rent }]
    }

    expect ann.client.send(reading) fails e and e.kind is :forbidden
    tab = dee.client.open_tab("/")
    expect tab.texts(css(".alert")) == ["A manager canceled your work on Mon, Mar 15."]

    overrule(manager, dee, 16, reason: water)
    expect becomes_true(5s, () => tab.texts(css(".alert p")) == [water])
    expect not tab.received_text().contains(rent)
    kill()
    start([])
    expect dee.client.send(reading).map(it => it.reason) == [none, some(water)]
    expect al.client.send(reading).map(it => it.reason) == [some(rent), some(water)]

    set_home(manager, "ann", to: ann.home)
    expect ann.client.send(reading).map(it => it.reason) == [some(rent), none]
  })
}
