import test_tabs { css }
import server/scenarios { becomes_true, checkpoint, kill, set_peer, start, stored_rows, wait }
import ../share/days { march }
import ../share/work { Work }
import ./bookings { book_march, seen_in_march, try_march }
import ./building { change_rules }
import ./homes { home_named, laid_out }
import ./main { play }
import ./people { id_of, resident }
import ./calendar

with scenarios

test "a manager cancels a day, and its home is told why until it books that day again"
    with test_tabs {
  play(() => {
    manager = laid_out()
    ann = resident(manager, "ann", "2A")
    book_march(ann, [2, 3])
    (office, tab) = (manager.open_tab("/bookings"), ann.client.open_tab("/"))
    office.click("Cancel 2A on Wed, Mar 3")
    office.type("Reason", " ")
    office.click("Cancel the day")
    expect office.is_visible("Say why, in up to 200 characters.")
    office.type("Reason", "The power will be off.")
    office.click("Cancel the day")

    expect becomes_true(5s, () => tab.is_visible("A manager canceled your work on Wed, Mar 3."))
    expect tab.is_visible("The power will be off.")
      and tab.texts(css("#own .date")) == ["Tue, Mar 2"]

    book_march(ann, [3])
    expect becomes_true(5s, () => not tab.is_visible("The power will be off."))
    expect becomes_true(5s, () => office.count(css("tbody tr")) == 2)
      and not office.is_visible("Reason")
  })
}

test "the form for canceling a day doesn't open by itself when that day is booked again"
    with test_tabs {
  play(() => {
    manager = laid_out()
    ann = resident(manager, "ann", "2A")
    book_march(ann, [3])
    office = manager.open_tab("/bookings")
    office.click("Cancel 2A on Wed, Mar 3")
    ann.client.send(Server.bookings.cancel(seen_in_march(ann, 3)))
    wait(5s)
    book_march(ann, [3])
    wait(5s)
    expect not office.is_visible("Reason")
  })
}

test "each form about a booking ends with that booking, whoever cancels it" with test_tabs {
  set_time_limit(5m)
  (is_office, is_overruled) = (each(false, true), each(false, true))
  play(() => {
    manager = laid_out()
    ann = resident(manager, "ann", "2A")
    book_march(ann, [3])
    tab = if is_office { manager.open_tab("/bookings") } else { ann.client.open_tab("/") }
    opener = if is_office { "Cancel 2A on Wed, Mar 3" } else { "Edit Wed, Mar 3" }
    tab.click(opener)
    if is_overruled {
      manager.send(Server.cancellations.overrule(seen_in_march(ann, 3), "No"))
    } else {
      ann.client.send(Server.bookings.cancel(seen_in_march(ann, 3)))
    }

    expect becomes_true(5s, () => tab.count(css("dialog form")) == 0)
    book_march(ann, [3])
    wait(5s)
    expect tab.count(css("dialog form")) == 0
    tab.click(opener)
    expect tab.count(css("dialog form")) == 1
  })
}

test "a manager can cancel today but not yesterday, and a neighbor can neither cancel nor read why" {
  play(() => {
    manager = laid_out()
    (ann, bo) = (resident(manager, "ann", "2A"), resident(manager, "bo", "2B"))
    book_march(ann, [1, 2])
    wait(24h)
    expect manager.send(Server.cancellations.overrule(seen_in_march(ann, 1), "No")) fails e
      and e.message == "Mon, Mar 1 has already passed."

    overruling = Server.cancellations.overrule(seen_in_march(ann, 2), "No")
    expect bo.client.send(overruling) fails e and e.kind is :forbidden
    expect ann.client.send(overruling) fails e and e.kind is :forbidden
    manager.send(overruling)

    reading = Server.cancellations.notices(ann.home)
    expect bo.client.send(reading) fails e and e.kind is :forbidden
    expect ann.client.send(reading).size == 1
    wait(24h)
    expect ann.client.send(reading).is_empty()
  })
}

test "everyone in the home is mailed, even if the relay is down and the server restarts" {
  play(() => {
    manager = laid_out()
    ann = resident(manager, "ann", "2A")
    _ = (resident(manager, "al", "2A"), resident(manager, "bo", "2B"))
    book_march(ann, [3])
    set_peer("smtp", :down)
    manager.send(Server.cancellations.overrule(seen_in_march(ann, 3), "No"))
    wait(5s)
    kill()
    set_peer("smtp", :ok)
    since = checkpoint()
    start([])
    wait(15m)

    for name in ["ann", "al"] {
      [letter] = since.outgoing_calls("MAIL {name}@example.com") else panic("not one mail")
      expect letter.body.contains("A manager has canceled the work in 2A on Wed, Mar 3.")
    }

    expect since.outgoing_calls("MAIL bo@example.com").is_empty()
  })
}

test "a mail that had to wait isn't sent once they've left, or the day is booked again" {
  play(() => {
    manager = laid_out()
    (ann, cy) = (resident(manager, "ann", "2A"), resident(manager, "cy", "2C"))
    _ = (resident(manager, "al", "2A"), resident(manager, "abe", "2A"))
    set_peer("smtp", :down)
    for booker in [ann, cy] {
      book_march(booker, [3])
      manager.send(Server.cancellations.overrule(seen_in_march(booker, 3), "Your rent is late"))
    }

    _ = manager.send(
      Server.people.set_home(id_of(manager, "al"), calls.Edit.of(some(ann.home), none))
    )
    manager.send(Server.people.set_disabled(id_of(manager, "abe"), true))
    book_march(cy, [3])
    since = checkpoint()
    set_peer("smtp", :ok)
    wait(15m)

    expect since.outgoing_calls("MAIL ann@example.com").size == 1
    expect since.outgoing_calls("MAIL").size == 1
    expect since.places_reached("Your rent is late").is_empty()
  })
}

test "a home whose only day was canceled can be removed, and its notice goes with it" {
  play(() => {
    manager = laid_out()
    home = home_named(manager, "2A")
    manager.send(Server.bookings.book(home.id, [march(3)], Work {}))
    booked = BookedDay { home_id: home.id, day: march(3), work: Work {} }
    manager.send(Server.cancellations.overrule(Seen.of(booked), "No"))
    expect stored_rows("cancellations").size == 1
    manager.send(Server.homes.remove(Seen.of(home)))
    expect stored_rows("cancellations").is_empty()
  })
}

test "nobody cancels a day whose work has been changed since they saw it" {
  play(() => {
    manager = laid_out()
    ann = resident(manager, "ann", "2A")
    book_march(ann, [2], Work { note: "The builders are paid for" })
    without_note = seen_in_march(ann, 2)
    expect ann.client.send(Server.bookings.cancel(without_note)) fails e
      and e.code == "changed_elsewhere"
    expect manager.send(Server.cancellations.overrule(without_note, "No")) fails e
      and e.code == "changed_elsewhere"
  })
}

// ## Stopping today's work

test "stopping today's work doesn't give the neighbors another noisy day" {
  play(() => {
    manager = laid_out()
    change_rules(manager, rules => { rules.weekly_limit = 1 })
    (ann, bo, cy) =
      (resident(manager, "ann", "2A"), resident(manager, "bo", "2B"), resident(manager, "cy", "2C"))
    wait(24h * 4)
    book_march(ann, [5])
    manager.send(Server.cancellations.overrule(seen_in_march(ann, 5), "Stopped at noon"))
    expect bo.client.send(Server.calendar.of_home(bo.home, 0)).noisy_this_week == 1
    expect try_march(cy, [6]).starts_with("Sat, Mar 6 would give 2B more than 1 noisy day")
  })
}
