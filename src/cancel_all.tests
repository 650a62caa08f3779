// Canceling all of a home's work at once.
import calls { Edit, Seen }
import test_tabs { BrowserTab, css }
import server/scenarios {
  anonymous, becomes_true, checkpoint, kill, move_clock, start, stored_rows, wait,
}
import ../share/days { march }
import ../share/work { Work }
import ./bookings { LaterWork }
import ./helpers {
  Resident, asked_of, book_march, change_rules, joined, kitchen, laid_out, noisy_weeks, notices_of,
  overrule, resident, seen_in_march, set_home, stored_notices, try_agreeing, try_march, try_moving,
  work_of,
}
import ./main { play }
import ./notices { ShownNotice }
import ./page_helpers { fits_a_phone }

with scenarios

const sanding = Work { kind: :sanding }
const whole_kitchen = "8 drilling, 9 sanding, 10 sawing"
const has_changed = "The work has changed since you were asked, so nothing was canceled."

test "the room is free for others at once, and another home's job on the same day stands" {
  play(() => {
    (manager, ann) = kitchen()
    cy = resident(manager, "cy", "2C")
    book_march(cy, [8])
    expect try_march(cy, [11]).starts_with("Thu, Mar 11 would give 2B more than 3")
    expect try_agreeing(ann, asked_of(ann)) == "canceled"

    expect noisy_weeks(manager, "1A")[1] == 0 and noisy_weeks(manager, "2B") == [0, 1, 0]
    expect try_march(cy, [11, 12]) == "booked"
    expect work_of(ann) == "" and work_of(cy) == "8 drilling, 11 drilling, 12 drilling"
  })
}

test "it's refused after any change to the home's work, even one that has been undone" {
  play(() => {
    (manager, ann) = kitchen()
    al = resident(manager, "al", "2A")
    book_march(ann, [1])
    asked = asked_of(ann)
    match each(0..5) {
      0 => {
        book_march(al, [15])
        al.client.send(Server.bookings.cancel(seen_in_march(al, 15)))
      }
      1 => {
        al.client.send(Server.bookings.cancel(seen_in_march(al, 9, sanding)))
        book_march(al, [9], sanding)
      }
      2 => {
        expect try_moving(al, [9], [11]) == "moved" and try_moving(al, [11], [9]) == "moved"
      }
      3 => {
        _ = al.client.send(Server.bookings.change(al.home, march(1), Edit.of(Work {}, sanding)))
      }
      else => overrule(manager, ann, 1)
    }

    expect asked_of(ann).value.days == asked.value.days
    expect try_agreeing(ann, asked) == has_changed
    expect try_agreeing(ann, asked_of(ann)) == "canceled"
  })
}

test "another home's work, an empty edit, a restart or a new day doesn't stop it" {
  play(() => {
    (manager, ann) = kitchen()
    book_march(ann, [1])
    asked = asked_of(ann)
    book_march(resident(manager, "bo", "2B"), [9])
    _ = ann.client.send(Server.bookings.change(ann.home, march(9), Edit.of(sanding, sanding)))
    kill()
    start([])
    move_clock(24h)
    expect try_agreeing(ann, asked) == "canceled" and work_of(ann) == ""
    expect noisy_weeks(manager, "2B") == [1, 0, 0]
  })
}

test "an answer that comes again doesn't cancel the same days once they've been booked anew" {
  play(() => {
    (_, ann) = kitchen()
    asked = asked_of(ann)
    expect try_agreeing(ann, asked) == "canceled"
    expect try_agreeing(ann, asked_of(ann)) == "There's no work to cancel."
    book_march(ann, [8, 9, 10])
    expect try_agreeing(ann, asked) == has_changed
  })
}

test "today's work stays counted, and nothing goes if a day begins before the answer comes" {
  play(() => {
    (manager, ann) = kitchen()
    book_march(ann, [1, 2])
    asked = asked_of(ann)
    expect asked.value.days == [2, 8, 9, 10].map(march)
    move_clock(15h)
    expect try_agreeing(ann, asked) == "Tue, Mar 2 has already begun, so nothing was canceled."
    expect try_agreeing(ann, asked_of(ann)) == "canceled"
    expect work_of(ann) == "2 drilling" and noisy_weeks(manager, "2B") == [2, 0, 0]
  })
}

test "an answer has to name just the home's days after today" {
  play(() => {
    (_, ann) = kitchen()
    book_march(ann, [1])
    real = asked_of(ann).value
    with_days = [[1, 8, 9, 10], [8, 9, 10, 11], [8, 9, 9, 10]].map(dates => dates.map(march))
    answers = with_days.map(listed => Seen.of(LaterWork { ..real, days: listed.list() }))
    expect answers.map(answer => try_agreeing(ann, answer))
      == ["Mon, Mar 1 has already begun, so nothing was canceled.", has_changed, has_changed]
    expect try_agreeing(ann, Seen.of(LaterWork { ..real, days: [march(8)] })) == has_changed
  })
}

test "it's only for those who live in the home, and so for a manager once they do" {
  play(() => {
    (manager, ann) = kitchen()
    asked = asked_of(ann)
    for outsider in [resident(manager, "bo", "2B").client, joined("mal"), copy manager] {
      expect outsider.send(Server.bookings.cancel_all_question(ann.home)) fails e
        and e.kind is :forbidden
      expect outsider.send(Server.bookings.cancel_all(asked)) fails e and e.kind is :forbidden
    }

    expect anonymous().send(Server.bookings.cancel_all(asked)) fails e and e.kind is :signed_out
    set_home(manager, "ann", from: ann.home)
    expect try_agreeing(ann, asked) == "You aren't listed as living in that home."

    at_home = Resident { client: manager, home: ann.home }
    expect work_of(at_home) == whole_kitchen
    set_home(manager, "admin", to: ann.home)
    expect try_agreeing(at_home, asked) == "canceled" and work_of(at_home) == ""
  })
}

test "every day is canceled or none is, even if the server crashes or its disk fails" {
  set_time_limit(5m)
  play(() => {
    (_, ann) = kitchen()
    same_call = ann.client.with_header("idempotency-key", "called-off")
    canceling = Server.bookings.cancel_all(asked_of(ann))
    reply = simulate(() => same_call.post_call(canceling))
    left = work_of(ann)
    expect left == "" or (left == whole_kitchen and reply.end is not :status(200))

    same_call.send(canceling)
    expect work_of(ann) == ""
  })
}

// ## Through the page

// Presses the button, and returns the question.
fn ask(tab: BrowserTab) -> Text {
  tab.click("Cancel all")
  tab.texts(css("dialog h2")).join("")
}

fn listed_days(tab: BrowserTab) -> List<Text> { tab.texts(css("#own .date")) }

test "a partner declines and then agrees, and every job goes, ticked or not and however far off"
    with test_tabs {
  play(() => {
    (manager, ann) = kitchen()
    book_march(ann, [181])
    tab = resident(manager, "al", "2A").client.open_tab("/")
    bo = resident(manager, "bo", "2B")
    next_door = bo.client.open_tab("/")
    wait(1m)
    since = checkpoint()
    tab.click("Pick Tue, Mar 9")
    expect ask(tab) == "Cancel 4 days, from Mon, Mar 8 to Sat, Aug 28?"
    expect not tab.screen().contains("Today's work")
    tab.click("Keep it")
    expect work_of(ann) == "{whole_kitchen}, 181 drilling" and tab.is_checked("Pick Tue, Mar 9")
    expect next_door.texts(css(".meter"))[1] == "3 of 3"

    tab.click("Cancel all")
    tab.click("Cancel the work")
    expect tab.is_visible("You've canceled 4 days.") and tab.is_visible("You have no days booked.")
    expect listed_days(tab).is_empty() and not tab.is_visible("Cancel all")
    expect tab.is_focused(css("#own"))
    expect becomes_true(5s, () => next_door.texts(css(".meter"))[1] == "0 of 3")
    expect next_door.texts(css(".stats dd")) == ["Quiet", "0 of 3", "None booked"]

    wait(1m)
    expect stored_notices().is_empty() and since.outgoing_calls("MAIL").is_empty()
    kill()
    start([])
    expect work_of(ann) == "" and stored_rows("bookings").is_empty()

    // The old tick doesn't come back with its day.
    book_march(ann, [9])
    expect becomes_true(1m, () => listed_days(tab) == ["Tue, Mar 9"])
    expect not tab.is_checked("Pick Tue, Mar 9")
  })
}

type Meanwhile = book | reword | move | cancel

test "a change while the question is open refuses it, and the next press asks afresh"
    with test_tabs {
  is_page_behind = each(false, true)
  (meanwhile, left, question) = each(
    (Meanwhile.book, "{whole_kitchen}, 15 drilling", "4 days, from Mon, Mar 8 to Mon, Mar 15"),
    (Meanwhile.reword, Text(whole_kitchen), "3 days, from Mon, Mar 8 to Wed, Mar 10"),
    (Meanwhile.move, "8 drilling, 10 sawing, 11 sanding", "3 days, from Mon, Mar 8 to Thu, Mar 11"),
    (Meanwhile.cancel, "8 drilling, 10 sawing", "2 days, from Mon, Mar 8 to Wed, Mar 10"),
  )
  play(() => {
    (manager, ann) = kitchen()
    (al, tab) = (resident(manager, "al", "2A"), ann.client.open_tab("/"))
    expect ask(tab) == "Cancel 3 days, from Mon, Mar 8 to Wed, Mar 10?"
    if is_page_behind { tab.set_network(:offline) }
    match meanwhile {
      :book => book_march(al, [15])
      :reword => {
        noted = Edit.of(sanding, Work { ..sanding, note: "The floor" })
        _ = al.client.send(Server.bookings.change(al.home, march(9), noted))
      }
      :move => { expect try_moving(al, [9], [11]) == "moved" }
      :cancel => al.client.send(Server.bookings.cancel(seen_in_march(al, 9, sanding)))
    }

    wait(5s)
    tab.set_network(:ok)
    tab.click("Cancel the work")
    expect tab.is_visible(has_changed) and work_of(ann) == left
    expect not tab.screen().contains("You've canceled")

    expect ask(tab) == "Cancel {question}?"
    tab.click("Cancel the work")
    expect work_of(ann) == "" and not tab.is_visible(has_changed)
  })
}

test "someone is told that the work has changed even if none is left" with test_tabs {
  play(() => {
    (_, ann) = kitchen()
    tab = ann.client.open_tab("/")
    tab.click("Cancel all")
    expect try_agreeing(ann, asked_of(ann)) == "canceled"
    wait(5s)
    tab.click("Cancel the work")
    expect tab.is_visible(has_changed) and not tab.is_visible("Cancel all")
  })
}

test "a press that's overtaken by the last cancellation asks nothing" with test_tabs {
  play(() => {
    (_, ann) = kitchen()
    tab = ann.client.open_tab("/")
    tab.set_network(:offline)
    tab.click("Cancel all")
    expect try_agreeing(ann, asked_of(ann)) == "canceled"
    tab.set_network(:ok)
    expect becomes_true(10s, () => tab.is_visible("There's no work left to cancel."))
    expect not tab.is_visible("Cancel the work")
  })
}

test "a manager only has the button in the home that they live in, and gives no reason"
    with test_tabs {
  play(() => {
    (manager, ann) = kitchen()
    tab = manager.open_tab("/homes/{ann.home}")
    expect listed_days(tab).size == 3 and not tab.is_visible("Cancel all")
    set_home(manager, "admin", to: ann.home)
    expect becomes_true(5s, () => tab.is_visible("Cancel all"))
    tab.click("Cancel all")
    expect not tab.is_visible("Reason")
    tab.click("Cancel the work")
    expect tab.is_visible("You've canceled 3 days.") and work_of(ann) == ""
    expect stored_notices().is_empty()
  })
}

test "a single day is asked about by its date, and a manager's notice stays" with test_tabs {
  play(() => {
    manager = laid_out()
    ann = resident(manager, "ann", "2A")
    book_march(ann, [8, 9])
    overrule(manager, ann, 9, reason: "No power")
    tab = ann.client.open_tab("/")
    expect ask(tab) == "Cancel Mon, Mar 8?"
    tab.click("Cancel the work")
    expect tab.is_visible("You've canceled 1 day.") and tab.texts(css(".alert p")) == ["No power"]
    expect notices_of(ann) == [ShownNotice { day: march(9), reason: "No power" }]
  })
}

test "the question leaves out today's work and says so, and that alone has no button"
    with test_tabs {
  play(() => {
    (_, ann) = kitchen()
    book_march(ann, [1])
    tab = ann.client.open_tab("/")
    expect ask(tab) == "Cancel 3 days, from Mon, Mar 8 to Wed, Mar 10?"
    expect tab.has_text(css("dialog"), "Today's work has already begun, so it stays.")
    tab.click("Cancel the work")
    expect tab.is_visible("You've canceled 3 days.") and listed_days(tab) == ["Mon, Mar 1"]
    expect not tab.is_visible("Cancel all")
  })
}

test "it goes through once and says so, whatever the network does" with test_tabs {
  play(() => {
    (_, ann) = kitchen()
    tab = ann.client.open_tab("/")
    tab.click("Cancel all")
    tab.set_network(each(:lost_request(1), :lost_reply(1), :repeat(5s)))
    tab.click("Cancel the work")
    expect becomes_true(45s, () => tab.is_visible("You've canceled 3 days."))
    book_march(ann, [8])
    wait(45s)
    expect work_of(ann) == "8 drilling" and not tab.is_visible(has_changed)
  })
}

test "all 180 days are canceled with one question on a phone, with nothing off the side"
    with test_tabs {
  set_time_limit(5m)
  play(() => {
    manager = laid_out()
    ann = resident(manager, "ann", "2A")
    change_rules(manager, rules => { rules.weekly_limit = 7 })
    book_march(ann, List.filled_by(180, i => 2 + i))
    tab = ann.client.open_tab("/")
    tab.resize(360, 800)
    expect fits_a_phone(tab, ".start-move > *") and not tab.overflows_horizontally(css("html"))
    expect ask(tab) == "Cancel 180 days, from Tue, Mar 2 to Sat, Aug 28?"
    expect fits_a_phone(tab, "dialog, dialog *") and not tab.overflows_horizontally(css("dialog"))
    tab.click("Cancel the work")
    expect tab.is_visible("You've canceled 180 days.") and fits_a_phone(tab, "[data-kind=success]")
    expect work_of(ann) == "" and not tab.overflows_horizontally(css("html"))
  })
}
