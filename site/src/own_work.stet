// A home's own bookings, to change, cancel or pick for a move.
import calls
import editing { Draft }
import router
import widgets/dialog
import widgets/toasts
import ../../share/days
import ../../src/bookings { BookedDay, OwnBooking }
import ./picks { Picked }
import ./work_fields { WorkFields }

pub view OwnWork(home_id: Text, upcoming: List<OwnBooking>) {
  var last_picked = Picked()

  // A job that leaves the list takes its box with it.
  live picked =
    Picked(@last_picked.jobs.filter(job => upcoming.any(own => own.pick?.day == job.day)))

  action cancel_all() {
    skip if running

    question = await Server.bookings.cancel_all_question(home_id)
    later = question.later.days
    (some(first), some(last)) = (later.first(), later.last()) else {
      toasts.show("There's no work left to cancel.")
      return
    }

    count = later.size.with_noun("day", "days")
    is_sure = await dialog.confirm(
      if first == last {
        "Cancel {days.label(first)}?"
      } else {
        "Cancel {count}, from {days.label(first)} to {days.label(last)}?"
      },
      detail: if question.leaves_today {
        "Today's work has already begun, so it stays. Someone else may take the room that the rest leaves."
      } else {
        "Someone else may then take the room that this leaves."
      },
      accept: "Cancel the work",
      decline: "Keep it",
      is_destructive: true,
    )
    if not is_sure { return }

    // allow(unchecked-edit): no refresh changes `question`, so it's just what they were asked.
    await Server.bookings.cancel_all(calls.Seen.of(question.later))
    @last_picked = Picked()
    toasts.show("You've canceled {count}.", kind: :success)
  }

  <section id="own" tabindex="-1">
    <h2>"Your own work"</h2>
    if upcoming.is_empty() { <p class="empty">"You have no days booked."</p> }
    <ul class="list" tabindex="-1">
      for own in upcoming key own.booked.day {
        <OwnRow booked={own.booked} may_cancel={own.may_cancel}>
          if own.pick is some(pick) {
            <input
              type="checkbox"
              aria-label="Pick {days.label(pick.day)}"
              checked={@picked.has(pick.day)}
              on.change={@last_picked = @picked.toggled(pick)}
            />
          }
        </OwnRow>
      }
    </ul>
    // Removing a button withdraws its question, so Cancel all stays until that's been answered.
    if upcoming.any(own => own.pick is not none) or cancel_all.running {
      <div class="row start-move">
        <button
          disabled={@picked.jobs.is_empty()}
          on.click={router.push(picks.move_screen(home_id, @picked))}
        >
          if @picked.jobs.is_empty() {
            "Move"
          } else {
            "Move {@picked.jobs.size.with_noun("day", "days")}"
          }
        </button>
        if upcoming.any(own => own.may_cancel) or cancel_all.running {
          <button on.click={cancel_all()}>"Cancel all"</button>
        }
        if @picked.jobs.is_empty() {
          <span class="muted">"Tick the work to move to other days."</span>
        }
      </div>
    }
  </section>
}

view OwnRow(booked: BookedDay, may_cancel: Bool, children: view()) {
  live date = days.label(booked.day)
  live decision = calls.deciding_on(booked)
  var is_editing = false

  action cancel() {
    skip if running

    is_sure = await dialog.confirm(
      "Cancel {@date}?",
      detail: "Someone else may then take the room that it leaves.",
      accept: "Cancel the day",
      decline: "Keep it",
      is_destructive: true,
    )
    if is_sure { await Server.bookings.cancel(@decision.seen) }
  }

  <li>
    <label class="pick">children()<b class="date">{@date}</b></label>
    <div>{booked.work.kind.title}<small>{booked.work.details()}</small></div>
    if may_cancel {
      <button class="link" aria-label="Cancel {@date}" on.click={cancel()}>"Cancel"</button>
    }
    <button class="link" aria-label="Edit {@date}" on.click={@is_editing = true}>"Edit"</button>
    if @is_editing {
      <WorkDialog booked={booked} on.close={@is_editing = false}/>
    }
  </li>
}

view WorkDialog(booked: BookedDay, on.close) {
  var draft = Draft.of(booked.work)

  <dialog.Dialog aria-label="Edit a day's work" on.close={on.close()}>
    <form
      edits={edit @draft}
      key={booked.day}
      on.submit={
        await Server.bookings.change(booked.home_id, booked.day, form)
        on.close()
      }
    >
      <h2>"Your work on {days.label(booked.day)}"</h2>
      <WorkFields draft={edit @draft}/>
      <footer>
        <button type="button" on.click={on.close()}>"Close"</button>
        <button class="primary">"Save"</button>
      </footer>
    </form>
  </dialog.Dialog>
}
