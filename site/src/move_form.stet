// The card beside the planner, which pairs each picked job with its new day, and moves them.
import router
import widgets/toasts
import ../../share/days { Day }
import ../../src/bookings { OwnBooking, Pick }
import ../../src/moves
import ./choice_summary { ChoiceSummary }
import ./choosing { day_choice }
import ./layout { Field }
import ./picks { Picked }

pub view MoveForm(
  home_id: Text,
  choice: day_choice,
  upcoming: List<OwnBooking>,
  needs_reason: Bool,
  edit picked: Picked,
) {
  live count = @picked.jobs.size.with_noun("day", "days")
  live next_step = still_to_do(@picked.days(), choice.chosen)
  live are_current = @picked.jobs.all(pick => upcoming.any(own => own.pick == pick))

  <form
    class="card"
    key={home_id}
    on.submit={
      // allow(unchecked-edit): the reason is new, and the server checks each pick's revision.
      await Server.moves.move(home_id, @picked.jobs, choice.chosen, form)
      choice.set([])
      @picked = Picked()
      toasts.show("The work has been moved.", kind: :success)
      router.push("/homes/{home_id}")
    }
  >
    <h2>"Your move"</h2>
    <ul class="pairs">
      for i, pick in @picked.jobs key pick.day {
        saved = upcoming.first_where(own => own.booked.day == pick.day)
        <li>
          <Pair pick={pick} saved={saved} new_day={choice.chosen.get(i)}/>
          if saved?.pick != pick {
            <StalePick
              choice={choice}
              day={pick.day}
              current={saved?.pick}
              on.replace={@picked = @picked.replacing(pick.day, value)}
            />
          }
        </li>
      }
    </ul>
    <ChoiceSummary choice={choice}/>
    if needs_reason {
      <Field
        label="Reason"
        hint="Everyone who lives in {choice.plan.home} will be told."
        name="reason"
      />
    }
    if choice.chosen.has(choice.plan.today) {
      <small class="hint">
        "Today has begun, so work that's moved to it can't be moved again."
      </small>
    }
    if @next_step is some(text) { <p class="muted next-step" role="status">{text}</p> }
    <button
      class="primary"
      disabled={
        @next_step is not none or not @are_current or not choice.plan.are_open(choice.chosen)
      }
    >
      if @picked.jobs.is_empty() { "Move" } else { "Move {@count}" }
    </button>
  </form>
}

fn still_to_do(old_days: [Day], new_days: [Day]) -> Text? {
  missing = old_days.size - new_days.size
  if old_days.is_empty() { return "Tick the work to move." }
  if missing > 0 {
    return "Choose {missing.with_noun("more day", "more days")}, so that each job has one."
  }

  if missing < 0 {
    return "Drop {(-missing).with_noun("day", "days")}, so that each job has just one."
  }

  if new_days == old_days { "Those are the same days, so nothing would move." } else { none }
}

// One job and where it would go.
view Pair(pick: Pick, saved: OwnBooking?, new_day: Day?) {
  live date = days.label(pick.day)

  <b>
    match new_day {
      some(day) if day == pick.day => "{@date} stays"
      some(day) => "{@date} → {days.label(day)}"
      none => "{@date} → …"
    }
  </b>
  if saved is some(own) {
    <small class="detail">"{own.booked.work.kind.title} · {own.booked.work.details()}"</small>
  }
}

// Says that a day's job is no longer as it was picked. `on.replace` is given what to pick in its
// place, which may be nothing.
view StalePick(choice: day_choice, day: Day, current: Pick?, on.replace: Pick?) {
  <div class="alert danger stack" role="alert">
    if current is some(pick) {
      <p>"This work has been changed since you picked it."</p>
      <button
        type="button"
        class="small"
        aria-label="Pick {days.label(day)} again"
        disabled={choice.is_locked}
        on.click={on.replace(pick)}
      >
        "Pick it again"
      </button>
    } else {
      <p>
        if day <= choice.plan.today {
          "This day has already begun, so its work can't be moved."
        } else {
          "This work has been canceled or moved since you picked it."
        }
      </p>
      <button
        type="button"
        class="small"
        aria-label="Leave out {days.label(day)}"
        disabled={choice.is_locked}
        on.click={on.replace(none)}
      >
        "Leave it out"
      </button>
    }
  </div>
}
