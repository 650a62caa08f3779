// Where someone chooses new days for work that's booked.
import time
import ../../share/days { Day, WeekOffset, days_ahead }
import ../../src/account
import ../../src/bookings
import ../../src/moves
import ../../src/planning
import ./choosing { day_choice }
import ./day_chooser { DayChooser }
import ./layout { Field }
import ./move_form { MoveForm }
import ./picks { Picked }
import ./shell { Shell }

view MoveScreen(
  home_id: Text,
  edit picked: Picked = Picked(),
  edit week: WeekOffset = 0,
  edit chosen: List<Day> = [],
) at "/homes/{home_id}/move" in Shell {
  live plan = await Server.planning.for_home(home_id, @picked.days())
  live upcoming = await Server.bookings.upcoming(home_id)
  live me = await Server.account.me()
  live is_saving = Server.moves.move.pending_for(home_id) is not none
  live choice = choosing.day_choice(@plan, @chosen, @is_saving, on.change: @chosen = value)

  <title>"Move work for {@plan.home}"</title>
  <hgroup>
    <h1>"Move work for {@plan.home}"</h1>
    <p>"Choose a new day for each job. The calendar is shown as if their old days were gone."</p>
  </hgroup>
  <div class="planner">
    <div class="stack">
      <fieldset class="choices work-to-move">
        <legend>"Work to move"</legend>
        if @upcoming.all(own => own.pick is none) {
          <p class="muted">"No work is booked after today."</p>
        }
        for own in @upcoming key own.booked.day {
          pick = own.pick else continue
          <label>
            <input
              type="checkbox"
              checked={@picked.has(pick.day)}
              disabled={@choice.is_locked}
              on.change={@picked = @picked.toggled(pick)}
            />
            "{own.booked.work.kind.title} on {days.label(pick.day)}"
          </label>
        }
      </fieldset>
      <EarliestDays choice={@choice} picked_days={@picked.days()} week={edit @week}/>
      <DayChooser choice={@choice} week={edit @week}/>
    </div>
    <MoveForm
      home_id={home_id}
      choice={@choice}
      upcoming={@upcoming}
      needs_reason={@me.home_id != home_id}
      picked={edit @picked}
    />
  </div>
}

// This isn't a form, since the page would then warn after the move that its date wasn't saved.
view EarliestDays(choice: day_choice, picked_days: List<Day>, edit week: WeekOffset) {
  var first: time.Date? = none
  var will_weekends_do = false
  var failed_search: (time.Date?, Bool, List<Day>)? = none
  live search = (@first, @will_weekends_do, picked_days)

  // After a tick, the plan is the one for the earlier picks until the server has answered.
  live can_search =
    not picked_days.is_empty() and choice.plan.is_for_picked(picked_days) and not choice.is_locked

  fn find() {
    if not @can_search { return }
    date = @first else return
    found = choice.plan.earliest(days.from_date(date), picked_days.size, @will_weekends_do)
    if found.size < picked_days.size {
      @failed_search = @search
      return
    }

    earliest = found.first() else return
    @failed_search = none
    @week = WeekOffset((days.monday(earliest) - days.monday(choice.plan.today)) / 7)
    choice.set(found)
  }

  <div class="row earliest">
    <Field label="Not before" type="date" value={edit @first} on.keydown.enter={find()}/>
    <label><input type="checkbox" checked={edit @will_weekends_do}/>"Weekends will do"</label>
    <button disabled={@first is none or not @can_search} on.click={find()}>
      "Earliest days that fit"
    </button>
  </div>
  if @failed_search == @search {
    <p class="alert danger" role="alert">
      "There aren't enough days that fit. {days.label(choice.plan.today + days_ahead)} is the last that can be booked."
    </p>
  }
}
