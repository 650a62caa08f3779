// Where someone chooses new days for work that's booked.
import time
import ../../share/days { Day, WeekOffset, days_ahead }
import ../../src/account
import ../../src/bookings
import ../../src/moves
import ../../src/planning
import ./choosing { day_choice }
import ./day_chooser { DayChooser }
import ./layout { Field }
import ./move_form { MoveForm }
import ./picks
import ./shell { Shell }

view MoveScreen(
  home_id: Text,
  edit picked: Text = "",
  edit week: WeekOffset = 0,
  edit chosen: List<Day> = [],
) at "/homes/{home_id}/move" in Shell {
  live plan = await Server.planning.for_home(home_id, picks.read(@picked).map(pick => pick.day))
  live upcoming = await Server.bookings.upcoming(home_id)
  live me = await Server.account.me()
  live jobs = picks.read(@picked)
  live is_saving = Server.moves.move.pending_for(home_id) is not none
  live choice = choosing.day_choice(@plan, @chosen, @is_saving, on.change: @chosen = value)

  <title>"Move work for {@plan.home}"</title>
  <hgroup>
    <h1>"Move work for {@plan.home}"</h1>
    <p>"Choose a new day for each job. The calendar is shown as if their old days were gone."</p>
  </hgroup>
  <div class="planner">
    <div class="stack">
      <fieldset class="choices work-to-move">
        <legend>"Work to move"</legend>
        if @upcoming.all(own => own.pick is none) {
          <p class="muted">"No work is booked after today."</p>
        }
        for own in @upcoming key own.booked.day {
          pick = own.pick else continue
          <label>
            <input
              type="checkbox"
              checked={@jobs.any(it => it.day == pick.day)}
              disabled={@choice.is_locked}
              on.change={@picked = picks.write(picks.toggled(@jobs, pick))}
            />
            "{own.booked.work.kind.title} on {days.label(pick.day)}"
          </label>
        }
      </fieldset>
      <EarliestDays choice={@choice} ticked={@jobs.map(pick => pick.day)} week={edit @week}/>
      <DayChooser choice={@choice} week={edit @week}/>
    </div>
    <MoveForm
      home_id={home_id}
      choice={@choice}
      upcoming={@upcoming}
      needs_reason={@me.home_id != home_id}
      picked={@jobs}
      on.pick={@picked = picks.write(value)}
    />
  </div>
}

// This isn't a form, since the page would then warn after the move that its date wasn't saved.
view EarliestDays(choice: day_choice, ticked: List<Day>, edit week: WeekOffset) {
  var first: time.Date? = none
  var will_weekends_do = false
  var failed_search: (time.Date?, Bool, List<Day>)? = none
  live search = (@first, @will_weekends_do, ticked)

  // After a tick, the plan is the one for the earlier ticks until the server has answered.
  live can_search =
    not ticked.is_empty() and choice.plan.is_for_moving(ticked) and not choice.is_locked

  fn find() {
    if not @can_search { return }
    date = @first else return
    found = choice.plan.earliest(days.from_date(date), ticked.size, @will_weekends_do)
    if found.size < ticked.size {
      @failed_search = @search
      return
    }

    earliest = found.first() else return
    @failed_search = none
    @week = WeekOffset((days.monday(earliest) - days.monday(choice.plan.today)) / 7)
    choice.set(found)
  }

  <div class="row earliest">
    <Field label="Not before" type="date" value={edit @first} on.keydown.enter={find()}/>
    <label><input type="checkbox" checked={edit @will_weekends_do}/>"Weekends will do"</label>
    <button disabled={@first is none or not @can_search} on.click={find()}>
      "Earliest days that fit"
    </button>
  </div>
  if @failed_search == @search {
    <p class="alert danger" role="alert">
      "There aren't enough days that fit. {days.label(choice.plan.today + days_ahead)} is the last that can be booked."
    </p>
  }
}
