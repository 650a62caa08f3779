// Where someone chooses new days for work that's booked.
import ../../share/days { Day, WeekOffset }
import ../../src/account
import ../../src/bookings
import ../../src/planning
import ./booking_screen { DayChooser }
import ./move_form { MoveForm }
import ./picks
import ./shell { Shell }

view MoveScreen(
  home_id: Text,
  edit picked: Text = "",
  edit week: WeekOffset = 0,
  edit chosen: List<Day> = [],
) at "/homes/{home_id}/move" in Shell {
  live plan = await Server.planning.for_home(home_id, picks.read(@picked).map(pick => pick.day))
  live upcoming = await Server.bookings.upcoming(home_id)
  live me = await Server.account.me()
  live jobs = picks.read(@picked)

  <title>"Move work for {@plan.home}"</title>
  <hgroup>
    <h1>"Move work for {@plan.home}"</h1>
    <p>"Choose a new day for each job. The calendar is shown as if their old days were gone."</p>
  </hgroup>
  <fieldset class="choices work-to-move">
    <legend>"Work to move"</legend>
    if @upcoming.all(own => own.pick is none) {
      <p class="muted">"No work is booked after today."</p>
    }
    for own in @upcoming key own.booked.day {
      pick = own.pick else continue
      <label>
        <input
          type="checkbox"
          checked={@jobs.any(it => it.day == pick.day)}
          on.change={@picked = picks.write(picks.toggled(@jobs, pick))}
        />
        "{own.booked.work.kind.title} on {days.label(pick.day)}"
      </label>
    }
  </fieldset>
  <div class="planner">
    <DayChooser plan={@plan} week={edit @week} chosen={edit @chosen}/>
    <MoveForm
      home_id={home_id}
      plan={@plan}
      upcoming={@upcoming}
      needs_reason={@me.home_id != home_id}
      picked={@jobs}
      chosen={edit @chosen}
      on.pick={@picked = picks.write(value)}
    />
  </div>
}
