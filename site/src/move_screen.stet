// Where someone chooses new days for work that's booked.
import calls
import time
import ../../share/days { Day, WeekOffset, days_ahead }
import ../../share/planner { Planner }
import ../../src/account
import ../../src/bookings
import ../../src/planning
import ./booking_screen { DayChooser }
import ./layout { Field }
import ./move_form { MoveForm }
import ./picks
import ./shell { Shell }

view MoveScreen(
  home_id: Text,
  edit picked: Text = "",
  edit week: WeekOffset = 0,
  edit chosen: List<Day> = [],
) at "/homes/{home_id}/move" in Shell {
  live plan = await Server.planning.for_home(home_id, picks.read(@picked).map(pick => pick.day))
  live upcoming = await Server.bookings.upcoming(home_id)
  live me = await Server.account.me()
  live jobs = picks.read(@picked)

  <title>"Move work for {@plan.home}"</title>
  <hgroup>
    <h1>"Move work for {@plan.home}"</h1>
    <p>"Choose a new day for each job. The calendar is shown as if their old days were gone."</p>
  </hgroup>
  <fieldset class="choices work-to-move">
    <legend>"Work to move"</legend>
    if @upcoming.all(own => own.pick is none) {
      <p class="muted">"No work is booked after today."</p>
    }
    for own in @upcoming key own.booked.day {
      pick = own.pick else continue
      <label>
        <input
          type="checkbox"
          checked={@jobs.any(it => it.day == pick.day)}
          on.change={@picked = picks.write(picks.toggled(@jobs, pick))}
        />
        "{own.booked.work.kind.title} on {days.label(pick.day)}"
      </label>
    }
  </fieldset>
  <EarliestDays
    plan={@plan}
    count={@jobs.size}
    on.find={
      @chosen = value
      @week = WeekOffset((days.monday(value[0]) - days.monday(@plan.today)) / 7)
    }
  />
  <div class="planner">
    <DayChooser plan={@plan} week={edit @week} chosen={edit @chosen}/>
    <MoveForm
      home_id={home_id}
      plan={@plan}
      upcoming={@upcoming}
      needs_reason={@me.home_id != home_id}
      picked={@jobs}
      chosen={edit @chosen}
      on.pick={@picked = picks.write(value)}
    />
  </div>
}

view EarliestDays(plan: Planner, count: Size, on.find: List<Day>) {
  fn find(first: time.Date, will_weekends_do: Bool) {
    found = plan.earliest(days.from_date(first), count, will_weekends_do) else {
      last = days.label(plan.today + days_ahead)
      fail calls.invalid("There aren't enough days that fit. {last} is the last that can be booked.")
    }

    on.find(found)
  }

  <form class="earliest" data-never-store="" on.submit={find(form)}>
    <div class="row">
      <Field label="Not before" type="date" name="first" required/>
      <label><input type="checkbox" name="will_weekends_do"/>"Weekends will do"</label>
      <button disabled={count == 0}>"Earliest days that fit"</button>
    </div>
  </form>
}
