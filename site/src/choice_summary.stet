// The part of a planner's card that sums up the chosen days.
import icons { Icon }
import locale
import ../../share/days { Day }
import ../../share/planner { Planner }
import ./choosing { day_choice }
import ./weeks { Meter, SideIcon }

// The days that are chosen, what's wrong with any of them, and what they do to the neighbors'
// weeks.
pub view ChoiceSummary(choice: day_choice) {
  live problems = choice.chosen.filter_map(day => problem(choice.plan, choice.chosen, day))

  <div class="row chosen">
    if choice.chosen.is_empty() { <p class="muted">"Choose days in the calendar."</p> }
    for day in choice.chosen {
      <button
        type="button"
        class="small"
        aria-label="Drop {days.label(day)}"
        disabled={choice.is_locked}
        on.click={choice.drop(day)}
      >
        {days.label(day)}<Icon name={icons.x}/>
      </button>
    }
  </div>
  for text in @problems { <p class="alert danger" role="alert">{text}</p> }
  if not choice.plan.neighbors.is_empty() {
    for monday in Set.of(choice.chosen.map(days.monday)) {
      <Effect plan={choice.plan} chosen={choice.chosen} monday={monday}/>
    }
  }
}

// A day that was open when it was chosen may not be by now.
fn problem(plan: Planner, chosen: [Day], day: Day) -> Text? {
  date = days.label(day)
  match plan.verdict(chosen, day) {
    :open(_) => none
    :out_of_reach => "{date} has passed."
    :booked => "{date} is booked now."
    :quiet => "{date} has become a quiet day."
    :full(homes) => "{date} would now be too much for {locale.list(homes)}."
  }
}

// What one week would be like for each neighbor.
view Effect(plan: Planner, chosen: List<Day>, monday: Day) {
  <div class="effect">
    <h3>"Their noisy days, week of {days.month_and_day(monday)}"</h3>
    for neighbor in plan.neighbors {
      total = neighbor.count_with(chosen, monday)
      <p>
        <SideIcon side={neighbor.side}/>
        <span class="who"><b>{neighbor.name}</b>" {neighbor.side.title}"</span>
        <Meter
          noisy_days={total}
          limit={neighbor.limit}
          added={total - neighbor.count_with([], monday)}
        />
      </p>
    }
  </div>
}
