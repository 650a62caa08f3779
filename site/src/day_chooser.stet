// The planner's calendar and suggestions, in which someone chooses days to book or to move work to.
import icons { Icon }
import locale
import ../../share/days { Day, WeekOffset, weeks_shown }
import ../../share/planner { Verdict }
import ./choosing { day_choice }
import ./weeks { DayNumber, WeekGrid, WeekPager }

pub view DayChooser(choice: day_choice, edit week: WeekOffset) {
  live mondays = days.mondays(choice.plan.today, @week, weeks_shown)

  <div class="stack">
    <WeekPager mondays={@mondays} offset={edit @week} has_past={false}/>
    <Suggestions choice={choice} among={days.in_weeks(@mondays)}/>
    <WeekGrid mondays={@mondays}>
      view cell(day) { <DayButton choice={choice} day={day}/> }
    </WeekGrid>
  </div>
}

view Suggestions(choice: day_choice, among: List<Day>) {
  live best = choice.plan.suggestions(choice.chosen, among)

  <div class="suggestions">
    <h3><Icon name={icons.lightbulb}/>"Good days to share"</h3>
    if @best.is_empty() {
      <p class="muted">"There's no other work that you could join in these weeks."</p>
    }
    for day in @best {
      names = choice.plan.already_hearing(day)
      <button
        class="plain"
        aria-label="Add {days.label(day)}"
        disabled={choice.is_locked}
        on.click={choice.toggle(day)}
      >
        <b>{days.label(day)}</b>
        <small>
          if names.size == choice.plan.neighbors.size {
            "No extra noisy day for anyone"
          } else {
            "Already noisy for {locale.list(names)}"
          }
        </small>
      </button>
    }
  </div>
}

view DayButton(choice: day_choice, day: Day) {
  live verdict = choice.plan.verdict(choice.chosen, day)
  live is_chosen = choice.chosen.has(day)

  <button
    class="plain day"
    class.noisy={@verdict is :open(sharing) and sharing > 0}
    class.closed={@verdict is :quiet | :full(_)}
    class.past={@verdict is :out_of_reach}
    class.booked={@verdict is :booked}
    class.lost={@is_chosen and @verdict is not :open(_)}
    aria-label={days.label(day)}
    aria-describedby="verdict-{day}"
    aria-pressed={@is_chosen}
    disabled={choice.is_locked or (not @is_chosen and @verdict is not :open(_))}
    on.click={choice.toggle(day)}
  >
    <DayNumber day={day} today={choice.plan.today}/>
    <small id="verdict-{day}">{caption(@verdict, choice.plan.already_hearing(day))}</small>
  </button>
}

fn caption(verdict: Verdict, hearing: [Text]) -> Text {
  match verdict {
    :out_of_reach | :open(0) => ""
    :booked => "Yours"
    :quiet => "Quiet day"
    :full(homes) => "Full for {homes.join(", ")}"
    :open(_) => "Noisy for {hearing.join(", ")}"
  }
}
