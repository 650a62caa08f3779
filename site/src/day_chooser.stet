// The planner's calendar and suggestions, in which someone chooses days to book or to move work to.
import icons { Icon }
import locale
import ../../share/days { Day, WeekOffset, weeks_shown }
import ../../share/planner { Planner, Verdict }
import ./weeks { DayNumber, WeekGrid, WeekPager }

pub view DayChooser(plan: Planner, is_saving: Bool, edit week: WeekOffset, edit chosen: List<Day>) {
  live mondays = days.mondays(plan.today, @week, weeks_shown)

  fn toggle(day: Day) {
    if @chosen.has(day) { @chosen.retain(it => it != day) } else { @chosen.push(day) }
  }

  <div class="stack">
    <WeekPager mondays={@mondays} offset={edit @week} has_past={false}/>
    <Suggestions
      plan={plan}
      best={plan.suggestions(@chosen, days.in_weeks(@mondays))}
      is_saving={is_saving}
      on.pick={toggle(value)}
    />
    <WeekGrid mondays={@mondays}>
      view cell(day) {
        <DayButton
          plan={plan}
          chosen={@chosen}
          day={day}
          is_saving={is_saving}
          on.toggle={toggle(day)}
        />
      }
    </WeekGrid>
  </div>
}

view Suggestions(plan: Planner, best: List<Day>, is_saving: Bool, on.pick: Day) {
  <div class="suggestions">
    <h3><Icon name={icons.lightbulb}/>"Good days to share"</h3>
    if best.is_empty() {
      <p class="muted">"There's no other work that you could join in these weeks."</p>
    }
    for day in best {
      names = plan.already_hearing(day)
      <button
        class="plain"
        aria-label="Add {days.label(day)}"
        disabled={is_saving}
        on.click={on.pick(day)}
      >
        <b>{days.label(day)}</b>
        <small>
          if names.size == plan.neighbors.size {
            "No extra noisy day for anyone"
          } else {
            "Already noisy for {locale.list(names)}"
          }
        </small>
      </button>
    }
  </div>
}

view DayButton(plan: Planner, chosen: List<Day>, day: Day, is_saving: Bool, on.toggle) {
  live verdict = plan.verdict(chosen, day)
  live is_chosen = chosen.has(day)

  <button
    class="plain day"
    class.noisy={@verdict is :open(sharing) and sharing > 0}
    class.closed={@verdict is :quiet | :full(_)}
    class.past={@verdict is :out_of_reach}
    class.booked={@verdict is :booked}
    class.lost={@is_chosen and @verdict is not :open(_)}
    aria-label={days.label(day)}
    aria-describedby="verdict-{day}"
    aria-pressed={@is_chosen}
    disabled={is_saving or (not @is_chosen and @verdict is not :open(_))}
    on.click={on.toggle()}
  >
    <DayNumber day={day} today={plan.today}/>
    <small id="verdict-{day}">{caption(@verdict, plan.already_hearing(day))}</small>
  </button>
}

fn caption(verdict: Verdict, hearing: [Text]) -> Text {
  match verdict {
    :out_of_reach | :open(0) => ""
    :booked => "Yours"
    :quiet => "Quiet day"
    :full(homes) => "Full for {homes.join(", ")}"
    :open(_) => "Noisy for {hearing.join(", ")}"
  }
}
