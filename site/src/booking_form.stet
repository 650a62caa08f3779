// The card beside the planner, which sums up the chosen days and books them.
import editing { Draft }
import icons { Icon }
import locale
import router
import widgets/toasts
import ../../share/days { Day }
import ../../share/planner { Planner }
import ../../share/work { Hours, Kind, Work }
import ../../src/bookings
import ./layout { Field }
import ./weeks { Meter, SideIcon }

pub view BookingForm(home_id: Text, plan: Planner, is_saving: Bool, edit chosen: List<Day>) {
  var draft = Draft<Work>.blank()

  // They come from the address, which can list them in any order, and more than once.
  live in_order = days.in_order(@chosen)
  live count = @in_order.size.with_noun("day", "days")

  <form
    class="card"
    edits={edit @draft}
    key={home_id}
    on.submit={
      done = "You've booked {@count}."
      await Server.bookings.book(home_id, @in_order, form)
      @chosen = []
      toasts.show(done, kind: :success)
      router.push("/homes/{home_id}")
    }
  >
    <h2>"Your booking"</h2>
    <ChosenDays plan={plan} is_saving={is_saving} chosen={edit @chosen}/>
    <WorkFields draft={edit @draft}/>
    if @chosen.has(plan.today) {
      <small class="hint">
        "Today has begun, so once it's booked only a manager can cancel it."
      </small>
    }
    <button class="primary" disabled={@chosen.is_empty() or not are_open(plan, @chosen)}>
      if @chosen.is_empty() { "Book" } else { "Book {@count}" }
    </button>
  </form>
}

pub fn are_open(plan: Planner, chosen: [Day]) -> Bool {
  chosen.all(day => plan.verdict(chosen, day) is :open(_))
}

// The days that are chosen, what's wrong with any of them, and what they do to the neighbors'
// weeks.
pub view ChosenDays(plan: Planner, is_saving: Bool, edit chosen: List<Day>) {
  live in_order = days.in_order(@chosen)
  live problems = @in_order.filter_map(day => problem(plan, @chosen, day))

  <div class="row chosen">
    if @chosen.is_empty() { <p class="muted">"Choose days in the calendar."</p> }
    for day in @in_order {
      <button
        type="button"
        class="small"
        aria-label="Drop {days.label(day)}"
        disabled={is_saving}
        on.click={@chosen.retain(it => it != day)}
      >
        {days.label(day)}<Icon name={icons.x}/>
      </button>
    }
  </div>
  for text in @problems { <p class="alert danger" role="alert">{text}</p> }
  if not plan.neighbors.is_empty() {
    for monday in Set.of(@in_order.map(days.monday)) {
      <Effect plan={plan} chosen={@chosen} monday={monday}/>
    }
  }
}

// A day that was open when it was chosen may not be by now.
fn problem(plan: Planner, chosen: [Day], day: Day) -> Text? {
  date = days.label(day)
  match plan.verdict(chosen, day) {
    :open(_) => none
    :out_of_reach => "{date} has passed."
    :booked => "{date} is booked now."
    :quiet => "{date} has become a quiet day."
    :full(homes) => "{date} would now be too much for {locale.list(homes)}."
  }
}

// What one week would be like for each neighbor.
view Effect(plan: Planner, chosen: List<Day>, monday: Day) {
  <div class="effect">
    <h3>"Their noisy days, week of {days.month_and_day(monday)}"</h3>
    for neighbor in plan.neighbors {
      total = neighbor.count_with(chosen, monday)
      <p>
        <SideIcon side={neighbor.side}/>
        <span class="who"><b>{neighbor.name}</b>" {neighbor.side.title}"</span>
        <Meter
          noisy_days={total}
          limit={neighbor.limit}
          added={total - neighbor.count_with([], monday)}
        />
      </p>
    }
  </div>
}

pub view WorkFields(edit draft: Draft<Work>) {
  <div class="field-row">
    <label>
      "Work"
      <select value={edit @draft.kind}>
        for kind in Kind.all { <option value={kind.name}>{kind.title}</option> }
      </select>
    </label>
    <label>
      "Hours"
      <select value={edit @draft.hours}>
        for hours in Hours.all { <option value={hours.name}>{hours.title}</option> }
      </select>
    </label>
  </div>
  <Field label="Note for your neighbors" placeholder="Optional" value={edit @draft.note}/>
}
