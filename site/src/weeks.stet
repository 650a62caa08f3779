// The parts that show weeks: a grid of days, the buttons that move it, and a week's meter.
import icons { Icon }
import ../../share/days { Day, WeekOffset, Weekday }
import ../../share/work { Side }

// Draws a row for each week. `summary` goes at the end of the row, if there's a title for it.
pub view WeekGrid(
  mondays: List<Day>,
  summary_title: Str = "",
  cell: view(Day),
  summary: view(Day),
) {
  live has_summary = not summary_title.is_empty()

  <div class="week-grid" class.with-summary={@has_summary}>
    for weekday in Weekday.all key weekday {
      <div class="weekday">{weekday.title.first_bytes(3)}</div>
    }
    if @has_summary { <div class="weekday wide-only">{summary_title}</div> }
    for monday in mondays {
      for day in days.week_of(monday) { cell(day) }
      if @has_summary { <div class="week-summary">summary(monday)</div> }
    }
  </div>
}

// A day's number, with its month if it's the first.
pub view DayNumber(day: Day, today: Day) {
  live number = days.to_date(day).day

  <span class="day-number" class.today={day == today}>
    if @number == 1 { {days.month_and_day(day)} } else { "{@number}" }
  </span>
}

// Names the weeks that are shown, and moves by as many.
pub view WeekPager(mondays: List<Day>, edit offset: WeekOffset, has_past: Bool = true) {
  live earlier = if has_past {
    WeekOffset.of(@offset - mondays.size)
  } else if @offset > 0 {
    WeekOffset.of(max(0, @offset - mondays.size))
  } else {
    none
  }

  live later = WeekOffset.of(@offset + mondays.size)

  first = mondays.first() else return
  last = Day(first + 7 * mondays.size - 1)

  <div class="row pager">
    <h2>"{days.month_and_day(first)} – {days.month_and_day(last)}, {days.to_date(last).year}"</h2>
    <button class="ghost small end" disabled={@offset == 0} on.click={@offset = 0}>"Now"</button>
    <button
      class="icon small"
      aria-label="Earlier"
      disabled={@earlier is none}
      on.click={@offset = @earlier else 0}
    >
      <Icon name={icons.chevron_left}/>
    </button>
    <button
      class="icon small"
      aria-label="Later"
      disabled={@later is none}
      on.click={@offset = @later else 0}
    >
      <Icon name={icons.chevron_right}/>
    </button>
  </div>
}

// A home's week, with a pip for each day of its limit. `added` of its noisy days aren't booked yet.
pub view Meter(noisy_days: Int, limit: Int, added: Int = 0) {
  <span class="meter" class.over-limit={noisy_days > limit}>
    <span class="pips" aria-hidden="true">
      for i in 0..max(noisy_days, limit) {
        <i
          class.heard={i < noisy_days - added}
          class.added={noisy_days - added <= i < noisy_days}
          class.over={i >= limit}
        ></i>
      }
    </span>
    "{noisy_days} of {limit}"
  </span>
}

pub view SideIcon(side: Side) {
  match side {
    :own => <Icon name={icons.house}/>
    :above => <Icon name={icons.arrow_up}/>
    :beside => <Icon name={icons.move_horizontal}/>
    :below => <Icon name={icons.arrow_down}/>
  }
}
