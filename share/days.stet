// Days and weeks. A day is a count from a Monday, so that its week takes one division.
import time

// Day 0 is Monday, January 1, 2001. The range ends on a Sunday, so every day's week is whole.
pub type Day = Int where 0 <= it <= last_day

// How far ahead a day can be booked.
pub const days_ahead = 180

// How many weeks a calendar shows, and how far the first of them can be from this one.
pub const weeks_shown = 5
pub type WeekOffset = Int where -520 <= it <= 26

const last_day = 7 * 10_000 - 1
const days_from_1970 = 11_323

pub table Weekday | title: Str {
  monday          | "Monday"
  tuesday         | "Tuesday"
  wednesday       | "Wednesday"
  thursday        | "Thursday"
  friday          | "Friday"
  saturday        | "Saturday"
  sunday          | "Sunday"
}

// A date outside the years 2001 to 2192 gives the nearest day.
pub fn from_date(date: time.Date) -> Day { (date.day_number() - days_from_1970).clamp(0, last_day) }

pub fn to_date(day: Day) -> time.Date { time.Date.from_day_number(day + days_from_1970) }

pub fn weekday(day: Day) -> Weekday { Weekday.all[day % 7] }

pub fn monday(day: Day) -> Day { day - day % 7 }

// The seven days of the week that `day` is in, from Monday.
pub fn week_of(day: Day) -> [Day; 7] {
  claim result[0] % 7 == 0 and result[0] <= day <= result[6]
  claim every i in 0..7 { result[i] == result[0] + i }

  first = monday(day)
  [first, first + 1, first + 2, first + 3, first + 4, first + 5, first + 6]
}

pub fn through(first: Day, last: Day) -> List<Day> {
  List.filled_by(last - first + 1, i => Day(first + i))
}

// Each of these days once, from the earliest.
pub fn in_order(listed: [Day]) -> List<Day> {
  claim every day: Day { result.has(day) == listed.has(day) }
  claim every i in 0..result.size {
    every j in 0..i { result[j] < result[i] }
  }

  Set.of(listed).keys().sorted()
}

// The Mondays of `count` weeks in a row, of which the first is `offset` weeks from today's.
pub fn mondays(today: Day, offset: WeekOffset, count: Size) -> List<Day> {
  List.filled_by(count, i => Day(monday(today) + 7 * (offset + i)))
}

pub fn in_weeks(starts: [Day]) -> List<Day> { starts.flat_map(start => week_of(start).list()) }

// Such as "Mar 3".
pub fn month_and_day(day: Day) -> Text {
  date = to_date(day)
  "{time.month_names[date.month - 1].first_bytes(3)} {date.day}"
}

// Such as "Wed, Mar 3". The server's refusals and the page both use this, so they read alike.
pub fn label(day: Day) -> Text { "{weekday(day).title.first_bytes(3)}, {month_and_day(day)}" }
