// A day of March 2027. Scenes start on the 1st, which is a Monday.
pub fn march(day: Int) -> Day {
  from_date(time.Date { year: 2027, month: 3, day: 1 }) + day - 1
}

expect label(march(3)) == "Wed, Mar 3"
expect monday(march(7)) == march(1) and monday(march(8)) == march(8)

test "a week can run into the next year" {
  week = week_of(from_date(time.Date { year: 2027, month: 1, day: 1 }))
  expect label(week[0]) == "Mon, Dec 28" and label(week[6]) == "Sun, Jan 3"
}

// The proofs take a week to start at each multiple of 7, so this tries every day that there is.
test "days agree with the standard calendar" {
  for day in through(0, last_day) {
    date = to_date(day)
    expect from_date(date) == day
    expect Int(weekday(day)) + 1 == date.weekday()
    expect to_date(monday(day)) == date.monday()
  }
}
