import ./days { march }

fn neighbor(name: Str, dates: [Int]) -> Neighbor {
  Neighbor { name, side: :beside, limit: 3, noisy_days: dates.map(march) }
}

// Today is Tuesday the 2nd. A's first week is full, and each has one day left in the second.
fn sample() -> Planner {
  neighbors = [neighbor("A", [1, 3, 4, 9, 14]), neighbor("B", [4, 9, 10, 16, 22])]
  Planner {
    home: "C",
    today: march(2),
    quiet_days: [:sunday],
    booked: [march(9)],
    notice_days: [],
    neighbors: neighbors.list(),
  }
}

test "each day is given its reason" {
  verdicts = [1, 2, 3, 4, 9, 11, 14, 183].map(date => sample().verdict([], march(date)))
  expect verdicts
    == [:out_of_reach, :full(["A"]), :open(1), :open(2), :booked, :open(0), :quiet, :out_of_reach]
}

test "a chosen day takes up room, but not from itself or from another week" {
  chosen = [march(11)]
  expect sample().verdict(chosen, march(11)) == :open(0)
  expect sample().verdict(chosen, march(12)) == :full(["A", "B"])
  expect sample().verdict(chosen, march(10)) == :full(["A"])
  expect sample().verdict(chosen, march(15)) == :open(0)
}

test "the days that the most neighbors hear anyway come first, and then the earliest" {
  month = days.through(march(1), march(31))
  expect sample().suggestions([], month.reversed()) == [4, 3, 10, 16].map(march)
  expect sample().suggestions([march(4), march(11)], month) == [3, 16, 22].map(march)
}

test "a day with a manager's notice gives its place to the next best, and can still be chosen" {
  plan = Planner { ..sample(), notice_days: [march(4)] }
  expect plan.suggestions([], days.through(march(1), march(31))) == [3, 10, 16, 22].map(march)
  expect plan.verdict([], march(4)) == :open(2)
}

test "a home with no neighbors can book any day, and is suggested none" {
  alone = Planner { ..sample(), neighbors: [] }
  week = days.through(march(2), march(6))
  expect week.all(day => alone.verdict(week, day) == :open(0))
  expect alone.suggestions([], week).is_empty()
}

test "the earliest days skip any that's past, full, booked, quiet or has a notice" {
  expect sample().earliest(march(-30), 4, false) == [3, 4, 8, 15].map(march)
  expect Planner { ..sample(), notice_days: [march(3)] }.earliest(march(2), 1, false) == [march(4)]
  expect sample().earliest(march(20), 2, false) == [22, 23].map(march)
  expect sample().earliest(march(20), 2, true) == [20, 22].map(march)
}

test "the earliest days end with the last that can be booked" {
  plan = Planner { ..sample(), quiet_days: [] }
  expect plan.earliest(march(181), 2, true) == [181, 182].map(march)
  expect plan.earliest(march(181), 3, true) == [181, 182].map(march)
  expect plan.earliest(march(999), 1, true).is_empty()
}
