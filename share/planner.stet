// Helps a resident choose days. It runs in the page, so it answers each click at once. It only
// advises: the server counts again for itself, in src/noise.stet.
import json { Json }
import ./days { Day, Weekday, days_ahead }
import ./work { Side }

// This says when an adjoining home hears work, but not whose.
pub data Neighbor { key name: Text, side: Side, limit: Int, noisy_days: List<Day> }

pub data Planner {
  home: Text,
  today: Day,
  quiet_days: List<Weekday>,
  booked: List<Day>,
  notice_days: List<Day>,  // A manager took its work off these, so they're never offered.
  neighbors: List<Neighbor>,

  // Its work on these is picked for a move, so the other figures are as if that were gone.
  picked_days: List<Day> = [],
}

// A page that's already open knows that field by its first name.
pub Planner is Json { picked_days as "left_out" }

pub type Verdict =
  | out_of_reach  // It has passed, or is too far off.
  | booked
  | quiet
  | full(homes: List<Text>)  // These homes would go past their limits.
  | open(sharing: Int)       // This many adjoining homes hear work then anyway.

const most_suggestions = 4

// Its noisy days in the week that `day` is in, if the `chosen` days were booked.
pub fn Neighbor.count_with(self, chosen: [Day], day: Day) -> Int {
  days.week_of(day).count(other => @noisy_days.has(other) or chosen.has(other))
}

fn Neighbor.has_room(self, chosen: [Day], day: Day) -> Bool {
  claim result == (@noisy_days.has(day) or @week_with(chosen, day) <= @limit)

  added = if chosen.has(day) { 0 } else { 1 }
  @noisy_days.has(day) or @count_with(chosen, day) + added <= @limit
}

// Says whether `day` can be booked along with the `chosen` days, which may include it.
pub fn Planner.verdict(self, chosen: [Day], day: Day) -> Verdict {
  claim (result is :open(_)) == @can_book(chosen, day)

  if @booked.has(day) { return :booked }
  if not (@today <= day <= @today + days_ahead) { return :out_of_reach }
  if @quiet_days.has(days.weekday(day)) { return :quiet }

  full = @neighbors.filter(neighbor => not neighbor.has_room(chosen, day))
  if full.is_empty() { :open(@sharing(day)) } else { :full(full.map(neighbor => neighbor.name)) }
}

pub fn Planner.are_open(self, chosen: [Day]) -> Bool {
  chosen.all(day => @verdict(chosen, day) is :open(_))
}

// Whether these are the figures for moving the work on just these days. A day that has begun is
// never taken as picked.
pub fn Planner.is_for_picked(self, picked: [Day]) -> Bool {
  @picked_days.all(day => picked.has(day))
    and not picked.any(day => day > @today and @booked.has(day))
}

// The names of the adjoining homes that hear work on that day anyway.
pub fn Planner.already_hearing(self, day: Day) -> List<Text> {
  @neighbors.filter(neighbor => neighbor.noisy_days.has(day)).map(neighbor => neighbor.name)
}

fn Planner.sharing(self, day: Day) -> Int {
  claim result == @neighbors.size - @disturbed_by(day)

  @neighbors.count(neighbor => neighbor.noisy_days.has(day))
}

// The best of these days to add to those that are chosen. The more neighbors hear work on a day
// anyway, the better it is.
pub fn Planner.suggestions(self, chosen: [Day], among: [Day]) -> List<Day> {
  // Each is a day that a neighbor hears already, and that can be booked: it gives no new noisy day
  // to a home that has had its share. None is chosen yet, or has a manager's notice.
  claim every day in result { among.has(day) and @is_worth_adding(chosen, day) }

  // The list is only short if there's nothing more to suggest, and no better day is left out.
  claim result.size == min(4, among.count(day => @is_worth_adding(chosen, day)))
  claim every i in 1..result.size { @is_as_good(result[i - 1], result[i]) }
  claim every other in among {
    if @is_worth_adding(chosen, other) and not result.has(other) {
      every day in result { @is_as_good(day, other) }
    }
  }

  var found = among.filter(day => {
    not chosen.has(day)
      and not @notice_days.has(day)
      and @verdict(chosen, day) is :open(sharing)
      and sharing > 0
  })

  prove found.size == among.count(day => @is_worth_adding(chosen, day))
  found.sort_by(day => (-@sharing(day), day))
  found.truncate(most_suggestions)
  found
}

// Goes through the days from `first`, and takes each that fits along with those already taken.
// It stops at `count` of them, and gives fewer if the days that can be booked run out.
pub fn Planner.earliest(self, first: Day, count: Size, will_weekends_do: Bool) -> List<Day> {
  claim result.size <= count
  claim every i in 1..result.size { result[i - 1] < result[i] }
  claim every day in result { @is_offered(result, day, first, will_weekends_do) }

  // Until there are enough, a day is only passed over if it won't do along with those before it.
  claim every day: Day {
    if not result.has(day) and (result.size < count or any later in result { later > day }) {
      not @is_offered(result.filter(it => it < day), day, first, will_weekends_do)
    }
  }

  var taken = List<Day>()
  for done, day in days.through(@today, @today + days_ahead) {
    invariant every earlier in taken { earlier < @today + done }
    invariant every other: Day {
      if other < @today + done and not taken.has(other) {
        not @is_offered(taken.filter(it => it < other), other, first, will_weekends_do)
      }
    }

    if taken.size == count { break }
    prove taken.filter(it => it < day) == taken
    if day < first or @notice_days.has(day) { continue }
    if days.weekday(day) is :saturday | :sunday and not will_weekends_do { continue }
    if @verdict(taken, day) is :open(_) { taken.push(day) }
  }

  taken
}

// ## What the claims mean
// These are written from NOTES.md. They call none of the code above, so they don't share its slips.

spec fn Planner.can_book(self, chosen: [Day], day: Day) -> Bool {
  @today <= day <= @today + 180
    and not @booked.has(day)
    and not @quiet_days.has(Weekday.all[day % 7])
    and every neighbor in @neighbors {
      neighbor.noisy_days.has(day) or neighbor.week_with(chosen, day) <= neighbor.limit
    }
}

// Its noisy days from Monday to Sunday, if `day` were booked along with the chosen ones.
spec fn Neighbor.week_with(self, chosen: [Day], day: Day) -> Int {
  days.week_of(day).count(other => other == day or chosen.has(other) or @noisy_days.has(other))
}

spec fn Planner.is_worth_adding(self, chosen: [Day], day: Day) -> Bool {
  not chosen.has(day)
    and not @notice_days.has(day)
    and @can_book(chosen, day)
    and any neighbor in @neighbors { neighbor.noisy_days.has(day) }
}

spec fn Planner.is_offered(self, chosen: [Day], day: Day, first: Day, has_weekends: Bool) -> Bool {
  day >= first
    and (has_weekends or day % 7 < 5)
    and not @notice_days.has(day)
    and @can_book(chosen, day)
}

spec fn Planner.disturbed_by(self, day: Day) -> Int {
  @neighbors.count(neighbor => not neighbor.noisy_days.has(day))
}

spec fn Planner.is_as_good(self, day: Day, other: Day) -> Bool {
  @disturbed_by(day) < @disturbed_by(other)
    or (@disturbed_by(day) == @disturbed_by(other) and day <= other)
}
