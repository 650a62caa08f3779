import server/scenarios
import ../share/days { march }
import ../share/work { Work }
import ./homes { laid_out }
import ./main { play }
import ./bookings

with scenarios

// A home of the three-by-three block, counted along each floor from 1A, and a date in March.
type Place = Int where 0 <= it < 9
type Date = Int where 1 <= it <= 10

// The limit of 3, worked out from where the homes are, with none of the app's code.
fn is_bearable(jobs: [(Place, Date)]) -> Bool {
  for home in 0..9 {
    heard =
      jobs.filter(((place, _)) => (place / 3 - home / 3).abs() + (place % 3 - home % 3).abs() == 1)
    for week in 0..2 {
      dates = heard.map(job => job.1).filter(date => (date - 1) / 7 == week)
      if Set.of(dates).size > 3 { return false }
    }
  }

  true
}

test "the planner offers, and the server takes, just the bookings that a plain model allows" (
  attempts: [(Place, Date, Date); 12],
) {
  set_time_limit(5m)
  play(() => {
    manager = laid_out()
    ids = manager.send(Server.homes.list()).map(home => home.id)
    var jobs = List<(Place, Date)>()
    for (place, first, second) in attempts {
      wanted = [(place, first), (place, second)]
      is_allowed = not wanted.any(job => jobs.has(job)) and is_bearable(jobs + wanted)

      chosen = [march(first), march(second)]
      offered = manager.send(Server.planning.for_home(ids[place]))
      expect chosen.all(day => offered.verdict(chosen, day) is :open(_)) == is_allowed

      reply = manager.post_call(Server.bookings.book(ids[place], chosen.list(), Work {}))
      expect reply.status() == if is_allowed { 200 } else { 400 }
      if is_allowed { jobs.extend(wanted) }
    }
  })
}
