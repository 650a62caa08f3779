// What a resident needs to know to choose days.
import server/backend { Now, User }
import ../share/days { Day, days_ahead }
import ../share/planner { Neighbor, Planner }
import ./access
import ./noise
import ./state { State }

// The figures are as if the home's picked work were gone. `moving` is that work's days, and keeps
// its name because a call's arguments are sent by name.
export query for_home(
  user: User,
  db: State,
  now: Now,
  home_id: Text,
  moving: List<Day> = [],
) -> Planner {
  _ = access.household(db, user, home_id)
  today = db.building.today(now)

  // A day that has begun stays counted, and so doesn't give away who else worked on it.
  picked_days = Set.of(moving.filter(day => day > today))

  // The days of this week that have passed still count toward its limit.
  span = days.through(days.monday(today), today + days_ahead)
  neighbors = db.neighbors_of(home_id).map(id => Neighbor {
    name: db.home_name(id),
    side: db.side_of(id, home_id),
    limit: noise.limit_of(db, id),
    noisy_days: span.filter(day => {
      if picked_days.has(day) {
        noise.hears_others(db, id, day, home_id)
      } else {
        noise.hears(db, id, day)
      }
    }),
  })

  Planner {
    home: db.home_name(home_id),
    today,
    quiet_days: db.building.quiet_days,
    booked: span.filter(day => access.has_work(db, home_id, day) and not picked_days.has(day)),
    notice_days: span.filter(day => db.notices.has((home_id, day))),
    neighbors: neighbors.sorted_by(neighbor => (Int(neighbor.side), neighbor.name[..])),
    picked_days: span.filter(day => picked_days.has(day) and access.has_work(db, home_id, day)),
  }
}
