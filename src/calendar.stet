// A home's calendar: the noise that's coming its way, and its own work.
import server/backend { Now, User }
import ../share/days { Day, WeekOffset, Weekday, days_ahead, weeks_shown }
import ../share/work { Side, Work }
import ./access { Household }
import ./noise
import ./state { State }

pub data Job { day: Day, home: Text, side: Side, work: Work, is_stopped: Bool, moved_from: Day? }
pub data Week { key monday: Day, noisy_days: Int }

pub data Calendar {
  home: Text,
  today: Day,
  limit: Int,
  quiet_days: List<Weekday>,

  // These three are the same whichever weeks are shown.
  heard_today: List<Job>,
  noisy_this_week: Int,
  next_noisy_day: Day?,

  weeks: List<Week>,
  jobs: List<Job>,
}

export query of_home(
  user: User,
  db: State,
  now: Now,
  home_id: Text,
  offset: WeekOffset,
) -> Calendar {
  household = access.household(db, user, home_id)
  today = db.building.today(now)
  mondays = days.mondays(today, offset, weeks_shown)
  Calendar {
    home: db.home_name(home_id),
    today,
    limit: noise.limit_of(db, home_id),
    quiet_days: db.building.quiet_days,
    heard_today: jobs_on(db, household, today).filter(job => job.side != :own),
    noisy_this_week: noise.count_in_week(db, home_id, today),
    next_noisy_day: days.through(today + 1, today + days_ahead)
      .first_where(day => noise.hears(db, home_id, day)),
    weeks: mondays.map(monday => Week {
      monday,
      noisy_days: noise.count_in_week(db, home_id, monday),
    }),
    jobs: days.in_weeks(mondays).flat_map(day => jobs_on(db, household, day)),
  }
}

fn jobs_on(db: State, household: Household, day: Day) -> List<Job> {
  var jobs = List<Job>()
  for source_id in db.neighbors_of(household.home_id) + [household.home_id] {
    booking = access.booking(db, household, source_id, day) else continue
    side = db.side_of(source_id, household.home_id)
    jobs.push(Job {
      day,
      home: db.home_name(source_id),
      side,
      work: booking.work(),
      is_stopped: booking.is_stopped,
      moved_from: booking.moved_from,
    })
  }

  jobs.sorted_by(job => (Int(job.side), job.home[..]))
}
