// What the managers see of the whole building's noise.
import fields
import time
import extra/text_order
import server/backend { Now, Staff }
import ../share/days { Day, WeekOffset }
import ./access
import ./account
import ./bookings { BookedDay }
import ./noise
import ./state { State }

// One home's week.
pub data Load {
  home_id: Text,
  home: Text,
  monday: Day,
  noisy_days: Int,
  limit: Int,
  work_days: Int,
}

pub data BuildingWeek { monday: Day, loads: List<Load> }

pub data ListedBooking {
  booked: BookedDay,
  date: time.Date,
  is_today: Bool,
  revision: Text,
  home: Text,
  booker: Text,
  heard_by: Text,
  too_much_for: Text,
}

pub ListedBooking is fields.Fields

fn Load.new(db: State, home_id: Str, monday: Day) -> Load {
  Load {
    home_id,
    home: db.home_name(home_id),
    monday,
    noisy_days: noise.count_in_week(db, home_id, monday),
    limit: noise.limit_of(db, home_id),
    work_days: days.week_of(monday).count(day => db.bookings.has((home_id, day))),
  }
}

export query week(_: Staff, db: State, now: Now, offset: WeekOffset) -> BuildingWeek {
  monday = days.mondays(db.building.today(now), offset, 1)[0]
  BuildingWeek { monday, loads: db.homes.all().keys().map(id => Load(db, id, monday)) }
}

// The weeks, from this one on, in which a lower limit or a new wall has left a home over its limit.
export query overloads(_: Staff, db: State, now: Now) -> List<Load> {
  this_monday = days.monday(db.building.today(now))
  var found = List<Load>()
  for id in db.homes.all().keys() {
    heard = db.neighbors_of(id).flat_map(neighbor => db.booked_days(neighbor, this_monday))
    for monday in Set.of(heard.map(days.monday)) {
      if noise.is_over_limit(db, id, monday) { found.push(Load(db, id, monday)) }
    }
  }

  text_order.sort_by(edit found, load => load.home)
  found.sorted_by(load => load.monday)
}

// All the work from today on.
export query upcoming(staff: Staff, db: State, now: Now) -> List<ListedBooking> {
  today = db.building.today(now)
  var found = List<ListedBooking>()
  for home_id in db.homes.all().keys() {
    neighbors = db.neighbors_of(home_id)
    for day in db.booked_days(home_id, today) {
      booking = access.booking(db, access.managed(staff, home_id), home_id, day) else continue
      if booking.is_stopped { continue }
      found.push(ListedBooking {
        booked: BookedDay { home_id, day, work: booking.work() },
        date: days.to_date(day),
        is_today: day == today,
        revision: booking.revision,
        home: db.home_name(home_id),
        booker: account.name_of(db, booking.booker_id),
        heard_by: names(db, neighbors),
        too_much_for: names(db, neighbors.filter(id => noise.is_over_limit(db, id, day))),
      })
    }
  }

  found
}

pub fn names(db: State, home_ids: [Text]) -> Text {
  home_ids.map(id => db.home_name(id)).sorted_by(name => text_order.sort_key(name)).join(", ")
}
