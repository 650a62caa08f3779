// The rows that the server saves. A form shows the message that follows each `where`.
import tzdata
import unicode
import server/store
import ../share/days { Day, Weekday }
import ../share/work { Hours, Kind, Note, Work }

pub type UserName = Text
  where not it.is_blank() and it.char_count() <= 100, "Enter a name of up to 100 characters."

// ## The building

pub type BuildingName = Text
  where not it.is_blank() and it.char_count() <= 40, "Enter a name of up to 40 characters."

// The most noisy days that a home should have to hear from Monday to Sunday.
pub type Limit = Int where 1 <= it <= 7, "Choose from 1 to 7 days."

pub data Building {
  name: BuildingName = "Days for Noisy Work",
  weekly_limit: Limit = 3,
  quiet_days: List<Weekday> = [],
  time_zone: Text = "UTC",

  // If a new time zone's date is earlier than the old one's, today waits here until it catches up.
  earliest_today: Day = 0,
}

pub fn Building.today(self, now: Moment) -> Day {
  claim result >= @earliest_today

  zone = tzdata.load(@time_zone) else panic("a time zone is checked before it's saved")
  max(days.from_date(zone.to_local(now).date), @earliest_today)
}

pub fn Building.is_quiet(self, day: Day) -> Bool { @quiet_days.has(days.weekday(day)) }

// ## Homes

pub type HomeName = Text
  where not it.is_blank() and it.char_count() <= 12, "Enter a name of up to 12 characters."

pub type Floor = Int where -9 <= it <= 200, "Enter a floor from -9 to 200."

pub data Home {
  name: HomeName,
  floor: Floor,
  neighbors: List<Text>,     // the ids of the homes that share a wall or a floor with it
  own_limit: Limit? = none,  // for a home that needs more quiet than the rest
}

pub data HomeIndexes { name: store.Index<Text> }

pub HomeIndexes is store.Indexes<Text, Home> {
  fn add_keys(edit self, _id: Text, home: Home) { @name.add_unique(unicode.name_key(home.name)) }
}

pub data ResidentIndexes { home: store.Index<Text> }

pub ResidentIndexes is store.Indexes<Text, Text> {
  fn add_keys(edit self, _user_id: Text, home_id: Text) { @home.add(home_id) }
}

// ## Bookings

// One home's work on one day.
pub data Booking {
  kind: Kind,
  hours: Hours,
  note: Note,
  booker_id: Text,
  is_stopped: Bool = false,  // A manager canceled it once its day had begun, so it's still counted.

  // This is new each time that a job is booked, edited or moved, so a job that was picked can be
  // told from one that looks the same.
  revision: Text = "",
  moved_from: Day? = none,  // the day that it was last on
}

pub fn Booking.new(work: Work, booker_id: Str, revision: Str = "") -> Booking {
  Booking { kind: work.kind, hours: work.hours, note: work.note, booker_id, revision }
}

pub fn Booking.work(self) -> Work { Work { kind: @kind, hours: @hours, note: @note } }

pub type Reason = Text
  where not it.is_blank() and it.char_count() <= 200, "Say why, in up to 200 characters."

// What a home is told when a manager cancels one of its days, or moves that day's work.
pub data Notice {
  reason: Reason,
  resident_ids: List<Text> = [],  // who lived there then, and so may read the reason
  moved_to: Day? = none,
}
