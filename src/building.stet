// The settings that apply to the whole building.
import calls { Edit }
import tzdata
import server/backend { Staff, Tx }
import ../share/days { Weekday }
import ./rows { Building, BuildingName, Limit }
import ./state { State }

pub data Settings {
  name: BuildingName,
  weekly_limit: Limit,
  quiet_days: List<Weekday>,
  time_zone: Text,
}

fn Settings.new(building: Building) -> Settings {
  Building { name, weekly_limit, quiet_days, time_zone, .. } = building
  Settings { name, weekly_limit, quiet_days, time_zone }
}

export query settings(_: Staff, db: State) -> Settings { Settings(db.building) }

export query time_zones(_: Staff) -> List<Text> { tzdata.names() }

export mutation change_settings(
  _: Staff,
  edit db: State,
  edit tx: Tx,
  change: Edit<Settings>,
) -> Settings {
  Settings { name, weekly_limit, quiet_days, time_zone } = change.over(Settings(db.building))
  if not tzdata.names().has(time_zone) { fail calls.invalid("Choose a time zone from the list.") }

  today = db.building.today(tx.now)
  db.building = Building {
    ..db.building,
    name,
    weekly_limit,
    quiet_days: Set.of(quiet_days).keys(),
    time_zone,
  }

  if db.building.today(tx.now) < today { db.building.earliest_today = today }
  Settings(db.building)
}
