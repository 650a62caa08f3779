// The building's homes, as managers record them.
import server/backend { Staff }
import ./state { State }

pub data ListedHome { key id: Text, name: Text }

export query list(_: Staff, db: State) -> List<ListedHome> {
  db.homes.all().map(row => ListedHome { id: row.key(), name: row.value().name })
}
