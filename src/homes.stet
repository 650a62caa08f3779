// The building's homes, and which of them share a wall or a floor. Only managers call these.
import calls { Edit, Seen }
import unicode
import extra/text_order
import server/backend { Staff, Tx }
import ./notices
import ./promises
import ./rows { Floor, Home, HomeName, Limit }
import ./state { State }

pub data Details {
  name: HomeName,
  floor: Floor = 1,
  own_limit: Limit? = none,
  neighbors: List<Text> = [],
}

pub data ListedHome { key id: Text, details: Details }

pub type FloorCount = Int where 1 <= it <= 60, "Enter from 1 to 60 floors."
pub type HomesPerFloor = Int where 1 <= it <= 26, "Enter from 1 to 26 homes."

fn Details.new(home: Home) -> Details {
  Home { name, floor, own_limit, neighbors } = home
  Details { name, floor, own_limit, neighbors }
}

// Gives the homes in the order of their names, with 2A before 10A.
export query list(_: Staff, db: State) -> List<ListedHome> {
  var homes = db.homes.all().map(row => ListedHome { id: row.key(), details: Details(row.value()) })
  text_order.sort_by(edit homes, home => home.details.name)
  homes
}

// Starts an empty building as a plain block, in which 2B adjoins 2A, 2C, 1B and 3B.
export mutation lay_out(
  _: Staff,
  edit db: State,
  edit tx: Tx,
  floors: FloorCount,
  per_floor: HomesPerFloor,
) {
  if db.homes.size() > 0 { fail calls.invalid("This building already has homes.") }

  var ids = List<Text>()
  for floor in 1..=floors {
    invariant stays_valid(old db, db)

    for place in 0..per_floor {
      invariant stays_valid(old db, db)

      name = HomeName.of("{floor}{Char(u8(place) + 'A')}") else panic("that's short enough")
      var neighbors = List<Text>()
      if floor > 1 { neighbors.push(ids[ids.size - per_floor]) }
      if place > 0 { neighbors.push(ids[ids.size - 1]) }
      id = tx.new_id()
      home = checked(db, id, Details { name, floor, neighbors })
      put(edit db, id, home)
      ids.push(id)
    }
  }
}

// Returns the new home's id.
export mutation add(_: Staff, edit db: State, edit tx: Tx, details: Details) -> Text {
  id = tx.new_id()
  home = checked(db, id, details)
  put(edit db, id, home)
  id
}

export mutation change(_: Staff, edit db: State, id: Text, details: Edit<Details>) -> Details {
  home = checked(db, id, details.over(Details(find(db, id))))
  put(edit db, id, home)
  Details(home)
}

export mutation remove(_: Staff, edit db: State, seen: Seen<ListedHome>) {
  id = seen.value.id
  home = find(db, id)
  seen.check_unchanged(ListedHome { id, details: Details(home) })
  if db.is_lived_in(id) {
    fail calls.invalid("Someone lives in {home.name}. Move them out first.")
  }

  if db.has_bookings(id) {
    fail calls.invalid("{home.name} has had work booked, so it can't be removed.")
  }

  put(edit db, id, Home { ..home, neighbors: [] })
  db.homes.remove(id)
  db.work_changes.remove(id)
  notices.end_for_home(edit db, id)
}

pub fn find(db: State, id: Str) -> Home {
  db.homes.get(id) else fail calls.not_found("That home has been removed.")
}

fn checked(db: State, id: Str, details: Details) -> Home {
  claim if succeeds { can_adjoin(db, id, result.neighbors) }

  name =
    HomeName.of(unicode.trim(details.name)) else fail calls.invalid("Enter a name.", field: "name")
  if db.home_called(name) is some(other_id) and other_id != id {
    fail calls.invalid("There's already a home called {name}.", field: "name")
  }

  var neighbors = List<Text>()
  for neighbor in details.neighbors {
    invariant can_adjoin(db, id, neighbors)

    if neighbor == id { fail calls.invalid("A home can't adjoin itself.") }
    if not db.homes.has(neighbor) {
      fail calls.invalid("One of the adjoining homes has been removed.")
    }

    if not neighbors.has(neighbor) { neighbors.push(neighbor) }
  }

  Home { name, floor: details.floor, own_limit: details.own_limit, neighbors }
}

spec fn can_adjoin(db: State, id: Str, neighbors: [Text]) -> Bool {
  every neighbor in neighbors { neighbor != id and db.homes.row(neighbor) is not none }
}

spec fn stays_valid(before: State, after: State) -> Bool {
  identical(after, State { ..before, homes: after.homes })
    and if promises.is_valid(before) { promises.is_valid(after) }
}

spec fn has_same_homes(before: State, after: State) -> Bool {
  every id: Text {
    (after.homes.row(id) is none) == (before.homes.row(id) is none)
  }
}

// Saves a home, and the other side of each wall that it gains or loses.
fn put(edit db: State, id: Str, home: Home) {
  proved require can_adjoin(db, id, home.neighbors)
  claim stays_valid(old db, db)
  claim identical(db.homes.row(id), some(home))

  former = db.neighbors_of(id)
  lost = former.filter(it => not home.neighbors.has(it))
  gained = home.neighbors.filter(it => not former.has(it))
  for done, neighbor in lost {
    invariant has_same_homes(old db, db)
    invariant every a: Text {
      every b: Text {
        promises.lists(db, a, b)
          == (promises.lists(old db, a, b) and not (b == id and lost[..done].has(a)))
      }
    }

    _ = db.homes.update(neighbor, other => other.neighbors.retain(it => it != id))
  }

  for done, neighbor in gained {
    invariant has_same_homes(old db, db)
    invariant every a: Text {
      every b: Text {
        promises.lists(db, a, b)
          == ((promises.lists(old db, a, b) and not (b == id and lost.has(a)))
            or (b == id and gained[..done].has(a)))
      }
    }

    _ = db.homes.update(neighbor, other => other.neighbors.push(id))
  }

  db.homes.put(id, home)

  // This home's walls are now the ones that were given, from either side, and no other has changed.
  prove if promises.has_whole_walls(old db) {
    every a: Text {
      every b: Text {
        promises.lists(db, a, b)
          == if a == id {
            home.neighbors.has(b)
          } else if b == id {
            home.neighbors.has(a)
          } else {
            promises.lists(old db, a, b)
          }
      }
    }
  }

  prove if promises.has_whole_walls(old db) { promises.has_whole_walls(db) }
  prove if promises.has_no_strays(old db) { promises.has_no_strays(db) }
}
