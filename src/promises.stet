// What NOTES.md promises, said of the saved rows alone. Only proofs use this file. Its definitions
// call none of the code that they judge, so they can't share its slips.
import ../share/days { Day }
import ./state { State }

// ## A valid State

pub spec fn is_valid(db: State) -> Bool {
  has_whole_walls(db) and has_no_strays(db) and has_fitting_notices(db) and only_newcomers_ask(db)
}

pub proof fn new_state_is_valid() { claim is_valid(State {}) }

pub spec fn lists(db: State, home_id: Str, other_id: Str) -> Bool {
  db.homes.row(home_id) is some(home) and home.neighbors.has(other_id)
}

// If one home adjoins another, the other adjoins it. No home adjoins itself.
pub spec fn has_whole_walls(db: State) -> Bool {
  every a: Text {
    every b: Text {
      if lists(db, a, b) { a != b and lists(db, b, a) }
    }
  }
}

// Every resident and every booking belongs to a home that exists.
pub spec fn has_no_strays(db: State) -> Bool {
  (every user_id: Text {
    if db.residents.row(user_id) is some(home_id) { db.homes.row(home_id) is not none }
  })
    and every key: (Text, Day) {
      if db.bookings.row(key) is some(row) {
        row.owner == key.0 and db.homes.row(key.0) is not none
      }
    }
}

// A notice is for a day that isn't booked, and is kept where its home can read it.
pub spec fn has_fitting_notices(db: State) -> Bool {
  every key: (Text, Day) {
    if db.cancellations.row(key) is some(row) {
      row.owner == key.0 and db.homes.row(key.0) is not none and db.bookings.row(key) is none
    }
  }
}

spec fn only_newcomers_ask(db: State) -> Bool {
  every user_id: Text {
    db.requests.row(user_id) is none or db.residents.row(user_id) is none
  }
}
