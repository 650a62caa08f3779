// These tests break each rule in `State.rules` on purpose. The mutations never do, so nothing else
// would notice if a rule were weakened or removed.

const manager = Role.manager.rank()

// Three homes in a row, whose ids are their names. Ann lives in A, and Cy in C.
fn sample() -> State {
  var row = State {}
  row.homes.put("A", Home { name: "A", floor: 1, neighbors: ["B"] })
  row.homes.put("B", Home { name: "B", floor: 1, neighbors: ["A", "C"] })
  row.homes.put("C", Home { name: "C", floor: 1, neighbors: ["B"] })
  row.residents.put("ann", "A")
  row.residents.put("cy", "C")
  row
}

// Returns whether the rules let `user_id` make this edit.
fn is_allowed(user_id: Str, role: Int = 0, make_edit: fn(edit State)) -> Bool {
  before = sample()
  var after = copy before, tx = saved_state.fake_tx(user_id, Moment.epoch(), role)
  make_edit(edit after)
  saved_state.run_rules(before, after, edit tx)
  tx.broken_rule is none  // It's an Error, whose text() is the rule's message, or else its name.
}

test "only a manager can set someone else's name" {
  expect is_allowed("ann", current => current.names.put("ann", "Ann"))
  expect not is_allowed("bo", current => current.names.put("ann", "Ann"))
  expect is_allowed("bo", manager, current => current.names.put("ann", "Ann"))
}

test "only a manager changes the homes" {
  home = Home { name: "9Z", floor: 9, neighbors: [] }
  expect is_allowed("max", manager, current => current.homes.put("9Z", home))
  expect not is_allowed("ann", current => current.homes.put("9Z", home))
}

test "only a manager changes the house rules" {
  expect is_allowed("max", manager, current => { current.building.weekly_limit = 7 })
  expect not is_allowed("ann", current => { current.building.weekly_limit = 7 })
}

test "a wall has a different home on each side" {
  neighbors = each("B C", "A B", "B Z", "").words().list().map(id => Text(id))
  expect not is_allowed("max", manager, current => current.homes.put("A", Home {
    name: "A",
    floor: 1,
    neighbors,
  }))

  expect not is_allowed("max", manager, current => current.homes.remove("B"))
}

test "only a manager says who lives where, and only in a home that exists" {
  expect is_allowed("max", manager, current => current.residents.put("ann", "B"))
  expect not is_allowed("ann", current => current.residents.put("ann", "B"))
  expect not is_allowed("max", manager, current => current.residents.put("ann", "Z"))
  expect not is_allowed("max", manager, current => {
    current.homes.remove("A")
    current.homes.put("B", Home { name: "B", floor: 1, neighbors: ["C"] })
  })
}
