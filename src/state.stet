// What the server saves, and the rules that it follows. Rows are held in memory, and each change is
// synced to a log on disk before the reply is sent.
import server/members
import server/saved_state
import server/store
import ./roles { Role }
import ./rows { Building, Home, HomeIndexes, HomeName, ResidentIndexes, UserName }

pub type State {
  pub building: Building = Building {},
  // By user id. Show these to others, and not email addresses.
  pub names: store.Table<Text, UserName> = store.Table(),
  pub homes: store.Table<Text, Home, store.InMemory, HomeIndexes> = store.Table(),  // by id

  // The id of the home that each person lives in, by user id.
  pub residents: store.Table<Text, Text, store.InMemory, ResidentIndexes> = store.Table(),

  // Where each newcomer says that they live, by user id.
  pub requests: store.Table<Text, HomeName> = store.Table(),
}

pub State is store.Tables

pub const database = saved_state.Database<State>.new()

// Users sign in with an email address that they've shown is theirs. Their session is in a cookie.
pub const store_options: saved_state.Options = saved_state.Options {
  members: members.Options {
    token_transport: :cookie,
    names: :confirmed_emails,
    // So that an admin who leaves can be removed by another. Any admin can then demote or disable
    // the rest, so say that in your README.
    top_role: Role.admin.rank(),
  },
}

pub State is saved_state.Stored {
  keeps_members = true
  keeps_jobs = true
  staff_role = Role.manager.rank()  // The lowest rank for an export that takes `Staff`.

  // This runs after every change, whichever mutation, job or sign-up made it. If a rule is broken,
  // nothing is saved.
  fn rules(before: State, after: State, edit tx: saved_state.Tx) {
    // A new table won't compile until it's listed here. Give it a rule, or write `name: _`.
    State { building, names, homes, residents, requests: _ } = after
    is_manager = tx.role >= Role.manager.rank()

    only_own_name = names.all_changes(before.names, (member_id, _, _) => member_id == tx.user_id)
    tx.guard_rule("only a manager can set someone else's name", only_own_name or is_manager)

    same_building =
      building == before.building and homes.all_changes(before.homes, (_, _, _) => false)
    kept_building =
      tx.keeps_rule("only a manager changes the building", same_building or is_manager)
    proved require kept_building

    same_residents = residents.all_changes(before.residents, (_, _, _) => false)
    kept_residents =
      tx.keeps_rule("only a manager says who lives where", same_residents or is_manager)
    proved require kept_residents
  }

  fn invariants(before: State, after: State, edit checks: saved_state.Checks) {
    State { homes, residents, .. } = after
    is_mutual = homes.all_changes(before.homes, (id, _, _) => {
      others = before.neighbors_of(id) + after.neighbors_of(id)
      others.all(other => other != id and after.adjoins(id, other) == after.adjoins(other, id))
    })

    checks.guard_rule("a wall has a different home on each side", is_mutual)

    is_housed = residents.all_new_values(before.residents, id => id, id => homes.has(id))
      and homes.all_changes(before.homes, (id, _, _) => homes.has(id) or not after.is_lived_in(id))
    checks.guard_rule("a resident's home exists", is_housed)
  }
}

pub fn State.neighbors_of(self, home_id: Str) -> List<Text> {
  @homes.get(home_id)?.neighbors else []
}

pub fn State.adjoins(self, home_id: Str, other_id: Str) -> Bool {
  @neighbors_of(home_id).has(other_id)
}

pub fn State.is_lived_in(self, home_id: Str) -> Bool {
  @residents.count_by(it => it.home, home_id) > 0
}
