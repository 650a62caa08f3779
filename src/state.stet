// What the server saves, and the rules that it follows. Rows are held in memory, and each change is
// synced to a log on disk before the reply is sent.
import unicode
import server/members
import server/private_rows { Private }
import server/saved_state
import server/store
import ../share/days { Day }
import ../share/work { Side }
import ./promises
import ./roles { Role }
import ./rows { Booking, Building, Home, HomeIndexes, HomeName, Notice, ResidentIndexes, UserName }
import ./rules

pub type State {
  pub building: Building = Building {},
  pub names: store.Table<Text, UserName> = store.Table(),                           // by user id
  pub homes: store.Table<Text, Home, store.InMemory, HomeIndexes> = store.Table(),  // by id

  // The id of the home that each person lives in, by user id.
  pub residents: store.Table<Text, Text, store.InMemory, ResidentIndexes> = store.Table(),

  // Where each newcomer says that they live, by user id.
  pub requests: store.Table<Text, HomeName> = store.Table(),

  // By home id and day. Counting noise needs only the keys, and each row is private to its home.
  pub bookings: store.Table<(Text, Day), Private<Booking>> = store.Table(),
  pub notices: store.Table<(Text, Day), Private<Notice>> = store.Table(),

  // How many times each home's bookings have changed, by home id. A job's own revision goes with
  // it, so only this can tell that a day was booked and then canceled.
  pub work_changes: store.Table<Text, Int> = store.Table(),
}

// The notices keep the name that they were first saved under.
pub State is store.Tables { notices as "cancellations" }

pub const database = saved_state.Database<State>.new()

// Users sign in with an email address that they've shown is theirs. Their session is in a cookie.
pub const store_options: saved_state.Options = saved_state.Options {
  members: members.Options {
    token_transport: :cookie,
    names: :confirmed_emails,
    // So that an admin who leaves can be removed by another. Any admin can then demote or disable
    // the rest.
    top_role: Role.admin.rank(),
  },
}

pub State is saved_state.Stored {
  keeps_members = true
  keeps_jobs = true
  staff_role = Role.manager.rank()  // The lowest rank for an export that takes `Staff`.

  // This runs after every change, whichever mutation, job or sign-up made it. If a rule is broken,
  // nothing is saved. Each rule's test is under the same heading in src/rules.stet. A proof may
  // start from a valid State, which is all that `invariants` lets the server have.
  //
  // It's all one function, since `stet review` only follows the rules that are written here.
  fn rules(before: State, after: State, edit tx: saved_state.Tx) {
    // A new table won't compile until it's listed here.
    State {
      building: _,
      names: _,
      homes: _,
      residents: _,
      requests: _,
      bookings: _,
      notices: _,
      work_changes: _,
    } = after

    is_manager = tx.role >= Role.manager.rank()

    // ## The weekly limit

    kept_limits = tx.keeps_rule(
      "no booking pushes a home past its weekly limit",
      rules.keeps_to_limits(before, after),
    )
    proved require kept_limits

    // The same again, in words that owe nothing to src/noise.stet.
    if not tx.skips_proof {
      proof if promises.is_valid(before) { promises.neighbors_are_everyone(before, after) }
      proved require if promises.is_valid(before) { promises.spares_every_home(before, after) }
    }

    // ## Days

    kept_open_days = tx.keeps_rule(
      "nobody books a past day or a quiet one",
      rules.books_only_open_days(before, after, tx.now),
    )
    proved require kept_open_days

    kept_past = tx.keeps_rule(
      "nobody changes a day that's over, and one that has begun stays counted",
      rules.leaves_the_past(before, after, tx.now),
    )
    proved require kept_past

    kept_stopped = tx.keeps_rule(
      "only a manager stops work, on its day, and it then stays as it is until it's booked again",
      rules.stops_only_todays_work(before, after, tx.now, is_manager),
    )
    proved require kept_stopped

    kept_today =
      tx.keeps_rule("today never moves back", rules.never_turns_back(before, after, tx.now))
    proved require kept_today

    kept_quiet_days =
      tx.keeps_rule("a quiet day is saved once", rules.names_quiet_days_once(before, after))
    proved require kept_quiet_days

    // So no home's count forgets noise that it may have heard.
    if not tx.skips_proof {
      proof promises.the_past_is_remembered(before, after, tx.now)
      proved require promises.remembers_noise(before, after, tx.now)
    }

    // ## Who changes what

    kept_own_bookings = tx.keeps_rule(
      "only its residents and the managers change a home's bookings",
      is_manager or rules.changes_only_own_bookings(before, after, tx.user_id),
    )
    proved require kept_own_bookings

    kept_count = tx.keeps_rule(
      "each change to a home's bookings is counted, and the count never goes back",
      rules.counts_work_changes(before, after),
    )
    proved require kept_count

    kept_building = tx.keeps_rule(
      "only a manager changes the building, or who lives where",
      is_manager or rules.leaves_building(before, after),
    )
    proved require kept_building

    kept_requests = tx.keeps_rule(
      "only its asker writes a request, and only they or a manager end it",
      rules.changes_only_own_request(before, after, tx.user_id, is_manager),
    )
    proved require kept_requests

    kept_names = tx.keeps_rule(
      "only a manager can set someone else's name",
      is_manager or rules.changes_only_own_name(before, after, tx.user_id),
    )
    proved require kept_names

    // ## Notices

    kept_true_notices = tx.keeps_rule(
      "a notice is only written by a manager, as they take that day's work away",
      rules.writes_only_true_notices(before, after, is_manager),
    )
    proved require kept_true_notices

    is_told = rules.gives_notice(before, after, tx.user_id)
    tx.guard_rule("a home is told when someone else cancels or moves its work", is_told)

    kept_notices = rules.keeps_notices(before, after, tx.now)
    tx.guard_rule("a notice stays as it was written for as long as it's needed", kept_notices)

    if not tx.skips_proof {
      proved require if promises.is_valid(before) { is_told }
      proved require if promises.is_valid(before) { kept_notices }
      proved require promises.records_who_lived_there(before, after)
    }

    // ## How rows agree

    // `invariants` would refuse a change that broke this. Here it's proved that none does.
    if not tx.skips_proof {
      proved require if promises.is_valid(before) { promises.is_valid(after) }
    }
  }

  fn invariants(before: State, after: State, edit checks: saved_state.Checks) {
    has_two_sides = rules.walls_have_two_sides(before, after)
    checks.guard_rule("a wall has a different home on each side", has_two_sides)
    checks.guard_rule("every resident and booking has a home", rules.homes_exist(before, after))
    checks.guard_rule(
      "a notice is its home's, and its day has no work",
      rules.notices_fit(before, after),
    )
    checks.guard_rule(
      "nobody who has a home is asking for one",
      rules.only_newcomers_ask(before, after),
    )

    // A start tests all the stored rows in the same way, so the server only ever has a valid State.
    // Its four parts come first, since the prover finds each more easily than the whole.
    spec is_checked = promises.is_valid(before) and checks.have_passed()
    proved require if is_checked { promises.has_whole_walls(after) }
    proved require if is_checked { promises.has_no_strays(after) }
    proved require if is_checked { promises.has_fitting_notices(after) }
    proved require if is_checked { promises.only_newcomers_ask(after) }
    proved require if is_checked { promises.is_valid(after) }
  }
}

pub fn State.home_name(self, home_id: Str) -> Text { @homes.get(home_id)?.name else "" }

// Returns the id of the home with this name, whatever its case or the spaces around it.
pub fn State.home_called(self, name: Str) -> Text? {
  (id, _) = try @homes.find(it => it.name, unicode.name_key(name))
  id
}

pub fn State.neighbors_of(self, home_id: Str) -> List<Text> {
  @homes.get(home_id)?.neighbors else []
}

pub fn State.adjoins(self, home_id: Str, other_id: Str) -> Bool {
  @neighbors_of(home_id).has(other_id)
}

pub fn State.side_of(self, other_id: Str, seen_from_id: Str) -> Side {
  if other_id == seen_from_id { return :own }
  rise = (@homes.get(other_id)?.floor else 0) - (@homes.get(seen_from_id)?.floor else 0)
  if rise > 0 { :above } else if rise < 0 { :below } else { :beside }
}

pub fn State.residents_of(self, home_id: Str) -> List<Text> {
  @residents.all_with_key(it => it.home, home_id).keys()
}

pub fn State.is_lived_in(self, home_id: Str) -> Bool {
  @residents.count_by(it => it.home, home_id) > 0
}

pub fn State.has_bookings(self, home_id: Str) -> Bool { @bookings.count_under(home_id) > 0 }

pub fn State.booked_days(self, home_id: Str, first: Day) -> List<Day> {
  @bookings.all().under(home_id).from((home_id, first)).map(row => row.key().1)
}

pub fn State.changes_to_work(self, home_id: Str) -> Int { @work_changes.get(home_id) else 0 }

pub fn State.count_work_change(edit self, home_id: Str) {
  @work_changes.put(home_id, @changes_to_work(home_id) + 1)
}
