// A plain model of the building, written from SPEC.md and NOTES.md with none of the app's code, and
// a test that takes the same steps in the model and on the server.
import calls { Seen }
import server/scenarios { TestClient, kill, move_clock, start }
import ../share/days { Day, Weekday, march }
import ../share/work { Work }
import ./bookings { BookedDay, Pick }
import ./calendar
import ./cancellations
import ./helpers {
  Resident, change_home, change_rules, overrule, picks_in_march, resident, signed_in,
}
import ./homes
import ./main { play }
import ./moves
import ./overview
import ./planning
import ./rows { Limit }

// ## The model

// A home's position in `names`, and a date in March 2027, which begins on a Monday.
pub type Place = Int where 0 <= it < 4
pub type Date = Int where 1 <= it <= 14
pub data Job { place: Place, date: Int }

pub const names: [Str] = ["1A", "1B", "2A", "2B"]

// It starts as a block of two by two.
pub data Model {
  today: Int = 1,
  walls: List<(Int, Int)> = [(0, 1), (0, 2), (1, 3), (2, 3)],  // with the lower place first
  limit: Int = 3,
  own_limits: [Int?; 4] = [none, none, none, none],
  quiet_date: Int? = none,  // Its weekday is quiet in every week.
  jobs: List<Job> = [],
  stopped: List<Job> = [],
  notices: List<Job> = [],
  moved_from: Map<Job, Int> = Map(),  // the date that a job was last on
  moved_to: Map<Job, Int> = Map(),    // the date that a notice names
}

fn week_of(date: Int) -> Int { (date - 1) / 7 }

fn Model.adjoins(self, a: Int, b: Int) -> Bool { @walls.has((min(a, b), max(a, b))) }

fn Model.limit_of(self, home: Int) -> Int { min(@limit, @own_limits[home] else 7) }

fn Model.heard(self, home: Int) -> List<Job> {
  (@jobs + @stopped).filter(job => @adjoins(home, job.place))
}

pub fn Model.noisy_days(self, home: Int, week: Int) -> Int {
  Set.of(@heard(home).map(job => job.date).filter(date => week_of(date) == week)).size
}

// Each of these returns whether the change is allowed, and makes it if so.
pub fn Model.book(edit self, place: Place, dates: [Int]) -> Bool {
  var after = copy self
  for date in Set.of(dates) {
    job = Job { place, date }
    is_quiet = @quiet_date is some(quiet) and (date - quiet) % 7 == 0
    if date < @today or is_quiet or @jobs.has(job) { return false }
    after.jobs.push(job)
    after.stopped.retain(it => it != job)
    after.notices.retain(it => it != job)
    _ = (after.moved_from.swap_remove(job), after.moved_to.swap_remove(job))
  }

  for home in 0..4 {
    for week in 0..2 {
      noisy = after.noisy_days(home, week)
      if noisy > @limit_of(home) and noisy > @noisy_days(home, week) { return false }
    }
  }

  self = after
  true
}

pub fn Model.cancel(edit self, job: Job) -> Bool {
  if not @jobs.has(job) or job.date <= @today { return false }
  @jobs.retain(it => it != job)
  true
}

// Today's job stays, since its day has begun.
fn Model.cancel_all(edit self, place: Place) -> Bool {
  count = @jobs.size
  today = @today
  @jobs.retain(it => it.place != place or it.date <= today)
  @jobs.size < count
}

pub fn Model.overrule(edit self, job: Job) -> Bool {
  if not @jobs.has(job) or job.date < @today { return false }
  @jobs.retain(it => it != job)
  if job.date == @today { @stopped.push(job) }
  @notices.push(job)
  true
}

// Cancels the old dates and books the new ones, or else does neither.
pub fn Model.move(edit self, place: Place, from: [Int], to: [Int], is_told: Bool = false) -> Bool {
  (old_dates, new_dates) = (Set.of(from).keys().sorted(), Set.of(to).keys().sorted())
  if old_dates.size != new_dates.size or old_dates == new_dates { return false }
  var after = copy self
  for date in old_dates {
    if not after.cancel(Job { place, date }) { return false }
  }

  if not after.book(place, new_dates) { return false }
  for i, date in old_dates {
    job = Job { place, date }
    last = if new_dates[i] == date { @moved_from.get(job) } else { some(date) }
    if last is some(known) { after.moved_from[Job { place, date: new_dates[i] }] = known }
    if is_told and not new_dates.has(date) {
      after.notices.push(job)
      after.moved_to[job] = new_dates[i]
    }
  }

  self = after
  true
}

pub fn Model.toggle_wall(edit self, a: Int, b: Int) -> Bool {
  if a == b { return false }
  wall = (min(a, b), max(a, b))
  if @walls.has(wall) { @walls.retain(it => it != wall) } else { @walls.push(wall) }
  true
}

fn Model.can_book(self, place: Place, dates: [Int]) -> Bool {
  var trial = copy self
  trial.book(place, dates)
}

fn Model.suggestions(self, place: Place) -> List<Int> {
  var ranked = List<(Int, Int)>()
  for date in 1..=14 {
    sharing = [0, 1, 2, 3].count(
      home => @adjoins(home, place) and @heard(home).any(job => job.date == date)
    )
    if @notices.has(Job { place, date }) { continue }
    if sharing > 0 and @can_book(place, [date]) { ranked.push((-sharing, date)) }
  }

  ranked.sorted()[..min(4, ranked.size)].map(it => it.1)
}

// The model has only two weeks, so this may give fewer than `count`.
fn Model.earliest(self, place: Place, first: Int, count: Int, has_weekends: Bool) -> List<Int> {
  var taken = List<Int>()
  for date in first..=14 {
    if @notices.has(Job { place, date }) or (not has_weekends and date is 6 | 7 | 13 | 14) {
      continue
    }

    if taken.size < count and @can_book(place, taken + [date]) { taken.push(date) }
  }

  taken
}

// ## The server

pub data Block { manager: TestClient, ids: List<Text> }

pub fn small_block() -> Block {
  manager = signed_in("admin")
  manager.send(Server.homes.lay_out(2, 2))
  ids = manager.send(Server.homes.list()).map(home => home.id)
  Block { manager, ids }
}

pub fn Block.seen(self, job: Job) -> Seen<BookedDay> {
  Seen.of(BookedDay { home_id: @ids[job.place], day: march(job.date), work: Work {} })
}

// Picks these dates as they are now. One that isn't offered gets a made-up pick.
pub fn Block.picks(self, place: Place, dates: [Int]) -> List<Pick> {
  picks_in_march(Resident { client: @manager, home: @ids[place] }, dates)
}

// A 500 would mean that only `State.rules` had stopped the call, so it's not a refusal.
pub fn is_accepted(call: fn() fails calls.CallError) -> Bool {
  call() catch refusal {
    expect refusal.kind is :invalid | :not_found
    return false
  }

  true
}

// Compares what a home is shown with the model.
pub fn Block.check_home(self, model: Model, place: Place) {
  (id, this_week) = (@ids[place], week_of(model.today))
  shown = @manager.send(Server.calendar.of_home(id, -this_week))
  expect shown.limit == model.limit_of(place)
  expect shown.weeks[..2].map(week => week.noisy_days)
    == [0, 1].map(week => model.noisy_days(place, week))
  expect shown.jobs.map(job => (job.day, job.home)).sorted()
    == (model.jobs + model.stopped)
      .filter(job => job.place == place or model.adjoins(place, job.place))
      .map(job => (march(job.date), Text(names[job.place])))
      .sorted()

  expect shown.jobs.all(
    job => job.is_stopped
      == model.stopped.any(it => (march(it.date), Text(names[it.place])) == (job.day, job.home))
  )

  for job in shown.jobs {
    source = names.find(job.home) else panic("no such home")
    expect job.moved_from
      == model.moved_from.get(Job { place: Place(source), date: job.day - march(1) + 1 }).map(march)
  }

  expect @manager.send(Server.bookings.upcoming(id)).map(own => own.booked.day)
    == model.jobs
      .filter(it => it.place == place and it.date >= model.today)
      .map(it => march(it.date))
      .sorted()

  expect @manager.send(Server.cancellations.notices(id)).map(it => (it.day, it.moved_to))
    == model.notices
      .filter(it => it.place == place and it.date >= model.today)
      .sorted_by(it => it.date)
      .map(it => (march(it.date), model.moved_to.get(it).map(march)))
}

fn Block.check_overview(self, model: Model) {
  expect @manager.send(Server.overview.upcoming()).map(it => (it.booked.day, it.home)).sorted()
    == model.jobs
      .filter(it => it.date >= model.today)
      .map(it => (march(it.date), Text(names[it.place])))
      .sorted()
  expect @manager.send(Server.overview.week(0)).loads.map(it => (it.home, it.noisy_days)).sorted()
    == [0, 1, 2, 3].map(home => (Text(names[home]), model.noisy_days(home, week_of(model.today))))

  var over = List<(Text, Day, Int)>()
  for week in week_of(model.today)..2 {
    for home in 0..4 {
      noisy = model.noisy_days(home, week)
      if noisy > model.limit_of(home) { over.push((names[home], march(1 + 7 * week), noisy)) }
    }
  }

  expect @manager.send(Server.overview.overloads()).map(it => (it.home, it.monday, it.noisy_days))
    == over
}

// ## Side by side

// A cancellation names a job by its position, since a random home and date are seldom booked.
type Change =
  | cancel(u8)
  | cancel_all(Place)
  | overrule(u8)
  | book_today(Place, is_stopped: Bool)
  | toggle_wall(Place, Place)
  | set_limit(Limit)
  | set_own_limit(Place, Limit?)
  | set_quiet(Date?)
  | pass_days(Place)
  | restart

// This names a job by its position too, and takes up to three of that home's from there on.
data Move { job: u8, to: [Date; 3], more: u8, is_by_manager: Bool, has_weekends: Bool }

// Each round tries a booking and a move, and then changes something else.
data Round { place: Place, first: Date, second: Date, move: Move, change: Change }

fn Block.try_booking(self, edit model: Model, booker: TestClient, place: Place, dates: [Int]) {
  chosen = dates.map(march)
  plan = booker.send(Server.planning.for_home(@ids[place]))
  expect plan.suggestions([], days.through(march(1), march(14)))
    == model.suggestions(place).map(march)

  is_allowed = model.book(place, dates)
  expect chosen.all(day => plan.verdict(chosen, day) is :open(_)) == is_allowed
  expect is_accepted(() => booker.send(Server.bookings.book(@ids[place], chosen, Work {})))
    == is_allowed
}

fn Block.try_move(self, edit model: Model, residents: [TestClient], move: Move) {
  first = model.jobs.get(move.job % max(model.jobs.size, 1)) else Job { place: 0, date: 14 }
  place = first.place
  later = model.jobs.filter(it => it.place == place and it.date > first.date).map(it => it.date)
  from = [first.date] + later[..min(later.size, move.more % 3)]
  to = move.to[..from.size].map(date => Int(date))
  mover = if move.is_by_manager { @manager } else { residents[place] }

  var without = copy model
  for date in from { _ = without.cancel(Job { place, date }) }
  plan = mover.send(Server.planning.for_home(@ids[place], from.map(march)))
  chosen = to.map(march)
  expect chosen.all(day => plan.verdict(chosen, day) is :open(_)) == without.can_book(place, to)
  expect plan.suggestions([], days.through(march(1), march(14)))
    == without.suggestions(place).map(march)
  earliest = plan.earliest(chosen[0], from.size, move.has_weekends)
  expect earliest.filter(day => day <= march(14))
    == without.earliest(place, to[0], from.size, move.has_weekends).map(march)

  moving = Server.moves.move(@ids[place], @picks(place, from), chosen, "No")
  expect is_accepted(() => mover.send(moving))
    == model.move(place, from, to, is_told: move.is_by_manager)
}

fn Block.try_overruling(self, edit model: Model, job: Job) {
  overruling = Server.cancellations.overrule(@seen(job), "No")
  expect is_accepted(() => @manager.send(overruling)) == model.overrule(job)
}

fn Block.try_change(self, edit model: Model, residents: [TestClient], change: Change) {
  match change {
    :cancel(n) => {
      job = model.jobs.get(n % max(model.jobs.size, 1)) else Job { place: 0, date: 14 }
      canceling = Server.bookings.cancel(@seen(job))
      expect is_accepted(() => residents[job.place].send(canceling)) == model.cancel(job)
    }
    :cancel_all(place) => {
      question = residents[place].send(Server.bookings.cancel_all_question(@ids[place]))
      own = model.jobs.filter(it => it.place == place).map(it => it.date).sorted()
      expect question.later.days == own.filter(date => date > model.today).map(march)
      expect question.leaves_today == own.has(model.today)
      canceling = Server.bookings.cancel_all(Seen.of(question.later))
      expect is_accepted(() => residents[place].send(canceling)) == model.cancel_all(place)
    }
    :overrule(n) => {
      job = model.jobs.get(n % max(model.jobs.size, 1)) else Job { place: 0, date: 14 }
      @try_overruling(edit model, job)
    }
    :book_today(place, is_stopped) => {
      job = Job { place, date: model.today }
      @try_booking(edit model, residents[place], place, [job.date])
      if is_stopped { @try_overruling(edit model, job) }
    }
    :toggle_wall(a, b) => {
      is_saved = is_accepted(() => change_home(@manager, names[a], home => {
        if home.neighbors.has(@ids[b]) {
          home.neighbors.retain(it => it != @ids[b])
        } else {
          home.neighbors.push(@ids[b])
        }
      }))

      expect is_saved == model.toggle_wall(a, b)
    }
    :set_limit(limit) => {
      change_rules(@manager, rules => { rules.weekly_limit = limit })
      model.limit = limit
    }
    :set_own_limit(place, limit) => {
      change_home(@manager, names[place], home => { home.own_limit = limit })
      model.own_limits[place] = limit
    }
    :set_quiet(date) => {
      change_rules(@manager, rules => {
        rules.quiet_days = if date is some(quiet) { [Weekday.all[(quiet - 1) % 7]] } else { [] }
      })

      model.quiet_date = date
    }
    :pass_days(more) => {
      count = min(1 + more, 14 - model.today)
      move_clock(24h * count)
      model.today += count
    }
    :restart => {
      kill()
      start([])
    }
  }
}

test "the server agrees with the model as days, walls and limits change" (rounds: [Round; 10])
    with scenarios {
  set_time_limit(5m)
  play(() => {
    block = small_block()
    residents = names.map(name => resident(block.manager, "in-{name.lower_ascii()}", name).client)
    var model = Model {}
    for round in rounds {
      Round { place, first, second, move, change } = round
      block.try_booking(edit model, residents[place], place, [first, second])
      block.try_move(edit model, residents, move)
      block.try_change(edit model, residents, change)
      for home in 0..4 { block.check_home(model, home) }
      block.check_overview(model)
    }
  })
}
