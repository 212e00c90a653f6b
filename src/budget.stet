// The time and the kits that each analyzer has left, and how much of both is kept for the silos.
//
// Each silo with milk is booked for a test, for as long as there's time. An open silo's test is
// kept for the end of the day, and a sealed one's is run as soon as it can be. A test takes kits
// as well as time, so an analyzer has only as many turns as it has both for.
//
// Each `allows_` method says whether an analyzer may start one kind of job. They rest on the
// `leaves_` methods, each of which guards one thing that the open silos need.
import ./dairy { Dairy }
import ./morning { AnalyzerId, Minute, Morning, Sample, SiloId }
import ./outlook { Outlook }
import ./station { Job, Station }
import ./turns { Turns }

// What an analyzer would spend kits on: a control for its batch, or one more sample and then that.
pub table Outlay     | samples: Int {
  control            | 0
  sample_and_control | 1
}

pub type Budget {
  pub readonly day: read Morning,
  pub readonly now: Minute,
  free_at: List<Int?>,  // When each analyzer could take another sample, if ever.
  batch_sizes: List<Int>,  // How many it would then have read since its last control.
  kits: List<Int?>,  // How many it would then have left, if it has a limit.
  pub readonly booked: Set<SiloId> = Set(),  // In order of their first milk.
  turns: Turns,  // It keeps one for each booked silo that is open.
  unbooked_turns: Int = 0,
}

// It never counts on more kits than there are.
pub spec fn Budget.is_within_kits(self, stations: [Station]) -> Bool {
  @free_at.size == stations.size and @kits.size == stations.size and every at, station in stations {
    if @day.analyzers.get(at)?.kits is some(kits) {
      @kits[at] is some(left) and left <= kits - station.kits_used
    }
  }
}

pub spec fn Budget.is_busy(self, id: AnalyzerId) -> Bool {
  @free_at.get(Int(id)) is some(some(minute)) and minute > @now
}

pub spec fn Budget.counts_due_runs(self, stations: [Station]) -> Bool {
  every at, station in stations {
    if station.due_run(AnalyzerId(at), @day, @now) is not none { @is_busy(AnalyzerId(at)) }
  }
}

// It accounts for the runs in progress, and for the repairs and controls that are due.
pub fn Budget.new(dairy: Dairy, outlook: Outlook, stations: [Station], now: Minute) -> Budget {
  from dairy
  claim identical(result.day, dairy.day) and result.is_within_kits(stations)
  claim result.counts_due_runs(stations)

  day = dairy.day
  var budget = Budget {
    day,
    now,
    free_at: List.filled(stations.size, none),
    batch_sizes: stations.map(station => station.batch.size),
    kits: List.filled_by(
      stations.size,
      at => day.analyzers[at].kits.map(kits => kits - stations[at].kits_used),
    ),
    turns: Turns.new(day, [], 0),
  }

  for at, station in stations {
    invariant budget.counts_due_runs(stations[..at])

    budget.account_for(AnalyzerId(at), station)
  }

  budget.book_silos(outlook)
  budget
}

// Works out when the analyzer is free.
fn Budget.account_for(edit self, id: AnalyzerId, station: Station) {
  if station.run is some(run) {
    @reserve(id, run.job, run.ends)
  } else if station.due_run(id, @day, @now) is some(run) {
    @spend(id, run.job, run.ends)
  } else if not station.is_faulty and (not station.batch.is_empty() or @turns_in_kits(id) != 0) {
    @free_at[Int(id)] = @now
  }
}

// Books the silos that have milk and no reading. If there are too few turns, they go to the silos
// that got their milk first.
fn Budget.book_silos(edit self, outlook: Outlook) {
  dairy = outlook.dairy
  var untested = List<((Minute, Int), SiloId)>()
  for id: SiloId, _ in @day.silos {
    if dairy.silo(id) is :released(_) | :rejected(_) { continue }
    rank = first_milk(dairy, id) else continue
    if outlook.finding(:silo(id)) is :unknown { untested.push((rank, id)) }
  }

  left = @all_turns_left()
  @booked = Set.of(untested.sorted_by(each => each.0).first_items(left.sum()).map(each => each.1))
  @turns = Turns.new(@day, left, @booked.count(id => dairy.silo(id) is :filling))
  @unbooked_turns = left.sum() - @booked.size
}

// When the silo got its first milk, and to break a tie, the place of its first load in the order of
// arrival. That's the first one that is bound for it, or for a spare, the one that brought the
// milk.
fn first_milk(dairy: Dairy, silo: SiloId) -> (Minute, Int)? {
  (minute, brought_by) = try dairy.contents(silo)
    .filter_map(id => if dairy.place(id) is :unloaded(at, _) { (at, Int(id)) } else { none })
    .min()
  (minute, dairy.day.silos[silo].loads.first().map(id => Int(id)) else brought_by)
}

// When each of the turns that are kept for the open silos has to start, latest first.
pub fn Budget.kept_turns(self) -> [Minute] { @turns.kept }

pub fn Budget.is_idle(self, id: AnalyzerId) -> Bool { @free_at[Int(id)] == @now }

pub fn Budget.has_idle_analyzer(self) -> Bool { @free_at.has(@now) }

pub fn Budget.is_booked(self, sample: Sample) -> Bool { sample is :silo(id) and @booked.has(id) }

pub fn Budget.is_fully_booked(self) -> Bool { @unbooked_turns == 0 }

// When the analyzer could have read a sample that is ready at `from`, and passed the control after
// it. It's none if there's no time for that, or too few kits.
pub fn Budget.confirmed_by(self, id: AnalyzerId, from: Minute) -> Int? {
  if @turns_in_kits(id) == 0 { return none }
  minute = max(try @free_at[Int(id)], from) + 2 * @day.analyzers[id].minutes
  if minute <= @day.closes { minute } else { none }
}

fn Budget.turns_in_time(self, id: AnalyzerId) -> Int {
  from = @free_at[Int(id)] else return 0
  turns.count(@day.analyzers[id], from, @batch_sizes[Int(id)], @day.closes)
}

// How many more samples the analyzer has the kits to read and confirm, if it has a limit.
fn Budget.turns_in_kits(self, id: AnalyzerId) -> Int? {
  turns.readings_in(@day.analyzers[id], try @kits[Int(id)], @batch_sizes[Int(id)])
}

fn Budget.turns_left(self, id: AnalyzerId) -> Int {
  in_time = @turns_in_time(id)
  min(in_time, @turns_in_kits(id) else in_time)
}

fn Budget.all_turns_left(self) -> List<Int> {
  List.filled_by(@free_at.size, at => @turns_left(AnalyzerId(at)))
}

// The analyzer would run out of kits before it ran out of time.
pub fn Budget.is_short_of_kits(self, id: AnalyzerId) -> Bool {
  @turns_in_kits(id) is some(left) and left < @turns_in_time(id)
}

// How many turns the analyzer would have the kits for after the outlay, if it has a limit.
fn Budget.turns_after(self, id: AnalyzerId, outlay: Outlay) -> Int? {
  controls = min(@batch_sizes[Int(id)] + outlay.samples, 1)
  turns.readings_in(@day.analyzers[id], (try @kits[Int(id)]) - outlay.samples - controls, 0)
}

// How many of the analyzer's turns can start at `from` or later.
fn Budget.turns_from(self, id: AnalyzerId, from: Int) -> Int {
  min(@turns_left(id), turns.count(@day.analyzers[id], from, 0, @day.closes))
}

// The first minute in which a silo could be sealed because the analyzer's next job took its kits.
// They aren't gone until that job starts, and by then that minute's silos have been sealed.
fn Budget.next_sealing(self, id: AnalyzerId) -> Int {
  (@free_at[Int(id)] else panic("it's in service")) + 1
}

// Whether so many silos, which stay open until that minute, would have the kits for their tests
// after the outlay. Another analyzer may have to take a silo on.
pub fn Budget.leaves_kits_for(
  self,
  id: AnalyzerId,
  outlay: Outlay,
  silos: Int,
  open_until: Int,
) -> Bool {
  var left = @turns_after(id, outlay) else return true
  if left >= min(silos, @turns_left(id)) { return true }
  for other: AnalyzerId, _ in @day.analyzers {
    if other == id { continue }
    late = @turns_from(other, open_until)
    left += match outlay {
      :control => late
      // A new reading doesn't count on the kit that another batch is waiting for.
      :sample_and_control => min(late, @turns_after(other, :control) else late)
    }

    if left >= silos { return true }
  }

  false
}

// Whether every open silo would have the kits for its test, if it were sealed as soon as it can be.
fn Budget.leaves_kits_for_open_silos(self, id: AnalyzerId, outlay: Outlay) -> Bool {
  @leaves_kits_for(id, outlay, silos: @turns.kept.size, open_until: @next_sealing(id))
}

// Whether the analyzer can use a turn without taking the time that is kept for a silo. One that is
// short of kits has time to spare, so there it's enough that it leaves those.
fn Budget.leaves_time_for_open_silos(self, id: AnalyzerId, outlay: Outlay) -> Bool {
  @turns.has_unkept(id) or (@is_short_of_kits(id) and @leaves_kits_for_open_silos(id, outlay))
}

// Whether the analyzer can read the sample and confirm it, without costing an open silo its test.
// The kits for a booked silo's sample are its own.
pub fn Budget.allows_sample(self, id: AnalyzerId, sample: Sample) -> Bool {
  @leaves_time_for_open_silos(id, :sample_and_control)
    and (@is_booked(sample) or @leaves_kits_for_open_silos(id, :sample_and_control))
}

// Whether the analyzer could start a batch and leave each open silo its test, if batches waited to
// share the controls after those tests. They would then be confirmed too late to unload there.
pub fn Budget.allows_last_resort(self, id: AnalyzerId) -> Bool {
  if @batch_sizes[Int(id)] > 0 { return false }
  if not @turns.has_unkept(id) and not @is_short_of_kits(id) { return false }
  var left = @turns_left(id) - 1
  for other: AnalyzerId, _ in @day.analyzers {
    if other != id { left += @turns_from(other, @next_sealing(id)) }
  }

  left >= @turns.kept.size
}

// Whether the analyzer can run a control before it's due, without costing an open silo its test.
pub fn Budget.allows_early_control(self, id: AnalyzerId) -> Bool {
  not @does_early_control_cost_turn(id) or @leaves_time_for_open_silos(id, :control)
}

fn Budget.does_early_control_cost_turn(self, id: AnalyzerId) -> Bool {
  analyzer = @day.analyzers[id]
  in_time = turns.count(analyzer, @now + analyzer.minutes, 0, @day.closes)
  min(in_time, @turns_after(id, :control) else in_time) < @turns_left(id)
}

pub fn Budget.spend_on_early_control(edit self, id: AnalyzerId) {
  costs_turn = @does_early_control_cost_turn(id)
  @spend(id, :control, @now + @day.analyzers[id].minutes)
  if costs_turn {
    @unbooked_turns -= 1
    @use_turn(id)
  }
}

// Gives the analyzer's next turn to the sample.
pub fn Budget.spend_on_sample(edit self, id: AnalyzerId, sample: Sample) {
  starts = @free_at[Int(id)] else panic("only an analyzer in service is chosen")
  @spend(id, :check(sample), starts + @day.analyzers[id].minutes)
  if not @is_booked(sample) { @unbooked_turns -= 1 }
  @use_turn(id)
}

// Accounts for the kit and the time of a job that hasn't started yet.
fn Budget.spend(edit self, id: AnalyzerId, job: Job, ends: Int) {
  if job is not :repair { @spend_kit(id) }
  @reserve(id, job, ends)
}

// Counts the analyzer as busy until the job ends, and then for a control if its batch is full.
fn Budget.reserve(edit self, id: AnalyzerId, job: Job, ends: Int) {
  analyzer = @day.analyzers[id]
  batch_size = if job is :check(_) { @batch_sizes[Int(id)] + 1 } else { 0 }
  is_full = batch_size >= analyzer.control_every
  @batch_sizes[Int(id)] = if is_full { 0 } else { batch_size }
  @free_at[Int(id)] = if is_full { ends + analyzer.minutes } else { ends }
  if is_full { @spend_kit(id) }
}

fn Budget.spend_kit(edit self, id: AnalyzerId) {
  if edit @kits[Int(id)] is some(kits) { kits -= 1 }
}

// Accounts for a job that the analyzer has just been given. If that took the kits for a kept turn,
// the next latest turn is kept in its place.
fn Budget.use_turn(edit self, id: AnalyzerId) {
  if @turns.has_unkept(id) {
    @turns.use(id)
  } else {
    @turns = Turns.new(@day, @all_turns_left(), @turns.kept.size)
  }
}
