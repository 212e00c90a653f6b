// Chooses what each idle analyzer does next, and when a silo has waited long enough. A poor choice
// can delay milk, but can't release any.
//
// The plan is made afresh each time, from the logbook. So a void reading needs no special care:
// its sample looks untested again.
//
// Each silo with milk is booked for a test, for as long as there's time. An open silo's test is
// kept for the end of the day, and a sealed one's is run as soon as it can be. A test takes kits
// as well as time, so an analyzer has only as many turns as it has both for.
import ./dairy { Dairy, SiloState }
import ./evidence
import ./morning { Analyzer, AnalyzerId, FarmId, LoadId, Minute, Minutes, Sample, SiloId }
import ./outlook { Outlook }
import ./station { Job, Run, Station, are_within_kits, can_all_start, has_kits_for }
import ./turns { Turns }
import ./verdict

type Planner {
  dairy: read Dairy,
  stations: [Station],
  now: Minute,
  free_at: List<Int?>,     // When each analyzer could take another sample, if ever.
  batch_sizes: List<Int>,  // How many samples it would then have read since its last control.
  kits: List<Int?>,        // How many it would then have left, if it has a limit.
  outlook: Outlook,
  queued: Set<Sample> = Set(),  // These are left for an analyzer that is busy now.
  started: List<Run> = [],
  in_yard: Set<FarmId> = Set(),   // These have milk in a waiting load.
  to_trace: Set<LoadId> = Set(),  // Their other farms wait until all else has been requested.
  booked: Set<SiloId> = Set(),    // In order of their first milk.
  turns: Turns,                   // It keeps one for each booked silo that is still open.
  unbooked_turns: Int = 0,
}
  claim @free_at.size == @stations.size and @kits.size == @stations.size
  claim are_within_kits(@dairy.day.analyzers, @stations)
  claim can_all_start(@started, @dairy.day.analyzers, @stations)
  claim every run in @started {
    @free_at.get(Int(run.analyzer)) is some(some(minute)) and minute > @now
  }

  // It never counts on more kits than there are.
  claim every at, station in @stations {
    if @dairy.day.analyzers[at].kits is some(kits) {
      @kits[at] is some(left) and left <= kits - station.kits_used
    }
  }

fn Planner.new(dairy: Dairy, stations: [Station], now: Minute) -> Planner {
  proved require are_within_kits(dairy.day.analyzers, stations)

  var planner = Planner {
    dairy,
    stations,
    now,
    free_at: List.filled(stations.size, none),
    batch_sizes: stations.map(station => station.batch.size),
    kits: List.filled_by(
      stations.size,
      at => dairy.day.analyzers[at].kits.map(kits => kits - stations[at].kits_used),
    ),
    outlook: Outlook.new(dairy, stations),
    turns: Turns.new(dairy.day, [], 0),
  }

  for at, station in stations { planner.prepare(AnalyzerId(at), station) }
  planner.book_silos()
  planner
}

// Returns the runs to start now.
pub fn plan(dairy: Dairy, stations: [Station], now: Minute) -> List<Run> {
  proved require are_within_kits(dairy.day.analyzers, stations)
  claim can_all_start(result, dairy.day.analyzers, stations)

  var planner = Planner.new(dairy, stations, now)
  planner.in_yard = farms_in_yard(dairy)

  // Silos come first, since one test releases the most milk. Then come the tankers, in order of
  // arrival, and last the checks that only trace a failure.
  for at, state in dairy.silos {
    if state is :sealed { planner.request_for_silo(SiloId(at)) }
  }

  for at, place in dairy.places {
    if place is :waiting { planner.request_for_load(LoadId(at)) }
  }

  for at, place in dairy.places {
    if place is :unloaded(_, _) | :rejected(_) { planner.request_for_farms(LoadId(at)) }
  }

  if not planner.to_trace.is_empty() { planner.request_controls_for_clean_milk() }
  for id in planner.to_trace.keys() { planner.request_for_farms(id, is_tracing: true) }

  // An analyzer with nothing more to read runs its control at once, since milk is waiting for it.
  for at, station in stations {
    if planner.free_at[at] == now and not station.batch.is_empty() {
      planner.request_control(AnalyzerId(at))
    }
  }

  planner.started
}

fn farms_in_yard(dairy: Dairy) -> Set<FarmId> {
  var farms = Set<FarmId>()
  for id: LoadId, load in dairy.day.loads {
    if dairy.place(id) is :waiting { farms.extend(load.pickups.map(pickup => pickup.farm)) }
  }

  farms
}

// The open silos that have milk, and can't get any more by `seal_by` or in time for their own test,
// and the spares with milk that the dairy has just turned away from.
pub fn silos_to_seal(dairy: Dairy, stations: [Station], now: Minute) -> Set<SiloId> {
  proved require are_within_kits(dairy.day.analyzers, stations)

  planner = Planner.new(dairy, stations, now)
  var silos = Set.of(overtaken_spares(dairy, now))

  // A silo may wait until the latest turn that no earlier silo needs. It takes the earliest one
  // that will do, to leave the later silos as long as it can.
  var starts = copy planner.turns.kept
  for id in planner.booked {
    if dairy.silo(id) is not :filling or silos.has(id) { continue }
    waiting = planner.turns.kept.size - starts.size + 1
    if planner.waits_until(id, deadline: starts[0], silos: waiting) is some(minute) {
      starts.remove(starts.partition_point(start => start >= minute) - 1)
    } else {
      silos.add(id)
    }
  }

  // A silo that can't be tested in time anyway stays open, so that tankers can empty.
  for id: SiloId, _ in dairy.day.silos {
    if dairy.silo(id) is not :filling or planner.booked.has(id) { continue }
    if dairy.contents(id).is_empty() { continue }
    if planner.waits_until(id, deadline: dairy.day.closes, silos: 0) is none { silos.add(id) }
  }

  silos
}

// The open spares with milk that are listed before one that has taken a load in this minute.
fn overtaken_spares(dairy: Dairy, now: Minute) -> List<SiloId> {
  spares = dairy.day.listed.filter(
    id => dairy.day.silos[id].is_spare()
      and dairy.silo(id) is :filling
      and not dairy.contents(id).is_empty()
  )
  last = spares.find_last_where(
    id => dairy.contents(id).any(load => dairy.place(load) == :unloaded(now, id))
  )
  spares[..last else 0]
}

// The minute by which one of the open silos has to be sealed, or lose its test.
pub fn last_call(dairy: Dairy, stations: [Station], now: Minute) -> Minute? {
  proved require are_within_kits(dairy.day.analyzers, stations)

  Planner.new(dairy, stations, now).turns.kept.last()
}

// Works out when the analyzer is free, and starts any repair or control that is due.
fn Planner.prepare(edit self, id: AnalyzerId, station: Station) {
  proved require @stations.get(Int(id)) == station
  proved require every run in @started { Int(run.analyzer) < Int(id) }
  claim every run in @started { Int(run.analyzer) <= Int(id) }

  analyzer = @dairy.day.analyzers[id]
  if station.run is some(run) {
    @reserve(id, run.job, run.ends)
  } else if station.is_faulty {
    if analyzer.repair_minutes is some(minutes) and @now + minutes <= @dairy.day.closes {
      @start(id, :repair, minutes)
    }
  } else if station.batch.size >= analyzer.control_every {
    @start(id, :control, analyzer.minutes)
  } else if not station.batch.is_empty() or @turns_in_kits(id) != 0 {
    @free_at[Int(id)] = @now
  }
}

fn Planner.turns_in_time(self, id: AnalyzerId) -> Int {
  from = @free_at[Int(id)] else return 0
  turns.count(@dairy.day.analyzers[id], from, @batch_sizes[Int(id)], @dairy.day.closes)
}

// How many more samples the analyzer has the kits to read and confirm, if it has a limit.
fn Planner.turns_in_kits(self, id: AnalyzerId) -> Int? {
  turns.readings_in(@dairy.day.analyzers[id], try @kits[Int(id)], @batch_sizes[Int(id)])
}

fn Planner.turns_left(self, id: AnalyzerId) -> Int {
  in_time = @turns_in_time(id)
  min(in_time, @turns_in_kits(id) else in_time)
}

// The analyzer would run out of kits before it ran out of time.
fn Planner.is_short_of_kits(self, id: AnalyzerId) -> Bool {
  @turns_in_kits(id) is some(left) and left < @turns_in_time(id)
}

// How many turns the analyzer would have the kits for, once it had read `readings` more samples and
// confirmed its batch.
fn Planner.turns_after_control(self, id: AnalyzerId, readings: Int) -> Int? {
  controls = min(@batch_sizes[Int(id)] + readings, 1)
  turns.readings_in(@dairy.day.analyzers[id], (try @kits[Int(id)]) - readings - controls, 0)
}

// How many of the analyzer's turns can start at `from` or later.
fn Planner.turns_from(self, id: AnalyzerId, from: Int) -> Int {
  min(@turns_left(id), turns.count(@dairy.day.analyzers[id], from, 0, @dairy.day.closes))
}

// Whether the kits for those readings and that control can go, and so many silos still be tested if
// they stay open until `minute`. Another analyzer may have to take a silo on.
fn Planner.can_afford(self, id: AnalyzerId, readings: Int, minute: Int, silos: Int) -> Bool {
  var left = @turns_after_control(id, readings) else return true
  if left >= min(silos, @turns_left(id)) { return true }
  for other: AnalyzerId, _ in @dairy.day.analyzers {
    if other == id { continue }
    late = @turns_from(other, minute)

    // A new reading doesn't count on the kit that another batch is waiting for.
    left += if readings == 0 { late } else { min(late, @turns_after_control(other, 0) else late) }
    if left >= silos { return true }
  }

  false
}

// The first minute in which a silo could be sealed because the analyzer's next job took its kits.
// They aren't gone until that job starts, and by then that minute's silos have been sealed.
fn Planner.next_sealing(self, id: AnalyzerId) -> Int {
  (@free_at[Int(id)] else panic("it's in service")) + 1
}

// Whether those kits can go without costing an open silo its test.
fn Planner.can_spare_kits(self, id: AnalyzerId, readings: Int) -> Bool {
  @can_afford(id, readings, @next_sealing(id), @turns.kept.size)
}

// Whether the analyzer can use a turn without taking the time that is kept for a silo. One that is
// short of kits has time to spare, so there it's enough that it can spare those.
fn Planner.can_spare(self, id: AnalyzerId, readings: Int) -> Bool {
  @turns.can_spare(id) or (@is_short_of_kits(id) and @can_spare_kits(id, readings))
}

// Whether the analyzer could start a batch and leave each open silo its test, if batches waited to
// share the controls after those tests.
fn Planner.can_share_controls(self, id: AnalyzerId) -> Bool {
  if @batch_sizes[Int(id)] > 0 { return false }
  if not @turns.can_spare(id) and not @is_short_of_kits(id) { return false }
  var left = @turns_left(id) - 1
  for other: AnalyzerId, _ in @dairy.day.analyzers {
    if other != id { left += @turns_from(other, @next_sealing(id)) }
  }

  left >= @turns.kept.size
}

// Accounts for a job that the analyzer has just been given. If that took the kits for a kept turn,
// the next latest turn is kept in its place.
fn Planner.use_turn(edit self, id: AnalyzerId) {
  if @turns.can_spare(id) {
    @turns.use(id)
  } else {
    left = List.filled_by(@stations.size, at => @turns_left(AnalyzerId(at)))
    @turns = Turns.new(@dairy.day, left, @turns.kept.size)
  }
}

// When the silo got its first milk, and to break a tie, the place of its first load in the order of
// arrival. That's the first one that is bound for it, or for a spare, the one that brought the
// milk.
fn first_milk(dairy: Dairy, silo: SiloId) -> (Minute, Int)? {
  (minute, brought_by) = try dairy.contents(silo)
    .filter_map(id => if dairy.place(id) is :unloaded(at, _) { (at, Int(id)) } else { none })
    .min()
  (minute, dairy.day.silos[silo].loads.first().map(id => Int(id)) else brought_by)
}

// Books the silos that have milk and no reading. If there are too few turns, they go to the silos
// that got their milk first.
fn Planner.book_silos(edit self) {
  var untested = List<((Minute, Int), SiloId)>()
  for id: SiloId, _ in @dairy.day.silos {
    if @dairy.silo(id) is :released(_) | :rejected(_) { continue }
    rank = first_milk(@dairy, id) else continue
    if @outlook.finding(:silo(id)) is :unknown { untested.push((rank, id)) }
  }

  left = List.filled_by(@stations.size, at => @turns_left(AnalyzerId(at)))
  @booked = Set.of(untested.sorted_by(each => each.0).first_items(left.sum()).map(each => each.1))
  @turns = Turns.new(@dairy.day, left, @booked.count(id => @dairy.silo(id) is :filling))
  @unbooked_turns = left.sum() - @booked.size
}

// Counts the analyzer as busy until the job ends, and then for a control if its batch is full.
fn Planner.reserve(edit self, id: AnalyzerId, job: Job, ends: Int) {
  proved require ends > @now or every run in @started { run.analyzer != id }

  analyzer = @dairy.day.analyzers[id]
  batch_size = if job is :check(_) { @batch_sizes[Int(id)] + 1 } else { 0 }
  is_full = batch_size >= analyzer.control_every
  @batch_sizes[Int(id)] = if is_full { 0 } else { batch_size }
  @free_at[Int(id)] = if is_full { ends + analyzer.minutes } else { ends }
  if is_full { @spend_kit(id) }
}

fn Planner.spend_kit(edit self, id: AnalyzerId) {
  if edit @kits[Int(id)] is some(kits) { kits -= 1 }
}

fn Planner.start(edit self, analyzer: AnalyzerId, job: Job, minutes: Minutes) {
  require @stations[Int(analyzer)].run is none
  proved require every run in @started { run.analyzer != analyzer }
  proved require has_kits_for(
    @dairy.day.analyzers[analyzer],
    @stations[Int(analyzer)].kits_used,
    job,
  )

  if job is not :repair { @spend_kit(analyzer) }
  @reserve(analyzer, job, @now + minutes)
  run = Run { analyzer, job, ends: @now + minutes }
  @started.push(run)
  @outlook.add(run)
}

fn Planner.has_idle_analyzer(self) -> Bool { @free_at.has(@now) }

fn Planner.request_for_silo(edit self, id: SiloId) {
  @request(:silo(id))
  for load in @dairy.contents(id) { @request_for_farms(load) }
}

fn Planner.request_for_load(edit self, id: LoadId) {
  @request(:load(id))

  // Until the mixture is on an analyzer, there's no telling which farms it will clear.
  if @outlook.finding(:load(id)) is not :unknown { @request_for_farms(id) }
}

// Requests every farm of a mixture that failed, and otherwise those that it doesn't clear. Until it
// `is_tracing`, the farms that are only needed for that are put off.
fn Planner.request_for_farms(edit self, id: LoadId, is_tracing: Bool = false) {
  if not @has_idle_analyzer() { return }
  place = @dairy.place(id)
  state: SiloState? = if place is :unloaded(_, silo) { @dairy.silo(silo) } else { none }
  is_decided = place is :rejected(_) or state is some(:released(_) | :rejected(_))
  if is_decided and not is_tracing and not @to_trace.is_empty() {
    @to_trace.add(id)
    return
  }

  load = @dairy.day.loads[id]
  total = load.liters()
  mixture = @outlook.finding(:load(id))
  is_traced = @outlook.has_failed(:load(id))
    or (place is :unloaded(_, silo) and @outlook.has_failed(:silo(silo)))
  for pickup in load.pickups {
    own = @outlook.finding(:farm(pickup.farm))
    if own is :within(_) | :over(_) { continue }
    standing = evidence.standing(own, mixture, pickup.liters, total, @dairy.day.limit)
    if standing.is_cleared() and not is_traced { continue }
    holds_up_milk = not is_decided and not standing.is_cleared()

    // A farm that is also in the yard isn't put off, but nor does it overtake one that has been.
    keeps_place = @in_yard.has(pickup.farm)
      and (place is :waiting or state is some(:sealed) or @to_trace.is_empty())
    if is_tracing or holds_up_milk or keeps_place {
      @request(:farm(pickup.farm), is_tracing)
    } else {
      @to_trace.add(id)
    }
  }
}

// When the analyzer could have read a sample that is ready at `from`, and passed the control after
// it. It's none if there's no time for that, or too few kits.
fn Planner.confirmed_by(self, id: AnalyzerId, analyzer: Analyzer, from: Minute) -> Int? {
  if @turns_in_kits(id) == 0 { return none }
  minute = max(try @free_at[Int(id)], from) + 2 * analyzer.minutes
  if minute <= @dairy.day.closes { minute } else { none }
}

// If the sample needs a test, gives it to the analyzer that would answer first, even a busy one. So
// a slow analyzer screens a sample only when the queue for the quick ones is longer than its run.
fn Planner.request(edit self, sample: Sample, is_tracing: Bool = false) {
  if not @has_idle_analyzer() or @queued.has(sample) { return }
  needs_conclusive = match @outlook.finding(sample) {
    :unknown => false
    :suspect => true
    :within(_) | :over(_) => return
  }

  is_booked = sample is :silo(silo) and @booked.has(silo)
  if not is_booked and @unbooked_turns == 0 { return }

  day = @dairy.day
  var choices = List<(Int, AnalyzerId)>()
  for id: AnalyzerId, analyzer in day.analyzers {
    if needs_conclusive and analyzer.kind is :quick { continue }
    minute = @confirmed_by(id, analyzer, @now) else continue

    // A batch that had to share a silo's control would be confirmed too late to unload into it. So
    // that's a last resort, to settle a positive screen that is holding milk.
    if @can_spare(id, readings: 1) and (is_booked or @can_spare_kits(id, readings: 1)) {
      choices.push((minute, id))
    } else if needs_conclusive and not is_tracing and @can_share_controls(id) {
      choices.push((day.closes + 1, id))
    }
  }

  (_, best) = choices.min_by(((minute, id)) => (minute, day.analyzers[id].detects)) else return
  if not is_booked { @unbooked_turns -= 1 }

  minutes = day.analyzers[best].minutes
  free_at = @free_at[Int(best)] else panic("only an analyzer in service is chosen")
  if free_at == @now {
    @start(best, :check(sample), minutes)
  } else {
    @spend_kit(best)
    @reserve(best, :check(sample), free_at + minutes)
    @queued.add(sample)
  }

  @use_turn(best)
}

// Starts a control before it's due, unless that would cost a silo its turn. The control that
// follows the silo's test then confirms the whole batch.
fn Planner.request_control(edit self, id: AnalyzerId) {
  require @free_at[Int(id)] == @now and @stations[Int(id)].run is none
  require not @stations[Int(id)].batch.is_empty()

  analyzer = @dairy.day.analyzers[id]
  ends = @now + analyzer.minutes
  in_time = turns.count(analyzer, ends, 0, @dairy.day.closes)
  costs_turn = min(in_time, @turns_after_control(id, readings: 0) else in_time) < @turns_left(id)
  if costs_turn and not @can_spare(id, readings: 0) { return }
  @start(id, :control, analyzer.minutes)
  if costs_turn {
    @unbooked_turns -= 1
    @use_turn(id)
  }
}

// Requests a control on each idle analyzer with a clean reading that a waiting load or a sealed
// silo still needs. One that can't spare the turn for it can't spare that turn for a farm either.
fn Planner.request_controls_for_clean_milk(edit self) {
  if not @has_idle_analyzer() { return }
  var needed = Set<Sample>()
  for at, place in @dairy.places {
    if place is :waiting { needed.extend(@needs(:load(LoadId(at)), [LoadId(at)])) }
  }

  for at, state in @dairy.silos {
    if state is :sealed {
      needed.extend(@needs(:silo(SiloId(at)), @dairy.contents(SiloId(at))))
    }
  }

  for at, station in @stations {
    if @free_at[at] != @now or station.batch.is_empty() { continue }
    if station.batch.any(
      sample => needed.has(sample) and @outlook.has_read_clean(AnalyzerId(at), sample)
    ) {
      @request_control(AnalyzerId(at))
    }
  }
}

// The samples that have to pass for a mixture of these loads to move: its own, and those of farms
// that have screened positive or are too small a share. Milk that has read over the limit has none.
fn Planner.needs(self, mixture: Sample, loads: [LoadId]) -> List<Sample> {
  if @outlook.finding(mixture) is :over(_) { return [] }
  var samples: List<Sample> = [mixture]
  for id in loads {
    load = @dairy.day.loads[id]
    total = load.liters()
    found = @outlook.finding(:load(id))
    for pickup in load.pickups {
      farm: Sample = :farm(pickup.farm)
      if @outlook.finding(farm) is :over(_) { return [] }
      is_too_small = found is :within(ceiling)
        and not evidence.is_share_large_enough(pickup.liters, total, ceiling, @dairy.day.limit)
      if is_too_small or @outlook.has_failed(farm) { samples.push(farm) }
    }
  }

  samples
}

// How long the silo has to stay open, at the least, for the last load that would fit and could
// unload by the deadline. It's none if there's nothing to wait for. A spare waits for loads that
// are bound anywhere, and `seal_by` doesn't apply to it. The load has to leave the kits to test so
// many `silos`.
fn Planner.waits_until(self, id: SiloId, deadline: Minute, silos: Int) -> Int? {
  day = @dairy.day
  silo = day.silos[id]
  seal_by = if silo.is_spare() { day.closes } else { day.seal_by else day.closes }
  if @now >= seal_by { return none }
  loads = if silo.is_spare() {
    List.filled_by(day.loads.size, at => LoadId(at))
  } else {
    silo.loads
  }

  for load in reverse loads {
    if day.loads[load].arrives >= min(deadline, seal_by) { continue }
    if not @dairy.has_room(id, day.loads[load].liters()) { continue }
    if @earliest_unloading(load, seal_by, silos) is some(minute) and minute <= deadline {
      return minute
    }
  }

  none
}

// When the load could unload, if it had the analyzers to itself and every result that isn't yet
// confirmed went its way.
fn Planner.earliest_unloading(self, id: LoadId, seal_by: Minute, silos: Int) -> Int? {
  load = @dairy.day.loads[id]
  if @dairy.place(id) is :unloaded(_, _) | :rejected(_) { return none }
  var minute = max(@now + 1, try @earliest_pass(:load(id), load.arrives, seal_by, silos))

  limit = @dairy.day.limit
  total = load.liters()
  mixture = @outlook.finding(:load(id))
  for pickup in load.pickups {
    own = verdict.finding(@dairy.book, :farm(pickup.farm), limit)

    // A mixture that has yet to pass may turn out to clear the farm.
    if own is :unknown and mixture is not :within(_) { continue }
    if evidence.standing(own, mixture, pickup.liters, total, limit).is_cleared() { continue }
    minute = max(minute, try @earliest_pass(:farm(pickup.farm), @now, seal_by, silos))
  }

  minute
}

// When the sample could have a confirmed pass. It's none if that takes a test which no analyzer
// could confirm by `seal_by` and closing time, or kits that so many `silos` need.
fn Planner.earliest_pass(self, sample: Sample, from: Minute, seal_by: Minute, silos: Int) -> Int? {
  confirmed = verdict.finding(@dairy.book, sample, @dairy.day.limit)
  if confirmed is :over(_) { return none }
  if confirmed is :within(_) { return @now }
  if @outlook.finding(sample) is :within(_) {
    return @outlook.awaited(sample)
      .filter(id => @can_afford(id, 0, @next_control(id), silos))
      .map(id => @next_control(id))
      .min()
  }

  var earliest = seal_by + 1
  for id: AnalyzerId, analyzer in @dairy.day.analyzers {
    if confirmed is :suspect and analyzer.kind is :quick { continue }
    if @unbooked_turns == 0 and @is_short_of_kits(id) { continue }
    minute = @confirmed_by(id, analyzer, from) else continue
    if minute < earliest and @can_afford(id, 1, minute, silos) { earliest = minute }
  }

  if earliest <= seal_by { earliest } else { none }
}

// The soonest that the analyzer could finish a control.
fn Planner.next_control(self, id: AnalyzerId) -> Int {
  minutes = @dairy.day.analyzers[id].minutes
  run = @stations[Int(id)].run else return @now + minutes
  if run.job is :control { run.ends } else { run.ends + minutes }
}
