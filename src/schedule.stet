// Chooses what each idle analyzer does next, and when a silo has waited long enough. A poor choice
// can delay milk, but can't release any.
//
// The plan is made afresh each time, from the logbook. So a void reading needs no special care:
// its sample looks untested again.
import ./budget { Budget }
import ./dairy { Dairy, SiloState }
import ./evidence
import ./morning { Analyzer, AnalyzerId, FarmId, LoadId, Minute, Minutes, Sample, SiloId }
import ./outlook { Outlook }
import ./station { Job, Run, Station, are_within_kits, can_all_start, has_kits_for }
import ./verdict

type Planner {
  dairy: read Dairy,
  stations: [Station],
  now: Minute,
  outlook: Outlook,
  budget: Budget,
  queued: Set<Sample> = Set(),  // These are left for an analyzer that is busy now.
  started: List<Run> = [],
  in_yard: Set<FarmId> = Set(),   // These have milk in a waiting load.
  to_trace: Set<LoadId> = Set(),  // Their other farms wait until all else has been requested.
}
  claim @budget.free_at.size == @stations.size and @budget.kits.size == @stations.size
  claim are_within_kits(@budget.day.analyzers, @stations)
  claim can_all_start(@started, @budget.day.analyzers, @stations)
  claim every run in @started {
    @budget.free_at.get(Int(run.analyzer)) is some(some(minute)) and minute > @budget.now
  }

  // It never counts on more kits than there are.
  claim every at, station in @stations {
    if @budget.day.analyzers[at].kits is some(kits) {
      @budget.kits[at] is some(left) and left <= kits - station.kits_used
    }
  }

fn Planner.new(dairy: Dairy, stations: [Station], now: Minute) -> Planner {
  proved require are_within_kits(dairy.day.analyzers, stations)

  outlook = Outlook.new(dairy, stations)
  budget = Budget.new(dairy, outlook, stations, now)
  Planner { dairy, stations, now, outlook, budget }
}

// Returns the runs to start now.
pub fn plan(dairy: Dairy, stations: [Station], now: Minute) -> List<Run> {
  proved require are_within_kits(dairy.day.analyzers, stations)
  claim can_all_start(result, dairy.day.analyzers, stations)

  var planner = Planner.new(dairy, stations, now)
  planner.in_yard = farms_in_yard(dairy)
  for at, station in stations {
    if station.due_run(AnalyzerId(at), dairy.day, now) is some(run) { planner.started.push(run) }
  }

  // Silos come first, since one test releases the most milk. Then come the tankers, in order of
  // arrival, and last the checks that only trace a failure.
  for at, state in dairy.silos {
    if state is :sealed { planner.request_for_silo(SiloId(at)) }
  }

  for at, place in dairy.places {
    if place is :waiting { planner.request_for_load(LoadId(at)) }
  }

  for at, place in dairy.places {
    if place is :unloaded(_, _) | :rejected(_) { planner.request_for_farms(LoadId(at)) }
  }

  if not planner.to_trace.is_empty() { planner.request_controls_for_clean_milk() }
  for id in planner.to_trace.keys() { planner.request_for_farms(id, is_tracing: true) }

  // An analyzer with nothing more to read runs its control at once, since milk is waiting for it.
  for at, station in stations {
    if planner.budget.is_idle(AnalyzerId(at)) and not station.batch.is_empty() {
      planner.request_control(AnalyzerId(at))
    }
  }

  planner.started
}

fn farms_in_yard(dairy: Dairy) -> Set<FarmId> {
  var farms = Set<FarmId>()
  for id: LoadId, load in dairy.day.loads {
    if dairy.place(id) is :waiting { farms.extend(load.pickups.map(pickup => pickup.farm)) }
  }

  farms
}

// The open silos that have milk, and can't get any more by `seal_by` or in time for their own test,
// and the spares with milk that the dairy has just turned away from.
pub fn silos_to_seal(dairy: Dairy, stations: [Station], now: Minute) -> Set<SiloId> {
  proved require are_within_kits(dairy.day.analyzers, stations)

  planner = Planner.new(dairy, stations, now)
  var silos = Set.of(overtaken_spares(dairy, now))

  // A silo may wait until the latest turn that no earlier silo needs. It takes the earliest one
  // that will do, to leave the later silos as long as it can.
  var starts = copy planner.budget.kept_turns()
  for id in planner.budget.booked {
    if dairy.silo(id) is not :filling or silos.has(id) { continue }
    waiting = planner.budget.kept_turns().size - starts.size + 1
    if planner.waits_until(id, deadline: starts[0], silos: waiting) is some(minute) {
      starts.remove(starts.partition_point(start => start >= minute) - 1)
    } else {
      silos.add(id)
    }
  }

  // A silo that can't be tested in time anyway stays open, so that tankers can empty.
  for id: SiloId, _ in dairy.day.silos {
    if dairy.silo(id) is not :filling or planner.budget.booked.has(id) { continue }
    if dairy.contents(id).is_empty() { continue }
    if planner.waits_until(id, deadline: dairy.day.closes, silos: 0) is none { silos.add(id) }
  }

  silos
}

// The open spares with milk that are listed before one that has taken a load in this minute.
fn overtaken_spares(dairy: Dairy, now: Minute) -> List<SiloId> {
  spares = dairy.day.listed.filter(
    id => dairy.day.silos[id].is_spare()
      and dairy.silo(id) is :filling
      and not dairy.contents(id).is_empty()
  )
  last = spares.find_last_where(
    id => dairy.contents(id).any(load => dairy.place(load) == :unloaded(now, id))
  )
  spares[..last else 0]
}

// The minute by which one of the open silos has to be sealed, or lose its test.
pub fn last_call(dairy: Dairy, stations: [Station], now: Minute) -> Minute? {
  proved require are_within_kits(dairy.day.analyzers, stations)

  Budget.new(dairy, Outlook.new(dairy, stations), stations, now).kept_turns().last()
}

// The budget has already been spent on the job.
fn Planner.start(edit self, id: AnalyzerId, job: Job) {
  require @stations[Int(id)].run is none
  proved require every run in @started { run.analyzer != id }
  proved require has_kits_for(@budget.day.analyzers[id], @stations[Int(id)].kits_used, job)

  run = Run { analyzer: id, job, ends: @now + @budget.day.analyzers[id].minutes }
  @started.push(run)
  @outlook.add(run)
}

fn Planner.request_for_silo(edit self, id: SiloId) {
  @request(:silo(id))
  for load in @dairy.contents(id) { @request_for_farms(load) }
}

fn Planner.request_for_load(edit self, id: LoadId) {
  @request(:load(id))

  // Until the mixture is on an analyzer, there's no telling which farms it will clear.
  if @outlook.finding(:load(id)) is not :unknown { @request_for_farms(id) }
}

// Requests every farm of a mixture that failed, and otherwise those that it doesn't clear. Until it
// `is_tracing`, the farms that are only needed for that are put off.
fn Planner.request_for_farms(edit self, id: LoadId, is_tracing: Bool = false) {
  if not @budget.has_idle_analyzer() { return }
  place = @dairy.place(id)
  state: SiloState? = if place is :unloaded(_, silo) { @dairy.silo(silo) } else { none }
  is_decided = place is :rejected(_) or state is some(:released(_) | :rejected(_))
  if is_decided and not is_tracing and not @to_trace.is_empty() {
    @to_trace.add(id)
    return
  }

  load = @dairy.day.loads[id]
  total = load.liters()
  mixture = @outlook.finding(:load(id))
  is_traced = @outlook.has_failed(:load(id))
    or (place is :unloaded(_, silo) and @outlook.has_failed(:silo(silo)))
  for pickup in load.pickups {
    own = @outlook.finding(:farm(pickup.farm))
    if own is :within(_) | :over(_) { continue }
    standing = evidence.standing(own, mixture, pickup.liters, total, @dairy.day.limit)
    if standing.is_cleared() and not is_traced { continue }
    holds_up_milk = not is_decided and not standing.is_cleared()

    // A farm that is also in the yard isn't put off, but nor does it overtake one that has been.
    keeps_place = @in_yard.has(pickup.farm)
      and (place is :waiting or state is some(:sealed) or @to_trace.is_empty())
    if is_tracing or holds_up_milk or keeps_place {
      @request(:farm(pickup.farm), is_tracing)
    } else {
      @to_trace.add(id)
    }
  }
}

// If the sample needs a test, gives it to the analyzer that would answer first, even a busy one. So
// a slow analyzer screens a sample only when the queue for the quick ones is longer than its run.
fn Planner.request(edit self, sample: Sample, is_tracing: Bool = false) {
  if not @budget.has_idle_analyzer() or @queued.has(sample) { return }
  needs_conclusive = match @outlook.finding(sample) {
    :unknown => false
    :suspect => true
    :within(_) | :over(_) => return
  }

  is_booked = @budget.is_booked(sample)
  if not is_booked and @budget.is_fully_booked() { return }

  day = @dairy.day
  var choices = List<(Int, AnalyzerId)>()
  for id: AnalyzerId, analyzer in day.analyzers {
    if needs_conclusive and analyzer.kind is :quick { continue }
    minute = @budget.confirmed_by(id, @now) else continue

    // A batch that had to share a silo's control would be confirmed too late to unload into it. So
    // that's a last resort, to settle a positive screen that is holding milk.
    if @budget.can_spare(id, readings: 1)
        and (is_booked or @budget.can_spare_kits(id, readings: 1)) {
      choices.push((minute, id))
    } else if needs_conclusive and not is_tracing and @budget.can_share_controls(id) {
      choices.push((day.closes + 1, id))
    }
  }

  (_, best) = choices.min_by(((minute, id)) => (minute, day.analyzers[id].detects)) else return
  is_idle = @budget.is_idle(best)
  @budget.spend_on_sample(best, sample)
  if is_idle { @start(best, :check(sample)) } else { @queued.add(sample) }
}

// Starts a control before it's due, unless that would cost a silo its turn. The control that
// follows the silo's test then confirms the whole batch.
fn Planner.request_control(edit self, id: AnalyzerId) {
  require @budget.is_idle(id) and @stations[Int(id)].run is none
  require not @stations[Int(id)].batch.is_empty()

  if not @budget.allows_early_control(id) { return }
  @budget.spend_on_early_control(id)
  @start(id, :control)
}

// Requests a control on each idle analyzer with a clean reading that a waiting load or a sealed
// silo still needs. One that can't spare the turn for it can't spare that turn for a farm either.
fn Planner.request_controls_for_clean_milk(edit self) {
  if not @budget.has_idle_analyzer() { return }
  var needed = Set<Sample>()
  for at, place in @dairy.places {
    if place is :waiting { needed.extend(@needs(:load(LoadId(at)), [LoadId(at)])) }
  }

  for at, state in @dairy.silos {
    if state is :sealed {
      needed.extend(@needs(:silo(SiloId(at)), @dairy.contents(SiloId(at))))
    }
  }

  for at, station in @stations {
    if not @budget.is_idle(AnalyzerId(at)) or station.batch.is_empty() { continue }
    if station.batch.any(
      sample => needed.has(sample) and @outlook.has_read_clean(AnalyzerId(at), sample)
    ) {
      @request_control(AnalyzerId(at))
    }
  }
}

// The samples that have to pass for a mixture of these loads to move: its own, and those of farms
// that have screened positive or are too small a share. Milk that has read over the limit has none.
fn Planner.needs(self, mixture: Sample, loads: [LoadId]) -> List<Sample> {
  if @outlook.finding(mixture) is :over(_) { return [] }
  var samples: List<Sample> = [mixture]
  for id in loads {
    load = @dairy.day.loads[id]
    total = load.liters()
    found = @outlook.finding(:load(id))
    for pickup in load.pickups {
      farm: Sample = :farm(pickup.farm)
      if @outlook.finding(farm) is :over(_) { return [] }
      is_too_small = found is :within(ceiling)
        and not evidence.is_share_large_enough(pickup.liters, total, ceiling, @dairy.day.limit)
      if is_too_small or @outlook.has_failed(farm) { samples.push(farm) }
    }
  }

  samples
}

// How long the silo has to stay open, at the least, for the last load that would fit and could
// unload by the deadline. It's none if there's nothing to wait for. A spare waits for loads that
// are bound anywhere, and `seal_by` doesn't apply to it. The load has to leave the kits to test so
// many `silos`.
fn Planner.waits_until(self, id: SiloId, deadline: Minute, silos: Int) -> Int? {
  day = @dairy.day
  silo = day.silos[id]
  seal_by = if silo.is_spare() { day.closes } else { day.seal_by else day.closes }
  if @now >= seal_by { return none }
  loads = if silo.is_spare() {
    List.filled_by(day.loads.size, at => LoadId(at))
  } else {
    silo.loads
  }

  for load in reverse loads {
    if day.loads[load].arrives >= min(deadline, seal_by) { continue }
    if not @dairy.has_room(id, day.loads[load].liters()) { continue }
    if @earliest_unloading(load, seal_by, silos) is some(minute) and minute <= deadline {
      return minute
    }
  }

  none
}

// When the load could unload, if it had the analyzers to itself and every result that isn't yet
// confirmed went its way.
fn Planner.earliest_unloading(self, id: LoadId, seal_by: Minute, silos: Int) -> Int? {
  load = @dairy.day.loads[id]
  if @dairy.place(id) is :unloaded(_, _) | :rejected(_) { return none }
  var minute = max(@now + 1, try @earliest_pass(:load(id), load.arrives, seal_by, silos))

  limit = @dairy.day.limit
  total = load.liters()
  mixture = @outlook.finding(:load(id))
  for pickup in load.pickups {
    own = verdict.finding(@dairy.book, :farm(pickup.farm), limit)

    // A mixture that has yet to pass may turn out to clear the farm.
    if own is :unknown and mixture is not :within(_) { continue }
    if evidence.standing(own, mixture, pickup.liters, total, limit).is_cleared() { continue }
    minute = max(minute, try @earliest_pass(:farm(pickup.farm), @now, seal_by, silos))
  }

  minute
}

// When the sample could have a confirmed pass. It's none if that takes a test which no analyzer
// could confirm by `seal_by` and closing time, or kits that so many `silos` need.
fn Planner.earliest_pass(self, sample: Sample, from: Minute, seal_by: Minute, silos: Int) -> Int? {
  confirmed = verdict.finding(@dairy.book, sample, @dairy.day.limit)
  if confirmed is :over(_) { return none }
  if confirmed is :within(_) { return @now }
  if @outlook.finding(sample) is :within(_) {
    return @outlook.awaited(sample)
      .filter(id => @budget.can_afford(id, 0, @next_control(id), silos))
      .map(id => @next_control(id))
      .min()
  }

  var earliest = seal_by + 1
  for id: AnalyzerId, analyzer in @dairy.day.analyzers {
    if confirmed is :suspect and analyzer.kind is :quick { continue }
    if @budget.is_fully_booked() and @budget.is_short_of_kits(id) { continue }
    minute = @budget.confirmed_by(id, from) else continue
    if minute < earliest and @budget.can_afford(id, 1, minute, silos) { earliest = minute }
  }

  if earliest <= seal_by { earliest } else { none }
}

// The soonest that the analyzer could finish a control.
fn Planner.next_control(self, id: AnalyzerId) -> Int {
  minutes = @dairy.day.analyzers[id].minutes
  run = @stations[Int(id)].run else return @now + minutes
  if run.job is :control { run.ends } else { run.ends + minutes }
}
