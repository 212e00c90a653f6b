// Chooses what each idle analyzer does next. A poor choice can delay milk, but can't release any.
//
// The plan is made afresh each time, from the logbook. So a void reading needs no special care:
// its sample looks untested again.
import ./budget { Budget }
import ./dairy { Dairy, SiloState }
import ./evidence
import ./morning { AnalyzerId, FarmId, LoadId, Minute, Sample, SiloId }
import ./outlook { Outlook }
import ./station { Job, Run, Station, are_within_kits, can_all_start, has_kits_for }

type Planner {
  dairy: read Dairy,
  stations: [Station],
  now: Minute,
  outlook: Outlook,
  budget: Budget,
  queued: Set<Sample> = Set(),  // These are left for an analyzer that is busy now.
  started: List<Run> = [],
  in_yard: Set<FarmId> = Set(),   // These have milk in a waiting load.
  to_trace: Set<LoadId> = Set(),  // Their other farms wait until all else has been requested.
}
  claim @budget.free_at.size == @stations.size and @budget.kits.size == @stations.size
  claim are_within_kits(@budget.day.analyzers, @stations)
  claim can_all_start(@started, @budget.day.analyzers, @stations)
  claim every run in @started {
    @budget.free_at.get(Int(run.analyzer)) is some(some(minute)) and minute > @budget.now
  }

  // It never counts on more kits than there are.
  claim every at, station in @stations {
    if @budget.day.analyzers[at].kits is some(kits) {
      @budget.kits[at] is some(left) and left <= kits - station.kits_used
    }
  }

fn Planner.new(dairy: Dairy, stations: [Station], now: Minute) -> Planner {
  proved require are_within_kits(dairy.day.analyzers, stations)

  outlook = Outlook.new(dairy, stations)
  budget = Budget.new(dairy, outlook, stations, now)
  Planner { dairy, stations, now, outlook, budget }
}

// Returns the runs to start now.
pub fn plan(dairy: Dairy, stations: [Station], now: Minute) -> List<Run> {
  proved require are_within_kits(dairy.day.analyzers, stations)
  claim can_all_start(result, dairy.day.analyzers, stations)

  var planner = Planner.new(dairy, stations, now)
  planner.in_yard = farms_in_yard(dairy)
  for at, station in stations {
    if station.due_run(AnalyzerId(at), dairy.day, now) is some(run) { planner.started.push(run) }
  }

  // Silos come first, since one test releases the most milk. Then come the tankers, in order of
  // arrival, and last the checks that only trace a failure.
  for at, state in dairy.silos {
    if state is :sealed { planner.request_for_silo(SiloId(at)) }
  }

  for at, place in dairy.places {
    if place is :waiting { planner.request_for_load(LoadId(at)) }
  }

  for at, place in dairy.places {
    if place is :unloaded(_, _) | :rejected(_) { planner.request_for_farms(LoadId(at)) }
  }

  if not planner.to_trace.is_empty() { planner.request_controls_for_clean_milk() }
  for id in planner.to_trace.keys() { planner.request_for_farms(id, is_tracing: true) }

  // An analyzer with nothing more to read runs its control at once, since milk is waiting for it.
  for at, station in stations {
    if planner.budget.is_idle(AnalyzerId(at)) and not station.batch.is_empty() {
      planner.request_control(AnalyzerId(at))
    }
  }

  planner.started
}

fn farms_in_yard(dairy: Dairy) -> Set<FarmId> {
  var farms = Set<FarmId>()
  for id: LoadId, load in dairy.day.loads {
    if dairy.place(id) is :waiting { farms.extend(load.pickups.map(pickup => pickup.farm)) }
  }

  farms
}

// The budget has already been spent on the job.
fn Planner.start(edit self, id: AnalyzerId, job: Job) {
  require @stations[Int(id)].run is none
  proved require every run in @started { run.analyzer != id }
  proved require has_kits_for(@budget.day.analyzers[id], @stations[Int(id)].kits_used, job)

  run = Run { analyzer: id, job, ends: @now + @budget.day.analyzers[id].minutes }
  @started.push(run)
  @outlook.add(run)
}

fn Planner.request_for_silo(edit self, id: SiloId) {
  @request(:silo(id))
  for load in @dairy.contents(id) { @request_for_farms(load) }
}

fn Planner.request_for_load(edit self, id: LoadId) {
  @request(:load(id))

  // Until the mixture is on an analyzer, there's no telling which farms it will clear.
  if @outlook.finding(:load(id)) is not :unknown { @request_for_farms(id) }
}

// Requests every farm of a mixture that failed, and otherwise those that it doesn't clear. Until it
// `is_tracing`, the farms that are only needed for that are put off.
fn Planner.request_for_farms(edit self, id: LoadId, is_tracing: Bool = false) {
  if not @budget.has_idle_analyzer() { return }
  place = @dairy.place(id)
  state: SiloState? = if place is :unloaded(_, silo) { @dairy.silo(silo) } else { none }
  is_decided = place is :rejected(_) or state is some(:released(_) | :rejected(_))
  if is_decided and not is_tracing and not @to_trace.is_empty() {
    @to_trace.add(id)
    return
  }

  load = @dairy.day.loads[id]
  total = load.liters()
  mixture = @outlook.finding(:load(id))
  is_traced = @outlook.has_failed(:load(id))
    or (place is :unloaded(_, silo) and @outlook.has_failed(:silo(silo)))
  for pickup in load.pickups {
    own = @outlook.finding(:farm(pickup.farm))
    if own is :within(_) | :over(_) { continue }
    standing = evidence.standing(own, mixture, pickup.liters, total, @dairy.day.limit)
    if standing.is_cleared() and not is_traced { continue }
    holds_up_milk = not is_decided and not standing.is_cleared()

    // A farm that is also in the yard isn't put off, but nor does it overtake one that has been.
    keeps_place = @in_yard.has(pickup.farm)
      and (place is :waiting or state is some(:sealed) or @to_trace.is_empty())
    if is_tracing or holds_up_milk or keeps_place {
      @request(:farm(pickup.farm), is_tracing)
    } else {
      @to_trace.add(id)
    }
  }
}

// If the sample needs a test, gives it to the analyzer that would answer first, even a busy one. So
// a slow analyzer screens a sample only when the queue for the quick ones is longer than its run.
fn Planner.request(edit self, sample: Sample, is_tracing: Bool = false) {
  if not @budget.has_idle_analyzer() or @queued.has(sample) { return }
  needs_conclusive = match @outlook.finding(sample) {
    :unknown => false
    :suspect => true
    :within(_) | :over(_) => return
  }

  if @budget.is_fully_booked() and not @budget.is_booked(sample) { return }

  day = @budget.day
  var choices = List<(Int, AnalyzerId)>(), last_resorts = List<AnalyzerId>()
  for id: AnalyzerId, analyzer in day.analyzers {
    if needs_conclusive and analyzer.kind is :quick { continue }
    minute = @budget.confirmed_by(id, @now) else continue

    // A last resort is only for settling a positive screen that is holding milk.
    if @budget.allows_sample(id, sample) {
      choices.push((minute, id))
    } else if needs_conclusive and not is_tracing and @budget.allows_last_resort(id) {
      last_resorts.push(id)
    }
  }

  first = choices.min_by(((minute, id)) => (minute, day.analyzers[id].detects))?.1
  best = first else last_resorts.min_by(id => day.analyzers[id].detects) else return
  is_idle = @budget.is_idle(best)
  @budget.spend_on_sample(best, sample)
  if is_idle { @start(best, :check(sample)) } else { @queued.add(sample) }
}

// Starts a control before it's due, unless that would cost a silo its turn. The control that
// follows the silo's test then confirms the whole batch.
fn Planner.request_control(edit self, id: AnalyzerId) {
  require @budget.is_idle(id) and @stations[Int(id)].run is none
  require not @stations[Int(id)].batch.is_empty()

  if not @budget.allows_early_control(id) { return }
  @budget.spend_on_early_control(id)
  @start(id, :control)
}

// Requests a control on each idle analyzer with a clean reading that a waiting load or a sealed
// silo still needs. One that can't spare the turn for it can't spare that turn for a farm either.
fn Planner.request_controls_for_clean_milk(edit self) {
  if not @budget.has_idle_analyzer() { return }
  var needed = Set<Sample>()
  for at, place in @dairy.places {
    if place is :waiting { needed.extend(@needs(:load(LoadId(at)), [LoadId(at)])) }
  }

  for at, state in @dairy.silos {
    if state is :sealed {
      needed.extend(@needs(:silo(SiloId(at)), @dairy.contents(SiloId(at))))
    }
  }

  for at, station in @stations {
    if not @budget.is_idle(AnalyzerId(at)) or station.batch.is_empty() { continue }
    if station.batch.any(
      sample => needed.has(sample) and @outlook.has_read_clean(AnalyzerId(at), sample)
    ) {
      @request_control(AnalyzerId(at))
    }
  }
}

// The samples that have to pass for a mixture of these loads to move: its own, and those of farms
// that have screened positive or are too small a share. Milk that has read over the limit has none.
fn Planner.needs(self, mixture: Sample, loads: [LoadId]) -> List<Sample> {
  if @outlook.finding(mixture) is :over(_) { return [] }
  var samples: List<Sample> = [mixture]
  for id in loads {
    load = @dairy.day.loads[id]
    total = load.liters()
    found = @outlook.finding(:load(id))
    for pickup in load.pickups {
      farm: Sample = :farm(pickup.farm)
      if @outlook.finding(farm) is :over(_) { return [] }
      is_too_small = found is :within(ceiling)
        and not evidence.is_share_large_enough(pickup.liters, total, ceiling, @dairy.day.limit)
      if is_too_small or @outlook.has_failed(farm) { samples.push(farm) }
    }
  }

  samples
}
