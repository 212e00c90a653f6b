// Chooses what each idle analyzer does next. A poor choice can delay milk, but can't release any.
//
// The plan is made afresh each time, from the logbook. So a void reading needs no special care:
// its sample looks untested again.
import ./dairy { Dairy, SiloState }
import ./dispatch { Dispatcher }
import ./evidence
import ./morning { AnalyzerId, FarmId, LoadId, Minute, Sample, SiloId }
import ./station { Run, Station, are_within_kits, can_all_start }

type Planner {
  dairy: read Dairy,
  dispatcher: Dispatcher,
  in_yard: Set<FarmId>,           // These have milk in a waiting load.
  to_trace: Set<LoadId> = Set(),  // Their other farms wait until all else has been requested.
}

// Returns the runs to start now.
pub fn plan(dairy: Dairy, stations: [Station], now: Minute) -> List<Run> {
  proved require are_within_kits(dairy.day.analyzers, stations)
  claim can_all_start(result, dairy.day.analyzers, stations)

  var planner = Planner {
    dairy,
    dispatcher: Dispatcher.new(dairy, stations, now),
    in_yard: farms_in_yard(dairy),
  }

  // Silos come first, since one test releases the most milk. Then come the tankers, in order of
  // arrival, and last the checks that only trace a failure.
  for at, state in dairy.silos {
    if state is :sealed { planner.request_for_silo(SiloId(at)) }
  }

  for at, place in dairy.places {
    if place is :waiting { planner.request_for_load(LoadId(at)) }
  }

  for at, place in dairy.places {
    if place is :unloaded(_, _) | :rejected(_) { planner.request_for_farms(LoadId(at)) }
  }

  if not planner.to_trace.is_empty() { planner.request_controls_for_clean_milk() }
  for id in planner.to_trace.keys() { planner.request_for_farms(id, is_tracing: true) }

  // An analyzer with nothing more to read runs its control at once, since milk is waiting for it.
  for id: AnalyzerId, _ in dairy.day.analyzers {
    if planner.dispatcher.is_idle_with_batch(id) { planner.dispatcher.request_control(id) }
  }

  planner.dispatcher.started
}

fn farms_in_yard(dairy: Dairy) -> Set<FarmId> {
  var farms = Set<FarmId>()
  for id: LoadId, load in dairy.day.loads {
    if dairy.place(id) is :waiting { farms.extend(load.pickups.map(pickup => pickup.farm)) }
  }

  farms
}

fn Planner.request_for_silo(edit self, id: SiloId) {
  @dispatcher.request(:silo(id))
  for load in @dairy.contents(id) { @request_for_farms(load) }
}

fn Planner.request_for_load(edit self, id: LoadId) {
  @dispatcher.request(:load(id))

  // Until the mixture is on an analyzer, there's no telling which farms it will clear.
  if @dispatcher.outlook.finding(:load(id)) is not :unknown { @request_for_farms(id) }
}

// Requests every farm of a mixture that failed, and otherwise those that it doesn't clear. Until it
// `is_tracing`, the farms that are only needed for that are put off.
fn Planner.request_for_farms(edit self, id: LoadId, is_tracing: Bool = false) {
  if not @dispatcher.has_idle_analyzer() { return }
  place = @dairy.place(id)
  state: SiloState? = if place is :unloaded(_, silo) { @dairy.silo(silo) } else { none }
  is_decided = place is :rejected(_) or state is some(:released(_) | :rejected(_))
  if is_decided and not is_tracing and not @to_trace.is_empty() {
    @to_trace.add(id)
    return
  }

  load = @dairy.day.loads[id]
  total = load.liters()
  mixture = @dispatcher.outlook.finding(:load(id))
  is_traced = @dispatcher.outlook.has_failed(:load(id))
    or (place is :unloaded(_, silo) and @dispatcher.outlook.has_failed(:silo(silo)))
  for pickup in load.pickups {
    own = @dispatcher.outlook.finding(:farm(pickup.farm))
    if own is :within(_) | :over(_) { continue }
    standing = evidence.standing(own, mixture, pickup.liters, total, @dairy.day.limit)
    if standing.is_cleared() and not is_traced { continue }
    holds_up_milk = not is_decided and not standing.is_cleared()

    // A farm that is also in the yard isn't put off, but nor does it overtake one that has been.
    keeps_place = @in_yard.has(pickup.farm)
      and (place is :waiting or state is some(:sealed) or @to_trace.is_empty())
    if is_tracing or holds_up_milk or keeps_place {
      @dispatcher.request(:farm(pickup.farm), if is_tracing { :tracing } else { :deciding_milk })
    } else {
      @to_trace.add(id)
    }
  }
}

// Requests a control on each idle analyzer with a clean reading that a waiting load or a sealed
// silo still needs. One that can't spare the turn for it can't spare that turn for a farm either.
fn Planner.request_controls_for_clean_milk(edit self) {
  if not @dispatcher.has_idle_analyzer() { return }
  var needed = Set<Sample>()
  for at, place in @dairy.places {
    if place is :waiting { needed.extend(@needs(:load(LoadId(at)), [LoadId(at)])) }
  }

  for at, state in @dairy.silos {
    if state is :sealed {
      needed.extend(@needs(:silo(SiloId(at)), @dairy.contents(SiloId(at))))
    }
  }

  for at, station in @dispatcher.stations {
    if not @dispatcher.is_idle_with_batch(AnalyzerId(at)) { continue }
    if station.batch.any(
      sample => needed.has(sample) and @dispatcher.outlook.has_read_clean(AnalyzerId(at), sample)
    ) {
      @dispatcher.request_control(AnalyzerId(at))
    }
  }
}

// The samples that have to pass for a mixture of these loads to move: its own, and those of farms
// that have screened positive or are too small a share. Milk that has read over the limit has none.
fn Planner.needs(self, mixture: Sample, loads: [LoadId]) -> List<Sample> {
  if @dispatcher.outlook.finding(mixture) is :over(_) { return [] }
  var samples: List<Sample> = [mixture]
  for id in loads {
    load = @dairy.day.loads[id]
    total = load.liters()
    found = @dispatcher.outlook.finding(:load(id))
    for pickup in load.pickups {
      farm: Sample = :farm(pickup.farm)
      if @dispatcher.outlook.finding(farm) is :over(_) { return [] }
      is_too_small = found is :within(ceiling)
        and not evidence.is_share_large_enough(pickup.liters, total, ceiling, @dairy.day.limit)
      if is_too_small or @dispatcher.outlook.has_failed(farm) { samples.push(farm) }
    }
  }

  samples
}
