// The order of the queue, which decides what each idle analyzer does next. A poor order can delay
// milk, but can't release any.
//
// The plan is made afresh each time, from the logbook. So a void reading needs no special care:
// its sample looks untested again.
import ./dairy { Dairy }
import ./dispatch { Dispatcher }
import ./morning { AnalyzerId, FarmId, LoadId, Minute, Sample, SiloId }
import ./station { Run, Station, are_within_kits, can_all_start }

// Returns the runs to start now. The requests below are in the queue's order.
pub fn plan(dairy: Dairy, stations: [Station], now: Minute) -> List<Run> {
  proved require are_within_kits(dairy.day.analyzers, stations)
  claim can_all_start(result, dairy.day.analyzers, stations)

  var dispatcher = Dispatcher.new(dairy, stations, now), backlog = Backlog.new(dairy)

  // 1. The sealed silos, since one test releases the most milk.
  for id: SiloId, _ in dairy.day.silos {
    if dairy.silo(id) is not :sealed { continue }
    dispatcher.request(:silo(id))
    for load in dairy.contents(id) { backlog.request_urgent_farms(edit dispatcher, load) }
  }

  // 2. The waiting loads, in order of arrival.
  for at, place in dairy.places {
    if place is not :waiting { continue }
    dispatcher.request(:load(LoadId(at)))

    // Until the mixture is on an analyzer, there's no telling which farms it will clear.
    if dispatcher.outlook.finding(:load(LoadId(at))) is not :unknown {
      backlog.request_urgent_farms(edit dispatcher, LoadId(at))
    }
  }

  // 3. The urgent farms in the loads that have left the yard.
  for at, place in dairy.places {
    if place is :unloaded(_, _) | :rejected(_) {
      backlog.request_urgent_farms(edit dispatcher, LoadId(at))
    }
  }

  // 4. The farms that were put off for tracing, after the controls that clean milk is waiting for.
  if backlog.has_tracing() {
    request_controls_for_clean_milk(edit dispatcher, dairy)
    for load in backlog.to_trace { request_tracing(edit dispatcher, load) }
  }

  // 5. The control of any analyzer with nothing more to read, since milk is waiting for it.
  for id: AnalyzerId, _ in dairy.day.analyzers {
    if dispatcher.is_idle_with_batch(id) { dispatcher.request_control(id) }
  }

  dispatcher.started
}

// How far a load's milk has got, once it has arrived.
type Stage = in_yard | in_open_silo | in_sealed_silo | decided

fn stage_of(dairy: Dairy, id: LoadId) -> Stage {
  match dairy.place(id) {
    :on_road => panic("a load has no samples until it arrives")
    :waiting => :in_yard
    :unloaded(_, silo) => match dairy.silo(silo) {
      :filling => :in_open_silo
      :sealed => :in_sealed_silo
      :released(_) | :rejected(_) => :decided
    }
    :rejected(_) => :decided
  }
}

// Tells the urgent farms from those that are only needed for tracing, which it puts off.
type Backlog {
  dairy: read Dairy,
  in_yard: Set<FarmId>,           // These have milk in a waiting load.
  to_trace: Set<LoadId> = Set(),  // These have farms that were put off, and are in that order.
}

fn Backlog.new(dairy: Dairy) -> Backlog {
  var in_yard = Set<FarmId>()
  for id: LoadId, load in dairy.day.loads {
    if dairy.place(id) is :waiting { in_yard.extend(load.pickups.map(pickup => pickup.farm)) }
  }

  Backlog { dairy, in_yard }
}

fn Backlog.has_tracing(self) -> Bool { not @to_trace.is_empty() }

// Whether having milk in the yard makes a farm urgent, in a load at this stage. In the queue's
// third step, such a farm doesn't overtake one that has been put off.
fn Backlog.favors_yard(self, stage: Stage) -> Bool {
  stage is :in_yard | :in_sealed_silo or not @has_tracing()
}

// Requests the load's farms that hold up its milk, or that also have milk in the yard.
fn Backlog.request_urgent_farms(edit self, edit dispatcher: Dispatcher, id: LoadId) {
  if not dispatcher.has_idle_analyzer() { return }
  stage = stage_of(@dairy, id)

  // This is only for speed. None of the load's farms could be urgent, and a long backlog would
  // otherwise have all its farms looked up in every minute.
  if stage is :decided and not @favors_yard(stage) {
    @to_trace.add(id)
    return
  }

  for check in dispatcher.outlook.farm_tests(id) {
    holds_up_milk = check.is_needed_to_pass and stage is not :decided
    if holds_up_milk or (@in_yard.has(check.farm) and @favors_yard(stage)) {
      dispatcher.request(:farm(check.farm))
    } else {
      @to_trace.add(id)
    }
  }
}

fn request_tracing(edit dispatcher: Dispatcher, id: LoadId) {
  if not dispatcher.has_idle_analyzer() { return }
  for check in dispatcher.outlook.farm_tests(id) { dispatcher.request(:farm(check.farm), :tracing) }
}

// Requests a control on each idle analyzer with a clean reading that a waiting load or a sealed
// silo still needs. One that can't spare the turn for it can't spare that turn for a farm either.
fn request_controls_for_clean_milk(edit dispatcher: Dispatcher, dairy: Dairy) {
  if not dispatcher.has_idle_analyzer() { return }
  var needed = Set<Sample>()
  for id: LoadId, _ in dairy.day.loads {
    if dairy.place(id) is :waiting { needed.extend(dispatcher.outlook.needs(:load(id), [id])) }
  }

  for id: SiloId, _ in dairy.day.silos {
    if dairy.silo(id) is :sealed {
      needed.extend(dispatcher.outlook.needs(:silo(id), dairy.contents(id)))
    }
  }

  for id: AnalyzerId, _ in dairy.day.analyzers {
    if not dispatcher.is_idle_with_batch(id) { continue }
    is_awaited = dispatcher.stations[Int(id)].batch.any(
      sample => needed.has(sample) and dispatcher.outlook.has_read_clean(id, sample)
    )
    if is_awaited { dispatcher.request_control(id) }
  }
}
