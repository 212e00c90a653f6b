// Chooses what each idle analyzer does next, and when a silo has waited long enough. A poor choice
// can delay milk, but can't release any.
//
// The plan is made afresh each time, from the logbook. So a void reading needs no special care:
// its sample looks untested again.
import ./dairy { Dairy }
import ./evidence { Reading }
import ./morning { Analyzer, AnalyzerId, LoadId, Minute, Sample, SiloId }
import ./verdict

pub type Job = check(Sample) | control | repair

pub data Run { analyzer: AnalyzerId, job: Job, ends: Minute }

// What the lab knows of one analyzer.
pub data Station {
  run: Run? = none,
  batch: List<Sample> = [],  // What it has read since its last control.
  is_faulty: Bool = false,   // Its last control failed, and it hasn't been repaired.
}

type Planner {
  dairy: read Dairy,
  now: Minute,
  free_at: List<Int?>,     // When each analyzer could take another sample, if ever.
  batch_sizes: List<Int>,  // How many samples it would then have read since its last control.
  running: Map<Sample, AnalyzerId> = Map(),
  queued: Set<Sample> = Set(),  // These are left for an analyzer that is busy now.
  started: List<Run> = [],
}

fn Planner.new(dairy: Dairy, stations: [Station], now: Minute) -> Planner {
  var planner = Planner {
    dairy,
    now,
    free_at: List.filled(stations.size, none),
    batch_sizes: stations.map(station => station.batch.size),
  }

  for at, station in stations { planner.prepare(AnalyzerId(at), station) }
  planner
}

// Returns the runs to start now.
pub fn plan(dairy: Dairy, stations: [Station], now: Minute) -> List<Run> {
  var planner = Planner.new(dairy, stations, now)

  // Silos come first, since one test releases the most milk. Then come the tankers, in order of
  // arrival, and last the checks that only trace a failure.
  for at, state in dairy.silos {
    if state is :sealed { planner.request_for_silo(SiloId(at)) }
  }

  for at, place in dairy.places {
    if place is :waiting { planner.request_for_load(LoadId(at)) }
  }

  for at, place in dairy.places {
    if place is :unloaded(_) | :rejected(_) { planner.request_for_farms(LoadId(at)) }
  }

  // An analyzer with nothing more to read runs its control at once, since milk is waiting for it.
  for at, station in stations {
    if planner.free_at[at] == now and not station.batch.is_empty() {
      planner.start(AnalyzerId(at), :control, dairy.day.analyzers[at].minutes)
    }
  }

  planner.started
}

// The open silos that have milk, and either can't get any more or have reached `seal_by`.
pub fn silos_to_seal(dairy: Dairy, stations: [Station], now: Minute) -> Set<SiloId> {
  planner = Planner.new(dairy, stations, now)
  is_last_call = dairy.day.seal_by is some(minute) and now >= minute
  var silos = Set<SiloId>()
  for id: SiloId, silo in dairy.day.silos {
    if dairy.silo(id) is not :filling or dairy.contents(id).is_empty() { continue }
    if is_last_call or not silo.loads.any(load => planner.may_still_unload(load)) { silos.add(id) }
  }

  silos
}

// Works out when the analyzer is free, and starts any repair or control that is due.
fn Planner.prepare(edit self, id: AnalyzerId, station: Station) {
  analyzer = @dairy.day.analyzers[id]
  if station.run is some(run) {
    @reserve(id, run.job, run.ends)
    if run.job is :check(sample) { @running[sample] = id }
  } else if station.is_faulty {
    if analyzer.repair_minutes is some(minutes) and @now + minutes <= @dairy.day.closes {
      @start(id, :repair, minutes)
    }
  } else if station.batch.size >= analyzer.control_every {
    @start(id, :control, analyzer.minutes)
  } else {
    @free_at[Int(id)] = @now
  }
}

// Counts the analyzer as busy until the job ends, and then for a control if its batch is full.
fn Planner.reserve(edit self, id: AnalyzerId, job: Job, ends: Int) {
  analyzer = @dairy.day.analyzers[id]
  batch_size = if job is :check(_) { @batch_sizes[Int(id)] + 1 } else { 0 }
  is_full = batch_size >= analyzer.control_every
  @batch_sizes[Int(id)] = if is_full { 0 } else { batch_size }
  @free_at[Int(id)] = if is_full { ends + analyzer.minutes } else { ends }
}

fn Planner.start(edit self, analyzer: AnalyzerId, job: Job, minutes: Int) {
  @started.push(Run { analyzer, job, ends: @now + minutes })
  @reserve(analyzer, job, @now + minutes)
  if job is :check(sample) { @running[sample] = analyzer }
}

fn Planner.has_idle_analyzer(self) -> Bool { @free_at.has(@now) }

// The sample's readings, supposing that the controls to come are good, and that a run in progress
// finds nothing. Planning on that lets a small farm be tested side by side with its mixture.
fn Planner.expected(self, sample: Sample) -> List<Reading> {
  var readings = @dairy.book.not_void(sample)
  if @running.get(sample) is some(id) {
    analyzer = @dairy.day.analyzers[id]
    readings.push(match analyzer.kind {
      :quick => :negative(analyzer.detects)
      :conclusive => :undetected(analyzer.detects)
    })
  }

  readings
}

fn Planner.finding(self, sample: Sample) -> evidence.Finding {
  evidence.finding(@expected(sample), @dairy.day.limit)
}

fn Planner.has_failed(self, sample: Sample) -> Bool {
  evidence.has_failed(@expected(sample), @dairy.day.limit)
}

fn Planner.request_for_silo(edit self, id: SiloId) {
  @request(:silo(id))
  for load in @dairy.contents(id) { @request_for_farms(load) }
}

fn Planner.request_for_load(edit self, id: LoadId) {
  @request(:load(id))

  // Until the mixture is on an analyzer, there's no telling which farms it will clear.
  if @finding(:load(id)) is not :unknown { @request_for_farms(id) }
}

// Requests every farm of a mixture that failed, and otherwise those that it doesn't clear.
fn Planner.request_for_farms(edit self, id: LoadId) {
  if not @has_idle_analyzer() { return }
  load = @dairy.day.loads[id]
  total = load.liters()
  mixture = @finding(:load(id))
  is_traced =
    @has_failed(:load(id)) or (@dairy.place(id) is :unloaded(_) and @has_failed(:silo(load.silo)))
  for pickup in load.pickups {
    own = @finding(:farm(pickup.farm))
    standing = evidence.standing(own, mixture, pickup.liters, total, @dairy.day.limit)
    if is_traced or not standing.is_cleared() { @request(:farm(pickup.farm)) }
  }
}

// When the analyzer could have read a sample that is ready at `from`, and passed the control after
// it.
fn Planner.confirmed_by(self, id: AnalyzerId, analyzer: Analyzer, from: Minute) -> Int? {
  minute = max(try @free_at[Int(id)], from) + 2 * analyzer.minutes
  if minute <= @dairy.day.closes { minute } else { none }
}

// If the sample needs a test, gives it to the analyzer that would answer first, even a busy one. So
// a slow analyzer screens a sample only when the queue for the quick ones is longer than its run.
fn Planner.request(edit self, sample: Sample) {
  if not @has_idle_analyzer() or @queued.has(sample) { return }
  needs_conclusive = match @finding(sample) {
    :unknown => false
    :suspect => true
    :within(_) | :over(_) => return
  }

  day = @dairy.day
  var choices = List<(Int, AnalyzerId)>()
  for id: AnalyzerId, analyzer in day.analyzers {
    if needs_conclusive and analyzer.kind is :quick { continue }
    if @confirmed_by(id, analyzer, @now) is some(minute) { choices.push((minute, id)) }
  }

  (_, best) = choices.min_by(((minute, id)) => (minute, day.analyzers[id].detects)) else return
  minutes = day.analyzers[best].minutes
  free_at = @free_at[Int(best)] else panic("only an analyzer in service is chosen")
  if free_at == @now {
    @start(best, :check(sample), minutes)
  } else {
    @reserve(best, :check(sample), free_at + minutes)
    @queued.add(sample)
  }
}

// Whether the load could unload by `seal_by` and closing time, if it had the analyzers to itself
// and every result that isn't yet confirmed went its way.
fn Planner.may_still_unload(self, id: LoadId) -> Bool {
  load = @dairy.day.loads[id]
  if @dairy.place(id) is :unloaded(_) | :rejected(_) { return false }
  if not @may_pass(:load(id), from: load.arrives) { return false }

  limit = @dairy.day.limit
  total = load.liters()
  mixture = @finding(:load(id))
  load.pickups.all(pickup => {
    own = verdict.finding(@dairy.book, :farm(pickup.farm), limit)
    evidence.standing(own, mixture, pickup.liters, total, limit).is_cleared()
      or @may_pass(:farm(pickup.farm), from: @now)
  })
}

// Whether the sample's passing result is in or on its way, or there's still time to get one.
fn Planner.may_pass(self, sample: Sample, from: Minute) -> Bool {
  confirmed = verdict.finding(@dairy.book, sample, @dairy.day.limit)
  if confirmed is :over(_) { return false }
  if confirmed is :within(_) or @finding(sample) is :within(_) { return true }

  deadline = @dairy.day.seal_by else @dairy.day.closes
  for id: AnalyzerId, analyzer in @dairy.day.analyzers {
    if confirmed is :suspect and analyzer.kind is :quick { continue }
    if @confirmed_by(id, analyzer, from) is some(minute) and minute <= deadline { return true }
  }

  false
}
