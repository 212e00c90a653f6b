// What the schedule plans on. It supposes that the controls to come are good, and that a run in
// progress finds nothing, which lets a small farm be tested side by side with its mixture.
import ./dairy { Dairy }
import ./evidence { Finding, Reading }
import ./morning { AnalyzerId, FarmId, LoadId, Sample }
import ./station { Run, Station }

pub type Outlook { pub readonly dairy: read Dairy, running: Map<Sample, AnalyzerId> }

pub fn Outlook.new(dairy: Dairy, stations: [Station]) -> Outlook {
  from dairy

  var outlook = Outlook { dairy, running: Map() }
  for station in stations {
    if station.run is some(run) { outlook.add(run) }
  }

  outlook
}

// Takes account of a run that has started.
pub fn Outlook.add(edit self, run: Run) {
  if run.job is :check(sample) { @running[sample] = run.analyzer }
}

fn Outlook.readings(self, sample: Sample) -> List<Reading> {
  var readings = @dairy.book.not_void(sample)
  if @running.get(sample) is some(id) {
    analyzer = @dairy.day.analyzers[id]
    readings.push(match analyzer.kind {
      :quick => :negative(analyzer.detects)
      :conclusive => :undetected(analyzer.detects)
    })
  }

  readings
}

pub fn Outlook.finding(self, sample: Sample) -> Finding {
  evidence.finding(@readings(sample), @dairy.day.limit)
}

fn Outlook.has_failed(self, sample: Sample) -> Bool {
  evidence.has_failed(@readings(sample), @dairy.day.limit)
}

// Whether a load can't pass without a clean reading of a farm's own sample. That's so if the farm
// has screened positive, or is too small a share for a mixture that reads clean.
fn Outlook.needs_farm(self, own: [Reading], mixture: Finding, liters: Int, total: Int) -> Bool {
  own.has(:positive)
    or (mixture is :within(ceiling)
      and not evidence.is_share_large_enough(liters, total, ceiling, @dairy.day.limit))
}

pub data FarmTest { farm: FarmId, is_needed_to_pass: Bool }

// The load's farms that still have to be tested. If it hasn't read clean, or it or its silo has
// failed, that's all of them, and otherwise it's those that it needs in order to pass.
pub fn Outlook.farm_tests(self, id: LoadId) -> List<FarmTest> {
  load = @dairy.day.loads[id]
  total = load.liters()
  mixture = @finding(:load(id))
  is_traced = mixture is not :within(_)
    or @has_failed(:load(id))
    or (@dairy.place(id) is :unloaded(_, silo) and @has_failed(:silo(silo)))

  var tests = List<FarmTest>()
  for pickup in load.pickups {
    own = @readings(:farm(pickup.farm))
    if evidence.finding(own, @dairy.day.limit) is :within(_) | :over(_) { continue }
    is_needed_to_pass = @needs_farm(own, mixture, pickup.liters, total)
    if is_needed_to_pass or is_traced {
      tests.push(FarmTest { farm: pickup.farm, is_needed_to_pass })
    }
  }

  tests
}

// The samples that have to pass for a mixture of these loads to move: its own, and those of the
// farms that it needs. Milk that has read over the limit has none.
pub fn Outlook.needs(self, mixture: Sample, loads: [LoadId]) -> List<Sample> {
  if @finding(mixture) is :over(_) { return [] }
  var samples: List<Sample> = [mixture]
  for id in loads {
    load = @dairy.day.loads[id]
    total = load.liters()
    found = @finding(:load(id))
    for pickup in load.pickups {
      own = @readings(:farm(pickup.farm))
      if evidence.finding(own, @dairy.day.limit) is :over(_) { return [] }
      if @needs_farm(own, found, pickup.liters, total) { samples.push(:farm(pickup.farm)) }
    }
  }

  samples
}

// The analyzers that are reading the sample, or have a reading of it to confirm.
pub fn Outlook.awaited(self, sample: Sample) -> List<AnalyzerId> {
  book = @dairy.book
  var analyzers = book.entries_for(sample)
    .filter(entry => book.status(entry) is :pending)
    .map(entry => entry.analyzer)
  if @running.get(sample) is some(id) { analyzers.push(id) }
  analyzers
}

// The analyzer's latest reading of the sample is within the limit.
pub fn Outlook.has_read_clean(self, id: AnalyzerId, sample: Sample) -> Bool {
  entry = @dairy.book.entries_for(sample).last_where(each => each.analyzer == id)
  entry?.reading.ceiling() is some(level) and level <= @dairy.day.limit
}
