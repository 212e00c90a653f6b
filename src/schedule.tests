import ./drafts { Draft, TankerDraft, conclusive, lc_ms, milk_for, quick, tanker }
import ./evidence { Reading }
import ./generators { Machine, Sketch, all_day, opens }
import ./morning { Analyzer, FarmId, Morning }
import ./station { Job }

const one_load = Draft {
  analyzers: [
    Analyzer { ..quick("A", 5), control_every: 2 },
    Analyzer { ..quick("B", 5), repair_minutes: 60 },
    lc_ms,
  ],
  tankers: [tanker("T1", "06:00", "North", [("Large", 9000), ("Small", 1000)])],
}

const large: Sample = :farm(FarmId(0))
const small: Sample = :farm(FarmId(1))
const mixed: Sample = :load(LoadId(0))
const idle = Station {}
const faulty = Station { is_faulty: true }

// The jobs that A, B and LC-MS start, given these pending readings.
fn jobs(readings: [(Sample, Reading)], stations: [Station], now: Minute = 360) -> List<Job?> {
  var dairy = Dairy.new(one_load.parse().0)
  dairy.admit(LoadId(0))
  for (sample, reading) in readings { dairy.record_reading(AnalyzerId(0), sample, reading) }
  runs = plan(dairy, stations, now)
  List.filled_by(3, at => runs.first_where(run => Int(run.analyzer) == at)?.job)
}

test "a farm that is too small for its mixture to clear is tested beside it" {
  expect jobs([], [idle, idle, idle]) == [:check(mixed), :check(small), none]
}

test "a failed mixture goes to a conclusive analyzer, and all its farms are screened" {
  expect jobs([(mixed, :positive)], [idle, idle, idle])
    == [:check(large), :check(small), :check(mixed)]
}

test "a control is run when the batch is full, or there's nothing else to read" {
  read = [(mixed, Reading.negative(1))]
  expect jobs(read, [Station { batch: [mixed] }, idle, idle]) == [:check(small), none, none]
  expect jobs(read, [Station { batch: [mixed, mixed] }, idle, idle])
    == [:control, :check(small), none]
  expect jobs([read[0], (small, :negative(1))], [Station { batch: [mixed] }, idle, idle])
    == [:control, none, none]
}

test "a sample waits for a busy quick analyzer, but not for a long repair" {
  busy = Station { run: Run { analyzer: AnalyzerId(0), job: :control, ends: 365 } }
  expect jobs([], [busy, faulty, idle]) == [none, :repair, none]
  expect jobs([], [faulty, faulty, idle]) == [none, :repair, :check(mixed)]
}

test "no sample is started that its control couldn't confirm by closing time" {
  expect jobs([], [idle, faulty, idle], now: 530) == [:check(mixed), none, none]
  expect jobs([], [idle, faulty, idle], now: 531) == [none, none, none]
}

test "a repair is started if it ends by closing time" {
  expect jobs([], [faulty, faulty, faulty], now: 480) == [none, :repair, none]
  expect jobs([], [faulty, faulty, faulty], now: 481) == [none, none, none]
}

test "no farm is tested while its mixture is still queued" {
  busy = Station { run: Run { analyzer: AnalyzerId(0), job: :control, ends: 389 } }
  expect jobs([], [busy, faulty, idle]) == [none, :repair, none]
}

const crowded = Draft {
  analyzers: ["A", "B", "C", "D"].map(name => conclusive(name, 5)) + [drafts.strip],
  tankers: [
    tanker("Last", "06:03", "S", [("Daly", 1)]),
    tanker("Next", "06:02", "S", [("Kelly", 1)]),
    tanker("Good", "06:01", "N", [("Byrne", 1)]),
    tanker("Bad", "06:00", "N", [("Walsh", 1)]),
  ],
}

const walsh: Sample = :farm(FarmId(0))
const byrne: Sample = :farm(FarmId(1))
const north: Sample = :silo(SiloId(0))
const next: Sample = :load(LoadId(2))
const last: Sample = :load(LoadId(3))

fn crowded_day() -> Morning { crowded.parse().0 }

// The first load has been rejected, the second is in a sealed silo, and two more are waiting.
fn crowded_dairy(day: Morning) -> Dairy {
  var dairy = Dairy.new(day)
  dairy.record_reading(AnalyzerId(0), :load(LoadId(0)), :measured(9))
  dairy.record_reading(AnalyzerId(0), :load(LoadId(1)), :undetected(1))
  dairy.record_control(AnalyzerId(0), true)
  for at in 0..4 {
    dairy.admit(LoadId(at))
    dairy.settle_load(LoadId(at), 370)
  }

  dairy.seal(SiloId(0))
  dairy
}

// The jobs that are started if only the first `working` analyzers are in service.
fn first_jobs(dairy: Dairy, working: Int) -> List<Job> {
  plan(dairy, List.filled_by(5, at => if at < working { idle } else { faulty }), 370)
    .map(run => run.job)
}

test "sealed silos come first, then loads in order of arrival, and then tracing" {
  working = each(1..=4)
  expect first_jobs(crowded_dairy(crowded_day()), working)
    == [north, next, last, walsh].first_items(working).map(sample => Job.check(sample))
}

test "a positive screen that holds a silo is settled ahead of the loads" {
  var dairy = crowded_dairy(crowded_day())
  dairy.record_reading(AnalyzerId(4), byrne, :positive)
  expect first_jobs(dairy, 3) == [:check(north), :check(byrne), :check(next)]
}

test "a failed silo's farm is traced after the loads, unless it's also in one of them" {
  var day = crowded_day()
  is_in_yard = each(false, true)
  if is_in_yard { day.loads[3].pickups = copy day.loads[1].pickups }
  var dairy = crowded_dairy(day)
  dairy.record_reading(AnalyzerId(4), north, :positive)
  order = if is_in_yard { [north, byrne, next, last] } else { [north, next, last, byrne] }
  expect first_jobs(dairy, 4) == order.map(sample => Job.check(sample))
}

test "a farm in the yard doesn't overtake an earlier one that is being traced" {
  var day = crowded_day()
  day.loads[0].pickups.extend(copy day.loads[3].pickups)
  expect first_jobs(crowded_dairy(day), 4)
    == [north, next, last, walsh].map(sample => Job.check(sample))
}

test "of two analyzers that would answer together, the more sensitive is chosen" {
  var day = crowded_day()
  day.analyzers[2].detects = 0.5
  runs = plan(crowded_dairy(day), [idle, idle, idle, idle, idle], 370)
  expect runs[0] == Run { analyzer: AnalyzerId(2), job: :check(north), ends: 375 }
}

test "a slow analyzer takes a sample once the queue for a quick one is longer than its run" {
  // A can confirm the silo at 06:20, and then the two loads at 06:25 and 06:30. B takes till 06:28.
  var day = crowded_day()
  day.analyzers[1].minutes = 9
  expect first_jobs(crowded_dairy(day), 2) == [:check(north), :check(last)]
}

// Whether the analyzer runs its control, rather than trace Walsh, once it has these readings. Strip
// has confirmed the `earlier` ones, and the other analyzers are busy with the silo and the loads.
// The load that is next has a small share from Daly.
fn is_control_first(
  at: Int,
  readings: [(Sample, Reading)],
  earlier: [(Sample, Reading)] = [],
) -> Bool {
  var day = crowded_day()
  day.loads[2].pickups[0].liters = 9
  day.loads[2].pickups.extend(copy day.loads[3].pickups)
  var dairy = crowded_dairy(day)
  for (sample, reading) in earlier { dairy.record_reading(AnalyzerId(4), sample, reading) }
  dairy.record_control(AnalyzerId(4), true)
  for (sample, reading) in readings { dairy.record_reading(AnalyzerId(at), sample, reading) }

  var stations = List.filled(5, faulty), free: List<Int> = [3, 2, 1]
  stations[at] = Station { batch: readings.map(each => each.0) }
  for sample in [north, next, last].filter(each => not readings.any(read => read.0 == each)) {
    other = free.pop() else panic("there's one for each")
    stations[other] = Station {
      run: Run { analyzer: AnalyzerId(other), job: :check(sample), ends: 400 },
    }
  }

  job = plan(dairy, stations, 370).first_where(run => Int(run.analyzer) == at)?.job
  expect job == Job.control or job == Job.check(walsh)
  job == Job.control
}

const kelly: Sample = :farm(FarmId(2))
const daly: Sample = :farm(FarmId(3))
const daly_passed: List<(Sample, Reading)> = [(daly, :negative(1))]

test "a clean reading that a waiting load or a sealed silo needs is confirmed before any tracing" {
  clean = each(Reading.undetected(1), Reading.measured(4))
  expect is_control_first(0, [(each(north, last), clean)], daly_passed)
  expect is_control_first(0, [(daly, clean)])
  expect is_control_first(0, [(byrne, clean)], daly_passed + [(byrne, :positive)])
}

test "a reading of a farm that its mixture clears brings no control forward" {
  expect not is_control_first(0, [(each(byrne, kelly), :undetected(1))], daly_passed)
}

test "a positive screen, a high reading or the clean part of a bad load brings no control forward" {
  expect not is_control_first(4, [(last, :positive)], daly_passed)
  expect not is_control_first(0, [(last, :measured(4.01))], daly_passed)
  expect not is_control_first(0, [(next, :undetected(1)), (daly, :measured(9))])
}

// A is busy until 06:05, and B is idle. Three mixtures have failed, and two of them are Kelly's.
fn jobs_for_shared_farm(minutes_on_b: Int) -> List<Job> {
  var day = crowded_day()
  day.analyzers = [quick("A", 5), quick("B", minutes_on_b)]
  day.loads[1].pickups = copy day.loads[2].pickups
  var dairy = Dairy.new(day)
  for at in 1..4 {
    dairy.admit(LoadId(at))
    dairy.record_reading(AnalyzerId(0), :load(LoadId(at)), :positive)
  }

  busy = Station { run: Run { analyzer: AnalyzerId(0), job: :control, ends: 365 } }
  plan(dairy, [busy, idle], 360).map(run => run.job)
}

test "a farm that is in two loads takes one place in the queue" {
  // A can confirm Kelly at 06:15, and then Daly at 06:20.
  expect jobs_for_shared_farm(9) == [:check(:farm(FarmId(3)))]
  expect jobs_for_shared_farm(11) == []
}

test "a failed silo has only the farms that went into it tested" {
  // Walsh has the second load rejected, so Kelly's milk never gets there.
  tankers = [
    tanker("T1", "06:00", "North", [("Byrne", 100)]).plus("North", [("Kelly", 900), ("Walsh", 1)]),
  ]
  draft = Draft { ..one_load, tankers }.with_residue("Walsh", 9).with_dirty_silo("North", 9)
  result = draft.run().dairy
  expect result.silos[0] is :rejected(_) and result.day.farms == ["Byrne", "Kelly", "Walsh"]
  expect List.filled_by(3, at => result.book.entries_for(:farm(FarmId(at))).is_empty())
    == [false, true, false]
}

type QueueSize = Int where 1 <= it <= 30

test "a queue of loads is answered as early as the analyzers and their controls allow" (
  sketch: Sketch,
  machine: Machine,
  size: QueueSize,
) {
  compartments = List.filled_by(size, at => milk_for("S", [("F{at}", 1)]))
  bench = sketch.with_conclusive(machine).draft(all_day)
  draft = Draft {
    closes: bench.closes,
    limit: bench.limit,
    analyzers: bench.analyzers,
    tankers: [TankerDraft { name: "T1", arrives: "06:00", compartments }],
  }

  history = draft.run().history
  day = history.day

  // An answer is a reading and one control. These are all that each analyzer could give, flat out.
  possible = day.analyzers.flat_map(
    analyzer => List.filled_by(
      size,
      earlier => opens + analyzer.minutes * (earlier + earlier / analyzer.control_every + 2),
    )
  )

  var answers = List<Int>()
  for (minute, event) in history.events {
    if event is :has_read(id, :load(_), _) { answers.push(minute + day.analyzers[id].minutes) }
  }

  expect answers.sorted() == possible.sorted()[..size]
}
