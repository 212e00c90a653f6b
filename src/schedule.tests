import ./input
import ./morning { FarmId }

const source = `
  {
    "opens": "06:00", "closes": "09:00", "limit": 4,
    "analyzers": [
      {"name": "A", "kind": "quick", "detects": 1, "minutes": 5, "control_every": 2},
      {"name": "B", "kind": "quick", "detects": 1, "minutes": 5, "repair_minutes": 60},
      {"name": "LC", "kind": "conclusive", "detects": 0.1, "minutes": 20}],
    "tankers": [{"name": "T1", "arrives": "06:00", "compartments": [
      {"silo": "North", "farms": {"Large": 9000, "Small": 1000}}]}]
  }
  `

const large: Sample = :farm(FarmId(0))
const small: Sample = :farm(FarmId(1))
const mixed: Sample = :load(LoadId(0))
const idle = Station {}
const faulty = Station { is_faulty: true }

// The jobs that A, B and LC start, given these pending readings.
fn jobs(readings: [(Sample, Reading)], stations: [Station], now: Minute = 360) -> List<Job?> {
  var dairy = Dairy.new(input.parse(source).0)
  dairy.admit(LoadId(0))
  for (sample, reading) in readings { dairy.record_reading(AnalyzerId(0), sample, reading) }
  runs = plan(dairy, stations, now)
  List.filled_by(3, at => runs.first_where(run => Int(run.analyzer) == at)?.job)
}

test "a farm that is too small for its mixture to clear is tested beside it" {
  expect jobs([], [idle, idle, idle]) == [:check(mixed), :check(small), none]
}

test "a failed mixture goes to a conclusive analyzer, and all its farms are screened" {
  expect jobs([(mixed, :positive)], [idle, idle, idle])
    == [:check(large), :check(small), :check(mixed)]
}

test "a control is run when the batch is full, or there's nothing else to read" {
  read = [(mixed, Reading.negative(1))]
  expect jobs(read, [Station { batch: [mixed] }, idle, idle]) == [:check(small), none, none]
  expect jobs(read, [Station { batch: [mixed, mixed] }, idle, idle])
    == [:control, :check(small), none]
  expect jobs([read[0], (small, :negative(1))], [Station { batch: [mixed] }, idle, idle])
    == [:control, none, none]
}

test "a sample waits for a busy quick analyzer, but not for a long repair" {
  busy = Station { run: Run { analyzer: AnalyzerId(0), job: :control, ends: 365 } }
  expect jobs([], [busy, faulty, idle]) == [none, :repair, none]
  expect jobs([], [faulty, faulty, idle]) == [none, :repair, :check(mixed)]
}

test "no sample is started that its control couldn't confirm by closing time" {
  expect jobs([], [idle, faulty, idle], now: 530) == [:check(mixed), none, none]
  expect jobs([], [idle, faulty, idle], now: 531) == [none, none, none]
}
