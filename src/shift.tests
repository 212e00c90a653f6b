import sim
import ./dairy
import ./helpers { Sketch, run_in_turn }
import ./input
import ./report

// All three analyzers start at 06:00, two of them finish together, and one of those is blind.
const busy = `
  {
    "opens": "06:00", "closes": "09:00", "limit": 4,
    "analyzers": [
      {"name": "A", "kind": "quick", "detects": 1, "minutes": 5},
      {"name": "B", "kind": "quick", "detects": 1, "minutes": 5, "repair_minutes": 10},
      {"name": "LC", "kind": "conclusive", "detects": 0.1, "minutes": 6}],
    "tankers": [{"name": "T1", "arrives": "06:00", "compartments": [
      {"silo": "N", "farms": {"Byrne": 100}},
      {"silo": "N", "farms": {"Walsh": 20}},
      {"silo": "N", "farms": {"Kelly": 3}}]}],
    "simulation": {
      "farms": {"Walsh": 50}, "faults": [{"analyzer": "B", "from": "06:00", "reads": "low"}]}
  }
  `

fn expect_same_as_in_turn(source: Str, pace: Duration) {
  (day, truth) = input.parse(source)
  (expected, expected_events) = run_in_turn(day, truth)
  var told = List<(Minute, Event)>()
  result = run(day, truth, pace, (state, events) => {
    for event in events { told.push((state.now, event)) }
  })

  expect told == expected_events
  expect result.dairy.places == expected.places and result.dairy.silos == expected.silos
}

test "the outcome is the same however the tasks are ordered or delayed" {
  simulate(() => expect_same_as_in_turn(busy, sim.one_of([0ms, 1ms, 1s])))
}

test "any morning ends as it would with no tasks" (sketch: Sketch) {
  expect_same_as_in_turn(sketch.json(300), 1s)
}

test "the analyzers work side by side, so the morning takes no longer than its clock says" {
  sim.set_max_delay(0ms)
  (day, truth) = input.parse(busy)
  started = Clock.monotonic()
  result = run(day, truth, 1s, (_, _) => {})
  expect result.dairy.tally() == dairy.Tally { released: 103, rejected: 20 }
  expect Clock.monotonic() - started == 1s * (result.now - day.opens)
}

test "a morning that is cut short leaves the undecided milk held" {
  sim.set_max_delay(0ms)
  (day, truth) = input.parse(busy)
  result = tasks.limit_waits(10500ms, () => run(day, truth, 1s, (_, _) => {}))
  expect result.dairy.places == [:unloaded(370, morning.SiloId(0)), :waiting, :waiting]
  expect result.dairy.tally() == dairy.Tally { held: 123 }
}

// The report as it would stand at the end of each minute in which something happens.
fn reports_by_minute(day: Morning, truth: Truth) -> List<Text> {
  var reports = List<Text>()
  _ = run(
    day,
    truth,
    0s,
    (state, _) => reports.push(report.text(state.dairy, state.kits_used(), state.now)),
  )
  reports
}

test "a morning that is cut short ends between two minutes, and never partway through one" {
  (day, truth) = input.parse(busy)
  reports = reports_by_minute(day, truth)
  simulate(() => {
    // This is when answers are due, so some of them may be in and others not.
    stop = 10s + 1ms * Sim.below(20)
    result = tasks.limit_waits(stop, () => run(day, truth, 1s, (_, _) => {}))
    text = report.text(result.dairy, result.kits_used(), result.now)
    expect not text.contains("having passed after silo N was sealed")
    expect reports.has(text)
  })
}
