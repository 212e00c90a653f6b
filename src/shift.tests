import sim
import ./dairy
import ./drafts { Draft, conclusive, quick, tanker }
import ./generators { Sketch }
import ./morning { Analyzer }
import ./report

// All three analyzers start at 06:00, two of them finish together, and one of those is blind.
const busy = Draft {
  analyzers: [
    quick("A", 5),
    Analyzer { ..quick("B", 5), repair_minutes: 10 },
    conclusive("LC", 6, detects: 0.1),
  ],
  tankers: [
    tanker("T1", "06:00", "N", [("Byrne", 100)])
      .plus("N", [("Walsh", 20)])
      .plus("N", [("Kelly", 3)]),
  ],
}.with_residue("Walsh", 50).with_fault("B", "06:00", :low)

fn expect_same_as_in_turn(draft: Draft, pace: Duration) {
  (day, truth) = draft.parse()
  expected = draft.run()
  var told = List<(Minute, Event)>()
  result = run(day, truth, pace, (state, events) => {
    for event in events { told.push((state.now, event)) }
  })

  expect told == expected.history.events
  expect result.dairy.places == expected.dairy.places and result.dairy.silos == expected.dairy.silos
}

test "the outcome is the same however the tasks are ordered or delayed" {
  simulate(() => expect_same_as_in_turn(busy, sim.one_of([0ms, 1ms, 1s])))
}

test "any morning ends as it would with no tasks" (sketch: Sketch) {
  expect_same_as_in_turn(sketch.draft(300), 1s)
}

test "the analyzers work side by side, so the morning takes no longer than its clock says" {
  sim.set_max_delay(0ms)
  (day, truth) = busy.parse()
  started = Clock.monotonic()
  result = run(day, truth, 1s, (_, _) => {})
  expect result.dairy.tally() == dairy.Tally { released: 103, rejected: 20 }
  expect Clock.monotonic() - started == 1s * (result.now - day.opens)
}

test "a morning that is cut short leaves the undecided milk held" {
  sim.set_max_delay(0ms)
  (day, truth) = busy.parse()
  result = tasks.limit_waits(10500ms, () => run(day, truth, 1s, (_, _) => {}))
  expect result.dairy.places == [:unloaded(370, morning.SiloId(0)), :waiting, :waiting]
  expect result.dairy.tally() == dairy.Tally { held: 123 }
}

// The report as it would stand at the end of each minute in which something happens.
fn reports_by_minute(day: Morning, truth: Truth) -> List<Text> {
  var reports = List<Text>()
  _ = run(
    day,
    truth,
    0s,
    (state, _) => reports.push(report.text(state.dairy, state.kits_used(), state.now)),
  )
  reports
}

test "a morning that is cut short ends between two minutes, and never partway through one" {
  (day, truth) = busy.parse()
  reports = reports_by_minute(day, truth)
  simulate(() => {
    // This is when answers are due, so some of them may be in and others not.
    stop = 10s + 1ms * Sim.below(20)
    result = tasks.limit_waits(stop, () => run(day, truth, 1s, (_, _) => {}))
    text = report.text(result.dairy, result.kits_used(), result.now)
    expect not text.contains("having passed after silo N was sealed")
    expect reports.has(text)
  })
}
