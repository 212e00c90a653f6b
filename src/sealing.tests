// When a silo stops waiting for milk, so that it can still be tested by closing time.
import random
import server/scenarios
import ./checks { expect_no_test_lost, timeline }
import ./command { expect_output }
import ./drafts { Draft, Outcome, clean_morning, conclusive, strip, tanker }
import ./generators { Crowd, Sketch, Yard, all_day, busy_morning, opens }
import ./morning { FarmId }
import ./station { Run }

test "a load that passes in its silo's last minute still unloads" {
  expect timeline(clean_morning([5], [("06:00", "N"), ("08:40", "N")]))
    == "loads 06:10 08:50, silos 09:00, ends 09:00"
}

test "a silo doesn't wait at all for a load that would pass a minute later, whatever seal_by is" {
  draft = clean_morning([5], [("06:00", "N"), ("08:41", "N")])
  expect timeline(Draft { ..draft, seal_by: each(none, "08:58", "12:00") })
    == "loads 06:10 late, silos 06:20, ends 08:51"
}

test "a slow analyzer makes a silo's last minute earlier" {
  var draft = clean_morning([20], [("06:00", "N"), ("08:00", "N")])
  draft.analyzers[0].kind = :conclusive
  expect timeline(draft) == "loads 06:40 late, silos 07:20, ends 08:40"
}

test "a queue of loads doesn't keep a silo open past its last minute" {
  expect timeline(clean_morning([5], [("06:00", "N"), ("08:40", "N"), ("08:40", "N")]))
    == "loads 06:10 late late, silos 09:00, ends 09:00"
}

test "a silo whose first milk comes too late for its test still takes loads" {
  expect timeline(clean_morning([5, 5], [("08:45", "N"), ("08:48", "N")]))
    == "loads 08:55 08:58, silos held, ends 08:58"
}

// N waits for a load that the second analyzer passes at 08:50. The first has read two loads for E
// by 08:47, and is then idle, with a third to come.
const busy_end: List<(Str, Str)> = [
  ("06:00", "N"),
  ("08:37", "E"),
  ("08:38", "N"),
  ("08:42", "E"),
  ("08:48", "E"),
]

test "neither a load nor an early control takes the time that a silo needs" {
  expect timeline(clean_morning([5, 6], busy_end))
    == "loads 06:10 09:00 08:50 09:00 held, silos 09:00 held, ends 09:00"
}

test "an analyzer isn't kept idle for a silo that another could test just as late" {
  expect timeline(clean_morning([5, 5], busy_end))
    == "loads 06:10 08:52 08:48 08:52 held, silos 08:58 held, ends 08:58"
}

test "of two silos that would both need the last turn, the one with the later milk doesn't wait" {
  (first, second) = each(("N", "S"), ("S", "N"))
  loads = [("06:00", first), ("06:20", second), ("08:40", "N"), ("08:40", "S")]
  expect timeline(clean_morning([5], loads))
    == "loads 06:10 06:30 late late, silos 09:00 06:40, ends 09:00"
}

test "a silo may wait for the last turn if the silo ahead of it will be done by then" {
  expect timeline(
    clean_morning([5], [("06:00", "N"), ("06:20", "S"), ("07:00", "N"), ("08:40", "S")])
  ) == "loads 06:10 06:30 07:10 08:50, silos 07:20 09:00, ends 09:00"
}

test "a silo that gets its first milk in another's last minute doesn't take its turn" {
  expect timeline(clean_morning([5], [("06:00", "N"), ("08:35", "S"), ("08:36", "N")]))
    == "loads 06:10 08:50 08:50, silos 09:00 held, ends 09:00"
}

test "a failed control or a positive screen near closing time can still leave a silo held" {
  draft = clean_morning([5], [("06:00", "N"), ("08:40", "N")])
  expect timeline(each(draft.with_fault("A0", "08:51", :low), draft.with_dirty_silo("N", 2)))
    == "loads 06:10 08:50, silos held, ends 09:00"
}

// Whether N, which has milk and a load waiting, is sealed at 08:20 while a slow analyzer is reading
// this sample. A fast one is idle, so its last minute is 08:50.
fn is_sealed_while_reading(sample: Sample, ends: Minute) -> Bool {
  draft = Draft {
    analyzers: [conclusive("Fast", 5), conclusive("Slow", 20)],
    tankers: [
      tanker("T1", "06:00", "N", [("Walsh", 1)]),
      tanker("T2", "06:01", "N", [("Byrne", 1)]),
    ],
  }

  var dairy = Dairy.new(draft.parse().0)
  dairy.record_reading(AnalyzerId(0), :load(LoadId(0)), :undetected(1))
  dairy.record_control(AnalyzerId(0), true)
  dairy.admit(LoadId(0))
  dairy.settle_load(LoadId(0), 370)
  dairy.admit(LoadId(1))
  busy = Station { run: Run { analyzer: AnalyzerId(1), job: :check(sample), ends } }
  silos_to_seal(dairy, [Station {}, busy], 500).has(SiloId(0))
}

test "a silo waits for a load that is being read only if its control could be done in time" {
  expect not is_sealed_while_reading(:load(LoadId(1)), 510)
  expect is_sealed_while_reading(:load(LoadId(1)), 511)
}

test "a silo still waits for a load whose mixture could clear a farm sooner than its own sample" {
  expect not is_sealed_while_reading(:farm(FarmId(1)), 520)
}

test "a load that comes too late for its silo's test is held on its tanker" with scenarios {
  draft = Draft {
    analyzers: [strip],
    tankers: [
      tanker("Mallow", "06:00", "North", [("Byrne", 20_000)]),
      tanker("Fermoy", "08:50", "North", [("Doyle", 1000)]),
    ],
  }

  stdout = """
    The morning's milk at 09:00, against a limit of 4 µg/kg

    Released loads
      Mallow/1: unloaded into silo North at 06:10
        (mixture)  20,000 L  has at most 1 µg/kg
        Byrne      20,000 L  cleared by the mixture

    Held loads
      Fermoy/1: on its tanker, having passed after silo North was sealed
        (mixture)  1,000 L  has at most 1 µg/kg
        Doyle      1,000 L  cleared by the mixture

    Silos
      North: released at 06:20
        20,000 L from Mallow/1
        Its sample has at most 1 µg/kg

    Totals
      Released   20,000 L
      Rejected        0 L
      Held        1,000 L
      Collected  21,000 L

    """
  expect_output(draft, exit_code: 1, stdout: stdout)
}

type Slack = Int where 0 <= it <= 30

test "unless a control fails, a silo never loses its test by waiting for more milk" (
  given: Sketch,
  crowd: Crowd,
  yard: Yard,
  slack: Slack,
) {
  // The lab closes soon after one of the loads would have unloaded.
  sketch = each(given, given.crowded(crowd))
  list: Yard? = each(none, yard)
  for place in sketch.draft(all_day, list).run().dairy.places {
    if place is :unloaded(minute, _) {
      expect_no_test_lost(sketch.draft(minute + slack - opens, list).run())
    }
  }
}

test "on a busy morning, no silo loses its test, and none shuts out a load that passes in time" (
  seed: u64,
) {
  var rng = random.new(seed)
  outcome = busy_morning(edit rng, slowest: 8, tankers: 40, silos: 8).run()
  expect_no_test_lost(outcome)

  Outcome { dairy: result, history, .. } = outcome
  for id: LoadId, load in result.day.loads {
    silo = load.silo else panic("each load names one")
    if result.place(id) is :waiting and result.silo(silo) is not :filling {
      expect not history.had_passed(id, history.last_minute(silo))
    }
  }
}
