// When a silo stops waiting for milk, so that it can still be tested by closing time.
import random
import ./helpers { Crowd, Sketch, Yard, all_day, opens, run_text }
import ./hindsight { History }
import ./morning { clock_time }

// A clean morning from 06:00 to 09:00. It has a quick analyzer for each of `minutes`, and a load
// for each time and silo, which has one farm.
pub fn morning_of(minutes: [Int], loads: [(Str, Str)], fields: Str = "") -> Text {
  analyzers = List.filled_by(
    minutes.size,
    at => "\{\"name\": \"A{at}\", \"kind\": \"quick\", \"detects\": 1, \"minutes\": {minutes[at]}}",
  )
  tankers = List.filled_by(loads.size, at => {
    (arrives, silo) = loads[at]
    compartment = "\{\"silo\": \"{silo}\", \"farms\": \{\"F{at}\": 1000}}"
    "\{\"name\": \"T{at}\", \"arrives\": \"{arrives}\", \"compartments\": [{compartment}]}"
  })

  "\{\"opens\": \"06:00\", \"closes\": \"09:00\", \"limit\": 4, {fields}"
    + "\"analyzers\": [{analyzers.join(", ")}], \"tankers\": [{tankers.join(", ")}]}"
}

// When each load unloaded and each silo was released, and when the morning's work ended.
pub fn outcome(source: Str) -> Text {
  (result, events) = run_text(source)
  loads = List.filled_by(result.places.size, at => {
    if result.places[at] is :unloaded(minute, _) { return clock_time(minute) }
    found = verdict.for_load(result.book, LoadId(at), result.day.loads[at], result.day.limit)
    if found is :pass { "late" } else { "held" }
  })

  silos =
    result.silos.map(silo => if silo is :released(minute) { clock_time(minute) } else { "held" })
  (end, _) = events.last() else panic("a tanker came")
  "loads {loads.join(" ")}, silos {silos.join(" ")}, ends {clock_time(end)}"
}

test "a load that passes in its silo's last minute still unloads" {
  expect outcome(morning_of([5], [("06:00", "N"), ("08:40", "N")]))
    == "loads 06:10 08:50, silos 09:00, ends 09:00"
}

test "a silo doesn't wait at all for a load that would pass a minute later, whatever seal_by is" {
  seal_by = each("", `"seal_by": "08:58", `, `"seal_by": "12:00", `)
  expect outcome(morning_of([5], [("06:00", "N"), ("08:41", "N")], seal_by))
    == "loads 06:10 late, silos 06:20, ends 08:51"
}

test "a slow analyzer makes a silo's last minute earlier" {
  source = morning_of([20], [("06:00", "N"), ("08:00", "N")]).replace("quick", "conclusive")
  expect outcome(source) == "loads 06:40 late, silos 07:20, ends 08:40"
}

test "a queue of loads doesn't keep a silo open past its last minute" {
  expect outcome(morning_of([5], [("06:00", "N"), ("08:40", "N"), ("08:40", "N")]))
    == "loads 06:10 late late, silos 09:00, ends 09:00"
}

test "a silo whose first milk comes too late for its test still takes loads" {
  expect outcome(morning_of([5, 5], [("08:45", "N"), ("08:48", "N")]))
    == "loads 08:55 08:58, silos held, ends 08:58"
}

// N waits for a load that the second analyzer passes at 08:50. The first has read two loads for E
// by 08:47, and is then idle, with a third to come.
const busy_end: List<(Str, Str)> = [
  ("06:00", "N"),
  ("08:37", "E"),
  ("08:38", "N"),
  ("08:42", "E"),
  ("08:48", "E"),
]

test "neither a load nor an early control takes the time that a silo needs" {
  expect outcome(morning_of([5, 6], busy_end))
    == "loads 06:10 09:00 08:50 09:00 held, silos 09:00 held, ends 09:00"
}

test "an analyzer isn't kept idle for a silo that another could test just as late" {
  expect outcome(morning_of([5, 5], busy_end))
    == "loads 06:10 08:52 08:48 08:52 held, silos 08:58 held, ends 08:58"
}

test "of two silos that would both need the last turn, the one with the later milk doesn't wait" {
  (first, second) = each(("N", "S"), ("S", "N"))
  loads = [("06:00", first), ("06:20", second), ("08:40", "N"), ("08:40", "S")]
  expect outcome(morning_of([5], loads))
    == "loads 06:10 06:30 late late, silos 09:00 06:40, ends 09:00"
}

test "a silo may wait for the last turn if the silo ahead of it will be done by then" {
  expect outcome(morning_of([5], [("06:00", "N"), ("06:20", "S"), ("07:00", "N"), ("08:40", "S")]))
    == "loads 06:10 06:30 07:10 08:50, silos 07:20 09:00, ends 09:00"
}

test "a silo that gets its first milk in another's last minute doesn't take its turn" {
  expect outcome(morning_of([5], [("06:00", "N"), ("08:35", "S"), ("08:36", "N")]))
    == "loads 06:10 08:50 08:50, silos 09:00 held, ends 09:00"
}

test "a failed control or a positive screen near closing time can still leave a silo held" {
  simulation = each(
    `"simulation": {"faults": [{"analyzer": "A0", "from": "08:51", "reads": "low"}]}, `,
    `"simulation": {"silos": {"N": 2}}, `,
  )
  expect outcome(morning_of([5], [("06:00", "N"), ("08:40", "N")], simulation))
    == "loads 06:10 08:50, silos held, ends 09:00"
}

// Each silo gets its test if there were time and kits for it, after those of the silos that got
// milk earlier, when its first milk came or else when the last control failed.
pub fn expect_no_test_lost(source: Str) {
  (result, events) = run_text(source)
  history = History { day: result.day, events }
  last_failure = events.last_where(((_, event)) => event is :control_failed(_, _))?.0 else opens
  for silo: SiloId, _ in result.day.silos {
    now = max(history.first_milk(silo) else continue, last_failure)
    ahead = history.earlier_silos(silo)
      .count(other => not (history.tested_at(:silo(other)) is some(start) and start < now))
    if history.room(now, from: now) > ahead {
      expect not result.book.trusted(:silo(silo)).is_empty()
    }
  }
}

type Slack = Int where 0 <= it <= 30

test "unless a control fails, a silo never loses its test by waiting for more milk" (
  given: Sketch,
  crowd: Crowd,
  yard: Yard,
  slack: Slack,
) {
  // The lab closes soon after one of the loads would have unloaded.
  sketch = each(given, given.crowded(crowd))
  list: Yard? = each(none, yard)
  for place in run_text(sketch.json(all_day, list)).0.places {
    if place is :unloaded(minute, _) {
      expect_no_test_lost(sketch.json(minute + slack - opens, list))
    }
  }
}

test "on a busy morning, no silo loses its test, and none shuts out a load that passes in time" (
  seed: u64,
) {
  var rng = random.new(seed)
  minutes = List.filled_by(1 + rng.below(4), _ => 1 + rng.below(8))
  silos = 1 + rng.below(8)
  first = opens + rng.below(150)
  loads = List.filled_by(
    1 + rng.below(40),
    _ => (clock_time(first + rng.below(9 * 60 - first)), "S{rng.below(silos)}"),
  )
  source = morning_of(minutes, loads.map(load => (load.0[..], load.1[..])))
  expect_no_test_lost(source)

  (result, events) = run_text(source)
  history = History { day: result.day, events }
  for id: LoadId, load in result.day.loads {
    silo = load.silo else panic("each load names one")
    if result.place(id) is :waiting and result.silo(silo) is not :filling {
      expect not history.had_passed(id, history.last_minute(silo))
    }
  }
}
