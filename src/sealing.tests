// When a silo stops waiting for milk, so that it can still be tested by closing time.
import random
import ./helpers { Crowd, Sketch, all_day, opens, run_text }
import ./hindsight { History }
import ./verdict
import ./morning { LoadId, SiloId, clock_time }

// A clean morning from 06:00 to 09:00. It has a quick analyzer for each of `minutes`, and a load
// for each time and silo, which has one farm.
fn morning_of(minutes: [Int], loads: [(Str, Str)], fields: Str = "") -> Text {
  analyzers = List.filled_by(
    minutes.size,
    at => "\{\"name\": \"A{at}\", \"kind\": \"quick\", \"detects\": 1, \"minutes\": {minutes[at]}}",
  )
  tankers = List.filled_by(loads.size, at => {
    (arrives, silo) = loads[at]
    compartment = "\{\"silo\": \"{silo}\", \"farms\": \{\"F{at}\": 1000}}"
    "\{\"name\": \"T{at}\", \"arrives\": \"{arrives}\", \"compartments\": [{compartment}]}"
  })

  "\{\"opens\": \"06:00\", \"closes\": \"09:00\", \"limit\": 4, {fields}"
    + "\"analyzers\": [{analyzers.join(", ")}], \"tankers\": [{tankers.join(", ")}]}"
}

// When each load unloaded and each silo was released, and when the morning's work ended.
fn outcome(source: Str) -> Text {
  (result, events) = run_text(source)
  loads = List.filled_by(result.places.size, at => {
    if result.places[at] is :unloaded(minute) { return clock_time(minute) }
    found = verdict.for_load(result.book, LoadId(at), result.day.loads[at], result.day.limit)
    if found is :pass { "late" } else { "held" }
  })

  silos =
    result.silos.map(silo => if silo is :released(minute) { clock_time(minute) } else { "held" })
  (end, _) = events.last() else panic("a tanker came")
  "loads {loads.join(" ")}, silos {silos.join(" ")}, ends {clock_time(end)}"
}

test "a load that passes in its silo's last minute still unloads" {
  expect outcome(morning_of([5], [("06:00", "N"), ("08:40", "N")]))
    == "loads 06:10 08:50, silos 09:00, ends 09:00"
}

test "a silo doesn't wait at all for a load that would pass a minute later, whatever seal_by is" {
  seal_by = each("", `"seal_by": "08:58", `, `"seal_by": "12:00", `)
  expect outcome(morning_of([5], [("06:00", "N"), ("08:41", "N")], seal_by))
    == "loads 06:10 late, silos 06:20, ends 08:51"
}

test "a slow analyzer makes a silo's last minute earlier" {
  source = morning_of([20], [("06:00", "N"), ("08:00", "N")]).replace("quick", "conclusive")
  expect outcome(source) == "loads 06:40 late, silos 07:20, ends 08:40"
}

test "a queue of loads doesn't keep a silo open past its last minute" {
  expect outcome(morning_of([5], [("06:00", "N"), ("08:40", "N"), ("08:40", "N")]))
    == "loads 06:10 late late, silos 09:00, ends 09:00"
}

test "a silo whose first milk comes too late for its test still takes loads" {
  expect outcome(morning_of([5, 5], [("08:45", "N"), ("08:48", "N")]))
    == "loads 08:55 08:58, silos held, ends 08:58"
}

// Each silo gets its test if there was time for it, after those of the silos that got milk earlier,
// when its first milk came or else when the last control failed.
fn expect_no_test_lost(source: Str) {
  (result, events) = run_text(source)
  history = History { day: result.day, events }
  last_failure = events.last_where(((_, event)) => event is :control_failed(_, _))?.0 else opens
  for silo: SiloId, _ in result.day.silos {
    now = max(history.first_milk(silo) else continue, last_failure)
    ahead = history.earlier_silos(silo)
      .count(other => not (history.tested_at(:silo(other)) is some(start) and start < now))
    if history.room(now, from: now) > ahead {
      expect not result.book.trusted(:silo(silo)).is_empty()
    }
  }
}

type Slack = Int where 0 <= it <= 30

test "unless a control fails, a silo never loses its test by waiting for more milk" (
  given: Sketch,
  crowd: Crowd,
  slack: Slack,
) {
  // The lab closes soon after one of the loads would have unloaded.
  sketch = each(given, given.crowded(crowd))
  for place in run_text(sketch.json(all_day)).0.places {
    if place is :unloaded(minute) { expect_no_test_lost(sketch.json(minute + slack - opens)) }
  }
}

test "no silo loses its test to a long queue of loads or to other silos" (seed: u64) {
  var rng = random.new(seed)
  minutes = List.filled_by(1 + rng.below(4), _ => 1 + rng.below(8))
  silos = 1 + rng.below(8)
  first = opens + rng.below(150)
  loads = List.filled_by(
    1 + rng.below(40),
    _ => (clock_time(first + rng.below(9 * 60 - first)), "S{rng.below(silos)}"),
  )
  expect_no_test_lost(morning_of(minutes, loads.map(load => (load.0[..], load.1[..]))))
}
