// When a silo stops waiting for milk, so that it can still be tested by closing time.
import ./helpers { run_text }
import ./verdict
import ./morning { LoadId, Minute, clock_time }

// A clean morning from 06:00 to 09:00. It has a quick analyzer for each of `minutes`, and a load
// for each time and silo, which has one farm.
fn morning_of(minutes: [Int], loads: [(Str, Str)], fields: Str = "") -> Text {
  analyzers = List.filled_by(
    minutes.size,
    at => "\{\"name\": \"A{at}\", \"kind\": \"quick\", \"detects\": 1, \"minutes\": {minutes[at]}}",
  )
  tankers = List.filled_by(loads.size, at => {
    (arrives, silo) = loads[at]
    compartment = "\{\"silo\": \"{silo}\", \"farms\": \{\"F{at}\": 1000}}"
    "\{\"name\": \"T{at}\", \"arrives\": \"{arrives}\", \"compartments\": [{compartment}]}"
  })

  "\{\"opens\": \"06:00\", \"closes\": \"09:00\", \"limit\": 4, {fields}"
    + "\"analyzers\": [{analyzers.join(", ")}], \"tankers\": [{tankers.join(", ")}]}"
}

// When each load unloaded and each silo was released, and when the morning's work ended.
fn outcome(source: Str) -> Text {
  (result, events) = run_text(source)
  loads = List.filled_by(result.places.size, at => {
    if result.places[at] is :unloaded(minute) { return clock_time(minute) }
    found = verdict.for_load(result.book, LoadId(at), result.day.loads[at], result.day.limit)
    if found is :pass { "late" } else { "held" }
  })

  silos =
    result.silos.map(silo => if silo is :released(minute) { clock_time(minute) } else { "held" })
  (end, _) = events.last() else panic("a tanker came")
  "loads {loads.join(" ")}, silos {silos.join(" ")}, ends {clock_time(end)}"
}

test "a load that passes in its silo's last minute still unloads" {
  expect outcome(morning_of([5], [("06:00", "N"), ("08:40", "N")]))
    == "loads 06:10 08:50, silos 09:00, ends 09:00"
}

test "a silo doesn't wait at all for a load that would pass a minute later, whatever seal_by is" {
  seal_by = each("", `"seal_by": "08:58", `, `"seal_by": "12:00", `)
  expect outcome(morning_of([5], [("06:00", "N"), ("08:41", "N")], seal_by))
    == "loads 06:10 late, silos 06:20, ends 08:51"
}

test "a slow analyzer makes a silo's last minute earlier" {
  source = morning_of([20], [("06:00", "N"), ("08:00", "N")]).replace("quick", "conclusive")
  expect outcome(source) == "loads 06:40 late, silos 07:20, ends 08:40"
}

test "a queue of loads doesn't keep a silo open past its last minute" {
  expect outcome(morning_of([5], [("06:00", "N"), ("08:40", "N"), ("08:40", "N")]))
    == "loads 06:10 late late, silos 09:00, ends 09:00"
}

test "a silo whose first milk comes too late for its test still takes loads" {
  expect outcome(morning_of([5, 5], [("08:45", "N"), ("08:48", "N")]))
    == "loads 08:55 08:58, silos held, ends 08:58"
}
