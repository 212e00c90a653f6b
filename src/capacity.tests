// Where a load goes when the silos are listed, and how long each waits for more.
import ./helpers { run_text }
import ./morning { clock_time }
import ./report

// A clean morning from 06:00 to 10:00, with one analyzer. A load has a time, a silo and its liters.
fn morning_of(silos: [(Str, Int)], loads: [(Str, Str, Int)], fields: Str = "") -> Text {
  list = silos.map(((name, capacity)) => "\{\"name\": \"{name}\", \"capacity\": {capacity}}")
  tankers = List.filled_by(loads.size, at => {
    (arrives, silo, liters) = loads[at]
    compartment = "\{\"silo\": \"{silo}\", \"farms\": \{\"F{at}\": {liters}}}"
    "\{\"name\": \"T{at}\", \"arrives\": \"{arrives}\", \"compartments\": [{compartment}]}"
  })

  analyzer = `{"name": "A", "kind": "conclusive", "detects": 1, "minutes": 5}`
  "\{\"opens\": \"06:00\", \"closes\": \"10:00\", \"limit\": 4, \"analyzers\": [{analyzer}], "
    + "{fields}\"silos\": [{list.join(", ")}], \"tankers\": [{tankers.join(", ")}]}"
}

// The loads that went into each listed silo, and when it was sealed.
fn outcome(source: Str) -> Text {
  (result, events) = run_text(source)
  day = result.day
  lines = day.listed.map(id => {
    (sealed, _) = events.first_where(((_, event)) => event == :silo_changed(id, :sealed))
      else return "{day.silos[id].name} open"
    tankers = result.contents(id).map(load => day.loads[load].name.trim_suffix("/1"))
    "{day.silos[id].name} {tankers.join(" ")} {clock_time(sealed)}"
  })

  lines.join(", ")
}

fn report_of(source: Str) -> Text {
  result = run_text(source).0
  report.text(result, result.day.closes)
}

test "a silo waits for a load that would fill it exactly, and not for one that is a liter larger" {
  expect outcome(morning_of([("N", 10)], [("06:00", "N", 6), ("07:00", "N", 4)])) == "N T0 T1 07:10"
  expect outcome(morning_of([("N", 10)], [("06:00", "N", 6), ("07:00", "N", 5)])) == "N T0 06:10"
}

test "a silo stops waiting for a load in the minute that it no longer fits" {
  loads = [("06:00", "N", 3), ("07:00", "N", 3), ("08:00", "N", 5)]
  expect outcome(morning_of([("N", 10)], loads)) == "N T0 T1 07:10"
}

test "a load that is too large is still tested, and doesn't shut out a smaller one" {
  source = morning_of([("N", 10)], [("06:00", "N", 11), ("07:00", "N", 10)])
  expect outcome(source) == "N T1 07:10"
  expect report_of(source)
    .contains("T0/1: on its tanker, having passed when no silo could take it\n")
}

test "loads that pass together choose in order of arrival, and then in the file's order" {
  expect outcome(morning_of([("N", 10)], [("06:01", "N", 6), ("06:00", "N", 7)])) == "N T1 06:15"
  expect outcome(morning_of([("N", 10)], [("06:00", "N", 6), ("06:00", "N", 7)])) == "N T0 06:15"
}

test "the report has every listed silo, in the list's order, with its capacity" {
  source =
    morning_of([("E", 1), ("S", 30_000), ("N", 9)], [("06:00", "N", 9), ("07:00", "S", 8000)])
  expect report_of(source).contains("""
    Silos
      E: empty
      S: released at 07:20
        8,000 L of 30,000 L from T1/1
        Its sample has at most 1 µg/kg
      N: released at 06:20
        9 L of 9 L from T0/1
    """)
}
