// What the lab does as its analyzers run out of kits.
import ./helpers { run_text }
import ./sealing { morning_of, outcome }

// Gives kits to the analyzers A0, A1 and so on.
fn with_kits(source: Str, kits: [Int?]) -> Text {
  var stocked = copy source
  for at, given in kits {
    name = "\"name\": \"A{at}\""
    stocked = stocked.replace(name, "{name}, \"kits\": {given else continue}")
  }

  stocked
}

test "no sample takes the last kit, since nothing could confirm it" {
  source = morning_of([5, 20], [("06:00", "N")])
  expect outcome(with_kits(source, [1])) == "loads 06:40, silos 07:20, ends 07:20"
  expect outcome(with_kits(source, [3])) == "loads 06:10, silos 06:50, ends 06:50"
}

test "a sample waits for a busy analyzer that has just enough kits for it" {
  expect outcome(with_kits(morning_of([5, 20], [("06:00", "N"), ("06:02", "N")]), [3]))
    == "loads 06:15 06:15, silos 06:55, ends 06:55"
}

test "a repair goes ahead with no kits left, and brings none" {
  fault = `"simulation": {"faults": [{"analyzer": "A0", "from": "06:00", "reads": "low"}]}, `
  source =
    morning_of([5], [("06:00", "N")], fault).replace(`"kind"`, `"repair_minutes": 10, "kind"`)
  expect run_text(with_kits(source, [2])).1.last() is some((380, :repaired(_)))
}
