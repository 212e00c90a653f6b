// What the lab does as its analyzers run out of kits.
import ./helpers { run_text }
import ./sealing { morning_of, outcome }

// Gives kits to the analyzers A0, A1 and so on.
fn with_kits(source: Str, kits: [Int?]) -> Text {
  var stocked = copy source
  for at, given in kits {
    name = "\"name\": \"A{at}\""
    stocked = stocked.replace(name, "{name}, \"kits\": {given else continue}")
  }

  stocked
}

test "no sample takes the last kit, since nothing could confirm it" {
  source = morning_of([5, 20], [("06:00", "N")])
  expect outcome(with_kits(source, [1])) == "loads 06:40, silos 07:20, ends 07:20"
  expect outcome(with_kits(source, [3])) == "loads 06:10, silos 06:50, ends 06:50"
}

test "a sample waits for a busy analyzer that has just enough kits for it" {
  expect outcome(with_kits(morning_of([5, 20], [("06:00", "N"), ("06:02", "N")]), [3]))
    == "loads 06:15 06:15, silos 06:55, ends 06:55"
}

test "a repair goes ahead with no kits left, and brings none" {
  fault = `"simulation": {"faults": [{"analyzer": "A0", "from": "06:00", "reads": "low"}]}, `
  source =
    morning_of([5], [("06:00", "N")], fault).replace(`"kind"`, `"repair_minutes": 10, "kind"`)
  expect run_text(with_kits(source, [2])).1.last() is some((380, :repaired(_)))
}

const two_loads: List<(Str, Str)> = [("06:00", "N"), ("07:00", "N")]

test "a load can have the last kits if another analyzer can test its silo" {
  expect outcome(with_kits(morning_of([5, 20], two_loads), [each(4, 5), each(none, 2)]))
    == "loads 06:10 07:10, silos 07:50, ends 07:50"
}

test "but not if the other analyzer would then have no time for it" {
  source = morning_of([5, 20], [("06:00", "N"), (each("08:11", "08:20", "08:30"), "N")])
  result = run_text(with_kits(source, [4])).0
  expect result.places[1] == :waiting and result.silos[0] is :released(_)
}

test "a queue of loads leaves the kits for its own control, and for its silo" {
  source = morning_of([5], two_loads + [("07:00", "N"), ("07:00", "N")])
  expect run_text(with_kits(source, [6])).0.tally().released == 2000
  expect run_text(with_kits(source, [7])).0.tally().released == 3000
}

test "a silo doesn't wait for a load that would take its kits" {
  expect outcome(with_kits(morning_of([5], two_loads), [each(4, 5)]))
    == "loads 06:10 held, silos 06:20, ends 07:00"
  expect outcome(with_kits(morning_of([5], two_loads), [6]))
    == "loads 06:10 07:10, silos 07:20, ends 07:20"
}

test "it waits for one if another analyzer would just have time to test it afterward" {
  source = with_kits(morning_of([5, 20], two_loads), [4])
  expect outcome(source.replace("07:00", "08:10")) == "loads 06:10 08:20, silos 09:00, ends 09:00"
  expect outcome(source.replace("07:00", "08:11")) == "loads 06:10 late, silos 06:20, ends 08:51"
}

test "a silo doesn't wait for a control that would take its kits" {
  // When N gets its milk, A1 has read the second load, and has the only two kits that are left.
  source = morning_of([5, 8], [("06:00", "N"), ("06:02", "N")])
  expect outcome(with_kits(source, [2, 3])) == "loads 06:10 late, silos 06:26, ends 06:26"
}

test "two silos share the last control, and neither waits" {
  source = morning_of([5], two_loads + [("06:00", "S"), ("07:00", "S")])
  expect outcome(with_kits(source, [each(6, 7)]))
    == "loads 06:15 06:15 held held, silos 06:30 06:30, ends 07:00"
}

test "no kits are saved for a silo that is still empty" {
  source = morning_of([5], [("06:00", "N"), ("06:00", "N")])
  expect outcome(with_kits(source, [4])) == "loads 06:15 06:15, silos held, ends 06:15"
}
