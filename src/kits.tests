// What the lab does as its analyzers run out of kits.
import random
import ./dairy { Dairy }
import ./drafts { Draft }
import ./evidence
import ./helpers { Crowd, Machine, Sketch, Yard, all_day, dirty_mornings, opens, run_lab, run_text }
import ./hindsight { History, flat_out, used_kit }
import ./input
import ./lab { expect_failures_traced, expect_no_harm }
import ./morning { AnalyzerId, LoadId, Minute, Morning, Sample, SiloId, clock_time, minutes_in_day }
import ./report
import ./sealing { expect_no_test_lost, morning_of, outcome }
import ./simulator { Truth }

// Gives kits to the analyzers A0, A1 and so on.
fn with_kits(source: Str, kits: [Int?]) -> Text {
  var stocked = copy source
  for at, given in kits {
    name = "\"name\": \"A{at}\""
    stocked = stocked.replace(name, "{name}, \"kits\": {given else continue}")
  }

  stocked
}

test "no sample takes the last kit, since nothing could confirm it" {
  source = morning_of([5, 20], [("06:00", "N")])
  expect outcome(with_kits(source, [1])) == "loads 06:40, silos 07:20, ends 07:20"
  expect outcome(with_kits(source, [3])) == "loads 06:10, silos 06:50, ends 06:50"
}

test "a sample waits for a busy analyzer that has just enough kits for it" {
  expect outcome(with_kits(morning_of([5, 20], [("06:00", "N"), ("06:02", "N")]), [3]))
    == "loads 06:15 06:15, silos 06:55, ends 06:55"
}

test "a repair goes ahead with no kits left, and brings none" {
  fault = `"simulation": {"faults": [{"analyzer": "A0", "from": "06:00", "reads": "low"}]}, `
  source =
    morning_of([5], [("06:00", "N")], fault).replace(`"kind"`, `"repair_minutes": 10, "kind"`)
  expect run_text(with_kits(source, [2])).1.last() is some((380, :repaired(_)))
}

const two_loads: List<(Str, Str)> = [("06:00", "N"), ("07:00", "N")]

test "a load can have the last kits if another analyzer can test its silo" {
  expect outcome(with_kits(morning_of([5, 20], two_loads), [each(4, 5), each(none, 2)]))
    == "loads 06:10 07:10, silos 07:50, ends 07:50"
}

test "but not if the other analyzer would then have no time for it" {
  source = morning_of([5, 20], [("06:00", "N"), (each("08:11", "08:20", "08:30"), "N")])
  result = run_text(with_kits(source, [4])).0
  expect result.places[1] == :waiting and result.silos[0] is :released(_)
}

test "a queue of loads leaves the kits for its own control, and for its silo" {
  source = morning_of([5], two_loads + [("07:00", "N"), ("07:00", "N")])
  expect run_text(with_kits(source, [6])).0.tally().released == 2000
  expect run_text(with_kits(source, [7])).0.tally().released == 3000
}

test "a silo doesn't wait for a load that would take its kits" {
  expect outcome(with_kits(morning_of([5], two_loads), [each(4, 5)]))
    == "loads 06:10 held, silos 06:20, ends 07:00"
  expect outcome(with_kits(morning_of([5], two_loads), [6]))
    == "loads 06:10 07:10, silos 07:20, ends 07:20"
}

test "it waits for one if another analyzer would just have time to test it afterward" {
  source = with_kits(morning_of([5, 20], two_loads), [4])
  expect outcome(source.replace("07:00", "08:10")) == "loads 06:10 08:20, silos 09:00, ends 09:00"
  expect outcome(source.replace("07:00", "08:11")) == "loads 06:10 late, silos 06:20, ends 08:51"
}

test "a silo doesn't wait for a control that would take its kits" {
  // When N gets its milk, A1 has read the second load, and has the only two kits that are left.
  source = morning_of([5, 8], [("06:00", "N"), ("06:02", "N")])
  expect outcome(with_kits(source, [2, 3])) == "loads 06:10 late, silos 06:26, ends 06:26"
}

test "two silos share the last control, and neither waits" {
  source = morning_of([5], two_loads + [("06:00", "S"), ("07:00", "S")])
  expect outcome(with_kits(source, [each(6, 7)]))
    == "loads 06:15 06:15 held held, silos 06:30 06:30, ends 07:00"
}

test "a positive screen is settled if the open silo can share the control of another batch" {
  // When N screens positive, each analyzer has two kits, and S is waiting for its second load.
  loads = [("06:00", "N"), ("06:00", "S"), ("06:55", "N"), ("08:00", "S")]
  source = morning_of([5, 20], loads, `"simulation": {"silos": {"N": 2}}, `)
    .replace(`"A1", "kind": "quick"`, `"A1", "kind": "conclusive"`)
  expect outcome(with_kits(source, [8, 2]))
    == "loads 06:15 06:15 07:05 held, silos 07:50 07:40, ends 08:00"
}

test "no kits are saved for a silo that is still empty" {
  source = morning_of([5], [("06:00", "N"), ("06:00", "N")])
  expect outcome(with_kits(source, [4])) == "loads 06:15 06:15, silos held, ends 06:15"
}

// The rest tries generated mornings. Three analyzers in four have a limit, of at most 24 kits.
fn few_kits(seed: u64) -> List<Int?> {
  var rng = random.new(seed)
  most = 4 + rng.below(21)
  List.filled_by(4, _ => if rng.below(4) == 0 { none } else { rng.below(most + 1) })
}

fn expect_kits_counted(source: Str) {
  (day, truth) = input.parse(source)
  (state, events) = run_lab(day, truth)
  var lines = ""
  for id: AnalyzerId, analyzer in day.analyzers {
    kits = analyzer.kits else continue
    runs = events.map(each => each.1).filter(event => used_kit(event, id))
    expect runs.size <= kits and runs.last() is not some(:has_read(_, _, _))
    lines.add("  {analyzer.name}: {runs.size} of {kits} used\n")
  }

  text = report.text(state.dairy, state.kits_used(), state.now)
  expect text.contains("Kits") == not lines.is_empty()
  expect lines.is_empty() or text.contains("\n\nKits\n{lines}\nTotals\n")
}

test "the report counts the log's runs, which are within the kits and leave no reading unsettled" (
  given: Sketch,
  crowd: Crowd,
  yard: Yard,
  open_for: u8,
  seed: u64,
) {
  sketch = each(given, given.crowded(crowd))
  source =
    with_kits(sketch.json(each(1 + Int(open_for), all_day), each(none, yard)), few_kits(seed))
  expect_kits_counted(source)
}

test "however few the kits, no bad milk unloads, and no silo loses its test by waiting" (
  given: Sketch,
  crowd: Crowd,
  yard: Yard,
  open_for: u8,
  seed: u64,
) {
  sketch = each(given, given.crowded(crowd))
  source =
    with_kits(sketch.json(each(1 + Int(open_for), all_day), each(none, yard)), few_kits(seed))
  expect_no_harm(sketch, run_text(source).0)
  expect_no_test_lost(source)
}

test "if one conclusive analyzer has no limit, the others' running out holds no milk" (
  given: Sketch,
  crowd: Crowd,
  last_resort: Machine,
  seed: u64,
) {
  sketch = Sketch {
    ..each(given, given.crowded(crowd)).with_conclusive(last_resort),
    seal_by: none,
  }

  var kits = few_kits(seed)
  kits[0] = none
  (result, events) = run_text(with_kits(sketch.json(all_day), kits))
  expect result.tally().held == 0
  expect_failures_traced(sketch, result, events)
}

// A clean morning, with up to 20 tankers and 6 silos.
fn busy_morning(seed: u64) -> Text {
  var rng = random.new(seed)
  minutes = List.filled_by(1 + rng.below(4), _ => 1 + rng.below(12))
  silos = 1 + rng.below(6)
  first = opens + rng.below(150)
  loads = List.filled_by(
    1 + rng.below(20),
    _ => (clock_time(first + rng.below(9 * 60 - first)), "S{rng.below(silos)}"),
  )
  morning_of(minutes, loads.map(load => (load.0[..], load.1[..])))
    .replace(`"kind"`, "\"control_every\": {1 + rng.below(4)}, \"kind\"")
}

test "no silo loses its test when time and kits run out together" (seed: u64, kits_seed: u64) {
  source = with_kits(busy_morning(seed), few_kits(kits_seed))
  expect_no_test_lost(source)
  expect_kits_counted(source)
}

test "a sealed silo doesn't queue for kits whose stand-in will have run out of time by then" {
  expect_no_test_lost(with_kits(busy_morning(7734509174334), few_kits(7734509174333)))
}

test "given all day, the lab goes on until the kits run out, and waits for nothing after that" (
  seed: u64,
  kits_seed: u64,
) {
  source = with_kits(busy_morning(seed), few_kits(kits_seed)).replace("09:00", "23:00")
  (day, truth) = input.parse(source)
  state = run_lab(day, truth).0
  expect state.now < 20 * 60
  for id: SiloId, _ in day.silos {
    expect (state.dairy.silo(id) is :filling) == state.dairy.contents(id).is_empty()
  }

  for id: LoadId, _ in day.loads {
    if not state.dairy.book.trusted(:load(id)).is_empty() { continue }
    for at, used in state.kits_used() {
      expect day.analyzers[at].kits is some(kits) and kits - used < 2
    }
  }
}

test "kits that couldn't run out by closing time change nothing in the log" (
  given: Sketch,
  crowd: Crowd,
  yard: Yard,
  seed: u64,
) {
  source = each(given.crowded(crowd).json(180, yard), busy_morning(seed))
  kits = List<Int?>.filled(4, each(180, Int.max_value()))
  expect run_text(with_kits(source, kits)).1 == run_text(source).1
}

// Runs the morning with no limits, and then with just the kits that each analyzer used.
fn rerun_with_kits_used(day: Morning) -> (Dairy, Bool) {
  (state, events) = run_lab(day, Truth {})
  var stocked = copy day
  for at, used in state.kits_used() { stocked.analyzers[at].kits = used }
  (again, events_again) = run_lab(stocked, Truth {})
  (again.dairy, events_again == events)
}

test "given all day, nor does a lone analyzer's having just the kits that it used" (seed: u64) {
  var day = input.parse(busy_morning(seed).replace("09:00", "23:00")).0
  day.analyzers.truncate(1)
  (_, is_same_log) = rerun_with_kits_used(day)
  expect is_same_log
}

test "two batches of loads don't each count on the other's last kits for their silo" {
  day = input.parse(busy_morning(15144931601374687731).replace("09:00", "23:00")).0
  expect rerun_with_kits_used(day).0.tally().held == 0
  source = morning_of([5, 5], two_loads + [("07:00", "N")])
  expect outcome(with_kits(source, [5, 3])) == "loads 06:10 07:15 07:15, silos 07:25, ends 07:25"
}

// The waiting loads and sealed silos that have screened positive, and have no conclusive reading.
fn History.suspects(self, now: Minute) -> List<Sample> {
  var samples = @waiting_at(now).map(id => Sample.load(id))
  for id: SiloId, _ in @day.silos {
    if @state_at(id, now) is :sealed { samples.push(:silo(id)) }
  }

  book = @book_at(now)
  samples.filter(sample => evidence.finding(book.not_void(sample), @day.limit) is :suspect)
}

// The analyzer is idle with nothing to confirm, and has the time and the kits for a sample. If it
// ran one, every silo with milk could still be tested.
fn History.has_kits_to_spare(self, id: AnalyzerId, now: Minute) -> Bool {
  analyzer = @day.analyzers[id]
  runs = @events.filter(((ends, event)) => used_kit(event, id) and ends - analyzer.minutes <= now)
  if runs.last() is some((ends, event)) and (ends > now or event is not :control_passed(_, _)) {
    return false
  }

  if flat_out(analyzer, now, 0, @day.closes, used: runs.size) == 0 { return false }
  silos = Set.of(@unloadings(now).map(each => each.2))
    .count(silo => not @checks().any(check => check.sample == :silo(silo) and check.starts <= now))

  // Either this analyzer has time for them all, or the others do after its own has run out.
  has_time = flat_out(analyzer, now, 0, @day.closes, used: -minutes_in_day) > silos
    or @room(now + 1, from: @day.closes - 2 * analyzer.minutes + 1) >= silos
  has_time and @room(now + 1, from: now + 1) > silos
}

// The conclusive analyzer is the last one.
fn expect_no_idle_kits(source: Str) {
  (result, events) = run_text(source)
  history = History { day: result.day, events }
  if events.any(((_, event)) => event is :control_failed(_, _)) { return }
  for now in Set.of(events.map(each => each.0)) {
    if history.has_kits_to_spare(AnalyzerId(result.day.analyzers.size - 1), now) {
      expect history.suspects(now) == []
    }
  }
}

test "no conclusive test goes unrun for kits that no silo needs, and no silo loses its test" (
  seed: u64,
  slack: u8,
) {
  for draft in dirty_mornings(seed) {
    History { day, events } = draft.run().history
    conclusive = day.analyzers.filter(each => each.kind is :conclusive)
    var closings = Set.of([day.closes])

    // The lab also closes just late enough to settle each mixture that screened positive.
    for (minute, event) in events {
      if event is :has_read(_, :load(_) | :silo(_), :positive) {
        closings.add(minute + 2 * conclusive[0].minutes + Int(slack) % 10)
      }
    }

    for closes in closings {
      changed = Draft { ..draft, closes: clock_time(closes) }.json()
      expect_no_test_lost(changed)

      // With a second conclusive analyzer, a sample might be waiting for that one.
      if conclusive.size == 1 { expect_no_idle_kits(changed) }
    }
  }
}
