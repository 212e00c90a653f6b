// What the lab does as its analyzers run out of kits.
import random
import server/scenarios
import ./checks { expect_failures_traced, expect_no_harm, expect_no_test_lost, timeline }
import ./command { expect_output }
import ./drafts { Draft, Outcome, TankerDraft, clean_morning, lc_ms, strip, tanker }
import ./evidence
import ./generators { Crowd, Machine, Sketch, Yard, all_day, busy_morning, dirty_mornings }
import ./hindsight { History, flat_out, used_kit }
import ./morning {
  Analyzer, AnalyzerId, LoadId, Minute, Sample, SiloId, clock_time, minutes_in_day,
}
import ./report

test "no sample takes the last kit, since nothing could confirm it" {
  draft = clean_morning([5, 20], [("06:00", "N")])
  expect timeline(draft.with_kits([1])) == "loads 06:40, silos 07:20, ends 07:20"
  expect timeline(draft.with_kits([3])) == "loads 06:10, silos 06:50, ends 06:50"
}

test "a sample waits for a busy analyzer that has just enough kits for it" {
  expect timeline(clean_morning([5, 20], [("06:00", "N"), ("06:02", "N")]).with_kits([3]))
    == "loads 06:15 06:15, silos 06:55, ends 06:55"
}

test "a repair goes ahead with no kits left, and brings none" {
  var draft = clean_morning([5], [("06:00", "N")]).with_kits([2]).with_fault("A0", "06:00", :low)
  draft.analyzers[0].repair_minutes = 10
  expect draft.run().history.events.last() is some((380, :repaired(_)))
}

const two_loads: List<(Str, Str)> = [("06:00", "N"), ("07:00", "N")]

test "a load can have the last kits if another analyzer can test its silo" {
  expect timeline(clean_morning([5, 20], two_loads).with_kits([each(4, 5), each(none, 2)]))
    == "loads 06:10 07:10, silos 07:50, ends 07:50"
}

test "a load can't have the last kits if no other analyzer would have time to test its silo" {
  draft = clean_morning([5, 20], [("06:00", "N"), (each("08:11", "08:20", "08:30"), "N")])
  result = draft.with_kits([4]).run().dairy
  expect result.places[1] == :waiting and result.silos[0] is :released(_)
}

test "a queue of loads leaves the kits for its own control, and for its silo" {
  draft = clean_morning([5], two_loads + [("07:00", "N"), ("07:00", "N")])
  expect draft.with_kits([6]).run().dairy.tally().released == 2000
  expect draft.with_kits([7]).run().dairy.tally().released == 3000
}

test "a silo doesn't wait for a load that would take its kits" {
  expect timeline(clean_morning([5], two_loads).with_kits([each(4, 5)]))
    == "loads 06:10 held, silos 06:20, ends 07:00"
  expect timeline(clean_morning([5], two_loads).with_kits([6]))
    == "loads 06:10 07:10, silos 07:20, ends 07:20"
}

test "a silo waits for a load that takes its kits if another analyzer just has time to test it" {
  var draft = clean_morning([5, 20], [("06:00", "N"), ("08:10", "N")]).with_kits([4])
  expect timeline(draft) == "loads 06:10 08:20, silos 09:00, ends 09:00"
  draft.tankers[1].arrives = "08:11"
  expect timeline(draft) == "loads 06:10 late, silos 06:20, ends 08:51"
}

test "a silo doesn't wait for a control that would take its kits" {
  // When N gets its milk, A1 has read the second load, and has the only two kits that are left.
  draft = clean_morning([5, 8], [("06:00", "N"), ("06:02", "N")])
  expect timeline(draft.with_kits([2, 3])) == "loads 06:10 late, silos 06:26, ends 06:26"
}

test "two silos share the control that takes the last kit, and neither waits" {
  draft = clean_morning([5], two_loads + [("06:00", "S"), ("07:00", "S")])
  expect timeline(draft.with_kits([each(6, 7)]))
    == "loads 06:15 06:15 held held, silos 06:30 06:30, ends 07:00"
}

test "a positive screen is settled if the open silo can share the control of another batch" {
  // When N screens positive, each analyzer has two kits, and S is waiting for its second load.
  loads = [("06:00", "N"), ("06:00", "S"), ("06:55", "N"), ("08:00", "S")]
  var draft = clean_morning([5, 20], loads).with_dirty_silo("N", 2)
  draft.analyzers[1].kind = :conclusive
  expect timeline(draft.with_kits([8, 2]))
    == "loads 06:15 06:15 07:05 held, silos 07:50 07:40, ends 08:00"
}

test "no kits are saved for a silo that is still empty" {
  draft = clean_morning([5], [("06:00", "N"), ("06:00", "N")])
  expect timeline(draft.with_kits([4])) == "loads 06:15 06:15, silos held, ends 06:15"
}

test "a sealed silo doesn't queue for kits whose stand-in will have run out of time by then" {
  loads = [
    ("08:50", "S0"),
    ("07:52", "S1"),
    ("07:56", "S3"),
    ("08:51", "S3"),
    ("07:52", "S1"),
    ("08:55", "S1"),
    ("07:59", "S0"),
    ("07:47", "S0"),
    ("07:46", "S1"),
    ("07:48", "S2"),
    ("08:01", "S0"),
    ("08:37", "S2"),
    ("08:10", "S1"),
    ("08:48", "S2"),
    ("08:03", "S2"),
    ("08:44", "S0"),
    ("08:07", "S2"),
  ]
  draft = clean_morning([6, 12, 3, 5], loads).with_control_every(3).with_kits([8, none, 4, 4])
  expect_no_test_lost(draft.run())
}

// The morning, with just the kits that each analyzer would use if it had no limit.
fn Draft.with_just_enough_kits(self) -> Draft {
  @with_kits(@run().kits_used.map(used => some(used)))
}

test "two batches of loads don't each count on the other's last kits for their silo" {
  loads = [
    ("08:48", "S1"),
    ("08:32", "S2"),
    ("08:34", "S1"),
    ("08:38", "S4"),
    ("08:36", "S0"),
    ("08:59", "S2"),
    ("08:48", "S1"),
    ("08:20", "S4"),
    ("08:22", "S3"),
    ("08:59", "S2"),
    ("08:56", "S1"),
    ("08:39", "S2"),
    ("08:56", "S3"),
    ("08:13", "S4"),
    ("08:14", "S4"),
    ("08:16", "S1"),
    ("08:49", "S1"),
    ("08:03", "S2"),
    ("08:28", "S1"),
    ("08:47", "S4"),
  ]
  busy = Draft { ..clean_morning([3, 6], loads), closes: "23:00" }.with_control_every(2)
  expect busy.with_just_enough_kits().run().dairy.tally().held == 0

  draft = clean_morning([5, 5], two_loads + [("07:00", "N")])
  expect timeline(draft.with_kits([5, 3])) == "loads 06:10 07:15 07:15, silos 07:25, ends 07:25"
}

// The whole command is run on these. Strip has so many kits, and one load comes at opening.
fn one_load(kits: Int) -> Draft {
  Draft {
    closes: "12:00",
    analyzers: [Analyzer { ..strip, kits }],
    tankers: [tanker("Mallow", "06:00", "North", [("Byrne", 4000), ("Walsh", 3000)])],
  }
}

fn Draft.with_lc_ms(take self, kits: Int? = none) -> Draft {
  @analyzers.push(Analyzer { ..lc_ms, kits })
  self
}

test "the report says how many kits each analyzer used" with scenarios {
  var draft = one_load(kits: 1000).with_lc_ms(kits: 6)
  draft.tankers[0] = tanker("Mallow", "06:00", "North", [("Byrne", 6500), ("Walsh", 500)])
  stdout = """
    The morning's milk at 06:25, against a limit of 4 µg/kg

    Released loads
      Mallow/1: unloaded into silo North at 06:15
        (mixture)  7,000 L  has at most 1 µg/kg
        Byrne      6,500 L  cleared by the mixture
        Walsh        500 L  cleared: its own sample has at most 1 µg/kg

    Silos
      North: released at 06:25
        7,000 L from Mallow/1
        Its sample has at most 1 µg/kg

    Kits
      Strip: 5 of 1,000 used
      LC-MS: 0 of 6 used

    Totals
      Released   7,000 L
      Rejected       0 L
      Held           0 L
      Collected  7,000 L

    """
  expect_output(draft, exit_code: 0, stdout: stdout)
}

test "a failed control and a voided sample use kits, and a repair uses none" with scenarios {
  var draft = one_load(kits: 10).with_fault("Strip", "06:00", :low)
  draft.analyzers[0].repair_minutes = 10
  stdout = """
    The morning's milk at 06:40, against a limit of 4 µg/kg

    Released loads
      Mallow/1: unloaded into silo North at 06:30
        (mixture)  7,000 L  has at most 1 µg/kg
        Byrne      4,000 L  cleared by the mixture
        Walsh      3,000 L  cleared by the mixture

    Silos
      North: released at 06:40
        7,000 L from Mallow/1
        Its sample has at most 1 µg/kg

    Kits
      Strip: 6 of 10 used

    Totals
      Released   7,000 L
      Rejected       0 L
      Held           0 L
      Collected  7,000 L

    """
  expect_output(draft, exit_code: 0, stdout: stdout)
}

test "four kits are just enough for a load and its silo" with scenarios {
  draft = one_load(kits: 4)
  stdout = """
    The morning's milk at 06:20, against a limit of 4 µg/kg

    Released loads
      Mallow/1: unloaded into silo North at 06:10
        (mixture)  7,000 L  has at most 1 µg/kg
        Byrne      4,000 L  cleared by the mixture
        Walsh      3,000 L  cleared by the mixture

    Silos
      North: released at 06:20
        7,000 L from Mallow/1
        Its sample has at most 1 µg/kg

    Kits
      Strip: 4 of 4 used

    Totals
      Released   7,000 L
      Rejected       0 L
      Held           0 L
      Collected  7,000 L

    """
  expect_output(draft, exit_code: 0, stdout: stdout)
}

test "a load that comes after the last kit is held" with scenarios {
  var draft = one_load(kits: 4)
  draft.tankers.push(tanker("Fermoy", "07:00", "South", [("Kelly", 5000)]))
  stdout = """
    The morning's milk at 07:00, against a limit of 4 µg/kg

    Released loads
      Mallow/1: unloaded into silo North at 06:10
        (mixture)  7,000 L  has at most 1 µg/kg
        Byrne      4,000 L  cleared by the mixture
        Walsh      3,000 L  cleared by the mixture

    Held loads
      Fermoy/1: on its tanker since 07:00
        (mixture)  5,000 L  has no confirmed result
        Kelly      5,000 L  not cleared: its own sample has no confirmed result

    Silos
      North: released at 06:20
        7,000 L from Mallow/1
        Its sample has at most 1 µg/kg
      South: empty

    Kits
      Strip: 4 of 4 used

    Totals
      Released    7,000 L
      Rejected        0 L
      Held        5,000 L
      Collected  12,000 L

    """
  expect_output(draft, exit_code: 1, stdout: stdout)
}

test "another analyzer takes over from one that runs out of kits" with scenarios {
  draft = one_load(kits: 2).with_lc_ms()
  stdout = """
    The morning's milk at 06:50, against a limit of 4 µg/kg

    Released loads
      Mallow/1: unloaded into silo North at 06:10
        (mixture)  7,000 L  has at most 1 µg/kg
        Byrne      4,000 L  cleared by the mixture
        Walsh      3,000 L  cleared by the mixture

    Silos
      North: released at 06:50
        7,000 L from Mallow/1
        Its sample has at most 0.1 µg/kg

    Kits
      Strip: 2 of 2 used

    Totals
      Released   7,000 L
      Rejected       0 L
      Held           0 L
      Collected  7,000 L

    """
  expect_output(draft, exit_code: 0, stdout: stdout)
}

test "an analyzer that starts with no kits is passed over" with scenarios {
  draft = one_load(kits: 0).with_lc_ms()
  stdout = """
    The morning's milk at 07:20, against a limit of 4 µg/kg

    Released loads
      Mallow/1: unloaded into silo North at 06:40
        (mixture)  7,000 L  has at most 0.1 µg/kg
        Byrne      4,000 L  cleared by the mixture
        Walsh      3,000 L  cleared by the mixture

    Silos
      North: released at 07:20
        7,000 L from Mallow/1
        Its sample has at most 0.1 µg/kg

    Kits
      Strip: 0 of 0 used

    Totals
      Released   7,000 L
      Rejected       0 L
      Held           0 L
      Collected  7,000 L

    """
  expect_output(draft, exit_code: 0, stdout: stdout)
}

test "a positive screen is held if the conclusive analyzer has no kits" with scenarios {
  draft = one_load(kits: 20).with_lc_ms(kits: 0).with_residue("Walsh", 30)
  stdout = """
    The morning's milk at 06:20, against a limit of 4 µg/kg

    Held loads
      Mallow/1: on its tanker since 06:00
        (mixture)  7,000 L  screened positive, and needs a conclusive test
        Byrne      4,000 L  cleared: its own sample has at most 1 µg/kg
        Walsh      3,000 L  screened positive, and needs a conclusive test

    Silos
      North: empty

    Kits
      Strip: 4 of 20 used
      LC-MS: 0 of 0 used

    Totals
      Released       0 L
      Rejected       0 L
      Held       7,000 L
      Collected  7,000 L

    """
  expect_output(draft, exit_code: 1, stdout: stdout)
}

// North is open from 06:10, and only LC-MS has a limit.
fn north_and_then(later: [TankerDraft], kits: Int) -> Draft {
  tankers = [tanker("Mallow", "06:00", "North", [("Byrne", 5000)])] + later
  Draft { analyzers: [strip], tankers }.with_lc_ms(kits)
}

test "an analyzer's last kits settle a positive silo, if another can test the open one"
    with scenarios {
  later = [
    tanker("Fermoy", "08:00", "South", [("Kelly", 20_000)]),
    tanker("Kanturk", "08:30", "North", [("Ryan", 5000)]),
  ]
  draft = north_and_then(later, kits: 3).with_dirty_silo("South", 2)
  stdout = """
    The morning's milk at 08:55, against a limit of 4 µg/kg

    Released loads
      Mallow/1: unloaded into silo North at 06:10
        (mixture)  5,000 L  has at most 1 µg/kg
        Byrne      5,000 L  cleared by the mixture
      Fermoy/1: unloaded into silo South at 08:10
        (mixture)  20,000 L  has at most 1 µg/kg
        Kelly      20,000 L  cleared: its own sample has at most 1 µg/kg
      Kanturk/1: unloaded into silo North at 08:40
        (mixture)  5,000 L  has at most 1 µg/kg
        Ryan       5,000 L  cleared by the mixture

    Silos
      North: released at 08:50
        10,000 L from Mallow/1, Kanturk/1
        Its sample has at most 1 µg/kg
      South: released at 08:55
        20,000 L from Fermoy/1
        Its sample has at most 2 µg/kg

    Kits
      LC-MS: 2 of 3 used

    Totals
      Released   30,000 L
      Rejected        0 L
      Held            0 L
      Collected  30,000 L

    """
  expect_output(draft, exit_code: 0, stdout: stdout)
}

test "an analyzer's last kits reject a bad load, if another can test the open silo" with scenarios {
  later = [tanker("Fermoy", "08:10", "North", [("Kelly", 20_000)])]
  draft = north_and_then(later, kits: 2).with_residue("Kelly", 30)
  stdout = """
    The morning's milk at 08:55, against a limit of 4 µg/kg

    Released loads
      Mallow/1: unloaded into silo North at 06:10
        (mixture)  5,000 L  has at most 1 µg/kg
        Byrne      5,000 L  cleared by the mixture

    Rejected loads
      Fermoy/1: rejected at 08:55, not yet traced, pending Kelly
        (mixture)  20,000 L  is OVER THE LIMIT at 30 µg/kg
        Kelly      20,000 L  screened positive, and needs a conclusive test

    Silos
      North: released at 08:35
        5,000 L from Mallow/1
        Its sample has at most 1 µg/kg

    Kits
      LC-MS: 2 of 2 used

    Totals
      Released    5,000 L
      Rejected   20,000 L
      Held            0 L
      Collected  25,000 L

    """
  expect_output(draft, exit_code: 1, stdout: stdout)
}

// The rest tries generated mornings. Three analyzers in four have a limit, of at most 24 kits.
fn Draft.with_few_kits(self, seed: u64) -> Draft {
  var rng = random.new(seed)
  most = 4 + rng.below(21)
  @with_kits(@analyzers.map(_ => if rng.below(4) == 0 { none } else { rng.below(most + 1) }))
}

fn expect_kits_counted(outcome: Outcome) {
  History { day, events } = outcome.history
  var lines = ""
  for id: AnalyzerId, analyzer in day.analyzers {
    kits = analyzer.kits else continue
    runs = events.map(each => each.1).filter(event => used_kit(event, id))
    expect runs.size <= kits and runs.last() is not some(:has_read(_, _, _))
    lines.add("  {analyzer.name}: {runs.size} of {kits} used\n")
  }

  text = report.text(outcome.dairy, outcome.kits_used, outcome.ends)
  expect text.contains("Kits") == not lines.is_empty()
  expect lines.is_empty() or text.contains("\n\nKits\n{lines}\nTotals\n")
}

test "the report counts the log's runs, which are within the kits and leave no reading unsettled" (
  given: Sketch,
  crowd: Crowd,
  yard: Yard,
  open_for: u8,
  seed: u64,
) {
  sketch = each(given, given.crowded(crowd))
  draft = sketch.draft(each(1 + Int(open_for), all_day), each(none, yard))
  expect_kits_counted(draft.with_few_kits(seed).run())
}

test "however few the kits, no bad milk unloads, and no silo loses its test by waiting" (
  given: Sketch,
  crowd: Crowd,
  yard: Yard,
  open_for: u8,
  seed: u64,
) {
  sketch = each(given, given.crowded(crowd))
  draft = sketch.draft(each(1 + Int(open_for), all_day), each(none, yard))
  outcome = draft.with_few_kits(seed).run()
  expect_no_harm(sketch, outcome.dairy)
  expect_no_test_lost(outcome)
}

test "if one conclusive analyzer has no limit, the others' running out holds no milk" (
  given: Sketch,
  crowd: Crowd,
  last_resort: Machine,
  seed: u64,
) {
  sketch = Sketch {
    ..each(given, given.crowded(crowd)).with_conclusive(last_resort),
    seal_by: none,
  }

  outcome = sketch.draft(all_day).with_few_kits(seed).with_kits([none]).run()
  expect outcome.dairy.tally().held == 0
  expect_failures_traced(sketch, outcome.dairy, outcome.history.events)
}

// A busy morning whose analyzers may need more controls.
fn rush(seed: u64) -> Draft {
  var rng = random.new(seed)
  draft = busy_morning(edit rng, slowest: 12, tankers: 20, silos: 6)
  draft.with_control_every(1 + rng.below(4))
}

test "no silo loses its test when time and kits run out together" (seed: u64, kits_seed: u64) {
  outcome = rush(seed).with_few_kits(kits_seed).run()
  expect_no_test_lost(outcome)
  expect_kits_counted(outcome)
}

test "given all day, the lab goes on until the kits run out, and waits for nothing after that" (
  seed: u64,
  kits_seed: u64,
) {
  outcome = Draft { ..rush(seed), closes: "23:00" }.with_few_kits(kits_seed).run()
  day = outcome.dairy.day
  expect outcome.ends < 20 * 60
  for id: SiloId, _ in day.silos {
    expect (outcome.dairy.silo(id) is :filling) == outcome.dairy.contents(id).is_empty()
  }

  for id: LoadId, _ in day.loads {
    if not outcome.dairy.book.trusted(:load(id)).is_empty() { continue }
    for at, used in outcome.kits_used {
      expect day.analyzers[at].kits is some(kits) and kits - used < 2
    }
  }
}

test "kits that couldn't run out by closing time change nothing in the log" (
  given: Sketch,
  crowd: Crowd,
  yard: Yard,
  seed: u64,
) {
  draft = each(given.crowded(crowd).draft(180, yard), rush(seed))
  kits = List<Int?>.filled(draft.analyzers.size, each(180, Int.max_value()))
  expect draft.with_kits(kits).run().history.events == draft.run().history.events
}

test "given all day, a lone analyzer with just the kits that it needs writes the same log" (
  seed: u64,
) {
  var draft = Draft { ..rush(seed), closes: "23:00" }
  draft.analyzers.truncate(1)
  expect draft.with_just_enough_kits().run().history.events == draft.run().history.events
}

// The waiting loads and sealed silos that have screened positive, and have no conclusive reading.
fn History.suspects(self, now: Minute) -> List<Sample> {
  var samples = @waiting_at(now).map(id => Sample.load(id))
  for id: SiloId, _ in @day.silos {
    if @state_at(id, now) is :sealed { samples.push(:silo(id)) }
  }

  book = @book_at(now)
  samples.filter(sample => evidence.finding(book.not_void(sample), @day.limit) is :suspect)
}

// The analyzer is idle with nothing to confirm, and has the time and the kits for a sample. If it
// ran one, every silo with milk could still be tested.
fn History.has_kits_to_spare(self, id: AnalyzerId, now: Minute) -> Bool {
  analyzer = @day.analyzers[id]
  runs = @events.filter(((ends, event)) => used_kit(event, id) and ends - analyzer.minutes <= now)
  if runs.last() is some((ends, event)) and (ends > now or event is not :control_passed(_, _)) {
    return false
  }

  if flat_out(analyzer, now, 0, @day.closes, used: runs.size) == 0 { return false }
  silos = Set.of(@unloadings(now).map(each => each.2))
    .count(silo => not @checks().any(check => check.sample == :silo(silo) and check.starts <= now))

  // Either this analyzer has time for them all, or the others do after its own has run out.
  has_time = flat_out(analyzer, now, 0, @day.closes, used: -minutes_in_day) > silos
    or @room(now + 1, from: @day.closes - 2 * analyzer.minutes + 1) >= silos
  has_time and @room(now + 1, from: now + 1) > silos
}

// The conclusive analyzer is the last one.
fn expect_no_idle_kits(history: History) {
  History { day, events } = history
  if events.any(((_, event)) => event is :control_failed(_, _)) { return }
  for now in Set.of(events.map(each => each.0)) {
    if history.has_kits_to_spare(AnalyzerId(day.analyzers.size - 1), now) {
      expect history.suspects(now) == []
    }
  }
}

test "no conclusive test goes unrun for kits that no silo needs, and no silo loses its test" (
  seed: u64,
  slack: u8,
) {
  for draft in dirty_mornings(seed) {
    History { day, events } = draft.run().history
    conclusive = day.analyzers.filter(each => each.kind is :conclusive)
    var closings = Set.of([day.closes])

    // The lab also closes just late enough to settle each mixture that screened positive.
    for (minute, event) in events {
      if event is :has_read(_, :load(_) | :silo(_), :positive) {
        closings.add(minute + 2 * conclusive[0].minutes + Int(slack) % 10)
      }
    }

    for closes in closings {
      changed = Draft { ..draft, closes: clock_time(closes) }.run()
      expect_no_test_lost(changed)

      // With a second conclusive analyzer, a sample might be waiting for that one.
      if conclusive.size == 1 { expect_no_idle_kits(changed.history) }
    }
  }
}
