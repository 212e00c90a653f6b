// Tracing a failure doesn't hold up other milk.
import server/scenarios
import ./command { expect_output }
import ./drafts { Draft, conclusive, lc_ms, strip, tanker }
import ./generators { dirty_mornings }
import ./hindsight { Check, History }
import ./logbook { Logbook }
import ./morning { AnalyzerId, FarmId, LoadId, Minute, Sample, SiloId }
import ./verdict { Verdict }

// A farm for each letter, with the same liters.
fn farms(letters: Str, liters: Int) -> List<(Str, Int)> {
  letters.words().map(letter => (letter, liters))
}

// North will screen positive with 16 farms in it, as Fermoy arrives.
const dirty_north = Draft {
  closes: "12:00",
  analyzers: [strip, lc_ms],
  tankers: [
    tanker("Mallow", "06:00", "North", farms("A B C D", 2000))
      .plus("North", farms("E F G H", 2000))
      .plus("North", farms("I J K L", 2000))
      .plus("North", farms("M N O P", 2000)),
    tanker("Fermoy", "06:40", "South", [("Kelly", 20_000)]),
  ],
}.with_dirty_silo("North", 2)

test "a waiting tanker is tested before a failed silo is traced" with scenarios {
  var draft = dirty_north
  draft.analyzers[1].detects = 1
  draft.tankers.push(tanker("Kanturk", "10:00", "East", [("Ryan", 5000)]))
  stdout = """
    The morning's milk at 10:20, against a limit of 4 µg/kg

    Released loads
      Mallow/1: unloaded into silo North at 06:25
        (mixture)  8,000 L  has at most 1 µg/kg
        A          2,000 L  cleared: its own sample has at most 1 µg/kg
        B          2,000 L  cleared: its own sample has at most 1 µg/kg
        C          2,000 L  cleared: its own sample has at most 1 µg/kg
        D          2,000 L  cleared: its own sample has at most 1 µg/kg
      Mallow/2: unloaded into silo North at 06:25
        (mixture)  8,000 L  has at most 1 µg/kg
        E          2,000 L  cleared: its own sample has at most 1 µg/kg
        F          2,000 L  cleared: its own sample has at most 1 µg/kg
        G          2,000 L  cleared: its own sample has at most 1 µg/kg
        H          2,000 L  cleared: its own sample has at most 1 µg/kg
      Mallow/3: unloaded into silo North at 06:25
        (mixture)  8,000 L  has at most 1 µg/kg
        I          2,000 L  cleared: its own sample has at most 1 µg/kg
        J          2,000 L  cleared: its own sample has at most 1 µg/kg
        K          2,000 L  cleared: its own sample has at most 1 µg/kg
        L          2,000 L  cleared: its own sample has at most 1 µg/kg
      Mallow/4: unloaded into silo North at 06:25
        (mixture)  8,000 L  has at most 1 µg/kg
        M          2,000 L  cleared: its own sample has at most 1 µg/kg
        N          2,000 L  cleared: its own sample has at most 1 µg/kg
        O          2,000 L  cleared: its own sample has at most 1 µg/kg
        P          2,000 L  cleared: its own sample has at most 1 µg/kg
      Fermoy/1: unloaded into silo South at 06:50
        (mixture)  20,000 L  has at most 1 µg/kg
        Kelly      20,000 L  cleared by the mixture
      Kanturk/1: unloaded into silo East at 10:10
        (mixture)  5,000 L  has at most 1 µg/kg
        Ryan       5,000 L  cleared by the mixture

    Silos
      North: released at 07:10
        32,000 L from Mallow/1, Mallow/2, Mallow/3, Mallow/4
        Its sample has at most 2 µg/kg
      South: released at 07:00
        20,000 L from Fermoy/1
        Its sample has at most 1 µg/kg
      East: released at 10:20
        5,000 L from Kanturk/1
        Its sample has at most 1 µg/kg

    Totals
      Released   57,000 L
      Rejected        0 L
      Held            0 L
      Collected  57,000 L

    """
  expect_output(draft, exit_code: 0, stdout: stdout)
}

test "the last kits go to a waiting tanker, and not to tracing a silo" with scenarios {
  draft = dirty_north.with_kits([16, 2])
  stdout = """
    The morning's milk at 07:20, against a limit of 4 µg/kg

    Released loads
      Mallow/1: unloaded into silo North at 06:25
        (mixture)  8,000 L  has at most 1 µg/kg
        A          2,000 L  cleared: its own sample has at most 1 µg/kg
        B          2,000 L  cleared: its own sample has at most 1 µg/kg
        C          2,000 L  cleared: its own sample has at most 1 µg/kg
        D          2,000 L  cleared: its own sample has at most 1 µg/kg
      Mallow/2: unloaded into silo North at 06:25
        (mixture)  8,000 L  has at most 1 µg/kg
        E          2,000 L  cleared: its own sample has at most 1 µg/kg
        F          2,000 L  cleared by the mixture
        G          2,000 L  cleared by the mixture
        H          2,000 L  cleared by the mixture
      Mallow/3: unloaded into silo North at 06:25
        (mixture)  8,000 L  has at most 1 µg/kg
        I          2,000 L  cleared by the mixture
        J          2,000 L  cleared by the mixture
        K          2,000 L  cleared by the mixture
        L          2,000 L  cleared by the mixture
      Mallow/4: unloaded into silo North at 06:25
        (mixture)  8,000 L  has at most 1 µg/kg
        M          2,000 L  cleared by the mixture
        N          2,000 L  cleared by the mixture
        O          2,000 L  cleared by the mixture
        P          2,000 L  cleared by the mixture
      Fermoy/1: unloaded into silo South at 06:50
        (mixture)  20,000 L  has at most 1 µg/kg
        Kelly      20,000 L  cleared by the mixture

    Silos
      North: released at 07:10
        32,000 L from Mallow/1, Mallow/2, Mallow/3, Mallow/4
        Its sample has at most 2 µg/kg
      South: released at 07:00
        20,000 L from Fermoy/1
        Its sample has at most 1 µg/kg

    Kits
      Strip: 16 of 16 used
      LC-MS: 2 of 2 used

    Totals
      Released   52,000 L
      Rejected        0 L
      Held            0 L
      Collected  52,000 L

    """
  expect_output(draft, exit_code: 0, stdout: stdout)
}

test "a clean load's control is run before more farms are traced" with scenarios {
  draft = Draft {
    closes: "07:30",
    analyzers: [conclusive("LC-MS", 10, detects: 0.1)],
    tankers: [
      tanker("Mallow", "06:00", "North", farms("A B C D E F G H", 1000)),
      tanker("Fermoy", "06:50", "South", [("Kelly", 20_000)]),
    ],
  }.with_dirty_load("Mallow/1", 9)

  stdout = """
    The morning's milk at 07:30, against a limit of 4 µg/kg

    Released loads
      Fermoy/1: unloaded into silo South at 07:10
        (mixture)  20,000 L  has at most 0.1 µg/kg
        Kelly      20,000 L  cleared by the mixture

    Rejected loads
      Mallow/1: rejected at 06:50, not yet traced, pending D, E, F, G, H
        (mixture)  8,000 L  is OVER THE LIMIT at 9 µg/kg
        A          1,000 L  cleared: its own sample has at most 0.1 µg/kg
        B          1,000 L  cleared: its own sample has at most 0.1 µg/kg
        C          1,000 L  cleared: its own sample has at most 0.1 µg/kg
        D          1,000 L  not cleared: its own sample has no confirmed result
        E          1,000 L  not cleared: its own sample has no confirmed result
        F          1,000 L  not cleared: its own sample has no confirmed result
        G          1,000 L  not cleared: its own sample has no confirmed result
        H          1,000 L  not cleared: its own sample has no confirmed result

    Silos
      North: empty
      South: released at 07:30
        20,000 L from Fermoy/1
        Its sample has at most 0.1 µg/kg

    Totals
      Released   20,000 L
      Rejected    8,000 L
      Held            0 L
      Collected  28,000 L

    """
  expect_output(draft, exit_code: 1, stdout: stdout)
}

test "a failed silo's farm that is also in the yard is tested first, and its other farm last"
    with scenarios {
  draft = Draft {
    analyzers: [strip, lc_ms],
    tankers: [
      tanker("Mallow", "06:00", "North", [("Byrne", 2000), ("Kelly", 2000)]),
      tanker("Fermoy", "06:15", "South", [("Kelly", 3000)]),
    ],
  }.with_dirty_silo("North", 2)

  stdout = """
    06:00  Load Mallow/1 is in the yard with 4,000 L
    06:05    Strip reads load Mallow/1: below 1 µg/kg
    06:10    Strip passes its control, confirming load Mallow/1
    06:10  Load Mallow/1 unloads into silo North
    06:10  Silo North is sealed and sampled
    06:15    Strip reads silo North: positive
    06:15  Load Fermoy/1 is in the yard with 3,000 L
    06:20    Strip reads farm Kelly: below 1 µg/kg
    06:25    Strip reads load Fermoy/1: below 1 µg/kg
    06:30    Strip passes its control, confirming silo North, farm Kelly, load Fermoy/1
    06:30  Load Fermoy/1 unloads into silo South
    06:30  Silo South is sealed and sampled
    06:35    Strip reads silo South: below 1 µg/kg
    06:35    LC-MS reads silo North: 2 µg/kg
    06:40    Strip passes its control, confirming silo South
    06:40  Silo South is RELEASED
    06:45    Strip reads farm Byrne: below 1 µg/kg
    06:50    Strip passes its control, confirming farm Byrne
    06:55    LC-MS passes its control, confirming silo North
    06:55  Silo North is RELEASED

    The morning's milk at 06:55, against a limit of 4 µg/kg

    Released loads
      Mallow/1: unloaded into silo North at 06:10
        (mixture)  4,000 L  has at most 1 µg/kg
        Byrne      2,000 L  cleared: its own sample has at most 1 µg/kg
        Kelly      2,000 L  cleared: its own sample has at most 1 µg/kg
      Fermoy/1: unloaded into silo South at 06:30
        (mixture)  3,000 L  has at most 1 µg/kg
        Kelly      3,000 L  cleared: its own sample has at most 1 µg/kg

    Silos
      North: released at 06:55
        4,000 L from Mallow/1
        Its sample has at most 2 µg/kg
      South: released at 06:40
        3,000 L from Fermoy/1
        Its sample has at most 1 µg/kg

    Totals
      Released   7,000 L
      Rejected       0 L
      Held           0 L
      Collected  7,000 L

    """
  expect_output(draft, exit_code: 0, stdout: stdout, arguments: "")
}

// The rest tries generated mornings against their logs.
fn History.has_farm(self, load: LoadId, farm: FarmId) -> Bool {
  @day.loads[load].pickups.any(pickup => pickup.farm == farm)
}

// The farm is in no waiting load, and has no positive screen that could hold up a silo.
fn History.is_only_traced(self, farm: FarmId, now: Minute) -> Bool {
  is_in_silo = @unloadings(now)
    .any(((load, _, silo)) => @has_farm(load, farm) and @state_at(silo, now) is :filling | :sealed)
  not @waiting_at(now).any(load => @has_farm(load, farm))
    and not (is_in_silo and @book_at(now).not_void(:farm(farm)).has(:positive))
}

fn History.tracing(self) -> List<Check> {
  @checks().filter(check => check.sample is :farm(farm) and @is_only_traced(farm, check.starts))
}

// The sample has a reading that isn't void, or is on an analyzer.
fn History.is_under_way(self, sample: Sample, now: Minute) -> Bool {
  not @book_at(now).not_void(sample).is_empty()
    or @checks().any(check => check.sample == sample and check.starts <= now < check.ends)
}

test "the quickest analyzer traces no farm while a load in the yard is untested" (seed: u64) {
  for draft in dirty_mornings(seed) {
    history = draft.run().history
    day = history.day
    for check in history.tracing() {
      // A slower one may, since the load could be waiting for an earlier answer.
      if day.analyzers.any(other => other.minutes < day.analyzers[check.analyzer].minutes) {
        continue
      }

      for load in history.waiting_at(check.starts) {
        expect history.is_under_way(:load(load), check.starts)
      }
    }
  }
}

// What the book says of each load that was waiting in this minute, and of each sealed silo.
fn History.verdicts(self, book: Logbook, now: Minute) -> List<(Sample, Verdict)> {
  var verdicts = @waiting_at(now)
    .map(id => (Sample.load(id), verdict.for_load(book, id, @day.loads[id], @day.limit)))
  for id: SiloId, _ in @day.silos {
    if @state_at(id, now) is not :sealed { continue }
    contents = @unloadings(now).filter(each => each.2 == id).map(each => each.0)
    verdicts.push((:silo(id), verdict.for_silo(book, id, contents, @day)))
  }

  verdicts
}

// Supposing that the other analyzers pass their controls, this one's would pass some milk, or at
// least its mixture.
fn History.is_control_awaited(self, id: AnalyzerId, now: Minute) -> Bool {
  var without = @book_at(now)
  for other: AnalyzerId, _ in @day.analyzers {
    if other != id { without.record_control(other, true) }
  }

  var confirmed = copy without
  confirmed.record_control(id, true)
  before = @verdicts(without, now)
  for at, (mixture, after) in @verdicts(confirmed, now) {
    if after is :pass and before[at].1 is not :pass { return true }
    if after is :wait
        and verdict.finding(confirmed, mixture, @day.limit) is :within(_)
        and verdict.finding(without, mixture, @day.limit) is not :within(_) {
      return true
    }
  }

  false
}

test "no analyzer traces a farm while it owes a control that clean milk is waiting for" (
  seed: u64,
) {
  for draft in dirty_mornings(seed) {
    history = draft.run().history
    for check in history.tracing() {
      expect not history.is_control_awaited(check.analyzer, check.starts)
    }
  }
}
