// Where a load goes when the silos are listed, and how long each waits for more.
import random
import server/scenarios
import ./command { expect_output, expect_refusal }
import ./dairy
import ./drafts { Draft, Outcome, TankerDraft, conclusive, numbered_tankers, quick, tanker }
import ./generators { Crowd, Sketch, Yard, all_day, opens }
import ./hindsight { History }
import ./morning { LoadId, Minute, SiloId, clock_time }
import ./narration
import ./report

// A load's time, the silo that it's bound for, and its liters.
type Arrival = (Str, Str?, Int)

// A clean morning from 06:00 to 10:00, with one analyzer.
fn listed(silos: [(Str, Int)], loads: [Arrival]) -> Draft {
  Draft {
    closes: "10:00",
    analyzers: [conclusive("A", 5)],
    tankers: numbered_tankers(loads),
  }.with_silos(silos)
}

// The loads that went into each listed silo, and when it was sealed.
fn outcome(draft: Draft) -> Text {
  Outcome { dairy: result, history, .. } = draft.run()
  day = result.day
  lines = day.listed.map(id => {
    sealed = history.sealed_at(id) else return "{day.silos[id].name} open"
    tankers = result.contents(id).map(load => day.loads[load].name.trim_suffix("/1"))
    "{day.silos[id].name} {tankers.join(" ")} {clock_time(sealed)}"
  })

  lines.join(", ")
}

fn report_of(draft: Draft) -> Text {
  result = draft.run().dairy
  report.text(result, [], result.day.closes)
}

test "a silo waits for a load that would fill it exactly, and not for one that is a liter larger" {
  expect outcome(listed([("N", 10)], [("06:00", "N", 6), ("07:00", "N", 4)])) == "N T0 T1 07:10"
  expect outcome(listed([("N", 10)], [("06:00", "N", 6), ("07:00", "N", 5)])) == "N T0 06:10"
}

test "a silo stops waiting for a load in the minute that it no longer fits" {
  loads: List<Arrival> = [("06:00", "N", 3), ("07:00", "N", 3), ("08:00", "N", 5)]
  expect outcome(listed([("N", 10)], loads)) == "N T0 T1 07:10"
}

test "a load that is too large is still tested, and doesn't shut out a smaller one" {
  draft = listed([("N", 10)], [("06:00", "N", 11), ("07:00", "N", 10)])
  expect outcome(draft) == "N T1 07:10"
  expect report_of(draft)
    .contains("T0/1: on its tanker, having passed when no silo could take it\n")
}

test "loads that pass together choose in order of arrival, and then in the file's order" {
  expect outcome(listed([("N", 10)], [("06:01", "N", 6), ("06:00", "N", 7)])) == "N T1 06:15"
  expect outcome(listed([("N", 10)], [("06:00", "N", 6), ("06:00", "N", 7)])) == "N T0 06:15"
}

test "the report has every listed silo, in the list's order, with its capacity" {
  draft = listed([("E", 1), ("S", 30_000), ("N", 9)], [("06:00", "N", 9), ("07:00", "S", 8000)])
  expect report_of(draft).contains("""
    Silos
      E: empty
      S: released at 07:20
        8,000 L of 30,000 L from T1/1
        Its sample has at most 1 µg/kg
      N: released at 06:20
        9 L of 9 L from T0/1
    """)
}

test "a load that misses its silo takes the first spare where it fits, and never another's silo" {
  silos = [("S", 99), ("X", 4), ("N", 10), ("Y", 5), ("Z", 99)]
  loads: List<Arrival> = [("06:00", "N", 6), ("07:00", each("N", none), 5), ("08:00", "S", 9)]
  expect outcome(listed(silos, loads)) == "S T2 08:10, X open, N T0 06:10, Y T1 07:10, Z open"
}

test "a spare waits for a load that would fit, even one whose own silo has room for it" {
  (liters, sealed) = each((4, "08:10"), (5, "06:10"))
  expect outcome(listed([("N", 10), ("X", 10)], [("06:00", none, 6), ("08:00", "N", liters)]))
    == "N T1 08:10, X T0 {sealed}"
}

test "seal_by doesn't apply to a spare" {
  loads: List<Arrival> = [("06:00", "N", 1), ("07:00", "N", 1), ("08:00", "N", 1)]
  expect outcome(Draft { ..listed([("X", 10), ("N", 10)], loads), seal_by: "06:30" })
    == "X T1 T2 08:10, N T0 06:10"
}

test "a spare waits only while it could still be tested" {
  silos = [("X", 10), ("Y", 10)]
  expect outcome(listed(silos, [("06:00", none, 1), ("09:40", none, 1)])) == "X T0 T1 09:50, Y open"
  expect outcome(listed(silos, [("06:00", none, 1), ("09:41", none, 1)]))
    == "X T0 06:10, Y T1 09:51"
}

test "a load that goes into a spare seals the earlier ones that have milk, and no others" {
  silos = [("X", 2), ("Y", 10), ("Z", 20)]
  loads: List<Arrival> = [
    ("06:00", none, 6),
    ("07:00", none, 5),
    ("08:00", none, 1),
    ("09:00", none, 2),
  ]
  expect outcome(listed(silos, loads)) == "X T2 08:10, Y T0 07:10, Z T1 T3 09:10"
}

test "an earlier spare is sealed only once the minute's loads have unloaded" {
  silos = [("X", 10), ("Y", 20)]
  loads: List<Arrival> = [("07:00", none, 11), ("07:00", none, 1), ("08:00", none, 1)]
  expect outcome(listed(silos, loads)) == "X T1 07:15, Y T0 T2 08:10"
  expect outcome(listed(silos, [("06:00", none, 1), loads[0], loads[1], loads[2]]))
    == "X T0 T2 07:15, Y T1 T3 08:10"
}

test "of two silos whose milk came together, the one whose tanker came first may wait longest" {
  pair: (Str?, Str?) = each(("N", "S"), ("N", none), (none, "N"))
  (first, second) = pair
  silos = [("N", 10), ("S", 10)]
  loads: List<Arrival> = [
    ("06:00", first, 1),
    ("06:00", second, 1),
    ("09:40", first, 1),
    ("09:40", second, 1),
  ]
  result = listed(each(copy silos, silos.reversed()), loads).run()
  events = result.history.events
  :unloaded(_, later) = result.dairy.place(morning.LoadId(1)) else panic("it has room")
  expect events.filter(each => each.1 is :silo_changed(_, :sealed)).map(each => each.0)
    == [375, 590]
  expect events.has((375, :silo_changed(later, :sealed)))
}

test "the log and the report say when a spare took the place of a load's own silo" {
  own: Str? = each("N", none)
  ending = if own is none { "" } else { ", instead of N" }
  draft = listed([("N", 10), ("X", 10)], [("06:00", "N", 6), ("07:00", own, 5)])
  History { day, events } = draft.run().history
  log = events.map(((minute, event)) => narration.line(event, minute, day))
  expect log.has("06:10  Load T0/1 unloads into silo N\n")
  expect log.has("07:10  Load T1/1 unloads into silo X{ending}\n")
  expect report_of(draft).contains("  T1/1: unloaded into silo X at 07:10{ending}\n")
}

test "milk in a spare is rejected and traced with the spare, and not with its own silo" {
  silos = [("N", 10), ("X", 10)]
  loads: List<Arrival> = [("06:00", "N", 6), ("07:00", "N", 5)]
  (dirty, released, traced) = each(("N", 5, 0), ("X", 6, 1))
  result = listed(silos, loads).with_dirty_silo(dirty, 9).run().dairy
  expect result.tally() == dairy.Tally { released, rejected: 11 - released }
  for farm in 0..2 {
    expect result.book.entries_for(:farm(morning.FarmId(farm))).is_empty() == (farm != traced)
  }
}

test "a farm in doubt holds the spare that has its milk, and not the silo that it was bound for" {
  // F1 is diluted in its first load, and screens positive in its second, which nothing can settle.
  draft = Draft {
    closes: "10:00",
    analyzers: [quick("A", 5)],
    tankers: [
      tanker("T0", "06:00", "N", [("F0", 6)]),
      tanker("T1", "06:00", "N", [("F1", 2), ("F9", 3)]),
      tanker("T2", "07:00", "N", [("F1", 1)]),
    ],
  }

  report = report_of(draft.with_silos([("N", 10), ("X", 10)]).with_residue("F1", 1.5))
  expect report.contains("  N: released at")
  expect report.contains("  X: held, with a farm in doubt in T1/1\n")
}

// The whole command is run on these, in a lab with one analyzer.
fn dairy_with(silos: [(Str, Int)], tankers: [TankerDraft]) -> Draft {
  Draft { closes: "10:00", analyzers: [conclusive("Lab-1", 5)], tankers }.with_silos(silos)
}

test "a load that doesn't fit goes to a spare, and its silo still takes a smaller one"
    with scenarios {
  draft = dairy_with(
    [("North", 20_000), ("Spare", 30_000)],
    [
      tanker("Mallow", "06:00", "North", [("Byrne", 15_000)]),
      tanker("Fermoy", "07:00", "North", [("Doyle", 8000)]),
      tanker("Kanturk", "07:30", "North", [("Healy", 5000)]),
    ],
  )
  stdout = """
    The morning's milk at 07:55, against a limit of 4 µg/kg

    Released loads
      Mallow/1: unloaded into silo North at 06:10
        (mixture)  15,000 L  has at most 1 µg/kg
        Byrne      15,000 L  cleared by the mixture
      Fermoy/1: unloaded into silo Spare at 07:10, instead of North
        (mixture)  8,000 L  has at most 1 µg/kg
        Doyle      8,000 L  cleared by the mixture
      Kanturk/1: unloaded into silo North at 07:40
        (mixture)  5,000 L  has at most 1 µg/kg
        Healy      5,000 L  cleared by the mixture

    Silos
      North: released at 07:55
        20,000 L of 20,000 L from Mallow/1, Kanturk/1
        Its sample has at most 1 µg/kg
      Spare: released at 07:55
        8,000 L of 30,000 L from Fermoy/1
        Its sample has at most 1 µg/kg

    Totals
      Released   28,000 L
      Rejected        0 L
      Held            0 L
      Collected  28,000 L

    """
  expect_output(draft, exit_code: 0, stdout: stdout)
}

test "loads that miss seal_by go to a spare" with scenarios {
  var draft = dairy_with(
    [("Spare", 20_000), ("North", 50_000)],
    [
      tanker("Mallow", "06:00", "North", [("Byrne", 20_000)]),
      tanker("Fermoy", "07:00", "North", [("Doyle", 6000)]),
      tanker("Kanturk", "08:00", "North", [("Healy", 7000)]),
    ],
  )
  draft.seal_by = "06:30"
  stdout = """
    The morning's milk at 08:20, against a limit of 4 µg/kg

    Released loads
      Mallow/1: unloaded into silo North at 06:10
        (mixture)  20,000 L  has at most 1 µg/kg
        Byrne      20,000 L  cleared by the mixture
      Fermoy/1: unloaded into silo Spare at 07:10, instead of North
        (mixture)  6,000 L  has at most 1 µg/kg
        Doyle      6,000 L  cleared by the mixture
      Kanturk/1: unloaded into silo Spare at 08:10, instead of North
        (mixture)  7,000 L  has at most 1 µg/kg
        Healy      7,000 L  cleared by the mixture

    Silos
      Spare: released at 08:20
        13,000 L of 20,000 L from Fermoy/1, Kanturk/1
        Its sample has at most 1 µg/kg
      North: released at 06:20
        20,000 L of 50,000 L from Mallow/1
        Its sample has at most 1 µg/kg

    Totals
      Released   33,000 L
      Rejected        0 L
      Held            0 L
      Collected  33,000 L

    """
  expect_output(draft, exit_code: 0, stdout: stdout)
}

test "loads with no silo fill the spares in turn" with scenarios {
  draft = dairy_with(
    [("West", 20_000), ("East", 20_000), ("South", 20_000)],
    [
      tanker("Mallow", "06:00", none, [("Byrne", 12_000)]),
      tanker("Fermoy", "06:30", none, [("Doyle", 9000)]),
      tanker("Kanturk", "07:00", none, [("Healy", 8000)]),
    ],
  )
  stdout = """
    The morning's milk at 07:20, against a limit of 4 µg/kg

    Released loads
      Mallow/1: unloaded into silo West at 06:10
        (mixture)  12,000 L  has at most 1 µg/kg
        Byrne      12,000 L  cleared by the mixture
      Fermoy/1: unloaded into silo East at 06:40
        (mixture)  9,000 L  has at most 1 µg/kg
        Doyle      9,000 L  cleared by the mixture
      Kanturk/1: unloaded into silo East at 07:10
        (mixture)  8,000 L  has at most 1 µg/kg
        Healy      8,000 L  cleared by the mixture

    Silos
      West: released at 06:50
        12,000 L of 20,000 L from Mallow/1
        Its sample has at most 1 µg/kg
      East: released at 07:20
        17,000 L of 20,000 L from Fermoy/1, Kanturk/1
        Its sample has at most 1 µg/kg
      South: empty

    Totals
      Released   29,000 L
      Rejected        0 L
      Held            0 L
      Collected  29,000 L

    """
  expect_output(draft, exit_code: 0, stdout: stdout)
}

test "a dirty spare rejects only the milk that went into it" with scenarios {
  draft = dairy_with(
    [("North", 10_000), ("Spare", 20_000)],
    [
      tanker("Mallow", "06:00", "North", [("Byrne", 9000)]),
      tanker("Fermoy", "07:00", "North", [("Doyle", 4000)]),
    ],
  ).with_dirty_silo("Spare", 9)
  stdout = """
    The morning's milk at 07:25, against a limit of 4 µg/kg

    Released loads
      Mallow/1: unloaded into silo North at 06:10
        (mixture)  9,000 L  has at most 1 µg/kg
        Byrne      9,000 L  cleared by the mixture

    Rejected loads
      Fermoy/1: unloaded into silo Spare at 07:10, instead of North
        (mixture)  4,000 L  has at most 1 µg/kg
        Doyle      4,000 L  cleared: its own sample has at most 1 µg/kg

    Silos
      North: released at 06:20
        9,000 L of 10,000 L from Mallow/1
        Its sample has at most 1 µg/kg
      Spare: rejected at 07:25, traced to the silo itself, since every farm is within the limit
        4,000 L of 20,000 L from Fermoy/1
        Its sample is OVER THE LIMIT at 9 µg/kg

    Totals
      Released    9,000 L
      Rejected    4,000 L
      Held            0 L
      Collected  13,000 L

    """
  expect_output(draft, exit_code: 1, stdout: stdout)
}

test "a load that no silo can take is held, though another's silo has room" with scenarios {
  draft = dairy_with(
    [("North", 10_000), ("South", 50_000), ("Spare", 5999)],
    [
      tanker("Mallow", "06:00", "North", [("Byrne", 9000)]),
      tanker("Fermoy", "07:00", "North", [("Doyle", 6000)]),
      tanker("Kanturk", "08:00", "South", [("Healy", 3000)]),
    ],
  )
  stdout = """
    The morning's milk at 08:20, against a limit of 4 µg/kg

    Released loads
      Mallow/1: unloaded into silo North at 06:10
        (mixture)  9,000 L  has at most 1 µg/kg
        Byrne      9,000 L  cleared by the mixture
      Kanturk/1: unloaded into silo South at 08:10
        (mixture)  3,000 L  has at most 1 µg/kg
        Healy      3,000 L  cleared by the mixture

    Held loads
      Fermoy/1: on its tanker, having passed when no silo could take it
        (mixture)  6,000 L  has at most 1 µg/kg
        Doyle      6,000 L  cleared by the mixture

    Silos
      North: released at 06:20
        9,000 L of 10,000 L from Mallow/1
        Its sample has at most 1 µg/kg
      South: released at 08:20
        3,000 L of 50,000 L from Kanturk/1
        Its sample has at most 1 µg/kg
      Spare: empty

    Totals
      Released   12,000 L
      Rejected        0 L
      Held        6,000 L
      Collected  18,000 L

    """
  expect_output(draft, exit_code: 1, stdout: stdout)
}

test "a spare doesn't lose its test by waiting for a late load" with scenarios {
  var draft = dairy_with(
    [("West", 50_000), ("East", 50_000)],
    [
      tanker("Mallow", "06:00", none, [("Byrne", 20_000)]),
      tanker("Fermoy", "08:50", none, [("Doyle", 1000)]),
    ],
  )
  draft.closes = "09:00"
  stdout = """
    The morning's milk at 09:00, against a limit of 4 µg/kg

    Released loads
      Mallow/1: unloaded into silo West at 06:10
        (mixture)  20,000 L  has at most 1 µg/kg
        Byrne      20,000 L  cleared by the mixture

    Held loads
      Fermoy/1: unloaded into silo East at 09:00
        (mixture)  1,000 L  has at most 1 µg/kg
        Doyle      1,000 L  cleared by the mixture

    Silos
      West: released at 06:20
        20,000 L of 50,000 L from Mallow/1
        Its sample has at most 1 µg/kg
      East: held
        1,000 L of 50,000 L from Fermoy/1
        Its sample has no confirmed result

    Totals
      Released   20,000 L
      Rejected        0 L
      Held        1,000 L
      Collected  21,000 L

    """
  expect_output(draft, exit_code: 1, stdout: stdout)
}

test "a silo that isn't in the list exits with 2" with scenarios {
  draft = dairy_with(
    [("North", 20_000), ("Spare", 30_000)],
    [tanker("Mallow", "06:00", "Noth", [("Byrne", 9000)])],
  )
  expect_refusal(draft, "a compartment names silo Noth, which isn't in the list of silos")
}

test "a load with no silo and no spare exits with 2" with scenarios {
  draft = dairy_with(
    [("North", 20_000)],
    [
      tanker("Mallow", "06:00", "North", [("Byrne", 9000)]),
      tanker("Fermoy", "07:00", none, [("Doyle", 4000)]),
    ],
  )
  expect_refusal(draft, "Fermoy/1 has no silo, and there's no spare for it")
}

// The rest replays a morning's log against the rules, with none of the dairy's own bookkeeping.
fn History.fits(self, id: LoadId, silo: SiloId, inside: [(LoadId, Minute, SiloId)]) -> Bool {
  loads = inside.filter(each => each.2 == silo).map(each => each.0) + [id]
  capacity = @day.silos[silo].capacity else panic("it's listed")
  loads.sum(load => @day.loads[load].liters()) <= capacity
}

fn History.spares(self) -> List<SiloId> { @day.listed.filter(silo => @is_spare(silo)) }

fn History.minutes(self) -> List<Minute> { Set.of(@events.map(each => each.0)).keys() }

fn History.expect_first_come_first_served(self) {
  var expected = List<(LoadId, Minute, SiloId)>()
  for now in @minutes() {
    for id: LoadId, load in @day.loads {
      if expected.any(each => each.0 == id) or not @had_passed(id, now) { continue }
      choices = [load.silo].filter_map(own => own) + @spares()
      silo = choices.first_where(
        each => not (@sealed_at(each) is some(minute) and minute < now)
          and @fits(id, each, expected)
      ) else continue
      expected.push((id, now, silo))
    }
  }

  expect @unloadings(@day.closes) == expected
}

// A spare later in the list took a load in this minute.
fn History.is_overtaken(self, silo: SiloId, now: Minute) -> Bool {
  spares = @spares()
  at = spares.find(silo) else return false
  @unloadings(now).any(((_, minute, into)) => minute == now and spares[at + 1..].has(into))
}

// The undecided loads that may use the silo and would fit, at the end of this minute.
fn History.candidates(self, silo: SiloId, now: Minute) -> List<LoadId> {
  inside = @unloadings(now)
  List
    .filled_by(@day.loads.size, at => LoadId(at))
    .filter(
      id => (@day.loads[id].silo == silo or @is_spare(silo))
        and @fits(id, silo, inside)
        and not @events.any(
          ((minute, event)) => minute <= now
            and event is :moved(moved, place)
            and moved == id
            and place is not :waiting
        )
    )
}

fn History.expect_sealed_on_time(self, silo: SiloId) {
  expect (@first_milk(silo) is none) == (@sealed_at(silo) is none)
  first = @first_milk(silo) else return
  sealed = @sealed_at(silo) else return
  seal_by =
    min(@day.closes, if @is_spare(silo) { @day.closes } else { @day.seal_by else @day.closes })

  // It was open only while it had something to wait for.
  expect sealed <= max(first, seal_by)
  for now in @minutes().filter(minute => first <= minute < sealed) {
    expect not @is_overtaken(silo, now) and not @candidates(silo, now).is_empty()
  }

  // And unless a later spare had taken over, it shut out no load that passed in time.
  if @is_overtaken(silo, sealed) { return }
  deadline = min(seal_by, @last_minute(silo))
  for id in @candidates(silo, sealed) { expect not @had_passed(id, deadline) }
}

fn expect_rules_kept(draft: Draft) {
  Outcome { dairy: result, history, .. } = draft.run()
  history.expect_first_come_first_served()
  for silo in result.day.listed {
    history.expect_sealed_on_time(silo)
    inside = history.unloadings(result.day.closes).filter(each => each.2 == silo)
    expect result.contents(silo) == inside.map(each => each.0).sorted_by(id => Int(id))
  }
}

test "loads go where the rules say, and each silo waits as long as they say" (
  given: Sketch,
  crowd: Crowd,
  yard: Yard,
  open_for: u8,
) {
  sketch = each(given, given.crowded(crowd))
  expect_rules_kept(sketch.draft(each(1 + Int(open_for), all_day), yard))
}

test "with up to 24 tankers and 8 silos, loads go and silos wait as the rules say" (seed: u64) {
  var rng = random.new(seed)
  names = ["A", "B", "C", "D", "E", "F", "G", "H"].first_items(1 + rng.below(8))
  var silos = names.map(name => (name, 1 + rng.below(30)))
  rng.shuffle(edit silos)
  var choices: List<Str?> = [none]
  for name in names[..rng.below(names.size)] { choices.push(name) }
  first = opens + rng.below(200)
  loads = List.filled_by(
    1 + rng.below(24),
    _ => (
      clock_time(first + rng.below(10 * 60 - first)),
      choices[rng.below(choices.size)],
      1 + rng.below(9),
    ),
  )
  draft = listed(silos, loads.map(load => (load.0[..], load.1, load.2)))
  expect_rules_kept(Draft { ..draft, seal_by: each(none, clock_time(first + rng.below(60))) })
}

test "listing ample silos, in any order and with no spare, changes nothing in the log" (
  given: Sketch,
  crowd: Crowd,
  open_for: u8,
  seed: u64,
) {
  draft = given.crowded(crowd).draft(each(1 + Int(open_for), all_day))
  before = draft.run().history
  var list = before.day.silos.map(silo => (silo.name[..], 1_000_000))
  var rng = random.new(seed)
  rng.shuffle(edit list)
  after = draft.with_silos(list).run().history
  expect after.events == before.events and after.day.listed.size == list.size
}
