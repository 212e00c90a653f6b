// Where a load goes when the silos are listed, and how long each waits for more.
import random
import ./dairy
import ./helpers { Crowd, Sketch, Yard, all_day, opens, run_text }
import ./hindsight { History }
import ./morning { LoadId, Minute, SiloId, clock_time }
import ./narration
import ./report

// A clean morning from 06:00 to 10:00, with one analyzer. A load has a time, a silo or "", and its
// liters.
fn morning_of(silos: [(Str, Int)], loads: [(Str, Str, Int)], fields: Str = "") -> Text {
  list = silos.map(((name, capacity)) => "\{\"name\": \"{name}\", \"capacity\": {capacity}}")
  tankers = List.filled_by(loads.size, at => {
    (arrives, silo, liters) = loads[at]
    own = if silo.is_empty() { "" } else { "\"silo\": \"{silo}\", " }
    compartment = "\{{own}\"farms\": \{\"F{at}\": {liters}}}"
    "\{\"name\": \"T{at}\", \"arrives\": \"{arrives}\", \"compartments\": [{compartment}]}"
  })

  analyzer = `{"name": "A", "kind": "conclusive", "detects": 1, "minutes": 5}`
  "\{\"opens\": \"06:00\", \"closes\": \"10:00\", \"limit\": 4, \"analyzers\": [{analyzer}], "
    + "{fields}\"silos\": [{list.join(", ")}], \"tankers\": [{tankers.join(", ")}]}"
}

// The loads that went into each listed silo, and when it was sealed.
fn outcome(source: Str) -> Text {
  (result, events) = run_text(source)
  day = result.day
  lines = day.listed.map(id => {
    (sealed, _) = events.first_where(((_, event)) => event == :silo_changed(id, :sealed))
      else return "{day.silos[id].name} open"
    tankers = result.contents(id).map(load => day.loads[load].name.trim_suffix("/1"))
    "{day.silos[id].name} {tankers.join(" ")} {clock_time(sealed)}"
  })

  lines.join(", ")
}

fn report_of(source: Str) -> Text {
  result = run_text(source).0
  report.text(result, [], result.day.closes)
}

test "a silo waits for a load that would fill it exactly, and not for one that is a liter larger" {
  expect outcome(morning_of([("N", 10)], [("06:00", "N", 6), ("07:00", "N", 4)])) == "N T0 T1 07:10"
  expect outcome(morning_of([("N", 10)], [("06:00", "N", 6), ("07:00", "N", 5)])) == "N T0 06:10"
}

test "a silo stops waiting for a load in the minute that it no longer fits" {
  loads = [("06:00", "N", 3), ("07:00", "N", 3), ("08:00", "N", 5)]
  expect outcome(morning_of([("N", 10)], loads)) == "N T0 T1 07:10"
}

test "a load that is too large is still tested, and doesn't shut out a smaller one" {
  source = morning_of([("N", 10)], [("06:00", "N", 11), ("07:00", "N", 10)])
  expect outcome(source) == "N T1 07:10"
  expect report_of(source)
    .contains("T0/1: on its tanker, having passed when no silo could take it\n")
}

test "loads that pass together choose in order of arrival, and then in the file's order" {
  expect outcome(morning_of([("N", 10)], [("06:01", "N", 6), ("06:00", "N", 7)])) == "N T1 06:15"
  expect outcome(morning_of([("N", 10)], [("06:00", "N", 6), ("06:00", "N", 7)])) == "N T0 06:15"
}

test "the report has every listed silo, in the list's order, with its capacity" {
  source =
    morning_of([("E", 1), ("S", 30_000), ("N", 9)], [("06:00", "N", 9), ("07:00", "S", 8000)])
  expect report_of(source).contains("""
    Silos
      E: empty
      S: released at 07:20
        8,000 L of 30,000 L from T1/1
        Its sample has at most 1 µg/kg
      N: released at 06:20
        9 L of 9 L from T0/1
    """)
}

test "a load that misses its silo takes the first spare where it fits, and never another's silo" {
  silos = [("S", 99), ("X", 4), ("N", 10), ("Y", 5), ("Z", 99)]
  loads = [("06:00", "N", 6), ("07:00", each("N", ""), 5), ("08:00", "S", 9)]
  expect outcome(morning_of(silos, loads)) == "S T2 08:10, X open, N T0 06:10, Y T1 07:10, Z open"
}

test "a spare waits for a load that would fit, even one whose own silo has room for it" {
  (liters, sealed) = each((4, "08:10"), (5, "06:10"))
  expect outcome(morning_of([("N", 10), ("X", 10)], [("06:00", "", 6), ("08:00", "N", liters)]))
    == "N T1 08:10, X T0 {sealed}"
}

test "seal_by doesn't apply to a spare" {
  loads = [("06:00", "N", 1), ("07:00", "N", 1), ("08:00", "N", 1)]
  expect outcome(morning_of([("X", 10), ("N", 10)], loads, `"seal_by": "06:30", `))
    == "X T1 T2 08:10, N T0 06:10"
}

test "a spare waits only while it could still be tested" {
  silos = [("X", 10), ("Y", 10)]
  expect outcome(morning_of(silos, [("06:00", "", 1), ("09:40", "", 1)])) == "X T0 T1 09:50, Y open"
  expect outcome(morning_of(silos, [("06:00", "", 1), ("09:41", "", 1)]))
    == "X T0 06:10, Y T1 09:51"
}

test "a load that goes into a spare seals the earlier ones that have milk, and no others" {
  silos = [("X", 2), ("Y", 10), ("Z", 20)]
  loads = [("06:00", "", 6), ("07:00", "", 5), ("08:00", "", 1), ("09:00", "", 2)]
  expect outcome(morning_of(silos, loads)) == "X T2 08:10, Y T0 07:10, Z T1 T3 09:10"
}

test "an earlier spare is sealed only once the minute's loads have unloaded" {
  silos = [("X", 10), ("Y", 20)]
  loads = [("07:00", "", 11), ("07:00", "", 1), ("08:00", "", 1)]
  expect outcome(morning_of(silos, loads)) == "X T1 07:15, Y T0 T2 08:10"
  expect outcome(morning_of(silos, [("06:00", "", 1), loads[0], loads[1], loads[2]]))
    == "X T0 T2 07:15, Y T1 T3 08:10"
}

test "of two silos whose milk came together, the one whose tanker came first may wait longest" {
  (first, second) = each(("N", "S"), ("N", ""), ("", "N"))
  silos = [("N", 10), ("S", 10)]
  loads = [("06:00", first, 1), ("06:00", second, 1), ("09:40", first, 1), ("09:40", second, 1)]
  (result, events) = run_text(morning_of(each(copy silos, silos.reversed()), loads))
  :unloaded(_, later) = result.place(morning.LoadId(1)) else panic("it has room")
  expect events.filter(each => each.1 is :silo_changed(_, :sealed)).map(each => each.0)
    == [375, 590]
  expect events.has((375, :silo_changed(later, :sealed)))
}

test "the log and the report say when a spare took the place of a load's own silo" {
  (own, ending) = each(("N", ", instead of N"), ("", ""))
  source = morning_of([("N", 10), ("X", 10)], [("06:00", "N", 6), ("07:00", own, 5)])
  (result, events) = run_text(source)
  log = events.map(((minute, event)) => narration.line(event, minute, result.day))
  expect log.has("06:10  Load T0/1 unloads into silo N\n")
  expect log.has("07:10  Load T1/1 unloads into silo X{ending}\n")
  expect report_of(source).contains("  T1/1: unloaded into silo X at 07:10{ending}\n")
}

test "milk in a spare is rejected and traced with the spare, and not with its own silo" {
  silos = [("N", 10), ("X", 10)]
  loads = [("06:00", "N", 6), ("07:00", "N", 5)]
  (dirty, released, traced) = each(("N", 5, 0), ("X", 6, 1))
  result = run_text(morning_of(silos, loads, "\"simulation\": \{\"silos\": \{\"{dirty}\": 9}}, ")).0
  expect result.tally() == dairy.Tally { released, rejected: 11 - released }
  for farm in 0..2 {
    expect result.book.entries_for(:farm(morning.FarmId(farm))).is_empty() == (farm != traced)
  }
}

test "a farm in doubt holds the spare that has its milk, and not the silo that it was bound for" {
  // F1 is diluted in its first load, and screens positive in its second, which nothing can settle.
  loads = [("06:00", "N", 6), ("06:00", "N", 5), ("07:00", "N", 1)]
  source = morning_of([("N", 10), ("X", 10)], loads, `"simulation": {"farms": {"F1": 1.5}}, `)
    .replace("conclusive", "quick")
    .replace(`{"F1": 5}`, `{"F1": 2, "F9": 3}`)
    .replace("F2", "F1")
  report = report_of(source)
  expect report.contains("  N: released at")
  expect report.contains("  X: held, with a farm in doubt in T1/1\n")
}

// The rest replays a morning's log against the rules, with none of the dairy's own bookkeeping.
fn History.fits(self, id: LoadId, silo: SiloId, inside: [(LoadId, Minute, SiloId)]) -> Bool {
  loads = inside.filter(each => each.2 == silo).map(each => each.0) + [id]
  capacity = @day.silos[silo].capacity else panic("it's listed")
  loads.sum(load => @day.loads[load].liters()) <= capacity
}

fn History.spares(self) -> List<SiloId> { @day.listed.filter(silo => @is_spare(silo)) }

fn History.minutes(self) -> List<Minute> { Set.of(@events.map(each => each.0)).keys() }

fn History.expect_first_come_first_served(self) {
  var expected = List<(LoadId, Minute, SiloId)>()
  for now in @minutes() {
    for id: LoadId, load in @day.loads {
      if expected.any(each => each.0 == id) or not @had_passed(id, now) { continue }
      choices = [load.silo].filter_map(own => own) + @spares()
      silo = choices.first_where(
        each => not (@sealed_at(each) is some(minute) and minute < now)
          and @fits(id, each, expected)
      ) else continue
      expected.push((id, now, silo))
    }
  }

  expect @unloadings(@day.closes) == expected
}

// A spare later in the list took a load in this minute.
fn History.is_overtaken(self, silo: SiloId, now: Minute) -> Bool {
  spares = @spares()
  at = spares.find(silo) else return false
  @unloadings(now).any(((_, minute, into)) => minute == now and spares[at + 1..].has(into))
}

// The undecided loads that may use the silo and would fit, at the end of this minute.
fn History.candidates(self, silo: SiloId, now: Minute) -> List<LoadId> {
  inside = @unloadings(now)
  List
    .filled_by(@day.loads.size, at => LoadId(at))
    .filter(
      id => (@day.loads[id].silo == silo or @is_spare(silo))
        and @fits(id, silo, inside)
        and not @events.any(
          ((minute, event)) => minute <= now
            and event is :moved(moved, place)
            and moved == id
            and place is not :waiting
        )
    )
}

fn History.expect_sealed_on_time(self, silo: SiloId) {
  expect (@first_milk(silo) is none) == (@sealed_at(silo) is none)
  first = @first_milk(silo) else return
  sealed = @sealed_at(silo) else return
  seal_by =
    min(@day.closes, if @is_spare(silo) { @day.closes } else { @day.seal_by else @day.closes })

  // It was open only while it had something to wait for.
  expect sealed <= max(first, seal_by)
  for now in @minutes().filter(minute => first <= minute < sealed) {
    expect not @is_overtaken(silo, now) and not @candidates(silo, now).is_empty()
  }

  // And unless a later spare had taken over, it shut out no load that passed in time.
  if @is_overtaken(silo, sealed) { return }
  deadline = min(seal_by, @last_minute(silo))
  for id in @candidates(silo, sealed) { expect not @had_passed(id, deadline) }
}

fn expect_rules_kept(source: Str) {
  (result, events) = run_text(source)
  history = History { day: result.day, events }
  history.expect_first_come_first_served()
  for silo in result.day.listed {
    history.expect_sealed_on_time(silo)
    inside = history.unloadings(result.day.closes).filter(each => each.2 == silo)
    expect result.contents(silo) == inside.map(each => each.0).sorted_by(id => Int(id))
  }
}

test "loads go where the rules say, and each silo waits as long as they say" (
  given: Sketch,
  crowd: Crowd,
  yard: Yard,
  open_for: u8,
) {
  sketch = each(given, given.crowded(crowd))
  expect_rules_kept(sketch.json(each(1 + Int(open_for), all_day), yard))
}

test "so they do on a busy morning, with up to 24 tankers and 8 silos" (seed: u64) {
  var rng = random.new(seed)
  names = ["A", "B", "C", "D", "E", "F", "G", "H"].first_items(1 + rng.below(8))
  var silos = names.map(name => (name, 1 + rng.below(30)))
  rng.shuffle(edit silos)
  choices = [""] + names[..rng.below(names.size)]
  first = opens + rng.below(200)
  loads = List.filled_by(
    1 + rng.below(24),
    _ => (
      clock_time(first + rng.below(10 * 60 - first)),
      choices[rng.below(choices.size)],
      1 + rng.below(9),
    ),
  )
  seal_by = each("", "\"seal_by\": \"{clock_time(first + rng.below(60))}\", ")
  expect_rules_kept(morning_of(silos, loads.map(load => (load.0[..], load.1, load.2)), seal_by))
}

test "listing ample silos, in any order and with no spare, changes nothing in the log" (
  given: Sketch,
  crowd: Crowd,
  open_for: u8,
  seed: u64,
) {
  source = given.crowded(crowd).json(each(1 + Int(open_for), all_day))
  (result, events) = run_text(source)
  var list = result.day.silos.map(silo => "\{\"name\": \"{silo.name}\", \"capacity\": 1000000}")
  var rng = random.new(seed)
  rng.shuffle(edit list)
  listed = run_text(source.replace(`"silos": null`, "\"silos\": [{list.join(", ")}]"))
  expect listed.1 == events and listed.0.day.listed.size == list.size
}
