import ./checks { expect_failures_traced, expect_no_harm, is_bad }
import ./dairy { Tally }
import ./drafts { Draft, Outcome, conclusive, quick, tanker }
import ./generators { Crowd, Machine, Sketch, Yard, all_day, opens }
import ./morning { Analyzer, clock_time }

const two_loads = Draft {
  analyzers: [Analyzer { ..drafts.strip, repair_minutes: 30 }],
  tankers: [
    tanker("T1", "06:00", "N", [("Byrne", 100)]),
    tanker("T2", "07:00", "N", [("Walsh", 20)]),
  ],
}

const north = SiloId(0)

fn sealing_by(time: Str) -> Draft { Draft { ..two_loads, seal_by: time } }

fn Draft.with_arrival(take self, number: Int, time: Str) -> Draft {
  @tankers[number].arrives = time
  self
}

test "a clean load unloads after one run and one control, and its silo follows the last load" {
  result = two_loads.run().dairy
  expect result.places == [:unloaded(370, north), :unloaded(430, north)]
    and result.silos == [:released(440)]
}

test "a blind analyzer's pass is voided, and a load that can't be decided doesn't hold up its silo" {
  draft = two_loads.with_residue("Walsh", 50).with_fault("Strip", "07:01", :low)
  Outcome { dairy: result, history, .. } = draft.run()
  events = history.events
  expect events.has((425, :has_read(AnalyzerId(0), :load(LoadId(1)), :negative(1))))
  expect events.has((430, :control_failed(AnalyzerId(0), [:load(LoadId(1))])))
  expect events.has((465, :has_read(AnalyzerId(0), :load(LoadId(1)), :positive)))
  expect result.tally() == Tally { released: 100, held: 20 }
}

test "a silo doesn't wait for a tanker that is due after closing time" {
  result = two_loads.with_arrival(1, "09:01").run().dairy
  expect result.places == [:unloaded(370, north), :on_road] and result.silos == [:released(380)]
}

test "a silo doesn't wait for a tanker that would leave no time for its test" {
  late = each(two_loads, sealing_by("08:00")).with_arrival(1, "08:50")
  result = late.run().dairy
  expect result.silos == [:released(380)] and result.tally() == Tally { released: 100, held: 20 }
}

test "a load that passes at seal_by gets into its silo, and one that passes a minute later doesn't" {
  expect sealing_by("07:10").run().dairy.tally() == Tally { released: 120 }
  result = sealing_by("07:09").run().dairy
  expect result.places == [:unloaded(370, north), :waiting]
  expect result.tally() == Tally { released: 100, held: 20 }
}

test "a silo that is empty at seal_by is sealed as soon as it has milk" {
  result = sealing_by(each("05:00", "06:00", "06:09")).run().dairy
  expect result.places == [:unloaded(370, north), :waiting] and result.silos == [:released(380)]
}

test "a tanker that comes before opening is tested at opening" {
  result = two_loads.with_arrival(0, "00:00").run().dairy
  expect result.places == [:unloaded(370, north), :unloaded(430, north)]
}

test "a tanker that is due too late to be tested is let in, but its silo doesn't wait for it" {
  result = two_loads.with_arrival(1, each("08:51", "08:55", "09:00")).run().dairy
  expect result.places == [:unloaded(370, north), :waiting] and result.silos == [:released(380)]
}

test "a silo is sealed in its last minute even if nothing else happens then" {
  // A slow analyzer's control, which ends at 08:55, could still void a positive screen of T2's
  // load.
  var day = two_loads.parse().0
  day.analyzers.push(quick("Slow", 20))
  (strip, slow) = (AnalyzerId(0), AnalyzerId(1))
  var state = Lab.new(day)
  state.now = 515
  state.dairy.record_reading(strip, :load(LoadId(0)), :negative(1))
  state.dairy.record_control(strip, true)
  state.dairy.record_reading(slow, :load(LoadId(1)), :positive)
  state.dairy.record_reading(slow, :farm(morning.FarmId(1)), :positive)
  state.stations[1].run = Run { analyzer: slow, job: :control, ends: 535 }

  expect state.work() == [] and state.next_minute() == 530
  state.advance([])
  expect state.work() == [Run { analyzer: strip, job: :check(:silo(SiloId(0))), ends: 535 }]
}

// Walsh is over the limit, and has a load beside Byrne's. Another tanker comes much later.
const one_bad_farm = Draft {
  analyzers: [conclusive("A", 5)],
  tankers: [
    tanker("T1", "06:00", "N", [("Byrne", 100)]).plus("N", [("Walsh", 20)]),
    tanker("T2", "08:50", "S", [("Kelly", 3)]),
  ],
}.with_residue("Walsh", 9)

test "a silo doesn't wait for a positive screen that no analyzer can settle" {
  draft = Draft { ..one_bad_farm, analyzers: [quick("A", 5)] }
  expect draft.run().dairy.silos[0] == :released(390)
}

test "a silo doesn't wait for a tanker that is sure to be rejected" {
  var draft = one_bad_farm
  draft.tankers[1] = tanker("T2", "08:50", "N", [("Walsh", 3)])
  expect draft.run().dairy.silos == [:released(390)]
}

test "a silo that is a hair under the limit is released" {
  // The loads have 0.001 and 0.011 µg/kg, so the silo has 3.996.
  draft = Draft {
    analyzers: [conclusive("LC", 1, detects: 0.01)],
    tankers: [
      tanker("T1", "06:00", "N", [("Byrne", 100), ("Kelly", 900)])
        .plus("N", [("Walsh", 100), ("Daly", 900)]),
    ],
  }
    .with_residue("Byrne", 0.01)
    .with_residue("Walsh", 0.11)
    .with_dirty_silo("N", 3.99)
  result = draft.run().dairy
  expect result.tally() == Tally { released: 2000 }
}

test "a load doesn't wait behind another analyzer's control while one that is quicker stands idle" {
  // A can't confirm a second load before 06:20, since it runs a control after each sample.
  draft = Draft {
    closes: "06:18",
    analyzers: [Analyzer { ..quick("A", 5), control_every: 1 }, quick("B", 8)],
    tankers: [tanker("T1", "06:00", "N", [("Byrne", 100)]).plus("S", [("Walsh", 20)])],
  }

  result = draft.run().dairy
  expect result.places == [:unloaded(370, north), :unloaded(376, SiloId(1))]
}

// The rest tries generated mornings.
test "whatever fails and however short the morning, no bad milk unloads and no good milk is rejected" (
  given: Sketch,
  crowd: Crowd,
  yard: Yard,
  open_for: u8,
) {
  sketch = each(given, given.crowded(crowd))
  Outcome { dairy: result, history, .. } =
    sketch.draft(each(1 + Int(open_for), all_day), each(none, yard)).run()
  expect_no_harm(sketch, result)
  expect history.events.all(((minute, _)) => minute <= result.day.closes)
}

test "with a conclusive analyzer and time, only milk that missed seal_by is held, and failures are traced" (
  given: Sketch,
  crowd: Crowd,
  last_resort: Machine,
) {
  var sketch = each(given, given.crowded(crowd)).with_conclusive(last_resort)
  sketch.seal_by = each(none, given.seal_by)
  Outcome { dairy: result, history, .. } = sketch.draft(all_day).run()
  expect_no_harm(sketch, result)
  if sketch.seal_by is none { expect result.tally().held == 0 }
  for (id, load) in sketch.loads(result.day) {
    if result.fate(id) is not :held { continue }

    // It's good milk, which was cleared but found its silo sealed.
    milk = result.day.loads[id]
    expect result.place(id) == :waiting and not is_bad(sketch, load)
    expect verdict.for_load(result.book, id, milk, result.day.limit) == :pass
    expect milk.silo is some(own) and result.silo(own) is not :filling
    expect result.day.seal_by is some(minute) and not history.had_passed(id, minute)
  }

  expect_failures_traced(sketch, result, history.events)
}

test "with listed silos and time, milk is held only for room or seal_by, and failures are traced" (
  given: Sketch,
  crowd: Crowd,
  yard: Yard,
  last_resort: Machine,
) {
  sketch = each(given, given.crowded(crowd)).with_conclusive(last_resort)
  Outcome { dairy: result, history, .. } = sketch.draft(all_day, yard).run()
  expect_no_harm(sketch, result)
  expect_failures_traced(sketch, result, history.events)
  for id: LoadId, load in result.day.loads {
    if result.fate(id) is not :held { continue }
    expect result.place(id) == :waiting and history.had_passed(id, result.day.closes)

    // If it would have fitted in its own silo, it missed seal_by.
    own = load.silo else continue
    liters = result.contents(own).sum(other => result.day.loads[other].liters()) + load.liters()
    if result.day.silos[own].capacity is some(capacity) and liters <= capacity {
      expect result.day.seal_by is some(minute) and not history.had_passed(id, minute)
    }
  }
}

// When the silo has milk, and either all its loads that come today are decided or it's seal_by.
fn Sketch.sealing_time(self, result: Dairy, silo: SiloId) -> Int? {
  var unloadings = List<Int>(), decisions = List<Int?>()
  for (id, load) in @loads(result.day) {
    if result.day.loads[id].silo != silo or opens + load.arrives > result.day.closes { continue }
    place = result.place(id)
    if place is :unloaded(minute, _) { unloadings.push(minute) }
    decisions.push(if place is :unloaded(minute, _) | :rejected(minute) { minute } else { none })
  }

  first_milk = try unloadings.min()
  var times = List<Int>()
  if not decisions.has(none) {
    times.extend(decisions.filter_map(minute => minute).sorted().last_items(1))
  }

  if @seal_by is some(offset) { times.push(max(opens + offset, first_milk)) }
  times.min()
}

test "tankers are let in on time, and a silo is sealed on time, or earlier if that shuts out nothing" (
  given: Sketch,
  crowd: Crowd,
  open_for: u8,
) {
  sketch = each(given, given.crowded(crowd))
  Outcome { dairy: result, history, .. } = sketch.draft(each(1 + Int(open_for), all_day)).run()
  day = result.day
  for (id, load) in sketch.loads(day) {
    arrives = opens + max(load.arrives, 0)
    admissions = history.events.filter(((_, event)) => event == :moved(id, :waiting))
    expect admissions.map(each => Int(each.0)) == if arrives <= day.closes { [arrives] } else { [] }
  }

  for silo: SiloId, _ in day.silos {
    sealed = history.sealed_at(silo)
    expect (sealed is none) == result.contents(silo).is_empty()
    minute = sealed else continue
    due = sketch.sealing_time(result, silo)
    if due == minute { continue }

    // It stopped waiting early, so it mustn't have shut out a load that passed in time.
    expect due is none or due is some(time) and minute < time
    deadline = min(day.seal_by else day.closes, history.last_minute(silo))
    for id in day.silos[silo].loads {
      if result.place(id) is :unloaded(_, _) { continue }
      expect not history.had_passed(id, deadline)
    }
  }
}

type FarmNumber = Int where 0 <= it <= 6
type MinutesLeft = Int where 0 <= it <= 30

fn is_bad_news(event: Event) -> Bool {
  event is :control_failed(_, _) | :has_read(_, _, :positive | :measured(_))
}

test "a silo waits for a late tanker only if it unloads, or the lab learns too late that it can't" (
  given: Sketch,
  crowd: Crowd,
  farm: FarmNumber,
  left: MinutesLeft,
) {
  // It comes just before closing time or seal_by, when the rest of the day's work is long over.
  sketch = Sketch { ..given.crowded(crowd), seal_by: none }
  arrives = opens + all_day - left
  var draft = each(sketch.draft(all_day), Draft { ..sketch.draft(all_day + 30), seal_by: "23:00" })

  // Its one farm may be one that the lab has already tested.
  draft.tankers.push(tanker("Late", clock_time(arrives), "S{each(0..4)}", [("F{farm}", 1)]))
  Outcome { dairy: result, history, .. } = draft.run()
  events = history.events
  late = LoadId(result.day.loads.size - 1)
  had_a_chance = result.place(late) is :unloaded(_, _)
    or events.any(((minute, event)) => minute > arrives and is_bad_news(event))
  for (minute, event) in events {
    if minute >= arrives and event is :silo_changed(silo, :sealed) {
      expect silo == result.day.loads[late].silo and had_a_chance
    }
  }
}

test "an analyzer runs a control before its batch is too long, and nothing after a failed one" (
  sketch: Sketch,
) {
  history = sketch.draft(600).run().history
  var batches = List.filled(history.day.analyzers.size, 0), faulty = Set<AnalyzerId>()
  for (_, event) in history.events {
    match event {
      :has_read(id, _, _) => {
        batches[Int(id)] += 1
        expect batches[Int(id)] <= history.day.analyzers[id].control_every and not faulty.has(id)
      }
      :control_passed(id, samples) | :control_failed(id, samples) => {
        expect samples.size == replace(edit batches[Int(id)], 0)
        if event is :control_failed(_, _) { faulty.add(id) }
      }
      :repaired(id) => { faulty.swap_remove(id) }
      :moved(_, _) | :silo_changed(_, _) => {}
    }
  }

  expect batches.sum() == 0
}
