// What tests on several subjects ask of a morning that has been run.
import ./dairy { Dairy, Fate, Place, Tally }
import ./drafts { Draft, Outcome }
import ./generators { Compartment, Sketch, opens }
import ./lab { Event }
import ./morning { LoadId, Minute, SiloId, clock_time }
import ./verdict

// When each load unloaded and each silo was released, and when the morning's work ended.
pub fn timeline(draft: Draft) -> Text {
  Outcome { dairy: result, history, .. } = draft.run()
  loads = List.filled_by(result.places.size, at => {
    if result.places[at] is :unloaded(minute, _) { return clock_time(minute) }
    found = verdict.for_load(result.book, LoadId(at), result.day.loads[at], result.day.limit)
    if found is :pass { "late" } else { "held" }
  })

  silos =
    result.silos.map(silo => if silo is :released(minute) { clock_time(minute) } else { "held" })
  (end, _) = history.events.last() else panic("a tanker came")
  "loads {loads.join(" ")}, silos {silos.join(" ")}, ends {clock_time(end)}"
}

// Each silo gets its test if there were time and kits for it, after those of the silos that got
// milk earlier, when its first milk came or else when the last control failed.
pub fn expect_no_test_lost(outcome: Outcome) {
  history = outcome.history
  last_failure =
    history.events.last_where(((_, event)) => event is :control_failed(_, _))?.0 else opens
  for silo: SiloId, _ in history.day.silos {
    now = max(history.first_milk(silo) else continue, last_failure)
    ahead = history.earlier_silos(silo)
      .count(other => not (history.tested_at(:silo(other)) is some(start) and start < now))
    if history.room(now, from: now) > ahead {
      expect not outcome.dairy.book.trusted(:silo(silo)).is_empty()
    }
  }
}

// A load's liters times its true level, in hundredths of a µg/kg, so nothing is rounded.
fn Sketch.load_residue(self, load: Compartment) -> Int {
  load.farms()
    .map((farm, liters) => liters * (@hundredths(@farms[farm]) + @hundredths(load.dirt)))
    .sum()
}

pub fn is_bad(sketch: Sketch, load: Compartment) -> Bool {
  limit = sketch.limit.hundredths
  sketch.load_residue(load) > load.farms().values().sum() * limit
    or load.farms().any((farm, _) => sketch.hundredths(sketch.farms[farm]) > limit)
}

fn Sketch.is_silo_bad(self, silo: Int, contents: [Compartment]) -> Bool {
  liters = contents.sum(load => load.farms().values().sum())
  residue = contents.sum(load => @load_residue(load))
  residue + liters * @hundredths(@silos[silo]) > liters * @limit.hundredths
}

// Each compartment, with where it ended up.
fn Sketch.outcomes(self, result: Dairy) -> List<(Compartment, Place, Fate)> {
  @loads(result.day).map(((id, load)) => (load, result.place(id), result.fate(id)))
}

// Compares what became of the milk with its true residues.
pub fn expect_no_harm(sketch: Sketch, result: Dairy) {
  outcomes = sketch.outcomes(result)
  for (load, place, fate) in outcomes {
    if place is :rejected(_) { expect is_bad(sketch, load) }
    :unloaded(_, silo) = place else continue
    number = result.day.silos[silo].name[1..].to_int() else panic("it's S and a number")
    expect not is_bad(sketch, load) and (number == load.silo or result.day.silos[silo].is_spare())
    contents = outcomes.filter(other => other.1 is :unloaded(_, into) and into == silo)
    is_spoiled = sketch.is_silo_bad(number, contents.map(other => other.0))
    if fate is not :held { expect (fate is :rejected) == is_spoiled }
  }

  liters = Fate.all.map(
    fate => outcomes.filter(each => each.2 == fate).sum(each => each.0.farms().values().sum())
  )
  expect result.tally() == Tally { released: liters[0], rejected: liters[1], held: liters[2] }
}

// Each farm in a mixture that failed has a confirmed result that settles it.
pub fn expect_failures_traced(sketch: Sketch, result: Dairy, events: [(Minute, Event)]) {
  for (_, event) in events {
    :has_read(_, mixture, reading) = event else continue
    is_failure = reading is :positive
      or (reading is :measured(level) and level.units > sketch.limit.hundredths)
    if not is_failure or not result.book.trusted(mixture).has(reading) { continue }
    loads: List<LoadId> = match mixture {
      :farm(_) => []
      :load(id) => [id]
      :silo(id) => result.contents(id)
    }

    for pickup in loads.flat_map(id => result.day.loads[id].pickups) {
      expect result.book.trusted(:farm(pickup.farm)).any(own => own is not :positive)
    }
  }
}
