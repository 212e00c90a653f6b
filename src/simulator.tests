import ./drafts { Draft, SimulationDraft, lc_ms, tanker }
import ./generators { Crowd, Machine, Sketch, all_day }
import ./morning { FarmId, SiloId }
import ./refusal { Invalid }

const tainted = Draft {
  analyzers: [drafts.strip, lc_ms],
  tankers: [
    tanker("T1", "06:00", "North", [("Byrne", 2000), ("Walsh", 1000)])
      .plus("North", [("Kelly", 1000)]),
  ],
}.with_residue("Walsh", 1)
  .with_dirty_load("T1/2", 8)
  .with_dirty_silo("North", 2)
  .with_fault("Strip", "08:00", :high)
  .with_fault("Strip", "07:00", :low)

test "residue is diluted by volume, and a dirty tank adds its own" {
  (day, truth) = tainted.parse()
  var dairy = Dairy.new(day)
  expect truth.level(:farm(FarmId(1)), dairy) == 1
  expect truth.level(:load(LoadId(0)), dairy) == 0.34
  expect truth.level(:load(LoadId(1)), dairy) == 8

  // Only the load that unloads is in the silo's sample.
  dairy.admit(LoadId(0))
  dairy.record_reading(AnalyzerId(0), :load(LoadId(0)), :negative(1))
  dairy.record_control(AnalyzerId(0), true)
  dairy.settle_load(LoadId(0), 370)
  expect truth.level(:silo(SiloId(0)), dairy) == 2.34
}

test "a mixture reads over any level exactly when it is, however it was poured together" (
  given: Sketch,
  crowd: Crowd,
  last_resort: Machine,
  hundredths: [u8; 16],
) {
  // Clean milk fills the silos, and only then is each farm and tank given a residue.
  draft = given.crowded(crowd).with_conclusive(last_resort).draft(all_day)
  dairy = Draft { ..draft, simulation: SimulationDraft {} }.run().dairy
  day = dairy.day
  samples = List.filled_by(day.farms.size, at => Sample.farm(FarmId(at)))
    + List.filled_by(day.loads.size, at => Sample.load(LoadId(at)))
    + List.filled_by(day.silos.size, at => Sample.silo(SiloId(at)))
  var truth = Truth {}
  for at, sample in samples {
    truth.residues[sample] = morning.Micrograms.units(hundredths[at])
  }

  for sample in samples {
    loads: List<LoadId> = match sample {
      :farm(_) => []
      :load(id) => [id]
      :silo(id) => dairy.contents(id)
    }

    // Each pickup has the residue of its farm, and of every tank that it has been in.
    var liters = 0, residue = 0
    for id in loads {
      for pickup in day.loads[id].pickups {
        sources = Set.of([Sample.farm(pickup.farm), :load(id), sample]).keys()
        liters += pickup.liters
        residue += pickup.liters * sources.sum(from => truth.residues[from].units)
      }
    }

    if liters > 0 {
      expect truth.level(sample, dairy).units == residue.ceil_div(liters)
    }
  }
}

test "a working analyzer notices exactly its detection level" {
  (day, truth) = tainted.parse()
  var devices = truth.devices(day)
  expect devices[0].perform(:check(0.99), 400) == :reading(:negative(1))
  expect devices[0].perform(:check(1), 400) == :reading(:positive)
  expect devices[1].perform(:check(0.09), 500) == :reading(:undetected(0.1))
  expect devices[1].perform(:check(0.1), 500) == :reading(:measured(0.1))
}

test "a fault spoils readings and controls until it's repaired" {
  (day, truth) = tainted.parse()
  var strip = copy truth.devices(day)[0]
  expect strip.perform(:control, 419) == :control(true)
  expect strip.perform(:check(99), 420) == :reading(:negative(1))
  expect strip.perform(:control, 425) == :control(false)
  expect strip.perform(:repair, 445) == :repaired
  expect strip.perform(:control, 450) == :control(true)
  expect strip.perform(:check(0), 480) == :reading(:positive)
  expect strip.perform(:control, 485) == :control(false)
}

test "a repair mends a fault that began in its last minute" {
  (day, truth) = tainted.parse()
  var strip = copy truth.devices(day)[0]
  expect strip.perform(:repair, 480) == :repaired
  expect strip.perform(:control, 485) == :control(true)
}

test "a slip in the simulation's names is refused, and isn't taken for clean milk" {
  expect tainted.with_residue("Welsh", 1).parse() fails Invalid {
    message: `the simulation names an unknown farm, "Welsh"`,
  }

  expect tainted.with_dirty_load("T1/3", 8).parse() fails Invalid {
    message: `the simulation names an unknown load, "T1/3"`,
  }

  expect tainted.with_dirty_silo("South", 2).parse() fails Invalid {
    message: `the simulation names an unknown silo, "South"`,
  }

  expect tainted.with_fault("X", "08:00", :high).parse() fails Invalid {
    message: `the simulation names an unknown analyzer, "X"`,
  }
}
