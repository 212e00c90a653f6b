import ./drafts { Draft, lc_ms, tanker }
import ./morning { FarmId }

const three_loads = Draft {
  analyzers: [drafts.strip, lc_ms],
  tankers: [
    tanker("T1", "06:00", "North", [("Byrne", 100)])
      .plus("North", [("Walsh", 20)])
      .plus("North", [("Kelly", 3)]),
  ],
}

const north = SiloId(0)
const strip = AnalyzerId(0)
const lc = AnalyzerId(1)

fn Dairy.confirm(edit self, sample: Sample, reading: Reading) {
  analyzer = if reading is :negative(_) | :positive { strip } else { lc }
  @record_reading(analyzer, sample, reading)
  @record_control(analyzer, true)
}

// The first load is in the silo, which is sealed. The second is rejected, and the third is waiting.
fn half_done() -> Dairy {
  var dairy = Dairy.new(three_loads.parse().0)
  dairy.confirm(:load(LoadId(0)), :negative(1))
  dairy.confirm(:load(LoadId(1)), :measured(9))
  for at in 0..3 {
    dairy.admit(LoadId(at))
    dairy.settle_load(LoadId(at), 400)
  }

  dairy.seal(north)
  dairy
}

test "milk in a silo is held until the silo is decided" {
  var dairy = half_done()
  dairy.settle_silo(north, 410)
  expect dairy.places == [:unloaded(400, north), :rejected(400), :waiting]
  expect dairy.tally() == Tally { rejected: 20, held: 103 }
}

test "a silo that passes releases only what is in it" {
  var dairy = half_done()
  dairy.confirm(:silo(north), :negative(1))
  dairy.settle_silo(north, 410)
  expect dairy.tally() == Tally { released: 100, rejected: 20, held: 3 }
}

test "a silo that fails rejects only what is in it" {
  var dairy = half_done()
  dairy.confirm(:silo(north), :measured(5))
  dairy.settle_silo(north, 410)
  expect dairy.tally() == Tally { rejected: 120, held: 3 }
}

test "a load that passes can't unload into a sealed silo" {
  var dairy = half_done()
  dairy.confirm(:load(LoadId(2)), :negative(1))
  dairy.settle_load(LoadId(2), 410)
  expect dairy.place(LoadId(2)) == :waiting
}

test "only a conclusive analyzer settles a positive screen that holds a silo" {
  byrne: Sample = :farm(FarmId(0))
  var dairy = half_done()
  dairy.confirm(:silo(north), :negative(1))
  dairy.confirm(byrne, :positive)
  dairy.confirm(byrne, :negative(1))
  dairy.settle_silo(north, 410)
  expect dairy.silo(north) == :sealed

  (reading, outcome) =
    each((Reading.measured(4), SiloState.released(430)), (:measured(4.01), :rejected(430)))
  dairy.confirm(byrne, reading)
  dairy.settle_silo(north, 430)
  expect dairy.silo(north) == outcome
}
