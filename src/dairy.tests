import ./input

const source = `
  {
    "opens": "06:00", "closes": "09:00", "limit": 4, "analyzers": [],
    "tankers": [{"name": "T1", "arrives": "06:00", "compartments": [
      {"silo": "North", "farms": {"Byrne": 100}},
      {"silo": "North", "farms": {"Walsh": 20}},
      {"silo": "North", "farms": {"Kelly": 3}}]}]
  }
  `

const north = SiloId(0)

fn Dairy.confirm(edit self, sample: Sample, reading: Reading) {
  @record_reading(AnalyzerId(0), sample, reading)
  @record_control(AnalyzerId(0), true)
}

// The first load is in the silo, which is sealed. The second is rejected, and the third is waiting.
fn half_done() -> Dairy {
  var dairy = Dairy.new(input.parse(source).0)
  dairy.confirm(:load(LoadId(0)), :negative(1))
  dairy.confirm(:load(LoadId(1)), :measured(9))
  for at in 0..3 {
    dairy.admit(LoadId(at))
    dairy.settle_load(LoadId(at), 400)
  }

  dairy.seal(north)
  dairy
}

test "milk in a silo is held until the silo is decided" {
  var dairy = half_done()
  dairy.settle_silo(north, 410)
  expect dairy.places == [:unloaded(400), :rejected(400), :waiting]
  expect dairy.tally() == Tally { rejected: 20, held: 103 }
}

test "a silo that passes releases only what is in it" {
  var dairy = half_done()
  dairy.confirm(:silo(north), :negative(1))
  dairy.settle_silo(north, 410)
  expect dairy.tally() == Tally { released: 100, rejected: 20, held: 3 }
}

test "a silo that fails rejects only what is in it" {
  var dairy = half_done()
  dairy.confirm(:silo(north), :measured(5))
  dairy.settle_silo(north, 410)
  expect dairy.tally() == Tally { rejected: 120, held: 3 }
}

test "a load that passes can't unload into a sealed silo" {
  var dairy = half_done()
  dairy.confirm(:load(LoadId(2)), :negative(1))
  dairy.settle_load(LoadId(2), 410)
  expect dairy.place(LoadId(2)) == :waiting
}
