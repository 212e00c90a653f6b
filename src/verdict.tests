import ./drafts { Draft, tanker }
import ./evidence { Reading }
import ./morning { AnalyzerId, FarmId }

const one_load = Draft {
  analyzers: [],
  tankers: [tanker("T1", "06:00", "North", [("Large", 9000), ("Small", 1000)])],
}

const large: Sample = :farm(FarmId(0))
const small: Sample = :farm(FarmId(1))
const mixed: Sample = :load(LoadId(0))
const silo: Sample = :silo(SiloId(0))

// The verdicts on the load and on its silo, after these readings and then a control, if any.
fn verdicts(readings: [(Sample, Reading)], control: Bool? = true) -> (Verdict, Verdict) {
  (day, _) = one_load.parse()
  var book = Logbook.new()
  for (sample, reading) in readings { book.record_reading(AnalyzerId(0), sample, reading) }
  if control is some(is_good) { book.record_control(AnalyzerId(0), is_good) }
  (for_load(book, LoadId(0), day.loads[0], day.limit), for_silo(book, SiloId(0), [LoadId(0)], day))
}

test "a small farm needs its own sample, or a more sensitive test of the mixture" {
  expect verdicts([(mixed, :negative(1))]).0 == :wait
  expect verdicts([(mixed, :negative(1)), (small, :negative(1))]).0 == :pass
  expect verdicts([(mixed, :undetected(0.4))]).0 == :pass
  expect verdicts([(mixed, :measured(0.41))]).0 == :wait
}

test "clean farms don't pass a load, whose tank may be dirty" {
  expect verdicts([(large, :negative(1)), (small, :negative(1))]).0 == :wait
  expect verdicts([(large, :negative(1)), (small, :negative(1)), (mixed, :measured(5))]).0
    == :reject
}

test "one farm over the limit rejects a load, however diluted it is" {
  expect verdicts([(mixed, :negative(1)), (small, :positive)]).0 == :wait
  expect verdicts([(mixed, :negative(1)), (small, :measured(5))]).0 == :reject
}

test "a pending or void reading decides nothing" {
  reading = each(Reading.undetected(0.1), :measured(9))
  expect verdicts([(mixed, reading), (silo, reading)], each(none, false)) == (:wait, :wait)
}

test "a silo needs its own sample, and no doubt about any farm in it" {
  expect verdicts([(mixed, :undetected(0.1))]).1 == :wait
  expect verdicts([(mixed, :undetected(0.1)), (silo, :negative(1))]).1 == :pass
  expect verdicts([(mixed, :undetected(0.1)), (silo, :measured(5))]).1 == :reject
  expect verdicts([(mixed, :undetected(0.1)), (silo, :negative(1)), (small, :positive)]).1 == :wait
  expect verdicts([(mixed, :undetected(0.1)), (silo, :negative(1)), (small, :measured(5))]).1
    == :reject
}
