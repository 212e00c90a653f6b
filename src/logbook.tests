import ./morning { FarmId }

fn farm_sample(n: Int) -> Sample { :farm(FarmId(n)) }

test "a failed control voids the readings since the last good one, and no others" {
  (first, second, sample) = (AnalyzerId(0), AnalyzerId(1), farm_sample(0))
  var book = Logbook.new()
  book.record_reading(first, sample, :measured(1))
  book.record_control(first, true)
  book.record_reading(first, sample, :measured(2))
  book.record_reading(second, sample, :measured(3))
  book.record_control(first, false)
  expect book.trusted(sample) == [:measured(1)]
  expect book.not_void(sample) == [:measured(1), :measured(3)]

  // A later good control doesn't bring a void reading back.
  book.record_reading(first, sample, :measured(4))
  book.record_control(first, true)
  expect book.trusted(sample) == [:measured(1), :measured(4)]
}

type Which = Int where 0 <= it <= 1
type Step = run(analyzer: Which, sample: Which, Reading) | control(analyzer: Which, is_good: Bool)

// Looks ahead from each reading to its analyzer's next control.
fn trusted_by_model(steps: [Step], wanted: Which) -> List<Reading> {
  var readings = List<Reading>()
  for at, step in steps {
    :run(analyzer, sample, reading) = step else continue
    next = steps[at..].first_where(later => later is :control(other, _) and other == analyzer)
    if sample == wanted and next is some(:control(_, true)) { readings.push(reading) }
  }

  readings
}

test "the logbook agrees with a plain model" (steps: List<Step>, wanted: Which) {
  var book = Logbook.new()
  for step in steps {
    match step {
      :run(by, sample, reading) => book.record_reading(AnalyzerId(by), farm_sample(sample), reading)
      :control(by, is_good) => book.record_control(AnalyzerId(by), is_good)
    }
  }

  expect book.trusted(farm_sample(wanted)) == trusted_by_model(steps, wanted)
}
