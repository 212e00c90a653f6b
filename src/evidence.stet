// What readings prove about a sample, and how much of that survives dilution.
import ./morning { Analyzer, Level }

pub type Reading =
  | negative(Level)    // A quick test found nothing, so the sample is below this level.
  | positive           // A quick test found something, which may still be within the limit.
  | undetected(Level)  // A conclusive test found nothing, so the sample is below this level.
  | measured(Level)    // A conclusive test found this much.

// The most residue that the sample can have, if the reading says.
pub fn Reading.ceiling(self) -> Level? {
  match self {
    :negative(level) | :undetected(level) | :measured(level) => level
    :positive => none
  }
}

// A quick analyzer never measures, and no analyzer sees below the level that it detects.
pub fn Reading.could_come_from(self, analyzer: Analyzer) -> Bool {
  match self {
    :negative(level) => analyzer.kind is :quick and level == analyzer.detects
    :positive => analyzer.kind is :quick
    :undetected(level) => analyzer.kind is :conclusive and level == analyzer.detects
    :measured(level) => analyzer.kind is :conclusive and level >= analyzer.detects
  }
}

// What all the readings of one sample add up to.
pub type Finding =
  | unknown
  | suspect        // It screened positive, and no conclusive test has settled that.
  | within(Level)  // It has at most this much, which is within the limit.
  | over(Level)    // It was measured at this much, which is over the limit.

// The most residue that the sample can have, if the finding says.
pub fn Finding.ceiling(self) -> Level? {
  if self is :within(level) | :over(level) { level } else { none }
}

pub fn finding(readings: [Reading], limit: Level) -> Finding {
  // A sample is over the limit exactly when a conclusive test says so.
  claim (result is :over(_))
    == any reading in readings { reading is :measured(level) and level > limit }

  claim if result is :over(level) { readings.has(:measured(level)) }

  // A pass rests on a reading.
  claim if result is :within(level) {
    level <= limit and any reading in readings { reading.ceiling() == level }
  }

  // Running quick tests until one is negative doesn't undo a positive.
  claim if result is :within(_) and readings.has(:positive) {
    any reading in readings { reading is :undetected(_) | :measured(_) }
  }

  // A positive is in doubt for exactly as long as no conclusive test has been run.
  claim (result is :suspect)
    == (readings.has(:positive)
      and every reading in readings { reading is :negative(_) | :positive })

  // No reading that shows the sample to be clean is overlooked, and the most sensitive one counts.
  claim every reading in readings {
    if reading.ceiling() is some(ceiling) {
      match result {
        :unknown => ceiling > limit
        :within(level) => level <= ceiling
        :suspect | :over(_) => true
      }
    }
  }

  for reading in readings {
    if reading is :measured(level) and level > limit { return :over(level) }
  }

  has_conclusive = readings.any(reading => reading is :undetected(_) | :measured(_))
  if readings.has(:positive) and not has_conclusive { return :suspect }
  lowest = readings.filter_map(reading => reading.ceiling()).min() else return :unknown
  if lowest <= limit { :within(lowest) } else { :unknown }
}

// A mixture that fails has each of its farms checked, even if it turns out to be within the limit.
pub fn has_failed(readings: [Reading], limit: Level) -> Bool {
  readings.has(:positive) or finding(readings, limit) is :over(_)
}

// Whether a mixture with at most `ceiling` of residue clears a farm that gave `liters` of its
// `total`. It does if the farm would be within the limit even if all that residue were its own.
pub fn is_share_large_enough(liters: Int, total: Int, ceiling: Level, limit: Level) -> Bool {
  claim result == (ceiling.units * total <= limit.units * liters)

  i128(ceiling.units) * i128(total) <= i128(limit.units) * i128(liters)
}

// Where one farm stands in one load.
pub type Standing = cleared_by_own_sample | cleared_by_mixture | unproven | suspect | over_limit

pub fn Standing.is_cleared(self) -> Bool { self is :cleared_by_own_sample | :cleared_by_mixture }

// A farm's own sample outranks anything that its mixture suggests.
pub fn standing(own: Finding, mixture: Finding, liters: Int, total: Int, limit: Level) -> Standing {
  match own {
    :over(_) => :over_limit
    :suspect => :suspect
    :within(_) => :cleared_by_own_sample
    :unknown => {
      :within(ceiling) = mixture else return :unproven
      if is_share_large_enough(liters, total, ceiling, limit) {
        :cleared_by_mixture
      } else {
        :unproven
      }
    }
  }
}
