// Counts the tests that still fit before closing time, and keeps the last of them for silos.
//
// A turn is the time for one reading. An analyzer's turns are laid out backward from closing time,
// with the controls that they need, so each has a last minute at which it can start. Whenever the
// analyzer reads a sample, it uses up its earliest turn.
import ./morning { Analyzer, AnalyzerId, Minute, Morning }

// The runs that it takes to read `readings` more samples and confirm them all.
spec fn runs_for(analyzer: Analyzer, batch: Size, readings: Int) -> Int {
  readings + (batch + readings).ceil_div(analyzer.control_every)
}

// The minute by which an analyzer could have read `readings` more samples and confirmed them all.
spec fn finished_by(analyzer: Analyzer, from: Int, batch: Size, readings: Int) -> Int {
  from + analyzer.minutes * runs_for(analyzer, batch, readings)
}

// How many turns an analyzer has left if it's free at `from`, with `batch` readings unconfirmed.
pub fn count(analyzer: Analyzer, from: Int, batch: Size, closes: Minute) -> Int {
  // They all fit, and one more wouldn't.
  claim result == 0 or (result > 0 and finished_by(analyzer, from, batch, result) <= closes)
  claim finished_by(analyzer, from, batch, result + 1) > closes

  if from >= closes { return 0 }
  readings_in(analyzer, (closes - from) / analyzer.minutes, batch)
}

// How many more samples an analyzer can read and confirm, if it has the time or the kits for
// `allowed` more runs.
pub fn readings_in(analyzer: Analyzer, allowed: Int, batch: Size) -> Int {
  // They all fit, and one more wouldn't.
  claim result == 0 or (result > 0 and runs_for(analyzer, batch, result) <= allowed)
  claim runs_for(analyzer, batch, result + 1) > allowed

  runs = batch + allowed
  controls = if runs <= analyzer.control_every {
    1
  } else {
    runs.ceil_div(analyzer.control_every + 1)
  }

  max(runs - controls - batch, 0)
}

// The turns that one analyzer has before the first kept minute, and whether it has one in it.
data Spare { earlier: Int, has_tie: Bool }

pub type Turns {
  pub readonly kept: List<Minute>,  // When each of the kept turns has to start, latest first.
  spare: List<Spare>,
  spare_ties: Int,  // How many of the turns in the first kept minute aren't needed.
}

// Keeps the `wanted` latest turns. `left` is how many each analyzer has.
pub fn Turns.new(day: Morning, left: [Int], wanted: Int) -> Turns {
  require 0 <= wanted <= left.sum()

  var first = day.closes, late = List.filled(left.size, 0), later = copy late
  var starts = List<Minute>()
  while starts.size < wanted {
    first -= 1
    later = late
    late =
      List.filled_by(left.size, at => min(left[at], count(day.analyzers[at], first, 0, day.closes)))
    starts.grow_to(late.sum(), first)
  }

  Turns {
    kept: starts[..wanted],
    spare: List.filled_by(left.size, at => Spare {
      earlier: left[at] - late[at],
      has_tie: late[at] > later[at],
    }),
    spare_ties: starts.size - wanted,
  }
}

// Whether the analyzer has a turn that can be used without making a kept one any earlier.
pub fn Turns.has_unkept(self, id: AnalyzerId) -> Bool {
  spare = @spare[Int(id)]
  spare.earlier > 0 or (spare.has_tie and @spare_ties > 0)
}

pub fn Turns.use(edit self, id: AnalyzerId) {
  require @has_unkept(id)

  edit spare = @spare[Int(id)]
  if spare.earlier > 0 {
    spare.earlier -= 1
  } else {
    spare.has_tie = false
    @spare_ties -= 1
  }
}
