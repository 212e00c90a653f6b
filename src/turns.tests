import ./drafts { strip }
import ./generators { Crowd, Sketch, opens }
import ./hindsight { flat_out }

test count {
  strip, 530, 0, 540 => 1
  strip, 531, 0, 540 => 0
  strip, 515, 0, 540 => 4
  strip, 510, 0, 540 => 4
  strip, 505, 0, 540 => 5
  strip, 525, 3, 540 => 1
  strip, 600, 0, 540 => 0
  Analyzer { ..strip, control_every: Int.max_value() }, 360, 0, 540 => 35
}

// The minute in which each turn has to start, latest first.
fn starts(day: Morning, left: [Int]) -> List<Minute> {
  var minutes = List<Minute>()
  for at, analyzer in day.analyzers {
    for turn in 1..=left[at] {
      var minute = day.closes
      while flat_out(analyzer, minute, 0, day.closes) < turn { minute -= 1 }
      minutes.push(minute)
    }
  }

  minutes.sorted().reversed()
}

type OpenFor = Int where 1 <= it <= 40

test "the latest turns are kept, and any other can be used, even in the same minute as a kept one" (
  sketch: Sketch,
  crowd: Crowd,
  open_for: OpenFor,
  share: u8,
  users: [u8; 24],
) {
  day = sketch.crowded(crowd).draft(open_for).parse().0
  var left = day.analyzers.map(analyzer => flat_out(analyzer, opens, 0, day.closes))
  wanted = Int(share) % (left.sum() + 1)
  var turns = Turns.new(day, left, wanted)
  expect turns.kept == starts(day, left).first_items(wanted)
  for user in users {
    at = Int(user) % left.size
    var after = copy left
    after[at] -= 1
    is_harmless = after[at] >= 0 and starts(day, after).first_items(wanted) == turns.kept
    expect turns.has_unkept(AnalyzerId(at)) == is_harmless
    if is_harmless {
      turns.use(AnalyzerId(at))
      left = after
    }
  }
}
