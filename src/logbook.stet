// Every reading and control of the morning. Nothing is erased: a reading's status comes from the
// next control that its analyzer ran.
import ./evidence { Reading }
import ./morning { AnalyzerId, Sample }

pub type Status = pending | trusted | void

pub data Entry {
  analyzer: AnalyzerId,
  reading: Reading,
  next_control: Size,  // A position among that analyzer's controls.
}

pub type Logbook {
  pub readonly entries: Map<Sample, List<Entry>>,
  controls: Map<AnalyzerId, List<Bool>>,  // Whether each was good, oldest first.
}
  // No reading can skip a control.
  claim every _, entries in @entries {
    every entry in entries {
      entry.next_control <= control_count(@controls, entry.analyzer)
    }
  }

fn control_count(controls: Map<AnalyzerId, List<Bool>>, analyzer: AnalyzerId) -> Size {
  controls.get(analyzer)?.size else 0
}

pub fn Logbook.new() -> Logbook {
  claim result.entries.is_empty()

  Logbook { entries: Map(), controls: Map() }
}

pub fn Logbook.entries_for(self, sample: Sample) -> [Entry] {
  if @entries.get(sample) is some(entries) { entries } else { [] }
}

pub fn Logbook.status(self, entry: Entry) -> Status {
  controls = @controls.get(entry.analyzer) else return :pending
  was_good = controls.get(entry.next_control) else return :pending
  if was_good { :trusted } else { :void }
}

pub fn Logbook.record_reading(edit self, analyzer: AnalyzerId, sample: Sample, reading: Reading) {
  // The reading is added to its sample, and is pending.
  claim @entries_for(sample).last() is some(added)
    and @entries_for(sample) == (old self).entries_for(sample) + [added]
    and added.analyzer == analyzer
    and added.reading == reading
    and @status(added) is :pending

  // Nothing else changes.
  claim every other: Sample {
    other == sample or @entries_for(other) == (old self).entries_for(other)
  }

  claim every entry: Entry { @status(entry) == (old self).status(entry) }

  entry = Entry { analyzer, reading, next_control: control_count(@controls, analyzer) }
  @entries.get_or_insert(sample, []).push(entry)
}

pub fn Logbook.record_control(edit self, analyzer: AnalyzerId, is_good: Bool) {
  // A control settles all of its analyzer's pending readings, and no others.
  claim every sample: Sample {
    every entry in @entries_for(sample) {
      if entry.analyzer == analyzer and (old self).status(entry) is :pending {
        @status(entry) == if is_good { Status.trusted } else { Status.void }
      } else {
        @status(entry) == (old self).status(entry)
      }
    }
  }

  claim identical(@entries, old @entries)

  @controls.get_or_insert(analyzer, []).push(is_good)
}

// The readings that milk may be moved on.
pub fn Logbook.trusted(self, sample: Sample) -> List<Reading> {
  claim every reading in result {
    any entry in @entries_for(sample) { entry.reading == reading and @status(entry) is :trusted }
  }

  claim every entry in @entries_for(sample) {
    if @status(entry) is :trusted { result.has(entry.reading) }
  }

  @entries_for(sample).filter(entry => @status(entry) is :trusted).map(entry => entry.reading)
}

// The readings that are trusted or may yet be. They are enough to plan further tests on.
pub fn Logbook.not_void(self, sample: Sample) -> List<Reading> {
  @entries_for(sample).filter(entry => @status(entry) is not :void).map(entry => entry.reading)
}
