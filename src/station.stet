// What each analyzer is doing, as far as the lab knows, and which jobs it may start.
import ./morning { Analyzer, AnalyzerId, Minute, Morning, Sample }

pub type Job = check(Sample) | control | repair

pub data Run { analyzer: AnalyzerId, job: Job, ends: Minute }

// What the lab knows of one analyzer.
pub data Station {
  run: Run? = none,
  batch: List<Sample> = [],  // What it has read since its last control.
  is_faulty: Bool = false,   // Its last control failed, and it hasn't been repaired.
  kits_used: Size = 0,       // This counts the run in progress.
}

// The repair or the control that an idle analyzer has to run before it can read another sample.
pub fn Station.due_run(self, id: AnalyzerId, day: Morning, now: Minute) -> Run? {
  if @run is not none { return none }
  analyzer = day.analyzers[id]
  if @is_faulty {
    ends = now + (try analyzer.repair_minutes)
    if ends <= day.closes { Run { analyzer: id, job: :repair, ends } } else { none }
  } else if @batch.size >= analyzer.control_every {
    Run { analyzer: id, job: :control, ends: now + analyzer.minutes }
  } else {
    none
  }
}

// The analyzer has the kits to start the job, and for a sample, to run a control after it.
pub spec fn has_kits_for(analyzer: Analyzer, used: Int, job: Job) -> Bool {
  kits = analyzer.kits else return true
  match job {
    :check(_) => used + 2 <= kits
    :control => used + 1 <= kits
    :repair => used <= kits
  }
}

// No analyzer has used more kits than it has, and each has one left for any control that it owes.
pub spec fn are_within_kits(analyzers: [Analyzer], stations: [Station]) -> Bool {
  stations.size == analyzers.size and every at, station in stations {
    if analyzers[at].kits is some(kits) {
      station.kits_used <= kits and if station.owes_control() { station.kits_used < kits }
    }
  }
}

pub spec fn Station.owes_control(self) -> Bool {
  match @run?.job {
    some(:check(_)) => true
    some(:control) => false
    else => not @batch.is_empty()
  }
}

// Each run is for an idle analyzer that has the kits for it, and no two are for the same one.
pub spec fn can_all_start(runs: [Run], analyzers: [Analyzer], stations: [Station]) -> Bool {
  every at, run in runs {
    analyzers.get(Int(run.analyzer)) is some(analyzer)
      and stations.get(Int(run.analyzer)) is some(station)
      and station.run is none
      and has_kits_for(analyzer, station.kits_used, run.job)
      and every earlier in 0..at { runs[earlier].analyzer != run.analyzer }
  }
}
