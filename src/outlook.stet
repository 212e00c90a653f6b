// What the schedule plans on. It supposes that the controls to come are good, and that a run in
// progress finds nothing, which lets a small farm be tested side by side with its mixture.
import ./dairy { Dairy }
import ./evidence { Finding, Reading }
import ./morning { AnalyzerId, Sample }
import ./station { Run, Station }

pub type Outlook { pub readonly dairy: read Dairy, running: Map<Sample, AnalyzerId> }

pub fn Outlook.new(dairy: Dairy, stations: [Station]) -> Outlook {
  from dairy

  var outlook = Outlook { dairy, running: Map() }
  for station in stations {
    if station.run is some(run) { outlook.add(run) }
  }

  outlook
}

// Takes account of a run that has started.
pub fn Outlook.add(edit self, run: Run) {
  if run.job is :check(sample) { @running[sample] = run.analyzer }
}

fn Outlook.readings(self, sample: Sample) -> List<Reading> {
  var readings = @dairy.book.not_void(sample)
  if @running.get(sample) is some(id) {
    analyzer = @dairy.day.analyzers[id]
    readings.push(match analyzer.kind {
      :quick => :negative(analyzer.detects)
      :conclusive => :undetected(analyzer.detects)
    })
  }

  readings
}

pub fn Outlook.finding(self, sample: Sample) -> Finding {
  evidence.finding(@readings(sample), @dairy.day.limit)
}

pub fn Outlook.has_failed(self, sample: Sample) -> Bool {
  evidence.has_failed(@readings(sample), @dairy.day.limit)
}

// The analyzers that are reading the sample, or have a reading of it to confirm.
pub fn Outlook.awaited(self, sample: Sample) -> List<AnalyzerId> {
  book = @dairy.book
  var analyzers = book.entries_for(sample)
    .filter(entry => book.status(entry) is :pending)
    .map(entry => entry.analyzer)
  if @running.get(sample) is some(id) { analyzers.push(id) }
  analyzers
}

// The analyzer's latest reading of the sample is within the limit.
pub fn Outlook.has_read_clean(self, id: AnalyzerId, sample: Sample) -> Bool {
  entry = @dairy.book.entries_for(sample).last_where(each => each.analyzer == id)
  entry?.reading.ceiling() is some(level) and level <= @dairy.day.limit
}
