// Gives out the runs that the schedule requests, one at a time, as far as the budget allows.
import ./budget { Budget }
import ./dairy { Dairy }
import ./morning { AnalyzerId, Minute, Sample }
import ./outlook { Outlook }
import ./station { Job, Run, Station, are_within_kits, can_all_start, has_kits_for }

// Why a sample is wanted.
pub type Purpose = deciding_milk | tracing

pub type Dispatcher {
  pub readonly stations: [Station],
  pub readonly outlook: Outlook,
  pub readonly budget: Budget,
  pub readonly started: List<Run>,
  queued: Set<Sample> = Set(),  // These are left for an analyzer that is busy now.
}
  claim are_within_kits(@budget.day.analyzers, @stations) and @budget.is_within_kits(@stations)
  claim can_all_start(@started, @budget.day.analyzers, @stations)
  claim every run in @started { @budget.is_busy(run.analyzer) }

// It begins by starting the repairs and controls that are due.
pub fn Dispatcher.new(dairy: Dairy, stations: [Station], now: Minute) -> Dispatcher {
  proved require are_within_kits(dairy.day.analyzers, stations)
  claim identical(result.stations, stations) and identical(result.budget.day, dairy.day)

  outlook = Outlook.new(dairy, stations)
  budget = Budget.new(dairy, outlook, stations, now)
  var started = List<Run>()
  for at, station in stations {
    if station.due_run(AnalyzerId(at), dairy.day, now) is some(run) { started.push(run) }
  }

  Dispatcher { stations, outlook, budget, started }
}

// Once none is, no further request can start anything.
pub fn Dispatcher.has_idle_analyzer(self) -> Bool { @budget.has_idle_analyzer() }

// If the sample needs a test, gives it an analyzer's next turn.
pub fn Dispatcher.request(edit self, sample: Sample, purpose: Purpose = :deciding_milk) {
  if not @has_idle_analyzer() or @queued.has(sample) { return }
  id = @choose_analyzer(sample, purpose) else return
  is_idle = @budget.is_idle(id)
  @budget.spend_on_sample(id, sample)
  if is_idle { @start(id, :check(sample)) } else { @queued.add(sample) }
}

// The analyzer that would answer first, even a busy one. So a slow analyzer screens a sample only
// when the queue for the quick ones is longer than its run.
fn Dispatcher.choose_analyzer(self, sample: Sample, purpose: Purpose) -> AnalyzerId? {
  claim if result is some(id) {
    has_kits_for(@budget.day.analyzers[id], @stations[Int(id)].kits_used, :check(sample))
  }

  needs_conclusive = match @outlook.finding(sample) {
    :unknown => false
    :suspect => true
    :within(_) | :over(_) => return none
  }

  if @budget.is_fully_booked() and not @budget.is_booked(sample) { return none }

  // A last resort is only for settling a positive screen that is holding milk.
  may_use_last_resort = needs_conclusive and purpose is :deciding_milk
  day = @budget.day
  var choices = List<(Int, AnalyzerId)>(), last_resorts = List<AnalyzerId>()
  for id: AnalyzerId, analyzer in day.analyzers {
    if needs_conclusive and analyzer.kind is :quick { continue }
    minute = @budget.confirmed_by(id, @budget.now) else continue
    if @budget.allows_sample(id, sample) {
      choices.push((minute, id))
    } else if may_use_last_resort and @budget.allows_last_resort(id) {
      last_resorts.push(id)
    }
  }

  first = choices.min_by(((minute, id)) => (minute, day.analyzers[id].detects))?.1
  first else last_resorts.min_by(id => day.analyzers[id].detects)
}

// The analyzer has nothing to do yet, and has readings to confirm.
pub fn Dispatcher.is_idle_with_batch(self, id: AnalyzerId) -> Bool {
  @budget.is_idle(id) and not @stations[Int(id)].batch.is_empty()
}

// Starts a control before it's due, unless that would cost a silo its turn. The control that
// follows the silo's test then confirms the whole batch.
pub fn Dispatcher.request_control(edit self, id: AnalyzerId) {
  require @is_idle_with_batch(id) and @stations[Int(id)].run is none

  if not @budget.allows_early_control(id) { return }
  @budget.spend_on_early_control(id)
  @start(id, :control)
}

// The budget has already been spent on the job.
fn Dispatcher.start(edit self, id: AnalyzerId, job: Job) {
  require @stations[Int(id)].run is none
  proved require @budget.is_busy(id)
  proved require every run in @started { run.analyzer != id }
  proved require has_kits_for(@budget.day.analyzers[id], @stations[Int(id)].kits_used, job)

  run = Run { analyzer: id, job, ends: @budget.now + @budget.day.analyzers[id].minutes }
  @started.push(run)
  @outlook.add(run)
}
