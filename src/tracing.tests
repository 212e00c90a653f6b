// Tracing a failure doesn't hold up other milk.
import ./generators { dirty_mornings }
import ./hindsight { Check, History }
import ./logbook { Logbook }
import ./morning { AnalyzerId, FarmId, LoadId, Minute, Sample, SiloId }
import ./verdict { Verdict }

fn History.has_farm(self, load: LoadId, farm: FarmId) -> Bool {
  @day.loads[load].pickups.any(pickup => pickup.farm == farm)
}

// The farm is in no waiting load, and has no positive screen that could hold up a silo.
fn History.is_only_traced(self, farm: FarmId, now: Minute) -> Bool {
  is_in_silo = @unloadings(now)
    .any(((load, _, silo)) => @has_farm(load, farm) and @state_at(silo, now) is :filling | :sealed)
  not @waiting_at(now).any(load => @has_farm(load, farm))
    and not (is_in_silo and @book_at(now).not_void(:farm(farm)).has(:positive))
}

fn History.tracing(self) -> List<Check> {
  @checks().filter(check => check.sample is :farm(farm) and @is_only_traced(farm, check.starts))
}

// The sample has a reading that isn't void, or is on an analyzer.
fn History.is_under_way(self, sample: Sample, now: Minute) -> Bool {
  not @book_at(now).not_void(sample).is_empty()
    or @checks().any(check => check.sample == sample and check.starts <= now < check.ends)
}

test "the quickest analyzer traces no farm while a load in the yard is untested" (seed: u64) {
  for draft in dirty_mornings(seed) {
    history = draft.run().history
    day = history.day
    for check in history.tracing() {
      // A slower one may, since the load could be waiting for an earlier answer.
      if day.analyzers.any(other => other.minutes < day.analyzers[check.analyzer].minutes) {
        continue
      }

      for load in history.waiting_at(check.starts) {
        expect history.is_under_way(:load(load), check.starts)
      }
    }
  }
}

// What the book says of each load that was waiting in this minute, and of each sealed silo.
fn History.verdicts(self, book: Logbook, now: Minute) -> List<(Sample, Verdict)> {
  var verdicts = @waiting_at(now)
    .map(id => (Sample.load(id), verdict.for_load(book, id, @day.loads[id], @day.limit)))
  for id: SiloId, _ in @day.silos {
    if @state_at(id, now) is not :sealed { continue }
    contents = @unloadings(now).filter(each => each.2 == id).map(each => each.0)
    verdicts.push((:silo(id), verdict.for_silo(book, id, contents, @day)))
  }

  verdicts
}

// Supposing that the other analyzers pass their controls, this one's would pass some milk, or at
// least its mixture.
fn History.is_control_awaited(self, id: AnalyzerId, now: Minute) -> Bool {
  var without = @book_at(now)
  for other: AnalyzerId, _ in @day.analyzers {
    if other != id { without.record_control(other, true) }
  }

  var confirmed = copy without
  confirmed.record_control(id, true)
  before = @verdicts(without, now)
  for at, (mixture, after) in @verdicts(confirmed, now) {
    if after is :pass and before[at].1 is not :pass { return true }
    if after is :wait
        and verdict.finding(confirmed, mixture, @day.limit) is :within(_)
        and verdict.finding(without, mixture, @day.limit) is not :within(_) {
      return true
    }
  }

  false
}

test "no analyzer traces a farm while it owes a control that clean milk is waiting for" (
  seed: u64,
) {
  for draft in dirty_mornings(seed) {
    history = draft.run().history
    for check in history.tracing() {
      expect not history.is_control_awaited(check.analyzer, check.starts)
    }
  }
}
