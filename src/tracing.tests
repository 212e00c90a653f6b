// Tracing a failure doesn't hold up other milk.
import ./helpers { dirty_mornings, run_text }
import ./hindsight { Check, History }
import ./morning { FarmId, LoadId, Minute, Sample }

fn history_of(source: Str) -> History {
  (result, events) = run_text(source)
  History { day: result.day, events }
}

fn History.has_farm(self, load: LoadId, farm: FarmId) -> Bool {
  @day.loads[load].pickups.any(pickup => pickup.farm == farm)
}

// The farm is in no waiting load, and has no positive screen that could hold up a silo.
fn History.is_only_traced(self, farm: FarmId, now: Minute) -> Bool {
  is_in_silo = @unloadings(now)
    .any(((load, _, silo)) => @has_farm(load, farm) and @state_at(silo, now) is :filling | :sealed)
  not @waiting_at(now).any(load => @has_farm(load, farm))
    and not (is_in_silo and @book_at(now).not_void(:farm(farm)).has(:positive))
}

fn History.tracing(self) -> List<Check> {
  @checks().filter(check => check.sample is :farm(farm) and @is_only_traced(farm, check.starts))
}

// The sample has a reading that isn't void, or is on an analyzer.
fn History.is_under_way(self, sample: Sample, now: Minute) -> Bool {
  not @book_at(now).not_void(sample).is_empty()
    or @checks().any(check => check.sample == sample and check.starts <= now < check.ends)
}

test "the quickest analyzer traces no farm while a load in the yard is untested" (seed: u64) {
  for source in dirty_mornings(seed) {
    history = history_of(source)
    day = history.day
    for check in history.tracing() {
      // A slower one may, since the load could be waiting for an earlier answer.
      if day.analyzers.any(other => other.minutes < day.analyzers[check.analyzer].minutes) {
        continue
      }

      for load in history.waiting_at(check.starts) {
        expect history.is_under_way(:load(load), check.starts)
      }
    }
  }
}
