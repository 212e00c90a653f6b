// Decides when a silo has waited long enough for more milk. A poor choice can hold milk, but can't
// release any.
import ./budget { Budget }
import ./dairy { Dairy }
import ./evidence
import ./morning { AnalyzerId, LoadId, Minute, Sample, SiloId }
import ./outlook { Outlook }
import ./station { Station }
import ./verdict

// What it takes to tell how soon a load could unload.
type Forecast { dairy: read Dairy, stations: [Station], outlook: Outlook, budget: Budget }

fn Forecast.new(dairy: Dairy, stations: [Station], now: Minute) -> Forecast {
  outlook = Outlook.new(dairy, stations)
  budget = Budget.new(dairy, outlook, stations, now)
  Forecast { dairy, stations, outlook, budget }
}

// The open silos that have milk, and can't get any more by `seal_by` or in time for their own test,
// and the spares with milk that the dairy has just turned away from.
pub fn silos_to_seal(dairy: Dairy, stations: [Station], now: Minute) -> Set<SiloId> {
  forecast = Forecast.new(dairy, stations, now)
  budget = forecast.budget
  var silos = Set.of(overtaken_spares(dairy, now))

  // A silo may wait until the latest turn that no earlier silo needs. It takes the earliest one
  // that will do, to leave the later silos as long as it can.
  var starts = copy budget.kept_turns()
  for id in budget.booked {
    if dairy.silo(id) is not :filling or silos.has(id) { continue }
    waiting = budget.kept_turns().size - starts.size + 1
    if forecast.waits_until(id, deadline: starts[0], silos: waiting) is some(minute) {
      starts.remove(starts.partition_point(start => start >= minute) - 1)
    } else {
      silos.add(id)
    }
  }

  // A silo that can't be tested in time anyway stays open, so that tankers can empty.
  for id: SiloId, _ in dairy.day.silos {
    if dairy.silo(id) is not :filling or budget.booked.has(id) { continue }
    if dairy.contents(id).is_empty() { continue }
    if forecast.waits_until(id, deadline: dairy.day.closes, silos: 0) is none { silos.add(id) }
  }

  silos
}

// The open spares with milk that are listed before one that has taken a load in this minute.
fn overtaken_spares(dairy: Dairy, now: Minute) -> List<SiloId> {
  spares = dairy.day.listed.filter(
    id => dairy.day.silos[id].is_spare()
      and dairy.silo(id) is :filling
      and not dairy.contents(id).is_empty()
  )
  last = spares.find_last_where(
    id => dairy.contents(id).any(load => dairy.place(load) == :unloaded(now, id))
  )
  spares[..last else 0]
}

// The minute by which one of the open silos has to be sealed, or lose its test.
pub fn last_call(dairy: Dairy, stations: [Station], now: Minute) -> Minute? {
  Forecast.new(dairy, stations, now).budget.kept_turns().last()
}

// The minute until which the silo has to stay open, at the least, for the last load that would fit
// and could unload by the deadline. It's none if there's nothing to wait for. A spare waits for
// loads that are bound anywhere, and `seal_by` doesn't apply to it. The load has to leave the kits
// to test so many `silos`.
fn Forecast.waits_until(self, id: SiloId, deadline: Minute, silos: Int) -> Int? {
  day = @dairy.day
  silo = day.silos[id]
  seal_by = if silo.is_spare() { day.closes } else { day.seal_by else day.closes }
  if @budget.now >= seal_by { return none }
  loads = if silo.is_spare() {
    List.filled_by(day.loads.size, at => LoadId(at))
  } else {
    silo.loads
  }

  for load in reverse loads {
    if day.loads[load].arrives >= min(deadline, seal_by) { continue }
    if not @dairy.has_room(id, day.loads[load].liters()) { continue }
    if @earliest_unloading(load, seal_by, silos) is some(minute) and minute <= deadline {
      return minute
    }
  }

  none
}

// When the load could unload, if it had the analyzers to itself and every result that isn't yet
// confirmed went its way.
fn Forecast.earliest_unloading(self, id: LoadId, seal_by: Minute, silos: Int) -> Int? {
  load = @dairy.day.loads[id]
  if @dairy.place(id) is :unloaded(_, _) | :rejected(_) { return none }
  var minute = max(@budget.now + 1, try @earliest_pass(:load(id), load.arrives, seal_by, silos))

  limit = @dairy.day.limit
  total = load.liters()
  mixture = @outlook.finding(:load(id))
  for pickup in load.pickups {
    own = verdict.finding(@dairy.book, :farm(pickup.farm), limit)

    // A mixture that has yet to pass may turn out to clear the farm.
    if own is :unknown and mixture is not :within(_) { continue }
    if evidence.standing(own, mixture, pickup.liters, total, limit).is_cleared() { continue }
    minute = max(minute, try @earliest_pass(:farm(pickup.farm), @budget.now, seal_by, silos))
  }

  minute
}

// When the sample could have a confirmed pass. It's none if that takes a test which no analyzer
// could confirm by `seal_by` and closing time, or kits that so many `silos` need.
fn Forecast.earliest_pass(self, sample: Sample, from: Minute, seal_by: Minute, silos: Int) -> Int? {
  confirmed = verdict.finding(@dairy.book, sample, @dairy.day.limit)
  if confirmed is :over(_) { return none }
  if confirmed is :within(_) { return @budget.now }
  if @outlook.finding(sample) is :within(_) {
    return @outlook.awaited(sample)
      .filter(id => @budget.leaves_kits_for(id, :control, silos, open_until: @next_control(id)))
      .map(id => @next_control(id))
      .min()
  }

  var earliest: Int? = none
  for id: AnalyzerId, analyzer in @dairy.day.analyzers {
    if confirmed is :suspect and analyzer.kind is :quick { continue }
    if @budget.is_fully_booked() and @budget.is_short_of_kits(id) { continue }
    minute = @budget.confirmed_by(id, from) else continue
    if minute > seal_by or (earliest is some(best) and best <= minute) { continue }
    if @budget.leaves_kits_for(id, :sample_and_control, silos, open_until: minute) {
      earliest = minute
    }
  }

  earliest
}

// The soonest that the analyzer could finish a control.
fn Forecast.next_control(self, id: AnalyzerId) -> Int {
  minutes = @dairy.day.analyzers[id].minutes
  run = @stations[Int(id)].run else return @budget.now + minutes
  if run.job is :control { run.ends } else { run.ends + minutes }
}
