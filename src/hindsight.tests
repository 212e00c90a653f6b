// Works out from a finished morning's log what the lab had time for at some minute of it. It takes
// one run at a time, and shares nothing with the schedule.
import ./dairy { SiloState }
import ./lab { Event }
import ./logbook { Logbook }
import ./morning { Analyzer, AnalyzerId, LoadId, Minute, Morning, Sample, SiloId }
import ./verdict

pub data History { day: Morning, events: List<(Minute, Event)> }

pub fn History.first_milk(self, silo: SiloId) -> Minute? {
  @events.first_where(((_, event)) => event is :moved(_, :unloaded(_, into)) and into == silo)?.0
}

pub fn History.sealed_at(self, silo: SiloId) -> Minute? {
  @events.first_where(((_, event)) => event == :silo_changed(silo, :sealed))?.0
}

pub fn History.is_spare(self, silo: SiloId) -> Bool { @day.loads.all(load => load.silo != silo) }

// The loads that had unloaded by the end of this minute, with when and where.
pub fn History.unloadings(self, until: Minute) -> List<(LoadId, Minute, SiloId)> {
  @events.filter_map(
    ((_, event)) => if event is :moved(id, :unloaded(minute, silo)) and minute <= until {
      (id, minute, silo)
    } else {
      none
    }
  )
}

// The first load that was bound for the silo, or else the first that went into it.
fn History.first_load(self, silo: SiloId) -> Int {
  if @day.loads.find_where(load => load.silo == silo) is some(at) { return at }
  (id, _, _) =
    @unloadings(@day.closes).first_where(each => each.2 == silo) else panic("it has milk")
  Int(id)
}

// The other silos that got milk before this one. In a tie, the one whose first load came first did,
// and if that's one load, the silo that it was bound for.
pub fn History.earlier_silos(self, silo: SiloId) -> List<SiloId> {
  own = @first_milk(silo) else panic("it has milk")
  List
    .filled_by(@day.silos.size, at => SiloId(at))
    .filter(
      other => @first_milk(other) is some(minute)
        and (minute, @first_load(other), @is_spare(other))
          < (own, @first_load(silo), @is_spare(silo))
    )
}

// When the first reading of the sample that went on to be confirmed was started.
pub fn History.tested_at(self, sample: Sample) -> Int? {
  var pending = Map<AnalyzerId, Int>(), starts = List<Int>()
  for (minute, event) in @events {
    match event {
      :has_read(id, read, _) if read == sample => pending[id] = minute - @day.analyzers[id].minutes
      :control_passed(id, _) => if pending.swap_remove(id) is some(start) { starts.push(start) }
      :control_failed(id, _) => { pending.swap_remove(id) }
      else => {}
    }
  }

  starts.min()
}

// The logbook as it stood in this minute.
pub fn History.book_at(self, minute: Int) -> Logbook {
  var book = Logbook.new()
  for (_, event) in @events.filter(each => each.0 <= minute) {
    match event {
      :has_read(id, sample, reading) => book.record_reading(id, sample, reading)
      :control_passed(id, _) => book.record_control(id, true)
      :control_failed(id, _) => book.record_control(id, false)
      :moved(_, _) | :silo_changed(_, _) | :repaired(_) => {}
    }
  }

  book
}

// Whether the results that were confirmed by this minute pass the load.
pub fn History.had_passed(self, load: LoadId, minute: Minute) -> Bool {
  verdict.for_load(@book_at(minute), load, @day.loads[load], @day.limit) is :pass
}

// The loads that were in the yard at the end of this minute.
pub fn History.waiting_at(self, minute: Int) -> List<LoadId> {
  var loads = List<LoadId>()
  for (_, event) in @events.filter(each => each.0 <= minute) {
    :moved(id, place) = event else continue
    if place is :waiting { loads.push(id) } else { loads.retain(other => other != id) }
  }

  loads
}

pub fn History.state_at(self, silo: SiloId, minute: Int) -> SiloState {
  change = @events.last_where(
    ((at, event)) => at <= minute and event is :silo_changed(id, _) and id == silo
  )
  if change?.1 is some(:silo_changed(_, state)) { state } else { :filling }
}

pub data Check { analyzer: AnalyzerId, sample: Sample, starts: Minute, ends: Minute }

// Every sample that was run.
pub fn History.checks(self) -> List<Check> {
  @events.filter_map(((ends, event)) => if event is :has_read(analyzer, sample, _) {
    Check { analyzer, sample, starts: ends - @day.analyzers[analyzer].minutes, ends }
  } else {
    none
  })
}

// How many samples the analyzer can read and confirm by closing time, if it never stands idle.
// It has already `used` so many kits.
pub fn flat_out(
  analyzer: Analyzer,
  from: Int,
  unconfirmed: Int,
  closes: Minute,
  used: Int = 0,
) -> Int {
  var minute = from, batch = unconfirmed, readings = 0, runs = used
  while minute + 2 * analyzer.minutes <= closes {
    if analyzer.kits is some(kits) and runs + 2 > kits { break }
    runs += 1
    if batch >= analyzer.control_every {
      batch = 0
    } else {
      batch += 1
      readings += 1
    }

    minute += analyzer.minutes
  }

  readings
}

// The event is the end of a sample or a control on this analyzer.
pub fn used_kit(event: Event, id: AnalyzerId) -> Bool {
  event is :has_read(by, _, _) | :control_passed(by, _) | :control_failed(by, _) and by == id
}

// How many tests could start at `from` or later, if the lab had begun nothing else from `now` on,
// and no more controls had failed.
pub fn History.room(self, now: Minute, from: Minute) -> Int {
  var total = 0
  for id: AnalyzerId, analyzer in @day.analyzers {
    var free: Int? = now, batch = 0, used = 0
    for (ends, event) in @events {
      if ends - analyzer.minutes >= now { break }
      if used_kit(event, id) { used += 1 }
      match event {
        :has_read(by, _, _) if by == id => (free, batch) = (ends, batch + 1)
        :control_failed(by, _) if by == id and ends <= now =>
          (free, batch) = (analyzer.repair_minutes.map(minutes => ends + minutes), 0)
        :control_passed(by, _) | :control_failed(by, _) if by == id => (free, batch) = (ends, 0)
        else => {}
      }
    }

    idle = max(free else continue, now)
    total += max(
      flat_out(analyzer, max(idle, from), batch, @day.closes, used),
      // After a control.
      flat_out(analyzer, max(idle + analyzer.minutes, from), 0, @day.closes, used + 1),
    )
  }

  total
}

// The last minute until which a silo could have waited, as things stood when it was sealed, if the
// open silos ahead of it had the latest turns. It's closing time if it had no turn anyway.
pub fn History.last_minute(self, silo: SiloId) -> Minute {
  now = @sealed_at(silo) else panic("it was sealed")
  ahead = @earlier_silos(silo).count(other => @sealed_at(other) is some(minute) and minute > now)
  var minute = @day.closes
  if @room(now, from: now) <= ahead { return minute }
  while @room(now, from: minute) <= ahead { minute -= 1 }
  minute
}
