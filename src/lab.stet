// One morning in the lab, a minute at a time. It takes in the analyzers' answers, moves the milk
// that they allow, and says what to run next. It never waits, and never sees the true residues.
import ./dairy { Dairy, Place, SiloState }
import ./evidence { Reading }
import ./logbook { Status }
import ./morning { AnalyzerId, LoadId, Minute, Morning, Sample, SiloId }
import ./schedule
import ./sealing
import ./station { Job, Run, Station, are_within_kits }
import ./verdict { is_condemned, may_unload }

pub type Answer = reading(Reading) | control(is_good: Bool) | repaired

pub type Event =
  | moved(LoadId, Place)
  | silo_changed(SiloId, SiloState)
  | has_read(AnalyzerId, Sample, Reading)
  | control_passed(AnalyzerId, confirmed: List<Sample>)
  | control_failed(AnalyzerId, voided: List<Sample>)
  | repaired(AnalyzerId)

pub type Lab {
  pub readonly dairy: Dairy,
  pub readonly now: Minute,
  stations: List<Station>,
  last_call: Minute? = none,  // When an open silo next has to be sealed, or lose its test.
  events: List<Event> = [],
}
  // No analyzer starts more samples and controls than it has kits.
  claim are_within_kits(@dairy.day.analyzers, @stations)

pub fn Lab.new(take day: Morning) -> Lab {
  proved require day.are_silos_linked()
  claim every station in result.stations { station.kits_used == 0 }

  Lab {
    now: day.opens,
    stations: List.filled(day.analyzers.size, Station {}),
    dairy: Dairy.new(day),
  }
}

// Returns what has happened since the last call.
pub fn Lab.take_events(edit self) -> List<Event> { replace(edit @events, []) }

// How many samples and controls each analyzer has started.
pub fn Lab.kits_used(self) -> List<Int> { @stations.map(station => station.kits_used) }

// The load has come but hasn't been let in, or it waits although the evidence lets it move.
spec fn is_load_overdue(dairy: Dairy, id: LoadId, now: Minute) -> Bool {
  load = dairy.day.loads.get(Int(id)) else return false
  match dairy.places[Int(id)] {
    :on_road => load.arrives <= now
    :waiting => is_condemned(dairy.book, id, load, dairy.day.limit)
      or (may_unload(dairy.book, id, load, dairy.day.limit) and dairy.has_silo_for(load))
    :unloaded(_, _) | :rejected(_) => false
  }
}

spec fn is_release_overdue(dairy: Dairy, id: SiloId) -> Bool {
  dairy.silos.get(Int(id)) is some(:sealed) and dairy.may_release(id)
}

spec fn are_counted(runs: [Run], before: [Station], after: [Station]) -> Bool {
  after.size == before.size and every at, station in after {
    station.kits_used
      == before[at].kits_used
        + runs.count(run => Int(run.analyzer) == at and run.job is :check(_) | :control)
  }
}

// Does all that can be done at this minute, and returns the runs that the analyzers have to start.
pub fn Lab.work(edit self) -> List<Run> {
  // Milk moves in the minute that the evidence allows it to.
  claim every id: LoadId { not is_load_overdue(@dairy, id, @now) }
  claim every id: SiloId { not is_release_overdue(@dairy, id) }

  // It makes up no evidence, and confirms none.
  claim identical(@dairy.book, old @dairy.book)

  // Each sample or control that it starts is counted once, and nothing else is.
  claim are_counted(result, old @stations, @stations)

  @move_loads()
  @move_silos()
  @start_runs()
}

fn Lab.move_loads(edit self) {
  claim every id: LoadId { not is_load_overdue(@dairy, id, @now) }

  for at in 0..@dairy.places.size {
    invariant every done: LoadId {
      if Int(done) < at { not is_load_overdue(@dairy, done, @now) }
    }

    id = LoadId(at)
    if @dairy.place(id) is :on_road and @dairy.day.loads[id].arrives <= @now {
      @dairy.admit(id)
      @events.push(:moved(id, :waiting))
    }

    if @dairy.place(id) is :waiting {
      @dairy.settle_load(id, @now)
      if @dairy.place(id) is not :waiting { @events.push(:moved(id, @dairy.place(id))) }
    }
  }
}

fn Lab.move_silos(edit self) {
  claim every id: SiloId { not is_release_overdue(@dairy, id) }
  claim every id: LoadId {
    if is_load_overdue(@dairy, id, @now) { is_load_overdue(old @dairy, id, old @now) }
  }

  to_seal = sealing.silos_to_seal(@dairy, @stations, @now)
  for at in 0..@dairy.silos.size {
    invariant every done: SiloId {
      if Int(done) < at { not is_release_overdue(@dairy, done) }
    }

    id = SiloId(at)
    match @dairy.silo(id) {
      :filling => if to_seal.has(id) {
        @dairy.seal(id)
        @events.push(:silo_changed(id, :sealed))
      }
      :sealed => {
        @dairy.settle_silo(id, @now)
        if @dairy.silo(id) is not :sealed { @events.push(:silo_changed(id, @dairy.silo(id))) }
      }
      :released(_) | :rejected(_) => {}
    }
  }
}

fn Lab.start_runs(edit self) -> List<Run> {
  claim are_counted(result, old @stations, @stations)

  runs = schedule.plan(@dairy, @stations, @now)
  for run in runs {
    edit station = @stations[Int(run.analyzer)]
    station.run = run
    if run.job is not :repair { station.kits_used += 1 }
  }

  @last_call = sealing.last_call(@dairy, @stations, @now)
  runs
}

// The next time that a run ends, a tanker arrives or a silo has to be sealed. It's none once no run
// or tanker is left, and no silo is waiting for its test.
pub fn Lab.next_minute(self) -> Minute? {
  var minutes = @stations.filter_map(station => station.run?.ends)
  arrival = @dairy.day.loads.first_where(load => load.arrives > @now)?.arrives
  if arrival is some(minute) and minute <= @dairy.day.closes { minutes.push(minute) }
  if @last_call is some(minute) and minute > @now { minutes.push(minute) }
  next = try minutes.min()
  if @dairy.day.seal_by is some(minute) and @now < minute < next { minute } else { next }
}

// The analyzers whose answers are due at `next_minute`.
pub fn Lab.due(self) -> List<AnalyzerId> {
  next = @next_minute()
  @stations
    .filter_map(station => station.run)
    .filter(run => run.ends == next)
    .map(run => run.analyzer)
}

// Moves the clock on to `next_minute`, and takes in the answers of all the analyzers that are
// `due`.
pub fn Lab.advance(edit self, answers: [(AnalyzerId, Answer)]) {
  require answers.map(each => each.0) == @due()

  // Each answer is taken in once, as it was given.
  claim before Lab.receive(_, id, answer) { answers.get(Lab.receive.calls.size) == (id, answer) }
  claim Lab.receive.calls.size == answers.size

  // No answer uses a kit, or gives one back.
  claim are_counted([], old @stations, @stations)

  // No earlier result comes to count unless its own analyzer has just passed a control.
  claim every sample: Sample {
    every entry in (old @dairy.book).entries_for(sample) {
      if @dairy.book.status(entry) is :trusted and (old @dairy.book).status(entry) is not :trusted {
        answers.has((entry.analyzer, Answer.control(true)))
      }
    }
  }

  @now = @next_minute() else panic("the morning isn't over")
  for (id, answer) in answers { @receive(id, answer) }
}

fn Lab.receive(edit self, id: AnalyzerId, answer: Answer) {
  spec before = old @dairy.book

  // A reading is entered as it was given, for the sample that the analyzer was running.
  claim if answer is :reading(reading) {
    (old @stations)[Int(id)].run?.job is some(:check(sample))
      and @dairy.book.entries_for(sample).last() is some(added)
      and added.analyzer == id
      and added.reading == reading
  }

  // No other entry is added, changed or lost.
  claim every sample: Sample {
    if answer is :reading(_) and (old @stations)[Int(id)].run?.job == Job.check(sample) {
      @dairy.book.entries_for(sample).last() is some(added)
        and @dairy.book.entries_for(sample) == before.entries_for(sample) + [added]
        and @dairy.book.status(added) is :pending
    } else {
      @dairy.book.entries_for(sample) == before.entries_for(sample)
    }
  }

  // Nothing but an analyzer's own control settles its readings, and a failed one voids them.
  claim every sample: Sample {
    every entry in @dairy.book.entries_for(sample) {
      if answer is :control(is_good) and entry.analyzer == id and before.status(entry) is :pending {
        @dairy.book.status(entry) == if is_good { Status.trusted } else { Status.void }
      } else {
        @dairy.book.status(entry) == before.status(entry)
      }
    }
  }

  edit station = @stations[Int(id)]
  match (station.run.take()?.job, answer) {
    (some(:check(sample)), :reading(reading)) => {
      @dairy.record_reading(id, sample, reading)
      station.batch.push(sample)
      @events.push(:has_read(id, sample, reading))
    }
    (some(:control), :control(is_good)) => {
      @dairy.record_control(id, is_good)
      station.is_faulty = not is_good
      batch = replace(edit station.batch, [])
      @events.push(if is_good { :control_passed(id, batch) } else { :control_failed(id, batch) })
    }
    (some(:repair), :repaired) => {
      station.is_faulty = false
      @events.push(:repaired(id))
    }
    else => panic("an analyzer answers only the job that it was given")
  }
}
