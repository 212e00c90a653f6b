// Where all the milk is. Only this module can move any, and its claims say on what evidence.
import ./evidence { Reading }
import ./logbook { Logbook }
import ./morning { AnalyzerId, Load, LoadId, Minute, Morning, Sample, SiloId }
import ./verdict { has_passed, is_condemned, is_shown_clean, is_shown_over, may_unload }

pub type Place = on_road | waiting | unloaded(Minute, into: SiloId) | rejected(Minute)

// A silo is sampled once it's sealed, and takes no more milk after that.
pub type SiloState = filling | sealed | released(Minute) | rejected(Minute)

// What has been pumped into a silo. The loads are in order of arrival.
data Stock { loads: List<LoadId> = [], liters: Int = 0 }

pub type Dairy {
  pub readonly day: Morning,
  pub readonly book: Logbook,
  pub readonly places: List<Place>,  // One for each load.
  pub readonly silos: List<SiloState>,
  stocks: List<Stock>,  // One for each silo.
}
  claim @places.size == @day.loads.size and @silos.size == @day.silos.size
  claim @stocks.size == @day.silos.size
  claim @day.are_silos_linked()

  // A silo's stock is the loads that went into it.
  claim every silo: SiloId, _ in @day.silos {
    every id: LoadId { @stocks[Int(silo)].loads.has(id) == @is_in_silo(id, silo) }
  }

  claim every silo: SiloId, _ in @day.silos {
    @stocks[Int(silo)].liters == liters_in(silo, @day.loads, @places)
  }

  // No silo holds more than its capacity.
  claim every id: SiloId, silo in @day.silos {
    if silo.capacity is some(capacity) { liters_in(id, @day.loads, @places) <= capacity }
  }

  // A load goes into its own silo or a spare, and never into any other.
  claim every id: LoadId, load in @day.loads {
    if @places.get(Int(id)) is some(:unloaded(_, silo)) { @day.may_use(load, silo) }
  }

  // Only a conclusive analyzer's result can reject milk or settle a positive screen, and no result
  // shows milk to be cleaner than its analyzer could tell.
  claim every sample: Sample {
    every entry in @book.entries_for(sample) {
      @day.analyzers.get(Int(entry.analyzer)) is some(analyzer)
        and (entry.reading is :measured(_) | :undetected(_)) == (analyzer.kind is :conclusive)
        and if entry.reading.ceiling() is some(ceiling) { ceiling >= analyzer.detects }
    }
  }

  // A silo has no result from before it was sealed.
  claim every id: SiloId {
    if @silos.get(Int(id)) is some(:filling) { @book.entries_for(:silo(id)).is_empty() }
  }

  // No load is unloaded or rejected without the evidence for it.
  claim every id: LoadId {
    if @places.get(Int(id)) is some(:unloaded(_, _)) {
      has_passed(@book, id, @day.loads[id], @day.limit)
    }
  }
  claim every id: LoadId {
    if @places.get(Int(id)) is some(:rejected(_)) {
      is_condemned(@book, id, @day.loads[id], @day.limit)
    }
  }

  // Nor is a silo released or rejected without it.
  claim every id: SiloId {
    if @silos.get(Int(id)) is some(:released(_)) { is_shown_clean(@book, :silo(id), @day.limit) }
  }
  claim every id: SiloId {
    if @silos.get(Int(id)) is some(:rejected(_)) {
      is_shown_over(@book, :silo(id), @day.limit) or any load: LoadId, milk in @day.loads {
        @is_in_silo(load, id) and is_condemned(@book, load, milk, @day.limit)
      }
    }
  }

  // What was collected never changes, and a decision is never taken back.
  claim every method { identical(@day, old @day) }
  claim every method {
    every at, place in old @places {
      if place is :unloaded(_, _) | :rejected(_) { @places.get(at) == place }
    }
  }
  claim every method {
    every at, state in old @silos {
      match state {
        :filling => true
        :sealed => @silos.get(at) is not some(:filling)
        :released(_) | :rejected(_) => @silos.get(at) == state
      }
    }
  }

  // Milk doesn't move while there's any doubt about it, and none is added to a sealed silo.
  claim every method {
    every id: LoadId, load in @day.loads {
      if @places.get(Int(id)) is some(:unloaded(_, silo)) and not (old self).is_in_silo(id, silo) {
        may_unload(@book, id, load, @day.limit) and (old self).is_filling(silo)
      }
    }
  }
  claim every method {
    every id: SiloId {
      if @is_released(id) and not (old self).is_released(id) { @may_release(id) }
    }
  }

pub fn Dairy.new(take day: Morning) -> Dairy {
  proved require day.are_silos_linked()

  places = List.filled(day.loads.size, Place.on_road)
  silos = List.filled(day.silos.size, SiloState.filling)
  stocks = List.filled(day.silos.size, Stock {})
  Dairy { day, book: Logbook.new(), places, silos, stocks }
}

pub fn Dairy.place(self, id: LoadId) -> Place { @places[Int(id)] }

pub fn Dairy.silo(self, id: SiloId) -> SiloState { @silos[Int(id)] }

pub spec fn Dairy.is_in_silo(self, id: LoadId, silo: SiloId) -> Bool {
  @places.get(Int(id)) is some(:unloaded(_, into)) and into == silo
}

// How much of one load is in a silo, given where each load is.
spec fn share_in(silo: SiloId, loads: [Load], places: [Place], at: Int) -> Int {
  load = loads.get(at) else return 0
  is_inside = places.get(at) is some(:unloaded(_, into)) and into == silo
  if is_inside { load.pickups.sum(pickup => pickup.liters) } else { 0 }
}

spec fn liters_in(silo: SiloId, loads: [Load], places: [Place]) -> Int {
  range_list(0, loads.size).sum(at => share_in(silo, loads, places, at))
}

// Moving one load changes what each silo holds by that load's share of it.
proof fn one_load_moves(loads: [Load], before: [Place], after: [Place], moved: Int) {
  require 0 <= moved < loads.size
  require every at in 0..loads.size { at == moved or before.get(at) == after.get(at) }
  claim every silo: SiloId {
    liters_in(silo, loads, after) - share_in(silo, loads, after, moved)
      == liters_in(silo, loads, before) - share_in(silo, loads, before, moved)
  } by {
    sum_differs_at(
      range_list(0, loads.size),
      moved,
      at => share_in(silo, loads, after, at),
      at => share_in(silo, loads, before, at),
    )
  }
}

// The silo is unsealed, and would hold no more than its capacity with the whole load in it.
spec fn Dairy.can_take(self, silo: SiloId, load: Load) -> Bool {
  @is_filling(silo)
    and if @day.silos.get(Int(silo))?.capacity is some(capacity) {
      liters_in(silo, @day.loads, @places) + load.pickups.sum(pickup => pickup.liters) <= capacity
    }
}

pub spec fn Dairy.has_silo_for(self, load: Load) -> Bool {
  any silo: SiloId { @day.may_use(load, silo) and @can_take(silo, load) }
}

// It's the load's own silo if that can take it, and otherwise the first spare in the list that can.
spec fn Dairy.is_first_choice(self, load: Load, silo: SiloId) -> Bool {
  if load.silo is some(own) and @can_take(own, load) { return silo == own }
  @day.listed.first_where(each => @day.may_use(load, each) and @can_take(each, load)) == silo
}

pub spec fn Dairy.is_filling(self, id: SiloId) -> Bool { @silos.get(Int(id)) is some(:filling) }

spec fn Dairy.is_released(self, id: SiloId) -> Bool { @silos.get(Int(id)) is some(:released(_)) }

// The silo's own sample is clean, and each load in it would still be let in now.
pub spec fn Dairy.may_release(self, silo: SiloId) -> Bool {
  verdict.is_clear(@book, :silo(silo), @day.limit) and every id: LoadId, load in @day.loads {
    if @is_in_silo(id, silo) { may_unload(@book, id, load, @day.limit) }
  }
}

// The loads that have been pumped into a silo.
pub fn Dairy.contents(self, silo: SiloId) -> [LoadId] {
  claim every id: LoadId { result.has(id) == @is_in_silo(id, silo) }

  @stocks[Int(silo)].loads
}

pub fn Dairy.has_room(self, silo: SiloId, liters: Int) -> Bool {
  capacity = @day.silos[silo].capacity else return true
  liters <= capacity - @stocks[Int(silo)].liters
}

pub fn Dairy.record_reading(edit self, analyzer: AnalyzerId, sample: Sample, reading: Reading) {
  require reading.could_come_from(@day.analyzers[analyzer])
  require if sample is :silo(id) { @silo(id) is not :filling }

  @book.record_reading(analyzer, sample, reading)
}

pub fn Dairy.record_control(edit self, analyzer: AnalyzerId, is_good: Bool) {
  @book.record_control(analyzer, is_good)
}

pub fn Dairy.admit(edit self, id: LoadId) {
  require @place(id) is :on_road

  @places[Int(id)] = :waiting
}

fn Dairy.choose_silo(self, load: Load) -> SiloId? {
  claim (result is not none) == @has_silo_for(load)
  claim if result is some(silo) {
    @day.may_use(load, silo) and @can_take(silo, load) and @is_first_choice(load, silo)
  }

  liters = load.liters()
  if load.silo is some(own) and @silo(own) is :filling and @has_room(own, liters) { return own }
  @day.listed.first_where(
    silo => @day.silos[silo].is_spare() and @silo(silo) is :filling and @has_room(silo, liters)
  )
}

// Unloads or rejects a waiting load, if the evidence allows it.
pub fn Dairy.settle_load(edit self, id: LoadId, now: Minute) {
  require @place(id) is :waiting

  // A load that the evidence condemns is never left waiting.
  claim (@place(id) is :rejected(_)) == is_condemned(@book, id, @day.loads[id], @day.limit)

  // Nor is one that it clears, while a silo that it may use is unsealed and has room.
  claim (@place(id) is :unloaded(_, _))
    == (may_unload(@book, id, @day.loads[id], @day.limit)
      and (old self).has_silo_for(@day.loads[id]))
  claim if @place(id) is :unloaded(minute, silo) {
    minute == now and (old self).is_first_choice(@day.loads[id], silo)
  }

  load = @day.loads[id]
  match verdict.for_load(@book, id, load, @day.limit) {
    :pass => if @choose_silo(load) is some(silo) {
      @places[Int(id)] = :unloaded(now, silo)
      edit stock = @stocks[Int(silo)]
      stock.loads.insert(stock.loads.partition_point(other => Int(other) < Int(id)), id)
      stock.liters += load.liters()
    }
    :reject => @places[Int(id)] = :rejected(now)
    :wait => {}
  }

  proof one_load_moves(@day.loads, old @places, @places, Int(id))
}

pub fn Dairy.seal(edit self, id: SiloId) {
  require @silo(id) is :filling

  @silos[Int(id)] = :sealed
}

// Releases or rejects a sealed silo, if the evidence allows it.
pub fn Dairy.settle_silo(edit self, id: SiloId, now: Minute) {
  require @silo(id) is :sealed

  // A silo that the evidence decides is never left waiting.
  claim (@silo(id) is :released(_)) == @may_release(id)
  claim (@silo(id) is :rejected(_))
    == (is_shown_over(@book, :silo(id), @day.limit) or any load: LoadId, milk in @day.loads {
      @is_in_silo(load, id) and is_condemned(@book, load, milk, @day.limit)
    })

  match verdict.for_silo(@book, id, @contents(id), @day) {
    :pass => @silos[Int(id)] = :released(now)
    :reject => @silos[Int(id)] = :rejected(now)
    :wait => {}
  }
}

pub type Fate = released | rejected | held

// Milk that has unloaded shares the fate of the silo that it went into.
spec fn Dairy.fate_at(self, at: Int) -> Fate {
  match @places.get(at) {
    some(:rejected(_)) => :rejected
    some(:unloaded(_, silo)) if @silos.get(Int(silo)) is some(:rejected(_)) => :rejected
    some(:unloaded(_, silo)) if @is_released(silo) => :released
    else => :held
  }
}

pub fn Dairy.fate(self, id: LoadId) -> Fate {
  spec load = @day.loads[id]
  claim if result is :released {
    has_passed(@book, id, load, @day.limit)
      and @place(id) is :unloaded(_, silo)
      and is_shown_clean(@book, :silo(silo), @day.limit)
  }

  claim result == @fate_at(Int(id))

  match @place(id) {
    :unloaded(_, silo) => match @silo(silo) {
      :released(_) => :released
      :rejected(_) => :rejected
      :filling | :sealed => :held
    }
    :rejected(_) => :rejected
    :on_road | :waiting => :held
  }
}

pub data Tally { released: Int = 0, rejected: Int = 0, held: Int = 0 }

spec fn Dairy.liters_with(self, fate: Fate) -> Int {
  range_list(0, @day.loads.size).sum(at => if @fate_at(at) == fate {
    @day.loads[at].pickups.sum(pickup => pickup.liters)
  } else {
    0
  })
}

pub fn Dairy.tally(self) -> Tally {
  // Every liter that was collected from a farm is counted once.
  claim result.released + result.rejected + result.held
    == @day.loads.sum(load => load.pickups.sum(pickup => pickup.liters))

  // And it's counted under its own load's fate.
  claim result.released == @liters_with(:released)
  claim result.rejected == @liters_with(:rejected)
  claim result.held == @liters_with(:held)

  var tally = Tally {}
  for id: LoadId, load in @day.loads {
    match @fate(id) {
      :released => tally.released += load.liters()
      :rejected => tally.rejected += load.liters()
      :held => tally.held += load.liters()
    }
  }

  tally
}
