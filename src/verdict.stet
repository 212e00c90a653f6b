// Decides a load or a silo from the trusted readings in the logbook.
import ./evidence { Finding, Standing }
import ./logbook { Logbook }
import ./morning { Level, Load, LoadId, Morning, Pickup, Sample, SiloId }

pub type Verdict = pass | reject | wait

// A trusted reading of the sample could have detected a problem in `liters` out of its `total`.
pub spec fn vouches_for(
  book: Logbook,
  sample: Sample,
  liters: Int,
  total: Int,
  limit: Level,
) -> Bool {
  any entry in book.entries_for(sample) {
    book.status(entry) is :trusted
      and entry.reading.ceiling() is some(ceiling)
      and ceiling.units * total <= limit.units * liters
  }
}

pub spec fn is_shown_clean(book: Logbook, sample: Sample, limit: Level) -> Bool {
  vouches_for(book, sample, 1, 1, limit)
}

pub spec fn is_shown_over(book: Logbook, sample: Sample, limit: Level) -> Bool {
  any entry in book.entries_for(sample) {
    book.status(entry) is :trusted and entry.reading is :measured(level) and level > limit
  }
}

// It screened positive, and no conclusive test has settled that.
pub spec fn is_in_doubt(book: Logbook, sample: Sample) -> Bool {
  (any entry in book.entries_for(sample) {
    book.status(entry) is :trusted and entry.reading is :positive
  })
    and every entry in book.entries_for(sample) {
      if book.status(entry) is :trusted { entry.reading is :negative(_) | :positive }
    }
}

// The sample has a clean result, and none that speaks against it.
pub spec fn is_clear(book: Logbook, sample: Sample, limit: Level) -> Bool {
  is_shown_clean(book, sample, limit)
    and not is_shown_over(book, sample, limit)
    and not is_in_doubt(book, sample)
}

// The load's own sample is clean, and so is each farm, by its own sample or by its share. Once this
// is true it stays so, whatever is read later, so it's less than `may_unload` asks for.
pub spec fn has_passed(book: Logbook, id: LoadId, load: Load, limit: Level) -> Bool {
  is_shown_clean(book, :load(id), limit) and every pickup in load.pickups {
    is_shown_clean(book, :farm(pickup.farm), limit)
      or vouches_for(book, :load(id), pickup.liters, load.pickups.sum(each => each.liters), limit)
  }
}

pub spec fn is_condemned(book: Logbook, id: LoadId, load: Load, limit: Level) -> Bool {
  is_shown_over(book, :load(id), limit)
    or any pickup in load.pickups { is_shown_over(book, :farm(pickup.farm), limit) }
}

// The load has passed, and nothing in the logbook speaks against it or against any farm in it.
pub spec fn may_unload(book: Logbook, id: LoadId, load: Load, limit: Level) -> Bool {
  has_passed(book, id, load, limit)
    and not is_condemned(book, id, load, limit)
    and not is_in_doubt(book, :load(id))
    and every pickup in load.pickups { not is_in_doubt(book, :farm(pickup.farm)) }
}

pub fn finding(book: Logbook, sample: Sample, limit: Level) -> Finding {
  claim (result is :over(_)) == is_shown_over(book, sample, limit)
  claim if result is :over(level) {
    any entry in book.entries_for(sample) {
      book.status(entry) is :trusted and entry.reading == :measured(level)
    }
  }

  claim (result is :suspect) == is_in_doubt(book, sample)
  claim if result is :unknown { not is_shown_clean(book, sample, limit) }
  claim if result is :within(level) {
    level <= limit and any entry in book.entries_for(sample) {
      book.status(entry) is :trusted and entry.reading.ceiling() == level
    }
  }

  claim if result is :within(level) {
    every entry in book.entries_for(sample) {
      if book.status(entry) is :trusted and entry.reading.ceiling() is some(ceiling) {
        level <= ceiling
      }
    }
  }

  evidence.finding(book.trusted(sample), limit)
}

// Where each of the load's farms stands, in the order of its pickups.
pub fn standings(book: Logbook, id: LoadId, load: Load, limit: Level) -> List<Standing> {
  mixture = finding(book, :load(id), limit)
  total = load.liters()
  load.pickups.map(
    pickup => evidence.standing(
      finding(book, :farm(pickup.farm), limit),
      mixture,
      pickup.liters,
      total,
      limit,
    )
  )
}

pub fn for_load(book: Logbook, id: LoadId, load: Load, limit: Level) -> Verdict {
  claim (result is :pass) == may_unload(book, id, load, limit)
  claim (result is :reject) == is_condemned(book, id, load, limit)

  mixture = finding(book, :load(id), limit)
  farms = standings(book, id, load, limit)
  if mixture is :over(_) or farms.has(:over_limit) { return :reject }
  if mixture is :within(_) and farms.all(farm => farm.is_cleared()) { :pass } else { :wait }
}

// The silo's loads are judged again, since a farm in one may have come under suspicion through
// another load since it unloaded.
pub fn for_silo(book: Logbook, id: SiloId, contents: [LoadId], day: Morning) -> Verdict {
  claim (result is :pass)
    == (is_clear(book, :silo(id), day.limit)
      and every load in contents { may_unload(book, load, day.loads[load], day.limit) })
  claim (result is :reject)
    == (is_shown_over(book, :silo(id), day.limit)
      or any load in contents { is_condemned(book, load, day.loads[load], day.limit) })

  mixture = finding(book, :silo(id), day.limit)
  loads = contents.map(load => for_load(book, load, day.loads[load], day.limit))
  if mixture is :over(_) or loads.has(:reject) { return :reject }
  if mixture is :within(_) and not loads.has(:wait) { :pass } else { :wait }
}

// The liters from a farm times the most residue that its own sample allows, in hundredths.
spec fn most_from(book: Logbook, pickup: Pickup, limit: Level) -> Int {
  match finding(book, :farm(pickup.farm), limit) {
    :within(level) | :over(level) => level.units * pickup.liters
    :unknown | :suspect => 0
  }
}

// Whether the load measured over the limit, and above the most that its farms could have given it.
pub fn is_unexplained(book: Logbook, id: LoadId, load: Load, limit: Level) -> Bool {
  require not load.pickups.is_empty()
  claim result
    == (finding(book, :load(id), limit) is :over(level)
      and (every pickup in load.pickups {
        finding(book, :farm(pickup.farm), limit) is :within(_) | :over(_)
      })
      and level.units > load.pickups
        .sum(pickup => most_from(book, pickup, limit))
        .ceil_div(load.pickups.sum(pickup => pickup.liters)))

  :over(measured) = finding(book, :load(id), limit) else return false
  var residue = i128(0)
  for at, pickup in load.pickups {
    invariant residue == load.pickups[..at].sum(each => most_from(book, each, limit))

    ceiling = finding(book, :farm(pickup.farm), limit).ceiling() else return false
    residue += i128(ceiling.units) * i128(pickup.liters)
  }

  total = i128(load.liters())
  average = (residue + total - 1) / total
  prove average == load.pickups
    .sum(pickup => most_from(book, pickup, limit))
    .ceil_div(load.pickups.sum(pickup => pickup.liters))
  i128(measured.units) > average
}

// If the trusted readings are true, and the mixture has only its farms' residue, rounded up, then
// they explain it.
pub proof fn no_clean_compartment_is_blamed(
  book: Logbook,
  id: LoadId,
  load: Load,
  limit: Level,
  residues: [Level],
) {
  require not load.pickups.is_empty()
  require every pickup in load.pickups {
    every entry in book.entries_for(:farm(pickup.farm)) {
      if book.status(entry) is :trusted and entry.reading.ceiling() is some(ceiling) {
        (residues.get(Int(pickup.farm))?.units else 0) <= ceiling.units
      }
    }
  }

  require every entry in book.entries_for(:load(id)) {
    if book.status(entry) is :trusted and entry.reading is :measured(level) {
      level.units
        <= load.pickups
          .sum(pickup => (residues.get(Int(pickup.farm))?.units else 0) * pickup.liters)
          .ceil_div(load.pickups.sum(pickup => pickup.liters))
    }
  }

  claim not is_unexplained(book, id, load, limit)

  // No farm gave more than its own sample allows.
  prove if is_unexplained(book, id, load, limit) {
    every pickup in load.pickups {
      (residues.get(Int(pickup.farm))?.units else 0) * pickup.liters
        <= most_from(book, pickup, limit)
    }
  }
}

// The harm that all this is for. Whatever residue each farm really has, if the trusted readings
// are true then a load that has passed holds no milk from a farm that is over the limit.
pub proof fn no_farm_hides_in_a_mixture(
  book: Logbook,
  id: LoadId,
  load: Load,
  limit: Level,
  residues: [Level],
) {
  require every pickup in load.pickups { Int(pickup.farm) < residues.size }
  require every pickup in load.pickups {
    every entry in book.entries_for(:farm(pickup.farm)) {
      if book.status(entry) is :trusted and entry.reading.ceiling() is some(ceiling) {
        residues[Int(pickup.farm)] <= ceiling
      }
    }
  }

  require every entry in book.entries_for(:load(id)) {
    if book.status(entry) is :trusted and entry.reading.ceiling() is some(ceiling) {
      load.pickups.sum(pickup => (residues.get(Int(pickup.farm))?.units else 0) * pickup.liters)
        <= ceiling.units * load.pickups.sum(pickup => pickup.liters)
    }
  }

  require has_passed(book, id, load, limit)
  claim every pickup in load.pickups { residues[Int(pickup.farm)] <= limit }
}
