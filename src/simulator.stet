// The simulated milk and analyzers. The lab learns about them only from the analyzers' answers.
import ./dairy { Dairy }
import ./evidence { Reading }
import ./lab { Answer }
import ./morning { Analyzer, AnalyzerId, Level, LoadId, Minute, Morning, Sample }
import ./station { Job }

// A faulty analyzer sees nothing at all, or sees residue in everything.
pub type Drift = low | high

// A fault lasts until the analyzer is repaired.
pub data Fault { analyzer: AnalyzerId, from: Minute, reads: Drift }

pub data Truth {
  // The residue in a farm's milk, or what a dirty compartment or silo adds to its contents.
  residues: Map<Sample, Level> = Map(),
  faults: List<Fault> = [],
}

// This rounds up, so a mixture reads over the limit exactly when it is, provided that its parts
// haven't been rounded already.
fn mix(parts: [(Int, Level)]) -> Level {
  total = parts.sum(((liters, _)) => i128(liters))
  residue = parts.sum(((liters, level)) => i128(liters) * i128(level.units))
  morning.Micrograms.units(Int((residue + total - 1) / total))
}

fn Truth.own_residue(self, sample: Sample) -> Level { @residues.get(sample) else 0 }

// The liters from each of a load's farms, and their residue once they've been in its compartment.
fn Truth.parts(self, id: LoadId, day: Morning) -> List<(Int, Level)> {
  dirt = @own_residue(:load(id))
  day.loads[id].pickups.map(pickup => (pickup.liters, @own_residue(:farm(pickup.farm)) + dirt))
}

// The residue that a sample really has.
fn Truth.level(self, sample: Sample, dairy: Dairy) -> Level {
  day = dairy.day
  match sample {
    :farm(_) => @own_residue(sample)
    :load(id) => mix(@parts(id, day))
    :silo(id) => mix(dairy.contents(id).flat_map(load => @parts(load, day))) + @own_residue(sample)
  }
}

pub type Order = check(Level) | control | repair

// Hands an analyzer its job, with the milk itself in place of a sample's label.
pub fn Truth.order(self, job: Job, dairy: Dairy) -> Order {
  match job {
    :check(sample) => :check(@level(sample, dairy))
    :control => :control
    :repair => :repair
  }
}

pub type Device {
  analyzer: Analyzer,
  limit: Level,
  faults: List<Fault>,  // Those that haven't been repaired, earliest first.
}

pub fn Truth.devices(self, day: Morning) -> List<Device> {
  var devices = day.analyzers.map(analyzer => Device { analyzer, limit: day.limit, faults: [] })
  for fault in @faults.sorted_by(fault => fault.from) {
    devices[Int(fault.analyzer)].faults.push(fault)
  }

  devices
}

fn Device.read(self, level: Level, now: Minute) -> Reading {
  claim result.could_come_from(@analyzer)

  seen: Level = match @faults.first_where(fault => fault.from <= now)?.reads {
    none => level
    some(:low) => 0
    some(:high) => level + @limit * 2
  }

  match (@analyzer.kind, seen >= @analyzer.detects) {
    (:quick, true) => :positive
    (:quick, false) => :negative(@analyzer.detects)
    (:conclusive, true) => :measured(seen)
    (:conclusive, false) => :undetected(@analyzer.detects)
  }
}

fn Device.detects(self, level: Level, now: Minute) -> Bool {
  @read(level, now) is :positive | :measured(_)
}

// Carries out an order that ends at `now`.
pub fn Device.perform(edit self, order: Order, now: Minute) -> Answer {
  match order {
    :check(level) => :reading(@read(level, now))
    // A control is a pair of known samples: one clean, and one spiked to the limit.
    :control => :control(not @detects(0, now) and @detects(@limit, now))
    :repair => {
      @faults.retain(fault => fault.from > now)
      :repaired
    }
  }
}
