// What the laboratory knows before it has run a test: its analyzers, and whose milk is where.

// A concentration of residue, in µg/kg.
pub type Micrograms = Decimal(2)
pub type Level = Micrograms where it >= 0
pub type Liters = Int where it >= 1

pub const minutes_in_day = 24 * 60

// A time of day, in minutes since midnight.
pub type Minute = Int where 0 <= it < minutes_in_day

// How long a job takes.
pub type Minutes = Int where 1 <= it <= minutes_in_day

// Each sample and each control uses up one test kit.
pub type Kits = Int where it >= 0

pub type AnalyzerId = index of Morning.analyzers
pub type FarmId = index of Morning.farms
pub type LoadId = index of Morning.loads
pub type SiloId = index of Morning.silos

// A quick analyzer only says whether it detects residue. A conclusive one measures it.
pub type Kind = quick | conclusive

pub data Analyzer {
  name: Text,
  kind: Kind,
  detects: Level where it > 0,           // The lowest level that it notices.
  minutes: Minutes,                      // For a sample or for a control.
  control_every: Int where it >= 1 = 4,  // The most samples that it runs between two controls.
  repair_minutes: Minutes? = none,       // If none, a failed control ends its morning.
  kits: Kits? = none,                    // How many it starts with. If none, there's no limit.
}

// One farm's part of a load.
pub data Pickup { farm: FarmId, liters: Liters }

// The milk in one compartment of a tanker.
pub data Load {
  name: Text,
  arrives: Minute,
  silo: SiloId?,  // If none, it takes whichever spare has room.
  pickups: List<Pickup>,
}

pub fn Load.liters(self) -> Int { @pickups.sum(pickup => pickup.liters) }

pub data Silo {
  name: Text,
  capacity: Liters? = none,  // It has no limit if the file doesn't list the silos.
  loads: List<LoadId> = [],  // Those that are bound for it.
}

pub fn Silo.is_spare(self) -> Bool { @loads.is_empty() }

pub data Morning {
  opens: Minute,
  closes: Minute,
  seal_by: Minute?,  // A silo with milk in it waits no longer than this for more.
  limit: Level,      // The most residue that milk may have.
  analyzers: List<Analyzer>,
  farms: List<Text>,
  loads: List<Load>,  // In order of arrival.
  silos: List<Silo>,  // In order of the first load that is bound for each, and then the spares.
  listed: List<SiloId> = [],  // All the silos in the order of the file's list, if it has one.
}

// A load is listed under the silo that it's bound for, and under no other.
pub spec fn Morning.are_silos_linked(self) -> Bool {
  (every at, load in @loads {
    if load.silo is some(own) {
      @silos.get(Int(own)) is some(silo) and any id in silo.loads { Int(id) == at }
    }
  })
    and every at, silo in @silos {
      every id in silo.loads { @loads.get(Int(id))?.silo is some(own) and Int(own) == at }
    }
}

// A load may go into its own silo, or into a listed one that no load is bound for.
pub spec fn Morning.may_use(self, load: Load, silo: SiloId) -> Bool {
  load.silo == silo or (@listed.has(silo) and every other in @loads { other.silo != silo })
}

// Each farm, load and silo has one sample, which can be run more than once.
pub type Sample = farm(FarmId) | load(LoadId) | silo(SiloId)

pub fn Morning.collected(self) -> Int { @loads.sum(load => load.liters()) }

pub fn clock_time(minute: Minute) -> Text {
  "{(minute / 60).zero_pad(2)}:{(minute % 60).zero_pad(2)}"
}
