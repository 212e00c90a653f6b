// Generates mornings for tests, as drafts.
import random
import ./drafts { Draft, LoadDraft, SiloDraft, TankerDraft }
import ./morning { Analyzer, Kind, Level, LoadId, Micrograms, Morning, clock_time }
import ./simulator { Drift }

// A small world, in which farms share loads, and loads share tankers and silos. Its levels are in
// hundredths of a µg/kg, and follow the limit, so that each means the same under any limit.
type Few = Int where 0 <= it <= 3

// Minutes after the lab opens, or before it if negative.
type Offset = Int where -30 <= it <= 255

pub const opens = 6 * 60

pub table Limit | hundredths: Int {
  usual         | 400
  strict        | 40
  lax           | 10_000
}

pub type Residue = clean | also_clean | trace | at_limit | just_over | heavy

pub table Volume | liters: Int {
  tiny           | 1
  small          | 1000
  large          | 3000
}

// It detects one part in so many of the limit.
pub table Sensitivity | parts: Int {
  fine                | 40
  fair                | 4
  coarse              | 1
}

pub data Machine {
  kind: Kind,
  detects: Sensitivity,
  slowness: Few,
  batch: Few,
  is_repairable: Bool,
  faults: [(u8, Drift)?; 2],
}

pub data Compartment {
  arrives: Offset,
  is_on_last_tanker: Bool,  // If so, it arrives with the compartment before it.
  silo: Few,
  first: (Few, Volume),
  others: [Volume?; 6],
  dirt: Residue?,
}

pub data Sketch {
  limit: Limit,
  seal_by: Offset?,
  machines: [Machine?; 4],
  compartments: [Compartment?; 6],
  farms: [Residue?; 6],
  silos: [Residue?; 4],
}

// A generated sketch leaves most of its slots empty, so its loads seldom compete for a silo or an
// analyzer. This fills them.
pub data Crowd { machines: [Machine; 2], compartments: [Compartment; 6] }

pub fn Sketch.crowded(take self, crowd: Crowd) -> Sketch {
  for at, machine in crowd.machines { @machines[at] = machine }
  for at, load in crowd.compartments { @compartments[at] = load }
  self
}

// These are around the sizes of a sketch's loads, so some are filled exactly.
pub table Capacity | liters: Int {
  one_large        | 3000
  roomy            | 7001
  ample            | 1_000_000
  two_small        | 2000
  two_tiny         | 2
}

// With `is_spare`, the compartments that were bound for it leave out their silo.
pub data Listing { capacity: Capacity, is_spare: Bool, position: Few }

// A list of the sketch's four silos.
pub data Yard { silos: [Listing; 4] }

// The liters from each farm, by its number.
pub fn Compartment.farms(self) -> Map<Int, Int> {
  var farms = Map<Int, Int>.of_pairs([(@first.0, @first.1.liters)])
  for farm, volume in @others {
    if volume is some(given) { farms[farm] = given.liters }
  }

  farms
}

pub fn Sketch.hundredths(self, residue: Residue?) -> Int {
  limit = @limit.hundredths
  match residue else :clean {
    :clean | :also_clean => 0
    :trace => limit * 9 / 40
    :at_limit => limit
    :just_over => limit + 1
    :heavy => limit * 225
  }
}

// Enough minutes to decide any sketch's milk, if it's given an analyzer by `with_conclusive`.
pub const all_day = 17 * 60

pub fn Sketch.with_conclusive(take self, machine: Machine) -> Sketch {
  @machines[0] = Machine { ..machine, kind: :conclusive, is_repairable: true }
  self
}

// The compartments of each tanker. The one at [n][0] is the load "Tn/1".
pub fn Sketch.tankers(self) -> List<List<Compartment>> {
  var tankers = List<List<Compartment>>()
  for load in @compartments.filter_map(slot => slot) {
    if load.is_on_last_tanker and edit tankers.last() is some(tanker) {
      tanker.push(Compartment { ..load, arrives: tanker[0].arrives })
    } else {
      tankers.push([load])
    }
  }

  tankers
}

fn time_after(minutes: Int) -> Text { clock_time(opens + minutes) }

fn Sketch.level(self, residue: Residue?) -> Level { Micrograms.units(@hundredths(residue)) }

pub fn Sketch.draft(self, open_for: Int, yard: Yard? = none) -> Draft {
  var draft = Draft {
    closes: time_after(open_for),
    seal_by: @seal_by.map(minutes => time_after(minutes)),
    limit: Micrograms.units(@limit.hundredths),
    analyzers: [],
    tankers: [],
  }

  for at, slot in @machines {
    machine = slot else continue
    draft.analyzers.push(Analyzer {
      name: "A{at}",
      kind: machine.kind,
      detects: Micrograms.units(@limit.hundredths / machine.detects.parts),
      minutes: 1 + machine.slowness * 3,
      control_every: 1 + machine.batch,
      repair_minutes: if machine.is_repairable { 15 } else { none },
    })

    for (from, reads) in machine.faults.filter_map(fault => fault) {
      draft = draft.with_fault("A{at}", time_after(from), reads)
    }
  }

  for number, loads in @tankers() {
    var compartments = List<LoadDraft>()
    for at, load in loads {
      is_unbound = yard is some(given) and given.silos[load.silo].is_spare
      compartments.push(LoadDraft {
        silo: if is_unbound { none } else { "S{load.silo}" },
        farms: Map.of_pairs(load.farms().map((farm, liters) => ("F{farm}", liters))),
      })

      for farm, _ in load.farms() { draft.simulation.farms["F{farm}"] = @level(@farms[farm]) }
      draft.simulation.loads["T{number}/{at + 1}"] = @level(load.dirt)
      draft.simulation.silos["S{load.silo}"] = @level(@silos[load.silo])
    }

    arrives = time_after(loads[0].arrives)
    draft.tankers.push(TankerDraft { name: "T{number}", arrives, compartments })
  }

  if yard is some(given) {
    numbers = [0, 1, 2, 3].sorted_by(at => given.silos[at].position)
    draft.silos =
      numbers.map(at => SiloDraft { name: "S{at}", capacity: given.silos[at].capacity.liters })
    for at in numbers { draft.simulation.silos["S{at}"] = @level(@silos[at]) }
  }

  draft
}

// Each compartment, with the id that it was read as.
pub fn Sketch.loads(self, day: Morning) -> List<(LoadId, Compartment)> {
  var loads = List<(LoadId, Compartment)>()
  for number, tanker in @tankers() {
    for at, load in tanker {
      id = day.loads.find_where(each => each.name == "T{number}/{at + 1}") else panic("it was read")
      loads.push((LoadId(id), load))
    }
  }

  loads
}

fn pick(edit rng: random.Rng, choices: [Int]) -> Int { choices[rng.below(choices.size)] }

// Gives one name in `odds` a residue, which is either within the limit of 4 or over it.
fn taint(edit rng: random.Rng, names: [Text], odds: Int) -> Map<Text, Level> {
  var levels = Map<Text, Level>()
  for name in names {
    if rng.below(odds) == 0 {
      levels[name] = if rng.below(2) == 0 { 2 } else { 30 }
    }
  }

  levels
}

// A short morning with much to trace, whose farms are seldom in two loads, as a sketch's mostly
// are. It has up to three analyzers, of which the last is conclusive, and most have few kits.
fn dirty_morning(edit rng: random.Rng) -> Draft {
  open_for = pick(edit rng, [60, 90, 120, 180, 240])
  var draft = Draft { closes: time_after(open_for), analyzers: [], tankers: [] }
  count = 1 + rng.below(3)
  for at in 0..count {
    is_quick = at < count - 1 and rng.below(4) > 0
    minutes = pick(edit rng, if is_quick { [3, 5, 8] } else { [5, 10, 20] })
    most_kits = if is_quick or count == 1 { 24 } else { 4 }
    draft.analyzers.push(Analyzer {
      name: "A{at}",
      kind: if is_quick { :quick } else { :conclusive },
      detects: 1,
      minutes,
      kits: if rng.below(3) == 0 { none } else { 2 + rng.below(most_kits) },
      control_every: pick(edit rng, [1, 2, 4, 4]),
      repair_minutes: 10,
    })

    if rng.below(8) == 0 {
      from = time_after(rng.below(open_for))
      draft = draft.with_fault("A{at}", from, if rng.below(2) == 0 { :low } else { :high })
    }
  }

  var farms = Set<Text>(), silos = Set<Text>()
  for number in 0..2 + rng.below(5) {
    var pickups = Map<Text, Int>()
    for _ in 0..pick(edit rng, [1, 2, 4, 6]) {
      farm = "F{rng.below(60)}"
      pickups[farm] = pick(edit rng, [300, 3000, 3000, 3000])
    }

    silo = "S{rng.below(3)}"
    farms.extend(pickups.keys())
    silos.add(silo)
    draft.tankers.push(TankerDraft {
      name: "T{number}",
      arrives: time_after(if number == 0 { 0 } else { rng.below(open_for) }),
      compartments: [LoadDraft { silo, farms: pickups }],
    })
  }

  draft.simulation.farms = taint(edit rng, farms.keys(), 10)
  draft.simulation.loads = taint(edit rng, draft.tankers.map(tanker => "{tanker.name}/1"), 5)
  draft.simulation.silos = taint(edit rng, silos.keys(), 2)
  draft
}

// Few of them have the same two things competing for an analyzer, so each seed gives several.
pub fn dirty_mornings(seed: u64) -> List<Draft> {
  var rng = random.new(seed)
  List.filled_by(10, _ => dirty_morning(edit rng))
}

// A clean morning with up to four analyzers, and at most so many tankers and silos.
pub fn busy_morning(edit rng: random.Rng, slowest: Int, tankers: Int, silos: Int) -> Draft {
  minutes = List.filled_by(1 + rng.below(4), _ => 1 + rng.below(slowest))
  in_use = 1 + rng.below(silos)
  first = opens + rng.below(150)
  loads = List.filled_by(
    1 + rng.below(tankers),
    _ => (clock_time(first + rng.below(9 * 60 - first)), "S{rng.below(in_use)}"),
  )
  drafts.clean_morning(minutes, loads.map(load => (load.0[..], load.1[..])))
}
