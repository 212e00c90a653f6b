// Reads a morning from its JSON file, and refuses one that doesn't make sense.
//
// Only a file's first fault is reported. Every name goes through `names.check`, in `read_morning`.
// Where one of its checks is also made earlier, that only puts the fault ahead of some others.
import json { Json }
import time
import ./morning {
  Analyzer, AnalyzerId, FarmId, Level, Liters, Load, LoadId, Minute, Morning, Pickup, Silo, SiloId,
}
import ./names { Group, are_valid }
import ./refusal { refuse }
import ./simulator { Drift, Fault, Truth }

type ClockTime { minute: Minute }

ClockTime is Shown {
  fn text(self) -> Text { morning.clock_time(@minute) }
}

ClockTime is FromText {
  misfit = "must be a time such as 06:30"

  fn read(text: Str) -> ClockTime? {
    if text.size != "HH:MM".size { return none }
    parsed = try time.TimeOfDay.parse(text)
    ClockTime { minute: parsed.hour * 60 + parsed.minute }
  }
}

// It has yet to be checked, but if it's unprintable, the message can say where it is in the file.
type UncheckedName = Text
  where not names.is_refused_as_unprintable(it), "must be printable, with no space at either end"

// A kilogram can't hold more than a kilogram of residue.
type Residue = Level where it <= 1_000_000_000

data MorningFile {
  opens: ClockTime,
  closes: ClockTime,
  seal_by: ClockTime?,
  limit: Residue,
  analyzers: List<Analyzer>,
  silos: List<SiloEntry>?,
  tankers: List<TankerEntry>,
  simulation: SimulationEntry = SimulationEntry {},
}

data SiloEntry { name: UncheckedName, capacity: Liters }

data TankerEntry { name: UncheckedName, arrives: ClockTime, compartments: List<CompartmentEntry> }

data CompartmentEntry { silo: UncheckedName?, farms: Map<Text, Liters> }

data SimulationEntry {
  farms: Map<Text, Residue> = Map(),
  loads: Map<Text, Residue> = Map(),
  silos: Map<Text, Residue> = Map(),
  faults: List<FaultEntry> = [],
}

data FaultEntry { analyzer: Text, from: ClockTime, reads: Drift }

MorningFile is Json

fn check_analyzers(analyzers: [Analyzer], limit: Level) {
  names.check_visible(names.Kind.analyzer.one, analyzers.map(analyzer => analyzer.name))
  for analyzer in analyzers {
    names.check_printable(:analyzer, [analyzer.name])
    if analyzer.detects > limit {
      refuse("{analyzer.name} can't detect residue at the limit, so it could clear no milk")
    }
  }
}

// Each farm and silo is added the first time that it's named.
type Builder {
  day: Morning,
  farm_ids: Map<Text, FarmId> = Map(),
  silo_ids: Map<Text, SiloId> = Map(),
  liters: Int = 0,
}
  claim @day.are_silos_linked()

fn Builder.farm_id(edit self, name: Str) -> FarmId {
  if @farm_ids.get(name) is some(id) { return id }
  names.check_printable(:farm, [name])
  @day.farms.push(name)
  id = FarmId.at(@day.farms, @day.farms.size - 1)
  @farm_ids[name] = id
  id
}

fn Builder.silo_id(edit self, name: Str) -> SiloId {
  if @silo_ids.get(name) is some(id) { return id }
  @day.silos.push(Silo { name })
  id = SiloId.at(@day.silos, @day.silos.size - 1)
  @silo_ids[name] = id
  id
}

fn Builder.add_load(edit self, name: Str, arrives: Minute, compartment: CompartmentEntry) {
  if compartment.farms.is_empty() { refuse("{name} has no farms") }
  var pickups = List<Pickup>()
  for farm, liters in compartment.farms {
    // Every later sum of liters is a part of this one, so none of them can overflow.
    @liters = @liters.checked_add(liters) else refuse("there are too many liters to add up")
    pickups.push(Pickup { farm: @farm_id(farm), liters })
  }

  silo = compartment.silo.map(own => @silo_id(own))
  @day.loads.push(Load { name, arrives, silo, pickups })
  if silo is some(id) {
    @day.silos[id].loads.push(LoadId.at(@day.loads, @day.loads.size - 1))
  }
}

// Gives the silos their capacities, and adds the spares, which no compartment has named.
fn Builder.list_silos(edit self, entries: [SiloEntry]) {
  names.check_unique(:silo, entries.map(entry => entry.name))
  for entry in entries {
    id = @silo_id(entry.name)
    @day.silos[id].capacity = entry.capacity
    @day.listed.push(id)
  }
}

fn build_morning(take file: MorningFile) -> Morning {
  claim if succeeds {
    result.are_silos_linked() and identical(result.analyzers, file.analyzers)
  }

  var builder = Builder {
    day: Morning {
      opens: file.opens.minute,
      closes: file.closes.minute,
      seal_by: file.seal_by?.minute,
      limit: file.limit,
      analyzers: file.analyzers,
      farms: [],
      loads: [],
      silos: [],
    },
  }

  for tanker in file.tankers.sorted_by(tanker => tanker.arrives.minute) {
    if tanker.compartments.is_empty() { refuse("{tanker.name} has no compartments") }
    for at, compartment in tanker.compartments {
      builder.add_load("{tanker.name}/{at + 1}", tanker.arrives.minute, compartment)
    }
  }

  if file.silos is some(entries) { builder.list_silos(entries) }
  builder.day
}

fn check_listed(day: Morning) {
  if day.silos.first_where(silo => silo.capacity is none) is some(silo) {
    refuse("a compartment names silo {silo.name}, which isn't in the list of silos")
  }
}

fn check_spare_exists(day: Morning) {
  load = day.loads.first_where(each => each.silo is none) else return
  if not day.silos.any(silo => silo.is_spare()) {
    refuse("{load.name} has no silo, and there's no spare for it")
  }
}

// No name has two spellings, hides a character or can't be printed. A morning has no list of its
// tankers, so `read_morning` claims the same of the file's.
spec fn has_valid_names(day: Morning) -> Bool {
  are_valid(day.analyzers.map(analyzer => analyzer.name))
    and are_valid(day.farms)
    and are_valid(day.silos.map(silo => silo.name))
}

fn read_morning(take file: MorningFile) -> Morning {
  claim if succeeds { result.are_silos_linked() and has_valid_names(result) }
  claim if succeeds { are_valid(file.tankers.map(tanker => tanker.name)) }

  if file.closes.minute <= file.opens.minute { refuse("the lab has to close after it opens") }
  check_analyzers(file.analyzers, file.limit)
  names.check([Group { kind: :analyzer, names: file.analyzers.map(analyzer => analyzer.name) }])
  names.check([Group { kind: :tanker, names: file.tankers.map(tanker => tanker.name) }])

  has_list = file.silos is not none
  day = build_morning(file)
  names.check([
    Group { kind: :farm, names: day.farms },
    Group { kind: :silo, names: day.silos.map(silo => silo.name) },
  ])
  if has_list { check_listed(day) }
  check_spare_exists(day)
  day
}

fn positions(all: [Text]) -> Map<Text, Int> {
  var by_name = Map<Text, Int>()
  for at, name in all { by_name[name] = at }
  by_name
}

fn find(what: Str, name: Str, by_name: Map<Text, Int>) -> Int {
  names.check_visible("a simulated {what}", [name])
  by_name.get(name) else refuse("the simulation names an unknown {what}, {json.quote(name)}")
}

fn read_truth(entry: SimulationEntry, day: Morning) -> Truth {
  farms = positions(day.farms)
  loads = positions(day.loads.map(load => load.name))
  silos = positions(day.silos.map(silo => silo.name))
  analyzers = positions(day.analyzers.map(analyzer => analyzer.name))

  var truth = Truth {}
  for name, level in entry.farms {
    truth.residues[:farm(FarmId(find("farm", name, farms)))] = level
  }

  for name, level in entry.loads {
    truth.residues[:load(LoadId(find("load", name, loads)))] = level
  }

  for name, level in entry.silos {
    truth.residues[:silo(SiloId(find("silo", name, silos)))] = level
  }

  for fault in entry.faults {
    analyzer = AnalyzerId(find("analyzer", fault.analyzer, analyzers))
    truth.faults.push(Fault { analyzer, from: fault.from.minute, reads: fault.reads })
  }

  truth
}

pub fn parse(source: [u8]) -> (Morning, Truth) {
  claim if succeeds { result.0.are_silos_linked() and has_valid_names(result.0) }

  file = json.decode_strict<MorningFile>(source) catch e { refuse("{e}") }
  simulation = copy file.simulation
  day = read_morning(file)
  truth = read_truth(simulation, day)
  (day, truth)
}
