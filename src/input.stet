// Reads a morning from its JSON file, and refuses one that doesn't make sense.
import json { Json }
import time
import unicode
import ./morning {
  Analyzer, AnalyzerId, FarmId, Level, Liters, Load, LoadId, Minute, Morning, Pickup, Silo, SiloId,
}
import ./simulator { Drift, Fault, Truth }

pub data Invalid { message: Text }

type ClockTime { minute: Minute }

ClockTime is Shown {
  fn text(self) -> Text { morning.clock_time(@minute) }
}

ClockTime is FromText {
  misfit = "must be a time such as 06:30"

  fn read(text: Str) -> ClockTime? {
    if text.size != "HH:MM".size { return none }
    parsed = try time.TimeOfDay.parse(text)
    ClockTime { minute: parsed.hour * 60 + parsed.minute }
  }
}

// A name with an invisible character is left for `check_visible`, which can say what it is.
fn is_name(text: Str) -> Bool {
  if text.char_list().any(c => unicode.is_default_ignorable(c)) { return true }
  not text.is_empty()
    and text == unicode.trim(text)
    and not text.char_list().any(c => c.is_unsafe_to_print())
}

type Name = Text where is_name(it), "must be printable, with no space at either end"

// A kilogram can't hold more than a kilogram of residue.
type Residue = Level where it <= 1_000_000_000

data MorningFile {
  opens: ClockTime,
  closes: ClockTime,
  seal_by: ClockTime?,
  limit: Residue,
  analyzers: List<Analyzer>,
  silos: List<SiloEntry>?,
  tankers: List<TankerEntry>,
  simulation: SimulationEntry = SimulationEntry {},
}

data SiloEntry { name: Name, capacity: Liters }

data TankerEntry { name: Name, arrives: ClockTime, compartments: List<CompartmentEntry> }

data CompartmentEntry { silo: Name?, farms: Map<Text, Liters> }

data SimulationEntry {
  farms: Map<Text, Residue> = Map(),
  loads: Map<Text, Residue> = Map(),
  silos: Map<Text, Residue> = Map(),
  faults: List<FaultEntry> = [],
}

data FaultEntry { analyzer: Text, from: ClockTime, reads: Drift }

MorningFile is Json

fn refuse(message: Str) -> never { fail Invalid { message } }

fn check_name(what: Str, name: Str) {
  if not is_name(name) { refuse("{json.quote(name)} can't be the name of {what}") }
}

// What is left of a name without its case, its accents' encoding, and its choice of apostrophes and
// of spaces between words.
fn spelling_key(name: Str) -> Text {
  unicode.words(unicode.name_key(name)).join(" ").replace("‘", "'").replace("’", "'")
}

spec fn are_distinct(names: [Text]) -> Bool {
  every later in 0..names.size {
    every earlier in 0..later { spelling_key(names[earlier]) != spelling_key(names[later]) }
  }
}

spec fn are_visible(names: [Text]) -> Bool {
  every name in names {
    every c in name.char_list() { not unicode.is_default_ignorable(c) }
  }
}

fn check_visible(what: Str, names: [Text]) {
  claim succeeds == are_visible(names)

  for name in names {
    c = name.char_list().first_where(each => unicode.is_default_ignorable(each)) else continue
    code = Int(c).hex(4).upper_ascii()
    refuse("the name of {what} has an invisible character, U+{code}: {json.quote(name)}")
  }
}

fn check_unique(what: Str, names: [Text]) {
  claim succeeds == are_distinct(names)

  var spellings = Map<Text, Text>()
  for at, name in names {
    invariant every key, _ in spellings {
      any earlier in 0..at { spelling_key(names[earlier]) == key }
    }

    key = spelling_key(name)
    if spellings.get(key) is some(first) {
      if first == name { refuse("two {what} are named {name}") }
      is_same_text = unicode.name_key(first) == unicode.name_key(name)
      ways = if is_same_text { "case or in" } else { "spaces, apostrophes, case or" }
      refuse(
        "two {what} have names that differ only in {ways} how an accent is encoded: "
          + "\"{first}\" and \"{name}\""
      )
    }

    spellings[key] = name
  }
}

fn check_analyzers(analyzers: [Analyzer], limit: Level) {
  check_visible("an analyzer", analyzers.map(analyzer => analyzer.name))
  for analyzer in analyzers {
    check_name("an analyzer", analyzer.name)
    if analyzer.detects > limit {
      refuse("{analyzer.name} can't detect residue at the limit, so it could clear no milk")
    }
  }

  check_unique("analyzers", analyzers.map(analyzer => analyzer.name))
}

// Each farm and silo is added the first time that it's named.
type Builder {
  day: Morning,
  farm_ids: Map<Text, FarmId> = Map(),
  silo_ids: Map<Text, SiloId> = Map(),
  liters: Int = 0,
}
  claim @day.are_silos_linked()

fn Builder.farm_id(edit self, name: Str) -> FarmId {
  if @farm_ids.get(name) is some(id) { return id }
  check_name("a farm", name)
  @day.farms.push(name)
  id = FarmId.at(@day.farms, @day.farms.size - 1)
  @farm_ids[name] = id
  id
}

fn Builder.silo_id(edit self, name: Str) -> SiloId {
  if @silo_ids.get(name) is some(id) { return id }
  @day.silos.push(Silo { name })
  id = SiloId.at(@day.silos, @day.silos.size - 1)
  @silo_ids[name] = id
  id
}

fn Builder.add_load(edit self, name: Str, arrives: Minute, compartment: CompartmentEntry) {
  if compartment.farms.is_empty() { refuse("{name} has no farms") }
  var pickups = List<Pickup>()
  for farm, liters in compartment.farms {
    // Every later sum of liters is a part of this one, so none of them can overflow.
    @liters = @liters.checked_add(liters) else refuse("there are too many liters to add up")
    pickups.push(Pickup { farm: @farm_id(farm), liters })
  }

  silo = compartment.silo.map(own => @silo_id(own))
  @day.loads.push(Load { name, arrives, silo, pickups })
  if silo is some(id) {
    @day.silos[id].loads.push(LoadId.at(@day.loads, @day.loads.size - 1))
  }
}

// Gives the silos their capacities, and adds the spares, which no compartment has named.
fn Builder.list_silos(edit self, entries: [SiloEntry]) {
  check_unique("silos", entries.map(entry => entry.name))
  for entry in entries {
    id = @silo_id(entry.name)
    @day.silos[id].capacity = entry.capacity
    @day.listed.push(id)
  }
}

fn check_listed(day: Morning) {
  if day.silos.first_where(silo => silo.capacity is none) is some(silo) {
    refuse("a compartment names silo {silo.name}, which isn't in the list of silos")
  }
}

fn check_spare_exists(day: Morning) {
  load = day.loads.first_where(each => each.silo is none) else return
  if not day.silos.any(silo => silo.is_spare()) {
    refuse("{load.name} has no silo, and there's no spare for it")
  }
}

fn positions(names: [Text]) -> Map<Text, Int> {
  var by_name = Map<Text, Int>()
  for at, name in names { by_name[name] = at }
  by_name
}

fn find(what: Str, name: Str, by_name: Map<Text, Int>) -> Int {
  check_visible("a simulated {what}", [name])
  by_name.get(name) else refuse("the simulation names an unknown {what}, {json.quote(name)}")
}

fn read_truth(entry: SimulationEntry, day: Morning) -> Truth {
  farms = positions(day.farms)
  loads = positions(day.loads.map(load => load.name))
  silos = positions(day.silos.map(silo => silo.name))
  analyzers = positions(day.analyzers.map(analyzer => analyzer.name))

  var truth = Truth {}
  for name, level in entry.farms {
    truth.residues[:farm(FarmId(find("farm", name, farms)))] = level
  }

  for name, level in entry.loads {
    truth.residues[:load(LoadId(find("load", name, loads)))] = level
  }

  for name, level in entry.silos {
    truth.residues[:silo(SiloId(find("silo", name, silos)))] = level
  }

  for fault in entry.faults {
    analyzer = AnalyzerId(find("analyzer", fault.analyzer, analyzers))
    truth.faults.push(Fault { analyzer, from: fault.from.minute, reads: fault.reads })
  }

  truth
}

pub fn parse(source: [u8]) -> (Morning, Truth) {
  claim if succeeds { result.0.are_silos_linked() }

  // No name has two spellings.
  claim if succeeds {
    are_distinct(result.0.farms)
      and are_distinct(result.0.silos.map(silo => silo.name))
      and are_distinct(result.0.analyzers.map(analyzer => analyzer.name))
  }

  // Nor does any hide a character.
  claim if succeeds {
    are_visible(result.0.farms)
      and are_visible(result.0.silos.map(silo => silo.name))
      and are_visible(result.0.analyzers.map(analyzer => analyzer.name))
  }

  file = json.decode_strict<MorningFile>(source) catch e { refuse("{e}") }
  if file.closes.minute <= file.opens.minute { refuse("the lab has to close after it opens") }
  check_analyzers(file.analyzers, file.limit)
  check_visible("a tanker", file.tankers.map(tanker => tanker.name))
  check_unique("tankers", file.tankers.map(tanker => tanker.name))

  var builder = Builder {
    day: Morning {
      opens: file.opens.minute,
      closes: file.closes.minute,
      seal_by: file.seal_by?.minute,
      limit: file.limit,
      analyzers: file.analyzers,
      farms: [],
      loads: [],
      silos: [],
    },
  }

  for tanker in file.tankers.sorted_by(tanker => tanker.arrives.minute) {
    if tanker.compartments.is_empty() { refuse("{tanker.name} has no compartments") }
    for at, compartment in tanker.compartments {
      builder.add_load("{tanker.name}/{at + 1}", tanker.arrives.minute, compartment)
    }
  }

  if file.silos is some(entries) { builder.list_silos(entries) }
  check_visible("a farm", builder.day.farms)
  check_visible("a silo", builder.day.silos.map(silo => silo.name))
  check_unique("farms", builder.day.farms)
  check_unique("silos", builder.day.silos.map(silo => silo.name))
  if file.silos is not none { check_listed(builder.day) }
  check_spare_exists(builder.day)
  truth = read_truth(file.simulation, builder.day)
  (builder.day, truth)
}
