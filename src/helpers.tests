// Builds mornings for tests, and runs them one step after another, with no tasks.
import ./dairy { Dairy }
import ./input
import ./lab { Event, Lab }
import ./morning { Kind, Minute, Morning }
import ./simulator { Drift, Truth }

pub fn run_in_turn(day: Morning, truth: Truth) -> (Dairy, List<(Minute, Event)>) {
  var state = Lab.new(day), devices = truth.devices(day), events = List<(Minute, Event)>()
  var answers = List<lab.Answer?>.filled(devices.size, none)
  loop {
    for run in state.work() {
      at = Int(run.analyzer)
      answers[at] = devices[at].perform(truth.order(run.job, state.dairy), run.ends)
    }

    for event in state.take_events() { events.push((state.now, event)) }
    if state.next_minute() is none { return (state.dairy, events) }
    for id in state.advance() {
      state.receive(id, answers[Int(id)].take() else panic("it was started"))
    }
  }
}

// A small world, in which farms share loads and loads share silos. The limit is 4 µg/kg.
type Few = Int where 0 <= it <= 3

pub table Residue | hundredths: Int {
  clean           | 0
  also_clean      | 0
  trace           | 90
  at_limit        | 400
  just_over       | 401
  heavy           | 90_000
}

pub table Volume | liters: Int {
  tiny           | 1
  small          | 1000
  large          | 3000
}

pub table Sensitivity | level: Str {
  fine                | "0.1"
  fair                | "1"
  coarse              | "4"
}

pub data Machine {
  kind: Kind,
  detects: Sensitivity,
  slowness: Few,
  batch: Few,
  is_repairable: Bool,
  faults: [(u8, Drift)?; 2],
}

pub data Compartment {
  arrives: u8,
  silo: Few,
  first: (Few, Volume),
  others: [Volume?; 6],
  dirt: Residue?,
}

pub data Sketch {
  machines: [Machine?; 4],
  compartments: [Compartment?; 6],
  farms: [Residue?; 6],
  silos: [Residue?; 4],
}

// The liters from each farm, by its number.
pub fn Compartment.farms(self) -> Map<Int, Int> {
  var farms = Map<Int, Int>.of_pairs([(@first.0, @first.1.liters)])
  for farm, volume in @others {
    if volume is some(given) { farms[farm] = given.liters }
  }

  farms
}

fn after_opening(minutes: Int) -> Text { "\"{morning.clock_time(360 + minutes)}\"" }

fn level(residue: Residue?) -> Text { "{morning.Micrograms.units(residue?.hundredths else 0)}" }

fn object(members: [Text]) -> Text { "\{{members.join(", ")}}" }

// Writes the morning's file. The compartment at position n is the load "Tn/1".
pub fn Sketch.json(self, open_for: Int) -> Text {
  var analyzers = List<Text>(), faults = List<Text>(), tankers = List<Text>()
  var farms = Set<Text>(), loads = List<Text>(), silos = Set<Text>()
  for at, slot in @machines {
    machine = slot else continue
    analyzers.push(object([
      "\"name\": \"A{at}\", \"kind\": \"{machine.kind}\", \"detects\": {machine.detects.level}",
      "\"minutes\": {1 + machine.slowness * 3}, \"control_every\": {1 + machine.batch}",
      "\"repair_minutes\": {if machine.is_repairable { "15" } else { "null" }}",
    ]))
    for (from, reads) in machine.faults.filter_map(fault => fault) {
      faults.push(object([
        "\"analyzer\": \"A{at}\", \"from\": {after_opening(from)}, \"reads\": \"{reads}\"",
      ]))
    }
  }

  for at, slot in @compartments {
    load = slot else continue
    pickups = object(load.farms().map((farm, liters) => "\"F{farm}\": {liters}"))
    tankers.push(object([
      "\"name\": \"T{at}\", \"arrives\": {after_opening(load.arrives)}",
      "\"compartments\": [{object(["\"silo\": \"S{load.silo}\", \"farms\": {pickups}"])}]",
    ]))
    for farm, _ in load.farms() { farms.add("\"F{farm}\": {level(@farms[farm])}") }
    loads.push("\"T{at}/1\": {level(load.dirt)}")
    silos.add("\"S{load.silo}\": {level(@silos[load.silo])}")
  }

  simulation = object([
    "\"farms\": {object(farms.keys())}, \"loads\": {object(loads)}, \"silos\": {object(silos.keys())}",
    "\"faults\": [{faults.join(", ")}]",
  ])
  object([
    "\"opens\": \"06:00\", \"closes\": {after_opening(open_for)}, \"limit\": 4",
    "\"analyzers\": [{analyzers.join(", ")}], \"tankers\": [{tankers.join(", ")}]",
    "\"simulation\": {simulation}",
  ])
}

pub fn run_text(source: Str) -> (Dairy, List<(Minute, Event)>) {
  (day, truth) = input.parse(source)
  run_in_turn(day, truth)
}
