// The one way that tests build a morning and run it. A draft has the fields of the morning's file,
// so a test changes a field and never patches text. It still goes through the real reader.
import json { Json }
import ./dairy { Dairy }
import ./hindsight { History }
import ./input
import ./lab { Answer, Event, Lab }
import ./morning { Analyzer, Level, Minute, Minutes, Morning }
import ./simulator { Drift, Truth }

pub data Draft {
  opens: Text = "06:00",
  closes: Text = "09:00",
  seal_by: Text? = none,
  limit: Level = 4,
  analyzers: List<Analyzer>,
  silos: List<SiloDraft>? = none,
  tankers: List<TankerDraft>,
  simulation: SimulationDraft = SimulationDraft {},
}

pub data SiloDraft { name: Text, capacity: Int }

pub data TankerDraft { name: Text, arrives: Text, compartments: List<LoadDraft> }

pub data LoadDraft { silo: Text?, farms: Map<Text, Int> }

pub data SimulationDraft {
  farms: Map<Text, Level> = Map(),
  loads: Map<Text, Level> = Map(),
  silos: Map<Text, Level> = Map(),
  faults: List<FaultDraft> = [],
}

pub data FaultDraft { analyzer: Text, from: Text, reads: Drift }

Draft is Json

pub fn quick(name: Str, minutes: Minutes, detects: Level = 1) -> Analyzer {
  Analyzer { name, kind: :quick, detects, minutes }
}

pub fn conclusive(name: Str, minutes: Minutes, detects: Level = 1) -> Analyzer {
  Analyzer { name, kind: :conclusive, detects, minutes }
}

pub const strip = quick("Strip", 5)
pub const lc_ms = conclusive("LC-MS", 20, detects: 0.1)

// A compartment, with the liters from each farm.
pub fn milk_for(silo: Str?, farms: [(Str, Int)]) -> LoadDraft {
  LoadDraft { silo, farms: Map.of(farms, ((farm, liters)) => (copy farm, liters)) }
}

// A tanker with one compartment.
pub fn tanker(name: Str, arrives: Str, silo: Str?, farms: [(Str, Int)]) -> TankerDraft {
  TankerDraft { name, arrives, compartments: [milk_for(silo, farms)] }
}

// Adds another compartment.
pub fn TankerDraft.plus(take self, silo: Str?, farms: [(Str, Int)]) -> TankerDraft {
  @compartments.push(milk_for(silo, farms))
  self
}

// Tankers T0, T1 and so on, with a farm each, F0, F1 and so on. A load has a time, a silo and its
// liters.
pub fn numbered_tankers(loads: [(Str, Str?, Int)]) -> List<TankerDraft> {
  List.filled_by(loads.size, at => {
    (arrives, silo, liters) = loads[at]
    tanker("T{at}", arrives, silo, [("F{at}", liters)])
  })
}

// A clean morning from 06:00 to 09:00. It has quick analyzers A0, A1 and so on, which take so many
// `minutes`, and a numbered tanker with 1,000 L for each time and silo.
pub fn clean_morning(minutes: [Int], loads: [(Str, Str)]) -> Draft {
  Draft {
    analyzers: List.filled_by(minutes.size, at => quick("A{at}", minutes[at])),
    tankers: numbered_tankers(loads.map(((arrives, silo)) => (arrives, some(silo), 1000))),
  }
}

// Gives kits to the first analyzers.
pub fn Draft.with_kits(take self, kits: [Int?]) -> Draft {
  for at, given in kits { @analyzers[at].kits = given }
  self
}

pub fn Draft.with_control_every(take self, samples: Int) -> Draft {
  for edit analyzer in @analyzers { analyzer.control_every = samples }
  self
}

// Lists the silos, with their capacities.
pub fn Draft.with_silos(take self, silos: [(Str, Int)]) -> Draft {
  @silos = silos.map(((name, capacity)) => SiloDraft { name, capacity })
  self
}

pub fn Draft.with_residue(take self, farm: Str, level: Level) -> Draft {
  @simulation.farms[farm] = level
  self
}

pub fn Draft.with_dirty_load(take self, load: Str, level: Level) -> Draft {
  @simulation.loads[load] = level
  self
}

pub fn Draft.with_dirty_silo(take self, silo: Str, level: Level) -> Draft {
  @simulation.silos[silo] = level
  self
}

pub fn Draft.with_fault(take self, analyzer: Str, from: Str, reads: Drift) -> Draft {
  @simulation.faults.push(FaultDraft { analyzer, from, reads })
  self
}

pub fn Draft.json(self) -> Text { json.encode(self) }

pub fn Draft.parse(self) -> (Morning, Truth) { input.parse(@json()) }

// How a morning ended, and its log.
pub data Outcome { dairy: Dairy, kits_used: List<Int>, ends: Minute, history: History }

// Runs the morning one step after another, with no tasks.
pub fn Draft.run(self) -> Outcome {
  (day, truth) = @parse()
  var state = Lab.new(day), devices = truth.devices(day), events = List<(Minute, Event)>()
  var answers = List<Answer?>.filled(devices.size, none)
  loop {
    for run in state.work() {
      at = Int(run.analyzer)
      answers[at] = devices[at].perform(truth.order(run.job, state.dairy), run.ends)
    }

    for event in state.take_events() { events.push((state.now, event)) }
    if state.next_minute() is none { break }
    state.advance(state.due().map(id => (id, answers[Int(id)].take() else panic("it was started"))))
  }

  history = History { day, events }
  Outcome { dairy: state.dairy, kits_used: state.kits_used(), ends: state.now, history }
}
