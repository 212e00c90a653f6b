// The closing report: what became of each load and silo, whose milk it was, and why.
import unicode
import ./dairy { Dairy, Fate }
import ./evidence { Finding, Standing }
import ./morning { FarmId, Load, LoadId, Minute, Morning, Sample, SiloId, clock_time }
import ./narration { instead_text, level_text, liters_text }
import ./verdict { is_clear, is_shown_over }

fn finding(dairy: Dairy, sample: Sample) -> Finding {
  verdict.finding(dairy.book, sample, dairy.day.limit)
}

fn finding_text(found: Finding) -> Text {
  match found {
    :unknown => "has no confirmed result"
    :suspect => "screened positive, and needs a conclusive test"
    :within(level) => "has at most {level_text(level)}"
    :over(level) => "is OVER THE LIMIT at {level_text(level)}"
  }
}

fn farm_names(dairy: Dairy, farms: [FarmId]) -> Text {
  farms.map(farm => dairy.day.farms[farm]).join(", ")
}

// What held some rejected milk.
type Tank = compartment(LoadId) | silo(SiloId)

fn Tank.loads(self, dairy: Dairy) -> List<LoadId> {
  match self {
    :compartment(id) => [id]
    :silo(id) => dairy.contents(id)
  }
}

// Where the residue in rejected milk came from.
type Source =
  | farms(List<FarmId>)
  | farms_and_tank(List<FarmId>)  // Those farms can't explain all of it.
  | tank_alone
  | pending(List<FarmId>)  // These farms have yet to be blamed or cleared.

spec fn has_milk_from(dairy: Dairy, loads: [LoadId], farm: FarmId) -> Bool {
  any id in loads {
    dairy.day.loads.get(Int(id)) is some(load)
      and any pickup in load.pickups { pickup.farm == farm }
  }
}

fn farms_in(dairy: Dairy, loads: [LoadId]) -> List<FarmId> {
  claim every farm: FarmId { result.has(farm) == has_milk_from(dairy, loads, farm) }

  var farms = Set<FarmId>()
  for at, id in loads {
    invariant every farm: FarmId { farms.has(farm) == has_milk_from(dairy, loads[..at], farm) }

    farms.extend(dairy.day.loads[id].pickups.map(pickup => pickup.farm))
  }

  farms.keys()
}

fn find_source(dairy: Dairy, tank: Tank) -> Source {
  // A farm is blamed exactly when its milk is there and its own sample measured over the limit.
  claim every farm: FarmId {
    (result is :farms(blamed) | :farms_and_tank(blamed) and blamed.has(farm))
      == (has_milk_from(dairy, tank.loads(dairy), farm)
        and is_shown_over(dairy.book, :farm(farm), dairy.day.limit))
  }

  // The tank is blamed alone exactly when every farm has been cleared by its own sample.
  claim (result is :tank_alone) == every farm: FarmId {
    if has_milk_from(dairy, tank.loads(dairy), farm) {
      is_clear(dairy.book, :farm(farm), dairy.day.limit)
    }
  }

  // It's blamed beside some farms exactly when it's a compartment whose load they can't explain.
  claim if result is :farms(_) | :farms_and_tank(_) {
    (result is :farms_and_tank(_))
      == (tank is :compartment(id)
        and verdict.is_unexplained(dairy.book, id, dairy.day.loads[id], dairy.day.limit))
  }

  farms = farms_in(dairy, tank.loads(dairy))
  culprits = farms.filter(farm => finding(dairy, :farm(farm)) is :over(_))
  if culprits.is_empty() {
    open = farms.filter(farm => finding(dairy, :farm(farm)) is not :within(_))
    return if open.is_empty() { :tank_alone } else { :pending(open) }
  }

  is_unexplained = tank is :compartment(id)
    and verdict.is_unexplained(dairy.book, id, dairy.day.loads[id], dairy.day.limit)
  if is_unexplained { :farms_and_tank(culprits) } else { :farms(culprits) }
}

fn trace_back(dairy: Dairy, tank: Tank) -> Text {
  itself = match tank {
    :compartment(_) => "the compartment itself"
    :silo(_) => "the silo itself"
  }

  match find_source(dairy, tank) {
    :farms(culprits) => "traced to {farm_names(dairy, culprits)}"
    :farms_and_tank(culprits) => "traced to {farm_names(dairy, culprits)}, "
      + "and to {itself}, since its farms can't explain the mixture"
    :tank_alone => "traced to {itself}, since every farm is within the limit"
    :pending(open) => "not yet traced, pending {farm_names(dairy, open)}"
  }
}

fn too_late_text(day: Morning, load: Load) -> Text {
  if day.listed.is_empty() and load.silo is some(own) {
    "after silo {day.silos[own].name} was sealed"
  } else {
    "when no silo could take it"
  }
}

fn load_status(dairy: Dairy, id: LoadId) -> Text {
  load = dairy.day.loads[id]
  match dairy.place(id) {
    :on_road => "on the road, due at {clock_time(load.arrives)}"
    :waiting => if verdict.for_load(dairy.book, id, load, dairy.day.limit) is :pass {
      "on its tanker, having passed {too_late_text(dairy.day, load)}"
    } else {
      "on its tanker since {clock_time(load.arrives)}"
    }
    :unloaded(minute, silo) =>
      "unloaded into silo {dairy.day.silos[silo].name} at {clock_time(minute)}"
        + instead_text(load, silo, dairy.day)
    :rejected(minute) => "rejected at {clock_time(minute)}, {trace_back(dairy, :compartment(id))}"
  }
}

fn standing_text(standing: Standing, own: Finding, mixture: Finding) -> Text {
  match standing {
    :cleared_by_own_sample => "cleared: its own sample {finding_text(own)}"
    :cleared_by_mixture => "cleared by the mixture"
    :unproven if mixture is :within(_) => "not cleared: too small a share for the mixture to tell"
    :unproven => "not cleared: its own sample {finding_text(own)}"
    :suspect | :over_limit => finding_text(own)
  }
}

fn indented_table(rows: [List<Text>], indent: Str) -> Text {
  lines = unicode.format_table(rows, [:left, :right])
  lines.lines().map(line => "{indent}{line}\n").join("")
}

fn load_section(dairy: Dairy, id: LoadId) -> Text {
  load = dairy.day.loads[id]
  mixture = finding(dairy, :load(id))
  var rows: List<List<Text>> = [["(mixture)", liters_text(load.liters()), finding_text(mixture)]]
  for at, standing in verdict.standings(dairy.book, id, load, dairy.day.limit) {
    pickup = load.pickups[at]
    why = standing_text(standing, finding(dairy, :farm(pickup.farm)), mixture)
    rows.push([dairy.day.farms[pickup.farm], liters_text(pickup.liters), why])
  }

  "  {load.name}: {load_status(dairy, id)}\n{indented_table(rows, "    ")}"
}

fn loads_section(dairy: Dairy, title: Str, fate: Fate) -> Text {
  var loads = ""
  for id: LoadId, _ in dairy.day.loads {
    if dairy.fate(id) == fate { loads.add(load_section(dairy, id)) }
  }

  if loads.is_empty() { "" } else { "\n{title}\n{loads}" }
}

fn silo_section(dairy: Dairy, id: SiloId) -> Text {
  name = dairy.day.silos[id].name
  contents = dairy.contents(id)
  if contents.is_empty() { return "  {name}: empty\n" }
  status = match dairy.silo(id) {
    :filling => "held, not yet sealed"
    :sealed => "held{doubts(dairy, contents)}"
    :released(minute) => "released at {clock_time(minute)}"
    :rejected(minute) => "rejected at {clock_time(minute)}, {trace_back(dairy, :silo(id))}"
  }

  loads = contents.map(load => dairy.day.loads[load])
  sources = loads.map(load => load.name).join(", ")
  var volume = liters_text(loads.sum(load => load.liters()))
  if dairy.day.silos[id].capacity is some(capacity) { volume.add(" of {liters_text(capacity)}") }
  "  {name}: {status}\n    {volume} from {sources}\n"
    + "    Its sample {finding_text(finding(dairy, :silo(id)))}\n"
}

// Names the loads in a silo that have come into doubt since they unloaded, if any have.
fn doubts(dairy: Dairy, contents: [LoadId]) -> Text {
  day = dairy.day
  doubted =
    contents.filter(id => verdict.for_load(dairy.book, id, day.loads[id], day.limit) is :wait)
  if doubted.is_empty() { return "" }
  ", with a farm in doubt in {doubted.map(id => day.loads[id].name).join(", ")}"
}

fn kits_section(day: Morning, kits_used: [Int]) -> Text {
  var lines = ""
  for at, analyzer in day.analyzers {
    kits = analyzer.kits else continue
    lines.add("  {analyzer.name}: {kits_used[at].with_commas()} of {kits.with_commas()} used\n")
  }

  if lines.is_empty() { "" } else { "\nKits\n{lines}" }
}

fn totals(dairy: Dairy) -> Text {
  tally = dairy.tally()
  indented_table(
    [
      ["Released", liters_text(tally.released)],
      ["Rejected", liters_text(tally.rejected)],
      ["Held", liters_text(tally.held)],
      ["Collected", liters_text(dairy.day.collected())],
    ],
    "  ",
  )
}

pub fn text(dairy: Dairy, kits_used: [Int], now: Minute) -> Text {
  var report =
    "The morning's milk at {clock_time(now)}, against a limit of {level_text(dairy.day.limit)}\n"
  report.add(loads_section(dairy, "Released loads", :released))
  report.add(loads_section(dairy, "Rejected loads", :rejected))
  report.add(loads_section(dairy, "Held loads", :held))
  if not dairy.day.silos.is_empty() { report.add("\nSilos\n") }
  if dairy.day.listed.is_empty() {
    for id: SiloId, _ in dairy.day.silos { report.add(silo_section(dairy, id)) }
  } else {
    for id in dairy.day.listed { report.add(silo_section(dairy, id)) }
  }

  report.add(kits_section(dairy.day, kits_used))
  report + "\nTotals\n{totals(dairy)}"
}
