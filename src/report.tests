import server/scenarios
import ./command { expect_output }
import ./drafts { Draft, conclusive, lc_ms, quick, strip, tanker }
import ./generators { Crowd, Machine, Sketch, all_day }
import ./morning { AnalyzerId }

const two_loads = Draft {
  closes: "12:00",
  analyzers: [strip, lc_ms],
  tankers: [
    tanker("T1", "06:00", "North", [("Byrne", 9000), ("Walsh", 1000)]),
    tanker("T2", "07:00", "South", [("Byrne", 500)]),
  ],
}

// That morning, with the second load bound for North as well, and from this farm.
fn both_for_north(farm: Str) -> Draft {
  Draft {
    ..two_loads,
    tankers: [two_loads.tankers[0], tanker("T2", "07:00", "North", [(farm, 500)])],
  }
}

fn report_for(draft: Draft) -> Text {
  result = draft.run().dairy
  text(result, [], result.day.closes)
}

test "a farm that is over the limit is named in every load that it went into" {
  report = report_for(two_loads.with_residue("Byrne", 9))
  expect report.count("traced to Byrne\n") == 2
  expect report.contains("  North: empty\n  South: empty\n")
}

test "a dirty compartment is blamed only after its farms are cleared" {
  dirty = two_loads.with_dirty_load("T1/1", 9)
  expect report_for(dirty).contains("T1/1: rejected at 06:45, traced to the compartment itself")
  expect report_for(Draft { ..dirty, closes: "06:40", analyzers: [conclusive("Slow", 20), lc_ms] })
    .contains("T1/1: rejected at 06:40, not yet traced, pending Byrne, Walsh\n")
}

test "a compartment just over the limit is blamed alone, and milk at the limit is released"
    with scenarios {
  draft = Draft {
    analyzers: [conclusive("Lab-1", 5)],
    tankers: [
      tanker("Mallow", "06:00", "North", [("Byrne", 2000), ("Kelly", 2000)]),
      tanker("Fermoy", "07:00", "North", [("Doyle", 5000)]),
    ],
  }.with_residue("Doyle", 4).with_dirty_load("Mallow/1", 4.01)

  stdout = """
    The morning's milk at 07:20, against a limit of 4 µg/kg

    Released loads
      Fermoy/1: unloaded into silo North at 07:10
        (mixture)  5,000 L  has at most 4 µg/kg
        Doyle      5,000 L  cleared by the mixture

    Rejected loads
      Mallow/1: rejected at 06:20, traced to the compartment itself, since every farm is within the limit
        (mixture)  4,000 L  is OVER THE LIMIT at 4.01 µg/kg
        Byrne      2,000 L  cleared: its own sample has at most 1 µg/kg
        Kelly      2,000 L  cleared: its own sample has at most 1 µg/kg

    Silos
      North: released at 07:20
        5,000 L from Fermoy/1
        Its sample has at most 4 µg/kg

    Totals
      Released   5,000 L
      Rejected   4,000 L
      Held           0 L
      Collected  9,000 L

    """
  expect_output(draft, exit_code: 1, stdout: stdout)
}

test "no tank is blamed while one of its farms has an unsettled positive screen" {
  // The lab closes before the conclusive analyzer has confirmed a result for Walsh.
  expect report_for(Draft { ..two_loads, closes: "06:50" }.with_residue("Walsh", 90))
    .contains("T1/1: rejected at 06:45, not yet traced, pending Walsh\n")
}

test "a compartment isn't blamed beside a farm while another farm has no level" {
  dirty = two_loads.with_residue("Byrne", 9).with_residue("Walsh", 2).with_dirty_load("T1/1", 50)
  expect report_for(dirty).contains("traced to Byrne{also_compartment}\n")

  // The lab closes before Walsh's positive screen is settled.
  expect report_for(Draft { ..dirty, closes: "07:05" }).contains("""
    traced to Byrne
        (mixture)  10,000 L  is OVER THE LIMIT at 58.3 µg/kg
        Byrne       9,000 L  is OVER THE LIMIT at 9 µg/kg
        Walsh       1,000 L  screened positive, and needs a conclusive test
    """)
}

test "a compartment is blamed beside its farms only if they can't explain the mixture"
    with scenarios {
  draft = Draft {
    closes: "12:00",
    analyzers: [conclusive("Lab-1", 5)],
    tankers: [
      tanker("Mallow", "06:00", "North", [("Byrne", 9700), ("Kelly", 300)]),
      tanker("Fermoy", "07:00", "North", [("Doyle", 2000), ("Lynch", 1000)]),
      tanker("Kanturk", "08:00", "North", [("Healy", 2000), ("Nolan", 1000)]),
      tanker("Macroom", "09:00", "North", [("Daly", 9000), ("Foley", 1000)]),
    ],
  }
    .with_residue("Kelly", 5)
    .with_residue("Doyle", 2)
    .with_residue("Lynch", 20.01)
    .with_residue("Healy", 2)
    .with_residue("Nolan", 20.01)
    .with_residue("Foley", 50)
    .with_dirty_load("Mallow/1", 50)
    .with_dirty_load("Kanturk/1", 0.01)
    .with_dirty_load("Macroom/1", 0.9)
  stdout = """
    The morning's milk at 09:20, against a limit of 4 µg/kg

    Rejected loads
      Mallow/1: rejected at 06:20, traced to Kelly, and to the compartment itself, since its farms can't explain the mixture
        (mixture)  10,000 L  is OVER THE LIMIT at 50.15 µg/kg
        Byrne       9,700 L  cleared: its own sample has at most 1 µg/kg
        Kelly         300 L  is OVER THE LIMIT at 5 µg/kg
      Fermoy/1: rejected at 07:20, traced to Lynch
        (mixture)  3,000 L  is OVER THE LIMIT at 8.01 µg/kg
        Doyle      2,000 L  cleared: its own sample has at most 2 µg/kg
        Lynch      1,000 L  is OVER THE LIMIT at 20.01 µg/kg
      Kanturk/1: rejected at 08:20, traced to Nolan, and to the compartment itself, since its farms can't explain the mixture
        (mixture)  3,000 L  is OVER THE LIMIT at 8.02 µg/kg
        Healy      2,000 L  cleared: its own sample has at most 2 µg/kg
        Nolan      1,000 L  is OVER THE LIMIT at 20.01 µg/kg
      Macroom/1: rejected at 09:20, traced to Foley
        (mixture)  10,000 L  is OVER THE LIMIT at 5.9 µg/kg
        Daly        9,000 L  cleared: its own sample has at most 1 µg/kg
        Foley       1,000 L  is OVER THE LIMIT at 50 µg/kg

    Silos
      North: empty

    Totals
      Released        0 L
      Rejected   26,000 L
      Held            0 L
      Collected  26,000 L

    """
  expect_output(draft, exit_code: 1, stdout: stdout)
}

test "every farm that is over the limit is named" {
  expect report_for(two_loads.with_residue("Byrne", 9).with_residue("Walsh", 9))
    .contains("traced to Byrne, Walsh\n")
}

test "a failed silo is traced back through its loads to their farms" {
  report = report_for(two_loads.with_dirty_silo("North", 9))
  expect report.contains("""
    Rejected loads
      T1/1: unloaded into silo North at 06:15
        (mixture)  10,000 L  has at most 1 µg/kg
        Byrne       9,000 L  cleared: its own sample has at most 1 µg/kg
        Walsh       1,000 L  cleared: its own sample has at most 1 µg/kg

    Silos
      North: rejected at 07:00, traced to the silo itself, since every farm is within the limit
        10,000 L from T1/1
        Its sample is OVER THE LIMIT at 9 µg/kg
    """)
}

test "a failed silo isn't traced to a farm whose load never reached it" {
  report = report_for(both_for_north("Kelly").with_residue("Kelly", 9).with_dirty_silo("North", 9))
  expect report.contains("traced to Kelly\n    (mixture)")
  expect report.contains(
    "traced to the silo itself, since every farm is within the limit\n    10,000 L from T1/1\n"
  )
}

test "held milk is listed with what it's waiting for" {
  expect report_for(Draft { ..two_loads, closes: "06:10" }).contains("""
    Held loads
      T1/1: on its tanker since 06:00
        (mixture)  10,000 L  has at most 1 µg/kg
        Byrne       9,000 L  cleared by the mixture
        Walsh       1,000 L  not cleared: too small a share for the mixture to tell
      T2/1: on the road, due at 07:00
    """)
  expect report_for(Draft { ..both_for_north("Byrne"), seal_by: "06:30" })
    .contains("T2/1: on its tanker, having passed after silo North was sealed\n")
}

test "a morning that is stopped early can leave milk in a silo that isn't sealed" {
  var dairy = Dairy.new(two_loads.parse().0)
  dairy.admit(LoadId(1))
  dairy.record_reading(AnalyzerId(0), :load(LoadId(1)), :negative(1))
  dairy.record_control(AnalyzerId(0), true)
  dairy.settle_load(LoadId(1), 430)
  expect text(dairy, [], 430).contains("  South: held, not yet sealed\n    500 L from T2/1\n")
}

test "a silo is held when a farm in it screens positive through another load" {
  draft = Draft { ..both_for_north("Byrne"), analyzers: [strip, quick("Slow", 20)] }
  report = report_for(draft.with_residue("Byrne", 1.05))
  expect report.contains("North: held, with a farm in doubt in T1/1\n")
}

test "a farm in doubt is shown in both its loads, and holds the silo that has one of them"
    with scenarios {
  draft = Draft {
    analyzers: [strip],
    tankers: [
      tanker("Mallow", "06:00", "North", [("Byrne", 2000), ("Kelly", 2000)]),
      tanker("Fermoy", "07:00", "North", [("Byrne", 1000)]),
    ],
  }.with_residue("Byrne", 1.5)

  stdout = """
    The morning's milk at 07:25, against a limit of 4 µg/kg

    Held loads
      Mallow/1: unloaded into silo North at 06:10
        (mixture)  4,000 L  has at most 1 µg/kg
        Byrne      2,000 L  screened positive, and needs a conclusive test
        Kelly      2,000 L  cleared by the mixture
      Fermoy/1: on its tanker since 07:00
        (mixture)  1,000 L  screened positive, and needs a conclusive test
        Byrne      1,000 L  screened positive, and needs a conclusive test

    Silos
      North: held, with a farm in doubt in Mallow/1
        4,000 L from Mallow/1
        Its sample has at most 1 µg/kg

    Totals
      Released       0 L
      Rejected       0 L
      Held       5,000 L
      Collected  5,000 L

    """
  expect_output(draft, exit_code: 1, stdout: stdout)
}

fn first_liters(line: Str) -> Int {
  line.words().filter_map(word => word.replace(",", "").to_int()).first()
    else panic("it has liters")
}

test "the farms listed under each heading add up to its total, and those to what was collected" (
  sketch: Sketch,
  open_for: u8,
) {
  result = sketch.draft(1 + Int(open_for)).run().dairy
  var listed = Map<Text, Int>(), printed = Map<Text, Int>(), heading = ""
  for line in text(result, [], result.day.closes).lines() {
    word = line.words().first() else continue
    if not line.starts_with(" ") {
      heading = word
    } else if heading == "Totals" {
      printed[word] = first_liters(line)
    } else if word.starts_with("F") {
      listed.get_or_insert(heading, 0) += first_liters(line)
    }
  }

  for fate in ["Released", "Rejected", "Held"] { expect printed[fate] == (listed.get(fate) else 0) }
  collected =
    sketch.compartments.filter_map(load => load.map(each => each.farms().values().sum())).sum()
  expect printed["Collected"] == collected and listed.values().sum() == collected
}

const also_compartment =
  ", and to the compartment itself, since its farms can't explain the mixture"

// The line of the report that says what became of a load or a silo.
fn status_of(name: Str, report: Str) -> Text {
  report.lines().first_where(line => line.starts_with("  {name}: ")) else panic("all are listed")
}

test "given time, rejected milk is traced to exactly the farms that are really over the limit" (
  given: Sketch,
  last_resort: Machine,
) {
  sketch = given.with_conclusive(last_resort)
  result = sketch.draft(all_day).run().dairy
  report = text(result, [], result.day.closes)
  for (id, load) in sketch.loads(result.day) {
    if result.place(id) is not :rejected(_) { continue }
    culprits = load.farms()
      .keys()
      .filter(farm => sketch.hundredths(sketch.farms[farm]) > sketch.limit.hundredths)
    expect status_of(result.day.loads[id].name, report)
      .trim_suffix(also_compartment)
      .ends_with(
        if culprits.is_empty() {
          ", traced to the compartment itself, since every farm is within the limit"
        } else {
          ", traced to {culprits.map(farm => "F{farm}").join(", ")}"
        }
      )
  }

  // No bad milk gets into a silo, so one that fails is dirty itself.
  for id: SiloId, silo in result.day.silos {
    expect status_of(silo.name, report).contains("traced to the silo itself")
      == (result.silo(id) is :rejected(_))
  }
}

// The level at the end of a row of the report, in hundredths, if it has one.
fn printed_level(row: Str) -> Int? {
  number = try (try row.strip_suffix(" µg/kg")).words().last()
  ((try number.to_float()) * 100).round().to_int()
}

// Whether the figures in a load's rows show more residue than its farms could have given it.
fn do_rows_show_dirt(mixture: Str, farms: [Str]) -> Bool {
  if not mixture.contains("OVER THE LIMIT") { return false }
  var residue = 0
  for row in farms {
    residue += first_liters(row) * (printed_level(row) else return false)
  }

  printed_level(mixture) is some(level) and level > residue.ceil_div(first_liters(mixture))
}

test "a compartment is blamed beside a farm just when the figures show dirt, and never if it's clean" (
  given: Sketch,
  crowd: Crowd,
  last_resort: Machine,
  open_for: u8,
) {
  sketch = each(given, given.crowded(crowd)).with_conclusive(last_resort)
  result = sketch.draft(each(1 + Int(open_for), all_day)).run().dairy
  report = text(result, [], result.day.closes)
  lines = report.lines()
  for (id, load) in sketch.loads(result.day) {
    status = status_of(result.day.loads[id].name, report)
    at = lines.find(status) else panic("it's one of them")
    farms = lines[at + 2..at + 2 + load.farms().size]
    expect status.ends_with(also_compartment)
      == (status.contains("traced to F") and do_rows_show_dirt(lines[at + 1], farms))
    if status.contains("the compartment itself") { expect sketch.hundredths(load.dirt) > 0 }
  }
}
