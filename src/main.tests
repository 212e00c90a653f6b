// These tests run the real main on a simulated machine.
import server/scenarios { CommandResult, run_command, start_command, wait }
import ./dairy { Fate }
import ./generators { Sketch }

const one_load = `
  {
    "opens": "06:00", "closes": "09:00", "limit": 4,
    "analyzers": [{"name": "Strip", "kind": "quick", "detects": 1, "minutes": 5}],
    "tankers": [{"name": "T1", "arrives": "06:10", "compartments": [
      {"silo": "North", "farms": {"Walsh": 2000, "Byrne": 3000}}]}]
  }
  `

fn with_tool(scene: fn()) {
  scenarios.run(main, autostart: false, files: [("one.json", one_load)], scene)
}

test "the morning comes from a file or from standard input" with scenarios {
  with_tool(() => {
    result = run_command("one.json")
    expect result.exit_code == 0 and result.stdout.contains("Released   5,000 L")
    expect run_command("", input: one_load) == run_command("one.json")
  })
}

test "held milk exits with 1, though none was rejected" with scenarios {
  // The lab closes with the milk in its silo, on its tanker, or still on the road.
  closes = each("06:25", "06:15", "06:05")
  with_tool(() => {
    result = run_command("", input: one_load.replace("09:00", closes))
    expect result.exit_code == 1
    expect result.stdout.contains("  Rejected       0 L\n  Held       5,000 L\n")
  })
}

test "rejected milk exits with 1, though none is held" with scenarios {
  tainted = one_load
    .replace("quick", "conclusive")
    .replace(`"tankers"`, `"simulation": {"farms": {"Walsh": 20}}, "tankers"`)
  with_tool(() => {
    result = run_command("", input: tainted)
    expect result.exit_code == 1
    expect result.stdout.contains("  Rejected   5,000 L\n  Held           0 L\n")
  })
}

test "any morning exits with 0 exactly when every load is released" (sketch: Sketch, open_for: u8)
    with scenarios {
  draft = sketch.draft(1 + Int(open_for) * 2)
  outcome = draft.run().dairy
  fates = List.filled_by(outcome.places.size, at => outcome.fate(morning.LoadId(at)))
  with_tool(() => {
    expect run_command("-q", input: draft.json()).exit_code
      == if fates.all(fate => fate == Fate.released) { 0 } else { 1 }
  })
}

const readme: [u8] = embed "../README.md"
const monday: [u8] = embed "../examples/monday.json"

test "README.md's morning runs as shown" with scenarios {
  with_tool(() => {
    expect readme.contains("```json\n{monday.utf8_lossy()}```")
    expect readme.contains("```\n{run_command("", input: monday).stdout}```")
  })
}

const tuesday: [u8] = embed "../examples/tuesday.json"
const tuesday_report: [u8] = embed "../examples/tuesday.report"

test "the example's report is the same at any pace, and not all of its milk is released"
    with scenarios {
  with_tool(() => {
    for arguments in ["-q", "-q --pace 10ms"] {
      expect run_command(arguments, input: tuesday.utf8_lossy())
        == CommandResult { exit_code: 1, stdout: tuesday_report.utf8_lossy() }
    }
  })
}

test "the log follows a load through a failed control to its release" with scenarios {
  faulty = one_load
    .replace(`"minutes": 5`, `"minutes": 5, "repair_minutes": 10`)
    .replace(
      `"tankers"`,
      `"simulation": {"faults": [{"analyzer": "Strip", "from": "06:00", "reads": "high"}]}, "tankers"`,
    )
    .replace(`"Walsh": 2000, `, "")
  with_tool(() => {
    expect run_command("", input: faulty).stdout.lines()[..12].join("\n") == """
      06:10  Load T1/1 is in the yard with 3,000 L
      06:15    Strip reads load T1/1: positive
      06:20    Strip reads farm Byrne: positive
      06:25    Strip FAILS its control, voiding load T1/1, farm Byrne
      06:35    Strip is repaired
      06:40    Strip reads load T1/1: below 1 µg/kg
      06:45    Strip passes its control, confirming load T1/1
      06:45  Load T1/1 unloads into silo North
      06:45  Silo North is sealed and sampled
      06:50    Strip reads silo North: below 1 µg/kg
      06:55    Strip passes its control, confirming silo North
      06:55  Silo North is RELEASED
      """
  })
}

test "the log gives each measurement, and each load or silo that is rejected" with scenarios {
  dirty = `
    {
      "opens": "06:00", "closes": "09:00", "limit": 4,
      "analyzers": [{"name": "LC", "kind": "conclusive", "detects": 1, "minutes": 5}],
      "tankers": [{"name": "T1", "arrives": "06:00", "compartments": [
        {"silo": "North", "farms": {"Walsh": 2000}},
        {"silo": "North", "farms": {"Byrne": 3000}}]}],
      "simulation": {"farms": {"Walsh": 4.5}, "silos": {"North": 7}}
    }
    `
  with_tool(() => {
    expect run_command("", input: dirty).stdout.cut_text("\n\n").0 == """
      06:00  Load T1/1 is in the yard with 2,000 L
      06:00  Load T1/2 is in the yard with 3,000 L
      06:05    LC reads load T1/1: 4.5 µg/kg
      06:10    LC reads farm Walsh: 4.5 µg/kg
      06:15    LC reads load T1/2: below 1 µg/kg
      06:20    LC passes its control, confirming load T1/1, farm Walsh, load T1/2
      06:20  Load T1/1 is REJECTED
      06:20  Load T1/2 unloads into silo North
      06:20  Silo North is sealed and sampled
      06:25    LC reads silo North: 7 µg/kg
      06:30    LC reads farm Byrne: below 1 µg/kg
      06:35    LC passes its control, confirming silo North, farm Byrne
      06:35  Silo North is REJECTED
      """
  })
}

test "Ctrl-C stops the morning, and still reports every liter" with scenarios {
  with_tool(() => {
    process = start_command("one.json --pace 1s")
    wait(22s)
    expect process.stdout().ends_with("06:20  Silo North is sealed and sampled\n")
    process.signal(:int)
    expect process.wait_for_exit(1s) == 130
    expect process.stdout().contains("The morning's milk at 06:20")
    expect process.stdout().ends_with("  Held       5,000 L\n  Collected  5,000 L\n")
  })
}

test "after Ctrl-C, the run that was cut short has used a kit" with scenarios {
  with_tool(() => {
    scenarios.write_file("kits.json", one_load.replace(`"minutes": 5`, `"minutes": 5, "kits": 9`))
    process = start_command("kits.json --pace 1s")
    wait(22s)
    process.signal(:int)
    expect process.wait_for_exit(1s) == 130
    expect process.stdout().contains("\nKits\n  Strip: 3 of 9 used\n")
  })
}

test "a reader that goes away ends the morning with 3" with scenarios {
  with_tool(() => {
    process = start_command("one.json --pace 1s")
    process.close_output()
    expect process.wait_for_exit(11s) == 3
  })
}

test "bad input exits with 2" with scenarios {
  with_tool(() => {
    expect run_command("one.json --pace fast").exit_code == 2
    expect run_command("x")
      == CommandResult { exit_code: 2, stderr: "milk: \"x\": no such file or folder\n" }
    expect run_command("", input: one_load.replace("09:00", "05:00"))
      == CommandResult { exit_code: 2, stderr: "milk: the lab has to close after it opens\n" }
  })
}

test "two spellings of one name exit with 2, and both are given as written" with scenarios {
  (kind, first, second, compartments) = each(
    (
      "farms",
      "Se\u{e1}n Walsh",
      "Sea\u{301}n Walsh",
      `{"Se\u00e1n Walsh": 3000}}, {"silo": "North", "farms": {"Sea\u0301n Walsh": 2000}`,
    ),
    ("silos", "North", "north", `{"Byrne": 3000}}, {"silo": "north", "farms": {"Kelly": 2000}`),
  )
  source = one_load.replace(`{"Walsh": 2000, "Byrne": 3000}`, compartments)
  stderr = "milk: two {kind} have names that differ only in case or in how an accent is encoded: "
    + "\"{first}\" and \"{second}\"\n"
  with_tool(() => {
    expect run_command("-q", input: source) == CommandResult { exit_code: 2, stderr }
  })
}

fn expect_result(source: Str, expected: CommandResult) {
  with_tool(() => { expect run_command("-q", input: source) == expected })
}

test "a name with a zero-width space exits with 2, and its code is given" with scenarios {
  source = `
    {
      "opens": "06:00", "closes": "09:00", "limit": 4,
      "analyzers": [
        {"name": "Strip", "kind": "quick", "detects": 1, "minutes": 5},
        {"name": "LC-MS", "kind": "conclusive", "detects": 0.1, "minutes": 20}],
      "tankers": [
        {"name": "Mallow", "arrives": "06:00", "compartments": [
          {"silo": "North", "farms": {"Byrne": 5000}}]},
        {"name": "Fermoy", "arrives": "08:00", "compartments": [
          {"silo": "South", "farms": {"Byrne\u200b": 20000}}]}],
      "simulation": {"farms": {"Byrne": 30}}
    }
    `
  stderr = "milk: the name of a farm has an invisible character, U+200B: \"Byrne\u{200b}\"\n"
  expect_result(source, CommandResult { exit_code: 2, stderr })
}

test "names that differ only in their apostrophe exit with 2" with scenarios {
  source = `
    {
      "opens": "06:00", "closes": "09:00", "limit": 4,
      "analyzers": [
        {"name": "Strip", "kind": "quick", "detects": 1, "minutes": 5},
        {"name": "LC-MS", "kind": "conclusive", "detects": 0.1, "minutes": 20}],
      "tankers": [
        {"name": "Mallow", "arrives": "06:00", "compartments": [
          {"silo": "North", "farms": {"O'Brien": 5000}}]},
        {"name": "Fermoy", "arrives": "08:00", "compartments": [
          {"silo": "South", "farms": {"O\u2019Brien": 20000}}]}],
      "simulation": {"farms": {"O'Brien": 30}}
    }
    `
  stderr = "milk: two farms have names that differ only in spaces, apostrophes, case or how an "
    + "accent is encoded: \"O'Brien\" and \"O’Brien\"\n"
  expect_result(source, CommandResult { exit_code: 2, stderr })
}
