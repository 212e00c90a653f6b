// The command itself: its input, options, log, signals and exit codes.
import server/scenarios { CommandResult, run_command, start_command, wait }
import ./command { with_tool }
import ./dairy { Fate }
import ./drafts { Draft, conclusive, strip, tanker }
import ./generators { Sketch }

const one_load = Draft {
  analyzers: [strip],
  tankers: [tanker("T1", "06:10", "North", [("Walsh", 2000), ("Byrne", 3000)])],
}

// The tool, with the morning in one.json.
fn with_file(draft: Draft, scene: fn()) {
  with_tool(() => {
    scenarios.write_file("one.json", draft.json())
    scene()
  })
}

test "the morning comes from a file or from standard input" with scenarios {
  with_file(one_load, () => {
    result = run_command("one.json")
    expect result.exit_code == 0 and result.stdout.contains("Released   5,000 L")
    expect run_command("", input: one_load.json()) == run_command("one.json")
  })
}

test "held milk exits with 1, though none was rejected" with scenarios {
  // The lab closes with the milk in its silo, on its tanker, or still on the road.
  closes = each("06:25", "06:15", "06:05")
  with_tool(() => {
    result = run_command("", input: Draft { ..one_load, closes }.json())
    expect result.exit_code == 1
    expect result.stdout.contains("  Rejected       0 L\n  Held       5,000 L\n")
  })
}

test "rejected milk exits with 1, though none is held" with scenarios {
  tainted = Draft { ..one_load, analyzers: [conclusive("Lab-1", 5)] }.with_residue("Walsh", 20)
  with_tool(() => {
    result = run_command("", input: tainted.json())
    expect result.exit_code == 1
    expect result.stdout.contains("  Rejected   5,000 L\n  Held           0 L\n")
  })
}

test "any morning exits with 0 exactly when every load is released" (sketch: Sketch, open_for: u8)
    with scenarios {
  draft = sketch.draft(1 + Int(open_for) * 2)
  outcome = draft.run().dairy
  fates = List.filled_by(outcome.places.size, at => outcome.fate(morning.LoadId(at)))
  with_tool(() => {
    expect run_command("-q", input: draft.json()).exit_code
      == if fates.all(fate => fate == Fate.released) { 0 } else { 1 }
  })
}

const readme: [u8] = embed "../README.md"
const monday: [u8] = embed "../examples/monday.json"

test "README.md's morning runs as shown" with scenarios {
  with_tool(() => {
    expect readme.contains("```json\n{monday.utf8_lossy()}```")
    expect readme.contains("```\n{run_command("", input: monday).stdout}```")
  })
}

const tuesday: [u8] = embed "../examples/tuesday.json"
const tuesday_report: [u8] = embed "../examples/tuesday.report"

test "the example's report is the same at any pace, and not all of its milk is released"
    with scenarios {
  with_tool(() => {
    for arguments in ["-q", "-q --pace 10ms"] {
      expect run_command(arguments, input: tuesday.utf8_lossy())
        == CommandResult { exit_code: 1, stdout: tuesday_report.utf8_lossy() }
    }
  })
}

test "the log follows a load through a failed control to its release" with scenarios {
  var faulty = one_load.with_fault("Strip", "06:00", :high)
  faulty.analyzers[0].repair_minutes = 10
  faulty.tankers[0] = tanker("T1", "06:10", "North", [("Byrne", 3000)])
  with_tool(() => {
    expect run_command("", input: faulty.json()).stdout.lines()[..12].join("\n") == """
      06:10  Load T1/1 is in the yard with 3,000 L
      06:15    Strip reads load T1/1: positive
      06:20    Strip reads farm Byrne: positive
      06:25    Strip FAILS its control, voiding load T1/1, farm Byrne
      06:35    Strip is repaired
      06:40    Strip reads load T1/1: below 1 µg/kg
      06:45    Strip passes its control, confirming load T1/1
      06:45  Load T1/1 unloads into silo North
      06:45  Silo North is sealed and sampled
      06:50    Strip reads silo North: below 1 µg/kg
      06:55    Strip passes its control, confirming silo North
      06:55  Silo North is RELEASED
      """
  })
}

test "the log gives each measurement, and each load or silo that is rejected" with scenarios {
  dirty = Draft {
    analyzers: [conclusive("LC", 5)],
    tankers: [tanker("T1", "06:00", "North", [("Walsh", 2000)]).plus("North", [("Byrne", 3000)])],
  }.with_residue("Walsh", 4.5).with_dirty_silo("North", 7)

  with_tool(() => {
    expect run_command("", input: dirty.json()).stdout.cut_text("\n\n").0 == """
      06:00  Load T1/1 is in the yard with 2,000 L
      06:00  Load T1/2 is in the yard with 3,000 L
      06:05    LC reads load T1/1: 4.5 µg/kg
      06:10    LC reads farm Walsh: 4.5 µg/kg
      06:15    LC reads load T1/2: below 1 µg/kg
      06:20    LC passes its control, confirming load T1/1, farm Walsh, load T1/2
      06:20  Load T1/1 is REJECTED
      06:20  Load T1/2 unloads into silo North
      06:20  Silo North is sealed and sampled
      06:25    LC reads silo North: 7 µg/kg
      06:30    LC reads farm Byrne: below 1 µg/kg
      06:35    LC passes its control, confirming silo North, farm Byrne
      06:35  Silo North is REJECTED
      """
  })
}

test "Ctrl-C stops the morning, and still reports every liter" with scenarios {
  with_file(one_load, () => {
    process = start_command("one.json --pace 1s")
    wait(22s)
    expect process.stdout().ends_with("06:20  Silo North is sealed and sampled\n")
    process.signal(:int)
    expect process.wait_for_exit(1s) == 130
    expect process.stdout().contains("The morning's milk at 06:20")
    expect process.stdout().ends_with("  Held       5,000 L\n  Collected  5,000 L\n")
  })
}

test "after Ctrl-C, the run that was cut short has used a kit" with scenarios {
  with_file(one_load.with_kits([9]), () => {
    process = start_command("one.json --pace 1s")
    wait(22s)
    process.signal(:int)
    expect process.wait_for_exit(1s) == 130
    expect process.stdout().contains("\nKits\n  Strip: 3 of 9 used\n")
  })
}

test "a reader that goes away ends the morning with 3" with scenarios {
  with_file(one_load, () => {
    process = start_command("one.json --pace 1s")
    process.close_output()
    expect process.wait_for_exit(11s) == 3
  })
}

test "bad input exits with 2" with scenarios {
  with_file(one_load, () => {
    expect run_command("one.json --pace fast").exit_code == 2
    expect run_command("x")
      == CommandResult { exit_code: 2, stderr: "milk: \"x\": no such file or folder\n" }
    expect run_command("", input: Draft { ..one_load, closes: "05:00" }.json())
      == CommandResult { exit_code: 2, stderr: "milk: the lab has to close after it opens\n" }
  })
}
