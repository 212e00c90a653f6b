// The command itself: its input, options, log, signals and exit codes.
import server/scenarios { CommandResult, run_command, start_command, wait }
import ./command { expect_output, with_tool }
import ./dairy { Fate }
import ./drafts { Draft, conclusive, lc_ms, strip, tanker }
import ./generators { Sketch }
import ./morning { Analyzer }

const one_load = Draft {
  analyzers: [strip],
  tankers: [tanker("T1", "06:10", "North", [("Walsh", 2000), ("Byrne", 3000)])],
}

// The tool, with the morning in one.json.
fn with_file(draft: Draft, scene: fn()) {
  with_tool(() => {
    scenarios.write_file("one.json", draft.json())
    scene()
  })
}

test "the morning comes from a file or from standard input" with scenarios {
  with_file(one_load, () => {
    result = run_command("one.json")
    expect result.exit_code == 0 and result.stdout.contains("Released   5,000 L")
    expect run_command("", input: one_load.json()) == run_command("one.json")
  })
}

test "held milk exits with 1, though none was rejected" with scenarios {
  // The lab closes with the milk in its silo, on its tanker, or still on the road.
  closes = each("06:25", "06:15", "06:05")
  with_tool(() => {
    result = run_command("", input: Draft { ..one_load, closes }.json())
    expect result.exit_code == 1
    expect result.stdout.contains("  Rejected       0 L\n  Held       5,000 L\n")
  })
}

test "rejected milk exits with 1, though none is held" with scenarios {
  tainted = Draft { ..one_load, analyzers: [conclusive("Lab-1", 5)] }.with_residue("Walsh", 20)
  with_tool(() => {
    result = run_command("", input: tainted.json())
    expect result.exit_code == 1
    expect result.stdout.contains("  Rejected   5,000 L\n  Held           0 L\n")
  })
}

test "any morning exits with 0 exactly when every load is released" (sketch: Sketch, open_for: u8)
    with scenarios {
  draft = sketch.draft(1 + Int(open_for) * 2)
  outcome = draft.run().dairy
  fates = List.filled_by(outcome.places.size, at => outcome.fate(morning.LoadId(at)))
  with_tool(() => {
    expect run_command("-q", input: draft.json()).exit_code
      == if fates.all(fate => fate == Fate.released) { 0 } else { 1 }
  })
}

const readme: [u8] = embed "../README.md"
const monday: [u8] = embed "../examples/monday.json"

test "README.md's morning runs as shown" with scenarios {
  with_tool(() => {
    expect readme.contains("```json\n{monday.utf8_lossy()}```")
    expect readme.contains("```\n{run_command("", input: monday).stdout}```")
  })
}

const tuesday: [u8] = embed "../examples/tuesday.json"
const tuesday_report: [u8] = embed "../examples/tuesday.report"

test "the example's report is the same at any pace, and not all of its milk is released"
    with scenarios {
  with_tool(() => {
    for arguments in ["-q", "-q --pace 10ms"] {
      expect run_command(arguments, input: tuesday.utf8_lossy())
        == CommandResult { exit_code: 1, stdout: tuesday_report.utf8_lossy() }
    }
  })
}

test "the log follows a load through a failed control to its release" with scenarios {
  var faulty = one_load.with_fault("Strip", "06:00", :high)
  faulty.analyzers[0].repair_minutes = 10
  faulty.tankers[0] = tanker("T1", "06:10", "North", [("Byrne", 3000)])
  with_tool(() => {
    expect run_command("", input: faulty.json()).stdout.lines()[..12].join("\n") == """
      06:10  Load T1/1 is in the yard with 3,000 L
      06:15    Strip reads load T1/1: positive
      06:20    Strip reads farm Byrne: positive
      06:25    Strip FAILS its control, voiding load T1/1, farm Byrne
      06:35    Strip is repaired
      06:40    Strip reads load T1/1: below 1 µg/kg
      06:45    Strip passes its control, confirming load T1/1
      06:45  Load T1/1 unloads into silo North
      06:45  Silo North is sealed and sampled
      06:50    Strip reads silo North: below 1 µg/kg
      06:55    Strip passes its control, confirming silo North
      06:55  Silo North is RELEASED
      """
  })
}

test "the log gives each measurement, and each load or silo that is rejected" with scenarios {
  dirty = Draft {
    analyzers: [conclusive("LC", 5)],
    tankers: [tanker("T1", "06:00", "North", [("Walsh", 2000)]).plus("North", [("Byrne", 3000)])],
  }.with_residue("Walsh", 4.5).with_dirty_silo("North", 7)

  with_tool(() => {
    expect run_command("", input: dirty.json()).stdout.cut_text("\n\n").0 == """
      06:00  Load T1/1 is in the yard with 2,000 L
      06:00  Load T1/2 is in the yard with 3,000 L
      06:05    LC reads load T1/1: 4.5 µg/kg
      06:10    LC reads farm Walsh: 4.5 µg/kg
      06:15    LC reads load T1/2: below 1 µg/kg
      06:20    LC passes its control, confirming load T1/1, farm Walsh, load T1/2
      06:20  Load T1/1 is REJECTED
      06:20  Load T1/2 unloads into silo North
      06:20  Silo North is sealed and sampled
      06:25    LC reads silo North: 7 µg/kg
      06:30    LC reads farm Byrne: below 1 µg/kg
      06:35    LC passes its control, confirming silo North, farm Byrne
      06:35  Silo North is REJECTED
      """
  })
}

test "an early tanker is logged at opening, and a voided clean reading is run again"
    with scenarios {
  draft = Draft {
    analyzers: [Analyzer { ..strip, repair_minutes: 10 }],
    tankers: [tanker("Mallow", "05:30", "North", [("Byrne", 3000), ("Walsh", 1000)])],
  }.with_fault("Strip", "06:00", :low)

  stdout = """
    06:00  Load Mallow/1 is in the yard with 4,000 L
    06:05    Strip reads load Mallow/1: below 1 µg/kg
    06:10    Strip FAILS its control, voiding load Mallow/1
    06:20    Strip is repaired
    06:25    Strip reads load Mallow/1: below 1 µg/kg
    06:30    Strip passes its control, confirming load Mallow/1
    06:30  Load Mallow/1 unloads into silo North
    06:30  Silo North is sealed and sampled
    06:35    Strip reads silo North: below 1 µg/kg
    06:40    Strip passes its control, confirming silo North
    06:40  Silo North is RELEASED

    The morning's milk at 06:40, against a limit of 4 µg/kg

    Released loads
      Mallow/1: unloaded into silo North at 06:30
        (mixture)  4,000 L  has at most 1 µg/kg
        Byrne      3,000 L  cleared by the mixture
        Walsh      1,000 L  cleared by the mixture

    Silos
      North: released at 06:40
        4,000 L from Mallow/1
        Its sample has at most 1 µg/kg

    Totals
      Released   4,000 L
      Rejected       0 L
      Held           0 L
      Collected  4,000 L

    """
  with_file(draft, () => { expect run_command("one.json") == CommandResult { stdout } })
}

test "the log shows another analyzer rejecting a load that a blind one read clean" with scenarios {
  draft = Draft {
    analyzers: [strip, lc_ms],
    tankers: [tanker("Mallow", "06:00", "North", [("Byrne", 3000)])],
  }.with_residue("Byrne", 30).with_fault("Strip", "06:00", :low)

  stdout = """
    06:00  Load Mallow/1 is in the yard with 3,000 L
    06:05    Strip reads load Mallow/1: below 1 µg/kg
    06:10    Strip FAILS its control, voiding load Mallow/1
    06:30    LC-MS reads load Mallow/1: 30 µg/kg
    06:50    LC-MS reads farm Byrne: 30 µg/kg
    07:10    LC-MS passes its control, confirming load Mallow/1, farm Byrne
    07:10  Load Mallow/1 is REJECTED

    The morning's milk at 07:10, against a limit of 4 µg/kg

    Rejected loads
      Mallow/1: rejected at 07:10, traced to Byrne
        (mixture)  3,000 L  is OVER THE LIMIT at 30 µg/kg
        Byrne      3,000 L  is OVER THE LIMIT at 30 µg/kg

    Silos
      North: empty

    Totals
      Released       0 L
      Rejected   3,000 L
      Held           0 L
      Collected  3,000 L

    """
  expect_output(draft, exit_code: 1, stdout: stdout, arguments: "")
}

test "--quiet prints only the report at a pace too, with the milk that is held at closing time"
    with scenarios {
  draft = Draft {
    closes: "06:10",
    analyzers: [strip],
    tankers: [
      tanker("Mallow", "06:00", "North", [("Byrne", 3001), ("Walsh", 1000)]),
      tanker("Fermoy", "07:00", "South", [("Kelly", 5000)]),
    ],
  }

  stdout = """
    The morning's milk at 06:10, against a limit of 4 µg/kg

    Held loads
      Mallow/1: on its tanker since 06:00
        (mixture)  4,001 L  has at most 1 µg/kg
        Byrne      3,001 L  cleared by the mixture
        Walsh      1,000 L  not cleared: too small a share for the mixture to tell
      Fermoy/1: on the road, due at 07:00
        (mixture)  5,000 L  has no confirmed result
        Kelly      5,000 L  not cleared: its own sample has no confirmed result

    Silos
      North: empty
      South: empty

    Totals
      Released       0 L
      Rejected       0 L
      Held       9,001 L
      Collected  9,001 L

    """
  expect_output(draft, exit_code: 1, stdout: stdout, arguments: "--quiet --pace 1ms")
}

test "Ctrl-C stops the morning, and still reports every liter" with scenarios {
  with_file(one_load, () => {
    process = start_command("one.json --pace 1s")
    wait(22s)
    expect process.stdout().ends_with("06:20  Silo North is sealed and sampled\n")
    process.signal(:int)
    expect process.wait_for_exit(1s) == 130
    expect process.stdout().contains("The morning's milk at 06:20")
    expect process.stdout().ends_with("  Held       5,000 L\n  Collected  5,000 L\n")
  })
}

test "after Ctrl-C, the run that was cut short has used a kit" with scenarios {
  with_file(one_load.with_kits([9]), () => {
    process = start_command("one.json --pace 1s")
    wait(22s)
    process.signal(:int)
    expect process.wait_for_exit(1s) == 130
    expect process.stdout().contains("\nKits\n  Strip: 3 of 9 used\n")
  })
}

test "a reader that goes away ends the morning with 3" with scenarios {
  with_file(one_load, () => {
    process = start_command("one.json --pace 1s")
    process.close_output()
    expect process.wait_for_exit(11s) == 3
  })
}

test "bad input exits with 2" with scenarios {
  with_file(one_load, () => {
    expect run_command("one.json --pace fast").exit_code == 2
    expect run_command("x")
      == CommandResult { exit_code: 2, stderr: "milk: \"x\": no such file or folder\n" }
    expect run_command("", input: Draft { ..one_load, closes: "05:00" }.json())
      == CommandResult { exit_code: 2, stderr: "milk: the lab has to close after it opens\n" }
  })
}
