// These tests run the real main on a simulated machine.
import server/scenarios { CommandResult, run_command, start_command, wait }

const one_load = `
  {
    "opens": "06:00", "closes": "09:00", "limit": 4,
    "analyzers": [{"name": "Strip", "kind": "quick", "detects": 1, "minutes": 5}],
    "tankers": [{"name": "T1", "arrives": "06:10", "compartments": [
      {"silo": "North", "farms": {"Walsh": 2000, "Byrne": 3000}}]}]
  }
  `

fn with_tool(scene: fn()) {
  scenarios.run(main, autostart: false, files: [("one.json", one_load)], scene)
}

test "the morning comes from a file or from standard input" with scenarios {
  with_tool(() => {
    result = run_command("one.json")
    expect result.exit_code == 0 and result.stdout.contains("Released   5,000 L")
    expect run_command("", input: one_load) == run_command("one.json")
  })
}

const tuesday: [u8] = embed "../examples/tuesday.json"
const tuesday_report: [u8] = embed "../examples/tuesday.report"

test "the example's report is the same at any pace, and not all of its milk is released"
    with scenarios {
  with_tool(() => {
    for arguments in ["-q", "-q --pace 10ms"] {
      expect run_command(arguments, input: tuesday.utf8_lossy())
        == CommandResult { exit_code: 1, stdout: tuesday_report.utf8_lossy() }
    }
  })
}

test "the log follows a load through a failed control to its release" with scenarios {
  faulty = one_load
    .replace(`"minutes": 5`, `"minutes": 5, "repair_minutes": 10`)
    .replace(
      `"tankers"`,
      `"simulation": {"faults": [{"analyzer": "Strip", "from": "06:00", "reads": "high"}]}, "tankers"`,
    )
    .replace(`"Walsh": 2000, `, "")
  with_tool(() => {
    expect run_command("", input: faulty).stdout.lines()[..12].join("\n") == """
      06:10  Load T1/1 is in the yard with 3,000 L
      06:15    Strip reads load T1/1: positive
      06:20    Strip reads farm Byrne: positive
      06:25    Strip FAILS its control, voiding load T1/1, farm Byrne
      06:35    Strip is repaired
      06:40    Strip reads load T1/1: below 1 µg/kg
      06:45    Strip passes its control, confirming load T1/1
      06:45  Load T1/1 unloads into silo North
      06:45  Silo North is sealed and sampled
      06:50    Strip reads silo North: below 1 µg/kg
      06:55    Strip passes its control, confirming silo North
      06:55  Silo North is RELEASED
      """
  })
}

test "Ctrl-C stops the morning, and still reports every liter" with scenarios {
  with_tool(() => {
    process = start_command("one.json --pace 1s")
    wait(22s)
    expect process.stdout().ends_with("06:20  Silo North is sealed and sampled\n")
    process.signal(:int)
    expect process.wait_for_exit(1s) == 130
    expect process.stdout().contains("The morning's milk at 06:20")
    expect process.stdout().ends_with("  Held       5,000 L\n  Collected  5,000 L\n")
  })
}

test "a reader that goes away ends the morning with 3" with scenarios {
  with_tool(() => {
    process = start_command("one.json --pace 1s")
    process.close_output()
    expect process.wait_for_exit(11s) == 3
  })
}

test "bad input exits with 2" with scenarios {
  with_tool(() => {
    expect run_command("x")
      == CommandResult { exit_code: 2, stderr: "milk: \"x\": no such file or folder\n" }
    expect run_command("", input: one_load.replace("09:00", "05:00"))
      == CommandResult { exit_code: 2, stderr: "milk: the lab has to close after it opens\n" }
  })
}
