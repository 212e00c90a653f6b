// These tests run the real main on a simulated machine.
import server/scenarios { CommandResult, run_command }

const one_load = `
  {
    "opens": "06:00", "closes": "09:00", "limit": 4,
    "analyzers": [{"name": "Strip", "kind": "quick", "detects": 1, "minutes": 5}],
    "tankers": [{"name": "T1", "arrives": "06:10", "compartments": [
      {"silo": "North", "farms": {"Walsh": 2000, "Byrne": 3000}}]}]
  }
  `

fn with_tool(scene: fn()) {
  scenarios.run(main, autostart: false, files: [("one.json", one_load)], scene)
}

test "the morning comes from a file or from standard input" with scenarios {
  with_tool(() => {
    expect run_command("one.json")
      == CommandResult { stdout: "5000 L released, 0 L rejected, 0 L held\n" }
    expect run_command("", input: one_load) == run_command("one.json")
  })
}

test "bad input exits with 2" with scenarios {
  with_tool(() => {
    expect run_command("x")
      == CommandResult { exit_code: 2, stderr: "milk: \"x\": no such file or folder\n" }
    expect run_command("", input: one_load.replace("09:00", "05:00"))
      == CommandResult { exit_code: 2, stderr: "milk: the lab has to close after it opens\n" }
  })
}
