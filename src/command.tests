// Runs the real main on a simulated machine. A test that uses this needs `with scenarios`.
import server/scenarios { CommandResult, run_command }
import ./drafts { Draft }
import ./main

pub fn with_tool(scene: fn()) { scenarios.run(main.main, autostart: false, scene: scene) }

// The command prints just this for the morning, and ends with this code.
pub fn expect_output(draft: Draft, exit_code: Int, stdout: Str, arguments: Str = "-q") {
  with_tool(() => {
    expect run_command(arguments, input: draft.json()) == CommandResult { exit_code, stdout }
  })
}

// The command refuses the morning with this message, and prints nothing else.
pub fn expect_refusal(draft: Draft, message: Str) {
  with_tool(() => {
    expect run_command("-q", input: draft.json())
      == CommandResult { exit_code: 2, stderr: "milk: {message}\n" }
  })
}
