// milk [FILE]
//
// Reads a morning's collections, runs the lab's checks on them, and reports on the milk.
import cli
import io
import system
import ./input
import ./morning { Morning }
import ./narration
import ./report
import ./shift
import ./simulator { Truth }

// Checks a morning's milk for residue.
data Options {
  file: cli.File?,      // the morning, as JSON (standard input if there's none)
  pace: Duration = 0s,  // how long a minute in the lab takes, such as 100ms
  quiet: Bool,          // print only the report
}

Options is cli.Cli { file as "FILE", quiet as "-q --quiet" }

const all_released: u8 = 0
const not_all_released: u8 = 1
const bad_input: u8 = 2
const output_lost: u8 = 3

fn run(day: Morning, truth: Truth, options: Options) -> u8 {
  result = shift.run(day, truth, options.pace, (state, events) => {
    if options.quiet { return }
    io.write_stdout(events.map(event => narration.line(event, state.now, day)).join(""))
  })

  if not options.quiet { io.write_stdout("\n") }
  io.write_stdout(report.text(result.dairy, result.now))
  if result.dairy.tally().released == day.collected() { all_released } else { not_all_released }
}

fn main() -> u8 {
  options = cli.read<Options>("milk") catch e { return cli.report(e) }
  source = io.reader_or_stdin(options.file?.path()).read_all() catch e {
    return io.report(bad_input, "milk: {e}")
  }

  (day, truth) = input.parse(source) catch e {
    return io.report(bad_input, "milk: {system.unquoted_line(e.message)}")
  }

  run(day, truth, options) catch e {
    io.report(output_lost, "milk: the output is incomplete: {e}")
  }
}
