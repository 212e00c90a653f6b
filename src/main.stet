// milk [FILE]
//
// Reads a morning's collections, runs the lab's checks on them, and reports on the milk.
import cli
import io
import sockets
import system
import tasks
import ./input
import ./morning { Morning }
import ./narration
import ./report
import ./shift
import ./simulator { Truth }

// Checks a morning's milk for residue.
data Options {
  file: cli.File?,      // the morning, as JSON (standard input if there's none)
  pace: Duration = 0s,  // how long a minute in the lab takes, such as 100ms
  quiet: Bool,          // print only the report
}

Options is cli.Cli { file as "FILE", quiet as "-q --quiet" }

const all_released: u8 = 0
const not_all_released: u8 = 1
const bad_input: u8 = 2
const output_lost: u8 = 3

// A signal may cut the log short, but the report that follows it is still printed.
fn print_log(text: Str) {
  io.write_stdout(text) catch io.Error { reason: :canceled, .. } {}
}

fn run(day: Morning, truth: Truth, options: Options) -> u8 {
  proved require day.are_silos_linked()

  result = shift.run(day, truth, options.pace, (state, events) => {
    if options.quiet { return }
    print_log(events.map(event => narration.line(event, state.now, day)).join(""))
  })

  gap = if options.quiet { "" } else { "\n" }
  text = gap + report.text(result.dairy, result.kits_used(), result.now)
  tasks.uncanceled(forever, () => io.write_stdout(text))
  if result.dairy.tally().released == day.collected() { all_released } else { not_all_released }
}

pub fn main() -> u8 {
  options = cli.read<Options>("milk") catch e { return cli.report(e) }
  source = io.reader_or_stdin(options.file?.path()).read_all() catch e {
    return io.report(bad_input, "milk: {e}")
  }

  (day, truth) = input.parse(source) catch e {
    return io.report(bad_input, "milk: {system.unquoted_line(e.message)}")
  }

  (exit_code, received) = sockets.until_signal([:int, :term, :hup], 5s, () => {
    run(day, truth, options) catch e {
      io.report(output_lost, "milk: the output is incomplete: {e}")
    }
  })

  if received is some(signal) { Signals.exit_with_signal(signal) }
  exit_code
}
