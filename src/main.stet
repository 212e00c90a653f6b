// milk [FILE]
//
// Reads a morning's collections, and says how much milk there is to check.
import cli
import io
import system
import ./input

// Checks a morning's milk for residue.
data Options {
  file: cli.File?,  // the morning, as JSON (standard input if there's none)
}

Options is cli.Cli { file as "FILE" }

const bad_input: u8 = 2

fn main() -> u8 {
  options = cli.read<Options>("milk") catch e { return cli.report(e) }
  source = io.reader_or_stdin(options.file?.path()).read_all() catch e {
    return io.report(bad_input, "milk: {e}")
  }

  (day, _) = input.parse(source) catch e {
    return io.report(bad_input, "milk: {system.unquoted_line(e.message)}")
  }

  Console.print("{day.collected().with_commas()} L collected")
  0
}
