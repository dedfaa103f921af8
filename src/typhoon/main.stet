// The command that drives the library: typhoon [--table] [FILE]
import attendance { Records, settle }
import cli
import io
import json
import system
import ./report

// Works out pay and leave to hand back for shifts under typhoon closures.
data Options {
  file: cli.File?,  // the firm's records, as JSON (default: standard input)
  as_table: Bool,   // print tables to read, in place of JSON
}

Options is cli.Cli { file as "FILE", as_table as "--table" }

table Exit    | code: u8 {
  refused     | 1
  unreadable  | 2
  output_lost | 3
}

fn main() -> u8 {
  options = cli.read<Options>("typhoon") catch e { return cli.report(e) }
  input = read_input(options.file) catch e { return stop(:unreadable, "{e}") }

  // It's strict so that a misspelled field, such as "leaves", can't be passed over.
  supplied = json.decode_strict<Records>(input) catch e { return stop(:refused, "{e}") }
  statements = settle(supplied) catch problem { return stop(:refused, "{problem}") }

  output = if options.as_table {
    report.tables(statements)
  } else {
    json.pretty(json.encode(statements)) + "\n"
  }

  io.with_stdout(add => add(output)) catch e {
    return stop(:output_lost, "the output is incomplete: {e}")
  }

  0
}

fn read_input(file: cli.File?) -> List<u8> {
  reader = io.reader_or_stdin(file?.path())
  reader.read_all()
}

fn stop(exit: Exit, message: Str) -> u8 {
  io.report(exit.code, "typhoon: {system.unquoted_line(message)}")
}
