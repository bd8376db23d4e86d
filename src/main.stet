// wrong-branch MAP FUSES METERS: reads the three files, and writes the field check list.

import cli
import io
import ./agreement { ClockError }
import ./checklist
import ./field_check { Findings, Settings }
import ./log_file
import ./records
import ./rows { BadRow }
import ./start_time { StartTime }
import ./wiring { Wiring }

// Lists the meters whose outages show that they aren't connected where the map draws them.
data Options {
  map: cli.File,  // CSV with the columns kind, id, fed_by and optionally location
  fuses: cli.File,  // CSV with the columns fuse, opened, closed and optionally confirmed
  meters: cli.File,  // CSV with the columns meter, power (off or on), from and to
  clock_error: ClockError = 5m,  // how far a meter's times may be from the fuse log's
  since: StartTime?,  // start the check from this time, such as 2026-04-01T00:00:00-05:00
  check_log: Bool,  // send operations that the records dispute to the office, and don't use them
  details: Bool,  // also name each waiting or unchecked meter, and each record that was set aside
}

Options is cli.Cli {
  map as "MAP", fuses as "FUSES", meters as "METERS", since as "--since TIME"
}

table Problem | exit_code: u8 {
  bad_input   | 1
  unreadable  | 2
  output_lost | 3
}

data Failure { problem: Problem, message: LogLine }

fn load<T: Owned>(file: cli.File, parse: fn(Str) -> T fails BadRow) -> T {
  text = io.read_text(file.path()) catch e {
    fail Failure { problem: :unreadable, message: "{file}: {e.reason}" }
  }

  parse(text) catch e {
    fail Failure { problem: :bad_input, message: "{file}: line {e.line}: {e.problem}" }
  }
}

fn print(options: Options, map: Wiring, findings: Findings) {
  io.with_stdout(add => {
    checklist.write(map, findings, options.clock_error, text => add(text))
    if options.details { add(checklist.write_details(map, findings)) }
  }) catch e {
    fail Failure { problem: :output_lost, message: "the list wasn't written: {e}" }
  }
}

fn run(options: Options) {
  Options { clock_error, since, check_log, .. } = options
  map = load(options.map, text => wiring.read(text))
  file = load(options.fuses, text => log_file.read(text, map, reads_confirmed: check_log))
  reported = load(options.meters, text => records.read(text, map))
  findings = field_check.run(map, file, reported, Settings { clock_error, since, check_log })
  print(options, map, findings)
}

fn main() -> u8 {
  options = cli.read<Options>("wrong-branch") catch e { return cli.report(e) }
  run(options) catch failure {
    return io.report(failure.problem.exit_code, "wrong-branch: {failure.message}")
  }

  0
}
