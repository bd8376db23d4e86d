// Runs the real main on a simulated machine, for the tests that check what a user sees.

import server/scenarios { CommandResult, run_command }
import ./main as program

// The whole text of each file. On the machine, each is named as its field is.
pub data Files { map: Text = "", fuses: Text = "", meters: Text = "" }

// Gives the log and the meters' rows their usual headers. The map has its own.
pub fn with_headers(map: Str, fuses: Str, meters: Str) -> Files {
  Files { map, fuses: "fuse,opened,closed\n{fuses}", meters: "meter,power,from,to\n{meters}" }
}

pub fn with_files(files: Files, scene: fn()) {
  named: [(Str, [u8])] = [
    ("map", files.map.bytes),
    ("fuses", files.fuses.bytes),
    ("meters", files.meters.bytes),
  ]

  scenarios.run(program.main, autostart: false, files: named, scene)
}

pub fn check_run(files: Files, expected: CommandResult, options: Str = "") {
  with_files(files, () => { expect run_command("map fuses meters {options}") == expected })
}

// The run has to succeed, and print just this list and a line break.
pub fn check_list(files: Files, list: Str, options: Str = "") {
  check_run(files, CommandResult { stdout: "{list}\n" }, options)
}
