// Reads the file of fuse operations.

import ./fuse_operations { Operation }
import ./rows { BadRow, Cells }
import ./wiring { FuseId, Wiring }

// The operations that the office has vouched for.
pub type Confirmed { keys: Set<(Moment, Moment, FuseId)> }

pub fn Confirmed.has(self, operation: Operation) -> Bool { @keys.has(operation.key()) }

// The operations are as they were written, in any order and perhaps repeated.
pub data LogFile { operations: List<Operation>, confirmed: Confirmed }

// An operation that can't be placed is refused and not skipped, because without it a correctly
// drawn meter's outage could pair with some other fuse.
fn parse_operation(row: Cells, map: Wiring) -> Operation {
  name = rows.filled_cell(row, "fuse")
  fuse = map.find_fuse(name)
    else fail BadRow { line: row.line, problem: "the map has no fuse named {name}" }
  Operation { fuse, open: rows.span_cells(row, "opened", "closed") }
}

fn parse_confirmed(row: Cells) -> Bool {
  word = rows.cell(row, "confirmed")
  match word.lower_ascii() {
    "yes" => true
    "no" | "" => false
    else => fail BadRow { line: row.line, problem: "confirmed is {word}, not yes, no or empty" }
  }
}

// Unless it's asked for, the `confirmed` column is ignored like any other, and confirms nothing.
pub fn read(text: Str, map: Wiring, reads_confirmed: Bool) -> LogFile {
  var file = LogFile { operations: [], confirmed: Confirmed { keys: Set() } }
  rows.for_each(text, ["fuse", "opened", "closed"], row => {
    operation = parse_operation(row, map)
    file.operations.push(operation)
    if reads_confirmed and parse_confirmed(row) { file.confirmed.keys.add(operation.key()) }
  })

  file
}
