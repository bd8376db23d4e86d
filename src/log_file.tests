import ./samples { map_text, span }
import ./spans { Span }

fn refusal(row: Str) -> Text {
  _ = read("fuse,opened,closed\n{row}", wiring.read(map_text), reads_confirmed: false) catch e {
    return "{e.line}: {e.problem}"
  }

  "accepted"
}

test "times with different offsets are compared as moments" {
  map = wiring.read(map_text)
  text = "fuse,opened,closed\nTAP,1969-12-31T19:00:00-06:00,1970-01-01 02:00:00Z"
  expect read(text, map, reads_confirmed: false).operations[0].open
    == Span { ..span(60, 120), offset: -360 }
}

test "a mistake in the log is refused with its line" {
  expect refusal("NORTH,2026-03-02T14:00:00Z,2026-03-02T15:00:00Z")
    == "2: the map has no fuse named NORTH"
  expect refusal("TAP,2026-03-02T14:00:00Z,") == "2: the closed cell is empty"
  expect refusal("TAP,2026-03-02T14:00:00Z,2026-03-02T13:59:59Z") == "2: it ends before it starts"
  expect refusal("TAP,2026-03-02T14:00:00,2026-03-02T15:00:00Z")
    == "2: the opened cell needs a time with a UTC offset, such as 2026-03-02T14:05:00-06:00"
}

// Whether each operation is confirmed.
fn confirmations(lines: [Str], header: Str = "fuse,opened,closed,Confirmed") -> List<Bool> {
  file = read("{header}\n{lines.join("\n")}", wiring.read(map_text), reads_confirmed: true)
  fuse_operations.in_order(file.operations).map(operation => file.confirmed.has(operation))
}

const tap = "TAP,2026-03-02T14:00:00Z,2026-03-02T15:00:00Z"

test "only yes confirms an operation, and the column is optional" {
  expect confirmations(["{tap},{each("yes", "YES", " Yes ")}"]) == [true]
  expect confirmations(["{tap},{each("no", "NO", "", " ")}"]) == [false]
  expect confirmations([tap], header: "fuse,opened,closed") == [false]
}

test "yes on any copy confirms an operation, in any offset, and confirms no other" {
  local = "TAP,2026-03-02T08:00:00-06:00,2026-03-02T09:00:00-06:00"
  expect confirmations(["{tap},", "{local},yes", "{tap},no"]) == [true]
  expect confirmations([
    "EAST,2026-03-02T14:00:00Z,2026-03-02T15:00:00Z,",
    "{tap},yes",
    "TAP,2026-03-02T14:00:00Z,2026-03-02T15:00:01Z,",
  ]) == [false, true, false]
}

test "a mistake in the confirmed column is refused only if the column is read" {
  expect confirmations(["{tap},yes", "{tap},y"]) fails BadRow { line: 3, .. }

  header = "fuse,opened,closed,confirmed,confirmed"
  expect confirmations(["{tap},yes,yes"], header) fails BadRow { line: 1, .. }
  file = read("{header}\n{tap},y,n", wiring.read(map_text), reads_confirmed: false)
  expect file.operations.size == 1
}
