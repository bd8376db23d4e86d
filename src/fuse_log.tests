import ./samples { fuse, log_text, map_text, span, start_at }

fn places(operations: [(Str, Int, Int)], outage: Span) -> List<Text> {
  map = wiring.read(map_text)
  log = read(log_text(operations), map)
  var names = List<Text>()
  for place, does_fit in log.places_that_fit([Record { power: :off, span: outage }], 5m) {
    if does_fit { names.push(map.fuses[place].name) }
  }

  expect log.explains_anywhere(outage, 5m) == not names.is_empty()
  names
}

fn refusal(row: Str) -> Text {
  _ = read("fuse,opened,closed\n{row}", wiring.read(map_text)) catch e {
    return "{e.line}: {e.problem}"
  }

  "accepted"
}

test "a fuse cuts off every place beyond it" {
  map = wiring.read(map_text)
  log = read(log_text([("EAST", 300, 400), ("MAIN", 100, 200), ("EAST", 300, 400)]), map)
  expect log.operations.size == 2
  expect log.places[fuse(map, each("EAST", "TAP"))].cuts == [span(100, 200), span(300, 400)]
  expect log.places[fuse(map, each("MAIN", "WEST"))].cuts == [span(100, 200)]
}

test "an operation is left out if it opened before the start time, and a repeated one counts once" {
  map = wiring.read(map_text)
  whole = read(log_text([("MAIN", 99, 200), ("EAST", 100, 150), ("MAIN", 99, 200)]), map)
  log = whole.since(start_at(100))
  expect log.operations == [Operation { fuse: fuse(map, "EAST"), open: span(100, 150) }]
  expect log.places[fuse(map, "TAP")].cuts == [span(100, 150)]
  expect log.start?.left_out.size == 1

  expect whole.since(none).operations == whole.operations and whole.since(none).start is none
}

test "an outage pairs with the places beyond the fuse" {
  expect places([("EAST", 100, 200)], span(each(95, 105), 200)) == ["EAST", "TAP"]
  expect places([("EAST", 100, 200)], span(each(94, 106), 200)).is_empty()
}

test "two fuses that were open at the same times can't be told apart" {
  expect places([("TAP", 100, 200), ("WEST", 102, 199)], span(101, 201)) == ["TAP", "WEST"]
}

test "a fuse that stayed open longer tells the places behind it from the rest" {
  storm: [(Str, Int, Int)] = [("EAST", 100, 200), ("TAP", 150, 300)]
  expect places(storm, span(100, 200)) == ["EAST"]
  expect places(storm, span(100, 300)) == ["TAP"]
}

test "times with different offsets are compared as moments" {
  map = wiring.read(map_text)
  log = read("fuse,opened,closed\nTAP,1969-12-31T19:00:00-06:00,1970-01-01 02:00:00Z", map)
  expect log.operations[0].open == Span { ..span(60, 120), offset: -360 }
}

test "a mistake in the log is refused with its line" {
  expect refusal("NORTH,2026-03-02T14:00:00Z,2026-03-02T15:00:00Z")
    == "2: the map has no fuse named NORTH"
  expect refusal("TAP,2026-03-02T14:00:00Z,") == "2: the closed cell is empty"
  expect refusal("TAP,2026-03-02T14:00:00Z,2026-03-02T13:59:59Z") == "2: it ends before it starts"
  expect refusal("TAP,2026-03-02T14:00:00,2026-03-02T15:00:00Z")
    == "2: the opened cell needs a time with a UTC offset, such as 2026-03-02T14:05:00-06:00"
}

// Whether each operation is confirmed.
fn confirmations(lines: [Str], header: Str = "fuse,opened,closed,Confirmed") -> List<Bool> {
  (log, confirmed) = read_with_confirmed("{header}\n{lines.join("\n")}", wiring.read(map_text))
  log.operations.map(operation => confirmed.has(operation))
}

const tap = "TAP,2026-03-02T14:00:00Z,2026-03-02T15:00:00Z"

test "only yes confirms an operation, and the column is optional" {
  expect confirmations(["{tap},{each("yes", "YES", " Yes ")}"]) == [true]
  expect confirmations(["{tap},{each("no", "NO", "", " ")}"]) == [false]
  expect confirmations([tap], header: "fuse,opened,closed") == [false]
}

test "yes on any copy confirms an operation, in any offset, and confirms no other" {
  local = "TAP,2026-03-02T08:00:00-06:00,2026-03-02T09:00:00-06:00"
  expect confirmations(["{tap},", "{local},yes", "{tap},no"]) == [true]
  expect confirmations([
    "EAST,2026-03-02T14:00:00Z,2026-03-02T15:00:00Z,",
    "{tap},yes",
    "TAP,2026-03-02T14:00:00Z,2026-03-02T15:00:01Z,",
  ]) == [false, true, false]
}

test "a mistake in the confirmed column is refused only if the column is read" {
  expect confirmations(["{tap},yes", "{tap},y"]) fails BadRow { line: 3, .. }

  header = "fuse,opened,closed,confirmed,confirmed"
  expect confirmations(["{tap},yes,yes"], header) fails BadRow { line: 1, .. }
  expect read("{header}\n{tap},y,n", wiring.read(map_text)).operations.size == 1
}
