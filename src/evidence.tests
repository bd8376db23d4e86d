import ./samples { fuse, log_of, map_text, off, on, span }

fn evidence_at(drawn: Str, operations: [(Str, Int, Int)], usable: [Record]) -> Evidence {
  map = wiring.read(map_text)
  gather(map, log_of(map, operations), fuse(map, drawn), usable, 5m)
}

fn operation(name: Str, opened: Int, closed: Int) -> Operation {
  Operation { fuse: fuse(wiring.read(map_text), name), open: span(opened, closed) }
}

test "an outage is shown with each operation that could have caused it" {
  found = evidence_at(
    "WEST",
    [("EAST", 100, 200), ("TAP", 120, 130), ("SPARE", 101, 201), ("MAIN", 300, 400)],
    [off(100, 200), off(300, 400)],
  )
  paired_with = [operation("EAST", 100, 200), operation("SPARE", 101, 201)]
  expect found.against_map == [Clue { record: off(100, 200), paired_with, in_spite_of: [] }]
  expect found.other_outages
    == [Clue { record: off(300, 400), paired_with: [operation("MAIN", 300, 400)], in_spite_of: [] }]
}

test "power that came back too soon is shown with the fuse that was still open" {
  found = evidence_at("TAP", [("EAST", 100, 200), ("TAP", 150, 300)], [off(100, 200)])
  expect found.against_map[0].paired_with == [operation("EAST", 100, 200)]
  expect found.against_map[0].in_spite_of == [operation("TAP", 150, 300)]
}

test "power is shown against the drawn fuse, and once for each other fuse that it rules out" {
  found = evidence_at(
    "WEST",
    [("EAST", 0, 50), ("WEST", 100, 200), ("TAP", 300, 400), ("TAP", 500, 600), ("SPARE", 70, 90)],
    [off(0, 50), on(50, 700), on(800, 900)],
  )
  expect found.against_map.map(clue => clue.record) == [off(0, 50), on(50, 700)]
  expect found.against_map[1].in_spite_of == [operation("WEST", 100, 200)]
  expect found.other_outages.is_empty() and found.other_fuses == [operation("TAP", 300, 400)]
}

test "a chance match is left out when the other outages show where the meter is" {
  found = evidence_at(
    "WEST",
    [("EAST", 100, 200), ("SPARE", 101, 201), ("TAP", 300, 400)],
    [off(100, 200), off(300, 400)],
  )
  expect found.against_map[0].paired_with == [operation("EAST", 100, 200)]
}

test "an operation that began as the outage ended isn't shown as its cause" {
  found = evidence_at("WEST", [("EAST", 100, 200), ("EAST", 202, 300)], [off(100, 200)])
  expect found.against_map[0].paired_with == [operation("EAST", 100, 200)]
}
