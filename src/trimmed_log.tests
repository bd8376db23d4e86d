import ./samples { cuts_at, fuse, log_of, map_text, span, start_at }

test "an operation is left out if it opened before the start time, and a repeated one counts once" {
  map = wiring.read(map_text)
  whole = log_of(map, [("MAIN", 99, 200), ("EAST", 100, 150), ("MAIN", 99, 200)])
  log = TrimmedLog(whole, start_at(100))
  expect log.remaining.operations == [Operation { fuse: fuse(map, "EAST"), open: span(100, 150) }]
  expect cuts_at(log.remaining, fuse(map, "TAP")) == [span(100, 150)]
  expect log.start?.left_out.size == 1

  untrimmed = TrimmedLog(whole, none)
  expect untrimmed.remaining.operations == whole.operations and untrimmed.start is none
}
