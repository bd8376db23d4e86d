import ./samples { cuts_at, fuse, log_of, map_text, span }

fn places(operations: [(Str, Int, Int)], outage: Span) -> List<Text> {
  map = wiring.read(map_text)
  log = log_of(map, operations)
  var names = List<Text>()
  for place, does_fit in log.places_that_fit([Record { power: :off, span: outage }], 5m) {
    if does_fit { names.push(map.fuses[place].name) }
  }

  expect log.explains_anywhere(outage, 5m) == not names.is_empty()
  names
}

test "a fuse cuts off every place beyond it" {
  map = wiring.read(map_text)
  log = log_of(map, [("EAST", 300, 400), ("MAIN", 100, 200), ("EAST", 300, 400)])
  expect log.operations.size == 2
  expect cuts_at(log, fuse(map, each("EAST", "TAP"))) == [span(100, 200), span(300, 400)]
  expect cuts_at(log, fuse(map, each("MAIN", "WEST"))) == [span(100, 200)]
}

test "an outage pairs with the places beyond the fuse" {
  expect places([("EAST", 100, 200)], span(each(95, 105), 200)) == ["EAST", "TAP"]
  expect places([("EAST", 100, 200)], span(each(94, 106), 200)).is_empty()
}

test "two fuses that were open at the same times can't be told apart" {
  expect places([("TAP", 100, 200), ("WEST", 102, 199)], span(101, 201)) == ["TAP", "WEST"]
}

test "a fuse that stayed open longer tells the places behind it from the rest" {
  storm: [(Str, Int, Int)] = [("EAST", 100, 200), ("TAP", 150, 300)]
  expect places(storm, span(100, 200)) == ["EAST"]
  expect places(storm, span(100, 300)) == ["TAP"]
}
