import ./agreement { Power }
import ./samples { log_of, map_text, off, on, records_text }
import ./trimmed_log { TrimmedLog }

// Ann is drawn behind WEST, which MAIN feeds. Returns the fuses that she's for and against.
fn ann(operations: [(Str, Int, Int)], ended: [Record], unended: [(Power, Int)] = []) -> Text {
  map = wiring.read(map_text)
  id = samples.meter(map, "ann")
  reported = records.read(records_text("ann", ended, unended), map).by_meter[id]
  log = TrimmedLog(log_of(map, operations), none)
  sifted = diagnosis.sift(map, log, id, reported, 5m)
  votes = of_meter(map, log.remaining, id, reported, sifted, 5m)
  sides = votes.map(vote => {
    "{if vote.is_for { "for" } else { "against" }} {map.fuses[vote.operation.fuse].name}"
  })

  Set.of(sides).keys().sorted().join(", ")
}

test "a meter that's silent about an operation has no vote on it" {
  expect ann([("WEST", 100, 200)], []) == ""
  expect ann([("WEST", 100, 200)], [on(0, 105), on(195, 300), off(300, 400)]) == ""
}

test "an outage that agrees with the map is for each drawn fuse's operation that it spans" {
  expect ann([("MAIN", 100, 200), ("EAST", 100, 200)], [off(100, 200)]) == "for MAIN"
  expect ann([("MAIN", 100, 200), ("WEST", each(95, 150), each(160, 205))], [off(100, 200)])
    == "for MAIN, for WEST"
}

test "it counts neither way for one that it's only near, whether it's brief or long" {
  expect ann([("MAIN", 100, 200), ("WEST", each(205, 206), 300)], [off(100, 200)]) == "for MAIN"
  expect ann([("MAIN", 100, 200), ("WEST", 94, 100), ("WEST", 200, 206)], [off(100, 200)])
    == "for MAIN"
  expect ann([("MAIN", 100, 101), ("WEST", 100, 200)], [off(100, 101)]) == "for MAIN"
}

test "an outage that disagrees is against those that it's near, though it pairs with nothing" {
  expect ann([("WEST", 100, 200)], [each(off(0, 95), off(100, 150), off(205, 300))])
    == "against WEST"
  expect ann([("WEST", 100, 200)], [each(off(0, 94), off(206, 300))]) == ""
}

test "it's against another fuse's operation only if it matches both ends" {
  expect ann([("EAST", 100, 200)], [off(each(95, 105), each(195, 205))]) == "against EAST"
  expect ann([("EAST", 100, 200)], [each(off(94, 200), off(100, 206))]) == ""
}

test "power is against a drawn fuse's operation, even if its row was set aside as mistimed" {
  expect ann([("MAIN", 100, 200), ("EAST", 100, 200)], [on(0, 300)]) == "against MAIN"
  expect ann([("WEST", 100, 200)], [on(150, 300)], unended: [(:off, 100)]) == "against WEST"
}

test "a brief outage can be for an operation, but is never against one" {
  expect ann([("WEST", 100, 101)], [off(100, 101)]) == "for WEST"
  expect ann([("WEST", 100, 200), ("EAST", 100, 110)], [off(100, 110)]) == ""
}

test "a record that's contradicted or has no end doesn't count, whatever else is wrong with it" {
  expect ann([("WEST", 100, 200)], [off(100, each(150, 200)), on(0, 300)]) == ""
  expect ann([("WEST", 100, 200)], [], unended: [(each(Power.all), 150)]) == ""

  end = each(101, 150, 200)
  expect ann([("WEST", 100, each(101, 200))], [off(100, end)], unended: [(:off, end)]) == ""
}
