import ./samples { log_of, map_text, off, on, records_text }

// Ann is drawn on W1, behind WEST. Returns her verdict, and why any records were set aside.
fn ann(operations: [(Str, Int, Int)], reported: [Record], since: Int? = none) -> Text {
  map = wiring.read(map_text)
  log = TrimmedLog(log_of(map, operations), since.map(samples.start_at))
  all = survey(map, log, records.read(records_text("ann", reported), map), 5m)
  expect all.meters[samples.meter(map, "bob")].verdict is :unchecked

  diagnosis = all.meters[samples.meter(map, "ann")]
  var text = match diagnosis.verdict {
    :unchecked => "unchecked"
    :consistent => "consistent"
    :waiting => "waiting"
    :elsewhere(ids) => "on [{ids.map(id => copy map.transformers[id].name).join(" ")}]"
  }

  for aside in diagnosis.set_aside { text.add(", {aside.reason.name}") }
  text
}

test "a meter that goes out with its own fuses is consistent" {
  expect ann([("WEST", 100, 200), ("MAIN", 300, 400)], [off(103, 203), off(297, 398)])
    == "consistent"
  expect ann([("WEST", 100, 200), ("EAST", 100, 200)], [off(100, 200)]) == "consistent"
}

test "silence isn't power" {
  expect ann([("WEST", 100, 200)], []) == "unchecked"

  // It's not power even from a meter that was heard just before and just after.
  expect ann([("WEST", 100, 200), ("MAIN", 300, 400)], [on(0, 99), on(201, 299), off(300, 400)])
    == "consistent"

  // Nor does it rule out a candidate: T1 stays though she didn't report TAP's outage.
  expect ann([("EAST", 100, 200), ("TAP", 300, 400)], [off(100, 200)]) == "on [E1 E2 T1]"
}

test "each usable record narrows down the candidates" {
  operations: [(Str, Int, Int)] = [("EAST", 100, 200), ("TAP", 300, 400)]
  expect ann(operations, [off(100, 200), off(300, 400)]) == "on [T1]"
  expect ann(operations, [off(100, 200), on(200, 500)]) == "on [E1 E2]"
}

test "power while its own fuse was open is enough to list a meter" {
  expect ann([("WEST", 100, 200)], [on(0, 300)]) == "on [E1 E2 T1]"
}

test "an outage that pairs with two fuses leaves the transformers beyond either" {
  expect ann([("WEST", 0, 50), ("TAP", 100, 200), ("SPARE", 101, 201)], [off(100, 200)])
    == "on [T1]"
  expect ann([("EAST", 100, 200), ("TAP", 101, 201)], [off(100, 200)]) == "on [E1 E2 T1]"
}

test "no transformer is proposed if none agrees with everything" {
  expect ann([("WEST", 0, 50), ("EAST", 100, 200)], [off(0, 50), off(100, 200)]) == "on []"
  expect ann([("SPARE", 100, 200)], [off(100, 200)]) == "on []"
}

test "an outage that can't be paired counts for nothing" {
  expect ann([("EAST", 100, 200)], [off(100, 500)]) == "unchecked, unpaired"
  expect ann([("EAST", 100, 104)], [off(100, 101)]) == "unchecked, too_brief"
  expect ann([("EAST", 100, 200)], [off(100, 200), on(0, 300)])
    == "unchecked, contradicted, contradicted"
  expect ann([("TAP", 100, 200)], [off(100, 200), off(300, 400)]) == "on [T1], unpaired"
}

test "a fuse that was logged as closed too late doesn't put its meters on the list" {
  reported = [on(0, 100), off(100, 200), on(200, 500)]
  expect ann([("WEST", 100, 230)], reported) == "consistent, unpaired, mistimed"

  // An unpaired outage at some other time is no excuse, and nor is a blink.
  expect ann([("WEST", 300, 400)], reported) == "on [E1 E2 T1], unpaired"
  expect ann([("WEST", 100, 200)], [off(100, 101), on(101, 500)]) == "on [E1 E2 T1], too_brief"
}

test "one late entry in the log doesn't cost a meter its later rows of power" {
  reported = [off(100, 200), on(200, 300), on(300, 400), on(400, 500)]
  expect ann([("WEST", 100, 230), ("WEST", 420, 480)], reported)
    == "on [E1 E2 T1], unpaired, mistimed"
}

test "a blink between two rows of power doesn't list a meter, even if it was silent about it" {
  expect ann([("WEST", 100, 101)], [on(0, each(100, 105)), on(each(96, 100), 300)]) == "consistent"

  // Nor does it rule out a candidate.
  expect ann([("TAP", 100, 101), ("EAST", 300, 400)], [on(0, 100), on(100, 300), off(300, 400)])
    == "on [E1 E2 T1]"

  // One row that runs through the blink is still against the map.
  expect ann([("WEST", 100, 101)], [on(0, 106), on(106, 300)]) == "on [E1 E2 T1]"
}

test "an outage is from before the start time by when it began, and power by when it ended" {
  expect ann([("EAST", 100, 200)], [off(100, 200)], since: 100) == "on [E1 E2 T1]"
  expect ann([("EAST", 100, 200)], [off(99, 200)], since: 100) == "unchecked, before_start"
  expect ann([("EAST", 100, 200)], [off(50, 100), off(100, 200)], since: 100)
    == "unchecked, before_start"
  expect ann([], [on(0, 100), on(100, 101)], since: 100) == "consistent, before_start"
}

test "power that runs past the start time is held against just the operations that remain" {
  expect ann([("WEST", 99, 200)], [on(0, 300)], since: 100) == "consistent"
  expect ann([("WEST", 100, 101), ("TAP", 50, 60)], [on(0, 300)], since: 100) == "on [E1 E2 T1]"
  expect ann([("WEST", 100, 200)], [on(0, 300), off(10, 50)], since: 100)
    == "unchecked, before_start, contradicted"
}

test "an outage from before the start time still casts doubt on a fuse that was closed too late" {
  expect ann([("WEST", 100, 230)], [off(98, 200), on(200, 500)], since: 100)
    == "unchecked, before_start, mistimed"
  expect ann([("WEST", 100, 230)], [off(98, 101), on(101, 500)], since: 100)
    == "on [E1 E2 T1], before_start"
}

test "a fast clock doesn't list a meter whose own fuse opened just before the start time" {
  expect ann([("WEST", 98, 200), ("EAST", 101, 201)], [off(each(100, 103), 203)], since: 100)
    == "unchecked, before_start"

  // Any other outage is judged by the operations that remain.
  expect ann([("WEST", 98, 200), ("EAST", 101, 201)], [off(104, 203)], since: 100)
    == "on [E1 E2 T1]"
  expect ann([("WEST", 98, 150), ("EAST", 101, 201)], [off(101, 203)], since: 100)
    == "on [E1 E2 T1]"
  expect ann([("WEST", 98, 200), ("MAIN", 101, 201)], [off(101, 203)], since: 100) == "consistent"
  expect ann([("WEST", 98, 200)], [off(101, 203)], since: 100) == "unchecked, unpaired"
}

test "nor does it take a candidate from a meter that's drawn elsewhere" {
  expect ann([(each("EAST", "SPARE"), 98, 200), ("TAP", 101, 201)], [off(101, 203)], since: 100)
    == "unchecked, before_start"

  // A much older operation counts too, if it's the link between two others.
  linked: [(Str, Int, Int)] = [
    ("EAST", 0, 104),
    ("TAP", 100, 101),
    ("TAP", 113, 200),
    ("WEST", 100, 200),
  ]
  expect ann(linked, [off(100, 200)], since: 100) == "unchecked, before_start"

  // One that no place needs makes no difference.
  expect ann([("MAIN", 98, 99), ("EAST", 101, 201)], [off(101, 203)], since: 100) == "on [E1 E2 T1]"
}
