import ./samples { log_text, map_text, off, on }
import ./wiring

// Returns the records that were kept, and those that were set aside as contradictions.
fn reconciled(
  reported: [Record],
  operations: [(Str, Int, Int)] = [],
) -> (List<Record>, List<Record>) {
  log = fuse_log.read(log_text(operations), wiring.read(map_text))
  joined = reconcile("ann", Reported { ended: reported })
  expect joined.set_aside.all(aside => aside.meter == "ann" and aside.reason is :contradicted)
  (join_power(log, joined.kept, 5m), joined.set_aside.map(aside => aside.record))
}

test "repeated and split rows are joined, and silence between rows stays silence" {
  expect reconciled([on(0, 15), off(90, 99), on(15, 30), off(60, 90), off(60, 90), on(31, 60)])
    == ([off(60, 99), on(0, 30), on(31, 60)], [])
}

test "rows of power stay apart only where a logged blink could have fallen between them" {
  halves = [on(0, 100), on(100, 200)]
  expect reconciled(halves, [("TAP", each(95, 100), each(100, 105))]).0 == halves
  expect reconciled(halves, [each(("TAP", 94, 105), ("TAP", 95, 106))]).0 == [on(0, 200)]
  expect reconciled([on(0, 100), on(100, 105)], [("TAP", 100, 101)]).0 == [on(0, 105)]
}

test "a contradiction costs the whole outage, and just the rows of power that it touches" {
  expect reconciled([on(0, 60), on(60, 120), off(100, 150), off(150, 200), off(300, 400)])
    == ([off(300, 400), on(0, 60)], [off(100, 200), on(60, 120)])
}

test "an outage with no length is contradicted only by a row of power that runs through it" {
  expect reconciled([on(0, 60), off(60, 60), on(60, 120)]) == ([off(60, 60), on(0, 120)], [])
  expect reconciled([on(0, 120), off(60, 60)]) == ([], [off(60, 60), on(0, 120)])
}
