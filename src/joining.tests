import ./samples { log_of, map_text, off, on }
import ./wiring

// Returns the records that were kept, and those that were set aside as contradictions.
fn reconciled(
  reported: [Record],
  operations: [(Str, Int, Int)] = [],
) -> (List<Record>, List<Record>) {
  log = log_of(wiring.read(map_text), operations)
  joined = reconcile("ann", Reported { ended: reported })
  expect joined.set_aside.all(aside => aside.meter == "ann" and aside.reason is :contradicted)
  (join_power(log, joined.kept, 5m), joined.set_aside.map(aside => aside.record))
}

test "repeated and split rows are joined, and silence between rows stays silence" {
  expect reconciled([on(0, 15), off(90, 99), on(15, 30), off(60, 90), off(60, 90), on(31, 60)])
    == ([off(60, 99), on(0, 30), on(31, 60)], [])
}

test "rows of power stay apart only where a logged blink could have fallen between them" {
  halves = [on(0, 100), on(100, 200)]
  expect reconciled(halves, [("TAP", each(95, 100), each(100, 105))]).0 == halves
  expect reconciled(halves, [each(("TAP", 94, 105), ("TAP", 95, 106))]).0 == [on(0, 200)]
  expect reconciled([on(0, 100), on(100, 105)], [("TAP", 100, 101)]).0 == [on(0, 105)]
}

test "a contradiction costs the whole outage, and just the rows of power that it touches" {
  expect reconciled([on(0, 60), on(60, 120), off(100, 150), off(150, 200), off(300, 400)])
    == ([off(300, 400), on(0, 60)], [off(100, 200), on(60, 120)])
}

test "an outage with no length is contradicted only by a row of power that runs through it" {
  expect reconciled([on(0, 60), off(60, 60), on(60, 120)]) == ([off(60, 60), on(0, 120)], [])
  expect reconciled([on(0, 120), off(60, 60)]) == ([], [off(60, 60), on(0, 120)])
}

fn at_ms(power: Power, from: Int, to: Int) -> Record {
  Record { power, span: Span { from: Moment.from_ms(from), to: Moment.from_ms(to) } }
}

// The outages that are kept.
fn outages(ended: [Record], unended: [Record] = []) -> List<Record> {
  reconcile("ann", Reported { ended, unended }).kept.filter(record => record.power is :off)
}

test "a gap between outages is filled if it's a second at most, and no row of power overlaps it" {
  pieces = [at_ms(:off, 0, 5000), at_ms(:off, 6000, 9000)]
  expect outages(pieces) == [at_ms(:off, 0, 9000)]
  expect outages(pieces + [at_ms(:on, each(5000, 5500), 5500)]) == pieces
  expect outages(pieces, [at_ms(:on, 5500, 5500)]) == pieces

  apart = [at_ms(:off, 0, 5000), at_ms(:off, 6001, 9000)]
  expect outages(apart) == apart
}

test "a moment of power at the edge of a short gap contradicts the whole outage" {
  edge = each(5000, 6000)
  expect outages([at_ms(:off, 0, 5000), at_ms(:off, 6000, 9000)], [at_ms(:on, edge, edge)]) == []
}

test "an outage runs on to a row with no end, which itself runs on to nothing" {
  first = at_ms(:off, 0, 5000)
  unended = [at_ms(:off, 5500, 5500)]
  expect outages([first], unended) == [at_ms(:off, 0, 5500)]
  expect outages([first, at_ms(:off, 6000, 9000)], unended) == [at_ms(:off, 0, 9000)]
  expect outages([first, at_ms(:off, 6500, 9000)], unended)
    == [at_ms(:off, 0, 5500), at_ms(:off, 6500, 9000)]
}
