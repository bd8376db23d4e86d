import ./samples { cells, map_text, off, on, records_text, span }

fn read_row(row: Str) -> Records { read("meter,power,from,to\n{row}", wiring.read(map_text)) }

test "each row is filed under its own meter, as it was written" {
  map = wiring.read(map_text)
  written = [on(0, 15), off(90, 99), on(15, 30), off(90, 99)]
  records = read(records_text("ann", written), map)
  expect records.by_meter[samples.meter(map, "ann")] == Reported { ended: written }
  expect records.by_meter[samples.meter(map, "bob")] == Reported {} and records.strays.is_empty()
}

test "a row of an unknown meter is set aside, and one with no end is kept apart" {
  expect read_row("cy,OFF,{cells(1, 2)}").strays
    == [SetAside { meter: "cy", record: off(1, 2), reason: :not_on_map }]
  expect read_row("ann,off,{span(1, 2).from},").by_meter.items
    == [Reported { unended: [off(1, 1)] }, Reported {}]
}

test "a row that can't be read is refused with its line" {
  expect read_row("ann,dim,{cells(1, 2)}") fails BadRow { line: 2, .. }
  expect read_row("\nann,off,yesterday,") fails BadRow { line: 3, .. }
  expect read_row("ann,off,{span(1, 2).to},{span(1, 2).from}") fails BadRow { line: 2, .. }
  expect read_row("ann,off") fails BadRow { line: 2, .. }
}

test "an empty row in the middle of a file doesn't hide the rows below it" {
  expect read_row("cy,on,{cells(1, 2)}\n, ,,\n\ncy,on,{cells(3, 4)}").strays
      .map(aside => aside.record)
    == [on(1, 2), on(3, 4)]
}

test "a fraction of a second is kept, so that rounding can't close a gap" {
  records = read_row("cy,on,1970-01-01T00:00:00.25Z,1970-01-01T00:00:00.75Z")
  expect records.strays[0].record.span.length() == 500ms
}
