import ./field_check { Settings }
import ./log_file
import ./samples { log_text, map_text, off, records_text }

fn page(map_rows: Str, operations: [(Str, Int, Int)], reported: Str) -> Text {
  map = wiring.read(map_rows)
  file = log_file.read(log_text(operations), map, reads_confirmed: false)
  findings = field_check.run(map, file, records.read(reported, map), Settings { clock_error: 5m })
  var text = ""
  write(map, findings, 5m, piece => text.add(piece))
  text
}

test "a long list of candidates is wrapped, and none is left out" {
  names = List.filled_by(40, n => "X{n.zero_pad(2)}")
  map_rows = map_text + names.map(name => "\ntransformer,{name},TAP").join("")
  text = page(map_rows, [("EAST", 100, 200)], records_text("ann", [off(100, 200)]))
  expect text.contains("""
        These 43 transformers fit equally well:
          behind fuse EAST: E1, E2
          behind fuse TAP: T1, X00, X01, X02, X03, X04, X05, X06, X07, X08, X09, X10, X11, X12, X13,
            X14, X15,
    """)
  expect names.all(name => text.count(name) == 1)
}

test "the list says when nothing fits" {
  text = page(map_text, [("SPARE", 100, 200)], records_text("ann", [off(100, 200)]))
  expect text.contains("WEST\n    No transformer on the map fits all of its records.\n")
}

test "a name can't forge a line" {
  map_rows = "{map_text}\ntransformer,\"Z\n[ ] Meter\u{1b}\",SPARE"
  text = page(map_rows, [("SPARE", 100, 200)], records_text("ann", [off(100, 200)]))
  expect text.contains("      Z\u{fffd}[ ] Meter\u{fffd}, behind fuse SPARE\n")
}

test "a long list of other fuses is cut short, and says so" {
  more = each(1, 2)
  names = List.filled_by(6 + more, n => "F{n}")
  var operations: List<(Str, Int, Int)> = [("WEST", 100, 200)]
  for name in names { operations.push((name, 100, 200)) }
  map_rows = map_text + names.map(name => "\nfuse,{name},").join("")
  text = page(map_rows, operations, records_text("ann", [samples.on(0, 300)]))
  expect text.ends_with(
    "fuse F5 was open 1970-01-01 01:40:00 to 03:20:00 UTC\n      and {more} more\n"
  )
}

test "the transformer is suspected unless a neighbor's records hold it in place" {
  map_rows = "{map_text}\nmeter,cy,W1"
  operations: [(Str, Int, Int)] = [("EAST", 100, 200), ("MAIN", 300, 400), ("WEST", 500, 600)]
  ann = records_text("ann", [off(100, 200)])
  hint = "Or W1 itself is behind another fuse"
  expect page(map_rows, operations, "{ann}cy,off,{samples.cells(300, 400)}").contains(hint)
  expect not page(map_rows, operations, "{ann}cy,off,{samples.cells(500, 600)}").contains(hint)
}

test "an entry shows the unpaired outage that gives away a bad clock" {
  reported = records_text("ann", [samples.on(0, 220), off(220, 320)])
  expect page(map_text, [("WEST", 100, 200)], reported).ends_with("""
        Not used, because they pair with no fuse operation:
          Lost power 1970-01-01 03:40:00 to 05:20:00 UTC

    """)
}
