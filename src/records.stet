// What the meters remember, and the reasons that a record can't be used.

import ./agreement { Power, Record }
import ./rows { BadRow, Cells }
import ./wiring { MeterId, Wiring }

pub table Reason | text: Str {
  before_start   | "it's from before the start time"
  not_on_map     | "the meter isn't on the map"
  no_end         | "it has no end time"
  contradicted   | "the meter says both off and on"
  too_brief      | "it's too brief to pair"
  unpaired       | "it pairs with no fuse operation"
  mistimed       | "the meter and the log disagree on an outage's times"
  disputed       | "it may belong to a disputed operation"
}

pub data SetAside { meter: Text, record: Record, reason: Reason }

// One meter's rows as they were written. A row that has no end is kept as the moment that it
// starts.
pub data Reported { ended: List<Record> = [], unended: List<Record> = [] }

// The strays are the rows of meters that the map doesn't have.
pub data Records { by_meter: SideTable<MeterId, Reported>, strays: List<SetAside> }

data Row { meter: Str, record: Record, has_end: Bool }

fn parse_row(cells: Cells) -> Row {
  meter = rows.filled_cell(cells, "meter")
  word = rows.filled_cell(cells, "power")
  power = Power.from_name(word.lower_ascii())
    else fail BadRow { line: cells.line, problem: "power is {word}, not off or on" }
  has_end = not rows.cell(cells, "to").is_empty()
  span = rows.span_cells(cells, "from", if has_end { "to" } else { "from" })
  Row { meter, record: Record { power, span }, has_end }
}

spec fn Reported.has(self, record: Record, has_end: Bool) -> Bool {
  if has_end { @ended.has(record) } else { @unended.has(record) }
}

spec fn Records.has(self, map: Wiring, row: Row) -> Bool {
  if map.find_meter(row.meter) is some(id) {
    return @by_meter.get(id) is some(written) and written.has(row.record, row.has_end)
  }

  any aside in @strays { aside.meter == row.meter and aside.record == row.record }
}

fn Records.add(edit self, map: Wiring, row: Row) {
  Row { meter, record, has_end } = row
  match map.find_meter(meter) {
    none => @strays.push(SetAside { meter, record, reason: :not_on_map })
    some(id) if has_end => @by_meter[id].ended.push(record)
    some(id) => @by_meter[id].unended.push(record)
  }
}

pub fn read(text: Str, map: Wiring) -> Records {
  // Each row that was parsed is filed under its meter, or is set aside.
  claim if succeeds {
    every parse_row(_) returned row { result.has(map, row) }
  }

  // A meter gets no rows but its own.
  claim if succeeds {
    every position, written in result.by_meter.items {
      every record: Record {
        every has_end: Bool {
          if written.has(record, has_end) {
            any parse_row(_) returned row {
              row.record == record
                and row.has_end == has_end
                and map.find_meter(row.meter) is some(id)
                and Int(id) == position
            }
          }
        }
      }
    }
  }

  var records = Records { by_meter: SideTable.filled(map.meters, Reported {}), strays: [] }
  rows.for_each(text, ["meter", "power", "from", "to"], cells => records.add(map, parse_row(cells)))
  records
}
