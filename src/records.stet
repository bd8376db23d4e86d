// What the meters remember, and the reasons that a record can't be used.

import ./agreement { Power, Record }
import ./rows { BadRow }
import ./spans { Span, Timeline }
import ./wiring { MeterId, Wiring }

pub table Reason | text: Str {
  not_on_map     | "the meter isn't on the map"
  no_end         | "it has no end time"
  contradicted   | "the meter says both off and on"
  too_brief      | "it's too brief to pair"
  unpaired       | "it pairs with no fuse operation"
  mistimed       | "the meter and the log disagree on an outage's times"
}

// A record that has no end is kept as the moment that it starts.
pub data SetAside { meter: Text, record: Record, reason: Reason }

// Each meter's rows are as they were written, and haven't been joined.
pub data Records { by_meter: SideTable<MeterId, List<Record>>, set_aside: List<SetAside> }

fn timeline(records: [Record], power: Power) -> Timeline {
  Timeline(records.filter(record => record.power == power).map(record => record.span))
}

// Whether some record says that the power was off, or on, at the moment.
pub spec fn says(records: [Record], power: Power, moment: Moment) -> Bool {
  any record in records {
    record.power == power and record.span.from <= moment <= record.span.to
  }
}

// Silence never turns into power, or into an outage.
pub spec fn adds_nothing(records: [Record], reported: [Record]) -> Bool {
  every record in records {
    every moment: Moment {
      if record.span.from <= moment <= record.span.to { says(reported, record.power, moment) }
    }
  }
}

pub spec fn is_part_of(row: Record, whole: Record) -> Bool {
  row.power == whole.power and whole.span.from <= row.span.from and row.span.to <= whole.span.to
}

// All of the row is in a record that was kept, or in one that was set aside.
pub spec fn accounts_for(kept: [Record], set_aside: [SetAside], row: Record) -> Bool {
  (any record in kept { is_part_of(row, record) })
    or any aside in set_aside { is_part_of(row, aside.record) }
}

pub data Reconciled { kept: List<Record>, set_aside: List<SetAside> }

// Joins the rows that describe one outage, or one stretch of power, and sets aside both sides of a
// contradiction. The outages come first in the result, and each kind is in order of time.
pub fn reconcile(meter: Str, reported: [Record]) -> Reconciled {
  claim adds_nothing(result.kept, reported)
  claim every row in reported { accounts_for(result.kept, result.set_aside, row) }

  outages = timeline(reported, :off)
  powered = timeline(reported, :on)

  // An outage is judged whole, since a part of one might pair with the wrong fuse.
  var kept = List<Record>(), set_aside = List<SetAside>()
  for at, span in outages.spans {
    invariant every done in outages.spans[..at] {
      accounts_for(kept, set_aside, Record { power: :off, span: done })
    }

    invariant every earlier in kept { earlier.power is :off }

    record = Record { power: :off, span }
    if powered.overlaps(span) {
      set_aside.push(SetAside { meter, record, reason: :contradicted })
    } else {
      kept.push(record)
    }
  }

  // Power is judged a row at a time, so that one bad hourly reading doesn't spoil a month of them.
  var undisputed = List<Span>()
  for at, record in reported {
    invariant every position, row in reported {
      if row.power is :off or position < at {
        accounts_for(kept, set_aside, row) or (row.power is :on and undisputed.has(row.span))
      }
    }

    invariant every span in undisputed { reported.has(Record { power: :on, span }) }

    if record.power is :off { continue }
    if outages.overlaps(record.span) {
      set_aside.push(SetAside { meter, record, reason: :contradicted })
    } else {
      undisputed.push(record.span)
    }
  }

  kept.append(Timeline(undisputed).spans.map(span => Record { power: :on, span }))
  Reconciled { kept, set_aside }
}

pub fn read(text: Str, map: Wiring) -> Records {
  var by_meter = SideTable<MeterId, List<Record>>.filled(map.meters, [])
  var set_aside = List<SetAside>()
  rows.for_each(text, ["meter", "power", "from", "to"], row => {
    meter = rows.filled_cell(row, "meter")
    word = rows.filled_cell(row, "power")
    power = Power.from_name(word.lower_ascii())
      else fail BadRow { line: row.line, problem: "power is {word}, not off or on" }
    has_end = not rows.cell(row, "to").is_empty()
    span = rows.span_cells(row, "from", if has_end { "to" } else { "from" })
    record = Record { power, span }

    match map.find_meter(meter) {
      none => set_aside.push(SetAside { meter, record, reason: :not_on_map })
      some(id) if has_end => by_meter[id].push(record)
      some(_) => set_aside.push(SetAside { meter, record, reason: :no_end })
    }
  })

  Records { by_meter, set_aside }
}
