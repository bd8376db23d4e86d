// What the meters remember, and the reasons that a record can't be used.

import ./agreement { Power, Record }
import ./rows { BadRow }
import ./spans { Span, Timeline }
import ./wiring { MeterId, Wiring }

pub table Reason | text: Str {
  not_on_map     | "the meter isn't on the map"
  no_end         | "it has no end time"
  contradicted   | "the meter says both off and on"
  too_brief      | "it's too brief to pair"
  unpaired       | "it pairs with no fuse operation"
  mistimed       | "the meter and the log disagree on an outage's times"
}

// A record that has no end is kept as the moment that it starts.
pub data SetAside { meter: Text, record: Record, reason: Reason }

pub data Records { by_meter: SideTable<MeterId, List<Record>>, set_aside: List<SetAside> }

fn timeline(records: [Record], power: Power) -> Timeline {
  Timeline(records.filter(record => record.power == power).map(record => record.span))
}

spec fn had_power(records: [Record], moment: Moment) -> Bool {
  any record in records {
    record.power is :on and record.span.from <= moment <= record.span.to
  }
}

// Joins the rows that describe one outage, or one stretch of power, and sets aside both sides of a
// contradiction. The outages come first in the result, and each kind is in order of time.
fn reconcile(meter: Str, reported: [Record], edit set_aside: List<SetAside>) -> List<Record> {
  // Silence never turns into power.
  claim every moment: Moment {
    if had_power(result, moment) { had_power(reported, moment) }
  }

  outages = timeline(reported, :off)
  powered = timeline(reported, :on)

  // An outage is judged whole, since a part of one might pair with the wrong fuse.
  var kept = List<Record>()
  for span in outages.spans {
    invariant every earlier in kept { earlier.power is :off }

    record = Record { power: :off, span }
    if powered.overlaps(span) {
      set_aside.push(SetAside { meter, record, reason: :contradicted })
    } else {
      kept.push(record)
    }
  }

  // Power is judged a row at a time, so that one bad hourly reading doesn't spoil a month of them.
  var undisputed = List<Span>()
  for record in reported {
    invariant every span in undisputed { reported.has(Record { power: :on, span }) }

    if record.power is :off { continue }
    if outages.overlaps(record.span) {
      set_aside.push(SetAside { meter, record, reason: :contradicted })
    } else {
      undisputed.push(record.span)
    }
  }

  kept + Timeline(undisputed).spans.map(span => Record { power: :on, span })
}

pub fn read(text: Str, map: Wiring) -> Records {
  var by_meter = SideTable<MeterId, List<Record>>.filled(map.meters, [])
  var set_aside = List<SetAside>()
  rows.for_each(text, ["meter", "power", "from", "to"], row => {
    meter = rows.filled_cell(row, "meter")
    word = rows.filled_cell(row, "power")
    power = Power.from_name(word.lower_ascii())
      else fail BadRow { line: row.line, problem: "power is {word}, not off or on" }
    has_end = not rows.cell(row, "to").is_empty()
    span = rows.span_cells(row, "from", if has_end { "to" } else { "from" })
    record = Record { power, span }

    match map.find_meter(meter) {
      none => set_aside.push(SetAside { meter, record, reason: :not_on_map })
      some(id) if has_end => by_meter[id].push(record)
      some(_) => set_aside.push(SetAside { meter, record, reason: :no_end })
    }
  })

  for id: MeterId, meter in map.meters {
    by_meter[id] = reconcile(meter.name, by_meter[id], edit set_aside)
  }

  Records { by_meter, set_aside }
}
