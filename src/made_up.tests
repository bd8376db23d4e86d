// Makes up networks, storms, and what the meters remember of them. It calls none of the program's
// code. Times are whole ticks, and fuses, transformers and meters are numbered from 0.

import random { Rng }

pub const fuse_count = 6
pub const meter_count = 3
const last_tick = 120

pub data Cut { from: Int, to: Int, fuse: Int }
pub data Report { from: Int, to: Int, is_off: Bool }

// A meter whose number is past the end of `drawn_on` isn't on the map.
pub data Row { meter: Int, report: Report, has_end: Bool = true }

pub data Storm {
  upstream: List<Int?>,
  // Each transformer's fuse. A fuse may have none, one or several.
  fuse_of: List<Int>,
  // Each meter's transformer on the map.
  drawn_on: List<Int>,
  cuts: List<Cut>,
  error: Int,
  tick: Duration,
  rows: List<Row> = [],
  confirmed: List<Cut> = [],
  since: Int? = none,
}

pub Cut is Ordered
pub Report is Ordered

// The whole ticks in a second.
pub fn Storm.second(self) -> Int { 1s / @tick }

fn network_and_cuts(edit rng: Rng, tick: Duration, meters: Size) -> Storm {
  upstream: List<Int?> = List.filled_by(fuse_count, fuse => {
    feeder = rng.below(fuse + 1)
    if feeder == fuse { none } else { feeder }
  })

  // A third of the operations are blinks, which may have no length. Some are logged twice.
  var cuts = List<Cut>()
  for _ in 0..rng.below(11) {
    from = rng.between(10, 79)
    length = if rng.below(3) == 0 { rng.below(3) } else { rng.between(1, 25) }
    cut = Cut { fuse: rng.below(fuse_count), from, to: from + length }
    cuts.push(cut)
    if rng.below(10) == 0 { cuts.push(cut) }
  }

  fuse_of = List.filled_by(rng.between(1, 36), _ => rng.below(fuse_count))
  drawn_on = List.filled_by(meters, _ => rng.below(min(fuse_of.size, meters + 1)))
  Storm { upstream, fuse_of, drawn_on, cuts, error: rng.below(4), tick }
}

pub fn Storm.cuts_at(self, place: Int) -> List<Cut> {
  own = @cuts.filter(cut => cut.fuse == place)
  if @upstream[place] is some(feeder) { own + @cuts_at(feeder) } else { own }
}

// The same storm, without the operations that opened before its start time.
pub fn Storm.remaining(self) -> Storm {
  since = @since else return self
  Storm { ..self, cuts: @cuts.filter(cut => cut.from >= since) }
}

// Half of the start times are within a tick of a fuse's opening, where the clock error matters
// most.
pub fn Storm.with_start(self, edit rng: Rng) -> Storm {
  if rng.below(2) == 0 and rng.choice(@cuts) is some(cut) {
    return Storm { ..self, since: cut.from + rng.between(-1, 1) }
  }

  Storm { ..self, since: rng.below(last_tick) }
}

// The stretches with and without power, if it's off for just these times. It looks at each half
// tick, so that it sees an outage with no length.
pub fn stretches(dark: [(Int, Int)], first: Int, last: Int) -> List<Report> {
  var found = List<Report>()
  for half in 2 * first..=2 * last {
    is_off = dark.any(((from, to)) => 2 * from <= half <= 2 * to)
    if edit found.last() is some(latest) and latest.is_off == is_off {
      latest.to = half.ceil_div(2)
    } else {
      found.push(Report { is_off, from: half.floor_div(2), to: half.ceil_div(2) })
    }
  }

  found
}

// What a meter at this place goes through, from one change of power to the next.
fn Storm.truth_at(self, place: Int) -> List<Report> {
  stretches(@cuts_at(place).map(cut => (cut.from, cut.to)), 0, last_tick)
}

// Moves each end by its own amount, and forgets a quarter of the stretches. One change of power
// usually gets one time, but not always, and then `off` and `on` may overlap.
fn remember(edit rng: Rng, truth: [Report], error: Int) -> List<Report> {
  var remembered = List<Report>(), shift = 0
  for real in truth {
    if rng.below(8) == 0 { shift = rng.between(-error, error) }
    from = real.from + shift
    to = max(from, real.to + rng.between(-error, error))
    shift = to - real.to
    if rng.below(4) > 0 { remembered.push(Report { ..real, from, to }) }
  }

  remembered
}

fn Row.without_end(self) -> Row {
  Row { ..self, report: Report { ..@report, to: @report.from }, has_end: false }
}

// Writes each report whole, twice, with no end, or in two pieces that overlap or are at most
// max_gap apart. The repeat, or the second piece, may have no end.
fn Storm.add_rows(edit self, edit rng: Rng, meter: Int, reports: [Report], max_gap: Int = 0) {
  for report in reports {
    middle = rng.between(report.from, report.to)
    whole = Row { meter, report }
    start = Row { meter, report: Report { ..report, to: middle } }
    resumed = rng.between(middle, min(middle + max_gap, report.to))
    rest = Row { meter, report: Report { ..report, from: resumed } }
    overlapping = Row { meter, report: Report { ..report, from: rng.between(report.from, middle) } }
    @rows.append(match rng.below(16) {
      0 => [whole, whole]
      1 => [whole.without_end()]
      2 => [whole, whole.without_end()]
      3 | 4 => [start, rest]
      5 => [start, rest.without_end()]
      6 => [start, overlapping]
      // Pieces that started together would read as case 2, and tell of a shorter outage.
      7 if overlapping.report.from > report.from => [start, overlapping.without_end()]
      else => [whole]
    })
  }

  rng.shuffle(edit @rows)
}

// Splits each ended `off` row in two with up to a second missing, unless an `on` row is there.
pub fn Storm.with_outages_split(self, edit rng: Rng) -> Storm {
  var rows = List<Row>()
  for row in @rows {
    stop = rng.between(row.report.from, row.report.to)
    resumed = rng.between(stop, min(stop + @second(), row.report.to))
    has_power = @rows.any(other => {
      Report { from, to, is_off } = other.report
      other.meter == row.meter and not is_off and from < resumed and stop < to
    })

    if row.report.is_off and row.has_end and not has_power {
      rows.push(Row { ..row, report: Report { ..row.report, to: stop } })
      rows.push(Row { ..row, report: Report { ..row.report, from: resumed } })
    } else {
      rows.push(row)
    }
  }

  rng.shuffle(edit rows)
  Storm { ..self, rows }
}

// Every meter's times are within the clock error. Also returns each one's real transformer.
pub fn honest_storm(
  edit rng: Rng,
  tick: Duration = 1m,
  meters: Size = meter_count,
) -> (Storm, List<Int>) {
  var storm = network_and_cuts(edit rng, tick, meters)
  really_on = storm.drawn_on.map(drawn => {
    if rng.below(2) == 0 { drawn } else { rng.below(storm.fuse_of.size) }
  })

  for meter, transformer in really_on {
    reports = remember(edit rng, storm.truth_at(storm.fuse_of[transformer]), storm.error)
    storm.add_rows(edit rng, meter, reports)
  }

  (storm, really_on)
}

// The meters are moved partway through, may have bad clocks, and may invent a row or lose up to two
// seconds of one. One of them isn't on the map.
pub fn wild_storm(edit rng: Rng, tick: Duration = 1m, meters: Size = meter_count) -> Storm {
  var storm = network_and_cuts(edit rng, tick, meters)
  for meter in 0..=meters {
    moved_at = rng.below(last_tick)
    before = storm.truth_at(rng.below(fuse_count)).filter(report => report.to < moved_at)
    after = storm.truth_at(rng.below(fuse_count)).filter(report => report.from > moved_at)
    error = rng.below(5)
    var reports = remember(edit rng, before + after, error)
    if rng.below(3) == 0 {
      from = rng.below(last_tick)
      reports.push(Report { is_off: rng.below(2) == 0, from, to: from + rng.below(15) })
    }

    storm.add_rows(edit rng, meter, reports, max_gap: 2 * storm.second())
  }

  storm
}

// There are enough meters to dispute an operation, and some operations are logged under the wrong
// fuse or as closing late. Some are confirmed, rightly or not.
pub fn mislogged_storm(edit rng: Rng, tick: Duration = 1m) -> Storm {
  var storm = if rng.below(3) == 0 {
    wild_storm(edit rng, tick, meters: 16)
  } else {
    honest_storm(edit rng, tick, meters: 16).0
  }

  for edit cut in storm.cuts {
    match rng.below(8) {
      0 => cut.fuse = rng.below(fuse_count)
      1 => cut.to += rng.below(15)
      else => {}
    }
  }

  storm.confirmed = storm.cuts.filter(_ => rng.below(6) == 0)
  storm
}

// These names sort as their numbers do, and are long enough that a list of them has to be wrapped.
pub fn transformer_name(number: Int) -> Text { "pole-mounted-{number.zero_pad(5)}" }

pub fn meter_name(number: Int) -> Text { "M{number.zero_pad(2)}" }

pub fn Storm.map_text(self) -> Text {
  var text = "kind,id,fed_by\n"
  for meter, drawn in reverse @drawn_on {
    text.add("meter,{meter_name(meter)},{transformer_name(drawn)}\n")
  }

  for number, fuse in @fuse_of { text.add("transformer,{transformer_name(number)},F{fuse}\n") }
  for fuse, upstream in @upstream {
    feeder = if upstream is some(number) { "F{number}" } else { "" }
    text.add("fuse,F{fuse},{feeder}\n")
  }

  text
}

fn Storm.moment(self, ticks: Int) -> Moment { Moment.epoch() + ticks * @tick }

pub fn Storm.log_text(self) -> Text {
  lines = @cuts.map(cut => {
    answer = if @confirmed.has(cut) { "yes" } else { "" }
    "F{cut.fuse},{@moment(cut.from)},{@moment(cut.to)},{answer}\n"
  })

  "fuse,opened,closed,confirmed\n" + lines.join("")
}

pub fn Storm.records_text(self) -> Text {
  var text = "meter,power,from,to\n"
  for row in @rows {
    power = if row.report.is_off { "off" } else { "on" }
    to = if row.has_end { "{@moment(row.report.to)}" } else { "" }
    text.add("{meter_name(row.meter)},{power},{@moment(row.report.from)},{to}\n")
  }

  text
}
