// Joins a meter's rows into the records that are judged.

import ./agreement { ClockError, Power, Record }
import ./fuse_log { FuseLog }
import ./records { Reported, SetAside }
import ./spans { Span, Timeline }
import ./truth

// An export may stop an outage at 23:59:59, and go on with it at 00:00:00.
const max_gap = 1s

fn spans_of(records: [Record], power: Power) -> List<Span> {
  records.filter(record => record.power == power).map(record => record.span)
}

// Whether some record says that the power was off, or on, at the moment.
pub spec fn says(records: [Record], power: Power, moment: Moment) -> Bool {
  any record in records {
    record.power == power and record.span.from <= moment <= record.span.to
  }
}

spec fn adds_nothing(record: Record, records: [Record]) -> Bool {
  every moment: Moment {
    if record.span.from <= moment <= record.span.to { says(records, record.power, moment) }
  }
}

// Silence never turns into power. It only turns into an outage in a short gap between `off` rows.
pub spec fn keeps_silence(record: Record, reported: Reported) -> Bool {
  every moment: Moment {
    if record.span.from <= moment <= record.span.to {
      says(reported.ended, record.power, moment)
        or (record.power is :off and any from: Moment {
          any to: Moment {
            from < moment <= to and truth.is_short_gap(from, to, reported)
          }
        })
    }
  }
}

pub spec fn is_part_of(row: Record, whole: Record) -> Bool {
  row.power == whole.power and whole.span.from <= row.span.from and row.span.to <= whole.span.to
}

// An outage is judged whole, and power is judged a row at a time.
pub spec fn is_judged_as(row: Record, record: Record) -> Bool {
  if row.power is :off { is_part_of(row, record) } else { row == record }
}

// The row, or the outage that it's part of, was kept or was set aside.
pub spec fn accounts_for(kept: [Record], set_aside: [SetAside], row: Record) -> Bool {
  (any record in kept { is_judged_as(row, record) })
    or any aside in set_aside { is_judged_as(row, aside.record) }
}

fn shows_power(span: Span, cut: Span, error: ClockError) -> Bool {
  agreement.rules_out(Record { power: :on, span }, cut, error)
}

// Each row's ends may be out by the clock error, so a brief operation can fall between two rows of
// power that touch or overlap. Joined, they'd show power during it, though neither of them does.
// Any fuse counts, since the meter may not be where it's drawn.
fn could_hide_blink(log: FuseLog, first: Span, second: Span, error: ClockError) -> Bool {
  claim result or every operation in log.operations {
    if second.from <= first.to
        and shows_power(Span { ..first, to: max(first.to, second.to) }, operation.open, error) {
      shows_power(first, operation.open, error) or shows_power(second, operation.open, error)
    }
  }

  both = Span { ..first, to: max(first.to, second.to) }
  log.opened_about(first.to, error).any(operation => {
    shows_power(both, operation.open, error)
      and not shows_power(first, operation.open, error)
      and not shows_power(second, operation.open, error)
  })
}

spec fn shows_no_more(log: FuseLog, whole: Span, pieces: [Span], error: ClockError) -> Bool {
  every operation in log.operations {
    if shows_power(whole, operation.open, error) {
      any piece in pieces { shows_power(piece, operation.open, error) }
    }
  }
}

// Joins the times with power that overlap or touch, unless that could hide a blink.
fn join_unless_blinked(log: FuseLog, take powered: List<Span>, error: ClockError) -> List<Span> {
  claim every moment: Moment {
    if spans.includes(result, moment) { spans.includes(old powered, moment) }
  }

  claim every span in old powered {
    any whole in result { whole.covers(span) }
  }

  claim every whole in result {
    any span in old powered { whole.covers(span) }
  }

  // Joining rules out no operation that the rows allow.
  claim every whole in result { shows_no_more(log, whole, old powered, error) }

  powered.sort_by(span => (span.from, span.to, span.offset))
  var joined = List<Span>()
  for at, span in powered {
    invariant every whole in joined { at > 0 and whole.from <= powered[at - 1].from }
    invariant every done in powered[..at] {
      any whole in joined { whole.covers(done) }
    }

    if edit joined.last() is some(last)
        and span.from <= last.to
        and not could_hide_blink(log, last, span, error) {
      last.to = max(last.to, span.to)
    } else {
      joined.push(span)
    }
  }

  joined
}

pub spec fn shows_no_power(records: [Record], cut: Span, error: ClockError) -> Bool {
  every record in records {
    record.power is :off or not agreement.rules_out(record, cut, error)
  }
}

// Power is joined only once its rows have been judged, so that one bad hourly reading doesn't spoil
// a month of them. The outages come first in the result.
pub fn join_power(log: FuseLog, judged: [Record], error: ClockError) -> List<Record> {
  claim every record in result { adds_nothing(record, judged) }
  claim every record in result {
    any row in judged {
      if record.power is :off { row == record } else { is_part_of(row, record) }
    }
  }

  claim every row in judged {
    any record in result { is_part_of(row, record) }
  }

  // Joining rules out no place that the rows allow.
  claim every place in log.places.items {
    if every row in judged { agreement.agrees(place.cuts(), row, error) } {
      every record in result { agreement.agrees(place.cuts(), record, error) }
    }
  }

  claim every place in log.places.items {
    every cut in place.cuts() {
      if shows_no_power(judged, cut, error) { shows_no_power(result, cut, error) }
    }
  }

  spec pieces = spans_of(judged, :on)
  powered = join_unless_blinked(log, spans_of(judged, :on), error)

  // Each cut is a logged operation that no row rules out, so the joined rows don't either.
  prove every piece in pieces { judged.has(Record { power: :on, span: piece }) }
  prove every place in log.places.items {
    if every row in judged { agreement.agrees(place.cuts(), row, error) } {
      every span in powered {
        every cut in place.cuts() { not shows_power(span, cut, error) }
      }
    }
  }

  judged.filter(record => record.power is :off) + powered.map(span => Record { power: :on, span })
}

// Returns the gaps that an outage is read as running on through. Some may be repeated.
fn short_gaps(reported: Reported) -> List<Span> {
  claim every gap in result { truth.is_short_gap(gap.from, gap.to, reported) }
  claim every from: Moment {
    every to: Moment {
      if truth.is_short_gap(from, to, reported) {
        any gap in result { gap.from == from and gap.to == to }
      }
    }
  }

  ended = spans_of(reported.ended, :off)
  starting = ended + spans_of(reported.unended, :off)
  short = spans.gaps_before(starting, ended, max_gap)

  prove every from: Moment {
    every to: Moment {
      if truth.is_short_gap(from, to, reported) {
        any gap in short { gap.from == from and gap.to == to }
      }
    }
  } by {
    prove any span in ended { span.to == from }
    prove any span in starting { span.from == to }
  }

  // An unended `off` row in the gap doesn't keep the outage from being judged whole.
  spans.clear_of(short, reported.ended.map(row => row.span) + spans_of(reported.unended, :on))
}

spec fn has_every_outage(outages: [Span], reported: Reported) -> Bool {
  every outage: Span {
    if truth.is_joined_outage(outage, reported) {
      any span in outages { span.from == outage.from and span.to == outage.to }
    }
  }
}

fn join_outages(reported: Reported) -> Timeline {
  claim every outage in result.spans { truth.is_joined_outage(outage, reported) }
  claim every outage in result.spans {
    keeps_silence(Record { power: :off, span: outage }, reported)
  }

  claim every row in reported.ended {
    if row.power is :off {
      any outage in result.spans { outage.covers(row.span) }
    }
  }

  claim has_every_outage(result.spans, reported)

  outages = Timeline(spans_of(reported.ended, :off) + short_gaps(reported))
  prove every outage in outages.spans { truth.is_joined_outage(outage, reported) }
  prove every outage: Span {
    if truth.is_joined_outage(outage, reported) {
      any span in outages.spans { span.from == outage.from and span.to == outage.to }
    }
  } by {
    prove any span in outages.spans { span.from <= outage.from <= span.to }
    if outages.spans.find_where(span => span.from <= outage.from <= span.to) is some(at) {
      truth.touching_outages_are_one(outage, outages.spans[at], reported)
    }
  }

  outages
}

// The moments at which the `off` rows with no end start.
fn unended_starts(reported: Reported) -> Timeline {
  claim every start in result.spans {
    start.from == start.to
      and any row in reported.unended { row.power is :off and row.span.from == start.from }
  }

  Timeline(spans_of(reported.unended, :off).map(span => Span { ..span, to: span.from }))
}

// The record is one of the meter's rows of power, or the whole of one of its outages.
pub spec fn is_as_reported(record: Record, reported: Reported) -> Bool {
  match record.power {
    :off => truth.is_joined_outage(record.span, reported)
    :on => reported.ended.has(record)
  }
}

spec fn has_outage_during(rows: Reported, span: Span) -> Bool {
  (any outage: Span {
    truth.is_joined_outage(outage, rows) and outage.overlaps(span)
  }) or any row in rows.unended { row.power is :off and span.from < row.span.from < span.to }
}

spec fn has_power_during(rows: [Record], span: Span) -> Bool {
  any row in rows { row.power is :on and span.overlaps(row.span) }
}

fn overlapped_by_power(outages: Timeline, reported: Reported) -> List<Bool> {
  claim result.size == outages.spans.size
  claim every at, span in outages.spans {
    result[at]
      == (has_power_during(reported.ended, span) or has_power_during(reported.unended, span))
  }

  outages.overlapped_by(spans_of(reported.ended, :on) + spans_of(reported.unended, :on))
}

pub spec fn is_contradicted(record: Record, reported: Reported) -> Bool {
  span = record.span
  is_as_reported(record, reported) and match record.power {
    :off => has_power_during(reported.ended, span) or has_power_during(reported.unended, span)
    :on => has_outage_during(reported, span)
  }
}

pub data Reconciled {
  kept: List<Record>,
  set_aside: List<SetAside>,
  // Each of the meter's outages, and whether it was set aside as contradicted.
  outages: List<Span>,
  is_contradicted: List<Bool>,
}

// It has all of the outages that the rows describe and no others, and says which are contradicted.
pub spec fn lists_outages(joined: Reconciled, reported: Reported) -> Bool {
  opaque
  joined.is_contradicted.size == joined.outages.size
    and (every at, span in joined.outages {
      truth.is_joined_outage(span, reported)
        and joined.is_contradicted[at] == is_contradicted(Record { power: :off, span }, reported)
    })
    and has_every_outage(joined.outages, reported)
}

// Joins the rows that describe one outage, and sets aside both sides of a contradiction. Rows of
// power are kept as they were written. A row with no end is set aside, but it still contradicts
// what runs through its start.
pub fn reconcile(meter: Str, reported: Reported) -> Reconciled {
  claim every record in result.kept { keeps_silence(record, reported) }
  claim every record in result.kept { is_as_reported(record, reported) }
  claim every aside in result.set_aside {
    match aside.reason {
      :no_end => reported.unended.has(aside.record)
      :contradicted => is_contradicted(aside.record, reported)
      else => false
    }
  }

  claim lists_outages(result, reported)
  claim every row in reported.ended { accounts_for(result.kept, result.set_aside, row) }
  claim every row in reported.unended {
    any aside in result.set_aside { aside.record == row and aside.reason is :no_end }
  }

  outages = join_outages(reported)
  unended_outages = unended_starts(reported)
  has_power = overlapped_by_power(outages, reported)

  var kept = List<Record>()
  var set_aside = reported.unended.map(record => SetAside { meter, record, reason: :no_end })

  // An outage is judged whole, since a part of one might pair with the wrong fuse.
  for at, span in outages.spans {
    invariant every done in outages.spans[..at] {
      accounts_for(kept, set_aside, Record { power: :off, span: done })
    }

    record = Record { power: :off, span }
    if has_power[at] {
      set_aside.push(SetAside { meter, record, reason: :contradicted })
    } else {
      kept.push(record)
    }
  }

  for at, record in reported.ended {
    invariant every position, row in reported.ended {
      if row.power is :off or position < at { accounts_for(kept, set_aside, row) }
    }

    if record.power is :off { continue }
    if outages.overlaps(record.span) or unended_outages.overlaps(record.span) {
      set_aside.push(SetAside { meter, record, reason: :contradicted })
    } else {
      kept.push(record)
    }
  }

  Reconciled { kept, set_aside, outages: outages.spans, is_contradicted: has_power }
}
