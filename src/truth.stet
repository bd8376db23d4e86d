// What it means for all of a meter's rows to be true of a place. This is only used in proofs.

import ./agreement { ClockError, Record }
import ./records { Reported }
import ./spans { Span }

spec fn is_within(piece: Span, real: Span, error: ClockError) -> Bool {
  real.from.micros() - error.micros() <= piece.from.micros()
    and piece.to.micros() <= real.to.micros() + error.micros()
}

spec fn is_reported_at(real: Moment, reported: Moment, error: ClockError) -> Bool {
  (reported.micros() - real.micros()).abs() <= error.micros()
}

// An `off` row with no end starts during the span, or as it stops, so the outage may have gone on.
pub spec fn is_left_open(span: Span, rows: Reported) -> Bool {
  any row in rows.unended { row.power is :off and span.from < row.span.from <= span.to }
}

// The meter's `off` rows stop at `from`, and another starts at `to`, at most a second later. That
// row needn't have an end. No `on` row overlaps the gap.
pub spec fn is_short_gap(from: Moment, to: Moment, rows: Reported) -> Bool {
  opaque
  0 < to.micros() - from.micros() <= 1s.micros()
    and (any row in rows.ended { row.power is :off and row.span.to == from })
    and ((any row in rows.ended { row.power is :off and row.span.from == to })
      or any row in rows.unended { row.power is :off and row.span.from == to })
    and (every row in rows.ended { row.span.to <= from or to <= row.span.from })
    and every row in rows.unended {
      row.power is :off or row.span.to <= from or to <= row.span.from
    }
}

// An outage may be written in pieces. Each end of a piece is the outage's own, within the clock
// error, or else another `off` row carries on from it, at once or after a short gap. That row
// needn't have an end. A short gap counts as part of the piece before it, so against the clock
// error, since the rows can't show whether the power came back.
spec fn is_piece_of(piece: Span, real: Span, rows: Reported, error: ClockError) -> Bool {
  is_within(piece, real, error)
    and (every next: Moment {
      if is_short_gap(piece.to, next, rows) { next.micros() <= real.to.micros() + error.micros() }
    })
    and (is_reported_at(real.from, piece.from, error)
      or (any stop: Moment { is_short_gap(stop, piece.from, rows) })
      or any row in rows.ended {
        row.power is :off and row.span.from < piece.from <= row.span.to
      })
    and (is_reported_at(real.to, piece.to, error)
      or is_left_open(piece, rows)
      or (any next: Moment { is_short_gap(piece.to, next, rows) })
      or any row in rows.ended {
        row.power is :off and row.span.from <= piece.to < row.span.to
      })
}

// The place went dark at the start of the span, and stayed dark until its end.
spec fn is_blackout(cuts: [Span], real: Span) -> Bool {
  (any cut in cuts { cut.from == real.from })
    and (any cut in cuts { cut.to == real.to })
    and every cut in cuts {
      cut.to < real.from
        or real.to < cut.from
        or (real.from <= cut.from
          and cut.to <= real.to
          and (cut.to == real.to or any next in cuts { next.from <= cut.to < next.to }))
    }
}

spec fn is_live(cuts: [Span], real: Span) -> Bool {
  every cut in cuts { cut.to <= real.from or real.to <= cut.from }
}

spec fn was_dark(cuts: [Span], piece: Span, rows: Reported, error: ClockError) -> Bool {
  any real: Span {
    is_blackout(cuts, real) and is_piece_of(piece, real, rows, error)
  }
}

spec fn was_live(cuts: [Span], piece: Span, error: ClockError) -> Bool {
  any real: Span { is_live(cuts, real) and is_within(piece, real, error) }
}

// Each row tells of something that happened at the place with these cuts, and each of its ends may
// be out by the clock error. Rows may repeat or overlap, and whole outages may be left out.
pub spec fn is_true_of(cuts: [Span], rows: Reported, error: ClockError) -> Bool {
  every row in rows.ended {
    match row.power {
      :off => was_dark(cuts, row.span, rows, error)
      :on => was_live(cuts, row.span, error)
    }
  }
}

// For example, a meter that rounds a blink down to nothing still tells the truth.
pub proof fn rounded_blink_is_true(before: Span, blink: Span, after: Span, error: ClockError) {
  require before.to == blink.from and after.from == blink.from and blink.length() <= error
  require blink.to <= after.to
  claim is_true_of(
    [blink],
    Reported {
      ended: [
        Record { power: :on, span: before },
        Record { power: :off, span: Span { from: blink.from, to: blink.from } },
        Record { power: :on, span: after },
      ],
    },
    error,
  )

  prove is_blackout([blink], blink)
  prove is_live([blink], before) and is_within(before, before, error)

  restored = Span { from: blink.to, to: after.to }
  prove is_live([blink], restored) and is_within(after, restored, error)
}

// So does one whose export stops an outage at 23:59:59, and goes on with it at 00:00:00.
pub proof fn split_outage_is_true(before: Span, after: Span, error: ClockError) {
  require 0s < after.from - before.to <= 1s
  claim is_true_of(
    [Span { from: before.from, to: after.to }],
    Reported { ended: [Record { power: :off, span: before }, Record { power: :off, span: after }] },
    error,
  )
}

// The outage is some ended `off` rows and the short gaps that follow them, with nothing else
// missing. No other such row or gap touches it.
pub spec fn is_joined_outage(outage: Span, rows: Reported) -> Bool {
  opaque
  (any row in rows.ended { row.power is :off and row.span.from == outage.from })
    and ((any row in rows.ended { row.power is :off and row.span.to == outage.to })
      or any stop: Moment { outage.from <= stop and is_short_gap(stop, outage.to, rows) })
    and (every moment: Moment {
      if outage.from <= moment < outage.to {
        is_off_from(rows.ended, moment) or is_in_short_gap(rows, moment)
      }
    })
    and (every from: Moment {
      every to: Moment {
        if is_short_gap(from, to, rows) and from <= outage.to and outage.from <= to {
          outage.from <= from and to <= outage.to
        }
      }
    })
    and every row in rows.ended {
      if row.power is :off and row.span.from <= outage.to and outage.from <= row.span.to {
        outage.from <= row.span.from and row.span.to <= outage.to
      }
    }
}

spec fn is_off_from(rows: [Record], moment: Moment) -> Bool {
  any row in rows { row.power is :off and row.span.from <= moment < row.span.to }
}

spec fn is_in_short_gap(rows: Reported, moment: Moment) -> Bool {
  any from: Moment {
    any to: Moment { from <= moment < to and is_short_gap(from, to, rows) }
  }
}

// There's just one way to join the rows.
pub proof fn touching_outages_are_one(a: Span, b: Span, rows: Reported) {
  require is_joined_outage(a, rows) and is_joined_outage(b, rows)
  require a.from <= b.to and b.from <= a.to
  claim a.from == b.from and a.to == b.to

  outage_covers(a, b, rows)
  outage_covers(b, a, rows)
}

proof fn outage_covers(a: Span, b: Span, rows: Reported) {
  require is_joined_outage(a, rows) and is_joined_outage(b, rows)
  require a.from <= b.to and b.from <= a.to
  claim a.covers(b)

  // If b started first, one of its rows or gaps would touch a without being part of it.
  if b.from < a.from {
    prove is_off_from(rows.ended, a.from - 1us) or is_in_short_gap(rows, a.from - 1us)
  }
}

// A true row of power agrees with the place.
pub proof fn true_power_agrees(cuts: [Span], rows: Reported, error: ClockError) {
  require is_true_of(cuts, rows, error)
  claim every row in rows.ended {
    every cut in cuts {
      row.power is :off or not agreement.rules_out(row, cut, error)
    }
  }
}

// So does a true outage, even if the clock error has run several real outages together.
pub proof fn joined_outage_agrees(cuts: [Span], rows: Reported, outage: Span, error: ClockError) {
  require is_true_of(cuts, rows, error) and is_joined_outage(outage, rows)
  require not is_left_open(outage, rows)
  claim agreement.explains(cuts, outage, error)

  // A cut that ends partway through ends during some row, whose real outage has the next cut.
  prove every cut in cuts {
    if outage.from - cut.to <= error and outage.to - cut.to > error {
      any next in cuts { next.to > cut.to and next.from - cut.to <= error * 2 }
    }
  } by {
    prove is_off_from(rows.ended, cut.to + error) or is_in_short_gap(rows, cut.to + error)
  }
}
