// Decides whether one of a meter's records could have been made at a given place.
//
// A place is described by its `cuts`: the times that any fuse between it and the substation was
// open, in any order. They may be given as the operations themselves. Cuts are on the fuse log's
// clock, and records are on the meter's.

import ./by_time { Timed }
import ./spans { Span }

// How far a meter's time for an event may be from the fuse log's, in either direction.
pub type ClockError = Duration where it >= 0s

pub type Power = off | on

// A meter says that its power was off, or on, for the whole span. Silence has no record.
pub data Record { power: Power, span: Span }

pub Record is Timed {
  fn time(self) -> Span { @span }
}

// Whether they could be one event's times, on the two clocks.
pub fn could_coincide(a: Moment, b: Moment, error: ClockError) -> Bool { -error <= a - b <= error }

// A blink this short could pass for the start or the end of any operation near it.
pub fn is_too_brief(outage: Span, error: ClockError) -> Bool { outage.length() <= error * 2 }

// Whether from..=to shares some time with the cut, however it's shifted within the error.
fn surely_overlaps(from: Moment, to: Moment, cut: Span, error: ClockError) -> Bool {
  to - cut.from > error and cut.to - from > error
}

// Whether the record shows that the meter had power during the cut. An outage shows that at its
// ends, since a meter can't lose power, or get it back, while one of its fuses stays open.
pub fn rules_out(record: Record, cut: Span, error: ClockError) -> Bool {
  from = record.span.from
  to = record.span.to
  match record.power {
    :on => surely_overlaps(from, to, cut, error)
    :off => surely_overlaps(from, from, cut, error) or surely_overlaps(to, to, cut, error)
  }
}

// Whether each cut that ends partway through the outage has another to take over from it. The end
// of one and the start of the next may each be out by the error.
fn is_unbroken(cuts: [any Timed], outage: Span, error: ClockError) -> Bool {
  cuts.all(cut => {
    end = cut.time().to
    ends_partway = outage.from - end <= error and outage.to - end > error
    not ends_partway
      or cuts.any(next => next.time().to > end and next.time().from - end <= error * 2)
  })
}

// Whether the cuts account for the whole outage. In a storm that may take several of them.
pub fn explains(cuts: [any Timed], outage: Span, error: ClockError) -> Bool {
  cuts.any(cut => could_coincide(cut.time().from, outage.from, error))
    and cuts.any(cut => could_coincide(cut.time().to, outage.to, error))
    and not cuts.any(cut => rules_out(Record { power: :off, span: outage }, cut.time(), error))
    and is_unbroken(cuts, outage, error)
}

pub fn agrees(cuts: [any Timed], record: Record, error: ClockError) -> Bool {
  match record.power {
    :off => explains(cuts, record.span, error)
    :on => not cuts.any(cut => rules_out(record, cut.time(), error))
  }
}

// Whether they overlap, or are at most the clock error apart. This is what README.md calls near.
pub fn is_near(cut: Span, span: Span, error: ClockError) -> Bool {
  span.from - cut.to <= error and cut.from - span.to <= error
}

pub proof fn only_near_cuts_matter(cuts: [Span], fewer: [Span], record: Record, error: ClockError) {
  require every cut in fewer { cuts.has(cut) }
  require every cut in cuts {
    if is_near(cut, record.span, error) { fewer.has(cut) }
  }

  claim agrees(fewer, record, error) == agrees(cuts, record, error)
}

// The rest checks that those rules refuse what can't have happened. The lemmas in truth.stet show
// that they accept what did.

// No place agrees with a meter that had power while the place was dark, by more than the error.
pub proof fn dark_place_is_refused(
  cuts: [Span],
  record: Record,
  moment: Moment,
  error: ClockError,
) {
  require record.power is :on and record.span.from <= moment <= record.span.to
  require any cut in cuts {
    cut.from.micros() + error.micros() < moment.micros() < cut.to.micros() - error.micros()
  }

  claim not agrees(cuts, record, error)
}

spec fn is_nearly_open(cut: Span, moment: Moment, error: ClockError) -> Bool {
  cut.from.micros() - error.micros() <= moment.micros() <= cut.to.micros() + error.micros()
}

// No place agrees with a meter that was dark while the place had power, by more than the error.
pub proof fn live_place_is_refused(
  cuts: [Span],
  record: Record,
  moment: Moment,
  error: ClockError,
) {
  require record.power is :off and record.span.from <= moment <= record.span.to
  require every cut in cuts { not is_nearly_open(cut, moment, error) }
  claim not agrees(cuts, record, error)

  if agrees(cuts, record, error) {
    if cuts.find_where(cut => could_coincide(cut.from, record.span.from, error)) is some(first) {
      chain_reaches(cuts, record.span, first, moment, error)
    }
  }
}

// Follows the cuts from one to the next, until one lasts to the moment.
proof fn chain_reaches(cuts: [Span], outage: Span, at: Int, moment: Moment, error: ClockError) {
  require is_unbroken(cuts, outage, error) and 0 <= at < cuts.size and moment <= outage.to
  require outage.from - cuts[at].to <= error and cuts[at].from - moment <= error
  claim any cut in cuts { is_nearly_open(cut, moment, error) }
  decreases moment.micros() - cuts[at].to.micros()

  end = cuts[at].to
  if moment - end > error {
    if cuts.find_where(next => next.to > end and next.from - end <= error * 2) is some(next_at) {
      chain_reaches(cuts, outage, next_at, moment, error)
    }
  }
}
