// Decides whether one of a meter's records could have been made at a given place.
//
// A place is described by its `cuts`: the times that any fuse between it and the substation was
// open, in any order. Cuts are on the fuse log's clock, and records are on the meter's.

import ./spans { Span }

// How far a meter's time for an event may be from the fuse log's, in either direction.
pub type ClockError = Duration where it >= 0s

pub type Power = off | on

// A meter says that its power was off, or on, for the whole span. Silence has no record.
pub data Record { power: Power, span: Span }

pub fn is_near(a: Moment, b: Moment, error: ClockError) -> Bool { -error <= a - b <= error }

// A blink this short could pass for the start or the end of any operation near it.
pub fn is_too_brief(outage: Span, error: ClockError) -> Bool { outage.length() <= error * 2 }

// Whether from..=to shares some time with the cut, however it's shifted within the error.
fn surely_overlaps(from: Moment, to: Moment, cut: Span, error: ClockError) -> Bool {
  to - cut.from > error and cut.to - from > error
}

// Whether the record shows that the meter had power during the cut. An outage shows that at its
// ends, since a meter can't lose power, or get it back, while one of its fuses stays open.
pub fn rules_out(record: Record, cut: Span, error: ClockError) -> Bool {
  from = record.span.from
  to = record.span.to
  match record.power {
    :on => surely_overlaps(from, to, cut, error)
    :off => surely_overlaps(from, from, cut, error) or surely_overlaps(to, to, cut, error)
  }
}

// Whether each cut that ends partway through the outage has another to take over from it. The end
// of one and the start of the next may each be out by the error.
fn is_unbroken(cuts: [Span], outage: Span, error: ClockError) -> Bool {
  cuts.all(cut => {
    ends_partway = outage.from - cut.to <= error and outage.to - cut.to > error
    not ends_partway or cuts.any(next => next.to > cut.to and next.from - cut.to <= error * 2)
  })
}

// Whether the cuts account for the whole outage. In a storm that may take several of them.
pub fn explains(cuts: [Span], outage: Span, error: ClockError) -> Bool {
  cuts.any(cut => is_near(cut.from, outage.from, error))
    and cuts.any(cut => is_near(cut.to, outage.to, error))
    and not cuts.any(cut => rules_out(Record { power: :off, span: outage }, cut, error))
    and is_unbroken(cuts, outage, error)
}

pub fn agrees(cuts: [Span], record: Record, error: ClockError) -> Bool {
  match record.power {
    :off => explains(cuts, record.span, error)
    :on => not cuts.any(cut => rules_out(record, cut, error))
  }
}
