// Decides whether one of a meter's records could have been made at a given place.
//
// A place is described by its `cuts`: the times that any fuse between it and the substation was
// open, in any order. Cuts are on the fuse log's clock, and records are on the meter's.

import ./spans { Span }

// How far a meter's time for an event may be from the fuse log's, in either direction.
pub type ClockError = Duration where it >= 0s

pub type Power = off | on

// A meter says that its power was off, or on, for the whole span. Silence has no record.
pub data Record { power: Power, span: Span }

pub fn is_near(a: Moment, b: Moment, error: ClockError) -> Bool { -error <= a - b <= error }

// A blink this short could pass for the start or the end of any operation near it.
pub fn is_too_brief(outage: Span, error: ClockError) -> Bool { outage.length() <= error * 2 }

// Whether the span shares some time with the cut, however its clock is shifted within the error.
pub fn surely_overlaps(span: Span, cut: Span, error: ClockError) -> Bool {
  span.to - cut.from > error and cut.to - span.from > error
}

fn is_surely_during(moment: Moment, cut: Span, error: ClockError) -> Bool {
  moment - cut.from > error and cut.to - moment > error
}

// Whether each cut that ends partway through the outage has another to take over from it. The end
// of one and the start of the next may each be out by the error.
fn is_unbroken(cuts: [Span], outage: Span, error: ClockError) -> Bool {
  cuts.all(cut => {
    ends_partway = outage.from - cut.to <= error and outage.to - cut.to > error
    not ends_partway or cuts.any(next => next.to > cut.to and next.from - cut.to <= error * 2)
  })
}

// Whether the cuts account for the whole outage. In a storm that may take several of them.
pub fn explains(cuts: [Span], outage: Span, error: ClockError) -> Bool {
  cuts.any(cut => is_near(cut.from, outage.from, error))
    and cuts.any(cut => is_near(cut.to, outage.to, error))
    // The meter can't have lost power, or got it back, while one of its fuses stayed open.
    and not cuts.any(cut => is_surely_during(outage.from, cut, error))
    and not cuts.any(cut => is_surely_during(outage.to, cut, error))
    and is_unbroken(cuts, outage, error)
}

pub fn agrees(cuts: [Span], record: Record, error: ClockError) -> Bool {
  match record.power {
    :off => explains(cuts, record.span, error)
    :on => not cuts.any(cut => surely_overlaps(record.span, cut, error))
  }
}
