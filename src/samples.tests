// Short ways to write the values that several modules' tests use.

import ./agreement { Record }
import ./spans { Span }

// The times are in minutes from the start of 1970.
pub fn span(from: Int, to: Int) -> Span {
  Span { from: Moment.epoch() + from * 1m, to: Moment.epoch() + to * 1m }
}

pub fn off(from: Int, to: Int) -> Record { Record { power: :off, span: span(from, to) } }
pub fn on(from: Int, to: Int) -> Record { Record { power: :on, span: span(from, to) } }
