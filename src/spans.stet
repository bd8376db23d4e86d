// Stretches of time, such as an outage or the time that a fuse was open.

import time

// The offset from UTC is the one that `from` was written in. It's only used to show the span.
pub data Span { from: Moment, to: Moment, offset: time.Offset = 0 } where from <= to

pub fn Span.length(self) -> Duration { @to - @from }
