// The time that the check starts from.

import time
import ./spans { Span }

// The offset from UTC is the one that it was given in. It's only used to show the time.
pub data StartTime { moment: Moment, offset: time.Offset = 0 }

// Gives it in the form of the list's other times.
pub fn StartTime.describe(self) -> Text {
  Span { from: @moment, to: @moment, offset: @offset }.describe()
}

pub StartTime is Shown {
  fn text(self) -> Text { time.Timestamp.of(@moment).format_with_offset(@offset) }
}

pub StartTime is FromText {
  misfit = "needs a time with a UTC offset, such as 2026-03-02T14:05:00-06:00"

  fn read(text: Str) -> StartTime? {
    (timestamp, offset) = time.Timestamp.parse_zoned(text) catch _ { return none }
    StartTime { moment: timestamp.moment(), offset }
  }
}
