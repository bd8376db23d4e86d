// Stretches of time, such as an outage or the time that a fuse was open.

import time

// The offset from UTC is the one that `from` was written in. It's only used to show the span.
pub data Span { from: Moment, to: Moment, offset: time.Offset = 0 } where from <= to

pub fn Span.length(self) -> Duration { @to - @from }

// Spans that only touch don't overlap.
pub fn Span.overlaps(self, other: Span) -> Bool { @from < other.to and other.from < @to }

pub fn Span.covers(self, other: Span) -> Bool { @from <= other.from and other.to <= @to }

// Gives both ends in the offset of the start, and the second date only if it's another day.
pub fn Span.describe(self) -> Text {
  from = @from + @offset * 1m
  to = @to + @offset * 1m
  start = "{time.date(from)} {clock_time(from)}"
  if from == to { return "{start} {zone_name(@offset)}" }
  end_date = if time.date(to) == time.date(from) { "" } else { "{time.date(to)} " }
  "{start} to {end_date}{clock_time(to)} {zone_name(@offset)}"
}

fn clock_time(moment: Moment) -> Text {
  clock = time.time_of_day(moment)
  "{clock.hour.zero_pad(2)}:{clock.minute.zero_pad(2)}:{clock.second.zero_pad(2)}"
}

fn zone_name(offset: time.Offset) -> Text {
  if offset == 0 { return "UTC" }
  sign = if offset < 0 { "-" } else { "+" }
  "UTC{sign}{(offset.abs() / 60).zero_pad(2)}:{(offset.abs() % 60).zero_pad(2)}"
}

pub spec fn includes(spans: [Span], moment: Moment) -> Bool {
  any span in spans { span.from <= moment <= span.to }
}

pub spec fn goes_on_from(spans: [Span], moment: Moment) -> Bool {
  any span in spans { span.from <= moment < span.to }
}

pub type Timeline { pub readonly spans: List<Span> }
  // The spans are in order, with a gap between each and the next.
  claim every later in 0..@spans.size {
    every earlier in 0..later { @spans[earlier].to < @spans[later].from }
  }

// Joins the spans that overlap or touch. It never fills a gap, however small.
pub fn Timeline.new(take spans: List<Span>) -> Timeline {
  claim every moment: Moment {
    if includes(result.spans, moment) { includes(old spans, moment) }
  }

  claim every moment: Moment {
    if goes_on_from(result.spans, moment) { goes_on_from(old spans, moment) }
  }

  // No end is invented.
  claim every whole in result.spans {
    (any span in old spans { span.from == whole.from })
      and any span in old spans { span.to == whole.to }
  }

  // No span is lost.
  claim every span in old spans {
    any whole in result.spans { whole.covers(span) }
  }

  spans.sort_by(span => (span.from, span.to, span.offset))
  var joined = List<Span>()
  for at, span in spans {
    invariant every whole in joined { at > 0 and whole.from <= spans[at - 1].from }
    invariant every done in spans[..at] {
      any whole in joined { whole.covers(done) }
    }

    if edit joined.last() is some(last) and span.from <= last.to {
      last.to = max(last.to, span.to)
    } else {
      joined.push(span)
    }
  }

  Timeline { spans: joined }
}

fn Timeline.first_ending_after(self, moment: Moment) -> Int {
  claim 0 <= result <= @spans.size
  claim every at, span in @spans { (span.to <= moment) == (at < result) }

  @spans.partition_point(earlier => earlier.to <= moment)
}

pub fn Timeline.overlaps(self, span: Span) -> Bool {
  claim result == any whole in @spans { whole.overlaps(span) }

  @spans.get(@first_ending_after(span.from)) is some(next) and next.overlaps(span)
}

// Returns, for each of the timeline's spans, whether any one of the others overlaps it.
pub fn Timeline.overlapped_by(self, others: [Span]) -> List<Bool> {
  claim result.size == @spans.size
  claim every at, span in @spans {
    result[at] == any other in others { span.overlaps(other) }
  }

  var is_overlapped = List.filled(@spans.size, false)
  for other in others {
    spec before = is_overlapped
    for at in @first_ending_after(other.from)..@spans.size {
      invariant every position, span in @spans {
        is_overlapped[position] == (before[position] or (position < at and span.overlaps(other)))
      }

      if not @spans[at].overlaps(other) { break }
      is_overlapped[at] = true
    }
  }

  is_overlapped
}

// Returns, for each of the later spans, the gap since the last of the earlier ones to end before
// it, unless that's longer than max_gap.
pub fn gaps_before(later: [Span], earlier: [Span], max_gap: Duration) -> List<Span> {
  claim every gap in result {
    0s < gap.length() <= max_gap
      and (any span in earlier { span.to == gap.from })
      and any span in later { span.from == gap.to }
  }

  claim every next in later {
    every span in earlier {
      if 0s < next.from - span.to <= max_gap {
        any gap in result { span.to <= gap.from and gap.to == next.from }
      }
    }
  }

  stops = earlier.map(span => span.to).sorted()
  later.filter_map(next => {
    stop = try stops[..stops.partition_point(moment => moment < next.from)].last()
    if next.from - stop <= max_gap { Span { from: stop, to: next.from } } else { none }
  })
}

// Returns the gaps that none of the spans overlaps.
pub fn clear_of(gaps: [Span], take spans: List<Span>) -> List<Span> {
  require every gap in gaps { gap.from < gap.to }
  claim every gap: Span {
    result.has(gap) == (gaps.has(gap) and not any span in old spans { span.overlaps(gap) })
  }

  if gaps.is_empty() { return [] }
  timeline = Timeline(spans)
  gaps.filter(gap => not timeline.overlaps(gap))
}
