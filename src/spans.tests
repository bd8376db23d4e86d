import ./samples { span }

type Minute = Int where 0 <= it <= 12

fn between(ends: (Minute, Minute)) -> Span { span(min(ends.0, ends.1), max(ends.0, ends.1)) }

fn has_moment(spans: [Span], moment: Moment) -> Bool {
  spans.any(each_one => each_one.from <= moment <= each_one.to)
}

test "spans that overlap or touch are joined" {
  expect Timeline([span(31, 40), span(10, 30), span(0, 10), span(12, 15)]).spans
    == [span(0, 30), span(31, 40)]
}

test "a timeline has the moments of its spans and no others" (
  ends: List<(Minute, Minute)>,
  probe: (Minute, Minute),
) {
  spans = ends.map(between)
  timeline = Timeline(spans)
  for half_minutes in 0..=24 {
    moment = Moment.epoch() + half_minutes * 30s
    expect has_moment(timeline.spans, moment) == has_moment(spans, moment)
  }

  expect timeline.overlaps(between(probe))
    == timeline.spans.any(joined => joined.overlaps(between(probe)))
  expect timeline.overlapped_by([between(probe)])
    == timeline.spans.map(joined => joined.overlaps(between(probe)))
}

test "a span is shown in the offset that it was written in" {
  expect span(60, 61).describe() == "1970-01-01 01:00:00 to 01:01:00 UTC"
  expect Span { ..span(60, 600), offset: -210 }.describe()
    == "1969-12-31 21:30:00 to 1970-01-01 06:30:00 UTC-03:30"
  expect Span { ..span(60, 60), offset: 60 }.describe() == "1970-01-01 02:00:00 UTC+01:00"
}
