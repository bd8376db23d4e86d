import ./samples { span }

test "a long item is found near its end, and the short ones that it outlasts aren't" {
  spans = [span(0, 95), span(10, 20), span(90, 94), span(150, 160), span(205, 210), span(206, 207)]
  var added = with_room<Span>(spans.size)
  for next in spans { added.add(next) }

  indexed = each(added, of(spans.reversed()))
  expect indexed.near(span(100, 200), 5m) == [span(0, 95), span(150, 160), span(205, 210)]
  expect indexed.map_near(span(100, 200), 5m, found => found.length()) == [95m, 10m, 5m]
  expect indexed.any_near(span(100, 200), 5m, found => found == span(0, 95))
  expect not indexed.any_near(span(100, 200), 5m, found => found == span(90, 94))
}
