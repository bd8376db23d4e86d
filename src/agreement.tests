import ./samples { off, on, span }

test "an outage pairs with a cut when both ends are within the clock error" {
  cuts = [span(100, 200)]
  expect agrees(cuts, off(each(95, 100, 105), each(195, 200, 205)), 5m)
  expect not agrees(cuts, off(each(94, 106), 200), 5m)
  expect not agrees(cuts, off(100, each(194, 206)), 5m)
}

test "with no clock error the times have to be exact" {
  expect agrees([span(100, 200)], off(100, 200), 0s)
  expect not agrees([span(100, 200)], off(101, 200), 0s)
}

test "a place that was never cut off explains no outage" {
  cuts = List<Span>()
  expect not agrees(cuts, off(100, 200), 5m)
  expect agrees(cuts, on(100, 200), 5m)
}

test "overlapping cuts make one long outage" {
  cuts = [span(180, 300), span(100, 200), span(120, 130)]
  expect agrees(cuts, off(100, 300), 5m)
  expect not agrees(cuts, off(100, 200), 5m)
  expect not agrees(cuts, off(180, 300), 5m)
}

test "cuts with a short gap can be one outage or two" {
  cuts = [span(100, 200), span(each(199, 200, 210), 300)]
  expect agrees(cuts, off(100, 300), 5m)
  expect agrees(cuts, off(100, 200), 5m)
  expect agrees(cuts, Record { power: :off, span: cuts[1] }, 5m)
}

test "an outage can't run through a time when the power was back" {
  expect not agrees([span(100, 200), span(211, 300)], off(100, 300), 5m)
  expect not agrees([span(96, 98), span(211, 300)], off(100, 300), 5m)
}

test "power contradicts a cut only if clock error can't account for it" {
  cuts = [span(100, 200)]
  expect agrees(cuts, on(0, 105), 5m) and agrees(cuts, on(195, 300), 5m)
  expect not agrees(cuts, on(0, 106), 5m) and not agrees(cuts, on(194, 300), 5m)
  expect not agrees(cuts, on(150, 150), 5m)
  expect not agrees([span(100, 101)], on(0, 300), 5m)
}

expect is_too_brief(span(100, 110), 5m) and not is_too_brief(span(100, 111), 5m)
