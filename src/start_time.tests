test "a start time is written as in the files, and keeps its offset" {
  expect StartTime.read("1970-01-01T01:00:00Z") == StartTime { moment: Moment.epoch() + 1h }

  local = StartTime { moment: Moment.epoch() + 1h, offset: -360 }
  expect StartTime.read(each("1969-12-31T19:00:00-06:00", "1969-12-31 19:00:00-06:00")) == local
  expect StartTime.read("{local}") == local
}

test "anything else isn't a start time" {
  expect StartTime.read(each("", "2026-04-01", "2026-04-01T00:00:00", "2026-02-30T00:00:00Z", "5m"))
    is none
}
