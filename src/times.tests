import ./samples { at, london }

fn span_in_london(start: Str, end: Str) -> Span {
  Span { start: parse_time(london(), start), end: parse_time(london(), end) }
}

test "a window is an hour shorter or longer when the clocks change" {
  spring = span_in_london("2027-03-27 22:00", "2027-03-28 04:00")
  autumn = span_in_london("2027-10-30 22:00", "2027-10-31 04:00")
  expect spring.end - spring.start == 5 * 60 and autumn.end - autumn.start == 7 * 60
}

test "a time that the clocks skip or repeat isn't guessed at" {
  expect parse_time(london(), "2027-03-28 01:30") fails Unreadable {
    message: "the clocks skip that time",
  }

  expect parse_time(london(), "2027-10-31 01:30") fails Unreadable {
    message: "the clocks show that time twice, so add +0100 or +0000",
  }

  repeated = span_in_london("2027-10-31 01:30 +0100", "2027-10-31 01:30 +0000")
  expect repeated.end - repeated.start == 60
}

test "what isn't a time is refused" {
  text = each(
    "",
    "22:00",
    "2027-02-29 22:00",
    "2027-01-09 24:00",
    "2027-01-09 22:00:30",
    "2027-01-09 22",
    "2027-01-09 10:00 pm",
    "1969-01-01 00:00",
  )
  expect parse_time(london(), text) fails Unreadable { .. }
}

test "any time reads back as it's written" (any_time: Instant) {
  expect parse_time(london(), typed_time(london(), any_time)) == any_time
}

test "a deadline names the zone only on a night when the clocks change" {
  local = london()
  expect short_time(local, Span { start: at(22), end: at(2) }, at(1, 30)) == "Sun 01:30"

  window = span_in_london("2027-10-30 22:00", each("2027-10-31 04:00", "2027-10-31 01:45 +0100"))
  expect short_time(local, window, window.start + 210) == "Sun 01:30 BST"
  expect short_time(local, window, window.start + 270) == "Sun 01:30 GMT"
  expect typed_time(local, window.start + 270) == "2027-10-31 01:30 +0000"
}

test "a repeated hour names the zone even if the window starts and ends in winter" {
  local = london()
  window = span_in_london("2027-03-01 22:00", "2027-11-01 04:00")
  repeated = span_in_london("2027-10-31 01:30 +0100", "2027-10-31 01:30 +0000")
  expect short_time(local, window, repeated.start) == "2027-10-31 01:30 BST"
  expect short_time(local, window, repeated.end) == "2027-10-31 01:30 GMT"
}

test "a time that's far from the window has its date" {
  local = london()
  window = Span { start: at(22), end: at(2) }
  expect short_time(local, window, at(22) + week) == "2027-01-16 22:00"
  expect short_time(local, window, -1) == "out of range"
}

test "durations are in minutes or hours" {
  expect parse_duration(each("90", " 90m ", "1h30", "1H 30m")) == 90
  expect parse_duration(
    each("", "h", "m", "-5", "1.5h", "1:30", "9999h", "99999999999999999999h")
  ) fails Unreadable { .. }
  expect [0, 60, 65, -5].map(minutes => duration_text(minutes)) == ["0m", "1h", "1h05m", "-5m"]
}

test "any duration reads back as it's written" (minutes: Minutes) {
  expect parse_duration(duration_text(minutes)) == minutes
}
