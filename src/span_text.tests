test "a span is printed in units that suit its size" {
  expect shown(0, "1ms") == "0 ms"
  expect shown(100, "1ms") == "100 ms"
  expect shown(1, "60hz") == "16.667 ms"
  expect shown(12, "12fps") == "1 s"
  expect shown(8400, "1ms") == "8.4 s"
  expect shown(3_600_500, "1ms") == "1 h 0.5 s"
  expect shown(599_999, "0.1ms") == "1 min"
  expect shown(24 * 367, "1h") == "1 year 2 days"
}

test "a span may be rounded either way, unless it's exact" {
  (count, unit, down, up) = each(
    (1, "60hz", "16.666 ms", "16.667 ms"),
    (62, "60hz", "1.033 s", "1.034 s"),
    (599_991, "0.1ms", "59.999 s", "1 min"),
    (8400, "1ms", "8.4 s", "8.4 s"),
  )
  time = Span.of(count, units.parse_tick(unit))
  expect time.rounded_text(:down) == down and time.rounded_text(:up) == up
}

test "an exact half of the last place goes up" {
  expect shown(1, "0.0005ms") == "0.001 ms" and shown(1, "0.00049ms") == "0 ms"
  expect shown(10_005, "0.1ms") == "1.001 s"
}

test "a column has decimal places only if its unit needs them" {
  expect milliseconds_for_column(10, units.parse_tick("10ms")) == "100"
  expect milliseconds_for_column(0, units.parse_tick("10ms")) == "0"
  expect milliseconds_for_column(3, units.parse_tick("60hz")) == "50.000"
}
