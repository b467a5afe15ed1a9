fn layer(length: units.Term, unit: Str) -> Layer {
  Layer { name: "a", frames: [length], unit: units.parse_tick(unit), stretch: :locked }
}

fn shown(count: Int, unit: Str) -> Text { "{Span.of(count, units.parse_tick(unit))}" }

test "a span is printed in units that suit its size" {
  expect shown(0, "1ms") == "0 ms"
  expect shown(100, "1ms") == "100 ms"
  expect shown(1, "60hz") == "16.667 ms"
  expect shown(12, "12fps") == "1 s"
  expect shown(8400, "1ms") == "8.4 s"
  expect shown(3_600_500, "1ms") == "1 h 0.5 s"
  expect shown(599_999, "0.1ms") == "1 min"
  expect shown(24 * 367, "1h") == "1 year 2 days"
}

test "a span may be rounded either way, unless it's exact" {
  (count, unit, down, up) = each(
    (1, "60hz", "16.666 ms", "16.667 ms"),
    (62, "60hz", "1.033 s", "1.034 s"),
    (599_991, "0.1ms", "59.999 s", "1 min"),
    (8400, "1ms", "8.4 s", "8.4 s"),
  )
  time = Span.of(count, units.parse_tick(unit))
  expect time.rounded_text(:down) == down and time.rounded_text(:up) == up
}

test "a column has decimal places only if its unit needs them" {
  expect milliseconds_for_column(10, units.parse_tick("10ms")) == "100"
  expect milliseconds_for_column(0, units.parse_tick("10ms")) == "0"
  expect milliseconds_for_column(3, units.parse_tick("60hz")) == "50.000"
}

test "loops in different units repeat together" {
  expect "{repeat_time([layer(8, "12fps")])}" == "666.667 ms"
  expect "{repeat_time([layer(8, "12fps"), layer(40, "60hz")])}" == "666.667 ms"
  expect "{repeat_time([layer(8, "12fps"), layer(700, "1ms"), layer(45, "60hz")])}" == "42 s"
  expect "{repeat_time([layer(30, "29.97fps"), layer(1, "1s")])}" == "16 min 40 s"
}

test "a wait that no Int holds is still exact" {
  layers = [1009, 1013, 1019, 1021, 1031, 1033, 1039].map(length => layer(length, "1ms"))
  expect "{repeat_time(layers).rounded(1000)}" == "1176725248561336814651"
}

type Small = Int where 1 <= it <= 12

test "the repeat time is the first moment that ends every loop" (a: Small, b: Small, c: Small) {
  var at = 1  // In steps of 1/600 s.
  while at % (a * 50) != 0 or at % (b * 10) != 0 or at % (c * 6) != 0 { at += 1 }
  layers = [layer(a, "12fps"), layer(b, "60hz"), layer(c * 10, "1ms")]
  expect "{repeat_time(layers)}" == shown(at, "600hz")
}
