fn layer(length: units.Term, unit: Str) -> Layer {
  Layer { name: "a", frames: [length], unit: units.parse_tick(unit), stretch: :locked }
}

fn shown(count: Int, unit: Str) -> Text { "{Span.of(count, units.parse_tick(unit))}" }

test "loops in different units repeat together" {
  expect "{repeat_time([layer(8, "12fps")])}" == "666.667 ms"
  expect "{repeat_time([layer(8, "12fps"), layer(40, "60hz")])}" == "666.667 ms"
  expect "{repeat_time([layer(8, "12fps"), layer(700, "1ms"), layer(45, "60hz")])}" == "42 s"
  expect "{repeat_time([layer(30, "29.97fps"), layer(1, "1s")])}" == "16 min 40 s"
}

test "a wait that no Int holds is still exact" {
  layers = [1009, 1013, 1019, 1021, 1031, 1033, 1039].map(length => layer(length, "1ms"))
  expect "{repeat_time(layers).rounded(1000, :nearest)}" == "1176725248561336814651"
}

type Small = Int where 1 <= it <= 12

test "the repeat time is the first moment that ends every loop" (a: Small, b: Small, c: Small) {
  var at = 1  // In steps of 1/600 s.
  while at % (a * 50) != 0 or at % (b * 10) != 0 or at % (c * 6) != 0 { at += 1 }
  layers = [layer(a, "12fps"), layer(b, "60hz"), layer(c * 10, "1ms")]
  expect "{repeat_time(layers)}" == shown(at, "600hz")
}
