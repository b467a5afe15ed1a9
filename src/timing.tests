import ./periods { menu_of, periods_of }
import ./search { Menu }
import ./shorthand { layer_of }

test "a locked layer has one timing" {
  expect menu_of("1 2 at 12fps", "locked", "60hz") == Menu { shortest: 15, scores: [0] }
  expect frame_ticks(layer_of("1 2 at 12fps", "locked"), units.parse_tick("60hz"), 15) == [5, 10]
}

test "a stretch of 0% keeps the loop's length, but lets frames be rounded" {
  expect periods_of("3x1 at 12fps", "stretch 0%", "10ms") == (25, 25)
  expect frame_ticks(layer_of("3x1 at 12fps", "stretch 0%"), units.parse_tick("10ms"), 25)
    == [9, 8, 8]
}

test "beside a slack frame, a half goes up and no frame gets less than a tick" {
  period = each(20..=28)
  drawn = layer_of("24 25 26 3 160 ms", "stretch 20%; slack 5")
  expect frame_ticks(drawn, units.parse_tick("10ms"), period) == [2, 3, 3, 1, period - 9]
}
