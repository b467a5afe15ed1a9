import ./shorthand { layer_of }
import ./timing { allowed_periods }

fn scores_of(lengths: Str, stretch: Str) -> List<Score> {
  layer = layer_of(lengths, stretch)
  tick = units.parse_tick("10ms")
  menu(layer, tick, allowed_periods(layer, tick, 1000)).scores
}

test "a score is the mean squared relative change" {
  percent_squared = score_scale / 10_000
  expect scores_of("100 ms", "stretch 10%") == [100 * percent_squared, 0, 100 * percent_squared]
  expect scores_of("100 100 ms", "stretch 5%") == [50 * percent_squared, 0, 50 * percent_squared]
}

test "the same stretch scores the same, however many frames share it" {
  expect scores_of("7x30 ms", "stretch 33.4%")[0] == scores_of("210 ms", "stretch 33.4%")[0]
}
