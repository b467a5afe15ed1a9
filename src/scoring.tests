import ./periods { menu_of }

test "a score is the mean squared relative change" {
  percent_squared = score_scale / 10_000
  expect menu_of("100 ms", "stretch 10%", "10ms").scores
    == [100 * percent_squared, 0, 100 * percent_squared]
  expect menu_of("100 100 ms", "stretch 5%", "10ms").scores
    == [50 * percent_squared, 0, 50 * percent_squared]
}

test "the same stretch scores the same, however many frames share it" {
  expect menu_of("7x30 ms", "stretch 33.4%", "10ms").scores[0]
    == menu_of("210 ms", "stretch 33.4%", "10ms").scores[0]
}
