fn with_long(long_passes: Int, passes: Int) -> FittedLayer {
  FittedLayer {
    ticks: [1],
    passes,
    long_ticks: if long_passes > 0 { [2] } else { [] },
    long_passes,
  }
}

test "k long passes of n are those at j × n ÷ k" {
  for passes in 1..=40 {
    for long_passes in 0..passes {
      fitted = with_long(long_passes, passes)
      expect List.filled_by(passes, pass => pass).filter(pass => fitted.is_long(pass))
        == List.filled_by(long_passes, j => j * passes / long_passes)
    }
  }
}

test "the most passes that a limit can hold don't overflow" {
  passes = 1_000_000_000_000_000_000
  fitted = with_long(passes - 1, passes)
  expect fitted.is_long(passes - 2) and not fitted.is_long(passes - 1)
}
