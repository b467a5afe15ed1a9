fn with_long(long_loops: Int, loops: Int) -> FittedLayer {
  FittedLayer { ticks: [1], loops, long_ticks: if long_loops > 0 { [2] } else { [] }, long_loops }
}

test "k long passes of n are those at j × n ÷ k" {
  for loops in 1..=40 {
    for long_loops in 0..loops {
      fitted = with_long(long_loops, loops)
      expect List.filled_by(loops, pass => pass).filter(pass => fitted.is_long(pass))
        == List.filled_by(long_loops, j => j * loops / long_loops)
    }
  }
}

test "the most passes that a limit can hold don't overflow" {
  loops = 1_000_000_000_000_000_000
  fitted = with_long(loops - 1, loops)
  expect fitted.is_long(loops - 2) and not fitted.is_long(loops - 1)
}
