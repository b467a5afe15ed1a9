// Why the shortest period that ties gives the most equal passes that do.
part of timing

proof fn equal_passes_have_a_period(offered: Menu, length: Int, margin: Int) {
  require length >= 1
  claim every loops in 1..=length {
    if loops_tie(offered, length, margin, loops) and length % loops == 0 {
      offered.ties_for_least(length, margin, length / loops)
    }
  } by {
    search.quotient_divides(length, loops)
  }
}

proof fn best_period_wins(layer: Layer, tick: Seconds, offered: Menu, length: Int, period: Int) {
  require length >= 1, offered.is_best(length, tie_margin(layer), period)
  claim is_best_count(layer, tick, offered, length, length / period)

  search.quotient_divides(length, period)
  equal_passes_have_a_period(offered, length, tie_margin(layer))
  prove every other in 1..=length {
    if loops_tie(offered, length, tie_margin(layer), other) and length % other == 0 {
      other <= length / period
    }
  } by {
    prove period <= length / other
  }
}

proof fn midpoint_decides(length: Int, layer: Layer, tick: Seconds, fewer: Int, more: Int) {
  require length >= 1, 1 <= fewer < more

  spec drawn = layer.frames.sum() * (layer.unit.numerator * tick.denominator)
  spec whole = length * (tick.numerator * layer.unit.denominator)
  claim (2 * drawn > whole * (fewer + more) / (fewer * more))
    == (total_gap(length, layer, tick, fewer) * more < total_gap(length, layer, tick, more) * fewer)

  prove whole * fewer < whole * more
  prove (2 * drawn > whole * (fewer + more) / (fewer * more))
    == (2 * drawn * (fewer * more) > whole * (fewer + more))
}

proof fn winner_beats_all(
  length: Int,
  layer: Layer,
  tick: Seconds,
  first: Int,
  second: Int,
  third: Int,
) {
  require first >= 1, second >= 1, third >= 1
  require wins_tie(length, layer, tick, first, second), wins_tie(length, layer, tick, second, third)
  claim wins_tie(length, layer, tick, first, third)

  ratios_chain(
    total_gap(length, layer, tick, first),
    first,
    total_gap(length, layer, tick, second),
    second,
    total_gap(length, layer, tick, third),
    third,
  )
}

proof fn ratios_chain(a: Int, per_a: Int, b: Int, per_b: Int, c: Int, per_c: Int) {
  require per_a >= 1, per_b >= 1, per_c >= 1
  claim if a * per_b <= b * per_a and b * per_c <= c * per_b {
    a * per_c <= c * per_a
      and if a * per_b < b * per_a or b * per_c < c * per_b { a * per_c < c * per_a }
  }
}
