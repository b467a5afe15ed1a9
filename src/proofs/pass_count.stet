// Why the middle of two mean passes tells which of them is nearer to the drawn loop.
part of pass_count

proof fn midpoint_decides(length: Int, layer: Layer, tick: Seconds, fewer: Int, more: Int) {
  require length >= 1, 1 <= fewer < more

  spec drawn = layer.frames.sum() * (layer.unit.numerator * tick.denominator)
  spec whole = length * (tick.numerator * layer.unit.denominator)
  claim (2 * drawn > whole * (fewer + more) / (fewer * more))
    == (total_gap(length, layer, tick, fewer) * more < total_gap(length, layer, tick, more) * fewer)
}
