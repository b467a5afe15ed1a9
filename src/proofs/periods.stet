// Why every timing that a layer allows adds up to an allowed period.
part of periods

pub proof fn period_is_allowed(layer: Layer, tick: Seconds, ticks: [Int]) {
  require allows(layer, tick, ticks)
  claim allows_period(layer, tick, ticks.sum())

  if layer.slack is some(slack) { allowed_is_slack_timing(layer, tick, slack, ticks) }
  if layer.stretch is :locked {
    sums_agree(
      ticks,
      layer.frames,
      tick.numerator * layer.unit.denominator,
      layer.unit.numerator * tick.denominator,
    )
  }
}

// Timings that last equally long frame by frame last equally long in all.
pub proof fn sums_agree(ticks: [Int], frames: [Term], per_tick: Int, per_unit: Int) {
  require ticks.size == frames.size
  require every at in 0..ticks.size { ticks[at] * per_tick == frames[at] * per_unit }
  claim ticks.sum() * per_tick == frames.sum() * per_unit

  if ticks.size > 0 {
    sums_agree(ticks[..ticks.size - 1], frames[..ticks.size - 1], per_tick, per_unit)
  }
}

proof fn sum_is_multiple(frames: [Term], per_unit: Int, per_tick: Int) {
  require per_unit >= 1, per_tick >= 1, every length in frames { length * per_unit % per_tick == 0 }
  claim frames.sum() * per_unit % per_tick == 0

  if frames.last() is some(last) {
    spec rest = frames[..frames.size - 1]
    sum_is_multiple(rest, per_unit, per_tick)
  }
}
