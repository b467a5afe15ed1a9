// Why a layer with a slack frame has just one timing for each period.
//
// The other frames' ticks are settled, so the period settles the slack frame's.
part of slack

pub spec fn is_slack_timing(frames: [Term], slack: Int, steps: Steps, ticks: [Int]) -> Bool {
  0 <= slack < frames.size
    and ticks.size == frames.size
    and every at in 0..frames.size { at == slack or ticks[at] == rounded_ticks(frames[at], steps) }
}

proof fn only_rounded_is_nearest(layer: Layer, tick: Seconds, length: Int, count: Int) {
  require length >= 1
  claim is_nearest(count, tick, length, layer.unit)
    == (count == rounded_ticks(length, steps_for(layer, tick)))
}

proof fn slack_gets_the_rest(frames: [Term], slack: Int, steps: Steps, ticks: [Int], count: Int) {
  require is_slack_timing(frames, slack, steps, ticks), 0 <= count <= frames.size
  claim ticks[..count].sum()
    == others_ticks(frames, slack, steps, count) + if slack < count { ticks[slack] } else { 0 }

  if count > 0 { slack_gets_the_rest(frames, slack, steps, ticks, count - 1) }
}

pub proof fn allowed_is_slack_timing(layer: Layer, tick: Seconds, slack: Size, ticks: [Int]) {
  require layer.slack == slack, allows(layer, tick, ticks)

  spec steps = steps_for(layer, tick)
  claim is_slack_timing(layer.frames, slack, steps, ticks)
  claim ticks[slack] == ticks.sum() - others_ticks(layer.frames, slack, steps, ticks.size)
  claim slack_can_make(layer.frames, slack, steps, ticks.sum())

  prove every at in 0..ticks.size {
    at == slack or ticks[at] == rounded_ticks(layer.frames[at], steps)
  } by {
    only_rounded_is_nearest(layer, tick, layer.frames[at], ticks[at])
  }

  slack_gets_the_rest(layer.frames, slack, steps, ticks, ticks.size)
}

proof fn slack_timing_is_allowed(layer: Layer, tick: Seconds, slack: Size, ticks: [Int]) {
  require layer.slack == slack, allows_period(layer, tick, ticks.sum())
  require is_slack_timing(layer.frames, slack, steps_for(layer, tick), ticks)
  claim allows(layer, tick, ticks)

  spec steps = steps_for(layer, tick)
  slack_gets_the_rest(layer.frames, slack, steps, ticks, ticks.size)

  // Rounding keeps the other frames in rank, and the period is one that keeps the slack frame so.
  prove every one in 0..ticks.size {
    every other in 0..ticks.size {
      if layer.frames[one] > layer.frames[other] { ticks[one] >= ticks[other] }
    }
  }
}

pub proof fn slack_timing_is_gentlest(layer: Layer, tick: Seconds, slack: Size, ticks: [Int]) {
  require layer.slack == slack, allows_period(layer, tick, ticks.sum())
  require is_slack_timing(layer.frames, slack, steps_for(layer, tick), ticks)
  claim is_gentlest(layer, tick, ticks)

  slack_timing_is_allowed(layer, tick, slack, ticks)
  prove every other: List<Int> {
    if allows(layer, tick, other) and other.sum() == ticks.sum() { other == ticks }
  } by {
    allowed_is_slack_timing(layer, tick, slack, other)
  }
}
