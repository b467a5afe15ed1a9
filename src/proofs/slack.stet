// Why a layer with a slack frame has just one timing for each period, and its scores no peak.
//
// The other frames' ticks are settled, so the period settles the slack frame's. Its score only
// grows as it gets further from its drawn length.
part of timing

spec fn is_slack_timing(frames: [Term], slack: Int, steps: Steps, ticks: [Int]) -> Bool {
  0 <= slack < frames.size
    and ticks.size == frames.size
    and every at in 0..frames.size { at == slack or ticks[at] == rounded_ticks(frames[at], steps) }
}

proof fn only_rounded_is_nearest(layer: Layer, tick: Seconds, length: Int, count: Int) {
  require length >= 1
  claim is_nearest(count, tick, length, layer.unit)
    == (count == rounded_ticks(length, steps_for(layer, tick)))
}

proof fn slack_gets_the_rest(frames: [Term], slack: Int, steps: Steps, ticks: [Int], count: Int) {
  require is_slack_timing(frames, slack, steps, ticks), 0 <= count <= frames.size
  claim ticks[..count].sum()
    == others_ticks(frames, slack, steps, count) + if slack < count { ticks[slack] } else { 0 }

  if count > 0 { slack_gets_the_rest(frames, slack, steps, ticks, count - 1) }
}

proof fn allowed_is_slack_timing(layer: Layer, tick: Seconds, slack: Size, ticks: [Int]) {
  require layer.slack == slack, allows(layer, tick, ticks)

  spec steps = steps_for(layer, tick)
  claim is_slack_timing(layer.frames, slack, steps, ticks)
  claim ticks[slack] == ticks.sum() - others_ticks(layer.frames, slack, steps, ticks.size)
  claim slack_can_make(layer.frames, slack, steps, ticks.sum())

  prove every at in 0..ticks.size {
    at == slack or ticks[at] == rounded_ticks(layer.frames[at], steps)
  } by {
    only_rounded_is_nearest(layer, tick, layer.frames[at], ticks[at])
  }

  slack_gets_the_rest(layer.frames, slack, steps, ticks, ticks.size)
}

proof fn slack_timing_is_allowed(layer: Layer, tick: Seconds, slack: Size, ticks: [Int]) {
  require layer.slack == slack, allows_period(layer, tick, ticks.sum())
  require is_slack_timing(layer.frames, slack, steps_for(layer, tick), ticks)
  claim allows(layer, tick, ticks)

  spec steps = steps_for(layer, tick)
  slack_gets_the_rest(layer.frames, slack, steps, ticks, ticks.size)

  // Rounding keeps the other frames in rank, and the period is one that keeps the slack frame so.
  prove every one in 0..ticks.size {
    every other in 0..ticks.size {
      if layer.frames[one] > layer.frames[other] { ticks[one] >= ticks[other] }
    }
  }
}

proof fn slack_timing_is_gentlest(layer: Layer, tick: Seconds, slack: Size, ticks: [Int]) {
  require layer.slack == slack, allows_period(layer, tick, ticks.sum())
  require is_slack_timing(layer.frames, slack, steps_for(layer, tick), ticks)
  claim is_gentlest(layer, tick, ticks)

  slack_timing_is_allowed(layer, tick, slack, ticks)
  prove every other: List<Int> {
    if allows(layer, tick, other) and other.sum() == ticks.sum() { other == ticks }
  } by {
    allowed_is_slack_timing(layer, tick, slack, other)
  }
}

// The layer's score, if the slack frame has `count` ticks and the other frames score `others`.
spec fn slack_score(frames: [Term], slack: Int, steps: Steps, others: Int, count: Int) -> Int {
  length = frames.get(slack) else return 0
  own = rounded_twice(
    length * steps.per_unit,
    count * steps.per_tick,
    frames.sum() * steps.per_unit,
  )
  (others + own + frame_precision / 2) / frame_precision
}

proof fn slack_score_is_score(
  layer: Layer,
  tick: Seconds,
  slack: Size,
  ticks: List<Int>,
  by_frame: [Int],
  more: Int,
) {
  spec steps = steps_for(layer, tick)

  require layer.slack == slack, is_slack_timing(layer.frames, slack, steps, ticks)
  require are_frame_scores(by_frame, layer, tick, ticks)
  require allows_period(layer, tick, ticks.sum() + more), ticks.sum() + more <= Int.max_value()

  spec count = ticks[slack] + more
  spec score = slack_score(layer.frames, slack, steps, by_frame.sum() - by_frame[slack], count)
  claim is_score(score, layer, tick, ticks.sum() + more)

  spec longer = ticks.with_item_at(slack, count)
  spec own = rounded_twice(
    layer.frames[slack] * steps.per_unit,
    count * steps.per_tick,
    layer.frames.sum() * steps.per_unit,
  )
  slack_timing_is_gentlest(layer, tick, slack, longer)
  total_is_score(layer, tick, longer, by_frame.with_item_at(slack, own), score)
}

proof fn middle_is_no_peak(
  frames: Frames,
  slack: Int,
  steps: Steps,
  others: Int,
  few: Int,
  middle: Int,
  many: Int,
) {
  require 0 <= slack < frames.size, few <= middle <= many
  claim slack_score(frames, slack, steps, others, middle) <= max(
    slack_score(frames, slack, steps, others, few),
    slack_score(frames, slack, steps, others, many),
  )

  spec drawn = frames[slack] * steps.per_unit
  spec far = if middle * steps.per_tick <= drawn { few } else { many }
  further_scores_more(
    drawn,
    middle * steps.per_tick,
    far * steps.per_tick,
    frames.sum() * steps.per_unit,
  )
}

proof fn slack_scores_have_no_peak(
  frames: Frames,
  slack: Int,
  steps: Steps,
  others: Int,
  first: Int,
  scores: [Score],
) {
  require 0 <= slack < frames.size,
    every more in 0..scores.size {
      scores[more] == slack_score(frames, slack, steps, others, first + more)
    }

  claim has_no_peak(scores)

  prove every later in 0..scores.size {
    every middle in 0..later {
      every earlier in 0..middle { scores[middle] <= max(scores[earlier], scores[later]) }
    }
  } by {
    middle_is_no_peak(frames, slack, steps, others, first + earlier, first + middle, first + later)
  }
}
