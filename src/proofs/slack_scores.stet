// Why the scores of a layer with a slack frame are right, and have no peak.
//
// Only the slack frame differs from one period to the next. Its score only grows as it gets further
// from its drawn length.
part of scoring

// The layer's score, if the slack frame has `count` ticks and the other frames score `others`.
spec fn slack_score(frames: [Term], slack: Int, steps: Steps, others: Int, count: Int) -> Int {
  length = frames.get(slack) else return 0
  own = rounded_twice(
    length * steps.per_unit,
    count * steps.per_tick,
    frames.sum() * steps.per_unit,
  )
  (others + own + frame_precision / 2) / frame_precision
}

proof fn slack_score_is_score(
  layer: Layer,
  tick: Seconds,
  slack: Size,
  ticks: List<Int>,
  by_frame: [Int],
  more: Int,
) {
  spec steps = steps_for(layer, tick)

  require layer.slack == slack, is_slack_timing(layer.frames, slack, steps, ticks)
  require are_frame_scores(by_frame, layer, tick, ticks)
  require allows_period(layer, tick, ticks.sum() + more), ticks.sum() + more <= Int.max_value()

  spec count = ticks[slack] + more
  spec score = slack_score(layer.frames, slack, steps, by_frame.sum() - by_frame[slack], count)
  claim is_score(score, layer, tick, ticks.sum() + more)

  spec longer = ticks.with_item_at(slack, count)
  spec own = rounded_twice(
    layer.frames[slack] * steps.per_unit,
    count * steps.per_tick,
    layer.frames.sum() * steps.per_unit,
  )
  slack_timing_is_gentlest(layer, tick, slack, longer)
  total_is_score(layer, tick, longer, by_frame.with_item_at(slack, own), score)
}

proof fn middle_is_no_peak(
  frames: Frames,
  slack: Int,
  steps: Steps,
  others: Int,
  few: Int,
  middle: Int,
  many: Int,
) {
  require 0 <= slack < frames.size, few <= middle <= many
  claim slack_score(frames, slack, steps, others, middle) <= max(
    slack_score(frames, slack, steps, others, few),
    slack_score(frames, slack, steps, others, many),
  )

  spec drawn = frames[slack] * steps.per_unit
  spec far = if middle * steps.per_tick <= drawn { few } else { many }
  further_scores_more(
    drawn,
    middle * steps.per_tick,
    far * steps.per_tick,
    frames.sum() * steps.per_unit,
  )
}

proof fn slack_scores_have_no_peak(
  frames: Frames,
  slack: Int,
  steps: Steps,
  others: Int,
  first: Int,
  scores: [Score],
) {
  require 0 <= slack < frames.size,
    every more in 0..scores.size {
      scores[more] == slack_score(frames, slack, steps, others, first + more)
    }

  claim has_no_peak(scores)

  prove every later in 0..scores.size {
    every middle in 0..later {
      every earlier in 0..middle { scores[middle] <= max(scores[earlier], scores[later]) }
    }
  } by {
    middle_is_no_peak(frames, slack, steps, others, first + earlier, first + middle, first + later)
  }
}
