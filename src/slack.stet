// Times a layer that has a slack frame. Each other frame gets its nearest whole ticks, and the
// slack frame gets the rest of the pass.
part of timing

// Which way a slack frame would leave the lengths that it may have.
pub type SlackFault = too_short | too_long

// An exact half goes up.
fn nearest_ticks(length: Term, steps: Steps) -> i128 {
  max((2 * length * steps.per_unit + steps.per_tick) / (2 * steps.per_tick), 1)
}

// Returns the shortest period that the slack frame can make, and the longest if there is one. Like
// any frame, it needs a tick, and may not pass a frame that was drawn shorter or longer.
fn slack_range(frames: Frames, slack: Size, steps: Steps) -> (i128, i128?) {
  var others: i128 = 0, fewest: i128 = 1, most: i128? = none
  for at, length in frames {
    ticks = nearest_ticks(length, steps)
    if at != slack { others += ticks }
    if length < frames[slack] { fewest = max(fewest, ticks) }
    if length > frames[slack] { most = min(most else ticks, ticks) }
  }

  (others + fewest, most.map(ticks => others + ticks))
}

// Returns the ways in which a slack frame keeps the layer from using all of its stretch.
pub fn slack_faults(layer: Layer, tick: Seconds) -> List<SlackFault> {
  slack = layer.slack else return []
  steps = steps_for(layer, tick)
  (most_shrunk, most_stretched) = stretch_range(layer.frames, steps, layer.stretch.share())
  (low, high) = slack_range(layer.frames, slack, steps)
  var faults = List<SlackFault>()
  if low > max(most_shrunk, i128(layer.frames.size)) { faults.push(:too_short) }
  if high is some(longest) and longest < most_stretched { faults.push(:too_long) }
  faults
}

fn ticks_with_slack(frames: Frames, slack: Size, steps: Steps, period: Int) -> List<Int> {
  var ticks = List.filled_by(frames.size, at => if at == slack {
    0
  } else {
    Int(nearest_ticks(frames[at], steps))
  })

  ticks[slack] = period - ticks.sum()
  ticks
}

// Only the slack frame differs from one period to the next.
fn score_slack_periods(
  layer: Layer,
  tick: Seconds,
  slack: Size,
  shortest: Int,
  longest: Int,
) -> List<Score> {
  require shortest <= longest

  steps = steps_for(layer, tick)
  drawn = layer.frames.sum()
  ticks = ticks_with_slack(layer.frames, slack, steps, shortest)
  by_frame = List.filled_by(
    layer.frames.size,
    frame => frame_score(layer.frames[frame], ticks[frame], drawn, steps),
  )
  others = by_frame.sum() - by_frame[slack]
  List.filled_by(longest - shortest + 1, more => {
    layer_score(others + frame_score(layer.frames[slack], ticks[slack] + more, drawn, steps))
  })
}
