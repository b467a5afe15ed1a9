// Finds the periods that one layer allows. A period is the length of one pass, in ticks.
part proofs/periods

import ./rules { allows, is_near, is_within_stretch, lasts_exactly }
import ./scene { Frames, Layer }
import ./slack { allowed_is_slack_timing, narrow_by_slack, slack_can_make }
import ./steps { Steps, steps_for }
import ./units { Seconds, Share, Term }

// Why a layer fits no scene at all, whatever the other layers do.
pub type Obstacle =
  | locked_between_ticks(frame: Size)
  | no_whole_period
  | more_frames_than_ticks
  | slack_leaves_no_period(SlackFaults)
  | longer_than_limit
  | longer_than_limit_in_ticks
  | more_frames_than_limit
  | slack_prevents_shrinking

// The ways in which a slack frame would leave the lengths that it may have.
pub data SlackFaults { too_short: Bool = false, too_long: Bool = false }

// Some timing that the layer allows adds up to `period`.
pub spec fn allows_period(layer: Layer, tick: Seconds, period: Int) -> Bool {
  match layer.stretch {
    :locked =>
      is_on_ticks(layer, tick) and lasts_exactly(period, tick, layer.frames.sum(), layer.unit)
    :up_to(share) => period >= layer.frames.size
      and is_within_stretch(period, tick, layer, share)
      and if layer.slack is some(slack) {
        slack_can_make(layer.frames, slack, steps_for(layer, tick), period)
      }
  }
}

pub spec fn is_on_ticks(layer: Layer, tick: Seconds) -> Bool {
  every length in layer.frames {
    length * (layer.unit.numerator * tick.denominator) % (tick.numerator * layer.unit.denominator)
      == 0
  }
}

// Every period from `shortest` to `longest`. `slack_faults` has the ways in which a slack frame
// keeps the layer from using all of its stretch.
pub data Periods { shortest: Int, longest: Int, slack_faults: SlackFaults = SlackFaults {} }
  where 1 <= shortest <= longest

pub fn Periods.count(self) -> Int { @longest - @shortest + 1 }

pub spec fn Periods.has(self, period: Int) -> Bool { @shortest <= period <= @longest }

pub spec fn allows_each(layer: Layer, tick: Seconds, periods: Periods) -> Bool {
  every period in periods.shortest..=periods.longest { allows_period(layer, tick, period) }
}

pub spec fn are_allowed(periods: Periods, layer: Layer, tick: Seconds, limit: Int) -> Bool {
  every period: Int {
    periods.has(period) == (period <= limit and allows_period(layer, tick, period))
  }
}

// Returns the periods up to `limit` that the layer allows. That's quick, however many there are.
// `exact_limit` is the limit before it's rounded down to ticks, and only decides the obstacle.
pub fn allowed_periods(layer: Layer, tick: Seconds, limit: Int, exact_limit: Seconds) -> Periods {
  claim if succeeds {
    are_allowed(result, layer, tick, limit)
  } else {
    every period in 1..=limit { not allows_period(layer, tick, period) }
  }

  steps = steps_for(layer, tick)
  match layer.stretch {
    :locked => locked_period(layer, steps, limit)
    :up_to(share) => stretched_periods(layer, steps, share, limit, exact_limit)
  }
}

fn locked_period(layer: Layer, steps: Steps, limit: Int) -> Periods {
  for frame, length in layer.frames {
    if length * steps.per_unit % steps.per_tick != 0 { fail Obstacle.locked_between_ticks(frame) }
  }

  proof sum_is_multiple(layer.frames, steps.per_unit, steps.per_tick)
  period = layer.frames.sum() * steps.per_unit / steps.per_tick
  if period > limit { fail Obstacle.longer_than_limit }
  Periods { shortest: Int(period), longest: Int(period) }
}

spec fn can_stretch_to(period: Int, layer: Layer, steps: Steps, share: Share) -> Bool {
  period >= layer.frames.size
    and is_near(period * steps.per_tick, layer.frames.sum() * steps.per_unit, share)
    and if layer.slack is some(slack) { slack_can_make(layer.frames, slack, steps, period) }
}

// The periods that are left while a layer's rules are applied in turn. Unlike `Periods`, they may
// be none at all, or too long for an Int, since the limit comes last.
pub data Bounds { shortest: i128, longest: i128 }

pub spec fn Bounds.has(self, period: Int) -> Bool { @shortest <= period <= @longest }

fn Bounds.is_empty(self) -> Bool { @longest < @shortest }

// Each rule narrows the bounds, and the obstacle is the first that leaves nothing.
fn stretched_periods(
  layer: Layer,
  steps: Steps,
  share: Share,
  limit: Int,
  exact_limit: Seconds,
) -> Periods {
  claim if succeeds {
    every period: Int {
      result.has(period) == (period <= limit and can_stretch_to(period, layer, steps, share))
    }
  } else {
    every period in 1..=limit { not can_stretch_to(period, layer, steps, share) }
  }

  by_stretch = stretch_bounds(layer.frames, steps, share)
  by_frames = Bounds { ..by_stretch, shortest: max(by_stretch.shortest, i128(layer.frames.size)) }
  if by_stretch.longest < layer.frames.size { fail Obstacle.more_frames_than_ticks }
  if by_stretch.is_empty() { fail Obstacle.no_whole_period }

  by_slack = match layer.slack {
    some(slack) => narrow_by_slack(by_frames, layer.frames, slack, steps)
    none => by_frames
  }

  // A slack frame is at fault wherever it costs the layer a period, but is an obstacle only if it
  // costs all of them.
  slack_faults = SlackFaults {
    too_short: by_slack.shortest > by_frames.shortest,
    too_long: by_slack.longest < by_frames.longest,
  }

  if by_slack.is_empty() { fail Obstacle.slack_leaves_no_period(slack_faults) }

  if by_stretch.shortest > limit {
    if is_drawn_longer(layer, exact_limit) { fail Obstacle.longer_than_limit }
    fail Obstacle.longer_than_limit_in_ticks
  }

  if by_frames.shortest > limit { fail Obstacle.more_frames_than_limit }
  if by_slack.shortest > limit { fail Obstacle.slack_prevents_shrinking }
  Periods {
    shortest: Int(by_slack.shortest),
    longest: Int(min(by_slack.longest, i128(limit))),
    slack_faults,
  }
}

fn is_drawn_longer(layer: Layer, time: Seconds) -> Bool {
  i128(layer.frames.sum()) * layer.unit.numerator * time.denominator
    > i128(time.numerator) * layer.unit.denominator
}

fn stretch_bounds(frames: Frames, steps: Steps, share: Share) -> Bounds {
  claim every period: Int {
    result.has(period) == is_near(period * steps.per_tick, frames.sum() * steps.per_unit, share)
  }

  drawn = frames.sum() * steps.per_unit
  divisor = steps.per_tick * share.denominator
  Bounds {
    shortest: (drawn * (share.denominator - share.numerator) + divisor - 1) / divisor,
    longest: drawn * (share.denominator + share.numerator) / divisor,
  }
}
