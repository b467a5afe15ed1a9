// Finds the periods that one layer allows. A period is the length of one pass, in ticks.
part proofs/periods

import ./rules { allows, is_near, is_within_stretch, lasts_exactly }
import ./scene { Frames, Layer }
import ./slack { allowed_is_slack_timing, slack_can_make, slack_range }
import ./steps { Steps, steps_for }
import ./units { Seconds, Share, Term }

// Why a layer fits no scene at all, whatever the other layers do.
pub type Obstacle =
  | locked_between_ticks(frame: Size)
  | no_whole_period
  | more_frames_than_ticks
  | slack_does_not_fit(SlackFault)
  | longer_than_limit
  | more_frames_than_limit
  | slack_prevents_shrinking

// Which way a slack frame would leave the lengths that it may have.
pub type SlackFault = too_short | too_long

// Some timing that the layer allows adds up to `period`.
pub spec fn allows_period(layer: Layer, tick: Seconds, period: Int) -> Bool {
  match layer.stretch {
    :locked =>
      is_on_ticks(layer, tick) and lasts_exactly(period, tick, layer.frames.sum(), layer.unit)
    :up_to(share) => period >= layer.frames.size
      and is_within_stretch(period, tick, layer, share)
      and if layer.slack is some(slack) {
        slack_can_make(layer.frames, slack, steps_for(layer, tick), period)
      }
  }
}

pub spec fn is_on_ticks(layer: Layer, tick: Seconds) -> Bool {
  every length in layer.frames {
    length * (layer.unit.numerator * tick.denominator) % (tick.numerator * layer.unit.denominator)
      == 0
  }
}

// Every period from `shortest` to `longest`.
pub data Periods { shortest: Int, longest: Int } where 1 <= shortest <= longest

pub spec fn are_allowed(periods: Periods, layer: Layer, tick: Seconds, limit: Int) -> Bool {
  every period: Int {
    (periods.shortest <= period <= periods.longest)
      == (period <= limit and allows_period(layer, tick, period))
  }
}

// Returns the periods up to `limit` that the layer allows. That's quick, however many there are.
pub fn allowed_periods(layer: Layer, tick: Seconds, limit: Int) -> Periods {
  claim if succeeds {
    are_allowed(result, layer, tick, limit)
  } else {
    every period in 1..=limit { not allows_period(layer, tick, period) }
  }

  steps = steps_for(layer, tick)
  match layer.stretch {
    :locked => {
      period = locked_period(layer, steps, limit)
      Periods { shortest: period, longest: period }
    }
    :up_to(share) => {
      (shortest, longest) = stretched_periods(layer, steps, share, limit)
      Periods { shortest, longest }
    }
  }
}

fn locked_period(layer: Layer, steps: Steps, limit: Int) -> Int {
  for frame, length in layer.frames {
    if length * steps.per_unit % steps.per_tick != 0 { fail Obstacle.locked_between_ticks(frame) }
  }

  proof sum_is_multiple(layer.frames, steps.per_unit, steps.per_tick)
  period = layer.frames.sum() * steps.per_unit / steps.per_tick
  if period > limit { fail Obstacle.longer_than_limit }
  Int(period)
}

spec fn can_stretch_to(period: Int, layer: Layer, steps: Steps, share: Share) -> Bool {
  period >= layer.frames.size
    and is_near(period * steps.per_tick, layer.frames.sum() * steps.per_unit, share)
    and if layer.slack is some(slack) { slack_can_make(layer.frames, slack, steps, period) }
}

// Returns the shortest period and the longest, as far as the stretch alone decides.
fn stretch_range(frames: Frames, steps: Steps, share: Share) -> (i128, i128) {
  claim every period: Int {
    (result.0 <= period <= result.1)
      == is_near(period * steps.per_tick, frames.sum() * steps.per_unit, share)
  }

  drawn = frames.sum() * steps.per_unit
  divisor = steps.per_tick * share.denominator
  most_shrunk = (drawn * (share.denominator - share.numerator) + divisor - 1) / divisor
  most_stretched = drawn * (share.denominator + share.numerator) / divisor
  (most_shrunk, most_stretched)
}

// Returns the shortest period and the longest.
fn stretched_periods(layer: Layer, steps: Steps, share: Share, limit: Int) -> (Int, Int) {
  claim if succeeds {
    1 <= result.0 <= result.1 and every period: Int {
      (result.0 <= period <= result.1)
        == (period <= limit and can_stretch_to(period, layer, steps, share))
    }
  } else {
    every period in 1..=limit { not can_stretch_to(period, layer, steps, share) }
  }

  (most_shrunk, most_stretched) = stretch_range(layer.frames, steps, share)
  if most_stretched < layer.frames.size { fail Obstacle.more_frames_than_ticks }
  if most_stretched < most_shrunk { fail Obstacle.no_whole_period }

  var shortest = max(most_shrunk, i128(layer.frames.size)), longest = most_stretched
  if layer.slack is some(slack) {
    (low, high) = slack_range(layer.frames, slack, steps)
    if low > longest { fail Obstacle.slack_does_not_fit(:too_short) }
    shortest = max(shortest, low)
    longest = min(longest, high else longest)
    if longest < shortest { fail Obstacle.slack_does_not_fit(:too_long) }
  }

  if most_shrunk > limit { fail Obstacle.longer_than_limit }
  if layer.frames.size > limit { fail Obstacle.more_frames_than_limit }
  if shortest > limit { fail Obstacle.slack_prevents_shrinking }
  (Int(shortest), Int(min(longest, i128(limit))))
}

// Returns the ways in which a slack frame keeps the layer from using all of its stretch.
pub fn slack_faults(layer: Layer, tick: Seconds) -> List<SlackFault> {
  slack = layer.slack else return []
  steps = steps_for(layer, tick)
  (most_shrunk, most_stretched) = stretch_range(layer.frames, steps, layer.stretch.share())
  (low, high) = slack_range(layer.frames, slack, steps)
  var faults = List<SlackFault>()
  if low > max(most_shrunk, i128(layer.frames.size)) { faults.push(:too_short) }
  if high is some(longest) and longest < most_stretched { faults.push(:too_long) }
  faults
}
