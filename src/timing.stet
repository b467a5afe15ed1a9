// Works out the timings that one layer allows. A period is the length of one loop, in ticks.
part slack, proofs/sharing, proofs/slack

import ./dealing { is_fair }
import ./rules {
  Precision, allows, disruption, favors_longer_frames, frame_disruption, is_gentlest, is_near,
  is_nearest, is_within_stretch, keeps_rank, keeps_rhythm, lasts_exactly, spaces_spare_ticks,
}
import ./scene { Frames, Layer }
import ./spacing
import ./steps { Steps, nearest, steps_for }
import ./units { Seconds, Share, Term }

// Why a layer fits no scene at all, whatever the other layers do.
pub type Obstacle =
  | locked_between_ticks(frame: Size)
  | no_whole_period
  | more_frames_than_ticks
  | slack_does_not_fit(SlackFault)
  | longer_than_limit
  | more_frames_than_limit
  | slack_prevents_shrinking

// Some timing that the layer allows adds up to `period`.
pub spec fn allows_period(layer: Layer, tick: Seconds, period: Int) -> Bool {
  match layer.stretch {
    :locked =>
      is_on_ticks(layer, tick) and lasts_exactly(period, tick, layer.frames.sum(), layer.unit)
    :up_to(share) => period >= layer.frames.size
      and is_within_stretch(period, tick, layer, share)
      and if layer.slack is some(slack) {
        slack_can_make(layer.frames, slack, steps_for(layer, tick), period)
      }
  }
}

pub spec fn is_on_ticks(layer: Layer, tick: Seconds) -> Bool {
  every length in layer.frames {
    length * (layer.unit.numerator * tick.denominator) % (tick.numerator * layer.unit.denominator)
      == 0
  }
}

// Every period from `shortest` to `longest`.
pub data Periods { shortest: Int, longest: Int } where 1 <= shortest <= longest

pub spec fn are_allowed(periods: Periods, layer: Layer, tick: Seconds, limit: Int) -> Bool {
  every period: Int {
    (periods.shortest <= period <= periods.longest)
      == (period <= limit and allows_period(layer, tick, period))
  }
}

// Returns the periods up to `limit` that the layer allows. That's quick, however many there are.
pub fn allowed_periods(layer: Layer, tick: Seconds, limit: Int) -> Periods {
  claim if succeeds {
    are_allowed(result, layer, tick, limit)
  } else {
    every period in 1..=limit { not allows_period(layer, tick, period) }
  }

  steps = steps_for(layer, tick)
  match layer.stretch {
    :locked => {
      period = locked_period(layer, steps, limit)
      Periods { shortest: period, longest: period }
    }
    :up_to(share) => {
      (shortest, longest) = stretched_periods(layer, steps, share, limit)
      Periods { shortest, longest }
    }
  }
}

// Returns the ticks of each frame, for one of the periods in the layer's menu.
pub fn frame_ticks(layer: Layer, tick: Seconds, period: Int) -> List<Int> {
  proved require allows_period(layer, tick, period)
  claim allows(layer, tick, result) and result.sum() == period
  claim is_gentlest(layer, tick, result) and keeps_rank(layer, result)
  claim if layer.slack is none { keeps_rhythm(layer, result) }
  claim if layer.slack is none { favors_longer_frames(layer, tick, result) }
  claim if layer.slack is none { spaces_spare_ticks(layer.frames, result) }

  steps = steps_for(layer, tick)
  if layer.slack is some(slack) {
    ticks = ticks_with_slack(layer.frames, slack, steps, period)
    proof slack_timing_is_gentlest(layer, tick, slack, ticks)
    return ticks
  }

  ticks = match layer.stretch {
    :locked => {
      exact = layer.frames.map(length => Int(length * steps.per_unit / steps.per_tick))
      proof sums_agree(exact, layer.frames, steps.per_tick, steps.per_unit)
      proof exact_is_fair(layer, tick, exact)
      proof spacing.none_to_space(layer.frames, exact)
      exact
    }
    :up_to(_) => dealing.share_out(layer.frames, period)
  }

  proof fair_is_gentlest(layer, tick, ticks)
  ticks
}

fn locked_period(layer: Layer, steps: Steps, limit: Int) -> Int {
  for frame, length in layer.frames {
    if length * steps.per_unit % steps.per_tick != 0 { fail Obstacle.locked_between_ticks(frame) }
  }

  proof sum_is_multiple(layer.frames, steps.per_unit, steps.per_tick)
  period = layer.frames.sum() * steps.per_unit / steps.per_tick
  if period > limit { fail Obstacle.longer_than_limit }
  Int(period)
}

spec fn can_stretch_to(period: Int, layer: Layer, steps: Steps, share: Share) -> Bool {
  period >= layer.frames.size
    and is_near(period * steps.per_tick, layer.frames.sum() * steps.per_unit, share)
    and if layer.slack is some(slack) { slack_can_make(layer.frames, slack, steps, period) }
}

// Returns the shortest period and the longest, as far as the stretch alone decides.
fn stretch_range(frames: Frames, steps: Steps, share: Share) -> (i128, i128) {
  claim every period: Int {
    (result.0 <= period <= result.1)
      == is_near(period * steps.per_tick, frames.sum() * steps.per_unit, share)
  }

  drawn = frames.sum() * steps.per_unit
  divisor = steps.per_tick * share.denominator
  most_shrunk = (drawn * (share.denominator - share.numerator) + divisor - 1) / divisor
  most_stretched = drawn * (share.denominator + share.numerator) / divisor
  (most_shrunk, most_stretched)
}

// Returns the shortest period and the longest.
fn stretched_periods(layer: Layer, steps: Steps, share: Share, limit: Int) -> (Int, Int) {
  claim if succeeds {
    1 <= result.0 <= result.1 and every period: Int {
      (result.0 <= period <= result.1)
        == (period <= limit and can_stretch_to(period, layer, steps, share))
    }
  } else {
    every period in 1..=limit { not can_stretch_to(period, layer, steps, share) }
  }

  (most_shrunk, most_stretched) = stretch_range(layer.frames, steps, share)
  if most_stretched < layer.frames.size { fail Obstacle.more_frames_than_ticks }
  if most_stretched < most_shrunk { fail Obstacle.no_whole_period }

  var shortest = max(most_shrunk, i128(layer.frames.size)), longest = most_stretched
  if layer.slack is some(slack) {
    (low, high) = slack_range(layer.frames, slack, steps)
    if low > longest { fail Obstacle.slack_does_not_fit(:too_short) }
    shortest = max(shortest, low)
    longest = min(longest, high else longest)
    if longest < shortest { fail Obstacle.slack_does_not_fit(:too_long) }
  }

  if most_shrunk > limit { fail Obstacle.longer_than_limit }
  if layer.frames.size > limit { fail Obstacle.more_frames_than_limit }
  if shortest > limit { fail Obstacle.slack_prevents_shrinking }
  (Int(shortest), Int(min(longest, i128(limit))))
}

// Timings that last equally long frame by frame last equally long in all.
pub proof fn sums_agree(ticks: [Int], frames: [Term], per_tick: Int, per_unit: Int) {
  require ticks.size == frames.size
  require every at in 0..ticks.size { ticks[at] * per_tick == frames[at] * per_unit }
  claim ticks.sum() * per_tick == frames.sum() * per_unit

  if ticks.size > 0 {
    sums_agree(ticks[..ticks.size - 1], frames[..ticks.size - 1], per_tick, per_unit)
  }
}

pub proof fn period_is_allowed(layer: Layer, tick: Seconds, ticks: [Int]) {
  require allows(layer, tick, ticks)
  claim allows_period(layer, tick, ticks.sum())

  if layer.slack is some(slack) { allowed_is_slack_timing(layer, tick, slack, ticks) }
  if layer.stretch is :locked {
    sums_agree(
      ticks,
      layer.frames,
      tick.numerator * layer.unit.denominator,
      layer.unit.numerator * tick.denominator,
    )
  }
}

proof fn sum_is_multiple(frames: [Term], per_unit: Int, per_tick: Int) {
  require per_unit >= 1, per_tick >= 1, every length in frames { length * per_unit % per_tick == 0 }
  claim frames.sum() * per_unit % per_tick == 0

  if frames.last() is some(last) {
    spec rest = frames[..frames.size - 1]
    sum_is_multiple(rest, per_unit, per_tick)
  }
}
