// Works out the timings that one layer allows, and how disruptive each is. A period is the length
// of one loop, in ticks.
part proofs/sharing

import ./dealing { Dealer, is_fair }
import ./rules {
  Precision, allows, disruption, frame_disruption, is_gentlest, is_near, is_within_stretch,
  keeps_rhythm, lasts_exactly,
}
import ./scene { Layer }
import ./search { Menu, Score }
import ./units { Seconds, Share, Term }

// Why a layer fits no scene at all, whatever the other layers do.
pub type Obstacle =
  | locked_between_ticks(frame: Size)
  | no_whole_period
  | more_frames_than_ticks
  | longer_than_limit

// A layer's unit and the scene's tick, as whole numbers of a step that divides both.
data Steps { per_unit: i128, per_tick: i128 } where per_unit >= 1, per_tick >= 1

fn steps_for(layer: Layer, tick: Seconds) -> Steps {
  Steps {
    per_unit: i128(layer.unit.numerator) * tick.denominator,
    per_tick: i128(tick.numerator) * layer.unit.denominator,
  }
}

// Some timing that the layer allows adds up to `period`.
pub spec fn allows_period(layer: Layer, tick: Seconds, period: Int) -> Bool {
  match layer.stretch {
    :locked =>
      is_on_ticks(layer, tick) and lasts_exactly(period, tick, layer.frames.sum(), layer.unit)
    :up_to(share) => period >= layer.frames.size and is_within_stretch(period, tick, layer, share)
  }
}

pub spec fn is_on_ticks(layer: Layer, tick: Seconds) -> Bool {
  every length in layer.frames {
    length * (layer.unit.numerator * tick.denominator) % (tick.numerator * layer.unit.denominator)
      == 0
  }
}

// Lists every period up to `limit` that the layer allows.
pub fn menu(layer: Layer, tick: Seconds, limit: Int) -> Menu {
  claim if succeeds {
    every period: Int {
      result.offers(period) == (period <= limit and allows_period(layer, tick, period))
    }
  } else {
    every period in 1..=limit { not allows_period(layer, tick, period) }
  }

  steps = steps_for(layer, tick)
  match layer.stretch {
    :locked => Menu { shortest: locked_period(layer, steps, limit), scores: [0] }
    :up_to(share) => {
      (shortest, longest) = stretched_periods(layer, steps, share, limit)
      Menu { shortest, scores: score_periods(layer, steps, shortest, longest) }
    }
  }
}

// Returns the ticks of each frame, for one of the periods in the layer's menu.
pub fn frame_ticks(layer: Layer, tick: Seconds, period: Int) -> List<Int> {
  proved require allows_period(layer, tick, period)
  claim allows(layer, tick, result) and result.sum() == period
  claim is_gentlest(layer, tick, result) and keeps_rhythm(layer, result)

  steps = steps_for(layer, tick)
  ticks = match layer.stretch {
    :locked => {
      exact = layer.frames.map(length => Int(length * steps.per_unit / steps.per_tick))
      proof sums_agree(exact, layer.frames, steps.per_tick, steps.per_unit)
      proof exact_is_fair(layer, tick, exact)
      exact
    }
    :up_to(_) => dealing.share_out(layer.frames, period)
  }

  proof fair_is_gentlest(layer, tick, ticks)
  proof fair_keeps_rhythm(layer, ticks)
  ticks
}

fn locked_period(layer: Layer, steps: Steps, limit: Int) -> Int {
  for frame, length in layer.frames {
    if length * steps.per_unit % steps.per_tick != 0 { fail Obstacle.locked_between_ticks(frame) }
  }

  proof sum_is_multiple(layer.frames, steps.per_unit, steps.per_tick)
  period = layer.frames.sum() * steps.per_unit / steps.per_tick
  if period > limit { fail Obstacle.longer_than_limit }
  Int(period)
}

spec fn can_stretch_to(period: Int, layer: Layer, steps: Steps, share: Share) -> Bool {
  period >= layer.frames.size
    and is_near(period * steps.per_tick, layer.frames.sum() * steps.per_unit, share)
}

// Returns the shortest period and the longest.
fn stretched_periods(layer: Layer, steps: Steps, share: Share, limit: Int) -> (Int, Int) {
  claim if succeeds {
    1 <= result.0 <= result.1 and every period: Int {
      (result.0 <= period <= result.1)
        == (period <= limit and can_stretch_to(period, layer, steps, share))
    }
  } else {
    every period in 1..=limit { not can_stretch_to(period, layer, steps, share) }
  }

  drawn = layer.frames.sum() * steps.per_unit
  divisor = steps.per_tick * share.denominator
  most_shrunk = (drawn * (share.denominator - share.numerator) + divisor - 1) / divisor
  most_stretched = drawn * (share.denominator + share.numerator) / divisor
  prove every period: Int {
    (most_shrunk <= period <= most_stretched) == is_near(period * steps.per_tick, drawn, share)
  }

  if most_stretched < layer.frames.size { fail Obstacle.more_frames_than_ticks }
  if most_stretched < most_shrunk { fail Obstacle.no_whole_period }

  shortest = max(most_shrunk, i128(layer.frames.size))
  if shortest > limit { fail Obstacle.longer_than_limit }
  (Int(shortest), Int(min(most_stretched, i128(limit))))
}

// A score is a layer's disruption times this.
pub const score_scale: i128 = 1_000_000_000_000_000_000

// Frames are scored this much more finely, so that rounding them doesn't split two equal scores.
const frame_precision: i128 = 1_000_000

// Each period's ticks differ from the last one's in a single frame, so only that is scored again.
fn score_periods(layer: Layer, steps: Steps, shortest: Int, longest: Int) -> List<Score> {
  require shortest <= longest
  claim result.size == longest - shortest + 1

  var dealer = Dealer.new(layer.frames)
  for _ in layer.frames.size..shortest { _ = dealer.deal() }

  drawn = layer.frames.sum()
  var by_frame = List.filled_by(
    layer.frames.size,
    frame => frame_score(layer.frames[frame], dealer.ticks[frame], drawn, steps),
  )
  var total = by_frame.sum()
  var scores: List<Score> = [layer_score(total)]
  for _ in shortest..longest {
    frame = dealer.deal()
    total -= by_frame[frame]
    by_frame[frame] = frame_score(layer.frames[frame], dealer.ticks[frame], drawn, steps)
    total += by_frame[frame]
    scores.push(layer_score(total))
  }

  scores
}

// The square of the frame's relative change, weighted by its part of the loop as drawn.
fn frame_score(length: Term, ticks: Int, loop_length: Int, steps: Steps) -> i128 {
  change = (ticks * steps.per_tick - length * steps.per_unit).abs()
  relative = change.mul_div(score_scale * frame_precision, length * steps.per_unit, :half_up)
    else panic("a frame is at most twice as long as its loop was")
  relative.mul_div(change, loop_length * steps.per_unit, :half_up)
    else panic("a frame is at most twice as long as its loop was")
}

fn layer_score(frames_total: i128) -> Score {
  (frames_total + frame_precision / 2) / frame_precision
}

// Returns how much longer `ticks` is than `length` of the layer's units, as 0.05 for 5% longer.
// It's 0 only if they're exactly the same.
pub fn relative_change(layer: Layer, tick: Seconds, length: Int, ticks: Int) -> F64 {
  steps = steps_for(layer, tick)
  drawn = length * steps.per_unit
  F64(ticks * steps.per_tick - drawn) / F64(drawn)
}

// Timings that last equally long frame by frame last equally long in all.
proof fn sums_agree(ticks: [Int], frames: [Term], per_tick: Int, per_unit: Int) {
  require ticks.size == frames.size
  require every at in 0..ticks.size { ticks[at] * per_tick == frames[at] * per_unit }
  claim ticks.sum() * per_tick == frames.sum() * per_unit

  if ticks.size > 0 {
    sums_agree(ticks[..ticks.size - 1], frames[..ticks.size - 1], per_tick, per_unit)
  }
}

pub proof fn period_is_allowed(layer: Layer, tick: Seconds, ticks: [Int]) {
  require allows(layer, tick, ticks)
  claim allows_period(layer, tick, ticks.sum())

  if layer.stretch is :locked {
    sums_agree(
      ticks,
      layer.frames,
      tick.numerator * layer.unit.denominator,
      layer.unit.numerator * tick.denominator,
    )
  }
}

proof fn sum_is_multiple(frames: [Term], per_unit: Int, per_tick: Int) {
  require per_unit >= 1, per_tick >= 1, every length in frames { length * per_unit % per_tick == 0 }
  claim frames.sum() * per_unit % per_tick == 0

  if frames.last() is some(last) {
    spec rest = frames[..frames.size - 1]
    sum_is_multiple(rest, per_unit, per_tick)
  }
}
