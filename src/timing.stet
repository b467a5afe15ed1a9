// Works out the timings that one layer allows, and how disruptive each is. A period is the length
// of one loop, in ticks.
import ./dealing { Dealer }
import ./scene { Layer }
import ./search { Menu, Score }
import ./units { Seconds, Share, Term }

// Why a layer fits no scene at all, whatever the other layers do.
pub type Obstacle =
  | locked_between_ticks(frame: Size)
  | no_whole_period
  | more_frames_than_ticks
  | longer_than_limit

// A layer's unit and the scene's tick, as whole numbers of a step that divides both.
data Steps { per_unit: i128, per_tick: i128 } where per_unit >= 1, per_tick >= 1

fn steps_for(layer: Layer, tick: Seconds) -> Steps {
  Steps {
    per_unit: i128(layer.unit.numerator) * tick.denominator,
    per_tick: i128(tick.numerator) * layer.unit.denominator,
  }
}

// Lists every period up to `limit` that the layer allows.
pub fn menu(layer: Layer, tick: Seconds, limit: Int) -> Menu {
  steps = steps_for(layer, tick)
  match layer.stretch {
    :locked => Menu { shortest: locked_period(layer, steps, limit), scores: [0] }
    :up_to(share) => {
      (shortest, longest) = stretched_periods(layer, steps, share, limit)
      Menu { shortest, scores: score_periods(layer, steps, shortest, longest) }
    }
  }
}

// Returns the ticks of each frame, for one of the periods in the layer's menu.
pub fn frame_ticks(layer: Layer, tick: Seconds, period: Int) -> List<Int> {
  steps = steps_for(layer, tick)
  match layer.stretch {
    :locked => layer.frames.map(length => Int(length * steps.per_unit / steps.per_tick))
    :up_to(_) => dealing.share_out(layer.frames, period)
  }
}

fn locked_period(layer: Layer, steps: Steps, limit: Int) -> Int {
  for frame, length in layer.frames {
    if length * steps.per_unit % steps.per_tick != 0 { fail Obstacle.locked_between_ticks(frame) }
  }

  period = layer.frames.sum() * steps.per_unit / steps.per_tick
  if period > limit { fail Obstacle.longer_than_limit }
  Int(period)
}

// Returns the shortest period and the longest.
fn stretched_periods(layer: Layer, steps: Steps, share: Share, limit: Int) -> (Int, Int) {
  drawn = layer.frames.sum() * steps.per_unit
  divisor = steps.per_tick * share.denominator
  most_shrunk = (drawn * (share.denominator - share.numerator) + divisor - 1) / divisor
  most_stretched = drawn * (share.denominator + share.numerator) / divisor
  if most_stretched < layer.frames.size { fail Obstacle.more_frames_than_ticks }
  if most_stretched < most_shrunk { fail Obstacle.no_whole_period }

  shortest = max(most_shrunk, i128(layer.frames.size))
  if shortest > limit { fail Obstacle.longer_than_limit }
  (Int(shortest), Int(min(most_stretched, i128(limit))))
}

// A score is a layer's disruption times this.
pub const score_scale: i128 = 1_000_000_000_000_000_000

// Frames are scored this much more finely, so that rounding them doesn't split two equal scores.
const frame_precision: i128 = 1_000_000

// Each period's ticks differ from the last one's in a single frame, so only that is scored again.
fn score_periods(layer: Layer, steps: Steps, shortest: Int, longest: Int) -> List<Score> {
  var dealer = Dealer.new(layer.frames)
  for _ in layer.frames.size..shortest { _ = dealer.deal() }

  drawn = layer.frames.sum()
  var by_frame = List.filled_by(
    layer.frames.size,
    frame => frame_score(layer.frames[frame], dealer.ticks[frame], drawn, steps),
  )
  var total = by_frame.sum()
  var scores: List<Score> = [layer_score(total)]
  for _ in shortest..longest {
    frame = dealer.deal()
    total -= by_frame[frame]
    by_frame[frame] = frame_score(layer.frames[frame], dealer.ticks[frame], drawn, steps)
    total += by_frame[frame]
    scores.push(layer_score(total))
  }

  scores
}

// The square of the frame's relative change, weighted by its part of the loop as drawn.
fn frame_score(length: Term, ticks: Int, loop_length: Int, steps: Steps) -> i128 {
  change = (ticks * steps.per_tick - length * steps.per_unit).abs()
  relative = change.mul_div(score_scale * frame_precision, length * steps.per_unit, :half_up)
    else panic("a frame is at most twice as long as its loop was")
  relative.mul_div(change, loop_length * steps.per_unit, :half_up)
    else panic("a frame is at most twice as long as its loop was")
}

fn layer_score(frames_total: i128) -> Score {
  (frames_total + frame_precision / 2) / frame_precision
}

// Returns how much longer `ticks` is than `length` of the layer's units, as 0.05 for 5% longer.
// It's 0 only if they're exactly the same.
pub fn relative_change(layer: Layer, tick: Seconds, length: Int, ticks: Int) -> F64 {
  steps = steps_for(layer, tick)
  drawn = length * steps.per_unit
  F64(ticks * steps.per_tick - drawn) / F64(drawn)
}
