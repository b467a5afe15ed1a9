// Works out the timings that one layer allows, and how disruptive each is. A period is the length
// of one loop, in ticks.
part slack, proofs/scores, proofs/sharing, proofs/slack, proofs/valley

import ./dealing { Dealer, is_fair }
import ./rules {
  Precision, allows, disruption, favors_longer_frames, fine_disruption, frame_disruption,
  is_gentlest, is_near, is_nearest, is_within_stretch, keeps_rank, keeps_rhythm, lasts_exactly,
  rounding, spaces_spare_ticks,
}
import ./scene { Frames, Layer }
import ./search { Menu, Score, has_no_peak }
import ./spacing
import ./steps { Steps, nearest, steps_for }
import ./units { Seconds, Share, Term }

// Why a layer fits no scene at all, whatever the other layers do.
pub type Obstacle =
  | locked_between_ticks(frame: Size)
  | no_whole_period
  | more_frames_than_ticks
  | slack_does_not_fit(SlackFault)
  | longer_than_limit
  | more_frames_than_limit
  | slack_prevents_shrinking

// Some timing that the layer allows adds up to `period`.
pub spec fn allows_period(layer: Layer, tick: Seconds, period: Int) -> Bool {
  match layer.stretch {
    :locked =>
      is_on_ticks(layer, tick) and lasts_exactly(period, tick, layer.frames.sum(), layer.unit)
    :up_to(share) => period >= layer.frames.size
      and is_within_stretch(period, tick, layer, share)
      and if layer.slack is some(slack) {
        slack_can_make(layer.frames, slack, steps_for(layer, tick), period)
      }
  }
}

pub spec fn is_on_ticks(layer: Layer, tick: Seconds) -> Bool {
  every length in layer.frames {
    length * (layer.unit.numerator * tick.denominator) % (tick.numerator * layer.unit.denominator)
      == 0
  }
}

pub spec fn has_gentlest(layer: Layer, tick: Seconds, period: Int) -> Bool {
  any ticks: List<Int> { is_gentlest(layer, tick, ticks) and ticks.sum() == period }
}

// To 18 places, `score` is the disruption of the gentlest timings that add up to `period`, and no
// other such timing has less.
pub spec fn is_score(score: Int, layer: Layer, tick: Seconds, period: Int) -> Bool {
  has_gentlest(layer, tick, period) and every ticks: List<Int> {
    if allows(layer, tick, ticks) and ticks.sum() == period {
      excess = fine_disruption(layer, tick, ticks) - score * frame_precision
      excess >= -rounding(layer)
        and if is_gentlest(layer, tick, ticks) { excess <= rounding(layer) }
    }
  }
}

pub spec fn are_scores(scores: [Score], layer: Layer, tick: Seconds, shortest: Int) -> Bool {
  every at in 0..scores.size { is_score(scores[at], layer, tick, shortest + at) }
}

// Every period from `shortest` to `longest`.
pub data Periods { shortest: Int, longest: Int } where 1 <= shortest <= longest

pub spec fn are_allowed(periods: Periods, layer: Layer, tick: Seconds, limit: Int) -> Bool {
  every period: Int {
    (periods.shortest <= period <= periods.longest)
      == (period <= limit and allows_period(layer, tick, period))
  }
}

// Returns the periods up to `limit` that the layer allows. That's quick, however many there are.
pub fn allowed_periods(layer: Layer, tick: Seconds, limit: Int) -> Periods {
  claim if succeeds {
    are_allowed(result, layer, tick, limit)
  } else {
    every period in 1..=limit { not allows_period(layer, tick, period) }
  }

  steps = steps_for(layer, tick)
  match layer.stretch {
    :locked => {
      period = locked_period(layer, steps, limit)
      Periods { shortest: period, longest: period }
    }
    :up_to(share) => {
      (shortest, longest) = stretched_periods(layer, steps, share, limit)
      Periods { shortest, longest }
    }
  }
}

// Scores each of the layer's periods.
pub fn menu(layer: Layer, tick: Seconds, periods: Periods) -> Menu {
  proved require every period in periods.shortest..=periods.longest {
    allows_period(layer, tick, period)
  }

  claim every period: Int {
    result.offers(period) == (periods.shortest <= period <= periods.longest)
  }

  claim are_scores(result.scores, layer, tick, result.shortest)
  claim result.has_valley() and (result.evenness is :uneven(_)) == layer.is_uneven

  Periods { shortest, longest } = periods
  match layer.stretch {
    :locked => {
      proof locked_scores_nothing(layer, tick, shortest)
      Menu { shortest, scores: [0] }
    }
    :up_to(_) => {
      scores = match layer.slack {
        some(slack) => score_slack_periods(layer, tick, slack, shortest, longest)
        none => score_periods(layer, tick, shortest, longest)
      }

      if not layer.is_uneven { return Menu { shortest, scores } }
      gentlest = scores.find_min_by(score => score) else panic("some period is allowed")
      Menu { shortest, scores, evenness: :uneven(shortest + gentlest) }
    }
  }
}

// Returns the ticks of each frame, for one of the periods in the layer's menu.
pub fn frame_ticks(layer: Layer, tick: Seconds, period: Int) -> List<Int> {
  proved require allows_period(layer, tick, period)
  claim allows(layer, tick, result) and result.sum() == period
  claim is_gentlest(layer, tick, result) and keeps_rank(layer, result)
  claim if layer.slack is none { keeps_rhythm(layer, result) }
  claim if layer.slack is none { favors_longer_frames(layer, tick, result) }
  claim if layer.slack is none { spaces_spare_ticks(layer.frames, result) }

  steps = steps_for(layer, tick)
  if layer.slack is some(slack) {
    ticks = ticks_with_slack(layer.frames, slack, steps, period)
    proof slack_timing_is_gentlest(layer, tick, slack, ticks)
    return ticks
  }

  ticks = match layer.stretch {
    :locked => {
      exact = layer.frames.map(length => Int(length * steps.per_unit / steps.per_tick))
      proof sums_agree(exact, layer.frames, steps.per_tick, steps.per_unit)
      proof exact_is_fair(layer, tick, exact)
      proof spacing.none_to_space(layer.frames, exact)
      exact
    }
    :up_to(_) => dealing.share_out(layer.frames, period)
  }

  proof fair_is_gentlest(layer, tick, ticks)
  ticks
}

fn locked_period(layer: Layer, steps: Steps, limit: Int) -> Int {
  for frame, length in layer.frames {
    if length * steps.per_unit % steps.per_tick != 0 { fail Obstacle.locked_between_ticks(frame) }
  }

  proof sum_is_multiple(layer.frames, steps.per_unit, steps.per_tick)
  period = layer.frames.sum() * steps.per_unit / steps.per_tick
  if period > limit { fail Obstacle.longer_than_limit }
  Int(period)
}

spec fn can_stretch_to(period: Int, layer: Layer, steps: Steps, share: Share) -> Bool {
  period >= layer.frames.size
    and is_near(period * steps.per_tick, layer.frames.sum() * steps.per_unit, share)
    and if layer.slack is some(slack) { slack_can_make(layer.frames, slack, steps, period) }
}

// Returns the shortest period and the longest, as far as the stretch alone decides.
fn stretch_range(frames: Frames, steps: Steps, share: Share) -> (i128, i128) {
  claim every period: Int {
    (result.0 <= period <= result.1)
      == is_near(period * steps.per_tick, frames.sum() * steps.per_unit, share)
  }

  drawn = frames.sum() * steps.per_unit
  divisor = steps.per_tick * share.denominator
  most_shrunk = (drawn * (share.denominator - share.numerator) + divisor - 1) / divisor
  most_stretched = drawn * (share.denominator + share.numerator) / divisor
  (most_shrunk, most_stretched)
}

// Returns the shortest period and the longest.
fn stretched_periods(layer: Layer, steps: Steps, share: Share, limit: Int) -> (Int, Int) {
  claim if succeeds {
    1 <= result.0 <= result.1 and every period: Int {
      (result.0 <= period <= result.1)
        == (period <= limit and can_stretch_to(period, layer, steps, share))
    }
  } else {
    every period in 1..=limit { not can_stretch_to(period, layer, steps, share) }
  }

  (most_shrunk, most_stretched) = stretch_range(layer.frames, steps, share)
  if most_stretched < layer.frames.size { fail Obstacle.more_frames_than_ticks }
  if most_stretched < most_shrunk { fail Obstacle.no_whole_period }

  var shortest = max(most_shrunk, i128(layer.frames.size)), longest = most_stretched
  if layer.slack is some(slack) {
    (low, high) = slack_range(layer.frames, slack, steps)
    if low > longest { fail Obstacle.slack_does_not_fit(:too_short) }
    shortest = max(shortest, low)
    longest = min(longest, high else longest)
    if longest < shortest { fail Obstacle.slack_does_not_fit(:too_long) }
  }

  if most_shrunk > limit { fail Obstacle.longer_than_limit }
  if layer.frames.size > limit { fail Obstacle.more_frames_than_limit }
  if shortest > limit { fail Obstacle.slack_prevents_shrinking }
  (Int(shortest), Int(min(longest, i128(limit))))
}

// A score is a layer's disruption times this.
pub const score_scale: i128 = 1_000_000_000_000_000_000

// Frames are scored this much more finely, so that rounding even a billion of them moves a score by
// 0.3 at most. A layer's disruption is at most four billion, so their sum still fits in an i128.
pub const frame_precision: i128 = 10_000_000_000

// How far apart two of a layer's scores may be, if their disruption is exactly equal. Rounding
// moves a score by less than 1, and a mean of scores by another half.
pub fn tie_margin(layer: Layer) -> Score {
  if layer.is_uneven { 2 } else { 1 }
}

// The same for two sums of these layers' scores, in which the fractions add up too.
pub fn total_tie_margin(layers: [Layer]) -> Score {
  require not layers.is_empty()

  2 * layers.size + layers.count(layer => layer.is_uneven) - 1
}

// Each period's ticks differ from the last one's in a single frame, so only that is scored again.
fn score_periods(layer: Layer, tick: Seconds, shortest: Int, longest: Int) -> List<Score> {
  require shortest <= longest
  proved require layer.stretch is :up_to(_)
    and layer.slack is none
    and shortest >= layer.frames.size
    and every period in shortest..=longest { allows_period(layer, tick, period) }
  claim result.size == longest - shortest + 1 and are_scores(result, layer, tick, shortest)
  claim has_no_peak(result)

  var dealer = Dealer.new(layer.frames)
  for dealt in layer.frames.size..shortest {
    invariant dealer.frames == layer.frames and dealer.ticks.sum() == dealt

    _ = dealer.deal()
  }

  steps = steps_for(layer, tick)
  drawn = layer.frames.sum()
  var by_frame = List.filled_by(
    layer.frames.size,
    frame => frame_score(layer.frames[frame], dealer.ticks[frame], drawn, steps),
  )
  var total = by_frame.sum()
  var scores: List<Score> = [layer_score(total)]
  proof fair_is_gentlest(layer, tick, dealer.ticks)
  proof total_is_score(layer, tick, dealer.ticks, by_frame, scores[0])
  for period in shortest..longest {
    invariant dealer.frames == layer.frames and dealer.ticks.sum() == period
    invariant are_frame_scores(by_frame, layer, tick, dealer.ticks) and total == by_frame.sum()
    invariant scores.size == period - shortest + 1 and are_scores(scores, layer, tick, shortest)
    invariant has_no_peak(scores) and scores.last() == layer_score(total) and total >= 0
    invariant are_full(layer.frames, dealer.ticks, steps)
      or every score in scores { layer_score(total) <= score }

    spec were_full = are_full(layer.frames, dealer.ticks, steps)
    spec earlier = total
    frame = dealer.deal()

    // Frames that were all full stay so, since the one that got the tick was full too.
    prove if were_full { is_full(layer.frames[frame], dealer.ticks[frame] - 1, steps) }
    proof rise_fills_all(layer.frames, dealer.ticks, frame, steps, drawn * steps.per_unit)
    total -= by_frame[frame]
    by_frame[frame] = frame_score(layer.frames[frame], dealer.ticks[frame], drawn, steps)
    total += by_frame[frame]
    score = layer_score(total)
    prove if is_full(layer.frames[frame], dealer.ticks[frame] - 1, steps) {
      total >= earlier
    } else {
      total <= earlier
    }

    prove are_frame_scores(by_frame, layer, tick, dealer.ticks)
    prove allows_period(layer, tick, period + 1)
    proof fair_is_gentlest(layer, tick, dealer.ticks)
    proof total_is_score(layer, tick, dealer.ticks, by_frame, score)
    prove if not are_full(layer.frames, dealer.ticks, steps) {
      not were_full and score <= scores[scores.size - 1]
    }

    prove if not are_full(layer.frames, dealer.ticks, steps) {
      every other in scores { score <= other }
    }

    scores.push(score)
  }

  scores
}

// The square of the frame's relative change, weighted by its part of the loop as drawn.
fn frame_score(length: Term, ticks: Int, loop_length: Int, steps: Steps) -> Score {
  proved require loop_length >= 1
  claim result
    == rounded_twice(length * steps.per_unit, ticks * steps.per_tick, loop_length * steps.per_unit)

  change = (ticks * steps.per_tick - length * steps.per_unit).abs()
  relative = scaled(change, score_scale * frame_precision, length * steps.per_unit)
  scaled(relative, change, loop_length * steps.per_unit)
}

fn scaled(amount: i128, times: i128, divisor: i128) -> i128 {
  proved require amount >= 0 and times >= 0 and divisor >= 1
  claim result >= 0 and result == nearest(amount * times, divisor)

  rounded = amount.mul_div(times, divisor, :half_up)
    else panic("a frame is at most twice as long as its loop was")
  prove 2 * rounded * divisor <= 2 * amount * times + divisor
  prove 2 * rounded * divisor > 2 * amount * times - divisor
  rounded
}

fn layer_score(frames_total: i128) -> Score {
  claim if frames_total >= 0 {
    -frame_precision / 2 <= result * frame_precision - frames_total <= frame_precision / 2
  }

  (frames_total + frame_precision / 2) / frame_precision
}

// Timings that last equally long frame by frame last equally long in all.
proof fn sums_agree(ticks: [Int], frames: [Term], per_tick: Int, per_unit: Int) {
  require ticks.size == frames.size
  require every at in 0..ticks.size { ticks[at] * per_tick == frames[at] * per_unit }
  claim ticks.sum() * per_tick == frames.sum() * per_unit

  if ticks.size > 0 {
    sums_agree(ticks[..ticks.size - 1], frames[..ticks.size - 1], per_tick, per_unit)
  }
}

pub proof fn period_is_allowed(layer: Layer, tick: Seconds, ticks: [Int]) {
  require allows(layer, tick, ticks)
  claim allows_period(layer, tick, ticks.sum())

  if layer.slack is some(slack) { allowed_is_slack_timing(layer, tick, slack, ticks) }
  if layer.stretch is :locked {
    sums_agree(
      ticks,
      layer.frames,
      tick.numerator * layer.unit.denominator,
      layer.unit.numerator * tick.denominator,
    )
  }
}

proof fn sum_is_multiple(frames: [Term], per_unit: Int, per_tick: Int) {
  require per_unit >= 1, per_tick >= 1, every length in frames { length * per_unit % per_tick == 0 }
  claim frames.sum() * per_unit % per_tick == 0

  if frames.last() is some(last) {
    spec rest = frames[..frames.size - 1]
    sum_is_multiple(rest, per_unit, per_tick)
  }
}
