// Scores how disruptive each of a layer's periods is.
part proofs/scores, proofs/slack_scores, proofs/valley

import ./dealing { Dealer, is_fair }
import ./periods { Periods, allows_each, allows_period, sums_agree }
import ./rules { allows, fine_disruption, frame_disruption, is_gentlest, is_near, rounding }
import ./scene { Frames, Layer }
import ./search { Menu, Score, has_no_peak }
import ./slack { is_slack_timing, slack_timing_is_gentlest, ticks_with_slack }
import ./steps { Steps, nearest, steps_for }
import ./timing { exact_is_fair, fair_is_gentlest, last_frame_adds }
import ./units { Seconds, Share, Term }

// A score is a layer's disruption times this.
pub const score_scale: i128 = 1_000_000_000_000_000_000

// Frames are scored this much more finely, so that rounding even a billion of them moves a score by
// 0.3 at most. A layer's disruption is at most four billion, so their sum still fits in an i128.
pub const frame_precision: i128 = 10_000_000_000

// How far apart two of a layer's scores may be, if their disruption is exactly equal. Rounding
// moves a score by less than 1, and a mean of scores by another half.
pub fn tie_margin(layer: Layer) -> Score {
  if layer.is_uneven { 2 } else { 1 }
}

// The same for two sums of these layers' scores, in which the fractions add up too.
pub fn total_tie_margin(layers: [Layer]) -> Score {
  require not layers.is_empty()

  2 * layers.size + layers.count(layer => layer.is_uneven) - 1
}

pub spec fn has_gentlest(layer: Layer, tick: Seconds, period: Int) -> Bool {
  any ticks: List<Int> { is_gentlest(layer, tick, ticks) and ticks.sum() == period }
}

// To 18 places, `score` is the disruption of the gentlest timings that add up to `period`, and no
// other such timing has less.
pub spec fn is_score(score: Int, layer: Layer, tick: Seconds, period: Int) -> Bool {
  has_gentlest(layer, tick, period) and every ticks: List<Int> {
    if allows(layer, tick, ticks) and ticks.sum() == period {
      excess = fine_disruption(layer, tick, ticks) - score * frame_precision
      excess >= -rounding(layer)
        and if is_gentlest(layer, tick, ticks) { excess <= rounding(layer) }
    }
  }
}

pub spec fn are_scores(scores: [Score], layer: Layer, tick: Seconds, shortest: Int) -> Bool {
  every at in 0..scores.size { is_score(scores[at], layer, tick, shortest + at) }
}

// Scores each of the layer's periods.
pub fn menu(layer: Layer, tick: Seconds, periods: Periods) -> Menu {
  proved require allows_each(layer, tick, periods)
  claim every period: Int { result.offers(period) == periods.has(period) }
  claim are_scores(result.scores, layer, tick, result.shortest)
  claim result.has_valley() and (result.evenness is :uneven(_)) == layer.is_uneven

  shortest = periods.shortest
  match layer.stretch {
    :locked => {
      proof locked_scores_nothing(layer, tick, shortest)
      Menu { shortest, scores: [0] }
    }
    :up_to(_) => {
      scores = match layer.slack {
        some(slack) => score_slack_periods(layer, tick, slack, periods)
        none => score_periods(layer, tick, periods)
      }

      if not layer.is_uneven { return Menu { shortest, scores } }
      gentlest = scores.find_min_by(score => score) else panic("some period is allowed")
      Menu { shortest, scores, evenness: :uneven(shortest + gentlest) }
    }
  }
}

// Each period's ticks differ from the last one's in a single frame, so only that is scored again.
fn score_periods(layer: Layer, tick: Seconds, periods: Periods) -> List<Score> {
  proved require layer.stretch is :up_to(_)
    and layer.slack is none
    and periods.shortest >= layer.frames.size
    and allows_each(layer, tick, periods)
  claim result.size == periods.count() and are_scores(result, layer, tick, periods.shortest)
  claim has_no_peak(result)

  shortest = periods.shortest
  var dealer = Dealer.new(layer.frames)
  for dealt in layer.frames.size..shortest {
    invariant dealer.frames == layer.frames and dealer.ticks.sum() == dealt

    _ = dealer.deal()
  }

  steps = steps_for(layer, tick)
  drawn = layer.frames.sum()
  var by_frame = List.filled_by(
    layer.frames.size,
    frame => frame_score(layer.frames[frame], dealer.ticks[frame], drawn, steps),
  )
  var total = by_frame.sum()
  var scores: List<Score> = [layer_score(total)]
  proof fair_is_gentlest(layer, tick, dealer.ticks)
  proof total_is_score(layer, tick, dealer.ticks, by_frame, scores[0])
  for period in shortest..periods.longest {
    invariant dealer.frames == layer.frames and dealer.ticks.sum() == period
    invariant are_frame_scores(by_frame, layer, tick, dealer.ticks) and total == by_frame.sum()
    invariant scores.size == period - shortest + 1 and are_scores(scores, layer, tick, shortest)
    invariant has_no_peak(scores) and scores.last() == layer_score(total) and total >= 0
    invariant are_full(layer.frames, dealer.ticks, steps)
      or every score in scores { layer_score(total) <= score }

    spec were_full = are_full(layer.frames, dealer.ticks, steps)
    spec earlier = total
    frame = dealer.deal()

    // Frames that were all full stay so, since the one that got the tick was full too.
    prove if were_full { is_full(layer.frames[frame], dealer.ticks[frame] - 1, steps) }
    proof rise_fills_all(layer.frames, dealer.ticks, frame, steps, drawn * steps.per_unit)
    total -= by_frame[frame]
    by_frame[frame] = frame_score(layer.frames[frame], dealer.ticks[frame], drawn, steps)
    total += by_frame[frame]
    score = layer_score(total)
    prove if is_full(layer.frames[frame], dealer.ticks[frame] - 1, steps) {
      total >= earlier
    } else {
      total <= earlier
    }

    prove are_frame_scores(by_frame, layer, tick, dealer.ticks)
    prove allows_period(layer, tick, period + 1)
    proof fair_is_gentlest(layer, tick, dealer.ticks)
    proof total_is_score(layer, tick, dealer.ticks, by_frame, score)
    prove if not are_full(layer.frames, dealer.ticks, steps) {
      not were_full and score <= scores[scores.size - 1]
    }

    prove if not are_full(layer.frames, dealer.ticks, steps) {
      every other in scores { score <= other }
    }

    scores.push(score)
  }

  scores
}

// Only the slack frame differs from one period to the next.
fn score_slack_periods(layer: Layer, tick: Seconds, slack: Size, periods: Periods) -> List<Score> {
  proved require layer.slack == slack and allows_each(layer, tick, periods)
  claim result.size == periods.count() and are_scores(result, layer, tick, periods.shortest)
  claim has_no_peak(result)

  steps = steps_for(layer, tick)
  drawn = layer.frames.sum()
  ticks = ticks_with_slack(layer.frames, slack, steps, periods.shortest)
  by_frame = List.filled_by(
    layer.frames.size,
    frame => frame_score(layer.frames[frame], ticks[frame], drawn, steps),
  )
  others = by_frame.sum() - by_frame[slack]
  scores = List.filled_by(periods.count(), more => {
    layer_score(others + frame_score(layer.frames[slack], ticks[slack] + more, drawn, steps))
  })

  prove every more in 0..scores.size {
    scores[more] == slack_score(layer.frames, slack, steps, others, ticks[slack] + more)
  }

  prove every more in 0..scores.size {
    is_score(scores[more], layer, tick, periods.shortest + more)
  } by {
    slack_score_is_score(layer, tick, slack, ticks, by_frame, more)
  }

  proof slack_scores_have_no_peak(layer.frames, slack, steps, others, ticks[slack], scores)
  scores
}

// The square of the frame's relative change, weighted by its part of the loop as drawn.
fn frame_score(length: Term, ticks: Int, loop_length: Int, steps: Steps) -> Score {
  proved require loop_length >= 1
  claim result
    == rounded_twice(length * steps.per_unit, ticks * steps.per_tick, loop_length * steps.per_unit)

  change = (ticks * steps.per_tick - length * steps.per_unit).abs()
  relative = scaled(change, score_scale * frame_precision, length * steps.per_unit)
  scaled(relative, change, loop_length * steps.per_unit)
}

fn scaled(amount: i128, times: i128, divisor: i128) -> i128 {
  proved require amount >= 0 and times >= 0 and divisor >= 1
  claim result >= 0 and result == nearest(amount * times, divisor)

  rounded = amount.mul_div(times, divisor, :half_up)
    else panic("a frame is at most twice as long as its loop was")
  prove 2 * rounded * divisor <= 2 * amount * times + divisor
  prove 2 * rounded * divisor > 2 * amount * times - divisor
  rounded
}

fn layer_score(frames_total: i128) -> Score {
  claim if frames_total >= 0 {
    -frame_precision / 2 <= result * frame_precision - frames_total <= frame_precision / 2
  }

  (frames_total + frame_precision / 2) / frame_precision
}
