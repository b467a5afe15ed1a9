// Why a score is the disruption that rules.stet defines, but for rounding.
part of scoring

// What `frame_score` works out, with every length in steps.
spec fn rounded_twice(drawn: Int, fitted: Int, whole: Int) -> Int {
  opaque

  claim result >= 0

  change = max(fitted - drawn, drawn - fitted)
  nearest(nearest(change * (score_scale * frame_precision), drawn) * change, whole)
}

spec fn are_frame_scores(scores: [Int], layer: Layer, tick: Seconds, ticks: [Int]) -> Bool {
  per_unit = layer.unit.numerator * tick.denominator
  per_tick = tick.numerator * layer.unit.denominator
  scores.size == layer.frames.size and ticks.size == scores.size and every at in 0..scores.size {
    scores[at] == rounded_twice(
      layer.frames[at] * per_unit,
      ticks[at] * per_tick,
      layer.frames.sum() * per_unit,
    )
  }
}

// The first rounding is off by a half at most, which the second step at most doubles.
proof fn two_roundings(change: Int, drawn: Int, whole: Int, parts: Int) {
  require drawn >= 1, whole >= 1, parts >= 1, 0 <= change <= 2 * whole

  spec rounded = nearest(nearest(change * parts, drawn) * change, whole)
  spec exact = parts * (change * change) / (drawn * whole)
  claim exact - 1 <= rounded <= exact + 2

  spec relative = nearest(change * parts, drawn)
  spec first_error = relative * drawn - change * parts
  spec second_error = rounded * whole - relative * change

  // Each rounding is to the nearest whole number.
  prove -drawn <= 2 * first_error <= drawn and -whole <= 2 * second_error <= whole
  scale_both(2 * first_error, drawn, change)
}

proof fn scale_both(less: Int, more: Int, factor: Int) {
  require less <= more, factor >= 0
  claim less * factor <= more * factor
}

proof fn frame_is_close(layer: Layer, tick: Seconds, ticks: [Int], scores: [Int], at: Int) {
  require layer.stretch is :up_to(_),
    allows(layer, tick, ticks),
    are_frame_scores(scores, layer, tick, ticks),
    0 <= at < ticks.size

  spec exact = frame_disruption(layer, tick, at, ticks[at], score_scale * frame_precision)
  claim exact - 1 <= scores[at] <= exact + 2

  spec per_unit = layer.unit.numerator * tick.denominator
  spec per_tick = tick.numerator * layer.unit.denominator
  spec drawn = layer.frames[at] * per_unit
  spec fitted = ticks[at] * per_tick
  spec whole = layer.frames.sum() * per_unit
  at_most_doubled(ticks.sum() * per_tick, whole, layer.stretch.share())
  rounded_twice_is_close(drawn, fitted, whole)
}

proof fn rounded_twice_is_close(drawn: Int, fitted: Int, whole: Int) {
  require 1 <= drawn <= whole, 0 <= fitted <= 2 * whole

  spec exact =
    score_scale * frame_precision * ((fitted - drawn) * (fitted - drawn)) / (drawn * whole)
  claim exact - 1 <= rounded_twice(drawn, fitted, whole) <= exact + 2

  if fitted >= drawn {
    two_roundings(fitted - drawn, drawn, whole, score_scale * frame_precision)
  } else {
    two_roundings(drawn - fitted, drawn, whole, score_scale * frame_precision)
  }
}

proof fn at_most_doubled(fitted: Int, drawn: Int, share: Share) {
  require drawn >= 0, is_near(fitted, drawn, share)
  claim fitted <= 2 * drawn
}

proof fn frames_are_close(layer: Layer, tick: Seconds, ticks: [Int], scores: [Int], count: Int) {
  require layer.stretch is :up_to(_),
    allows(layer, tick, ticks),
    are_frame_scores(scores, layer, tick, ticks),
    0 <= count <= ticks.size

  spec exact = fine_disruption(layer, tick, ticks[..count])
  claim exact - count <= scores[..count].sum() <= exact + 2 * count

  if count > 0 {
    frames_are_close(layer, tick, ticks, scores, count - 1)
    frame_is_close(layer, tick, ticks, scores, count - 1)
    last_frame_adds(layer, tick, ticks[..count], score_scale * frame_precision)
  }
}

// A lemma's lists and numbers may be of any size, but `every ticks: List<Int>` in `is_score` covers
// only those that code could hold: 2⁴⁸ items at most, of 64 bits each.
pub spec fn is_real_list(ticks: [Int]) -> Bool {
  ticks.size <= 1 << 48 and every count in ticks { count <= Int.max_value() }
}

proof fn total_is_score(
  layer: Layer,
  tick: Seconds,
  ticks: List<Int>,
  by_frame: [Int],
  score: Int,
) {
  require layer.stretch is :up_to(_), is_gentlest(layer, tick, ticks)
  require are_frame_scores(by_frame, layer, tick, ticks)
  require is_real_list(ticks)
  require -frame_precision / 2 <= score * frame_precision - by_frame.sum() <= frame_precision / 2
  claim is_score(score, layer, tick, ticks.sum())

  frames_are_close(layer, tick, ticks, by_frame, ticks.size)
}

proof fn locked_scores_nothing(layer: Layer, tick: Seconds, period: Int) {
  require layer.stretch is :locked, allows_period(layer, tick, period), period <= Int.max_value()
  claim is_score(0, layer, tick, period)

  spec per_unit = layer.unit.numerator * tick.denominator
  spec per_tick = tick.numerator * layer.unit.denominator
  spec exact = layer.frames.map(length => length * per_unit / per_tick)
  sums_agree(exact, layer.frames, per_tick, per_unit)
  exact_is_fair(layer, tick, exact)
  fair_is_gentlest(layer, tick, exact)
  prove every ticks: List<Int> {
    if allows(layer, tick, ticks) { fine_disruption(layer, tick, ticks) == 0 }
  } by {
    prove every at in 0..ticks.size {
      frame_disruption(layer, tick, at, ticks[at], score_scale * frame_precision) == 0
    }
  }
}
