// What a fit has to be, in the spec's terms. Only claims use these, and their arithmetic is exact.
import ./passes { FittedLayer }
import ./scene { Layer, Scene }
import ./span { Span }
import ./units { Seconds, Share, Term }

// `ticks` ticks last exactly as long as `length` units.
pub spec fn lasts_exactly(ticks: Int, tick: Seconds, length: Int, unit: Seconds) -> Bool {
  ticks * (tick.numerator * unit.denominator) == length * (unit.numerator * tick.denominator)
}

// A loop of `period` ticks differs from the layer as drawn by `share` of it at most.
pub spec fn is_within_stretch(period: Int, tick: Seconds, layer: Layer, share: Share) -> Bool {
  drawn = layer.frames.sum() * (layer.unit.numerator * tick.denominator)
  fitted = period * (tick.numerator * layer.unit.denominator)
  is_near(fitted, drawn, share)
}

pub spec fn is_near(fitted: Int, drawn: Int, share: Share) -> Bool {
  (fitted - drawn) * share.denominator <= drawn * share.numerator
    and (drawn - fitted) * share.denominator <= drawn * share.numerator
}

// The layer's artist would accept `ticks` as the lengths of its frames, in order.
pub spec fn allows(layer: Layer, tick: Seconds, ticks: [Int]) -> Bool {
  ticks.size == layer.frames.size and every count in ticks { count >= 1 } and match layer.stretch {
    :locked => every at in 0..ticks.size {
      lasts_exactly(ticks[at], tick, layer.frames[at], layer.unit)
    }
    :up_to(share) => is_within_stretch(ticks.sum(), tick, layer, share)
      and (layer.slack is none
        or (rounds_all_but_slack(layer, tick, ticks) and keeps_rank(layer, ticks)))
  }
}

// If the layer has a slack frame, each of the others has its nearest whole ticks.
pub spec fn rounds_all_but_slack(layer: Layer, tick: Seconds, ticks: [Int]) -> Bool {
  slack = layer.slack else return true
  ticks.size == layer.frames.size and every at in 0..ticks.size {
    at == slack or is_nearest(ticks[at], tick, layer.frames[at], layer.unit)
  }
}

// `count` ticks fall short of `length` units by less than half a tick. They exceed it by half a
// tick at most, unless there's only one.
pub spec fn is_nearest(count: Int, tick: Seconds, length: Int, unit: Seconds) -> Bool {
  opaque

  per_tick = tick.numerator * unit.denominator
  change = count * per_tick - length * (unit.numerator * tick.denominator)
  count >= 1 and -per_tick < 2 * change and (2 * change <= per_tick or count == 1)
}

// The mean squared relative change of the layer's frames, each weighted by its length as drawn.
// It's counted in units of 1 / `parts`, and each frame's term is rounded down to one of those.
pub spec fn disruption(layer: Layer, tick: Seconds, ticks: [Int], parts: Int) -> Int {
  range_list(0, ticks.size)
    .sum(at => frame_disruption(layer, tick, at, ticks.get(at) else 0, parts))
}

// ((fitted - drawn) / drawn)² × drawn / whole, if the frame at `at` lasts `count` ticks.
pub spec fn frame_disruption(layer: Layer, tick: Seconds, at: Int, count: Int, parts: Int) -> Int {
  length = layer.frames.get(at) else return 0
  drawn = length * (layer.unit.numerator * tick.denominator)
  whole = layer.frames.sum() * (layer.unit.numerator * tick.denominator)
  change = count * (tick.numerator * layer.unit.denominator) - drawn
  parts * (change * change) / (drawn * whole)
}

// A number of parts, however large.
pub spec data Precision { parts: Int }

// No other timing of the same length disrupts the layer less. That's exact, since the rounding
// is less than one part for each frame, and the parts may be as small as you like.
pub spec fn is_gentlest(layer: Layer, tick: Seconds, ticks: [Int]) -> Bool {
  allows(layer, tick, ticks) and every other: List<Int>, precision: Precision {
    if allows(layer, tick, other) and other.sum() == ticks.sum() and precision.parts >= 1 {
      disruption(layer, tick, ticks, precision.parts)
        <= disruption(layer, tick, other, precision.parts) + ticks.size
    }
  }
}

// Fits are compared to 18 decimal places, so the claims count disruption to 28. These are a whole 1
// and a 1 in the 18th place, in those fine parts. The code has its own, so that a slip there shows.
const fine_whole: i128 = 10_000_000_000_000_000_000_000_000_000
pub const last_place: i128 = 10_000_000_000

// The layer's disruption, in fine parts.
pub spec fn fine_disruption(layer: Layer, tick: Seconds, ticks: [Int]) -> Int {
  disruption(layer, tick, ticks, fine_whole)
}

// How far that may be from the layer's score: half of the last place, and 3 fine parts for each
// frame.
pub spec fn rounding(layer: Layer) -> Int { last_place / 2 + 3 * layer.frames.size }

// The mean disruption of the layer's passes, rounded down.
pub spec fn mean_disruption(layer: Layer, tick: Seconds, fitted: FittedLayer) -> Int {
  short = fine_disruption(layer, tick, fitted.ticks)
  if fitted.long_passes == 0 { return short }
  long = fine_disruption(layer, tick, fitted.long_ticks)
  (short * (fitted.passes - fitted.long_passes) + long * fitted.long_passes) / fitted.passes
}

// The mean of an uneven layer's scores is rounded to the last place once more.
pub spec fn mean_rounding(layer: Layer) -> Int {
  rounding(layer) + if layer.is_uneven { last_place / 2 } else { 0 }
}

// The sum of the layers' disruption, if each plays its entry in `timings`.
pub spec fn scene_disruption(scene: Scene, timings: [FittedLayer]) -> Int {
  range_list(0, timings.size).sum(at => {
    if scene.layers.get(at) is some(layer) and timings.get(at) is some(fitted) {
      mean_disruption(layer, scene.tick, fitted)
    } else {
      0
    }
  })
}

// `timings` disrupts the scene no more than `rivals` does, but for 5 parts in 10¹⁸ for each layer,
// and 3 more if it's uneven.
pub spec fn is_as_gentle(scene: Scene, timings: [FittedLayer], rivals: [FittedLayer]) -> Bool {
  scene_disruption(scene, timings)
    <= scene_disruption(scene, rivals)
      + (5 * scene.layers.size + 3 * uneven_count(scene.layers)) * last_place
}

pub spec fn uneven_count(layers: [Layer]) -> Int { layers.count(layer => layer.is_uneven) }

// Each pass is one that the layer's artist allows, and together they take exactly `length` ticks.
pub spec fn fills(fitted: FittedLayer, layer: Layer, tick: Seconds, length: Int) -> Bool {
  allows(layer, tick, fitted.ticks)
    and (fitted.long_passes == 0 or (layer.is_uneven and allows(layer, tick, fitted.long_ticks)))
    and fitted.passes * fitted.ticks.sum() + fitted.long_passes == length
}

// No way to fill a scene of this length is less disruptive. Rounding is let off, so this holds for
// every way that has exactly the least disruption.
pub spec fn fills_best(fitted: FittedLayer, layer: Layer, tick: Seconds, length: Int) -> Bool {
  fills(fitted, layer, tick, length) and every other: FittedLayer {
    if fills(other, layer, tick, length) {
      mean_disruption(layer, tick, fitted)
        <= mean_disruption(layer, tick, other) + layer.frames.size
    }
  }
}

// In a tie, equal passes win, and the most of those. Among uneven ones, the mean that's nearest the
// drawn loop's length wins, and then the most.
pub spec fn wins_tie(length: Int, layer: Layer, tick: Seconds, passes: Int, other: Int) -> Bool {
  if passes < 1 or other < 1 { return false }
  if length % other == 0 { return length % passes == 0 and passes >= other }
  gap = total_gap(length, layer, tick, passes) * other
  other_gap = total_gap(length, layer, tick, other) * passes
  length % passes == 0 or gap < other_gap or (gap == other_gap and passes >= other)
}

// How far `length` ticks are from this many passes as drawn.
pub spec fn total_gap(length: Int, layer: Layer, tick: Seconds, passes: Int) -> Int {
  drawn = passes * (layer.frames.sum() * (layer.unit.numerator * tick.denominator))
  fitted = length * (tick.numerator * layer.unit.denominator)
  max(fitted - drawn, drawn - fitted)
}

// A frame that was drawn longer than another never ends up shorter than it.
pub spec fn keeps_rank(layer: Layer, ticks: [Int]) -> Bool {
  ticks.size == layer.frames.size and every one in 0..ticks.size {
    every other in 0..ticks.size {
      if layer.frames[one] > layer.frames[other] { ticks[one] >= ticks[other] }
    }
  }
}

// Frames that were drawn alike stay within a tick of each other.
pub spec fn keeps_rhythm(layer: Layer, ticks: [Int]) -> Bool {
  ticks.size == layer.frames.size and every one in 0..ticks.size {
    every other in 0..ticks.size {
      if layer.frames[one] == layer.frames[other] { ticks[one] <= ticks[other] + 1 }
    }
  }
}

// A tick would be more disruptive on any frame that was drawn longer than the one that has it.
// A frame's disruption is in proportion to its squared change, divided by its length.
pub spec fn favors_longer_frames(layer: Layer, tick: Seconds, ticks: [Int]) -> Bool {
  ticks.size == layer.frames.size and every giver, shorter in layer.frames {
    every taker, longer in layer.frames {
      if shorter < longer and ticks[giver] > 1 {
        rise_in_square(layer.unit, tick, shorter, ticks[giver] - 1) * longer
          < rise_in_square(layer.unit, tick, longer, ticks[taker]) * shorter
      }
    }
  }
}

// What one more tick adds to the squared change of a frame that has `count`.
pub spec fn rise_in_square(unit: Seconds, tick: Seconds, length: Int, count: Int) -> Int {
  per_tick = tick.numerator * unit.denominator
  change = count * per_tick - length * (unit.numerator * tick.denominator)
  (change + per_tick) * (change + per_tick) - change * change
}

// The frames of each drawn length have their spare ticks in the right places, and don't limp.
pub spec fn spaces_spare_ticks(frames: [Term], ticks: [Int]) -> Bool {
  opaque

  every length in frames {
    equals = ticks_of_equals(frames, ticks, length, ticks.size)
    has_spares_in_place(equals) and has_even_steps(equals)
  }
}

// The ticks of those of the first `count` frames that were drawn with `length`, in order.
pub spec fn ticks_of_equals(frames: [Term], ticks: [Int], length: Int, count: Int) -> [Int] {
  if count <= 0 or count > frames.size or count > ticks.size { return [] }
  earlier = ticks_of_equals(frames, ticks, length, count - 1)
  if frames[count - 1] == length { earlier + [ticks[count - 1]] } else { earlier }
}

// If k of these n frames have a tick more than the others, they're those at j × n / k.
pub spec fn has_spares_in_place(equals: [Int]) -> Bool {
  fewest = fewest_ticks(equals)
  spares = equals.count(count => count > fewest)
  every at, count in equals {
    count == fewest + Int(any spare in 0..spares { spare * equals.size / spares == at })
  }
}

pub spec fn fewest_ticks(equals: [Int]) -> Int {
  claim equals.is_empty() or equals.has(result)
  claim every count in equals { result <= count }

  last = equals.last() else return 0
  if equals.size == 1 { last } else { min(last, fewest_ticks(equals[..equals.size - 1])) }
}

// The steps from one spare tick to the next differ by one frame at most, also across the seam.
pub spec fn has_even_steps(equals: [Int]) -> Bool {
  every from: Int, to: Int, other_from: Int, other_to: Int {
    if is_step(equals, from, to) and is_step(equals, other_from, other_to) {
      to - from <= other_to - other_from + 1
    }
  }
}

pub spec fn is_step(equals: [Int], from: Int, to: Int) -> Bool {
  0 <= from < equals.size
    and from < to
    and has_spare(equals, from)
    and has_spare(equals, to)
    and every at in from + 1..to { not has_spare(equals, at) }
}

// `at` counts on past the seam, into the loop's second pass.
pub spec fn has_spare(equals: [Int], at: Int) -> Bool {
  (equals + equals).get(at) is some(count) and any other in equals { other < count }
}

// No other sharing of the pass's ticks is less disruptive. Its spare ticks go to longer frames
// first, and are spaced evenly among equal ones. A slack frame leaves no spare ticks.
pub spec fn is_well_shared(layer: Layer, tick: Seconds, ticks: [Int]) -> Bool {
  is_gentlest(layer, tick, ticks)
    and if layer.slack is none {
      keeps_rhythm(layer, ticks)
        and favors_longer_frames(layer, tick, ticks)
        and spaces_spare_ticks(layer.frames, ticks)
    }
}

pub spec fn shares_every_pass_well(layer: Layer, tick: Seconds, fitted: FittedLayer) -> Bool {
  opaque

  is_well_shared(layer, tick, fitted.ticks)
    and (fitted.long_passes == 0 or is_well_shared(layer, tick, fitted.long_ticks))
}

// If k of a layer's n passes are long, they're those at j × n / k.
pub spec fn is_long_pass(fitted: FittedLayer, pass: Int) -> Bool {
  any long in 0..fitted.long_passes { long * fitted.passes / fitted.long_passes == pass }
}

pub spec fn pass_timing(fitted: FittedLayer, pass: Int) -> [Int] {
  if is_long_pass(fitted, pass) { fitted.long_ticks } else { fitted.ticks }
}

// How many ticks each of the first `count` passes lasts.
pub spec fn pass_lengths(fitted: FittedLayer, count: Int) -> [Int] {
  claim result.size == max(count, 0)
  claim every pass, length in result { length == pass_timing(fitted, pass).sum() }

  if count <= 0 { return [] }
  pass_lengths(fitted, count - 1) + [pass_timing(fitted, count - 1).sum()]
}

// The passes take exactly `length` ticks, and the long ones are spaced as spare ticks are.
pub spec fn spaces_long_passes(fitted: FittedLayer, length: Int) -> Bool {
  opaque

  lengths = pass_lengths(fitted, fitted.passes)
  lengths.sum() == length and has_spares_in_place(lengths) and has_even_steps(lengths)
}

pub spec fn is_within_limit(scene: Scene, length: Int) -> Bool {
  length >= 1
    and length * (scene.limit.denominator * scene.tick.numerator)
      <= scene.limit.numerator * scene.tick.denominator
}

// `numerator / denominator` seconds, however large those are.
pub spec data Time { numerator: Int, denominator: Int }

// The time is after the start, and is a whole number of each layer's loops as drawn.
pub spec fn ends_every_loop(time: Time, layers: [Layer]) -> Bool {
  time.numerator >= 1
    and time.denominator >= 1
    and every layer in layers { is_multiple(time, drawn_loop(layer)) }
}

pub spec fn drawn_loop(layer: Layer) -> Time {
  Time { numerator: layer.frames.sum() * layer.unit.numerator, denominator: layer.unit.denominator }
}

pub spec fn is_multiple(time: Time, part: Time) -> Bool {
  part.numerator * time.denominator >= 1
    and time.numerator * part.denominator % (part.numerator * time.denominator) == 0
}

// `repeat` is the first time that ends every loop.
pub spec fn is_repeat_time(repeat: Time, layers: [Layer]) -> Bool {
  ends_every_loop(repeat, layers) and every other: Time {
    if ends_every_loop(other, layers) {
      repeat.numerator * other.denominator <= other.numerator * repeat.denominator
    }
  }
}

// `length` ticks last no longer than `repeat`, the scene's repeat time as drawn, plus the smallest
// stretch that any layer allows.
pub spec fn is_within_drawn_bound(scene: Scene, repeat: Span, length: Int) -> Bool {
  fitted = length * (scene.tick.numerator * repeat.denominator.value())
  drawn = repeat.numerator.value() * scene.tick.denominator
  every layer in scene.layers {
    match layer.stretch {
      :locked => fitted <= drawn
      :up_to(share) => (fitted - drawn) * share.denominator <= drawn * share.numerator
    }
  }
}

// A scene of `length` ticks is a fit, if each layer plays its entry in `timings`.
pub spec fn is_seamless(scene: Scene, length: Int, timings: [FittedLayer]) -> Bool {
  is_within_limit(scene, length)
    and timings.size == scene.layers.size
    and every at in 0..timings.size { fills(timings[at], scene.layers[at], scene.tick, length) }
}

// A length past the drawn bound competes only with a `chosen` one that's past it too.
pub spec fn is_rival(scene: Scene, repeat: Span, length: Int, chosen: Int) -> Bool {
  is_within_drawn_bound(scene, repeat, length) or not is_within_drawn_bound(scene, repeat, chosen)
}

// No fit that competes with this one is less disruptive. Rounding is let off, so this holds for
// every fit that has exactly the least disruption.
pub spec fn is_least_disruptive(
  scene: Scene,
  repeat: Span,
  length: Int,
  timings: [FittedLayer],
) -> Bool {
  opaque

  is_seamless(scene, length, timings) and every other: Int, rivals: List<FittedLayer> {
    if is_seamless(scene, other, rivals) and is_rival(scene, repeat, other, length) {
      scene_disruption(scene, timings)
        <= scene_disruption(scene, rivals) + scene.layers.sum(layer => layer.frames.size + 1)
    }
  }
}
