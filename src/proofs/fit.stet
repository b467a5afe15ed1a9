// Why the menus miss no fit, and why the least total score is the least disruption.
part of fit

proof fn period_of_a_fit(scene: Scene, limit: Int, length: Int, timings: [List<Int>], at: Int) {
  require is_limit(scene, limit),
    0 <= at < scene.layers.size,
    Int.min_value() <= length <= Int.max_value()
  claim if is_seamless(scene, length, timings) {
    1 <= timings[at].sum() <= length <= limit
      and allows_period(scene.layers[at], scene.tick, timings[at].sum())
  }

  if is_seamless(scene, length, timings) {
    timing.period_is_allowed(scene.layers[at], scene.tick, timings[at])
  }
}

proof fn menus_miss_nothing(
  scene: Scene,
  limit: Int,
  menus: [Menu],
  length: Int,
  timings: [List<Int>],
) {
  require is_limit(scene, limit),
    are_menus(scene, limit, menus),
    Int.min_value() <= length <= Int.max_value()
  claim if is_seamless(scene, length, timings) {
    search.total_score(menus, length, menus.size) is not none
  }

  if is_seamless(scene, length, timings) {
    prove every at in 0..menus.size { search.least_score(menus[at], length) is not none } by {
      period_of_a_fit(scene, limit, length, timings, at)
      search.offer_has_score(menus[at], length, timings[at].sum(), menus[at].scores.size)
    }
  }
}

proof fn last_layer_adds(scene: Scene, timings: [List<Int>], count: Int) {
  require 1 <= count <= timings.size, count <= scene.layers.size
  claim scene_disruption(scene, timings[..count])
    == scene_disruption(scene, timings[..count - 1])
      + fine_disruption(scene.layers[count - 1], scene.tick, timings[count - 1])
}

// No fit is less disruptive than its length's score says.
proof fn rival_scores_its_own(
  scene: Scene,
  limit: Int,
  menus: [Menu],
  length: Int,
  timings: List<List<Int>>,
  count: Int,
) {
  require is_limit(scene, limit),
    are_menus(scene, limit, menus),
    Int.min_value() <= length <= Int.max_value()
  require is_seamless(scene, length, timings), 0 <= count <= menus.size
  require every ticks in timings {
    ticks.size <= 1 << 48 and every each in ticks { each <= Int.max_value() }
  }

  claim search.total_score(menus, length, count) is some(score)
    and score * frame_precision
      <= scene_disruption(scene, timings[..count])
        + scene.layers[..count].sum(layer => rounding(layer))

  if count > 0 {
    spec at = count - 1
    spec period = timings[at].sum()
    rival_scores_its_own(scene, limit, menus, length, timings, at)
    period_of_a_fit(scene, limit, length, timings, at)
    search.offer_has_score(menus[at], length, period, menus[at].scores.size)
    prove is_score(
      menus[at].scores[period - menus[at].shortest],
      scene.layers[at],
      scene.tick,
      period,
    )
    last_layer_adds(scene, timings, count)
  }
}

// The fit that's handed out is no more disruptive than its length's score says, but for each
// loop's margin.
proof fn picks_score_their_own(scene: Scene, limit: Int, menus: [Menu], fitted: Fit, count: Int) {
  require are_menus(scene, limit, menus), fitted.layers.size == menus.size, 0 <= count <= menus.size
  require every at in 0..menus.size {
    menus[at].is_best(fitted.length, tie_margin(scene.layers[at]), fitted.layers[at].ticks.sum())
      and is_gentlest(scene.layers[at], scene.tick, fitted.layers[at].ticks)
  }

  claim search.total_score(menus, fitted.length, count) is some(score)
    and scene_disruption(scene, fitted.timings()[..count])
      <= (score + count) * frame_precision + scene.layers[..count].sum(layer => rounding(layer))

  if count > 0 {
    spec at = count - 1
    spec period = fitted.layers[at].ticks.sum()
    picks_score_their_own(scene, limit, menus, fitted, at)
    prove is_score(
      menus[at].scores[period - menus[at].shortest],
      scene.layers[at],
      scene.tick,
      period,
    )
    last_layer_adds(scene, fitted.timings(), count)
  }
}

proof fn rounding_is_small(layers: [Layer]) {
  claim layers.sum(layer => rounding(layer)) <= 8_000_000_000 * layers.size
  claim layers.sum(layer => layer.frames.size) <= 1_000_000_000 * layers.size

  if layers.last() is some(last) { rounding_is_small(layers[..layers.size - 1]) }
}
