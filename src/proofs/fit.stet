// Why the menus miss no fit, and why the least total score is the least disruption.
part of fit

proof fn period_of_a_fit(scene: Scene, limit: Int, length: Int, timings: [FittedLayer], at: Int) {
  require is_limit(scene, limit),
    0 <= at < scene.layers.size,
    Int.min_value() <= length <= Int.max_value()
  claim if is_seamless(scene, length, timings) {
    1 <= timings[at].ticks.sum() <= length <= limit
      and allows_period(scene.layers[at], scene.tick, timings[at].ticks.sum())
  }

  if is_seamless(scene, length, timings) {
    period_is_allowed(scene.layers[at], scene.tick, timings[at].ticks)
  }
}

// A layer with only one period can't have long passes, even if it's uneven.
proof fn single_periods_divide_a_fit(
  scene: Scene,
  limit: Int,
  allowed: [Periods],
  length: Int,
  timings: [FittedLayer],
) {
  require is_limit(scene, limit),
    are_periods(scene, limit, allowed),
    Int.min_value() <= length <= Int.max_value()
  claim if is_seamless(scene, length, timings) { single_periods_divide(allowed, length) }

  if is_seamless(scene, length, timings) {
    prove every at, periods in allowed {
      if periods.shortest == periods.longest { length % periods.shortest == 0 }
    } by {
      single_period_divides(scene.layers[at], scene.tick, limit, periods, length, timings[at])
    }
  }
}

proof fn single_period_divides(
  layer: Layer,
  tick: Seconds,
  limit: Int,
  periods: Periods,
  length: Int,
  fitted: FittedLayer,
) {
  require are_allowed(periods, layer, tick, limit),
    1 <= length <= limit <= Int.max_value(),
    fills(fitted, layer, tick, length)
  claim if periods.shortest == periods.longest { length % periods.shortest == 0 }

  period_is_allowed(layer, tick, fitted.ticks)

  // A long pass would need a second period.
  if fitted.long_passes > 0 { period_is_allowed(layer, tick, fitted.long_ticks) }
}

spec fn has_gentlest_passes(layer: Layer, tick: Seconds, fitted: FittedLayer) -> Bool {
  is_gentlest(layer, tick, fitted.ticks)
    and (fitted.long_passes == 0 or is_gentlest(layer, tick, fitted.long_ticks))
}

proof fn pass_scores_its_own(
  layer: Layer,
  tick: Seconds,
  limit: Int,
  menu: Menu,
  ticks: List<Int>,
) {
  require is_menu(layer, tick, limit, menu),
    allows(layer, tick, ticks),
    1 <= ticks.sum() <= limit <= Int.max_value()
  require is_real_list(ticks)

  spec score = menu.scores.get(ticks.sum() - menu.shortest) else 0
  spec excess = fine_disruption(layer, tick, ticks) - score * frame_precision
  claim menu.offers(ticks.sum())
  claim excess >= -rounding(layer)
    and if is_gentlest(layer, tick, ticks) { excess <= rounding(layer) }

  period_is_allowed(layer, tick, ticks)
}

// Passes are no less disruptive than their score says, and the gentlest are no more.
proof fn passes_score_their_own(
  layer: Layer,
  tick: Seconds,
  limit: Int,
  menu: Menu,
  length: Int,
  fitted: FittedLayer,
) {
  require is_menu(layer, tick, limit, menu),
    1 <= length <= limit <= Int.max_value(),
    fills(fitted, layer, tick, length)

  spec mean = mean_disruption(layer, tick, fitted)
  claim fitted.passes <= length
  claim search.score_of(menu, length, fitted.passes) is some(score)
    and score * frame_precision <= mean + mean_rounding(layer)
    and if has_gentlest_passes(layer, tick, fitted) {
      mean <= score * frame_precision + mean_rounding(layer)
    }

  spec period = fitted.ticks.sum()
  prove length / fitted.passes == period and length % fitted.passes == fitted.long_passes
  pass_scores_its_own(layer, tick, limit, menu, fitted.ticks)
  if fitted.long_passes > 0 {
    pass_scores_its_own(layer, tick, limit, menu, fitted.long_ticks)
    means_are_close(
      fine_disruption(layer, tick, fitted.ticks),
      menu.scores[period - menu.shortest],
      fine_disruption(layer, tick, fitted.long_ticks),
      menu.scores[period + 1 - menu.shortest],
      fitted.long_passes,
      fitted.passes,
      rounding(layer),
    )
  }
}

proof fn means_are_close(
  short: Int,
  short_score: Int,
  long: Int,
  long_score: Int,
  long_passes: Int,
  passes: Int,
  error: Int,
) {
  require short_score >= 0, long_score >= 0, 0 <= long_passes < passes

  spec short_excess = short - short_score * frame_precision
  spec long_excess = long - long_score * frame_precision
  spec score = search.rounded_mean(short_score, long_score, long_passes, passes)
  spec excess =
    (short * (passes - long_passes) + long * long_passes) / passes - score * frame_precision
  claim if short_excess <= error and long_excess <= error { excess <= error + frame_precision / 2 }
  claim if short_excess >= -error and long_excess >= -error {
    excess >= -error - frame_precision / 2
  }

  spec total_excess = short_excess * (passes - long_passes) + long_excess * long_passes
  prove -passes
    <= 2 * (score * passes - short_score * (passes - long_passes) - long_score * long_passes)
    <= passes
  prove if short_excess >= -error and long_excess >= -error { total_excess >= -error * passes }
}

proof fn menus_miss_nothing(
  scene: Scene,
  limit: Int,
  menus: [Menu],
  length: Int,
  timings: [FittedLayer],
) {
  require is_limit(scene, limit),
    are_menus(scene, limit, menus),
    Int.min_value() <= length <= Int.max_value()
  claim if is_seamless(scene, length, timings) {
    search.total_score(menus, length, menus.size) is not none
  }

  if is_seamless(scene, length, timings) {
    prove every at in 0..menus.size { search.least_score(menus[at], length) is not none } by {
      passes_score_their_own(scene.layers[at], scene.tick, limit, menus[at], length, timings[at])
      search.least_is_least(menus[at], length, timings[at].passes)
    }
  }
}

proof fn last_layer_adds(scene: Scene, timings: [FittedLayer], count: Int) {
  require 1 <= count <= timings.size, count <= scene.layers.size
  claim scene_disruption(scene, timings[..count])
    == scene_disruption(scene, timings[..count - 1])
      + mean_disruption(scene.layers[count - 1], scene.tick, timings[count - 1])
}

// No fit is less disruptive than its length's score says.
proof fn rival_scores_its_own(
  scene: Scene,
  limit: Int,
  menus: [Menu],
  length: Int,
  timings: List<FittedLayer>,
  count: Int,
) {
  require is_limit(scene, limit),
    are_menus(scene, limit, menus),
    Int.min_value() <= length <= Int.max_value()
  require is_seamless(scene, length, timings), 0 <= count <= menus.size
  claim search.total_score(menus, length, count) is some(score)
    and score * frame_precision
      <= scene_disruption(scene, timings[..count])
        + scene.layers[..count].sum(layer => mean_rounding(layer))

  if count > 0 {
    spec at = count - 1
    rival_scores_its_own(scene, limit, menus, length, timings, at)
    passes_score_their_own(scene.layers[at], scene.tick, limit, menus[at], length, timings[at])
    search.least_is_least(menus[at], length, timings[at].passes)
  }
}

// The fit that's handed out is no more disruptive than its length's score says, but for each
// layer's margin.
proof fn picks_score_their_own(scene: Scene, limit: Int, menus: [Menu], fitted: Fit, count: Int) {
  require are_menus(scene, limit, menus), fitted.layers.size == menus.size, 0 <= count <= menus.size
  require 1 <= fitted.length <= limit <= Int.max_value()
  require every at in 0..menus.size {
    is_best_count(scene.layers[at], scene.tick, menus[at], fitted.length, fitted.layers[at].passes)
      and fills(fitted.layers[at], scene.layers[at], scene.tick, fitted.length)
      and shares_every_pass_well(scene.layers[at], scene.tick, fitted.layers[at])
  }

  claim search.total_score(menus, fitted.length, count) is some(score)
    and scene_disruption(scene, fitted.layers[..count])
      <= (score + count + uneven_count(scene.layers[..count])) * frame_precision
        + scene.layers[..count].sum(layer => mean_rounding(layer))

  if count > 0 {
    spec at = count - 1
    picks_score_their_own(scene, limit, menus, fitted, at)
    passes_score_their_own(
      scene.layers[at],
      scene.tick,
      limit,
      menus[at],
      fitted.length,
      fitted.layers[at],
    )
    prove has_gentlest_passes(scene.layers[at], scene.tick, fitted.layers[at])
    last_layer_adds(scene, fitted.layers, count)
  }
}

// In fine parts, the most that `rounding` can be for one layer, and the most that
// `is_least_disruptive` lets one off. A layer has `max_term` frames at most, since none is empty.
spec fn most_rounding() -> Int { last_place / 2 + 3 * max_term }
spec fn most_let_off() -> Int { max_term + 1 }

proof fn rounding_is_small(layers: [Layer]) {
  claim layers.sum(layer => mean_rounding(layer))
    <= most_rounding() * layers.size + last_place / 2 * uneven_count(layers)
  claim layers.sum(layer => layer.frames.size + 1) <= most_let_off() * layers.size

  if layers.last() is some(last) { rounding_is_small(layers[..layers.size - 1]) }
}
