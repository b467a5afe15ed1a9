// Why a least disruptive fit always ties for the least score.
//
// Every score is that of some real timing, but for rounding. The least disruptive fit is no worse
// than that timing, so its score is higher by no more than the rounding of both.
part of fit

spec fn layer_reaches(
  score: Int,
  length: Int,
  layer: Layer,
  tick: Seconds,
  fitted: FittedLayer,
) -> Bool {
  fills(fitted, layer, tick, length)
    and mean_disruption(layer, tick, fitted) <= score * frame_precision + mean_rounding(layer)
}

spec fn has_gentlest_fill(layer: Layer, tick: Seconds, length: Int, passes: Int) -> Bool {
  any fitted: FittedLayer {
    fitted.passes == passes
      and fills(fitted, layer, tick, length)
      and has_gentlest_passes(layer, tick, fitted)
  }
}

proof fn gentlest_passes_fill(
  layer: Layer,
  tick: Seconds,
  period: Int,
  passes: Int,
  long_passes: Int,
) {
  require 0 <= long_passes < passes <= Int.max_value(), scoring.has_gentlest(layer, tick, period)
  require long_passes == 0 or (layer.is_uneven and scoring.has_gentlest(layer, tick, period + 1))

  spec length = passes * period + long_passes
  claim has_gentlest_fill(layer, tick, length, passes)

  if long_passes == 0 {
    prove every ticks: List<Int> {
      if is_gentlest(layer, tick, ticks) and ticks.sum() == period {
        has_gentlest_fill(layer, tick, length, passes)
      }
    } by {
      spec fitted = FittedLayer { ticks, passes }
      prove fills(fitted, layer, tick, length) and has_gentlest_passes(layer, tick, fitted)
    }
  } else {
    prove every ticks: List<Int>, long_ticks: List<Int> {
      if is_gentlest(layer, tick, ticks)
          and ticks.sum() == period
          and is_gentlest(layer, tick, long_ticks)
          and long_ticks.sum() == period + 1 {
        has_gentlest_fill(layer, tick, length, passes)
      }
    } by {
      spec fitted = FittedLayer { ticks, passes, long_ticks, long_passes }
      prove fills(fitted, layer, tick, length) and has_gentlest_passes(layer, tick, fitted)
    }
  }
}

proof fn score_is_reached(
  layer: Layer,
  tick: Seconds,
  limit: Int,
  menu: Menu,
  length: Int,
  passes: Int,
  score: Int,
) {
  require is_menu(layer, tick, limit, menu), 1 <= passes <= length <= limit <= Int.max_value()
  require search.score_of(menu, length, passes) == score
  claim any fitted: FittedLayer { layer_reaches(score, length, layer, tick, fitted) }

  spec period = length / passes
  gentlest_passes_fill(layer, tick, period, passes, length % passes)
  prove every fitted: FittedLayer {
    if fitted.passes == passes
        and fills(fitted, layer, tick, length)
        and has_gentlest_passes(layer, tick, fitted) {
      layer_reaches(score, length, layer, tick, fitted)
    }
  } by {
    passes_score_their_own(layer, tick, limit, menu, length, fitted)
  }
}

proof fn least_is_reached(
  layer: Layer,
  tick: Seconds,
  limit: Int,
  menu: Menu,
  length: Int,
  least: Int,
) {
  require is_menu(layer, tick, limit, menu), 1 <= length <= limit <= Int.max_value()
  require search.least_score(menu, length) == least
  claim any fitted: FittedLayer { layer_reaches(least, length, layer, tick, fitted) }

  search.least_is_a_score(menu, length, least)
  prove every passes in 1..=length {
    if search.score_of(menu, length, passes) == least {
      any fitted: FittedLayer { layer_reaches(least, length, layer, tick, fitted) }
    }
  } by {
    score_is_reached(layer, tick, limit, menu, length, passes, least)
  }
}

proof fn best_count_ties(layer: Layer, tick: Seconds, limit: Int, menu: Menu, length: Int) {
  require is_menu(layer, tick, limit, menu), 1 <= length <= limit <= Int.max_value()
  claim every fitted: FittedLayer {
    if fills_best(fitted, layer, tick, length) {
      fitted.passes <= length and count_ties(menu, length, tie_margin(layer), fitted.passes)
    }
  } by {
    passes_score_their_own(layer, tick, limit, menu, length, fitted)
    search.least_is_least(menu, length, fitted.passes)
    spec least = search.least_score(menu, length) else 0
    least_is_reached(layer, tick, limit, menu, length, least)
    prove layer.frames.size <= layer.frames.sum()
  }
}

// `timings` has passes for the first `count` layers, and is as gentle as their scores say.
spec fn layers_reach(
  scene: Scene,
  menus: [Menu],
  length: Int,
  count: Int,
  timings: [FittedLayer],
) -> Bool {
  timings.size == count
    and count <= scene.layers.size
    and (every at in 0..count { fills(timings[at], scene.layers[at], scene.tick, length) })
    and search.total_score(menus, length, count) is some(score)
    and scene_disruption(scene, timings)
      <= score * frame_precision + scene.layers[..count].sum(layer => mean_rounding(layer))
}

proof fn total_is_reached(scene: Scene, limit: Int, menus: [Menu], length: Int, count: Int) {
  require are_menus(scene, limit, menus),
    0 <= count <= menus.size,
    1 <= length <= limit <= Int.max_value(),
    search.total_score(menus, length, count) is not none
  claim any timings: List<FittedLayer> { layers_reach(scene, menus, length, count, timings) }

  if count > 0 {
    spec at = count - 1
    spec least = search.least_score(menus[at], length) else 0
    total_is_reached(scene, limit, menus, length, at)
    least_is_reached(scene.layers[at], scene.tick, limit, menus[at], length, least)
    prove every earlier: List<FittedLayer>, next: FittedLayer {
      if layers_reach(scene, menus, length, at, earlier)
          and layer_reaches(least, length, scene.layers[at], scene.tick, next) {
        any timings: List<FittedLayer> { layers_reach(scene, menus, length, count, timings) }
      }
    } by {
      spec longer = earlier + [next]
      last_layer_adds(scene, longer, count)
    }
  } else {
    prove layers_reach(scene, menus, length, 0, [])
  }
}

proof fn least_disruptive_ties(
  scene: Scene,
  repeat: Span,
  limit: Int,
  menus: [Menu],
  length: Int,
  timings: List<FittedLayer>,
) {
  require is_limit(scene, limit),
    are_menus(scene, limit, menus),
    1 <= length <= limit <= Int.max_value(),
    menus.size >= 1
  require is_least_disruptive(scene, repeat, length, timings)
  claim search.total_score(menus, length, menus.size) is some(score) and every other in 1..=limit {
    if is_rival(scene, repeat, other, length)
        and search.total_score(menus, other, menus.size) is some(rival) {
      score < rival + 2 * menus.size + uneven_count(scene.layers)
    }
  }

  rival_scores_its_own(scene, limit, menus, length, timings, menus.size)
  rounding_is_small(scene.layers)
  prove every other in 1..=limit {
    if is_rival(scene, repeat, other, length)
        and search.total_score(menus, other, menus.size) is some(rival) {
      scene_disruption(scene, timings)
        <= rival * frame_precision
          + (most_rounding() + most_let_off()) * menus.size
          + last_place / 2 * uneven_count(scene.layers)
    }
  } by {
    total_is_reached(scene, limit, menus, other, menus.size)
    prove every rivals: List<FittedLayer> {
      if layers_reach(scene, menus, other, menus.size, rivals) { is_seamless(scene, other, rivals) }
    }
  }
}

proof fn first_choice_is_shortest(
  scene: Scene,
  repeat: Span,
  limit: Int,
  menus: [Menu],
  chosen: Int,
) {
  require is_limit(scene, limit), are_menus(scene, limit, menus), limit <= Int.max_value()
  require is_first_choice(scene, repeat, menus, limit, chosen)
  claim every length: Int, timings: List<FittedLayer> {
    if is_least_disruptive(scene, repeat, length, timings)
        and is_rival(scene, repeat, length, chosen) {
      chosen <= length
    }
  } by {
    least_disruptive_ties(scene, repeat, limit, menus, length, timings)
  }
}
