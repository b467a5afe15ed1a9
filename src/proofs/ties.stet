// Why a least disruptive fit always ties for the least score.
//
// Every score is that of some real timing, but for rounding. The least disruptive fit is no worse
// than that timing, so its score is higher by no more than the rounding of both.
part of fit

spec fn loop_reaches(score: Int, length: Int, layer: Layer, tick: Seconds, ticks: [Int]) -> Bool {
  is_loop_for(length, layer, tick, ticks)
    and fine_disruption(layer, tick, ticks) <= score * frame_precision + rounding(layer)
}

proof fn least_is_reached(layer: Layer, tick: Seconds, menu: Menu, length: Int, least: Int) {
  require are_scores(menu.scores, layer, tick, menu.shortest),
    search.least_score(menu, length) == least
  claim any ticks: List<Int> { loop_reaches(least, length, layer, tick, ticks) }
}

proof fn best_loop_ties(layer: Layer, tick: Seconds, limit: Int, menu: Menu, length: Int) {
  require is_menu(layer, tick, limit, menu), 1 <= length <= limit <= Int.max_value()
  claim every ticks: List<Int> {
    if is_best_loop_for(length, layer, tick, ticks) { menu.ties_for_least(length, 1, ticks.sum()) }
  } by {
    spec period = ticks.sum()
    timing.period_is_allowed(layer, tick, ticks)
    search.offer_has_score(menu, length, period, menu.scores.size)
    spec least = search.least_score(menu, length) else 0
    least_is_reached(layer, tick, menu, length, least)
    prove layer.frames.size <= layer.frames.sum()
  }
}

// `timings` has loops for the first `count` layers, and is as gentle as their scores say.
spec fn loops_reach(
  scene: Scene,
  menus: [Menu],
  length: Int,
  count: Int,
  timings: [List<Int>],
) -> Bool {
  timings.size == count
    and count <= scene.layers.size
    and (every at in 0..count {
      is_loop_for(length, scene.layers[at], scene.tick, timings[at])
    })
    and search.total_score(menus, length, count) is some(score)
    and scene_disruption(scene, timings)
      <= score * frame_precision + scene.layers[..count].sum(layer => rounding(layer))
}

proof fn total_is_reached(scene: Scene, limit: Int, menus: [Menu], length: Int, count: Int) {
  require are_menus(scene, limit, menus),
    0 <= count <= menus.size,
    search.total_score(menus, length, count) is not none
  claim any timings: List<List<Int>> { loops_reach(scene, menus, length, count, timings) }

  if count > 0 {
    spec at = count - 1
    spec least = search.least_score(menus[at], length) else 0
    total_is_reached(scene, limit, menus, length, at)
    least_is_reached(scene.layers[at], scene.tick, menus[at], length, least)
    prove every earlier: List<List<Int>>, ticks: List<Int> {
      if loops_reach(scene, menus, length, at, earlier)
          and loop_reaches(least, length, scene.layers[at], scene.tick, ticks) {
        any timings: List<List<Int>> { loops_reach(scene, menus, length, count, timings) }
      }
    } by {
      spec longer = earlier + [ticks]
      last_layer_adds(scene, longer, count)
    }
  }
}

proof fn least_disruptive_ties(
  scene: Scene,
  repeat: Span,
  limit: Int,
  menus: [Menu],
  length: Int,
  timings: List<List<Int>>,
) {
  require is_limit(scene, limit),
    are_menus(scene, limit, menus),
    1 <= length <= limit <= Int.max_value(),
    menus.size >= 1
  require is_least_disruptive(scene, repeat, length, timings)
  require every ticks in timings {
    ticks.size <= 1 << 48 and every each in ticks { each <= Int.max_value() }
  }

  claim search.total_score(menus, length, menus.size) is some(score) and every other in 1..=limit {
    if is_rival(scene, repeat, other, length)
        and search.total_score(menus, other, menus.size) is some(rival) {
      score < rival + 2 * menus.size
    }
  }

  rival_scores_its_own(scene, limit, menus, length, timings, menus.size)
  rounding_is_small(scene.layers)
  prove every other in 1..=limit {
    if is_rival(scene, repeat, other, length)
        and search.total_score(menus, other, menus.size) is some(rival) {
      scene_disruption(scene, timings) <= rival * frame_precision + 9_000_000_000 * menus.size
    }
  } by {
    total_is_reached(scene, limit, menus, other, menus.size)
    prove every rivals: List<List<Int>> {
      if loops_reach(scene, menus, other, menus.size, rivals) { is_seamless(scene, other, rivals) }
    }
  }
}

proof fn first_choice_is_shortest(
  scene: Scene,
  repeat: Span,
  limit: Int,
  menus: [Menu],
  chosen: Int,
) {
  require is_limit(scene, limit), are_menus(scene, limit, menus), limit <= Int.max_value()
  require is_first_choice(scene, repeat, menus, limit, chosen)
  claim every length: Int, timings: List<List<Int>> {
    if is_least_disruptive(scene, repeat, length, timings)
        and is_rival(scene, repeat, length, chosen) {
      chosen <= length
    }
  } by {
    least_disruptive_ties(scene, repeat, limit, menus, length, timings)
    prove every longest in 1..=limit {
      if every other in 1..=limit { is_rival(scene, repeat, other, chosen) == (other <= longest) } {
        search.ties_for_least(menus, longest, total_tie_margin(scene.layers), length)
      }
    }
  }
}
