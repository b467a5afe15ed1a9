// Fits a whole scene.
part proofs/fit, proofs/ties

import ./no_fit { Blocked, NoFit, blame_clash, single_periods_clash, single_periods_divide }
import ./pass_count { best_pass_count, count_ties, is_best_count }
import ./passes { FittedLayer }
import ./periods { Periods, allowed_periods, allows_period, are_allowed, period_is_allowed }
import ./rules {
  allows, fills, fills_best, fine_disruption, is_as_gentle, is_gentlest, is_least_disruptive,
  is_rival, is_seamless, is_within_drawn_bound, is_within_limit, keeps_rank, last_place,
  mean_disruption, mean_rounding, pass_timing, rounding, rounds_all_but_slack, scene_disruption,
  shares_every_pass_well, spaces_long_passes, uneven_count, wins_tie,
}
import ./scene { Layer, Scene }
import ./scoring { are_scores, frame_precision, is_real_list, tie_margin, total_tie_margin }
import ./search { Menu }
import ./span { Span, repeat_time }
import ./timing
import ./units { Seconds, max_term }

// `length` is in ticks, and `layers` is in the scene's order.
pub data Fit { length: Int, layers: List<FittedLayer> }
  where every layer in layers {
    layer.passes * layer.ticks.sum() + layer.long_passes == length
  }

// The claims come in the order of README.md's list, and rules.stet defines their terms.
pub fn fit(scene: Scene) -> Fit {
  require not scene.layers.is_empty()

  spec repeat = repeat_time(scene.layers)

  // The scene is within the limit, and each layer fills it with whole passes that its artist
  // allows.
  claim if succeeds { is_seamless(scene, result.length, result.layers) }

  // Played one after another, a layer's passes fill the scene, and the long ones don't bunch up.
  claim if succeeds {
    every layer in result.layers { spaces_long_passes(layer, result.length) }
  }

  // In every pass, no frame disappears, or ends up shorter than one that was drawn shorter. A slack
  // frame leaves the others their nearest ticks.
  claim if succeeds {
    every at, layer in scene.layers {
      every pass in 0..result.layers[at].passes {
        ticks = pass_timing(result.layers[at], pass)
        (every count in ticks { count >= 1 })
          and keeps_rank(layer, ticks)
          and rounds_all_but_slack(layer, scene.tick, ticks)
      }
    }
  }

  // Each pass's ticks are shared in the least disruptive way, and by the rules for spare ticks.
  claim if succeeds {
    every at, layer in scene.layers { shares_every_pass_well(layer, scene.tick, result.layers[at]) }
  }

  // It gives up only if there's no fit at all.
  claim if fails {
    every length: Int, timings: List<FittedLayer> { not is_seamless(scene, length, timings) }
  }

  // It exceeds the drawn bound only if nothing within that fits.
  claim if succeeds {
    every length: Int, timings: List<FittedLayer> {
      if is_seamless(scene, length, timings) and is_within_drawn_bound(scene, repeat, length) {
        is_within_drawn_bound(scene, repeat, result.length)
      }
    }
  }

  // Within the drawn bound, or else within the limit, no fit is less disruptive.
  claim if succeeds {
    every length: Int, timings: List<FittedLayer> {
      if is_seamless(scene, length, timings) and is_rival(scene, repeat, length, result.length) {
        is_as_gentle(scene, result.layers, timings)
      }
    }
  }

  // The scene is no longer than any of the least disruptive fits that compete.
  claim if succeeds {
    every length: Int, timings: List<FittedLayer> {
      if is_least_disruptive(scene, repeat, length, timings)
          and is_rival(scene, repeat, length, result.length) {
        result.length <= length
      }
    }
  }

  // Each layer's number of passes wins the tie with any of the least disruptive for that scene.
  claim if succeeds {
    every at, layer in scene.layers {
      every rival: FittedLayer {
        if fills_best(rival, layer, scene.tick, result.length) {
          wins_tie(result.length, layer, scene.tick, result.layers[at].passes, rival.passes)
        }
      }
    }
  }

  // This one isn't a rule of README.md's, and its terms are the code's own. Those above leave the
  // choice open among fits that differ by less than the margin but don't tie exactly. This settles
  // it: they go by the same rules as exact ties, applied to the rounded scores.
  claim if succeeds {
    allowed = periods_for(scene, limit_in_ticks(scene))
    follows_scores(scene, repeat, menus_for(scene, allowed), result)
  }

  limit = limit_in_ticks(scene)
  allowed = periods_for(scene, limit)
  menus = menus_for(scene, allowed)
  length = choose_length(scene, menus, limit) else {
    prove every other: Int, timings: List<FittedLayer> {
      not is_seamless(scene, other, timings)
    } by {
      menus_miss_nothing(scene, limit, menus, other, timings)
    }

    fail blame_clash(scene, allowed, limit)
  }

  var layers = List<FittedLayer>()
  for at, layer in scene.layers {
    invariant layers.size == at

    passes = best_pass_count(layer, scene.tick, menus[at], length)
      else panic("every layer can fill the chosen length")
    layers.push(fit_layer(layer, scene.tick, length, passes))
  }

  fitted = Fit { length, layers }
  prove every other: Int, timings: List<FittedLayer> {
    if is_seamless(scene, other, timings) and is_rival(scene, repeat, other, length) {
      is_as_gentle(scene, fitted.layers, timings)
    }
  } by {
    rival_scores_its_own(scene, limit, menus, other, timings, menus.size)
    picks_score_their_own(scene, limit, menus, fitted, menus.size)
    rounding_is_small(scene.layers)
  }

  proof first_choice_is_shortest(scene, repeat, limit, menus, length)
  prove every at, layer in scene.layers {
    every rival: FittedLayer {
      if fills_best(rival, layer, scene.tick, length) {
        wins_tie(length, layer, scene.tick, fitted.layers[at].passes, rival.passes)
      }
    }
  } by {
    best_count_ties(layer, scene.tick, limit, menus[at], length)
  }

  prove every layer in fitted.layers { spaces_long_passes(layer, length) } by {
    passes.passes_are_spaced(layer)
  }

  fitted
}

spec fn allows_passes(layer: Layer, tick: Seconds, length: Int, passes: Int) -> Bool {
  1 <= passes <= length
    and allows_period(layer, tick, length / passes)
    and (length % passes == 0
      or (layer.is_uneven and allows_period(layer, tick, length / passes + 1)))
}

fn fit_layer(layer: Layer, tick: Seconds, length: Int, passes: Int) -> FittedLayer {
  proved require allows_passes(layer, tick, length, passes)
  claim result.passes == passes and fills(result, layer, tick, length)
  claim shares_every_pass_well(layer, tick, result)
  claim keeps_rank(layer, result.ticks)
    and (result.long_passes == 0 or keeps_rank(layer, result.long_ticks))

  ticks = timing.frame_ticks(layer, tick, length / passes)
  long_passes = length % passes
  if long_passes == 0 { return FittedLayer { ticks, passes } }
  long_ticks = timing.frame_ticks(layer, tick, length / passes + 1)
  FittedLayer { ticks, passes, long_ticks, long_passes }
}

// A gentler fit is never a reason to exceed the drawn bound.
fn choose_length(scene: Scene, menus: [Menu], limit: Int) -> Int? {
  require limit >= 0, not scene.layers.is_empty()
  claim if result is some(length) {
    is_first_choice(scene, repeat_time(scene.layers), menus, limit, length)
  } else {
    search.has_no_length(menus, limit)
  }

  bound = span.drawn_bound(scene).whole_ticks(scene.tick, limit)
  margin = total_tie_margin(scene.layers)
  search.best_length(menus, bound, margin)
    else search.best_length(menus, limit, margin, ruled_out: bound)
}

fn limit_in_ticks(scene: Scene) -> Int {
  claim is_limit(scene, result)

  scene.limit.numerator * scene.tick.denominator / (scene.limit.denominator * scene.tick.numerator)
}

// Scoring periods and trying lengths both take longer with a longer limit. So this first refuses a
// scene for which they would be pointless.
fn periods_for(scene: Scene, limit: Int) -> List<Periods> {
  proved require is_limit(scene, limit)
  claim if succeeds { are_periods(scene, limit, result) }
  claim if fails {
    every length: Int, timings: List<FittedLayer> { not is_seamless(scene, length, timings) }
  }

  // This goes on past a blocked layer, so that all of them can be mended at once.
  var allowed = List<Periods>(), blocked = List<Blocked>()
  for at, layer in scene.layers {
    periods = allowed_periods(layer, scene.tick, limit, scene.limit) catch obstacle {
      prove every length: Int, timings: List<FittedLayer> {
        not is_seamless(scene, length, timings)
      } by {
        // Any fit would give this layer a period that it allows.
        period_of_a_fit(scene, limit, length, timings, at)
      }

      blocked.push(Blocked { layer: at, obstacle })
      continue
    }

    allowed.push(periods)
  }

  if not blocked.is_empty() { fail NoFit.layers_blocked(blocked) }
  if single_periods_clash(allowed, limit) {
    prove every length: Int, timings: List<FittedLayer> {
      not is_seamless(scene, length, timings)
    } by {
      single_periods_divide_a_fit(scene, limit, allowed, length, timings)
    }

    fail blame_clash(scene, allowed, limit)
  }

  allowed
}

fn menus_for(scene: Scene, allowed: [Periods]) -> List<Menu> {
  spec limit = limit_in_ticks(scene)
  proved require are_periods(scene, limit, allowed)
  claim are_menus(scene, limit, result)

  List.filled_by(allowed.size, at => scoring.menu(scene.layers[at], scene.tick, allowed[at]))
}

// Of the lengths that tie for the least score, the fit has the shortest, and each layer its best
// number of passes.
spec fn follows_scores(scene: Scene, repeat: Span, menus: [Menu], fitted: Fit) -> Bool {
  limit = limit_in_ticks(scene)
  is_first_choice(scene, repeat, menus, limit, fitted.length)
    and menus.size == scene.layers.size
    and menus.size == fitted.layers.size
    and every at, layer in scene.layers {
      is_best_count(layer, scene.tick, menus[at], fitted.length, fitted.layers[at].passes)
    }
}

// `length` is the best of those that compete with it, and is within the drawn bound if any is.
spec fn is_first_choice(
  scene: Scene,
  repeat: Span,
  menus: [Menu],
  limit: Int,
  length: Int,
) -> Bool {
  not scene.layers.is_empty()
    and (any longest in 1..=limit {
      search.is_best(menus, longest, total_tie_margin(scene.layers), length)
        and every other in 1..=limit {
          is_rival(scene, repeat, other, length) == (other <= longest)
        }
    })
    and every other in 1..=limit {
      if search.total_score(menus, other, menus.size) is not none {
        is_rival(scene, repeat, length, other)
      }
    }
}

spec fn is_limit(scene: Scene, limit: Int) -> Bool {
  limit <= Int.max_value()
    and every length: Int { is_within_limit(scene, length) == (1 <= length <= limit) }
}

spec fn are_periods(scene: Scene, limit: Int, allowed: [Periods]) -> Bool {
  allowed.size == scene.layers.size and every at in 0..allowed.size {
    are_allowed(allowed[at], scene.layers[at], scene.tick, limit)
  }
}

spec fn is_menu(layer: Layer, tick: Seconds, limit: Int, menu: Menu) -> Bool {
  are_scores(menu.scores, layer, tick, menu.shortest)
    and menu.has_valley()
    and (menu.evenness is :uneven(_)) == layer.is_uneven
    and every period: Int {
      menu.offers(period) == (period <= limit and allows_period(layer, tick, period))
    }
}

spec fn are_menus(scene: Scene, limit: Int, menus: [Menu]) -> Bool {
  menus.size == scene.layers.size
    and every at in 0..menus.size { is_menu(scene.layers[at], scene.tick, limit, menus[at]) }
}
