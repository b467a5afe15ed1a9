// Chooses how many passes a layer plays, once the scene's length is known.
part proofs/pass_count

import ./rules { total_gap, wins_tie }
import ./scene { Layer }
import ./scoring { tie_margin }
import ./search { Menu, least_score, score_of }
import ./steps { steps_for }
import ./units { Seconds }

// No other number of passes beats this one by more than `margin`.
pub spec fn count_ties(offered: Menu, length: Int, margin: Int, passes: Int) -> Bool {
  score_of(offered, length, passes) is some(score)
    and least_score(offered, length) is some(least)
    and score <= least + margin
}

pub spec fn is_best_count(
  layer: Layer,
  tick: Seconds,
  offered: Menu,
  length: Int,
  passes: Int,
) -> Bool {
  is_best_below(layer, tick, offered, length, passes, length + 1)
}

// It ties for the least score, and wins against every number below `end` that does too.
spec fn is_best_below(
  layer: Layer,
  tick: Seconds,
  offered: Menu,
  length: Int,
  passes: Int,
  end: Int,
) -> Bool {
  1 <= passes < end
    and count_ties(offered, length, tie_margin(layer), passes)
    and every other in 1..end {
      if count_ties(offered, length, tie_margin(layer), other) {
        wins_tie(length, layer, tick, passes, other)
      }
    }
}

// Returns how many passes the layer plays in a scene of `length`, or none if it can't fill that.
pub fn best_pass_count(layer: Layer, tick: Seconds, offered: Menu, length: Int) -> Int? {
  require length >= 1
  claim match result {
    some(passes) => is_best_count(layer, tick, offered, length, passes)
    none => every passes in 1..=length {
      not count_ties(offered, length, tie_margin(layer), passes)
    }
  }

  period = offered.best_period(length, tie_margin(layer))
    else return nearest_pass_count(layer, tick, offered, length)
  length / period
}

// Of the numbers of passes that tie, returns the one whose mean pass is nearest the drawn loop.
fn nearest_pass_count(layer: Layer, tick: Seconds, offered: Menu, length: Int) -> Int? {
  require length >= 1
  proved require every passes in 1..=length {
    if count_ties(offered, length, tie_margin(layer), passes) { length % passes != 0 }
  }

  claim match result {
    some(passes) => is_best_count(layer, tick, offered, length, passes)
    none => every passes in 1..=length {
      not count_ties(offered, length, tie_margin(layer), passes)
    }
  }

  least = try offered.least_scores(length, 1)[0]
  margin = tie_margin(layer)
  fewest = length / (offered.shortest + offered.scores.size) + 1
  too_many = length / offered.shortest + 1
  prove every passes in 1..=length {
    if offered.offers(length / passes) { fewest <= passes < too_many }
  }

  prove fewest <= too_many <= length + 1
  var best: Int? = none
  for passes in fewest..too_many {
    invariant match best {
      some(leader) => is_best_below(layer, tick, offered, length, leader, passes)
      none => every other in 1..passes { not count_ties(offered, length, margin, other) }
    }

    score = offered.score(length, passes) else continue
    if score - margin > least { continue }
    if best is some(leader) {
      if is_nearer(layer, tick, length, leader, passes) { continue }
      prove every other in 1..passes {
        if count_ties(offered, length, margin, other) {
          wins_tie(length, layer, tick, passes, other)
        }
      }
    }

    best = passes
  }

  best
}

// Whether the drawn loop is nearer to length ÷ fewer than to length ÷ more, and so past their
// middle.
fn is_nearer(layer: Layer, tick: Seconds, length: Int, fewer: Int, more: Int) -> Bool {
  require length >= 1, 1 <= fewer < more
  claim result
    == (total_gap(length, layer, tick, fewer) * more < total_gap(length, layer, tick, more) * fewer)

  proof midpoint_decides(length, layer, tick, fewer, more)
  steps = steps_for(layer, tick)
  drawn = layer.frames.sum() * steps.per_unit
  both_means = (length * steps.per_tick).mul_div(i128(fewer) + more, i128(fewer) * more, :floor)
    else panic("neither mean is longer than the scene")
  prove both_means == length * steps.per_tick * (fewer + more) / (fewer * more)
  2 * drawn > both_means
}
