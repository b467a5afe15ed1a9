import random
import ./model { Candidate, LayerSketch, Play, Rate, Sketch }
import ./report
import ./scene_file
import ./shorthand { scene_of }

fn fit_of(lines: Str) -> Fit { fit(scene_of(lines)) }

const pair = "layer a; lengths 100 210 ms; stretch 5%; layer b; lengths 2x2 at 20fps; locked"

test "a flexible layer gives way to a locked one" {
  expect fit_of("tick 10ms; limit 1s; {pair}") == Fit {
    length: 60,
    layers: [
      FittedLayer { ticks: [10, 20], passes: 2 },
      FittedLayer { ticks: [10, 10], passes: 3 },
    ],
  }
}

test "a scene that already repeats within the limit is left alone" {
  expect fit_of("tick 10ms; limit {each("6.2s", "1000h")}; {pair}") == Fit {
    length: 620,
    layers: [
      FittedLayer { ticks: [10, 21], passes: 20 },
      FittedLayer { ticks: [10, 10], passes: 31 },
    ],
  }
}

test "the limit is reached but never passed" {
  expect fit_of("tick 10ms; limit 600ms; {pair}").length == 60
  expect fit_of("tick 10ms; limit 599.9ms; {pair}") fails :layers_clash([])
}

test "every blocked layer is reported" {
  expect fit_of("tick 10ms; limit 5ms; {pair}") fails :layers_blocked([
    Blocked { layer: 0, obstacle: :longer_than_limit },
    Blocked { layer: 1, obstacle: :longer_than_limit },
  ])
}

// Each of these has two lengths whose disruption is exactly equal: 51 and 52 ticks, and 78 and 84.
test "of two scenes that are exactly as gentle, the shorter wins" {
  expect fit_of("""
    tick 60hz; limit 1067ms
    layer a; lengths 2 2 5 at 12fps; stretch 50%
    layer b; lengths 6 4 3 at 12fps; stretch 50%
    """).length
    == 51
  expect fit_of("""
    tick 60hz; limit 1434ms
    layer a; lengths 1 5 at 12fps; stretch 50%
    layer b; lengths 1 at 60hz; stretch 50%
    layer c; lengths 3x6 at 12fps; stretch 20%
    layer d; lengths 3 4 at 12fps; stretch 25%
    """).length
    == 78
}

// Loops of 525 and 625 ticks both have a disruption of 4913 / 2¹⁹, which is halfway between two
// scores. So the least error in a frame's score decides which way it's rounded.
test "of two loops that are exactly as gentle, the shorter wins" {
  found = fit_of("""
    tick 25ms; limit 6min
    layer a; lengths 56x256 ms; stretch 10%
    layer b; lengths 328125 ms; locked
    """)
  expect found.layers[0].ticks.sum() == 525
}

// Returns the model's candidates, best first.
fn expect_as_model(sketch: Sketch) -> ignorable List<Candidate> {
  drawn = scene_file.parse(sketch.file())
  candidates = sketch.candidates()
  best = candidates.first() else {
    expect fit(drawn) fails :layers_blocked(_)
      | :locked_layers_clash(_)
      | :rigid_layers_clash(_)
      | :layers_clash(_)
    return []
  }

  found = fit(drawn)
  expect found.length == best.length and found.layers.size == sketch.layers.size
  for at, layer in found.layers {
    play = best.plays[at][0]
    expect layer.ticks.sum() * layer.passes + layer.long_passes == best.length
    expect layer.passes == play.count and layer.long_passes == play.long_count
    expect sketch.layers[at].is_timed_right(layer.ticks, play.short, sketch.tick())
    if play.long_count > 0 {
      expect sketch.layers[at].is_timed_right(layer.long_ticks, play.long, sketch.tick())
    }
  }

  expect report.describe_fit(drawn, found).contains("Nothing as short")
    == sketch.is_past_drawn_bound(best.length)
  candidates
}

table Unit | rate: Rate {
  fps_50   | 50
  fps_75   | 75
  hz_60    | 60
  hz_100   | 100
}

table Allowance | percent: Int? {
  locked        | none
  rigid         | 0
  some_give     | 20
  much_give     | 50
  any_give      | 100
}

type Length = Int where 1 <= it <= 4
type Limit = Int where 1 <= it <= 600
data SmallLayer { first: Length, second: Length?, third: Length?, unit: Unit, allowance: Allowance }

fn SmallLayer.sketch(self) -> LayerSketch {
  var lengths: List<Int> = [@first]
  for more in [@second, @third] {
    if more is some(length) { lengths.push(length) }
  }

  LayerSketch { lengths, rate: @unit.rate, percent: @allowance.percent }
}

test "matches a slow model" (
  a: SmallLayer,
  b: SmallLayer,
  c: SmallLayer?,
  tick: Unit,
  spare_ms: Limit,
) {
  var layers: List<LayerSketch> = [a.sketch(), b.sketch()]
  if c is some(third) { layers.push(third.sketch()) }
  limit_ms = 601 - spare_ms  // Generated numbers lean small, and a small limit seldom fits.
  expect_as_model(Sketch { layers, tick_rate: tick.rate, limit_ms })
}

// Generated scenes seldom repeat long before their limit, which is when the drawn bound decides.
test "matches the model on short loops that repeat early" {
  var layers = List<LayerSketch>()
  for unit in Unit.all {
    for allowance in Allowance.all {
      layers.push(LayerSketch { lengths: [3], rate: unit.rate, percent: allowance.percent })
      layers.push(LayerSketch { lengths: [2, 2], rate: unit.rate, percent: allowance.percent })
    }
  }

  tick = each(Unit.all)
  for a in layers {
    for b in layers {
      expect_as_model(Sketch { layers: [a, b], tick_rate: tick.rate, limit_ms: 400 })
    }
  }
}

// Random scenes seldom tie unless each layer does. These are ties in which one layer gains just
// what the other loses, which rounding would split either way.
test "matches the model wherever two layers' changes cancel out" {
  set_time_limit(120s)
  var layers = List<LayerSketch>()
  for a in 0..=6 {
    for b in a..=6 {
      for c in max(b, 1)..=6 {
        lengths = [a, b, c].filter(length => length > 0)
        layers.push(LayerSketch { lengths, rate: 12, percent: 50 })
      }
    }
  }

  tick_rate = each<Rate>(15, 24)
  var ties = 0
  for at, first in layers {
    for second in layers[..at] {
      sketch = Sketch { layers: [first, second], tick_rate, limit_ms: 2000 }
      for length in lengths_that_tie_by_trading(sketch) {
        expect_as_model(Sketch { ..sketch, limit_ms: (length * sketch.tick()).ceil_div(3) })
        ties += 1
      }
    }
  }

  expect ties >= 90
}

// Returns the lengths that are as gentle as the best shorter one, but not layer by layer.
fn lengths_that_tie_by_trading(sketch: Sketch) -> List<Int> {
  candidates = sketch.candidates().sorted_by(candidate => candidate.length)
  var lengths = List<Int>(), leader = 0
  for at, next in candidates {
    best = candidates[leader]
    if next.score.compare(best.score) < 0 { leader = at }
    if next.score.compare(best.score) == 0 and next.plays[0][0].compare(best.plays[0][0]) != 0 {
      lengths.push(next.length)
    }
  }

  lengths
}

test "matches the model on larger scenes" (seed: u64) {
  var rng = random.new(seed)
  expect_as_model(model.random_sketch(edit rng))
  expect_as_model(model.random_uneven_sketch(edit rng))
  expect_as_model(model.random_slack_sketch(edit rng))
}

// Agreeing with the model says nothing of a rule that no scene reaches. So each situation also has
// to come up 20 times among those that `situations_in` finds.
fn expect_as_model_in_each<S: Equal + Copy + Owned>(
  situations: [S],
  sketches: [Sketch],
  situations_in: fn(Sketch, [Candidate]) -> List<S>,
) {
  seen = sketches.flat_map(sketch => situations_in(sketch, expect_as_model(sketch)))
  expect situations.filter(situation => seen.count(other => other == situation) < 20) == []
}

// What a scene has to be like, for a mistake in one of the rules to show.
type Situation =
  | a_layer_fits_nothing
  | layers_clash
  | fit_is_on_limit
  | fit_is_past_bound
  | fit_is_between_repeat_and_bound
  | gentler_fit_is_past_bound
  | shorter_fit_is_rougher
  | lengths_tie
  | pass_counts_tie
  | loop_is_at_its_full_stretch
  | layer_is_locked
  | frame_is_under_half_a_tick
  | loop_has_a_dozen_frames
  | scene_has_four_layers

fn Situation.is_in(self, sketch: Sketch, candidates: [Candidate]) -> Bool {
  tick = sketch.tick()
  best = candidates.first() else {
    is_blocked =
      sketch.layers.any(layer => layer.choices(tick).all(choice => choice.ticks > sketch.limit()))
    return self == if is_blocked { :a_layer_fits_nothing } else { :layers_clash }
  }

  is_past_bound = sketch.is_past_drawn_bound(best.length)
  match self {
    :a_layer_fits_nothing | :layers_clash => false
    :fit_is_on_limit => best.length == sketch.limit()
    :fit_is_past_bound => is_past_bound
    :fit_is_between_repeat_and_bound => not is_past_bound and best.length * tick > sketch.repeat()
    :gentler_fit_is_past_bound => candidates.any(other => other.score.compare(best.score) < 0)
    :shorter_fit_is_rougher => candidates.any(other => other.length < best.length)
    :lengths_tie => candidates.get(1) is some(next)
      and next.score.compare(best.score) == 0
      and sketch.is_past_drawn_bound(next.length) == is_past_bound
    :pass_counts_tie => best.plays.any(choices => choices.size > 1)
    :loop_is_at_its_full_stretch => any at, layer in sketch.layers {
      drawn = layer.drawn().sum()
      layer.percent is some(percent)
        and percent > 0
        and (best.plays[at][0].long.ticks * tick - drawn).abs() * 100 == drawn * percent
    }
    :layer_is_locked => sketch.layers.any(layer => layer.percent is none)
    :frame_is_under_half_a_tick =>
      sketch.layers.any(layer => layer.drawn().any(length => 2 * length < tick))
    :loop_has_a_dozen_frames => sketch.layers.any(layer => layer.lengths.size >= 12)
    :scene_has_four_layers => sketch.layers.size >= 4
  }
}

test "the model is matched on many scenes in which each rule decides" {
  set_time_limit(120s)
  is_uneven = each(false, true)
  var rng = random.new(1)
  sketches = List.filled_by(4000, _ => if is_uneven {
    model.random_uneven_sketch(edit rng)
  } else {
    model.random_sketch(edit rng)
  })

  expect_as_model_in_each(Situation.all, sketches, (sketch, candidates) => {
    Situation.all.filter(situation => situation.is_in(sketch, candidates))
  })
}

// What a fit has to be like, for a mistake in one of a slack frame's rules to show.
type SlackSituation =
  | other_is_on_a_half
  | other_is_under_half_a_tick
  | is_far_from_an_equal
  | meets_a_shorter_frame
  | meets_a_longer_frame
  | is_down_to_one_tick
  | has_long_passes

fn SlackSituation.is_in(self, layer: LayerSketch, play: Play, tick: Int) -> Bool {
  slack = (layer.slack else return false) - 1
  drawn = layer.drawn()
  others = List.filled_by(drawn.size, at => at).filter(at => at != slack)
  rest = play.short.ticks - others.sum(at => layer.nearest_ticks(at, tick))
  change = rest - layer.nearest_ticks(slack, tick)
  meets_another = others.any(at => layer.nearest_ticks(at, tick) == rest)
  match self {
    :other_is_on_a_half => others.any(at => drawn[at] > tick and 2 * (drawn[at] % tick) == tick)
    :other_is_under_half_a_tick => others.any(at => 2 * drawn[at] < tick)
    :is_far_from_an_equal => change.abs() > 1 and others.any(at => drawn[at] == drawn[slack])
    :meets_a_shorter_frame => change < 0 and meets_another
    :meets_a_longer_frame => change > 0 and meets_another
    :is_down_to_one_tick => change < 0 and rest == 1
    :has_long_passes => play.long_count > 0
  }
}

fn slack_situations(sketch: Sketch, candidates: [Candidate]) -> List<SlackSituation> {
  best = candidates.first() else return []
  var found = List<SlackSituation>()
  for at, layer in sketch.layers {
    play = best.plays[at][0]
    found += SlackSituation.all.filter(situation => situation.is_in(layer, play, sketch.tick()))
  }

  found
}

test "the model is matched on many scenes in which each rule of a slack frame decides" {
  set_time_limit(120s)
  var rng = random.new(1)
  sketches = List.filled_by(4000, _ => model.random_slack_sketch(edit rng))
  expect_as_model_in_each(SlackSituation.all, sketches, slack_situations)
}

// What decides how many passes an uneven layer plays.
type Decider = gentler_uneven | equal_over_uneven | more_equal | nearer | more_uneven

fn decider(layer: LayerSketch, tied: [Play], scene_steps: Int) -> Decider? {
  winner = tied[0]
  next = tied.get(1) else return if winner.long_count > 0 { :gentler_uneven } else { none }
  if next.long_count == 0 { return :more_equal }
  if winner.long_count == 0 { return :equal_over_uneven }
  if layer.compare_distance(winner, next, scene_steps) == 0 { :more_uneven } else { :nearer }
}

// A frame that's halfway between two ticks is as gentle either way, so these layers often tie.
// The last frame moves the drawn loop by twelfths of a tick, and a locked layer sets the length.
test "the model is matched on many scenes in which each rule picks the number of passes" {
  set_time_limit(120s)
  var sketches = List<Sketch>()
  for last in 12..30 {
    for frames in 1..=12 {
      lengths = List.filled(frames, 18) + [last]
      layer = LayerSketch { lengths, rate: 3000, percent: 40, is_uneven: true }
      for ticks in 1..=100 {
        beat = LayerSketch { lengths: [ticks], rate: 250, percent: none }
        sketches.push(Sketch { layers: [layer, beat], tick_rate: 250, limit_ms: ticks * 4 })
      }
    }
  }

  expect_as_model_in_each(Decider.all, sketches, (sketch, candidates) => {
    best = candidates.first() else return []
    [decider(sketch.layers[0], best.plays[0], best.length * sketch.tick()) else return []]
  })
}
