import ./report
import ./scene_file

fn scene_of(lines: Str) -> Scene { scene_file.parse(lines.replace(";", "\n")) }
fn fit_of(lines: Str) -> Fit { fit(scene_of(lines)) }

const pair = "layer a; lengths 100 210 ms; stretch 5%; layer b; lengths 2x2 at 20fps; locked"

test "a flexible layer gives way to a locked one" {
  expect fit_of("tick 10ms; limit 1s; {pair}") == Fit {
    length: 60,
    layers: [FittedLayer { ticks: [10, 20], loops: 2 }, FittedLayer { ticks: [10, 10], loops: 3 }],
  }
}

test "a scene that already repeats within the limit is left alone" {
  expect fit_of("tick 10ms; limit {each("6.2s", "1000h")}; {pair}") == Fit {
    length: 620,
    layers: [
      FittedLayer { ticks: [10, 21], loops: 20 },
      FittedLayer { ticks: [10, 10], loops: 31 },
    ],
  }
}

test "the limit is reached but never passed" {
  expect fit_of("tick 10ms; limit 600ms; {pair}").length == 60
  expect fit_of("tick 10ms; limit 599.9ms; {pair}") fails :no_shared_length
}

test "every blocked layer is reported" {
  expect fit_of("tick 10ms; limit 5ms; {pair}") fails :layers_blocked([
    Blocked { layer: 0, obstacle: :longer_than_limit },
    Blocked { layer: 1, obstacle: :longer_than_limit },
  ])
}

// What follows is a slow model of the spec. It counts in steps of 1/600 s, and tries every length,
// every number of loops and every way to share the ticks.
table Unit | text: Str | steps: Int {
  fps_50   | "50fps"   | 12
  fps_75   | "75fps"   | 8
  hz_60    | "60hz"    | 10
  hz_100   | "100hz"   | 6
}

table Allowance | text: Str      | percent: Int? {
  locked        | "locked"       | none
  rigid         | "stretch 0%"   | 0
  some_give     | "stretch 20%"  | 20
  much_give     | "stretch 50%"  | 50
  any_give      | "stretch 100%" | 100
}

type Length = Int where 1 <= it <= 4
type Limit = Int where 1 <= it <= 600
data Sketch { first: Length, second: Length?, third: Length?, unit: Unit, allowance: Allowance }

fn Sketch.lengths(self) -> List<Int> {
  var lengths: List<Int> = [@first]
  for more in [@second, @third] {
    if more is some(length) { lengths.push(length) }
  }

  lengths
}

// Returns none if the layer doesn't allow these ticks.
fn Sketch.disruption(self, ticks: [Int], tick: Unit) -> F64? {
  drawn = @lengths().map(length => length * @unit.steps)
  fitted = ticks.map(count => count * tick.steps)
  if fitted.size != drawn.size or fitted.any(length => length <= 0) { return none }
  percent = @allowance.percent else return if fitted == drawn { 0.0 } else { none }
  if (fitted.sum() - drawn.sum()).abs() * 100 > drawn.sum() * percent { return none }

  var sum = 0.0
  for i, length in drawn {
    sum += (F64(fitted[i]) / F64(length) - 1.0).powi(2) * F64(length) / F64(drawn.sum())
  }

  sum
}

fn sharings(total: Int, frames: Int) -> List<List<Int>> {
  if frames == 1 { return [[total]] }
  var all = List<List<Int>>()
  for first in 1..total {
    for rest in sharings(total - first, frames - 1) { all.push(rest + [first]) }
  }

  all
}

fn Sketch.least_disruption(self, length: Int, tick: Unit) -> F64? {
  var found = List<F64>()
  for loops in 1..=length {
    if length % loops != 0 { continue }
    if length / loops * tick.steps > 2 * @lengths().sum() * @unit.steps { continue }
    for ticks in sharings(length / loops, @lengths().size) {
      if @disruption(ticks, tick) is some(disruption) { found.push(disruption) }
    }
  }

  found.min_by(disruption => disruption)
}

const float_error = 0.000_000_000_001

fn is_past_drawn_bound(sketches: [Sketch], tick: Unit, length: Int) -> Bool {
  loops = sketches.map(sketch => sketch.lengths().sum() * sketch.unit.steps)
  var repeat = loops[0]
  while loops.any(steps => repeat % steps != 0) { repeat += loops[0] }
  sketches.any(sketch => {
    length * tick.steps * 100 > repeat * (100 + (sketch.allowance.percent else 0))
  })
}

// Returns the best length and its disruption.
fn model_fit(sketches: [Sketch], tick: Unit, limit_ms: Int) -> (Int, F64)? {
  var best: (Int, F64)? = none
  for length in 1..=limit_ms {
    if length * tick.steps * 1000 > limit_ms * 600 { break }
    if best is some((shorter, _))
        and not is_past_drawn_bound(sketches, tick, shorter)
        and is_past_drawn_bound(sketches, tick, length) {
      break
    }

    least = sketches.filter_map(sketch => sketch.least_disruption(length, tick))
    if least.size < sketches.size { continue }
    total = add_up(least)
    if best is some((_, so_far)) and so_far <= total + float_error { continue }
    best = (length, total)
  }

  best
}

fn add_up(numbers: [F64]) -> F64 {
  var total = 0.0
  for number in numbers { total += number }
  total
}

fn expect_as_model(sketches: [Sketch], tick: Unit, limit_ms: Int) {
  var lines = "tick {tick.text}; limit {limit_ms}ms"
  for at, sketch in sketches {
    lengths = sketch.lengths().map(length => "{length}").join(" ")
    lines.add("; layer {at}; lengths {lengths} at {sketch.unit.text}; {sketch.allowance.text}")
  }

  (length, least) = model_fit(sketches, tick, limit_ms) else {
    expect fit_of(lines) fails :layers_blocked(_) | :no_shared_length
    return
  }

  found = fit_of(lines)
  expect found.length == length and found.layers.size == sketches.size
  var total = 0.0
  for at, layer in found.layers {
    expect layer.ticks.sum() * layer.loops == length
    total += sketches[at].disruption(layer.ticks, tick) else panic("the layer doesn't allow this")
  }

  expect (total - least).abs() <= float_error
  expect report.describe_fit(scene_of(lines), found).contains("Nothing as short")
    == is_past_drawn_bound(sketches, tick, length)
}

test "matches a slow model" (a: Sketch, b: Sketch, c: Sketch?, tick: Unit, spare_ms: Limit) {
  var sketches: List<Sketch> = [a, b]
  if c is some(third) { sketches.push(third) }
  limit_ms = 601 - spare_ms  // Generated numbers lean small, and a small limit seldom fits.
  expect_as_model(sketches, tick, limit_ms)
}

// Generated scenes seldom repeat long before their limit, which is when the drawn bound decides.
test "matches the model on short loops that repeat early" {
  var sketches = List<Sketch>()
  for unit in Unit.all {
    for allowance in Allowance.all {
      sketches.push(Sketch { first: 3, second: none, third: none, unit, allowance })
      sketches.push(Sketch { first: 2, second: 2, third: none, unit, allowance })
    }
  }

  tick = each(Unit.all)
  for a in sketches {
    for b in sketches { expect_as_model([a, b], tick, 400) }
  }
}
