// A slow model of the spec, which shares nothing with the program. It counts in steps of 1/3000 s,
// and tries every length, every number of loops and every way to share the ticks. It never rounds
// a disruption, so that it sees every tie.
import random

pub type Rate = Int where it >= 1 and 3000 % it == 0

// Each frame lasts its length in 1/`rate` s. A layer without a `percent` is locked.
pub data LayerSketch { lengths: List<Int>, rate: Rate, percent: Int? }

pub data Sketch { layers: List<LayerSketch>, tick_rate: Rate, limit_ms: Int }

// One way to play a layer. `score` is its disruption, times the layer's `denominator`.
pub data Choice { ticks: Int, score: Int }

// `loops` has each layer's best loops for a scene of this length. Any but the first is a tie.
// `score` is the scene's disruption, times a common multiple of the layers' denominators.
pub data Candidate { length: Int, score: i128, loops: List<List<Choice>> }

pub fn Sketch.file(self) -> Text {
  var text = "tick {@tick_rate}hz\nlimit {@limit_ms}ms\n"
  for at, layer in @layers {
    lengths = layer.lengths.map(length => "{length}").join(" ")
    unit = if layer.rate == 1000 { "ms" } else { "at {layer.rate}fps" }
    stretch = if layer.percent is some(percent) { "stretch {percent}%" } else { "locked" }
    text.add("layer l{at}\nlengths {lengths} {unit}\n{stretch}\n")
  }

  text
}

pub fn Sketch.tick(self) -> Int { 3000 / @tick_rate }
pub fn Sketch.limit(self) -> Int { @limit_ms * 3 / @tick() }
pub fn LayerSketch.drawn(self) -> List<Int> { @lengths.map(length => length * 3000 / @rate) }

// Returns the first multiple of all the numbers.
fn common_multiple(numbers: [Int]) -> i128 {
  var common: i128 = 1
  for number in numbers { common *= number / number.gcd(Int(common % number)) }

  common
}

pub fn Sketch.repeat(self) -> Int {
  Int(common_multiple(@layers.map(layer => layer.drawn().sum())))
}

pub fn Sketch.is_past_drawn_bound(self, length: Int) -> Bool {
  repeat = @repeat()
  @layers.any(layer => length * @tick() * 100 > repeat * (100 + (layer.percent else 0)))
}

// Returns change² / drawn, times `common` to keep it whole, or none if the frame can't be so long.
fn LayerSketch.frame_cost(self, drawn: Int, fitted: Int, common: Int) -> Int? {
  if fitted <= 0 or (@percent is none and fitted != drawn) { return none }
  (fitted - drawn) * (fitted - drawn) * (common / drawn)
}

// The sum of the frames' costs, divided by this, is the layer's disruption.
fn LayerSketch.denominator(self) -> Int { @drawn().sum() * Int(common_multiple(@drawn())) }

fn LayerSketch.can_last(self, fitted: Int) -> Bool {
  drawn = @drawn().sum()
  (fitted - drawn).abs() * 100 <= drawn * (@percent else 0)
}

// Returns none if the layer doesn't allow these ticks.
pub fn LayerSketch.score_of(self, ticks: [Int], tick: Int) -> Int? {
  if ticks.size != @lengths.size or not @can_last(ticks.sum() * tick) { return none }
  common = Int(common_multiple(@drawn()))
  var cost = 0
  for at, drawn in @drawn() { cost += try @frame_cost(drawn, ticks[at] * tick, common) }
  cost
}

// These two rules pick one of a loop's least disruptive sharings.
pub fn LayerSketch.has_spares_right(self, ticks: [Int], tick: Int) -> Bool {
  @spaces_equal_frames(ticks) and @serves_longer_frames_first(ticks, tick)
}

fn LayerSketch.spaces_equal_frames(self, ticks: [Int]) -> Bool {
  var by_length = Map<Int, List<Int>>()
  for at, length in @lengths { by_length.get_or_insert(length, []).push(ticks[at]) }
  by_length.values().all(equals => {
    long = List.filled_by(equals.size, at => at).filter(at => equals[at] != equals.min())
    long == List.filled_by(long.size, j => j * equals.size / long.size)
  })
}

// Tries moving a tick from each frame to each that was drawn longer.
fn LayerSketch.serves_longer_frames_first(self, ticks: [Int], tick: Int) -> Bool {
  score = @score_of(ticks, tick)
  for giver, shorter in @lengths {
    for taker, longer in @lengths {
      if longer <= shorter { continue }
      var moved = copy ticks
      moved[giver] -= 1
      moved[taker] += 1
      if @score_of(moved, tick) == score { return false }
    }
  }

  true
}

// Returns every loop that the layer allows, shortest first, with the score of its best sharing.
pub fn LayerSketch.choices(self, tick: Int) -> List<Choice> {
  most = @drawn().sum() * (100 + (@percent else 0)) / 100 / tick
  common = Int(common_multiple(@drawn()))

  // `least[ticks]` is the least that the frames so far can cost, if they take that many ticks.
  var least = List<Int?>.filled(most + 1, none)
  least[0] = 0
  for drawn in @drawn() {
    var next = List<Int?>.filled(most + 1, none)
    for count in 1..=most {
      cost = @frame_cost(drawn, count * tick, common) else continue
      for earlier in 0..=most - count {
        total = cost + (least[earlier] else continue)
        next[earlier + count] = min(total, next[earlier + count] else total)
      }
    }

    least = next
  }

  var choices = List<Choice>()
  for ticks, best in least {
    if best is some(score) and @can_last(ticks * tick) { choices.push(Choice { ticks, score }) }
  }

  choices
}

// Returns every length that fits, best first.
pub fn Sketch.candidates(self) -> List<Candidate> {
  menus = @layers.map(layer => layer.choices(@tick()))
  denominators = @layers.map(layer => layer.denominator())
  common = common_multiple(denominators)
  var found = List<Candidate>()
  for length in 1..=@limit() {
    loops = menus.map(choices => best_loops(choices, length))
    if loops.any(best => best.is_empty()) { continue }
    var score: i128 = 0
    for at, best in loops { score += best[0].score * (common / denominators[at]) }
    found.push(Candidate { length, score, loops })
  }

  found.sorted_by(fit => (@is_past_drawn_bound(fit.length), fit.score, fit.length))
}

fn best_loops(choices: [Choice], length: Int) -> List<Choice> {
  whole = choices.filter(choice => length % choice.ticks == 0)
  least = whole.map(choice => choice.score).min()
  whole.filter(choice => choice.score == least)
}

// Returns a scene of up to 5 layers and 16 frames each. Some scenes have short loops at one rate,
// which repeat early and not on a tick, since that's when the drawn bound decides.
pub fn random_sketch(edit rng: random.Rng) -> Sketch {
  tick_rate: Rate = pick(edit rng, [24, 30, 50, 60, 100])
  is_brief = rng.below(3) == 0
  most_frames = if is_brief { 2 } else { pick(edit rng, [2, 4, 8, 16]) }
  var layers = List<LayerSketch>()
  for _ in 0..=rng.below(if is_brief { 3 } else { 5 }) {
    rate = if is_brief {
      12
    } else {
      pick(edit rng, [tick_rate, tick_rate, 12, 24, 60, 100, 1000])
    }

    percent = pick<Int?>(edit rng, [none, 0, 2, 5, 10, 10, 20, 25, 50, 100])
    size = if rate == 1000 { pick(edit rng, [7, 10, 15]) } else { 1 }
    longest = if is_brief { 2 } else { pick(edit rng, [2, 4, 9]) }
    var lengths = List<Int>()
    for _ in 0..=rng.below(most_frames) { lengths.push((1 + rng.below(longest)) * size) }
    layers.push(LayerSketch { lengths, rate, percent })
  }

  Sketch { layers, tick_rate, limit_ms: 100 * (1 + rng.below(40)) }
}

fn pick<T: Copy + Owned>(edit rng: random.Rng, options: [T]) -> T {
  options[rng.below(options.size)]
}
