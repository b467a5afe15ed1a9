// A slow model of the spec, which shares nothing with the program. It counts in steps of 1/3000 s,
// and tries every length, every number of passes and every way to share the ticks. It never rounds
// a disruption, so that it sees every tie.
import big { Integer }
import random

pub type Rate = Int where it >= 1 and 3000 % it == 0

// Each frame lasts its length in 1/`rate` s. A layer without a `percent` is locked. `slack` counts
// frames from 1.
pub data LayerSketch {
  lengths: List<Int>,
  rate: Rate,
  percent: Int?,
  is_uneven: Bool = false,
  slack: Int? = none,
}

pub data Sketch { layers: List<LayerSketch>, tick_rate: Rate, limit_ms: Int }

// One way to play a pass. `score` is its disruption, times the layer's `denominator`.
pub data Choice { ticks: Int, score: Int }

// One way for a layer to fill a scene, with `count` passes in all.
pub data Play { count: Int, short: Choice, long: Choice, long_count: Int }

// `plays` has each layer's gentlest plays for a scene of this length. Any but the first is a tie.
// `score` is the scene's disruption.
pub data Candidate { length: Int, score: Fraction, plays: List<List<Play>> }

pub type Fraction { numerator: Integer, denominator: Integer }

fn Fraction.new(numerator: Int, denominator: Int) -> Fraction {
  Fraction { numerator: Integer.from_int(numerator), denominator: Integer.from_int(denominator) }
}

fn Fraction.add(self, other: Fraction) -> Fraction {
  Fraction {
    numerator: @numerator.mul(other.denominator).add(other.numerator.mul(@denominator)),
    denominator: @denominator.mul(other.denominator),
  }
}

pub fn Fraction.compare(self, other: Fraction) -> Int {
  @numerator.mul(other.denominator).compare(other.numerator.mul(@denominator))
}

pub fn Play.passes(self) -> List<Choice> {
  var passes = List.filled(@count, @short)
  for j in 0..@long_count { passes[j * @count / @long_count] = @long }
  passes
}

fn Play.total_score(self) -> Int {
  @short.score * (@count - @long_count) + @long.score * @long_count
}

// Compares the mean scores of two plays of one layer.
pub fn Play.compare(self, other: Play) -> i128 {
  i128(@total_score()) * other.count - i128(other.total_score()) * @count
}

pub fn Sketch.file(self) -> Text {
  var text = "tick {@tick_rate}hz\nlimit {@limit_ms}ms\n"
  for at, layer in @layers {
    lengths = layer.lengths.map(length => "{length}").join(" ")
    unit = if layer.rate == 1000 { "ms" } else { "at {layer.rate}fps" }
    stretch = if layer.percent is some(percent) { "stretch {percent}%" } else { "locked" }
    text.add("layer l{at}\nlengths {lengths} {unit}\n{stretch}\n")
    if layer.is_uneven { text.add("uneven\n") }
    if layer.slack is some(number) { text.add("slack {number}\n") }
  }

  text
}

pub fn Sketch.tick(self) -> Int { 3000 / @tick_rate }
pub fn Sketch.limit(self) -> Int { @limit_ms * 3 / @tick() }
pub fn LayerSketch.drawn(self) -> List<Int> { @lengths.map(length => length * 3000 / @rate) }

// Returns the first multiple of all the numbers.
fn common_multiple(numbers: [Int]) -> i128 {
  var common: i128 = 1
  for number in numbers { common *= number / number.gcd(Int(common % number)) }

  common
}

pub fn Sketch.repeat(self) -> Int {
  Int(common_multiple(@layers.map(layer => layer.drawn().sum())))
}

pub fn Sketch.is_past_drawn_bound(self, length: Int) -> Bool {
  repeat = @repeat()
  @layers.any(layer => length * @tick() * 100 > repeat * (100 + (layer.percent else 0)))
}

// Returns change² / drawn, times `common` to keep it whole, or none if the frame can't be so long.
fn LayerSketch.frame_cost(self, at: Int, count: Int, tick: Int, common: Int) -> Int? {
  drawn = @lengths[at] * 3000 / @rate
  fitted = count * tick
  if fitted <= 0 or (@percent is none and fitted != drawn) { return none }
  if not @suits_slack(at, count, tick) { return none }
  (fitted - drawn) * (fitted - drawn) * (common / drawn)
}

// A slack frame may not cross a shorter or a longer frame, and the others have their nearest ticks.
fn LayerSketch.suits_slack(self, at: Int, count: Int, tick: Int) -> Bool {
  slack = @slack else return true
  if slack != at + 1 { return count == @nearest_ticks(at, tick) }
  every other, length in @lengths {
    (@lengths[at] - length) * (count - @nearest_ticks(other, tick)) >= 0
  }
}

// Counts up from one tick, for as long as that takes the frame no further from its drawn length.
pub fn LayerSketch.nearest_ticks(self, at: Int, tick: Int) -> Int {
  drawn = @lengths[at] * 3000 / @rate
  var count = 1
  while ((count + 1) * tick - drawn).abs() <= (count * tick - drawn).abs() { count += 1 }
  count
}

// The sum of the frames' costs, divided by this, is the layer's disruption.
fn LayerSketch.denominator(self) -> Int { @drawn().sum() * Int(common_multiple(@drawn())) }

fn LayerSketch.can_last(self, fitted: Int) -> Bool {
  drawn = @drawn().sum()
  (fitted - drawn).abs() * 100 <= drawn * (@percent else 0)
}

// Whether the stretch alone allows some whole number of ticks, from 0 to `limit`.
pub fn LayerSketch.stretch_allows_up_to(self, limit: Int, tick: Int) -> Bool {
  any ticks in 0..=limit { @can_last(ticks * tick) }
}

// Returns none if the layer doesn't allow these ticks.
pub fn LayerSketch.score_of(self, ticks: [Int], tick: Int) -> Int? {
  if ticks.size != @lengths.size or not @can_last(ticks.sum() * tick) { return none }
  common = Int(common_multiple(@drawn()))
  var cost = 0
  for at, count in ticks { cost += try @frame_cost(at, count, tick, common) }
  cost
}

// The last two rules pick one of a pass's least disruptive sharings. A slack frame leaves only one.
pub fn LayerSketch.is_timed_right(self, ticks: [Int], pass: Choice, tick: Int) -> Bool {
  ticks.sum() == pass.ticks
    and @score_of(ticks, tick) == pass.score
    and (@slack is not none
      or (@spaces_equal_frames(ticks) and @serves_longer_frames_first(ticks, tick)))
}

fn LayerSketch.spaces_equal_frames(self, ticks: [Int]) -> Bool {
  var by_length = Map<Int, List<Int>>()
  for at, length in @lengths { by_length.get_or_insert(length, []).push(ticks[at]) }
  by_length.values().all(equals => {
    long = List.filled_by(equals.size, at => at).filter(at => equals[at] != equals.min())
    long == List.filled_by(long.size, j => j * equals.size / long.size)
  })
}

// Tries moving a tick from each frame to each that was drawn longer.
fn LayerSketch.serves_longer_frames_first(self, ticks: [Int], tick: Int) -> Bool {
  score = @score_of(ticks, tick)
  for giver, shorter in @lengths {
    for taker, longer in @lengths {
      if longer <= shorter { continue }
      var moved = copy ticks
      moved[giver] -= 1
      moved[taker] += 1
      if @score_of(moved, tick) == score { return false }
    }
  }

  true
}

// Returns every loop that the layer allows, shortest first, with the score of its best sharing.
pub fn LayerSketch.choices(self, tick: Int) -> List<Choice> {
  most = @drawn().sum() * (100 + (@percent else 0)) / 100 / tick
  common = Int(common_multiple(@drawn()))

  // `least[ticks]` is the least that the frames so far can cost, if they take that many ticks.
  var least = List<Int?>.filled(most + 1, none)
  least[0] = 0
  for at in 0..@lengths.size {
    var next = List<Int?>.filled(most + 1, none)
    for count in 1..=most {
      cost = @frame_cost(at, count, tick, common) else continue
      for earlier in 0..=most - count {
        total = cost + (least[earlier] else continue)
        next[earlier + count] = min(total, next[earlier + count] else total)
      }
    }

    least = next
  }

  var choices = List<Choice>()
  for ticks, best in least {
    if best is some(score) and @can_last(ticks * tick) { choices.push(Choice { ticks, score }) }
  }

  choices
}

// Returns every length that fits, best first.
pub fn Sketch.candidates(self) -> List<Candidate> {
  menus = @layers.map(layer => layer.choices(@tick()))
  denominators = @layers.map(layer => layer.denominator())
  var found = List<Candidate>()
  for length in 1..=@limit() {
    plays = List.filled_by(menus.size, at => @layers[at].best_plays(menus[at], length, @tick()))
    if plays.any(best => best.is_empty()) { continue }
    var score = Fraction(0, 1)
    for at, best in plays {
      score = score.add(Fraction(best[0].total_score(), best[0].count * denominators[at]))
    }

    found.push(Candidate { length, score, plays })
  }

  // Both sorts are stable, so the shortest of any that tie stays first.
  found.sort_with((a, b) => a.score.compare(b.score) < 0)
  found.sort_by_int(fit => Int(@is_past_drawn_bound(fit.length)))
  found
}

// Returns the plays that have the least mean score, in the order that breaks their tie.
fn LayerSketch.best_plays(self, choices: [Choice], length: Int, tick: Int) -> List<Play> {
  var best = List<Play>()
  shortest = choices.first() else return []
  for count in 1..=length / shortest.ticks {
    long_count = length % count
    if long_count > 0 and not @is_uneven { continue }
    short = choice_of(choices, length / count) else continue
    long = choice_of(choices, length.ceil_div(count)) else continue
    play = Play { count, short, long, long_count }
    best.retain(other => other.compare(play) <= 0)
    if best.all(other => play.compare(other) <= 0) { best.push(play) }
  }

  best.sort_with((a, b) => @wins_tie(a, b, length * tick))
  best
}

fn choice_of(choices: [Choice], ticks: Int) -> Choice? {
  choices.first_where(choice => choice.ticks == ticks)
}

fn LayerSketch.wins_tie(self, a: Play, b: Play, scene_steps: Int) -> Bool {
  if (a.long_count == 0) != (b.long_count == 0) { return a.long_count == 0 }
  distance = if a.long_count == 0 { 0 } else { @compare_distance(a, b, scene_steps) }
  distance < 0 or (distance == 0 and a.count > b.count)
}

// Compares how far two plays' mean passes are from the drawn loop's length.
pub fn LayerSketch.compare_distance(self, a: Play, b: Play, scene_steps: Int) -> Int {
  drawn = @drawn().sum()
  (scene_steps - a.count * drawn).abs() * b.count - (scene_steps - b.count * drawn).abs() * a.count
}

// Returns a scene of up to 5 layers and 16 frames each. Some scenes have short loops at one rate,
// which repeat early and not on a tick, since that's when the drawn bound decides.
pub fn random_sketch(edit rng: random.Rng) -> Sketch {
  tick_rate: Rate = pick(edit rng, [24, 30, 50, 60, 100])
  is_brief = rng.below(3) == 0
  most_frames = if is_brief { 2 } else { pick(edit rng, [2, 4, 8, 16]) }
  var layers = List<LayerSketch>()
  for _ in 0..=rng.below(if is_brief { 3 } else { 5 }) {
    rate = if is_brief {
      12
    } else {
      pick(edit rng, [tick_rate, tick_rate, 12, 24, 60, 100, 1000])
    }

    percent = pick<Int?>(edit rng, [none, 0, 2, 5, 10, 10, 20, 25, 50, 100])
    size = if rate == 1000 { pick(edit rng, [7, 10, 15]) } else { 1 }
    longest = if is_brief { 2 } else { pick(edit rng, [2, 4, 9]) }
    var lengths = List<Int>()
    for _ in 0..=rng.below(most_frames) { lengths.push((1 + rng.below(longest)) * size) }
    layers.push(LayerSketch { lengths, rate, percent })
  }

  Sketch { layers, tick_rate, limit_ms: 100 * (1 + rng.below(40)) }
}

// Returns such a scene, in which most of the layers that may be uneven are.
pub fn random_uneven_sketch(edit rng: random.Rng) -> Sketch {
  var sketch = if rng.below(10) == 0 { tight_sketch(edit rng) } else { random_sketch(edit rng) }
  for edit layer in sketch.layers {
    layer.is_uneven = layer.percent is not none and rng.below(4) > 0
  }

  sketch
}

// Returns a scene of either kind, in which most of the layers that may have a slack frame do.
pub fn random_slack_sketch(edit rng: random.Rng) -> Sketch {
  var sketch = match rng.below(3) {
    0 => random_sketch(edit rng)
    1 => random_uneven_sketch(edit rng)
    else => coarse_sketch(edit rng)
  }

  for edit layer in sketch.layers {
    if layer.percent is none or rng.below(4) == 0 { continue }
    layer.slack = 1 + rng.below(layer.lengths.size)
  }

  sketch
}

// These frames last three ticks at most, so rounding them leaves a slack frame much to take up.
fn coarse_sketch(edit rng: random.Rng) -> Sketch {
  var layers = List<LayerSketch>()
  for _ in 0..=rng.below(2) {
    lengths = List.filled_by(2 + rng.below(5), _ => 1 + rng.below(30))
    percent = pick(edit rng, [5, 10, 25, 50])
    layers.push(LayerSketch { lengths, rate: 1000, percent, is_uneven: rng.below(2) == 0 })
  }

  Sketch { layers, tick_rate: 100, limit_ms: 100 * (1 + rng.below(10)) }
}

// Uneven passes seldom miss the drawn bound, unless a loop may be rounded one way and not the
// other.
fn tight_sketch(edit rng: random.Rng) -> Sketch {
  tight = LayerSketch { lengths: [1 + rng.below(4)], rate: 12, percent: 1 + rng.below(5) }
  beat = LayerSketch { lengths: [5 * (1 + rng.below(5))], rate: 100, percent: none }
  Sketch { layers: [tight, beat], tick_rate: 100, limit_ms: 4000 }
}

fn pick<T: Copy + Owned>(edit rng: random.Rng, options: [T]) -> T {
  options[rng.below(options.size)]
}
