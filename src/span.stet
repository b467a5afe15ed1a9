// Exact lengths of time of any size, since a few loops can take centuries to come back together.
part span_text, proofs/span

import big { Nat }
import ./rules {
  Time, drawn_loop, ends_every_loop, is_multiple, is_repeat_time, is_within_drawn_bound,
}
import ./scene { Layer, Scene }
import ./units { Seconds, Share }

// `numerator / denominator` seconds.
pub type Span { pub readonly numerator: Nat, pub readonly denominator: Nat }

pub fn Span.of(count: Int, unit: Seconds) -> Span {
  require count >= 0

  Span { numerator: nat(count).mul(nat(unit.numerator)), denominator: nat(unit.denominator) }
}

// Returns the time after which these layers, as drawn, are first all at their start again.
pub fn repeat_time(layers: [Layer]) -> Span {
  require not layers.is_empty()
  claim is_repeat_time(result.time(), layers)

  var repeat = Span.of(layers[0].frames.sum(), layers[0].unit)
  for at, layer in layers {
    invariant is_common_multiple(repeat.time(), layers[..max(at, 1)])

    next = repeat.least_common_multiple(Span.of(layer.frames.sum(), layer.unit))
    proof one_more_layer(layers, at, repeat.time(), next.time())
    repeat = next
  }

  proof divisor_comes_first(repeat.time(), layers)
  repeat
}

spec fn Span.time(self) -> Time {
  Time { numerator: @numerator.value(), denominator: @denominator.value() }
}

fn Span.least_common_multiple(self, other: Span) -> Span {
  proved require is_positive(@time()) and is_positive(other.time())
  claim is_least_common_multiple(result.time(), @time(), other.time())

  // These are the two spans over one denominator.
  mine = @numerator.mul(other.denominator)
  theirs = other.numerator.mul(@denominator)
  times = quotient(theirs, gcd(mine, theirs))
  proof gcd_gives_least_multiple(@time(), other.time(), times.value())
  Span { numerator: @numerator.mul(times), denominator: @denominator }
}

// Nat has a `gcd` of its own, but no claim says what that returns.
fn gcd(a: Nat, b: Nat) -> Nat {
  claim result.value() == euclid(a.value(), b.value())

  var kept = copy a, rest = copy b
  while kept.div_rem(rest) is some(division) { kept = replace(edit rest, division.remainder) }

  kept
}

// Returns the repeat time as drawn, plus the smallest stretch that any layer allows.
pub fn drawn_bound(scene: Scene) -> Span {
  require not scene.layers.is_empty()
  claim every length: Int {
    result.holds(length, scene.tick)
      == is_within_drawn_bound(scene, repeat_time(scene.layers), length)
  }

  repeat = repeat_time(scene.layers)
  least = least_stretch(scene.layers)
  proof least_stretch_decides(scene, repeat, least)
  Span {
    numerator: repeat.numerator.mul(nat(least.denominator + least.numerator)),
    denominator: repeat.denominator.mul(nat(least.denominator)),
  }
}

fn least_stretch(layers: [Layer]) -> Share {
  require not layers.is_empty()
  claim any layer in layers { layer.stretch.share() == result }
  claim every layer in layers { result.is_at_most(layer.stretch.share()) }

  var least = layers[0].stretch.share()
  for layer in layers {
    if not least.is_at_most(layer.stretch.share()) { least = layer.stretch.share() }
  }

  least
}

pub spec fn Span.holds(self, ticks: Int, tick: Seconds) -> Bool {
  ticks * (tick.numerator * @denominator.value()) <= @numerator.value() * tick.denominator
}

// Returns how many whole ticks this holds, or `limit` if it holds more.
pub fn Span.whole_ticks(self, tick: Seconds, limit: Int) -> Int {
  require limit >= 0
  claim 0 <= result <= limit
  claim every length in 1..=limit { @holds(length, tick) == (length <= result) }

  ticks = quotient(@numerator.mul(nat(tick.denominator)), @denominator.mul(nat(tick.numerator)))
  if ticks.to_u64() is some(count) and count < limit { Int(count) } else { limit }
}

pub fn Span.is_longer_than(self, other: Span) -> Bool {
  @numerator.mul(other.denominator).compare(other.numerator.mul(@denominator)) > 0
}

fn nat(number: Int) -> Nat { Nat.from_u64(u64(number)) }
fn quotient(a: Nat, b: Nat) -> Nat { divide(a, b).quotient }
fn divide(a: Nat, b: Nat) -> big.NatDivision { a.div_rem(b) else panic("no divisor here is zero") }
