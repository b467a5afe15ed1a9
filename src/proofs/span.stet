// Why the repeat time is the first that ends every loop, and what the drawn bound is.
part of span

spec fn euclid(a: Int, b: Int) -> Int {
  decreases b

  if b <= 0 { a } else { euclid(b, a % b) }
}

spec fn is_positive(time: Time) -> Bool { time.numerator >= 1 and time.denominator >= 1 }

spec fn is_least_common_multiple(least: Time, a: Time, b: Time) -> Bool {
  is_positive(least) and is_multiple(least, a) and is_multiple(least, b) and every other: Time {
    if is_positive(other) and is_multiple(other, a) and is_multiple(other, b) {
      is_multiple(other, least)
    }
  }
}

// The time ends every loop, and divides every other that does.
spec fn is_common_multiple(time: Time, layers: [Layer]) -> Bool {
  ends_every_loop(time, layers) and every other: Time {
    if ends_every_loop(other, layers) { is_multiple(other, time) }
  }
}

proof fn euclid_divides(a: Int, b: Int) {
  require a >= 1, b >= 0
  decreases b
  claim euclid(a, b) >= 1 and a % euclid(a, b) == 0 and b % euclid(a, b) == 0

  if b > 0 { euclid_divides(b, a % b) }
}

proof fn euclid_keeps_divisors(a: Int, b: Int, times: Int, divisor: Int) {
  require a >= 0,
    b >= 0,
    times >= 0,
    divisor >= 1,
    times * a % divisor == 0,
    times * b % divisor == 0
  decreases b
  claim times * euclid(a, b) % divisor == 0

  if b > 0 { euclid_keeps_divisors(b, a % b, times, divisor) }
}

// A multiple of two whole numbers is a multiple of their least common multiple.
pub proof fn multiple_of_both(number: Int, a: Int, b: Int) {
  require number >= 0, 1 <= a <= Int.max_value(), 1 <= b <= Int.max_value()
  require number % a == 0, number % b == 0
  claim number % (a * (b / a.gcd(b))) == 0

  spec common = a.gcd(b)
  spec count = number / a
  euclid_divides(a, b)
  euclid_keeps_divisors(a, b, 1, common)
  prove euclid(a, b) == common
  euclid_keeps_divisors(a, b, count, b)
}

// Over one denominator, a × (b / gcd(a, b)) is the least common multiple of a and b.
proof fn gcd_gives_least_multiple(a: Time, b: Time, times: Int) {
  require is_positive(a), is_positive(b)
  require euclid(a.numerator * b.denominator, b.numerator * a.denominator) >= 1
  require times
    == b.numerator * a.denominator
      / euclid(a.numerator * b.denominator, b.numerator * a.denominator)
  claim is_least_common_multiple(
    Time { numerator: a.numerator * times, denominator: a.denominator },
    a,
    b,
  )

  spec mine = a.numerator * b.denominator
  spec theirs = b.numerator * a.denominator
  spec common = euclid(mine, theirs)
  spec least = Time { numerator: a.numerator * times, denominator: a.denominator }
  euclid_divides(mine, theirs)
  prove theirs == times * common
  is_multiple_by(least, a, times)
  prove every other: Time {
    if is_positive(other) and is_multiple(other, a) and is_multiple(other, b) {
      is_multiple(other, least)
    }
  } by {
    spec of_a = count_in(other, a)
    spec of_b = count_in(other, b)
    prove other.numerator * a.denominator == of_a * (a.numerator * other.denominator)
    prove other.numerator * b.denominator == of_b * (b.numerator * other.denominator)
    prove of_a * mine == of_b * theirs
    euclid_keeps_divisors(mine, theirs, of_a, theirs)
    spec of_least = of_a * common / theirs
    prove of_a == of_least * times
  }
}

// How many times `part` goes into `time`.
spec fn count_in(time: Time, part: Time) -> Int {
  time.numerator * part.denominator / max(part.numerator * time.denominator, 1)
}

proof fn is_multiple_by(time: Time, part: Time, count: Int) {
  require is_positive(time), is_positive(part)
  require time.numerator * part.denominator == count * (part.numerator * time.denominator)
  claim is_multiple(time, part)
}

proof fn multiple_of_multiple(a: Time, b: Time, c: Time) {
  require is_positive(a), is_positive(b), is_positive(c), is_multiple(a, b), is_multiple(b, c)
  claim is_multiple(a, c)

  spec outer = count_in(a, b)
  spec inner = count_in(b, c)
  prove b.numerator * c.denominator == inner * (c.numerator * b.denominator)
  is_multiple_by(a, c, outer * inner)
}

proof fn one_more_layer(layers: [Layer], at: Int, so_far: Time, next: Time) {
  require 0 <= at < layers.size, is_common_multiple(so_far, layers[..max(at, 1)])
  require is_least_common_multiple(next, so_far, drawn_loop(layers[at]))
  claim is_common_multiple(next, layers[..at + 1])

  prove every layer in layers[..at] { is_multiple(next, drawn_loop(layer)) } by {
    multiple_of_multiple(next, so_far, drawn_loop(layer))
  }
}

proof fn divisor_comes_first(time: Time, layers: [Layer]) {
  require is_common_multiple(time, layers)
  claim is_repeat_time(time, layers)
}

proof fn least_stretch_decides(scene: Scene, repeat: Span, least: Share) {
  require any layer in scene.layers { layer.stretch.share() == least }
  require every layer in scene.layers { least.is_at_most(layer.stretch.share()) }
  claim every length: Int {
    fitted = length * (scene.tick.numerator * repeat.denominator.value())
    drawn = repeat.numerator.value() * scene.tick.denominator
    is_within_drawn_bound(scene, repeat, length)
      == (fitted * least.denominator <= drawn * (least.denominator + least.numerator))
  }
}
