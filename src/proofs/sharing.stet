// Why a fair sharing of ticks disrupts a loop least.
//
// There's a price that each frame's last tick is worth, and that no frame's next tick is. So any
// other timing loses at least that price on each tick that it adds, and gains at most that on
// each tick that it takes away. It has as many ticks in all, so it's no better.
part of timing

spec data Price { numerator: Int, denominator: Int }

spec fn is_right_at(price: Price, length: Int, count: Int) -> Bool {
  (count == 1 or (2 * count - 1) * price.denominator <= price.numerator * length)
    and price.numerator * length <= (2 * count + 1) * price.denominator
}

// Which of the frames up to `last` would get the next tick.
spec fn next_in_line(frames: [Term], ticks: [Int], last: Int) -> Int {
  require 0 <= last < frames.size, frames.size == ticks.size
  claim 0 <= result <= last
  claim every at in 0..=last {
    (2 * ticks[result] + 1) * frames[at] <= (2 * ticks[at] + 1) * frames[result]
  }

  if last == 0 { return 0 }
  best = next_in_line(frames, ticks, last - 1)
  if (2 * ticks[best] + 1) * frames[last] <= (2 * ticks[last] + 1) * frames[best] {
    best
  } else {
    last
  }
}

// What the price of a tick comes to in disruption, times `weight`.
spec fn toll(layer: Layer, tick: Seconds, price: Price, parts: Int) -> Int {
  per_tick = tick.numerator * layer.unit.denominator
  per_unit = layer.unit.numerator * tick.denominator
  parts * (price.numerator * per_tick * per_tick - 2 * price.denominator * per_tick * per_unit)
}

spec fn weight(layer: Layer, tick: Seconds, price: Price) -> Int {
  per_unit = layer.unit.numerator * tick.denominator
  price.denominator * per_unit * (layer.frames.sum() * per_unit)
}

// These lemmas carry the price from one frame's squared ticks, to its squared change, to its
// disruption, and then to the whole loop's.
proof fn squares_pay(price: Price, length: Int, count: Int, other: Int) {
  require price.denominator >= 1, count >= 1, other >= 1, is_right_at(price, length, count)
  claim price.numerator * length * (other - count)
    <= price.denominator * (other * other - count * count)
}

proof fn changes_pay(
  price: Price,
  length: Int,
  count: Int,
  other: Int,
  per_tick: Int,
  per_unit: Int,
) {
  require price.denominator >= 1,
    count >= 1,
    other >= 1,
    per_tick >= 1,
    is_right_at(price, length, count)

  spec change = count * per_tick - length * per_unit
  spec other_change = other * per_tick - length * per_unit
  spec rate = price.numerator * per_tick * per_tick - 2 * price.denominator * per_tick * per_unit
  claim length * (rate * (other - count))
    <= price.denominator * (other_change * other_change - change * change)

  squares_pay(price, length, count, other)
}

proof fn quotients_pay(
  square: Int,
  other_square: Int,
  owed: Int,
  times: Int,
  length: Int,
  rest: Int,
  parts: Int,
) {
  require square >= 0, other_square >= 0, times >= 1, length >= 1, rest >= 1, parts >= 1
  require length * owed <= times * (other_square - square)

  spec rise = parts * other_square / (length * rest) + 1 - parts * square / (length * rest)
  claim parts * owed <= times * rest * rise
}

proof fn frame_pays(
  layer: Layer,
  tick: Seconds,
  price: Price,
  at: Int,
  count: Int,
  other: Int,
  parts: Int,
) {
  require price.denominator >= 1, count >= 1, other >= 1, parts >= 1, 0 <= at < layer.frames.size
  require is_right_at(price, layer.frames[at], count)
  claim toll(layer, tick, price, parts) * (other - count)
    <= weight(layer, tick, price) * (
      frame_disruption(layer, tick, at, other, parts) + 1
        - frame_disruption(layer, tick, at, count, parts)
    )

  spec length = layer.frames[at]
  spec per_tick = tick.numerator * layer.unit.denominator
  spec per_unit = layer.unit.numerator * tick.denominator
  spec whole = layer.frames.sum() * per_unit
  spec change = count * per_tick - length * per_unit
  spec other_change = other * per_tick - length * per_unit
  spec rate = price.numerator * per_tick * per_tick - 2 * price.denominator * per_tick * per_unit
  prove whole >= 1
  changes_pay(price, length, count, other, per_tick, per_unit)
  quotients_pay(
    change * change,
    other_change * other_change,
    rate * (other - count),
    price.denominator,
    length,
    per_unit * whole,
    parts,
  )
}

proof fn frames_pay(
  layer: Layer,
  tick: Seconds,
  price: Price,
  ticks: [Int],
  other: [Int],
  parts: Int,
) {
  require price.denominator >= 1,
    parts >= 1,
    ticks.size == other.size,
    ticks.size <= layer.frames.size
  require every at in 0..ticks.size {
    ticks[at] >= 1 and other[at] >= 1 and is_right_at(price, layer.frames[at], ticks[at])
  }

  claim toll(layer, tick, price, parts) * (other.sum() - ticks.sum())
    <= weight(layer, tick, price)
      * (disruption(layer, tick, other, parts) + ticks.size - disruption(layer, tick, ticks, parts))

  if ticks.size > 0 {
    spec last = ticks.size - 1
    frames_pay(layer, tick, price, ticks[..last], other[..last], parts)
    frame_pays(layer, tick, price, last, ticks[last], other[last], parts)
    last_frame_adds(layer, tick, ticks, parts)
    last_frame_adds(layer, tick, other, parts)
  }
}

pub proof fn last_frame_adds(layer: Layer, tick: Seconds, ticks: [Int], parts: Int) {
  require ticks.size >= 1
  claim disruption(layer, tick, ticks, parts)
    == disruption(layer, tick, ticks[..ticks.size - 1], parts)
      + frame_disruption(layer, tick, ticks.size - 1, ticks[ticks.size - 1], parts)

  // The earlier frames' terms don't depend on the last frame.
  spec last = ticks.size - 1
  prove disruption(layer, tick, ticks[..last], parts)
    == range_list(0, last).sum(at => frame_disruption(layer, tick, at, ticks.get(at) else 0, parts))
}

pub proof fn fair_is_gentlest(layer: Layer, tick: Seconds, ticks: [Int]) {
  require allows(layer, tick, ticks), is_fair(layer.frames, ticks)
  claim is_gentlest(layer, tick, ticks)

  spec next = next_in_line(layer.frames, ticks, ticks.size - 1)
  spec price = Price { numerator: 2 * ticks[next] + 1, denominator: layer.frames[next] }

  // The price of the next tick in line is right for every frame.
  prove every at in 0..ticks.size { is_right_at(price, layer.frames[at], ticks[at]) }
  prove weight(layer, tick, price) >= 1
  prove every other: List<Int>, precision: Precision {
    if allows(layer, tick, other) and other.sum() == ticks.sum() and precision.parts >= 1 {
      disruption(layer, tick, ticks, precision.parts)
        <= disruption(layer, tick, other, precision.parts) + ticks.size
    }
  } by {
    frames_pay(layer, tick, price, ticks, other, precision.parts)
  }
}

pub proof fn exact_is_fair(layer: Layer, tick: Seconds, ticks: [Int]) {
  require layer.stretch is :locked, allows(layer, tick, ticks)
  claim is_fair(layer.frames, ticks)

  prove every giver in 0..ticks.size {
    every taker in 0..ticks.size {
      ticks[giver] * layer.frames[taker] == ticks[taker] * layer.frames[giver]
    }
  }
}
