// Compares drawn lengths with ticks in whole numbers, so that nothing is rounded by accident.
import ./scene { Layer }
import ./units { Seconds }

// A layer's unit and the scene's tick, as whole numbers of a step that divides both.
pub data Steps { per_unit: i128, per_tick: i128 } where per_unit >= 1, per_tick >= 1

pub fn steps_for(layer: Layer, tick: Seconds) -> Steps {
  Steps {
    per_unit: i128(layer.unit.numerator) * tick.denominator,
    per_tick: i128(tick.numerator) * layer.unit.denominator,
  }
}

// The whole number that's nearest the quotient. An exact half goes up.
pub spec fn nearest(dividend: Int, divisor: Int) -> Int {
  if divisor >= 1 { (2 * dividend + divisor) / (2 * divisor) } else { 0 }
}
