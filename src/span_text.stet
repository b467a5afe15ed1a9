// Prints lengths of time. Unlike the arithmetic in span.stet, this is only tested.
part of span

pub type Rounding = down | nearest | up

pub Span is Shown {
  fn text(self) -> Text { @rounded_text(:nearest) }
}

table LargeUnit | milliseconds: Int | one: Str | many: Str {
  year          | 31_536_000_000    | "year"   | "years"
  day           | 86_400_000        | "day"    | "days"
  hour          | 3_600_000         | "h"      | "h"
  minute        | 60_000            | "min"    | "min"
}

// Prints as "83.333 ms", "8.4 s" or "2 days 3 h 0.5 s".
pub fn Span.rounded_text(self, rounding: Rounding) -> Text {
  if @numerator.compare(@denominator) < 0 {
    return "{thousandths(@rounded(1_000_000, rounding)).without_trailing_zeros()} ms"
  }

  var parts = List<Text>(), rest = @rounded(1000, rounding)
  for unit in LargeUnit.all {
    division = divide(rest, nat(unit.milliseconds))
    count = division.quotient
    if not count.is_zero() {
      parts.push("{count} {if count == nat(1) { unit.one } else { unit.many }}")
    }

    rest = division.remainder
  }

  if not rest.is_zero() { parts.push("{thousandths(rest).without_trailing_zeros()} s") }
  parts.join(" ")
}

// Returns the number of milliseconds in `count` units. Unless the unit is whole milliseconds, it
// always has three places, as in "83.333" and "50.000", so that a column of them lines up.
pub fn milliseconds_for_column(count: Int, unit: Seconds) -> Text {
  text = thousandths(Span.of(count, unit).rounded(1_000_000, :nearest))
  if unit.numerator * 1000 % unit.denominator == 0 { text.without_trailing_zeros() } else { text }
}

// Returns a whole number of steps, where a second has `steps_per_second`.
fn Span.rounded(self, steps_per_second: Int, rounding: Rounding) -> Nat {
  steps = divide(@numerator.mul(nat(steps_per_second)), @denominator)
  goes_up = match rounding {
    :down => false
    :nearest => steps.remainder.shl(1).compare(@denominator) >= 0
    :up => not steps.remainder.is_zero()
  }

  if goes_up { steps.quotient.add(nat(1)) } else { steps.quotient }
}

fn thousandths(count: Nat) -> Text {
  digits = count.decimal().pad_start(4, '0')
  point = digits.size - 3
  "{digits[..point]}.{digits[point..]}"
}
