// Exact amounts, and how people write them. A frame at 12 fps lasts 83.333… ms, so times are kept
// as fractions of a second and never rounded.

// This bound keeps the product of four terms within an i128.
pub const max_term = 1_000_000_000

pub type Term = Int where 1 <= it <= max_term

// A positive length of time, which is `numerator / denominator` seconds.
pub data Seconds { numerator: Term, denominator: Term }

// A part of a whole, from none of it to all of it.
pub data Share { numerator: Int, denominator: Term } where 0 <= numerator <= denominator

pub fn Share.is_at_most(self, other: Share) -> Bool {
  @numerator * other.denominator <= other.numerator * @denominator
}

pub const millisecond = Seconds { numerator: 1, denominator: 1000 }

pub table Problem | message: Str {
  not_a_duration  | "expected a duration, such as 250ms, 8s, 2min or 1h"
  not_a_rate      | "expected a rate, such as 12fps or 60hz"
  not_a_tick      | "expected a duration or a rate, such as 10ms, 25fps or 60hz"
  not_a_percent   | "expected a percentage from 0% to 100%"
  zero            | "the amount has to be more than zero"
  too_many_digits | "the number has too many digits to calculate with exactly"
}

table TimeUnit | milliseconds: Int {
  ms           | 1
  s            | 1000
  min          | 60_000
  h            | 3_600_000
}

// A number as it was written, with its unit in lower case. Its value is `digits / scale`.
data Amount { digits: Int, scale: Int, unit: Text }

pub fn parse_duration(text: Str) -> Seconds {
  amount = parse_amount(text) else fail Problem.not_a_duration
  amount.as_duration() else fail Problem.not_a_duration
}

// Reads a rate, and returns the length of one of its frames or refreshes.
pub fn parse_rate(text: Str) -> Seconds {
  amount = parse_amount(text) else fail Problem.not_a_rate
  amount.as_rate() else fail Problem.not_a_rate
}

pub fn parse_tick(text: Str) -> Seconds {
  amount = parse_amount(text) else fail Problem.not_a_tick
  amount.as_duration() else amount.as_rate() else fail Problem.not_a_tick
}

pub fn parse_percent(text: Str) -> Share {
  amount = parse_amount(text) else fail Problem.not_a_percent
  whole = amount.scale * 100
  if amount.unit != "%" or amount.digits > whole { fail Problem.not_a_percent }
  common = amount.digits.gcd(whole)
  Share { numerator: amount.digits / common, denominator: term(whole / common) }
}

// Reads a number and the unit after it. The decimal mark is a point, or a comma as in Brazil.
fn parse_amount(text: Str) -> Amount? {
  unit_at = text.bytes.skip(0, number_characters)
  number = text[..unit_at].replace(",", ".")
  (whole, after_mark) = number.cut('.')
  places = after_mark else ""
  if whole.is_empty() or after_mark == "" or places.has('.') { return none }
  if whole.size + places.size > max_digits { fail Problem.too_many_digits }

  digits = "{whole}{places}".to_int() else panic("a few digits make a number")
  Amount { digits, scale: 10.pow(places.size), unit: text[unit_at..].trim().lower_ascii() }
}

const number_characters = ascii_set("0123456789.,")

// Any number of hours with this many digits fits in an Int as milliseconds.
const max_digits = 12

fn Amount.as_duration(self) -> Seconds? {
  unit = try TimeUnit.from_name(@unit)
  in_lowest_terms(@digits * unit.milliseconds, @scale * 1000)
}

fn Amount.as_rate(self) -> Seconds? {
  if @unit != "fps" and @unit != "hz" { return none }
  in_lowest_terms(@scale, @digits)
}

fn in_lowest_terms(numerator: Int, denominator: Int) -> Seconds {
  if numerator == 0 or denominator == 0 { fail Problem.zero }
  common = numerator.gcd(denominator)
  Seconds { numerator: term(numerator / common), denominator: term(denominator / common) }
}

fn term(number: Int) -> Term { Term.of(number) else fail Problem.too_many_digits }
