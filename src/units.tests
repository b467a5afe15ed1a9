fn seconds(numerator: Term, denominator: Term) -> Seconds { Seconds { numerator, denominator } }

test "durations are read exactly" {
  expect parse_duration("250ms") == seconds(1, 4)
  expect parse_duration("8 s") == seconds(8, 1)
  expect parse_duration("1.5min") == seconds(90, 1)
  expect parse_duration("2H") == seconds(7200, 1)
}

test "a rate is read as the length of one step" {
  expect parse_rate("12fps") == seconds(1, 12)
  expect parse_rate("59.7275 Hz") == seconds(400, 23891)
}

test "a comma is a decimal mark" {
  expect parse_rate("29,97fps") == seconds(100, 2997)
  expect parse_percent("2,5%") == Share { numerator: 1, denominator: 40 }
}

test "a tick is a duration or a rate" {
  expect parse_tick("20ms") == parse_tick("50hz")
  expect parse_tick("20%") fails :not_a_tick
  expect parse_duration("60hz") fails :not_a_duration
  expect parse_rate("10ms") fails :not_a_rate
}

test "a percentage runs from 0 to 100" {
  expect parse_percent("0%") == Share { numerator: 0, denominator: 1 }
  expect parse_percent("100 %") == Share { numerator: 1, denominator: 1 }
  expect parse_percent(each("100.1%", "-1%", "5", "5s")) fails :not_a_percent
}

test "a malformed amount is refused" {
  text = each("", "s", "10", "-1s", ".5s", "5.s", "1.000,5s", "1e3s", "1 0s", "10 sé")
  expect parse_duration(text) fails :not_a_duration
}

test "an amount that can't be calculated with is refused" {
  expect parse_tick(each("0ms", "0.0fps")) fails :zero
  expect parse_tick(each("999999999999h", "9999999999999s", "0.0000001ms")) fails :too_many_digits
}

test "no text makes a reader panic" (whole: u64, places: Text, unit: Text) {
  _ = parse_tick("{whole}{places}{unit}") catch _ {}
  _ = parse_percent("{whole}.{places}%") catch _ {}
}
