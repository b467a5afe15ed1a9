import ./scoring { menu }
import ./search { Menu }
import ./shorthand { layer_of }

// Scores the periods too, so that an overflow there would show.
pub fn menu_of(lengths: Str, stretch: Str, tick: Str, limit: Int = 1000) -> Menu {
  drawn = layer_of(lengths, stretch)
  unit = units.parse_tick(tick)

  // The largest ticks here make a limit that's longer than any Seconds.
  exact_limit = Seconds { ..unit, numerator: min(unit.numerator * limit, units.max_term) }
  menu(drawn, unit, allowed_periods(drawn, unit, limit, exact_limit))
}

pub fn periods_of(lengths: Str, stretch: Str, tick: Str, limit: Int = 1000) -> (Int, Int) {
  offered = menu_of(lengths, stretch, tick, limit)
  (offered.shortest, offered.shortest + offered.scores.size - 1)
}

test "the stretch is allowed either way, right up to its edge" {
  expect periods_of("4x250 ms", "stretch 5%", "10ms") == (95, 105)
  expect periods_of("4x250 ms", "stretch 4.999%", "10ms") == (96, 104)
  expect periods_of("8x1 at 12fps", "stretch 10%", "60hz") == (36, 44)
}

test "a period has room for every frame, and is within the limit" {
  expect periods_of("4x10 ms", "stretch 100%", "10ms") == (4, 8)
  expect periods_of("4x250 ms", "stretch 5%", "10ms", limit: 97) == (95, 97)
}

test "a layer that can't fit says why" {
  expect menu_of("3 1 2 at 12fps", "locked", "10ms") fails :locked_between_ticks(1)
  expect menu_of("105 ms", "stretch 1%", "10ms") fails :no_whole_period
  expect menu_of("10x5 ms", "stretch 20%", "10ms") fails :more_frames_than_ticks
  expect menu_of("200 ms", each("locked", "stretch 1%"), "10ms", limit: 19) fails :longer_than_limit
}

test "a slack frame keeps a tick, however far it gets from its equals" {
  expect periods_of("3x100 ms", "stretch 50%; slack 2", "10ms") == (21, 45)
  expect periods_of("100 ms", "stretch 100%; slack 1", "10ms") == (1, 20)
}

test "a slack frame may reach a frame that was drawn shorter or longer, but not cross it" {
  expect periods_of("80 100 130 ms", "stretch 50%; slack 2", "10ms") == (29, 34)
}

test "the largest numbers don't overflow" {
  expect periods_of("1 999999999 at 0.000000001hz", "stretch 99.9999999%", "1000000000s", 3)
    == (2, 3)
  expect periods_of("1 999999999 at 999999999hz", "stretch 100%", "0.999999937s") == (2, 2)
  expect menu_of(
    "1000000000 at 0.000000001hz",
    "stretch 0.0000001%",
    "1000000000hz",
  ) fails :longer_than_limit
}
