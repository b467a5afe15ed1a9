// Why k spare ticks at j × n / k are evenly spaced. Those places rise with j, and j = k gives n,
// which is the first frame of the next pass. So every step is n / k, or one more.
part of spacing

proof fn places_rise(size: Int, spares: Int, earlier: Int, later: Int) {
  require 1 <= spares <= size, 0 <= earlier, 0 <= later
  claim if earlier < later { earlier * size / spares < later * size / spares }
}

// Up to the first frame of the second pass, the spare ticks are at those places.
spec fn are_places(equals: [Int], spares: Int) -> Bool {
  1 <= spares <= equals.size and every at in 0..=equals.size {
    has_spare(equals, at) == any spare in 0..=spares { spare * equals.size / spares == at }
  }
}

proof fn place_has_spare(equals: [Int], spares: Int, spare: Int, at: Int) {
  require are_places(equals, spares), 0 <= spare <= spares, 0 <= at <= equals.size
  require spare * equals.size / spares == at
  claim has_spare(equals, at)
}

proof fn step_reaches_next(equals: [Int], spares: Int, spare: Int, to: Int) {
  require are_places(equals, spares),
    0 <= spare < spares,
    is_step(equals, spare * equals.size / spares, to)

  spec from = spare * equals.size / spares
  claim equals.size / spares <= to - from <= equals.size / spares + 1

  spec next = (spare + 1) * equals.size / spares
  place_has_spare(equals, spares, spare + 1, next)
  prove to == next  // No other place lies between the two.
}

proof fn places_pass_the_seam(equals: [Int], spares: Int) {
  require has_spares_in_place(equals),
    spares >= 1,
    spares == equals.count(count => count > fewest_ticks(equals))
  claim are_places(equals, spares)

  prove every at in 0..equals.size { has_spare(equals, at) == (equals[at] > fewest_ticks(equals)) }
  prove 0 * equals.size / spares == 0 and spares * equals.size / spares == equals.size
  prove equals[0] > fewest_ticks(equals)
  prove has_spare(equals, equals.size)
}

pub proof fn steps_are_even(equals: [Int]) {
  require has_spares_in_place(equals)
  claim has_even_steps(equals)

  spec size = equals.size
  spec spares = equals.count(count => count > fewest_ticks(equals))
  prove every from: Int, to: Int {
    if is_step(equals, from, to) {
      spares >= 1 and size / spares <= to - from <= size / spares + 1
    }
  } by {
    places_pass_the_seam(equals, spares)
    prove every spare in 0..spares {
      if spare * size / spares == from { size / spares <= to - from <= size / spares + 1 }
    } by {
      step_reaches_next(equals, spares, spare, to)
    }
  }
}

pub proof fn spares_add_up(equals: [Int], fewest: Int) {
  require every count in equals { fewest <= count <= fewest + 1 }

  spec spares = equals.count(count => count > fewest)
  claim equals.sum() == fewest * equals.size + spares
  claim equals.has(fewest) == (spares < equals.size)

  if equals.size > 0 { spares_add_up(equals[..equals.size - 1], fewest) }
}

proof fn equals_are_frames(frames: [Term], ticks: [Int], length: Int, count: Int) {
  require 0 <= count <= frames.size, ticks.size == frames.size

  spec equals = ticks_of_equals(frames, ticks, length, count)
  claim every each in equals {
    any at in 0..count { frames[at] == length and ticks[at] == each }
  }

  claim equals.is_empty() == every at in 0..count { frames[at] != length }

  if count > 0 { equals_are_frames(frames, ticks, length, count - 1) }
}

proof fn later_frames_are_ignored(
  frames: [Term],
  ticks: [Int],
  more: [Int],
  length: Int,
  count: Int,
) {
  require 0 <= count <= ticks.size, ticks.is_prefix_of(more)
  claim ticks_of_equals(frames, ticks, length, count)
    == ticks_of_equals(frames, more, length, count)

  if count > 0 {
    later_frames_are_ignored(frames, ticks, more, length, count - 1)
  }
}

proof fn level_is_spaced(frames: [Term], ticks: [Int], length: Int) {
  require ticks.size == frames.size
  require every one in 0..ticks.size {
    every other in 0..ticks.size {
      if frames[one] == length and frames[other] == length { ticks[one] == ticks[other] }
    }
  }

  spec equals = ticks_of_equals(frames, ticks, length, ticks.size)
  claim has_spares_in_place(equals) and has_even_steps(equals)

  equals_are_frames(frames, ticks, length, ticks.size)
}

proof fn others_are_spaced(frames: [Term], ticks: [Int], length: Int) {
  require has_spares_only_at(frames, ticks, length)
  claim every other in frames {
    if other != length {
      equals = ticks_of_equals(frames, ticks, other, ticks.size)
      has_spares_in_place(equals) and has_even_steps(equals)
    }
  } by {
    level_is_spaced(frames, ticks, other)
  }
}

// No frame has a length of 0, so none has a spare tick.
pub proof fn none_to_space(frames: [Term], ticks: [Int]) {
  require has_spares_only_at(frames, ticks, 0)
  claim spaces_spare_ticks(frames, ticks)

  others_are_spaced(frames, ticks, 0)
}
