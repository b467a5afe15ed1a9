// Spaces spare ticks evenly among frames that were drawn alike, so that the loop doesn't limp.
part proofs/spacing

import ./rules {
  fewest_ticks, has_even_steps, has_spare, has_spares_in_place, is_step, spaces_spare_ticks,
  ticks_of_equals,
}
import ./units { Term }

// Frames of `length` are within a tick of each other, and any other equal frames have equal ticks.
pub spec fn has_spares_only_at(frames: [Term], ticks: [Int], length: Int) -> Bool {
  ticks.size == frames.size and every one in 0..ticks.size {
    every other in 0..ticks.size {
      if frames[one] == frames[other] { ticks[one] <= ticks[other] + Int(frames[one] == length) }
    }
  }
}

// Each frame has as many ticks as some frame of its length had before.
pub spec fn is_swap_among_equals(frames: [Term], before: [Int], after: [Int]) -> Bool {
  before.size == frames.size and after.size == frames.size and every at in 0..frames.size {
    any from in 0..frames.size { frames[from] == frames[at] and before[from] == after[at] }
  }
}

// Moves the spare ticks of the frames that were drawn with `length`, whether they're neighbors or
// not.
pub fn space_out(frames: [Term], ticks: [Int], length: Term) -> List<Int> {
  proved require frames.has(length) and has_spares_only_at(frames, ticks, length)
  claim is_swap_among_equals(frames, ticks, result) and result.sum() == ticks.sum()
  claim spaces_spare_ticks(frames, result)

  var equals = List<Int>()
  for at, drawn in frames {
    invariant equals == ticks_of_equals(frames, ticks, length, at)

    if drawn == length { equals.push(ticks[at]) }
  }

  proof equals_are_frames(frames, ticks, length, frames.size)
  spaced = evenly_spaced(equals)
  var moved = List<Int>(), used = 0
  for at, drawn in frames {
    invariant moved.size == at and used == ticks_of_equals(frames, ticks, length, at).size
    invariant used <= spaced.size and ticks_of_equals(frames, moved, length, at) == spaced[..used]
    invariant moved.sum() - spaced[..used].sum()
      == ticks[..at].sum() - ticks_of_equals(frames, ticks, length, at).sum()
    invariant every done in 0..at {
      if frames[done] == length { equals.has(moved[done]) } else { moved[done] == ticks[done] }
    }

    spec before = moved
    if drawn == length {
      moved.push(spaced[used])
      used += 1
    } else {
      moved.push(ticks[at])
    }

    proof later_frames_are_ignored(frames, before, moved, length, at)
  }

  proof others_are_spaced(frames, moved, length)
  moved
}

fn evenly_spaced(equals: [Int]) -> List<Int> {
  proved require not equals.is_empty() and every one in equals {
    every other in equals { one <= other + 1 }
  }

  claim result.size == equals.size and result.sum() == equals.sum()
  claim every count in result { equals.has(count) }
  claim has_spares_in_place(result) and has_even_steps(result)

  fewest = equals.min() else panic("some frame has this length")
  spares = equals.count(count => count > fewest)
  proof spares_add_up(equals, fewest)
  var spaced = List.filled(equals.size, fewest)
  for spare in 0..spares {
    invariant spaced.size == equals.size and spaced.sum() == fewest * equals.size + spare
    invariant every at, count in spaced {
      count == fewest + Int(any earlier in 0..spare { earlier * equals.size / spares == at })
    }

    prove every earlier in 0..spare {
      earlier * equals.size / spares < spare * equals.size / spares
    } by {
      places_rise(equals.size, spares, earlier, spare)
    }

    spaced[spare * equals.size / spares] += 1
  }

  proof spares_add_up(spaced, fewest)
  prove fewest_ticks(spaced) == fewest
  proof steps_are_even(spaced)
  spaced
}
