// Times a layer that has a slack frame. Each other frame gets its nearest whole ticks, and the
// slack frame gets the rest of the pass.
part proofs/slack

import ./periods { Bounds, allows_period }
import ./rules { allows, is_gentlest, is_nearest }
import ./scene { Frames, Layer }
import ./steps { Steps, nearest, steps_for }
import ./units { Seconds, Term }

spec fn rounded_ticks(length: Int, steps: Steps) -> Int {
  opaque

  claim result >= 1

  max(nearest(length * steps.per_unit, steps.per_tick), 1)
}

// The ticks of the first `count` frames, apart from the slack frame.
spec fn others_ticks(frames: [Term], slack: Int, steps: Steps, count: Int) -> Int {
  if count <= 0 or count > frames.size { return 0 }
  earlier = others_ticks(frames, slack, steps, count - 1)
  if count - 1 == slack { earlier } else { earlier + rounded_ticks(frames[count - 1], steps) }
}

pub spec fn slack_can_make(frames: [Term], slack: Int, steps: Steps, period: Int) -> Bool {
  drawn = frames.get(slack) else return false
  rest = period - others_ticks(frames, slack, steps, frames.size)
  rest >= 1 and every length in frames {
    (if length < drawn { rest >= rounded_ticks(length, steps) })
      and if length > drawn { rest <= rounded_ticks(length, steps) }
  }
}

// An exact half goes up.
fn nearest_ticks(length: Term, steps: Steps) -> i128 {
  claim result == rounded_ticks(length, steps)

  max((2 * length * steps.per_unit + steps.per_tick) / (2 * steps.per_tick), 1)
}

// Keeps just the periods that the slack frame can make. Like any frame, it needs a tick, and has to
// keep its rank among the frames that were drawn shorter or longer.
pub fn narrow_by_slack(bounds: Bounds, frames: Frames, slack: Size, steps: Steps) -> Bounds {
  require slack < frames.size
  claim every period: Int {
    result.has(period) == (bounds.has(period) and slack_can_make(frames, slack, steps, period))
  }

  var others: i128 = 0, fewest: i128 = 1, most: i128? = none
  for at, length in frames {
    invariant others == others_ticks(frames, slack, steps, at)
    invariant every length in frames[..at] {
      (if length < frames[slack] { fewest >= rounded_ticks(length, steps) })
        and if length > frames[slack] { most is some(cap) and cap <= rounded_ticks(length, steps) }
    }

    invariant fewest == 1 or any length in frames {
      length < frames[slack] and fewest == rounded_ticks(length, steps)
    }

    invariant most is none or any length in frames {
      length > frames[slack] and most == rounded_ticks(length, steps)
    }

    ticks = nearest_ticks(length, steps)
    if at != slack { others += ticks }
    if length < frames[slack] { fewest = max(fewest, ticks) }
    if length > frames[slack] { most = min(most else ticks, ticks) }
  }

  Bounds {
    shortest: max(bounds.shortest, others + fewest),
    longest: if most is some(ticks) { min(bounds.longest, others + ticks) } else { bounds.longest },
  }
}

pub fn ticks_with_slack(frames: Frames, slack: Size, steps: Steps, period: Int) -> List<Int> {
  claim is_slack_timing(frames, slack, steps, result) and result.sum() == period

  var ticks = List.filled_by(frames.size, at => if at == slack {
    0
  } else {
    Int(nearest_ticks(frames[at], steps))
  })

  ticks[slack] = period - ticks.sum()
  ticks
}
