// Shares a loop's ticks among its frames.
//
// Every frame starts with one tick, and each further tick goes to the frame with the least
// (2 × ticks + 1) / length. That is Sainte-Laguë's way of sharing seats among parties. For every
// total, it gives the least sum of (change in length)² / length that whole ticks can give.
import ./rules { spaces_spare_ticks }
import ./scene { Frames }
import ./spacing
import ./units { Term }

data Turn { frame: Size, length: Term, ticks: Int }

// Every frame has a tick, and no frame has one that another deserves more.
pub spec fn is_fair(frames: [Term], ticks: [Int]) -> Bool {
  ticks.size == frames.size
    and (every count in ticks { count >= 1 })
    and every giver in 0..ticks.size {
      every taker in 0..ticks.size {
        ticks[giver] == 1
          or not deserves_more(frames[taker], ticks[taker], frames[giver], ticks[giver] - 1)
      }
    }
}

// One more tick is gentler on this frame than on the other, or as gentle and this frame is longer.
pub spec fn deserves_more(length: Int, ticks: Int, other_length: Int, other_ticks: Int) -> Bool {
  cost = (2 * ticks + 1) * other_length
  other_cost = (2 * other_ticks + 1) * length
  cost < other_cost or (cost == other_cost and length > other_length)
}

pub type Dealer {
  pub readonly ticks: List<Int>,
  turns: Heap<Turn>,
  pub readonly frames: ProofOnly<List<Term>>,
  turns_by_frame: ProofOnly<List<Turn>>,
}
  claim is_fair(@frames, @ticks)
  // The heap has one turn for each frame, and it's up to date.
  claim @turns_by_frame.size == @ticks.size and every at, turn in @turns_by_frame {
    turn.frame == at and turn.length == @frames[at] and turn.ticks == @ticks[at]
  }
  claim is_permutation(@turns.items(), @turns_by_frame) and is_heap(@turns.items(), comes_before)

pub fn Dealer.new(frames: Frames) -> Dealer {
  claim result.frames == frames and result.ticks.sum() == frames.size

  turns = List.filled_by(frames.size, frame => Turn { frame, length: frames[frame], ticks: 1 })
  Dealer {
    ticks: List.filled(frames.size, 1),
    frames: proof_only(frames),
    turns_by_frame: proof_only(turns),
    turns: Heap.of(turns, comes_before),
  }
}

// Gives out one more tick, and returns the frame that got it.
pub fn Dealer.deal(edit self) -> Size {
  claim @frames == old @frames and result < @ticks.size
  claim @ticks == (old @ticks).with_item_at(result, (old @ticks)[result] + 1)
  claim @ticks.sum() == (old @ticks).sum() + 1

  turn = @turns.peek() else panic("a loop has a frame")
  frame = turn.frame
  spec items = @turns.items()
  spec before = @ticks
  prove frame < @ticks.size and @turns_by_frame[frame] == turn
  @ticks[frame] += 1
  next = Turn { ..turn, ticks: @ticks[frame] }
  proof turns_are_ordered(items)
  proof turns_are_ordered(items.with_item_at(0, next))
  first = @turns.replace_first(next, comes_before)
  prove every other in 0..before.size { not comes_before(@turns_by_frame[other], first) } by {
    prove items.has(@turns_by_frame[other])
  }

  proof stays_fair(@frames, before, frame)
  @turns_by_frame = proof_only(@turns_by_frame.with_item_at(frame, next))
  frame
}

fn comes_before(a: Turn, b: Turn) -> Bool {
  left = (2 * i128(a.ticks) + 1) * b.length
  right = (2 * i128(b.ticks) + 1) * a.length
  left < right or (left == right and a.length > b.length)
}

// Returns the ticks of each frame, for a loop of `total` ticks.
pub fn share_out(frames: Frames, total: Int) -> List<Int> {
  require total >= frames.size
  claim is_fair(frames, result) and result.sum() == total
  claim spaces_spare_ticks(frames, result)

  var dealer = Dealer.new(frames)
  for _ in frames.size..total { _ = dealer.deal() }

  // Ties go to the longer frame, so frames of one length get their ticks in an unbroken run. Only
  // those that are next in line can be partway through one.
  next = dealer.turns.peek() else panic("a loop has a frame")
  spec items = dealer.turns.items()
  proof turns_are_ordered(items)
  prove next.frame < frames.size and dealer.turns_by_frame[next.frame] == next
  prove every other in 0..frames.size { not comes_before(dealer.turns_by_frame[other], next) }

  proof only_next_is_uneven(frames, dealer.ticks, next.frame)
  ticks = spacing.space_out(frames, dealer.ticks, next.length)
  proof swaps_stay_fair(frames, dealer.ticks, ticks)
  ticks
}

proof fn turns_are_ordered(turns: [Turn]) { claim is_strict_weak_order(turns, comes_before) }

proof fn stays_fair(frames: [Term], ticks: [Int], frame: Int) {
  require is_fair(frames, ticks), 0 <= frame < ticks.size
  require every other in 0..ticks.size {
    not deserves_more(frames[other], ticks[other], frames[frame], ticks[frame])
  }

  claim is_fair(frames, ticks.with_item_at(frame, ticks[frame] + 1))
}

proof fn only_next_is_uneven(frames: [Term], ticks: [Int], next: Int) {
  require is_fair(frames, ticks), 0 <= next < ticks.size
  require every other in 0..ticks.size {
    not deserves_more(frames[other], ticks[other], frames[next], ticks[next])
  }

  claim spacing.has_spares_only_at(frames, ticks, frames[next])
}

proof fn swaps_stay_fair(frames: [Term], before: [Int], after: [Int]) {
  require is_fair(frames, before), spacing.is_swap_among_equals(frames, before, after)
  claim is_fair(frames, after)
}
