// Shares a loop's ticks among its frames.
//
// Every frame starts with one tick, and each further tick goes to the frame with the least
// (2 × ticks + 1) / length. That is Sainte-Laguë's way of sharing seats among parties. For every
// total, it gives the least sum of (change in length)² / length that whole ticks can give.
import ./scene { Frames }
import ./units { Term }

data Turn { frame: Size, length: Term, ticks: Int }

pub type Dealer { pub readonly ticks: List<Int>, turns: Heap<Turn> }
  claim every count in @ticks { count >= 1 }

pub fn Dealer.new(frames: Frames) -> Dealer {
  claim result.ticks.size == frames.size and result.ticks.sum() == frames.size

  turns = List.filled_by(frames.size, frame => Turn { frame, length: frames[frame], ticks: 1 })
  Dealer { ticks: List.filled(frames.size, 1), turns: Heap.of(turns, comes_before) }
}

// Gives out one more tick, and returns the frame that got it.
pub fn Dealer.deal(edit self) -> Size {
  claim @ticks.size == (old @ticks).size and @ticks.sum() == (old @ticks).sum() + 1

  turn = @turns.peek() else panic("a loop has a frame")
  frame = turn.frame
  @ticks[frame] += 1
  @turns.replace_first(Turn { ..turn, ticks: @ticks[frame] }, comes_before)
  frame
}

fn comes_before(a: Turn, b: Turn) -> Bool {
  left = (2 * i128(a.ticks) + 1) * b.length
  right = (2 * i128(b.ticks) + 1) * a.length
  if left != right { return left < right }

  // Equal frames take turns in the order 0, 4, 2, 6, 1, 5, 3, 7. In their own order, all the spare
  // ticks would land at the start, and the loop would limp.
  u64(a.frame).reverse_bits() < u64(b.frame).reverse_bits()
}

// Returns the ticks of each frame, for a loop of `total` ticks.
pub fn share_out(frames: Frames, total: Int) -> List<Int> {
  require total >= frames.size
  claim result.size == frames.size and result.sum() == total
  claim every count in result { count >= 1 }

  var dealer = Dealer.new(frames)
  for _ in frames.size..total { _ = dealer.deal() }
  dealer.ticks
}
