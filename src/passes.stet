// How one layer fills a scene. A pass is one playing of its loop, and passes are counted from 0.
part proofs/passes

import ./rules { fewest_ticks, is_long_pass, pass_lengths, pass_timing, spaces_long_passes }
import ./spacing

// The scene plays the layer `loops` times, and `ticks` has the new length of each frame. But
// `long_loops` of those passes last a tick more, and play `long_ticks`.
pub data FittedLayer {
  ticks: List<Int>,
  loops: Int,
  long_ticks: List<Int> = [],
  long_loops: Int = 0,
}
  where 0 <= long_loops < loops
    and ticks.size >= 1
    and (every count in ticks { count >= 1 })
    and (every count in long_ticks { count >= 1 })
    and if long_loops == 0 {
      long_ticks.is_empty()
    } else {
      long_ticks.size == ticks.size and long_ticks.sum() == ticks.sum() + 1
    }

// Returns the length of each frame in one pass.
pub fn FittedLayer.ticks_in(self, pass: Int) -> [Int] {
  require pass >= 0
  claim if pass < @loops { result == pass_timing(self, pass) }

  if @is_long(pass) { @long_ticks } else { @ticks }
}

// The long passes are those at j × loops / long_loops. So this asks whether a multiple of `loops`
// is among the `long_loops` numbers from pass × long_loops on.
pub fn FittedLayer.is_long(self, pass: Int) -> Bool {
  require pass >= 0
  claim if pass < @loops { result == is_long_pass(self, pass) } by {
    long_pass_adds_one(self, pass)
  }

  @long_loops > 0 and ((i128(pass) + 1) * @long_loops - 1) % @loops < @long_loops
}
