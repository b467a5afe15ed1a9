// How one layer fills a scene. A pass is one playing of its loop, and passes are counted from 0.
part proofs/passes

import ./rules { fewest_ticks, is_long_pass, pass_lengths, pass_timing, spaces_long_passes }
import ./spacing

// The scene plays the layer's loop `passes` times, and `ticks` has the new length of each frame.
// But `long_passes` of those last a tick more, and play `long_ticks`.
pub data FittedLayer {
  ticks: List<Int>,
  passes: Int,
  long_ticks: List<Int> = [],
  long_passes: Int = 0,
}
  where 0 <= long_passes < passes
    and ticks.size >= 1
    and (every count in ticks { count >= 1 })
    and (every count in long_ticks { count >= 1 })
    and if long_passes == 0 {
      long_ticks.is_empty()
    } else {
      long_ticks.size == ticks.size and long_ticks.sum() == ticks.sum() + 1
    }

// Returns the length of each frame in one pass.
pub fn FittedLayer.ticks_in(self, pass: Int) -> [Int] {
  require pass >= 0
  claim if pass < @passes { result == pass_timing(self, pass) }

  if @is_long(pass) { @long_ticks } else { @ticks }
}

// The long passes are those at j × passes / long_passes. So this asks whether a multiple of
// `passes` is among the `long_passes` numbers from pass × long_passes on.
pub fn FittedLayer.is_long(self, pass: Int) -> Bool {
  require pass >= 0
  claim if pass < @passes { result == is_long_pass(self, pass) } by {
    long_pass_adds_one(self, pass)
  }

  @long_passes > 0 and ((i128(pass) + 1) * @long_passes - 1) % @passes < @long_passes
}
