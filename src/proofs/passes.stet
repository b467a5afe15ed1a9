// Why a layer's passes fill the scene. The j-th long pass comes before pass p just when
// j × n < p × k, so p × k / n of them do, rounded up. At p = n, that's all k.
part of passes

spec fn longs_before(fitted: FittedLayer, pass: Int) -> Int {
  (pass * fitted.long_loops + fitted.loops - 1) / fitted.loops
}

proof fn place_is_long(fitted: FittedLayer, long: Int, pass: Int) {
  require 0 <= long < fitted.long_loops, long * fitted.loops / fitted.long_loops == pass
  claim is_long_pass(fitted, pass)
}

proof fn long_pass_adds_one(fitted: FittedLayer, pass: Int) {
  require 0 <= pass < fitted.loops

  spec n = fitted.loops
  spec k = fitted.long_loops
  spec next = longs_before(fitted, pass)
  claim longs_before(fitted, pass + 1) == next + Int(is_long_pass(fitted, pass))
  claim is_long_pass(fitted, pass) == (k > 0 and ((pass + 1) * k - 1) % n < k)

  if next * n < (pass + 1) * k { place_is_long(fitted, next, pass) }
}

pub proof fn passes_add_up(fitted: FittedLayer, count: Int) {
  require 0 <= count <= fitted.loops

  spec so_far = pass_lengths(fitted, count).sum()
  spec length = fitted.loops * fitted.ticks.sum() + fitted.long_loops
  claim so_far == count * fitted.ticks.sum() + longs_before(fitted, count)
  claim if count == fitted.loops { so_far == length } else { so_far < length }

  if count > 0 {
    passes_add_up(fitted, count - 1)
    long_pass_adds_one(fitted, count - 1)
  }

  prove longs_before(fitted, count) <= fitted.long_loops
  prove longs_before(fitted, fitted.loops) == fitted.long_loops
}

pub proof fn passes_are_spaced(fitted: FittedLayer) {
  claim spaces_long_passes(fitted, fitted.loops * fitted.ticks.sum() + fitted.long_loops)

  spec lengths = pass_lengths(fitted, fitted.loops)
  spec short = fitted.ticks.sum()
  passes_add_up(fitted, fitted.loops)
  prove every pass, length in lengths { length == short + Int(is_long_pass(fitted, pass)) }
  spacing.spares_add_up(lengths, short)
  spacing.steps_are_even(lengths)
}
