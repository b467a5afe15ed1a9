// Why a layer's passes fill the scene. The j-th long pass comes before pass p just when
// j × n < p × k, so p × k / n of them do, rounded up. At p = n, that's all k.
part of passes

spec fn longs_before(fitted: FittedLayer, pass: Int) -> Int {
  (pass * fitted.long_passes + fitted.passes - 1) / fitted.passes
}

proof fn place_is_long(fitted: FittedLayer, long: Int, pass: Int) {
  require 0 <= long < fitted.long_passes, long * fitted.passes / fitted.long_passes == pass
  claim is_long_pass(fitted, pass)
}

proof fn long_pass_adds_one(fitted: FittedLayer, pass: Int) {
  require 0 <= pass < fitted.passes

  spec n = fitted.passes
  spec k = fitted.long_passes
  spec next = longs_before(fitted, pass)
  claim longs_before(fitted, pass + 1) == next + Int(is_long_pass(fitted, pass))
  claim is_long_pass(fitted, pass) == (k > 0 and ((pass + 1) * k - 1) % n < k)

  if next * n < (pass + 1) * k { place_is_long(fitted, next, pass) }
}

pub proof fn passes_add_up(fitted: FittedLayer, count: Int) {
  require 0 <= count <= fitted.passes

  spec so_far = pass_lengths(fitted, count).sum()
  spec length = fitted.passes * fitted.ticks.sum() + fitted.long_passes
  claim so_far == count * fitted.ticks.sum() + longs_before(fitted, count)
  claim if count == fitted.passes { so_far == length } else { so_far < length }

  if count > 0 {
    passes_add_up(fitted, count - 1)
    long_pass_adds_one(fitted, count - 1)
  }

  prove longs_before(fitted, count) <= fitted.long_passes
  prove longs_before(fitted, fitted.passes) == fitted.long_passes
}

pub proof fn passes_are_spaced(fitted: FittedLayer) {
  claim spaces_long_passes(fitted, fitted.passes * fitted.ticks.sum() + fitted.long_passes)

  spec lengths = pass_lengths(fitted, fitted.passes)
  spec short = fitted.ticks.sum()
  passes_add_up(fitted, fitted.passes)
  prove every pass, length in lengths { length == short + Int(is_long_pass(fitted, pass)) }
  spacing.spares_add_up(lengths, short)
  spacing.steps_are_even(lengths)
}
