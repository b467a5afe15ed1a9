// Why a layer's scores, even as they're rounded, never fall once they've risen.
//
// A tick raises the score only if it takes its frame further from the drawn length. The frame that
// gets it is the most deserving, so from then on, no tick brings any frame nearer.
part of scoring

// One more tick wouldn't bring the frame nearer to its drawn length.
spec fn is_full(length: Int, count: Int, steps: Steps) -> Bool {
  (2 * count + 1) * steps.per_tick >= 2 * length * steps.per_unit
}

spec fn are_full(frames: [Term], ticks: [Int], steps: Steps) -> Bool {
  frames.size == ticks.size and every at, length in frames { is_full(length, ticks[at], steps) }
}

// `ticks` is what the frames have once `frame` has been dealt one more.
proof fn rise_fills_all(frames: [Term], ticks: [Int], frame: Int, steps: Steps, whole: Int) {
  require is_fair(frames, ticks), 0 <= frame < ticks.size, ticks[frame] >= 2, whole >= 1

  spec drawn = frames[frame] * steps.per_unit
  spec had = (ticks[frame] - 1) * steps.per_tick
  spec has = ticks[frame] * steps.per_tick
  spec rise = rounded_twice(drawn, has, whole) - rounded_twice(drawn, had, whole)
  claim if is_full(frames[frame], ticks[frame] - 1, steps) {
    rise >= 0 and are_full(frames, ticks, steps)
  } else {
    rise <= 0
  }

  if is_full(frames[frame], ticks[frame] - 1, steps) {
    further_scores_more(drawn, had, has, whole)
  } else {
    further_scores_more(drawn, has, had, whole)
  }
}

proof fn further_scores_more(drawn: Int, near: Int, far: Int, whole: Int) {
  require drawn >= 1, whole >= 1, max(near - drawn, drawn - near) <= max(far - drawn, drawn - far)
  claim rounded_twice(drawn, near, whole) <= rounded_twice(drawn, far, whole)

  spec less = max(near - drawn, drawn - near)
  spec more = max(far - drawn, drawn - far)
  spec parts = score_scale * frame_precision
  prove 0 <= nearest(less * parts, drawn) * less <= nearest(more * parts, drawn) * more
}
