// Plays a fit through once, to find which frames show when.
import ./fit { Fit }

// From the tick `start`, and for `ticks`, each layer shows its entry in `frames`, counted from 0.
pub data Row { start: Int, ticks: Int, frames: List<Size> }

// Where one layer is in its loop. `left` is how many more ticks its frame shows for.
data Playhead { frame: Size, left: Int }

// Played by itself from tick 0, a loop shows `frame` for all of the `count` ticks from `start`.
spec fn shows(frame_ticks: [Int], frame: Int, start: Int, count: Int) -> Bool {
  0 <= frame < frame_ticks.size
    and frame_ticks.sum() >= 1
    and frame_ticks[..frame].sum() <= start % frame_ticks.sum()
    and start % frame_ticks.sum() + count <= frame_ticks[..frame + 1].sum()
}

spec fn Playhead.is_at(self, now: Int, frame_ticks: [Int]) -> Bool {
  @left >= 1
    and shows(frame_ticks, @frame, now, @left)
    and now % frame_ticks.sum() + @left == frame_ticks[..@frame + 1].sum()
}

spec fn are_at(playheads: [Playhead], now: Int, fitted: Fit) -> Bool {
  playheads.size == fitted.layers.size
    and every at in 0..playheads.size { playheads[at].is_at(now, fitted.layers[at].ticks) }
}

// Passes on the rows one at a time, since a long scene has millions. A row begins whenever some
// layer begins a frame.
pub fn each_row<E>(fitted: Fit, handle: fn(Row) fails E) {
  require every layer in fitted.layers {
    layer.ticks.size >= 1 and every count in layer.ticks { count >= 1 }
  }

  var playheads = fitted.layers.map(layer => Playhead { frame: 0, left: layer.ticks[0] }), start = 0
  while start < fitted.length {
    // Each playhead is where its layer would be if it had been playing by itself.
    invariant are_at(playheads, start, fitted)

    row = row_at(fitted, playheads, start)
    handle(row)
    for at, layer in fitted.layers {
      invariant every done in 0..at {
        playheads[done].is_at(start + row.ticks, fitted.layers[done].ticks)
      }

      proof stays_in_step(playheads[at], start, row.ticks, layer.ticks)
      playheads[at] = playheads[at].after(row.ticks, layer.ticks)
    }

    start += row.ticks
  }
}

fn row_at(fitted: Fit, playheads: [Playhead], start: Int) -> Row {
  proved require are_at(playheads, start, fitted)
  claim result.start == start and result.ticks >= 1 and result.frames.size == fitted.layers.size
  claim every at in 0..fitted.layers.size {
    shows(fitted.layers[at].ticks, result.frames[at], start, result.ticks)
  }

  claim every playhead in playheads { result.ticks <= playhead.left }

  ticks = playheads.map(playhead => playhead.left).min() else panic("a scene has a layer")
  Row { start, ticks, frames: playheads.map(playhead => playhead.frame) }
}

fn Playhead.after(self, elapsed: Int, frame_ticks: [Int]) -> Playhead {
  if elapsed < @left { return Playhead { frame: @frame, left: @left - elapsed } }
  frame = if @frame + 1 == frame_ticks.size { 0 } else { @frame + 1 }
  Playhead { frame, left: frame_ticks[frame] }
}

proof fn stays_in_step(playhead: Playhead, now: Int, elapsed: Int, frame_ticks: [Int]) {
  require now >= 0, playhead.is_at(now, frame_ticks), 1 <= elapsed <= playhead.left
  require every count in frame_ticks { count >= 1 }
  claim playhead.after(elapsed, frame_ticks).is_at(now + elapsed, frame_ticks)
}
