// Plays a fit through once, to find which frames show when.
import ./fit { Fit }

// From the tick `start`, and for `ticks`, each layer shows its entry in `frames`, counted from 0.
pub data Row { start: Int, ticks: Int, frames: List<Size> }

// Where one layer is in its loop. `left` is how many more ticks its frame shows for.
data Playhead { frame: Size, left: Int }

// Played by itself from tick 0, a loop shows `frame` for all of the `count` ticks from `start`.
spec fn shows(frame_ticks: [Int], frame: Int, start: Int, count: Int) -> Bool {
  0 <= frame < frame_ticks.size
    and frame_ticks.sum() >= 1
    and frame_ticks[..frame].sum() <= start % frame_ticks.sum()
    and start % frame_ticks.sum() + count <= frame_ticks[..frame + 1].sum()
}

// It shows `frame` for those ticks, and then moves on.
spec fn ends(frame_ticks: [Int], frame: Int, start: Int, count: Int) -> Bool {
  shows(frame_ticks, frame, start, count)
    and start % frame_ticks.sum() + count == frame_ticks[..frame + 1].sum()
}

spec fn Playhead.is_at(self, now: Int, frame_ticks: [Int]) -> Bool {
  @left >= 1 and ends(frame_ticks, @frame, now, @left)
}

spec fn are_at(playheads: [Playhead], now: Int, fitted: Fit) -> Bool {
  playheads.size == fitted.layers.size
    and every at in 0..playheads.size { playheads[at].is_at(now, fitted.layers[at].ticks) }
}

// Every layer shows the row's frame throughout it, and some layer's frame ends when the row does.
spec fn Row.is_true_to(self, fitted: Fit) -> Bool {
  @ticks >= 1
    and @frames.size == fitted.layers.size
    and (every at in 0..@frames.size {
      shows(fitted.layers[at].ticks, @frames[at], @start, @ticks)
    })
    and any at in 0..@frames.size { ends(fitted.layers[at].ticks, @frames[at], @start, @ticks) }
}

// The row ends when the scene does, and every layer's last frame ends with it.
spec fn Row.closes(self, fitted: Fit) -> Bool {
  @start + @ticks == fitted.length
    and @frames.size == fitted.layers.size
    and every at, layer in fitted.layers {
      @frames[at] == layer.ticks.size - 1 and ends(layer.ticks, @frames[at], @start, @ticks)
    }
}

// Passes on the rows one at a time, since a long scene has millions. A row begins whenever some
// layer begins a frame.
pub fn each_row<E>(fitted: Fit, handle: fn(Row) fails E) {
  require not fitted.layers.is_empty()
  claim before hand_out(row, _) { row.is_true_to(fitted) }

  // The rows run from tick 0 to the end of the scene, with no gap or overlap.
  claim before hand_out(row, _) {
    rows_reach(row.start) and row.start + row.ticks <= fitted.length
  }

  claim if succeeds { last hand_out(row, _) returned _ and row.closes(fitted) }

  var playheads = fitted.layers.map(layer => Playhead { frame: 0, left: layer.ticks[0] }), start = 0
  while start < fitted.length {
    // Each playhead is where its layer would be if it had been playing by itself.
    invariant are_at(playheads, start, fitted)
    invariant 0 <= start <= fitted.length and rows_reach(start)
    invariant if start == fitted.length { last hand_out(row, _) returned _ and row.closes(fitted) }

    row = row_at(fitted, playheads, start)
    prove every at, layer in fitted.layers {
      start + row.ticks <= fitted.length
        and if start + row.ticks == fitted.length {
          row.frames[at] == layer.ticks.size - 1
            and ends(layer.ticks, row.frames[at], start, row.ticks)
        }
    } by {
      stops_with_the_loop(layer.ticks, layer.loops, row.frames[at], start, row.ticks)
    }

    hand_out(row, handle)
    for at, layer in fitted.layers {
      invariant every done in 0..at {
        playheads[done].is_at(start + row.ticks, fitted.layers[done].ticks)
      }

      proof stays_in_step(playheads[at], start, row.ticks, layer.ticks)
      playheads[at] = playheads[at].after(row.ticks, layer.ticks)
    }

    start += row.ticks
  }
}

// A claim can't name a callback's calls, so every row has to go through here.
fn hand_out<E>(row: Row, handle: fn(Row) fails E) { handle(row) }

// The rows that have been handed out so far end at this tick.
spec fn rows_reach(tick: Int) -> Bool {
  if hand_out called {
    last hand_out(row, _) returned _ and row.start + row.ticks == tick
  } else {
    tick == 0
  }
}

fn row_at(fitted: Fit, playheads: [Playhead], start: Int) -> Row {
  proved require are_at(playheads, start, fitted)
  claim result.start == start and result.is_true_to(fitted)
  claim every playhead in playheads { result.ticks <= playhead.left }

  ticks = playheads.map(playhead => playhead.left).min() else panic("a scene has a layer")
  Row { start, ticks, frames: playheads.map(playhead => playhead.frame) }
}

fn Playhead.after(self, elapsed: Int, frame_ticks: [Int]) -> Playhead {
  if elapsed < @left { return Playhead { frame: @frame, left: @left - elapsed } }
  frame = if @frame + 1 == frame_ticks.size { 0 } else { @frame + 1 }
  Playhead { frame, left: frame_ticks[frame] }
}

proof fn stays_in_step(playhead: Playhead, now: Int, elapsed: Int, frame_ticks: [Int]) {
  require now >= 0, playhead.is_at(now, frame_ticks), 1 <= elapsed <= playhead.left
  require every count in frame_ticks { count >= 1 }
  claim playhead.after(elapsed, frame_ticks).is_at(now + elapsed, frame_ticks)
}

proof fn stops_with_the_loop(frame_ticks: [Int], loops: Int, frame: Int, start: Int, count: Int) {
  require shows(frame_ticks, frame, start, count), 0 <= start < loops * frame_ticks.sum()
  require every length in frame_ticks { length >= 1 }
  claim start + count <= loops * frame_ticks.sum()
  claim if start + count == loops * frame_ticks.sum() {
    frame == frame_ticks.size - 1 and ends(frame_ticks, frame, start, count)
  }
}
