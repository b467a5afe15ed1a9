// Plays a fit through once, to find which frames show when.
import ./fit { Fit }
import ./passes { FittedLayer }
import ./rules { pass_lengths, pass_timing }

// From the tick `start`, and for `ticks`, each layer shows its entry in `frames`, counted from 0.
pub data Row { start: Int, ticks: Int, frames: List<Size> }

// Where one layer is in the scene. `left` is how many more ticks its frame shows for.
data Playhead { pass: Int, frame: Size, left: Int }

// The tick at which a frame begins, if the layer plays its passes one after another from tick 0.
spec fn frame_start(layer: FittedLayer, pass: Int, frame: Int) -> Int {
  ticks = pass_timing(layer, pass)
  pass_lengths(layer, pass).sum() + if 0 <= frame <= ticks.size { ticks[..frame].sum() } else { 0 }
}

// That pass shows `frame` for all of the `count` ticks from `start`.
spec fn pass_shows(layer: FittedLayer, pass: Int, frame: Int, start: Int, count: Int) -> Bool {
  0 <= pass < layer.passes
    and 0 <= frame < layer.ticks.size
    and frame_start(layer, pass, frame) <= start
    and start + count <= frame_start(layer, pass, frame + 1)
}

spec fn shows(layer: FittedLayer, frame: Int, start: Int, count: Int) -> Bool {
  any pass in 0..layer.passes { pass_shows(layer, pass, frame, start, count) }
}

// The layer shows `frame` for those ticks, and then moves on.
spec fn ends(layer: FittedLayer, frame: Int, start: Int, count: Int) -> Bool {
  any pass in 0..layer.passes {
    pass_shows(layer, pass, frame, start, count)
      and start + count == frame_start(layer, pass, frame + 1)
  }
}

spec fn Playhead.is_at(self, now: Int, layer: FittedLayer) -> Bool {
  @left >= 1
    and pass_shows(layer, @pass, @frame, now, @left)
    and now + @left == frame_start(layer, @pass, @frame + 1)
}

spec fn are_at(playheads: [Playhead], now: Int, fitted: Fit) -> Bool {
  playheads.size == fitted.layers.size
    and every at in 0..playheads.size { playheads[at].is_at(now, fitted.layers[at]) }
}

// Every layer shows the row's frame throughout it, and some layer's frame ends when the row does.
spec fn Row.is_true_to(self, fitted: Fit) -> Bool {
  @ticks >= 1
    and @frames.size == fitted.layers.size
    and (every at in 0..@frames.size { shows(fitted.layers[at], @frames[at], @start, @ticks) })
    and any at in 0..@frames.size { ends(fitted.layers[at], @frames[at], @start, @ticks) }
}

// The row ends when the scene does, and every layer's last frame ends with it.
spec fn Row.closes(self, fitted: Fit) -> Bool {
  @start + @ticks == fitted.length
    and @frames.size == fitted.layers.size
    and every at, layer in fitted.layers {
      @frames[at] == layer.ticks.size - 1 and ends(layer, @frames[at], @start, @ticks)
    }
}

// Passes on the rows one at a time, since a long scene has millions. A row begins whenever some
// layer begins a frame.
pub fn each_row<E>(fitted: Fit, handle: fn(Row) fails E) {
  require not fitted.layers.is_empty()
  claim before hand_out(row, _) { row.is_true_to(fitted) }

  // The rows run from tick 0 to the end of the scene, with no gap or overlap.
  claim before hand_out(row, _) {
    rows_reach(row.start) and row.start + row.ticks <= fitted.length
  }

  claim if succeeds { last hand_out(row, _) returned _ and row.closes(fitted) }

  var playheads = fitted.layers.map(layer => Playhead.entering(layer, 0, 0)), start = 0
  while start < fitted.length {
    // Each playhead is where its layer would be if it had been playing by itself.
    invariant if start < fitted.length { are_at(playheads, start, fitted) }
    invariant 0 <= start <= fitted.length and rows_reach(start)
    invariant if start == fitted.length { last hand_out(row, _) returned _ and row.closes(fitted) }

    row = row_at(fitted, playheads, start)
    prove every at, layer in fitted.layers {
      start + row.ticks <= fitted.length
        and if start + row.ticks == fitted.length {
          row.frames[at] == layer.ticks.size - 1 and ends(layer, row.frames[at], start, row.ticks)
        }
    } by {
      stops_with_the_scene(playheads[at], start, layer)
    }

    hand_out(row, handle)
    for at, layer in fitted.layers {
      invariant every done in 0..at {
        start + row.ticks == fitted.length
          or playheads[done].is_at(start + row.ticks, fitted.layers[done])
      }

      proof stays_in_step(playheads[at], start, row.ticks, layer)
      playheads[at] = playheads[at].after(row.ticks, layer)
    }

    start += row.ticks
  }
}

// A claim can't name a callback's calls, so every row has to go through here.
fn hand_out<E>(row: Row, handle: fn(Row) fails E) { handle(row) }

// The rows that have been handed out so far end at this tick.
spec fn rows_reach(tick: Int) -> Bool {
  if hand_out called {
    last hand_out(row, _) returned _ and row.start + row.ticks == tick
  } else {
    tick == 0
  }
}

fn row_at(fitted: Fit, playheads: [Playhead], start: Int) -> Row {
  proved require are_at(playheads, start, fitted)
  claim result.start == start and result.is_true_to(fitted)
  claim every playhead in playheads { result.ticks <= playhead.left }

  ticks = playheads.map(playhead => playhead.left).min() else panic("a scene has a layer")
  Row { start, ticks, frames: playheads.map(playhead => playhead.frame) }
}

fn Playhead.entering(layer: FittedLayer, pass: Int, frame: Size) -> Playhead {
  Playhead { pass, frame, left: layer.ticks_in(pass)[frame] }
}

fn Playhead.after(self, elapsed: Int, layer: FittedLayer) -> Playhead {
  if elapsed < @left { return Playhead { ..self, left: @left - elapsed } }
  if @frame + 1 == layer.ticks.size { return Playhead.entering(layer, @pass + 1, 0) }
  Playhead.entering(layer, @pass, @frame + 1)
}

proof fn stays_in_step(playhead: Playhead, now: Int, elapsed: Int, layer: FittedLayer) {
  require playhead.is_at(now, layer), 1 <= elapsed <= playhead.left
  claim now + elapsed == layer.passes * layer.ticks.sum() + layer.long_passes
    or playhead.after(elapsed, layer).is_at(now + elapsed, layer)

  passes.passes_add_up(layer, playhead.pass + 1)
}

proof fn stops_with_the_scene(playhead: Playhead, now: Int, layer: FittedLayer) {
  require playhead.is_at(now, layer)

  spec length = layer.passes * layer.ticks.sum() + layer.long_passes
  claim now + playhead.left <= length
  claim if now + playhead.left == length { playhead.frame == layer.ticks.size - 1 }

  passes.passes_add_up(layer, playhead.pass + 1)
}
