// Plays a fit through once, to find which frames show when.
import ./fit { Fit }

// From the tick `start`, and for `ticks`, each layer shows its entry in `frames`, counted from 0.
pub data Row { start: Int, ticks: Int, frames: List<Size> }

// Where one layer is in its loop. `left` is how many more ticks its frame shows for.
data Playhead { frame: Size, left: Int }

// Passes on the rows one at a time, since a long scene has millions. A row begins whenever some
// layer begins a frame.
pub fn each_row<E>(fitted: Fit, handle: fn(Row) fails E) {
  var playheads = fitted.layers.map(layer => Playhead { frame: 0, left: layer.ticks[0] }), start = 0
  while start < fitted.length {
    ticks = playheads.map(playhead => playhead.left).min() else panic("a scene has a layer")
    handle(Row { start, ticks, frames: playheads.map(playhead => playhead.frame) })
    for at, layer in fitted.layers { playheads[at] = playheads[at].after(ticks, layer.ticks) }
    start += ticks
  }
}

fn Playhead.after(self, elapsed: Int, frame_ticks: [Int]) -> Playhead {
  if elapsed < @left { return Playhead { frame: @frame, left: @left - elapsed } }
  frame = if @frame + 1 == frame_ticks.size { 0 } else { @frame + 1 }
  Playhead { frame, left: frame_ticks[frame] }
}
