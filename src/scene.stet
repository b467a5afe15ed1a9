// What the artists made, and what they allow.
import ./passes { FittedLayer }
import ./rules { is_seamless }
import ./units { Seconds, Share, Term, max_term }

// The length of each frame of a loop, in order, as a number of the layer's units.
pub type Frames = List<Term> where it.size >= 1 and it.sum() <= max_term

// How far a loop's length may move, either way. A locked layer keeps each frame's length too.
pub type Stretch = locked | up_to(Share)

pub fn Stretch.share(self) -> Share {
  match self {
    :locked => Share { numerator: 0, denominator: 1 }
    :up_to(share) => share
  }
}

// `unit` is a millisecond, one frame at some rate, or one screen refresh. An uneven layer's passes
// may differ by a tick. `slack` is the position of the one frame that takes up a loop's change.
pub data Layer {
  name: Text,
  frames: Frames,
  unit: Seconds,
  stretch: Stretch,
  is_uneven: Bool = false,
  slack: Size? = none,
}
  where not (is_uneven and stretch is :locked)
    and if slack is some(frame) { frame < frames.size and stretch is not :locked }

// Each fitted frame lasts a whole number of ticks, and the fitted scene lasts `limit` at most.
pub data Scene { tick: Seconds, limit: Seconds, layers: List<Layer> }

// Returns the scene that `--uneven` asks for.
pub fn Scene.with_uneven_passes(self) -> Scene {
  claim every layer in result.layers { layer.is_uneven or layer.stretch is :locked }

  // It loses no fit.
  claim every length: Int, timings: List<FittedLayer> {
    if is_seamless(self, length, timings) { is_seamless(result, length, timings) }
  }

  layers = @layers.map(layer => Layer { ..layer, is_uneven: layer.stretch is not :locked })
  Scene { tick: @tick, limit: @limit, layers }
}
