// Works out why nothing fits. The report only puts that into words.
import ./periods { Obstacle, Periods, SlackFaults }
import ./scene { Scene }
import ./span

// The first cause that applies. Layers are given by their positions in the scene, and a rigid one
// is locked or at 0%.
pub type NoFit =
  | layers_blocked(List<Blocked>)
  | locked_layers_clash(layers: List<Size>)
  | rigid_layers_clash(layers: List<Size>)
  | layers_clash(List<HeldBack>)

// A layer that doesn't fit even by itself.
pub data Blocked { layer: Size, obstacle: Obstacle }

// A layer whose slack frame keeps it from using all of its stretch, so that more may not help.
pub data HeldBack { layer: Size, faults: SlackFaults }

// Finds the cause, for a scene in which each layer has its `allowed` periods but no length suits
// all.
pub fn blame_clash(scene: Scene, allowed: [Periods], limit: Int) -> NoFit {
  var locked = List<Size>(), rigid = List<Size>(), held_back = List<HeldBack>()
  for at, layer in scene.layers {
    if layer.stretch is :locked { locked.push(at) }
    if layer.stretch.share().numerator == 0 { rigid.push(at) }
    faults = allowed[at].slack_faults
    if faults.too_short or faults.too_long { held_back.push(HeldBack { layer: at, faults }) }
  }

  if single_periods_clash(locked.map(at => allowed[at]), limit) {
    :locked_layers_clash(locked)
  } else if single_periods_clash(rigid.map(at => allowed[at]), limit) {
    :rigid_layers_clash(rigid)
  } else {
    :layers_clash(held_back)
  }
}

// A rigid layer has a single period, and a few others do too. Returns whether the least common
// multiple of those periods is past the limit.
pub fn single_periods_clash(allowed: [Periods], limit: Int) -> Bool {
  claim if result {
    every length in 1..=limit { not single_periods_divide(allowed, length) }
  }

  var common = 1
  for periods in allowed {
    invariant common >= 1 and every length in 1..=limit {
      if single_periods_divide(allowed, length) { length % common == 0 }
    }

    if periods.shortest != periods.longest { continue }
    times = periods.shortest / common.gcd(periods.shortest)
    prove every length in 1..=limit {
      if single_periods_divide(allowed, length) { length % (common * times) == 0 }
    } by {
      span.multiple_of_both(length, common, periods.shortest)
    }

    if times > limit / common { return true }
    common *= times
  }

  false
}

pub spec fn single_periods_divide(allowed: [Periods], length: Int) -> Bool {
  every periods in allowed {
    if periods.shortest == periods.longest { length % periods.shortest == 0 }
  }
}
