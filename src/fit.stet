// Fits a whole scene.
import ./scene { Scene }
import ./search { Menu }
import ./timing { Obstacle }

// `ticks` has the new length of each frame, and the scene plays them `loops` times.
pub data FittedLayer { ticks: List<Int>, loops: Int }

// `length` is in ticks, and `layers` is in the scene's order.
pub data Fit { length: Int, layers: List<FittedLayer> }

pub type NoFit = layers_blocked(List<Blocked>) | no_shared_length

// `layer` is a position in the scene.
pub data Blocked { layer: Size, obstacle: Obstacle }

pub fn fit(scene: Scene) -> Fit {
  limit = limit_in_ticks(scene)
  menus = menus_for(scene, limit)
  length = search.best_length(menus, limit) else fail NoFit.no_shared_length

  var layers = List<FittedLayer>()
  for at, layer in scene.layers {
    period = menus[at].best_period(length) else panic("every layer divides the chosen length")
    ticks = timing.frame_ticks(layer, scene.tick, period)
    layers.push(FittedLayer { ticks, loops: length / period })
  }

  Fit { length, layers }
}

fn limit_in_ticks(scene: Scene) -> Int {
  scene.limit.numerator * scene.tick.denominator / (scene.limit.denominator * scene.tick.numerator)
}

// Goes on past a blocked layer, so that all of them can be mended at once.
fn menus_for(scene: Scene, limit: Int) -> List<Menu> {
  var menus = List<Menu>(), blocked = List<Blocked>()
  for at, layer in scene.layers {
    menu = timing.menu(layer, scene.tick, limit) catch obstacle {
      blocked.push(Blocked { layer: at, obstacle })
      continue
    }

    menus.push(menu)
  }

  if not blocked.is_empty() { fail NoFit.layers_blocked(blocked) }
  menus
}
