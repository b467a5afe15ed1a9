// Lets a test write a scene with semicolons between its lines.
import ./scene { Layer, Scene }
import ./scene_file

pub fn scene_text(lines: Str) -> Text { lines.replace(";", "\n") }
pub fn scene_of(lines: Str) -> Scene { scene_file.parse(scene_text(lines)) }

pub fn layer_of(lengths: Str, stretch: Str) -> Layer {
  scene_of("tick 1ms; limit 1s; layer a; lengths {lengths}; {stretch}").layers[0]
}
