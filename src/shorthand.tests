// Lets a test write a scene with semicolons between its lines.
import ./scene { Scene }
import ./scene_file

pub fn scene_text(lines: Str) -> Text { lines.replace(";", "\n") }
pub fn scene_of(lines: Str) -> Scene { scene_file.parse(scene_text(lines)) }
