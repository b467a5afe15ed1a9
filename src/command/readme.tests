import server/scenarios
import ./helpers { expect_output }

const readme: Str = embed "../../README.md"
const first_scene: Str = embed "../../examples/mar.scene"

// Returns the indented block that follows the line which ends with `words`.
fn block_after(words: Str) -> Text {
  rest = readme.cut_text("{words}\n\n").1 else panic("README.md has these words")
  var block = ""
  for line in rest.lines() {
    if not line.is_empty() and not line.starts_with("    ") { break }
    block.add("{line.trim_prefix("    ")}\n")
  }

  "{block.trim_end()}\n"
}

test "README.md's first scene runs as it's shown" with scenarios {
  expect block_after("as it was drawn.") == first_scene
  expect_output(first_scene, block_after("It prints this:"))
}
