// Reads a scene file, whose format README.md describes.
import printf
import unicode
import ./scene { Frames, Layer, Scene, Stretch }
import ./units { Seconds, Term, max_term }

// `line` is none for something that's missing from the whole file.
pub data Mistake { line: Int?, message: Text }

// What's wrong with the line that's being read.
data BadLine { message: Text }

// This keeps a slip of the keyboard from filling memory. A loop can have any number of repeats.
const max_repeat = 9999

data Timing { frames: Frames, unit: Seconds }

// `number` counts frames from 1. The lengths may come later, so it's checked when the file ends.
data SlackLine { number: Int, line: Int }

data LayerDraft {
  name: Text,
  line: Int,
  timing: Timing? = none,
  stretch: Stretch? = none,
  is_uneven: Bool = false,
  slack: SlackLine? = none,
}

data Draft {
  tick: Seconds? = none,
  limit: Seconds? = none,
  layers: List<LayerDraft> = [],
  names: Set<Text> = Set(),
}

pub fn parse(contents: [u8]) -> Scene {
  var draft = Draft {}, line = 0
  lines = with_plain_breaks(contents.strip_prefix("\u{feff}") else contents)
  for bytes in lines.split('\n') {
    line += 1
    draft.read_line(bytes.cut('#').0, line) catch e {
      message = match e {
        BadLine(bad) => bad.message
        units.Problem(problem) => "{problem.message}"
      }

      fail Mistake { line, message }
    }
  }

  draft.finish()
}

// CR LF comes before CR, so that it counts as one break.
const other_breaks = ["\r\n", "\r", "\u{b}", "\u{c}", "\u{85}", "\u{2028}", "\u{2029}"]

// Makes every line break an LF, so that a comment can't hide what an editor shows on the next line.
fn with_plain_breaks(contents: [u8]) -> List<u8> {
  var plain = copy contents
  for line_break in other_breaks { plain = plain.replace(line_break, "\n") }
  plain
}

fn Draft.read_line(edit self, bytes: [u8], line: Int) {
  text = bytes.utf8() else fail BadLine { message: "the file has to be saved as UTF-8" }
  words = unicode.words(text).list()
  keyword = words.first() else return
  rest = words[1..].join(" ")
  match keyword {
    "tick" => set_once(edit @tick, units.parse_tick(rest), "the scene already has a tick")
    "limit" => set_once(edit @limit, units.parse_duration(rest), "the scene already has a limit")
    "layer" => @begin_layer(rest, line)
    "lengths" => @set_timing(parse_timing(words[1..]))
    "stretch" => @set_stretch(:up_to(units.parse_percent(rest)))
    "locked" if rest.is_empty() => @set_stretch(:locked)
    "locked" => fail BadLine { message: "expected nothing after `locked`" }
    "uneven" if rest.is_empty() => @set_uneven()
    "uneven" => fail BadLine { message: "expected nothing after `uneven`" }
    "slack" => @set_slack(rest, line)
    else => fail BadLine {
      message: "expected tick, limit, layer, lengths, stretch, locked, uneven or slack",
    }
  }
}

fn set_once<T: Owned>(edit slot: T?, take value: T, message: Str) {
  if slot is not none { fail BadLine { message } }
  slot = value
}

fn Draft.begin_layer(edit self, written_name: Str, line: Int) {
  name = unicode.nfc(written_name)
  if name.is_empty() { fail BadLine { message: "the layer needs a name" } }
  if name.char_list().any(c => c.is_unsafe_to_print()) {
    fail BadLine { message: "the layer's name has a control character in it" }
  }

  if not @names.add(name) {
    fail BadLine { message: "there's already a layer named \"{name}\"" }
  }

  @layers.push(LayerDraft { name, line })
}

const no_layer_yet = "expected a `layer` line before this one"

fn Draft.set_timing(edit self, take timing: Timing) {
  edit layer = @layers.last() else fail BadLine { message: no_layer_yet }
  set_once(edit layer.timing, timing, "the layer already has its lengths")
}

fn Draft.set_stretch(edit self, stretch: Stretch) {
  edit layer = @layers.last() else fail BadLine { message: no_layer_yet }
  set_once(edit layer.stretch, stretch, "the layer already has a `stretch` or `locked` line")
  layer.refuse_clash_with_locked()
}

fn Draft.set_uneven(edit self) {
  edit layer = @layers.last() else fail BadLine { message: no_layer_yet }
  if layer.is_uneven {
    fail BadLine { message: "the layer already has an `uneven` line" }
  }

  layer.is_uneven = true
  layer.refuse_clash_with_locked()
}

fn Draft.set_slack(edit self, digits: Str, line: Int) {
  edit layer = @layers.last() else fail BadLine { message: no_layer_yet }
  number = parse_positive(digits)
    else fail BadLine { message: "expected one frame's number after `slack`, counting from 1" }
  set_once(edit layer.slack, SlackLine { number, line }, "the layer already has a `slack` line")
  layer.refuse_clash_with_locked()
}

fn LayerDraft.refuse_clash_with_locked(self) {
  if @stretch is not some(:locked) { return }
  if @is_uneven {
    fail BadLine { message: "a layer can't be both `locked` and `uneven`" }
  }

  if @slack is not none {
    fail BadLine { message: "a `locked` layer can't have a `slack` frame" }
  }
}

// Reads words such as "120 4x80 ms" or "1 1 2 at 12fps".
fn parse_timing(words: [Str]) -> Timing {
  if words.find("at") is some(at) {
    return Timing {
      frames: parse_frames(words[..at]),
      unit: units.parse_rate(words[at + 1..].join(" ")),
    }
  }

  if words.last() != "ms" {
    fail BadLine { message: "expected the lengths to end with their unit: ` ms`, or ` at 12fps`" }
  }

  Timing { frames: parse_frames(words[..words.size - 1]), unit: units.millisecond }
}

fn parse_frames(words: [Str]) -> Frames {
  var frames = List<Term>(), total = 0
  for word in words {
    (count, length) = parse_run(word) else fail BadLine {
      message: "\"{printf.replace_control_chars(word)}\" isn't a length: "
        + "expected a whole number above 0, or a repeat like 8x100",
    }

    if count > max_repeat {
      fail BadLine { message: "one repeat makes at most {max_repeat} frames, so write several" }
    }

    if length > (max_term - total) / count {
      fail BadLine { message: "the loop is too long to calculate with exactly" }
    }

    total += count * length
    frames.grow_by(count, length)
  }

  if frames.is_empty() {
    fail BadLine { message: "the layer needs at least one frame" }
  }

  frames
}

// Reads "100" or "8x100" as a number of frames and the length of each.
fn parse_run(word: Str) -> (Int, Int)? {
  (first, second) = word.cut('x')
  length = second else return (1, try parse_positive(first))
  (try parse_positive(first), try parse_positive(length))
}

fn parse_positive(digits: Str) -> Int? {
  number = try Int.of(try digits.to_u64())
  if number > 0 { number } else { none }
}

fn Draft.finish(self) -> Scene {
  tick = @tick else fail missing("the scene needs a tick, such as `tick 10ms` or `tick 60hz`")
  limit = @limit else fail missing("the scene needs a limit, such as `limit 10s`")
  if @layers.is_empty() { fail missing("the scene needs at least one layer") }
  Scene { tick, limit, layers: @layers.map(layer => layer.finish()) }
}

fn missing(message: Str) -> Mistake { Mistake { line: none, message } }

fn LayerDraft.finish(self) -> Layer {
  timing = @timing else fail Mistake { line: @line, message: "the layer needs a `lengths` line" }
  stretch = @stretch
    else fail Mistake { line: @line, message: "the layer needs a `stretch` or `locked` line" }
  if @slack is some(slack) and slack.number > timing.frames.size {
    fail Mistake {
      line: slack.line,
      message: "`slack` names frame {slack.number}, but the layer's last is {timing.frames.size}",
    }
  }

  Layer {
    name: @name,
    frames: timing.frames,
    unit: timing.unit,
    stretch,
    is_uneven: @is_uneven,
    slack: @slack.map(named => Size(named.number - 1)),
  }
}
