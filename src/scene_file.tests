import ./units { Share }

const beach = """
  # Fim de tarde
  tick 60hz
  limit 10s

  layer ondas do mar  # da Iara
    lengths 120 2x80 ms
    stretch 2,5%

  layer pássaro
    locked
    lengths 1 2 at 12 fps
  """

test "a whole scene is read" {
  expect parse(beach) == Scene {
    tick: Seconds { numerator: 1, denominator: 60 },
    limit: Seconds { numerator: 10, denominator: 1 },
    layers: [
      Layer {
        name: "ondas do mar",
        frames: [120, 80, 80],
        unit: Seconds { numerator: 1, denominator: 1000 },
        stretch: :up_to(Share { numerator: 1, denominator: 40 }),
      },
      Layer {
        name: "pássaro",
        frames: [1, 2],
        unit: Seconds { numerator: 1, denominator: 12 },
        stretch: :locked,
      },
    ],
  }
}

test "a file from Windows reads the same" {
  expect parse("\u{feff}" + beach.replace("\n", "\r\n")) == parse(beach)
}

test "a comment doesn't swallow a layer that was pasted with bare carriage returns" {
  pasted = "\n# do Caio\rlayer sol\rlengths 700 ms\rlocked\r"
  expect parse(beach + pasted).layers.map(layer => layer.name) == ["ondas do mar", "pássaro", "sol"]
}

fn is_refused(contents: [u8], line: Int?, words: Str) -> Bool {
  _ = parse(contents) catch mistake {
    return mistake.line == line and mistake.message.contains(words)
  }

  false
}

// These are all the breaks that Unicode says must begin a new line.
test "a file reads the same, and has the same line numbers, with any mix of line breaks" {
  breaks = ["\n", "\r\n", "\r", "\u{b}", "\u{c}", "\u{85}", "\u{2028}", "\u{2029}"]
  mix = [each(breaks), each(breaks)]
  var contents = ""
  for at, line in beach.lines() { contents.add("{line} # note{mix[at % 2]}") }
  expect parse(contents) == parse(beach)
  expect is_refused(contents + "speed 3", 12, "expected tick, limit")
}

test "a mistake is reported with its line" {
  expect is_refused("tick 1ms\nspeed 3", 2, "expected tick, limit")
  expect is_refused("tick fast", 1, "expected a duration or a rate")
  expect is_refused("tick 1ms\ntick 2ms", 2, "already has a tick")
  expect is_refused("limit 1s\nlimit 2s", 2, "already has a limit")
  expect is_refused(each("locked", "lengths 1 ms"), 1, "a `layer` line before")
  expect is_refused("layer a\nlocked\nstretch 5%", 3, "already has a `stretch` or `locked`")
  expect is_refused("layer a\nlocked no", 2, "nothing after")
  expect is_refused("layer a\nlengths 1 ms\nlengths 2 ms", 3, "already has its lengths")
  expect is_refused(concat(["layer p", [0xe1], "ssaro"]), 1, "UTF-8")
}

test "`uneven` may be anywhere among a layer's lines, and is for that layer alone" {
  var lines: List<Text> = ["lengths 1 ms", "stretch 0%"]
  lines.insert(each(0..=2), "uneven  # note")
  scene = parse("layer a\n{lines.join("\n")}\n{beach}")
  expect scene.layers.map(layer => layer.is_uneven) == [true, false, false]
}

test "a misplaced `uneven` is a mistake, and of two lines that clash, the later is named" {
  expect is_refused("tick 1ms\nuneven\nlayer a", 2, "a `layer` line before")
  expect is_refused("layer a\nuneven yes", 2, "nothing after `uneven`")
  expect is_refused("layer a\nuneven\nstretch 1%\nuneven", 4, "already has an `uneven`")
  expect is_refused("layer a\nuneven\nlengths 1 ms\nlocked", 4, "both `locked` and `uneven`")
  expect is_refused("layer a\nlocked\nlengths 1 ms\nuneven", 4, "both `locked` and `uneven`")
}

test "`slack` may be anywhere among a layer's lines, and is for that layer alone" {
  number = each(1..=3)
  var lines: List<Text> = ["lengths 2x1 5 ms", "stretch 0%", "uneven"]
  lines.insert(each(0..=3), "slack {number}  # note")
  scene = parse("layer a\n{lines.join("\n")}\n{beach}")
  expect scene.layers[0].slack == number - 1
  expect scene.layers[1..].all(layer => layer.slack is none)
}

test "a misplaced `slack` is a mistake, and of two lines that clash, the later is named" {
  expect is_refused("tick 1ms\nslack 1\nlayer a", 2, "a `layer` line before")
  expect is_refused("layer a\nslack 1\nstretch 1%\nslack {each(1, 2)}", 4, "already has a `slack`")
  expect is_refused("layer a\nslack 1\nlengths 1 ms\nlocked", 4, "can't have a `slack`")
  expect is_refused("layer a\nlocked\nlengths 1 ms\nslack 1", 4, "can't have a `slack`")
}

test "`slack` takes one whole number" {
  bad = each("", "0", "-1", "+1", "1.0", "1,5", "1 2", "1-2", "2x1", "last", "9223372036854775808")
  expect is_refused("layer a\nslack {bad}", 2, "one frame's number")
}

test "a `slack` past the last frame is named, even if the lengths come later" {
  start = "tick 1ms\nlimit 1s\nlayer a\nstretch 1%"
  words = "`slack` names frame 4, but the layer's last is 3"
  expect is_refused("{start}\nslack 4\nlengths 2x1 5 ms", 5, words)
  expect is_refused("{start}\nlengths 2x1 5 ms\nslack 4", 6, words)
}

test "a layer needs a name of its own" {
  expect is_refused("layer", 1, "needs a name")
  expect is_refused("layer a\u{1b}[2J", 1, "control character")
  expect is_refused("layer avó\nlayer avô\nlayer avo\u{301}", 3, "already a layer named")
}

test "lengths are whole, positive and have a unit" {
  bad = each("0", "-5", "1.5", "100,150", "0x5", "5x0", "x5", "2x3x4", "100ms")
  expect is_refused("layer a\nlengths {bad} ms", 2, "isn't a length")
  expect is_refused("layer a\nlengths 100 100", 2, "their unit")
  expect is_refused("layer a\nlengths 1 at 12", 2, "expected a rate")
  expect is_refused("layer a\nlengths ms", 2, "at least one frame")
  expect is_refused("layer a\nlengths 10000x1 ms", 2, "write several")
  expect is_refused("layer a\nlengths 2x500000000 1 ms", 2, "too long")
}

test "nothing that decides the fit has a default" {
  expect is_refused("", none, "needs a tick")
  expect is_refused("tick 1ms", none, "needs a limit")
  expect is_refused("tick 1ms\nlimit 1s", none, "at least one layer")
  expect is_refused("tick 1ms\nlimit 1s\nlayer a\nlocked", 3, "needs a `lengths`")
  expect is_refused("tick 1ms\nlimit 1s\nlayer a\nlengths 1 ms", 3, "needs a `stretch`")
}

test "a damaged file is read or refused, without a panic" (position: u16, new_byte: u8?) {
  var contents = copy beach.bytes
  at = Int(position) % contents.size
  if new_byte is some(byte) { contents[at] = byte } else { contents.truncate(at) }
  _ = parse(contents) catch _ {}
}
