// The proofs begin after the file is read, and end before the text is written. These tests go from
// the one to the other: they read back the numbers that an artist would copy, and compare them with
// the slow model's.
import random
import server/scenarios { run_command }
import ../main { with_tool }
import ../model { LayerSketch, Play, Sketch }
import ./helpers { saved_rows }

with scenarios

test "what's printed and saved is the model's fit, frame by frame" (seed: u64) {
  var rng = random.new(seed), sketch = model.random_sketch(edit rng)
  while sketch.candidates().is_empty() { sketch = model.random_sketch(edit rng) }
  expect_printed_as_model(sketch)
}

test "what's printed and saved of uneven passes is the model's fit" (seed: u64) {
  var rng = random.new(seed), sketch = model.random_uneven_sketch(edit rng)
  while not has_long_passes(sketch) { sketch = model.random_uneven_sketch(edit rng) }
  expect_printed_as_model(sketch)
}

test "what's printed and saved of a slack frame is the model's fit" (seed: u64) {
  var rng = random.new(seed), sketch = model.random_slack_sketch(edit rng)
  while sketch.layers.all(layer => layer.slack is none) or sketch.candidates().is_empty() {
    sketch = model.random_slack_sketch(edit rng)
  }

  expect_printed_as_model(sketch)
}

fn has_long_passes(sketch: Sketch) -> Bool {
  sketch.candidates().first() is some(best) and best.plays.any(tied => tied[0].long_count > 0)
}

fn expect_printed_as_model(sketch: Sketch) {
  best = sketch.candidates()[0]
  with_tool(() => {
    printed = run_command("-", input: sketch.file())
    expect printed.exit_code == 0
    sections = printed.stdout.split_text("\n\n").map(section => section.lines())
    expect sections[0][1].contains("({best.length} tick")
    expect sections[0].size == if sketch.is_past_drawn_bound(best.length) { 3 } else { 2 }

    var timings = List<List<List<Int>>>(), next = 1
    for at, layer in sketch.layers {
      play = best.plays[at][0]
      end = next + if play.long_count > 0 { 2 } else { 1 }
      timings.push(read_passes(sections[next..end], "l{at}", layer, play, sketch.tick()))
      next = end
    }

    expect sections.size == next + 1
    rows = sections[sections.size - 1][1..].map(line => line.words().list().join("|"))
    expect rows[0] == "at|tick|at|ms|for|ticks|for|ms|{names(sketch)}"
    expect_sheet(rows[1..], timings, best.length, sketch.tick())

    expect run_command("- --csv sheet", input: sketch.file()).exit_code == 0
    expect saved_rows("sheet") == ["at tick|at ms|for ticks|for ms|{names(sketch)}"] + rows[1..]
  })
}

fn names(sketch: Sketch) -> Text { List.filled_by(sketch.layers.size, at => "l{at}").join("|") }
fn number(text: Str) -> Int { text.to_int() else panic("expected a whole number") }

// `text` is this many of the model's steps, in milliseconds and to three places.
fn is_milliseconds(text: Str, steps: Int) -> Bool {
  text.to_float() is some(shown) and shown.to_fixed(3) == (F64(steps) / 3.0).to_fixed(3)
}

// Returns the ticks of each frame in each pass, from a layer's one or two blocks.
fn read_passes(
  blocks: [List<Str>],
  name: Str,
  layer: LayerSketch,
  play: Play,
  tick: Int,
) -> List<List<Int>> {
  expected = play.passes()
  var passes = List.filled(play.count, List<Int>())
  for at, lines in blocks {
    choice = [play.long, play.short][at]
    places = List.filled_by(play.count, pass => pass).filter(pass => expected[pass] == choice)
    expect lines[0].starts_with("{name}: {places.size} loop")
    if blocks.size == 2 { expect read_places(lines[1]) == places }
    ticks = read_frames(lines[1 + blocks.size..], layer, tick)
    expect layer.is_timed_right(ticks, choice, tick)
    for pass in places { passes[pass] = ticks }
  }

  passes
}

fn read_places(line: Str) -> List<Int> {
  var places = List<Int>()
  for range in (line.strip_prefix("  passes ") else panic("expected the passes")).split(' ') {
    (first, last) = range.cut('-')
    expect places.last() != number(first) - 2 and last != first
    for pass in number(first)..=number(last else first) { places.push(pass - 1) }
  }

  places
}

// Returns the ticks of each frame in a layer's table, which has to list every frame once, in order.
fn read_frames(lines: [Str], layer: LayerSketch, tick: Int) -> List<Int> {
  var ticks = List<Int>()
  for line in lines {
    cells = line.words().list()
    (first, last) = cells[0].cut('-')
    expect number(first) == ticks.size + 1
    count = number(cells[3])
    for frame in number(first)..=number(last else first) {
      drawn = layer.drawn()[frame - 1]
      expect is_milliseconds(cells[1], drawn) and is_milliseconds(cells[2], count * tick)
      expect (cells.size == 4) == (drawn == count * tick)
      ticks.push(count)
    }
  }

  ticks
}

// Plays the layers a tick at a time, and expects a row each time that one of them begins a frame.
fn expect_sheet(rows: [Text], timings: [List<List<Int>>], length: Int, tick: Int) {
  played = timings.map(passes => play_by_tick(passes))
  expect played.all(layer => layer.size == length)
  var starts = List<Int>(), shown = List<Text>()
  for now in 0..length {
    places = played.map(layer => layer[now])
    if places.all(((_, into)) => into > 0) { continue }
    starts.push(now)
    shown.push(places.map(((frame, _)) => "{frame + 1}").join("|"))
  }

  expect rows.size == starts.size
  for at, start in starts {
    ticks = (starts.get(at + 1) else length) - start
    cells = rows[at].split('|').list()
    expect number(cells[0]) == start and is_milliseconds(cells[1], start * tick)
    expect number(cells[2]) == ticks and is_milliseconds(cells[3], ticks * tick)
    expect cells[4..].join("|") == shown[at]
  }
}

// Returns the frame that shows at each tick, and how long it has been showing.
fn play_by_tick(passes: [List<Int>]) -> List<(Int, Int)> {
  var places = List<(Int, Int)>()
  for ticks in passes {
    for frame, count in ticks {
      for into in 0..count { places.push((frame, into)) }
    }
  }

  places
}
