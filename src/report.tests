import random
import ./model { LayerSketch, Sketch }
import ./scene { Frames }
import ./scene_file
import ./sheet_text
import ./shorthand { scene_of }
import ./units { Share, Term }

test "a report compares each frame with how it was drawn" {
  drawn = scene_file.parse("""
    tick 60hz
    limit 1s
    layer vento
      lengths 2x100 110 2x100 ms
      stretch 2,5%
    layer sol
      lengths 6 at 12fps
      locked
    """)
  expect describe_fit(drawn, fit.fit(drawn)) == """
    As drawn, the scene repeats every 25.5 s.
    Fitted, it repeats every 500 ms (30 ticks of 16.667 ms).

    vento: 1 loop of 500 ms, was 510 ms (-1.96%, may stretch 2.5%)
      frame  was ms   now ms  ticks  change
      1-2       100  100.000      6
      3         110  100.000      6  -9.09%
      4-5       100  100.000      6

    sol: 1 loop of 500 ms (locked)
      frame   was ms   now ms  ticks  change
      1      500.000  500.000     30

    """
}

const blink = "tick 10ms\nlimit 1s\nlayer luz\nlengths 2x100 ms\nstretch 5%"

fn blinking(passes: Int, long_passes: Int) -> Text {
  drawn = scene_file.parse(blink)
  fitted = FittedLayer { ticks: [10, 10], passes, long_ticks: [11, 10], long_passes }
  describe_layer(drawn.layers[0], fitted, drawn.tick)
}

test "passes that differ get two blocks, with the long ones first" {
  expect blinking(passes: 13, long_passes: 5) == """

    luz: 5 loops of 210 ms, was 200 ms (+5.00%, may stretch 5%)
      passes 1 3 6 8 11
      frame  was ms  now ms  ticks   change
      1         100     110     11  +10.00%
      2         100     100     10

    luz: 8 loops of 200 ms (may stretch 5%)
      passes 2 4-5 7 9-10 12-13
      frame  was ms  now ms  ticks  change
      1-2       100     100     10

    """
}

test "a list of passes has no commas, though its heading does" {
  text = blinking(passes: 3000, long_passes: 2)
  expect text.contains("\n  passes 1 1501\n")
  expect text.contains("2,998 loops of 200 ms (may stretch 5%)\n  passes 2-1500 1502-3000\n")
}

// Returns the lines that follow "no length fits".
fn reasons(layers: Str, limit: Str = "1s") -> List<Text> {
  drawn = scene_of("tick 10ms; limit {limit}; {layers}")
  _ = fit.fit(drawn) catch cause {
    return describe_no_fit(drawn, cause).lines()[1..].map(line => "{line.trim()}")
  }

  []
}

test "each blocked layer gets its own reason" {
  expect reasons("""
    layer a; lengths 3 1 at 12fps; locked
    layer fine; lengths 100 ms; locked
    layer b; lengths 105 ms; stretch 1%
    layer c; lengths 10x5 ms; stretch 20%
    layer d; lengths 2000 ms; stretch 5%
    """)
    == [
      "a (locked): frame 2 lasts 83.333 ms, which can't be made of whole ticks of 10 ms. Try another tick.",
      "b (may stretch 1%): its loop of 105 ms can't be made of whole ticks of 10 ms. Try a finer tick, or more stretch.",
      "c (may stretch 20%): its loop of 50 ms has too few ticks of 10 ms to give one to each frame. Try a finer tick.",
      "d (may stretch 5%): its loop of 2 s can't be played once within the limit.",
    ]
}

test "a loop that's within the limit as drawn isn't called too long for it" {
  expect reasons("layer a; lengths 120x8 ms; stretch 25%") == [
    "a (may stretch 25%): the limit has too few ticks of 10 ms to give one to each frame. Try a finer tick, or a longer limit.",
  ]
  expect reasons("layer a; lengths 997 ms; stretch 0.5%", limit: "999ms") == [
    "a (may stretch 0.5%): its loop of 997 ms passes the limit once it's made of whole ticks of 10 ms. Try a longer limit, or a finer tick.",
  ]
}

test "if the limit is under a tick, a loop that may shrink to nothing isn't called too long" {
  expect reasons("layer a; lengths 100 ms; stretch 100%", limit: "5ms") == [
    "a (may stretch 100%): the limit has too few ticks of 10 ms to give one to each frame. Try a finer tick, or a longer limit.",
  ]
}

test "a time that isn't refused as too long is rounded to the nearest" {
  expect reasons("layer a; lengths 1 at 12fps; stretch 1%", limit: "84ms") == [
    "a (may stretch 1%): its loop of 83.333 ms can't be made of whole ticks of 10 ms. Try a finer tick, or more stretch.",
  ]
  expect reasons("layer a; lengths 2995 at 3000hz; stretch 0.5%", limit: "999ms")[0]
    .contains("998.333 ms passes the limit")
}

test "a slack frame that's in the way is named, with what would become of it" {
  expect reasons("""
    layer a; lengths 4x25 20 ms; stretch 5%; slack 5
    layer b; lengths 4x25 40 ms; stretch 5%; slack 5
    layer c; lengths 20 5x24 ms; stretch 5%; slack 1
    """)
    == [
      "a (may stretch 5%): once its other frames are made of whole ticks of 10 ms, slack frame 5 would get no tick. Try another slack frame, more stretch or a finer tick.",
      "b (may stretch 5%): once its other frames are made of whole ticks of 10 ms, slack frame 5 would be shorter than a frame that was drawn shorter. Try another slack frame, more stretch or a finer tick.",
      "c (may stretch 5%): once its other frames are made of whole ticks of 10 ms, slack frame 1 would be longer than a frame that was drawn longer. Try another slack frame, more stretch or a finer tick.",
    ]
}

test "locked layers are blamed only when they clash by themselves" {
  expect reasons("layer a; lengths 300 ms; locked; layer b; lengths 700 ms; locked")
    == ["The locked layers alone take 2.1 s to repeat. Raise the limit, or unlock one."]
  first = each("locked", "stretch 0%")
  expect reasons("layer a; lengths 1000 ms; {first}; layer b; lengths 700 ms; stretch 5%") == [
    "Each layer fits by itself, but not all together. Try a longer limit, more stretch or a finer tick.",
  ]
}

test "layers at 0% are blamed along with the locked ones, unless those clash by themselves" {
  first = each("locked", "stretch 0%", "stretch 0,0%; uneven")
  rigid = "layer a; lengths 300 ms; {first}; layer b; lengths 700 ms; stretch 0%"
  expect reasons(rigid)
    == ["The layers that can't stretch take 2.1 s to repeat. Raise the limit, or let one stretch."]
  expect reasons(rigid, limit: "2.1s") == []
  expect reasons("{rigid}; layer c; lengths 400 ms; locked; layer d; lengths 900 ms; locked")
    == ["The locked layers alone take 3.6 s to repeat. Raise the limit, or unlock one."]
}

test "when layers clash, I'm told of each slack frame that holds its layer back" {
  expect reasons("""
    layer beat; lengths 1000 ms; locked
    layer a; lengths 450 460 ms; stretch 20%; slack 1
    layer b; lengths 450 460 ms; stretch 20%; slack 2
    layer c; lengths 290 300 310 ms; stretch 20%; slack 2
    layer free; lengths 200 250 300 ms; stretch 6.7%; slack 2
    """)
    == [
      "Each layer fits by itself, but not all together. Try a longer limit, more stretch or a finer tick.",
      "a (may stretch 20%): it can't use all of that stretch, since slack frame 1 would be longer than a frame that was drawn longer.",
      "b (may stretch 20%): it can't use all of that stretch, since slack frame 2 would be shorter than a frame that was drawn shorter.",
      "c (may stretch 20%): it can't use all of that stretch, since slack frame 2 would be shorter than a frame that was drawn shorter, or be longer than a frame that was drawn longer.",
    ]
}

table Reason        | words: Str {
  frame_off_ticks   | "which can't be made of whole ticks"
  loop_off_ticks    | "s can't be made of whole ticks"
  limit_too_coarse  | "the limit has too few ticks"
  too_few_ticks     | "has too few ticks"
  slack_over_limit  | "to fit within the limit, slack frame"
  too_long_as_drawn | "can't be played once within the limit"
  too_long_in_ticks | "passes the limit once it's made of whole ticks"
  slack_vanishes    | "get no tick"
  slack_too_short   | "be shorter than"
  slack_too_long    | "be longer than"
  locked_clash      | "The locked layers alone"
  rigid_clash       | "The layers that can't stretch"
  clash             | "Each layer fits by itself"
}

fn Reason.is_true(self, sketch: Sketch, layer: LayerSketch, line: Str) -> Bool {
  tick = sketch.tick()
  limit = sketch.limit_ms * 3
  drawn = layer.drawn().sum()
  locked = Sketch { ..sketch, layers: sketch.layers.filter(other => other.percent is none) }
  rigid = Sketch { ..sketch, layers: sketch.layers.filter(other => (other.percent else 0) == 0) }
  has_passes = not layer.choices(tick).is_empty()
  can_shrink = layer.stretch_allows_up_to(sketch.limit(), tick)
  match self {
    :frame_off_ticks => layer.percent is none and any at, length in layer.drawn() {
      length % tick != 0 and line.contains("frame {at + 1} lasts")
    }
    :loop_off_ticks => not has_passes and drawn % tick != 0
    :too_few_ticks => not has_passes and drawn < layer.lengths.size * tick
    :too_long_as_drawn => has_passes and not can_shrink and drawn > limit
    :too_long_in_ticks => has_passes and not can_shrink and drawn <= limit
    :limit_too_coarse => has_passes and can_shrink and layer.lengths.size > sketch.limit()
    :slack_over_limit => has_passes and is_slack_over_limit(sketch, layer, line)
    :locked_clash => locked.repeat() > limit
    :rigid_clash => locked.repeat() <= limit < rigid.repeat()
    :clash => rigid.layers.is_empty() or not rigid.candidates().is_empty()
    :slack_vanishes | :slack_too_short | :slack_too_long =>
      not has_passes and slack_reasons(layer, tick) == [self]
  }
}

// The layer would fit but for its slack frame, and the line says what would become of that.
fn is_slack_over_limit(sketch: Sketch, layer: LayerSketch, line: Str) -> Bool {
  slack = layer.slack else return false
  freed = LayerSketch { ..layer, slack: none }
  freed.choices(sketch.tick()).any(choice => choice.ticks <= sketch.limit())
    and line.contains("slack frame {slack} would {if_shrunk(layer, slack - 1).words}")
}

fn if_shrunk(layer: LayerSketch, slack: Int) -> Reason {
  is_shortest = layer.lengths.all(length => length >= layer.lengths[slack])
  if is_shortest { :slack_vanishes } else { :slack_too_short }
}

// Returns what's wrong with the passes that the layer would allow, but for its slack frame.
fn slack_reasons(layer: LayerSketch, tick: Int) -> List<Reason> {
  slack = (layer.slack else return []) - 1
  rounded = List.filled_by(layer.lengths.size, at => layer.nearest_ticks(at, tick)).sum()
  allowed = layer.choices(tick).map(choice => choice.ticks)
  var found = List<Reason>()
  for choice in LayerSketch { ..layer, slack: none }.choices(tick) {
    if allowed.has(choice.ticks) { continue }
    found.push_unique(
      if choice.ticks > rounded { :slack_too_long } else { if_shrunk(layer, slack) }
    )
  }

  found
}

test "just the layers that fit nothing are named, and every reason is what's in the way" {
  set_time_limit(120s)
  var rng = random.new(1), seen = Set<Reason>()
  for round in 0..10_000 {
    base = if round < 4000 {
      model.random_sketch(edit rng)
    } else {
      model.random_slack_sketch(edit rng)
    }

    // Whole ticks seldom take a loop past the limit, unless it only just fits as drawn.
    limit_ms = if round < 8000 {
      1 + rng.below(600)
    } else {
      base.layers[0].drawn().sum().ceil_div(3)
    }

    sketch = Sketch { ..base, limit_ms }
    drawn = scene_file.parse(sketch.file())
    _ = fit.fit(drawn) catch cause {
      lines = describe_no_fit(drawn, cause).lines()[1..].map(line => "{line.trim()}")
      seen.extend(expect_true_reasons(sketch, lines))
    }
  }

  expect Reason.all.filter(reason => not seen.has(reason)) == []
}

fn expect_true_reasons(sketch: Sketch, lines: [Text]) -> List<Reason> {
  blocked = List.filled_by(sketch.layers.size, at => at).filter(at => {
    sketch.layers[at].choices(sketch.tick()).all(choice => choice.ticks > sketch.limit())
  })

  // If no layer is blocked, there's one line, about them all.
  count = max(blocked.size, 1)
  var given = List<Reason>()
  for at, line in lines[..count] {
    if blocked.get(at) is some(layer) { expect line.starts_with("l{layer} (") }
    reason = Reason.all.first_where(known => line.contains(known.words))
      else panic("every reason is in the table")
    expect reason.is_true(sketch, sketch.layers[blocked.get(at) else 0], line)
    given.push(reason)
  }

  if given == [:clash] {
    expect_held_layers(sketch, lines[count..])
  } else {
    expect lines.size == count
  }

  given
}

// There's a line for each layer that loses some passes to its slack frame, and for no other.
fn expect_held_layers(sketch: Sketch, lines: [Text]) {
  var next = 0
  for at, layer in sketch.layers {
    expected = slack_reasons(layer, sketch.tick())
    if expected.is_empty() { continue }
    expect lines[next].starts_with("l{at} (")
    expect Reason.all.filter(reason => lines[next].contains(reason.words)) == expected
    next += 1
  }

  expect lines.size == next
}

table PrintedUnit | microseconds: Int {
  ms              | 1000
  s               | 1_000_000
  min             | 60_000_000
  h               | 3_600_000_000
  day             | 86_400_000_000
  days            | 86_400_000_000
}

// Reads back the first time in a line, such as "1 min 0.5 s", in microseconds.
fn printed_time(line: Str) -> Int {
  words = line.words().list()
  var total = 0
  for at in 1..words.size {
    unit = PrintedUnit.from_name(words[at]) else continue
    (whole, places) = words[at - 1].cut('.')
    thousandths = "{whole}{(places else "").pad_end(3, '0')}".to_int() else panic("it's a number")
    total += thousandths * unit.microseconds / 1000
  }

  total
}

// What the last of a time's three places is worth, in microseconds.
fn last_place(time: Seconds) -> Int {
  if time.numerator < time.denominator { 1 } else { 1000 }
}

// Each limit is short of the time that's refused by a tick, or by as little as a 1,000th of one.
test "a time that's refused prints as the least that works, and the limit as no more than it is" {
  (first, second) = each<(Stretch, Stretch?)>(
    (:locked, none),
    (:up_to(Share { numerator: 0, denominator: 1 }), none),
    (:locked, :locked),
    (:locked, :up_to(Share { numerator: 0, denominator: 1 })),
  )
  var rng = random.new(1)
  for _ in 0..4000 {
    tick = Seconds { numerator: 1, denominator: 1 + rng.below(10.pow(1 + rng.below(6))) }
    length: Term = 2 + rng.below(10.pow(1 + rng.below(3)) - 2)
    var layers: List<Layer> = [Layer { name: "a", frames: [length], unit: tick, stretch: first }]
    if second is some(stretch) {
      layers.push(Layer { name: "b", frames: [length + 1], unit: tick, stretch })
    }

    ticks = if second is none { length } else { length * (length + 1) }
    parts = 10.pow(rng.below(4))
    limit = Seconds { numerator: ticks * parts - 1, denominator: tick.denominator * parts }
    expect_rounded_apart(Scene { tick, limit, layers }, Seconds { ..tick, numerator: ticks })
  }
}

fn expect_rounded_apart(drawn: Scene, refused: Seconds) {
  _ = fit.fit(drawn) catch cause {
    lines = describe_no_fit(drawn, cause).lines()
    (limit, time) = (printed_time(lines[0]), printed_time(lines[1]))
    expect time > limit

    shortfall = drawn.limit.numerator * 1_000_000 - limit * drawn.limit.denominator
    expect 0 <= shortfall < last_place(drawn.limit) * drawn.limit.denominator
    excess = time * refused.denominator - refused.numerator * 1_000_000
    expect 0 <= excess < last_place(refused) * refused.denominator
    return
  }

  panic("the limit is too short for a fit")
}

// Every term is at one end of its range, or is a large prime. The limit is a few ticks, or as near
// to that as a limit can be, since the time that a fit takes grows with it.
test "no mix of extreme numbers overflows" {
  terms: List<Term> = [1, 3, 999_999_937, 1_000_000_000]
  times = terms.flat_map(numerator => terms.map(denominator => Seconds { numerator, denominator }))
  frames =
    each<Frames>([1], [1, 2], [1_000_000_000], [1, 999_999_999], [499_999_993, 1, 500_000_006])
  stretch = each(
    Stretch.locked,
    :up_to(Share { numerator: 1, denominator: 1_000_000_000 }),
    :up_to(Share { numerator: 999_999_999, denominator: 1_000_000_000 }),
    :up_to(Share { numerator: 1, denominator: 1 }),
  )
  is_uneven = each(false, stretch is not :locked)
  has_slack = each(false, stretch is not :locked)
  slack: Size? = if has_slack { 0 } else { none }
  var fits = 0
  for tick in times {
    limit = Seconds {
      numerator: min(tick.numerator * 12, 1_000_000_000),
      denominator: max(tick.denominator / 3, 1),
    }

    for unit in times {
      layer = Layer { name: "a", frames, unit, stretch, is_uneven, slack }
      drawn = Scene { tick, limit, layers: [layer, Layer { ..layer, frames: frames.reversed() }] }
      fitted = fit.fit(drawn) catch cause {
        expect describe_no_fit(drawn, cause).starts_with("no length up to")
        continue
      }

      text = describe_fit(drawn, fitted)
      expect not text.contains("NaN") and not text.contains("inf")
      sheet_text.write_table(drawn, fitted, _ => {})
      fits += 1
    }
  }

  // A locked frame of 1 beside one of millions takes millions of ticks. A slack frame of 1 is left
  // no tick by such a frame, unless the loop may stretch by one.
  is_too_long = stretch is :locked and frames.size > 1 and frames.sum() > 3
  is_tight = stretch == :up_to(Share { numerator: 1, denominator: 1_000_000_000 })
  expect (fits == 0) == (is_too_long or (has_slack and is_tight and frames == [1, 999_999_999]))
}
