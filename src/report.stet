// Puts a fit, or the lack of one, into words.
import unicode
import ./fit { Fit }
import ./no_fit { HeldBack, NoFit }
import ./passes { FittedLayer }
import ./periods { Obstacle, SlackFaults }
import ./rules { is_within_drawn_bound }
import ./scene { Layer, Scene, Stretch }
import ./span { Span }
import ./steps { steps_for }
import ./units { Seconds }

const nothing_as_short = "Nothing as short as the drawn scene fits in whole ticks.\n"

pub fn describe_fit(scene: Scene, fitted: Fit) -> Text {
  require not scene.layers.is_empty()

  // The line is there just when the fit is past the drawn bound.
  claim if is_within_drawn_bound(scene, span.repeat_time(scene.layers), fitted.length) {
    result == repeat_times(scene, fitted) + describe_layers(scene, fitted)
  } else {
    result == repeat_times(scene, fitted) + nothing_as_short + describe_layers(scene, fitted)
  }

  var text = repeat_times(scene, fitted)
  if Span.of(fitted.length, scene.tick).is_longer_than(span.drawn_bound(scene)) {
    text.add(nothing_as_short)
  }

  text + describe_layers(scene, fitted)
}

fn repeat_times(scene: Scene, fitted: Fit) -> Text {
  ticks = "{fitted.length.with_noun("tick")} of {Span.of(1, scene.tick)}"
  "As drawn, the scene repeats every {span.repeat_time(scene.layers)}.\n"
    + "Fitted, it repeats every {Span.of(fitted.length, scene.tick)} ({ticks}).\n"
}

fn describe_layers(scene: Scene, fitted: Fit) -> Text {
  var text = ""
  for at, layer in scene.layers {
    text.add(describe_layer(layer, fitted.layers[at], scene.tick))
  }

  text
}

// A layer whose passes differ gets a block for the long ones, and then one for the others.
fn describe_layer(layer: Layer, fitted: FittedLayer, tick: Seconds) -> Text {
  if fitted.long_passes == 0 { return block(layer, fitted.ticks, fitted.passes, tick, "") }
  short_passes = fitted.passes - fitted.long_passes
  block(layer, fitted.long_ticks, fitted.long_passes, tick, list_passes(fitted, are_long: true))
    + block(layer, fitted.ticks, short_passes, tick, list_passes(fitted, are_long: false))
}

fn block(layer: Layer, ticks: [Int], passes: Int, tick: Seconds, pass_list: Str) -> Text {
  "\n{layer_heading(layer, ticks.sum(), passes, tick)}\n{pass_list}{frame_table(layer, ticks, tick)}"
}

// Neighboring passes are joined as a range.
fn list_passes(fitted: FittedLayer, are_long: Bool) -> Text {
  var line = "  passes", first = 0
  for pass in 0..fitted.passes {
    if fitted.is_long(pass) != are_long {
      first = pass + 1
    } else if pass + 1 == fitted.passes or fitted.is_long(pass + 1) != are_long {
      line.add(" {numbered_range(first, pass)}")
    }
  }

  line + "\n"
}

// Positions count from 0, and the numbers that are shown from 1.
fn numbered_range(first: Int, last: Int) -> Text {
  if first == last { "{last + 1}" } else { "{first + 1}-{last + 1}" }
}

fn layer_heading(layer: Layer, period: Int, passes: Int, tick: Seconds) -> Text {
  drawn = layer.frames.sum()
  fitted = "{layer.name}: {passes.with_noun("loop")} of {Span.of(period, tick)}"
  change = relative_change(layer, tick, drawn, period)
  if change == 0.0 { return "{fitted} ({allowance(layer.stretch)})" }
  "{fitted}, was {Span.of(drawn, layer.unit)} ({signed_percent(change)}, {allowance(layer.stretch)})"
}

// Neighboring frames with the same timing share a row.
fn frame_table(layer: Layer, ticks: [Int], tick: Seconds) -> Text {
  var rows: List<List<Text>> = [["", "frame", "was ms", "now ms", "ticks", "change"]], first = 0
  for at, length in layer.frames {
    if layer.frames.get(at + 1) == length and ticks[at + 1] == ticks[at] { continue }
    change = relative_change(layer, tick, length, ticks[at])
    rows.push([
      "",
      numbered_range(first, at),
      span.milliseconds_for_column(length, layer.unit),
      span.milliseconds_for_column(ticks[at], tick),
      "{ticks[at]}",
      if change == 0.0 { "" } else { signed_percent(change) },
    ])

    first = at + 1
  }

  unicode.format_table(rows, [:left, :left, :right, :right, :right, :right])
}

// Says that nothing fits, and then what's in the way. The limit is rounded down and a time that's
// past it up, so that the two never look equal.
pub fn describe_no_fit(scene: Scene, cause: NoFit) -> Text {
  reasons: List<Text> = match cause {
    :layers_blocked(blocked) =>
      blocked.map(each => describe_obstacle(scene.layers[each.layer], each.obstacle, scene.tick))
    :locked_layers_clash(layers) => [
      "The locked layers alone take {wait_for(layers, scene)} to repeat. "
        + "Raise the limit, or unlock one.",
    ]
    :rigid_layers_clash(layers) => [
      "The layers that can't stretch take {wait_for(layers, scene)} to repeat. "
        + "Raise the limit, or let one stretch.",
    ]
    :layers_clash(held_back) => describe_clash(held_back, scene)
  }

  limit = Span.of(1, scene.limit).rounded_text(:down)
  var text = "no length up to {limit} fits everyone's allowed stretch"
  for reason in reasons { text.add("\n  {reason}") }
  text
}

// The line that follows those reasons, if uneven passes would fit in `length` ticks.
pub fn suggest_uneven(length: Int, tick: Seconds) -> Text {
  "\n  With --uneven, it would repeat every {Span.of(length, tick)}."
}

fn describe_obstacle(layer: Layer, obstacle: Obstacle, tick: Seconds) -> Text {
  drawn = Span.of(layer.frames.sum(), layer.unit)
  ticks = "ticks of {Span.of(1, tick)}"
  reason = match obstacle {
    :locked_between_ticks(frame) => {
      length = Span.of(layer.frames[frame], layer.unit)
      "frame {frame + 1} lasts {length}, which can't be made of whole {ticks}. Try another tick."
    }
    :no_whole_period =>
      "its loop of {drawn} can't be made of whole {ticks}. Try a finer tick, or more stretch."
    :more_frames_than_ticks =>
      "its loop of {drawn} has too few {ticks} to give one to each frame. Try a finer tick."
    :slack_leaves_no_period(faults) =>
      "once its other frames are made of whole {ticks}, {describe_slack(layer, faults)}. "
        + "Try another slack frame, more stretch or a finer tick."
    :longer_than_limit =>
      "its loop of {drawn.rounded_text(:up)} can't be played once within the limit."
    :longer_than_limit_in_ticks =>
      "its loop of {drawn} passes the limit once it's made of whole {ticks}. "
        + "Try a longer limit, or a finer tick."
    :more_frames_than_limit => "the limit has too few {ticks} to give one to each frame. "
      + "Try a finer tick, or a longer limit."
    :slack_prevents_shrinking =>
      "to fit within the limit, {describe_slack(layer, SlackFaults { too_short: true })}. "
        + "Try another slack frame, or a longer limit."
  }

  about_layer(layer, reason)
}

fn about_layer(layer: Layer, reason: Str) -> Text {
  "{layer.name} ({allowance(layer.stretch)}): {reason}"
}

fn describe_slack(layer: Layer, faults: SlackFaults) -> Text {
  slack = layer.slack else panic("only a slack frame has these faults")
  is_shortest = layer.frames.min() == layer.frames[slack]
  var outcomes = List<Str>()
  if faults.too_short {
    outcomes.push(
      if is_shortest { "get no tick" } else { "be shorter than a frame that was drawn shorter" }
    )
  }

  if faults.too_long {
    outcomes.push("be longer than a frame that was drawn longer")
  }

  "slack frame {slack + 1} would {outcomes.join(", or ")}"
}

// Says how long the layers at these positions take to repeat as drawn.
fn wait_for(layers: [Size], scene: Scene) -> Text {
  span.repeat_time(layers.map(at => scene.layers[at])).rounded_text(:up)
}

fn describe_clash(held_back: [HeldBack], scene: Scene) -> List<Text> {
  var lines: List<Text> = [
    "Each layer fits by itself, but not all together. Try a longer limit, more stretch or a finer tick.",
  ]

  for held in held_back {
    layer = scene.layers[held.layer]
    reason = "it can't use all of that stretch, since {describe_slack(layer, held.faults)}."
    lines.push(about_layer(layer, reason))
  }

  lines
}

fn allowance(stretch: Stretch) -> Text {
  match stretch {
    :locked => "locked"
    :up_to(share) => "may stretch {F64(share.numerator * 100) / F64(share.denominator)}%"
  }
}

fn signed_percent(change: F64) -> Text {
  "{if change < 0.0 { "-" } else { "+" }}{(change.abs() * 100.0).to_fixed(2)}%"
}

// Returns how much longer `ticks` is than `length` of the layer's units, as 0.05 for 5% longer.
// It's 0 only if they're exactly the same.
fn relative_change(layer: Layer, tick: Seconds, length: Int, ticks: Int) -> F64 {
  steps = steps_for(layer, tick)
  drawn = length * steps.per_unit
  F64(ticks * steps.per_tick - drawn) / F64(drawn)
}
