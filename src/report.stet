// Puts a fit into words.
import unicode
import ./fit { Fit, FittedLayer }
import ./scene { Layer, Scene, Stretch }
import ./span { Span }
import ./timing
import ./units { Seconds }

pub fn describe_fit(scene: Scene, fitted: Fit) -> Text {
  ticks = "{fitted.length.with_noun("tick")} of {Span.of(1, scene.tick)}"
  var text = "As drawn, the scene repeats every {span.repeat_time(scene.layers)}.\n"
  text.add("Fitted, it repeats every {Span.of(fitted.length, scene.tick)} ({ticks}).\n")
  for at, layer in scene.layers {
    text.add("\n{layer_heading(layer, fitted.layers[at], scene.tick)}\n")
    text.add(frame_table(layer, fitted.layers[at].ticks, scene.tick))
  }

  text
}

fn layer_heading(layer: Layer, fitted: FittedLayer, tick: Seconds) -> Text {
  drawn = layer.frames.sum()
  period = fitted.ticks.sum()
  loops = "{layer.name}: {fitted.loops.with_noun("loop")} of {Span.of(period, tick)}"
  change = timing.relative_change(layer, tick, drawn, period)
  if change == 0.0 { return "{loops} ({allowance(layer.stretch)})" }
  "{loops}, was {Span.of(drawn, layer.unit)} ({signed_percent(change)}, {allowance(layer.stretch)})"
}

// Neighboring frames with the same timing share a row.
fn frame_table(layer: Layer, ticks: [Int], tick: Seconds) -> Text {
  var rows: List<List<Text>> = [["", "frame", "was ms", "now ms", "ticks", "change"]], first = 0
  for at, length in layer.frames {
    if layer.frames.get(at + 1) == length and ticks[at + 1] == ticks[at] { continue }
    change = timing.relative_change(layer, tick, length, ticks[at])
    rows.push([
      "",
      if first == at { "{at + 1}" } else { "{first + 1}-{at + 1}" },
      Span.of(length, layer.unit).milliseconds(),
      Span.of(ticks[at], tick).milliseconds(),
      "{ticks[at]}",
      if change == 0.0 { "" } else { signed_percent(change) },
    ])

    first = at + 1
  }

  unicode.format_table(rows, [:left, :left, :right, :right, :right, :right])
}

fn allowance(stretch: Stretch) -> Text {
  match stretch {
    :locked => "locked"
    :up_to(share) => "may stretch {F64(share.numerator * 100) / F64(share.denominator)}%"
  }
}

fn signed_percent(change: F64) -> Text {
  "{if change < 0.0 { "-" } else { "+" }}{(change.abs() * 100.0).to_fixed(2)}%"
}
