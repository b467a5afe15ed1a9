// Works out how many ticks each frame of a pass gets.
part proofs/sharing

import ./dealing { is_fair }
import ./periods { allows_period, sums_agree }
import ./rules {
  Precision, allows, disruption, favors_longer_frames, frame_disruption, is_gentlest, keeps_rank,
  keeps_rhythm, spaces_spare_ticks,
}
import ./scene { Layer }
import ./slack { slack_timing_is_gentlest, ticks_with_slack }
import ./spacing
import ./steps { steps_for }
import ./units { Seconds, Term }

// Returns the ticks of each frame, for one of the periods that the layer allows.
pub fn frame_ticks(layer: Layer, tick: Seconds, period: Int) -> List<Int> {
  proved require allows_period(layer, tick, period)
  claim allows(layer, tick, result) and result.sum() == period
  claim is_gentlest(layer, tick, result) and keeps_rank(layer, result)
  claim if layer.slack is none { keeps_rhythm(layer, result) }
  claim if layer.slack is none { favors_longer_frames(layer, tick, result) }
  claim if layer.slack is none { spaces_spare_ticks(layer.frames, result) }

  steps = steps_for(layer, tick)
  if layer.slack is some(slack) {
    ticks = ticks_with_slack(layer.frames, slack, steps, period)
    proof slack_timing_is_gentlest(layer, tick, slack, ticks)
    return ticks
  }

  ticks = match layer.stretch {
    :locked => {
      exact = layer.frames.map(length => Int(length * steps.per_unit / steps.per_tick))
      proof sums_agree(exact, layer.frames, steps.per_tick, steps.per_unit)
      proof exact_is_fair(layer, tick, exact)
      proof spacing.none_to_space(layer.frames, exact)
      exact
    }
    :up_to(_) => dealing.share_out(layer.frames, period)
  }

  proof fair_is_gentlest(layer, tick, ticks)
  ticks
}
