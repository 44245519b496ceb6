// What a changeover has to keep to.
import ./gain_steps { GainSteps }
import ./setup { Gain, SignalPath }

// `unplugged` names devices that others may still have sends from, but that carry no signal.
pub data Rules {
  limit: Gain,
  playing: List<SignalPath> = [],
  unplugged: List<Text> = [],
  gain_steps: GainSteps = Map(),

  // Whether a show may give a channel a new silent send from a source that no device has.
  may_add_dead_cables: Bool = false,
}
