// The gains that devices can take.
import ./setup { Channel, Decibels, Gain, Send, Setup, device_of }

pub type GainStep = Decibels where 0.01 <= it <= 10

// By device. Its channels' gains, and those of the sends into them, are multiples of its step.
pub type GainSteps = Map<Text, GainStep>

// A device that isn't listed takes any hundredth of a decibel.
pub fn step_of(steps: GainSteps, channel: Str) -> GainStep {
  steps.get(device_of(channel)) else 0.01
}

// The show with each gain at its device's nearest step. A gain that the device has now is left
// alone, so that a show that was just saved changes nothing.
pub fn rounded(show: Setup, present: Setup, steps: GainSteps) -> Setup {
  var channels = Map<Text, Channel>()
  for name, channel in show {
    channels[name] = rounded_channel(channel, present.get(name), step_of(steps, name))
  }

  channels
}

fn rounded_channel(channel: Channel, present: Channel?, step: GainStep) -> Channel {
  var from = Map<Text, Send>()
  for source, send in channel.from {
    gain = rounded_gain(send.gain, present?.from.get(source)?.gain, step)
    from[source] = Send { ..send, gain }
  }

  Channel { gain: rounded_gain(channel.gain, present?.gain, step), muted: channel.muted, from }
}

fn rounded_gain(gain: Gain, present: Gain?, step: GainStep) -> Gain {
  if present == gain { gain } else { nearest(gain, step) }
}

// A tie goes to the lower gain. Near 1000 dB either way, only one of the two steps may be a gain.
fn nearest(gain: Gain, step: GainStep) -> Gain {
  below = Decibels.units(gain.units.floor_div(step.units) * step.units)
  above = below + step
  (nearer, other) = if gain - below <= above - gain { (below, above) } else { (above, below) }
  Gain.of(nearer) else Gain.of(other) else panic("one of them is between the gain and 0 dB")
}

// Whether each gain is a multiple of the step, or is the same in one of the `known` settings.
pub fn keeps_to(channel: Channel, step: GainStep, known: [Channel]) -> Bool {
  (channel.gain.units % step.units == 0 or known.any(other => other.gain == channel.gain))
    and channel.from.all((source, send) => {
      send.gain.units % step.units == 0
        or known.any(other => other.from.get(source)?.gain == send.gain)
    })
}
