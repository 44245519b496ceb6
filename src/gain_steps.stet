// The gains that devices can take.
import ./setup { Channel, Decibels, Gain, Send, Setup, device_of }

pub type GainStep = Decibels where 0.01 <= it <= 10

// By device. Its channels' gains, and those of the sends into them, are multiples of its step.
pub type GainSteps = Map<Text, GainStep>

// A device that isn't listed takes any hundredth of a decibel.
pub fn step_of(steps: GainSteps, channel: Str) -> GainStep {
  steps.get(device_of(channel)) else 0.01
}

// The show with each gain at its device's nearest step. A gain that the device has now is left
// alone, so that a show that was just saved changes nothing.
pub fn rounded(show: Setup, present: Setup, steps: GainSteps) -> Setup {
  claim every name, _ in result { show.has(name) }
  claim every name, channel in show {
    result.get(name) is some(made)
      and is_rounded_channel(made, channel, present.get(name), step_of(steps, name))
  }

  var channels = Map<Text, Channel>()
  for name, channel in show {
    channels[name] = rounded_channel(channel, present.get(name), step_of(steps, name))
  }

  channels
}

// `made` has the channel's sends and mutes, and only its gains are rounded.
spec fn is_rounded_channel(
  made: Channel,
  channel: Channel,
  present: Channel?,
  step: GainStep,
) -> Bool {
  made.muted == channel.muted
    and is_rounded(made.gain, channel.gain, present?.gain, step)
    and (every source, _ in made.from { channel.from.has(source) })
    and every source, send in channel.from {
      made.from.get(source) is some(own)
        and own.muted == send.muted
        and is_rounded(own.gain, send.gain, present?.from.get(source)?.gain, step)
    }
}

spec fn is_rounded(made: Gain, gain: Gain, present: Gain?, step: GainStep) -> Bool {
  if present == gain { made == gain } else { is_nearest(made.units, gain.units, step.units) }
}

// It's a multiple of the step. The one below is further from the gain and the one above is no
// nearer, unless they're beyond 1000 dB.
spec fn is_nearest(made: Int, gain: Int, step: Int) -> Bool {
  step > 0
    and made % step == 0
    and (2 * (made - gain) < step or (made - step < -100_000 and made - gain < step))
    and (2 * (gain - made) <= step or (made + step > 100_000 and gain - made < step))
}

fn rounded_channel(channel: Channel, present: Channel?, step: GainStep) -> Channel {
  claim is_rounded_channel(result, channel, present, step)

  var from = Map<Text, Send>()
  for source, send in channel.from {
    gain = rounded_gain(send.gain, present?.from.get(source)?.gain, step)
    from[source] = Send { ..send, gain }
  }

  Channel { gain: rounded_gain(channel.gain, present?.gain, step), muted: channel.muted, from }
}

fn rounded_gain(gain: Gain, present: Gain?, step: GainStep) -> Gain {
  claim is_rounded(result, gain, present, step)

  if present == gain { gain } else { nearest(gain, step) }
}

// A tie goes to the lower gain. Near 1000 dB either way, only one of the two steps may be a gain.
fn nearest(gain: Gain, step: GainStep) -> Gain {
  claim never panics
  claim is_nearest(result.units, gain.units, step.units)

  // A device that takes this gain already gets just what the show says.
  claim if gain.units % step.units == 0 { result == gain }

  below = Decibels.units(gain.units.floor_div(step.units) * step.units)
  above = below + step
  (nearer, other) = if gain - below <= above - gain { (below, above) } else { (above, below) }
  Gain.of(nearer) else Gain.of(other) else panic("one of them is between the gain and 0 dB")
}

// Once a device has a rounded gain, the same show gives it that gain again.
pub proof fn rounds_the_same_again(gain: Gain, present: Gain?, step: GainStep) {
  claim rounded_gain(gain, rounded_gain(gain, present, step), step)
    == rounded_gain(gain, present, step)
}

// Whether each gain is a multiple of the step, or is the same in one of the `known` settings.
pub fn keeps_to(channel: Channel, step: GainStep, known: [Channel]) -> Bool {
  claim if result { is_on_steps(channel, step, known) }

  (channel.gain.units % step.units == 0 or known.any(other => other.gain == channel.gain))
    and channel.from.all((source, send) => {
      send.gain.units % step.units == 0
        or known.any(other => other.from.get(source)?.gain == send.gain)
    })
}

pub spec fn is_on_steps(channel: Channel, step: GainStep, known: [Channel]) -> Bool {
  (channel.gain.units % step.units == 0 or any other in known { other.gain == channel.gain })
    and every source, send in channel.from {
      send.gain.units % step.units == 0 or any other in known {
        other.from.get(source) is some(same) and same.gain == send.gain
      }
    }
}
