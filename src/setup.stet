// The routing and levels of a rig, as its devices and the show files describe them.
import json { Json }

// Far wider than any real fader or preamp, and narrow enough that a path's total can't overflow.
pub type Decibels = Decimal(2)
pub type Gain = Decibels where -1000 <= it <= 1000

// One channel's feed into another.
pub data Send is Json { gain: Gain = 0, muted: Bool = false }

// An input, a bus or an output. It sums its sends, and then applies its own gain and mute.
// `from` is keyed by each source's full name, such as "stage/vocal".
pub data Channel is Json { gain: Gain = 0, muted: Bool = false, from: Map<Text, Send> = Map() }

// Channels by their full names. A source that isn't among them carries no signal.
pub type Setup = Map<Text, Channel>

// The names of channels, in the order that a signal passes through them.
pub type SignalPath = List<Text>

// The sources whose sends aren't muted, whether or not the channel itself is.
pub fn Channel.open_sources(self) -> List<Text> {
  claim every source, send in @from { send.muted or result.has(source) }

  @from.filter_map((source, send) => if send.muted { none } else { source })
}

// A full name is a device's name, a slash, and the name that the device has for the channel.
pub fn device_of(name: Str) -> Str {
  claim not result.has('/') and name.starts_with(result)
  claim result.size == name.size or name[result.size] == '/'

  name.cut('/').0
}
