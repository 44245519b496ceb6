// Changes the levels that a channel has on playing paths: its own gain, and the gains of its sends
// from the sources in `playing_from`.
import ./muting { keeps_common }
import ./setup { Channel, Gain, Send }

// The two have the same sends and mutes, and the same gains apart from those on playing paths.
pub spec fn differ_only_in_levels(
  first: Channel,
  second: Channel,
  playing_from: Set<Text>?,
) -> Bool {
  first.muted == second.muted
    and (first.gain == second.gain or playing_from is not none)
    and (every source, _ in first.from { second.from.has(source) })
    and every source, send in second.from {
      first.from.get(source) is some(own)
        and own.muted == send.muted
        and (own.gain == send.gain or (playing_from is some(sources) and sources.has(source)))
    }
}

// Returns `channel` with the levels of `other`.
pub fn copied(channel: Channel, other: Channel, playing_from: Set<Text>) -> Channel {
  claim differ_only_in_levels(result, channel, playing_from)
  claim keeps_common(result, other, channel)

  var from = Map<Text, Send>()
  for source, send in channel.from {
    invariant every done, own in from {
      channel.from.get(done) is some(before) and (own == before or other.from.get(done) != before)
    }

    from[source] = if playing_from.has(source) and other.from.get(source) is some(level) {
      Send { ..send, gain: level.gain }
    } else {
      send
    }
  }

  Channel { gain: other.gain, muted: channel.muted, from }
}

// Returns `channel` with the levels of `next`, except for those that have already reached `goal`.
pub fn advanced(
  channel: Channel,
  next: Channel,
  goal: Channel,
  playing_from: Set<Text>,
) -> Channel {
  claim differ_only_in_levels(result, channel, playing_from)
  claim keeps_common(result, channel, goal)

  var from = Map<Text, Send>()
  for source, send in channel.from {
    is_moving = playing_from.has(source) and goal.from.get(source) != send
    from[source] = if is_moving and next.from.get(source) is some(level) {
      Send { ..send, gain: level.gain }
    } else {
      send
    }
  }

  Channel {
    gain: if channel.gain == goal.gain { goal.gain } else { next.gain },
    muted: channel.muted,
    from,
  }
}

// Chooses each level from its values in the two channels, which have to have the same sends.
pub fn combined(first: Channel, last: Channel, choose: fn(Gain, Gain) -> Gain) -> Channel {
  var from = Map<Text, Send>()
  for source, send in first.from {
    from[source] = Send { gain: choose(send.gain, last.from[source].gain) }
  }

  Channel { gain: choose(first.gain, last.gain), from }
}
