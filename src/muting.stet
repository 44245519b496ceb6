// Chooses where to mute.
//
// A setting is muted while it changes, so that it's read back before anyone hears it. Each mute is
// as narrow as it can be: a changed send is muted by itself, and a whole channel only if its own
// gain or mute changes. So the only paths that go quiet are those that the show changes.
import ./safety { is_no_louder }
import ./setup { Channel, Send }

// Returns `channel` with whatever differs from `other` muted.
//
// `playing_from` is none unless the channel is on a playing path. Such a channel, and its sends
// from those sources, can't be muted, so they take the lower of their two levels.
pub fn hush(channel: Channel, other: Channel, playing_from: Set<Text>?) -> Channel {
  // Whatever is still heard is part of both setups.
  claim is_no_louder(result, channel) and is_no_louder(result, other)

  // Nothing else about the channel changes.
  claim is_muted_form(result, channel, playing_from)

  // What the two have in common is left alone.
  claim keeps_common(result, channel, other)

  // What's playing isn't muted.
  claim if playing_from is some(sources) and not channel.muted and not other.muted {
    not result.muted and every source, send in channel.from {
      if sources.has(source)
          and not send.muted
          and other.from.get(source) is some(next)
          and not next.muted {
        result.from.get(source) is some(kept) and not kept.muted
      }
    }
  }

  if channel.muted or other.muted or (channel.gain != other.gain and playing_from is none) {
    return Channel { ..channel, muted: true }
  }

  var from = Map<Text, Send>()
  for source, send in channel.from {
    is_playing = playing_from is some(sources) and sources.has(source)
    from[source] = hush_send(send, other.from.get(source), is_playing)
  }

  Channel { gain: min(channel.gain, other.gain), from }
}

// Whether whatever differs from `other` is muted already.
pub fn is_hushed(channel: Channel, other: Channel, playing_from: Set<Text>?) -> Bool {
  claim every quiet: Channel {
    if result and is_no_louder(quiet, channel) { is_no_louder(quiet, other) }
  }

  hush(channel, other, playing_from) == channel
}

// Whether `goal` unmutes the channel, or lets one of its muted sends be heard.
pub fn has_mute_to_lift(channel: Channel, goal: Channel) -> Bool {
  if goal.muted { return false }
  channel.muted or channel.from.any((source, send) => {
    send.muted and goal.from.get(source) is some(next) and not next.muted
  })
}

// Whether `write` mutes the channel, or one of the sends that can be heard in it.
pub fn sets_mute(channel: Channel, write: Channel) -> Bool {
  if channel.muted { return false }
  write.muted or write.from.any((source, send) => {
    send.muted and channel.from.get(source) is some(before) and not before.muted
  })
}

// If both channels are unmuted at one gain, so is `kept`, and it has the sends that they share.
pub spec fn keeps_common(kept: Channel, channel: Channel, other: Channel) -> Bool {
  if not channel.muted and not other.muted and channel.gain == other.gain {
    not kept.muted and kept.gain == channel.gain and every source, send in channel.from {
      if other.from.get(source) == send { kept.from.get(source) == send }
    }
  }
}

// `quiet` has the same sends and gains as `full`, and differs only by having more mutes, or lower
// levels on a playing path.
pub spec fn is_muted_form(quiet: Channel, full: Channel, playing_from: Set<Text>?) -> Bool {
  (quiet.muted or not full.muted)
    and (quiet.gain == full.gain or (playing_from is not none and quiet.gain < full.gain))
    and (every source, _ in quiet.from { full.from.has(source) })
    and every source, send in full.from {
      quiet.from.get(source) is some(own)
        and (own.muted or not send.muted)
        and (own.gain == send.gain
          or (playing_from is some(sources) and sources.has(source) and own.gain < send.gain))
    }
}

fn hush_send(send: Send, other: Send?, is_playing: Bool) -> Send {
  if other is some(next) and not next.muted and (next.gain == send.gain or is_playing) {
    Send { ..send, gain: min(send.gain, next.gain) }
  } else {
    Send { ..send, muted: true }
  }
}
