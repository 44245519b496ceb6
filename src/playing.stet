// Decides whether a set of writes can interrupt a path that's marked as playing.
import ./setup { Channel, Gain, Setup, SignalPath }

// Pulling a fader down this far stops the music as surely as a mute does.
const inaudible: Gain = -60

pub data Interruption { channel: Text }

// The channel at `at` passes on the signal from the one before it.
spec fn plays_at(channels: Setup, path: [Text], at: Int) -> Bool {
  0 <= at < path.size
    and channels.get(path[at]) is some(channel)
    and not channel.muted
    and channel.gain > inaudible
    and (at == 0
      or (channel.from.get(path[at - 1]) is some(send)
        and not send.muted
        and send.gain > inaudible))
}

// Each channel is either as it was or as it's written.
pub spec fn is_mix(actual: Setup, present: Setup, writes: Setup) -> Bool {
  every name, channel in present {
    actual.get(name) is some(mixed) and (mixed == channel or writes.get(name) == mixed)
  }
}

// The path is unbroken in every mix of the present settings and the written ones.
pub spec fn keeps_playing(present: Setup, writes: Setup, path: [Text]) -> Bool {
  every actual: Setup {
    if is_mix(actual, present, writes) {
      every at in 0..path.size { plays_at(actual, path, at) }
    }
  }
}

// Fails unless the path plays now, and will whichever of the writes take effect.
pub fn check(present: Setup, writes: Setup, path: [Text]) {
  claim if succeeds { keeps_playing(present, writes, path) }

  for at, name in path {
    invariant every done in 0..at {
      plays_at(present, path, done) and (not writes.has(path[done]) or plays_at(writes, path, done))
    }

    channel = present.get(name) else fail Interruption { channel: name }
    if not carries(channel, path[..at]) { fail Interruption { channel: name } }
    if writes.get(name) is some(written) and not carries(written, path[..at]) {
      fail Interruption { channel: name }
    }
  }
}

fn carries(channel: Channel, earlier: [Text]) -> Bool {
  if channel.muted or channel.gain <= inaudible { return false }
  source = earlier.last() else return true
  channel.from.get(source) is some(send) and not send.muted and send.gain > inaudible
}

// For each channel on a playing path, the sources that it plays from.
pub fn sources_by_channel(paths: [SignalPath]) -> Map<Text, Set<Text>> {
  var sources = Map<Text, Set<Text>>()
  for path in paths {
    for at, name in path {
      sources.get_or_insert(name, Set()).extend(path[..at].last_items(1))
    }
  }

  sources
}
