// Decides whether a set of writes can interrupt a path that's marked as playing.
import ./safety { total_gain }
import ./setup { Channel, Decibels, Gain, Setup, SignalPath }

// Pulling a fader down this far stops the music as surely as a mute does, and so does sharing the
// cut among several faders.
const inaudible: Gain = -60

pub type Interruption = broken(channel: Text) | too_quiet(SignalPath, Decibels)

// The channel at `at` passes on the signal from the one before it.
spec fn plays_at(channels: Setup, path: [Text], at: Int) -> Bool {
  0 <= at < path.size
    and channels.get(path[at]) is some(channel)
    and not channel.muted
    and channel.gain > inaudible
    and (at == 0
      or (channel.from.get(path[at - 1]) is some(send)
        and not send.muted
        and send.gain > inaudible))
}

// The path is unbroken, and can be heard at its end.
spec fn plays(channels: Setup, path: [Text]) -> Bool {
  (every at in 0..path.size { plays_at(channels, path, at) })
    and total_gain(channels, path) > inaudible.units
}

// `mixed` passes all that both of the others do, at no less than the lower of their levels.
spec fn is_no_quieter(mixed: Channel, before: Channel, after: Channel) -> Bool {
  if not before.muted and not after.muted {
    not mixed.muted
      and mixed.gain >= min(before.gain, after.gain)
      and every source, send in before.from {
        if not send.muted and after.from.get(source) is some(next) and not next.muted {
          mixed.from.get(source) is some(kept)
            and not kept.muted
            and kept.gain >= min(send.gain, next.gain)
        }
      }
  }
}

// Each level is as it was, or as it's written, or on its way from one to the other.
pub spec fn is_mix(actual: Setup, present: Setup, writes: Setup) -> Bool {
  every name, before in present {
    actual.get(name) is some(mixed) and is_no_quieter(mixed, before, writes.get(name) else before)
  }
}

// The path plays in every mix of the present settings and the written ones.
pub spec fn keeps_playing(present: Setup, writes: Setup, path: [Text]) -> Bool {
  every actual: Setup {
    if is_mix(actual, present, writes) { plays(actual, path) }
  }
}

// Fails unless the path plays now, and will whichever of the writes take effect.
pub fn check(present: Setup, writes: Setup, path: [Text]) {
  claim if succeeds { keeps_playing(present, writes, path) }

  var lowest: Decibels = 0
  for at, name in path {
    invariant every actual: Setup {
      if is_mix(actual, present, writes) {
        (every done in 0..at { plays_at(actual, path, done) })
          and total_gain(actual, path[..at]) >= lowest.units
      }
    }

    before = present.get(name) else fail Interruption.broken(name)
    after = writes.get(name) else before
    if not carries(before, path[..at]) or not carries(after, path[..at]) {
      fail Interruption.broken(name)
    }

    lowest += min(before.gain, after.gain)
    if path[..at].last() is some(source) {
      lowest += min(before.from[source].gain, after.from[source].gain)
    }
  }

  if lowest <= inaudible { fail Interruption.too_quiet(path, lowest) }
}

fn carries(channel: Channel, earlier: [Text]) -> Bool {
  if channel.muted or channel.gain <= inaudible { return false }
  source = earlier.last() else return true
  channel.from.get(source) is some(send) and not send.muted and send.gain > inaudible
}

// For each channel on a playing path, the sources that it plays from.
pub fn sources_by_channel(paths: [SignalPath]) -> Map<Text, Set<Text>> {
  var sources = Map<Text, Set<Text>>()
  for path in paths {
    for at, name in path {
      sources.get_or_insert(name, Set()).extend(path[..at].last_items(1))
    }
  }

  sources
}
