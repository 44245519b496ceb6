// Decides whether a set of writes can interrupt a path that's marked as playing.
import ./safety { total_gain }
import ./setup { Channel, Decibels, Gain, Setup, SignalPath }

// Pulling a fader down this far stops the music as surely as a mute does, and so does sharing the
// cut among several faders.
pub const inaudible: Gain = -60

pub type Interruption = broken(channel: Text) | too_quiet(SignalPath, Decibels)

// The channel at `at` passes on the signal from the one before it.
spec fn plays_at(channels: Setup, path: [Text], at: Int) -> Bool {
  0 <= at < path.size
    and channels.get(path[at]) is some(channel)
    and not channel.muted
    and channel.gain > inaudible
    and (at == 0
      or (channel.from.get(path[at - 1]) is some(send)
        and not send.muted
        and send.gain > inaudible))
}

// The path is unbroken, and can be heard at its end.
spec fn plays(channels: Setup, path: [Text]) -> Bool {
  (every at in 0..path.size { plays_at(channels, path, at) })
    and total_gain(channels, path) > inaudible.units
}

// The gain of a channel's send from the last of the `earlier` ones, or none if they're cut off.
spec fn send_gain(channel: Channel, earlier: [Text]) -> Gain? {
  if channel.muted { return none }
  source = earlier.last() else return 0
  send = try channel.from.get(source)
  if send.muted { none } else { send.gain }
}

// If both `before` and `after` pass on the signal, so does `mixed`, at no less than their lower
// levels.
spec fn is_no_quieter(mixed: Channel, before: Channel, after: Channel, earlier: [Text]) -> Bool {
  if send_gain(before, earlier) is some(from) and send_gain(after, earlier) is some(to) {
    send_gain(mixed, earlier) is some(level)
      and level >= min(from, to)
      and mixed.gain >= min(before.gain, after.gain)
  }
}

// Each level on the path is as it was, or as it's written, or on its way from one to the other.
spec fn is_mix(actual: Setup, present: Setup, writes: Setup, path: [Text]) -> Bool {
  every at, name in path {
    if present.get(name) is some(before) {
      actual.get(name) is some(mixed)
        and is_no_quieter(mixed, before, writes.get(name) else before, path[..at])
    }
  }
}

// The path plays in every mix of the present settings and the written ones.
pub spec fn keeps_playing(present: Setup, writes: Setup, path: [Text]) -> Bool {
  every actual: Setup {
    if is_mix(actual, present, writes, path) { plays(actual, path) }
  }
}

// The writes don't mute or turn down anything on the path.
pub spec fn lowers_nothing(present: Setup, writes: Setup, path: [Text]) -> Bool {
  every at, name in path {
    if present.get(name) is some(before) and writes.get(name) is some(after) {
      is_no_quieter(after, before, before, path[..at])
    }
  }
}

// Fails unless the path plays now, and will whichever of the writes take effect.
pub fn check(present: Setup, writes: Setup, path: [Text]) {
  claim if succeeds { keeps_playing(present, writes, path) }

  var lowest: Decibels = 0
  for at, name in path {
    invariant every actual: Setup {
      if is_mix(actual, present, writes, path) {
        (every done in 0..at { plays_at(actual, path, done) })
          and total_gain(actual, path[..at]) >= lowest.units
      }
    }

    before = present.get(name) else fail Interruption.broken(name)
    after = writes.get(name) else before
    if not carries(before, path[..at]) or not carries(after, path[..at]) {
      fail Interruption.broken(name)
    }

    lowest += min(before.gain, after.gain)
    if path[..at].last() is some(source) {
      lowest += min(before.from[source].gain, after.from[source].gain)
    }
  }

  if lowest <= inaudible { fail Interruption.too_quiet(path, lowest) }
}

fn carries(channel: Channel, earlier: [Text]) -> Bool {
  if channel.muted or channel.gain <= inaudible { return false }
  source = earlier.last() else return true
  channel.from.get(source) is some(send) and not send.muted and send.gain > inaudible
}

// Whether the writes might take anything from the path.
pub fn may_lower(present: Setup, writes: Setup, path: [Text]) -> Bool {
  claim result or lowers_nothing(present, writes, path)

  for at, name in path {
    before = present.get(name) else continue
    after = writes.get(name) else continue
    if before.muted { continue }
    if after.muted or after.gain < before.gain { return true }

    source = path[..at].last() else continue
    send = before.from.get(source) else continue
    next = after.from.get(source) else return true
    if not send.muted and (next.muted or next.gain < send.gain) { return true }
  }

  false
}

// For each channel on a playing path, the sources that it plays from.
pub fn sources_by_channel(paths: [SignalPath]) -> Map<Text, Set<Text>> {
  claim lists_only(result, paths)

  var sources = Map<Text, Set<Text>>()
  for path in paths {
    for at, name in path {
      sources.get_or_insert(name, Set()).extend(path[..at].last_items(1))
    }
  }

  sources
}

// Each of these channels and sends is on one of the paths.
pub spec fn lists_only(sources: Map<Text, Set<Text>>, paths: [SignalPath]) -> Bool {
  every name, from in sources {
    (any path in paths { path.has(name) }) and every source in from {
      any path in paths {
        any at in 1..path.size { path[at - 1] == source and path[at] == name }
      }
    }
  }
}
