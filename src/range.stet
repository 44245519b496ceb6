// How far a playing path's total gain may stray while a show is loaded.
import ./safety { total_gain }
import ./setup { Decibels, Gain, Setup, SignalPath }

// How far below the lower of its old and new totals a path may go.
pub const max_dip: Gain = 3

spec fn is_between(level: Gain, first: Gain, second: Gain) -> Bool {
  min(first, second) <= level <= max(first, second)
}

// The levels at that place on the path are as they were, or as they're written, or on their way.
spec fn is_gliding_at(actual: Setup, present: Setup, writes: Setup, path: [Text], at: Int) -> Bool {
  if not 0 <= at < path.size { return false }
  mixed = actual.get(path[at]) else return false
  before = present.get(path[at]) else return false
  after = writes.get(path[at]) else before
  is_between(mixed.gain, before.gain, after.gain)
    and (at == 0
      or (mixed.from.get(path[at - 1]) is some(send)
        and before.from.get(path[at - 1]) is some(from)
        and after.from.get(path[at - 1]) is some(to)
        and is_between(send.gain, from.gain, to.gain)))
}

// However far each write has got, the path's total is at most 3 dB below the lower of its totals in
// the original and wanted setups, and isn't above the higher.
pub spec fn stays_in_range(
  present: Setup,
  writes: Setup,
  original: Setup,
  wanted: Setup,
  path: [Text],
) -> Bool {
  every actual: Setup {
    if every at in 0..path.size { is_gliding_at(actual, present, writes, path, at) } {
      min(total_gain(original, path), total_gain(wanted, path)) - 300
        <= total_gain(actual, path)
        <= max(total_gain(original, path), total_gain(wanted, path))
    }
  }
}

// The path may reach a total that's out of its range.
pub data Stray { path: SignalPath, total: Decibels }

// Fails unless the path keeps to its range, whichever of the writes take effect. It has to be
// patched from end to end in all of these setups.
pub fn check(present: Setup, writes: Setup, original: Setup, wanted: Setup, path: [Text]) {
  claim if succeeds { stays_in_range(present, writes, original, wanted, path) }

  var lowest: Decibels = 0, highest: Decibels = 0
  for at, name in path {
    invariant every actual: Setup {
      if every done in 0..at { is_gliding_at(actual, present, writes, path, done) } {
        lowest.units <= total_gain(actual, path[..at]) <= highest.units
      }
    }

    before = present[name]
    after = writes.get(name) else before
    lowest += min(before.gain, after.gain)
    highest += max(before.gain, after.gain)
    if path[..at].last() is some(source) {
      lowest += min(before.from[source].gain, after.from[source].gain)
      highest += max(before.from[source].gain, after.from[source].gain)
    }
  }

  (first, last) = (total(original, path), total(wanted, path))
  if lowest < min(first, last) - max_dip { fail Stray { path, total: lowest } }
  if highest > max(first, last) { fail Stray { path, total: highest } }
}

pub fn total(channels: Setup, path: [Text]) -> Decibels {
  claim result.units == total_gain(channels, path)

  var sum: Decibels = 0
  for at, name in path {
    sum += channels[name].gain
    if path[..at].last() is some(source) { sum += channels[name].from[source].gain }
  }

  sum
}
