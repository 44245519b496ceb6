// How far a playing path's total gain may stray while a show is loaded.
import ./safety { total_gain }
import ./setup { Gain, Setup }

// How far below the lower of its old and new totals a path may go.
pub const max_dip: Gain = 3

spec fn is_between(level: Gain, first: Gain, second: Gain) -> Bool {
  min(first, second) <= level <= max(first, second)
}

// The levels at that place on the path are as they were, or as they're written, or on their way.
spec fn is_gliding_at(actual: Setup, present: Setup, writes: Setup, path: [Text], at: Int) -> Bool {
  if not 0 <= at < path.size { return false }
  mixed = actual.get(path[at]) else return false
  before = present.get(path[at]) else return false
  after = writes.get(path[at]) else before
  is_between(mixed.gain, before.gain, after.gain)
    and (at == 0
      or (mixed.from.get(path[at - 1]) is some(send)
        and before.from.get(path[at - 1]) is some(from)
        and after.from.get(path[at - 1]) is some(to)
        and is_between(send.gain, from.gain, to.gain)))
}

// However far each write has got, the path's total is at most 3 dB below the lower of its totals in
// the original and wanted setups, and isn't above the higher.
pub spec fn stays_in_range(
  present: Setup,
  writes: Setup,
  original: Setup,
  wanted: Setup,
  path: [Text],
) -> Bool {
  every actual: Setup {
    if every at in 0..path.size { is_gliding_at(actual, present, writes, path, at) } {
      min(total_gain(original, path), total_gain(wanted, path)) - 300
        <= total_gain(actual, path)
        <= max(total_gain(original, path), total_gain(wanted, path))
    }
  }
}
