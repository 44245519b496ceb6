// How a show moves the levels of a playing path, and how far the path may dip on the way.
import ./playing { inaudible }
import ./range { max_dip }
import ./setup { Decibels, Gain, Setup, SignalPath }
import ./staging { Bound }

pub data Shift {
  path: SignalPath,
  changes: List<Decibels>,  // one for each level that changes
  before: Decibels,         // the total that this run found
  after: Decibels,          // the show's
}

pub fn Shift.of(original: Setup, wanted: Setup, path: SignalPath) -> Shift {
  var changes = List<Decibels>(), total: Decibels = 0
  for at, name in path {
    var levels: List<(Gain, Gain)> = [(original[name].gain, wanted[name].gain)]
    if path[..at].last() is some(source) {
      levels.push((original[name].from[source].gain, wanted[name].from[source].gain))
    }

    for (before, after) in levels {
      total += before
      if after != before { changes.push(after - before) }
    }
  }

  Shift { path, changes, before: total, after: total + changes.sum() }
}

fn Shift.lower_total(self) -> Decibels { min(@before, @after) }

// How far the path would fall below its lower total, if it were changed at once.
pub fn Shift.dip(self) -> Decibels {
  min(@changes.sum(change => max(change, 0)), @changes.sum(change => max(-change, 0)))
}

// Whether changing it at once would dip too far, or silence it.
pub fn Shift.is_large(self) -> Bool { @dip() > max_dip or @lower_total() - @dip() <= inaudible }

// A small trade may be the rest of a large one, if it begins where a stopped run's dip could be.
// One that begins any lower can't be, and once its cuts are made, no later run has any to make.
pub fn Shift.needs_stages(self) -> Bool {
  @is_large() or @lower_total() - @dip() < @after - max_dip <= @before
}

// Whether it's a trade in stages that may begin in a stopped run's dip.
pub fn Shift.is_rising(self) -> Bool { @needs_stages() and @before < @after }

// How far below its lower total a trade in stages may take the path. One that isn't large may dip
// as far as it would if it were changed at once.
pub fn Shift.allowed_dip(self) -> Decibels {
  if @is_large() { room_below(@lower_total()) } else { @dip() }
}

// The totals that a search has to keep the path to. With `below_floor`, a rising path also stays
// within that much of its floor, and first comes up enough to have room for a stage.
pub fn Shift.bound(self, below_floor: Decibels? = none) -> Bound {
  (lowest, high) = (@lower_total() - @allowed_dip(), max(@before, @after))
  if below_floor is some(excess) and @is_rising() {
    low = max(floor_of(@before, @after) - excess, lowest)
    return Bound { path: @path, low, high, lead_to: low + max_dip }
  }

  Bound { path: @path, low: lowest, high }
}

// How far a stage may dip from that total. Only half of the way to being inaudible is used, so that
// if the load stops in a dip, the next has room too.
fn room_below(total: Decibels) -> Decibels { min(max_dip, (total - inaudible).div(2, :down)) }

// The lowest that a trade should take a path, given the total that the run finds and the show's.
fn floor_of(found: Decibels, shown: Decibels) -> Decibels { min(found, shown - room_below(shown)) }

// A run that keeps to its floor keeps to its range, and leaves the next run a floor that's no
// lower.
pub proof fn floors_never_sink(found: Decibels, stopped_at: Decibels, shown: Decibels) {
  claim floor_of(found, shown).units >= min(found, shown).units - 300
  claim if stopped_at >= floor_of(found, shown) {
    floor_of(stopped_at, shown) >= floor_of(found, shown)
  }
}
