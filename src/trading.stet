// Plans how gain is traded between the levels of playing paths.
//
// Levels go down before any come up, so a large trade made at once would be a deep dip. It's cut
// into steps instead, and in each, every level goes the same part of its way, rounded down. So
// after a step no open path has more gain than it has before the trade or after it.
import ./playing { inaudible }
import ./range { max_dip }
import ./routing { Routing }
import ./setup { Channel, Decibels, Gain, Send, Setup, SignalPath }

pub type StepCount = Int where it >= 1

// Channels whose playing levels move in step, because they're heard in the same place.
//
// The levels are on their way from the step `from` to the step `to`, and those are the same once
// the trade is over. Step 0 is the original setup.
pub type Trade {
  stages: Frozen<List<Setup>>,  // just the playing levels, at each step from 0 to `steps`
  pub readonly steps: StepCount,
  from: Int = 0,
  to: Int = 1,
}

// The path is so close to being inaudible that it can't dip at all.
pub data NoRoom { path: SignalPath }

// The trades that are too large to make at once. The paths have to play in both setups.
pub fn plan(original: Setup, wanted: Setup, paths: [SignalPath]) -> List<Trade> {
  shifts = paths.map(path => Shift.of(original, wanted, path)).filter(shift => shift.needs_steps())
  if shifts.is_empty() { return [] }

  playing_from = playing.sources_by_channel(paths)
  names = Set.of(shifts.flat_map(shift => shift.path)).keys()
  start = Map.of(names, name => (name, playing_levels(original[name], playing_from[name])))
  end = Map.of(names, name => (name, playing_levels(wanted[name], playing_from[name])))
  changed = names.filter(name => start[name] != end[name])

  both = Routing.of([original, wanted])
  both.groups(both.downstream(changed)).map(group => {
    own = changed.filter(name => group.has(name))
    steps = count_steps(shifts.filter(shift => shift.path.any(name => group.has(name))))
    stages = List.filled_by(steps + 1, step => {
      Map.of(own, name => {
        (
          name,
          combined(start[name], end[name], (first, last) => level_at(step, steps, first, last)),
        )
      })
    })

    Trade { stages: Frozen.of(stages), steps }
  })
}

fn playing_levels(channel: Channel, sources: Set<Text>) -> Channel {
  Channel {
    gain: channel.gain,
    from: Map.of(sources.keys(), source => (source, channel.from[source])),
  }
}

// How a show moves the levels of one playing path, in hundredths of a decibel.
data Shift {
  path: SignalPath,
  changes: List<Int>,  // one for each level that changes
  headroom: Int,       // how far the lower of its two totals is above being inaudible
}

fn Shift.of(original: Setup, wanted: Setup, path: SignalPath) -> Shift {
  var changes = List<Int>(), total = 0
  for at, name in path {
    var levels: List<(Gain, Gain)> = [(original[name].gain, wanted[name].gain)]
    if path[..at].last() is some(source) {
      levels.push((original[name].from[source].gain, wanted[name].from[source].gain))
    }

    for (before, after) in levels {
      total += before.units
      if after != before { changes.push(after.units - before.units) }
    }
  }

  Shift { path, changes, headroom: min(total, total + changes.sum()) - inaudible.units }
}

// How far the path would fall below its lower total, if it were changed in one step.
fn Shift.dip(self) -> Int {
  min(@changes.sum(change => max(change, 0)), @changes.sum(change => max(-change, 0)))
}

fn Shift.needs_steps(self) -> Bool { @dip() > max_dip.units or @dip() >= @headroom }

// Only half of the headroom is used, so that if the load stops in a dip, the next has room too.
fn Shift.steps_needed(self, reserve: Int) -> Int {
  room = min(max_dip.units, @headroom / 2) - reserve
  if room <= 0 { fail NoRoom { path: @path } }
  @dip().ceil_div(room)
}

fn count_steps(shifts: [Shift]) -> StepCount {
  fewest = shifts.map(shift => shift.steps_needed(0)).max() else panic("a trade has a path")
  if shifts.all(shift => shift.changes.all(change => change % fewest == 0)) { return fewest }

  // Each level may lose a hundredth when it's rounded down.
  shifts.map(shift => shift.steps_needed(shift.changes.size)).max() else panic("a trade has a path")
}

pub fn Trade.names(self) -> List<Text> { @stages.value[0].keys() }

pub fn Trade.is_over(self) -> Bool { @from == @to }

pub fn Trade.is_moving(self, name: Text) -> Bool { not @is_over() and @stages.value[0].has(name) }

// The levels that a channel is to have when the present step is done.
pub fn Trade.next_levels(self, name: Text) -> Channel { @stages.value[@to][name] }

// The highest levels that a channel has during the present step.
pub fn Trade.top_levels(self, name: Text) -> Channel {
  combined(@stages.value[@from][name], @stages.value[@to][name], (from, to) => max(from, to))
}

fn combined(first: Channel, last: Channel, choose: fn(Gain, Gain) -> Gain) -> Channel {
  var from = Map<Text, Send>()
  for source, send in first.from {
    from[source] = Send { gain: choose(send.gain, last.from[source].gain) }
  }

  Channel { gain: choose(first.gain, last.gain), from }
}

fn level_at(step: Int, steps: StepCount, first: Gain, last: Gain) -> Gain {
  units = first.units + ((last.units - first.units) * step).floor_div(steps)
  Gain.of(Decibels.units(units)) else panic("it's between two gains")
}

// Goes on to the next step, if there is one.
pub fn Trade.finish_step(edit self) {
  direction = @to - @from
  @from = @to
  if 0 < @to < @steps { @to += direction }
}

// Heads for the original setup, by way of the steps that every device has already taken. It makes
// no difference to a trade that has turned back before.
pub fn Trade.turn_back(edit self) {
  if @to > 0 and @to >= @from {
    @from = @to
    @to -= 1
  }
}
