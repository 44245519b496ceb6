// Plans how gain is traded between the levels of playing paths.
//
// Levels go down before any come up, so a large trade made at once would be a deep dip. It's cut
// into stages instead, and in each, every level goes the same part of its way, rounded down. So
// after a stage no open path has more gain than it has before the trade or after it.
// If a device couldn't take those levels, staging.stet looks for others.
//
// It does so too if the music is below the show's total. That may be a stopped run's dip, which
// mustn't be made deeper, so there the raises go first.
import ./gain_steps { GainSteps }
import ./muting
import ./playing { inaudible }
import ./range { max_dip }
import ./routing { Routing }
import ./rules { Rules }
import ./setup { Channel, Decibels, Gain, Send, Setup, SignalPath }
import ./staging

pub type StageCount = Int where it >= 1

// Channels whose playing levels move together, because they're heard in the same place.
//
// The levels are on their way from the stage `from` to the stage `to`, and those are the same once
// the trade is over. Stage 0 is the original setup.
pub type Trade {
  levels: Frozen<List<Setup>>,  // just the playing levels, after each stage from 0 to `stage_count`
  pub readonly stage_count: StageCount,
  from: Int = 0,
  to: Int = 1,
}

// The path is so close to being inaudible that it can't dip at all.
pub data NoRoom { path: SignalPath }

// The trades that can't be made at once. The paths have to play in both setups.
pub fn plan(original: Setup, wanted: Setup, rules: Rules) -> List<Trade> {
  shifts = rules.playing.map(path => Shift.of(original, wanted, path))
  staged = shifts.filter(shift => shift.needs_stages())
  if staged.is_empty() { return [] }

  playing_from = playing.sources_by_channel(rules.playing)
  names = Set.of(staged.flat_map(shift => shift.path)).keys()
  start = Map.of(names, name => (name, playing_levels(original[name], playing_from[name])))
  end = Map.of(names, name => (name, playing_levels(wanted[name], playing_from[name])))
  changed = names.filter(name => start[name] != end[name])

  both = Routing.of([original, wanted])
  both.groups(both.downstream(changed)).map(group => {
    own = changed.filter(name => group.has(name))
    first = Map.of(own, name => (name, start[name]))
    last = Map.of(own, name => (name, end[name]))
    heard = shifts.filter(shift => shift.path.any(name => group.has(name)))
    var stages = equal_stages(first, last, count_stages(heard.filter(shift => shift.is_large())))
    is_on_steps = can_be_sent(stages, rules.gain_steps)
    is_rising = heard.any(shift => shift.is_rising())
    if is_rising or not is_on_steps {
      feeders = both.upstream(group.keys()).keys().filter(name => original.has(name))
      problem = staging.Problem {
        start: first,
        end: last,
        backdrop: Map.of(feeders, name => {
          (name, muting.hush(original[name], wanted[name], playing_from.get(name)))
        }),
        bounds: heard.map(shift => shift.bound()),
        limit: rules.limit,
        gain_steps: copy rules.gain_steps,
      }

      if not is_on_steps { stages = staging.find(problem) }
      if is_rising and shallowest_stages(problem, heard) is some(better) { stages = better }
    }

    Trade { stage_count: stages.size - 1, levels: Frozen.of(stages) }
  })
}

// Stages that keep each path at or above its floor, or else that go as little below as they can.
fn shallowest_stages(take given: staging.Problem, shifts: [Shift]) -> List<Setup>? {
  var problem = given
  for excess in 0..max_dip.units by excess_notch {
    problem.bounds = shifts.map(shift => shift.bound_near_floor(excess))
    return staging.find(copy problem) catch _ { continue }
  }

  none
}

const excess_notch = 50  // half a decibel

fn equal_stages(start: Setup, end: Setup, count: StageCount) -> List<Setup> {
  List.filled_by(count + 1, stage => {
    Map.of(start.keys(), name => {
      (name, combined(start[name], end[name], (first, last) => level_at(stage, count, first, last)))
    })
  })
}

// Whether every level is on one of its device's steps, or else where it starts or ends.
fn can_be_sent(stages: [Setup], steps: GainSteps) -> Bool {
  stages[0].all((name, first) => {
    ends: List<Channel> = [first, stages[stages.size - 1][name]]
    stages.all(stage => gain_steps.keeps_to(stage[name], gain_steps.step_of(steps, name), ends))
  })
}

fn playing_levels(channel: Channel, sources: Set<Text>) -> Channel {
  Channel {
    gain: channel.gain,
    from: Map.of(sources.keys(), source => (source, channel.from[source])),
  }
}

// How a show moves the levels of one playing path, in hundredths of a decibel.
data Shift {
  path: SignalPath,
  changes: List<Int>,  // one for each level that changes
  before: Int,         // the total that this run found
  after: Int,          // the show's
}

fn Shift.of(original: Setup, wanted: Setup, path: SignalPath) -> Shift {
  var changes = List<Int>(), total = 0
  for at, name in path {
    var levels: List<(Gain, Gain)> = [(original[name].gain, wanted[name].gain)]
    if path[..at].last() is some(source) {
      levels.push((original[name].from[source].gain, wanted[name].from[source].gain))
    }

    for (before, after) in levels {
      total += before.units
      if after != before { changes.push(after.units - before.units) }
    }
  }

  Shift { path, changes, before: total, after: total + changes.sum() }
}

// How far the path would fall below its lower total, if it were changed in one stage.
fn Shift.dip(self) -> Int {
  min(@changes.sum(change => max(change, 0)), @changes.sum(change => max(-change, 0)))
}

fn Shift.lower_total(self) -> Int { min(@before, @after) }

fn Shift.is_large(self) -> Bool {
  @dip() > max_dip.units or @lower_total() - @dip() <= inaudible.units
}

// A small trade may be the rest of a large one, if it begins where a stopped run's dip could be.
// One that begins any lower can't be, and once its cuts are made, no later run has any to make.
fn Shift.needs_stages(self) -> Bool {
  @is_large() or @lower_total() - @dip() < @after - max_dip.units <= @before
}

fn Shift.is_rising(self) -> Bool { @needs_stages() and @before < @after }

// How far a stage may dip from that total. Only half of the way to being inaudible is used, so that
// if the load stops in a dip, the next has room too.
fn room_below(total: Int) -> Int { min(max_dip.units, (total - inaudible.units) / 2) }

// The lowest that a trade should take a path, given the total that the run finds and the show's.
fn floor_of(found: Int, shown: Int) -> Int { min(found, shown - room_below(shown)) }

// A run that keeps to its floor keeps to its range, and leaves the next run a floor that's no
// lower.
pub proof fn floors_never_sink(found: Int, stopped_at: Int, shown: Int) {
  claim floor_of(found, shown) >= min(found, shown) - 300
  claim if stopped_at >= floor_of(found, shown) {
    floor_of(stopped_at, shown) >= floor_of(found, shown)
  }
}

// A path whose trade isn't large may dip as far as it would without any stages.
fn Shift.lowest(self) -> Int {
  @lower_total() - if @is_large() { room_below(@lower_total()) } else { @dip() }
}

fn Shift.bound(self) -> staging.Bound {
  staging.Bound {
    path: @path,
    low: Decibels.units(@lowest()),
    high: Decibels.units(max(@before, @after)),
  }
}

// A rising path may go `excess` below its floor, and first comes up enough to have room for a
// stage.
fn Shift.bound_near_floor(self, excess: Int) -> staging.Bound {
  if not @is_rising() { return @bound() }
  low = Decibels.units(max(floor_of(@before, @after) - excess, @lowest()))
  staging.Bound { ..@bound(), low, lead_to: low + max_dip }
}

fn Shift.stages_needed(self, reserve: Int) -> Int {
  room = room_below(@lower_total()) - reserve
  if room <= 0 { fail NoRoom { path: @path } }
  @dip().ceil_div(room)
}

fn count_stages(shifts: [Shift]) -> StageCount {
  fewest = shifts.map(shift => shift.stages_needed(0)).max() else return 1
  if shifts.all(shift => shift.changes.all(change => change % fewest == 0)) { return fewest }

  // Each level may lose a hundredth when it's rounded down.
  shifts.map(shift => shift.stages_needed(shift.changes.size)).max()
    else panic("a trade has a path")
}

pub fn Trade.names(self) -> List<Text> { @levels.value[0].keys() }

pub fn Trade.is_over(self) -> Bool { @from == @to }

pub fn Trade.is_moving(self, name: Text) -> Bool { not @is_over() and @levels.value[0].has(name) }

// The levels that a channel is to have when the present stage is done.
pub fn Trade.next_levels(self, name: Text) -> Channel { @levels.value[@to][name] }

// The highest levels that a channel has during the present stage.
pub fn Trade.top_levels(self, name: Text) -> Channel {
  combined(@levels.value[@from][name], @levels.value[@to][name], (from, to) => max(from, to))
}

fn combined(first: Channel, last: Channel, choose: fn(Gain, Gain) -> Gain) -> Channel {
  var from = Map<Text, Send>()
  for source, send in first.from {
    from[source] = Send { gain: choose(send.gain, last.from[source].gain) }
  }

  Channel { gain: choose(first.gain, last.gain), from }
}

fn level_at(stage: Int, count: StageCount, first: Gain, last: Gain) -> Gain {
  units = first.units + ((last.units - first.units) * stage).floor_div(count)
  Gain.of(Decibels.units(units)) else panic("it's between two gains")
}

// Goes on to the next stage, if there is one.
pub fn Trade.finish_stage(edit self) {
  direction = @to - @from
  @from = @to
  if 0 < @to < @stage_count { @to += direction }
}

// Heads for the original setup, by way of the stages that every device has already taken. It makes
// no difference to a trade that has turned back before.
pub fn Trade.turn_back(edit self) {
  if @to > 0 and @to >= @from {
    @from = @to
    @to -= 1
  }
}
