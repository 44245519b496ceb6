// Plans how gain is traded between the levels of playing paths.
//
// Levels go down before any come up, so a large trade made at once would be a deep dip. It's cut
// into stages instead. There are three ways to find those, and `Planner.stages` chooses among them:
// - Equal stages, for a plain trade.
// - A search in staging.stet, if the devices couldn't take the equal stages' levels.
// - The same search with the raises first, if the music is below the show's total. That may be a
//   stopped run's dip, which mustn't be made deeper.
import ./gain_steps { GainSteps }
import ./levels
import ./muting
import ./playing
import ./routing { Routing }
import ./rules { Rules }
import ./setup { Channel, Decibels, Gain, Setup, SignalPath }
import ./shifts { Shift }
import ./staging
import ./trades { StageCount, Trade }

// The path is so close to being inaudible that it can't dip at all.
pub data NoRoom { path: SignalPath }

// The trades that can't be made at once. The paths have to play in both setups.
pub fn plan(original: Setup, wanted: Setup, rules: Rules) -> List<Trade> {
  shifts = rules.playing.map(path => Shift.of(original, wanted, path))
  staged = shifts.filter(shift => shift.needs_stages())
  if staged.is_empty() { return [] }

  playing_from = playing.sources_by_channel(rules.playing)
  names = Set.of(staged.flat_map(shift => shift.path)).keys()
  start = Map.of(names, name => (name, playing_levels(original[name], playing_from[name])))
  end = Map.of(names, name => (name, playing_levels(wanted[name], playing_from[name])))
  changed = names.filter(name => start[name] != end[name])

  routing = Routing.of([original, wanted])
  planner = Planner { original, wanted, rules, playing_from, routing }
  routing.groups(routing.downstream(changed)).map(channels => {
    own = changed.filter(name => channels.has(name))
    group = Group {
      start: Map.of(own, name => (name, start[name])),
      end: Map.of(own, name => (name, end[name])),
      shifts: shifts.filter(shift => shift.path.any(name => channels.has(name))),
      channels: channels.keys(),
    }

    Trade.new(planner.stages(group))
  })
}

fn playing_levels(channel: Channel, sources: Set<Text>) -> Channel {
  Channel {
    gain: channel.gain,
    from: Map.of(sources.keys(), source => (source, channel.from[source])),
  }
}

// What all of a changeover's trades are planned from.
data Planner {
  original: read Setup,
  wanted: read Setup,
  rules: read Rules,
  playing_from: read Map<Text, Set<Text>>,
  routing: read Routing,  // of both setups
}

// The levels that make up one trade, because they're heard in the same place.
data Group {
  start: Setup,
  end: Setup,
  shifts: List<Shift>,   // those of the playing paths that pass through `channels`
  channels: List<Text>,  // those that have the levels, and all that they feed
}

// The group's levels at each stage, from the start to the end.
fn Planner.stages(self, group: Group) -> List<Setup> fails NoRoom | staging.TooCoarse {
  // A trade that has no room for equal stages is refused here, even if it wouldn't have used them.
  count = count_stages(group.shifts.filter(shift => shift.is_large()))
  equal = equal_stages(group.start, group.end, count)
  is_on_steps = can_be_sent(equal, @rules.gain_steps)
  is_rising = group.shifts.any(shift => shift.is_rising())
  match (is_on_steps, is_rising) {
    (true, false) => equal
    (false, false) => staging.find(@problem(group))
    (true, true) => raises_first(@problem(group), group.shifts) else equal
    (false, true) => {
      // The plain search runs first, since it alone decides whether the steps are too coarse.
      problem = @problem(group)
      plain = staging.find(copy problem)
      raises_first(problem, group.shifts) else plain
    }
  }
}

fn Planner.problem(self, group: Group) -> staging.Problem {
  feeders = @routing.upstream(group.channels).keys().filter(name => @original.has(name))
  staging.Problem {
    start: copy group.start,
    end: copy group.end,
    backdrop: Map.of(feeders, name => {
      (name, muting.hush(@original[name], @wanted[name], @playing_from.get(name)))
    }),
    bounds: group.shifts.map(shift => shift.bound()),
    limit: @rules.limit,
    gain_steps: copy @rules.gain_steps,
  }
}

// Stages that keep each path at or above its floor, or else that go as little below as they can.
fn raises_first(take given: staging.Problem, shifts: [Shift]) -> List<Setup>? {
  var problem = given
  for excess in excesses {
    problem.bounds = shifts.map(shift => shift.bound(below_floor: excess))
    return staging.find(copy problem) catch _ { continue }
  }

  none
}

// How far below its floor a path may go, in the order that they're tried.
const excesses: List<Decibels> = [0, 0.5, 1, 1.5, 2, 2.5]

// In each stage, every level goes the same part of its way, rounded down. So after a stage, no open
// path has more gain than it has before the trade or after it.
fn equal_stages(start: Setup, end: Setup, count: StageCount) -> List<Setup> {
  List.filled_by(count + 1, stage => {
    Map.of(start.keys(), name => {
      channel = levels.combined(start[name], end[name], (first, last) => {
        Gain.of(first + ((last - first) * stage).div(count, :floor))
          else panic("it's between two gains")
      })

      (name, channel)
    })
  })
}

// Whether every level is on one of its device's steps, or else where it starts or ends.
fn can_be_sent(stages: [Setup], steps: GainSteps) -> Bool {
  stages[0].all((name, first) => {
    ends: List<Channel> = [first, stages[stages.size - 1][name]]
    stages.all(stage => gain_steps.keeps_to(stage[name], gain_steps.step_of(steps, name), ends))
  })
}

// The fewest equal stages that keep each of these large shifts within its allowed dip.
fn count_stages(large: [Shift]) -> StageCount fails NoRoom {
  fewest = large.map(shift => stages_needed(shift, 0)).max() else return 1
  if large.all(shift => shift.changes.all(change => change.units % fewest == 0)) { return fewest }

  // Each level may lose a hundredth when it's rounded down.
  counts = large.map(shift => stages_needed(shift, hundredth * shift.changes.size))
  counts.max() else panic("a trade has a path")
}

const hundredth: Decibels = 0.01

fn stages_needed(shift: Shift, reserve: Decibels) -> Int {
  room = shift.allowed_dip() - reserve
  if room <= 0 { fail NoRoom { path: shift.path } }
  shift.dip().units.ceil_div(room.units)
}
