// Plans how gain is traded between the levels of playing paths.
//
// Levels go down before any come up, so a large trade made at once would be a deep dip. It's cut
// into stages instead, and in each, every level goes the same part of its way, rounded down. So
// after a stage no open path has more gain than it has before the trade or after it.
// If a device couldn't take those levels, staging.stet looks for others.
//
// It does so too if the music is below the show's total. That may be a stopped run's dip, which
// mustn't be made deeper, so there the raises go first.
import ./gain_steps { GainSteps }
import ./muting
import ./playing
import ./routing { Routing }
import ./rules { Rules }
import ./setup { Channel, Decibels, Gain, Send, Setup, SignalPath }
import ./shifts { Shift }
import ./staging

pub type StageCount = Int where it >= 1

// Channels whose playing levels move together, because they're heard in the same place.
//
// The levels are on their way from the stage `from` to the stage `to`, and those are the same once
// the trade is over. Stage 0 is the original setup.
pub type Trade {
  levels: Frozen<List<Setup>>,  // just the playing levels, after each stage from 0 to `stage_count`
  pub readonly stage_count: StageCount,
  from: Int = 0,
  to: Int = 1,
}

// The path is so close to being inaudible that it can't dip at all.
pub data NoRoom { path: SignalPath }

// The trades that can't be made at once. The paths have to play in both setups.
pub fn plan(original: Setup, wanted: Setup, rules: Rules) -> List<Trade> {
  shifts = rules.playing.map(path => Shift.of(original, wanted, path))
  staged = shifts.filter(shift => shift.needs_stages())
  if staged.is_empty() { return [] }

  playing_from = playing.sources_by_channel(rules.playing)
  names = Set.of(staged.flat_map(shift => shift.path)).keys()
  start = Map.of(names, name => (name, playing_levels(original[name], playing_from[name])))
  end = Map.of(names, name => (name, playing_levels(wanted[name], playing_from[name])))
  changed = names.filter(name => start[name] != end[name])

  both = Routing.of([original, wanted])
  both.groups(both.downstream(changed)).map(group => {
    own = changed.filter(name => group.has(name))
    first = Map.of(own, name => (name, start[name]))
    last = Map.of(own, name => (name, end[name]))
    heard = shifts.filter(shift => shift.path.any(name => group.has(name)))
    var stages = equal_stages(first, last, count_stages(heard.filter(shift => shift.is_large())))
    is_on_steps = can_be_sent(stages, rules.gain_steps)
    is_rising = heard.any(shift => shift.is_rising())
    if is_rising or not is_on_steps {
      feeders = both.upstream(group.keys()).keys().filter(name => original.has(name))
      problem = staging.Problem {
        start: first,
        end: last,
        backdrop: Map.of(feeders, name => {
          (name, muting.hush(original[name], wanted[name], playing_from.get(name)))
        }),
        bounds: heard.map(shift => shift.bound()),
        limit: rules.limit,
        gain_steps: copy rules.gain_steps,
      }

      if not is_on_steps { stages = staging.find(problem) }
      if is_rising and shallowest_stages(problem, heard) is some(better) { stages = better }
    }

    Trade { stage_count: stages.size - 1, levels: Frozen.of(stages) }
  })
}

// Stages that keep each path at or above its floor, or else that go as little below as they can.
fn shallowest_stages(take given: staging.Problem, shifts: [Shift]) -> List<Setup>? {
  var problem = given
  for excess in excesses {
    problem.bounds = shifts.map(shift => shift.bound(below_floor: excess))
    return staging.find(copy problem) catch _ { continue }
  }

  none
}

// How far below its floor a path may go, in the order that they're tried.
const excesses: List<Decibels> = [0, 0.5, 1, 1.5, 2, 2.5]

fn equal_stages(start: Setup, end: Setup, count: StageCount) -> List<Setup> {
  List.filled_by(count + 1, stage => {
    Map.of(start.keys(), name => {
      (name, combined(start[name], end[name], (first, last) => level_at(stage, count, first, last)))
    })
  })
}

// Whether every level is on one of its device's steps, or else where it starts or ends.
fn can_be_sent(stages: [Setup], steps: GainSteps) -> Bool {
  stages[0].all((name, first) => {
    ends: List<Channel> = [first, stages[stages.size - 1][name]]
    stages.all(stage => gain_steps.keeps_to(stage[name], gain_steps.step_of(steps, name), ends))
  })
}

fn playing_levels(channel: Channel, sources: Set<Text>) -> Channel {
  Channel {
    gain: channel.gain,
    from: Map.of(sources.keys(), source => (source, channel.from[source])),
  }
}

// The fewest equal stages that keep each of these large shifts within its allowed dip.
fn count_stages(large: [Shift]) -> StageCount fails NoRoom {
  fewest = large.map(shift => stages_needed(shift, 0)).max() else return 1
  if large.all(shift => shift.changes.all(change => change.units % fewest == 0)) { return fewest }

  // Each level may lose a hundredth when it's rounded down.
  counts = large.map(shift => stages_needed(shift, hundredth * shift.changes.size))
  counts.max() else panic("a trade has a path")
}

const hundredth: Decibels = 0.01

fn stages_needed(shift: Shift, reserve: Decibels) -> Int {
  room = shift.allowed_dip() - reserve
  if room <= 0 { fail NoRoom { path: shift.path } }
  shift.dip().units.ceil_div(room.units)
}

pub fn Trade.names(self) -> List<Text> { @levels.value[0].keys() }

pub fn Trade.is_over(self) -> Bool { @from == @to }

pub fn Trade.is_moving(self, name: Text) -> Bool { not @is_over() and @levels.value[0].has(name) }

// The levels that a channel is to have when the present stage is done.
pub fn Trade.next_levels(self, name: Text) -> Channel { @levels.value[@to][name] }

// The highest levels that a channel has during the present stage.
pub fn Trade.top_levels(self, name: Text) -> Channel {
  combined(@levels.value[@from][name], @levels.value[@to][name], (from, to) => max(from, to))
}

fn combined(first: Channel, last: Channel, choose: fn(Gain, Gain) -> Gain) -> Channel {
  var from = Map<Text, Send>()
  for source, send in first.from {
    from[source] = Send { gain: choose(send.gain, last.from[source].gain) }
  }

  Channel { gain: choose(first.gain, last.gain), from }
}

fn level_at(stage: Int, count: StageCount, first: Gain, last: Gain) -> Gain {
  Gain.of(first + ((last - first) * stage).div(count, :floor)) else panic("it's between two gains")
}

// Goes on to the next stage, if there is one.
pub fn Trade.finish_stage(edit self) {
  direction = @to - @from
  @from = @to
  if 0 < @to < @stage_count { @to += direction }
}

// Heads for the original setup, by way of the stages that every device has already taken. It makes
// no difference to a trade that has turned back before.
pub fn Trade.turn_back(edit self) {
  if @to > 0 and @to >= @from {
    @from = @to
    @to -= 1
  }
}
