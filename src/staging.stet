// Finds the stages of a trade whose equal parts would fall between a device's gain steps, or dip
// too far.
//
// A search moves the levels to their goals one notch at a time, as nearly abreast as the bounds on
// their paths allow, and backs out of dead ends. The moves are then gathered into as few stages as
// those bounds allow, given that a stage's cuts all come before its raises.
import ./gain_steps { GainSteps }
import ./range
import ./safety
import ./setup { Decibels, Gain, Setup, SignalPath }

// The totals that a path has to keep to. Its raises go before any cut until it reaches `lead_to`.
pub data Bound { path: SignalPath, low: Decibels?, high: Decibels, lead_to: Decibels? = none }

pub data Problem {
  start: Setup,  // the trade's levels
  end: Setup,
  backdrop: Setup,  // all that's heard with them, with the show's other changes held down
  bounds: List<Bound>,
  limit: Gain,
  gain_steps: GainSteps,
}

// The steps leave no way to keep that playing path within its bounds.
pub data TooCoarse { path: SignalPath }

// Coarse steps on many levels can have more orders than there's time to try.
const max_retreats = 50_000

// The levels at each stage, from the start to the end.
pub fn find(take given: Problem) -> List<Setup> {
  var problem = given
  set_levels(edit problem.backdrop, problem.start)

  // Notches of half a decibel or more are far quicker to search, and nearly always enough.
  find_by(problem, 0.5) catch _ { find_by(problem, 0.01) }
}

// There are too many open paths to list, so one only gets a bound once it's seen to be too loud.
fn find_by(take given: Problem, least_notch: Decibels) -> List<Setup> {
  var problem = given
  loop {
    start = Position.start(problem, least_notch).with_leads()
    stages = start.stages_of(start.search()).map(position => position.applied_to(problem.start))
    loud = problem.paths_over_limit(stages)
    if loud.is_empty() { return stages }
    for path in loud {
      problem.bounds.push(Bound { path, low: none, high: problem.limit })
    }
  }
}

// One for each place where a stage is too loud. Bounding only some would lead the next search into
// dead ends, since the others could use up the room that those need.
fn Problem.paths_over_limit(self, stages: [Setup]) -> List<SignalPath> {
  var channels = copy @backdrop, paths = List<SignalPath>()
  for stage in stages {
    set_levels(edit channels, stage)
    while path_over_limit(channels, @limit) is some(path) {
      channels[path[path.size - 1]].muted = true
      paths.push(path)
    }
  }

  paths
}

fn path_over_limit(channels: Setup, limit: Gain) -> SignalPath? {
  safety.check(channels, Map(), limit) catch hazard {
    :too_loud(path, _) = hazard else panic("moving levels makes no loop")
    return path
  }

  none
}

fn set_levels(edit channels: Setup, stage: Setup) {
  for name, levels in stage {
    channels[name].gain = levels.gain
    for source, send in levels.from { channels[name].from[source].gain = send.gain }
  }
}

// A channel's own gain, or that of its send from `source`.
data Level {
  name: Text,
  source: Text?,
  first: Decibels,
  last: Decibels,
  notch: Decibels,
  lead: Decibels = 0,      // how far it's raised before any cut
  bounds: List<Int> = [],  // those of the paths that it's on, by their places in the list
}

fn Level.is_on(self, path: [Text]) -> Bool {
  at = path.find(@name) else return false
  @source is none or @source == path[..at].last()
}

// The next multiple of the notch on the way to the goal, or the goal if that comes first.
fn Level.gain_after(self, gain: Decibels) -> Decibels {
  if gain < @last {
    min(@notch * (gain.units.floor_div(@notch.units) + 1), @last)
  } else {
    max(@notch * (gain.units.ceil_div(@notch.units) - 1), @last)
  }
}

// When the move from `gain` to `next` is due, from 0 to 1, as a part of the way that the level has
// left after its lead. A cut is due as it begins and a raise as it ends, so if none leads or is
// blocked, no open path gets more gain than it has before the trade or after it.
fn Level.due(self, gain: Decibels, next: Decibels) -> F64 {
  from = @first + @lead
  if gain < next <= from { return lead_due }
  F64((max(gain, next) - from).units) / F64((@last - from).units)
}

// A lead's raises go before every cut, and the first cuts are due at 0.
const lead_due = -1.0

// Moves are tried in this order.
data Move { due: F64, is_cut: Bool, level: Int, change: Decibels }

Move is Ordered

// Where each level is, and each bound's total.
data Position {
  levels: Frozen<List<Level>>,
  bounds: Frozen<List<Bound>>,
  gains: List<Decibels>,
  totals: List<Decibels>,
}

fn Position.start(problem: Problem, least_notch: Decibels) -> Position {
  var levels = List<Level>()
  for name, first in problem.start {
    last = problem.end[name]
    step = gain_steps.step_of(problem.gain_steps, name)
    notch = step * least_notch.units.ceil_div(step.units)
    levels.push(Level { name, source: none, first: first.gain, last: last.gain, notch })
    for source, send in first.from {
      levels.push(Level { name, source, first: send.gain, last: last.from[source].gain, notch })
    }
  }

  levels.retain(level => level.first != level.last)
  for edit level in levels {
    for at, bound in problem.bounds {
      if level.is_on(bound.path) { level.bounds.push(at) }
    }
  }

  Position {
    gains: levels.map(level => level.first),
    totals: problem.bounds.map(bound => range.total(problem.backdrop, bound.path)),
    levels: Frozen.of(levels),
    bounds: Frozen.of(problem.bounds),
  }
}

fn Position.with_leads(self) -> Position {
  var ahead = copy self, levels = copy @levels.value
  while ahead.next_lead() is some(move) {
    ahead.shift(move.level, move.change)
    levels[move.level].lead += move.change
  }

  Position { ..self, levels: Frozen.of(levels) }
}

// The first raise that keeps to the bounds, on a path that has yet to reach its `lead_to`.
fn Position.next_lead(self) -> Move? {
  var best: Move? = none
  for at, level in @levels.value {
    move = @move_of(at) else continue
    if move.is_cut or (best is some(better) and better < move) { continue }
    if level.bounds.any(bound => @is_short(bound)) and @broken_bound(move) is none { best = move }
  }

  best
}

fn Position.is_short(self, bound: Int) -> Bool {
  @bounds.value[bound].lead_to is some(total) and @totals[bound] < total
}

// Moves that take every level to its goal, and keep to the bounds after each.
fn Position.search(self) -> List<Move> {
  goal = @levels.value.map(level => level.last)
  var position = copy self, moves = List<Move>(), dead_ends = Set<List<Decibels>>(), retreats = 0
  var undone: Move? = none, blocked: SignalPath? = none
  while position.gains != goal {
    if not dead_ends.has(position.gains) and position.next_move(undone) is some(move) {
      position.shift(move.level, move.change)
      moves.push(move)
      undone = none
      continue
    }

    path = blocked else position.blocked_path()
    if retreats == max_retreats { fail TooCoarse { path } }
    move = moves.pop() else fail TooCoarse { path }
    dead_ends.add(position.gains)
    position.shift(move.level, -move.change)
    (undone, blocked) = (move, path)
    retreats += 1
  }

  moves
}

// The first move that keeps to the bounds, of those that come after one that has been tried.
fn Position.next_move(self, tried: Move?) -> Move? {
  var best: Move? = none
  for level, _ in @gains {
    move = @move_of(level) else continue
    if tried is some(earlier) and move <= earlier { continue }
    if best is some(better) and better < move { continue }
    if @broken_bound(move) is none { best = move }
  }

  best
}

fn Position.move_of(self, at: Int) -> Move? {
  level = @levels.value[at]
  gain = @gains[at]
  if gain == level.last { return none }
  next = level.gain_after(gain)
  Move { due: level.due(gain, next), is_cut: next < gain, level: at, change: next - gain }
}

fn Position.broken_bound(self, move: Move) -> Int? {
  @levels.value[move.level].bounds.first_where(at => {
    bound = @bounds.value[at]
    total = @totals[at] + move.change
    total > bound.high or (bound.low is some(low) and total < low)
  })
}

// A path that has no room for a cut. A dead end has one, since raises alone would reach the goal.
fn Position.blocked_path(self) -> SignalPath {
  for level, _ in @gains {
    if @move_of(level) is some(move) and move.is_cut and @broken_bound(move) is some(at) {
      return @bounds.value[at].path
    }
  }

  panic("a dead end has a cut that's blocked")
}

fn Position.shift(edit self, level: Int, change: Decibels) {
  @gains[level] += change
  for at in @levels.value[level].bounds { @totals[at] += change }
}

// This position, and the one after each stage. A stage ends when its next cut would dip too far.
fn Position.stages_of(self, moves: [Move]) -> List<Position> {
  var stages: List<Position> = [self], position = copy self, dip = copy self
  for move in moves {
    if move.is_cut {
      if dip.broken_bound(move) is not none {
        stages.push(position)
        dip = copy position
      }

      dip.shift(move.level, move.change)
    }

    position.shift(move.level, move.change)
  }

  stages + [position]
}

fn Position.applied_to(self, take start: Setup) -> Setup {
  var channels = start
  for at, level in @levels.value {
    gain = Gain.of(@gains[at]) else panic("it's between two gains")
    match level.source {
      some(source) => channels[level.name].from[source].gain = gain
      none => channels[level.name].gain = gain
    }
  }

  channels
}
