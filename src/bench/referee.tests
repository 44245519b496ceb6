// The rules that a run on the bench has to keep, judged by the slow model.
import ../bench { Bench, is_same_device }
import ../changeover { Round, RoundKind }
import ../model
import ../rules { Rules }
import ../setup { Channel, Setup, SignalPath }

pub fn obeys(channels: Setup, rules: Rules) -> Bool {
  model.is_safe(channels, rules.limit) and rules.playing.all(path => model.plays(channels, path))
}

// Only a device that rounded a playing level, and won't take it back, may halt the load.
pub fn expect_reason_to_halt(rig: Bench) {
  expect rig.possible_setups().any(setup => not obeys(setup, rig.rules))
  expect rig.rules.playing.any(path => path.any(name => rig.is_faulty(name)))
}

// The channel can still be written, and the write keeps to its device's steps.
pub fn expect_fit_to_send(rig: Bench, name: Text, sent: Channel, before: Channel) {
  expect not rig.is_silent(name) and not rig.stuck.has(name)
  if rig.rules.gain_steps.get(name.cut('/').0) is some(step) {
    expect model.is_on_steps(sent, step, [rig.original[name], before])
  }
}

// Whichever writes land first, the music is from 3 dB below its lower total up to its higher one.
pub fn expect_music_steady(rig: Bench, round: Round) {
  var written = copy rig.actual
  for name, channel in round.writes { written[name] = channel }
  for path in rig.rules.playing {
    if path.any(name => rig.misrounded.has(name)) { continue }
    (lowest, highest) = model.extremes(rig.possible_setups() + [written], path)
    totals = (model.total(rig.original, path), model.total(rig.wanted, path))
    expect lowest >= min(totals.0, totals.1) - 3 and highest <= max(totals.0, totals.1)
    if rig.first_found is some(first) {
      expect lowest >= min(model.total(first, path), totals.1) - 3
    }
  }
}

// The rules hold. If a rounded level had broken one before this round, it's made no worse.
pub fn expect_rules_kept(rig: Bench, before: Setup) {
  if obeys(before, rig.rules) {
    expect obeys(rig.actual, rig.rules)
    return
  }

  for path in paths_raised_since(rig, before) { expect model.is_harmless(path, rig.rules.limit) }
  for names in rig.rules.playing {
    expect model.plays(rig.actual, names) or model.is_no_quieter(rig.actual, before, names)
  }
}

fn paths_raised_since(rig: Bench, before: Setup) -> List<model.OpenPath> {
  earlier = model.open_paths(before)
  model.open_paths(rig.actual)
    .filter(path => not earlier.any(known => known.names == path.names and known.gain >= path.gain))
}

// A path that the show doesn't change is never muted.
pub fn expect_unchanged_paths_open(rig: Bench) {
  open = model.open_paths(rig.actual)
  for path in model.open_paths(rig.original) {
    if is_same_along(path.names, rig.original, rig.wanted) { expect open.has(path) }
  }
}

fn is_same_along(path: SignalPath, a: Setup, b: Setup) -> Bool {
  for at, name in path {
    if a[name].gain != b[name].gain or a[name].muted != b[name].muted { return false }
    if at > 0 and a[name].from.get(path[at - 1]) != b[name].from.get(path[at - 1]) { return false }
  }

  true
}

// Only a fade-up opens a path, and only that or a trade turns one up.
pub fn expect_raises_confirmed(rig: Bench, round: Round, before: Setup) {
  for path in paths_raised_since(rig, before) {
    was_open = model.open_paths(before).any(earlier => earlier.names == path.names)
    expect round.kind is :fade_up or (round.kind is :turn_up and was_open)
    expect_confirmed(rig, path.names[path.names.size - 1], before, round.kind)
  }
}

// Every device that feeds the output has just read back the right settings, on all its channels.
// Before a fade-up, any trade that feeds it is over.
fn expect_confirmed(rig: Bench, output: Text, readings: Setup, kind: RoundKind) {
  expect rig.rounds.last() is some(previous) and previous.writes.is_empty()
  for feeder in model.feeders([readings, rig.actual, rig.goals()], output) {
    expect not rig.is_faulty(feeder)
    if kind is :fade_up { expect is_ready_for_goal(rig, feeder, readings[feeder]) }
    for name, reading in readings {
      if is_same_device(name, feeder) {
        expect is_ready_for_goal(rig, name, with_trades_done(rig, name, reading))
      }
    }
  }
}

// A gain that isn't on a playing path has to be muted when it's rounded.
pub fn expect_rounding_unheard(rig: Bench, name: Text, unrounded: Setup) {
  if not rig.is_playing([name]) {
    expect model.open_paths(rig.actual) == model.open_paths(unrounded)
  }
}

// A change is loaded, or restored if it's heard with a refused one. Only a faulty device that's
// heard in the same place may keep it muted, or a trade that's waiting for one.
pub fn expect_as_far_as_possible(rig: Bench) {
  if rig.is_halted { return }
  feeds = rig.actual.keys().map(output => model.feeders([rig.original, rig.wanted], output))
  var waiting = Set<Text>()
  for _ in feeds {
    for names in feeds {
      if names.any(name => rig.is_faulty(name) or (waiting.has(name) and rig.is_traded(name))) {
        waiting.extend(names)
      }
    }
  }

  for name, channel in rig.actual {
    if rig.is_silent(name) or rig.stuck.has(name) { continue }
    if waiting.has(name) {
      expect is_ready_for_goal(rig, name, with_trades_done(rig, name, channel))
    } else {
      expect channel == rig.goals()[name]
    }
  }
}

// A channel's settings, with any levels that are traded at their goal.
fn with_trades_done(rig: Bench, name: Text, take channel: Channel) -> Channel {
  if not rig.is_traded(name) { return channel }
  goal = rig.goals()[name]
  var done = channel
  done.gain = goal.gain
  for source, send in goal.from {
    if rig.is_playing([source, name]) { done.from[source].gain = send.gain }
  }

  done
}

// Whether these are the settings that the channel should end up with, but for mutes, and for levels
// on a playing path that have yet to come up.
fn is_ready_for_goal(rig: Bench, name: Text, channel: Channel) -> Bool {
  goal = rig.goals()[name]
  var raised = copy channel
  if not goal.muted { raised.muted = false }
  if rig.is_playing([name]) { raised.gain = max(raised.gain, goal.gain) }
  for source, send in goal.from {
    edit own = raised.from.get(source) else return false
    if not send.muted { own.muted = false }
    if rig.is_playing([source, name]) { own.gain = max(own.gain, send.gain) }
  }

  raised == goal
}
