// Runs a changeover on plain values, a write at a time, and expects the rules to hold after each.
import ./changeover { Changeover, Round, RoundKind }
import ./gain_steps { GainStep }
import ./model { Tweak }
import ./rules { Rules }
import ./setup { Channel, Decibels, Gain, Setup, SignalPath }
import ./sketch { sketch }

pub type Tweaks = List<Tweak> where it.size <= 8

pub type Device = stage | desk | amp
pub type RoundNumber = Int where 0 <= it <= 7

// From that round on, the device doesn't answer. It may still obey that round's writes.
pub data Silence { device: Device, round: RoundNumber, obeys: Bool }
pub type Silences = List<Silence> where it.size <= 2

// The channel refuses its writes in that round, and with `for_good` in all the later ones too.
pub data Refusal { spot: model.Spot, round: RoundNumber, for_good: Bool }
pub type Refusals = List<Refusal> where it.size <= 2

// The load's write with that number, counting each channel of each round, isn't taken as it's sent.
pub data Mishap { write: WriteNumber, slip: model.Slip }
type WriteNumber = Int where 0 <= it <= 11
pub type Mishaps = List<Mishap> where it.size <= 4

// A write that a silent device may or may not have obeyed.
pub data InFlight { before: Channel, sent: Channel }

pub data Bench {
  original: Setup,
  wanted: Setup,
  rules: Rules,
  actual: Setup,
  first_found: Setup? = none,  // what the show's first run found, if this is a later one
  silences: Silences = [],
  refusals: Refusals = [],
  mishaps: Mishaps = [],
  stop: RoundNumber? = none,      // Ctrl-C comes before this round.
  head_start: Size = 0,           // The rounds and writes above are counted after this many rounds.
  misrounded: Set<Text> = Set(),  // channels that have rounded a gain
  given_up: Set<Text> = Set(),    // changes that should be restored, after the refusals so far
  stuck: Set<Text> = Set(),       // channels that have refused while they were being restored
  rounds: List<Round> = [],       // those that are over
  is_halted: Bool = false,
  in_flight: Map<Text, InFlight> = Map(),
}

// The microphone goes to the left speaker, and the keys to a wedge.
pub const two_zones = """
  stage/mic
  stage/keys
  desk/main < stage/mic
  desk/bus < stage/keys
  amp/left < desk/main
  amp/wedge < desk/bus
  """

pub fn sketched_bench(original: Str, show: Str) -> Bench {
  start = sketch(original)
  Bench {
    original: start,
    wanted: sketch("{original}\n{show}"),
    rules: Rules { limit: 20 },
    actual: start,
  }
}

// The keys play through the left speaker, and the microphone goes to that and to a wedge.
// A tweak that would break a rule is left out.
pub fn generated_bench(first: Tweaks, second: Tweaks, is_playing: Bool) -> Bench {
  music: SignalPath = ["stage/keys", "desk/main", "amp/left"]
  rules = Rules { limit: 12, playing: if is_playing { [music] } else { [] } }
  start = sketch("""
    stage/mic
    stage/keys
    desk/bus < stage/mic
    desk/main < stage/mic stage/keys
    amp/left < desk/main
    amp/wedge < desk/bus
    """)
  original = tweaked(start, first, next => obeys(next, rules))
  wanted = tweaked(original, second, next => obeys(next, rules))
  Bench { original, wanted, rules, actual: original }
}

// One of a trading bench's twelve levels is set to this many decibels, and hundredths.
pub data Move { level: LevelNumber, whole: WholeDecibels, hundredths: Hundredths? }
type LevelNumber = Int where 0 <= it <= 11
type WholeDecibels = Int where -11 <= it <= 20
type Hundredths = Int where 0 <= it <= 99
type Moves = List<Move> where 3 <= it.size <= 8

// A show that moves many levels at once. The two zones may be linked, or have nothing in common.
pub data Trades {
  first: Moves,
  second: Moves,
  is_linked: Bool,
  playing: [Bool; 3],
  head_start: HeadStart,
}

pub type HeadStart = Int where 0 <= it <= 24

// The gain limit is as low as the two setups allow.
pub fn trading_bench(trades: Trades) -> Bench {
  link = if trades.is_linked { "" } else { "!" }
  start = sketch("""
    stage/mic
    stage/keys
    desk/bus < stage/mic {link}stage/keys
    desk/main < {link}stage/mic stage/keys
    amp/left < desk/main
    amp/wedge < desk/bus
    """)
  var playing: List<SignalPath> = [["stage/keys", "desk/main", "amp/left"]]
  if trades.playing[0] { playing.push(["stage/mic", "desk/bus", "amp/wedge"]) }
  if trades.playing[1] and trades.is_linked {
    playing.push(["stage/keys", "desk/bus", "amp/wedge"])
  }

  if trades.playing[2] { playing.push(["desk/main", "amp/left"]) }

  original = moved(start, trades.first)
  wanted = moved(original, trades.second)
  Bench {
    original,
    wanted,
    rules: Rules { limit: lowest_limit(original, wanted), playing },
    actual: original,
    head_start: trades.head_start,
  }
}

pub fn lowest_limit(original: Setup, wanted: Setup) -> Gain {
  gains = (model.open_paths(original) + model.open_paths(wanted)).map(path => path.gain)
  Gain.of(gains.max() else 0) else panic("five levels add up to a gain")
}

pub table Grain | step: GainStep {
  unlisted      | 0.01
  odd           | 0.3
  half          | 0.5
  whole         | 1
  double        | 2
  triple        | 3
  coarse        | 5
}

// One for each Device.
pub type Grains = [Grain; 3]

// A trading bench whose show is rounded to its devices' steps. Its levels may start between them.
pub fn stepped_bench(trades: Trades, grains: Grains) -> Bench {
  var rig = trading_bench(trades)
  for device in Device.all {
    grain = grains[Int(device)]
    if grain is not :unlisted { rig.rules.gain_steps[device.name] = grain.step }
  }

  rig.wanted = gain_steps.rounded(rig.wanted, rig.original, rig.rules.gain_steps)
  rig.rules.limit = lowest_limit(rig.original, rig.wanted)
  rig
}

fn moved(take start: Setup, moves: Moves) -> Setup {
  var channels = start
  sends = channels.keys().flat_map(name => channels[name].from.keys().map(source => (name, source)))
  for move in moves {
    units = move.whole * 100 + (move.hundredths else 0)
    gain = Gain.of(Decibels.units(units)) else panic("that's in range")
    if sends.get(move.level - 6) is some((name, source)) {
      channels[name].from[source].gain = gain
    } else {
      channels[model.Spot.all[move.level].name_in_rig].gain = gain
    }
  }

  channels
}

fn tweaked(take start: Setup, tweaks: Tweaks, is_allowed: fn(Setup) -> Bool) -> Setup {
  var channels = start
  for tweak in tweaks {
    var next = copy channels
    model.apply(edit next, tweak)
    if is_allowed(next) { channels = next }
  }

  channels
}

fn obeys(channels: Setup, rules: Rules) -> Bool {
  model.is_safe(channels, rules.limit) and rules.playing.all(path => model.plays(channels, path))
}

pub fn Bench.run(edit self) -> Changeover {
  var progress = Changeover.new(@original, @wanted, @rules)
  while not @is_stopped() {
    next = progress.next_round() catch _ {
      // Only a device that rounded a playing level, and won't take it back, may halt the load.
      expect @possible_setups().any(setup => not obeys(setup, @rules))
      expect @rules.playing.any(path => path.any(name => @is_faulty(name)))
      @is_halted = true
      break
    }

    round = next else break
    @deliver(round)
    @rounds.push(round)
    readings = @actual.filter((name, _) => not @is_silent(name))
    refused = round.writes.keys()
      .filter(name => { readings.has(name) and readings[name] != round.writes[name] })

    expect progress.record(round, readings) == refused
    @stuck.extend(refused.filter(name => @given_up.has(name)))
    @given_up = model.changes_given_up(@original, @wanted, @given_up.keys() + refused)
  }

  progress
}

// The same show is run again, with the devices mended.
pub fn Bench.again(self) -> Bench {
  Bench {
    original: @actual,
    wanted: @wanted,
    rules: @rules,
    actual: @actual,
    first_found: @first_found else @original,
  }
}

// Whether the load is refused, because its devices' steps are too coarse for a trade.
pub fn Bench.is_too_coarse(self) -> Bool {
  _ = Changeover.new(@original, @wanted, @rules) catch :too_coarse_to_trade(_) { return true }
  false
}

pub fn Bench.is_stopped(self) -> Bool { @stop == @rounds.size - @head_start }

fn Bench.deliver(edit self, round: Round) {
  @expect_music_steady(round)
  before = copy @actual
  var rounded = Map<Text, Channel>()
  for at, name in round.writes.keys() {
    expect not @is_silent(name) and not @stuck.has(name)
    silence = @silence_of(name, @rounds.size)
    sent = round.writes[name]
    if @rules.gain_steps.get(name.cut('/').0) is some(step) {
      expect model.is_on_steps(sent, step, [@original[name], before[name]])
    }

    if silence is not none { @in_flight[name] = InFlight { before: before[name], sent } }
    if silence?.obeys == false or @refuses(name, @rounds.size) { continue }

    @actual[name] = match @slip_of(at) {
      none => sent
      some(:rounds) => {
        if silence is none { rounded[name] = model.slipped(before[name], sent, :rounds) }
        sent
      }
      some(slip) => model.slipped(before[name], sent, slip)
    }

    @expect_rules_kept(before)
    @expect_unchanged_paths_open()
  }

  for path in @paths_raised_since(before) {
    was_open = model.open_paths(before).any(earlier => earlier.names == path.names)
    expect round.kind is :fade_up or (round.kind is :turn_up and was_open)
    @expect_confirmed(path.names[path.names.size - 1], before, round.kind)
  }

  // No program can stop a device from rounding a level that has to stay open. So that's done last,
  // and it's for the later rounds to mend. Any other gain has to be muted when it's rounded.
  for name, channel in rounded {
    heard = model.open_paths(@actual)
    if channel != @actual[name] { @misrounded.add(name) }
    @actual[name] = channel
    if not @is_playing([name]) { expect model.open_paths(@actual) == heard }
  }
}

// What goes wrong with the write that's at this place in the present round, if anything.
fn Bench.slip_of(self, at: Int) -> model.Slip? {
  if @rounds.size < @head_start { return none }
  number = @rounds[@head_start..].sum(earlier => earlier.writes.size) + at
  @mishaps.first_where(mishap => mishap.write == number)?.slip
}

// Whichever writes land first, the music is from 3 dB below its lower total up to its higher one.
fn Bench.expect_music_steady(self, round: Round) {
  var written = copy @actual
  for name, channel in round.writes { written[name] = channel }
  for path in @rules.playing {
    if path.any(name => @misrounded.has(name)) { continue }
    (lowest, highest) = model.extremes(@possible_setups() + [written], path)
    totals = (model.total(@original, path), model.total(@wanted, path))
    expect lowest >= min(totals.0, totals.1) - 3 and highest <= max(totals.0, totals.1)
    if @first_found is some(first) { expect lowest >= min(model.total(first, path), totals.1) - 3 }
  }
}

// The rules hold. If a rounded level had broken one before this round, it's made no worse.
fn Bench.expect_rules_kept(self, before: Setup) {
  if obeys(before, @rules) {
    expect obeys(@actual, @rules)
    return
  }

  for path in @paths_raised_since(before) { expect model.is_harmless(path, @rules.limit) }
  for names in @rules.playing {
    expect model.plays(@actual, names) or model.is_no_quieter(@actual, before, names)
  }
}

// Every device that feeds the output has just read back the right settings, on all its channels.
// Before a fade-up, any trade that feeds it is over.
fn Bench.expect_confirmed(self, output: Text, readings: Setup, kind: RoundKind) {
  expect @rounds.last() is some(previous) and previous.writes.is_empty()
  for feeder in model.feeders([readings, @actual, @goals()], output) {
    expect not @is_faulty(feeder)
    if kind is :fade_up { expect @is_ready_for_goal(feeder, readings[feeder]) }
    for name, reading in readings {
      if is_same_device(name, feeder) {
        expect @is_ready_for_goal(name, @with_trades_done(name, reading))
      }
    }
  }
}

// A change is loaded, or restored if it's heard with a refused one. Only a faulty device that's
// heard in the same place may keep it muted, or a trade that's waiting for one.
pub fn Bench.expect_as_far_as_possible(self) {
  if @is_halted { return }
  feeds = @actual.keys().map(output => model.feeders([@original, @wanted], output))
  var waiting = Set<Text>()
  for _ in feeds {
    for names in feeds {
      if names.any(name => @is_faulty(name) or (waiting.has(name) and @is_traded(name))) {
        waiting.extend(names)
      }
    }
  }

  for name, channel in @actual {
    if @is_silent(name) or @stuck.has(name) { continue }
    if waiting.has(name) {
      expect @is_ready_for_goal(name, @with_trades_done(name, channel))
    } else {
      expect channel == @goals()[name]
    }
  }
}

// Whether the channel has a playing level that changes, on a path that couldn't be changed at once.
pub fn Bench.is_traded(self, name: Text) -> Bool {
  @rules.playing.any(path => path.has(name) and model.needs_stages(@original, @wanted, path))
    and @rules.playing.any(path => {
      path.find(name) is some(at)
        and model.levels(@original, path[..at + 1]).last_items(2)
          != model.levels(@wanted, path[..at + 1]).last_items(2)
    })
}

// A channel's settings, with any levels that are traded at their goal.
fn Bench.with_trades_done(self, name: Text, take channel: Channel) -> Channel {
  if not @is_traded(name) { return channel }
  goal = @goals()[name]
  var done = channel
  done.gain = goal.gain
  for source, send in goal.from {
    if @is_playing([source, name]) { done.from[source].gain = send.gain }
  }

  done
}

// The settings that each channel should end up with.
pub fn Bench.goals(self) -> Setup {
  Map.of(@wanted.keys(), name => {
    (name, if @given_up.has(name) { @original[name] } else { @wanted[name] })
  })
}

// Whether these are the settings that the channel should end up with, but for mutes, and for levels
// on a playing path that have yet to come up.
pub fn Bench.is_ready_for_goal(self, name: Text, channel: Channel) -> Bool {
  goal = @goals()[name]
  var raised = copy channel
  if not goal.muted { raised.muted = false }
  if @is_playing([name]) { raised.gain = max(raised.gain, goal.gain) }
  for source, send in goal.from {
    edit own = raised.from.get(source) else return false
    if not send.muted { own.muted = false }
    if @is_playing([source, name]) { own.gain = max(own.gain, send.gain) }
  }

  raised == goal
}

// Whether this channel, or this send from one channel to another, is on a playing path.
pub fn Bench.is_playing(self, part: [Text]) -> Bool {
  @rules.playing.any(path => path.join(" ").contains(part.join(" ")))
}

// Whether a channel's device has failed to answer a round.
pub fn Bench.is_silent(self, name: Text) -> Bool { @silence_of(name, @rounds.size - 1) is not none }

// Whether a channel's device is silent, or has refused the old setup.
pub fn Bench.is_faulty(self, name: Text) -> Bool {
  @is_silent(name) or @stuck.any(other => is_same_device(name, other))
}

fn is_same_device(a: Str, b: Str) -> Bool { a.cut('/').0 == b.cut('/').0 }

fn Bench.refuses(self, name: Text, round: Int) -> Bool {
  @refusals.any(refusal => {
    first = @head_start + refusal.round
    refusal.spot.name_in_rig == name and (round == first or (refusal.for_good and round > first))
  })
}

// How the rig is, and how it would be if any others of the writes in flight had landed.
pub fn Bench.possible_setups(self) -> List<Setup> {
  var setups: List<Setup> = [@actual]
  for name, write in @in_flight {
    for setup in copy setups {
      for channel in [write.before, write.sent] {
        if channel == setup[name] { continue }
        setups.push(setup)
        setups[setups.size - 1][name] = channel
      }
    }
  }

  setups
}

// Whether a channel and all that feed it are sure to have their settings from that setup.
pub fn Bench.is_fed_as_in(self, end: Text, channels: Setup) -> Bool {
  @possible_setups().all(setup => {
    model.feeders([setup], end).all(name => setup[name] == channels[name])
  })
}

// Why a channel's device doesn't answer in that round, if it doesn't.
fn Bench.silence_of(self, name: Text, round: Int) -> Silence? {
  @silences
    .filter(
      silence => name.starts_with(silence.device.name) and @head_start + silence.round <= round
    )
    .min_by(silence => silence.round)
}

fn Bench.paths_raised_since(self, before: Setup) -> List<model.OpenPath> {
  earlier = model.open_paths(before)
  model.open_paths(@actual)
    .filter(path => not earlier.any(known => known.names == path.names and known.gain >= path.gain))
}

fn Bench.expect_unchanged_paths_open(self) {
  open = model.open_paths(@actual)
  for path in model.open_paths(@original) {
    if is_same_along(path.names, @original, @wanted) { expect open.has(path) }
  }
}

fn is_same_along(path: SignalPath, a: Setup, b: Setup) -> Bool {
  for at, name in path {
    if a[name].gain != b[name].gain or a[name].muted != b[name].muted { return false }
    if at > 0 and a[name].from.get(path[at - 1]) != b[name].from.get(path[at - 1]) { return false }
  }

  true
}
