// Runs a changeover on plain values, a write at a time. In bench/, rigs.tests makes the benches,
// faults.tests says what goes wrong, and referee.tests expects the rules to hold after each write.
import ./bench/faults { Faults }
import ./bench/referee
import ./changeover { Changeover, Round }
import ./model
import ./rules { Rules }
import ./setup { Channel, Setup }

// A write that a silent device may or may not have obeyed.
pub data InFlight { before: Channel, sent: Channel }

pub data Bench {
  original: Setup,
  wanted: Setup,
  rules: Rules,
  actual: Setup,
  first_found: Setup? = none,  // what the show's first run found, if this is a later one
  faults: Faults = Faults {},
  head_start: Size = 0,           // The faults only begin after this many rounds.
  misrounded: Set<Text> = Set(),  // channels that have rounded a gain
  given_up: Set<Text> = Set(),    // changes that should be restored, after the refusals so far
  stuck: Set<Text> = Set(),       // channels that have refused while they were being restored
  rounds: List<Round> = [],       // those that are over
  is_halted: Bool = false,
  in_flight: Map<Text, InFlight> = Map(),
}

pub fn Bench.run(edit self) -> Changeover {
  var progress = Changeover.new(@original, @wanted, @rules)
  while not @is_stopped() {
    next = progress.next_round() catch _ {
      referee.expect_reason_to_halt(self)
      @is_halted = true
      break
    }

    round = next else break
    @deliver(round)
    @rounds.push(round)
    readings = @actual.filter((name, _) => not @is_silent(name))
    refused = round.writes.keys()
      .filter(name => { readings.has(name) and readings[name] != round.writes[name] })

    expect progress.record(round, readings) == refused
    @stuck.extend(refused.filter(name => @given_up.has(name)))
    @given_up = model.changes_given_up(@original, @wanted, @given_up.keys() + refused)
  }

  progress
}

// The same show is run again, with the devices mended.
pub fn Bench.again(self) -> Bench {
  Bench {
    original: @actual,
    wanted: @wanted,
    rules: @rules,
    actual: @actual,
    first_found: @first_found else @original,
  }
}

// Whether the load is refused, because its devices' steps are too coarse for a trade.
pub fn Bench.is_too_coarse(self) -> Bool {
  _ = Changeover.new(@original, @wanted, @rules) catch :too_coarse_to_trade(_) { return true }
  false
}

pub fn Bench.is_stopped(self) -> Bool { @faults.stop == @round_number() }

// The present round's number among the faults, which is negative during the head start.
fn Bench.round_number(self) -> Int { @rounds.size - @head_start }

fn Bench.deliver(edit self, round: Round) {
  referee.expect_music_steady(self, round)
  before = copy @actual
  var rounded = Map<Text, Channel>()
  for at, name in round.writes.keys() {
    silence = @faults.silence_of(name, @round_number())
    sent = round.writes[name]
    referee.expect_fit_to_send(self, name, sent, before[name])
    if silence is not none { @in_flight[name] = InFlight { before: before[name], sent } }
    if silence?.obeys == false or @faults.refuses(name, @round_number()) { continue }

    @actual[name] = match @slip_of(at) {
      none => sent
      some(:rounds) => {
        if silence is none { rounded[name] = model.slipped(before[name], sent, :rounds) }
        sent
      }
      some(slip) => model.slipped(before[name], sent, slip)
    }

    referee.expect_rules_kept(self, before)
    referee.expect_unchanged_paths_open(self)
  }

  referee.expect_raises_confirmed(self, round, before)

  // No program can stop a device from rounding a level that has to stay open. So that's done last,
  // and it's for the later rounds to mend.
  for name, channel in rounded {
    unrounded = copy @actual
    if channel != @actual[name] { @misrounded.add(name) }
    @actual[name] = channel
    referee.expect_rounding_unheard(self, name, unrounded)
  }
}

// What goes wrong with the write that's at this place in the present round, if anything.
fn Bench.slip_of(self, at: Int) -> model.Slip? {
  if @rounds.size < @head_start { return none }
  number = @rounds[@head_start..].sum(earlier => earlier.writes.size) + at
  @faults.slip_of(number)
}

// Whether the channel has a playing level that changes, on a path that couldn't be changed at once.
pub fn Bench.is_traded(self, name: Text) -> Bool {
  @rules.playing.any(path => path.has(name) and model.needs_stages(@original, @wanted, path))
    and @rules.playing.any(path => {
      path.find(name) is some(at)
        and model.levels(@original, path[..at + 1]).last_items(2)
          != model.levels(@wanted, path[..at + 1]).last_items(2)
    })
}

// The settings that each channel should end up with.
pub fn Bench.goals(self) -> Setup {
  Map.of(@wanted.keys(), name => {
    (name, if @given_up.has(name) { @original[name] } else { @wanted[name] })
  })
}

// Whether this channel, or this send from one channel to another, is on a playing path.
pub fn Bench.is_playing(self, part: [Text]) -> Bool {
  @rules.playing.any(path => path.join(" ").contains(part.join(" ")))
}

// Whether a channel's device has failed to answer a round.
pub fn Bench.is_silent(self, name: Text) -> Bool {
  @faults.silence_of(name, @round_number() - 1) is not none
}

// Whether a channel's device is silent, or has refused the old setup.
pub fn Bench.is_faulty(self, name: Text) -> Bool {
  @is_silent(name) or @stuck.any(other => is_same_device(name, other))
}

pub fn is_same_device(a: Str, b: Str) -> Bool { a.cut('/').0 == b.cut('/').0 }

// How the rig is, and how it would be if any others of the writes in flight had landed.
pub fn Bench.possible_setups(self) -> List<Setup> {
  var setups: List<Setup> = [@actual]
  for name, write in @in_flight {
    for setup in copy setups {
      for channel in [write.before, write.sent] {
        if channel == setup[name] { continue }
        setups.push(setup)
        setups[setups.size - 1][name] = channel
      }
    }
  }

  setups
}

// Whether a channel and all that feed it are sure to have their settings from that setup.
pub fn Bench.is_fed_as_in(self, end: Text, channels: Setup) -> Bool {
  @possible_setups().all(setup => {
    model.feeders([setup], end).all(name => setup[name] == channels[name])
  })
}
