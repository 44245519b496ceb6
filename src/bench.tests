// Runs a changeover on plain values, a write at a time, and expects the rules to hold after each.
import ./changeover { Changeover, Round, Rules }
import ./model { Tweak }
import ./setup { Setup, SignalPath }
import ./sketch { sketch }

pub type Tweaks = List<Tweak> where it.size <= 8

pub type Device = stage | desk | amp
type RoundNumber = Int where 0 <= it <= 7

// From that round on, the device doesn't answer. It may still obey that round's writes.
pub data Silence { device: Device, round: RoundNumber, obeys: Bool }
pub type Silences = List<Silence> where it.size <= 2

// The channel refuses its writes in that round, and with `for_good` in all the later ones too.
pub data Refusal { spot: model.Spot, round: RoundNumber, for_good: Bool }
pub type Refusals = List<Refusal> where it.size <= 2

pub data Bench {
  original: Setup,
  wanted: Setup,
  rules: Rules,
  actual: Setup,
  silences: Silences = [],
  refusals: Refusals = [],
}

pub fn sketched_bench(original: Str, show: Str) -> Bench {
  start = sketch(original)
  Bench {
    original: start,
    wanted: sketch("{original}\n{show}"),
    rules: Rules { limit: 20 },
    actual: start,
  }
}

// The keys play through the left speaker, and the microphone goes to that and to a wedge.
// A tweak that would break a rule is left out.
pub fn generated_bench(first: Tweaks, second: Tweaks, is_playing: Bool) -> Bench {
  music: SignalPath = ["stage/keys", "desk/main", "amp/left"]
  rules = Rules { limit: 12, playing: if is_playing { [music] } else { [] } }
  start = sketch("""
    stage/mic
    stage/keys
    desk/bus < stage/mic
    desk/main < stage/mic stage/keys
    amp/left < desk/main
    amp/wedge < desk/bus
    """)
  original = tweaked(start, first, next => obeys(next, rules))
  wanted = tweaked(original, second, next => {
    obeys(next, rules) and rules.playing.all(path => model.plays_between(original, next, path))
  })

  Bench { original, wanted, rules, actual: original }
}

fn tweaked(take start: Setup, tweaks: Tweaks, is_allowed: fn(Setup) -> Bool) -> Setup {
  var channels = start
  for tweak in tweaks {
    var next = copy channels
    model.apply(edit next, tweak)
    if is_allowed(next) { channels = next }
  }

  channels
}

fn obeys(channels: Setup, rules: Rules) -> Bool {
  model.is_safe(channels, rules.limit) and rules.playing.all(path => model.plays(channels, path))
}

pub fn Bench.run(edit self) -> Changeover {
  var progress = Changeover.new(@original, @wanted, @rules), number = 0
  while progress.next_round() is some(round) {
    before = copy @actual
    for name, channel in round.writes {
      expect @silence_of(name, number - 1) is none
      if @silence_of(name, number) is some(silence) and not silence.obeys { continue }
      if @refuses(name, number) { continue }
      @actual[name] = channel
      expect obeys(@actual, @rules)
      @expect_unchanged_paths_open()
    }

    for path in @paths_raised_since(before) {
      expect round.step is :fade_up
      expect @feeders(path[path.size - 1]).all(name => @silence_of(name, number - 1) is none)
    }

    progress.record(round, @actual.filter((name, _) => @silence_of(name, number) is none))
    number += 1
  }

  progress
}

fn Bench.refuses(self, name: Text, round: Int) -> Bool {
  @refusals.any(refusal => {
    refusal.spot.name_in_rig == name
      and (round == refusal.round or (refusal.for_good and round > refusal.round))
  })
}

// Whether a channel and all that feed it have their settings from that setup.
pub fn Bench.is_fed_as_in(self, end: Text, channels: Setup) -> Bool {
  @feeders(end).all(name => @actual[name] == channels[name])
}

// Why a channel's device doesn't answer in that round, if it doesn't.
pub fn Bench.silence_of(self, name: Text, round: Int) -> Silence? {
  @silences
    .filter(silence => name.starts_with(silence.device.name) and silence.round <= round)
    .min_by(silence => silence.round)
}

// A channel, and all that are patched into it by unmuted sends.
pub fn Bench.feeders(self, end: Text) -> List<Text> {
  var names: List<Text> = [end], at = 0
  while at < names.size {
    for source, send in @actual[names[at]].from {
      if not send.muted { names.push_unique(source) }
    }

    at += 1
  }

  names
}

fn Bench.paths_raised_since(self, before: Setup) -> List<SignalPath> {
  earlier = model.open_paths(before)
  model.open_paths(@actual)
    .filter(path => not earlier.any(known => known.names == path.names and known.gain >= path.gain))
    .map(path => path.names)
}

fn Bench.expect_unchanged_paths_open(self) {
  open = model.open_paths(@actual)
  for path in model.open_paths(@original) {
    if is_same_along(path.names, @original, @wanted) { expect open.has(path) }
  }
}

fn is_same_along(path: SignalPath, a: Setup, b: Setup) -> Bool {
  for at, name in path {
    if a[name].gain != b[name].gain or a[name].muted != b[name].muted { return false }
    if at > 0 and a[name].from.get(path[at - 1]) != b[name].from.get(path[at - 1]) { return false }
  }

  true
}
