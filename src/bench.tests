// Runs a changeover on plain values, a write at a time, and expects the rules to hold after each.
import ./changeover { Changeover, Round, Rules }
import ./model { Tweak }
import ./setup { Setup, SignalPath }
import ./sketch { sketch }

pub type Tweaks = List<Tweak> where it.size <= 8

pub data Bench { original: Setup, wanted: Setup, rules: Rules, actual: Setup }

// The keys play through the left speaker, and the microphone goes to that and to a wedge.
// A tweak that would break a rule is left out.
pub fn generated_bench(first: Tweaks, second: Tweaks, is_playing: Bool) -> Bench {
  music: SignalPath = ["stage/keys", "desk/main", "amp/left"]
  rules = Rules { limit: 12, playing: if is_playing { [music] } else { [] } }
  start = sketch("""
    stage/mic
    stage/keys
    desk/bus < stage/mic
    desk/main < stage/mic stage/keys
    amp/left < desk/main
    amp/wedge < desk/bus
    """)
  original = tweaked(start, first, rules)
  Bench { original, wanted: tweaked(original, second, rules), rules, actual: original }
}

fn tweaked(take start: Setup, tweaks: Tweaks, rules: Rules) -> Setup {
  var channels = start
  for tweak in tweaks {
    var next = copy channels
    model.apply(edit next, tweak)
    if obeys(next, rules) { channels = next }
  }

  channels
}

fn obeys(channels: Setup, rules: Rules) -> Bool {
  open = model.open_paths(channels).map(path => path.names)
  model.is_safe(channels, rules.limit) and rules.playing.all(path => open.has(path))
}

pub fn Bench.run(edit self) -> Changeover {
  var progress = Changeover.new(@original, @wanted, @rules)
  while progress.next_round() is some(round) {
    for name, channel in round.writes {
      @actual[name] = channel
      expect obeys(@actual, @rules)
      @expect_unchanged_paths_open()
    }

    if round.step is :change { @expect_nothing_new_heard() }
    progress.record(round, @actual)
  }

  progress
}

fn Bench.expect_unchanged_paths_open(self) {
  open = model.open_paths(@actual)
  for path in model.open_paths(@original) {
    if is_same_along(path.names, @original, @wanted) { expect open.has(path) }
  }
}

fn is_same_along(path: SignalPath, a: Setup, b: Setup) -> Bool {
  for at, name in path {
    if a[name].gain != b[name].gain or a[name].muted != b[name].muted { return false }
    if at > 0 and a[name].from.get(path[at - 1]) != b[name].from.get(path[at - 1]) { return false }
  }

  true
}

fn Bench.expect_nothing_new_heard(self) {
  before = model.open_paths(@original)
  for path in model.open_paths(@actual) {
    expect before.any(known => known.names == path.names and known.gain >= path.gain)
  }
}
