// The rigs and shows that go on the bench: sketched by a test, or drawn from generated values.
import ../bench { Bench }
import ../gain_steps { GainStep }
import ../model { Tweak }
import ../rules { Rules }
import ../setup { Decibels, Gain, Setup, SignalPath }
import ../sketch { sketch }
import ./faults { Device }
import ./referee { obeys }

// The microphone goes to the left speaker, and the keys to a wedge.
pub const two_zones = """
  stage/mic
  stage/keys
  desk/main < stage/mic
  desk/bus < stage/keys
  amp/left < desk/main
  amp/wedge < desk/bus
  """

pub fn sketched_bench(original: Str, show: Str) -> Bench {
  start = sketch(original)
  Bench {
    original: start,
    wanted: sketch("{original}\n{show}"),
    rules: Rules { limit: 20 },
    actual: start,
  }
}

pub type Tweaks = List<Tweak> where it.size <= 8

// The keys play through the left speaker, and the microphone goes to that and to a wedge.
// A tweak that would break a rule is left out.
pub fn generated_bench(first: Tweaks, second: Tweaks, is_playing: Bool) -> Bench {
  music: SignalPath = ["stage/keys", "desk/main", "amp/left"]
  rules = Rules { limit: 12, playing: if is_playing { [music] } else { [] } }
  start = sketch("""
    stage/mic
    stage/keys
    desk/bus < stage/mic
    desk/main < stage/mic stage/keys
    amp/left < desk/main
    amp/wedge < desk/bus
    """)
  original = tweaked(start, first, next => obeys(next, rules))
  wanted = tweaked(original, second, next => obeys(next, rules))
  Bench { original, wanted, rules, actual: original }
}

// One of a trading bench's twelve levels is set to this many decibels, and hundredths.
pub data Move { level: LevelNumber, whole: WholeDecibels, hundredths: Hundredths? }
type LevelNumber = Int where 0 <= it <= 11
type WholeDecibels = Int where -11 <= it <= 20
type Hundredths = Int where 0 <= it <= 99
type Moves = List<Move> where 3 <= it.size <= 8

// A show that moves many levels at once. The two zones may be linked, or have nothing in common.
pub data Trades {
  first: Moves,
  second: Moves,
  is_linked: Bool,
  playing: [Bool; 3],
  head_start: HeadStart,
}

pub type HeadStart = Int where 0 <= it <= 24

// The gain limit is as low as the two setups allow.
pub fn trading_bench(trades: Trades) -> Bench {
  link = if trades.is_linked { "" } else { "!" }
  start = sketch("""
    stage/mic
    stage/keys
    desk/bus < stage/mic {link}stage/keys
    desk/main < {link}stage/mic stage/keys
    amp/left < desk/main
    amp/wedge < desk/bus
    """)
  var playing: List<SignalPath> = [["stage/keys", "desk/main", "amp/left"]]
  if trades.playing[0] { playing.push(["stage/mic", "desk/bus", "amp/wedge"]) }
  if trades.playing[1] and trades.is_linked {
    playing.push(["stage/keys", "desk/bus", "amp/wedge"])
  }

  if trades.playing[2] { playing.push(["desk/main", "amp/left"]) }

  original = moved(start, trades.first)
  wanted = moved(original, trades.second)
  Bench {
    original,
    wanted,
    rules: Rules { limit: lowest_limit(original, wanted), playing },
    actual: original,
    head_start: trades.head_start,
  }
}

pub fn lowest_limit(original: Setup, wanted: Setup) -> Gain {
  gains = (model.open_paths(original) + model.open_paths(wanted)).map(path => path.gain)
  Gain.of(gains.max() else 0) else panic("five levels add up to a gain")
}

pub table Grain | step: GainStep {
  unlisted      | 0.01
  odd           | 0.3
  half          | 0.5
  whole         | 1
  double        | 2
  triple        | 3
  coarse        | 5
}

// One for each Device.
pub type Grains = [Grain; 3]

// A trading bench whose show is rounded to its devices' steps. Its levels may start between them.
pub fn stepped_bench(trades: Trades, grains: Grains) -> Bench {
  var rig = trading_bench(trades)
  for device in Device.all {
    grain = grains[Int(device)]
    if grain is not :unlisted { rig.rules.gain_steps[device.name] = grain.step }
  }

  rig.wanted = gain_steps.rounded(rig.wanted, rig.original, rig.rules.gain_steps)
  rig.rules.limit = lowest_limit(rig.original, rig.wanted)
  rig
}

fn moved(take start: Setup, moves: Moves) -> Setup {
  var channels = start
  sends = channels.keys().flat_map(name => channels[name].from.keys().map(source => (name, source)))
  for move in moves {
    units = move.whole * 100 + (move.hundredths else 0)
    gain = Gain.of(Decibels.units(units)) else panic("that's in range")
    if sends.get(move.level - 6) is some((name, source)) {
      channels[name].from[source].gain = gain
    } else {
      channels[model.Spot.all[move.level].name_in_rig].gain = gain
    }
  }

  channels
}

fn tweaked(take start: Setup, tweaks: Tweaks, is_allowed: fn(Setup) -> Bool) -> Setup {
  var channels = start
  for tweak in tweaks {
    var next = copy channels
    model.apply(edit next, tweak)
    if is_allowed(next) { channels = next }
  }

  channels
}
