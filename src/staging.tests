// These plan trades as a load does, and run them on the bench, which expects every rule to hold.
import ./bench { Bench }
import ./bench/faults { Faults, Mishaps, Refusals, RoundNumber, Silences }
import ./bench/referee
import ./bench/rigs { Grain, Grains, Trades }
import ./model
import ./objections { Objection }
import ./rules { Rules }
import ./setup { Channel }
import ./sketch

const music: SignalPath = ["stage/keys", "desk/main", "amp/left"]

// The gains of the music's three channels.
fn music_at(gains: Str) -> Text {
  [keys, main, left] = gains.words().list() else panic("there are three")
  "stage/keys:{keys}\ndesk/main:{main} < stage/keys\namp/left:{left} < desk/main"
}

fn trade(steps: Str, before: Str, after: Str) -> Bench {
  var rig = rigs.sketched_bench(music_at(before), music_at(after))
  rig.rules = Rules { limit: 50, playing: [music] }
  for at, word in steps.words().list() {
    step = Decibels.read(word) else panic("not a number")
    rig.rules.gain_steps[faults.Device.all[at].name] =
      gain_steps.GainStep.of(step) else panic("not a step")
  }

  rig
}

// The gains of the music's channels after each stage.
fn stages(steps: Str, before: Str, after: Str) -> Text {
  var rig = trade(steps, before, after), channels = copy rig.original, seen = List<Text>()
  _ = rig.run()
  for round in rig.rounds {
    for name, channel in round.writes { channels[name] = channel }
    gains = music.map(name => channels[name].gain.text().without_trailing_zeros())
    if round.kind is :turn_up { seen.push(gains.join(" ")) }
  }

  seen.join(", ")
}

test stages {
  "1 0.5", "0 0 0", "10 -10 0"  => "3 -3 0, 6 -6 0, 9 -9 0, 10 -10 0"
  "1 1", "0 0 0", "8 -8 0"      => "3 -3 0, 6 -6 0, 8 -8 0"
  "1 1", "0 0 0", "4 -4 0"      => "2 -2 0, 4 -4 0"
  "2 2", "0 0 0", "6 -6 0"      => "2 -2 0, 4 -4 0, 6 -6 0"
  "1 1", "0.3 0.3 0", "5 -4 0"  => "2 -2 0, 5 -4 0"
  "3", "0 0.07 0", "6 -5.93 0"  => "3 -2.93 0, 6 -5.93 0"
  "1 10", "0 0 0", "20 -10 0"   => "10 0 0, 20 -10 0"
  "3 2", "0 0 0", "9 -12 3"     => "0 -2 1, 3 -4 1, 3 -6 2, 6 -8 2, 6 -10 3, 9 -12 3"
  "0.01", "0 -3 0", "12 -12 0"  => "3 -3 0, 6 -6 0, 9 -9 0, 12 -12 0"
  "0.01", "0 -3 0", "6 -6 0"    => "3 -3 0, 6 -6 0"
  "1 1", "-58 -1 0", "-55 -3 0" => "-57 -1 0, -56 -2 0, -55 -3 0"
  "1 1", "-58 0 0", "-55 -3 0"  => "-57 -1 0, -56 -2 0, -55 -3 0"
}

test "a trade is refused if its steps would dip the music too far, or lift it" {
  (steps, before, after) = each(
    ("6 6", "0 0 0", "6 -6 0"),
    ("3 2", "0 0 0", "6 -6 0"),
    ("4", "0 0 0", "4 -4 0"),
    ("1 1", "-59 0 0", "-58 -1 0"),
  )
  var rig = trade(steps, before, after)
  expect rig.run() fails Objection.too_coarse_to_trade(_)
}

test "a trade is loaded even if the first order that's tried is a dead end" {
  var rig = trade("0.5 3 4", "0 0 0", "5.5 -12 4")
  _ = rig.run()
  expect rig.actual == rig.wanted
}

// The music has to come up 7 dB before the desk can take away 10, and the amplifier may only
// give 2.
test "a raise can't make room for a coarse cut by taking a microphone over the limit" {
  var rig = rigs.sketched_bench(
    "{music_at("0 0 0")}\nstage/mic:20\ndesk/main < stage/keys stage/mic",
    "stage/keys:5\ndesk/main:-10 < stage/keys stage/mic\namp/left:12 < desk/main",
  )
  rig.rules = Rules { limit: 22, playing: [music], gain_steps: Map.of_pairs([("desk", 10)]) }
  _ = rig.run()
  expect rig.actual == rig.wanted
}

test "the same trade is found when it has many amplifiers" {
  var rig = rigs.sketched_bench(
    "stage/keys\nstage/mic:20\ndesk/main < stage/keys stage/mic",
    "stage/keys:5\ndesk/main:-10 < stage/keys stage/mic",
  )
  rig.rules = Rules { limit: 22, gain_steps: Map.of_pairs([("desk", 10)]) }
  for n in 0..12 {
    name = "amp/{n}"
    rig.original[name] = sketch.sketch("{name} < desk/main")[name]
    rig.wanted[name] = Channel { ..rig.original[name], gain: 12 }
    rig.rules.playing.push(["stage/keys", "desk/main", name])
  }

  expect not rig.is_too_coarse()
}

test "coarse steps may leave a second run too little room" {
  var whole = trade("5 5", "0 0 0", "10 -15 0"), rest = trade("5 5", "0 -5 0", "10 -15 0")
  _ = whole.run()
  expect whole.rounds[0].writes["desk/main"].gain == -5 and whole.actual == whole.wanted
  expect rest.run() fails Objection.too_coarse_to_trade(_)
}

// The lowest total that the run's rounds could have given the path, in any order.
fn lowest_total(rig: Bench, path: SignalPath) -> Decibels {
  var channels = copy rig.original, lowest = model.total(channels, path)
  for round in rig.rounds {
    before = copy channels
    for name, channel in round.writes { channels[name] = channel }
    lowest = min(lowest, model.extremes([before, channels], path).0)
  }

  lowest
}

// A first run from 0 dB had room for this step of 4 dB, since the music was louder than the show's.
test "a step that's too coarse to come up first takes a second run only as low as it has to" {
  var rest = trade("1 1 4", "4 -8 0", "4 -13 8")
  _ = rest.run()
  expect rest.actual == rest.wanted and lowest_total(rest, music) == -5
}

// The keys and the amplifier are each on a path that's as loud as this run may have it.
test "a second run dips by half a decibel if other playing paths keep its levels from coming up" {
  others = "stage/mic\namp/wedge < desk/main"
  var rest = rigs.sketched_bench(
    "{music_at("0 0 0")}\n{others}\ndesk/main:-3 < stage/keys stage/mic",
    "{music_at("6 0 6")}\ndesk/main:-12 < stage/keys stage/mic",
  )
  rest.rules.playing = [
    music,
    ["stage/keys", "desk/main", "amp/wedge"],
    ["stage/mic", "desk/main", "amp/left"],
  ]
  _ = rest.run()
  expect rest.actual == rest.wanted and lowest_total(rest, music) == -3.5
}

test "steps of up to 1 dB never stop a trade, or a second run" (
  trades: Trades,
  grains: [FineGrain; 3],
  stop: RoundNumber?,
) {
  var first = rigs.stepped_bench(trades, [grains[0], grains[1], grains[2]])
  first.faults = Faults { stop }
  _ = first.run()
  if stop is none { expect first.actual == first.wanted }

  var second = first.again()
  _ = second.run()
  expect second.actual == second.wanted
}

type FineGrain = Grain where it.step <= 1

// What cuts a run short.
type Setback = stop(RoundNumber) | silence(faults.Silence) | refusal(faults.Refusal)
type Setbacks = List<Setback> where 1 <= it.size <= 4

fn run_until_loaded(take first: Bench, setbacks: Setbacks) {
  var rig = first
  for setback in setbacks {
    match setback {
      :stop(round) => rig.faults.stop = round
      :silence(silence) => rig.faults.silences = [silence]
      :refusal(refusal) => rig.faults.refusals = [refusal]
    }

    _ = rig.run()
    rig = rig.again()
  }

  _ = rig.run()
  expect rig.actual == rig.wanted
}

test "however often a show is run again, the music keeps to the first run's range" (
  trades: Trades,
  grains: [FineGrain; 3],
  setbacks: Setbacks,
) {
  run_until_loaded(rigs.stepped_bench(trades, [grains[0], grains[1], grains[2]]), setbacks)
}

test "a trade keeps to its steps and the music stays up, whatever the devices do" (
  trades: Trades,
  grains: Grains,
  silences: Silences,
  refusals: Refusals,
  mishaps: Mishaps,
) {
  var rig = rigs.stepped_bench(trades, grains)
  rig.faults = Faults { silences, refusals, mishaps }
  if rig.is_too_coarse() { return }
  _ = rig.run()
  referee.expect_as_far_as_possible(rig)
}

type ListedGrain = Grain where it.step >= 1
type Notches = Int where -3 <= it <= 3

test "a trade is only refused, or goes below its floor, if no order of its steps avoids that" (
  grains: [ListedGrain; 3],
  notches: [Notches; 4],
  microphone: faults.Device,
) {
  // The music stays far above -60 dB, and the microphone joins it at any of its channels.
  var rig = trade(grains.map(grain => grain.step.text()).join(" "), "30 0 0", "30 0 0")
  rig.original["stage/mic"] = Channel { gain: 50 }
  rig.original[music[Int(microphone)]].from["stage/mic"] = setup.Send {}
  rig.actual = rig.original
  rig.wanted = rig.original
  for at, name in music { rig.wanted[name].gain += times(grains[at], notches[at]) }
  rig.wanted["desk/main"].from["stage/keys"].gain = times(grains[1], notches[3])
  rig.rules.limit = rigs.lowest_limit(rig.original, rig.wanted)

  (found, shown) = (model.total(rig.original, music), model.total(rig.wanted, music))
  has_stages = model.needs_stages(rig.original, rig.wanted, music)
  is_possible = not has_stages or can_reach_show(rig, min(found, shown) - 3)
  expect rig.is_too_coarse() != is_possible
  if is_possible {
    _ = rig.run()
    expect rig.actual == rig.wanted
    lowest = lowest_total(rig, music)
    if has_stages and lowest < min(found, shown - 3) {
      expect not can_reach_show(rig, lowest + 0.5)
    }
  }
}

fn times(grain: Grain, count: Int) -> Gain { Gain.of(grain.step * count) else panic("it's small") }

// Tries every order of single steps toward the show that keeps the music at `low` or above.
fn can_reach_show(rig: Bench, low: Decibels) -> Bool {
  totals = (model.total(rig.original, music), model.total(rig.wanted, music))
  var reached: List<Setup> = [rig.original], seen = Set<List<Decibels>>()
  while reached.pop() is some(channels) {
    if channels == rig.wanted { return true }
    for next in one_step_on(rig, channels) {
      total = model.total(next, music)
      if seen.has(model.levels(next, music)) or not model.is_safe(next, rig.rules.limit) {
        continue
      }

      seen.add(model.levels(next, music))
      if low <= total <= max(totals.0, totals.1) { reached.push(next) }
    }
  }

  false
}

fn one_step_on(rig: Bench, channels: Setup) -> List<Setup> {
  var setups = List<Setup>()
  for name in music {
    step = rig.rules.gain_steps[name.cut('/').0]
    var next = copy channels
    next[name].gain = toward(channels[name].gain, rig.wanted[name].gain, step)
    setups.push(next)
    for source, send in channels[name].from {
      next = copy channels
      next[name].from[source].gain = toward(send.gain, rig.wanted[name].from[source].gain, step)
      setups.push(next)
    }
  }

  setups
}

fn toward(gain: Gain, goal: Gain, step: Decibels) -> Gain {
  Gain.of(gain + step * (goal - gain).units.sign()) else panic("it's small")
}
