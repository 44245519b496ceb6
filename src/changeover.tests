import ./bench/faults { Faults, Mishap, Mishaps, Refusal, Refusals, RoundNumber, Silence, Silences }
import ./bench/referee
import ./bench/rigs { Trades, Tweaks, two_zones }
import ./model
import ./setup { SignalPath }
import ./sketch { sketch }

// Answers the next round as devices that obey would, and returns it.
fn Changeover.obey(edit self) -> (RoundKind, Setup)? {
  round = try @next_round()
  var readings = copy @present
  for name, channel in round.writes { readings[name] = channel }
  @record(round, readings)
  (round.kind, round.writes)
}

test "a link is turned around without ever being a loop" {
  var progress = Changeover.new(sketch("a\nb < a\nc"), sketch("a < b\nb"), Rules { limit: 0 })
  expect progress.obey() == (RoundKind.mute, sketch("b < !a"))
  expect progress.obey() == (RoundKind.change, sketch("a < !b\nb"))
  expect progress.obey() == (RoundKind.read_back, sketch(""))
  expect progress.obey() == (RoundKind.fade_up, sketch("a < b"))
  expect progress.obey() == (RoundKind.read_back, sketch(""))
  expect progress.obey() is none
}

test "gain moves along a playing path by going down first" {
  rules = Rules { limit: 10, playing: [["a", "b"]] }
  var progress = Changeover.new(sketch("a:3\nb < a"), sketch("a\nb:9 < a"), rules)
  expect progress.obey() == (RoundKind.mute, sketch("a"))
  expect progress.obey() == (RoundKind.read_back, sketch(""))
  expect progress.obey() == (RoundKind.fade_up, sketch("b:9 < a"))
}

test "a trade of more than 3 dB goes in stages" {
  rules = Rules { limit: 10, playing: [["a", "b"]] }
  var progress = Changeover.new(sketch("a:9\nb < a"), sketch("a\nb:9 < a"), rules)
  for stage in 1..=3 {
    expect progress.obey() == (RoundKind.turn_down, sketch("a:{9 - 3 * stage}"))
    expect progress.obey() == (RoundKind.read_back, sketch(""))
    expect progress.obey() == (RoundKind.turn_up, sketch("b:{3 * stage} < a"))
  }

  expect progress.obey() == (RoundKind.read_back, sketch(""))
  expect progress.obey() is none
}

test "a changeover that would break a rule doesn't begin" {
  present = sketch("a\nb < a")
  rules = Rules { limit: 10, playing: [["a", "b"]] }
  expect Changeover.new(present, sketch("c"), rules) fails :unknown_channel("c")
  expect Changeover.new(present, sketch("a < !c"), rules) fails :unknown_channel("c")
  expect Changeover.new(present, sketch("a < b"), rules) fails :in_show(:hazard(:feedback(_)))
  expect Changeover.new(present, sketch("a:11"), rules) fails :in_show(:hazard(:too_loud(_, 11)))
  expect Changeover.new(present, sketch("b"), rules) fails :in_show(:interruption(_))
  expect Changeover.new(sketch("a:11\nb < a"), present, rules) fails :in_present(:hazard(_))
  expect Changeover.new(sketch("a\nb"), present, rules) fails :in_present(:interruption(_))
}

// The gains of the music, its send and the main bus.
type MusicLevels = (model.Trim, model.Trim, model.Trim)

fn two_channel_music(levels: MusicLevels) -> Text {
  "desk/music:{levels.0.gain}\ndesk/main:{levels.2.gain} < desk/music:{levels.1.gain}"
}

test "a show is refused just when its music would be too quiet, and otherwise loaded" (
  first: MusicLevels,
  second: MusicLevels,
) {
  music: SignalPath = ["desk/music", "desk/main"]
  var rig = rigs.sketched_bench(two_channel_music(first), two_channel_music(second))
  rig.rules.playing = [music]
  if not model.plays(rig.original, music) {
    expect rig.run() fails Objection.in_present(:interruption(:too_quiet(_, _)))
  } else if not model.plays(rig.wanted, music) {
    expect rig.run() fails Objection.in_show(:interruption(:too_quiet(_, _)))
  } else {
    _ = rig.run()
    expect rig.actual == rig.wanted
  }
}

test "devices that obey reach the show" (first: Tweaks, second: Tweaks, is_playing: Bool) {
  var rig = rigs.generated_bench(first, second, is_playing)
  _ = rig.run()
  expect rig.actual == rig.wanted
}

// Loads a show while the amplifier doesn't answer, and returns how the rig is left.
fn without_amp(original: Str, show: Str) -> Setup {
  var rig = rigs.sketched_bench(original, show)
  rig.faults.silences = [Silence { device: :amp, round: 0, obeys: false }]
  _ = rig.run()
  rig.actual
}

test "a change that a lost device would play stays muted" {
  expect without_amp("stage/a\ndesk/b < stage/a\namp/c < desk/b", "stage/a:3")
    == sketch("!stage/a:3\ndesk/b < stage/a\namp/c < desk/b")
}

test "a mute in front of a lost device frees what's behind it" {
  expect without_amp("stage/a\ndesk/b < stage/a\namp/c < desk/b", "stage/a:3\ndesk/b < stage/a:1")
    == sketch("stage/a:3\ndesk/b < !stage/a:1\namp/c < desk/b")
}

test "an output that a lost device feeds isn't faded up" {
  expect without_amp("amp/a\ndesk/b < amp/a\ndesk/c", "desk/b:3 < amp/a\ndesk/c:3")
    == sketch("amp/a\n!desk/b:3 < amp/a\ndesk/c:3")
}

test "the rules hold when devices refuse and stop answering" (
  first: Tweaks,
  second: Tweaks,
  is_playing: Bool,
  silences: Silences,
  refusals: Refusals,
) {
  var rig = rigs.generated_bench(first, second, is_playing)
  rig.faults = Faults { silences, refusals }
  _ = rig.run()
  referee.expect_as_far_as_possible(rig)
}

test "the rules hold when devices take part of a write, or round a gain" (
  first: Tweaks,
  second: Tweaks,
  is_playing: Bool,
  silences: Silences,
  mishaps: Mishaps,
) {
  var rig = rigs.generated_bench(first, second, is_playing)
  rig.faults = Faults { silences, mishaps }
  _ = rig.run()
  referee.expect_as_far_as_possible(rig)
}

test "devices that obey finish any trade" (trades: Trades) {
  var rig = rigs.trading_bench(trades)
  _ = rig.run()
  expect rig.actual == rig.wanted
}

test "the music stays up through a trade, whatever the devices do" (
  trades: Trades,
  silences: Silences,
  refusals: Refusals,
  mishaps: Mishaps,
) {
  var rig = rigs.trading_bench(trades)
  rig.faults = Faults { silences, refusals, mishaps }
  _ = rig.run()
  referee.expect_as_far_as_possible(rig)
}

test "a second run finishes a trade that was stopped" (trades: Trades, stop: RoundNumber) {
  var first = rigs.trading_bench(trades)
  first.faults = Faults { stop }
  _ = first.run()

  var second = first.again()
  _ = second.run()
  expect second.actual == second.wanted
}

test "a show that trades nothing has no stages" (trades: Trades) {
  var rig = rigs.trading_bench(trades)
  _ = rig.run()
  has_stages = rig.rounds.any(round => round.kind is :turn_down | :turn_up)
  expect has_stages == rig.original.any((name, _) => rig.is_traded(name))
}

test "a refusal restores all that's heard with it, and no more" {
  var rig = rigs.sketched_bench(two_zones, "stage/mic:3\namp/left:2 < desk/main\nstage/keys:1")
  rig.faults.refusals = [Refusal { spot: :left, round: each(0, 1), for_good: false }]
  _ = rig.run()
  expect rig.actual == sketch("{two_zones}\nstage/keys:1")
}

test "a refusal during the fade takes back what has come up" {
  var rig = rigs.sketched_bench(two_zones, "stage/mic:3\namp/left:2 < desk/main")
  rig.faults.refusals = [Refusal { spot: :left, round: 3, for_good: false }]
  _ = rig.run()
  expect rig.actual == rig.original
}

test "a device that can't be restored has nothing faded up" {
  var rig = rigs.sketched_bench(two_zones, "amp/left:2 < desk/main\nstage/keys:1")
  rig.faults.refusals = [Refusal { spot: :left, round: 1, for_good: true }]
  rig.faults.refusals.push(Refusal { spot: :keys, round: 1, for_good: true })
  _ = rig.run()
  expect rig.actual == sketch("{two_zones}\n!amp/left < desk/main\n!stage/keys")
}

test "after one refusal, each channel is fed by the old setup or the new one" (
  first: Tweaks,
  second: Tweaks,
  is_playing: Bool,
) {
  var rig = rigs.generated_bench(first, second, is_playing)
  rig.faults.refusals = [
    Refusal { spot: each(model.Spot.all), round: each(0, 1, 3), for_good: false },
  ]
  _ = rig.run()
  for name, _ in rig.actual {
    expect rig.is_fed_as_in(name, rig.wanted) or rig.is_fed_as_in(name, rig.original)
  }

  expect rig.actual == rig.goals()
}

test "a lost device only holds up the trade that it's heard with" {
  var rig = rigs.sketched_bench(
    "desk/main\namp/left < desk/main\nstage/keys\ndesk/bus < stage/keys",
    "desk/main:-9\namp/left:9 < desk/main\nstage/keys:-9\ndesk/bus:9 < stage/keys",
  )
  rig.rules.playing = [["desk/main", "amp/left"], ["stage/keys", "desk/bus"]]
  rig.faults.silences = [Silence { device: :stage, round: 3, obeys: false }]
  _ = rig.run()
  expect model.levels(rig.actual, ["desk/main", "amp/left"]) == [-9, 0, 9]
  expect model.levels(rig.actual, ["stage/keys", "desk/bus"]) == [-3, 0, 3]
}

test "a change that counts on a trade's cut stays muted while the trade is held up" {
  start = "stage/mic\ndesk/main\namp/left < desk/main stage/mic\namp/wedge < desk/main"
  show = "desk/main:-30\namp/left:20 < desk/main stage/mic\namp/wedge:20 < desk/main:20"
  var rig = rigs.sketched_bench(start, show)
  rig.rules.playing = [["desk/main", "amp/left"]]
  rig.faults.silences = [Silence { device: :stage, round: 0, obeys: false }]
  _ = rig.run()
  expect rig.actual == sketch("{start}\n!amp/wedge:20 < desk/main:20")
}

test "a device that rounds a stage isn't sent that stage again on the way back" {
  var rig = rigs.sketched_bench(two_zones, "stage/keys:-8\ndesk/bus:8 < stage/keys")
  rig.rules.playing = [["stage/keys", "desk/bus"]]
  rig.faults.mishaps = [Mishap { write: 0, slip: :rounds }, Mishap { write: 1, slip: :rounds }]
  _ = rig.run()
  expect rig.misrounded == Set.of(["stage/keys"]) and rig.actual == rig.original
}

test "a stage that's rounded over the limit comes down again, even if its trade is held up" {
  var rig = rigs.sketched_bench(two_zones, "stage/keys:-6\ndesk/bus:6 < stage/keys")
  rig.rules = Rules { limit: 6, playing: [["stage/keys", "desk/bus"]] }
  rig.faults.mishaps = [Mishap { write: 3, slip: :rounds }]
  rig.faults.silences = [Silence { device: :stage, round: 5, obeys: false }]
  _ = rig.run()
  expect rig.misrounded == Set.of(["desk/bus"]) and not rig.is_halted
  expect rig.actual == sketch("{two_zones}\nstage/keys:-6\ndesk/bus:3 < stage/keys")
}

test "a wrong gain that breaks the limit is muted and then restored" {
  var progress = Changeover.new(sketch("!a"), sketch("a:3"), Rules { limit: 10 })
  expect progress.obey() == (RoundKind.change, sketch("!a:3"))
  expect progress.obey() == (RoundKind.read_back, sketch(""))
  fade = progress.next_round() else panic("there's a fade")
  expect progress.record(fade, sketch("a:30")) == ["a"]
  expect progress.obey() == (RoundKind.mute, sketch("!a:30"))
  expect progress.obey() == (RoundKind.change, sketch("!a"))
}

test "music that a device rounds down to -60 dB is brought back" {
  var rig = rigs.sketched_bench(two_zones, "stage/keys:-59\nstage/mic:3")
  rig.rules.playing = [["stage/keys", "desk/bus", "amp/wedge"]]
  rig.faults.mishaps = [Mishap { write: 1, slip: :rounds }]
  _ = rig.run()
  expect rig.rounds[0].writes == sketch("!stage/mic\nstage/keys:-59")
  expect rig.actual == sketch("{two_zones}\nstage/mic:3")
}

test "a level that's rounded over the limit comes down again, or else the load halts" {
  var rig = rigs.sketched_bench(two_zones, "stage/mic:-6\namp/left:6 < desk/main")
  rig.rules = Rules { limit: 7, playing: [["desk/main", "amp/left"]] }
  rig.faults.mishaps = [Mishap { write: 3, slip: :rounds }]
  stays_up = each(false, true)
  if stays_up { rig.faults.mishaps.push(Mishap { write: 5, slip: :ignores }) }
  _ = rig.run()
  expect rig.is_halted == stays_up
  expect rig.actual
    == if stays_up {
      sketch("{two_zones}\n!stage/mic:-6\namp/left:8 < desk/main")
    } else {
      rig.original
    }
}

test "the load halts if a level that was rounded over the limit may still be" {
  var rig = rigs.sketched_bench(two_zones, "amp/left:6 < desk/main")
  rig.rules = Rules { limit: 7, playing: [["desk/main", "amp/left"]] }
  rig.faults.mishaps = [Mishap { write: 0, slip: :rounds }]
  rig.faults.silences = [Silence { device: :amp, round: 2, obeys: true }]
  _ = rig.run()
  expect rig.is_halted and rig.actual == rig.original
}

test "the load halts if a rounded level and a write in flight could break the limit together" {
  var rig = rigs.sketched_bench(two_zones, "stage/mic:6\namp/left:6 < desk/main")
  rig.rules = Rules { limit: 12, playing: [["stage/mic", "desk/main", "amp/left"]] }
  rig.faults.mishaps = [Mishap { write: 1, slip: :rounds }]
  rig.faults.silences = [
    Silence { device: :stage, round: 1, obeys: false },
    Silence { device: :amp, round: 2, obeys: false },
  ]
  _ = rig.run()
  expect rig.is_halted
}

test "a playing path that's too quiet already isn't turned down any more" {
  rules = Rules { limit: 10, playing: [["a", "b"]] }
  var progress = Changeover.new(sketch("a\nb < a"), sketch("a:-30\nb:3 < a"), rules)
  expect progress.obey() == (RoundKind.mute, sketch("a:-30"))
  expect progress.obey() == (RoundKind.read_back, sketch(""))
  fade = progress.next_round() else panic("there's a fade")
  expect progress.record(fade, sketch("a:-70\nb:2 < a")) == ["b"]
  expect progress.next_round() fails :interruption(:broken("a"))
}

test "a lost device's write stays unsettled, even if the device is read again" {
  var progress =
    Changeover.new(sketch("amp/a\ndesk/b"), sketch("amp/a:3\ndesk/b:3"), Rules { limit: 10 })
  mute = progress.next_round() else panic("there's a mute")
  progress.record(mute, sketch("!desk/b"))
  expect progress.obey() == (RoundKind.change, sketch("!desk/b:3"))
  expect progress.unsettled == sketch("!amp/a") and progress.lost == Set.of(["amp"])
}
