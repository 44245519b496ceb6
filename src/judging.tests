// These check what's said of each output against what the bench's devices really have.
import ./bench { Bench }
import ./bench/faults { Faults, Mishaps, Refusal, Refusals, RoundNumber, Silence, Silences }
import ./bench/rigs { Trades, Tweaks }
import ./model
import ./objections { Objection }
import ./report { line_for }
import ./setup { Channel, Gain, Send }

test "whatever goes wrong, the list tells the truth" (
  first: Tweaks,
  second: Tweaks,
  is_playing: Bool,
  silences: Silences,
  refusals: Refusals,
) {
  var rig = rigs.generated_bench(first, second, is_playing)
  rig.faults = Faults { silences, refusals }
  expect_true_list(edit rig)
}

test "the list tells the truth after partial writes, rounded gains and Ctrl-C" (
  first: Tweaks,
  second: Tweaks,
  is_playing: Bool,
  silences: Silences,
  mishaps: Mishaps,
  stop: RoundNumber?,
) {
  var rig = rigs.generated_bench(first, second, is_playing)
  rig.faults = Faults { silences, mishaps, stop }
  expect_true_list(edit rig)
}

test "the list tells the truth wherever a trade stops" (
  trades: Trades,
  silences: Silences,
  refusals: Refusals,
  mishaps: Mishaps,
  stop: RoundNumber?,
) {
  var rig = rigs.trading_bench(trades)
  rig.faults = Faults { silences, refusals, mishaps, stop }
  expect_true_list(edit rig)
}

test "the list tells the truth wherever a trade stops, on devices with gain steps" (
  trades: Trades,
  grains: rigs.Grains,
  silences: Silences,
  refusals: Refusals,
  mishaps: Mishaps,
  stop: RoundNumber?,
) {
  var rig = rigs.stepped_bench(trades, grains)
  rig.faults = Faults { silences, refusals, mishaps, stop }
  if not rig.is_too_coarse() { expect_true_list(edit rig) }
}

// The show's changes are often ones that can't be heard, and the load never finishes.
test "an output is only called muted if it's missing something" (
  first: Tweaks,
  muted: model.Spot,
  change: model.Tweak,
) {
  var rig = rigs.generated_bench(first, [], false)
  rig.original[muted.name_in_rig].muted = true
  rig.actual = rig.original
  rig.wanted = rig.original
  model.apply(edit rig.wanted, change)
  if not model.is_safe(rig.wanted, rig.rules.limit) { return }

  round: RoundNumber = each(0, 1, 2)
  match each(none, faults.Device.stage, :desk, :amp) {
    none => rig.faults.stop = round
    some(device) => rig.faults.silences = [Silence { device, round, obeys: each(true, false) }]
  }

  expect_true_list(edit rig)
}

fn expect_true_list(edit rig: Bench) {
  progress = rig.run()
  is_finished = not rig.is_stopped() and not rig.is_halted
  for output, result in outcomes(progress, rig.actual.keys()) {
    feeders = model.feeders(rig.possible_setups() + [rig.goals()], output)
    is_old = rig.is_fed_as_in(output, rig.original)
    is_new = rig.is_fed_as_in(output, rig.wanted)
    match result {
      :ready(_) => {
        expect is_new and not is_old
        expect not model.feeders([rig.wanted], output).any(name => rig.is_silent(name))
      }
      :unchanged_by_show(_) => expect is_new and is_old
      :unchanged_despite_show(_, _) => expect is_old and not is_new
      :still_muted(waiting) => {
        expect hears_only(rig, output, loudest_allowed(rig)) and not waiting.is_empty()
        if not hears_only(rig, output, rig.goals()) { expect lacks_a_path(rig, rig.actual, output) }
        expect not is_old or has_a_mute(rig, output)
        expect is_sound_certain(rig, output)
        expect rig.possible_setups().any(setup => is_missing_something(rig, setup, output))
        for name in waiting { expect feeders.has(name) and may_miss_goal(rig, name) }
      }
      :unconfirmed(in_doubt) => {
        expect not is_old and not in_doubt.is_empty()
        may_be_whole =
          rig.possible_setups().any(setup => not is_missing_something(rig, setup, output))
        for name in in_doubt {
          expect feeders.has(name)
          if (may_be_whole or is_mid_trade(rig, output)) and may_miss_goal(rig, name) { continue }
          expect may_sound_wrong(rig, name) or (is_new and rig.is_silent(name))
          if is_finished { expect rig.is_silent(name) or rig.stuck.has(name) }
        }
      }
    }

    // A line only vouches for an output if all that feeds it still answers.
    line = line_for(progress, output)
    if line.contains("ready") or line.contains("unchanged") {
      is_unheard = model.feeders([rig.actual], output).any(name => rig.is_silent(name))
      expect line.contains("as last read") == is_unheard
    }

    if is_finished and not rig.actual.any((name, _) => rig.is_faulty(name)) {
      is_restored =
        model.feeders([rig.original, rig.wanted], output).any(name => { rig.given_up.has(name) })

      expect if is_restored {
        result is :unchanged_despite_show(_, _) | :unchanged_by_show(_)
      } else {
        result.is_as_shown()
      }
    }
  }
}

test "an output that's unchanged says so if a mute keeps the show from it" (
  first: Tweaks,
  second: Tweaks,
  is_playing: Bool,
  stop: RoundNumber,
) {
  var earlier = rigs.generated_bench(first, second, is_playing)
  earlier.faults = Faults { stop }
  _ = earlier.run()

  var rig = earlier.again()
  rig.faults.refusals = [Refusal { spot: each(model.Spot.all), round: 0, for_good: false }]
  progress = rig.run()
  for output, _ in rig.actual {
    line = line_for(progress, output)
    if not line.contains("unchanged") { continue }
    if is_kept_from_show_by_a_mute(rig, output) { expect line.contains("has mutes on") }
    if line.contains("has mutes on") { expect has_a_mute(rig, output) }
  }
}

// Devices that the rig doesn't have. The rig file lists all but the last as unplugged.
type Absent = spare | rack | unlisted

// A send from one of them, as it is and as the show has it.
data Cable { device: Absent, into: model.Spot, before: CableSend?, after: CableSend? }
data CableSend { trim: model.Trim, muted: Bool }
type Cables = List<Cable> where 1 <= it.size <= 3

fn patch(edit channel: Channel, source: Text, send: CableSend?) {
  channel.from.swap_remove(source)
  if send is some(kept) {
    channel.from[source] = Send { gain: kept.trim.gain, muted: kept.muted }
  }
}

test "a show may keep a send that's silent, and a ready output says what it lacks" (
  first: Tweaks,
  second: Tweaks,
  cables: Cables,
) {
  var rig = rigs.generated_bench(first, second, false)
  rig.rules.unplugged = ["rack", "spare", "rack"]
  for cable in cables {
    source = "{cable.device.name}/out"
    patch(edit rig.original[cable.into.name_in_rig], source, cable.before)
    patch(edit rig.wanted[cable.into.name_in_rig], source, cable.after)
  }

  rig.actual = rig.original
  is_added = rig.wanted.any((name, channel) => {
    channel.from.any(
      (source, _) => source.ends_with("/out") and not rig.original[name].from.has(source)
    )
  })

  if hears_unlisted(rig.original) {
    expect rig.run() fails Objection.unknown_source(_, "unlisted/out")
  } else if is_added or hears_unlisted(rig.wanted) {
    expect rig.run() fails Objection.unknown_channel(_)
  } else {
    progress = rig.run()
    expect rig.actual == rig.wanted
    for output, _ in rig.actual {
      line = line_for(progress, output)
      missed = ["rack", "spare"].filter(
        device => line.contains("ready") and would_hear(rig, output, device)
      )
      expect (line.trim().cut_text("without ").1 else "") == missed.join(", ")
    }
  }
}

fn hears_unlisted(channels: Setup) -> Bool {
  channels.any((_, channel) => channel.from.get("unlisted/out")?.muted == false)
}

// Whether the device would be heard at the output, if it were plugged in.
fn would_hear(rig: Bench, output: Text, device: Str) -> Bool {
  var channels = copy rig.actual
  channels["{device}/out"] = Channel {}
  model.open_paths(channels)
    .any(path => path.names[0] == "{device}/out" and path.names.last() == output)
}

// One of the show's paths to the output is patched from end to end, and can't be heard.
fn is_kept_from_show_by_a_mute(rig: Bench, output: Text) -> Bool {
  var unmuted = copy rig.actual
  for name in unmuted.keys() {
    unmuted[name].muted = false
    for source in unmuted[name].from.keys() { unmuted[name].from[source].muted = false }
  }

  patched = model.open_paths(unmuted).map(path => path.names)
  heard = model.open_paths(rig.actual).map(path => path.names)
  model.open_paths(rig.wanted).any(path => {
    path.names.last() == output and patched.has(path.names) and not heard.has(path.names)
  })
}

// Something that feeds the output has a mute on it, or on one of its sends.
fn has_a_mute(rig: Bench, output: Text) -> Bool {
  model.feeders([rig.actual], output).any(name => {
    rig.actual[name].muted or rig.actual[name].from.any((_, send) => send.muted)
  })
}

// The goals, with each traded level at the higher of its old and new values.
fn loudest_allowed(rig: Bench) -> Setup {
  var channels = rig.goals()
  for name in channels.keys().filter(name => rig.is_traded(name)) {
    (first, last) = (rig.original[name], rig.wanted[name])
    channels[name].gain = max(first.gain, last.gain)
    for source in first.from.keys().filter(source => rig.is_playing([source, name])) {
      channels[name].from[source].gain = max(first.from[source].gain, last.from[source].gain)
    }
  }

  channels
}

// The output is live and fed by an unfinished trade, and may have all of its paths open.
fn is_mid_trade(rig: Bench, output: Text) -> Bool {
  setups = rig.possible_setups()
  feeders = model.feeders(setups + [rig.goals()], output)
  not rig.actual[output].muted
    and feeders.any(name => rig.is_traded(name) and may_miss_goal(rig, name))
    and setups.any(setup => not lacks_a_path(rig, setup, output))
}

// A path that the output had, or is to have, isn't open in that setup.
fn lacks_a_path(rig: Bench, setup: Setup, output: Text) -> Bool {
  heard = model.open_paths(setup).map(path => path.names)
  paths = model.open_paths(rig.original) + model.open_paths(rig.goals())
  paths.any(path => path.names.last() == output and not heard.has(path.names))
}

// Whatever may reach the output is part of that setup, and no louder than it is there.
fn hears_only(rig: Bench, output: Text, channels: Setup) -> Bool {
  allowed = model.open_paths(channels)
  possible = rig.possible_setups().flat_map(setup => model.open_paths(setup))
  possible.filter(path => path.names.last() == output).all(path => {
    allowed.any(known => known.names == path.names and known.gain >= path.gain)
  })
}

// In that setup, the output doesn't play all that it did, or has something waiting to be faded up.
// If it's muted itself, that may be anything that feeds it.
fn is_missing_something(rig: Bench, setup: Setup, output: Text) -> Bool {
  goals = rig.goals()
  feeders = model.feeders(rig.possible_setups() + [goals], output)
  ends = if setup[output].muted { feeders } else { [output] }
  wanted = model.open_paths(goals).filter(path => ends.has(path.names[path.names.size - 1]))
  lacks_a_path(rig, setup, output)
    or wanted.any(path => not model.is_no_quieter(setup, goals, path.names))
}

// The output plays the same, whichever of the writes in flight have landed.
fn is_sound_certain(rig: Bench, output: Text) -> Bool {
  rig.possible_setups().all(setup => hears_only(rig, output, setup))
}

fn may_miss_goal(rig: Bench, name: Text) -> Bool {
  rig.in_flight.has(name) or rig.actual[name] != rig.goals()[name]
}

// The channel was last read with something unmuted that it shouldn't end up with, or has been sent
// a fade-up or a mute since. A trade's stage that was rounded may be too high even below its goal.
fn may_sound_wrong(rig: Bench, name: Text) -> Bool {
  if rig.misrounded.has(name) and rig.is_traded(name) { return true }
  goal = rig.goals()[name]
  write = rig.in_flight.get(name) else return sounds_more(rig, name, rig.actual[name], goal)
  sounds_more(rig, name, write.before, goal)
    or sounds_more(rig, name, write.sent, write.before)
    or sounds_more(rig, name, write.before, write.sent)
}

// Whether `channel` has an unmuted level that `other` lacks. One that's playing may be lower.
fn sounds_more(rig: Bench, name: Text, channel: Channel, other: Channel) -> Bool {
  if channel.muted { return false }
  if other.muted or differs(channel.gain, other.gain, rig.is_playing([name])) { return true }
  channel.from.any((source, send) => {
    if send.muted { return false }
    same = other.from.get(source) else return true
    same.muted or differs(send.gain, same.gain, rig.is_playing([source, name]))
  })
}

fn differs(gain: Gain, other: Gain, is_playing: Bool) -> Bool {
  if is_playing { gain > other } else { gain != other }
}
