// Small generated rigs, and slow, plain answers about them that share no code with the program.
import ./setup { Channel, Decibels, Gain, Send, Setup, SignalPath }

pub table Spot | name_in_rig: Text {
  mic          | "stage/mic"
  keys         | "stage/keys"
  bus          | "desk/bus"
  main         | "desk/main"
  left         | "amp/left"
  wedge        | "amp/wedge"
}

pub table Trim | gain: Gain {
  unity        | 0
  cut          | -6
  boost        | 6
  low          | -30
  faint        | -59
}

pub type Tweak =
  | route(from: Spot, to: Spot, Trim)
  | mute_send(from: Spot, to: Spot)
  | trim(Spot, Trim)
  | toggle_mute(Spot)

pub fn blank_rig() -> Setup { Map.of(Spot.all, spot => (spot.name_in_rig, Channel {})) }

pub fn apply(edit channels: Setup, tweak: Tweak) {
  match tweak {
    :route(from, to, trim) => channels[to.name_in_rig].from[from.name_in_rig] = Send {
      gain: trim.gain,
    }
    :mute_send(from, to) => channels[to.name_in_rig].from[from.name_in_rig] = Send { muted: true }
    :trim(spot, trim) => channels[spot.name_in_rig].gain = trim.gain
    :toggle_mute(spot) => channels[spot.name_in_rig].muted = not channels[spot.name_in_rig].muted
  }
}

pub data OpenPath { names: SignalPath, gain: Decibels }

// Every path with nothing muted on it. A path that comes back to one of its channels ends there.
pub fn open_paths(channels: Setup) -> List<OpenPath> {
  var paths = channels.filter_map((name, channel) => {
    if channel.muted { none } else { OpenPath { names: [name], gain: channel.gain } }
  })

  var at = 0
  while at < paths.size {
    path = copy paths[at]
    at += 1
    if is_loop(path) { continue }
    for name, channel in channels {
      send = channel.from.get(path.names[path.names.size - 1]) else continue
      if channel.muted or send.muted { continue }
      paths.push(OpenPath {
        names: path.names + [name],
        gain: path.gain + send.gain + channel.gain,
      })
    }
  }

  paths
}

fn is_loop(path: OpenPath) -> Bool { Set.of(path.names).size < path.names.size }

pub fn is_safe(channels: Setup, limit: Gain) -> Bool {
  open_paths(channels).all(path => is_harmless(path, limit))
}

pub fn is_harmless(path: OpenPath, limit: Gain) -> Bool { not is_loop(path) and path.gain <= limit }

// The path is open, and neither its total nor any level on it is -60 dB or less.
pub fn plays(channels: Setup, names: SignalPath) -> Bool {
  open_paths(channels).any(path => path.names == names and path.gain > -60)
    and levels(channels, names).all(level => level > -60)
}

// The gains of a path's channels and of the sends between them.
pub fn levels(channels: Setup, names: SignalPath) -> List<Decibels> {
  var found = List<Decibels>()
  for at, name in names {
    if at > 0 { found.push(channels[name].from[names[at - 1]].gain) }
    found.push(channels[name].gain)
  }

  found
}

// With each level at the lower of the two, the path would dip by more than 3 dB, or to -60 dB, or
// from within 3 dB of its second total to more than 3 dB below it.
pub fn needs_stages(first: Setup, second: Setup, names: SignalPath) -> Bool {
  lowest = extremes([first, second], names).0
  (before, after) = (total(first, names), total(second, names))
  lowest < min(before, after) - 3 or lowest <= -60 or (before >= after - 3 and lowest < after - 3)
}

pub fn total(channels: Setup, names: SignalPath) -> Decibels { levels(channels, names).sum() }

// The path's lowest and highest totals, if each level may be from any of the setups.
pub fn extremes(setups: [Setup], names: SignalPath) -> (Decibels, Decibels) {
  choices = setups.map(channels => levels(channels, names))
  var lowest: Decibels = 0, highest: Decibels = 0
  for at, _ in choices[0] {
    sorted = choices.map(choice => choice[at]).sorted()
    lowest += sorted[0]
    highest += sorted[sorted.size - 1]
  }

  (lowest, highest)
}

// The path is open, and each of its levels is at least what it is in `other`.
pub fn is_no_quieter(channels: Setup, other: Setup, names: SignalPath) -> Bool {
  if not open_paths(channels).any(path => path.names == names) { return false }
  least = levels(other, names)
  for at, level in levels(channels, names) {
    if level < least[at] { return false }
  }

  true
}

// Each of the channel's gains is a multiple of the step, or is as it is in one of `had`.
pub fn is_on_steps(channel: Channel, step: Decibels, had: [Channel]) -> Bool {
  (channel.gain.units % step.units == 0 or had.any(other => other.gain == channel.gain))
    and channel.from.all((source, send) => {
      send.gain.units % step.units == 0
        or had.any(other => other.from.get(source)?.gain == send.gain)
    })
}

// A channel, and all that are patched into it by sends that are unmuted in any of these setups.
pub fn feeders(setups: [Setup], end: Text) -> List<Text> {
  var names: List<Text> = [end], at = 0
  while at < names.size {
    for channels in setups {
      for source, send in channels[names[at]].from {
        if not send.muted and channels.has(source) { names.push_unique(source) }
      }
    }

    at += 1
  }

  names
}

// The refused changes, those that feed the same channel as one of them, and so on.
pub fn changes_given_up(original: Setup, wanted: Setup, refused: [Text]) -> Set<Text> {
  heard_together = original.keys().map(end => {
    feeders([original, wanted], end).filter(name => original[name] != wanted[name])
  })

  var given_up = Set.of(refused)
  for _ in heard_together {
    for changes in heard_together {
      if changes.any(name => given_up.has(name)) { given_up.extend(changes) }
    }
  }

  given_up
}

// The ways in which a channel can end up with other settings than it was sent.
pub type Slip =
  | ignores
  | takes_part(choices: u8)  // Each bit chooses the old or the new value of one setting.
  | rounds

// What a channel has after such a write.
pub fn slipped(before: Channel, sent: Channel, slip: Slip) -> Channel {
  match slip {
    :ignores => before
    :takes_part(choices) => partly_written(before, sent, choices)
    :rounds => with_changes_rounded(before, sent)
  }
}

fn partly_written(before: Channel, sent: Channel, choices: u8) -> Channel {
  var after = copy before
  if takes(choices, 0) { after.gain = sent.gain }
  if takes(choices, 1) { after.muted = sent.muted }
  for at, source in Set.of(before.from.keys() + sent.from.keys()).keys() {
    takes_gain = takes(choices, 2 + 2 * at)
    match (before.from.get(source), sent.from.get(source)) {
      (some(_), some(send)) => {
        if takes_gain { after.from[source].gain = send.gain }
        if takes(choices, 3 + 2 * at) { after.from[source].muted = send.muted }
      }
      (none, some(send)) => if takes_gain { after.from[source] = send }
      (_, none) => if takes_gain { after.from.swap_remove(source) }
    }
  }

  after
}

fn takes(choices: u8, setting: Int) -> Bool { (Int(choices) >> (setting % 8)) % 2 == 1 }

fn with_changes_rounded(before: Channel, sent: Channel) -> Channel {
  var after = copy sent
  if sent.gain != before.gain { after.gain = rounded(sent.gain) }
  for source, send in sent.from {
    if before.from.get(source)?.gain != send.gain { after.from[source].gain = rounded(send.gain) }
  }

  after
}

// A preamp with steps of 4 dB takes 6 dB up to 8, and -59 dB down to -60.
fn rounded(gain: Gain) -> Gain {
  steps = (gain.units.abs() + 200) / 400 * gain.units.sign()
  Gain.of(Decibels.units(steps * 400)) else panic("the limits are on a step")
}
