// Small generated rigs, and slow, plain answers about them that share no code with the program.
import ./setup { Channel, Decibels, Gain, Send, Setup, SignalPath }

pub table Spot | name_in_rig: Text {
  mic          | "stage/mic"
  keys         | "stage/keys"
  bus          | "desk/bus"
  main         | "desk/main"
  left         | "amp/left"
  wedge        | "amp/wedge"
}

pub table Trim | gain: Gain {
  unity        | 0
  cut          | -6
  boost        | 6
  low          | -30
  faint        | -59
}

pub type Tweak =
  | route(from: Spot, to: Spot, Trim)
  | mute_send(from: Spot, to: Spot)
  | trim(Spot, Trim)
  | toggle_mute(Spot)

pub fn blank_rig() -> Setup { Map.of(Spot.all, spot => (spot.name_in_rig, Channel {})) }

pub fn apply(edit channels: Setup, tweak: Tweak) {
  match tweak {
    :route(from, to, trim) => channels[to.name_in_rig].from[from.name_in_rig] = Send {
      gain: trim.gain,
    }
    :mute_send(from, to) => channels[to.name_in_rig].from[from.name_in_rig] = Send { muted: true }
    :trim(spot, trim) => channels[spot.name_in_rig].gain = trim.gain
    :toggle_mute(spot) => channels[spot.name_in_rig].muted = not channels[spot.name_in_rig].muted
  }
}

pub data OpenPath { names: SignalPath, gain: Decibels }

// Every path with nothing muted on it. A path that comes back to one of its channels ends there.
pub fn open_paths(channels: Setup) -> List<OpenPath> {
  var paths = channels.filter_map((name, channel) => {
    if channel.muted { none } else { OpenPath { names: [name], gain: channel.gain } }
  })

  var at = 0
  while at < paths.size {
    path = copy paths[at]
    at += 1
    if is_loop(path) { continue }
    for name, channel in channels {
      send = channel.from.get(path.names[path.names.size - 1]) else continue
      if channel.muted or send.muted { continue }
      paths.push(OpenPath {
        names: path.names + [name],
        gain: path.gain + send.gain + channel.gain,
      })
    }
  }

  paths
}

fn is_loop(path: OpenPath) -> Bool { Set.of(path.names).size < path.names.size }

pub fn is_safe(channels: Setup, limit: Gain) -> Bool {
  open_paths(channels).all(path => not is_loop(path) and path.gain <= limit)
}

// The path is open, and neither its total nor any level on it is -60 dB or less.
pub fn plays(channels: Setup, names: SignalPath) -> Bool {
  open_paths(channels).any(path => path.names == names and path.gain > -60)
    and levels(channels, names).all(level => level > -60)
}

// The gains of a path's channels and of the sends between them.
pub fn levels(channels: Setup, names: SignalPath) -> List<Decibels> {
  var found = List<Decibels>()
  for at, name in names {
    if at > 0 { found.push(channels[name].from[names[at - 1]].gain) }
    found.push(channels[name].gain)
  }

  found
}

// A path that plays in both setups would still be heard with each level at the lower of the two.
pub fn plays_between(first: Setup, second: Setup, names: SignalPath) -> Bool {
  others = levels(second, names)
  var total: Decibels = 0
  for at, level in levels(first, names) { total += min(level, others[at]) }
  total > -60
}

// A channel, and all that are patched into it by sends that are unmuted in any of these setups.
pub fn feeders(setups: [Setup], end: Text) -> List<Text> {
  var names: List<Text> = [end], at = 0
  while at < names.size {
    for channels in setups {
      for source, send in channels[names[at]].from {
        if not send.muted { names.push_unique(source) }
      }
    }

    at += 1
  }

  names
}

// The refused changes, those that feed the same channel as one of them, and so on.
pub fn changes_given_up(original: Setup, wanted: Setup, refused: [Text]) -> Set<Text> {
  heard_together = original.keys().map(end => {
    feeders([original, wanted], end).filter(name => original[name] != wanted[name])
  })

  var given_up = Set.of(refused)
  for _ in heard_together {
    for changes in heard_together {
      if changes.any(name => given_up.has(name)) { given_up.extend(changes) }
    }
  }

  given_up
}
