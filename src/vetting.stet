// Checks the present setup and a show against the rules, before a changeover begins.
import ./objections { Danger, Objection }
import ./playing
import ./rules { Rules }
import ./safety
import ./setup { Channel, Setup, SignalPath, device_of }

// The rig as it will be once the show is loaded. A channel that the show leaves out keeps its
// settings.
pub fn wanted_setup(present: Setup, show: Setup, rules: Rules) -> Setup {
  claim if succeeds {
    every name, channel in present { result.get(name) == (show.get(name) else channel) }
  }

  claim if succeeds {
    every path in rules.playing {
      playing.keeps_playing(present, Map(), path) and playing.keeps_playing(result, Map(), path)
    }
  }

  check_sources(present, rules)
  var wanted = copy present
  for name, channel in show {
    invariant every other, before in present {
      wanted.get(other) == if _rest.has(other) { before } else { show.get(other) else before }
    }

    check_names(name, channel, present, rules)
    wanted[name] = channel
  }

  check_setup(present, rules) catch danger { fail Objection.in_present(danger) }
  check_setup(wanted, rules) catch danger { fail Objection.in_show(danger) }
  wanted
}

// A loop could pass through a channel that we can't see.
fn check_sources(present: Setup, rules: Rules) {
  for name, channel in present {
    for source in channel.open_sources() {
      if not present.has(source) and not rules.unplugged.has(device_of(source)) {
        fail Objection.unknown_source(name, source)
      }
    }
  }
}

// One of the show's channels, and its sources, have to be in the rig. A silent send may stay even
// if its source isn't, since a device may be unable to drop it, as when it's a fixed cable.
fn check_names(name: Text, channel: Channel, present: Setup, rules: Rules) {
  existing = present.get(name) else fail Objection.unknown_channel(name)
  for source, send in channel.from {
    is_silent = send.muted or rules.unplugged.has(device_of(source))
    is_allowed = is_silent and (existing.from.has(source) or rules.may_add_dead_cables)
    if not present.has(source) and not is_allowed { fail Objection.unknown_channel(source) }
  }
}

fn check_setup(channels: Setup, rules: Rules) {
  check_hazards(channels, Map(), rules)
  check_playing(channels, Map(), rules.playing)
}

pub fn check_hazards(present: Setup, writes: Setup, rules: Rules) {
  safety.check(present, writes, rules.limit) catch hazard { fail Danger.hazard(hazard) }
}

pub fn check_playing(present: Setup, writes: Setup, paths: [SignalPath]) {
  claim if succeeds {
    every path in paths { playing.keeps_playing(present, writes, path) }
  }

  for path in paths {
    playing.check(present, writes, path) catch e { fail Danger.interruption(e) }
  }
}
