// Decides how a changeover has left each output.
import ./changeover { Changeover }
import ./holding
import ./missing
import ./muting
import ./routing { Routing, is_route }
import ./safety
import ./setup { Setup, device_of }

// `lost` names the devices that feed the output, and may have changed since they were last read.
pub type Outcome =
  // These unplugged devices would be heard there.
  | ready(without: List<Text>)
  // The show changes nothing that feeds it.
  | unchanged_by_show(lost: List<Text>)
  // The show does, but the output has its old setup. The show would have lifted these mutes.
  | unchanged_despite_show(muted: List<Text>, lost: List<Text>)
  | still_muted(waiting: List<Text>)
  | unconfirmed(in_doubt: List<Text>)

pub fn Outcome.is_as_shown(self) -> Bool { self is :ready(_) | :unchanged_by_show(_) }

// Who feeds whom, worked out once for all the outputs.
data Routings { original: Routing, wanted: Routing, possible: Routing, audible: Routing }

pub fn outcomes(progress: Changeover, outputs: [Text]) -> Map<Text, Outcome> {
  claim every output in outputs {
    result.get(output) is some(said) and is_true(said, progress, output)
  }

  goals = progress.goals()
  routings = Routings {
    original: Routing.of([progress.original]),
    wanted: Routing.of([progress.wanted]),
    possible: Routing.of([progress.present, progress.unsettled, goals]),
    audible: holding.audible_routing(progress.present, progress.unsettled),
  }

  var results = Map<Text, Outcome>()
  for output in outputs { results[output] = outcome(progress, goals, routings, output) }
  results
}

spec fn is_true(said: Outcome, progress: Changeover, output: Text) -> Bool {
  match said {
    :ready(_) => is_fed_as_in(progress, progress.wanted, output)
    :unchanged_by_show(_) | :unchanged_despite_show(_, _) =>
      is_fed_as_in(progress, progress.original, output)
    :still_muted(_) => hears_only_goals(progress, output)
    :unconfirmed(_) => true
  }
}

// The output and all that feed it were read with their settings from that setup, and no write to
// them is in flight.
spec fn is_fed_as_in(progress: Changeover, channels: Setup, output: Text) -> Bool {
  every feed: List<Text> {
    if is_route([channels], feed)
        and feed[feed.size - 1] == output
        and progress.present.get(feed[0]) is some(reading) {
      channels.get(feed[0]) == reading and not progress.unsettled.has(feed[0])
    }
  }
}

// Whichever writes land, a channel that's heard at the output is no louder than it's meant to end
// up, apart from the levels of an unfinished trade.
spec fn hears_only_goals(progress: Changeover, output: Text) -> Bool {
  every actual: Setup, heard: List<Text> {
    if safety.is_intermediate(actual, progress.present, progress.unsettled)
        and safety.is_open(actual, heard)
        and heard[heard.size - 1] == output {
      progress.present.has(heard[0])
        and actual.get(heard[0]) is some(channel)
        and safety.is_no_louder(channel, progress.loudest_allowed(heard[0]))
    }
  }
}

fn outcome(progress: Changeover, goals: Setup, routings: Routings, output: Text) -> Outcome {
  proved require routings.original.covers(progress.original),
    routings.wanted.covers(progress.wanted)
  proved require holding.has_live_links(routings.audible, progress.present)
  proved require holding.has_live_links(routings.audible, progress.unsettled)
  claim is_true(result, progress, output)

  before = feeders(progress, routings.original, output)
  is_as_before = before.all(name => progress.is_settled_at(name, progress.original[name]))
  if is_as_before and before.all(name => progress.original[name] == progress.wanted[name]) {
    return :unchanged_by_show(lost_devices(progress, before))
  }

  after = feeders(progress, routings.wanted, output)
  lost = after.filter(name => progress.lost.has(device_of(name)))
  if lost.is_empty() and after.all(name => progress.is_settled_at(name, progress.wanted[name])) {
    return :ready(unplugged_devices(progress, routings.audible, output))
  }

  // The old setup is whatever this run found, so these mutes may be an earlier run's.
  muted = before.filter(name => {
    muting.has_mute_to_lift(progress.original[name], progress.wanted[name])
  })

  exposed = exposed_feeders(progress, routings.audible, output)
  possible = feeders(progress, routings.possible, output)
  waiting = possible.filter(name => not progress.is_settled_at(name, goals[name]))
  plays_as_before = is_as_before and muted.is_empty()
  if exposed.is_empty()
      and not waiting.is_empty()
      and not plays_as_before
      and is_held_back(progress, goals, output, possible) {
    return :still_muted(waiting)
  }

  if is_as_before {
    return :unchanged_despite_show(muted, lost_devices(progress, before))
  }

  if not exposed.is_empty() { return :unconfirmed(exposed) }
  :unconfirmed(if waiting.is_empty() { lost } else { waiting })
}

// Whether the output doesn't play all that it did, or has something waiting to be faded up.
fn is_held_back(progress: Changeover, goals: Setup, output: Text, sources: [Text]) -> Bool {
  // A live output only waits for what it will play, but a muted one waits for all that feeds it.
  is_muted = progress.present[output].muted
  ends: List<Text> = if is_muted { copy sources } else { [output] }
  if missing.has_silenced_path(progress.present, progress.original, [output]) { return true }
  if missing.has_silenced_path(progress.present, goals, ends) { return true }

  // A stopped trade has high levels that make up for its low ones, so the output may be fully up.
  missing.has_lower_level(progress.present, goals, ends)
    and (is_muted or not sources.any(name => progress.is_trading(name)))
}

// The unplugged devices that would be heard at the output, in the rig file's order.
fn unplugged_devices(progress: Changeover, audible: Routing, output: Text) -> List<Text> {
  absent = audible.upstream([output]).filter(name => not progress.present.has(name))
  listed = Set.of(progress.rules.unplugged).keys()
  listed.filter(device => absent.any(name => device_of(name) == device))
}

fn lost_devices(progress: Changeover, names: [Text]) -> List<Text> {
  progress.lost.keys().filter(device => names.any(name => device_of(name) == device))
}

// The channels that may be heard at the output with settings that they shouldn't have, or that
// aren't known.
fn exposed_feeders(progress: Changeover, audible: Routing, output: Text) -> List<Text> {
  proved require holding.has_live_links(audible, progress.present)
  proved require holding.has_live_links(audible, progress.unsettled)
  claim if result.is_empty() { hears_only_goals(progress, output) }

  names = feeders(progress, audible, output)
  prove every actual: Setup, heard: List<Text> {
    if safety.is_intermediate(actual, progress.present, progress.unsettled)
        and safety.is_open(actual, heard)
        and heard[heard.size - 1] == output {
      progress.present.has(heard[0]) and names.has(heard[0])
    }
  } by {
    prove holding.has_live_links(audible, actual)
  }

  names.filter(name => not progress.is_hushed(name))
}

// The output, and the rig's channels that feed it.
fn feeders(progress: Changeover, links: Routing, output: Text) -> List<Text> {
  claim every channels: Setup, feed: List<Text> {
    if links.covers(channels)
        and is_route([channels], feed)
        and feed[feed.size - 1] == output
        and progress.present.has(feed[0]) {
      result.has(feed[0])
    }
  }

  claim every actual: Setup, heard: List<Text> {
    if holding.has_live_links(links, actual)
        and safety.is_open(actual, heard)
        and heard[heard.size - 1] == output
        and progress.present.has(heard[0]) {
      result.has(heard[0])
    }
  }

  found = links.upstream([output])
  prove every channels: Setup, feed: List<Text> {
    if links.covers(channels) and is_route([channels], feed) and feed[feed.size - 1] == output {
      found.has(feed[0])
    }
  } by {
    routing.route_leads_up(found, channels, feed)
  }

  prove every actual: Setup, heard: List<Text> {
    if holding.has_live_links(links, actual)
        and safety.is_open(actual, heard)
        and heard[heard.size - 1] == output {
      found.has(heard[0])
    }
  } by {
    holding.open_path_is_held(found, actual, heard)
  }

  found.keys().filter(name => progress.present.has(name))
}
