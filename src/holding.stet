// Decides which channels have to stay muted while some devices are unconfirmed.
import ./routing { Routing, is_route }
import ./safety { is_intermediate, is_open }
import ./setup { Setup }

// Whatever may be heard in a held channel is held too.
pub spec fn holds_all_heard(held: Set<Text>, channels: Setup) -> Bool {
  every name, channel in channels {
    if held.has(name) and not channel.muted {
      every source, send in channel.from { send.muted or held.has(source) }
    }
  }
}

// The channels that mustn't be faded up: those that an unconfirmed one feeds, and those that could
// be heard there. A mute that's known to be in place shields whatever is behind it.
pub fn held_channels(
  present: Setup,
  unsettled: Setup,
  goals: Setup,
  unconfirmed: [Text],
) -> Set<Text> {
  claim every feed: List<Text> {
    if is_route([present, unsettled, goals], feed) and unconfirmed.has(feed[0]) {
      result.has(feed[feed.size - 1])
    }
  }

  claim holds_all_heard(result, present) and holds_all_heard(result, unsettled)

  fed = Routing.of([present, unsettled, goals]).downstream(unconfirmed)
  prove every feed: List<Text> {
    if is_route([present, unsettled, goals], feed) and unconfirmed.has(feed[0]) {
      fed.has(feed[feed.size - 1])
    }
  } by {
    routing.route_leads_down(fed, [present, unsettled, goals], feed)
  }

  audible_routing(present, unsettled).upstream(fed.keys())
}

// The links into channels that may be unmuted now.
pub fn audible_routing(present: Setup, unsettled: Setup) -> Routing {
  claim has_live_links(result, present) and has_live_links(result, unsettled)

  Routing.of([unmuted(present), unmuted(unsettled)])
}

pub spec fn has_live_links(links: Routing, channels: Setup) -> Bool {
  every name, channel in channels {
    every source, send in channel.from { channel.muted or send.muted or links.links(source, name) }
  }
}

fn unmuted(channels: Setup) -> Setup { channels.filter((_, channel) => not channel.muted) }

// A path that's open into a held channel begins at one.
pub proof fn open_path_is_held(held: Set<Text>, actual: Setup, path: [Text]) {
  claim if holds_all_heard(held, actual)
      and is_open(actual, path)
      and held.has(path[path.size - 1]) {
    held.has(path[0])
  }

  if path.size > 1 { open_path_is_held(held, actual, path[..path.size - 1]) }
}
