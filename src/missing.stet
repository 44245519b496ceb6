// Decides whether some channels play less than they would in another setup.
import graph
import ./setup { Setup }

// Whether a path that's heard at one of `ends` in `full` is muted or unpatched in `present`.
pub fn has_silenced_path(present: Setup, full: Setup, ends: [Text]) -> Bool {
  heard_at(full, ends).any(name => {
    channel = present[name]
    channel.muted
      or live_sources(full, name).any(source => channel.from.get(source)?.muted != false)
  })
}

// Whether a path that's heard at one of `ends` in `full` has a lower level in `present`.
pub fn has_lower_level(present: Setup, full: Setup, ends: [Text]) -> Bool {
  heard_at(full, ends).any(name => {
    channel = present[name]
    channel.gain < full[name].gain or live_sources(full, name).any(source => {
      channel.from.get(source) is some(send) and send.gain < full[name].from[source].gain
    })
  })
}

fn heard_at(channels: Setup, ends: [Text]) -> Set<Text> {
  graph.reachable(
    ends.filter(name => is_live(channels, name)),
    name => live_sources(channels, name),
  )
}

fn live_sources(channels: Setup, name: Text) -> List<Text> {
  channels[name].open_sources().filter(source => is_live(channels, source))
}

fn is_live(channels: Setup, name: Text) -> Bool { channels.get(name)?.muted == false }
