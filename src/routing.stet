// Which channels feed which.
import graph
import ./setup { Setup }

// A link for each send that's unmuted in any of several setups. A channel's own mute doesn't count,
// since a muted channel is still patched.
pub type Routing { sources: Map<Text, List<Text>>, listeners: Map<Text, List<Text>> }

pub fn Routing.of(setups: [Setup]) -> Routing {
  var routing = Routing { sources: Map(), listeners: Map() }
  for channels in setups {
    for name, channel in channels {
      for source in channel.open_sources() {
        routing.sources.get_or_insert(name, []).push(source)
        routing.listeners.get_or_insert(source, []).push(name)
      }
    }
  }

  routing
}

// These channels, and all that feed them.
pub fn Routing.upstream(self, names: [Text]) -> Set<Text> {
  graph.reachable(names, name => @sources.get(name) else [])
}

// These channels, and all that they feed.
pub fn Routing.downstream(self, names: [Text]) -> Set<Text> {
  graph.reachable(names, name => @listeners.get(name) else [])
}

// The channels of `among` that are linked to `start` through others of them, in either direction.
pub fn Routing.connected(self, start: Text, among: Set<Text>) -> Set<Text> {
  graph.reachable([start], name => {
    neighbors = (@sources.get(name) else []) + (@listeners.get(name) else [])
    neighbors.filter(neighbor => among.has(neighbor))
  })
}
