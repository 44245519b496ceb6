// Which channels feed which.
import graph
import ./setup { Setup }

// A link for each send that's unmuted in any of several setups. A channel's own mute doesn't count,
// since a muted channel is still patched.
pub type Routing { sources: Map<Text, List<Text>>, listeners: Map<Text, List<Text>> }

// The listener has an unmuted send from the source.
pub spec fn is_patched(channels: Setup, source: Text, listener: Text) -> Bool {
  channels.get(listener) is some(channel)
    and channel.from.get(source) is some(send)
    and not send.muted
}

// Each channel on the path is patched into the next, in one or another of the setups.
pub spec fn is_route(setups: [Setup], path: [Text]) -> Bool {
  path.size > 0 and every at in 1..path.size {
    any channels in setups { is_patched(channels, path[at - 1], path[at]) }
  }
}

pub spec fn Routing.links(self, source: Text, listener: Text) -> Bool {
  @sources.get(listener) is some(sources)
    and sources.has(source)
    and @listeners.get(source) is some(listeners)
    and listeners.has(listener)
}

// No send of these setups is missing.
pub spec fn Routing.covers(self, channels: Setup) -> Bool {
  every source: Text, listener: Text {
    if is_patched(channels, source, listener) { @links(source, listener) }
  }
}

pub fn Routing.of(setups: [Setup]) -> Routing {
  claim every channels in setups { result.covers(channels) }

  var routing = Routing { sources: Map(), listeners: Map() }
  for channels in setups {
    for name, channel in channels { routing.add_links(channel.open_sources(), name) }
  }

  routing
}

fn Routing.add_links(edit self, sources: [Text], listener: Text) {
  claim every source in sources { @links(source, listener) }
  claim every from: Text, to: Text {
    if (old self).links(from, to) { @links(from, to) }
  }

  for source in sources {
    @sources.get_or_insert(listener, []).push(source)
    @listeners.get_or_insert(source, []).push(listener)
  }
}

// These channels, and all that feed them.
pub fn Routing.upstream(self, names: [Text]) -> Set<Text> {
  claim every name in names { result.has(name) }
  claim every source: Text, listener: Text {
    if @links(source, listener) and result.has(listener) { result.has(source) }
  }

  graph.reachable(names, name => @sources.get(name) else [])
}

// These channels, and all that they feed.
pub fn Routing.downstream(self, names: [Text]) -> Set<Text> {
  claim every name in names { result.has(name) }
  claim every source: Text, listener: Text {
    if @links(source, listener) and result.has(source) { result.has(listener) }
  }

  graph.reachable(names, name => @listeners.get(name) else [])
}

// The channels of `among` that are linked to `starts` through others of them, in either direction.
pub fn Routing.connected(self, starts: [Text], among: Set<Text>) -> Set<Text> {
  claim every start in starts { result.has(start) }
  claim every source: Text, listener: Text {
    if @links(source, listener) and among.has(source) and among.has(listener) {
      result.has(source) == result.has(listener)
    }
  }

  var neighbors = Map<Text, List<Text>>()
  for name in among { neighbors[name] = @neighbors(name, among) }
  for start in starts { neighbors[start] = @neighbors(start, among) }
  prove every name in among {
    neighbors.get(name) is some(linked) and every other in among {
      if @links(name, other) or @links(other, name) { linked.has(other) }
    }
  }

  graph.reachable(starts, name => neighbors.get(name) else [])
}

// Splits `among` into the groups that are linked through its own channels, in either direction.
pub fn Routing.groups(self, among: Set<Text>) -> List<Set<Text>> {
  var groups = List<Set<Text>>(), seen = Set<Text>()
  for start in among {
    if seen.has(start) { continue }
    group = graph.reachable([start], name => @neighbors(name, among))
    seen.add_all(group)
    groups.push(group)
  }

  groups
}

fn Routing.neighbors(self, name: Text, among: Set<Text>) -> List<Text> {
  claim every other in among {
    if @links(name, other) or @links(other, name) { result.has(other) }
  }

  linked = (@sources.get(name) else []) + (@listeners.get(name) else [])
  linked.filter(other => among.has(other))
}

// Whatever one of these channels is patched into is among them too.
pub spec fn has_listeners(names: Set<Text>, setups: [Setup]) -> Bool {
  every channels in setups {
    every source: Text, listener: Text {
      if is_patched(channels, source, listener) and names.has(source) { names.has(listener) }
    }
  }
}

pub proof fn route_leads_down(names: Set<Text>, setups: [Setup], path: [Text]) {
  require has_listeners(names, setups)
  claim if is_route(setups, path) and names.has(path[0]) { names.has(path[path.size - 1]) }

  if path.size > 1 { route_leads_down(names, setups, path[..path.size - 1]) }
}

pub proof fn route_leads_up(names: Set<Text>, channels: Setup, path: [Text]) {
  require every source: Text, listener: Text {
    if is_patched(channels, source, listener) and names.has(listener) { names.has(source) }
  }

  claim if is_route([channels], path) and names.has(path[path.size - 1]) { names.has(path[0]) }

  if path.size > 1 { route_leads_up(names, channels, path[..path.size - 1]) }
}
