// Turns a rig's settings into a show file.
import file_details
import io
import json
import ./leaving_out { Exceptions }
import ./playing
import ./setup { Channel, Send, Setup, SignalPath }

// Every setting is spelled out on a line of its own, with the channels and sends in order of name.
pub fn format(show: Setup) -> Text {
  ordered = by_name(show)
    .map((name, channel) => { (name, Channel { ..channel, from: by_name(channel.from) }) })

  json.pretty(json.encode(Map.of_pairs(ordered))) + "\n"
}

fn by_name<T: Copy>(items: Map<Text, T>) -> Map<Text, T> {
  Map.of(items.keys().sorted(), name => (name, items[name]))
}

// The paths that the saved channels keep from playing.
pub fn broken_paths(present: Setup, left_out: Exceptions, paths: [SignalPath]) -> List<SignalPath> {
  paths.filter(path => {
    var channels = Map<Text, Channel>()
    for at, name in path {
      if left_out.covers(name) {
        channels[name] = opened(present.get(name) else Channel {}, path[..at].last_items(1))
      } else if present.get(name) is some(channel) {
        channels[name] = channel
      }
    }

    playing.check(channels, Map(), path) catch _ { return true }
    false
  })
}

// A channel that isn't saved is given the benefit of the doubt: it plays, and takes nothing away.
fn opened(channel: Channel, sources: [Text]) -> Channel {
  from = Map.of(sources, source => {
    (source, Send { gain: max(channel.from.get(source)?.gain else 0, 0) })
  })

  Channel { gain: max(channel.gain, 0), from }
}

// Whether saving to `path` would replace or create `other`, by whatever name or link.
pub fn would_write(path: Path, other: Path) -> Bool {
  io.is_same_file(path, other)
    or io.is_within(file_details.resolve_link(path), file_details.resolve_link(other))
}

pub fn write(path: Path, show: Setup, may_replace: Bool) {
  claim if not may_replace { io.save never called }

  if may_replace { io.save(path, format(show)) } else { io.save_new(path, format(show)) }
}
