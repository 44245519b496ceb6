// Turns a rig's settings into a show file.
import file_details
import io
import json
import ./playing
import ./setup { Channel, Setup, SignalPath }

// Every setting is spelled out on a line of its own, with the channels and sends in order of name.
pub fn format(show: Setup) -> Text {
  ordered = by_name(show)
    .map((name, channel) => { (name, Channel { ..channel, from: by_name(channel.from) }) })

  json.pretty(json.encode(Map.of_pairs(ordered))) + "\n"
}

fn by_name<T: Copy>(items: Map<Text, T>) -> Map<Text, T> {
  Map.of(items.keys().sorted(), name => (name, items[name]))
}

// The paths that wouldn't play with these channels.
pub fn broken_paths(show: Setup, paths: [SignalPath]) -> List<SignalPath> {
  paths.filter(path => {
    playing.check(show, Map(), path) catch _ { return true }
    false
  })
}

// Whether saving to `path` would replace or create `other`, by whatever name or link.
pub fn would_write(path: Path, other: Path) -> Bool {
  io.is_same_file(path, other)
    or io.is_within(file_details.resolve_link(path), file_details.resolve_link(other))
}

pub fn write(path: Path, show: Setup, may_replace: Bool) {
  claim if not may_replace { io.save never called }

  if may_replace { io.save(path, format(show)) } else { io.save_new(path, format(show)) }
}
