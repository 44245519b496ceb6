// Decides how much of a show to give up when a channel refuses its part.
import ./routing { Routing, is_patched, is_route }
import ./setup { Setup }

pub spec fn is_changed(original: Setup, wanted: Setup, name: Text) -> Bool {
  wanted.has(name) and wanted.get(name) != original.get(name)
}

// Two changes that feed the same channel, in either setup, are both restored or both kept.
pub spec fn is_whole(restored: Set<Text>, original: Setup, wanted: Setup) -> Bool {
  every first: List<Text>, second: List<Text> {
    if is_route([original, wanted], first)
        and is_route([original, wanted], second)
        and first[first.size - 1] == second[second.size - 1]
        and is_changed(original, wanted, first[0])
        and is_changed(original, wanted, second[0]) {
      restored.has(first[0]) == restored.has(second[0])
    }
  }
}

// These changes, and every other that's heard in the same place, so that no output is left with
// some of each setup. Nor is any path, so the result is as safe as the two setups are.
pub fn heard_with(names: [Text], original: Setup, wanted: Setup) -> Set<Text> {
  claim every name in names { result.has(name) }
  claim is_whole(result, original, wanted)

  both = Routing.of([original, wanted])
  changed = wanted.keys().filter(other => wanted.get(other) != original.get(other))
  affected = both.downstream(changed)
  group = both.connected(names, affected)
  prove every path: List<Text> {
    if is_route([original, wanted], path) and is_changed(original, wanted, path[0]) {
      group.has(path[0]) == group.has(path[path.size - 1])
    }
  } by {
    route_stays_in_group(affected, group, [original, wanted], path)
  }

  group
}

proof fn route_stays_in_group(
  affected: Set<Text>,
  group: Set<Text>,
  setups: [Setup],
  path: [Text],
) {
  require every channels in setups {
    every source: Text, listener: Text {
      if is_patched(channels, source, listener) and affected.has(source) {
        affected.has(listener) and group.has(source) == group.has(listener)
      }
    }
  }

  claim if is_route(setups, path) and affected.has(path[0]) {
    affected.has(path[path.size - 1]) and group.has(path[0]) == group.has(path[path.size - 1])
  }

  if path.size > 1 {
    route_stays_in_group(affected, group, setups, path[..path.size - 1])
  }
}
