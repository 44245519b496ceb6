// Decides whether a set of writes can create a loop or too much gain, in any order.
//
// A search gives each live channel a Mark, and a short proved check then tests the marks. So
// nothing has to be proved about the search.
import graph
import ./setup { Channel, Decibels, Gain, Setup, SignalPath }

pub type Hazard =
  | feedback(SignalPath)  // It begins and ends with the same channel.
  | too_loud(SignalPath, Decibels)

// Nothing on the path is muted, and each channel is routed to the next.
pub spec fn is_open(channels: Setup, path: [Text]) -> Bool {
  claim if result { path.size > 0 and channels.has(path[0]) }

  name = path.last() else return false
  channel = channels.get(name) else return false
  if channel.muted { return false }
  if path.size == 1 { return true }
  send = channel.from.get(path[path.size - 2]) else return false
  not send.muted and is_open(channels, path[..path.size - 1])
}

// The gains of a path's channels and of the sends between them, in hundredths of a decibel.
pub spec fn total_gain(channels: Setup, path: [Text]) -> Int {
  name = path.last() else return 0
  channel = channels.get(name) else return 0
  if path.size == 1 { return channel.gain.units }
  send = channel.from.get(path[path.size - 2]) else return 0
  total_gain(channels, path[..path.size - 1]) + send.gain.units + channel.gain.units
}

// If the path is open, it isn't a loop, and its gain is within the limit.
pub spec fn is_harmless(channels: Setup, path: [Text], limit: Gain) -> Bool {
  if is_open(channels, path) {
    (path.size == 1 or path[0] != path[path.size - 1]) and total_gain(channels, path) <= limit.units
  }
}

// `quiet` passes nothing that `loud` doesn't, and nothing at a higher level.
pub spec fn is_no_louder(quiet: Channel, loud: Channel) -> Bool {
  quiet.muted
    or (not loud.muted and quiet.gain <= loud.gain and every source, send in quiet.from {
      send.muted
        or (loud.from.get(source) is some(other) and not other.muted and send.gain <= other.gain)
    })
}

// A state that the rig can be in while `writes` are under way: each channel is as it was, or as
// it's written, or quieter than one of those, as it is during a fade.
pub spec fn is_intermediate(actual: Setup, present: Setup, writes: Setup) -> Bool {
  every name, channel in actual {
    (present.get(name) is some(before) and is_no_louder(channel, before))
      or (writes.get(name) is some(after) and is_no_louder(channel, after))
  }
}

// Fails if any mix of the present settings and the written ones has a hazard.
pub fn check(present: Setup, writes: Setup, limit: Gain) {
  claim if succeeds {
    every actual: Setup, path: List<Text> {
      if is_intermediate(actual, present, writes) { is_harmless(actual, path, limit) }
    }
  }

  marks = find_marks(present, writes, limit)
  if not (marks_fit(marks, present, limit) and marks_fit(marks, writes, limit)) {
    panic("the search missed a hazard")
  }

  prove every actual: Setup, path: List<Text> {
    if is_intermediate(actual, present, writes) { is_harmless(actual, path, limit) }
  } by {
    marks_fit_a_mix(marks, actual, present, writes, limit)
    marks_bound_a_path(marks, actual, path, limit)
  }
}

// A signal only flows to a higher `rank`, and no path that ends here has more gain than `peak`.
data Mark { rank: Int, peak: Decibels }
type Marks = Map<Text, Mark>

spec fn fits(marks: Marks, name: Text, channel: Channel, limit: Gain) -> Bool {
  channel.muted
    or (marks.get(name) is some(mark)
      and channel.gain.units <= mark.peak.units <= limit.units
      and every source, send in channel.from {
        if not send.muted and marks.get(source) is some(earlier) {
          earlier.rank < mark.rank
            and earlier.peak.units + send.gain.units + channel.gain.units <= mark.peak.units
        }
      })
}

spec fn all_fit(marks: Marks, channels: Setup, limit: Gain) -> Bool {
  every name, channel in channels { fits(marks, name, channel, limit) }
}

fn marks_fit(marks: Marks, channels: Setup, limit: Gain) -> Bool {
  claim if result { all_fit(marks, channels, limit) }

  channels.all((name, channel) => channel.muted or mark_fits(marks, name, channel, limit))
}

fn mark_fits(marks: Marks, name: Text, channel: Channel, limit: Gain) -> Bool {
  claim if result { fits(marks, name, channel, limit) }

  mark = marks.get(name) else return false
  channel.gain <= mark.peak <= limit and channel.from.all((source, send) => {
    earlier = marks.get(source) else return true
    send.muted
      or (earlier.rank < mark.rank and earlier.peak + send.gain + channel.gain <= mark.peak)
  })
}

proof fn marks_fit_a_mix(marks: Marks, actual: Setup, present: Setup, writes: Setup, limit: Gain) {
  require all_fit(marks, present, limit), all_fit(marks, writes, limit)
  claim if is_intermediate(actual, present, writes) { all_fit(marks, actual, limit) }
}

proof fn marks_bound_a_path(marks: Marks, channels: Setup, path: [Text], limit: Gain) {
  claim if all_fit(marks, channels, limit) and is_open(channels, path) {
    marks.get(path[0]) is some(first)
      and marks.get(path[path.size - 1]) is some(last)
      and (path.size == 1 or first.rank < last.rank)
      and total_gain(channels, path) <= last.peak.units <= limit.units
  }

  if path.size > 1 {
    marks_bound_a_path(marks, channels, path[..path.size - 1], limit)
  }
}

// The unmuted settings that each channel may have. One that's certainly muted is left out.
fn live_settings(present: Setup, writes: Setup) -> Map<Text, List<Channel>> {
  var live = Map<Text, List<Channel>>()
  for channels in [present, writes] {
    for name, channel in channels {
      if not channel.muted { live.get_or_insert(name, []).push(channel) }
    }
  }

  live
}

// The live channels, each after all that it hears.
fn signal_order(live: Map<Text, List<Channel>>) -> List<Text> {
  var hears = List<(Text, Text)>()
  for name, settings in live {
    for source in settings.flat_map(channel => channel.open_sources()) {
      if live.has(source) { hears.push((name, source)) }
    }
  }

  match graph.dependency_order(live.keys(), hears) {
    :sorted(names) => names
    :cycle(names) => fail Hazard.feedback([names[0]] + names.reversed())
  }
}

fn find_marks(present: Setup, writes: Setup, limit: Gain) -> Marks {
  live = live_settings(present, writes)
  var marks = Map<Text, Mark>(), loudest_source = Map<Text, Text>()
  for rank, name in signal_order(live) {
    var peak: Decibels = live[name].map(channel => channel.gain).max() else panic("it's live")
    for channel in live[name] {
      for source in channel.open_sources() {
        earlier = marks.get(source) else continue
        total = earlier.peak + channel.from[source].gain + channel.gain
        if total > peak {
          peak = total
          loudest_source[name] = source
        }
      }
    }

    if peak > limit { fail Hazard.too_loud(trace_back(name, loudest_source), peak) }
    marks[name] = Mark { rank, peak }
  }

  marks
}

fn trace_back(end: Text, source_of: Map<Text, Text>) -> SignalPath {
  var path: SignalPath = [end]
  while source_of.get(path[path.size - 1]) is some(source) { path.push(source) }
  path.reversed()
}
