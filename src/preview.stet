// Shows what a changeover would send, if every device obeyed.
import unicode
import ./changeover { Changeover, Step }
import ./setup { Channel }

pub fn format(take start: Changeover) -> Text {
  var progress = start, rows = List<List<Text>>()
  while progress.next_round() is some(round) {
    var readings = copy progress.present
    for name, channel in round.writes {
      rows.push([round.step.title, target(round.step, name, readings[name], channel)])
      readings[name] = channel
    }

    progress.record(round, readings)
  }

  if rows.is_empty() { "nothing to change\n" } else { unicode.format_table(rows, []) }
}

// Names the sends, where those are all that's muted or faded up.
fn target(step: Step, name: Text, before: Channel, after: Channel) -> Text {
  if step is :change or before.muted != after.muted { return name }
  sources = after.from.keys().filter(source => before.from.get(source) != after.from[source])
  var parts = List<Text>()
  if before.gain != after.gain { parts.push("level to {after.gain} dB") }
  if not sources.is_empty() { parts.push("sends from {sources.join(", ")}") }
  "{name}: {parts.join(", and ")}"
}
