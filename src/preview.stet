// Shows what a changeover would send, if every device obeyed.
import unicode
import ./changeover { Changeover, RoundKind }
import ./setup { Channel }

pub fn format(take start: Changeover) -> Text {
  var progress = start, rows = List<List<Text>>()
  while progress.next_round() is some(round) {
    var readings = copy progress.present
    titles = round.titles(progress.present)
    for name, channel in round.writes {
      rows.push([titles[name], target(round.kind, name, readings[name], channel)])
      readings[name] = channel
    }

    progress.record(round, readings)
  }

  if rows.is_empty() { "nothing to change\n" } else { unicode.format_table(rows, []) }
}

// Names the sends, where those are all that's muted or faded up. A level on a playing path isn't
// muted, so it's given with its new value.
fn target(kind: RoundKind, name: Text, before: Channel, after: Channel) -> Text {
  if kind is :change or before.muted != after.muted { return name }
  var parts = List<Text>(), switched = List<Text>()
  if before.gain != after.gain { parts.push("level to {after.gain} dB") }
  for source, send in after.from {
    if send.muted != before.from[source].muted {
      switched.push(source)
    } else if send.gain != before.from[source].gain {
      parts.push("send from {source} to {send.gain} dB")
    }
  }

  if not switched.is_empty() { parts.push("sends from {switched.join(", ")}") }
  "{name}: {parts.join(", and ")}"
}
