// Words the list that tells the engineer how a changeover has left each output.
import unicode
import ./judging { Outcome }
import ./routing { Routing }
import ./setup { Setup }

// A line for each output. `show` has just the channels that were loaded. `lacking` names those that
// were left out of it, and don't have its settings.
pub fn format(
  results: Map<Text, Outcome>,
  present: Setup,
  show: Setup,
  lacking: [Text] = [],
) -> Text {
  fed = channels_fed(present, lacking)
  rows = results.map((output, result) => {
    excepted =
      fed.filter_map((name, listeners) => if listeners.has(output) { copy name } else { none })
    mute = mute_of(output, present, show)
    (state, possible) = describe(result, mute, excepted.sorted())
    remarks = possible.filter_map(remark => copy remark)
    var row: List<Text> = [output, state]
    if not remarks.is_empty() { row.push(remarks.join("; ")) }
    row
  })

  unicode.format_table(rows, [])
}

// Each of these channels, with itself and all that it feeds.
fn channels_fed(present: Setup, names: [Text]) -> Map<Text, Set<Text>> {
  if names.is_empty() { return Map() }
  links = Routing.of([present])
  Map.of(names, name => (name, links.downstream([name])))
}

// Whether an output is muted itself, and who wanted that.
type Mute = unmuted | as_shown | as_found

fn mute_of(output: Text, present: Setup, show: Setup) -> Mute {
  if not present[output].muted { return :unmuted }
  if show.get(output)?.muted == true { :as_shown } else { :as_found }
}

// An output's state, and each remark that its line can have, in order. Those that don't apply are
// none.
fn describe(result: Outcome, mute: Mute, excepted: [Text]) -> (Text, List<Text?>) {
  exceptions = naming("except", excepted)
  match result {
    :ready(without) => ("ready", [remark_on(mute), naming("without", without), exceptions])
    :unchanged_by_show(lost) => (
      "unchanged",
      [
        // Even if the show has the mute too, it was there before.
        if mute is :unmuted { none } else { remark_on(:as_found) },
        remark_on_lost(lost),
        exceptions,
      ],
    )
    :unchanged_despite_show(muted, lost) => (
      "unchanged",
      [
        "has the old setup, not the show's",
        naming("has mutes on", muted),
        remark_on_lost(lost),
        exceptions,
      ],
    )
    :still_muted(waiting) => ("still muted", ["waiting for {some_of(waiting)}"])
    :unconfirmed(in_doubt) => ("unconfirmed", ["may be sounding: check {some_of(in_doubt)}"])
  }
}

table remark_on(mute: Mute) -> Text? {
  :unmuted  => none
  :as_shown => "muted, as the show says"
  :as_found => "muted, as it was"
}

fn remark_on_lost(devices: [Text]) -> Text? { naming("as last read, so check", devices) }

// There's no such remark if there's nothing to name.
fn naming(words: Str, names: [Text]) -> Text? {
  if names.is_empty() { none } else { "{words} {some_of(names)}" }
}

// Keeps a line short enough to read in a hurry.
fn some_of(names: [Text]) -> Text {
  shown = names.first_items(3).join(", ")
  if names.size > 3 { "{shown} and {names.size - 3} more" } else { shown }
}
