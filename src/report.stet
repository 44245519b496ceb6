// Tells the engineer how a changeover has left each output.
import unicode
import ./changeover { Changeover }
import ./holding
import ./routing { Routing }
import ./setup { Setup, device_of }

pub type Outcome =
  | ready
  | untouched  // The show changes nothing that feeds it.
  | as_before  // It does, but the output has its old setup.
  | still_muted(waiting: List<Text>)
  | unconfirmed(in_doubt: List<Text>)

pub fn Outcome.is_as_shown(self) -> Bool { self is :ready | :untouched }

// Who feeds whom, worked out once for all the outputs.
data Routings { original: Routing, wanted: Routing, possible: Routing, audible: Routing }

pub fn outcomes(progress: Changeover, outputs: [Text]) -> Map<Text, Outcome> {
  routings = Routings {
    original: Routing.of([progress.original]),
    wanted: Routing.of([progress.wanted]),
    possible: progress.possible_routing(),
    audible: holding.audible_routing(progress.present, progress.unsettled),
  }

  Map.of(outputs, output => (output, outcome(progress, routings, output)))
}

fn outcome(progress: Changeover, routings: Routings, output: Text) -> Outcome {
  before = feeders(progress, routings.original, output)
  is_as_before = before.all(name => progress.is_settled_at(name, progress.original[name]))
  if is_as_before and before.all(name => progress.original[name] == progress.wanted[name]) {
    return :untouched
  }

  after = feeders(progress, routings.wanted, output)
  lost = after.filter(name => progress.lost.has(device_of(name)))
  if lost.is_empty() and after.all(name => progress.is_settled_at(name, progress.wanted[name])) {
    return :ready
  }

  exposed = feeders(progress, routings.audible, output).filter(name => not progress.is_hushed(name))
  waiting = feeders(progress, routings.possible, output)
    .filter(name => not progress.is_settled_at(name, progress.goal(name)))
  if exposed.is_empty() and not waiting.is_empty() { return :still_muted(waiting) }
  if is_as_before { return :as_before }
  :unconfirmed(if exposed.is_empty() { lost } else { exposed })
}

// The output, and the rig's channels that feed it.
fn feeders(progress: Changeover, links: Routing, output: Text) -> List<Text> {
  links.upstream([output]).keys().filter(name => progress.present.has(name))
}

// A line for each output.
pub fn format(results: Map<Text, Outcome>, present: Setup) -> Text {
  rows = results.map((output, result) => {
    (state, detail) = match result {
      :ready => ("ready", if present[output].muted { "muted, as the show says" } else { "" })
      :untouched => ("unchanged", if present[output].muted { "muted, as it was" } else { "" })
      :as_before => ("unchanged", "has the old setup, not the show's")
      :still_muted(waiting) => ("still muted", "waiting for {some_of(waiting)}")
      :unconfirmed(in_doubt) => ("unconfirmed", "may be sounding: check {some_of(in_doubt)}")
    }

    var row: List<Text> = [output, state]
    if not detail.is_empty() { row.push(detail) }
    row
  })

  unicode.format_table(rows, [])
}

// Keeps a line short enough to read in a hurry.
fn some_of(names: [Text]) -> Text {
  shown = names.first_items(3).join(", ")
  if names.size > 3 { "{shown} and {names.size - 3} more" } else { shown }
}
