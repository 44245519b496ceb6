import ./bench { Bench, Refusal, Refusals, Silence, Silences, Tweaks }
import ./model

fn two_zones(show: Str) -> Bench {
  bench.sketched_bench(
    """
      stage/mic
      stage/keys
      desk/main < stage/mic
      desk/bus < stage/keys
      amp/left < desk/main
      amp/wedge < desk/bus
      """,
    show,
  )
}

fn printed(take start: Bench) -> Text {
  var rig = start
  progress = rig.run()
  format(outcomes(progress, ["amp/left", "amp/wedge"]), progress.present)
}

test "an output is ready if anything that feeds it has changed" {
  expect printed(two_zones("stage/mic:3")) == "amp/left   ready\namp/wedge  unchanged\n"
  expect printed(two_zones("!amp/wedge")).contains("amp/wedge  ready      muted, as the show says")
}

test "a restored output is unchanged, and says why" {
  var rig = two_zones("stage/mic:3\nstage/keys:3")
  rig.refusals = [Refusal { spot: :mic, round: 1, for_good: false }]
  expect printed(rig)
    == "amp/left   unchanged  has the old setup, not the show's\namp/wedge  ready\n"
}

test "an output is only called muted if its mute was confirmed" {
  var rig = two_zones("stage/mic:3")
  rig.silences = [Silence { device: :stage, round: each(1, 2), obeys: each(true, false) }]
  expect printed(rig) == "amp/left   still muted  waiting for stage/mic\namp/wedge  unchanged\n"

  // These are the rounds that mute and fade up.
  rig.silences[0].round = each(0, 3)
  expect printed(rig).starts_with("amp/left   unconfirmed  may be sounding: check stage/mic\n")
}

expect some_of(["a", "b", "c"]) == "a, b, c"
expect some_of(["a", "b", "c", "d", "e"]) == "a, b, c and 2 more"

test "whatever goes wrong, the list tells the truth" (
  first: Tweaks,
  second: Tweaks,
  is_playing: Bool,
  silences: Silences,
  refusals: Refusals,
) {
  var rig = Bench { ..bench.generated_bench(first, second, is_playing), silences, refusals }
  progress = rig.run()
  for output, result in outcomes(progress, rig.actual.keys()) {
    match result {
      :ready => expect rig.is_fed_as_in(output, rig.wanted)
      :untouched =>
        expect rig.is_fed_as_in(output, rig.wanted) and rig.is_fed_as_in(output, rig.original)
      :as_before => expect rig.is_fed_as_in(output, rig.original)
      :still_muted(_) =>
        expect hears_only(rig, output, rig.wanted) or hears_only(rig, output, rig.original)
      :unconfirmed(in_doubt) => expect not in_doubt.is_empty()
    }

    if silences.is_empty() and refusals.is_empty() { expect result.is_as_shown() }
  }
}

// Whatever reaches the output is part of that setup, and no louder than it is there.
fn hears_only(rig: Bench, output: Text, channels: Setup) -> Bool {
  allowed = model.open_paths(channels)
  model.open_paths(rig.actual).filter(path => path.names.last() == output).all(path => {
    allowed.any(known => known.names == path.names and known.gain >= path.gain)
  })
}
