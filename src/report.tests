import ./bench { Bench }
import ./bench/faults { Refusal, Silence }
import ./bench/rigs { two_zones }
import ./changeover { Changeover }
import ./judging { outcomes }
import ./sketch

fn printed(take start: Bench) -> Text {
  var rig = start
  progress = rig.run()
  format(outcomes(progress, ["amp/left", "amp/wedge"]), progress.present, progress.wanted)
}

pub fn line_for(progress: Changeover, output: Text) -> Text {
  format(outcomes(progress, [output]), progress.present, progress.wanted)
}

test "an output is ready if anything that feeds it has changed" {
  expect printed(rigs.sketched_bench(two_zones, "stage/mic:3"))
    == "amp/left   ready\namp/wedge  unchanged\n"
  expect printed(rigs.sketched_bench(two_zones, "!amp/wedge"))
    .contains("amp/wedge  ready      muted, as the show says")
}

test "a restored output is unchanged, and says why" {
  var rig = rigs.sketched_bench(two_zones, "stage/mic:3\nstage/keys:3")
  rig.faults.refusals = [Refusal { spot: :mic, round: 1, for_good: false }]
  expect printed(rig)
    == "amp/left   unchanged  has the old setup, not the show's\namp/wedge  ready\n"
}

test "an output is only called muted if its mute was confirmed" {
  var rig = rigs.sketched_bench(two_zones, "stage/mic:3")
  rig.faults.silences = [Silence { device: :stage, round: each(1, 2), obeys: each(true, false) }]
  expect printed(rig) == """
    amp/left   still muted  waiting for stage/mic
    amp/wedge  unchanged    as last read, so check stage

    """

  // These are the rounds that mute and fade up.
  rig.faults.silences[0].round = each(0, 3)
  expect printed(rig).starts_with("amp/left   unconfirmed  may be sounding: check stage/mic\n")
}

test "a mute that wasn't confirmed doesn't count, even once its change is given up" {
  var rig = rigs.sketched_bench(two_zones, "stage/mic:3\ndesk/main:3 < stage/mic")
  rig.faults.silences = [Silence { device: :stage, round: 0, obeys: false }]
  rig.faults.refusals = [Refusal { spot: :main, round: 0, for_good: false }]
  expect printed(rig).starts_with("amp/left   unconfirmed  may be sounding: check stage/mic\n")

  _ = rig.run()
  expect rig.actual == rig.original
}

test "unplugged devices are named in the rig file's order, even if the show leaves them out" {
  var rig = rigs.sketched_bench("a\nb < a p/1 q/1 q/2 r/1 s/1 !t/1\nc < b", "a:3")
  rig.rules.unplugged = ["t", "s", "r", "q", "p"]
  expect line_for(rig.run(), "c") == "c  ready  without s, r, q and 1 more\n"
}

test "an output with a stopped trade is only called muted if something is" {
  (change, line) = each(
    ("stage/mic:3", "amp/left  still muted  waiting for amp/left, desk/main, stage/mic\n"),
    ("stage/mic", "amp/left  unconfirmed  may be sounding: check amp/left, desk/main\n"),
  )
  var rig =
    rigs.sketched_bench(two_zones, "{change}\ndesk/main:-12 < stage/mic\namp/left:12 < desk/main")
  rig.rules.playing = [["desk/main", "amp/left"]]
  rig.faults.stop = each(3, 4, 5)
  expect line_for(rig.run(), "amp/left") == line
}

test "channels that were left out are named last, in order, where they feed by unmuted sends" {
  present = sketch.sketch("e\nd\n!c < d\nb < !e\nout < c b gone\nother < e")
  lacking: List<Text> = ["out", "gone", "e", "d", "c"]
  (result, line) = each(
    (Outcome.ready(["x"]), "ready  without x; except c, d, gone and 1 more"),
    (
      :unchanged_by_show(["x"]),
      "unchanged  as last read, so check x; except c, d, gone and 1 more",
    ),
    (
      :unchanged_despite_show([], []),
      "unchanged  has the old setup, not the show's; except c, d, gone and 1 more",
    ),
    (:still_muted(["b"]), "still muted  waiting for b"),
    (:unconfirmed(["b"]), "unconfirmed  may be sounding: check b"),
  )
  expect format(Map.of_pairs([("out", result)]), present, Map(), lacking) == "out  {line}\n"
  expect format(Map.of_pairs([("b", Outcome.ready([]))]), present, Map(), lacking) == "b  ready\n"
}

expect some_of(["a", "b", "c"]) == "a, b, c"
expect some_of(["a", "b", "c", "d", "e"]) == "a, b, c and 2 more"
