import ./model { Tweak }
import ./sketch { sketch }

test "a loop is named in the order that the signal takes" {
  expect check(sketch("a < c\nb < a\nc < b"), Map(), 0) fails :feedback(["a", "b", "c", "a"])
  expect check(sketch("a < a:-90"), Map(), 0) fails :feedback(["a", "a"])
}

test "one mute opens a loop" {
  expect check(sketch("a < b\n!b < a"), Map(), 0) succeeds
  expect check(sketch("a < b\nb < !a"), Map(), 0) succeeds
}

test "the limit itself is allowed" {
  channels = sketch("mic:30\nbus:-1.5 < mic:2\namp:0.01 < bus")
  expect check(channels, Map(), 30.51) succeeds
  expect check(channels, Map(), 30.5) fails :too_loud(["mic", "bus", "amp"], 30.51)
}

test "a cut earlier or later doesn't excuse a boost" {
  expect check(sketch("a:-20\nb:12 < a\nc:-20 < b"), Map(), 10) fails :too_loud(["b"], 12)
}

test "two safe setups can be unsafe halfway" {
  expect check(sketch("a\nb < a"), sketch("a < b\nb"), 0) fails :feedback(_)
  expect check(sketch("a:9\nb < a"), sketch("a\nb:9 < a"), 10) fails :too_loud(["a", "b"], 18)
}

test "marks that don't fit are caught" {
  channels = sketch("a:3\nb < a:1")
  a = ("a", Mark { rank: 0, peak: 3 })
  expect marks_fit(Map.of_pairs([a, ("b", Mark { rank: 1, peak: 4 })]), channels, 4)
  expect not marks_fit(Map.of_pairs([a, ("b", Mark { rank: 0, peak: 4 })]), channels, 4)
  expect not marks_fit(Map.of_pairs([a, ("b", Mark { rank: 1, peak: 3 })]), channels, 4)
  expect not marks_fit(Map.of_pairs([a]), channels, 4)
}

type Tweaks = List<Tweak> where it.size <= 8

test "writes are refused just when some mix is unsafe" (first: Tweaks, second: Tweaks) {
  var present = model.blank_rig()
  for tweak in first { model.apply(edit present, tweak) }
  var written = copy present
  for tweak in second { model.apply(edit written, tweak) }
  writes = written.filter((name, channel) => channel != present[name])

  var mixes: List<Setup> = [present]
  for name, channel in writes {
    for mix in copy mixes {
      mixes.push(mix)
      mixes[mixes.size - 1][name] = channel
    }
  }

  if mixes.all(mix => model.is_safe(mix, 12)) {
    expect check(present, writes, 12) succeeds
  } else {
    expect check(present, writes, 12) fails _
  }
}
