import ./sketch { sketch }

const path: List<Text> = ["laptop", "main", "amp"]

fn house() -> Setup { sketch("laptop\nvocal\nmain < laptop vocal\namp < main") }

test "other sends and the path's own levels may change" {
  expect check(house(), sketch("!vocal\nmain:-59.99 < laptop:-10 !vocal bass"), path) succeeds
}

test "a mute, a lost send or a closed fader is an interruption" {
  main = each(
    "!main < laptop",
    "main < !laptop",
    "main < vocal",
    "main:-60 < laptop",
    "main < laptop:-60",
  )
  expect check(house(), sketch(main), path) fails Interruption { channel: "main" }
}

test "a path has to be playing already" {
  expect check(house(), Map(), ["laptop", "amp"]) fails Interruption { channel: "amp" }
  expect check(house(), Map(), ["tape"]) fails Interruption { channel: "tape" }
}

test "paths that meet share a channel" {
  sources = sources_by_channel([["left", "mono"], ["right", "mono"]])
  expect sources.size == 3 and sources["left"].is_empty()
  expect sources["mono"] == Set.of(["left", "right"])
}
