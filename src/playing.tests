import ./sketch { sketch }

const path: List<Text> = ["laptop", "main", "amp"]

fn house() -> Setup { sketch("laptop\nvocal\nmain < laptop vocal\namp < main") }

test "other sends and the path's own levels may change" {
  expect check(house(), sketch("!vocal\nmain:-49.99 < laptop:-10 !vocal bass"), path) succeeds
  expect check(house(), sketch("main:-59.99 < laptop"), path) succeeds
}

test "cuts that add up to -60 dB are an interruption" {
  expect check(house(), sketch("main:-50 < laptop:-10"), path) fails :too_quiet(_, -60)
  expect check(house(), sketch("laptop:-59\nmain:-59 < laptop:-59"), path) fails :too_quiet(_, -177)
}

test "a boost doesn't make up for a cut until it has landed" {
  expect check(house(), sketch("laptop:-30\nmain:-30 < laptop:20"), path) fails :too_quiet(_, -60)
}

test "a mute, a lost send or a closed fader is an interruption" {
  main = each(
    "!main < laptop",
    "main < !laptop",
    "main < vocal",
    "main:-60 < laptop",
    "main < laptop:-60",
  )
  expect check(house(), sketch(main), path) fails :broken("main")
}

test "only a write that mutes or turns down the path itself may lower it" {
  lower = each("!laptop", "laptop:-1", "main < !laptop", "main < vocal", "main < laptop:-0.01")
  expect may_lower(house(), sketch(lower), path)
  expect not may_lower(house(), sketch("!vocal\nlaptop:1\nmain < laptop:1 !vocal"), path)
}

test "a path has to be playing already" {
  expect check(house(), Map(), ["laptop", "amp"]) fails :broken("amp")
  expect check(house(), Map(), ["tape"]) fails :broken("tape")
}

test "paths that meet share a channel" {
  sources = sources_by_channel([["left", "mono"], ["right", "mono"]])
  expect sources.size == 3 and sources["left"].is_empty()
  expect sources["mono"] == Set.of(["left", "right"])
}
