import ./sketch { sketch }

fn bus(line: Str) -> Channel { sketch(line)["bus"] }

test "only the sends that change are muted" {
  before = bus("bus < same gone moved:-3")
  after = bus("bus < same moved:-6 new")
  expect hush(before, after, none) == bus("bus < same !gone !moved:-3")
  expect hush(after, before, none) == bus("bus < same !moved:-6 !new")
}

test "a channel whose own gain changes is muted as a whole" {
  expect hush(bus("bus:3 < a"), bus("bus < b"), none) == bus("!bus:3 < a")
}

test "a playing channel takes the lower of each of its two levels" {
  before = bus("bus:3 < music:-6 vocal")
  after = bus("bus:-3 < music vocal:2")
  expect hush(before, after, Set.of(["music"])) == bus("bus:-3 < music:-6 !vocal")
  expect hush(after, before, Set.of(["music"])) == bus("bus:-3 < music:-6 !vocal:2")
}

// The changeover relies on this to come to an end.
test "once muted and changed, a channel needs no more of either" (
  present: Channel,
  goal: Channel,
  playing_from: Set<Text>?,
) {
  muted = hush(present, goal, playing_from)
  expect hush(muted, goal, playing_from) == muted

  changed = hush(goal, muted, playing_from)
  expect hush(changed, goal, playing_from) == changed
  expect hush(goal, changed, playing_from) == changed
}
