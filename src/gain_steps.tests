import ./sketch { sketch }

test nearest {
  22.4, 1    => 22
  22.5, 1    => 22
  22.51, 1   => 23
  -2.5, 1    => -3
  -2.49, 1   => -2
  -3.3, 0.5  => -3.5
  0.02, 0.03 => 0.03
  6.25, 0.01 => 6.25
  1000, 7    => 994
  -1000, 6   => -996
  -1000, 10  => -1000
}

fn rounded_show(show: Str, present: Str) -> Setup {
  steps: GainSteps = Map.of_pairs([("stage", 1), ("desk", 0.5)])
  rounded(sketch(show), sketch(present), steps)
}

test "a send is rounded by the device that it goes into, even if it's muted" {
  expect rounded_show("!desk/a:0.3 < !stage/b:0.4 amp/c:0.7\namp/c:0.3 < stage/b:0.4", "desk/a")
    == sketch("!desk/a:0.5 < !stage/b:0.5 amp/c:0.5\namp/c:0.3 < stage/b:0.4")
}

test "a gain is only left between steps where the device has it now" {
  expect rounded_show("stage/a:0.3 < b:0.3 c:0.3\nstage/d:0.3", "!stage/a:0.3 < b:0.3 c\nstage/d")
    == sketch("stage/a:0.3 < b:0.3 c\nstage/d")
}
