import ./bench { Tweaks }
import ./changeover { Rules }
import ./sketch { sketch }

test "a playing send that's only turned down isn't listed as muted" {
  rules = Rules { limit: 10, playing: [["music", "main"]] }
  present = sketch("music\nvocal\nmain < music vocal")
  expect format(Changeover.new(present, sketch("main < music:-5"), rules)) == """
    mute    main: send from music to -5.00 dB, and sends from vocal
    change  main

    """
}

test "the plan lists just the mutes that the load sets and lifts" (
  first: Tweaks,
  second: Tweaks,
  is_playing: Bool,
) {
  var rig = bench.generated_bench(first, second, is_playing)
  plan = format(Changeover.new(rig.original, rig.wanted, rig.rules))
  _ = rig.run()

  var channels = copy rig.original
  for round in rig.rounds {
    for name, after in round.writes {
      before = copy channels[name]
      channels[name] = after
      if round.step is :change { continue }

      target = target_in(plan, round.step, name)
      expect (target == name) == (before.muted != after.muted)
      listed = (target.cut_text("sends from ").1 else "").split_text(", ").list()
      for source, send in after.from {
        if target != name {
          expect listed.has(source) == (send.muted != before.from[source].muted)
        }
      }
    }
  }
}

// What the plan's line for that step and channel says.
fn target_in(plan: Str, step: Step, name: Str) -> Text {
  targets = plan.lines().filter_map(line => Text((try line.strip_prefix(step.title)).trim()))
  targets.first_where(target => target.starts_with(name)) else panic("every write is in the plan")
}
