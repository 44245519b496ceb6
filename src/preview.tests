import ./bench/rigs { Tweaks }
import ./rules { Rules }
import ./sketch { sketch }

test "a playing send that's only turned down isn't listed as muted" {
  rules = Rules { limit: 10, playing: [["music", "main"]] }
  present = sketch("music\nvocal\nmain < music vocal")
  expect format(Changeover.new(present, sketch("main < music:-5"), rules)) == """
    mute    main: send from music to -5.00 dB, and sends from vocal
    change  main

    """
}

test "the plan lists just the mutes that the load sets and lifts" (
  first: Tweaks,
  second: Tweaks,
  is_playing: Bool,
) {
  var rig = rigs.generated_bench(first, second, is_playing)
  plan = format(Changeover.new(rig.original, rig.wanted, rig.rules))
  _ = rig.run()

  var channels = copy rig.original, lines = plan.lines()
  for round in rig.rounds {
    for name, after in round.writes {
      before = copy channels[name]
      channels[name] = after
      (title, some(rest)) = lines.remove(0).cut_text("  ") else panic("a line has two columns")
      target = rest.trim()
      expect target.starts_with(name)
      if round.kind is :change | :turn_up | :fade_up {
        expect title == round.kind.title
      } else {
        expect title == if sets_a_mute(before, after) { "mute" } else { "turn down" }
      }

      if round.kind is :change { continue }

      expect (target == name) == (before.muted != after.muted)
      listed = (target.cut_text("sends from ").1 else "").split_text(", ").list()
      for source, send in after.from {
        if target != name {
          expect listed.has(source) == (send.muted != before.from[source].muted)
        }
      }
    }
  }
}

fn sets_a_mute(before: Channel, after: Channel) -> Bool {
  (after.muted and not before.muted) or count_open(after) < count_open(before)
}

fn count_open(channel: Channel) -> Int { channel.from.count((_, send) => not send.muted) }
