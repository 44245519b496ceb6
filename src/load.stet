// Carries out a changeover on the devices, a round at a time.
import tasks
import ./changeover { Changeover }
import ./fleet { Fleet }
import ./messages { warn }

// Returns when there's nothing more that can safely be sent, or between two rounds if it's
// canceled.
pub fn run(edit progress: Changeover, edit devices: Fleet, fade: Duration) {
  // What's sent is the round that was just checked.
  claim before Fleet.send(_, sent, _) {
    last Changeover.next_round returned some(checked) and identical(checked, sent)
  }

  // Every round is sent once, and recorded with fresh readings before the next is worked out.
  claim before Fleet.send(_, _, _) {
    Fleet.send.calls.size + 1 == Changeover.next_round.calls.size
  }

  claim before Fleet.readings(_) { Fleet.send.calls.size == Changeover.next_round.calls.size }
  claim before Changeover.record(_, recorded, readings) {
    (last Fleet.send(_, sent, _) returned news
        and not news.is_disturbed
        and identical(sent, recorded))
      and (last Fleet.readings returned fresh and identical(fresh, readings))
      and Fleet.readings.calls.size == Fleet.send.calls.size
  }

  claim before Changeover.next_round(_) {
    Changeover.record.calls.size == Changeover.next_round.calls.size
  }

  loop {
    // Each earlier round was worked out, sent, read and recorded.
    invariant Changeover.next_round.calls.size
      == Fleet.send.calls.size
      == Fleet.readings.calls.size
      == Changeover.record.calls.size

    if tasks.is_canceled() { return warn("stopped by a signal") }
    next = progress.next_round() catch danger { return warn("stopped, because the rig {danger}") }
    round = next else return

    // A round that's cut short would leave us not knowing what's muted. Its requests have time
    // limits.
    news = tasks.uncanceled(forever, () => devices.send(round, fade))
    for problem in news.problems { warn(problem) }
    if news.is_disturbed {
      progress.observe(devices.readings())
      return warn("stopped, so as not to work against them")
    }

    titles = round.titles(progress.present)
    for name in progress.record(round, devices.readings()) {
      reason = news.reasons.get(name) else "it read back other settings"
      warn("{name} refused to {titles[name]}: {reason}")
    }
  }
}
