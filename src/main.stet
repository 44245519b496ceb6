// quiet-load RIG SHOW [--save], or quiet-load RIG --back
import cli
import client
import io
import sockets
import tls
import web { Http }
import ./changeover { Changeover }
import ./device { Device }
import ./fleet { Fleet }
import ./judging
import ./kept { Kept }
import ./load
import ./messages { warn }
import ./options { Options }
import ./preview
import ./report
import ./rig { Rig }
import ./rules { Rules }
import ./saving
import ./setup { Setup }
import ./starting { CannotStart, Show, Source, cannot_start, faulty }
import ./way_back { BegunLoad, WayBack }

const partly_loaded: u8 = 1
const not_started: u8 = 2
const not_recorded: u8 = 3  // The list, or the mark that a load is finished, was lost.

fn save_show(options: Options) -> u8 {
  claim Device.write never called
  claim before saving.write(_, _, may_replace) { may_replace == options.replace }

  starting.check_show_path(options)
  rig = starting.read_rig(options)
  path = options.show?.path() else panic("--save needs SHOW")
  back_path = starting.way_back_path()
  is_way_back = saving.would_write(path, back_path) catch e { fail cannot_start("{e}") }
  if is_way_back { fail faulty(path, "a show can't replace the way back") }

  present = fleet.snapshot(rig.devices) catch e { fail CannotStart { problems: e.problems } }
  show = Show { file: path, channels: starting.without_exceptions(options, rig, present, present) }

  // The music is often off in a soundcheck.
  without_music = Rig { ..rig, rules: Rules { ..rig.rules, playing: [] } }
  _ = starting.prepare(options, without_music, present, show)
  saving.write(path, show.channels, options.replace) catch e {
    if e.reason is :exists {
      fail faulty(path, "it exists, and only --replace replaces it")
    }

    fail cannot_start("{e}")
  }

  warn_if_unfinished(rig)
  for broken in saving.broken_paths(present, options.exceptions(), rig.rules.playing) {
    warn("the saved show breaks a path that's marked as playing: {broken.join(" > ")}")
  }

  count = show.channels.size
  print("saved {count} {if count == 1 { "channel" } else { "channels" }}\n", 0)
}

// A save doesn't need the way back, so it goes ahead even if that's damaged.
fn warn_if_unfinished(rig: Rig) {
  back = starting.read_way_back(rig) catch e {
    for problem in e.problems { warn(problem) }
    return
  }

  if back.kept.is_unfinished {
    warn("a load is unfinished, so the saved show may have its mutes")
  }
}

fn load_show(options: Options) -> u8 {
  // Settings are only written by a load's checked rounds, once earlier runs have been shut out.
  claim never uses Device.write except [Fleet.take_control, load.run]
  claim before load.run(_, _, _) { Fleet.take_control returned _ }
  claim if options.dry_run { Fleet.take_control never called and load.run never called }
  claim if options.dry_run { io.update never called }

  // The settings are kept before any is changed, and only once the load is sure to begin.
  claim before Fleet.take_control(_) { starting.read_way_back returned _ }
  claim before WayBack.begin(_, changing, is_going_back) {
    Fleet.take_control returned _
      and (last Changeover.changing returned found and identical(found, changing))
      and is_going_back == options.back
  }

  claim before load.run(_, _, _) { WayBack.begin returned _ }
  claim before BegunLoad.finish(_) { print_outcomes returned 0 }

  // Nothing is forgotten until the last round is over, and then only what's known to be unchanged.
  claim before Changeover.left_changed(_) { load.run returned _ }
  claim before BegunLoad.abandon(abandoned, left_changed) {
    (last Changeover.left_changed returned names and identical(names, left_changed))
      and abandoned.is_going_back == options.back
  }

  starting.check_show_path(options)
  rig = starting.read_rig(options)
  source = Source.read(options)
  var devices = Fleet.survey(rig.devices) catch e { fail CannotStart { problems: e.problems } }
  back = starting.read_way_back(rig)

  present = devices.readings()
  show = source.show(options, rig, present, back.kept)
  var progress = starting.prepare(options, rig, present, show)
  warn_if_overlooked(back.kept, show.channels, present)
  if options.dry_run { return print_plan(progress) }

  devices.take_control() catch e { fail CannotStart { problems: e.problems } }
  begun = back.begin(progress.changing(), show.is_going_back) catch e {
    fail cannot_start(e.problem)
  }

  (_, received) = sockets.until_signal([:int, :term, :hup], forever, () => {
    load.run(edit progress, edit devices, options.fade)
  })

  exit_code = print_outcomes(progress, rig.outputs, show)
  if exit_code == 0 and received is none { return finish_load(begun) }
  abandon_load(begun, progress)
  if received is some(signal) { Signals.exit_with_signal(signal) }
  exit_code
}

fn warn_if_overlooked(kept: Kept, show: Setup, present: Setup) {
  overlooked = kept.overlooked(show, present)
  if overlooked.is_empty() { return }
  names = overlooked.join(", ")
  warn("a load is unfinished, and these differ from what's kept, but are left out: {names}")
}

fn finish_load(begun: BegunLoad) -> u8 {
  begun.finish() catch e {
    warn("the show is loaded, but the load is still unfinished: {e.problem}")
    return not_recorded
  }

  0
}

fn abandon_load(begun: BegunLoad, progress: Changeover) {
  begun.abandon(progress.left_changed()) catch e {
    warn("what this load left unchanged is still kept: {e.problem}")
  }
}

fn print_plan(take start: Changeover) -> u8 {
  plan = preview.format(start) catch _ { panic("a round between two safe setups is safe") }
  print(plan, 0)
}

fn print_outcomes(progress: Changeover, outputs: [Text], show: Show) -> u8 {
  outcomes = judging.outcomes(progress, outputs)
  is_loaded = progress.is_loaded() and outcomes.all((_, outcome) => outcome.is_as_shown())
  list = report.format(outcomes, progress.present, show.channels, show.lacking(progress.present))
  print(list, if is_loaded { 0 } else { partly_loaded })
}

fn print(text: Str, exit_code: u8) -> u8 {
  io.write_stdout(text) catch e {
    return io.report(not_recorded, "quiet-load: output was lost: {e}")
  }

  exit_code
}

fn main() -> u8 {
  options = cli.read<Options>("quiet-load") catch e { return cli.report(e) }
  with Tls = tls.Off {}, Http = client.new_pool(quiet: true) {
    (if options.save { save_show(options) } else { load_show(options) }) catch refusal {
      for problem in refusal.problems { warn(problem) }
      warn("nothing was changed")
      not_started
    }
  }
}
