// quiet-load RIG SHOW [--save], or quiet-load RIG --back
import cli
import client
import io
import settings
import sockets
import tls
import web { Http }
import ./changeover { Changeover, Danger, Objection, Rules }
import ./device { Device }
import ./fleet { Fleet }
import ./gain_steps
import ./leaving_out { Exceptions }
import ./load
import ./messages { warn }
import ./preview
import ./report
import ./rig { Rig, RawRig }
import ./saving
import ./setup { Setup }
import ./way_back { BegunLoad, WayBack }

// Loads a show's routing and levels into a rig's devices, muting only what changes.
data Options {
  rig: cli.File,          // the devices, the outputs, the gain limit and what's playing
  show: cli.File?,        // the settings to load, or where to save them
  dry_run: Bool,          // print the plan, and change nothing
  save: Bool,             // store the devices' settings in SHOW
  replace: Bool,          // let --save replace a file
  back: Bool,             // load the settings that were kept before the last load
  left_out: List<Text>,   // leave out a channel or a whole device
  fade: Fade = 1s,        // how long each fade takes
  timeout: Timeout = 2s,  // how long a device has to answer
}
  where not (save and back), "--save can't go with --back",
    not (back and show is not none), "--back can't go with SHOW",
    back or show is not none, "SHOW is needed, unless there's --back",
    not (save and dry_run), "--save can't go with --dry-run",
    save or not replace, "--replace needs --save"

type Fade = Duration where it >= 0s, "can't be negative"
type Timeout = Duration where it > 0s, "must be more than 0s"

Options is cli.Cli { rig as "RIG", show as "SHOW", left_out as "--except NAME" }

fn Options.exceptions(self) -> Exceptions { Exceptions { names: @left_out } }

const partly_loaded: u8 = 1
const not_started: u8 = 2
const not_recorded: u8 = 3  // The list, or the mark that a load is finished, was lost.

// The command is refused, and no setting or file has been changed.
data CannotStart { problems: List<Text> }

fn cannot_start(problem: Str) -> CannotStart { CannotStart { problems: [problem] } }

fn faulty(file: Path, problem: Str) -> CannotStart { cannot_start("\"{file}\": {problem}") }

// The limits let the program edit SHOW, and so would deny it a rig file that's in there.
fn check_show_path(options: Options) {
  path = options.show?.path() else return
  details = io.stat(path) catch e { fail cannot_start("{e}") }
  if details?.kind == :folder {
    fail faulty(path, "it's a folder, and SHOW has to be a file")
  }

  is_rig = io.is_same_file(path, options.rig.path()) catch e { fail cannot_start("{e}") }
  if is_rig {
    fail faulty(path, "a show can't {if options.save { "replace" } else { "be" }} the rig file")
  }
}

fn read_rig(options: Options) -> Rig {
  file = settings.load(() => settings.read_json<RawRig>(cli.given<Options>().rig.path())) catch e {
    fail cannot_start("{e}")
  }

  file.checked(options.timeout) catch e { fail faulty(options.rig.path(), "{e}") }
}

// The limits can't name a file beside an argument, except as `config`, which covers this one path.
fn way_back_path() -> Path {
  settings.load(() => {
    options = cli.given<Options>() catch e { fail cannot_start("{e}") }
    name = "{options.rig.text()}.back"
    Path.read(name) else fail cannot_start("\"{name}\": the way back can't be the rig file")
  })
}

fn read_way_back(rig: Rig) -> WayBack {
  WayBack.read(if rig.has_way_back { way_back_path() } else { none }) catch way_back.Unusable(e) {
    fail cannot_start(e.problem)
  }
}

// The file that the show is in, or is to be saved in.
fn show_path(options: Options) -> Path { options.show?.path() else way_back_path() }

// The show without the channels that `--except` names.
fn without_exceptions(options: Options, rig: Rig, present: Setup, show: Setup) -> Setup {
  if options.exceptions().first_unknown(rig.names(), [present, show]) is some(name) {
    fail cannot_start("--except {name} matches no channel or device")
  }

  options.exceptions().applied_to(show)
}

// Fails if the rig's state or the show would stop a load from beginning.
fn prepare(options: Options, rig: Rig, present: Setup, show: Setup) -> Changeover {
  rig_path = options.rig.path()
  if rig.outputs.first_where(name => not present.has(name)) is some(name) {
    fail faulty(rig_path, "the rig file lists the output {name}, which no device has")
  }

  Changeover.new(present, show, rig.rules, options.back) catch objection {
    fail match objection {
      :unknown_channel(_) | :in_show(_) | :no_room_to_trade(_) | :too_coarse_to_trade(_) =>
        faulty(show_path(options), "{objection}")
      :unknown_source(_, _) => faulty(rig_path, "{objection}")
      :in_present(_) => cannot_start("{objection}")
    }
  }
}

fn save_show(options: Options) -> u8 {
  claim Device.write never called
  claim before saving.write(_, _, may_replace) { may_replace == options.replace }

  check_show_path(options)
  rig = read_rig(options)
  path = show_path(options)
  back_path = way_back_path()
  is_way_back = saving.would_write(path, back_path) catch e { fail cannot_start("{e}") }
  if is_way_back { fail faulty(path, "a show can't replace the way back") }

  present = fleet.snapshot(rig.devices) catch e { fail CannotStart { problems: e.problems } }
  show = without_exceptions(options, rig, present, present)

  // The music is often off in a soundcheck.
  _ = prepare(options, Rig { ..rig, rules: Rules { ..rig.rules, playing: [] } }, present, show)
  saving.write(path, show, options.replace) catch e {
    if e.reason is :exists {
      fail faulty(path, "it exists, and only --replace replaces it")
    }

    fail cannot_start("{e}")
  }

  warn_if_unfinished(rig)
  for broken in saving.broken_paths(present, options.exceptions(), rig.rules.playing) {
    warn("the saved show breaks a path that's marked as playing: {broken.join(" > ")}")
  }

  print("saved {show.size} {if show.size == 1 { "channel" } else { "channels" }}\n", 0)
}

// A save doesn't need the way back, so it goes ahead even if that's damaged.
fn warn_if_unfinished(rig: Rig) {
  back = read_way_back(rig) catch e {
    for problem in e.problems { warn(problem) }
    return
  }

  if back.kept.is_unfinished {
    warn("a load is unfinished, so the saved show may have its mutes")
  }
}

fn load_show(options: Options) -> u8 {
  // Settings are only written by a load's checked rounds, once earlier runs have been shut out.
  claim never uses Device.write except [Fleet.take_control, load.run]
  claim before load.run(_, _, _) { Fleet.take_control returned _ }
  claim if options.dry_run { Fleet.take_control never called and load.run never called }
  claim if options.dry_run { io.update never called }

  // The settings are kept before any is changed, and only once the load is sure to begin.
  claim before Fleet.take_control(_) { read_way_back returned _ }
  claim before WayBack.begin(_, changing, is_going_back) {
    Fleet.take_control returned _
      and (last Changeover.changing returned found and identical(found, changing))
      and is_going_back == options.back
  }

  claim before load.run(_, _, _) { WayBack.begin returned _ }
  claim before BegunLoad.finish(_) { print_outcomes returned 0 }

  // Nothing is forgotten until the last round is over, and then only what's known to be unchanged.
  claim before Changeover.left_changed(_) { load.run returned _ }
  claim before BegunLoad.abandon(abandoned, left_changed) {
    (last Changeover.left_changed returned names and identical(names, left_changed))
      and abandoned.is_going_back == options.back
  }

  check_show_path(options)
  rig = read_rig(options)
  from_file = options.show.map(file => settings.json_file<Setup>(file.path())) catch e {
    fail cannot_start("{e}")
  }

  var surveyed = Fleet.survey(rig.devices) catch e { fail CannotStart { problems: e.problems } }
  back = read_way_back(rig)
  if options.back and back.kept.channels.is_empty() { fail cannot_start("nothing to go back to") }

  // The kept gains came from the devices, so they go back as they were.
  present = surveyed.readings()
  whole_show = from_file.map(written => gain_steps.rounded(written, present, rig.rules.steps))
    else back.kept.channels
  show = without_exceptions(options, rig, present, whole_show)
  if from_file is some(written) { warn_if_rounded(written, show) }

  var progress = prepare(options, rig, present, show)
  overlooked = back.kept.overlooked(show, present)
  if not overlooked.is_empty() {
    warn(
      "a load is unfinished, and these differ from what's kept, but are left out: {overlooked.join(", ")}"
    )
  }

  if options.dry_run {
    plan = preview.format(progress) catch _ { panic("a round between two safe setups is safe") }
    return print(plan, 0)
  }

  surveyed.take_control() catch e { fail CannotStart { problems: e.problems } }
  begun = back.begin(progress.changing(), options.back) catch e { fail cannot_start(e.problem) }
  (_, received) = sockets.until_signal([:int, :term, :hup], forever, () => {
    load.run(edit progress, edit surveyed, options.fade)
  })

  lacking = options.exceptions().lacking(whole_show, progress.present)
  exit_code = print_outcomes(progress, rig.outputs, show, lacking)
  if exit_code == 0 and received is none {
    begun.finish() catch e {
      warn("the show is loaded, but the load is still unfinished: {e.problem}")
      return not_recorded
    }
  } else {
    begun.abandon(progress.left_changed()) catch e {
      warn("what this load left unchanged is still kept: {e.problem}")
    }
  }

  if received is some(signal) { Signals.exit_with_signal(signal) }
  exit_code
}

fn warn_if_rounded(written: Setup, show: Setup) {
  names = show.keys().filter(name => show[name] != written[name])
  if not names.is_empty() {
    warn("rounded to their devices' steps: {names.sorted().join(", ")}")
  }
}

fn print_outcomes(progress: Changeover, outputs: [Text], show: Setup, lacking: [Text]) -> u8 {
  outcomes = report.outcomes(progress, outputs)
  is_loaded = progress.is_loaded() and outcomes.all((_, outcome) => outcome.is_as_shown())
  list = report.format(outcomes, progress.present, show, lacking)
  print(list, if is_loaded { 0 } else { partly_loaded })
}

fn print(text: Str, exit_code: u8) -> u8 {
  io.write_stdout(text) catch e {
    return io.report(not_recorded, "quiet-load: output was lost: {e}")
  }

  exit_code
}

fn main() -> u8 {
  options = cli.read<Options>("quiet-load") catch e { return cli.report(e) }
  with Tls = tls.Off {}, Http = client.new_pool(quiet: true) {
    (if options.save { save_show(options) } else { load_show(options) }) catch refusal {
      for problem in refusal.problems { warn(problem) }
      warn("nothing was changed")
      not_started
    }
  }
}
