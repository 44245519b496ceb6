// Reads and checks all that a command needs, before it changes anything.
import cli
import io
import settings
import ./changeover { Changeover }
import ./gain_steps
import ./kept { Kept }
import ./messages { warn }
import ./options { Options }
import ./rig { RawRig, Rig }
import ./rules { Rules }
import ./setup { Setup }
import ./way_back { WayBack }

// The command is refused, and no setting or file has been changed.
pub data CannotStart { problems: List<Text> }

pub fn cannot_start(problem: Str) -> CannotStart { CannotStart { problems: [problem] } }

pub fn faulty(file: Path, problem: Str) -> CannotStart { cannot_start("\"{file}\": {problem}") }

// The limits let the program edit SHOW, and so would deny it a rig file that's in there.
pub fn check_show_path(options: Options) {
  path = options.show?.path() else return
  details = io.stat(path) catch e { fail cannot_start("{e}") }
  if details?.kind == :folder {
    fail faulty(path, "it's a folder, and SHOW has to be a file")
  }

  is_rig = io.is_same_file(path, options.rig.path()) catch e { fail cannot_start("{e}") }
  if is_rig {
    fail faulty(path, "a show can't {if options.save { "replace" } else { "be" }} the rig file")
  }
}

pub fn read_rig(options: Options) -> Rig {
  file = settings.load(() => settings.read_json<RawRig>(cli.given<Options>().rig.path())) catch e {
    fail cannot_start("{e}")
  }

  file.checked(options.timeout) catch e { fail faulty(options.rig.path(), "{e}") }
}

// The limits can't name a file beside an argument, except as `config`, which covers this one path.
pub fn way_back_path() -> Path {
  settings.load(() => {
    options = cli.given<Options>() catch e { fail cannot_start("{e}") }
    name = "{options.rig.text()}.back"
    Path.read(name) else fail cannot_start("\"{name}\": the way back can't be the rig file")
  })
}

pub fn read_way_back(rig: Rig) -> WayBack {
  WayBack.read(if rig.has_way_back { way_back_path() } else { none }) catch way_back.Unusable(e) {
    fail cannot_start(e.problem)
  }
}

// Where a load's settings come from.
pub type Source = show_file(Path, written: Setup) | way_back

pub fn Source.read(options: Options) -> Source {
  claim if succeeds { (result is :way_back) == options.back }

  path = options.show?.path() else return :way_back
  written = settings.json_file<Setup>(path) catch e { fail cannot_start("{e}") }
  :show_file(path, written)
}

// The settings that a command is to load or save.
pub data Show {
  file: Path,  // the one to name if they're at fault
  channels: Setup,
  left_out: Setup = Map(),  // those that `--except` took out of a load
  is_going_back: Bool = false,
}

// The channels that are left out and lack the show's settings, even those that no device has.
pub fn Show.lacking(self, present: Setup) -> List<Text> {
  @left_out.keys().filter(name => present.get(name) != @left_out.get(name))
}

pub fn Source.show(self, options: Options, rig: Rig, present: Setup, kept: Kept) -> Show {
  claim if succeeds { result.is_going_back == (self is :way_back) }

  match self {
    :show_file(path, written) => {
      rounded = gain_steps.rounded(written, present, rig.rules.gain_steps)
      show = Show.to_load(options, rig, present, path, rounded)
      warn_if_rounded(written, show.channels)
      show
    }
    :way_back => {
      if kept.channels.is_empty() { fail cannot_start("nothing to go back to") }

      // The kept gains came from the devices, so they aren't rounded.
      show = Show.to_load(options, rig, present, way_back_path(), copy kept.channels)
      Show { ..show, is_going_back: true }
    }
  }
}

fn warn_if_rounded(written: Setup, show: Setup) {
  names = show.keys().filter(name => show[name] != written[name])
  if not names.is_empty() {
    warn("rounded to their devices' steps: {names.sorted().join(", ")}")
  }
}

fn Show.to_load(options: Options, rig: Rig, present: Setup, file: Path, take whole: Setup) -> Show {
  channels = without_exceptions(options, rig, present, whole)
  exceptions = options.exceptions()
  var left_out = whole
  left_out.retain((name, _) => exceptions.covers(name))
  Show { file, channels, left_out }
}

// The channels that `--except` doesn't name.
pub fn without_exceptions(options: Options, rig: Rig, present: Setup, whole: Setup) -> Setup {
  if options.exceptions().first_unknown(rig.names(), [present, whole]) is some(name) {
    fail cannot_start("--except {name} matches no channel or device")
  }

  options.exceptions().applied_to(whole)
}

// Fails if the rig's state or the show would stop a load from beginning.
pub fn prepare(options: Options, rig: Rig, present: Setup, show: Show) -> Changeover {
  rig_path = options.rig.path()
  if rig.outputs.first_where(name => not present.has(name)) is some(name) {
    fail faulty(rig_path, "the rig file lists the output {name}, which no device has")
  }

  // A dead cable that a load has dropped is part of the way back.
  rules = Rules { ..rig.rules, may_add_dead_cables: show.is_going_back }
  Changeover.new(present, show.channels, rules) catch objection {
    fail match objection {
      :unknown_channel(_) | :in_show(_) | :no_room_to_trade(_) | :too_coarse_to_trade(_) =>
        faulty(show.file, "{objection}")
      :unknown_source(_, _) => faulty(rig_path, "{objection}")
      :in_present(_) => cannot_start("{objection}")
    }
  }
}
