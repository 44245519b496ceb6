// quiet-load RIG SHOW
import cli
import client
import io
import settings
import sockets
import tls
import web { Http }
import ./changeover { Changeover, Danger, Objection }
import ./device
import ./fleet { Fleet }
import ./load { warn }
import ./preview
import ./report
import ./rig { Rig }
import ./setup { Setup }

// Loads a show's routing and levels into a rig's devices, muting only what changes.
data Options {
  rig: cli.File,          // the devices, the outputs, the gain limit and what's playing
  show: cli.File,         // the settings to load
  dry_run: Bool,          // print the plan, and change nothing
  fade: Fade = 1s,        // how long each fade takes
  timeout: Timeout = 2s,  // how long a device has to answer
}

type Fade = Duration where it >= 0s, "can't be negative"
type Timeout = Duration where it > 0s, "must be more than 0s"

Options is cli.Cli { rig as "RIG", show as "SHOW" }

const partly_loaded: u8 = 1
const not_started: u8 = 2
const output_lost: u8 = 3

// The load can't begin, and no setting has been changed.
data CannotStart { problems: List<Text> }

fn cannot_start(problem: Str) -> CannotStart { CannotStart { problems: [problem] } }

fn faulty(file: Path, problem: Str) -> CannotStart { cannot_start("\"{file}\": {problem}") }

fn objected(objection: Objection, rig_path: Path, show_path: Path) -> CannotStart {
  match objection {
    :unknown_channel(_) | :in_show(_) | :no_room_to_trade(_) => faulty(show_path, "{objection}")
    :unknown_source(_, _) => faulty(rig_path, "{objection}")
    :in_present(_) => cannot_start("{objection}")
  }
}

fn run(options: Options) -> u8 {
  // Settings are only written by a load's checked rounds, once earlier runs have been shut out.
  claim never uses device.Device.write except [Fleet.take_control, load.run]
  claim before load.run(_, _, _) { Fleet.take_control returned _ }
  claim if options.dry_run { Fleet.take_control never called and load.run never called }

  rig_file = settings.load(() => settings.read_json<Rig>(cli.given<Options>().rig.path())) catch e {
    fail cannot_start("{e}")
  }

  rig_path = options.rig.path()
  show_path = options.show.path()
  show = settings.json_file<Setup>(show_path) catch e { fail cannot_start("{e}") }
  devices = rig_file.addressed_devices(options.timeout) catch e {
    fail faulty(rig_path, "the address of {e.device} isn't an http:// URL")
  }

  var surveyed = Fleet.survey(devices) catch e { fail CannotStart { problems: e.problems } }
  present = surveyed.readings()
  if rig_file.outputs.first_where(name => not present.has(name)) is some(name) {
    fail faulty(rig_path, "the rig file lists the output {name}, which no device has")
  }

  var progress = Changeover.new(present, show, rig_file.rules()) catch objection {
    fail objected(objection, rig_path, show_path)
  }

  if options.dry_run {
    plan = preview.format(progress) catch _ { panic("a round between two safe setups is safe") }
    return print(plan, 0)
  }

  surveyed.take_control() catch e { fail CannotStart { problems: e.problems } }
  (_, received) = sockets.until_signal([:int, :term, :hup], forever, () => {
    load.run(edit progress, edit surveyed, options.fade)
  })

  exit_code = print_outcomes(progress, rig_file.outputs)
  if received is some(signal) { Signals.exit_with_signal(signal) }
  exit_code
}

fn print_outcomes(progress: Changeover, outputs: [Text]) -> u8 {
  outcomes = report.outcomes(progress, outputs)
  is_loaded = progress.is_loaded() and outcomes.all((_, outcome) => outcome.is_as_shown())
  print(report.format(outcomes, progress.present), if is_loaded { 0 } else { partly_loaded })
}

fn print(text: Str, exit_code: u8) -> u8 {
  io.write_stdout(text) catch e {
    return io.report(output_lost, "quiet-load: output was lost: {e}")
  }

  exit_code
}

fn main() -> u8 {
  options = cli.read<Options>("quiet-load") catch e { return cli.report(e) }
  with Tls = tls.Off {}, Http = client.new_pool(quiet: true) {
    run(options) catch refusal {
      for problem in refusal.problems { warn(problem) }
      warn("nothing was changed")
      not_started
    }
  }
}
