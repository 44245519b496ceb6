// quiet-load RIG SHOW
import cli
import client
import io
import settings
import system
import tls
import web { Http }
import ./changeover { Changeover, Danger, Objection }
import ./fleet { Fleet }
import ./preview
import ./rig { Rig }
import ./setup { Setup }

// Loads a show's routing and levels into a rig's devices, muting only what changes.
data Options {
  rig: cli.File,          // the devices, the outputs, the gain limit and what's playing
  show: cli.File,         // the settings to load
  timeout: Timeout = 2s,  // how long a device has to answer
}

type Timeout = Duration where it > 0s, "must be more than 0s"

Options is cli.Cli { rig as "RIG", show as "SHOW" }

const not_started: u8 = 2
const output_lost: u8 = 3

// The load can't begin, and no setting has been changed.
data CannotStart { problems: List<Text> }

fn cannot_start(problem: Str) -> CannotStart { CannotStart { problems: [problem] } }

fn run(options: Options) -> u8 {
  rig_file = settings.load(() => settings.read_json<Rig>(cli.given<Options>().rig.path())) catch e {
    fail cannot_start("{e}")
  }

  show = settings.json_file<Setup>(options.show.path()) catch e { fail cannot_start("{e}") }
  devices = rig_file.addressed_devices(options.timeout) catch e {
    fail cannot_start("the address of {e.device} isn't an http:// URL")
  }

  surveyed = Fleet.survey(devices) catch e { fail CannotStart { problems: e.problems } }
  present = surveyed.readings()
  if rig_file.outputs.first_where(name => not present.has(name)) is some(name) {
    fail cannot_start("the rig file lists the output {name}, which no device has")
  }

  progress = Changeover.new(present, show, rig_file.rules()) catch objection {
    fail cannot_start("{objection}")
  }

  plan = preview.format(progress) catch _ { panic("a round between two safe setups is safe") }
  print(plan, 0)
}

fn print(text: Str, exit_code: u8) -> u8 {
  io.write_stdout(text) catch e {
    return io.report(output_lost, "quiet-load: output was lost: {e}")
  }

  exit_code
}

fn warn(problem: Str) { Log.line("quiet-load: {system.unquoted_line(problem)}") }

fn main() -> u8 {
  options = cli.read<Options>("quiet-load") catch e { return cli.report(e) }
  with Tls = tls.Off {}, Http = client.new_pool(quiet: true) {
    run(options) catch refusal {
      for problem in refusal.problems { warn(problem) }
      warn("nothing was changed")
      not_started
    }
  }
}
