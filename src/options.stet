// The command line.
import cli
import ./leaving_out { Exceptions }

// Loads a show's routing and levels into a rig's devices, muting only what changes.
pub data Options {
  rig: cli.File,          // the devices, the outputs, the gain limit and what's playing
  show: cli.File?,        // the settings to load, or where to save them
  dry_run: Bool,          // print the plan, and change nothing
  save: Bool,             // store the devices' settings in SHOW
  replace: Bool,          // let --save replace a file
  back: Bool,             // load the settings that were kept before the last load
  left_out: List<Text>,   // leave out a channel or a whole device
  fade: Fade = 1s,        // how long each fade takes
  timeout: Timeout = 2s,  // how long a device has to answer
}
  where not (save and back), "--save can't go with --back",
    not (back and show is not none), "--back can't go with SHOW",
    back or show is not none, "SHOW is needed, unless there's --back",
    not (save and dry_run), "--save can't go with --dry-run",
    save or not replace, "--replace needs --save"

type Fade = Duration where it >= 0s, "can't be negative"
type Timeout = Duration where it > 0s, "must be more than 0s"

pub Options is cli.Cli { rig as "RIG", show as "SHOW", left_out as "--except NAME" }

pub fn Options.exceptions(self) -> Exceptions { Exceptions { names: @left_out } }
