// What the tests in end_to_end/ share. They run the real main on a simulated machine, against the
// devices of fake_rig.tests.
import json
import server/scenarios { CommandResult, Peers, main_host, read_file, run_command, write_file }
import ./fake_rig { FakeRig }
import ./model
import ./setup { Decibels, Setup, SignalPath }
import ./sketch { sketch }
import ./venues { RigFile, Venue }

with scenarios, Peers = FakeRig {}

// The scene begins with the venue's rig file in "rig", and the sketched show in "show".
pub fn with_venue(venue: Venue, show: Str, scene: fn()) {
  Peers.channels = venue.channels
  Peers.expected = venue.expected
  Peers.steps = venue.device_steps
  (rig_json, show_json) = (venue.rig.encoded(), json.encode(sketch(show)))
  scenarios.run(main, autostart: false, files: [("rig", rig_json), ("show", show_json)], scene)
}

pub fn write_rig(rig: RigFile, path: Str = "rig") { write_file(path, rig.encoded()) }

pub fn write_setup(show: Setup, path: Str = "show") { write_file(path, json.encode(show)) }

pub fn write_show(show: Str, path: Str = "show") { write_setup(sketch(show), path) }

pub fn set_by_hand(changes: Str) {
  for name, channel in sketch(changes) { Peers.set_by_hand(name, channel) }
}

pub fn files() -> Map<Text, List<u8>> { main_host().edit_disk(disk => copy disk.files) }

pub fn saved_show(path: Str) -> Setup {
  json.decode_strict<Setup>(read_file(path) else panic("it was saved"))
}

pub const house_ready = CommandResult { stdout: "amp/house  ready\n" }

pub fn load_of(show: Str) -> CommandResult {
  write_show(show)
  run_command("rig show")
}

// Expects the command to change nothing, and returns the reason that it gives.
pub fn refusal(command: Str = "rig show") -> Text {
  before = (copy Peers.channels, files())
  result = run_command(command)
  expect result.exit_code == 2 and result.stdout == "" and (Peers.channels, files()) == before
  result.stderr.trim_suffix("\nquiet-load: nothing was changed\n").trim_prefix("quiet-load: ")
}

pub fn refusal_of(show: Str) -> Text {
  write_show(show)
  refusal()
}

pub fn expect_always_between(low: Decibels, high: Decibels, path: SignalPath) {
  for channels in Peers.history {
    expect model.open_paths(channels).any(open => open.names == path and low <= open.gain <= high)
  }
}
