// The rig file: which devices there are, and the rules for every show that's loaded into them.
import json { Json }
import settings
import system
import web
import ./device { Device }
import ./gain_steps { GainStep, GainSteps }
import ./rules { Rules }
import ./setup { Gain }

type DeviceName = Text where not it.is_empty() and not it.has('/'), "must be a name with no slash"
type PlayingPath = List<Text> where not it.is_empty(), "must name at least one channel"

// The file as it's written.
pub data RawRig is Json {
  devices: Map<DeviceName, system.Setting>,
  outputs: List<Text>,
  max_gain: Gain,
  playing: List<PlayingPath> = [],
  unplugged: List<DeviceName> = [],
  way_back: Bool = false,

  // `RawRig.checked` decodes these, since the reader's message for a bad one wouldn't name the
  // field.
  gain_steps: Map<Text, json.RawJson> = Map(),
}

// What a rig file says, once it has been checked.
pub data Rig { devices: List<Device>, outputs: List<Text>, rules: Rules, has_way_back: Bool }

// Each case holds the name of a device.
pub type Mistake = step_for_unknown(Text) | invalid_step(Text) | invalid_address(Text)

pub Mistake is Shown {
  fn text(self) -> Text {
    match self {
      :step_for_unknown(name) =>
        "gain_steps names {name}, which is in neither devices nor unplugged"
      :invalid_step(name) =>
        "gain_steps must give {name} a step from 0.01 to 10 dB, with at most two decimal places"
      :invalid_address(name) => "the address of {name} isn't an http:// URL"
    }
  }
}

pub fn RawRig.checked(self, timeout: Duration) -> Rig {
  rules = Rules {
    limit: @max_gain,
    playing: @playing.map(path => path),
    unplugged: @unplugged.map(name => name),
    gain_steps: @decoded_steps(),
  }

  Rig { devices: @addressed_devices(timeout), outputs: @outputs, rules, has_way_back: @way_back }
}

fn RawRig.decoded_steps(self) -> GainSteps {
  known: List<Text> = (@devices.keys() + @unplugged).map(name => name)
  Map.of(@gain_steps.keys(), name => {
    if not known.has(name) { fail Mistake.step_for_unknown(name) }
    step = @gain_steps[name].decode<GainStep>() catch _ { fail Mistake.invalid_step(name) }
    (name, step)
  })
}

fn RawRig.addressed_devices(self, timeout: Duration) -> List<Device> {
  @devices.map((name, address) => {
    url = settings.parse_url(address) else fail Mistake.invalid_address(name)
    site = web.site(url) catch _ { fail Mistake.invalid_address(name) }
    Device { name, site, timeout }
  })
}

// Every device and channel that the file names.
pub fn Rig.names(self) -> List<Text> {
  devices: List<Text> = @devices.map(device => device.name)
  devices + @rules.unplugged + @outputs + @rules.playing.flat_map(path => path)
}
