// The rig file: which devices there are, and the rules for every show that's loaded into them.
import json { Json }
import settings
import system
import web
import ./changeover { Rules }
import ./device { Device }
import ./gain_steps { GainStep, GainSteps }
import ./setup { Gain }

type DeviceName = Text where not it.is_empty() and not it.has('/'), "must be a name with no slash"
type PlayingPath = List<Text> where not it.is_empty(), "must name at least one channel"

pub data Rig is Json {
  devices: Map<DeviceName, system.Setting>,
  outputs: List<Text>,
  max_gain: Gain,
  playing: List<PlayingPath> = [],
  unplugged: List<DeviceName> = [],
  way_back: Bool = false,

  // `Rig.steps` decodes these, since the reader's message for a bad one wouldn't name the field.
  gain_steps: Map<Text, json.RawJson> = Map(),
}

pub data BadAddress { device: Text }

pub type BadStep = unknown_device(Text) | invalid(device: Text)

pub BadStep is Shown {
  fn text(self) -> Text {
    match self {
      :unknown_device(name) => "gain_steps names {name}, which is in neither devices nor unplugged"
      :invalid(name) =>
        "gain_steps must give {name} a step from 0.01 to 10 dB, with at most two decimal places"
    }
  }
}

pub fn Rig.steps(self) -> GainSteps {
  known: List<Text> = (@devices.keys() + @unplugged).map(name => name)
  Map.of(@gain_steps.keys(), name => {
    if not known.has(name) { fail BadStep.unknown_device(name) }
    step = @gain_steps[name].decode<GainStep>() catch _ { fail BadStep.invalid(name) }
    (name, step)
  })
}

pub fn Rig.rules(self) -> Rules {
  Rules {
    limit: @max_gain,
    playing: @playing.map(path => path),
    unplugged: @unplugged.map(name => name),
    steps: @steps() catch _ { panic("they were checked when the file was read") },
  }
}

// Every device and channel that the file names.
pub fn Rig.names(self) -> List<Text> {
  rules = @rules()
  devices: List<Text> = @devices.keys().map(name => name)
  devices + rules.unplugged + @outputs + rules.playing.flat_map(path => path)
}

pub fn Rig.addressed_devices(self, timeout: Duration) -> List<Device> {
  @devices.map((name, address) => {
    url = settings.parse_url(address) else fail BadAddress { device: name }
    site = web.site(url) catch _ { fail BadAddress { device: name } }
    Device { name, site, timeout }
  })
}
