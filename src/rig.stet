// The rig file: which devices there are, and the rules for every show that's loaded into them.
import json { Json }
import settings
import system
import web
import ./changeover { Rules }
import ./device { Device }
import ./setup { Gain }

type DeviceName = Text where not it.is_empty() and not it.has('/'), "must be a name with no slash"
type PlayingPath = List<Text> where not it.is_empty(), "must name at least one channel"

pub data Rig is Json {
  devices: Map<DeviceName, system.Setting>,
  outputs: List<Text>,
  max_gain: Gain,
  playing: List<PlayingPath> = [],
  unplugged: List<DeviceName> = [],
  way_back: Bool = false,
}

pub data BadAddress { device: Text }

pub fn Rig.rules(self) -> Rules {
  Rules {
    limit: @max_gain,
    playing: @playing.map(path => path),
    unplugged: @unplugged.map(name => name),
  }
}

// Every device and channel that the file names.
pub fn Rig.names(self) -> List<Text> {
  rules = @rules()
  devices: List<Text> = @devices.keys().map(name => name)
  devices + rules.unplugged + @outputs + rules.playing.flat_map(path => path)
}

pub fn Rig.addressed_devices(self, timeout: Duration) -> List<Device> {
  @devices.map((name, address) => {
    url = settings.parse_url(address) else fail BadAddress { device: name }
    site = web.site(url) catch _ { fail BadAddress { device: name } }
    Device { name, site, timeout }
  })
}
