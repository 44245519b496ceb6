// The rigs that the whole command is tried on.
import json
import server/scenarios { peer_address }
import ./fake_rig { Expectations, device_names }
import ./model { OpenPath }
import ./setup { Gain, Setup, SignalPath }
import ./sketch { sketch }

pub data Venue {
  rig: RigFile,
  channels: Setup,                        // what the devices start with
  expected: Expectations,                 // what they check after every write
  device_steps: Map<Text, Gain> = Map(),  // They refuse any gain between these steps.
}

pub data RigFile {
  devices: Map<Text, Text> = Map(),
  outputs: List<Text> = [],
  max_gain: Gain = 50,
  playing: List<SignalPath> = [],
  unplugged: List<Text> = [],
  way_back: Bool = false,
  gain_steps: Text? = none,  // This is JSON, so that a test can give a value that's invalid.
}

// An optional field is left out unless it's needed. A test may `put` more.
pub fn RigFile.fields(self) -> json.Writer {
  var fields =
    json.object().put("devices", @devices).put("outputs", @outputs).put("max_gain", @max_gain)
  if not @playing.is_empty() { fields = fields.put("playing", @playing) }
  if not @unplugged.is_empty() { fields = fields.put("unplugged", @unplugged) }
  if @way_back { fields = fields.put("way_back", true) }
  if @gain_steps is some(steps) { fields = fields.raw("gain_steps", steps) }
  fields
}

pub fn RigFile.encoded(self) -> Text { @fields().finish() }

fn addresses() -> Map<Text, Text> {
  Map.of(device_names, name => (name, Text(peer_address(name))))
}

pub const music: SignalPath = ["desk/music", "desk/main", "amp/house"]

pub const first_band = """
  stage/vocal:20
  stage/keys
  desk/music
  desk/echo < stage/vocal
  desk/main < desk/music stage/vocal desk/echo:-10
  desk/monitor < stage/keys
  amp/house:6 < desk/main
  amp/wedge < desk/monitor
  amp/foyer < desk/music
  """

// A mix of this and the first has too much gain on the vocal.
pub const second_band = """
  {first_band}
  stage/vocal:10
  desk/main < desk/music stage/vocal:10
  desk/monitor:-3 < stage/keys
  """

// A rig with three outputs, which starts with the first band's setup and these changes.
pub fn club(changes: Str = "") -> Venue {
  Venue {
    rig: RigFile {
      devices: addresses(),
      outputs: ["amp/house", "amp/wedge", "amp/foyer"],
      max_gain: 30,
      playing: [music],
    },
    channels: sketch("{first_band}\n{changes}"),
    expected: Expectations {
      limit: 30,
      playing: [music],

      // No show changes this path.
      never_muted: [["desk/music", "amp/foyer"]],

      // The vocal only comes up in the house with both of its gains from the same show.
      only_open_at: [OpenPath { names: ["stage/vocal", "desk/main", "amp/house"], gain: 26 }],
    },
  }
}

// Its music has a total of -20 dB.
pub const small_setup = """
  stage/vocal:20
  desk/music:-30
  desk/main < stage/vocal desk/music
  amp/house:10 < desk/main
  """

// A rig with one output, which starts with the small setup and these changes.
pub fn small_pa(changes: Str = "") -> Venue {
  Venue {
    rig: RigFile {
      devices: addresses(),
      outputs: ["amp/house"],
      max_gain: 50,
      playing: [music],
      unplugged: ["spare"],
    },
    channels: sketch("{small_setup}\n{changes}"),
    expected: Expectations { limit: 50, playing: [music] },
  }
}

// The small setup, with keys that feed nothing yet.
pub const soundcheck = "{small_setup}\nstage/keys"

// The small PA, which starts with the soundcheck and these changes, and has a way back.
pub fn pa_with_way_back(changes: Str = "") -> Venue {
  var venue = small_pa("stage/keys\n{changes}")
  venue.rig.way_back = true
  venue
}

pub fn no_devices(take rig: RigFile = RigFile {}) -> Venue {
  Venue { rig, channels: Map(), expected: Expectations { limit: 50 } }
}
