// Three devices as PROTOCOL.md describes them, which expect the rules to hold after every change.
import json
import server/scenarios { FakeResponse, PeerRequest, Peers, peer_address }
import ./device { Receipt, State, Write }
import ./setup { Setup, SignalPath }
import ./sketch { sketch }

pub const device_names: List<Text> = ["stage", "desk", "amp"]
const music: SignalPath = ["desk/music", "desk/main", "amp/house"]

pub const first_band = """
  stage/vocal:20
  stage/keys
  desk/music
  desk/echo < stage/vocal
  desk/main < desk/music stage/vocal desk/echo:-10
  desk/monitor < stage/keys
  amp/house:6 < desk/main
  amp/wedge < desk/monitor
  amp/foyer < desk/music
  """

// A mix of this and the first has too much gain on the vocal.
pub const second_band = """
  {first_band}
  stage/vocal:10
  desk/main < desk/music stage/vocal:10
  desk/monitor:-3 < stage/keys
  """

pub shared type FakeRig {
  pub channels: Setup = sketch(first_band),
  pub revisions: Map<Text, Text> = Map.of(device_names, name => (name, "booted")),
}

pub FakeRig is Peers {
  fn respond(edit self, request: PeerRequest) -> FakeResponse {
    expect request.route == ["GET", "channels"]
    prefix = "{request.peer}/"
    own = @channels.filter_map((name, channel) => (Text(try name.strip_prefix(prefix)), channel))
    FakeResponse {
      body: json.encode(State { revision: @revisions[request.peer], channels: Map.of_pairs(own) }),
    }
  }
}

pub fn rig_json() -> Text {
  json.object()
    .put("devices", Map.of(device_names, name => (name, Text(peer_address(name)))))
    .put("outputs", ["amp/house", "amp/wedge", "amp/foyer"])
    .put("max_gain", 30)
    .put("playing", [music])
    .finish()
}
