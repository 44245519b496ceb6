// Three devices as PROTOCOL.md describes them, which expect the rules to hold after every change.
import json
import server/scenarios { FakeResponse, PeerRequest, Peers, peer_address }
import ./device { Receipt, State, Write }
import ./model
import ./setup { Channel, Gain, Setup, SignalPath, device_of }
import ./sketch { sketch }

pub const device_names: List<Text> = ["stage", "desk", "amp"]
pub const music: SignalPath = ["desk/music", "desk/main", "amp/house"]

pub const first_band = """
  stage/vocal:20
  stage/keys
  desk/music
  desk/echo < stage/vocal
  desk/main < desk/music stage/vocal desk/echo:-10
  desk/monitor < stage/keys
  amp/house:6 < desk/main
  amp/wedge < desk/monitor
  amp/foyer < desk/music
  """

// A mix of this and the first has too much gain on the vocal.
pub const second_band = """
  {first_band}
  stage/vocal:10
  desk/main < desk/music stage/vocal:10
  desk/monitor:-3 < stage/keys
  """

// A smaller rig, with one output. Its music has a total of -20 dB.
pub const small_pa = """
  stage/vocal:20
  desk/music:-30
  desk/main < stage/vocal desk/music
  amp/house:10 < desk/main
  """

// The device only answers that many more requests. It may still obey the one after them.
pub data Outage { device: Text, answers: Int, obeys: Bool }

pub data HandChange { name: Text, gain: Gain }

pub shared type FakeRig {
  pub channels: Setup = sketch(first_band),
  pub is_small_pa: Bool = false,
  pub revisions: Map<Text, Text> = Map.of(device_names, name => (name, "booted")),
  pub locked: List<Text> = [],               // channels that refuse a change of gain
  pub max_gains: Map<Text, Gain> = Map(),    // what channels refuse to go above
  pub steps: Map<Text, Gain> = Map(),        // devices that refuse any gain between these steps
  pub takes_instead: Gain? = none,           // what the next channel to change its gain takes
  pub deaf: List<Text> = [],                 // channels that ignore one, and don't say so
  pub cables: List<Text> = [],               // sources whose sends can't be dropped
  pub slips: Map<Text, model.Slip> = Map(),  // how channels mistake their next change of gain
  pub delays_unmuting: Bool = false,         // keep such writes in flight, and answer with an error
  pub failing: List<Text> = [],              // devices that fail every write that names a channel
  pub outage: Outage? = none,
  pub by_hand: List<HandChange?> = [],  // what happens after each of the next reads
  pub requests: Int = 0,
  pub slow_request: Int? = none,  // Its reply takes a minute more.
  pub in_flight: List<PeerRequest> = [],
  pub history: List<Setup> = [],  // the rig after each change to a channel
  pub fades: List<Moment> = [],   // when each write with a fade arrived
}

pub FakeRig is Peers {
  fn respond(edit self, request: PeerRequest) -> FakeResponse {
    if copy @outage is some(outage) and outage.device == request.peer {
      @outage = Outage { ..outage, answers: outage.answers - 1 }
      if outage.answers == 0 and outage.obeys { _ = @answer(request) }
      if outage.answers <= 0 { return FakeResponse { status: 0 } }
    }

    var response = @answer(request)
    if @slow_request == @requests { response.delay_ms += 60_000 }
    @requests += 1
    response
  }
}

fn FakeRig.answer(edit self, request: PeerRequest) -> FakeResponse {
  if request.route == ["POST", "channels"] { return @write(request) }

  expect request.route == ["GET", "channels"]
  prefix = "{request.peer}/"
  own = @channels.filter_map((name, channel) => (Text(try name.strip_prefix(prefix)), channel))
  state = State { revision: @revisions[request.peer], channels: Map.of_pairs(own) }
  if not @by_hand.is_empty() and @by_hand.remove(0) is some(change) {
    @set_by_hand(change.name, Channel { ..@channels[change.name], gain: change.gain })
  }

  FakeResponse { body: json.encode(state) }
}

fn FakeRig.write(edit self, request: PeerRequest) -> FakeResponse {
  write = json.try_decode<Write>(request.body) else panic("a write is valid")
  if @delays_unmuting and write.channels.any((_, channel) => not channel.muted) {
    @in_flight.push(request)
    return FakeResponse { status: 500 }
  }

  if @failing.has(request.peer) and not write.channels.is_empty() {
    return FakeResponse { status: 503 }
  }

  if write.if_revision != @revisions[request.peer] { return FakeResponse { status: 409 } }
  @revisions[request.peer] = write.revision
  if write.fade_ms > 0 { @fades.push(request.at) }

  var receipt = Receipt {}
  for own_name, channel in write.channels {
    name = "{request.peer}/{own_name}"
    if channel.gain != @channels[name].gain and (@locked + @deaf).has(name) {
      if @locked.has(name) { receipt.refused[own_name] = "the gain is locked" }
      continue
    }

    if @max_gains.get(name) is some(most) and channel.gain > most {
      receipt.refused[own_name] = "the gain is out of range"
      continue
    }

    before = copy @channels[name]
    if @cables.any(source => before.from.has(source) and not channel.from.has(source)) {
      receipt.refused[own_name] = "that's a fixed cable"
      continue
    }

    if @steps.get(request.peer) is some(step) and not model.is_on_steps(channel, step, []) {
      receipt.refused[own_name] = "a gain is between its steps"
      continue
    }

    slip = if channel.gain == before.gain { none } else { @slips.swap_remove(name) }
    @channels[name] = if slip is some(how) { model.slipped(before, channel, how) } else { channel }
    if channel.gain != before.gain and @takes_instead.take() is some(gain) {
      @channels[name].gain = gain
    }

    @history.push(@channels)
    @expect_rules()
  }

  FakeResponse { body: json.encode(receipt), delay_ms: write.fade_ms }
}

pub fn FakeRig.deliver_late_writes(edit self) {
  expect not @in_flight.is_empty() and not @delays_unmuting
  for request in copy @in_flight { _ = @write(request) }
}

// Someone uses a front panel. A faulty device doesn't announce that with a new revision.
pub fn FakeRig.turn_down(edit self, name: Text, is_announced: Bool) {
  @channels[name].gain = -1
  if is_announced { @revisions[device_of(name)] = "front panel" }
}

pub fn FakeRig.set_by_hand(edit self, name: Text, take channel: Channel) {
  @channels[name] = channel
  @history.push(@channels)
  @revisions[device_of(name)] = "by hand {@history.size}"
}

fn FakeRig.expect_rules(self) {
  expect model.is_safe(@channels, if @is_small_pa { 50 } else { 30 })
  expect model.plays(@channels, music)
  if @is_small_pa { return }

  paths = model.open_paths(@channels)
  expect paths.any(path => path.names == ["desk/music", "amp/foyer"])  // No show changes this one.

  // The vocal only comes up in the house with both of its gains from the same show.
  vocal = paths.filter(path => path.names == ["stage/vocal", "desk/main", "amp/house"])
  expect vocal.all(path => path.gain == 26)
}

pub fn rig_json() -> Text {
  rig_with(["amp/house", "amp/wedge", "amp/foyer"], 30).finish()
}

pub fn small_pa_json() -> Text {
  rig_with(["amp/house"], 50).put("unplugged", ["spare"]).finish()
}

fn rig_with(outputs: List<Text>, max_gain: Gain) -> json.Writer {
  json.object()
    .put("devices", Map.of(device_names, name => (name, Text(peer_address(name)))))
    .put("outputs", outputs)
    .put("max_gain", max_gain)
    .put("playing", [music])
}
