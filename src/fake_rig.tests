// Three devices as PROTOCOL.md describes them, which expect the rules to hold after every change.
import json
import server/scenarios { FakeResponse, PeerRequest, Peers }
import ./device { Receipt, State, Write }
import ./model
import ./setup { Channel, Gain, Setup, SignalPath, device_of }

pub const device_names: List<Text> = ["stage", "desk", "amp"]

// What has to hold after every write. There's never to be a loop, either.
pub data Expectations {
  limit: Gain,
  playing: List<SignalPath> = [],
  never_muted: List<SignalPath> = [],
  only_open_at: List<model.OpenPath> = [],  // paths that are muted unless they have these gains
}

// The device only answers that many more requests. It may still obey the one after them.
pub data Outage { device: Text, answers: Int, obeys: Bool }

pub data HandChange { name: Text, gain: Gain }

pub shared type FakeRig {
  pub channels: Setup = Map(),
  pub expected: Expectations = Expectations { limit: 0 },
  pub revisions: Map<Text, Text> = Map.of(device_names, name => (name, "booted")),
  pub locked: List<Text> = [],               // channels that refuse a change of gain
  pub max_gains: Map<Text, Gain> = Map(),    // what channels refuse to go above
  pub steps: Map<Text, Gain> = Map(),        // devices that refuse any gain between these steps
  pub takes_instead: Gain? = none,           // what the next channel to change its gain takes
  pub deaf: List<Text> = [],                 // channels that ignore one, and don't say so
  pub cables: List<Text> = [],               // sources whose sends can't be dropped
  pub slips: Map<Text, model.Slip> = Map(),  // how channels mistake their next change of gain
  pub delays_unmuting: Bool = false,         // keep such writes in flight, and answer with an error
  pub failing: List<Text> = [],              // devices that fail every write that names a channel
  pub outage: Outage? = none,
  pub by_hand: List<HandChange?> = [],  // what happens after each of the next reads
  pub requests: Int = 0,
  pub slow_request: Int? = none,  // Its reply takes a minute more.
  pub in_flight: List<PeerRequest> = [],
  pub history: List<Setup> = [],  // the rig after each change to a channel
  pub fades: List<Moment> = [],   // when each write with a fade arrived
}

pub FakeRig is Peers {
  fn respond(edit self, request: PeerRequest) -> FakeResponse {
    if copy @outage is some(outage) and outage.device == request.peer {
      @outage = Outage { ..outage, answers: outage.answers - 1 }
      if outage.answers == 0 and outage.obeys { _ = @answer(request) }
      if outage.answers <= 0 { return FakeResponse { status: 0 } }
    }

    var response = @answer(request)
    if @slow_request == @requests { response.delay_ms += 60_000 }
    @requests += 1
    response
  }
}

fn FakeRig.answer(edit self, request: PeerRequest) -> FakeResponse {
  if request.route == ["POST", "channels"] { return @write(request) }

  expect request.route == ["GET", "channels"]
  prefix = "{request.peer}/"
  own = @channels.filter_map((name, channel) => (Text(try name.strip_prefix(prefix)), channel))
  state = State { revision: @revisions[request.peer], channels: Map.of_pairs(own) }
  if not @by_hand.is_empty() and @by_hand.remove(0) is some(change) {
    @set_by_hand(change.name, Channel { ..@channels[change.name], gain: change.gain })
  }

  FakeResponse { body: json.encode(state) }
}

fn FakeRig.write(edit self, request: PeerRequest) -> FakeResponse {
  write = json.try_decode<Write>(request.body) else panic("a write is valid")
  if @delays_unmuting and write.channels.any((_, channel) => not channel.muted) {
    @in_flight.push(request)
    return FakeResponse { status: 500 }
  }

  if @failing.has(request.peer) and not write.channels.is_empty() {
    return FakeResponse { status: 503 }
  }

  if write.if_revision != @revisions[request.peer] { return FakeResponse { status: 409 } }
  @revisions[request.peer] = write.revision
  if write.fade_ms > 0 { @fades.push(request.at) }

  var receipt = Receipt {}
  for own_name, channel in write.channels {
    name = "{request.peer}/{own_name}"
    if channel.gain != @channels[name].gain and (@locked + @deaf).has(name) {
      if @locked.has(name) { receipt.refused[own_name] = "the gain is locked" }
      continue
    }

    if @max_gains.get(name) is some(most) and channel.gain > most {
      receipt.refused[own_name] = "the gain is out of range"
      continue
    }

    before = copy @channels[name]
    if @cables.any(source => before.from.has(source) and not channel.from.has(source)) {
      receipt.refused[own_name] = "that's a fixed cable"
      continue
    }

    if @steps.get(request.peer) is some(step) and not model.is_on_steps(channel, step, []) {
      receipt.refused[own_name] = "a gain is between its steps"
      continue
    }

    slip = if channel.gain == before.gain { none } else { @slips.swap_remove(name) }
    @channels[name] = if slip is some(how) { model.slipped(before, channel, how) } else { channel }
    if channel.gain != before.gain and @takes_instead.take() is some(gain) {
      @channels[name].gain = gain
    }

    @history.push(@channels)
    @expect_rules()
  }

  FakeResponse { body: json.encode(receipt), delay_ms: write.fade_ms }
}

pub fn FakeRig.deliver_late_writes(edit self) {
  expect not @in_flight.is_empty() and not @delays_unmuting
  for request in copy @in_flight { _ = @write(request) }
}

// Someone uses a front panel. A faulty device doesn't announce that with a new revision.
pub fn FakeRig.turn_down(edit self, name: Text, is_announced: Bool) {
  @channels[name].gain = -1
  if is_announced { @revisions[device_of(name)] = "front panel" }
}

pub fn FakeRig.set_by_hand(edit self, name: Text, take channel: Channel) {
  @channels[name] = channel
  @history.push(@channels)
  @revisions[device_of(name)] = "by hand {@history.size}"
}

fn FakeRig.expect_rules(self) {
  expect model.is_safe(@channels, @expected.limit)
  for names in @expected.playing { expect model.plays(@channels, names) }

  paths = model.open_paths(@channels)
  for names in @expected.never_muted { expect paths.any(path => path.names == names) }
  for allowed in @expected.only_open_at {
    expect paths.all(path => path.names != allowed.names or path.gain == allowed.gain)
  }
}
