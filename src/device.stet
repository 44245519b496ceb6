// Talks to one device. PROTOCOL.md describes what a device has to do.
//
// A write names the revision that it replaces and the one that it makes. So it takes effect at most
// once, and reading back shows whether it did, even if its reply was lost.
import json { Json }
import tasks
import web
import ./setup { Channel, Setup }

const attempts = 3
const retry_delay = 200ms

pub data Device { name: Text, site: web.Site, timeout: Duration }

// On the wire, the keys of `channels` leave out the device's name.
pub data State is Json { revision: Text, channels: Setup }
pub data Write is Json { if_revision: Text, revision: Text, fade_ms: Int, channels: Setup }
pub data Receipt is Json { refused: Map<Text, Text> = Map() }

pub data NoAnswer { reason: Text }

// Returns the device's settings.
pub fn Device.read(self) -> State { with_retries(() => @read_once()) }

// The state that was read back after a write, and the device's reason for each channel it refused.
pub data Written { state: State, reasons: Map<Text, Text> }

// Sends a write until the device has moved on from `if_revision`, after which no copy of it can
// take effect. If this fails, one still might.
pub fn Device.write(self, write: Write) -> Written {
  claim if succeeds {
    result.state.revision != write.if_revision
      and last Device.read_once returned state
      and identical(state, result.state)
  }

  channels =
    Map.of_pairs(write.channels.map((name, channel) => (Text(name[@name.size + 1..]), channel)))
  body = json.encode(Write { ..write, channels })
  request = web.Request {
    method: "POST",
    body: :json(body),
    timeout: @timeout + Duration.from_ms(write.fade_ms),
  }

  var reasons = Map<Text, Text>()
  with_retries(() => {
    var trouble = "it didn't take the write"
    _ = {
      reasons = @with_full_names(@call<Receipt>(request).refused)
    } catch e {
      trouble = e.reason
    }

    state = @read_once()
    if state.revision == write.if_revision { fail NoAnswer { reason: trouble } }
    Written { state, reasons }
  })
}

fn Device.read_once(self) -> State {
  state = @call<State>(web.Request { timeout: @timeout })
  State { revision: state.revision, channels: @with_full_names(state.channels) }
}

fn Device.with_full_names<T: Copy>(self, by_channel: Map<Text, T>) -> Map<Text, T> {
  Map.of_pairs(by_channel.map((channel, value) => ("{@name}/{channel}", value)))
}

fn Device.call<T: Json + Owned>(self, request: web.Request) -> T {
  sent = web.Client { site: @site }.send("/channels", request)
  :response(response) = sent else fail NoAnswer { reason: sent.describe() }
  if response.status != 200 {
    fail NoAnswer { reason: "it answered with status {response.status}" }
  }

  json.decode<T>(response.body) catch e { fail NoAnswer { reason: "its answer is invalid: {e}" } }
}

fn with_retries<T: Owned>(attempt: fn() -> T fails NoAnswer) -> T {
  for _ in 1..attempts {
    return attempt() catch e {
      if tasks.sleep(retry_delay) is not :woke { fail e }
      continue
    }
  }

  attempt()
}
