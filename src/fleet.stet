// All of a rig's devices, spoken to at once.
import tasks
import uuid
import ./changeover { Round }
import ./device { Device, State, Write, Written }
import ./setup { Channel, Setup, device_of }

// `state` is what the device last read back.
data Link { device: Device, state: State, health: Health = :answering }

type Health = answering | silent(reason: Text) | disturbed

pub type Fleet { links: List<Link> }

// What's wrong with each device that can't take part.
pub data Unavailable { problems: List<Text> }

// Reads every device. One that can't be read could close a loop unseen, so none may be missing.
pub fn Fleet.survey(devices: [Device]) -> Fleet {
  results = tasks.map(devices, device => {
    state = device.read() catch e {
      return Survey.failed("{device.name} can't be read: {e.reason}")
    }

    Survey.read(Link { device, state })
  })

  problems =
    results.filter_map(result => if result is :failed(problem) { copy problem } else { none })
  if not problems.is_empty() { fail Unavailable { problems } }
  Fleet { links: results.filter_map(result => if result is :read(link) { link } else { none }) }
}

type Survey = read(Link) | failed(Text)

// The settings that the devices all had at one moment, which is between two surveys that agree. No
// device has the same revision twice, so none can have changed and changed back.
pub fn snapshot(devices: [Device]) -> Setup {
  var changing = List<Text>()
  for _ in 0..snapshot_tries {
    first = Fleet.survey(devices)
    second = Fleet.survey(devices)
    changing = second.changed_since(first)
    if changing.is_empty() { return second.readings() }
  }

  fail Unavailable {
    problems: changing.map(name => "{name} is still changing after {snapshot_tries} tries"),
  }
}

const snapshot_tries = 3

fn Fleet.changed_since(self, earlier: Fleet) -> List<Text> {
  var names = List<Text>()
  for at, link in @links {
    if link.state != earlier.links[at].state { names.push(link.device.name) }
  }

  names
}

// The channels of all the devices that are answering.
pub fn Fleet.readings(self) -> Setup {
  claim every name, channel in result {
    any link in @links {
      link.health is not :silent(_) and link.state.channels.get(name) == channel
    }
  }

  var channels = Map<Text, Channel>()
  for link in @links {
    if link.health is :silent(_) { continue }
    for name, channel in link.state.channels { channels[name] = channel }
  }

  channels
}

// Gives each device a new revision, provided that it's still as it was surveyed. From then on, no
// write from another run can take effect, whether that run is still going or left one in flight.
pub fn Fleet.take_control(edit self) {
  news = @exchange(Map(), 0s, writes_to_all: true)
  if not news.problems.is_empty() { fail Unavailable { problems: news.problems } }
}

// What went wrong in a round, apart from the readings.
pub data News {
  problems: List<Text> = [],
  reasons: Map<Text, Text> = Map(),  // why channels were refused
  is_disturbed: Bool = false,        // whether someone else has changed a device
}

// Sends each device its part of the round, and reads every device back.
pub fn Fleet.send(edit self, round: Round, fade: Duration) -> News {
  share = if round.kind.fades { fade / round.fade_parts } else { 0s }
  @exchange(round.writes, share, writes_to_all: false)
}

fn Fleet.exchange(edit self, writes: Setup, fade: Duration, writes_to_all: Bool = false) -> News {
  @links.retain(link => link.health is :answering)
  results = tasks.map(@links, link => {
    channels = writes.filter((name, _) => device_of(name) == link.device.name)
    revision = "{uuid.v4(Random.bytes(16))}"
    write = Write { if_revision: link.state.revision, revision, fade_ms: fade.ms(), channels }
    link.exchange(if writes_to_all or not channels.is_empty() { write } else { none })
  })

  var news = News {}
  for at, (link, reasons) in results {
    @links[at] = link
    for name, reason in reasons { news.reasons[name] = reason }
    match link.health {
      :answering => {}
      :silent(reason) => news.problems.push("{link.device.name} stopped answering: {reason}")
      :disturbed => {
        news.problems.push("{link.device.name} was changed by someone else")
        news.is_disturbed = true
      }
    }
  }

  news
}

// Returns the link as the exchange leaves it, and the reasons for any refusals.
fn Link.exchange(self, write: Write?) -> (Link, Map<Text, Text>) {
  // Unless the device is silent, its state was read just now, when the write could no longer land.
  claim if result.0.health is not :silent(_) {
    if write is some(sent) {
      result.0.state.revision != sent.if_revision
        and last Device.write returned written
        and identical(written.state, result.0.state)
    } else {
      last Device.read returned state and identical(state, result.0.state)
    }
  }

  written = {
    if write is some(sent) {
      @device.write(sent)
    } else {
      Written { state: @device.read(), reasons: Map() }
    }
  } catch e {
    return (Link { ..self, health: :silent(e.reason) }, Map())
  }

  health: Health = if is_explained(written.state, @state, write) { :answering } else { :disturbed }
  (Link { ..self, state: written.state, health }, written.reasons)
}

// Whether nothing has happened to a device but our own write.
fn is_explained(after: State, before: State, write: Write?) -> Bool {
  sent = write else return after == before
  after.revision == sent.revision
    and after.channels.size == before.channels.size
    and after.channels.all(
      (name, channel) => sent.channels.has(name) or before.channels.get(name) == channel
    )
}
