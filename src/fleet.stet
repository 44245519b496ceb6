// All of a rig's devices, spoken to at once.
import tasks
import ./device { Device, State }
import ./setup { Channel, Setup }

// `state` is what the device last read back.
data Link { device: Device, state: State }

pub type Fleet { links: List<Link> }

// What's wrong with each device that can't take part.
pub data Unavailable { problems: List<Text> }

// Reads every device. One that can't be read could close a loop unseen, so none may be missing.
pub fn Fleet.survey(devices: [Device]) -> Fleet {
  results = tasks.map(devices, device => {
    state = device.read() catch e {
      return Survey.failed("{device.name} can't be read: {e.reason}")
    }

    Survey.read(Link { device, state })
  })

  problems =
    results.filter_map(result => if result is :failed(problem) { copy problem } else { none })
  if not problems.is_empty() { fail Unavailable { problems } }
  Fleet { links: results.filter_map(result => if result is :read(link) { link } else { none }) }
}

type Survey = read(Link) | failed(Text)

// The channels of all the devices that are answering.
pub fn Fleet.readings(self) -> Setup {
  var channels = Map<Text, Channel>()
  for link in @links {
    for name, channel in link.state.channels { channels[name] = channel }
  }

  channels
}
