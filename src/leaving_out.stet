// What `--except` leaves out of a show.
import ./setup { Setup, device_of }

// Each name is a channel's or a whole device's.
pub data Exceptions { names: List<Text> }

pub fn Exceptions.covers(self, channel: Str) -> Bool { @names.any(name => matches(name, channel)) }

fn matches(name: Str, channel: Str) -> Bool { channel == name or device_of(channel) == name }

// The other channels keep their sends from those that are left out.
pub fn Exceptions.applied_to(self, show: Setup) -> Setup {
  claim every name: Text {
    result.get(name) == if @covers(name) { none } else { show.get(name) }
  }

  show.filter((name, _) => not @covers(name))
}

// The first name that matches none of the `listed` ones, and no channel or source in the setups.
pub fn Exceptions.first_unknown(self, listed: [Text], setups: [Setup]) -> Text? {
  @names.first_where(name => {
    not listed.any(other => matches(name, other))
      and not setups.any(channels => mentions(channels, name))
  })
}

fn mentions(channels: Setup, name: Str) -> Bool {
  channels.any((listener, channel) => {
    matches(name, listener) or channel.from.any((source, _) => matches(name, source))
  })
}
