// What the way back holds, and how loads change it. It uses no ports.
import json { Json }
import ./setup { Setup }

// `last_load` numbers the loads as they begin, so that a run can tell if another has overtaken it.
pub data Kept { last_load: u32, is_unfinished: Bool, channels: Setup }

pub Kept is Json { is_saved = true }

pub fn nothing() -> Kept { Kept { last_load: 0, is_unfinished: false, channels: Map() } }

// Begins a load that's to change these channels, which are given with their present settings.
pub fn Kept.begun(self, changing: Setup, is_going_back: Bool) -> Kept {
  // Nothing that's kept is lost while a load is unfinished, or by going back.
  claim if @is_unfinished or is_going_back { result.has_all(@channels) }
  claim if is_going_back { result.channels == @channels }
  claim result.is_unfinished == (@is_unfinished or not changing.is_empty())
  claim if changing.is_empty() {
    result.channels == @channels
  } else {
    result.last_load != @last_load
  }

  claim if not changing.is_empty() and not is_going_back {
    every name: Text {
      result.channels.get(name)
        == if @is_unfinished and @channels.has(name) {
          @channels.get(name)
        } else {
          changing.get(name)
        }
    }
  }

  if changing.is_empty() and not @is_unfinished { return self }
  var channels: Setup = if @is_unfinished or is_going_back { copy @channels } else { Map() }
  for name, channel in changing {
    if not is_going_back and not channels.has(name) { channels[name] = channel }
  }

  Kept { last_load: @last_load +% 1, is_unfinished: true, channels }
}

spec fn Kept.has_all(self, channels: Setup) -> Bool {
  every name, channel in channels { @channels.get(name) == channel }
}

// The load with that number has succeeded. A later one may still be halfway through.
pub fn Kept.finished(self, load: u32) -> Kept {
  claim identical(result.channels, @channels) and result.last_load == @last_load
  claim result.is_unfinished == (@is_unfinished and load != @last_load)

  if load == @last_load { Kept { ..self, is_unfinished: false } } else { self }
}

// The channels that an unfinished load may have left astray, and that this show won't put right.
pub fn Kept.overlooked(self, show: Setup, present: Setup) -> List<Text> {
  if not @is_unfinished { return [] }
  differing = @channels.keys().filter(name => present.get(name) != @channels.get(name))
  differing.filter(name => not show.has(name)).sorted()
}
