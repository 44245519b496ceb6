// What the way back holds, and how loads change it. It uses no ports.
import json { Json }
import ./setup { Setup }

// `last_load` numbers the loads as they begin, so that a run can tell if another has overtaken it.
pub data Kept { last_load: u32, is_unfinished: Bool, channels: Setup }

pub Kept is Json { is_saved = true }

pub fn nothing() -> Kept { Kept { last_load: 0, is_unfinished: false, channels: Map() } }

// Begins a load that's to change these channels, which are given with their present settings.
pub fn Kept.begun(self, changing: Setup, is_going_back: Bool) -> Kept {
  // Nothing that's kept is lost while a load is unfinished, or by going back.
  claim if @is_unfinished or is_going_back { result.has_all(@channels) }
  claim if is_going_back { result.channels == @channels }
  claim result.is_unfinished == (@is_unfinished or not changing.is_empty())
  claim if changing.is_empty() {
    result.channels == @channels
  } else {
    result.last_load != @last_load
  }

  claim if not changing.is_empty() and not is_going_back {
    every name: Text {
      result.channels.get(name)
        == if @is_unfinished and @channels.has(name) {
          @channels.get(name)
        } else {
          changing.get(name)
        }
    }
  }

  if changing.is_empty() and not @is_unfinished { return self }
  var channels: Setup = if @is_unfinished or is_going_back { copy @channels } else { Map() }
  for name, channel in changing {
    if not is_going_back and not channels.has(name) { channels[name] = channel }
  }

  Kept { last_load: @last_load +% 1, is_unfinished: true, channels }
}

spec fn Kept.has_all(self, channels: Setup) -> Bool {
  every name, channel in channels { @channels.get(name) == channel }
}

// The load with that number has succeeded. A later one may still be halfway through.
pub fn Kept.finished(self, load: u32) -> Kept {
  claim identical(result.channels, @channels) and result.last_load == @last_load
  claim result.is_unfinished == (@is_unfinished and load != @last_load)

  if load == @last_load { Kept { ..self, is_unfinished: false } } else { self }
}

// The load with that number has ended without finishing, and found `earlier` here when it began. It
// has confirmed that all but `left_changed` are as it found them.
pub fn Kept.abandoned(
  self,
  load: u32,
  earlier: Kept,
  is_going_back: Bool,
  left_changed: Set<Text>,
) -> Kept {
  // No number is used twice, or a run could miss that this load has come and gone.
  claim result.last_load == @last_load
  claim if load != @last_load { identical(result, self) }
  claim if load == @last_load and left_changed.is_empty() {
    identical(result.channels, earlier.channels) and result.is_unfinished == earlier.is_unfinished
  }

  claim if load == @last_load and not left_changed.is_empty() {
    result.is_unfinished == @is_unfinished and every name: Text {
      result.channels.get(name)
        == if left_changed.has(name)
            or (earlier.channels.has(name) and (earlier.is_unfinished or is_going_back)) {
              @channels.get(name)
            } else {
              none
            }
    }
  }

  if load != @last_load { return self }
  if left_changed.is_empty() { return Kept { ..earlier, last_load: load } }

  has_carried_over = earlier.is_unfinished or is_going_back
  channels = @channels.filter((name, _) => {
    left_changed.has(name) or (has_carried_over and earlier.channels.has(name))
  })

  Kept { ..self, channels }
}

// An abandoned load loses nothing that it, or an unfinished load before it, may have left changed.
pub proof fn abandoning_loses_nothing(
  earlier: Kept,
  changing: Setup,
  is_going_back: Bool,
  left_changed: Set<Text>,
) {
  require every name in left_changed { changing.has(name) }
  require not is_going_back or every name, _ in changing { earlier.channels.has(name) }

  spec begun = earlier.begun(changing, is_going_back)
  spec ended = begun.abandoned(begun.last_load, earlier, is_going_back, left_changed)
  claim every name in left_changed { ended.is_unfinished and ended.channels.has(name) }
  claim if earlier.is_unfinished { ended.is_unfinished and ended.has_all(earlier.channels) }
}

// The channels that an unfinished load may have left astray, and that this show won't put right.
pub fn Kept.overlooked(self, show: Setup, present: Setup) -> List<Text> {
  if not @is_unfinished { return [] }
  differing = @channels.keys().filter(name => present.get(name) != @channels.get(name))
  differing.filter(name => not show.has(name)).sorted()
}
