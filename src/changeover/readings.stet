// Takes in what the devices read back, and gives up the changes that they refuse.
part of changeover

// Takes in what the devices read back. A device whose channels aren't among the readings is lost,
// and its writes stay unsettled for good.
pub fn Changeover.observe(edit self, readings: Setup) {
  claim every name, _ in old @present { @has_taken_in(name, readings, old self) }
  claim every name, _ in @present { (old @present).has(name) }
  claim @keeps_track(readings, old self)
  claim identical(self, Changeover {
    ..old self,
    present: @present,
    unsettled: @unsettled,
    lost: @lost,
    is_read_back: false,
  })

  @is_read_back = false
  lost_before = copy @lost
  names = @present.keys()
  for at, name in names {
    invariant every other: Text {
      if names[..at].has(other) {
        @has_taken_in(other, readings, old self)
      } else {
        @is_as_in(other, old self)
      }
    }

    // A write to a lost device could still land after it's read.
    if not lost_before.has(device_of(name)) and readings.get(name) is some(reading) {
      @present[name] = reading
      @unsettled.swap_remove(name)
    } else {
      @lost.add(device_of(name))
    }
  }
}

// A channel that has been read is as it was read. Any other keeps its last reading and its
// unsettled write, and its device is lost.
spec fn Changeover.has_taken_in(self, name: Text, readings: Setup, earlier: Changeover) -> Bool {
  if readings.has(name) and not earlier.lost.has(device_of(name)) {
    identical(@present.get(name), readings.get(name)) and not @unsettled.has(name)
  } else {
    @is_as_in(name, earlier) and @lost.has(device_of(name))
  }
}

spec fn Changeover.is_as_in(self, name: Text, earlier: Changeover) -> Bool {
  identical(@present.get(name), earlier.present.get(name))
    and identical(@unsettled.get(name), earlier.unsettled.get(name))
}

// If the readings are true, the real rig is still among the states that the checks cover.
spec fn Changeover.keeps_track(self, readings: Setup, earlier: Changeover) -> Bool {
  every actual: Setup {
    if safety.is_intermediate(actual, earlier.present, earlier.unsettled)
        and (every name, reading in readings { identical(actual.get(name), reading) }) {
      safety.is_intermediate(actual, @present, @unsettled)
    }
  }
}

// Takes in the readings after a round, and restores the old setup where they differ from its
// writes. Returns the channels that differ, whatever their devices said.
pub fn Changeover.record(edit self, round: Round, readings: Setup) -> ignorable List<Text> {
  claim every name, _ in old @present { @has_taken_in(name, readings, old self) }
  claim @is_read_back == (round.kind is :read_back)

  // A channel that refuses goes back to the old setup, and is stuck if that's what it refused.
  claim every name, write in round.writes {
    if readings.get(name) is some(reading) and reading != write {
      @restored.has(name) and (@stuck.has(name) or not (old @restored).has(name))
    }
  }

  // Nothing is given up unless something refuses.
  claim if every name, write in round.writes {
    not readings.has(name) or readings.get(name) == write
  } {
    identical(@restored, old @restored) and identical(@stuck, old @stuck)
  }

  // A plain refusal doesn't excuse a playing path from its range.
  claim every name in @mistaken {
    (old @mistaken).has(name)
      or (readings.get(name) is some(reading)
        and round.writes.get(name) is some(write)
        and reading != write
        and (old @present).get(name) != reading)
  }

  claim @keeps_track(readings, old self)

  // The changes stay muted meanwhile, so the rig is mapped once, however many channels refuse.
  claim Routing.of.calls.size <= 1

  refused = round.refused_in(readings)
  @mistaken.extend(refused.filter(name => readings.get(name) != @present.get(name)))
  @observe(readings)
  @is_read_back = round.kind is :read_back
  @give_up(refused)
  @trades = @trades.map(trade => @kept_up(trade))
  refused
}

fn Round.refused_in(self, readings: Setup) -> List<Text> {
  claim every name: Text {
    result.has(name)
      == (@writes.has(name) and readings.has(name) and readings.get(name) != @writes.get(name))
  }

  @writes.keys().filter(name => readings.has(name) and readings.get(name) != @writes.get(name))
}

fn Changeover.give_up(edit self, refused: [Text]) {
  claim identical(self, Changeover { ..old self, restored: @restored, stuck: @stuck })
  claim if refused.is_empty() { identical(self, old self) }
  claim every name in refused {
    @restored.has(name) and (@stuck.has(name) or not (old @restored).has(name))
  }

  if refused.is_empty() { return }
  @stuck.extend(refused.filter(name => @restored.has(name)))
  changes = refused.filter(name => not @restored.has(name))
  @restored.add_all(restoring.heard_with(changes, @original, @wanted))
}
