// Hands out each round, once it has been checked against every rule.
part of changeover

// Returns the next round to send, or none when the changeover is over. It only fails if a device
// has taken on settings that it was never sent.
pub fn Changeover.next_round(edit self) -> Round? {
  // The checks cover this round's writes, and every earlier one that may still land.
  claim identical(@present, old @present) and identical(@rules, old @rules)
  claim every name, channel in old @unsettled { @unsettled.get(name) == channel }
  claim if succeeds and result is some(round) {
    every name, channel in round.writes { @unsettled.get(name) == channel }
  }

  // A path that was sure to play still is. One that a faulty device has broken is made no worse.
  claim if succeeds and result is some(round) {
    every path in @rules.playing {
      playing.keeps_playing(@present, @unsettled, path)
        or (not playing.keeps_playing(@present, old @unsettled, path)
          and playing.lowers_nothing(@present, round.writes, path))
    }
  }

  // The music is never more than 3 dB below both its old and new totals, or above both.
  claim if succeeds and result is not none {
    every path in @rules.playing {
      range.stays_in_range(@present, @unsettled, @original, @wanted, path)
        or any name in path { @mistaken.has(name) }
    }
  }

  claim if succeeds and result is some(round) and round.kind is not :mute | :turn_down {
    every actual: Setup, path: List<Text> {
      if safety.is_intermediate(actual, @present, @unsettled) {
        safety.is_harmless(actual, path, @rules.limit)
      }
    }
  }

  // A gain between a device's steps can only be one that it has or had, or the show's own.
  claim if succeeds and result is some(round) { (old self).keeps_to_gain_steps(round.writes) }

  // No round touches a level that's already as it should end up.
  claim if succeeds and result is some(round) { (old self).spares_unchanged(round.writes) }

  // Only a fade-up or a trade's turn-up makes anything louder, and it comes straight after a
  // read-back.
  claim if succeeds and result is some(round) {
    if round.kind.raises { old @is_read_back } else { raises_nothing(round.writes, @present) }
  }

  claim if succeeds and result is some(round) and round.kind is :fade_up {
    every name, channel in round.writes { @present.has(name) and channel == @goal(name) }
  }

  // A trade lifts no mute, and only turns up levels on playing paths.
  claim if succeeds and result is some(round) and round.kind is :turn_up {
    (old self).moves_only_levels(round.writes)
  }

  // Wherever something that comes up can be heard, every device that feeds that place has confirmed
  // its settings. A fade-up also waits for the trades that feed that place.
  claim if succeeds and result is some(round) and round.kind.raises {
    every actual: Setup, heard: List<Text>, feed: List<Text> {
      if safety.is_intermediate(actual, @present, @unsettled)
          and safety.is_open(actual, heard)
          and round.writes.has(heard[0])
          and (old self).feeds(feed)
          and feed[feed.size - 1] == heard[heard.size - 1] {
        (old self).has_confirmed(device_of(feed[0]))
          and (round.kind is :turn_up or not (old self).is_trading(feed[0]))
      }
    }
  }

  round = try @propose()
  unsettled = joined(@unsettled, round.writes)
  prove every actual: Setup, heard: List<Text> {
    if round.kind.raises
        and safety.is_intermediate(actual, @present, unsettled)
        and safety.is_open(actual, heard)
        and round.writes.has(heard[0]) {
      not @held_channels(round.kind).has(heard[heard.size - 1])
    }
  } by {
    prove holding.holds_all_heard(@held_channels(round.kind), actual)

    // A path that's open into a held channel begins at one, and none of those is written.
    holding.open_path_is_held(@held_channels(round.kind), actual, heard)
  }

  // Going down can't add a hazard, and is the way out if a faulty device has made one.
  if round.kind is not :mute | :turn_down { vetting.check_hazards(@present, unsettled, @rules) }

  // Likewise, the way to mend a playing path is by rounds that take nothing from it.
  at_risk = @rules.playing.filter(path => playing.may_lower(@present, round.writes, path))
  vetting.check_playing(@present, unsettled, at_risk)
  @check_ranges(unsettled)
  @check_gain_steps(round.writes)
  @unsettled = unsettled
  @is_read_back = false
  round
}

fn Changeover.check_ranges(self, writes: Setup) {
  claim if succeeds {
    every path in @rules.playing {
      range.stays_in_range(@present, writes, @original, @wanted, path)
        or any name in path { @mistaken.has(name) }
    }
  }

  for path in @rules.playing {
    if path.any(name => @mistaken.has(name)) { continue }
    range.check(@present, writes, @original, @wanted, path) catch e { fail Danger.stray(e) }
  }
}

fn Changeover.check_gain_steps(self, writes: Setup) {
  claim @keeps_to_gain_steps(writes)

  for name, write in writes {
    step = @rules.gain_steps.get(device_of(name)) else continue
    if not gain_steps.keeps_to(write, step, [@present[name], @original[name], @wanted[name]]) {
      panic("a trade keeps to its devices' steps")
    }
  }
}

spec fn Changeover.keeps_to_gain_steps(self, writes: Setup) -> Bool {
  every name, write in writes {
    if @rules.gain_steps.get(device_of(name)) is some(step) {
      @present.get(name) is some(reading)
        and @original.get(name) is some(found)
        and @wanted.get(name) is some(shown)
        and gain_steps.is_on_steps(write, step, [reading, found, shown])
    }
  }
}

// The device answered the read-back, has no write in flight and hasn't refused the old setup. Each
// of its channels was read with the settings that it's to be faded up to, apart from a trade's
// levels.
spec fn Changeover.has_confirmed(self, device: Str) -> Bool {
  @is_read_back and @is_trusted(device) and every name, reading in @present {
    if device_of(name) == device {
      not @unsettled.has(name)
        and muting.is_muted_form(reading, @aim(name), @playing_from.get(name))
    }
  }
}

spec fn Changeover.moves_only_levels(self, writes: Setup) -> Bool {
  every name, write in writes {
    @present.get(name) is some(reading)
      and levels.differ_only_in_levels(write, reading, @playing_from.get(name))
  }
}

spec fn Changeover.spares_unchanged(self, writes: Setup) -> Bool {
  every name, write in writes {
    @present.get(name) is some(reading) and muting.keeps_common(write, reading, @goal(name))
  }
}

spec fn raises_nothing(writes: Setup, present: Setup) -> Bool {
  every name, channel in writes {
    present.get(name) is some(before) and safety.is_no_louder(channel, before)
  }
}

fn joined(earlier: Setup, later: Setup) -> Setup {
  claim every name: Text {
    identical(result.get(name), earlier.get(name) else later.get(name))
  }

  claim every name, _ in later { not earlier.has(name) }

  var all = copy earlier
  for name, channel in later {
    if earlier.has(name) {
      panic("a channel isn't written while a write to it is unsettled")
    }

    all[name] = channel
  }

  all
}
