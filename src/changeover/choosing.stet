// Chooses the next round, and holds back what an unconfirmed device could make unsafe.
part of changeover

fn Changeover.propose(self) -> Round? {
  claim if result is some(round) {
    @spares_unchanged(round.writes)
      and if round.kind.raises { @is_read_back } else { raises_nothing(round.writes, @present) }
  }

  claim if result is some(round) and round.kind is :turn_up { @moves_only_levels(round.writes) }
  claim if result is some(round) and round.kind is :fade_up {
    every name, channel in round.writes { channel == @goal(name) }
  }

  claim if result is some(round) and round.kind.raises {
    @holds_enough(@held_channels(round.kind), round.kind)
      and (every name, _ in round.writes { not @held_channels(round.kind).has(name) })
      and every name, _ in @present {
        if @is_trusted(device_of(name)) { @has_confirmed(device_of(name)) }
      }
  }

  mutes = @writes_for(:mute)
  if not mutes.is_empty() { return Round { kind: :mute, writes: mutes } }

  // This comes before the changes, whose checks would fail if a rounded level had broken the limit.
  moves = @next_moves()
  if not moves.cuts.is_empty() {
    return Round { kind: :turn_down, writes: moves.cuts, fade_parts: @trade_rounds() }
  }

  changes = @writes_for(:change)
  if not changes.is_empty() { return Round { kind: :change, writes: changes } }
  if not @is_read_back { return Round { kind: :read_back, writes: Map() } }

  if not moves.raises.is_empty() {
    return Round { kind: :turn_up, writes: moves.raises, fade_parts: @trade_rounds() }
  }

  held = @held_channels(:fade_up)
  raises = @writes_for(:fade_up).filter((name, _) => not held.has(name))
  if raises.is_empty() { none } else { Round { kind: :fade_up, writes: raises } }
}

fn Changeover.writes_for(self, kind: RoundKind) -> Setup {
  claim @spares_unchanged(result)
  claim if kind is not :fade_up { raises_nothing(result, @present) }
  claim if kind is :fade_up {
    every name, channel in result { channel == @goal(name) }
  }

  claim if kind is :change {
    every name, reading in @present {
      result.has(name)
        or @lost.has(device_of(name))
        or @stuck.has(name)
        or muting.is_muted_form(reading, @aim(name), @playing_from.get(name))
    }
  }

  var writes = Map<Text, Channel>()
  for name, channel in @present {
    if not @can_write(name) { continue }
    aim = @aim(name)
    next = match kind {
      :mute => muting.hush(channel, aim, @playing_from.get(name))
      :change => muting.hush(aim, channel, @playing_from.get(name))
      :turn_down | :read_back | :turn_up => channel
      :fade_up => @goal(name)
    }

    // This keeps the proof quick.
    prove if kind is :change and next == channel {
      muting.is_muted_form(channel, aim, @playing_from.get(name))
    }

    if next != channel { writes[name] = next }
  }

  writes
}

fn Changeover.can_write(self, name: Text) -> Bool {
  not @lost.has(device_of(name)) and not @stuck.has(name)
}

// The channels that mustn't come up in that kind of round, because of unconfirmed devices. A
// fade-up also waits for any trade that they've held up, since it could be too loud with that
// trade's levels.
fn Changeover.held_channels(self, kind: RoundKind) -> Set<Text> {
  claim @holds_enough(result, kind)

  devices = @unconfirmed_devices()
  unconfirmed = @present.keys().filter(name => {
    devices.has(device_of(name)) or (kind is :fade_up and @is_trading(name))
  })

  if unconfirmed.is_empty() { return Set() }
  holding.held_channels(@present, @unsettled, @goals(), unconfirmed)
}

// The devices that are lost, or have a stuck channel.
fn Changeover.unconfirmed_devices(self) -> Set<Text> {
  @lost.union(Set.of(@stuck.map(name => Text(device_of(name)))))
}

spec fn Changeover.holds_enough(self, held: Set<Text>, kind: RoundKind) -> Bool {
  holding.holds_all_heard(held, @present)
    and holding.holds_all_heard(held, @unsettled)
    and every feed: List<Text> {
      if @feeds(feed)
          and (not @is_trusted(device_of(feed[0])) or (kind is :fade_up and @is_trading(feed[0]))) {
        held.has(feed[feed.size - 1])
      }
    }
}

// The path begins on a device, and is patched now, or may be, or will be.
spec fn Changeover.feeds(self, path: [Text]) -> Bool {
  routing.is_route([@present, @unsettled, @goals()], path) and @present.has(path[0])
}

spec fn Changeover.is_trusted(self, device: Str) -> Bool {
  not @lost.has(device) and every name in @stuck { device_of(name) != device }
}
