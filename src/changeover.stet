// Decides what to send next, from what the devices have read back so far. It uses no ports.
//
// A changeover goes in rounds, and within a round the devices may obey in any order. Each round is
// worked out from the present settings and the goal, and is checked before it's handed out.
import ./gain_steps
import ./holding
import ./levels
import ./muting
import ./objections { Danger, Objection }
import ./playing
import ./range
import ./restoring
import ./routing { Routing }
import ./rules { Rules }
import ./safety
import ./setup { Channel, Setup, device_of }
import ./staging
import ./trading { Trade }
import ./vetting

// A trade repeats turn_down, read_back and turn_up for each of its stages.
pub table RoundKind | title: Str  | fades: Bool | raises: Bool {
  mute              | "mute"      | true        | false
  turn_down         | "turn down" | true        | false
  change            | "change"    | false       | false
  read_back         | "read back" | false       | false
  turn_up           | "turn up"   | true        | true
  fade_up           | "fade up"   | true        | true
}

// Only this module can make a Round, so there's no way to send one that wasn't checked.
pub type Round {
  pub readonly kind: RoundKind,
  pub readonly writes: Setup,
  pub readonly fade_parts: trading.StageCount = 1,  // how many rounds like it share one fade
}
  claim if @kind is :read_back { @writes.is_empty() }

// What the round does to each channel that it writes. A playing level goes down with the mutes, but
// isn't muted.
pub fn Round.titles(self, present: Setup) -> Map<Text, Text> {
  Map.of(@writes.keys(), name => {
    sets_a_mute = muting.sets_mute(present[name], @writes[name])
    (name, if @kind is :mute and not sets_a_mute { RoundKind.turn_down.title } else { @kind.title })
  })
}

pub type Changeover {
  pub readonly rules: Rules,
  playing_from: Map<Text, Set<Text>>,
  trades: List<Trade>,
  pub readonly original: Setup,
  pub readonly wanted: Setup,
  pub readonly present: Setup,  // as last read back
  pub readonly unsettled: Setup = Map(),  // writes that may or may not have taken effect
  pub readonly lost: Set<Text> = Set(),  // devices that stopped answering, and are sent no more
  restored: Set<Text> = Set(),  // channels whose goal is their original setting again
  stuck: Set<Text> = Set(),  // channels that refused that too, and are sent no more
  mistaken: Set<Text> = Set(),  // channels that have taken other settings than they were sent
  is_read_back: Bool = false,  // whether the last round read everything and wrote nothing
}
  claim every name, _ in @present { @original.has(name) and @wanted.has(name) }
  claim every name, _ in @unsettled { @present.has(name) }
  claim playing.lists_only(@playing_from, @rules.playing)

  // No output is headed for some of each setup.
  claim restoring.is_whole(@restored, @original, @wanted)

  // After a read-back, only a lost device can have a write that's unsettled.
  claim if @is_read_back {
    every name, _ in @unsettled { @lost.has(device_of(name)) }
  }

  claim every method {
    identical(@rules, old @rules)
      and identical(@original, old @original)
      and identical(@wanted, old @wanted)
  }

  // Only readings change what's known of the rig, or settle a write.
  claim every method except [observe, record] {
    identical(@present, old @present)
      and (every name, write in old @unsettled { @unsettled.get(name) == write })
      and (old @is_read_back or not @is_read_back)
  }

  // Only a reading shows that a device took other settings.
  claim every method except [record] { identical(@mistaken, old @mistaken) }

  // Only a refusal gives anything up.
  claim every method except [record, give_up] { identical(@restored, old @restored) }

  // A device that's lost, or has refused the old setup, is never trusted again, and a change that's
  // given up is never tried again.
  claim every method {
    (every device in old @lost { @lost.has(device) })
      and (every name in old @stuck { @stuck.has(name) })
      and (every name in old @restored { @restored.has(name) })
  }

// A channel that the show leaves out keeps its settings.
pub fn Changeover.new(present: Setup, show: Setup, rules: Rules) -> Changeover {
  claim if succeeds {
    result.rules == rules
      and identical(result.original, present)
      and identical(result.present, present)
      and (every name, channel in present {
        result.wanted.get(name) == (show.get(name) else channel)
      })
      and result.unsettled.is_empty()
      and result.restored.is_empty()
      and result.mistaken.is_empty()
      and not result.is_read_back
  }

  // The music plays before and after.
  claim if succeeds {
    every path in rules.playing {
      playing.keeps_playing(present, Map(), path)
        and playing.keeps_playing(result.wanted, Map(), path)
    }
  }

  wanted = vetting.wanted_setup(present, show, rules)
  trades = trading.plan(present, wanted, rules) catch e {
    fail match e {
      trading.NoRoom(cramped) => Objection.no_room_to_trade(cramped.path)
      staging.TooCoarse(coarse) => Objection.too_coarse_to_trade(coarse.path)
    }
  }

  playing_from = playing.sources_by_channel(rules.playing)
  Changeover { rules, playing_from, trades, original: present, wanted, present }
}

// Returns the next round to send, or none when the changeover is over. It only fails if a device
// has taken on settings that it was never sent.
pub fn Changeover.next_round(edit self) -> Round? {
  // The checks cover this round's writes, and every earlier one that may still land.
  claim identical(@present, old @present) and identical(@rules, old @rules)
  claim every name, channel in old @unsettled { @unsettled.get(name) == channel }
  claim if succeeds and result is some(round) {
    every name, channel in round.writes { @unsettled.get(name) == channel }
  }

  // A path that was sure to play still is. One that a faulty device has broken is made no worse.
  claim if succeeds and result is some(round) {
    every path in @rules.playing {
      playing.keeps_playing(@present, @unsettled, path)
        or (not playing.keeps_playing(@present, old @unsettled, path)
          and playing.lowers_nothing(@present, round.writes, path))
    }
  }

  // The music is never more than 3 dB below both its old and new totals, or above both.
  claim if succeeds and result is not none {
    every path in @rules.playing {
      range.stays_in_range(@present, @unsettled, @original, @wanted, path)
        or any name in path { @mistaken.has(name) }
    }
  }

  claim if succeeds and result is some(round) and round.kind is not :mute | :turn_down {
    every actual: Setup, path: List<Text> {
      if safety.is_intermediate(actual, @present, @unsettled) {
        safety.is_harmless(actual, path, @rules.limit)
      }
    }
  }

  // A gain between a device's steps can only be one that it has or had, or the show's own.
  claim if succeeds and result is some(round) { (old self).keeps_to_gain_steps(round.writes) }

  // No round touches a level that's already as it should end up.
  claim if succeeds and result is some(round) { (old self).spares_unchanged(round.writes) }

  // Only a fade-up or a trade's turn-up makes anything louder, and it comes straight after a
  // read-back.
  claim if succeeds and result is some(round) {
    if round.kind.raises { old @is_read_back } else { raises_nothing(round.writes, @present) }
  }

  claim if succeeds and result is some(round) and round.kind is :fade_up {
    every name, channel in round.writes { @present.has(name) and channel == @goal(name) }
  }

  // A trade lifts no mute, and only turns up levels on playing paths.
  claim if succeeds and result is some(round) and round.kind is :turn_up {
    (old self).moves_only_levels(round.writes)
  }

  // Wherever something that comes up can be heard, every device that feeds that place has confirmed
  // its settings. A fade-up also waits for the trades that feed that place.
  claim if succeeds and result is some(round) and round.kind.raises {
    every actual: Setup, heard: List<Text>, feed: List<Text> {
      if safety.is_intermediate(actual, @present, @unsettled)
          and safety.is_open(actual, heard)
          and round.writes.has(heard[0])
          and (old self).feeds(feed)
          and feed[feed.size - 1] == heard[heard.size - 1] {
        (old self).has_confirmed(device_of(feed[0]))
          and (round.kind is :turn_up or not (old self).is_trading(feed[0]))
      }
    }
  }

  round = try @propose()
  unsettled = joined(@unsettled, round.writes)
  prove every actual: Setup, heard: List<Text> {
    if round.kind.raises
        and safety.is_intermediate(actual, @present, unsettled)
        and safety.is_open(actual, heard)
        and round.writes.has(heard[0]) {
      not @held_channels(round.kind).has(heard[heard.size - 1])
    }
  } by {
    prove holding.holds_all_heard(@held_channels(round.kind), actual)

    // A path that's open into a held channel begins at one, and none of those is written.
    holding.open_path_is_held(@held_channels(round.kind), actual, heard)
  }

  // Going down can't add a hazard, and is the way out if a faulty device has made one.
  if round.kind is not :mute | :turn_down { vetting.check_hazards(@present, unsettled, @rules) }

  // Likewise, the way to mend a playing path is by rounds that take nothing from it.
  at_risk = @rules.playing.filter(path => playing.may_lower(@present, round.writes, path))
  vetting.check_playing(@present, unsettled, at_risk)
  @check_ranges(unsettled)
  @check_gain_steps(round.writes)
  @unsettled = unsettled
  @is_read_back = false
  round
}

fn Changeover.check_ranges(self, writes: Setup) {
  claim if succeeds {
    every path in @rules.playing {
      range.stays_in_range(@present, writes, @original, @wanted, path)
        or any name in path { @mistaken.has(name) }
    }
  }

  for path in @rules.playing {
    if path.any(name => @mistaken.has(name)) { continue }
    range.check(@present, writes, @original, @wanted, path) catch e { fail Danger.stray(e) }
  }
}

fn Changeover.check_gain_steps(self, writes: Setup) {
  claim @keeps_to_gain_steps(writes)

  for name, write in writes {
    step = @rules.gain_steps.get(device_of(name)) else continue
    if not gain_steps.keeps_to(write, step, [@present[name], @original[name], @wanted[name]]) {
      panic("a trade keeps to its devices' steps")
    }
  }
}

spec fn Changeover.keeps_to_gain_steps(self, writes: Setup) -> Bool {
  every name, write in writes {
    if @rules.gain_steps.get(device_of(name)) is some(step) {
      @present.get(name) is some(reading)
        and @original.get(name) is some(found)
        and @wanted.get(name) is some(shown)
        and gain_steps.is_on_steps(write, step, [reading, found, shown])
    }
  }
}

// The device answered the read-back, has no write in flight and hasn't refused the old setup. Each
// of its channels was read with the settings that it's to be faded up to, apart from a trade's
// levels.
spec fn Changeover.has_confirmed(self, device: Str) -> Bool {
  @is_read_back and @is_trusted(device) and every name, reading in @present {
    if device_of(name) == device {
      not @unsettled.has(name)
        and muting.is_muted_form(reading, @aim(name), @playing_from.get(name))
    }
  }
}

spec fn Changeover.moves_only_levels(self, writes: Setup) -> Bool {
  every name, write in writes {
    @present.get(name) is some(reading)
      and levels.differ_only_in_levels(write, reading, @playing_from.get(name))
  }
}

spec fn Changeover.spares_unchanged(self, writes: Setup) -> Bool {
  every name, write in writes {
    @present.get(name) is some(reading) and muting.keeps_common(write, reading, @goal(name))
  }
}

spec fn raises_nothing(writes: Setup, present: Setup) -> Bool {
  every name, channel in writes {
    present.get(name) is some(before) and safety.is_no_louder(channel, before)
  }
}

fn joined(earlier: Setup, later: Setup) -> Setup {
  claim every name: Text {
    identical(result.get(name), earlier.get(name) else later.get(name))
  }

  claim every name, _ in later { not earlier.has(name) }

  var all = copy earlier
  for name, channel in later {
    if earlier.has(name) {
      panic("a channel isn't written while a write to it is unsettled")
    }

    all[name] = channel
  }

  all
}

fn Changeover.propose(self) -> Round? {
  claim if result is some(round) {
    @spares_unchanged(round.writes)
      and if round.kind.raises { @is_read_back } else { raises_nothing(round.writes, @present) }
  }

  claim if result is some(round) and round.kind is :turn_up { @moves_only_levels(round.writes) }
  claim if result is some(round) and round.kind is :fade_up {
    every name, channel in round.writes { channel == @goal(name) }
  }

  claim if result is some(round) and round.kind.raises {
    @holds_enough(@held_channels(round.kind), round.kind)
      and (every name, _ in round.writes { not @held_channels(round.kind).has(name) })
      and every name, _ in @present {
        if @is_trusted(device_of(name)) { @has_confirmed(device_of(name)) }
      }
  }

  mutes = @writes_for(:mute)
  if not mutes.is_empty() { return Round { kind: :mute, writes: mutes } }

  // This comes before the changes, whose checks would fail if a rounded level had broken the limit.
  moves = @next_moves()
  if not moves.cuts.is_empty() {
    return Round { kind: :turn_down, writes: moves.cuts, fade_parts: @trade_rounds() }
  }

  changes = @writes_for(:change)
  if not changes.is_empty() { return Round { kind: :change, writes: changes } }
  if not @is_read_back { return Round { kind: :read_back, writes: Map() } }

  if not moves.raises.is_empty() {
    return Round { kind: :turn_up, writes: moves.raises, fade_parts: @trade_rounds() }
  }

  held = @held_channels(:fade_up)
  raises = @writes_for(:fade_up).filter((name, _) => not held.has(name))
  if raises.is_empty() { none } else { Round { kind: :fade_up, writes: raises } }
}

// The trades run side by side, and the longest takes one fade. So a restore takes at most one more.
fn Changeover.trade_rounds(self) -> trading.StageCount {
  2 * (@trades.map(trade => trade.stage_count).max() else panic("there's a trade"))
}

// What's left of a stage in a trade. The raises are only sent once there are no cuts left.
data Moves { cuts: Setup = Map(), raises: Setup = Map() }

fn Moves.is_empty(self) -> Bool { @cuts.is_empty() and @raises.is_empty() }

fn add_writes(edit writes: Setup, more: Setup) {
  claim every name, write in writes {
    identical(more.get(name), write) or identical((old writes).get(name), write)
  }

  for name, write in more { writes[name] = write }
}

spec fn Changeover.allows(self, moves: Moves) -> Bool {
  @spares_unchanged(moves.cuts)
    and raises_nothing(moves.cuts, @present)
    and @spares_unchanged(moves.raises)
    and @moves_only_levels(moves.raises)
}

// The moves of each trade that can go on. One that couldn't come up again doesn't go down either.
fn Changeover.next_moves(self) -> Moves {
  claim @allows(result)
  claim if not result.raises.is_empty() {
    @holds_enough(@held_channels(:turn_up), :turn_up)
      and every name, _ in result.raises { not @held_channels(:turn_up).has(name) }
  }

  var all = Moves {}
  if @trades.all(trade => trade.is_over()) { return all }
  held = @held_channels(:turn_up)
  unconfirmed = @unconfirmed_devices()
  for trade in @trades {
    invariant @allows(all)

    if trade.is_over() { continue }
    moves = @moves_of(trade)
    if trade.names().any(name => unconfirmed.has(device_of(name)))
        or moves.raises.any((name, _) => held.has(name)) {
      add_writes(edit all.cuts, @urgent_cuts(moves.cuts))
      continue
    }

    add_writes(edit all.cuts, moves.cuts)
    add_writes(edit all.raises, moves.raises)
  }

  all
}

// A level that a device has rounded up could be breaking the limit, so it comes down even if its
// trade is held up.
fn Changeover.urgent_cuts(self, cuts: Setup) -> Setup {
  claim every name, cut in result { identical(cuts.get(name), cut) }

  var urgent = Map<Text, Channel>()
  for name, cut in cuts {
    if @can_write(name) and not @is_hushed(name) { urgent[name] = cut }
  }

  urgent
}

fn Changeover.moves_of(self, trade: Trade) -> Moves {
  claim @allows(result)

  var moves = Moves {}
  for name in trade.names() {
    channel = @present[name]
    next = levels.advanced(channel, trade.next_levels(name), @goal(name), @playing_from[name])
    cut = muting.hush(channel, next, @playing_from.get(name))
    if cut != channel { moves.cuts[name] = cut }
    if next != cut { moves.raises[name] = next }
  }

  moves
}

fn Changeover.writes_for(self, kind: RoundKind) -> Setup {
  claim @spares_unchanged(result)
  claim if kind is not :fade_up { raises_nothing(result, @present) }
  claim if kind is :fade_up {
    every name, channel in result { channel == @goal(name) }
  }

  claim if kind is :change {
    every name, reading in @present {
      result.has(name)
        or @lost.has(device_of(name))
        or @stuck.has(name)
        or muting.is_muted_form(reading, @aim(name), @playing_from.get(name))
    }
  }

  var writes = Map<Text, Channel>()
  for name, channel in @present {
    if not @can_write(name) { continue }
    aim = @aim(name)
    next = match kind {
      :mute => muting.hush(channel, aim, @playing_from.get(name))
      :change => muting.hush(aim, channel, @playing_from.get(name))
      :turn_down | :read_back | :turn_up => channel
      :fade_up => @goal(name)
    }

    // This keeps the proof quick.
    prove if kind is :change and next == channel {
      muting.is_muted_form(channel, aim, @playing_from.get(name))
    }

    if next != channel { writes[name] = next }
  }

  writes
}

fn Changeover.can_write(self, name: Text) -> Bool {
  not @lost.has(device_of(name)) and not @stuck.has(name)
}

// The channels that mustn't come up in that kind of round, because of unconfirmed devices. A
// fade-up also waits for any trade that they've held up, since it could be too loud with that
// trade's levels.
fn Changeover.held_channels(self, kind: RoundKind) -> Set<Text> {
  claim @holds_enough(result, kind)

  devices = @unconfirmed_devices()
  unconfirmed = @present.keys().filter(name => {
    devices.has(device_of(name)) or (kind is :fade_up and @is_trading(name))
  })

  if unconfirmed.is_empty() { return Set() }
  holding.held_channels(@present, @unsettled, @goals(), unconfirmed)
}

// The devices that are lost, or have a stuck channel.
fn Changeover.unconfirmed_devices(self) -> Set<Text> {
  @lost.union(Set.of(@stuck.map(name => Text(device_of(name)))))
}

spec fn Changeover.holds_enough(self, held: Set<Text>, kind: RoundKind) -> Bool {
  holding.holds_all_heard(held, @present)
    and holding.holds_all_heard(held, @unsettled)
    and every feed: List<Text> {
      if @feeds(feed)
          and (not @is_trusted(device_of(feed[0])) or (kind is :fade_up and @is_trading(feed[0]))) {
        held.has(feed[feed.size - 1])
      }
    }
}

// The path begins on a device, and is patched now, or may be, or will be.
spec fn Changeover.feeds(self, path: [Text]) -> Bool {
  routing.is_route([@present, @unsettled, @goals()], path) and @present.has(path[0])
}

spec fn Changeover.is_trusted(self, device: Str) -> Bool {
  not @lost.has(device) and every name in @stuck { device_of(name) != device }
}

pub fn Changeover.goals(self) -> Setup {
  claim every name, _ in @present { result.get(name) == @goal(name) }

  Map.of(@present.keys(), name => (name, @goal(name)))
}

// Where a channel is being taken.
pub fn Changeover.goal(self, name: Text) -> Channel {
  // The other claims rest on this: the show's settings, unless they've been given up for the old.
  claim (if @restored.has(name) { @original } else { @wanted }).get(name) == result

  if @restored.has(name) { @original[name] } else { @wanted[name] }
}

// A channel's goal, but with any levels that a trade has yet to move left as they are.
fn Changeover.aim(self, name: Text) -> Channel {
  claim levels.differ_only_in_levels(result, @goal(name), @playing_from.get(name))
  claim if @present.get(name) is some(reading) { muting.keeps_common(result, reading, @goal(name)) }

  if not @trades.any(trade => trade.is_moving(name)) { return @goal(name) }
  levels.copied(@goal(name), @present[name], @playing_from[name])
}

// Whether a trade has yet to move some of a channel's levels to their goal.
pub fn Changeover.is_trading(self, name: Text) -> Bool { @aim(name) != @goal(name) }

// A channel's goal, but with an unfinished trade's levels as high as its present stage has them.
pub fn Changeover.loudest_allowed(self, name: Text) -> Channel {
  claim levels.differ_only_in_levels(result, @goal(name), @playing_from.get(name))
  claim result == @goal(name) or @is_trading(name)

  if not @is_trading(name) { return @goal(name) }
  trade = @trades.first_where(trade => trade.is_moving(name)) else panic("it's trading")
  levels.copied(@goal(name), trade.top_levels(name), @playing_from[name])
}

// The channels that the show changes, as this run found them.
pub fn Changeover.changing(self) -> Setup {
  claim every name: Text {
    result.get(name)
      == if @wanted.get(name) == @original.get(name) { none } else { @original.get(name) }
  }

  @original.filter((name, channel) => @wanted.get(name) != channel)
}

// Those of them that aren't known to be as this run found them.
pub fn Changeover.left_changed(self) -> Set<Text> {
  claim every name, found in @original {
    result.has(name)
      == (@wanted.get(name) != found and (@present.get(name) != found or @unsettled.has(name)))
  }

  Set.of(@changing().filter((name, found) => not @is_settled_at(name, found)).keys())
}

// Whether every channel has the show's settings, even those that reach no output.
pub fn Changeover.is_loaded(self) -> Bool { @unsettled.is_empty() and @present == @wanted }

// Whether a channel is known to have these settings.
pub fn Changeover.is_settled_at(self, name: Text, channel: Channel) -> Bool {
  @present[name] == channel and not @unsettled.has(name)
}

// Whether all that a channel has yet to change is known to be muted, and will stay so, apart from
// the levels of a trade.
pub fn Changeover.is_hushed(self, name: Text) -> Bool {
  claim every actual: Setup {
    if result and safety.is_intermediate(actual, @present, @unsettled) and actual.has(name) {
      safety.is_no_louder(actual[name], @loudest_allowed(name))
    }
  }

  channel = @present[name]
  playing_from: read Set<Text>? = @playing_from.get(name)

  // A write in flight leaves that in doubt, whether it fades up or mutes.
  if @unsettled.get(name) is some(write) {
    if not muting.is_hushed(write, channel, playing_from) { return false }
    if not muting.is_hushed(channel, write, playing_from) { return false }
  }

  muting.is_hushed(channel, @loudest_allowed(name), playing_from)
}

// Takes in what the devices read back. A device whose channels aren't among the readings is lost,
// and its writes stay unsettled for good.
pub fn Changeover.observe(edit self, readings: Setup) {
  claim every name, _ in old @present { @has_taken_in(name, readings, old self) }
  claim every name, _ in @present { (old @present).has(name) }
  claim @keeps_track(readings, old self)
  claim identical(self, Changeover {
    ..old self,
    present: @present,
    unsettled: @unsettled,
    lost: @lost,
    is_read_back: false,
  })

  @is_read_back = false
  lost_before = copy @lost
  names = @present.keys()
  for at, name in names {
    invariant every other: Text {
      if names[..at].has(other) {
        @has_taken_in(other, readings, old self)
      } else {
        @is_as_in(other, old self)
      }
    }

    // A write to a lost device could still land after it's read.
    if not lost_before.has(device_of(name)) and readings.get(name) is some(reading) {
      @present[name] = reading
      @unsettled.swap_remove(name)
    } else {
      @lost.add(device_of(name))
    }
  }
}

// A channel that has been read is as it was read. Any other keeps its last reading and its
// unsettled write, and its device is lost.
spec fn Changeover.has_taken_in(self, name: Text, readings: Setup, earlier: Changeover) -> Bool {
  if readings.has(name) and not earlier.lost.has(device_of(name)) {
    identical(@present.get(name), readings.get(name)) and not @unsettled.has(name)
  } else {
    @is_as_in(name, earlier) and @lost.has(device_of(name))
  }
}

spec fn Changeover.is_as_in(self, name: Text, earlier: Changeover) -> Bool {
  identical(@present.get(name), earlier.present.get(name))
    and identical(@unsettled.get(name), earlier.unsettled.get(name))
}

// If the readings are true, the real rig is still among the states that the checks cover.
spec fn Changeover.keeps_track(self, readings: Setup, earlier: Changeover) -> Bool {
  every actual: Setup {
    if safety.is_intermediate(actual, earlier.present, earlier.unsettled)
        and (every name, reading in readings { identical(actual.get(name), reading) }) {
      safety.is_intermediate(actual, @present, @unsettled)
    }
  }
}

// Takes in the readings after a round, and restores the old setup where they differ from its
// writes. Returns the channels that differ, whatever their devices said.
pub fn Changeover.record(edit self, round: Round, readings: Setup) -> ignorable List<Text> {
  claim every name, _ in old @present { @has_taken_in(name, readings, old self) }
  claim @is_read_back == (round.kind is :read_back)

  // A channel that refuses goes back to the old setup, and is stuck if that's what it refused.
  claim every name, write in round.writes {
    if readings.get(name) is some(reading) and reading != write {
      @restored.has(name) and (@stuck.has(name) or not (old @restored).has(name))
    }
  }

  // Nothing is given up unless something refuses.
  claim if every name, write in round.writes {
    not readings.has(name) or readings.get(name) == write
  } {
    identical(@restored, old @restored) and identical(@stuck, old @stuck)
  }

  // A plain refusal doesn't excuse a playing path from its range.
  claim every name in @mistaken {
    (old @mistaken).has(name)
      or (readings.get(name) is some(reading)
        and round.writes.get(name) is some(write)
        and reading != write
        and (old @present).get(name) != reading)
  }

  claim @keeps_track(readings, old self)

  // The changes stay muted meanwhile, so the rig is mapped once, however many channels refuse.
  claim Routing.of.calls.size <= 1

  refused = round.refused_in(readings)
  @mistaken.extend(refused.filter(name => readings.get(name) != @present.get(name)))
  @observe(readings)
  @is_read_back = round.kind is :read_back
  @give_up(refused)
  @trades = @trades.map(trade => @kept_up(trade))
  refused
}

// Turns a trade back if it has been given up, and takes it past the stages that are done.
fn Changeover.kept_up(self, take earlier: Trade) -> Trade {
  var trade = earlier
  if trade.names().any(name => @restored.has(name)) { trade.turn_back() }
  while not trade.is_over() and @moves_of(trade).is_empty() { trade.finish_stage() }
  trade
}

fn Round.refused_in(self, readings: Setup) -> List<Text> {
  claim every name: Text {
    result.has(name)
      == (@writes.has(name) and readings.has(name) and readings.get(name) != @writes.get(name))
  }

  @writes.keys().filter(name => readings.has(name) and readings.get(name) != @writes.get(name))
}

fn Changeover.give_up(edit self, refused: [Text]) {
  claim identical(self, Changeover { ..old self, restored: @restored, stuck: @stuck })
  claim if refused.is_empty() { identical(self, old self) }
  claim every name in refused {
    @restored.has(name) and (@stuck.has(name) or not (old @restored).has(name))
  }

  if refused.is_empty() { return }
  @stuck.extend(refused.filter(name => @restored.has(name)))
  changes = refused.filter(name => not @restored.has(name))
  @restored.add_all(restoring.heard_with(changes, @original, @wanted))
}
