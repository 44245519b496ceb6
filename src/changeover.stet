// Decides what to send next, from what the devices have read back so far. It uses no ports.
//
// A changeover goes in rounds, and within a round the devices may obey in any order. Each round is
// worked out from the present settings and the goal, and is checked before it's handed out.
//
// This file has the state, and what can be asked of it. The rest are parts of the same module, so
// that nothing else can make a Round or change that state.
part changeover/choosing, changeover/trade_moves, changeover/checking, changeover/readings

import ./gain_steps
import ./holding
import ./levels
import ./muting
import ./objections { Danger, Objection }
import ./playing
import ./range
import ./restoring
import ./routing { Routing }
import ./rules { Rules }
import ./safety
import ./setup { Channel, Setup, device_of }
import ./staging
import ./trades { StageCount, Trade }
import ./trading
import ./vetting

// A trade repeats turn_down, read_back and turn_up for each of its stages.
pub table RoundKind | title: Str  | fades: Bool | raises: Bool {
  mute              | "mute"      | true        | false
  turn_down         | "turn down" | true        | false
  change            | "change"    | false       | false
  read_back         | "read back" | false       | false
  turn_up           | "turn up"   | true        | true
  fade_up           | "fade up"   | true        | true
}

// Only this module can make a Round, so there's no way to send one that wasn't checked.
pub type Round {
  pub readonly kind: RoundKind,
  pub readonly writes: Setup,
  pub readonly fade_parts: StageCount = 1,  // how many rounds like it share one fade
}
  claim if @kind is :read_back { @writes.is_empty() }

// What the round does to each channel that it writes. A playing level goes down with the mutes, but
// isn't muted.
pub fn Round.titles(self, present: Setup) -> Map<Text, Text> {
  Map.of(@writes.keys(), name => {
    sets_a_mute = muting.sets_mute(present[name], @writes[name])
    (name, if @kind is :mute and not sets_a_mute { RoundKind.turn_down.title } else { @kind.title })
  })
}

pub type Changeover {
  pub readonly rules: Rules,
  playing_from: Map<Text, Set<Text>>,
  trades: List<Trade>,
  pub readonly original: Setup,
  pub readonly wanted: Setup,
  pub readonly present: Setup,  // as last read back
  pub readonly unsettled: Setup = Map(),  // writes that may or may not have taken effect
  pub readonly lost: Set<Text> = Set(),  // devices that stopped answering, and are sent no more
  restored: Set<Text> = Set(),  // channels whose goal is their original setting again
  stuck: Set<Text> = Set(),  // channels that refused that too, and are sent no more
  mistaken: Set<Text> = Set(),  // channels that have taken other settings than they were sent
  is_read_back: Bool = false,  // whether the last round read everything and wrote nothing
}
  claim every name, _ in @present { @original.has(name) and @wanted.has(name) }
  claim every name, _ in @unsettled { @present.has(name) }
  claim playing.lists_only(@playing_from, @rules.playing)

  // No output is headed for some of each setup.
  claim restoring.is_whole(@restored, @original, @wanted)

  // After a read-back, only a lost device can have a write that's unsettled.
  claim if @is_read_back {
    every name, _ in @unsettled { @lost.has(device_of(name)) }
  }

  claim every method {
    identical(@rules, old @rules)
      and identical(@original, old @original)
      and identical(@wanted, old @wanted)
  }

  // Only readings change what's known of the rig, or settle a write.
  claim every method except [observe, record] {
    identical(@present, old @present)
      and (every name, write in old @unsettled { @unsettled.get(name) == write })
      and (old @is_read_back or not @is_read_back)
  }

  // Only a reading shows that a device took other settings.
  claim every method except [record] { identical(@mistaken, old @mistaken) }

  // Only a refusal gives anything up.
  claim every method except [record, give_up] { identical(@restored, old @restored) }

  // A device that's lost, or has refused the old setup, is never trusted again, and a change that's
  // given up is never tried again.
  claim every method {
    (every device in old @lost { @lost.has(device) })
      and (every name in old @stuck { @stuck.has(name) })
      and (every name in old @restored { @restored.has(name) })
  }

// A channel that the show leaves out keeps its settings.
pub fn Changeover.new(present: Setup, show: Setup, rules: Rules) -> Changeover {
  claim if succeeds {
    result.rules == rules
      and identical(result.original, present)
      and identical(result.present, present)
      and (every name, channel in present {
        result.wanted.get(name) == (show.get(name) else channel)
      })
      and result.unsettled.is_empty()
      and result.restored.is_empty()
      and result.mistaken.is_empty()
      and not result.is_read_back
  }

  // The music plays before and after.
  claim if succeeds {
    every path in rules.playing {
      playing.keeps_playing(present, Map(), path)
        and playing.keeps_playing(result.wanted, Map(), path)
    }
  }

  wanted = vetting.wanted_setup(present, show, rules)
  trades = trading.plan(present, wanted, rules) catch e {
    fail match e {
      trading.NoRoom(cramped) => Objection.no_room_to_trade(cramped.path)
      staging.TooCoarse(coarse) => Objection.too_coarse_to_trade(coarse.path)
    }
  }

  playing_from = playing.sources_by_channel(rules.playing)
  Changeover { rules, playing_from, trades, original: present, wanted, present }
}

pub fn Changeover.goals(self) -> Setup {
  claim every name, _ in @present { result.get(name) == @goal(name) }

  Map.of(@present.keys(), name => (name, @goal(name)))
}

// Where a channel is being taken.
pub fn Changeover.goal(self, name: Text) -> Channel {
  // The other claims rest on this: the show's settings, unless they've been given up for the old.
  claim (if @restored.has(name) { @original } else { @wanted }).get(name) == result

  if @restored.has(name) { @original[name] } else { @wanted[name] }
}

// A channel's goal, but with any levels that a trade has yet to move left as they are.
fn Changeover.aim(self, name: Text) -> Channel {
  claim levels.differ_only_in_levels(result, @goal(name), @playing_from.get(name))
  claim if @present.get(name) is some(reading) { muting.keeps_common(result, reading, @goal(name)) }

  if not @trades.any(trade => trade.is_moving(name)) { return @goal(name) }
  levels.copied(@goal(name), @present[name], @playing_from[name])
}

// Whether a trade has yet to move some of a channel's levels to their goal.
pub fn Changeover.is_trading(self, name: Text) -> Bool { @aim(name) != @goal(name) }

// A channel's goal, but with an unfinished trade's levels as high as its present stage has them.
pub fn Changeover.loudest_allowed(self, name: Text) -> Channel {
  claim levels.differ_only_in_levels(result, @goal(name), @playing_from.get(name))
  claim result == @goal(name) or @is_trading(name)

  if not @is_trading(name) { return @goal(name) }
  trade = @trades.first_where(trade => trade.is_moving(name)) else panic("it's trading")
  levels.copied(@goal(name), trade.top_levels(name), @playing_from[name])
}

// The channels that the show changes, as this run found them.
pub fn Changeover.changing(self) -> Setup {
  claim every name: Text {
    result.get(name)
      == if @wanted.get(name) == @original.get(name) { none } else { @original.get(name) }
  }

  @original.filter((name, channel) => @wanted.get(name) != channel)
}

// Those of them that aren't known to be as this run found them.
pub fn Changeover.left_changed(self) -> Set<Text> {
  claim every name, found in @original {
    result.has(name)
      == (@wanted.get(name) != found and (@present.get(name) != found or @unsettled.has(name)))
  }

  Set.of(@changing().filter((name, found) => not @is_settled_at(name, found)).keys())
}

// Whether every channel has the show's settings, even those that reach no output.
pub fn Changeover.is_loaded(self) -> Bool { @unsettled.is_empty() and @present == @wanted }

// Whether a channel is known to have these settings.
pub fn Changeover.is_settled_at(self, name: Text, channel: Channel) -> Bool {
  @present[name] == channel and not @unsettled.has(name)
}

// Whether all that a channel has yet to change is known to be muted, and will stay so, apart from
// the levels of a trade.
pub fn Changeover.is_hushed(self, name: Text) -> Bool {
  claim every actual: Setup {
    if result and safety.is_intermediate(actual, @present, @unsettled) and actual.has(name) {
      safety.is_no_louder(actual[name], @loudest_allowed(name))
    }
  }

  channel = @present[name]
  playing_from: read Set<Text>? = @playing_from.get(name)

  // A write in flight leaves that in doubt, whether it fades up or mutes.
  if @unsettled.get(name) is some(write) {
    if not muting.is_hushed(write, channel, playing_from) { return false }
    if not muting.is_hushed(channel, write, playing_from) { return false }
  }

  muting.is_hushed(channel, @loudest_allowed(name), playing_from)
}
