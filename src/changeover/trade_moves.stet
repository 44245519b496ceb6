// The writes that take each trade through its present stage.
part of changeover

// The trades run side by side, and the longest takes one fade. So a restore takes at most one more.
fn Changeover.trade_rounds(self) -> StageCount {
  2 * (@trades.map(trade => trade.stage_count).max() else panic("there's a trade"))
}

// What's left of a stage in a trade. The raises are only sent once there are no cuts left.
data Moves { cuts: Setup = Map(), raises: Setup = Map() }

fn Moves.is_empty(self) -> Bool { @cuts.is_empty() and @raises.is_empty() }

fn add_writes(edit writes: Setup, more: Setup) {
  claim every name, write in writes {
    identical(more.get(name), write) or identical((old writes).get(name), write)
  }

  for name, write in more { writes[name] = write }
}

spec fn Changeover.allows(self, moves: Moves) -> Bool {
  @spares_unchanged(moves.cuts)
    and raises_nothing(moves.cuts, @present)
    and @spares_unchanged(moves.raises)
    and @moves_only_levels(moves.raises)
}

// The moves of each trade that can go on. One that couldn't come up again doesn't go down either.
fn Changeover.next_moves(self) -> Moves {
  claim @allows(result)
  claim if not result.raises.is_empty() {
    @holds_enough(@held_channels(:turn_up), :turn_up)
      and every name, _ in result.raises { not @held_channels(:turn_up).has(name) }
  }

  var all = Moves {}
  if @trades.all(trade => trade.is_over()) { return all }
  held = @held_channels(:turn_up)
  unconfirmed = @unconfirmed_devices()
  for trade in @trades {
    invariant @allows(all)

    if trade.is_over() { continue }
    moves = @moves_of(trade)
    if trade.names().any(name => unconfirmed.has(device_of(name)))
        or moves.raises.any((name, _) => held.has(name)) {
      add_writes(edit all.cuts, @urgent_cuts(moves.cuts))
      continue
    }

    add_writes(edit all.cuts, moves.cuts)
    add_writes(edit all.raises, moves.raises)
  }

  all
}

// A level that a device has rounded up could be breaking the limit, so it comes down even if its
// trade is held up.
fn Changeover.urgent_cuts(self, cuts: Setup) -> Setup {
  claim every name, cut in result { identical(cuts.get(name), cut) }

  var urgent = Map<Text, Channel>()
  for name, cut in cuts {
    if @can_write(name) and not @is_hushed(name) { urgent[name] = cut }
  }

  urgent
}

fn Changeover.moves_of(self, trade: Trade) -> Moves {
  claim @allows(result)

  var moves = Moves {}
  for name in trade.names() {
    channel = @present[name]
    next = levels.advanced(channel, trade.next_levels(name), @goal(name), @playing_from[name])
    cut = muting.hush(channel, next, @playing_from.get(name))
    if cut != channel { moves.cuts[name] = cut }
    if next != cut { moves.raises[name] = next }
  }

  moves
}

// Turns a trade back if it has been given up, and takes it past the stages that are done.
fn Changeover.kept_up(self, take earlier: Trade) -> Trade {
  var trade = earlier
  if trade.names().any(name => @restored.has(name)) { trade.turn_back() }
  while not trade.is_over() and @moves_of(trade).is_empty() { trade.finish_stage() }
  trade
}
