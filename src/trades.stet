// A trade of gain that's under way. trading.stet plans its stages.
import ./levels
import ./setup { Channel, Setup }

pub type StageCount = Int where it >= 1

// Channels whose playing levels move together, because they're heard in the same place.
//
// The levels are on their way from the stage `from` to the stage `to`, and those are the same once
// the trade is over. Stage 0 is the original setup.
pub type Trade {
  stages: Frozen<List<Setup>>,  // just the playing levels, after each stage from 0 to `stage_count`
  pub readonly stage_count: StageCount,
  from: Int = 0,
  to: Int = 1,
}

pub fn Trade.new(take stages: List<Setup>) -> Trade {
  Trade { stage_count: stages.size - 1, stages: Frozen.of(stages) }
}

pub fn Trade.names(self) -> List<Text> { @stages.value[0].keys() }

pub fn Trade.is_over(self) -> Bool { @from == @to }

pub fn Trade.is_moving(self, name: Text) -> Bool { not @is_over() and @stages.value[0].has(name) }

// The levels that a channel is to have when the present stage is done.
pub fn Trade.next_levels(self, name: Text) -> Channel { @stages.value[@to][name] }

// The highest levels that a channel has during the present stage.
pub fn Trade.top_levels(self, name: Text) -> Channel {
  levels.combined(@stages.value[@from][name], @stages.value[@to][name], (from, to) => max(from, to))
}

// Goes on to the next stage, if there is one.
pub fn Trade.finish_stage(edit self) {
  direction = @to - @from
  @from = @to
  if 0 < @to < @stage_count { @to += direction }
}

// Heads for the original setup, by way of the stages that every device has already taken. It makes
// no difference to a trade that has turned back before.
pub fn Trade.turn_back(edit self) {
  if @to > 0 and @to >= @from {
    @from = @to
    @to -= 1
  }
}
