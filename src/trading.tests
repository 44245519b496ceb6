import ./sketch { sketch }

fn plan_of(original: Str, wanted: Str, paths: List<SignalPath> = [["a", "b"]]) -> List<Trade> {
  plan(sketch(original), sketch(wanted), Rules { limit: 1000, playing: paths })
}

// The number of stages in each trade, when the path a > b goes from the first two gains to the last
// two.
fn stage_counts(a: Str, b: Str, new_a: Str, new_b: Str) -> List<Int> {
  plan_of("a:{a}\nb:{b} < a", "a:{new_a}\nb:{new_b} < a").map(trade => trade.stage_count)
}

test stage_counts {
  "0", "0", "-30", "-20"    => []
  "0", "0", "-30", "3"      => []
  "0", "0", "-3.01", "3.01" => [2]
  "0", "0", "-30", "30"     => [10]
  "0", "0", "-48", "6"      => [2]
  "0", "0", "-30", "30.01"  => [12]
  "0", "0", "-30.01", "30"  => [11]
  "0", "0", "-3", "6"       => [2]
  "0", "0", "-3", "6.01"    => []
  "-58", "0", "-57", "-1"   => []
  "-58", "0", "-56", "-2"   => [2]
}

test "a path that can't dip at all is refused" {
  expect stage_counts("-59.99", "0", "-50", "-9.99") fails NoRoom { path: ["a", "b"] }
}

test "trades only move together if they're heard in the same place" {
  paths: List<SignalPath> = [["a", "b"], ["c", "d"]]
  (before, after) = ("a\nb < a\nc\nd < c", "a:6\nb:-6 < a\nc:9\nd < c:-9")
  expect plan_of(before, after, paths).map(trade => (trade.names(), trade.stage_count))
    == [(["a", "b"], 2), (["c", "d"], 3)]
  expect plan_of("{before}\ne < b d", "{after}\ne < b d", paths).map(trade => trade.stage_count)
    == [3]
}

test "a trade turns back through the stages that it has taken" {
  var trade = copy plan_of("a\nb < a", "a:9\nb < a:-9")[0]
  taken = each(0, 1, 2, 3)
  for stage in 1..=taken {
    expect trade.next_levels("a").gain == Decibels.units(300 * stage)
    trade.finish_stage()
  }

  expect trade.is_over() == (taken == 3)
  for stage in reverse 0..=min(taken, 2) {
    trade.turn_back()
    expect trade.next_levels("b").from["a"].gain == Decibels.units(-300 * stage)
    expect trade.top_levels("a").gain == Decibels.units(300 * stage + 300)
    trade.finish_stage()
  }

  trade.turn_back()
  expect trade.is_over()
}
