// The order in which a player who follows the signs plays their bars.
import ./layout { PartBar }

// The bars that are played again if the player goes back from the last of these. There are none
// unless that has a `then` sign.
pub spec fn repeated_bars(bars: [PartBar]) -> [PartBar] {
  target = bars.last()?.signs.back_to else return []
  start = bars.find_last_where(bar => bar.label == target) else return []
  bars[start..]
}

pub fn repeat_ending(bars: [PartBar]) -> [PartBar] {
  claim result == repeated_bars(bars)

  target = bars.last()?.signs.back_to else return bars[..0]
  start = bars.find_last_where(bar => bar.label == target) else panic("`then` leads backward")
  bars[start..]
}
