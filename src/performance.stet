// The order in which a player who follows the signs plays their bars.
import ./layout { PartBar }

// The bars that are played again if the player goes back from the last of these. There are none
// unless that has a `then` sign.
pub spec fn repeated_bars(bars: [PartBar]) -> [PartBar] {
  target = bars.last()?.signs.back_to else return []
  start = bars.find_last_where(bar => bar.label == target) else return []
  bars[start..]
}

pub fn repeat_ending(bars: [PartBar]) -> [PartBar] {
  claim result == repeated_bars(bars)

  target = bars.last()?.signs.back_to else return bars[..0]
  start = bars.find_last_where(bar => bar.label == target) else panic("`then` leads backward")
  bars[start..]
}

// All that's played up to the end of these bars, with every pass written out. `vamps` says how many
// times the conductor goes back through each vamp. A cut bar stays in the list, and takes no time.
pub spec fn performed(bars: [PartBar], vamps: fn([PartBar]) -> Int) -> [PartBar] {
  last = bars.last() else return []
  repeat = repeated_bars(bars)
  performed(bars[..bars.size - 1], vamps) + [last] + copies(times_back(repeat, vamps), repeat)
}

pub spec fn times_back(repeat: [PartBar], vamps: fn([PartBar]) -> Int) -> Int {
  if repeat.first()?.signs.begin is some(:times(times)) { times - 1 } else { vamps(repeat) }
}

pub spec fn copies<T: Exact>(count: Int, items: [T]) -> [T] {
  if count <= 0 { [] } else { copies(count - 1, items) + items }
}
