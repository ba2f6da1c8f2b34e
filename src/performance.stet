// The order in which a player who follows the signs plays their bars.
import ./layout { PartBar }
import ./signs { Passes }
import ./label

// The bars that are played again if the player goes back from the last of these. There are none
// unless that has a `then` sign.
pub spec fn repeated_bars(bars: [PartBar]) -> [PartBar] {
  claim result.size <= bars.size and result == bars[bars.size - result.size..]

  target = bars.last()?.signs.back_to else return []
  start = bars.find_last_where(bar => bar.label == target) else return []
  bars[start..]
}

pub fn repeat_ending(bars: [PartBar]) -> [PartBar] {
  claim result == repeated_bars(bars)

  target = bars.last()?.signs.back_to else return bars[..0]
  start = bars.find_last_where(bar => bar.label == target) else panic("`then` leads backward")
  bars[start..]
}

// All that's played up to the end of these bars, with every pass written out. A cut bar stays in
// the list, and takes no time.
pub spec fn performed(bars: [PartBar], vamps: [Size]) -> [PartBar] {
  last = bars.last() else return []
  repeat = repeated_bars(bars)
  count = times_back(repeat.first()?.signs.begin, vamps, bars.size - 1)
  performed(bars[..bars.size - 1], vamps) + [last] + copies(count, repeat)
}

// How often everyone goes back from the bar at `at`. `vamps` has the conductor's choice for each
// bar that ends a vamp.
pub spec fn times_back(passes: Passes?, vamps: [Size], at: Int) -> Int {
  if passes is some(:times(times)) { times - 1 } else { vamps.get(at) else 0 }
}

pub spec fn copies<T: Exact>(count: Int, items: [T]) -> [T] {
  claim if items.is_empty() { result.is_empty() }
  claim every item in result { items.has(item) }

  if count <= 0 { [] } else { copies(count - 1, items) + items }
}

pub spec fn labels_played(bars: [PartBar]) -> [label.Label] {
  bars.filter(bar => bar.measure is not none).map(bar => bar.label)
}

// No cut bar has a `then` sign, and no `then` sign leads back past another.
pub spec fn has_orderly_repeats(bars: [PartBar]) -> Bool {
  opaque
  every end, bar in bars {
    if bar.signs.back_to is some(target) {
      bar.measure is not none and every start in 0..end {
        if bars[start].label == target {
          every at in start..end { bars[at].signs.back_to is none }
        }
      }
    }
  }
}

pub proof fn only_written_bars_are_played(bars: [PartBar], vamps: [Size]) {
  claim every bar in performed(bars, vamps) { bars.has(bar) }
  decreases bars.size

  if not bars.is_empty() { only_written_bars_are_played(bars[..bars.size - 1], vamps) }
}

pub proof fn a_first_pass_goes_straight_through(bars: [PartBar], vamps: [Size], end: Int) {
  require has_orderly_repeats(bars), 0 <= end < bars.size

  spec repeat = repeated_bars(bars[..end + 1])

  require not repeat.is_empty()

  claim performed(bars[..end], vamps) + [bars[end]]
    == performed(bars[..end + 1 - repeat.size], vamps) + repeat

  spec start = end + 1 - repeat.size
  goes_straight_through(bars, vamps, start, end)
}

proof fn goes_straight_through(bars: [PartBar], vamps: [Size], start: Int, end: Int) {
  require 0 <= start <= end <= bars.size
  require every at in start..end { bars[at].signs.back_to is none }
  claim performed(bars[..end], vamps) == performed(bars[..start], vamps) + bars[start..end]
  decreases end

  if start < end { goes_straight_through(bars, vamps, start, end - 1) }
}
