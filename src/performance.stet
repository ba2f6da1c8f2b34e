// The order in which a player who follows the signs plays their bars.
import ./layout { PartBar, uncut }
import ./signs { Passes }
import ./label

// The bars that are played again if the player goes back from the last of these. There are none
// unless that has a `then` sign.
pub spec fn repeated_bars(bars: [PartBar]) -> [PartBar] {
  claim result.size <= bars.size and result == bars[bars.size - result.size..]

  target = bars.last()?.signs.back_to else return []
  start = bars.find_last_where(bar => bar.label == target) else return []
  bars[start..]
}

pub fn repeat_ending(bars: [PartBar]) -> [PartBar] {
  claim result == repeated_bars(bars)

  target = bars.last()?.signs.back_to else return bars[..0]
  start = bars.find_last_where(bar => bar.label == target) else panic("`then` leads backward")
  bars[start..]
}

// All that's played up to the end of these bars, with every pass written out. A cut bar stays in
// the list, and takes no time.
pub spec fn performed(bars: [PartBar], vamps: [Size]) -> [PartBar] {
  last = bars.last() else return []
  repeat = repeated_bars(bars)
  count = times_back(repeat.first()?.signs.begin, vamps, bars.size - 1)
  performed(bars[..bars.size - 1], vamps) + [last] + copies(count, repeat)
}

// How often everyone goes back from the bar at `at`. `vamps` has the conductor's choice for each
// bar that ends a vamp.
pub spec fn times_back(passes: Passes?, vamps: [Size], at: Int) -> Int {
  if passes is some(:times(times)) { times - 1 } else { vamps.get(at) else 0 }
}

pub spec fn copies<T: Exact>(count: Int, items: [T]) -> [T] {
  claim if items.is_empty() { result.is_empty() }
  claim every item in result { items.has(item) }

  if count <= 0 { [] } else { copies(count - 1, items) + items }
}

pub spec fn labels_played(bars: [PartBar]) -> [label.Label] {
  bars.filter(bar => bar.measure is not none).map(bar => bar.label)
}

// No cut bar has a `then` sign, and no `then` sign leads back past another.
pub spec fn has_orderly_repeats(bars: [PartBar]) -> Bool {
  opaque
  every end, bar in bars {
    if bar.signs.back_to is some(target) {
      bar.measure is not none and every start in 0..end {
        if bars[start].label == target {
          every at in start..end { bars[at].signs.back_to is none }
        }
      }
    }
  }
}

pub proof fn only_written_bars_are_played(bars: [PartBar], vamps: [Size]) {
  claim every bar in performed(bars, vamps) { bars.has(bar) }
  decreases bars.size

  if not bars.is_empty() { only_written_bars_are_played(bars[..bars.size - 1], vamps) }
}

pub proof fn a_first_pass_goes_straight_through(bars: [PartBar], vamps: [Size], end: Int) {
  require has_orderly_repeats(bars), 0 <= end < bars.size

  spec repeat = repeated_bars(bars[..end + 1])

  require not repeat.is_empty()

  claim performed(bars[..end], vamps) + [bars[end]]
    == performed(bars[..end + 1 - repeat.size], vamps) + repeat

  spec start = end + 1 - repeat.size
  goes_straight_through(bars, vamps, start, end)
}

proof fn goes_straight_through(bars: [PartBar], vamps: [Size], start: Int, end: Int) {
  require 0 <= start <= end <= bars.size
  require every at in start..end { bars[at].signs.back_to is none }
  claim performed(bars[..end], vamps) == performed(bars[..start], vamps) + bars[start..end]
  decreases end

  if start < end { goes_straight_through(bars, vamps, start, end - 1) }
}

// ## Leaving out the cut bars

// Every `then` sign is on a bar that's played, and leads back to one.
pub spec fn repeats_avoid_cuts(bars: [PartBar]) -> Bool {
  every bar in bars {
    if bar.signs.back_to is some(target) {
      bar.measure is not none
        and every start in bars { start.label != target or start.measure is not none }
    }
  }
}

pub proof fn repeats_ignore_cuts(bars: [PartBar], end: Int) {
  require repeats_avoid_cuts(bars), 0 <= end < bars.size, bars[end].measure is not none

  spec repeat = repeated_bars(bars[..end + 1])
  claim repeated_bars(uncut(bars[..end + 1])) == uncut(repeat)
  claim uncut(repeat).first() == repeat.first()

  prove uncut(bars[..end + 1]) == uncut(bars[..end]) + [bars[end]]
  if not repeat.is_empty() {
    spec start = end + 1 - repeat.size
    prove bars[..end + 1] == bars[..start] + [bars[start]] + bars[start + 1..end + 1]
    prove repeat == [bars[start]] + bars[start + 1..end + 1]
    prove every bar in uncut(bars[start + 1..end + 1]) { bar.label != bars[start].label }
  }
}

// `others` has the same choices as `vamps`, by each bar's place among those that aren't cut.
pub proof fn performances_ignore_cuts(bars: [PartBar], vamps: [Size], others: [Size], count: Int) {
  require repeats_avoid_cuts(bars), 0 <= count <= bars.size
  require every at, bar in bars {
    bar.measure is none or vamps.get(at) == others.get(uncut(bars[..at]).size)
  }

  claim performed(uncut(bars[..count]), others) == uncut(performed(bars[..count], vamps))
  decreases count

  if count > 0 {
    spec bar = bars[count - 1]
    performances_ignore_cuts(bars, vamps, others, count - 1)
    if bar.measure is not none {
      spec repeat = repeated_bars(bars[..count])
      spec times = times_back(repeat.first()?.signs.begin, vamps, count - 1)
      repeats_ignore_cuts(bars, count - 1)
      copies_ignore_cuts(times, repeat)
    }
  }
}

proof fn copies_ignore_cuts(count: Int, bars: [PartBar]) {
  claim uncut(copies(count, bars)) == copies(count, uncut(bars))
  decreases count

  if count > 0 { copies_ignore_cuts(count - 1, bars) }
}
