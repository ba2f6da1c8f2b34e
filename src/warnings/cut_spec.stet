// Cut bars make no difference to the warnings. Only claims use this.
part of warnings

pub spec fn flags(warning: List<Size>?, at: Size) -> Bool {
  warning is some(positions) and positions.has(at)
}

pub spec fn are_same_ties(was: List<Size>?, now: List<Size>?) -> Bool {
  every at: Size { flags(was, at) == flags(now, at) }
}

// A bar has only one warning from each instrument, so two that cover each other have the same time.
pub spec fn are_same_swaps(was: [RushedSwap], now: [RushedSwap]) -> Bool {
  (every swap in was { warns_of(now, swap) }) and every swap in now { warns_of(was, swap) }
}

// Two parts that differ only in their cut bars have the same swaps and ties flagged.
pub proof fn cut_bars_change_no_warning(bars: [PartBar], others: [PartBar]) {
  require has_orderly_repeats(bars), repeats_avoid_cuts(bars), bars.all_distinct(bar => bar.label)
  require has_orderly_repeats(others),
    repeats_avoid_cuts(others),
    others.all_distinct(bar => bar.label)
  require uncut(others) == uncut(bars)
  claim if rushed_swaps(bars) returns was and rushed_swaps(others) returns now {
    are_same_swaps(was, now)
  }

  claim if broken_ties(bars) returns was and broken_ties(others) returns now {
    every bar in uncut(bars) { are_same_ties(was.get(bar.label), now.get(bar.label)) }
  }

  if rushed_swaps(bars) returns was and rushed_swaps(others) returns now {
    swaps_ignore_cuts(bars)
    swaps_ignore_cuts(others)
    prove every swap in was { warns_of(now, swap) }
  }

  if broken_ties(bars) returns was and broken_ties(others) returns now {
    prove every bar in uncut(bars) {
      every at: Size {
        flags(was.get(bar.label), at) == flags(now.get(bar.label), at)
      }
    } by {
      prove bars.has(bar) and others.has(bar)
      ties_ignore_cuts(bars, bar.label, at, bars.size)
      ties_ignore_cuts(others, bar.label, at, others.size)
    }
  }
}
