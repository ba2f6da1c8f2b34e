// Lemmas about what a player meets on each pass of a repeat.
part of warnings

proof fn pauses_join(pause: Pause, bars: [PartBar], more: [PartBar]) {
  claim pause.after(bars + more) == pause.after(bars).after(more)
  claim every swap: RushedSwap {
    pause.meets(bars + more, swap)
      == (pause.meets(bars, swap) or pause.after(bars).meets(more, swap))
  }

  decreases more.size

  if not more.is_empty() {
    pauses_join(pause, bars, more[..more.size - 1])
    prove (bars + more)[..bars.size + more.size - 1] == bars + more[..more.size - 1]
  }
}

proof fn swaps_are_met_at_notes(played: [PartBar], swap: RushedSwap) {
  claim if (Pause {}).meets(played, swap) { has_note_in(played, swap.bar) }
  decreases played.size

  if not played.is_empty() { swaps_are_met_at_notes(played[..played.size - 1], swap) }
}

proof fn a_note_ends_any_pause(pause: Pause, other: Pause, bars: [PartBar]) {
  require has_any_note(bars)
  claim pause.after(bars) == other.after(bars)
  decreases bars.size

  if not has_a_note(bars[bars.size - 1].measure) {
    a_note_ends_any_pause(pause, other, bars[..bars.size - 1])
  }
}

proof fn rests_only_add_time(pause: Pause, bars: [PartBar]) {
  require not has_any_note(bars)
  claim pause.after(bars) == (Pause { ..pause, nanos: pause.nanos + Pause {}.after(bars).nanos })
  claim Pause {}.after(bars).nanos >= 0
  claim every swap: RushedSwap { not pause.meets(bars, swap) }
  decreases bars.size

  if not bars.is_empty() { rests_only_add_time(pause, bars[..bars.size - 1]) }
}

proof fn silent_passes_add_up(pause: Pause, repeat: [PartBar], count: Int) {
  require not has_any_note(repeat), count >= 0
  claim pause.after(copies(count, repeat))
    == (Pause { ..pause, nanos: pause.nanos + count * Pause {}.after(repeat).nanos })
  claim every swap: RushedSwap { not pause.meets(copies(count, repeat), swap) }
  decreases count

  if count > 0 {
    silent_passes_add_up(pause, repeat, count - 1)
    pauses_join(pause, copies(count - 1, repeat), repeat)
    rests_only_add_time(pause.after(copies(count - 1, repeat)), repeat)
  }
}

proof fn later_passes_are_alike(pause: Pause, repeat: [PartBar], count: Int) {
  require pause.after(repeat) == pause
  claim pause.after(copies(count, repeat)) == pause
  claim every swap: RushedSwap {
    pause.meets(copies(count, repeat), swap) == (count > 0 and pause.meets(repeat, swap))
  }

  decreases count

  if count > 0 {
    later_passes_are_alike(pause, repeat, count - 1)
    pauses_join(pause, copies(count - 1, repeat), repeat)
  }
}

// What the bar at `at` adds to a performance, along with any repeat that it ends.
proof fn one_more_bar(bars: [PartBar], vamps: [Size], at: Int) {
  require has_orderly_repeats(bars), 0 <= at < bars.size

  spec earlier = performed(bars[..at], vamps)
  spec all = performed(bars[..at + 1], vamps)
  spec repeat = repeated_bars(bars[..at + 1])
  spec count = times_back(repeat.first()?.signs.begin, vamps, at)
  spec pause = Pause {}.after(earlier).after_bar(bars[at])
  claim Pause {}.after(all)
    == if has_any_note(repeat) {
      pause
    } else {
      Pause { ..pause, nanos: pause.nanos + count * Pause {}.after(repeat).nanos }
    }

  claim every swap: RushedSwap {
    Pause {}.meets(all, swap)
      == (Pause {}.meets(earlier, swap)
        or Pause {}.after(earlier).is_rushed(bars[at], swap)
        or (count > 0 and has_any_note(repeat) and pause.meets(repeat, swap)))
  }

  claim if has_any_note(repeat) { pause.after(repeat) == pause }

  spec once = earlier + [bars[at]]
  prove all == once + copies(count, repeat)
  prove Pause {}.after(once) == pause
  pauses_join(Pause {}, once, copies(count, repeat))
  if has_any_note(repeat) {
    spec lead_in = performed(bars[..at + 1 - repeat.size], vamps)
    performance.a_first_pass_goes_straight_through(bars, vamps, at)
    pauses_join(Pause {}, lead_in, repeat)
    a_note_ends_any_pause(pause, Pause {}.after(lead_in), repeat)
    later_passes_are_alike(pause, repeat, count)
  } else {
    silent_passes_add_up(pause, repeat, count)
  }
}
