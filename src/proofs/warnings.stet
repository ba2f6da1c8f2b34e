// Lemmas about what a player meets on each pass of a repeat.
part of warnings

// ## Swaps

proof fn pauses_join(pause: Pause, bars: [PartBar], more: [PartBar]) {
  claim pause.after(bars + more) == pause.after(bars).after(more)
  claim every swap: RushedSwap {
    pause.meets(bars + more, swap)
      == (pause.meets(bars, swap) or pause.after(bars).meets(more, swap))
  }

  decreases more.size

  if not more.is_empty() { pauses_join(pause, bars, more[..more.size - 1]) }
}

proof fn swaps_are_met_at_notes(played: [PartBar], swap: RushedSwap) {
  claim if (Pause {}).meets(played, swap) { has_note_in(played, swap.bar) }
  decreases played.size

  if not played.is_empty() { swaps_are_met_at_notes(played[..played.size - 1], swap) }
}

proof fn a_note_ends_any_pause(pause: Pause, other: Pause, bars: [PartBar]) {
  require has_any_note(bars)
  claim pause.after(bars) == other.after(bars)
  decreases bars.size

  if not has_a_note(bars[bars.size - 1].measure) {
    a_note_ends_any_pause(pause, other, bars[..bars.size - 1])
  }
}

proof fn rests_only_add_time(pause: Pause, bars: [PartBar]) {
  require not has_any_note(bars)
  claim pause.after(bars) == (Pause { ..pause, nanos: pause.nanos + Pause {}.after(bars).nanos })
  claim Pause {}.after(bars).nanos >= 0
  claim every swap: RushedSwap { not pause.meets(bars, swap) }
  decreases bars.size

  if not bars.is_empty() { rests_only_add_time(pause, bars[..bars.size - 1]) }
}

proof fn silent_passes_add_up(pause: Pause, repeat: [PartBar], count: Int) {
  require not has_any_note(repeat), count >= 0
  claim pause.after(copies(count, repeat))
    == (Pause { ..pause, nanos: pause.nanos + count * Pause {}.after(repeat).nanos })
  claim every swap: RushedSwap { not pause.meets(copies(count, repeat), swap) }
  decreases count

  if count > 0 {
    silent_passes_add_up(pause, repeat, count - 1)
    pauses_join(pause, copies(count - 1, repeat), repeat)
    rests_only_add_time(pause.after(copies(count - 1, repeat)), repeat)
  }
}

proof fn later_passes_are_alike(pause: Pause, repeat: [PartBar], count: Int) {
  require pause.after(repeat) == pause
  claim pause.after(copies(count, repeat)) == pause
  claim every swap: RushedSwap {
    pause.meets(copies(count, repeat), swap) == (count > 0 and pause.meets(repeat, swap))
  }

  decreases count

  if count > 0 {
    later_passes_are_alike(pause, repeat, count - 1)
    pauses_join(pause, copies(count - 1, repeat), repeat)
  }
}

// What the bar at `at` adds to a performance, along with any repeat that it ends.
proof fn one_more_bar(bars: [PartBar], vamps: [Size], at: Int) {
  require has_orderly_repeats(bars), 0 <= at < bars.size

  spec earlier = performed(bars[..at], vamps)
  spec all = performed(bars[..at + 1], vamps)
  spec repeat = repeated_bars(bars[..at + 1])
  spec count = times_back(repeat.first()?.signs.begin, vamps, at)
  spec pause = Pause {}.after(earlier).after_bar(bars[at])
  claim Pause {}.after(all)
    == if has_any_note(repeat) {
      pause
    } else {
      Pause { ..pause, nanos: pause.nanos + count * Pause {}.after(repeat).nanos }
    }

  claim every swap: RushedSwap {
    Pause {}.meets(all, swap)
      == (Pause {}.meets(earlier, swap)
        or Pause {}.after(earlier).is_rushed(bars[at], swap)
        or (count > 0 and has_any_note(repeat) and pause.meets(repeat, swap)))
  }

  claim if has_any_note(repeat) { pause.after(repeat) == pause }

  spec once = earlier + [bars[at]]
  pauses_join(Pause {}, once, copies(count, repeat))
  if has_any_note(repeat) {
    spec lead_in = performed(bars[..at + 1 - repeat.size], vamps)
    performance.a_first_pass_goes_straight_through(bars, vamps, at)
    pauses_join(Pause {}, lead_in, repeat)
    a_note_ends_any_pause(pause, Pause {}.after(lead_in), repeat)
    later_passes_are_alike(pause, repeat, count)
  } else {
    silent_passes_add_up(pause, repeat, count)
  }
}

proof fn no_vamps_are_harder(bars: [PartBar], vamps: [Size], swap: RushedSwap, count: Int) {
  require has_orderly_repeats(bars), 0 <= count <= bars.size

  spec hardest = performed(bars[..count], hardest_vamps(bars))
  spec played = performed(bars[..count], vamps)
  claim Pause {}.after(hardest).is_as_short_as(Pause {}.after(played))
  claim if (Pause {}).meets(played, swap) {
    any other: RushedSwap { Pause {}.meets(hardest, other) and other.covers(swap) }
  }

  decreases count

  if count > 0 {
    spec short = Pause {}.after(performed(bars[..count - 1], hardest_vamps(bars)))
    spec long = Pause {}.after(performed(bars[..count - 1], vamps))
    no_vamps_are_harder(bars, vamps, swap, count - 1)
    one_more_bar(bars, hardest_vamps(bars), count - 1)
    one_more_bar(bars, vamps, count - 1)
    a_shorter_pause_is_as_rushed(short, long, bars[count - 1], swap)
    spec repeat = repeated_bars(bars[..count])
    if has_any_note(repeat) {
      spec pause = long.after_bar(bars[count - 1])
      a_note_ends_any_pause(short.after_bar(bars[count - 1]), pause, repeat)
      prove if pause.meets(repeat, swap) { Pause {}.meets(hardest, swap) and swap.covers(swap) }
    } else {
      rests_only_add_time(short, repeat)
    }
  }
}

spec fn Pause.is_as_short_as(self, other: Pause) -> Bool {
  @last_played == other.last_played and @nanos <= other.nanos
}

proof fn a_shorter_pause_is_as_rushed(short: Pause, long: Pause, bar: PartBar, swap: RushedSwap) {
  require short.is_as_short_as(long)
  claim short.after_bar(bar).is_as_short_as(long.after_bar(bar))
  claim if long.is_rushed(bar, swap) {
    any other: RushedSwap { short.is_rushed(bar, other) and other.covers(swap) }
  }

  if bar.measure is some(measure) {
    less_silence_stays_less(short.nanos, long.nanos, measure.notes, measure.setting.tempo)
    if long.is_rushed(bar, swap)
        and measure.notes.find_where(note => not note.pitches.is_empty()) is some(first) {
      less_silence_stays_less(
        short.nanos,
        long.nanos,
        measure.notes[..first],
        measure.setting.tempo,
      )
      spec has = silence_after(short.nanos, measure.notes[..first], measure.setting.tempo)
      spec tighter = RushedSwap { ..swap, available: Duration.from_ms(max(has, 0) / 1_000_000) }
      prove short.is_rushed(bar, tighter) and tighter.covers(swap)
    }
  }
}

proof fn less_silence_stays_less(less: Int, more: Int, notes: [Note], tempo: Tempo) {
  require less <= more
  claim silence_after(less, notes, tempo) <= silence_after(more, notes, tempo)
}

// ## Ties

proof fn ties_join(played: [PartBar], more: [PartBar], later: [PartBar], label: Label, at: Int) {
  claim meets_broken_tie(played + more, later, label, at)
    == (meets_broken_tie(more, later, label, at)
      or meets_broken_tie(played, more + later, label, at))
  decreases more.size

  if more.last() is some(last) {
    ties_join(played, more[..more.size - 1], [last] + later, label, at)
  }
}

spec fn first_measure(bars: [PartBar]) -> Measure? {
  bars[try bars.find_where(bar => bar.measure is not none)].measure
}

proof fn ties_see_one_bar_ahead(
  played: [PartBar],
  later: [PartBar],
  other: [PartBar],
  label: Label,
  at: Int,
) {
  require first_measure(later) == first_measure(other)
  claim meets_broken_tie(played, later, label, at) == meets_broken_tie(played, other, label, at)
  decreases played.size

  if played.last() is some(last) {
    ties_see_one_bar_ahead(played[..played.size - 1], [last] + later, [last] + other, label, at)
  }
}

// Each pass leads back to the repeat's first bar, except that the last one goes on.
proof fn ties_in_later_passes(
  played: [PartBar],
  repeat: [PartBar],
  count: Int,
  later: [PartBar],
  label: Label,
  at: Int,
) {
  require count >= 1, first_measure(repeat) is not none
  claim meets_broken_tie(played + copies(count, repeat), later, label, at)
    == (meets_broken_tie(played, repeat, label, at)
      or (count > 1 and meets_broken_tie(repeat, repeat, label, at))
      or meets_broken_tie(repeat, later, label, at))
  decreases count

  spec earlier = played + copies(count - 1, repeat)
  ties_join(earlier, repeat, later, label, at)
  ties_see_one_bar_ahead(earlier, repeat + later, repeat, label, at)
  if count > 1 {
    ties_in_later_passes(played, repeat, count - 1, repeat, label, at)
  }
}

spec fn can_break_before(bars: [PartBar], end: Int, label: Label, at: Int) -> Bool {
  any place in 0..min(end, bars.size) { bars[place].label == label and can_break(bars, place, at) }
}

proof fn ties_within_a_pass(bars: [PartBar], start: Int, end: Int, label: Label, at: Int) {
  require 0 <= start <= end <= bars.size
  claim if meets_broken_tie(bars[start..end], bars[end..], label, at) {
    can_break_before(bars, end, label, at)
  }

  decreases end

  if start < end { ties_within_a_pass(bars, start, end - 1, label, at) }
}

proof fn ties_break_going_on_or_back(
  bars: [PartBar],
  vamps: [Size],
  label: Label,
  at: Int,
  count: Int,
) {
  require has_orderly_repeats(bars), 0 <= count <= bars.size

  spec is_met = meets_broken_tie(performed(bars[..count], vamps), bars[count..], label, at)
  claim if is_met or always_go_back(vamps, bars.size) {
    is_met == can_break_before(bars, count, label, at)
  }

  decreases count

  if count > 0 {
    ties_break_going_on_or_back(bars, vamps, label, at, count - 1)
    ties_in_one_more_bar(bars, vamps, label, at, count - 1)
  }
}

proof fn ties_in_one_more_bar(bars: [PartBar], vamps: [Size], label: Label, at: Int, end: Int) {
  require has_orderly_repeats(bars), 0 <= end < bars.size

  spec earlier = performed(bars[..end], vamps)
  spec later = bars[end + 1..]
  spec was_met = meets_broken_tie(earlier, bars[end..], label, at)
  spec is_met = meets_broken_tie(performed(bars[..end + 1], vamps), later, label, at)
  spec breaks_here = bars[end].label == label and can_break(bars, end, at)
  claim if is_met {
    was_met or breaks_here or can_break_before(bars, end, label, at)
  }

  claim if was_met or (breaks_here and always_go_back(vamps, bars.size)) { is_met }

  spec once = earlier + [bars[end]]
  spec repeat = repeated_bars(bars[..end + 1])
  spec count = times_back(repeat.first()?.signs.begin, vamps, end)
  if count > 0 and not repeat.is_empty() {
    spec start = end + 1 - repeat.size
    ties_in_later_passes(once, repeat, count, later, label, at)
    ties_see_one_bar_ahead(earlier, [bars[end]] + repeat, bars[end..], label, at)
    ties_see_one_bar_ahead(bars[start..end], [bars[end]] + repeat, bars[end..], label, at)
    ties_within_a_pass(bars, start, end, label, at)
  }
}

// ## Cut bars

proof fn pauses_ignore_cuts(played: [PartBar]) {
  claim Pause {}.after(uncut(played)) == Pause {}.after(played)
  claim every swap: RushedSwap {
    Pause {}.meets(uncut(played), swap) == Pause {}.meets(played, swap)
  }

  decreases played.size

  if played.last() is some(last) {
    spec earlier = played[..played.size - 1]
    pauses_ignore_cuts(earlier)
  }
}

proof fn uncut_splits_at(bars: [PartBar], at: Int) {
  require 0 <= at < bars.size, bars[at].measure is not none

  spec place = uncut(bars[..at]).size
  claim place < uncut(bars).size and uncut(bars)[place] == bars[at]
  claim uncut(bars)[..place + 1] == uncut(bars[..at + 1])
  claim uncut(bars)[place + 1..] == uncut(bars[at + 1..])
}

proof fn swaps_ignore_cuts(bars: [PartBar]) {
  require repeats_avoid_cuts(bars)
  claim every swap: RushedSwap {
    Pause {}.meets(performed(uncut(bars), hardest_vamps(uncut(bars))), swap)
      == Pause {}.meets(performed(bars, hardest_vamps(bars)), swap)
  }

  prove every at in 0..bars.size {
    if bars[at].measure is not none {
      hardest_vamps(bars).get(at) == hardest_vamps(uncut(bars)).get(uncut(bars[..at]).size)
    }
  } by {
    uncut_splits_at(bars, at)
    performance.repeats_ignore_cuts(bars, at)
    prove has_any_note(uncut(repeated_bars(bars[..at + 1])))
      == has_any_note(repeated_bars(bars[..at + 1]))
  }

  performance.performances_ignore_cuts(
    bars,
    hardest_vamps(bars),
    hardest_vamps(uncut(bars)),
    bars.size,
  )
  pauses_ignore_cuts(performed(bars, hardest_vamps(bars)))
}

proof fn the_next_bar_ignores_cuts(notes: [Note], at: Int, later: [PartBar]) {
  claim is_broken_tie(notes, at, uncut(later)) == is_broken_tie(notes, at, later)

  if later.find_where(bar => bar.measure is not none) is some(next) {
    uncut_splits_at(later, next)
    prove uncut(later[..next]).is_empty()
  }
}

proof fn ties_ignore_cuts(bars: [PartBar], label: Label, at: Int, count: Int) {
  require repeats_avoid_cuts(bars), 0 <= count <= bars.size
  claim can_break_before(uncut(bars), uncut(bars[..count]).size, label, at)
    == can_break_before(bars, count, label, at)
  decreases count

  if count > 0 {
    ties_ignore_cuts(bars, label, at, count - 1)
    if bars[count - 1].measure is some(measure) {
      uncut_splits_at(bars, count - 1)
      performance.repeats_ignore_cuts(bars, count - 1)
      the_next_bar_ignores_cuts(measure.notes, at, bars[count..])
    }
  }
}
