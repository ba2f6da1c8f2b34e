// What a rushed swap is, and that every one is flagged. Only claims use this.
part of warnings

// What the player's last note was played on, and how long they've been silent since.
pub spec data Pause { last_played: Instrument? = none, nanos: Int = 0 }

spec fn Player.pause(self) -> Pause { Pause { last_played: @last_played, nanos: @silent_nanos } }

spec fn Pause.after(self, bars: [PartBar]) -> Pause {
  bar = bars.last() else return self
  @after(bars[..bars.size - 1]).after_bar(bar)
}

spec fn Pause.after_bar(self, bar: PartBar) -> Pause {
  measure = bar.measure else return self
  Pause {
    last_played: if has_a_note(bar.measure) { measure.instrument } else { @last_played },
    nanos: silence_after(@nanos, measure.notes, measure.setting.tempo),
  }
}

// The nanoseconds of silence at the end of these notes, if this many came before them.
spec fn silence_after(earlier: Int, notes: [Note], tempo: Tempo) -> Int {
  // Every rest counts.
  claim if every note in notes { note.pitches.is_empty() } {
    result == earlier + notes.sum(note => rest_nanos(note.ticks, tempo))
  }

  last = notes.last() else return earlier
  if not last.pitches.is_empty() { return 0 }
  silence_after(earlier, notes[..notes.size - 1], tempo) + rest_nanos(last.ticks, tempo)
}

// A whole note is four beats, so at a tempo of 1 it would last four minutes. This is
// rounded up to a nanosecond.
spec fn rest_nanos(ticks: Ticks, tempo: Tempo) -> Int {
  (ticks * 4 * 60 * 1_000_000_000).ceil_div(whole_note * tempo)
}

// Whether the bar begins with this rushed swap, if it comes straight after the pause.
spec fn Pause.is_rushed(self, bar: PartBar, swap: RushedSwap) -> Bool {
  measure = bar.measure else return false
  first = measure.notes.find_where(note => not note.pitches.is_empty()) else return false
  from = @last_played else return false
  has = silence_after(@nanos, measure.notes[..first], measure.setting.tempo)
  needs_ms = from.handling.ms() + measure.instrument.handling.ms()
  from != measure.instrument
    and has < needs_ms * 1_000_000
    and swap == RushedSwap {
      bar: bar.label,
      from,
      to: measure.instrument,
      available: Duration.from_ms(max(has, 0) / 1_000_000),
      needed: Duration.from_ms(needs_ms),
    }
}

// Whether a player who goes straight through these bars, after the pause, meets this rushed swap.
pub spec fn Pause.meets(self, played: [PartBar], swap: RushedSwap) -> Bool {
  last = played.last() else return false
  earlier = played[..played.size - 1]
  @meets(earlier, swap) or @after(earlier).is_rushed(last, swap)
}

spec fn has_any_note(bars: [PartBar]) -> Bool {
  any bar in bars { has_a_note(bar.measure) }
}

pub spec fn has_note_in(bars: [PartBar], label: Label) -> Bool {
  any bar in bars { bar.label == label and has_a_note(bar.measure) }
}

// A vamp is hardest if the conductor goes back when the player has notes, and not when they rest.
pub spec fn hardest_vamps(bars: [PartBar]) -> [Size] {
  range_list(0, bars.size)
    .map(at => if has_any_note(repeated_bars(bars.first_items(at + 1))) { 1 } else { 0 })
}

// Whether one of the warnings is for this bar and instrument, with this time or a shorter one.
pub spec fn warns_of(warnings: [RushedSwap], swap: RushedSwap) -> Bool {
  any warning in warnings { warning.covers(swap) }
}

spec fn RushedSwap.covers(self, other: RushedSwap) -> Bool {
  @bar == other.bar and @from == other.from and @available <= other.available
}

// However long each vamp runs, a player meets no rushed swap that they weren't warned of.
pub proof fn no_pass_has_an_unflagged_swap(bars: [PartBar], vamps: [Size], swap: RushedSwap) {
  require has_orderly_repeats(bars), Pause {}.meets(performed(bars, vamps), swap)
  claim if rushed_swaps(bars) returns warnings { warns_of(warnings, swap) }

  no_vamps_are_harder(bars, vamps, swap, bars.size)
}
