// Finds the changes of instrument that a player hasn't time for.
part of warnings

// `bar` has the first note on the new instrument.
pub data RushedSwap {
  bar: Label,
  from: Instrument,
  to: Instrument,
  available: Duration,
  needed: Duration,
}

type Player {
  last_played: Instrument? = none,
  silent_nanos: Int = 0,
  rushed: List<RushedSwap> = [],
}
  claim @silent_nanos >= 0

// A bar gets one warning for each instrument that it's rushed from, with the shortest time.
pub fn rushed_swaps(bars: [PartBar]) -> List<RushedSwap> {
  proved require has_orderly_repeats(bars)
  spec hardest = performed(bars, hardest_vamps(bars))
  claim every swap in result { Pause {}.meets(hardest, swap) }
  claim every swap: RushedSwap {
    if (Pause {}).meets(hardest, swap) { warns_of(result, swap) }
  }

  claim result.all_distinct(swap => (swap.bar, swap.from))
  claim every swap in result { has_note_in(bars, swap.bar) } by {
    swaps_are_met_at_notes(hardest, swap)
    performance.only_written_bars_are_played(bars, hardest_vamps(bars))
  }

  var shortest = Map<(Label, Instrument), RushedSwap>()
  swaps = swaps_on_any_pass(bars)
  for done, swap in swaps {
    invariant every under, kept in shortest { under == (kept.bar, kept.from) and swaps.has(kept) }
    invariant every i in 0..done {
      shortest.get((swaps[i].bar, swaps[i].from)) is some(kept)
        and kept.available <= swaps[i].available
    }

    key = (swap.bar, swap.from)
    if shortest.get(key) is some(other) and other.available <= swap.available { continue }
    shortest[key] = swap
  }

  shortest.values()
}

// No repeat is played more than twice here, since each later pass is just like the second.
fn swaps_on_any_pass(bars: [PartBar]) -> List<RushedSwap> {
  proved require has_orderly_repeats(bars)
  spec vamps = hardest_vamps(bars)
  claim every swap: RushedSwap {
    result.has(swap) == Pause {}.meets(performed(bars, vamps), swap)
  }

  var player = Player {}
  for at, bar in bars {
    invariant player.pause() == Pause {}.after(performed(bars[..at], vamps))
    invariant every swap: RushedSwap {
      player.rushed.has(swap) == Pause {}.meets(performed(bars[..at], vamps), swap)
    }

    proof one_more_bar(bars, vamps, at)
    player.play_bar(bar)
    repeat = repeat_ending(bars[..at + 1])
    if repeat.any(again => has_notes(again.measure)) {
      prove has_any_note(repeat)
      player.play(repeat)
    } else if repeat.first()?.signs.begin is some(:times(times)) {
      prove not has_any_note(repeat)
      var one_pass = Player {}
      one_pass.play(repeat)
      player.silent_nanos += (times - 1) * one_pass.silent_nanos
    }
  }

  player.rushed
}

fn Player.play(edit self, bars: [PartBar]) {
  spec start = (old self).pause()
  claim @pause() == start.after(bars)
  claim every swap: RushedSwap {
    @rushed.has(swap) == ((old @rushed).has(swap) or start.meets(bars, swap))
  }

  for at, bar in bars {
    invariant @pause() == start.after(bars[..at])

    @play_bar(bar)
  }
}

// A player has from the end of the last note on one instrument to the start of the first on the
// next.
fn Player.play_bar(edit self, bar: PartBar) {
  spec start = (old self).pause()
  claim @pause() == start.after_bar(bar)
  claim every swap: RushedSwap {
    @rushed.has(swap) == ((old @rushed).has(swap) or start.is_rushed(bar, swap))
  }

  measure = bar.measure else return
  if measure.notes.find_where(note => not note.is_rest()) is some(first) {
    spare_nanos = silence_until(@silent_nanos, measure.notes[..first], measure.setting.tempo)
    if @last_played is some(from) and from != measure.instrument {
      available = Duration.from_ms(spare_nanos / 1_000_000)
      needed = from.handling + measure.instrument.handling
      if available < needed {
        @rushed.push(RushedSwap { bar: bar.label, from, to: measure.instrument, available, needed })
      }
    }

    @last_played = measure.instrument
  }

  @silent_nanos = silence_until(@silent_nanos, measure.notes, measure.setting.tempo)
}

// Returns how long the player has been silent at the end of these notes.
fn silence_until(earlier_nanos: Int, notes: [Note], tempo: Tempo) -> Int {
  claim result == silence_after(earlier_nanos, notes, tempo)
  claim if earlier_nanos >= 0 { result >= 0 }

  var silent_nanos = earlier_nanos
  for note in notes {
    silent_nanos = if note.is_rest() { silent_nanos + nanos(note.ticks, tempo) } else { 0 }
  }

  silent_nanos
}

// This rounds up, so that rests that add up to just enough time aren't found to be short.
fn nanos(ticks: Ticks, tempo: Tempo) -> Int {
  claim result == rest_nanos(ticks, tempo)

  ticks_per_minute = tempo * (whole_note / 4)

  // Both sides are divided by 32, which is exact, so that the longest rest doesn't overflow.
  (ticks * (60_000_000_000 / 32)).ceil_div(ticks_per_minute / 32)
}
