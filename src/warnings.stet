// Finds what a player couldn't play.
part proofs/warnings

import ./instrument { Instrument }
import ./label { Label }
import ./layout { PartBar, has_a_note, has_notes, uncut }
import ./measure { Measure, Tempo }
import ./note { Note, Ticks, whole_note }
import ./performance {
  copies, has_orderly_repeats, performed, repeat_ending, repeated_bars, repeats_avoid_cuts,
  times_back,
}

// Returns the positions of the notes that the instrument can't reach.
pub fn out_of_range(measure: Measure) -> List<Size> {
  claim every at in 0..measure.notes.size {
    result.has(at) == any pitch in measure.notes[at].pitches {
      not (measure.instrument.lowest <= pitch.height() <= measure.instrument.highest)
    }
  }

  instrument = measure.instrument
  positions_where(measure.notes, note => note.pitches.any(pitch => {
    pitch.height() < instrument.lowest or pitch.height() > instrument.highest
  }))
}

// Returns the positions of the chords that have more notes than the instrument can sound at once.
pub fn oversized_chords(measure: Measure) -> List<Size> {
  claim every at in 0..measure.notes.size {
    result.has(at) == (measure.notes[at].pitches.size > measure.instrument.voices)
  }

  positions_where(measure.notes, note => note.pitches.size > measure.instrument.voices)
}

fn positions_where(notes: [Note], test: fn(Note) -> Bool) -> List<Size> {
  var positions = List<Size>()
  for at, note in notes {
    if test(note) { positions.push(at) }
  }

  positions
}

// ## Ties

// Whether the note at `at` is tied, and the part's next note doesn't sound all of its pitches.
spec fn is_broken_tie(notes: [Note], at: Int, later: [PartBar]) -> Bool {
  note = notes.get(at) else return false
  if not note.is_tied { return false }
  if notes.get(at + 1) is some(next) { return not sounds_all_of(next, note) }
  next_bar = later.find_where(bar => bar.measure is not none) else return true
  not (later[next_bar].measure?.notes.first() is some(next) and sounds_all_of(next, note))
}

spec fn sounds_all_of(next: Note, note: Note) -> Bool {
  every held in note.pitches {
    any pitch in next.pitches { pitch.height() == held.height() }
  }
}

// Whether a tie in the bar at `place` is broken by going on, or by going back for a repeat.
spec fn can_break(bars: [PartBar], place: Int, at: Int) -> Bool {
  measure = bars.get(place)?.measure else return false
  breaks_either_way(measure.notes, at, bars[place + 1..], repeated_bars(bars[..place + 1]))
}

spec fn breaks_either_way(notes: [Note], at: Int, later: [PartBar], again: [PartBar]) -> Bool {
  is_broken_tie(notes, at, later) or (not again.is_empty() and is_broken_tie(notes, at, again))
}

// Whether this is the warning that's due on the bar at `place`.
pub spec fn is_tie_warning(bars: [PartBar], place: Int, warning: List<Size>?) -> Bool {
  positions = warning else return every at: Size { not can_break(bars, place, at) }
  not positions.is_empty() and every at: Size { positions.has(at) == can_break(bars, place, at) }
}

// Returns the positions of the ties that don't lead to their own pitches, in each bar that has any.
pub fn broken_ties(bars: [PartBar]) -> Map<Label, List<Size>> {
  proved require bars.all_distinct(bar => bar.label)
  claim every at, bar in bars { is_tie_warning(bars, at, result.get(bar.label)) }

  var broken = Map<Label, List<Size>>()
  for at, bar in bars {
    invariant every i in 0..at { is_tie_warning(bars, i, broken.get(bars[i].label)) }

    invariant every i in at..bars.size { not broken.has(bars[i].label) }

    measure = bar.measure else continue
    positions = broken_ties_in(measure.notes, bars[at + 1..], repeat_ending(bars[..at + 1]))
    if not positions.is_empty() { broken[bar.label] = positions }
  }

  broken
}

// Whether a player who goes straight through these bars, and on to the `later` ones, finds that the
// tie at `at` in a bar with this label is broken.
pub spec fn meets_broken_tie(played: [PartBar], later: [PartBar], label: Label, at: Int) -> Bool {
  decreases played.size

  last = played.last() else return false
  (last.label == label
      and last.measure is some(measure)
      and is_broken_tie(measure.notes, at, later))
    or meets_broken_tie(played[..played.size - 1], [last] + later, label, at)
}

// However long each vamp runs, every tie that breaks is flagged. If each is played at least twice,
// every tie that's flagged breaks.
pub proof fn flagged_ties_are_those_that_break(
  bars: [PartBar],
  vamps: [Size],
  label: Label,
  at: Size,
) {
  require has_orderly_repeats(bars), bars.all_distinct(bar => bar.label)

  spec is_met = meets_broken_tie(performed(bars, vamps), [], label, at)
  claim if bars.any(bar => bar.label == label) and broken_ties(bars) returns flagged {
    if flagged.get(label) is some(positions) and positions.has(at) {
      is_met or not always_go_back(vamps, bars.size)
    } else {
      not is_met
    }
  }

  ties_break_going_on_or_back(bars, vamps, label, at, bars.size)
}

pub spec fn always_go_back(vamps: [Size], bar_count: Int) -> Bool {
  vamps.size >= bar_count and not vamps.has(0)
}

fn broken_ties_in(notes: [Note], later: [PartBar], again: [PartBar]) -> List<Size> {
  claim every at: Size { result.has(at) == breaks_either_way(notes, at, later, again) }

  var positions = List<Size>()
  for at in 0..notes.size {
    invariant every i: Size {
      positions.has(i) == (i < at and breaks_either_way(notes, i, later, again))
    }

    if breaks(notes, at, later) or (not again.is_empty() and breaks(notes, at, again)) {
      positions.push(at)
    }
  }

  positions
}

fn breaks(notes: [Note], at: Size, later: [PartBar]) -> Bool {
  claim result == is_broken_tie(notes, at, later)

  if not notes[at].is_tied { return false }
  following =
    notes.get(at + 1) else later.first_where(bar => bar.measure is not none)?.measure?.notes.first()
  not (following is some(next) and leads_to(notes[at], next))
}

fn leads_to(note: Note, next: Note) -> Bool {
  claim result == sounds_all_of(next, note)

  heights = next.pitches.map(pitch => pitch.height())
  note.pitches.all(pitch => heights.has(pitch.height()))
}

// ## Swaps

// `bar` has the first note on the new instrument.
pub data RushedSwap {
  bar: Label,
  from: Instrument,
  to: Instrument,
  available: Duration,
  needed: Duration,
}

// What the player's last note was played on, and how long they've been silent since.
pub spec data Pause { last_played: Instrument? = none, nanos: Int = 0 }

spec fn Pause.after(self, bars: [PartBar]) -> Pause {
  bar = bars.last() else return self
  @after(bars[..bars.size - 1]).after_bar(bar)
}

spec fn Pause.after_bar(self, bar: PartBar) -> Pause {
  measure = bar.measure else return self
  Pause {
    last_played: if has_a_note(bar.measure) { measure.instrument } else { @last_played },
    nanos: silence_after(@nanos, measure.notes, measure.setting.tempo),
  }
}

// The nanoseconds of silence at the end of these notes, if this many came before them.
spec fn silence_after(earlier: Int, notes: [Note], tempo: Tempo) -> Int {
  // Every rest counts.
  claim if every note in notes { note.pitches.is_empty() } {
    result == earlier + notes.sum(note => rest_nanos(note.ticks, tempo))
  }

  last = notes.last() else return earlier
  if not last.pitches.is_empty() { return 0 }
  silence_after(earlier, notes[..notes.size - 1], tempo) + rest_nanos(last.ticks, tempo)
}

// A whole note is four beats, so at a tempo of 1 it would last four minutes. This is
// rounded up to a nanosecond.
spec fn rest_nanos(ticks: Ticks, tempo: Tempo) -> Int {
  (ticks * 4 * 60 * 1_000_000_000).ceil_div(whole_note * tempo)
}

// Whether the bar begins with this rushed swap, if it comes straight after the pause.
spec fn Pause.is_rushed(self, bar: PartBar, swap: RushedSwap) -> Bool {
  measure = bar.measure else return false
  first = measure.notes.find_where(note => not note.pitches.is_empty()) else return false
  from = @last_played else return false
  has = silence_after(@nanos, measure.notes[..first], measure.setting.tempo)
  needs_ms = from.handling.ms() + measure.instrument.handling.ms()
  from != measure.instrument
    and has < needs_ms * 1_000_000
    and swap == RushedSwap {
      bar: bar.label,
      from,
      to: measure.instrument,
      available: Duration.from_ms(max(has, 0) / 1_000_000),
      needed: Duration.from_ms(needs_ms),
    }
}

// Whether a player who goes straight through these bars, after the pause, meets this rushed swap.
pub spec fn Pause.meets(self, played: [PartBar], swap: RushedSwap) -> Bool {
  last = played.last() else return false
  earlier = played[..played.size - 1]
  @meets(earlier, swap) or @after(earlier).is_rushed(last, swap)
}

spec fn has_any_note(bars: [PartBar]) -> Bool {
  any bar in bars { has_a_note(bar.measure) }
}

pub spec fn has_note_in(bars: [PartBar], label: Label) -> Bool {
  any bar in bars { bar.label == label and has_a_note(bar.measure) }
}

// A vamp is hardest if the conductor goes back when the player has notes, and not when they rest.
pub spec fn hardest_vamps(bars: [PartBar]) -> [Size] {
  range_list(0, bars.size)
    .map(at => if has_any_note(repeated_bars(bars.first_items(at + 1))) { 1 } else { 0 })
}

// Whether one of the warnings is for this bar and instrument, with this time or a shorter one.
pub spec fn warns_of(warnings: [RushedSwap], swap: RushedSwap) -> Bool {
  any warning in warnings { warning.covers(swap) }
}

spec fn RushedSwap.covers(self, other: RushedSwap) -> Bool {
  @bar == other.bar and @from == other.from and @available <= other.available
}

// A bar gets one warning for each instrument that it's rushed from, with the shortest time.
pub fn rushed_swaps(bars: [PartBar]) -> List<RushedSwap> {
  proved require has_orderly_repeats(bars)
  spec hardest = performed(bars, hardest_vamps(bars))
  claim every swap in result { Pause {}.meets(hardest, swap) }
  claim every swap: RushedSwap {
    if (Pause {}).meets(hardest, swap) { warns_of(result, swap) }
  }

  claim result.all_distinct(swap => (swap.bar, swap.from))
  claim every swap in result { has_note_in(bars, swap.bar) } by {
    swaps_are_met_at_notes(hardest, swap)
    performance.only_written_bars_are_played(bars, hardest_vamps(bars))
  }

  var shortest = Map<(Label, Instrument), RushedSwap>()
  swaps = swaps_on_any_pass(bars)
  for done, swap in swaps {
    invariant every under, kept in shortest { under == (kept.bar, kept.from) and swaps.has(kept) }
    invariant every i in 0..done {
      shortest.get((swaps[i].bar, swaps[i].from)) is some(kept)
        and kept.available <= swaps[i].available
    }

    key = (swap.bar, swap.from)
    if shortest.get(key) is some(other) and other.available <= swap.available { continue }
    shortest[key] = swap
  }

  shortest.values()
}

// However long each vamp runs, a player meets no rushed swap that they weren't warned of.
pub proof fn no_pass_has_an_unflagged_swap(bars: [PartBar], vamps: [Size], swap: RushedSwap) {
  require has_orderly_repeats(bars), Pause {}.meets(performed(bars, vamps), swap)
  claim if rushed_swaps(bars) returns warnings { warns_of(warnings, swap) }

  no_vamps_are_harder(bars, vamps, swap, bars.size)
}

// No repeat is played more than twice here, since each later pass is just like the second.
fn swaps_on_any_pass(bars: [PartBar]) -> List<RushedSwap> {
  proved require has_orderly_repeats(bars)
  spec vamps = hardest_vamps(bars)
  claim every swap: RushedSwap {
    result.has(swap) == Pause {}.meets(performed(bars, vamps), swap)
  }

  var player = Player {}
  for at, bar in bars {
    invariant player.pause() == Pause {}.after(performed(bars[..at], vamps))
    invariant every swap: RushedSwap {
      player.rushed.has(swap) == Pause {}.meets(performed(bars[..at], vamps), swap)
    }

    proof one_more_bar(bars, vamps, at)
    player.play_bar(bar)
    repeat = repeat_ending(bars[..at + 1])
    if repeat.any(again => has_notes(again.measure)) {
      prove has_any_note(repeat)
      player.play(repeat)
    } else if repeat.first()?.signs.begin is some(:times(times)) {
      prove not has_any_note(repeat)
      var one_pass = Player {}
      one_pass.play(repeat)
      player.silent_nanos += (times - 1) * one_pass.silent_nanos
    }
  }

  player.rushed
}

type Player {
  last_played: Instrument? = none,
  silent_nanos: Int = 0,
  rushed: List<RushedSwap> = [],
}
  claim @silent_nanos >= 0

spec fn Player.pause(self) -> Pause { Pause { last_played: @last_played, nanos: @silent_nanos } }

fn Player.play(edit self, bars: [PartBar]) {
  spec start = (old self).pause()
  claim @pause() == start.after(bars)
  claim every swap: RushedSwap {
    @rushed.has(swap) == ((old @rushed).has(swap) or start.meets(bars, swap))
  }

  for at, bar in bars {
    invariant @pause() == start.after(bars[..at])

    @play_bar(bar)
  }
}

// A player has from the end of the last note on one instrument to the start of the first on the
// next.
fn Player.play_bar(edit self, bar: PartBar) {
  spec start = (old self).pause()
  claim @pause() == start.after_bar(bar)
  claim every swap: RushedSwap {
    @rushed.has(swap) == ((old @rushed).has(swap) or start.is_rushed(bar, swap))
  }

  measure = bar.measure else return
  if measure.notes.find_where(note => not note.is_rest()) is some(first) {
    spare_nanos = silence_until(@silent_nanos, measure.notes[..first], measure.setting.tempo)
    if @last_played is some(from) and from != measure.instrument {
      available = Duration.from_ms(spare_nanos / 1_000_000)
      needed = from.handling + measure.instrument.handling
      if available < needed {
        @rushed.push(RushedSwap { bar: bar.label, from, to: measure.instrument, available, needed })
      }
    }

    @last_played = measure.instrument
  }

  @silent_nanos = silence_until(@silent_nanos, measure.notes, measure.setting.tempo)
}

// Returns how long the player has been silent at the end of these notes.
fn silence_until(earlier_nanos: Int, notes: [Note], tempo: Tempo) -> Int {
  claim result == silence_after(earlier_nanos, notes, tempo)
  claim if earlier_nanos >= 0 { result >= 0 }

  var silent_nanos = earlier_nanos
  for note in notes {
    silent_nanos = if note.is_rest() { silent_nanos + nanos(note.ticks, tempo) } else { 0 }
  }

  silent_nanos
}

// This rounds up, so that rests that add up to just enough time aren't found to be short.
fn nanos(ticks: Ticks, tempo: Tempo) -> Int {
  claim result == rest_nanos(ticks, tempo)

  ticks_per_minute = tempo * (whole_note / 4)

  // Both sides are divided by 32, which is exact, so that the longest rest doesn't overflow.
  (ticks * (60_000_000_000 / 32)).ceil_div(ticks_per_minute / 32)
}

// ## Cut bars

// Two parts that differ only in their cut bars have the same swaps and ties flagged.
pub proof fn cut_bars_change_no_warning(bars: [PartBar], others: [PartBar]) {
  require has_orderly_repeats(bars), repeats_avoid_cuts(bars), bars.all_distinct(bar => bar.label)
  require has_orderly_repeats(others),
    repeats_avoid_cuts(others),
    others.all_distinct(bar => bar.label)
  require uncut(others) == uncut(bars)
  claim if rushed_swaps(bars) returns was and rushed_swaps(others) returns now {
    are_same_swaps(was, now)
  }

  claim if broken_ties(bars) returns was and broken_ties(others) returns now {
    every bar in uncut(bars) { are_same_ties(was.get(bar.label), now.get(bar.label)) }
  }

  if rushed_swaps(bars) returns was and rushed_swaps(others) returns now {
    swaps_ignore_cuts(bars)
    swaps_ignore_cuts(others)
    prove every swap in was { warns_of(now, swap) }
  }

  if broken_ties(bars) returns was and broken_ties(others) returns now {
    prove every bar in uncut(bars) {
      every at: Size {
        flags(was.get(bar.label), at) == flags(now.get(bar.label), at)
      }
    } by {
      prove bars.has(bar) and others.has(bar)
      ties_ignore_cuts(bars, bar.label, at, bars.size)
      ties_ignore_cuts(others, bar.label, at, others.size)
    }
  }
}

pub spec fn flags(warning: List<Size>?, at: Size) -> Bool {
  warning is some(positions) and positions.has(at)
}

pub spec fn are_same_ties(was: List<Size>?, now: List<Size>?) -> Bool {
  every at: Size { flags(was, at) == flags(now, at) }
}

// A bar has only one warning from each instrument, so two that cover each other have the same time.
pub spec fn are_same_swaps(was: [RushedSwap], now: [RushedSwap]) -> Bool {
  (every swap in was { warns_of(now, swap) }) and every swap in now { warns_of(was, swap) }
}
