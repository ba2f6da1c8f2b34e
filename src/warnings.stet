// Finds what a player couldn't play.
import ./instrument { Instrument }
import ./label { Label }
import ./layout { PartBar, has_a_note, has_notes }
import ./measure { Measure, Tempo }
import ./note { Note, Ticks, whole_note }
import ./performance { performed, repeat_ending, repeated_bars }

// Returns the positions of the notes that the instrument can't reach.
pub fn out_of_range(measure: Measure) -> List<Size> {
  claim every at in 0..measure.notes.size {
    result.has(at) == any pitch in measure.notes[at].pitches {
      not (measure.instrument.lowest <= pitch.height() <= measure.instrument.highest)
    }
  }

  instrument = measure.instrument
  positions_where(measure.notes, note => note.pitches.any(pitch => {
    pitch.height() < instrument.lowest or pitch.height() > instrument.highest
  }))
}

// Returns the positions of the chords that have more notes than the instrument can sound at once.
pub fn oversized_chords(measure: Measure) -> List<Size> {
  claim every at in 0..measure.notes.size {
    result.has(at) == (measure.notes[at].pitches.size > measure.instrument.voices)
  }

  positions_where(measure.notes, note => note.pitches.size > measure.instrument.voices)
}

fn positions_where(notes: [Note], test: fn(Note) -> Bool) -> List<Size> {
  var positions = List<Size>()
  for at, note in notes {
    if test(note) { positions.push(at) }
  }

  positions
}

// ## Ties

// Whether the note at `at` is tied, and the part's next note doesn't sound all of its pitches.
spec fn is_broken_tie(notes: [Note], at: Int, later: [PartBar]) -> Bool {
  note = notes.get(at) else return false
  if not note.is_tied { return false }
  if notes.get(at + 1) is some(next) { return not sounds_all_of(next, note) }
  next_bar = later.find_where(bar => bar.measure is not none) else return true
  not (later[next_bar].measure?.notes.first() is some(next) and sounds_all_of(next, note))
}

spec fn sounds_all_of(next: Note, note: Note) -> Bool {
  every held in note.pitches {
    any pitch in next.pitches { pitch.height() == held.height() }
  }
}

// Whether a tie in the bar at `place` is broken by going on, or by going back for a repeat.
spec fn can_break(bars: [PartBar], place: Int, at: Int) -> Bool {
  measure = bars.get(place)?.measure else return false
  again = repeated_bars(bars[..place + 1])
  is_broken_tie(measure.notes, at, bars[place + 1..])
    or (not again.is_empty() and is_broken_tie(measure.notes, at, again))
}

// Whether this is the warning that's due on the bar at `place`.
pub spec fn is_tie_warning(bars: [PartBar], place: Int, warning: List<Size>?) -> Bool {
  positions = warning else return every at: Size { not can_break(bars, place, at) }
  not positions.is_empty() and every at: Size { positions.has(at) == can_break(bars, place, at) }
}

// Returns the positions of the ties that don't lead to their own pitches, in each bar that has any.
pub fn broken_ties(bars: [PartBar]) -> Map<Label, List<Size>> {
  proved require bars.all_distinct(bar => bar.label)
  claim every at, bar in bars { is_tie_warning(bars, at, result.get(bar.label)) }

  var broken = Map<Label, List<Size>>()
  for at, bar in bars {
    invariant every i in 0..at { is_tie_warning(bars, i, broken.get(bars[i].label)) }

    invariant every i in at..bars.size { not broken.has(bars[i].label) }

    measure = bar.measure else continue
    positions = broken_ties_in(measure.notes, bars[at + 1..], repeat_ending(bars[..at + 1]))
    if not positions.is_empty() { broken[bar.label] = positions }
  }

  broken
}

fn broken_ties_in(notes: [Note], later: [PartBar], again: [PartBar]) -> List<Size> {
  claim every at: Size {
    result.has(at)
      == (is_broken_tie(notes, at, later)
        or (not again.is_empty() and is_broken_tie(notes, at, again)))
  }

  var positions = List<Size>()
  for at in 0..notes.size {
    if breaks(notes, at, later) or (not again.is_empty() and breaks(notes, at, again)) {
      positions.push(at)
    }
  }

  positions
}

fn breaks(notes: [Note], at: Size, later: [PartBar]) -> Bool {
  claim result == is_broken_tie(notes, at, later)

  if not notes[at].is_tied { return false }
  following =
    notes.get(at + 1) else later.first_where(bar => bar.measure is not none)?.measure?.notes.first()
  not (following is some(next) and leads_to(notes[at], next))
}

fn leads_to(note: Note, next: Note) -> Bool {
  claim result == sounds_all_of(next, note)

  heights = next.pitches.map(pitch => pitch.height())
  note.pitches.all(pitch => heights.has(pitch.height()))
}

// ## Swaps

// `bar` has the first note on the new instrument.
pub data RushedSwap {
  bar: Label,
  from: Instrument,
  to: Instrument,
  available: Duration,
  needed: Duration,
}

// The instrument that the last note in these bars was played on.
spec fn last_instrument(bars: [PartBar]) -> Instrument? {
  bar = bars.last() else return none
  if has_a_note(bar.measure) {
    bar.measure?.instrument
  } else {
    last_instrument(bars[..bars.size - 1])
  }
}

// The nanoseconds from the end of the last note in these bars to the end of the bars.
spec fn final_silence(bars: [PartBar]) -> Int {
  bar = bars.last() else return 0
  earlier = final_silence(bars[..bars.size - 1])
  measure = bar.measure else return earlier
  silence_after(earlier, measure.notes, measure.setting.tempo)
}

// The same for notes that follow this much silence.
spec fn silence_after(earlier: Int, notes: [Note], tempo: Tempo) -> Int {
  // Every rest counts.
  claim if every note in notes { note.pitches.is_empty() } {
    result == earlier + notes.sum(note => rest_nanos(note.ticks, tempo))
  }

  last = notes.last() else return earlier
  if not last.pitches.is_empty() { return 0 }
  silence_after(earlier, notes[..notes.size - 1], tempo) + rest_nanos(last.ticks, tempo)
}

// A whole note is four beats, so at a tempo of 1 it would last four minutes. This is
// rounded up to a nanosecond.
spec fn rest_nanos(ticks: Ticks, tempo: Tempo) -> Int {
  (ticks * 4 * 60 * 1_000_000_000).ceil_div(whole_note * tempo)
}

// Whether this is the warning that's due on a bar which follows the `earlier` ones.
pub spec fn is_swap_warning(earlier: [PartBar], bar: PartBar, warning: RushedSwap?) -> Bool {
  measure = bar.measure else return warning is none
  first = measure.notes.find_where(note => not note.pitches.is_empty()) else return warning is none
  from = last_instrument(earlier) else return warning is none
  has = silence_after(final_silence(earlier), measure.notes[..first], measure.setting.tempo)
  needs_ms = from.handling.ms() + measure.instrument.handling.ms()
  if from == measure.instrument or has >= needs_ms * 1_000_000 { return warning is none }
  warning is some(rushed)
    and rushed.bar == bar.label
    and rushed.from == from
    and rushed.to == measure.instrument
    and rushed.available.ms() == has / 1_000_000
    and rushed.needed.ms() == needs_ms
}

// Whether a player who goes straight through these bars meets this rushed swap.
pub spec fn meets(played: [PartBar], swap: RushedSwap) -> Bool {
  last = played.last() else return false
  earlier = played[..played.size - 1]
  meets(earlier, swap) or is_swap_warning(earlier, last, swap)
}

// A vamp is hardest if the conductor goes back when the player has notes, and not when they rest.
pub spec fn hardest_vamps(vamp: [PartBar]) -> Int {
  if vamp.any(bar => has_a_note(bar.measure)) { 1 } else { 0 }
}

// Whether one of the warnings is for this bar and instrument, with this time or a shorter one.
pub spec fn warns_of(warnings: [RushedSwap], swap: RushedSwap) -> Bool {
  any warning in warnings {
    warning.bar == swap.bar and warning.from == swap.from and warning.available <= swap.available
  }
}

// A bar gets one warning for each instrument that it's rushed from, with the shortest time.
pub fn rushed_swaps(bars: [PartBar]) -> List<RushedSwap> {
  claim every swap in result { meets(performed(bars, hardest_vamps), swap) }
  claim every swap: RushedSwap {
    if meets(performed(bars, hardest_vamps), swap) { warns_of(result, swap) }
  }

  claim result.all_distinct(swap => (swap.bar, swap.from))

  var shortest = Map<(Label, Instrument), RushedSwap>()
  for swap in swaps_on_any_pass(bars) {
    key = (swap.bar, swap.from)
    if shortest.get(key) is some(other) and other.available <= swap.available { continue }
    shortest[key] = swap
  }

  shortest.values()
}

// No repeat is played more than twice here, since each later pass is just like the second.
fn swaps_on_any_pass(bars: [PartBar]) -> List<RushedSwap> {
  var player = Player {}
  for at, bar in bars {
    player.play(bar)
    repeat = repeat_ending(bars[..at + 1])
    if repeat.any(again => has_notes(again.measure)) {
      for again in repeat { player.play(again) }
    } else if repeat.first()?.signs.begin is some(:times(times)) {
      before = player.silent_nanos
      for again in repeat { player.play(again) }
      player.silent_nanos += (times - 2) * (player.silent_nanos - before)
    }
  }

  player.rushed
}

type Player {
  last_played: Instrument? = none,
  silent_nanos: Int = 0,
  rushed: List<RushedSwap> = [],
}

// A player has from the end of the last note on one instrument to the start of the first on the
// next.
fn Player.play(edit self, bar: PartBar) {
  measure = bar.measure else return
  if measure.notes.find_where(note => not note.is_rest()) is some(first) {
    spare_nanos = silence_until(@silent_nanos, measure.notes[..first], measure.setting.tempo)
    if @last_played is some(from) and from != measure.instrument {
      available = Duration.from_ms(spare_nanos / 1_000_000)
      needed = from.handling + measure.instrument.handling
      if available < needed {
        @rushed.push(RushedSwap { bar: bar.label, from, to: measure.instrument, available, needed })
      }
    }

    @last_played = measure.instrument
  }

  @silent_nanos = silence_until(@silent_nanos, measure.notes, measure.setting.tempo)
}

// Returns how long the player has been silent at the end of these notes.
fn silence_until(earlier_nanos: Int, notes: [Note], tempo: Tempo) -> Int {
  claim result == silence_after(earlier_nanos, notes, tempo)
  claim if earlier_nanos >= 0 { result >= 0 }

  var silent_nanos = earlier_nanos
  for note in notes {
    silent_nanos = if note.is_rest() { silent_nanos + nanos(note.ticks, tempo) } else { 0 }
  }

  silent_nanos
}

// This rounds up, so that rests that add up to just enough time aren't found to be short.
fn nanos(ticks: Ticks, tempo: Tempo) -> Int {
  claim result == rest_nanos(ticks, tempo)

  ticks_per_minute = tempo * (whole_note / 4)
  (ticks * 60_000_000_000).ceil_div(ticks_per_minute)
}
