// What a broken tie is, and that just those are flagged. Only claims use this.
part of warnings

// Whether the note at `at` is tied, and the part's next note doesn't sound all of its pitches.
spec fn is_broken_tie(notes: [Note], at: Int, later: [PartBar]) -> Bool {
  note = notes.get(at) else return false
  if not note.is_tied { return false }
  if notes.get(at + 1) is some(next) { return not sounds_all_of(next, note) }
  next_bar = later.find_where(bar => bar.measure is not none) else return true
  not (later[next_bar].measure?.notes.first() is some(next) and sounds_all_of(next, note))
}

spec fn sounds_all_of(next: Note, note: Note) -> Bool {
  every held in note.pitches {
    any pitch in next.pitches { pitch.height() == held.height() }
  }
}

// Whether a tie in the bar at `place` is broken by going on, or by going back for a repeat.
spec fn can_break(bars: [PartBar], place: Int, at: Int) -> Bool {
  measure = bars.get(place)?.measure else return false
  breaks_either_way(measure.notes, at, bars[place + 1..], repeated_bars(bars[..place + 1]))
}

spec fn breaks_either_way(notes: [Note], at: Int, later: [PartBar], again: [PartBar]) -> Bool {
  is_broken_tie(notes, at, later) or (not again.is_empty() and is_broken_tie(notes, at, again))
}

// Whether this is the warning that's due on the bar at `place`.
pub spec fn is_tie_warning(bars: [PartBar], place: Int, warning: List<Size>?) -> Bool {
  positions = warning else return every at: Size { not can_break(bars, place, at) }
  not positions.is_empty() and every at: Size { positions.has(at) == can_break(bars, place, at) }
}

// Whether a player who goes straight through these bars, and on to the `later` ones, finds that the
// tie at `at` in a bar with this label is broken.
pub spec fn meets_broken_tie(played: [PartBar], later: [PartBar], label: Label, at: Int) -> Bool {
  decreases played.size

  last = played.last() else return false
  (last.label == label
      and last.measure is some(measure)
      and is_broken_tie(measure.notes, at, later))
    or meets_broken_tie(played[..played.size - 1], [last] + later, label, at)
}

pub spec fn always_go_back(vamps: [Size], bar_count: Int) -> Bool {
  vamps.size >= bar_count and not vamps.has(0)
}

// However long each vamp runs, every tie that breaks is flagged. If each is played at least twice,
// every tie that's flagged breaks.
pub proof fn flagged_ties_are_those_that_break(
  bars: [PartBar],
  vamps: [Size],
  label: Label,
  at: Size,
) {
  require has_orderly_repeats(bars), bars.all_distinct(bar => bar.label)

  spec is_met = meets_broken_tie(performed(bars, vamps), [], label, at)
  claim if bars.any(bar => bar.label == label) and broken_ties(bars) returns flagged {
    if flagged.get(label) is some(positions) and positions.has(at) {
      is_met or not always_go_back(vamps, bars.size)
    } else {
      not is_met
    }
  }

  ties_break_going_on_or_back(bars, vamps, label, at, bars.size)
}
