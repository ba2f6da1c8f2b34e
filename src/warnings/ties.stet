// Finds the ties that don't lead to their own pitches.
part of warnings

// Returns the positions of the ties that don't lead to their own pitches, in each bar that has any.
pub fn broken_ties(bars: [PartBar]) -> Map<Label, List<Size>> {
  proved require bars.all_distinct(bar => bar.label)
  claim every at, bar in bars { is_tie_warning(bars, at, result.get(bar.label)) }

  var broken = Map<Label, List<Size>>()
  for at, bar in bars {
    invariant every i in 0..at { is_tie_warning(bars, i, broken.get(bars[i].label)) }

    invariant every i in at..bars.size { not broken.has(bars[i].label) }

    measure = bar.measure else continue
    positions = broken_ties_in(measure.notes, bars[at + 1..], repeat_ending(bars[..at + 1]))
    if not positions.is_empty() { broken[bar.label] = positions }
  }

  broken
}

fn broken_ties_in(notes: [Note], later: [PartBar], again: [PartBar]) -> List<Size> {
  claim every at: Size { result.has(at) == breaks_either_way(notes, at, later, again) }

  var positions = List<Size>()
  for at in 0..notes.size {
    invariant every i: Size {
      positions.has(i) == (i < at and breaks_either_way(notes, i, later, again))
    }

    if breaks(notes, at, later) or (not again.is_empty() and breaks(notes, at, again)) {
      positions.push(at)
    }
  }

  positions
}

fn breaks(notes: [Note], at: Size, later: [PartBar]) -> Bool {
  claim result == is_broken_tie(notes, at, later)

  if not notes[at].is_tied { return false }
  following =
    notes.get(at + 1) else later.first_where(bar => bar.measure is not none)?.measure?.notes.first()
  not (following is some(next) and leads_to(notes[at], next))
}

fn leads_to(note: Note, next: Note) -> Bool {
  claim result == sounds_all_of(next, note)

  heights = next.pitches.map(pitch => pitch.height())
  note.pitches.all(pitch => heights.has(pitch.height()))
}
