// Finds what a player couldn't play. Range and chords are here, and ties and swaps in warnings/.
part warnings/swaps, warnings/ties
part proofs/warnings, warnings/cut_spec, warnings/swap_spec, warnings/tie_spec

import ./instrument { Instrument }
import ./label { Label }
import ./layout { PartBar, has_a_note, has_notes, uncut }
import ./measure { Measure, Tempo }
import ./note { Note, Ticks, whole_note }
import ./performance {
  copies, has_orderly_repeats, performed, repeat_ending, repeated_bars, repeats_avoid_cuts,
  times_back,
}

// Returns the positions of the notes that the instrument can't reach.
pub fn out_of_range(measure: Measure) -> List<Size> {
  claim every at in 0..measure.notes.size {
    result.has(at) == any pitch in measure.notes[at].pitches {
      not (measure.instrument.lowest <= pitch.height() <= measure.instrument.highest)
    }
  }

  instrument = measure.instrument
  positions_where(measure.notes, note => note.pitches.any(pitch => {
    pitch.height() < instrument.lowest or pitch.height() > instrument.highest
  }))
}

// Returns the positions of the chords that have more notes than the instrument can sound at once.
pub fn oversized_chords(measure: Measure) -> List<Size> {
  claim every at in 0..measure.notes.size {
    result.has(at) == (measure.notes[at].pitches.size > measure.instrument.voices)
  }

  positions_where(measure.notes, note => note.pitches.size > measure.instrument.voices)
}

fn positions_where(notes: [Note], test: fn(Note) -> Bool) -> List<Size> {
  var positions = List<Size>()
  for at, note in notes {
    if test(note) { positions.push(at) }
  }

  positions
}
