// Finds what a player couldn't play.
import ./instrument { Instrument }
import ./label { Label }
import ./layout { PartBar }
import ./measure { Measure, Tempo }
import ./note { Note, Ticks, whole_note }

// Returns the positions of the notes that the instrument can't reach.
pub fn out_of_range(measure: Measure) -> List<Size> {
  claim every at in 0..measure.notes.size {
    result.has(at) == any pitch in measure.notes[at].pitches {
      not (measure.instrument.lowest <= pitch.height() <= measure.instrument.highest)
    }
  }

  instrument = measure.instrument
  positions_where(measure.notes, note => note.pitches.any(pitch => {
    pitch.height() < instrument.lowest or pitch.height() > instrument.highest
  }))
}

// Returns the positions of the chords that have more notes than the instrument can sound at once.
pub fn oversized_chords(measure: Measure) -> List<Size> {
  claim every at in 0..measure.notes.size {
    result.has(at) == (measure.notes[at].pitches.size > measure.instrument.voices)
  }

  positions_where(measure.notes, note => note.pitches.size > measure.instrument.voices)
}

fn positions_where(notes: [Note], test: fn(Note) -> Bool) -> List<Size> {
  var positions = List<Size>()
  for at, note in notes {
    if test(note) { positions.push(at) }
  }

  positions
}

pub data RushedSwap { from: Instrument, to: Instrument, available: Duration, needed: Duration }

// A player has from the end of the last note on one instrument to the start of the first on the
// next. Each rushed swap is listed under the bar of that first note.
pub fn rushed_swaps(bars: [PartBar]) -> Map<Label, RushedSwap> {
  var rushed = Map<Label, RushedSwap>(), last_played: Instrument? = none, silent_nanos = 0
  for bar in bars {
    measure = bar.measure else continue
    for note in measure.notes {
      if note.is_rest() {
        silent_nanos += nanos(note.ticks, measure.setting.tempo)
        continue
      }

      if last_played is some(from) and from != measure.instrument {
        available = Duration.from_ms(silent_nanos / 1_000_000)
        needed = from.handling + measure.instrument.handling
        if available < needed {
          rushed[bar.label] = RushedSwap { from, to: measure.instrument, available, needed }
        }
      }

      last_played = measure.instrument
      silent_nanos = 0
    }
  }

  rushed
}

// This rounds up, so that rests that add up to just enough time aren't found to be short.
fn nanos(ticks: Ticks, tempo: Tempo) -> Int {
  ticks_per_minute = tempo * (whole_note / 4)
  (ticks * 60_000_000_000).ceil_div(ticks_per_minute)
}
