// Notes, rests and chords, and the meters that they fill.
import bytes { Bytes }
import ./pitch { Interval, Pitch }
import ./sound { raised, sounds, without_final_rests }

// This divides into 128th notes, and into tuplets of three, five, seven, nine, eleven and thirteen.
// Notes are saved in ticks, so changing it takes a new version of Note.
pub const whole_note = 128 * 9 * 5 * 7 * 11 * 13

const max_beats = 32

// A length of time, up to that of the longest bar.
pub type Ticks = Int where 1 <= it <= max_beats * whole_note

// Writes a length as a fraction of a whole note.
pub fn length_text(ticks: Ticks) -> Text {
  divisor = ticks.gcd(whole_note)
  "{ticks / divisor}/{whole_note / divisor}"
}

fn parse_fraction(word: Str) -> (u32, u32)? {
  (top, bottom) = word.cut('/')
  (try u32.of(try top.parse_digits(10)), try u32.of(try (try bottom).parse_digits(10)))
}

fn parse_length(word: Str) -> Ticks? {
  (top, bottom) = try parse_fraction(word)
  if bottom == 0 or whole_note % Int(bottom) != 0 { return none }
  Ticks.of(whole_note / Int(bottom) * Int(top))
}

// ## Meters

pub type Beats = Int where 1 <= it <= max_beats
pub type BeatUnit = Int where 1 <= it <= 32 and 32 % it == 0

pub data Meter { beats: Beats = 4, unit: BeatUnit = 4 }

pub Meter is Bytes

pub Meter is Shown {
  fn text(self) -> Text { "{@beats}/{@unit}" }
}

pub fn Meter.parse(word: Str) -> Meter? {
  (beats, unit) = try parse_fraction(word)
  Meter { beats: try Beats.of(beats), unit: try BeatUnit.of(unit) }
}

// How long one bar is.
pub fn Meter.ticks(self) -> Ticks {
  claim result * @unit == @beats * whole_note

  whole_note / @unit * @beats
}

// ## Notes

// A rest has no pitches, and a chord has several. A tie joins a note to the next.
pub data Note { pitches: List<Pitch> = [], ticks: Ticks, is_tied: Bool = false }

pub Note is Bytes {
  version = 2

  fn upgrade(take saved: NoteV1) -> Note {
    // It's the same fraction of a whole note.
    claim result.ticks * whole_note_v1 == saved.ticks * whole_note

    Note {
      pitches: saved.pitches,
      ticks: saved.ticks * (whole_note / whole_note_v1),
      is_tied: saved.is_tied,
    }
  }
}

pub Note is Shown {
  fn text(self) -> Text {
    "{pitches_text(@pitches)}:{length_text(@ticks)}{if @is_tied { "~" } else { "" }}"
  }
}

pub fn Note.is_rest(self) -> Bool { @pitches.is_empty() }

// Reads a note such as `F#4:1/4`, `C4+E4:3/8~` or `r:1/2`.
pub fn Note.parse(word: Str) -> Note? {
  (sound, length) = (word.strip_suffix("~") else word).cut(':')
  note = Note {
    pitches: try parse_pitches(sound),
    ticks: try parse_length(try length),
    is_tied: word.ends_with("~"),
  }

  if note.is_rest() and note.is_tied { none } else { note }
}

pub fn parse_pitches(word: Str) -> List<Pitch>? {
  var pitches = List<Pitch>()
  if word == "r" { return pitches }
  for name in word.split('+') { pitches.push(try Pitch.parse(name)) }
  pitches
}

pub fn pitches_text(pitches: [Pitch]) -> Text {
  if pitches.is_empty() { "r" } else { pitches.map(pitch => pitch.text()).join("+") }
}

// Changes the silence at the end of these notes, so that they last as near to `ticks` as they can.
pub fn with_final_rest(notes: [Note], ticks: Ticks) -> List<Note> {
  claim without_final_rests(sounds(result)) == without_final_rests(sounds(notes))

  if notes.sum(note => note.ticks) == ticks { return notes }
  var fitted = copy notes
  while fitted.last() is some(last) and last.is_rest() {
    invariant without_final_rests(sounds(fitted)) == without_final_rests(sounds(notes))

    _ = fitted.pop()
  }

  if Ticks.of(ticks - fitted.sum(note => note.ticks)) is some(silence) {
    fitted.push(Note { ticks: silence })
  }

  fitted
}

// ## Transposing

pub fn Note.transposed(self, interval: Interval) -> Note {
  claim sounds([result]) == raised(sounds([self]), interval.semitones)

  Note {
    pitches: @pitches.map(pitch => pitch.transposed(interval)),
    ticks: @ticks,
    is_tied: @is_tied,
  }
}

pub fn transposed(notes: [Note], interval: Interval) -> List<Note> {
  claim sounds(result) == raised(sounds(notes), interval.semitones)
  claim result.sum(note => note.ticks) == notes.sum(note => note.ticks)

  notes.map(note => note.transposed(interval))
}

// ## Notes in older scores

const whole_note_v1 = 128 * 9 * 5 * 7

type TicksV1 = Int where 1 <= it <= max_beats * whole_note_v1

data NoteV1 { pitches: List<Pitch> = [], ticks: TicksV1, is_tied: Bool = false }

pub NoteV1 is Bytes
