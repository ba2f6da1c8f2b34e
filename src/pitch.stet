// Spelled pitches and keys, and how they're transposed.
//
// A spelling is a place on the line of fifths, where C is 0, G is 1 and F is -1. Each sharp adds
// seven, and two spellings that are twelve apart sound the same.
import bytes { Bytes }

// From F double flat to B double sharp.
pub type Spelling = Int where -15 <= it <= 19

const letters_by_fifths = "FCGDAEB"
const semitones_by_fifths = [5, 0, 7, 2, 9, 4, 11]
const accidentals: List<Text> = ["bb", "b", "", "#", "##"]

fn letter_index(spelling: Spelling) -> Int { (spelling + 15) % 7 }

fn accidental_index(spelling: Spelling) -> Int { (spelling + 15) / 7 }

// This is -1 for C flat and 12 for B sharp, since a note's octave goes by its letter.
fn semitones_above_c(spelling: Spelling) -> Int {
  claim (result - 7 * spelling) % 12 == 0

  semitones_by_fifths[letter_index(spelling)] + accidental_index(spelling) - 2
}

fn spelling_text(spelling: Spelling) -> Text {
  "{Char(letters_by_fifths[letter_index(spelling)])}{accidentals[accidental_index(spelling)]}"
}

fn parse_spelling(word: Str) -> Spelling? {
  letter = try letters_by_fifths.bytes.find(try word.get(0))
  accidental = try accidentals.find_where(signs => signs == word[1..])
  Spelling(7 * accidental + letter - 15)
}

// ## Intervals

// How far a pitch moves, both in sound and in spelling.
pub type Interval { pub readonly semitones: i16, fifths: i16 }
  claim (@semitones - 7 * @fifths) % 12 == 0

pub fn Interval.reversed(self) -> Interval { Interval { semitones: -@semitones, fifths: -@fifths } }

// ## Pitches

// Middle C is C4.
pub data Pitch { spelling: Spelling, octave: i16 }

pub Pitch is Bytes

pub Pitch is Shown {
  fn text(self) -> Text { "{spelling_text(@spelling)}{@octave}" }
}

const octave_characters = ascii_set("-0123456789")

// A pitch may be written octaves away from its sound, so its range is checked once it's in a bar.
pub fn Pitch.parse(word: Str) -> Pitch? {
  split = try word.find_in(octave_characters)
  octave = try i8.of(try word[split..].to_int())
  Pitch { spelling: try parse_spelling(word[..split]), octave }
}

// How high the pitch is, as a MIDI number.
pub fn Pitch.height(self) -> Int { 12 * (Int(@octave) + 1) + semitones_above_c(@spelling) }

// A pitch that would need a triple sharp or flat is respelled.
pub fn Pitch.transposed(self, interval: Interval) -> Pitch {
  claim result.height() == @height() + interval.semitones

  spelling = Spelling(respelled(@spelling + interval.fifths, -15, 19))
  height = @height() + interval.semitones
  Pitch { spelling, octave: i16((height - semitones_above_c(spelling)) / 12 - 1) }
}

// Returns the nearest place from `low` through `high` that sounds the same as `fifths`.
fn respelled(fifths: Int, low: Int, high: Int) -> Int {
  if fifths > high { return high - (high - fifths).floor_mod(12) }
  if fifths < low { return low + (fifths - low).floor_mod(12) }
  fifths
}

// ## Keys

// Flats are negative.
pub type Sharps = Int where -7 <= it <= 7

pub data Key { sharps: Sharps = 0, is_minor: Bool = false }

pub Key is Bytes

const minor_tonic = 3  // A minor has no sharps, and A is three fifths above C.

pub Key is Shown {
  fn text(self) -> Text {
    if @is_minor { "{spelling_text(@sharps + minor_tonic)}m" } else { spelling_text(@sharps) }
  }
}

pub fn Key.parse(word: Str) -> Key? {
  is_minor = word.ends_with("m")
  tonic = try parse_spelling(word.strip_suffix("m") else word)
  Key { sharps: try Sharps.of(if is_minor { tonic - minor_tonic } else { tonic }), is_minor }
}

// Returns the key that's this much higher, and the interval that takes its notes there. Unless it
// moves by whole octaves, the new key has at most six sharps or flats.
pub fn Key.transposed(self, semitones: i16) -> (Key, Interval) {
  claim result.1.semitones == semitones

  // The signature moves as far as the notes do.
  claim (7 * (result.0.sharps - @sharps) - semitones) % 12 == 0

  fifths = respelled(7 * Int(semitones), -5, 6)
  sharps = if fifths == 0 { @sharps } else { Sharps(respelled(@sharps + fifths, -6, 6)) }
  (Key { ..self, sharps }, Interval { semitones, fifths: i16(sharps - @sharps) })
}
