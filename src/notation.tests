// Written music for the tests' model. It works by letter names, as a musician does, and shares
// nothing with the server's line of fifths.

// ## Pitches

// `step` counts letters up from C-1, and `height` counts semitones.
pub data Tone { step: Int, height: Int }

const letters = "CDEFGAB"
const major_scale = [0, 2, 4, 5, 7, 9, 11]

fn natural_height(step: Int) -> Int { 12 * step.floor_div(7) + major_scale[step.floor_mod(7)] }

pub fn Tone.new(name: Str) -> Tone {
  letter = letters.bytes.find(name[0]) else panic("no letter")
  octave = name[1..].replace("#", "").replace("b", "").to_int() else panic("no octave")
  step = 7 * (octave + 1) + letter
  Tone { step, height: natural_height(step) + name.count("#") - name.count("b") }
}

fn Tone.sharps(self) -> Int { @height - natural_height(@step) }

fn Tone.name(self) -> Text {
  signs = if @sharps() > 0 { "#".repeat(@sharps()) } else { "b".repeat(-@sharps()) }
  "{Char(letters[@step.floor_mod(7)])}{signs}"
}

pub fn Tone.text(self) -> Text { "{@name()}{@step.floor_div(7) - 1}" }

pub data Shift { steps: Int, semitones: Int }

pub fn Shift.back(self) -> Shift { Shift { steps: -@steps, semitones: -@semitones } }

// A triple sharp or flat is written with the next letter.
pub fn Tone.shifted(self, shift: Shift) -> Tone {
  var tone = Tone { step: @step + shift.steps, height: @height + shift.semitones }
  while tone.sharps().abs() > 2 { tone.step += tone.sharps().sign() }
  tone
}

// ## Keys

// Both go from seven flats to seven sharps.
const majors: List<Text> = [
  "Cb", "Gb", "Db", "Ab", "Eb", "Bb", "F", "C", "G", "D", "A", "E", "B", "F#", "C#",
]

const minors: List<Text> = [
  "Ab", "Eb", "Bb", "F", "C", "G", "D", "A", "E", "B", "F#", "C#", "G#", "D#", "A#",
]

pub data Signature { sharps: Int = 0, is_minor: Bool = false }

fn Signature.tonic(self) -> Tone {
  Tone("{if @is_minor { minors[@sharps + 7] } else { majors[@sharps + 7] }}4")
}

pub fn Signature.text(self) -> Text { "{@tonic().name()}{if @is_minor { "m" } else { "" }}" }

// Returns the key that's this much higher, and the shift from this tonic to that one.
pub fn Signature.raised(self, semitones: Int) -> (Signature, Shift) {
  if semitones % 12 == 0 {
    return (self, Shift { steps: 7 * semitones / 12, semitones })
  }

  from = @tonic()
  choices = List
    .filled_by(13, at => Signature { ..self, sharps: 6 - at })
    .filter(key => (key.tonic().height - from.height - semitones) % 12 == 0)
  key = choices.min_by(choice => (choice.sharps - @sharps).abs()) else panic("no such key")
  octaves = (from.height + semitones - key.tonic().height) / 12
  (key, Shift { steps: key.tonic().step + 7 * octaves - from.step, semitones })
}

// ## Notes

pub const semibreve = 5_765_760

// A note, a chord or a rest.
pub data Event { tones: List<Tone> = [], length: Int, is_tied: Bool = false }

pub fn tones_text(tones: [Tone]) -> Text {
  if tones.is_empty() { "r" } else { tones.map(tone => tone.text()).join("+") }
}

pub fn events_text(events: [Event]) -> Text {
  words = events.map(event => {
    divisor = event.length.gcd(semibreve)
    tie = if event.is_tied { "~" } else { "" }
    "{tones_text(event.tones)}:{event.length / divisor}/{semibreve / divisor}{tie}"
  })

  words.join(" ")
}

pub fn shifted(events: [Event], shift: Shift) -> List<Event> {
  events.map(event => Event { ..event, tones: event.tones.map(tone => tone.shifted(shift)) })
}
