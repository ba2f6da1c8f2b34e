// One bar of one part.
import bytes { Bytes }
import ./instrument { Instrument }
import ./note { Meter, Note, transposed }
import ./pitch { Key }
import ./sound { raised, sounds }

pub const min_tempo = 10
pub const max_tempo = 600

// In quarter notes a minute, whatever the meter.
pub type Tempo = Int where min_tempo <= it <= max_tempo

// Each bar has its own, so that a cut can't take a change of key, meter or tempo away with it.
pub data Setting { key: Key = Key {}, meter: Meter = Meter {}, tempo: Tempo = 120 }

pub Setting is Bytes

pub Setting is Shown {
  fn text(self) -> Text { "{@key} {@meter} {@tempo}" }
}

// The key and the notes are at concert pitch.
pub type Measure {
  pub readonly setting: Setting,
  pub readonly instrument: Instrument,
  pub readonly notes: List<Note>,
}
  claim @notes.sum(note => note.ticks) == @setting.meter.ticks()

// However a silent bar's rests were written, they become one.
pub fn Measure.new(setting: Setting, instrument: Instrument, take notes: List<Note>) -> Measure {
  proved require notes.sum(note => note.ticks) == setting.meter.ticks()

  if notes.all(note => note.is_rest()) { notes = [Note { ticks: setting.meter.ticks() }] }
  Measure { setting, instrument, notes }
}

pub fn Measure.is_silent(self) -> Bool { @notes.all(note => note.is_rest()) }

// Pitches are shown either as they sound, or as the instrument reads them.
pub type View = concert | written

// How many semitones above its sound a note is shown.
pub fn View.transposition(self, instrument: Instrument) -> i16 {
  match self {
    :concert => 0
    :written => instrument.transposition
  }
}

// Returns the key and the notes that a view shows.
pub fn Measure.in_view(self, view: View) -> (Key, List<Note>) {
  claim result.1.sum(note => note.ticks) == @setting.meter.ticks()

  claim sounds(result.1) == match view {
    :concert => sounds(@notes)
    :written => raised(sounds(@notes), @instrument.transposition)
  }

  // The signature moves as far as the notes do.
  claim result.0.is_minor == @setting.key.is_minor
  claim match view {
    :concert => result.0 == @setting.key
    :written => (7 * (result.0.sharps - @setting.key.sharps) - @instrument.transposition) % 12 == 0
  }

  (key, interval) = @setting.key.transposed(view.transposition(@instrument))
  (key, transposed(@notes, interval))
}

// As in "clarinet D 4/4 120 D5:1/2 r:1/2". A silent bar has no notes.
pub fn Measure.text(self, view: View) -> Text {
  (key, notes) = @in_view(view)
  setting = Setting { ..@setting, key }
  var text = "{@instrument.name} {setting}"
  if @is_silent() { return text }
  for note in notes { text.add(" {note}") }
  text
}
