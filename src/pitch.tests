import ./notation { Signature, Tone }

fn height_of(word: Str) -> Int? { Pitch.parse(word)?.height() }

expect ["C4", "D4", "E4", "F4", "G4", "A4", "B4"].filter_map(word => height_of(word))
  == [60, 62, 64, 65, 67, 69, 71]

expect height_of(each("B#3", "Dbb4")) == 60
expect height_of(each("Cb4", "A##3")) == 59
expect height_of("C-1") == 0
expect height_of("C11") == 144
expect Pitch.parse(each("", "C", "4", "H4", "c4", "C###4", "C#b4", "C128", "é4")) is none
expect Key.parse(each("", "m", "G#", "Fb", "Dbm", "Amm")) is none

// Returns the key and the pitch, both moved.
fn moved(key: Str, pitch: Str, semitones: i16) -> Text? {
  (new_key, interval) = (try Key.parse(key)).transposed(semitones)
  "{new_key} {(try Pitch.parse(pitch)).transposed(interval)}"
}

expect moved("C", "Bb3", 2) == "D C4"
expect moved("Eb", "Eb4", 9) == "C C5"
expect moved("Am", "G#4", 7) == "Em D#5"
expect moved("A", "C#5", 3) == "C E5"
expect moved("C#", "B#3", -12) == "C# B#2"

// An alto sax reads A flat, and not a key of eight sharps.
expect moved("B", "D#4", 9) == "Ab C5"

// This would be a C triple sharp.
expect moved("C", "B##3", 2) == "D D#4"

test "a pitch and a key read back as they're written" (spelling: Spelling, key: Key) {
  pitch = Pitch { spelling, octave: each(-1, 4, 10) }
  expect Pitch.parse("{pitch}") == pitch
  expect Key.parse("{key}") == key
}

test "in every key, every spelling is transposed as a musician would do it by letter names" {
  signature = Signature { sharps: each(-7..=7), is_minor: each(false, true) }
  for semitones in -24..=24 {
    (key, shift) = signature.raised(semitones)
    for spelling in -15..=19 {
      name = "{spelling_text(spelling)}4"
      expect height_of(name) == Tone(name).height
      expect moved(signature.text(), name, i16(semitones))
        == "{key.text()} {Tone(name).shifted(shift).text()}"
    }
  }
}
