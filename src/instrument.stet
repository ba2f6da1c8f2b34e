// The instruments that a part can be written for.

// - `transposition` is how many semitones above its sound a note is written.
// - `lowest` and `highest` are sounding pitches, as MIDI numbers, where middle C is 60.
// - `voices` is how many notes it can sound at once.
// - `handling` is how long it takes to pick up, or to put down.
pub table Instrument | transposition: i16 | lowest: Int | highest: Int | voices: Int
    | handling: Duration {
  piccolo       | -12 | 74 | 108 | 1  | 2s
  flute         | 0   | 60 | 98  | 1  | 2s
  alto_flute    | 5   | 55 | 91  | 1  | 2s
  oboe          | 0   | 58 | 93  | 1  | 3s
  english_horn  | 7   | 52 | 84  | 1  | 3s
  eb_clarinet   | -3  | 55 | 96  | 1  | 2s
  clarinet      | 2   | 50 | 94  | 1  | 2s
  a_clarinet    | 3   | 49 | 93  | 1  | 2s
  bass_clarinet | 14  | 34 | 77  | 1  | 4s
  bassoon       | 0   | 34 | 76  | 1  | 4s
  soprano_sax   | 2   | 56 | 88  | 1  | 2s
  alto_sax      | 9   | 49 | 81  | 1  | 3s
  tenor_sax     | 14  | 44 | 76  | 1  | 3s
  baritone_sax  | 21  | 36 | 69  | 1  | 4s
  horn          | 7   | 35 | 77  | 1  | 2s
  trumpet       | 2   | 52 | 87  | 1  | 2s
  flugelhorn    | 2   | 52 | 82  | 1  | 2s
  trombone      | 0   | 40 | 77  | 1  | 3s
  bass_trombone | 0   | 31 | 70  | 1  | 3s
  tuba          | 0   | 26 | 65  | 1  | 5s
  timpani       | 0   | 38 | 60  | 2  | 2s
  glockenspiel  | -24 | 79 | 108 | 4  | 2s
  xylophone     | -12 | 65 | 108 | 4  | 2s
  vibraphone    | 0   | 53 | 89  | 4  | 2s
  piano         | 0   | 21 | 108 | 10 | 1s
  celesta       | -12 | 60 | 108 | 10 | 1s
  harp          | 0   | 23 | 104 | 8  | 3s
  guitar        | 12  | 40 | 86  | 6  | 3s
  bass_guitar   | 12  | 28 | 67  | 4  | 3s
  violin        | 0   | 55 | 105 | 4  | 2s
  viola         | 0   | 48 | 93  | 4  | 2s
  cello         | 0   | 36 | 84  | 4  | 4s
  double_bass   | 12  | 28 | 67  | 2  | 5s
}
