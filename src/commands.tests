// These tests give requests to a score, with no server around it.
import ./instrument { Instrument }
import ./notation { Tone }
import ./requests { ask, sample_requests }

// Returns the lines of a listing, without its heading.
fn Score.lines(edit self, request: Str) -> List<Text> {
  reply = ask(edit self, request)
  lines = reply.lines()
  expect lines[0] == "OK {lines.size - 1}"
  lines[1..].map(line => copy line)
}

fn Score.make(edit self, commands: [Str]) {
  for command in commands { expect ask(edit self, command).starts_with("OK") }
}

fn score_after(commands: [Str]) -> Score {
  var score = Score.new()
  score.make(commands)
  score
}

// Begins with four bars for a flute and a clarinet.
fn duet_after(commands: [Str]) -> Score {
  var score = score_after(["PART a flute", "PART b clarinet", "APPEND 4"])
  score.make(commands)
  score
}

// The same with eight bars.
fn eight_bars_after(commands: [Str]) -> Score {
  var score = duet_after(["APPEND 4"])
  score.make(commands)
  score
}

// ## Bar numbers

test "inserted bars get letters, and the others keep their numbers" {
  var score = Score.new()
  expect ask(edit score, "APPEND 3") == "OK 1 2 3"
  expect ask(edit score, "INSERT 2 2") == "OK 2A 2B"
  expect ask(edit score, "INSERT 2A 1") == "OK 2AA"
  expect ask(edit score, "INSERT 2 1") == "OK 2.A"
  expect ask(edit score, "INSERT 0 1") == "OK 0A"
  expect ask(edit score, "INSERT 3 1") == "OK 3A"
  expect ask(edit score, "APPEND 1") == "OK 4"
}

test "a cut bar's label isn't used again" {
  var score = score_after(["APPEND 3", "INSERT 1 2", "CUT 1A-3"])
  expect ask(edit score, "INSERT 1 1") == "OK 1C"
  expect ask(edit score, "APPEND 1") == "OK 4"
  expect ask(edit score, "INSERT 2 1") == "ERR cut bar 2"
  score.make(["RESTORE 2"])
  expect ask(edit score, "INSERT 2 1") == "OK 2A"
}

test "bars that don't exist, or are too many, are refused" {
  var score = score_after(["APPEND 4000"])
  expect ask(edit score, "INSERT 1A 1") == "ERR missing bar 1A"
  expect ask(edit score, "CUT 0-2") == "ERR missing bar 0"
  expect ask(edit score, "CUT 4000-4001") == "ERR missing bar 4001"
  expect ask(edit score, "CUT 1-501") == "ERR limit of 500 bars at once"
  expect ask(edit score, "APPEND 0") == "ERR bad request, expected a count of 1 or more"
  expect ask(edit score, "APPEND 1001") == "ERR limit of 5000 bars"
  expect ask(edit score, "INSERT 1 {Int.max_value()}") == "ERR limit of 5000 bars"
  expect ask(edit score, "INSERT 1 833") == "ERR limit of letters after bar 1"
}

// ## Notes

test "notes that are written in a transposed part reach the score at concert pitch" {
  var score = score_after(["PART reed alto_sax", "PART bass double_bass", "APPEND 2", "CUT 2"])
  score.make(["WRITE reed 1 alto_sax A4:1/2 C#5:1/2~", "WRITE bass 1 concert r:1/2 C2:1/2"])
  expect score.lines("PARTS") == ["bass double_bass", "reed alto_sax"]
  expect score.lines("SCORE 1-2") == [
    "1 bar C 4/4 120",
    "1 part bass double_bass C 4/4 120 r:1/2 C2:1/2",
    "1 part reed alto_sax C 4/4 120 C4:1/2 E4:1/2~",
    "2 cut",
  ]

  score.make(["NOTE reed 1 alto_sax 2 C5", "CLEAR bass 1-2"])
  expect score.lines("SCORE 1")[1..] == ["1 part reed alto_sax C 4/4 120 C4:1/2 Eb4:1/2~"]
}

test "each transposing instrument's written C5 sounds where the textbooks say" {
  for (instrument, sound) in [
    ("piccolo", "C6"),
    ("alto_flute", "G4"),
    ("english_horn", "F4"),
    ("eb_clarinet", "Eb5"),
    ("clarinet", "Bb4"),
    ("a_clarinet", "A4"),
    ("bass_clarinet", "Bb3"),
    ("soprano_sax", "Bb4"),
    ("alto_sax", "Eb4"),
    ("tenor_sax", "Bb3"),
    ("baritone_sax", "Eb3"),
    ("horn", "F4"),
    ("trumpet", "Bb4"),
    ("flugelhorn", "Bb4"),
    ("glockenspiel", "C7"),
    ("xylophone", "C6"),
    ("celesta", "C6"),
    ("guitar", "C4"),
    ("bass_guitar", "C4"),
    ("double_bass", "C4"),
  ] {
    var score = score_after(["PART a {instrument}", "APPEND 1", "WRITE a 1 {instrument} C5:1/1"])
    expect score.lines("SCORE 1")[1] == "1 part a {instrument} C 4/4 120 {sound}:1/1"
  }
}

test "a copyist can mend a bar that's shown with a note below octave -1" {
  var score = score_after(["PART keys piano", "PART bells glockenspiel", "APPEND 1"])
  score.make(["WRITE keys 1 piano A0:1/2 C6:1/2", "DOUBLE bells 1 keys 0"])
  expect score.lines("SHOW bells")[0] == "1 play glockenspiel C 4/4 120 A-2:1/2 C4:1/2"
  expect ask(edit score, "WRITE bells 1 glockenspiel A-2:1/2 D4:1/2") == "OK"
  expect score.lines("SHOW bells concert")[0] == "1 play glockenspiel C 4/4 120 A0:1/2 D6:1/2"
}

test "for every instrument, a note is accepted or refused by its sound, however it's written" {
  instrument = each(Instrument.all)
  var score = score_after(["PART a {instrument.name}", "APPEND 1"])
  for octave in -5..=13 {
    for name in ["Cbb", "C", "E", "G", "G#", "B", "B##"] {
      pitch = "{name}{octave}"
      sound = Tone(pitch).height - instrument.transposition
      reply = if 0 <= sound <= 127 {
        "OK"
      } else {
        "ERR pitch would sound outside C-1 to G9 in bar 1"
      }

      expect ask(edit score, "WRITE a 1 {instrument.name} {pitch}:1/1") == reply
      expect ask(edit score, "NOTE a 1 {instrument.name} 1 {pitch}") == reply
    }
  }
}

test "notes that don't belong in a bar are refused" {
  var score = score_after(["PART reed clarinet", "APPEND 2", "CUT 2"])
  expect ask(edit score, "WRITE reed 1 concert C4:{each("3/4", "5/4")}")
    == "ERR length of the notes doesn't match the meter in bar 1"
  expect ask(edit score, "WRITE reed 1 flute C4:1/1")
    == "ERR instrument isn't the one that the part has in bar 1"
  expect ask(edit score, "WRITE reed 1 clarinet {each("C-1", "Cbb-128", "B##127")}:1/1")
    == "ERR pitch would sound outside C-1 to G9 in bar 1"
  expect ask(edit score, "WRITE reed 1 concert {"C4+".repeat(128)}C4:1/1")
    == "ERR limit of notes in bar 1"
  expect ask(edit score, "WRITE reed 2 concert C4:1/1") == "ERR cut bar 2"
  expect ask(edit score, "WRITE tuba 1 concert C4:1/1") == "ERR missing part tuba"
  expect ask(edit score, "NOTE reed 1 concert 2 C4") == "ERR missing note in bar 1"
}

// ## Parts

test "a part is transposed, and its silent bars are counted" {
  var score = score_after(["PART reed clarinet", "APPEND 8"])
  score.make(["WRITE reed 2 concert r:1/2 r:1/2", "WRITE reed 5 concert E4:1/2 r:1/2"])
  expect score.lines("SHOW reed") == [
    "1-4 rest 4 clarinet D 4/4 120",
    "5 play clarinet D 4/4 120 F#4:1/2 r:1/2",
    "6-8 rest 3 clarinet D 4/4 120",
  ]
  expect score.lines("SHOW reed concert")[1] == "5 play clarinet C 4/4 120 E4:1/2 r:1/2"
}

test "a rest is broken at cuts and inserts, and joins up when a cut is restored" {
  var score = score_after(["PART a flute", "APPEND 9", "INSERT 2 3", "CUT 5-7"])
  expect score.lines("SHOW a") == [
    "1-2 rest 2 flute C 4/4 120",
    "2A-2C rest 3 flute C 4/4 120",
    "3-4 rest 2 flute C 4/4 120",
    "5-7 cut",
    "8-9 rest 2 flute C 4/4 120",
  ]

  score.make(["RESTORE 5-7"])
  expect score.lines("SHOW a")[2..] == ["3-9 rest 7 flute C 4/4 120"]
}

test "a restored bar has its notes back" {
  var score = score_after(["PART a flute", "APPEND 1", "WRITE a 1 flute C5:1/1", "CUT 1"])
  expect score.lines("SHOW a") == ["1 cut"]
  score.make(["RESTORE 1"])
  expect score.lines("SHOW a") == ["1 play flute C 4/4 120 C5:1/1"]
}

// ## Keys, meters and tempos

test "KEY leaves the notes sounding as they did, and TRANSPOSE moves them" {
  var score = score_after(["PART reed alto_sax", "APPEND 1", "WRITE reed 1 concert B3:1/1"])
  expect score.lines("SHOW reed") == ["1 play alto_sax A 4/4 120 G#4:1/1"]
  score.make(["KEY 1 B"])
  expect score.lines("SHOW reed") == ["1 play alto_sax Ab 4/4 120 Ab4:1/1"]
  score.make(["TRANSPOSE 1 -1"])
  expect score.lines("SHOW reed") == ["1 play alto_sax G 4/4 120 G4:1/1"]
  expect score.lines("SHOW reed concert") == ["1 play alto_sax Bb 4/4 120 Bb3:1/1"]
}

test "a rest is broken at each new key, meter and tempo, even if the change's first bar is cut" {
  var score = score_after(["PART a flute", "APPEND 8"])
  score.make(["KEY 3-8 Gm", "METER 5-8 6/8", "TEMPO 7-8 90", "CUT 3"])
  expect score.lines("SHOW a") == [
    "1-2 rest 2 flute C 4/4 120",
    "3 cut",
    "4 rest 1 flute Gm 4/4 120",
    "5-6 rest 2 flute Gm 6/8 120",
    "7-8 rest 2 flute Gm 6/8 90",
  ]
}

test "a new bar takes after the one that's played before it" {
  var score = score_after(["APPEND 3", "KEY 1 D", "METER 2 3/4", "TEMPO 3 60", "CUT 3"])
  score.make(["INSERT 0 1", "INSERT 1 1", "APPEND 1"])
  expect score.lines("SCORE 0A-4") == [
    "0A bar D 4/4 120", "1 bar D 4/4 120", "1A bar D 4/4 120", "2 bar C 3/4 120", "3 cut",
    "4 bar C 3/4 120",
  ]
}

test "a cut bar is transposed with the bars around it" {
  var score = score_after(["PART a flute", "APPEND 3", "WRITE a 2 flute C5:1/1", "CUT 2"])
  score.make(["TRANSPOSE 1-3 2", "RESTORE 2"])
  expect score.lines("SHOW a")[1] == "2 play flute D 4/4 120 D5:1/1"
}

test "a new meter adds or drops silence, and never drops a note" {
  var score = score_after(["PART a flute", "APPEND 2", "WRITE a 2 flute r:1/4 C5:1/4 r:1/2"])
  score.make(["METER 1-2 2/4"])
  expect score.lines("SHOW a")[1] == "2 play flute C 2/4 120 r:1/4 C5:1/4"
  score.make(["METER 1-2 7/8"])
  expect score.lines("SHOW a")[1] == "2 play flute C 7/8 120 r:1/4 C5:1/4 r:3/8"
  expect ask(edit score, "METER 1-2 3/8")
    == "ERR length of the notes doesn't match the meter in bar 2"
}

test "a cut bar's note stops a METER until it's cleared, though no view shows it" {
  var score = eight_bars_after(["WRITE b 3 concert C5:1/1", "CUT 3"])
  expect ask(edit score, "METER 1-8 3/4")
    == "ERR length of the notes doesn't match the meter in bar 3"
  expect score.lines("SCORE 1-3") == ["1 bar C 4/4 120", "2 bar C 4/4 120", "3 cut"]
  score.make(["CLEAR b 3", "METER 1-8 3/4", "RESTORE 3"])
  expect score.lines("SHOW b") == ["1-8 rest 8 clarinet D 3/4 120"]
}

test "a sound always comes back, but its spelling may not" {
  var score = eight_bars_after(["KEY 1 B", "WRITE b 1 clarinet A#4:1/1"])
  expect score.lines("SHOW b")[0] == "1 play clarinet Db 4/4 120 Bb4:1/1"
  score.make(["KEY 2-8 F#", "TRANSPOSE 3-6 -1", "TRANSPOSE 3-6 1"])
  expect score.lines("SHOW a") == [
    "1 rest 1 flute B 4/4 120",
    "2 rest 1 flute F# 4/4 120",
    "3-6 rest 4 flute Gb 4/4 120",
    "7-8 rest 2 flute F# 4/4 120",
  ]
}

// ## Doubling

fn doubled_score() -> Score {
  score_after([
    "PART a violin",
    "PART b clarinet",
    "PART c piccolo",
    "APPEND 1",
    "DOUBLE b 1 a -1",
    "DOUBLE c 1 b 2",
    "WRITE a 1 violin E5:1/1",
  ])
}

test "an edit reaches every part that doubles it, each in its own key" {
  var score = doubled_score()
  expect score.lines("SHOW b") == ["1 play clarinet D 4/4 120 F#4:1/1"]
  expect score.lines("SHOW c") == ["1 play piccolo C 4/4 120 E5:1/1"]
  expect score.lines("SCORE 1")[4..] == ["1 double c b 2", "1 part c piccolo C 4/4 120 E6:1/1"]
}

test "an edit to a doubling part ends its doubling, and leaves the source alone" {
  var score = doubled_score()
  score.make(["NOTE b 1 clarinet 1 A4"])
  expect score.lines("SCORE 1")[1..] == [
    "1 part a violin C 4/4 120 E5:1/1",
    "1 part b clarinet C 4/4 120 G4:1/1",
    "1 double c b 2",
    "1 part c piccolo C 4/4 120 G6:1/1",
  ]
}

test "UNDOUBLE keeps the notes, and CLEAR doesn't" {
  var score = doubled_score()
  score.make(["UNDOUBLE b 1", "WRITE a 1 violin C5:1/1", "CLEAR c 1"])
  expect score.lines("SHOW b") == ["1 play clarinet D 4/4 120 F#4:1/1"]
  expect score.lines("SHOW c") == ["1 rest 1 piccolo C 4/4 120"]
}

test "no part can end up doubling itself, or a part that isn't there" {
  var score = doubled_score()
  expect ask(edit score, "DOUBLE a 1 {each("a", "b", "c")} 0") == "ERR loop of doublings in bar 1"
  expect ask(edit score, each("DOUBLE a 1 d 0", "DOUBLE d 1 a 0", "UNDOUBLE d 1", "CLEAR d 1"))
    == "ERR missing part d"
}

test "a DOUBLE with its names the wrong way round is refused, and erases nothing" {
  var score = eight_bars_after(["WRITE a 3 concert C5:1/1"])
  before = score.lines("SCORE 1-8")
  expect ask(edit score, "DOUBLE a 1-8 b 0") == "ERR exists notes in bar 3"
  expect score.lines("SCORE 1-8") == before

  score.make(["DOUBLE b 1-8 a 0", "DOUBLE b 1-8 a -1"])
  expect score.lines("SHOW b").has("3 play clarinet D 4/4 120 D4:1/1")
  expect ask(edit score, "DOUBLE a 3 b 0") == "ERR loop of doublings in bar 3"
  score.make(["UNDOUBLE b 1-8"])
  expect ask(edit score, "DOUBLE b 1-8 a {each(0, 10)}") == "ERR exists notes in bar 3"
}

test "a note in a cut bar stops a DOUBLE until it's cleared, and rests don't" {
  var score = eight_bars_after(["WRITE b 2 concert r:1/2 r:1/2", "WRITE b 5 concert C5:1/1"])
  score.make(["CUT 5"])
  expect ask(edit score, "DOUBLE b 1-8 a 0") == "ERR exists notes in bar 5"
  score.make(["DOUBLE b 1-4 a 0", "RESTORE 5"])
  expect score.lines("SHOW b").has("5 play clarinet D 4/4 120 D5:1/1")
  score.make(["CUT 5", "CLEAR b 1-8", "DOUBLE b 1-8 a 0"])
}

test "the first bar that's at fault decides why a DOUBLE is refused" {
  var score = duet_after(["WRITE a 1 concert C5:1/1", "WRITE b 2 concert r:3/4 C5:1/4"])
  score.make(["DOUBLE a 3 b 0", "WRITE b 4 concert C5:1/1"])
  expect ask(edit score, "DOUBLE b 1-4 a 10")
    == "ERR pitch would sound outside C-1 to G9 in bar 1 for part b"
  expect ask(edit score, "DOUBLE b 2-4 a 10") == "ERR exists notes in bar 2"
  expect ask(edit score, "DOUBLE b 3-4 a 10") == "ERR loop of doublings in bar 3"
}

test "a doubling can't be taken past G9, by DOUBLE or by an edit to its source" {
  refusal = "ERR pitch would sound outside C-1 to G9 in bar 1 for part b"
  var score = duet_after(["WRITE a 1 concert C5:1/1"])
  expect ask(edit score, "DOUBLE b 1 a 10") == refusal
  expect score.lines("SHOW b") == ["1-4 rest 4 clarinet D 4/4 120"]
  score.make(["DOUBLE b 1 a 4", "NOTE a 1 concert 1 G5"])
  for request in ["NOTE a 1 concert 1 G#5", "WRITE a 1 concert A5:1/1", "TRANSPOSE 1 1"] {
    expect ask(edit score, request) == refusal
  }

  expect ask(edit score, "WRITE a 1 concert A9:1/1")
    == "ERR pitch would sound outside C-1 to G9 in bar 1"
  expect ask(edit score, "UNDOUBLE b 1") == "OK"
}

test "a doubling can go down to C-1, and no further" {
  var score = duet_after(["WRITE a 1 concert r:1/2 E5+C5:1/2", "DOUBLE b 1 a -6"])
  expect ask(edit score, "NOTE a 1 concert 2 E5+Cb5")
    == "ERR pitch would sound outside C-1 to G9 in bar 1 for part b"
}

test "a DOUBLE is refused for a part that's further along the chain, even in a cut bar" {
  var score = duet_after(["PART c oboe", "WRITE a 2 concert C5:1/1", "DOUBLE c 1-4 b 3", "CUT 2"])
  expect ask(edit score, "DOUBLE b 1-4 a 2")
    == "ERR pitch would sound outside C-1 to G9 in bar 2 for part c"
  score.make(["RESTORE 2"])
  expect not ask(edit score, "SCORE 1-4").contains("double b")
  score.make(["CUT 2", "DOUBLE b 1-4 a 1"])
}

test "a bar that's inserted in a doubled passage is doubled, and one at its edge isn't" {
  var score = duet_after(["DOUBLE b 1-3 a 0", "DOUBLE b 4 a -1"])
  score.make(["INSERT 2 1", "INSERT 3 1", "INSERT 4 1"])
  expect score.lines("SHOW b")[1] == "2A rest 1 clarinet D 4/4 120"
  for bar in ["2A", "3A", "4A"] { score.make(["WRITE a {bar} concert C5:1/1"]) }
  expect score.lines("SHOW b").filter(line => line.contains("A ")) == [
    "2A play clarinet D 4/4 120 D5:1/1",
    "3A rest 1 clarinet D 4/4 120",
    "4A rest 1 clarinet D 4/4 120",
  ]
}

fn Score.doublings(edit self, bars: Str) -> List<Text> {
  @lines("SCORE {bars}").filter(line => line.contains(" double "))
}

test "new bars take each part's doubling from the nearest bars that aren't cut" {
  var score = duet_after(["PART c oboe", "DOUBLE b 1-4 a 1", "CLEAR b 2-3"])
  score.make(["DOUBLE c 1-3 a 0", "DOUBLE c 4 b 0", "INSERT 1 1"])
  expect score.doublings("1A") == ["1A double c a 0"]
  score.make(["CUT 1A-3", "INSERT 1 2"])
  expect score.doublings("1B-1C") == ["1B double b a 1", "1C double b a 1"]
}

test "a bar at either end of the score doubles nothing, even beside a cut one that does" {
  var score = duet_after(["DOUBLE b 1-4 a 0", "CUT 4", "APPEND 1", "CUT 5"])
  score.make(["INSERT 0 1", "INSERT 3 1", "RESTORE 5"])
  expect score.doublings(each("0A", "3A", "5")) == []
}

// ## Swaps and warnings

fn Score.warnings(edit self, part: Str) -> List<Text> {
  @lines("SHOW {part}").filter(line => line.contains(" warn "))
}

test "a swap rewrites the part, and notes for the old instrument are refused" {
  var score = score_after(["PART a clarinet", "APPEND 3", "WRITE a 3 clarinet D5:1/1"])
  score.make(["SWAP a 2-3 alto_sax", "INSERT 3 1"])
  expect score.lines("SHOW a") == [
    "1 rest 1 clarinet D 4/4 120",
    "2 rest 1 alto_sax A 4/4 120",
    "3 play alto_sax A 4/4 120 A5:1/1",
    "3A rest 1 alto_sax A 4/4 120",
  ]
  expect ask(edit score, "NOTE a 3 clarinet 1 E5")
    == "ERR instrument isn't the one that the part has in bar 3"
}

test "notes just past either end of the range are flagged, and so is a chord for a clarinet" {
  var score = score_after(["PART a clarinet", "PART b piano", "APPEND 1", "DOUBLE b 1 a 0"])
  score.make(["WRITE a 1 clarinet Eb3:1/8 E3:1/8 C7:1/8 C#7:1/8 C5+E5:1/2"])
  expect score.warnings("a") == ["1 warn chord at note 5", "1 warn range at note 1 4"]
  expect score.warnings("b") == []
  score.make(["DOUBLE b 1 a 2"])
  expect score.warnings("b") == ["1 warn range at note 3 4"]
}

test "a swap with just enough time becomes rushed by a cut or a faster tempo" {
  var score = score_after(["PART a clarinet", "APPEND 3", "TEMPO 1-3 90", "SWAP a 3 flute"])
  score.make(["WRITE a 1 clarinet C5:3/4 r:1/4", "WRITE a 3 flute r:1/4 C5:3/4"])
  expect score.warnings("a") == []
  score.make(["CUT 2"])
  expect score.warnings("a") == ["3 warn swap clarinet to flute has 1333ms needs 4000ms"]
  score.make(["RESTORE 2", "TEMPO 2 91"])
  expect score.warnings("a") == ["3 warn swap clarinet to flute has 3970ms needs 4000ms"]
}

test "the longest rests give time for a swap, at any tempo" {
  var score = duet_after(["METER 2-3 32/1", "TEMPO 1-4 {each(10, 599, 600)}", "REPEAT 2 99"])
  score.make(["SWAP a 3 oboe", "WRITE a 1 concert C5:1/1", "WRITE a 3 concert r:31/1 C5:1/1"])
  expect score.warnings("a") == []
}

test "an instrument that's never played needn't be picked up" {
  var score = score_after(["PART a clarinet", "APPEND 3", "SWAP a 2 flute"])
  score.make(["WRITE a 1 clarinet C5:1/1", "WRITE a 3 clarinet C5:1/1"])
  expect score.warnings("a") == []
}

// ## Ties

test "a tie goes by sound, and is flagged into another note, a rest or the end of the score" {
  var score = duet_after(["WRITE a 1 concert C#5:1/4~ Db5:1/4~ D5:1/4~ r:1/4"])
  score.make(["WRITE a 4 concert G5:1/1~"])
  expect score.warnings("a") == ["1 warn tie at note 2 3", "4 warn tie at note 1"]
  score.make(["CUT 4"])
  expect score.warnings("a") == ["1 warn tie at note 2 3"]
}

test "a tied chord needs each of its pitches in the next note, in any order" {
  var score = duet_after(["PART p piano"])
  score.make(["WRITE p 1 concert C4:1/4~ E4+C4:1/4~ C4+E4:1/4~ C4+G4:1/4"])
  expect score.warnings("p") == ["1 warn tie at note 3"]
}

test "a doubled tie has to lead on in the part that doubles it" {
  flagged: List<Text> = ["1 warn tie at note 1"]
  var score = duet_after(["WRITE a 1 concert C5:1/1~", "WRITE a 2 concert C5:1/1"])
  score.make(["DOUBLE b 1 a 0"])
  expect score.warnings("b") == flagged
  expect score.warnings("a") == []
  score.make(["DOUBLE b 2 a -1"])
  expect score.warnings("b") == flagged
  score.make(["DOUBLE b 2 a 0"])
  expect score.warnings("b") == []
  score.make(["TRANSPOSE 2 1"])
  expect score.warnings(each("a", "b", "b concert")) == flagged
}

test "a swap makes no difference to a tie, whose warning comes last in its bar" {
  swap = "2 warn swap flute to clarinet has 0ms needs 4000ms"
  var score = duet_after(["WRITE a 1 flute C5:1/1~", "SWAP a 2 clarinet"])
  score.make(["WRITE a 2 clarinet D5:1/2 C3+C5:1/2~"])
  expect score.warnings(each("a", "a concert"))
    == ["2 warn chord at note 2", "2 warn range at note 2", swap, "2 warn tie at note 2"]
  score.make(["WRITE a 2 clarinet C5:1/1"])
  expect score.warnings("a") == ["1 warn tie at note 1", swap]
}

// ## Marks

// Part a's lines, without the flute's usual setting.
fn Score.outline(edit self) -> List<Text> {
  @lines("SHOW a").map(line => line.replace(" flute C 4/4 120", ""))
}

fn Score.shown_marks(edit self) -> List<Text> { @outline().filter(line => line.contains(" mark ")) }

test "a cut moves a mark within its section, and hides it if none of that is left" {
  var score = eight_bars_after(["MARK 3 Verse", "MARK 6 Chorus", "CUT 3-4"])
  expect score.outline()
    == ["1-2 rest 2", "3-4 cut", "5 mark Verse", "5 rest 1", "6 mark Chorus", "6-8 rest 3"]
  score.make(["CUT 5-6"])
  expect score.shown_marks() == ["7 mark Chorus"]
  expect ask(edit score, "MARK 6 Tag") == "ERR cut bar 6"
  score.make(["UNMARK {each(7, 6)}", "RESTORE 1-8"])
  expect score.outline() == ["1-2 rest 2", "3 mark Verse", "3-8 rest 6"]
}

test "MARK keeps a mark that had moved to its bar, and UNMARK brings that back into view" {
  var score = eight_bars_after(["MARK 3 Verse", "CUT 3-4", "MARK 5 Tag", "MARK 5 Chorus"])
  expect score.shown_marks() == ["5 mark Chorus"]
  score.make(["UNMARK 5-6"])
  expect score.shown_marks() == ["5 mark Verse"]
  score.make(["UNMARK 4"])
  expect score.shown_marks() == ["5 mark Verse"]
}

test "the mark of a cut ending is shown on the next bar that's appended" {
  var score = eight_bars_after(["MARK 5 Chorus", "CUT 5-8", "APPEND 1"])
  expect score.shown_marks() == ["9 mark Chorus"]
  score.make(["RESTORE 7"])
  expect score.shown_marks() == ["7 mark Chorus"]
}

test "a mark has up to 80 bytes once its words are joined, and no control characters" {
  var score = eight_bars_after(["MARK 1 {"é".repeat(39)}  \t x\r"])
  expect score.shown_marks() == ["1 mark {"é".repeat(39)} x"]
  for words in ["x".repeat(81), "{"é".repeat(40)}x"] {
    expect ask(edit score, "MARK 8 {words}") == "ERR limit of 80 bytes in a mark"
  }

  for rest in ["", "8", "8  ", "1-2 A", "8 A\u{1b}", "8 \u{0}", "8 A\u{7f}", "8 A\u{85}B"] {
    expect ask(edit score, "MARK {rest}").starts_with("ERR bad ")
  }

  expect ask(edit score, each("MARK 9 Tag", "UNMARK 1-9")) == "ERR missing bar 9"
}

// ## Repeats

test "a counted rest ends at each sign, and SCORE gives the signs straight after their bar" {
  var score = eight_bars_after(["REPEAT 3-6 3", "MARK 3 Dance   break"])
  expect score.outline() == [
    "1-2 rest 2", "3 begin repeat 3", "3 mark Dance break", "3-6 rest 4", "6 then back to 3",
    "7-8 rest 2",
  ]
  expect score.lines("SCORE 3") == ["3 bar C 4/4 120", "3 begin repeat 3", "3 mark Dance break"]
  score.make(["WRITE a 6 flute C5:1/1"])
  expect score.lines("SCORE 6")
    == ["6 bar C 4/4 120", "6 then back to 3", "6 part a flute C 4/4 120 C5:1/1"]
}

test "cuts move a repeat's signs, and one that's wholly cut is kept" {
  var score = eight_bars_after(["REPEAT 3-6 2", "CUT 2-3", "CUT 6"])
  expect score.outline() == [
    "1 rest 1", "2-3 cut", "4 begin repeat 2", "4-5 rest 2", "5 then back to 4", "6 cut",
    "7-8 rest 2",
  ]
  score.make(["CUT 4-5"])
  expect score.outline() == ["1 rest 1", "2-6 cut", "7-8 rest 2"]
  expect ask(edit score, "VAMP 6-7") == "ERR overlap with repeat 3-6"
  score.make(["RESTORE 6"])
  expect score.outline()[2..] == ["6 begin repeat 2", "6 rest 1", "6 then back to 6", "7-8 rest 2"]
}

test "a repeat holds the bars that are inserted inside it, and any of its bars removes it" {
  var score = eight_bars_after(["VAMP 3-4", "INSERT 2 1", "INSERT 3 1", "INSERT 4 1", "CUT 4"])
  expect score.outline() == [
    "1-2 rest 2", "2A rest 1", "3 begin vamp", "3 rest 1", "3A rest 1", "3A then back to 3",
    "4 cut", "4A rest 1", "5-8 rest 4",
  ]
  for _ in 0..2 {
    expect ask(edit score, "UNREPEAT 4") == "OK"
    expect score.outline()[2..5] == ["3 rest 1", "3A rest 1", "4 cut"]
  }
}

test "a repeat's first bar is replaced by inserting before cutting" {
  var score = eight_bars_after(["MARK 3 Verse", "REPEAT 3-6 2", "INSERT 3 1", "CUT 3"])
  expect ask(edit score, "INSERT 3 1") == "ERR cut bar 3"
  expect ask(edit score, "INSERT 2 1") == "OK 2A"
  expect score.outline() == [
    "1-2 rest 2", "2A rest 1", "3 cut", "3A begin repeat 2", "3A mark Verse", "3A rest 1",
    "4-6 rest 3", "6 then back to 3A", "7-8 rest 2",
  ]
}

test "a bar can't be inserted into a repeat that's wholly cut" {
  var score = eight_bars_after(["INSERT 4 1", "REPEAT 4A-6 4", "CUT 4A-6"])
  expect ask(edit score, "INSERT 4 1") == "ERR overlap with repeat 4A-6"
  score.make(["RESTORE 6"])
  expect ask(edit score, "INSERT 4 1") == "OK 4B"
  expect score.outline().has("4B begin repeat 4") and score.outline().has("6 then back to 4B")

  score.make(["CUT 4A-6", "UNREPEAT 5"])
  expect ask(edit score, "INSERT 4 1") == "OK 4C"
  expect score.outline() == ["1-4 rest 4", "4A-4B cut", "4C rest 1", "5-6 cut", "7-8 rest 2"]
  score.make(["VAMP 2-3", "CUT 2-3"])
  expect ask(edit score, "INSERT 1 1") == "OK 1A"
}

test "that goes for the very start too, but not once the new bars would be outside the repeat" {
  var score = eight_bars_after(["INSERT 0 2", "VAMP 0A-1", "CUT 0A-1"])
  expect ask(edit score, "INSERT 0 30") == "ERR overlap with repeat 0A-1"
  if each(false, true) {
    score.make(["DROP 0A-0B"])
  } else {
    score.make(["UNREPEAT 1", "VAMP 0A-0B"])
  }

  expect ask(edit score, "INSERT 0 2") == "OK 0C 0D"
  expect not ask(edit score, "SHOW a").contains("vamp")
}

test "a repeat that shares a bar with others is refused, by naming the earliest" {
  var score = eight_bars_after(["VAMP 6", "REPEAT 2-4 99"])
  bars = each("1-2", "1-8", "2", "2-3", "2-5", "3", "3-4", "4-6")
  expect ask(edit score, each("VAMP {bars}", "REPEAT {bars} 2")) == "ERR overlap with repeat 2-4"
  expect ask(edit score, "VAMP 5-6") == "ERR overlap with repeat 6"
  score.make(["VAMP 2-4", "REPEAT 6 2", "VAMP 1", "VAMP 5"])
}

test "a repeat's count, bars and length are checked, though inserts can make it longer" {
  var score = eight_bars_after([])
  expect ask(edit score, "REPEAT 1-2 {each(-2, 0, 1, 100)}")
    == "ERR bad request, expected a number from 2 to 99"
  for request in ["REPEAT 1-9 2", "VAMP 1-9", "UNREPEAT 9"] {
    expect ask(edit score, request) == "ERR missing bar 9"
  }

  score.make(["APPEND 492", "VAMP 1-500", "INSERT 1 1"])
  for request in ["REPEAT 1-500 2", "VAMP 1-500", "UNREPEAT 1-500", "UNMARK 1-500"] {
    expect ask(edit score, request) == "ERR limit of 500 bars at once"
  }

  expect score.outline().last() == "500 then back to 1"
  score.make(["UNREPEAT 1A"])
  expect score.outline() == ["1 rest 1", "1A rest 1", "2-500 rest 499"]
}

test "a tie at a repeat's end has to fit both going back and going on" {
  (part, request) = (each("a", "b"), each("REPEAT 1-2 2", "VAMP 1-2"))
  var score = eight_bars_after(["WRITE a 1 concert E5:1/1", "WRITE a 2 concert C5:1/1~"])
  score.make(["WRITE a 3 concert C5:1/1", "DOUBLE b 1-3 a 0"])
  expect score.warnings(part) == []
  score.make([request])
  expect score.warnings(part) == ["2 warn tie at note 1"]
  score.make(["CUT 1"])
  expect score.warnings(part) == []
  score.make(["CLEAR a 3"])
  expect score.warnings(part) == ["2 warn tie at note 1"]
}

test "a silent repeat gives the time of all its passes for a swap, and a vamp gives one" {
  rushed: List<Text> = ["3 warn swap clarinet to flute has 2000ms needs 4000ms"]
  var score = eight_bars_after(["WRITE b 1 concert C5:1/1", "SWAP b 3-8 flute"])
  score.make(["WRITE b 3 concert C5:1/1"])
  expect score.warnings("b") == rushed
  score.make(["REPEAT 2 2"])
  expect score.warnings("b") == []
  score.make(["VAMP 2"])
  expect score.warnings("b") == rushed
  score.make(["REPEAT 2 99", "METER 2 1/32", "TEMPO 2 600"])
  expect score.warnings("b") == ["3 warn swap clarinet to flute has 1237ms needs 4000ms"]
}

test "a bar gets the shortest time from each instrument, including on the way back" {
  back: Text = "2 warn swap flute to clarinet has 1000ms needs 4000ms"
  var score = eight_bars_after(["WRITE b 2 concert C5:1/1", "SWAP b 5 flute"])
  score.make(["WRITE b 5 concert C5:1/2 r:1/2"])
  expect score.warnings("b") == []
  score.make(["VAMP 2-5"])
  expect score.warnings("b") == [back]
  score.make(["SWAP b 1 oboe", "WRITE b 1 concert C5:1/4 r:3/4"])
  expect score.warnings("b") == [back, "2 warn swap oboe to clarinet has 1500ms needs 5000ms"]
  score.make(["SWAP b 1 flute"])
  expect score.warnings("b") == [back]
  score.make(["WRITE b 1 concert C5:3/4 r:1/4"])
  expect score.warnings("b") == ["2 warn swap flute to clarinet has 500ms needs 4000ms"]
}

// ## Dropped bars

test "a dropped bar has no line, can't be named and isn't restored" {
  var score = eight_bars_after(["WRITE a 3 concert C5:1/1", "CUT 3-4", "DROP 1-8"])
  expect score.outline() == ["1-2 rest 2", "5-8 rest 4"]
  score.make(["RESTORE 1-8"])
  expect score.outline() == ["1-2 rest 2", "5-8 rest 4"]
  expect score.lines("SCORE 2-5") == ["2 bar C 4/4 120", "5 bar C 4/4 120"]
  for request in [
    "RESTORE 3",
    "DROP 3-4",
    "CUT 1-3",
    "WRITE a 3 concert C5:1/1",
    "NOTE a 3 concert 1 D5",
    "INSERT 3 1",
    "MARK 3 Verse",
    "UNMARK 3",
    "VAMP 3-5",
    "UNREPEAT 2-3",
    "SCORE 3",
  ] {
    expect ask(edit score, request) == "ERR missing bar 3"
  }

  expect ask(edit score, "TEMPO 4-6 90") == "ERR missing bar 4"
  expect ask(edit score, "DROP 7-9") == "ERR missing bar 9"
}

test "a dropped bar counts toward no limit on bars" {
  var score = eight_bars_after(["APPEND 4992", "CUT 3-4"])
  expect ask(edit score, "APPEND 1") == "ERR limit of 5000 bars"
  expect ask(edit score, "DROP 1-501") == "ERR limit of 500 bars at once"
  score.make(["DROP 3-4", "TEMPO 1-502 90"])
  expect score.lines("SCORE 1-52").size == 50
  expect ask(edit score, "APPEND 2") == "OK 5001 5002"
  expect ask(edit score, "APPEND 1") == "ERR limit of 5000 bars"
}

test "a dropped bar's number isn't used again, even if no bar is left" {
  var score = eight_bars_after(["CUT 7-8", "DROP 7-8"])
  expect ask(edit score, "APPEND 1") == "OK 9"
  expect ask(edit score, "INSERT 6 1") == "OK 6A"
  expect ask(edit score, "INSERT 0 1") == "OK 0A"
  score.make(["CUT 0A-9", "DROP 0A-9"])
  expect score.outline() == []
  expect ask(edit score, "INSERT 0 1") == "OK 0B"
  expect ask(edit score, "APPEND 1") == "OK 10"
}

test "dropped bars don't use up the numbers" {
  var score = score_after(["PART a flute"])
  for first in 1..65_501 by 500 {
    bars = "{first}-{first + 499}"
    score.make(["APPEND 500", "CUT {bars}", "DROP {bars}"])
  }

  score.make(["APPEND 35"])
  expect ask(edit score, "APPEND 2") == "OK 65536 65537"
  expect ask(edit score, "INSERT 65537 1") == "OK 65537A"
  expect score.outline() == ["65501-65537 rest 37", "65537A rest 1"]
}

test "letters go on from a dropped bar's, as they do from a cut one's" {
  (bars, after, labels) = each(
    ("4A-4C", "4", "4D 4E"),
    ("4A", "4", "4AA 4AB"),
    ("4B", "4", "4.A 4.B"),
    ("4B", "4A", "4BA 4BB"),
    ("4-4B", "3", "3A 3B"),
  )
  var score = eight_bars_after(["INSERT 4 3", "CUT {bars}"])
  score.make([each("PARTS", "DROP {bars}", "DROP {bars.cut('-').0}", "DROP 4B-5")])
  expect ask(edit score, "INSERT {after} 2") == "OK {labels}"
}

test "dropping frees no letters" {
  var score = eight_bars_after([])
  for _ in 0..2 {
    reply = ask(edit score, "INSERT 4 416")
    labels = reply.words().list()
    score.make(["CUT {labels[1]}-{labels[416]}", "DROP 4-5"])
  }

  expect score.outline() == ["1-8 rest 8"]
  expect ask(edit score, "INSERT 4 1") == "ERR limit of letters after bar 4"
}

test "a dropped bar's mark passes to the first bar that's left in its section, or else goes" {
  var score = eight_bars_after(["MARK 3 Verse", "MARK 6 Chorus", "CUT 3-4", "DROP 3"])
  expect score.outline()
    == ["1-2 rest 2", "4 cut", "5 mark Verse", "5 rest 1", "6 mark Chorus", "6-8 rest 3"]
  score.make(["RESTORE 4"])
  expect score.shown_marks() == ["4 mark Verse", "6 mark Chorus"]
  score.make(["CUT 4-5", "DROP 4-5"])
  expect score.outline() == ["1-2 rest 2", "6 mark Chorus", "6-8 rest 3"]
  score.make(["UNMARK 6"])
  expect score.shown_marks() == []
}

test "a mark that has been passed on acts as if it had been put there" {
  var score = eight_bars_after(["MARK 3 Verse", "MARK 4 Chorus", "MARK 8 Button", "CUT 3-4"])
  score.make(["CUT 8", "DROP 1-8", "INSERT 2 1", "INSERT 7 1", "APPEND 1"])
  expect score.shown_marks() == ["5 mark Chorus"]
  score.make(["MARK 5 Tag", "UNMARK 5"])
  expect score.shown_marks() == []
}

test "a repeat shrinks to the bars that it has left, and goes with the last of them" {
  var score = eight_bars_after(["REPEAT 3-6 2", "CUT 3", "CUT 6", "DROP 1-8"])
  expect score.outline()
    == ["1-2 rest 2", "4 begin repeat 2", "4-5 rest 2", "5 then back to 4", "7-8 rest 2"]
  expect ask(edit score, "VAMP 5-7") == "ERR overlap with repeat 4-5"
  score.make(["VAMP 4-5", "CUT 4-5", "DROP 4-5", "REPEAT 2-7 3"])
}

test "a repeat shrinks to a bar that's cut, and doesn't hold bars that are inserted past its end" {
  var score = eight_bars_after(["VAMP 3-6", "CUT 3-4", "CUT 6", "DROP 3", "DROP 6", "INSERT 5 1"])
  expect ask(edit score, "VAMP 2-4") == "ERR overlap with repeat 4-5"
  expect score.outline()[2..6] == ["5 begin vamp", "5 rest 1", "5 then back to 5", "5A rest 1"]
}

// ## Limits and malformed requests

test "the longest chain of doublings adds up its octaves, and no part in it may pass C-1 or G9" {
  var score = score_after(["APPEND 2", "PART p0 piano"])
  (start, octaves, end) = each(("C-1", 10, "C9"), ("C9", -10, "C-1"))
  score.make(["WRITE p0 1 piano {start}:1/1"])
  for at in 1..64 {
    score.make(["PART p{at} piano", "DOUBLE p{at} 2 p{at - 1} {octaves}"])
    score.make(["DOUBLE p{at} 1 p{at - 1} {if at % 2 == 1 { octaves } else { -octaves }}"])
  }

  expect score.lines("SHOW p63")
    == ["1 play piano C 4/4 120 {end}:1/1", "1 warn range at note 1", "2 rest 1 piano C 4/4 120"]
  expect ask(edit score, "WRITE p0 2 piano C4:1/1")
    == "ERR pitch would sound outside C-1 to G9 in bar 2 for part p1"
  expect ask(edit score, "DOUBLE p0 1 p63 0") == "ERR loop of doublings in bar 1"
  expect ask(edit score, "PART p64 piano") == "ERR limit of 64 parts"
}

test "a request may go right up to each limit" {
  var score = score_after(["PART a piano", "APPEND 4999", "INSERT 4999 1", "KEY 1-500 D"])
  expect score.lines("SCORE 1-50").size == 50
  expect ask(edit score, "SCORE 1-51") == "ERR limit of 50 bars at once"

  score.make(["WRITE a 1 piano C-1+G9:1/1", "WRITE a 2 piano{" C4:1/128".repeat(128)}"])
  score.make(["NOTE a 2 piano 128 D4", "TEMPO 3 10", "TEMPO 4 600", "METER 5 32/1"])
  expect ask(edit score, "TRANSPOSE 1 {each(-1, 1)}")
    == "ERR pitch would sound outside C-1 to G9 in bar 1"
  expect ask(edit score, "METER 2 5/4") == "ERR limit of notes in bar 2"
}

test "a request with a word missing, added or malformed is refused" {
  var score = score_after(["PART a flute", "PART b flute", "APPEND 1"])
  request = each(sample_requests)
  expect ask(edit score, "{request} ?").starts_with("ERR bad ")
  words = request.words().list()
  for at in 1..words.size {
    expect ask(edit score, words[..at].join(" ")).starts_with("ERR bad ")
    expect ask(edit score, "{words[..at].join(" ")} ? {words[at + 1..].join(" ")}")
      .starts_with("ERR bad ")
  }

  expect ask(edit score, request).starts_with("OK")
}
