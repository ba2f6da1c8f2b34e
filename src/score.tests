// An older version could save a doubling that sounds outside C-1 to G9. No request makes one now,
// so these tests put it straight into the table.
import bytes
import ./bar { Doubling }
import ./requests { ask }
import ./sheet { Sheet }

// In bar 1, b sounds C15, D15 and C9.
fn older_score() -> Score {
  var score = Score.new()
  for request in ["PART a piano", "PART b piano", "PART c piano", "APPEND 2"] {
    expect ask(edit score, request).starts_with("OK")
  }

  expect ask(edit score, "WRITE a 1 concert C5:1/4 D5:1/4 C-1:1/4 r:1/4") == "OK"
  label = Label { number: 1 }
  var bar = score.bar(label)
  bar.double("b", Doubling { source: "a", octaves: 10 })
  score.bars.put(label, bytes.try_decode<Bar>(bytes.encode(bar)) else panic("it can't be read"))
  score
}

test "an older score's extreme doubling is still shown, with a warning" {
  expect Sheet(older_score(), "b", :concert).lines[..2]
    == ["1 play piano C 4/4 120 C15:1/4 D15:1/4 C9:1/4 r:1/4", "1 warn range at note 1 2 3"]
}

test "it blocks no request that leaves its extreme pitches as they were" {
  var score = older_score()
  request = each(
    "CUT 1-2",
    "RESTORE 1",
    "KEY 1 F#",
    "TEMPO 1 90",
    "METER 1 3/4",
    "METER 1 5/4",
    "TRANSPOSE 1 0",
    "SWAP b 1 horn",
    "INSERT 1 1",
    "APPEND 1",
    "PART d oboe",
    "CLEAR c 1",
    "UNDOUBLE c 1",
    "WRITE c 1 concert C5:1/1",
    "DOUBLE b 1-2 a 10",
    "DOUBLE c 1 b -10",
    "NOTE a 1 concert 1 B#4",
    "NOTE a 1 concert 3 D-1",
    "WRITE a 1 concert r:1/4 C5:1/8 D5:1/8 C-1:1/2",
  )
  expect ask(edit score, request).starts_with("OK")
}

test "it can be mended all at once" {
  var score = older_score()
  request = each(
    "DOUBLE b 1 a 1",
    "DOUBLE b 1 c 0",
    "CLEAR a 1",
    "CLEAR b 1",
    "WRITE a 1 concert C-1:1/1",
    "WRITE b 1 concert C5:1/1",
  )
  expect ask(edit score, request) == "OK"
  expect ask(edit score, "UNDOUBLE b 1") == "OK"
}

test "it can be mended a note at a time, but its extreme notes can't become the part's own" {
  var score = older_score()
  expect ask(edit score, each("UNDOUBLE b 1", "NOTE b 1 concert 1 C5"))
    == "ERR pitch would sound outside C-1 to G9 in bar 1"
  expect ask(edit score, "NOTE a 1 concert 1 C-1") == "OK"
  expect ask(edit score, each("NOTE a 1 concert 2 r", "NOTE b 1 concert 2 D5")) == "OK"
  expect ask(edit score, "UNDOUBLE b 1") == "OK"
}

test "it excuses no other extreme note, in its own part or another" {
  var score = older_score()
  (request, name) = each(
    ("DOUBLE b 1 a 9", "b"),
    ("TRANSPOSE 1 2", "b"),
    ("NOTE a 1 concert 1 B4", "b"),
    ("NOTE a 1 concert 1 D5", "b"),
    ("NOTE a 1 concert 3 C5", "b"),
    ("DOUBLE c 1 b 0", "c"),
  )
  expect ask(edit score, request)
    == "ERR pitch would sound outside C-1 to G9 in bar 1 for part {name}"
}

test "the longest chain of such doublings adds up its octaves" {
  var score = Score.new()
  for request in ["APPEND 1", "PART p0 piano", "WRITE p0 1 piano C4:1/1"] {
    expect ask(edit score, request).starts_with("OK")
  }

  (label, octaves) = (Label { number: 1 }, each(-10, 10))
  var bar = score.bar(label)
  for at in 1..64 {
    expect ask(edit score, "PART p{at} piano") == "OK"
    bar.double("p{at}", Doubling { source: "p{at - 1}", octaves: i8(octaves) })
  }

  score.bars.put(label, bar)
  expect Sheet(score, "p63", :written).lines
    == ["1 play piano C 4/4 120 C{4 + 63 * octaves}:1/1", "1 warn range at note 1"]
  expect ask(edit score, "UNDOUBLE p63 1") == "ERR pitch would sound outside C-1 to G9 in bar 1"
  expect ask(edit score, "METER 1 5/4") == "OK"
}
