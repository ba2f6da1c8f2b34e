test "notes read back as they're written" {
  word = each("F#4:1/4", "C4+E4+G4:3/8~", "r:1/2", "Bb-1:1/12", "A4:1/20", "A4:2/1")
  expect Note.parse(word)?.text() == word
}

test "every length reads back" (ticks: Ticks) { expect parse_length(length_text(ticks)) == ticks }

test "malformed notes and meters are refused" {
  expect Note.parse(each("", "C4", ":1/4", "C4+:1/4", "C4+r:1/4", "r:1/4~", "C4:1/4~~")) is none
  expect parse_length(each("4", "0/4", "1/0", "1/11", "-1/4", "33/1", "99999999999/1")) is none
  expect Meter.parse(each("4", "0/4", "4/0", "4/3", "33/4", "4/64")) is none
}

expect Meter.parse("6/8")?.ticks() == parse_length("3/4")
