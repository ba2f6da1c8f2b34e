test "notes read back as they're written" {
  word = each("F#4:1/4", "C4+E4+G4:3/8~", "r:1/2", "Bb-1:1/12", "A4:1/20", "A4:2/1")
  expect Note.parse(word)?.text() == word
}

test "every length reads back" (ticks: Ticks) { expect parse_length(length_text(ticks)) == ticks }

test "a length is accepted just if its denominator divides 5,765,760, and is then kept exactly" {
  for small in 1..=5_000 {
    for bottom in [small, 5_765_760 / small, 5_765_760 * 2 / small] {
      is_allowed = 5_765_760 % bottom == 0
      for top in [1, bottom, 32 * bottom - 1] {
        kept: Text = if top == bottom { "r:1/1" } else { "r:{top}/{bottom}" }
        expect Note.parse("r:{top}/{bottom}")?.text() == if is_allowed { some(kept) } else { none }
      }
    }
  }
}

test "malformed notes and meters are refused" {
  expect Note.parse(each("", "C4", ":1/4", "C4+:1/4", "C4+r:1/4", "r:1/4~", "C4:1/4~~")) is none
  expect parse_length(each("4", "0/4", "1/0", "1/17", "-1/4", "33/1", "99999999999/1")) is none
  expect Meter.parse(each("4", "0/4", "4/0", "4/3", "33/4", "4/64")) is none
}

expect Meter.parse("6/8")?.ticks() == parse_length("3/4")
