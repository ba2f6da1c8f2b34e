fn label(word: Str) -> Label { Label.parse(word) else panic("not a label") }

fn between(first: Str, second: Str) -> Text? {
  label(first).inserted_before(label(second)).map(inserted => "{inserted}")
}

expect between("12", "13") == "12A"
expect between("12A", "13") == "12B"
expect between("12Z", "13") == "12ZA"
expect between("12A", "12B") == "12AA"
expect between("12AA", "12B") == "12AB"
expect between("12", "12A") == "12.A"
expect between("12.A", "12A") == "12.B"
expect between("12", "12.A") == "12..A"
expect between("12{"Z".repeat(32)}", "13") is none

test "malformed labels and passages are refused" {
  expect Label.parse(each("", "A", "12a", "12.", "-1", "12A3", "4294967296", "1é")) is none
  expect Passage.parse(each("13-12", "12A-12", "12-", "-12", "1-2-3")) is none
}

test "counting goes by numbers or by letters, and never from one to the other" {
  expect label("12").counts_on_to(label("13"))
  expect label("12A").counts_on_to(label("12B"))
  expect not label("12").counts_on_to(label(each("12A", "13A", "14")))
  expect not label("12A").counts_on_to(label(each("12AA", "12AB", "12C", "13", "13B")))
}

test "wherever bars are inserted, their labels rise and read back" (places: List<u8>) {
  var labels: List<Label> = [label("1"), label("2")]
  for place in places.first_items(max_letters) {  // Each insert adds at most one letter.
    at = Int(place) % labels.size
    inserted = labels[at].inserted_before(labels.get(at + 1)) else panic("no room")
    expect Label.parse("{inserted}") == inserted
    labels.insert(at + 1, inserted)
  }

  for at in 1..labels.size { expect labels[at - 1] < labels[at] }
}
