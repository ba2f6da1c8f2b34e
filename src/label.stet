// What a bar is called in rehearsal, such as 12 or 12A.
import bytes { Bytes }

const max_letters = 32

// Labels sort in playing order. A point sorts before every letter, which leaves room for a bar
// between any two others: 12, 12.A, 12A, 12AA, 12B.
pub data Label { number: u32, letters: Text = "" }

pub Label is Ordered, Bytes

pub Label is Shown {
  fn text(self) -> Text { "{@number}{@letters}" }
}

// The bars from one label through another.
pub data Passage { first: Label, last: Label }

pub spec fn Passage.has(self, label: Label) -> Bool { @first <= label <= @last }

pub Passage is Shown {
  fn text(self) -> Text {
    if @first == @last { "{@first}" } else { "{@first}-{@last}" }
  }
}

const digits = ascii_set("0123456789")

pub fn Label.parse(word: Str) -> Label? {
  end = word.skip(0, digits)
  letters = word[end..]
  if not letters.bytes.all(byte => byte is 'A'..='Z' | '.') { return none }
  if letters.size > max_letters or letters.ends_with(".") { return none }
  Label { number: try u32.of(try word[..end].parse_digits(10)), letters }
}

pub fn Passage.parse(word: Str) -> Passage? {
  (start, end) = word.cut('-')
  first = try Label.parse(start)
  last = try Label.parse(end else start)
  if first <= last { Passage { first, last } } else { none }
}

// Returns the label for a bar that's inserted after this one and before `next`, with as few letters
// as there's room for. Returns none if it would take too many.
pub fn Label.inserted_before(self, next: Label?) -> Label? {
  claim if result is some(label) { label.number == @number and not label.letters.is_empty() }
  claim if result is some(label) { self < label }
  claim if result is some(label) and next is some(limit) { label < limit }

  // After the last bar of a number, only a run of Zs leaves no room.
  claim if not (next is some(limit) and limit.number <= @number) and not @letters.bytes.has('Z') {
    result is not none
  }

  // Keep the start of these letters, and raise the one that follows. A point is raised to A.
  padded = @letters.pad_end(max_letters, '.')
  for at, letter in padded.bytes {
    if letter == 'Z' { continue }
    var letters = copy padded[..at]
    letters.push(if letter == '.' { 'A' } else { letter + 1 })
    proof less_past(@letters.bytes, letters.bytes, min(at, @letters.size))
    label = Label { number: @number, letters }
    if next is some(limit) and label >= limit { continue }
    return label
  }

  none
}

// Whether a player who is counting bars would say `next` after `label`, as in 12, 13 or 12A, 12B.
pub spec fn is_counted_after(label: Label, next: Label) -> Bool {
  letters = label.letters.bytes
  if letters.is_empty() {
    return next.letters.is_empty() and next.number == label.number + 1
  }

  last = letters.size - 1
  next.number == label.number
    and next.letters.size == letters.size
    and next.letters.bytes[..last] == letters[..last]
    and next.letters.bytes[last] == letters[last] + 1
}

pub fn Label.counts_on_to(self, next: Label) -> Bool {
  claim result == is_counted_after(self, next)

  letter = @letters.bytes.last()
    else return next.letters.is_empty() and Int(next.number) == Int(@number) + 1

  next_letter = next.letters.bytes.last() else return false
  next.number == @number
    and Int(next_letter) == Int(letter) + 1
    and next.letters.bytes[..next.letters.size - 1] == @letters.bytes[..@letters.size - 1]
}
