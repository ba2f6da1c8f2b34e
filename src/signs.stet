// The signs that every player sees on a bar.
import ./label { Label }

pub const max_mark_bytes = 80

pub type MarkWords = Text where 1 <= it.size <= max_mark_bytes

// What's shown on a bar, once cuts have moved the signs.
pub data Signs { mark: MarkWords? = none }

// The lines that come before a bar's music.
pub fn Signs.opening_lines(self, label: Label) -> List<Text> {
  var lines = List<Text>()
  if @mark is some(words) { lines.push("{label} mark {words}") }
  lines
}
