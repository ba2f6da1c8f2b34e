// The signs that every player sees on a bar.
import bytes { Bytes }
import ./label { Label }

pub const max_mark_bytes = 80

pub type MarkWords = Text where 1 <= it.size <= max_mark_bytes

pub const min_times = 2
pub const max_times = 99

pub type Times = Int where min_times <= it <= max_times

// How often a repeat is played in all. A vamp is played once or more, until the conductor goes on.
pub type Passes = times(Times) | vamp

pub Passes is Bytes

// What's shown on a bar, once cuts have moved the signs.
pub data Signs { begin: Passes? = none, mark: MarkWords? = none, back_to: Label? = none }

// The lines that come before a bar's music.
pub fn Signs.opening_lines(self, label: Label) -> List<Text> {
  claim result.size == (if @begin is none { 0 } else { 1 }) + (if @mark is none { 0 } else { 1 })

  var lines = List<Text>()
  match @begin {
    some(:times(times)) => lines.push("{label} begin repeat {times}")
    some(:vamp) => lines.push("{label} begin vamp")
    none => {}
  }

  if @mark is some(words) { lines.push("{label} mark {words}") }
  lines
}

pub fn Signs.closing_line(self, label: Label) -> Text? {
  claim (result is none) == (@back_to is none)

  "{label} then back to {try @back_to}"
}
