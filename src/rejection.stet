import ./label { Label, Passage }

// Why a request was refused. The client is sent "ERR" and the text, whose first word is for
// programs to read.
pub type Rejection =
  | unknown_command
  | bad(expected: Text)
  | part_exists
  | no_part(name: Text)
  | no_bar(Label)
  | bar_is_cut(Label)
  | no_letters_left(Label)
  | in_bar(Label, BarFault)
  | extreme_doubling(bar: Label, part: Text)
  | overlap(Passage)
  | not_subscribed
  | no_memory
  | over_limit(limit: Int, things: Text)

// Why a bar can't be edited as asked.
pub table BarFault | message: Str {
  wrong_length     | "length of the notes doesn't match the meter"
  too_many_notes   | "limit of notes"
  extreme_pitch    | "pitch would sound outside C-1 to G9"
  doubles_itself   | "loop of doublings"
  has_own_notes    | "exists notes"
  no_note          | "missing note"
  other_instrument | "instrument isn't the one that the part has"
}

pub fn Rejection.reply(self) -> Text {
  match self {
    :unknown_command => "ERR unknown command"
    :bad(expected) => "ERR bad request, expected {expected}"
    :part_exists => "ERR exists already"
    :no_part(name) => "ERR missing part {name}"
    :no_bar(label) => "ERR missing bar {label}"
    :bar_is_cut(label) => "ERR cut bar {label}"
    :no_letters_left(label) => "ERR limit of letters after bar {label}"
    :in_bar(label, fault) => "ERR {fault.message} in bar {label}"
    :extreme_doubling(label, part) =>
      "ERR {BarFault.extreme_pitch.message} in bar {label} for part {part}"
    :overlap(passage) => "ERR overlap with repeat {passage}"
    :not_subscribed => "ERR missing subscription"
    :no_memory => "ERR busy"
    :over_limit(limit, things) => "ERR limit of {limit} {things}"
  }
}
