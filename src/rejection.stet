import ./label { Label }

// Why a request was refused. The client is sent "ERR" and the text, whose first word is for
// programs to read.
pub type Rejection =
  | unknown_command
  | bad(expected: Text)
  | part_exists
  | no_bar(Label)
  | bar_is_cut(Label)
  | no_letters_left(Label)
  | over_limit(limit: Int, things: Text)

pub fn Rejection.reply(self) -> Text {
  match self {
    :unknown_command => "ERR unknown command"
    :bad(expected) => "ERR bad request, expected {expected}"
    :part_exists => "ERR exists already"
    :no_bar(label) => "ERR missing bar {label}"
    :bar_is_cut(label) => "ERR cut bar {label}"
    :no_letters_left(label) => "ERR limit of letters after bar {label}"
    :over_limit(limit, things) => "ERR limit of {limit} {things}"
  }
}
