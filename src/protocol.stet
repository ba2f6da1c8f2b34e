// Reads a request, which is one line of words. README.md describes each.
import ./instrument { Instrument }
import ./part { PartName }
import ./rejection { Rejection }

pub type Request = command(Command)

// A request that changes the score.
pub type Command = | add_part(name: PartName, instrument: Instrument)

pub fn parse(line: [u8]) -> Request {
  text = line.utf8() else fail Rejection.unknown_command
  words = text.words().list()
  verb = words.first() else fail Rejection.unknown_command
  :command(parse_command(verb, words[1..]))
}

fn parse_command(verb: Str, arguments: [Str]) -> Command {
  match verb {
    "PART" => {
      [name, instrument] = arguments else fail Rejection.bad("PART name instrument")
      :add_part(parse_name(name), parse_instrument(instrument))
    }
    else => fail Rejection.unknown_command
  }
}

// ## Arguments

fn parse_name(word: Str) -> PartName {
  PartName.of(word) else fail Rejection.bad("a name of up to 32 of a-z, 0-9 and _")
}

fn parse_instrument(word: Str) -> Instrument {
  Instrument.from_name(word) else fail Rejection.bad("an instrument such as alto_sax")
}
