// Reads a request, which is one line of words. README.md describes each.
import ./instrument { Instrument }
import ./label { Label, Passage }
import ./part { PartName }
import ./rejection { Rejection }
import ./score { BarCount }

pub type Request = command(Command)

// A request that changes the score.
pub type Command =
  | add_part(name: PartName, instrument: Instrument)
  | append(count: BarCount)
  | insert(after: Label, count: BarCount)
  | cut(Passage)
  | restore(Passage)

pub fn parse(line: [u8]) -> Request {
  text = line.utf8() else fail Rejection.unknown_command
  words = text.words().list()
  verb = words.first() else fail Rejection.unknown_command
  :command(parse_command(verb, words[1..]))
}

fn parse_command(verb: Str, arguments: [Str]) -> Command {
  match verb {
    "PART" => {
      [name, instrument] = arguments else fail Rejection.bad("PART name instrument")
      :add_part(parse_name(name), parse_instrument(instrument))
    }
    "APPEND" => {
      [count] = arguments else fail Rejection.bad("APPEND count")
      :append(parse_count(count))
    }
    "INSERT" => {
      [after, count] = arguments else fail Rejection.bad("INSERT bar count")
      :insert(parse_label(after), parse_count(count))
    }
    "CUT" => {
      [bars] = arguments else fail Rejection.bad("CUT bars")
      :cut(parse_passage(bars))
    }
    "RESTORE" => {
      [bars] = arguments else fail Rejection.bad("RESTORE bars")
      :restore(parse_passage(bars))
    }
    else => fail Rejection.unknown_command
  }
}

// ## Arguments

fn parse_name(word: Str) -> PartName {
  PartName.of(word) else fail Rejection.bad("a name of up to 32 of a-z, 0-9 and _")
}

fn parse_instrument(word: Str) -> Instrument {
  Instrument.from_name(word) else fail Rejection.bad("an instrument such as alto_sax")
}

fn parse_label(word: Str) -> Label {
  Label.parse(word) else fail Rejection.bad("a bar such as 12 or 12A")
}

fn parse_passage(word: Str) -> Passage {
  Passage.parse(word) else fail Rejection.bad("bars such as 12 or 12A-16")
}

fn parse_count(word: Str) -> BarCount {
  if word.to_int() is some(count) and count >= 1 { return count }
  fail Rejection.bad("a count of 1 or more")
}
