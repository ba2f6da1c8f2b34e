// Reads a request, which is one line of words. README.md describes each.
import ./bar { Doubling, max_noteheads }
import ./instrument { Instrument }
import ./label { Label, Passage }
import ./measure { Tempo, View, max_tempo, min_tempo }
import ./note { Meter, Note, parse_pitches }
import ./part { PartName }
import ./pitch { Key, Pitch }
import ./rejection { Rejection }
import ./score { BarCount }
import ./signs { MarkWords, Passes, max_mark_bytes, max_times, min_times }

pub type Request =
  | query(Query)
  | command(Command)
  | subscribe(PartName, View)
  | unsubscribe(PartName)

pub type Query = parts | score(Passage) | show(PartName, View)

// The bar that notes are meant for. They're at concert pitch unless `written_for` is set.
pub data Target { part: PartName, bar: Label, written_for: Instrument? }

// A request that changes the score.
pub type Command =
  | add_part(name: PartName, instrument: Instrument)
  | append(count: BarCount)
  | insert(after: Label, count: BarCount)
  | cut(Passage)
  | restore(Passage)
  | drop(Passage)
  | set_key(Passage, Key)
  | set_meter(Passage, Meter)
  | set_tempo(Passage, Tempo)
  | transpose(bars: Passage, semitones: i16)
  | write(Target, List<Note>)
  | repitch(target: Target, at: Size, pitches: List<Pitch>)
  | clear(PartName, Passage)
  | double(PartName, Passage, Doubling)
  | undouble(PartName, Passage)
  | swap(PartName, Passage, Instrument)
  | mark(Label, MarkWords)
  | unmark(Passage)
  | repeat(Passage, Passes)
  | unrepeat(Passage)

// A message of several lines begins with how many follow.
pub fn listing(heading: Str, lines: [Text]) -> Text {
  var text = "{heading} {lines.size}"
  for line in lines { text.add("\n{line}") }
  text
}

// ## Lines

// A request's first word is one of these names, in capitals.
type LookupVerb = parts | score | show | subscribe | unsubscribe

type CommandVerb =
  | part
  | append
  | insert
  | cut
  | restore
  | drop
  | key
  | meter
  | tempo
  | transpose
  | write
  | note
  | clear
  | double
  | undouble
  | swap
  | mark
  | unmark
  | repeat
  | vamp
  | unrepeat

type Verb = lookup(LookupVerb) | command(CommandVerb)

const verbs: Map<List<u8>, Verb> = Map.of_pairs(
  LookupVerb.all.map(verb => (verb.name.upper_ascii().into_bytes(), Verb.lookup(verb)))
    + CommandVerb.all.map(verb => (verb.name.upper_ascii().into_bytes(), Verb.command(verb)))
)

pub type Line {
  verb: Verb?,        // none if the first word is unknown
  words: List<Str>?,  // none if the line isn't UTF-8
}

// Returns none if the line is blank.
pub fn split_line(bytes: [u8]) -> Line? {
  text = bytes.utf8()
  if text?.is_blank() == true { return none }
  Line { verb: verbs.get(try bytes.words().first()), words: text?.words().list() }
}

// Whether a line's reply has to follow the changes from its client's earlier edits. This goes by
// the first word alone, so a client can rely on it even if the request is refused.
pub fn Line.is_lookup(self) -> Bool { @verb is some(:lookup(_)) }

pub fn Line.parse(self) -> Request {
  verb = @verb else fail Rejection.unknown_command
  words = @words else fail Rejection.bad("text in UTF-8")
  match verb {
    :lookup(lookup) => parse_lookup(lookup, words[1..])
    :command(command) => :command(parse_command(command, words[1..]))
  }
}

fn parse_lookup(verb: LookupVerb, arguments: [Str]) -> Request {
  match verb {
    :parts => {
      if not arguments.is_empty() { fail Rejection.bad("PARTS") }
      :query(:parts)
    }
    :score => {
      [bars] = arguments else fail Rejection.bad("SCORE bars")
      :query(:score(parse_passage(bars)))
    }
    :show => {
      (part, view) = parse_part_and_view(verb, arguments)
      :query(:show(part, view))
    }
    :subscribe => {
      (part, view) = parse_part_and_view(verb, arguments)
      :subscribe(part, view)
    }
    :unsubscribe => {
      [part] = arguments else fail Rejection.bad("UNSUBSCRIBE part")
      :unsubscribe(parse_name(part))
    }
  }
}

fn parse_command(verb: CommandVerb, arguments: [Str]) -> Command {
  match verb {
    :part => {
      [name, instrument] = arguments else fail Rejection.bad("PART name instrument")
      :add_part(parse_name(name), parse_instrument(instrument))
    }
    :append => {
      [count] = arguments else fail Rejection.bad("APPEND count")
      :append(parse_count(count))
    }
    :insert => {
      [after, count] = arguments else fail Rejection.bad("INSERT bar count")
      :insert(parse_label(after), parse_count(count))
    }
    :cut => {
      [bars] = arguments else fail Rejection.bad("CUT bars")
      :cut(parse_passage(bars))
    }
    :restore => {
      [bars] = arguments else fail Rejection.bad("RESTORE bars")
      :restore(parse_passage(bars))
    }
    :drop => {
      [bars] = arguments else fail Rejection.bad("DROP bars")
      :drop(parse_passage(bars))
    }
    :key => {
      [bars, word] = arguments else fail Rejection.bad("KEY bars key")
      key = Key.parse(word) else fail Rejection.bad("a key such as Bb or F#m")
      :set_key(parse_passage(bars), key)
    }
    :meter => {
      [bars, word] = arguments else fail Rejection.bad("METER bars meter")
      meter = Meter.parse(word) else fail Rejection.bad("a meter such as 6/8")
      :set_meter(parse_passage(bars), meter)
    }
    :tempo => {
      [bars, tempo] = arguments else fail Rejection.bad("TEMPO bars tempo")
      :set_tempo(parse_passage(bars), parse_number(tempo, min_tempo, max_tempo))
    }
    :transpose => {
      [bars, semitones] = arguments else fail Rejection.bad("TRANSPOSE bars semitones")
      :transpose(parse_passage(bars), i16(parse_number(semitones, -127, 127)))
    }
    :write => {
      [part, bar, written_for, _, ..] =
        arguments else fail Rejection.bad("WRITE part bar for note...")
      :write(parse_target(part, bar, written_for), arguments[3..].map(word => parse_note(word)))
    }
    :note => {
      [part, bar, written_for, position, sound] =
        arguments else fail Rejection.bad("NOTE part bar for position pitch")
      pitches = parse_pitches(sound) else fail Rejection.bad("a pitch such as F#4")
      :repitch(
        parse_target(part, bar, written_for),
        parse_number(position, 1, max_noteheads) - 1,
        pitches,
      )
    }
    :clear => {
      [part, bars] = arguments else fail Rejection.bad("CLEAR part bars")
      :clear(parse_name(part), parse_passage(bars))
    }
    :double => {
      [part, bars, source, octaves] =
        arguments else fail Rejection.bad("DOUBLE part bars source octaves")
      doubling = Doubling {
        source: parse_name(source),
        octaves: i8(parse_number(octaves, -10, 10)),
      }

      :double(parse_name(part), parse_passage(bars), doubling)
    }
    :undouble => {
      [part, bars] = arguments else fail Rejection.bad("UNDOUBLE part bars")
      :undouble(parse_name(part), parse_passage(bars))
    }
    :swap => {
      [part, bars, instrument] = arguments else fail Rejection.bad("SWAP part bars instrument")
      :swap(parse_name(part), parse_passage(bars), parse_instrument(instrument))
    }
    :mark => {
      [bar, _, ..] = arguments else fail Rejection.bad("MARK bar words...")
      :mark(parse_label(bar), parse_mark(arguments[1..]))
    }
    :unmark => {
      [bars] = arguments else fail Rejection.bad("UNMARK bars")
      :unmark(parse_passage(bars))
    }
    :repeat => {
      [bars, times] = arguments else fail Rejection.bad("REPEAT bars times")
      :repeat(parse_passage(bars), :times(parse_number(times, min_times, max_times)))
    }
    :vamp => {
      [bars] = arguments else fail Rejection.bad("VAMP bars")
      :repeat(parse_passage(bars), :vamp)
    }
    :unrepeat => {
      [bars] = arguments else fail Rejection.bad("UNREPEAT bars")
      :unrepeat(parse_passage(bars))
    }
  }
}

// ## Arguments

fn parse_name(word: Str) -> PartName {
  PartName.of(word) else fail Rejection.bad("a name of up to 32 of a-z, 0-9 and _")
}

fn parse_instrument(word: Str) -> Instrument {
  Instrument.from_name(word) else fail Rejection.bad("an instrument such as alto_sax")
}

fn parse_label(word: Str) -> Label {
  Label.parse(word) else fail Rejection.bad("a bar such as 12 or 12A")
}

fn parse_passage(word: Str) -> Passage {
  Passage.parse(word) else fail Rejection.bad("bars such as 12 or 12A-16")
}

fn parse_count(word: Str) -> BarCount {
  if word.to_int() is some(count) and count >= 1 { return count }
  fail Rejection.bad("a count of 1 or more")
}

fn parse_number(word: Str, low: Int, high: Int) -> Int {
  claim if succeeds { low <= result <= high }

  if word.to_int() is some(number) and low <= number <= high { return number }
  fail Rejection.bad("a number from {low} to {high}")
}

fn parse_note(word: Str) -> Note {
  Note.parse(word) else fail Rejection.bad("a note such as F#4:1/4")
}

fn parse_mark(words: [Str]) -> MarkWords {
  mark =
    MarkWords.of(words.join(" ")) else fail Rejection.over_limit(max_mark_bytes, "bytes in a mark")
  if mark.has_controls() { fail Rejection.bad("words with no control characters") }
  mark
}

fn parse_target(part: Str, bar: Str, written_for: Str) -> Target {
  Target {
    part: parse_name(part),
    bar: parse_label(bar),
    written_for: if written_for == "concert" { none } else { parse_instrument(written_for) },
  }
}

fn parse_part_and_view(verb: LookupVerb, arguments: [Str]) -> (PartName, View) {
  match arguments {
    [part] => (parse_name(part), :written)
    [part, "concert"] => (parse_name(part), :concert)
    else => fail Rejection.bad("{verb.name.upper_ascii()} part [concert]")
  }
}
