// A plain model of the score, which goes by README.md and NOTES.md and calls none of the server.
import ./notation { Event, Shift, Signature, Tone, events_text, semibreve, shifted }

// The ranges are as written, and not as they sound.
pub table Kit   | above: Int | low: Str | high: Str | voices: Int | seconds: Int {
  piccolo       | -12        | "D4"     | "C7"      | 1           | 2
  flute         | 0          | "C4"     | "D7"      | 1           | 2
  alto_flute    | 5          | "C4"     | "C7"      | 1           | 2
  oboe          | 0          | "Bb3"    | "A6"      | 1           | 3
  english_horn  | 7          | "B3"     | "G6"      | 1           | 3
  eb_clarinet   | -3         | "E3"     | "A6"      | 1           | 2
  clarinet      | 2          | "E3"     | "C7"      | 1           | 2
  a_clarinet    | 3          | "E3"     | "C7"      | 1           | 2
  bass_clarinet | 14         | "C3"     | "G6"      | 1           | 4
  bassoon       | 0          | "Bb1"    | "E5"      | 1           | 4
  soprano_sax   | 2          | "Bb3"    | "F#6"     | 1           | 2
  alto_sax      | 9          | "Bb3"    | "F#6"     | 1           | 3
  tenor_sax     | 14         | "Bb3"    | "F#6"     | 1           | 3
  baritone_sax  | 21         | "A3"     | "F#6"     | 1           | 4
  horn          | 7          | "F#2"    | "C6"      | 1           | 2
  trumpet       | 2          | "F#3"    | "F6"      | 1           | 2
  flugelhorn    | 2          | "F#3"    | "C6"      | 1           | 2
  trombone      | 0          | "E2"     | "F5"      | 1           | 3
  bass_trombone | 0          | "G1"     | "Bb4"     | 1           | 3
  tuba          | 0          | "D1"     | "F4"      | 1           | 5
  timpani       | 0          | "D2"     | "C4"      | 2           | 2
  glockenspiel  | -24        | "G3"     | "C6"      | 4           | 2
  xylophone     | -12        | "F3"     | "C7"      | 4           | 2
  vibraphone    | 0          | "F3"     | "F6"      | 4           | 2
  piano         | 0          | "A0"     | "C8"      | 10          | 1
  celesta       | -12        | "C3"     | "C7"      | 10          | 1
  harp          | 0          | "Cb1"    | "G#7"     | 8           | 3
  guitar        | 12         | "E3"     | "D7"      | 6           | 3
  bass_guitar   | 12         | "E2"     | "G5"      | 4           | 3
  violin        | 0          | "G3"     | "A7"      | 4           | 2
  viola         | 0          | "C3"     | "A6"      | 4           | 2
  cello         | 0          | "C2"     | "C6"      | 4           | 4
  double_bass   | 12         | "E2"     | "G5"      | 2           | 5
}

pub const players: List<Text> = ["a", "b", "c"]

pub type Line = own(List<Event>) | follows(player: Int, octaves: Int)

// Every bar that a repeat holds has a copy of it. A vamp has no `times`.
pub data ModelRepeat { bars: Text, times: Int? }

pub data ModelBar {
  label: Text,
  is_cut: Bool = false,
  key: Signature = Signature {},
  beats: Int = 4,
  unit: Int = 4,
  tempo: Int = 120,
  kits: List<Kit>,
  lines: List<Line> = [],
  mark: Text? = none,  // the one that was put here
  repeat: ModelRepeat? = none,
}

pub fn ModelBar.length(self) -> Int { semibreve * @beats / @unit }

pub fn ModelBar.silence(self) -> Line { :own([Event { length: @length() }]) }

pub fn ModelBar.sound(self, player: Int) -> List<Event> {
  match @lines[player] {
    :own(events) => events
    :follows(other, octaves) =>
      shifted(@sound(other), Shift { steps: 7 * octaves, semitones: 12 * octaves })
  }
}

// ## Edits

// The word that follows ERR.
pub data Refusal { word: Text }

fn check_pitches(events: [Event]) {
  if events.any(event => event.tones.any(tone => tone.height < 0 or tone.height > 127)) {
    fail Refusal { word: "pitch" }
  }
}

// Whatever the change is, every player has to be left within C-1 to G9.
pub fn ModelBar.apply(edit self, change: fn(edit ModelBar) fails Refusal) {
  change(edit self)
  for player in 0..@lines.size { check_pitches(@sound(player)) }
}

// The events are at concert pitch.
pub fn ModelBar.write(edit self, player: Int, events: [Event]) {
  if events.sum(event => event.length) != @length() { fail Refusal { word: "length" } }
  check_pitches(events)
  @lines[player] = :own(events)
}

pub fn ModelBar.double(edit self, player: Int, source: Int, octaves: Int) {
  var leader = source
  while leader != player and @lines[leader] is :follows(other, _) { leader = other }
  if leader == player { fail Refusal { word: "loop" } }
  if @lines[player] is :own(_) and not @is_silent(player) { fail Refusal { word: "exists" } }
  @lines[player] = :follows(source, octaves)
}

pub fn ModelBar.transpose(edit self, semitones: Int) {
  (key, shift) = @key.raised(semitones)
  @key = key
  for player, line in copy @lines {
    if line is :own(events) { @write(player, shifted(events, shift)) }
  }
}

pub fn ModelBar.set_meter(edit self, beats: Int, unit: Int) {
  length = @length()
  (@beats, @unit) = (beats, unit)
  if @length() == length { return }
  for player, line in copy @lines {
    :own(events) = line else continue
    kept = events[..(events.find_last_where(event => not event.tones.is_empty()) else -1) + 1]
    spare = @length() - kept.sum(event => event.length)
    @write(player, if spare > 0 { kept + [Event { length: spare }] } else { copy kept })
  }
}

// ## Signs

// Where the mark that was put on this bar is shown.
pub fn mark_place(bars: [ModelBar], put: Int) -> Int? {
  if bars[put].mark is none { return none }
  for at in put..bars.size {
    if at > put and bars[at].mark is not none { break }
    if not bars[at].is_cut { return at }
  }

  none
}

// The places of the bars that are played on one pass.
fn pass_of(bars: [ModelBar], repeat: ModelRepeat) -> List<Int> {
  List
    .filled_by(bars.size, at => at)
    .filter(at => bars[at].repeat == repeat and not bars[at].is_cut)
}

// The places of the bars in the order of playing, with every pass written out.
pub fn conducted(bars: [ModelBar], vamp_passes: Int) -> List<Int> {
  var show = List<Int>()
  for at, bar in bars {
    if bar.is_cut or show.has(at) { continue }
    if bar.repeat is some(repeat) {
      for _ in 0..(repeat.times else vamp_passes) { show.append(pass_of(bars, repeat)) }
    } else {
      show.push(at)
    }
  }

  show
}

fn signs_after(bars: [ModelBar], at: Int) -> List<Text> {
  pass = pass_of(bars, bars[at].repeat else return [])
  if pass.last() != at { return [] }
  ["{bars[at].label} then back to {bars[pass[0]].label}"]
}

fn signs_before(bars: [ModelBar], at: Int) -> List<Text> {
  var lines = List<Text>()
  if bars[at].repeat is some(repeat) and pass_of(bars, repeat).first() == at {
    lines.push("{bars[at].label} begin {repeat.times.map(times => "repeat {times}") else "vamp"}")
  }

  for put, bar in bars {
    if bar.mark is some(words) and mark_place(bars, put) == at {
      lines.push("{bars[at].label} mark {words}")
    }
  }

  lines
}

// ## Dropped bars

// The score without the bars at these places.
pub fn without_bars(bars: [ModelBar], places: [Int]) -> List<ModelBar> {
  var left = List<ModelBar>(), unplaced_mark: Text? = none
  for at, bar in bars {
    if bar.mark is not none { unplaced_mark = bar.mark }
    if not places.has(at) { left.push(ModelBar { ..bar, mark: unplaced_mark.take() }) }
  }

  left.map(bar => {
    repeat = bar.repeat else return bar
    held = left.filter(other => other.repeat == repeat).map(other => copy other.label)
    name = if held.size == 1 { held[0] } else { "{held[0]}-{held[held.size - 1]}" }
    ModelBar { ..bar, repeat: ModelRepeat { ..repeat, bars: name } }
  })
}

// ## What a player is shown

fn ModelBar.is_silent(self, player: Int) -> Bool {
  @sound(player).all(event => event.tones.is_empty())
}

fn ModelBar.text(self, player: Int, is_written: Bool) -> Text {
  kit = @kits[player]
  (key, shift) = @key.raised(if is_written { kit.above } else { 0 })
  heading = "{kit.name} {key.text()} {@beats}/{@unit} {@tempo}"
  if @is_silent(player) { return heading }
  "{heading} {events_text(shifted(@sound(player), shift))}"
}

// What a player who is counting would call the next bar.
pub fn label_after(label: Str) -> Text {
  if label.to_int() is some(number) { return "{number + 1}" }
  "{label[..label.size - 1]}{Char(label[label.size - 1] + 1)}"
}

fn ModelBar.shares_line(self, next: ModelBar, player: Int) -> Bool {
  if @is_cut or next.is_cut { return @is_cut and next.is_cut }
  @is_silent(player)
    and @text(player, false) == next.text(player, false)
    and label_after(@label) == next.label
}

fn ModelBar.note_warnings(self, player: Int) -> List<Text> {
  kit = @kits[player]
  (low, high) = (Tone(kit.low).height, Tone(kit.high).height)
  var chords = "", range = "", lines = List<Text>()
  for at, event in @sound(player) {
    if event.tones.size > kit.voices { chords.add(" {at + 1}") }
    if not event.tones.all(tone => low <= tone.height + kit.above <= high) {
      range.add(" {at + 1}")
    }
  }

  if chords != "" { lines.push("{@label} warn chord at note{chords}") }
  if range != "" { lines.push("{@label} warn range at note{range}") }
  lines
}

// Each of these divides `common_tempo`, so the model's times are exact.
pub const tempos = [10, 30, 72, 91, 120, 240, 600]
const common_tempo = 327_600

// Looks back from a bar's first note to the one before it. Returns what that was played on, and
// the milliseconds in between.
fn gap_before(bars: [ModelBar], earlier: [Int], bar: ModelBar, player: Int) -> (Kit, Int)? {
  events = bar.sound(player)
  first = try events.find_where(event => not event.tones.is_empty())
  var gap = events[..first].sum(event => event.length) * (common_tempo / bar.tempo)
  for place in reverse earlier {
    other = bars[place]
    for event in reverse other.sound(player) {
      if not event.tones.is_empty() {
        return (other.kits[player], Int(i128(gap) * 4 * 60_000 / (semibreve * common_tempo)))
      }

      gap += event.length * (common_tempo / other.tempo)
    }
  }

  none
}

fn swap_warnings(bars: [ModelBar], shows: [List<Int>], place: Int, player: Int) -> List<Text> {
  var gaps = Map<Kit, Int>()
  for show in shows {
    for step, played in show {
      if played != place { continue }
      (from, has) = gap_before(bars, show[..step], bars[place], player) else continue
      gaps[from] = min(has, gaps.get(from) else has)
    }
  }

  to = bars[place].kits[player]
  gaps.filter_map((from, has) => {
    needs = 1000 * (from.seconds + to.seconds)
    if from == to or has >= needs { return none }
    some("{bars[place].label} warn swap {from.name} to {to.name} has {has}ms needs {needs}ms")
  })
}

// Wherever the bar is played, compares each of its notes with the one after it.
fn tie_warning(bars: [ModelBar], shows: [List<Int>], place: Int, player: Int) -> Text? {
  events = bars[place].sound(player)
  if not events.any(event => event.is_tied) { return none }
  var positions = Set<Int>()
  for show in shows {
    for step, played in show {
      if played != place { continue }
      line = events + (show.get(step + 1).map(next => bars[next].sound(player)) else [])
      for at, event in events {
        var lost = Set.of(event.tones.map(tone => tone.height))
        if line.get(at + 1) is some(next) {
          for tone in next.tones { lost.swap_remove(tone.height) }
        }

        if event.is_tied and not lost.is_empty() { positions.add(at + 1) }
      }
    }
  }

  if positions.is_empty() { return none }
  "{bars[place].label} warn tie at note {positions.keys().sorted().map(at => "{at}").join(" ")}"
}

const digits = ascii_set("0123456789")

pub fn number_of(label: Str) -> Int {
  label[..label.skip(0, digits)].to_int() else panic("no number")
}

// Sorts by first bar, and then by text.
pub fn sorted_lines(lines: [Text]) -> List<Text> {
  lines.sorted_by(line => {
    label = line.cut(' ').0.cut('-').0
    (number_of(label), label[label.skip(0, digits)..], line[..])
  })
}

// The lines that SHOW should give.
pub fn part_lines(bars: [ModelBar], player: Int, is_written: Bool) -> List<Text> {
  shows = [1, 2, 3].map(vamp_passes => conducted(bars, vamp_passes))
  var lines = List<Text>(), count = 0
  for at, bar in bars {
    count += 1
    lines.append(signs_before(bars, at) + signs_after(bars, at))
    if bars.get(at + 1) is some(next)
        and bar.shares_line(next, player)
        and signs_after(bars, at).is_empty()
        and signs_before(bars, at + 1).is_empty() {
      continue
    }

    labels = if count == 1 { copy bar.label } else { "{bars[at + 1 - count].label}-{bar.label}" }
    if bar.is_cut {
      lines.push("{labels} cut")
    } else if bar.is_silent(player) {
      lines.push("{labels} rest {count} {bar.text(player, is_written)}")
    } else {
      lines.push("{labels} play {bar.text(player, is_written)}")
      lines.append(bar.note_warnings(player))
      lines.append(swap_warnings(bars, shows, at, player))
      if tie_warning(bars, shows, at, player) is some(warning) { lines.push(warning) }
    }

    count = 0
  }

  sorted_lines(lines)
}

// The lines that SCORE should give.
pub fn score_lines(bars: [ModelBar], at: Int) -> List<Text> {
  bar = bars[at]
  if bar.is_cut { return ["{bar.label} cut"] }
  var lines: List<Text> = ["{bar.label} bar {bar.key.text()} {bar.beats}/{bar.unit} {bar.tempo}"]
  lines.append(signs_before(bars, at) + signs_after(bars, at))
  for player, name in players {
    if bar.lines[player] is :follows(other, octaves) {
      lines.push("{bar.label} double {name} {players[other]} {octaves}")
    }

    if not bar.is_silent(player) {
      lines.push("{bar.label} part {name} {bar.text(player, false)}")
    }
  }

  lines
}
