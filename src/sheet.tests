// Edits a score at random beside a plain model. After each edit, every part is counted out from its
// text, as a player would, and compared with the model.
import random
import ./commands
import ./protocol

// ## The model

// The ranges are as written, and not as they sound.
table Reed | above: Int | low: Int | high: Int | seconds: Int {
  piccolo  | -12        | 62       | 96        | 2
  clarinet | 2          | 52       | 96        | 2
  alto_sax | 9          | 58       | 90        | 3
}

const players: List<PartName> = ["a", "b", "c"]
const silence = -1000

// There's one sounding pitch, or `silence`, for each beat.
type Line = own(List<Int>) | follows(player: Int, octaves: Int)

data ModelBar {
  label: Text,
  is_cut: Bool,
  beats: Int,
  tempo: Int,
  reeds: List<Reed>,
  lines: List<Line>,
}

fn shifted(pitches: [Int], semitones: Int) -> List<Int> {
  pitches.map(pitch => if pitch == silence { silence } else { pitch + semitones })
}

fn ModelBar.sound(self, player: Int) -> List<Int> {
  match @lines[player] {
    :own(pitches) => List.filled_by(@beats, beat => pitches.get(beat) else silence)
    :follows(other, octaves) => shifted(@sound(other), 12 * octaves)
  }
}

fn model_warnings(bars: [ModelBar], player: Int) -> List<Text> {
  var found = List<Text>(), held: Reed? = none, silent_ms = 0
  for bar in bars {
    reed = bar.reeds[player]
    written = shifted(bar.sound(player), reed.above)
    if written.any(pitch => pitch != silence and not (reed.low <= pitch <= reed.high)) {
      found.push("{bar.label} range")
    }

    for pitch in written {
      if pitch == silence {
        silent_ms += 60_000 / bar.tempo
        continue
      }

      if held is some(other)
          and other != reed
          and silent_ms < 1000 * (other.seconds + reed.seconds) {
        found.push("{bar.label} swap")
      }

      held = reed
      silent_ms = 0
    }
  }

  found
}

// ## Reading a part's text

fn height_of(note: Str) -> Int {
  name = note.cut(':').0
  if name == "r" { return silence }
  letter = "C D EF G A B".bytes.find(name[0]) else panic("no letter")
  octave = name[1..].replace("#", "").replace("b", "").to_int() else panic("no octave")
  12 * (octave + 1) + letter + name.count("#") - name.count("b")
}

fn beats_in(fraction: Str) -> Int {
  [top, bottom] =
    fraction.split('/').filter_map(number => number.to_int()) else panic("no fraction")
  4 * top / bottom
}

fn label_after(label: Str, steps: Int) -> Text {
  if label.to_int() is some(number) { return "{number + steps}" }
  "{label[..label.size - 1]}{Char(label[label.size - 1] + u8(steps))}"
}

data Reading { bars: List<(Text, List<Int>)> = [], warnings: List<Text> = [] }

fn count_out(lines: [Text]) -> Reading {
  var reading = Reading {}
  for line in lines {
    words = line.words().list()
    match words {
      [_, "cut"] => {}
      [label, "warn", kind, ..] => reading.warnings.push("{label} {kind}")
      [labels, "rest", count, _, _, meter, _] => {
        for step in 0..(count.to_int() else panic("no count")) {
          reading.bars.push(
            (label_after(labels.cut('-').0, step), List.filled(beats_in(meter), silence))
          )
        }
      }
      [label, "play", ..] => {
        pitches = words[6..].flat_map(note => {
          List.filled(beats_in(note.cut(':').1 else panic("no length")), height_of(note))
        })

        reading.bars.push((label, pitches))
      }
      else => panic("an unknown line")
    }
  }

  reading
}

// ## Editing both

type Trial { score: Score = Score.new(), model: List<ModelBar> = [], rng: random.Rng }

// Returns the reply, or none if the command is refused.
fn Trial.ask(edit self, request: Str) -> Text? {
  :command(command) = protocol.parse(request) else panic("not a command")
  var draft = copy @score
  reply = commands.run(edit draft, command) catch _ { return none }
  @score = draft
  reply
}

fn Trial.pick<T: Copy + Owned>(edit self, choices: [T]) -> T { choices[@rng.below(choices.size)] }

const keys: List<Text> = ["C", "B", "C#", "Cb", "Ebm"]
const sounds: List<Text> = ["r", "r", "r", "C5", "F##4", "Cb4", "B#5", "Fbb3", "E3", "G6"]

fn Trial.edit_bar(edit self, at: Int) {
  bar = @model[at]
  match @rng.below(6) {
    0 => {
      reply = @ask("INSERT {bar.label} {1 + @rng.below(2)}")
      expect (reply is none) == bar.is_cut

      // New bars go after any lettered ones that were cut from the same place.
      var place = at + 1
      while @model.get(place) is some(next) and next.is_cut and next.label.to_int() is none {
        place += 1
      }

      for offset, label in (reply else return).words().list()[1..] {
        expect not @model.any(other => other.label == label)
        @model.insert(place + offset, ModelBar {
          ..bar,
          label,
          lines: List.filled(3, Line.own([])),
        })
      }
    }
    1 => {
      expect @ask("{if bar.is_cut { "RESTORE" } else { "CUT" }} {bar.label}") == "OK"
      @model[at].is_cut = not bar.is_cut
    }
    2 => { expect @ask("KEY {bar.label} {@pick(keys)}") == "OK" }
    3 => {
      tempo = @pick([30, 60, 240])
      expect @ask("TEMPO {bar.label} {tempo}") == "OK"
      @model[at].tempo = tempo
    }
    4 => {
      beats = 2 + @rng.below(4)
      fits = [0, 1, 2].all(
        player => (bar.sound(player).find_last_where(pitch => pitch != silence) else 0) < beats
      )
      expect (@ask("METER {bar.label} {beats}/4") is not none) == fits
      if fits { @model[at].beats = beats }
    }
    else => {
      semitones = @rng.below(7) - 3
      expect @ask("TRANSPOSE {bar.label} {semitones}") == "OK"
      for player, line in bar.lines {
        if line is :own(pitches) { @model[at].lines[player] = :own(shifted(pitches, semitones)) }
      }
    }
  }
}

fn Trial.edit_part(edit self, at: Int, player: Int) {
  bar = @model[at]
  reed = bar.reeds[player]
  target = "{players[player]} {bar.label}"
  match @rng.below(7) {
    0 => {
      next = @pick(Reed.all)
      expect @ask("SWAP {target} {next.name}") == "OK"
      @model[at].reeds[player] = next
    }
    1 => {
      source = @rng.below(3)
      octaves = @rng.below(3) - 1
      var leader = source
      while leader != player and bar.lines[leader] is :follows(other, _) { leader = other }
      expect (@ask("DOUBLE {target} {players[source]} {octaves}") is none) == (leader == player)
      if leader != player { @model[at].lines[player] = :follows(source, octaves) }
    }
    2 => {
      expect @ask("UNDOUBLE {target}") == "OK"
      @model[at].lines[player] = :own(bar.sound(player))
    }
    3 => {
      expect @ask("CLEAR {target}") == "OK"
      @model[at].lines[player] = :own([])
    }
    else => {
      notes = List.filled_by(bar.beats, _ => "{@pick(sounds)}:1/4")
      expect (@ask("WRITE {target} {reed.name} {notes.join(" ")}") is none) == bar.is_cut
      if bar.is_cut { return }
      @model[at].lines[player] = :own(shifted(notes.map(note => height_of(note)), -reed.above))
    }
  }
}

test "after any edits, each subscriber's part counts out to the model's bars, pitches and warnings" {
  var trial = Trial { rng: random.new(u64(each(0..40))) }
  for name in players { expect trial.ask("PART {name} clarinet") == "OK" }
  expect trial.ask("APPEND 6") is not none
  trial.model = List.filled_by(6, at => ModelBar {
    label: "{at + 1}",
    is_cut: false,
    beats: 4,
    tempo: 120,
    reeds: List.filled(3, Reed.clarinet),
    lines: List.filled(3, Line.own([])),
  })

  view = each(View.all)
  var seen = players.map(name => Sheet(trial.score, name, view))
  for _ in 0..150 {
    at = trial.rng.below(trial.model.size)
    editor = trial.rng.below(5)
    if editor < 3 { trial.edit_part(at, editor) } else { trial.edit_bar(at) }

    played = trial.model.filter(bar => not bar.is_cut)
    for player, name in players {
      // A subscriber only looks again when the score says that the part has changed.
      if trial.score.has_changed(name, seen[player].revision) {
        seen[player] = Sheet(trial.score, name, view)
      }

      reading = count_out(seen[player].lines)
      expect reading.warnings == model_warnings(played, player)
      expect reading.bars == played.map(bar => {
        above = if view is :written { bar.reeds[player].above } else { 0 }
        (bar.label, shifted(bar.sound(player), above))
      })
    }
  }
}
