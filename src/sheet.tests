// Edits a score at random beside the model in model.tests. After each edit, every line of every
// part has to be the model's, and so does the word of each refusal.
import random
import ./instrument { Instrument }
import ./label { Passage }
import ./model {
  Kit, ModelBar, ModelRepeat, Refusal, conducted, label_after, mark_place, number_of, part_lines,
  players, score_lines, sorted_lines, tempos, without_bars,
}
import ./notation { Event, Signature, Tone, events_text, semibreve, shifted, tones_text }
import ./rejection { Rejection }
import ./requests

test "each instrument has the model's transposition, range, voices and handling" {
  instrument = each(Instrument.all)
  kit = Kit.from_name(instrument.name) else panic("the model lacks this instrument")
  expect instrument.transposition == kit.above
  expect instrument.lowest + kit.above == Tone(kit.low).height
  expect instrument.highest + kit.above == Tone(kit.high).height
  expect (instrument.voices, instrument.handling.seconds()) == (kit.voices, kit.seconds)
}

type Trial {
  score: Score = Score.new(),
  main_kits: List<Kit> = [],
  model: List<ModelBar> = [],
  used_labels: Set<Text> = Set(),
  rng: random.Rng,
}

// Returns the reply, or just the first two words of a refusal.
fn Trial.ask(edit self, request: Str) -> Text {
  reply = requests.ask(edit @score, request)
  if reply.starts_with("ERR ") { reply.words().list()[..2].join(" ") } else { reply }
}

// ## Random music

fn Trial.pick<T: Copy + Owned>(edit self, choices: [T]) -> T { choices[@rng.below(choices.size)] }

fn Trial.one_in(edit self, chances: Int) -> Bool { @rng.below(chances) == 0 }

const sounds: List<Text> = [
  "C5", "F##4", "Cb4", "B#5", "Fbb3", "E3", "G6", "Ab4", "D#2", "B##4", "Bb0", "A7",
]

fn Trial.some_tones(edit self) -> List<Tone> {
  List.filled_by(@pick([0, 0, 0, 1, 1, 1, 2, 5]), _ => Tone(@pick(sounds)))
}

// Plain, dotted and tuplet lengths, of which the last is shortened to fit. Half of the ties, and
// of those from the `lead_in`, go on to a note that has their pitches.
fn Trial.some_events(edit self, length: Int, lead_in: [Event]) -> List<Event> {
  var events = List<Event>(), left = length
  while left > 0 {
    (top, bottom) = @pick([
      (1, 1),
      (1, 2),
      (1, 4),
      (1, 4),
      (3, 8),
      (1, 32),
      (1, 6),
      (1, 12),
      (1, 5),
      (1, 7),
      (1, 9),
      (2, 11),
      (3, 13),
    ])
    var tones = @some_tones()
    if (events.last() else lead_in.last()) is some(previous) and previous.is_tied and @one_in(2) {
      tones.append(previous.tones.reversed())
    }

    is_tied = not tones.is_empty() and @one_in(4)
    event = Event { tones, length: min(left, semibreve * top / bottom), is_tied }
    left -= event.length
    events.push(event)
  }

  events
}

// ## Editing both

// The model's bars from `start` up to `end`.
data Span { start: Int, end: Int }

fn Trial.passage(self, span: Span) -> Text {
  first = @model[span.start].label
  if span.end == span.start + 1 { first } else { "{first}-{@model[span.end - 1].label}" }
}

// A span of one of these lengths, or less if the score ends first.
fn Trial.some_span(edit self, lengths: [Int]) -> Span {
  start = @rng.below(@model.size)
  Span { start, end: min(start + @pick(lengths), @model.size) }
}

// Sends a request, and makes the same edit to all of these bars of the model, or to none.
fn Trial.edit_both(edit self, request: Str, span: Span, change: fn(edit ModelBar) fails Refusal) {
  reply = @ask(request)
  var draft = copy @model
  for at in span.start..span.end {
    draft[at].apply(change) catch refusal {
      expect (request, reply[..]) == (request, "ERR {refusal.word}"[..])
      return
    }
  }

  expect (request, reply[..]) == (request, "OK")
  @model = draft
}

fn Trial.cut(edit self, span: Span) {
  @edit_both("CUT {@passage(span)}", span, bar => { bar.is_cut = true })
}

fn Trial.restore(edit self, span: Span) {
  @edit_both("RESTORE {@passage(span)}", span, bar => { bar.is_cut = false })
}

// The repeat that a new bar would fall in.
fn Trial.repeat_around(self, place: Int) -> ModelRepeat? {
  repeat = copy @model.get(place - 1)?.repeat
  if repeat == @model.get(place)?.repeat { repeat } else { none }
}

fn Trial.add_to_model(edit self, place: Int, labels: [Str]) {
  previous = copy @model[..place].last_where(bar => not bar.is_cut)
  next = copy @model[place..].first_where(bar => not bar.is_cut)
  blank = copy previous else next else ModelBar { label: "", kits: @main_kits }
  lines = List.filled_by(3, player => {
    if previous is some(left)
        and next is some(right)
        and left.lines[player] is :follows(_, _)
        and left.lines[player] == right.lines[player] {
      return left.lines[player]
    }

    blank.silence()
  })

  repeat = @repeat_around(place)
  for offset, label in labels {
    expect @used_labels.add(label)
    @model.insert(place + offset, ModelBar { ..blank, label, lines, mark: none, repeat })
  }
}

fn Trial.append(edit self, count: Int) {
  highest = @used_labels.count(label => label.to_int() is not none)
  labels = List.filled_by(count, at => "{highest + at + 1}").join(" ")
  expect @ask("APPEND {count}") == "OK {labels}"
  @add_to_model(@model.size, labels.words().list())
}

// Inserts after this many of the model's bars.
fn Trial.insert(edit self, after: Int, count: Int) {
  label = copy @model.get(after - 1)?.label else "0"
  reply = @ask("INSERT {label} {count}")
  if @model.get(after - 1)?.is_cut == true {
    expect reply == "ERR cut"
    return
  }

  // New bars go after any lettered ones that were cut from the same place.
  var place = after
  while @model.get(place) is some(next)
      and next.is_cut
      and number_of(next.label) == number_of(label) {
    place += 1
  }

  if @repeat_around(place) is some(repeat)
      and @model.all(bar => bar.repeat != repeat or bar.is_cut) {
    expect reply == "ERR overlap"
    return
  }

  labels = reply.words().list()[1..]
  expect labels.size == count and labels.all(added => added.to_int() is none)
  @add_to_model(place, labels)
}

// The lines of a part that aren't rests or cuts: its notes, signs and warnings.
fn Trial.sights(edit self, part: Str) -> List<Text> {
  reply = @ask("SHOW {part}")
  lines = reply.lines()[1..].map(line => copy line)
  lines.filter(line => not line.contains(" rest ") and not line.ends_with(" cut"))
}

fn Trial.drop(edit self, span: Span) {
  seen = @sights("a")
  expect @ask("DROP {@passage(span)}") == "OK"
  expect @sights("a") == seen

  places =
    List.filled_by(span.end - span.start, at => span.start + at).filter(at => @model[at].is_cut)
  for at in places { expect @ask("RESTORE {@model[at].label}") == "ERR missing" }
  @model = without_bars(@model, places)
}

fn Trial.edit_bars(edit self, span: Span) {
  bars = @passage(span)
  match @rng.below(10) {
    0 => @append(1 + @rng.below(2))
    1 => @insert(@rng.below(@model.size + 1), 1 + @rng.below(2))
    2 => @cut(span)
    3 | 4 => @restore(span)
    5 => {
      key = Signature { sharps: @rng.below(15) - 7, is_minor: @one_in(2) }
      @edit_both("KEY {bars} {key.text()}", span, bar => { bar.key = key })
    }
    6 => {
      tempo = @pick(tempos)
      @edit_both("TEMPO {bars} {tempo}", span, bar => { bar.tempo = tempo })
    }
    7 => {
      (beats, unit) = @pick([(2, 4), (3, 4), (6, 8), (7, 8), (4, 4), (2, 2), (5, 4), (3, 32)])
      @edit_both("METER {bars} {beats}/{unit}", span, bar => bar.set_meter(beats, unit))
    }
    8 => {
      @drop(span)
      if @model.is_empty() { @append(2) }
    }
    else => {
      semitones = if @one_in(4) { @rng.below(97) - 48 } else { @rng.below(13) - 6 }
      @edit_both("TRANSPOSE {bars} {semitones}", span, bar => bar.transpose(semitones))
    }
  }
}

fn Trial.edit_part(edit self, span: Span, player: Int) {
  target = "{players[player]} {@passage(span)}"
  match @rng.below(6) {
    0 | 1 => {
      kit = if @one_in(4) { @main_kits[player] } else { @pick(Kit.all) }
      @edit_both("SWAP {target} {kit.name}", span, bar => { bar.kits[player] = kit })
    }
    2 | 3 => {
      source = @rng.below(3)
      octaves = if @one_in(4) { @rng.below(21) - 10 } else { @rng.below(5) - 2 }
      request = "DOUBLE {target} {players[source]} {octaves}"
      @edit_both(request, span, bar => bar.double(player, source, octaves))
    }
    4 => @edit_both("UNDOUBLE {target}", span, bar => bar.write(player, bar.sound(player)))
    else => @edit_both("CLEAR {target}", span, bar => { bar.lines[player] = bar.silence() })
  }
}

// Sends WRITE or NOTE, at concert pitch or for an instrument, which is now and then the wrong one.
fn Trial.edit_notes(edit self, at: Int, player: Int) {
  before = copy @model[at]
  kit = if @one_in(10) { @pick(Kit.all) } else { before.kits[player] }
  is_written = not @one_in(3)
  to_concert = before.key.raised(if is_written { kit.above } else { 0 }).1.back()
  target = "{players[player]} {before.label} {if is_written { kit.name } else { "concert" }}"

  var request = "", events = before.sound(player), is_missing = false
  if @one_in(3) {
    position = @rng.below(events.size + 1)
    tones = @some_tones()
    request = "NOTE {target} {position + 1} {tones_text(tones)}"
    is_missing = position == events.size
    if edit events.get(position) is some(event) {
      event.tones = tones.map(tone => tone.shifted(to_concert))
      if tones.is_empty() { event.is_tied = false }
    }
  } else {
    length = before.length() + if @one_in(10) { @pick([-1, 1]) } else { 0 }
    lead_in = @model[..at].last_where(bar => not bar.is_cut)?.sound(player) else []
    written = @some_events(length, shifted(lead_in, to_concert.back()))
    request = "WRITE {target} {events_text(written)}"
    events = shifted(written, to_concert)
  }

  @edit_both(request, Span { start: at, end: at + 1 }, bar => {
    if bar.is_cut { fail Refusal { word: "cut" } }
    if is_written and kit != bar.kits[player] { fail Refusal { word: "instrument" } }
    if is_missing { fail Refusal { word: "missing" } }
    bar.write(player, events)
  })
}

fn Trial.edit_marks(edit self, span: Span) {
  if @one_in(3) {
    expect @ask("UNMARK {@passage(span)}") == "OK"
    places = List.filled_by(@model.size, put => mark_place(@model, put) else put)
    for put, shown in places {
      if [put, shown].any(at => span.start <= at < span.end) { @model[put].mark = none }
    }
  } else {
    words = if @one_in(2) { "Verse" } else { "Dance break" }
    first = Span { start: span.start, end: span.start + 1 }
    @edit_both("MARK {@passage(first)} {words}", first, bar => {
      if bar.is_cut { fail Refusal { word: "cut" } }
      bar.mark = words
    })
  }
}

fn Trial.edit_repeats(edit self, span: Span) {
  bars = @passage(span)
  if @one_in(3) {
    expect @ask("UNREPEAT {bars}") == "OK"
    removed = @model[span.start..span.end].map(bar => copy bar.repeat)
    for edit bar in @model {
      if removed.has(bar.repeat) { bar.repeat = none }
    }
  } else {
    times = if @one_in(2) { none } else { some(@pick([2, 2, 3, 5])) }
    request = times.map(count => "REPEAT {bars} {count}") else "VAMP {bars}"
    @edit_both(request, span, bar => {
      if bar.repeat is some(other) and other.bars != bars { fail Refusal { word: "overlap" } }
      bar.repeat = ModelRepeat { bars, times }
    })
  }
}

// ## Comparing them

fn Trial.kept_signs(self) -> (List<Text>, List<ModelRepeat>) {
  var repeats = @model.filter_map(bar => copy bar.repeat)
  repeats.dedup()
  (@model.filter_map(bar => bar.mark.map(words => "{bar.label} {words}")), repeats)
}

// The cut bars that no line names, since the bars on both sides are cut too.
fn Trial.inner_cuts(self) -> List<Text> {
  var labels = List<Text>()
  for at in 2..@model.size {
    if @model[at - 2..=at].all(bar => bar.is_cut) { labels.push(@model[at - 1].label) }
  }

  labels
}

// Applies a change as README.md tells a client to.
fn applied(lines: [Text], changes: Changes) -> List<Text> {
  sorted_lines(lines.filter(line => not changes.removed.has(line)) + changes.added)
}

fn compare_with_model(seed: u64, view: View, has_signs: Bool) {
  var trial = Trial { rng: random.new(seed) }
  for name in players {
    kit = trial.pick(Kit.all)
    expect trial.ask("PART {name} {kit.name}") == "OK"
    trial.main_kits.push(kit)
  }

  trial.append(6)
  var seen = players.map(name => Sheet(trial.score, name, view))
  for _ in 0..150 {
    span = trial.some_span([1, 1, 2, 4])
    (signs, inner_cuts) = (trial.kept_signs(), trial.inner_cuts())
    match trial.rng.below(if has_signs { 4 } else { 3 }) {
      0 => trial.edit_bars(span)
      1 => trial.edit_part(span, trial.rng.below(3))
      2 => trial.edit_notes(span.start, trial.rng.below(3))
      else => if trial.one_in(3) { trial.edit_marks(span) } else { trial.edit_repeats(span) }
    }

    for player, name in players {
      // A subscriber only looks again when the score says that the part has changed.
      if trial.score.has_changed(name, seen[player].revision) {
        latest = Sheet(trial.score, name, view)
        expect applied(seen[player].lines, latest.changes_since(seen[player])) == latest.lines

        // A new concert key can leave the written part as it was, as C sharp and D flat do. So can
        // a change to a sign that isn't shown, and so can a drop from the middle of a cut.
        is_inner_drop = inner_cuts.any(label => not trial.model.any(bar => bar.label == label))
        if view is :concert and trial.kept_signs() == signs and not is_inner_drop {
          expect latest.lines != seen[player].lines
        }

        seen[player] = latest
      }

      expect seen[player].lines == part_lines(trial.model, player, view is :written)
    }

    // A drop may have taken the span's last places away.
    end = min(span.end, trial.model.size)
    shown = Span { start: min(span.start, end - 1), end }
    lines = List
      .filled_by(end - shown.start, at => shown.start + at)
      .flat_map(at => score_lines(trial.model, at))
    expect trial.ask("SCORE {trial.passage(shown)}") == "OK {lines.size}\n{lines.join("\n")}"
  }
}

test "after any edits, each subscriber's part has exactly the model's lines" {
  set_time_limit(120s)
  compare_with_model(u64(each(0..40)), each(View.all), has_signs: false)
}

test "the same holds when the edits include signs" {
  set_time_limit(120s)
  compare_with_model(u64(each(0..40)), each(View.all), has_signs: true)
}

test "the same holds for seeds that the test runner chooses" (
  seed: u64,
  view: View,
  has_signs: Bool,
) {
  compare_with_model(seed, view, has_signs)
}

// ## The order of playing

// The bars that a player plays, going by nothing but the lines of their part.
fn read_aloud(lines: [Text], vamp_passes: Int) -> List<Text> {
  var played = List<Text>(), passes = 0
  for line in lines {
    words = line.words().list()
    match words[1..] {
      ["begin", "vamp"] => passes = vamp_passes
      ["begin", "repeat", times] => passes = times.to_int() else panic("no count")
      ["play", ..] => played.push(words[0])
      ["rest", count, ..] => {
        played.push(words[0].cut('-').0)
        for _ in 1..(count.to_int() else panic("no count")) {
          played.push(label_after(played[played.size - 1]))
        }
      }
      ["then", "back", "to", target] => {
        pass = copy played[(played.find(target) else panic("no such bar"))..]
        for _ in 1..passes { played.extend(pass) }
      }
      else => {}
    }
  }

  played
}

// Gives the first player one of a few instruments and figures, so that many ties and swaps only
// just fit.
fn Trial.write_figure(edit self, at: Int) {
  (label, span) = (copy @model[at].label, Span { start: at, end: at + 1 })
  kit = @pick([Kit.flute, :oboe, :clarinet])
  @edit_both("SWAP a {label} {kit.name}", span, bar => { bar.kits[0] = kit })
  events = List.filled_by(2, _ => {
    if not @one_in(3) { return Event { length: semibreve / 2 } }
    tone = Tone(if @one_in(4) { "E5" } else { "C5" })
    Event { tones: [tone], length: semibreve / 2, is_tied: not @one_in(3) }
  })

  @edit_both("WRITE a {label} concert {events_text(events)}", span, bar => {
    if bar.is_cut { fail Refusal { word: "cut" } }
    bar.write(0, events)
  })
}

fn Trial.compare_playing(edit self) {
  lines = Sheet(@score, "a", :written).lines
  expect lines == part_lines(@model, 0, true)
  passes = 1 + @rng.below(3)
  expect read_aloud(lines, passes) == conducted(@model, passes).map(at => copy @model[at].label)
}

// Hidden signs have to be where the model keeps them, too.
fn Trial.compare_kept_signs(self) {
  (marks, repeats) = @kept_signs()
  expect @score.marks.all().map(row => "{row.key()} {row.value()}") == marks
  expect @score.repeats.all().map(row => "{Passage { first: row.key(), last: row.value().last }}")
    == repeats.map(repeat => copy repeat.bars)
}

// Begins with seven bars for a flute, and compares its part with the model's after each edit.
fn compare_solo(seed: u64, tempo: Int, make_edit: fn(edit Trial, Span) fails Rejection) {
  var trial = Trial { rng: random.new(seed), main_kits: [:flute, :flute, :flute] }
  expect trial.ask("PART a flute") == "OK"
  trial.append(7)
  trial.edit_both("TEMPO 1-7 {tempo}", Span { start: 0, end: 7 }, bar => { bar.tempo = tempo })
  for _ in 0..120 {
    if trial.model.is_empty() { trial.append(2) }
    span = trial.some_span([1, 1, 2, 3, 4])
    make_edit(edit trial, span)
    trial.compare_playing()
    trial.compare_kept_signs()
  }
}

test "among many repeats, a player stays with the conductor and is warned of what each pass meets" {
  set_time_limit(120s)
  compare_solo(u64(each(0..100)), tempo: 240, (trial, span) => match trial.rng.below(24) {
    0 => trial.insert(span.start, 1)
    1 => trial.edit_marks(span)
    2 => trial.cut(span)
    3..=5 => trial.restore(span)
    6..=11 => trial.edit_repeats(span)
    else => trial.write_figure(span.start)
  })
}

test "among many signs and cuts, a drop changes nothing that a player plays or sees" {
  set_time_limit(120s)
  compare_solo(u64(each(0..100)), tempo: 120, (trial, span) => match trial.rng.below(20) {
    0 | 1 => trial.insert(span.start, 2)
    2 => trial.append(2)
    3..=5 => trial.cut(span)
    6 | 7 => trial.restore(span)
    8..=10 => trial.edit_marks(span)
    11..=13 => trial.edit_repeats(span)
    14..=16 => trial.write_figure(span.start)
    else => {
      played = read_aloud(Sheet(trial.score, "a", :written).lines, 2)
      trial.drop(span)
      expect read_aloud(Sheet(trial.score, "a", :written).lines, 2) == played
    }
  })
}
