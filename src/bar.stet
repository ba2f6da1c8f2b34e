// One bar of the score, with what every part plays in it. Notes are kept only at concert pitch, and
// every view is worked out from those.
part proofs/bar

import bytes { Bytes }
import ./instrument { Instrument }
import ./measure { Measure, Setting, Tempo }
import ./note { Meter, Note, transposed, with_final_rest }
import ./part { PartName }
import ./pitch { Interval, Key, Pitch }
import ./rejection { BarFault }
import ./sound { Sound, is_silence, raised, sounds, times_sounded, without_final_rests }

pub const max_noteheads = 128  // for one part in one bar, counting rests

// A part that doubles another plays whatever that one does, this many octaves higher.
pub data Doubling { source: PartName, octaves: i8 }

// A cut bar stays in the score until it's dropped, so that it can be restored.
pub type Bar {
  pub is_cut: Bool = false,
  pub readonly setting: Setting,
  notes: Map<PartName, List<Note>> = Map(),
  doublings: Map<PartName, Doubling> = Map(),
  swaps: Map<PartName, Instrument> = Map(),
}
  // Every part's notes fill the bar exactly.
  claim every _, phrase in @notes { phrase.sum(note => note.ticks) == @setting.meter.ticks() }

pub Bar is Bytes

pub fn Bar.new() -> Bar { Bar { setting: Setting {} } }

pub spec fn Bar.is_blank(self) -> Bool {
  not @is_cut and @notes.is_empty() and every part: PartName { is_silence(@heard(part)) }
}

pub spec fn Bar.doubles_nothing(self) -> Bool { @doublings.is_empty() }

// Returns a silent bar to go next to this one.
pub fn Bar.blank_copy(self) -> Bar { Bar { setting: @setting, swaps: @swaps } }

// The same for a bar between this one and the next, with the doublings that the two agree on. Those
// are some of this bar's, so they can't form a loop.
pub fn Bar.blank_before(self, next: Bar) -> Bar {
  claim result.is_blank()
  claim every part: PartName {
    result.doubling(part)
      == if @doubling(part) == next.doubling(part) { @doubling(part) } else { none }
  }

  var blank = @blank_copy()
  for part, doubling in @doublings {
    if next.doubling(part) == doubling { blank.doublings[part] = doubling }
  }

  prove every part: PartName { is_silence(blank.heard(part)) } by {
    doubled_silence_is_silent(blank, part, blank.doublings.size)
  }

  blank
}

// ## Cuts

// Whether every part has the same notes, spelled alike, and the same doublings and instruments.
pub spec fn Bar.has_parts_of(self, other: Bar) -> Bool {
  identical(@notes, other.notes) and @has_players_of(other)
}

// Whether every part has the same doublings and instruments.
pub spec fn Bar.has_players_of(self, other: Bar) -> Bool {
  identical(@doublings, other.doublings) and identical(@swaps, other.swaps)
}

pub fn Bar.set_cut(edit self, is_cut: Bool) {
  claim @sounds_like(old self)

  @is_cut = is_cut
}

// ## Reading

// What's heard of a part in this bar.
pub spec fn Bar.heard(self, part: PartName) -> [Sound] {
  opaque
  @heard_within(part, @doublings.size)
}

// The same, following at most this many doublings. Nothing is heard of a loop.
spec fn Bar.heard_within(self, part: PartName, links: Int) -> [Sound] {
  decreases links

  link = @doublings.get(part) else return @own_sounds(part)
  if links <= 0 {
    []
  } else {
    raised(@heard_within(link.source, links - 1), 12 * link.octaves)
  }
}

spec fn Bar.own_sounds(self, part: PartName) -> [Sound] {
  if @notes.get(part) is some(notes) { return sounds(notes) }
  [Sound { heights: [], ticks: @setting.meter.ticks(), is_tied: false }]
}

pub spec fn Bar.in_hand(self, part: PartName, main_instrument: Instrument) -> Instrument {
  if @swaps.get(part) is some(swapped) { swapped } else { main_instrument }
}

// Whether this is what the bar gives a part: its setting, the player's instrument and their notes.
pub spec fn Bar.gives(
  self,
  part: PartName,
  main_instrument: Instrument,
  measure: Measure?,
) -> Bool {
  played = measure else return @is_cut
  not @is_cut
    and played.setting == @setting
    and played.instrument == @in_hand(part, main_instrument)
    and if is_silence(@heard(part)) {
      is_silence(sounds(played.notes))
    } else {
      sounds(played.notes) == @heard(part)
    }
}

pub fn Bar.measure(self, part: PartName, main_instrument: Instrument) -> Measure? {
  claim @gives(part, main_instrument, result)
  claim (result is none) == @is_cut
  claim if result is some(played) {
    played.setting == @setting
      and if @sounding(part).all(note => note.is_rest()) {
        played.is_silent()
      } else {
        played.notes == @sounding(part)
      }
  }

  if @is_cut { return none }
  Measure(@setting, @instrument(part, main_instrument), @sounding(part))
}

pub fn Bar.instrument(self, part: PartName, main_instrument: Instrument) -> Instrument {
  @swaps.get(part) else main_instrument
}

pub fn Bar.notehead_count(self, part: PartName) -> Int {
  chain = @chain_from(part)
  notes = @notes.get(chain_end(part, chain)) else return 1
  count_noteheads(notes)
}

fn count_noteheads(notes: [Note]) -> Int { notes.sum(note => max(note.pitches.size, 1)) }

// What a part plays, at concert pitch.
fn Bar.sounding(self, part: PartName) -> List<Note> {
  claim result.sum(note => note.ticks) == @setting.meter.ticks()
  claim sounds(result) == @heard(part)

  if not @doublings.has(part) { return @own_notes(part) }
  chain = @chain_from(part)
  (_, interval) = @setting.key.transposed(i16(chain_semitones(chain)))
  transposed(@own_notes(chain_end(part, chain)), interval)
}

fn Bar.own_notes(self, part: PartName) -> List<Note> {
  claim sounds(result) == @own_sounds(part)

  @notes.get(part) else [Note { ticks: @setting.meter.ticks() }]
}

// ## Writing notes

// Nothing differs but one part's own notes, and whom it doubles.
pub spec fn leaves_others_alone(before: Bar, after: Bar, part: PartName) -> Bool {
  after.is_cut == before.is_cut
    and after.setting == before.setting
    and identical(after.swaps, before.swaps)
    and every other: PartName {
      other == part
        or (after.notes.get(other) == before.notes.get(other)
          and after.doublings.get(other) == before.doublings.get(other))
    }
}

// Whether each part that had a note of its own still has just what it did.
pub spec fn Bar.keeps_own_notes_of(self, before: Bar) -> Bool {
  opaque
  every part: PartName {
    is_silence(before.own_sounds(part)) or @notes.get(part) == before.notes.get(part)
  }
}

// Whether the part is heard to play these notes, this many semitones lower.
pub spec fn Bar.sounds_as_written(self, part: PartName, notes: [Note], transposition: Int) -> Bool {
  sounds(notes) == raised(@heard(part), transposition)
}

// Whether one note is heard at these pitches, this many semitones lower, and the others as before.
pub spec fn is_repitched(
  before: [Sound],
  after: [Sound],
  at: Int,
  pitches: [Pitch],
  transposition: Int,
) -> Bool {
  0 <= at < before.size
    and after.size == before.size
    and after[at].heights == pitches.map(pitch => pitch.height() - transposition)
    and after[at].ticks == before[at].ticks
    and every other in 0..before.size { other == at or after[other] == before[other] }
}

// Replaces a part's notes with ones that are written `transposition` semitones above their sound.
pub fn Bar.write(edit self, part: PartName, notes: [Note], transposition: i16) {
  claim if succeeds { @sounds_as_written(part, notes, transposition) }
  claim leaves_others_alone(old self, self, part)

  concert = transposed(notes, @interval_to_concert(transposition))
  proof sound.raises_add_up(sounds(notes), -Int(transposition), transposition)
  @set_notes(part, concert)
}

// Notes that a part plays are shown at their sound in a concert view, and read back at the pitch
// that they were given if they were written for the player's instrument.
pub proof fn written_notes_read_back(
  bar: Bar,
  part: PartName,
  main: Instrument,
  notes: [Note],
  transposition: Int,
) {
  require bar.sounds_as_written(part, notes, transposition), not is_silence(sounds(notes))
  claim if bar.measure(part, main) returns some(measure)
      and measure.in_view(:concert) returns shown {
    raised(sounds(shown.1), transposition) == sounds(notes)
  }

  claim if transposition == bar.in_hand(part, main).transposition
      and bar.measure(part, main) returns some(measure)
      and measure.in_view(:written) returns shown {
    sounds(shown.1) == sounds(notes)
  }

  sound.raising_keeps_silence(bar.heard(part), transposition)
}

// Changes the pitches of one note or rest, where the first is at 0.
pub fn Bar.repitch(edit self, part: PartName, at: Size, pitches: [Pitch], transposition: i16) {
  claim if succeeds {
    is_repitched((old self).heard(part), @heard(part), at, pitches, transposition)
  }

  claim leaves_others_alone(old self, self, part)

  var notes = @sounding(part)
  if at >= notes.size { fail BarFault.no_note }
  is_tied = notes[at].is_tied and not pitches.is_empty()
  written = Note { pitches, ticks: notes[at].ticks, is_tied }
  notes[at] = written.transposed(@interval_to_concert(transposition))
  @set_notes(part, notes)
}

pub fn Bar.clear(edit self, part: PartName) {
  claim is_silence(@heard(part))
  claim leaves_others_alone(old self, self, part)

  @notes.swap_remove(part)
  @doublings.swap_remove(part)
}

// This undoes the interval that a written view uses, so that notes read back as they were spelled.
fn Bar.interval_to_concert(self, transposition: i16) -> Interval {
  @setting.key.transposed(transposition).1.reversed()
}

fn Bar.set_notes(edit self, part: PartName, take notes: List<Note>) {
  claim if succeeds { @heard(part) == sounds(old notes) }

  check_notes(notes, @setting.meter)
  @notes[part] = notes
  @doublings.swap_remove(part)
}

fn check_notes(notes: [Note], meter: Meter) {
  claim if succeeds { notes.sum(note => note.ticks) == meter.ticks() }

  if notes.sum(note => note.ticks) != meter.ticks() { fail BarFault.wrong_length }
  if count_noteheads(notes) > max_noteheads { fail BarFault.too_many_notes }
  if not extreme_heights(notes, 0).is_empty() { fail BarFault.extreme_pitch }
}

// ## Instruments

// Whether this part has the instrument, and the others have what they had.
pub spec fn Bar.is_swapped_from(self, before: Bar, part: PartName, instrument: Instrument) -> Bool {
  @swaps.get(part) == instrument and every other: PartName {
    other == part or @swaps.get(other) == before.swaps.get(other)
  }
}

// The part's notes go on sounding as they did.
pub fn Bar.swap_to(edit self, part: PartName, instrument: Instrument) {
  claim @sounds_like(old self)
  claim @is_swapped_from(old self, part, instrument)

  @swaps[part] = instrument
}

// ## Doubling

pub fn Bar.doubling(self, part: PartName) -> Doubling? { @doublings.get(part) }

// The doubling takes the place of the part's rests, or of another doubling.
pub fn Bar.double(edit self, part: PartName, doubling: Doubling) {
  claim if succeeds { @doubling(part) == doubling }
  claim if succeeds { @keeps_own_notes_of(old self) }
  claim leaves_others_alone(old self, self, part)

  if doubling.source == part or @chain_from(doubling.source).any(link => link.source == part) {
    fail BarFault.doubles_itself
  }

  if @notes.get(part) is some(notes) and not notes.all(note => note.is_rest()) {
    fail BarFault.has_own_notes
  }

  @notes.swap_remove(part)
  @doublings[part] = doubling
}

// The part keeps what it was playing, as notes of its own.
pub fn Bar.undouble(edit self, part: PartName) {
  claim if succeeds {
    @doubling(part) is none and @heard(part) == (old self).heard(part)
  }

  claim leaves_others_alone(old self, self, part)

  if @doublings.has(part) { @set_notes(part, @sounding(part)) }
}

// Whoever doubles a part is heard to play what that part does, at the doubling's octave.
pub proof fn a_doubling_sounds_its_source(bar: Bar, part: PartName) {
  claim if bar.doublings.get(part) is some(link) and not bar.heard(part).is_empty() {
    bar.heard(part) == raised(bar.heard(link.source), 12 * link.octaves)
  }

  if bar.doublings.get(part) is some(link) {
    spare_links_are_unused(bar, link.source, bar.doublings.size - 1)
  }
}

// The part whose own notes a chain of doublings ends at.
spec fn leader(part: PartName, chain: [Doubling]) -> PartName {
  if chain.last() is some(link) { link.source } else { part }
}

// The doublings that lead from a part to the one whose notes it plays.
fn Bar.chain_from(self, part: PartName) -> List<Doubling> {
  claim @heard(part)
    == raised(@own_sounds(leader(part, result)), 12 * result.sum(link => Int(link.octaves)))

  var chain = List<Doubling>(), next = @doubling(part)
  while next is some(link) {
    spec rest = @heard_within(leader(part, chain), @doublings.size - chain.size)

    invariant next == @doublings.get(leader(part, chain))
    invariant @heard(part) == raised(rest, 12 * chain.sum(done => Int(done.octaves)))

    proof sound.raises_add_up(
      @heard_within(link.source, @doublings.size - chain.size - 1),
      12 * link.octaves,
      12 * chain.sum(done => Int(done.octaves)),
    )
    if chain.size >= @doublings.size { panic("`double` refuses a loop") }
    chain.push(link)
    next = @doubling(link.source)
  }

  chain
}

// The part whose own notes are heard through `part`'s chain.
fn chain_end(part: PartName, chain: [Doubling]) -> read PartName {
  claim result == leader(part, chain)

  chain.last()?.source else part
}

// How far a chain raises those notes.
fn chain_semitones(chain: [Doubling]) -> Int { 12 * chain.sum(link => Int(link.octaves)) }

// ## Pitches outside C-1 to G9

// Whether no part sounds such a pitch more often than it did. Only a doubling in a score that an
// older version saved can sound one at all.
pub spec fn Bar.adds_no_extremes_to(self, before: Bar) -> Bool {
  opaque
  every part: PartName { @adds_none_for(part, before) }
}

pub spec fn Bar.adds_none_for(self, part: PartName, before: Bar) -> Bool {
  opaque
  every height: Int {
    0 <= height <= 127
      or times_sounded(@heard(part), height) <= times_sounded(before.heard(part), height)
  }
}

// Returns the first part, by name, that an edit has given such a pitch.
pub fn Bar.part_with_new_extreme(self, before: Bar) -> PartName? {
  claim if result is none { @adds_no_extremes_to(before) }
  claim if result is some(part) { not @adds_none_for(part, before) }

  if @setting.meter == before.setting.meter
      and @notes == before.notes
      and @doublings == before.doublings {
    prove every part: PartName { @heard(part) == before.heard(part) } by {
      equal_bars_sound_alike(before, self, part, @doublings.size)
    }

    return none
  }

  players = (@notes.keys() + @doublings.keys()).sorted()
  prove every part: PartName {
    players.has(part) == (@notes.has(part) or @doublings.has(part))
  }

  players.first_where(part => @has_new_extreme(part, before))
}

fn Bar.has_new_extreme(self, part: PartName, before: Bar) -> Bool {
  claim result != @adds_none_for(part, before)

  now = @extremes(part)
  if now.is_empty() { return false }
  was = before.extremes(part)
  now != was and now.any(height => occurrences(now, height) > occurrences(was, height))
}

fn occurrences(heights: [Int], height: Int) -> Int {
  claim result == heights.count_of(height)

  heights.count(other => other == height)
}

// Whether these are the line's heights that are outside the span, each as often as it's sounded.
spec fn are_extremes_of(heights: [Int], line: [Sound]) -> Bool {
  every height: Int {
    heights.count_of(height) == if 0 <= height <= 127 { 0 } else { times_sounded(line, height) }
  }
}

// This runs for every part in every bar of an edit, so it doesn't spell out a doubling's notes as
// `sounding` does.
fn Bar.extremes(self, part: PartName) -> List<Int> {
  claim are_extremes_of(result, @heard(part))

  chain = @chain_from(part)
  notes = @notes.get(chain_end(part, chain)) else return []
  extreme_heights(notes, chain_semitones(chain))
}

fn extreme_heights(notes: [Note], semitones: Int) -> List<Int> {
  claim are_extremes_of(result, raised(sounds(notes), semitones))

  spec line = raised(sounds(notes), semitones)
  var extremes = List<Int>()
  for at, note in notes {
    invariant are_extremes_of(extremes, line[..at])

    for done, pitch in note.pitches {
      invariant are_extremes_of(
        extremes,
        line[..at] + [Sound { ..line[at], heights: line[at].heights[..done] }],
      )

      height = pitch.height() + semitones
      if height < 0 or height > 127 { extremes.push(height) }
    }
  }

  extremes
}

// ## Keys, meters and tempos

pub spec fn Bar.sounds_like(self, other: Bar) -> Bool {
  every part: PartName { @heard(part) == other.heard(part) }
}

// The same, but for the silence at the end of the bar.
pub spec fn Bar.has_notes_of(self, other: Bar) -> Bool {
  every part: PartName {
    without_final_rests(@heard(part)) == without_final_rests(other.heard(part))
  }
}

pub spec fn Bar.sounds_above(self, other: Bar, semitones: Int) -> Bool {
  opaque
  every part: PartName { @heard(part) == raised(other.heard(part), semitones) }
}

// Changes the signature, and leaves the notes where they sound.
pub fn Bar.set_key(edit self, key: Key) {
  claim @sounds_like(old self)

  @setting.key = key
}

pub fn Bar.set_tempo(edit self, tempo: Tempo) {
  claim @sounds_like(old self)

  @setting.tempo = tempo
}

// Moves the key, and every part's notes with it.
pub fn Bar.transpose(edit self, semitones: i16) {
  claim if succeeds { @sounds_above(old self, semitones) }
  claim if succeeds {
    (7 * (@setting.key.sharps - old @setting.key.sharps) - semitones) % 12 == 0
  }

  (key, interval) = @setting.key.transposed(semitones)
  @rewrite(Setting { ..@setting, key }, notes => transposed(notes, interval))
  prove every part: PartName { @heard(part) == raised((old self).heard(part), semitones) } by {
    doublings_are_raised_too(old self, self, part, @doublings.size, semitones)
  }
}

// Fails if a note would run past the end of the bar.
pub fn Bar.set_meter(edit self, meter: Meter) {
  claim if succeeds { @has_notes_of(old self) }

  @rewrite(Setting { ..@setting, meter }, notes => with_final_rest(notes, meter.ticks()))
  prove every part: PartName {
    without_final_rests(@heard(part)) == without_final_rests((old self).heard(part))
  } by {
    doublings_keep_their_notes_too(old self, self, part, @doublings.size)
  }
}

fn Bar.rewrite(edit self, setting: Setting, rewritten: fn([Note]) -> List<Note>) {
  claim if succeeds {
    @setting == setting and every part: PartName {
      if (old @notes).get(part) is some(before) {
        @notes.get(part) is some(after) and after == rewritten(before)
      } else {
        not @notes.has(part)
      }
    }
  }

  var all_notes = Map<PartName, List<Note>>()
  for part, before in @notes {
    notes = rewritten(before)
    check_notes(notes, setting.meter)
    all_notes[part] = notes
  }

  @setting = setting
  @notes = all_notes
}
