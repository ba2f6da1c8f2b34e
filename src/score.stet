// The one score, which is all that the server saves.
part proofs/drops, proofs/score
part score/cuts, score/drops, score/listing, score/marks, score/repeats, score/revisions

import server/saved_state
import server/store
import ./bar { Bar }
import ./instrument { Instrument }
import ./label { Label, Passage }
import ./layout { PartBar, conducted_ticks, gather, played_ticks, uncut }
import ./part { Part, PartName }
import ./performance {
  copies, has_orderly_repeats, labels_played, performed, repeated_bars, repeats_avoid_cuts,
  times_back,
}
import ./rejection { BarFault, Rejection }
import ./signs { MarkWords, Passes, Signs }
import ./sound { is_silence }
import ./warnings { are_same_swaps, are_same_ties, broken_ties, rushed_swaps }

const max_parts = 64
const max_bars = 5_000
const max_passage_bars = 500  // Other writers wait while one change goes through this many.

type Bars = store.Table<Label, Bar>

pub type Score {
  pub readonly parts: store.Table<PartName, Part> = store.Table(max_rows: max_parts),
  pub readonly bars: store.Table<Label, Bar> = store.Table(max_rows: max_bars),
  pub readonly marks: store.Table<Label, MarkWords> = store.Table(),
  pub readonly repeats: store.Table<Label, Repeat> = store.Table(),
  pub readonly dropped: store.Table<Label, ()> = store.Table(),  // so that no label is used again
}

pub Score is store.Tables

pub Score is saved_state.Stored {
  // This runs after every change, and nothing is saved if a rule is broken.
  fn rules(before: Score, after: Score, edit tx: saved_state.Tx) {
    // These share one pass over the bars, since each pass adds a third to the largest edit's time.
    bars_come_and_go = after.bars.all_changes(before.bars, (label, was, now) => {
      bar = was else return not before.dropped.has(label)
      now is not none or (bar.is_cut and after.dropped.has(label))
    })

    kept_bars_come_and_go = tx.keeps_rule(
      "only a cut bar is dropped, its label is kept, and no new bar gets it",
      bars_come_and_go,
    )
    proved require kept_bars_come_and_go

    labels_stay = after.dropped.all_changes(before.dropped, (_, _, now) => now is not none)
    kept_labels_stay = tx.keeps_rule("a dropped bar's label is never forgotten", labels_stay)
    proved require kept_labels_stay
  }
}

pub const database = saved_state.Database<Score>.new()

pub fn Score.new() -> Score {
  claim result.has_repeats_apart() and result.has_signs_on_bars()

  Score {}
}

// ## Parts

pub fn Score.part(self, name: PartName) -> Part {
  @parts.get(name) else fail Rejection.no_part(name)
}

pub fn Score.check_has_part(self, name: PartName) { _ = @part(name) }

pub fn Score.add_part(edit self, name: PartName, instrument: Instrument) {
  if @parts.has(name) { fail Rejection.part_exists }
  if @parts.size() >= max_parts { fail Rejection.over_limit(max_parts, "parts") }
  @parts.insert(name, Part { instrument })
}

// ## Adding bars

pub type BarCount = Int where it >= 1

// Whether a bar has this label, or had it until it was dropped.
pub spec fn Score.has_used(self, label: Label) -> Bool {
  @bars.row(label) is not none or @dropped.row(label) is not none
}

// Whether this score is `before` with silent bars under these labels, which rise, and which no bar
// had.
pub spec fn Score.adds(self, before: Score, labels: [Label]) -> Bool {
  not labels.is_empty()
    and (every at in 1..labels.size { labels[at - 1] < labels[at] })
    and every label: Label {
      if labels.has(label) {
        not before.has_used(label) and @bars.row(label) is some(bar) and bar.is_blank()
      } else {
        identical(@bars.row(label), before.bars.row(label))
      }
    }
}

pub spec fn Score.ends_before(self, label: Label) -> Bool {
  every other: Label { not @has_used(other) or other.number < label.number }
}

// Whether these are plain numbers, which count on from the highest that any bar has had.
pub spec fn Score.goes_on_with(self, labels: [Label]) -> Bool {
  first = labels.first() else return false
  (every at, label in labels {
    label.letters.is_empty() and label.number == first.number + at
  })
    and @ends_before(first)
    and (first.number == 1
      or any other: Label { @has_used(other) and other.number + 1 == first.number })
}

// Whether this label is `after`'s number with letters, and only cut bars come between the two.
pub spec fn Score.is_played_next(self, after: Label, label: Label) -> Bool {
  after < label
    and label.number == after.number
    and not label.letters.is_empty()
    and every other: Label {
      if @bars.row(other) is some(bar) and after < other < label { bar.is_cut }
    }
}

// Adds numbered bars at the end, and returns their labels.
pub fn Score.append(edit self, count: BarCount) -> List<Label> {
  claim if succeeds {
    result.size == count and @adds(old self, result) and (old self).goes_on_with(result)
  }

  claim if succeeds {
    every label in result { @bars.row(label) is some(bar) and bar.doubles_nothing() }
  }

  claim if succeeds and (old self).has_signs_on_bars() { @brings_back_no_repeat_of(old self) }
  claim if succeeds { @is_revised_from(old self) }

  @check_room_for(count)
  last_number = max(highest_number(@bars), highest_number(@dropped))
  labels = List.filled_by(count, at => Label { number: last_number + u32(at + 1) })
  @add_bars(labels)
  labels
}

fn highest_number<V: Copy + Owned>(rows: store.Table<Label, V>) -> u32 {
  rows.all().reversed().limit(1).keys().first()?.number else 0
}

// Adds lettered bars after a bar, or after 0 for the very start, and returns their labels.
pub fn Score.insert(edit self, after: Label, count: BarCount) -> List<Label> {
  claim if succeeds { result.size == count and @adds(old self, result) }
  claim if succeeds {
    every label in result { (old self).is_played_next(after, label) }
  }

  claim if succeeds and (old self).has_repeats_apart() and (old self).has_signs_on_bars() {
    @brings_back_no_repeat_of(old self)
  }

  claim if succeeds { @is_revised_from(old self) }

  @check_room_for(count)
  if after != (Label { number: 0 }) and @bar(after).is_cut { fail Rejection.bar_is_cut(after) }

  (last_cut, next) = @gap_after(after)
  start = @last_dropped_in_gap(last_cut, next)
  var labels = List<Label>()
  for done in 0..count {
    invariant labels.size == done
    invariant every label in labels {
      start < label
        and label.number == start.number
        and not label.letters.is_empty()
        and not (next is some(limit) and limit <= label)
    }

    previous = labels.last() else start
    labels.push(previous.inserted_before(next) else fail Rejection.no_letters_left(after))
  }

  // No bar comes between the new ones, so a repeat holds all of them or none.
  prove if @has_signs_on_bars() {
    every label in labels {
      every first: Label {
        if @holds(first, label) { @holds(first, labels[0]) }
      }
    }
  }

  @check_outside_cut_repeats(labels[0])
  @add_bars(labels)
  labels
}

// Returns the labels that an insert goes between. Letters go on from those of any inserts that were
// cut here, so after a cut 12A comes 12B.
fn Score.gap_after(self, after: Label) -> (Label, Label?) {
  claim after <= result.0 and result.0.number == after.number
  claim every other: Label {
    if @bars.row(other) is some(bar) and after < other {
      (other <= result.0 and bar.is_cut) or (result.1 is some(next) and next <= other)
    }
  }

  var previous = after
  for row in @bars.all().after(after) {
    invariant after <= previous and previous.number == after.number
    invariant every other: Label {
      if @bars.row(other) is some(bar) and after < other {
        if _rest.rows_left().has(other) {
          previous < other
        } else {
          other <= previous and bar.is_cut
        }
      }
    }

    if row.key().number != after.number or not row.read(bar => bar.is_cut) {
      return (previous, row.key())
    }

    previous = row.key()
  }

  (previous, none)
}

// Letters go on from those of dropped bars too. Returns `start` if the gap has none of its number.
fn Score.last_dropped_in_gap(self, start: Label, next: Label?) -> Label {
  claim start <= result and result.number == start.number
  claim every other: Label {
    if @dropped.row(other) is not none and other.number == start.number and result < other {
      next is some(limit) and limit <= other
    }
  }

  var last = start
  for row in @dropped.all().after(start).before(next) {
    invariant start <= last and last.number == start.number
    invariant every other: Label {
      if @dropped.row(other) is not none
          and start < other
          and not (next is some(limit) and limit <= other) {
        _rest.rows_left().has(other) == (last < other)
      }
    }

    if row.key().number != start.number { break }
    last = row.key()
  }

  last
}

fn Score.add_bars(edit self, labels: [Label]) {
  proved require every label in labels { not @has_used(label) }
  proved require every at in 1..labels.size { labels[at - 1] < labels[at] }
  claim @adds(old self, labels)
  claim if (old self).ends_before(labels[0]) {
    every label in labels { @bars.row(label) is some(bar) and bar.doubles_nothing() }
  }

  claim @is_revised_from(old self)

  blank = @blank_bar_at(labels[0])
  for label in labels { @bars.insert(label, blank) }
  @revise_every_part()
}

// A new bar takes after the one that's played before it, or at the very start, the one after it.
fn Score.blank_bar_at(self, label: Label) -> Bar {
  claim result.is_blank()
  claim if @ends_before(label) { result.doubles_nothing() }

  match (@played_before(label), @played_after(label)) {
    (some(previous), some(next)) => previous.blank_before(next)
    (some(neighbor), none) | (none, some(neighbor)) => neighbor.blank_copy()
    (none, none) => Bar()
  }
}

fn Score.played_before(self, label: Label) -> Bar? {
  for row in @bars.all().before(label).reversed() {
    if not row.read(bar => bar.is_cut) { return row.value() }
  }

  none
}

fn Score.played_after(self, label: Label) -> Bar? {
  claim if @ends_before(label) { result is none }

  for row in @bars.all().after(label) {
    if not row.read(bar => bar.is_cut) { return row.value() }
  }

  none
}

fn Score.check_room_for(self, count: BarCount) {
  if count > max_bars - @bars.size() { fail Rejection.over_limit(max_bars, "bars") }
}

// ## Reading and editing bars

pub fn Score.bar(self, label: Label) -> Bar { @bars.get(label) else fail Rejection.no_bar(label) }

spec fn are_rising(labels: [Label]) -> Bool {
  every at, label in labels {
    every earlier in 0..at { labels[earlier] < label }
  }
}

pub fn Score.labels_in(self, passage: Passage, limit: Size) -> List<Label> {
  claim if succeeds {
    every label: Label {
      result.has(label) == (passage.has(label) and @bars.row(label) is not none)
    }
  }

  claim if succeeds { result.all_distinct(label => label) }
  claim if succeeds { are_rising(result) }
  claim if succeeds {
    @bars.row(passage.first) is not none and @bars.row(passage.last) is not none
  }

  if not @bars.has(passage.first) { fail Rejection.no_bar(passage.first) }
  if not @bars.has(passage.last) { fail Rejection.no_bar(passage.last) }
  labels = @bars.all().from(passage.first).through(passage.last).keys()
  if labels.size > limit { fail Rejection.over_limit(limit, "bars at once") }
  labels
}

// No part is given a pitch outside C-1 to G9, in any bar, whether it's cut or not.
pub spec fn Score.adds_no_extremes_to(self, before: Score) -> Bool {
  opaque
  every label: Label {
    if @bars.row(label) is some(now) {
      if before.bars.row(label) is some(was) {
        now.adds_no_extremes_to(was)
      } else {
        every part: PartName { is_silence(now.heard(part)) }
      }
    }
  }
}

fn edited(bar: Bar, make_edit: fn(edit Bar) fails BarFault) -> Bar {
  var draft = bar
  make_edit(edit draft)
  draft
}

// Cut bars are edited too, so that they match their neighbors if they're restored.
pub fn Score.edit_bars(edit self, passage: Passage, make_edit: fn(edit Bar) fails BarFault) {
  claim if succeeds {
    (old @bars).row(passage.first) is not none and (old @bars).row(passage.last) is not none
  }

  // Each bar of the passage is edited once, under its own label, and the others are left alone.
  claim if succeeds {
    every label: Label {
      if passage.has(label) and (old @bars).row(label) is some(was) {
        edited(was, make_edit) returns _
          and identical(@bars.row(label), some(edited(was, make_edit)))
      } else {
        identical(@bars.row(label), (old @bars).row(label))
      }
    }
  }

  claim if succeeds { @adds_no_extremes_to(old self) }
  claim if succeeds { @is_revised_from(old self) }

  parts = @parts.all().to_list()
  var changed = Set<PartName>()
  labels = @labels_in(passage, max_passage_bars)
  for done, label in labels {
    invariant every other: Label {
      if labels[..done].has(other) and (old @bars).row(other) is some(was) {
        edited(was, make_edit) returns _
          and identical(@bars.row(other), some(edited(was, make_edit)))
      } else {
        identical(@bars.row(other), (old @bars).row(other))
      }
    }

    invariant every other: Label {
      if (old @bars).row(other) is some(was) and @bars.row(other) is some(now) {
        now.adds_no_extremes_to(was)
      }
    }

    invariant every name: PartName {
      if @parts.row(name) is some(part) {
        changed.has(name) != all_look_same(@bars, old @bars, name, part.instrument)
      }
    }

    before = @bar(label)
    bar = edited(before, make_edit) catch fault { fail Rejection.in_bar(label, fault) }
    if bar.part_with_new_extreme(before) is some(name) {
      fail Rejection.extreme_doubling(label, name)
    }

    add_changed_parts(edit changed, parts, before, bar)
    @bars.put(label, bar)
  }

  names = changed.keys()
  prove every name: PartName { names.has(name) == changed.has(name) }
  revise(edit @parts, names)
}

fn add_changed_parts(
  edit changed: Set<PartName>,
  parts: [(PartName, Part)],
  before: Bar,
  bar: Bar,
) {
  claim every name: PartName {
    changed.has(name)
      == ((old changed).has(name) or any (other, part) in parts {
        other == name and not look_same(bar, before, name, part.instrument)
      })
  }

  for (name, part) in parts {
    if changed.has(name) { continue }
    if bar.measure(name, part.instrument) != before.measure(name, part.instrument) {
      changed.add(name)
    }
  }
}
