// Takes cut bars out of the score for good. Only their labels are kept.
part of score

// Whether this is the first bar that's left in the section of the mark that `before` had on `put`.
pub spec fn Score.inherits_mark(self, before: Score, put: Label, label: Label) -> Bool {
  before.marks.row(put) is not none
    and put <= label
    and @bars.row(label) is not none
    and (every other: Label {
      if put <= other < label { @bars.row(other) is none }
    })
    and every other: Label {
      if put < other <= label { before.marks.row(other) is none }
    }
}

// Whether this label has just the mark that's due to it, once bars have been dropped from `before`.
pub spec fn Score.has_mark_left_by(self, before: Score, label: Label) -> Bool {
  words = @marks.row(label) else return every put: Label { not @inherits_mark(before, put, label) }
  any put: Label {
    @inherits_mark(before, put, label) and before.marks.row(put) == words
  }
}

// Whether this is the first bar that's left of the repeat that `before` had under `first`.
pub spec fn Score.inherits_repeat(self, before: Score, first: Label, label: Label) -> Bool {
  before.holds(first, label) and @bars.row(label) is not none and every other: Label {
    if first <= other < label { @bars.row(other) is none }
  }
}

// Whether just the repeat that's due begins at this label, once bars have been dropped from
// `before`.
pub spec fn Score.has_repeat_left_by(self, before: Score, label: Label) -> Bool {
  repeat = @repeats.row(label)
    else return every first: Label { not @inherits_repeat(before, first, label) }
  any first: Label {
    @inherits_repeat(before, first, label) and @is_shrunk(before, first, repeat)
  }
}

// Whether it's played as often as the one under `first` was, and ends at its last bar that's left.
pub spec fn Score.is_shrunk(self, before: Score, first: Label, repeat: Repeat) -> Bool {
  before.repeats.row(first)?.passes == repeat.passes
    and before.holds(first, repeat.last)
    and @bars.row(repeat.last) is not none
    and every other: Label {
      if repeat.last < other and before.holds(first, other) { @bars.row(other) is none }
    }
}

pub fn Score.drop(edit self, passage: Passage) {
  claim if succeeds {
    every label: Label {
      if passage.has(label) and (old self).has_cut(label) {
        @bars.row(label) is none and @dropped.row(label) is not none
      } else {
        identical(@bars.row(label), (old @bars).row(label))
          and @dropped.row(label) == (old @dropped).row(label)
      }
    }
  }

  claim if succeeds and (old self).has_signs_on_bars() {
    every label: Label { @has_mark_left_by(old self, label) }
  }

  claim if succeeds and (old self).is_well_formed() {
    every label: Label { @has_repeat_left_by(old self, label) }
  }

  claim if succeeds and (old self).has_repeats_apart() { @has_repeats_apart() }
  claim if succeeds and (old self).is_well_formed() { @has_signs_on_bars() }

  claim if succeeds { @is_revised_from(old self) }

  cut = @labels_in(passage, max_passage_bars).filter(label => not @is_played(label))
  if cut.is_empty() { return }
  repeats = @repeats_in(passage)
  @remove_bars(cut)
  @pass_marks_on(cut)
  @shrink_repeats(repeats)
  @revise_every_part()
}

fn Score.remove_bars(edit self, labels: [Label]) {
  claim every label: Label {
    if labels.has(label) {
      @bars.row(label) is none and @dropped.row(label) is not none
    } else {
      identical(@bars.row(label), (old @bars).row(label))
        and @dropped.row(label) == (old @dropped).row(label)
    }
  }

  for label in labels {
    @bars.remove(label)
    @dropped.put(label, ())
  }
}

// The `dropped` bars have already been removed.
fn Score.pass_marks_on(edit self, dropped: [Label]) {
  proved require are_rising(dropped), every label in dropped { @bars.row(label) is none }
  spec are_all_others_on_bars = every put: Label {
    (old @marks).row(put) is none or dropped.has(put) or (old @bars).row(put) is not none
  }

  claim if are_all_others_on_bars {
    every label: Label { @has_mark_left_by(old self, label) }
  }

  for done, label in dropped {
    invariant every other: Label {
      if @bars.row(other) is none {
        @marks.row(other) == if dropped[..done].has(other) { none } else { (old @marks).row(other) }
      } else if (old @marks).row(other) is not none {
        @marks.row(other) == (old @marks).row(other)
      } else if @marks.row(other) is some(words) {
        any put: Label {
          dropped[..done].has(put)
            and @inherits_mark(old self, put, other)
            and (old @marks).row(put) == words
        }
      } else {
        every put: Label {
          not (dropped[..done].has(put) and @inherits_mark(old self, put, other))
        }
      }
    }

    words = @marks.get(label) else continue
    heir = @first_bar_in_section(label)

    // The later marks haven't moved yet, so this section ends where it did.
    prove every other: Label { @inherits_mark(old self, label, other) == (heir == other) }

    @marks.remove(label)
    if heir is some(bar) { @marks.put(bar, words) }
  }
}

fn Score.first_bar_in_section(self, put: Label) -> Label? {
  claim if @marks.row(put) is not none {
    every label: Label { @inherits_mark(self, put, label) == (result == label) }
  }

  section_end = @marks.all().after(put).limit(1).keys().first()
  label = try @bars.all().from(put).limit(1).keys().first()
  prove every other: Label {
    if put <= other < label { @bars.row(other) is none }
  }

  prove put <= label and @bars.row(label) is not none
  if section_end is some(end) and end <= label { none } else { label }
}

fn Score.shrink_repeats(edit self, firsts: [Label]) {
  proved require firsts.all_distinct(first => first),
    every first in firsts { @repeats.row(first) is not none }
  spec are_all_others_on_bars = every first: Label {
    if (old @repeats).row(first) is some(repeat) and not firsts.has(first) {
      (old @bars).row(first) is not none and (old @bars).row(repeat.last) is not none
    }
  }

  claim if (old self).has_repeats_apart() { @has_repeats_apart() }
  claim if (old self).has_repeats_apart() and are_all_others_on_bars {
    every label: Label { @has_repeat_left_by(old self, label) }
  }

  for done, first in firsts {
    invariant if (old self).has_repeats_apart() {
      every label: Label {
        if (old @repeats).row(label) is not none and not firsts[..done].has(label) {
          @repeats.row(label) == (old @repeats).row(label)
        } else if @repeats.row(label) is some(shrunk) {
          any other: Label {
            firsts[..done].has(other)
              and @inherits_repeat(old self, other, label)
              and @is_shrunk(old self, other, shrunk)
          }
        } else {
          every other: Label {
            not (firsts[..done].has(other) and @inherits_repeat(old self, other, label))
          }
        }
      }
    }

    repeat = @repeat_under(first)
    prove not firsts[..done].has(first)

    left = @ends_left(first, repeat.last)
    prove if (old self).has_repeats_apart() {
      (old @repeats).row(first) == repeat and every label: Label {
        @inherits_repeat(old self, first, label) == (left?.first == label)
      }
    }

    prove if (old self).has_repeats_apart() and left is some(bars) {
      @is_shrunk(old self, first, Repeat { ..repeat, last: bars.last })
        and (bars.first == first or (old @repeats).row(bars.first) is none)
    }

    @repeats.remove(first)
    if left is some(bars) {
      @repeats.put(bars.first, Repeat { ..repeat, last: bars.last })
    }
  }
}

// The first and last bars that the score still has between these labels.
fn Score.ends_left(self, first: Label, last: Label) -> Passage? {
  claim if result is some(left) {
    first <= left.first <= left.last <= last
      and @bars.row(left.first) is not none
      and @bars.row(left.last) is not none
  }

  claim every label: Label {
    if first <= label <= last and @bars.row(label) is not none {
      result is some(left) and left.has(label)
    }
  }

  Passage {
    first: try @bars.all().from(first).through(last).limit(1).keys().first(),
    last: try @bars.all().from(first).through(last).reversed().limit(1).keys().first(),
  }
}

// ## What a player sees

// Whether this is `before` less some of its cut bars, with the marks and repeats that are then due.
pub spec fn Score.is_left_by(self, before: Score) -> Bool {
  every label: Label {
    (identical(@bars.row(label), before.bars.row(label))
        or (@bars.row(label) is none and before.has_cut(label)))
      and @has_mark_left_by(before, label)
      and @has_repeat_left_by(before, label)
  }
}

// A part has the same bars to play after a drop, with the same labels, music and signs.
pub proof fn a_drop_changes_nothing_that_is_played(before: Score, after: Score, name: PartName) {
  require before.has_repeats_apart(), after.has_repeats_apart()
  require after.is_left_by(before), after.is_revised_from(before)
  claim if before.bars_of(name) returns seen and after.bars_of(name) returns latest {
    uncut(latest) == uncut(seen)
  }

  if before.bars_of(name) returns seen and after.bars_of(name) returns latest {
    spec instrument = before.part(name).instrument
    prove after.part(name).instrument == instrument
    a_drop_keeps_the_played_bars(before, after, name, instrument, seen, latest)
  }
}

// It has the same warnings too. Those of range and chords go by nothing but the bar's own music.
pub proof fn a_drop_changes_no_warning(before: Score, after: Score, name: PartName) {
  require before.has_repeats_apart(), after.has_repeats_apart()
  require after.is_left_by(before), after.is_revised_from(before)
  claim if before.bars_of(name) returns seen
      and after.bars_of(name) returns latest
      and rushed_swaps(seen) returns was
      and rushed_swaps(latest) returns now {
    are_same_swaps(was, now)
  }

  claim if before.bars_of(name) returns seen
      and after.bars_of(name) returns latest
      and broken_ties(seen) returns was
      and broken_ties(latest) returns now {
    every bar in uncut(seen) { are_same_ties(was.get(bar.label), now.get(bar.label)) }
  }

  if before.bars_of(name) returns seen and after.bars_of(name) returns latest {
    a_drop_changes_nothing_that_is_played(before, after, name)
    shown_repeats_avoid_cuts(before, seen)
    shown_repeats_avoid_cuts(after, latest)
    warnings.cut_bars_change_no_warning(seen, latest)
  }
}
