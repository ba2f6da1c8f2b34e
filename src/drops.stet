// Takes cut bars out of the score for good. Only their labels are kept.
part of score

pub spec fn Score.has_cut(self, label: Label) -> Bool {
  @bars.row(label) is some(bar) and bar.is_cut
}

// Whether this is the first bar that's left in the section of the mark that `before` had on `put`.
pub spec fn Score.inherits_mark(self, before: Score, put: Label, label: Label) -> Bool {
  before.marks.row(put) is not none
    and put <= label
    and @bars.row(label) is not none
    and (every other: Label {
      if put <= other < label { @bars.row(other) is none }
    })
    and every other: Label {
      if put < other <= label { before.marks.row(other) is none }
    }
}

// Whether this label has just the mark that's due to it, once bars have been dropped from `before`.
pub spec fn Score.has_mark_left_by(self, before: Score, label: Label) -> Bool {
  words = @marks.row(label) else return every put: Label { not @inherits_mark(before, put, label) }
  any put: Label {
    @inherits_mark(before, put, label) and before.marks.row(put) == words
  }
}

// Whether this is the first bar that's left of the repeat that `before` had under `first`.
pub spec fn Score.inherits_repeat(self, before: Score, first: Label, label: Label) -> Bool {
  before.holds(first, label) and @bars.row(label) is not none and every other: Label {
    if first <= other < label { @bars.row(other) is none }
  }
}

// The same for a repeat, which is played as often as it was, and ends at its last bar that's left.
pub spec fn Score.has_repeat_left_by(self, before: Score, label: Label) -> Bool {
  repeat = @repeats.row(label)
    else return every first: Label { not @inherits_repeat(before, first, label) }
  any first: Label {
    @inherits_repeat(before, first, label)
      and before.repeats.row(first)?.passes == repeat.passes
      and before.holds(first, repeat.last)
      and @bars.row(repeat.last) is not none
      and every other: Label {
        if repeat.last < other and before.holds(first, other) { @bars.row(other) is none }
      }
  }
}

pub fn Score.drop(edit self, passage: Passage) {
  cut = @labels_in(passage, max_passage_bars).filter(label => not @is_played(label))
  if cut.is_empty() { return }
  repeats = @repeats_in(passage)
  for label in cut {
    @bars.remove(label)
    @dropped.put(label, ())
  }

  @pass_marks_on(cut)
  @shrink_repeats(repeats)
  mark_changed(edit @parts, @parts.all().keys())
}

// The labels rise, so a mark's section is worked out before the next mark has moved.
fn Score.pass_marks_on(edit self, dropped: [Label]) {
  for label in dropped {
    words = @marks.get(label) else continue
    section_end = @marks.all().after(label).limit(1).keys().first()
    @marks.remove(label)
    if @bars.all().after(label).before(section_end).limit(1).keys().first() is some(heir) {
      @marks.put(heir, words)
    }
  }
}

fn Score.shrink_repeats(edit self, firsts: [Label]) {
  for first in firsts {
    repeat = @repeat_under(first)
    @repeats.remove(first)
    left = @bars.all().from(first).through(repeat.last).keys()
    if left.is_empty() { continue }
    @repeats.put(left[0], Repeat { ..repeat, last: left[left.size - 1] })
  }
}
