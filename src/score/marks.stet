// Rehearsal marks. A mark is kept under the bar that it was put on, even while that's cut, and
// where it's shown is worked out from the cuts.
part of score

// Whether a mark was put on the bar `put`, and `label` is its section's first bar that isn't cut.
pub spec fn Score.shows_mark(self, put: Label, label: Label) -> Bool {
  @marks.row(put) is not none and @is_first_played_from(put, label) and every other: Label {
    if put < other <= label { @marks.row(other) is none }
  }
}

pub spec fn Score.is_mark_due(self, label: Label, words: MarkWords?) -> Bool {
  if words is none {
    return every put: Label { not @shows_mark(put, label) }
  }

  any put: Label { @shows_mark(put, label) and @marks.row(put) == words }
}

// Whether `put` is one of these bars, or its mark is shown on one.
pub spec fn Score.has_mark_in(self, put: Label, passage: Passage) -> Bool {
  passage.has(put) or any label: Label { passage.has(label) and @shows_mark(put, label) }
}

// If a bar shows a mark, returns the bar that it was put on.
fn Score.mark_shown_on(self, label: Label) -> Label? {
  claim every put: Label { @shows_mark(put, label) == (result == put) }

  put = try @marks.all().through(label).reversed().limit(1).keys().first()
  if @comes_first_from(put, label) { put } else { none }
}

pub fn Score.mark(edit self, label: Label, words: MarkWords) {
  claim if succeeds { @is_revised_from(old self) }

  if @bar(label).is_cut { fail Rejection.bar_is_cut(label) }
  if @marks.get(label) == words { return }
  @marks.put(label, words)
  @revise_every_part()
}

// The marks are all found first, since removing one can bring an earlier one into view.
pub fn Score.unmark(edit self, passage: Passage) {
  claim if succeeds {
    every put: Label {
      @marks.row(put)
        == if (old self).has_mark_in(put, passage) { none } else { (old @marks).row(put) }
    }
  }

  claim if succeeds { @is_revised_from(old self) }

  shown = @labels_in(passage, max_passage_bars).filter_map(label => @mark_shown_on(label))
  prove every put: Label {
    shown.has(put) == any label: Label { passage.has(label) and @shows_mark(put, label) }
  }

  marked = shown + @marks.all().from(passage.first).through(passage.last).keys()
  prove every put: Label {
    marked.has(put) == (@marks.row(put) is not none and @has_mark_in(put, passage))
  }

  if marked.is_empty() { return }
  for done, label in marked {
    invariant every put: Label {
      @marks.row(put) == if marked[..done].has(put) { none } else { (old @marks).row(put) }
    }

    @marks.remove(label)
  }

  prove @marks.row(marked[0]) != (old @marks).row(marked[0])
  @revise_every_part()
}
