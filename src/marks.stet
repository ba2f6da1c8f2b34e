// Rehearsal marks. A mark is kept under the bar that it was put on, even while that's cut, and
// where it's shown is worked out from the cuts.
part of score

// Whether a mark was put on the bar `put`, and `label` is its section's first bar that isn't cut.
pub spec fn Score.shows_mark(self, put: Label, label: Label) -> Bool {
  @marks.row(put) is not none and @is_first_played_from(put, label) and every other: Label {
    if put < other <= label { @marks.row(other) is none }
  }
}

// Whether `put` is one of these bars, or its mark is shown on one.
pub spec fn Score.has_mark_in(self, put: Label, passage: Passage) -> Bool {
  passage.has(put) or any label: Label { passage.has(label) and @shows_mark(put, label) }
}

// If a bar shows a mark, returns the bar that it was put on.
fn Score.mark_shown_on(self, label: Label) -> Label? {
  claim every put: Label { @shows_mark(put, label) == (result == put) }

  put = try @marks.all().through(label).reversed().limit(1).keys().first()
  if @comes_first_from(put, label) { put } else { none }
}

pub fn Score.mark(edit self, label: Label, words: MarkWords) {
  if @bar(label).is_cut { fail Rejection.bar_is_cut(label) }
  if @marks.get(label) == words { return }
  @marks.put(label, words)
  mark_changed(edit @parts, @parts.all().keys())
}

// The marks are all found first, since removing one can bring an earlier one into view.
pub fn Score.unmark(edit self, passage: Passage) {
  shown = @labels_in(passage, max_passage_bars).filter_map(label => @mark_shown_on(label))
  marked = shown + @marks.all().from(passage.first).through(passage.last).keys()
  if marked.is_empty() { return }
  for label in marked { @marks.remove(label) }
  mark_changed(edit @parts, @parts.all().keys())
}
