// Takes cut bars out of the score for good. Only their labels are kept.
part of score

pub spec fn Score.has_cut(self, label: Label) -> Bool {
  @bars.row(label) is some(bar) and bar.is_cut
}

pub fn Score.drop(edit self, passage: Passage) {
  cut = @labels_in(passage, max_passage_bars).filter(label => not @is_played(label))
  if cut.is_empty() { return }
  for label in cut {
    @bars.remove(label)
    @dropped.put(label, ())
  }

  mark_changed(edit @parts, @parts.all().keys())
}
