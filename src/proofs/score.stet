// Lemmas about the table of bars.
part of score

proof fn same_labels_are_listed_alike(bars: Bars, others: Bars) {
  require every label: Label { (bars.row(label) is none) == (others.row(label) is none) }
  claim bars.entries().map(row => row.0) == others.entries().map(row => row.0)

  same_members_sorted(
    bars.entries().map(row => row.0),
    others.entries().map(row => row.0),
    (a, b) => a < b,
  )
}

proof fn same_cuts_show_same_signs(
  before: Score,
  after: Score,
  label: Label,
  was: Signs,
  now: Signs,
) {
  require before.shows(label, was), after.shows(label, now), after.keeps_signs_of(before)
  require every other: Label { after.plays(other) == before.plays(other) }
  claim now == was

  prove every put: Label {
    after.shows_mark(put, label) == before.shows_mark(put, label)
  }

  prove every first: Label {
    after.is_in_repeat(first, label) == before.is_in_repeat(first, label)
  }

  prove now.mark == was.mark
  prove now.begin == was.begin
  prove now.back_to == was.back_to
}

// Whether these bars are in order, with the score's cuts and signs.
spec fn Score.has_signed(self, bars: [PartBar]) -> Bool {
  every at, bar in bars {
    @shows(bar.label, bar.signs)
      and @plays(bar.label) == (bar.measure is not none)
      and every earlier in 0..at { bars[earlier].label < bar.label }
  }
}

proof fn shown_repeats_are_orderly(score: Score, bars: [PartBar]) {
  require score.has_signed(bars)
  claim has_orderly_repeats(bars)

  prove every bar in bars { bar.signs.back_to is none or bar.measure is not none } by {
    prove score.is_then_due(bar.label, bar.signs.back_to)
  }

  prove every end in 0..bars.size {
    every at in 0..end {
      if bars[at].signs.back_to is not none and bars[end].signs.back_to is some(target) {
        bars[at].label < target
      }
    }
  } by {
    then_signs_never_cross(score, bars[at], bars[end])
  }
}

proof fn then_signs_never_cross(score: Score, earlier: PartBar, later: PartBar) {
  require score.shows(earlier.label, earlier.signs), score.shows(later.label, later.signs)
  require earlier.label < later.label
  claim if earlier.signs.back_to is not none and later.signs.back_to is some(target) {
    earlier.label < target
  }

  prove score.is_then_due(earlier.label, earlier.signs.back_to)
  prove score.is_then_due(later.label, later.signs.back_to)
}
