// Lemmas about the table of bars, and the signs that are shown on them.
part of score

proof fn same_labels_are_listed_alike(bars: Bars, others: Bars) {
  require every label: Label { (bars.row(label) is none) == (others.row(label) is none) }
  claim bars.entries().map(row => row.0) == others.entries().map(row => row.0)

  same_members_sorted(
    bars.entries().map(row => row.0),
    others.entries().map(row => row.0),
    (a, b) => a < b,
  )
}

proof fn same_cuts_show_same_signs(
  before: Score,
  after: Score,
  label: Label,
  was: Signs,
  now: Signs,
) {
  require before.shows(label, was), after.shows(label, now), after.keeps_signs_of(before)
  require every other: Label { after.plays(other) == before.plays(other) }
  claim now == was

  prove every put: Label {
    after.shows_mark(put, label) == before.shows_mark(put, label)
  }

  prove every first: Label {
    after.is_in_repeat(first, label) == before.is_in_repeat(first, label)
  }

  prove now.mark == was.mark
  prove now.begin == was.begin
  prove now.back_to == was.back_to
}

// Whether these bars are in order, with the score's cuts and signs.
spec fn Score.has_signed(self, bars: [PartBar]) -> Bool {
  every at, bar in bars {
    @shows(bar.label, bar.signs)
      and @plays(bar.label) == (bar.measure is not none)
      and every earlier in 0..at { bars[earlier].label < bar.label }
  }
}

proof fn shown_repeats_are_orderly(score: Score, bars: [PartBar]) {
  require score.has_signed(bars)
  claim has_orderly_repeats(bars)
}

// The same, where these are their labels, and no bar that's played is left out.
spec fn Score.has_signed_all(self, bars: [PartBar], labels: [Label]) -> Bool {
  @has_signed(bars) and labels == bars.map(bar => bar.label) and every label: Label {
    if @plays(label) { labels.has(label) }
  }
}

proof fn signs_lead_as_the_conductor_does(
  score: Score,
  bars: [PartBar],
  labels: [Label],
  vamps: [Size],
  count: Int,
) {
  require score.has_repeats_apart(), score.has_signed_all(bars, labels), 0 <= count <= bars.size
  claim labels_played(performed(bars[..count], vamps)) == score.conducted(labels[..count], vamps)
  decreases count

  if count > 0 {
    spec bar = bars[count - 1]
    spec earlier = performed(bars[..count - 1], vamps)
    spec again = repeated_bars(bars[..count])
    signs_lead_as_the_conductor_does(score, bars, labels, vamps, count - 1)
    if score.repeats.entries().first_where(row => score.ends_repeat(row.0, bar.label))
        is some((first, repeat)) {
      spec times = times_back(repeat.passes, vamps, count - 1)
      signs_enclose_their_repeat(score, bars, labels, first, count - 1)
      copies_play_copies(times, again)
      prove performed(bars[..count], vamps) == earlier + [bar] + copies(times, again)
      prove labels_played(performed(bars[..count], vamps))
        == labels_played(earlier) + [bar.label] + labels_played(copies(times, again))
    } else {
      prove score.is_then_due(bar.label, bar.signs.back_to)
      prove bar.signs.back_to is none
      prove performed(bars[..count], vamps) == earlier + [bar]
    }
  }
}

proof fn signs_enclose_their_repeat(
  score: Score,
  bars: [PartBar],
  labels: [Label],
  first: Label,
  end: Int,
) {
  require score.has_repeats_apart(), score.has_signed_all(bars, labels)
  require 0 <= end < bars.size, score.ends_repeat(first, bars[end].label)

  spec again = repeated_bars(bars[..end + 1])
  claim again.first()?.signs.begin == score.repeats.row(first)?.passes
  claim labels_played(again)
    == labels[..end + 1].filter(other => score.holds(first, other) and score.plays(other))

  prove score.is_then_due(bars[end].label, bars[end].signs.back_to)
  spec start = end + 1 - again.size
  prove score.is_begin_due(bars[start].label, bars[start].signs.begin)
  a_pass_has_the_held_bars(score, bars, labels, first, start, end + 1)
}

proof fn a_pass_has_the_held_bars(
  score: Score,
  bars: [PartBar],
  labels: [Label],
  first: Label,
  start: Int,
  count: Int,
) {
  require labels == bars.map(bar => bar.label), 0 <= start, 0 <= count <= bars.size
  require every at in 0..count {
    (score.holds(first, bars[at].label) and score.plays(bars[at].label))
      == (at >= start and bars[at].measure is not none)
  }

  claim labels_played(bars[min(start, count)..count])
    == labels[..count].filter(other => score.holds(first, other) and score.plays(other))
  decreases count

  if count > 0 {
    a_pass_has_the_held_bars(score, bars, labels, first, start, count - 1)
  }
}

proof fn copies_play_copies(count: Int, bars: [PartBar]) {
  claim labels_played(copies(count, bars)) == copies(count, labels_played(bars))
  decreases count

  if count > 0 { copies_play_copies(count - 1, bars) }
}
