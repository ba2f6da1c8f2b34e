// Lemmas about what a drop leaves as it was.
part of score

proof fn a_drop_moves_no_mark(
  before: Score,
  after: Score,
  label: Label,
  was: MarkWords?,
  now: MarkWords?,
) {
  require after.is_left_by(before), before.is_mark_due(label, was), after.is_mark_due(label, now)
  claim now == was

  prove every other: Label { after.plays(other) == before.plays(other) }
  prove every put: Label {
    if before.shows_mark(put, label) { now == before.marks.row(put) }
  } by {
    spec heir = first_bar_from(after, put, label)
    prove after.has_mark_left_by(before, heir)
    prove every other: Label {
      if heir < other <= label { after.marks.row(other) is none }
    }
  }

  prove every heir: Label {
    if after.shows_mark(heir, label) { was is not none }
  } by {
    prove every put: Label {
      if after.inherits_mark(before, put, heir) { before.shows_mark(put, label) }
    } by {
      prove every other: Label {
        if heir < other <= label { before.marks.row(other) is none }
      } by {
        if before.marks.row(other) is not none {
          spec last = last_mark_through(before, other, label)
          spec next = first_bar_from(after, last, label)
          prove after.inherits_mark(before, last, next)
        }
      }
    }
  }
}

// The first bar from `start` on, given that `label` is one.
spec fn first_bar_from(score: Score, start: Label, label: Label) -> Label {
  claim if start <= label and score.bars.row(label) is not none {
    start <= result <= label and score.bars.row(result) is not none and every other: Label {
      if start <= other < result { score.bars.row(other) is none }
    }
  }

  score.bars.entries().first_where(row => start <= row.0)?.0 else label
}

// The last bar up to `label` that a mark was put on, given that `put` is one.
spec fn last_mark_through(score: Score, put: Label, label: Label) -> Label {
  claim if put <= label and score.marks.row(put) is not none {
    put <= result <= label and score.marks.row(result) is not none and every other: Label {
      if result < other <= label { score.marks.row(other) is none }
    }
  }

  score.marks.entries().last_where(row => row.0 <= label)?.0 else put
}

proof fn a_drop_moves_no_repeat_sign(
  before: Score,
  after: Score,
  label: Label,
  was: Signs,
  now: Signs,
) {
  require before.has_repeats_apart(), after.has_repeats_apart(), after.is_left_by(before)
  require before.shows(label, was), after.shows(label, now)
  claim now.begin == was.begin and now.back_to == was.back_to

  prove every other: Label { after.plays(other) == before.plays(other) }
  prove every first: Label {
    if before.holds(first, label) and before.plays(label) {
      now.begin == was.begin and now.back_to == was.back_to
    }
  } by {
    spec heir = first_bar_from(after, first, label)
    prove after.inherits_repeat(before, first, heir)
    prove after.has_repeat_left_by(before, heir)
    prove after.repeats.row(heir) is some(repeat) and after.is_shrunk(before, first, repeat)
    prove every other: Label {
      if after.plays(other) { after.holds(heir, other) == before.holds(first, other) }
    }

    prove every other: Label {
      after.is_first_played_from(heir, other) == before.is_first_played_from(first, other)
    }

    prove after.is_in_repeat(heir, label) and before.is_in_repeat(first, label)
    prove after.ends_repeat(heir, label) == before.ends_repeat(first, label)
    prove now.begin == was.begin
  }

  prove every heir: Label {
    if after.holds(heir, label) {
      any first: Label { before.holds(first, label) }
    }
  }
}

// Whether these are in order, as the score gives them to a part, and no played bar is left out.
spec fn Score.has_all_played(
  self,
  name: PartName,
  instrument: Instrument,
  bars: [PartBar],
) -> Bool {
  @has_signed(bars)
    and (every bar in bars {
      @bars.row(bar.label) is some(kept) and bar.measure == kept.measure(name, instrument)
    })
    and every label: Label {
      if @plays(label) {
        any bar in bars { bar.label == label }
      }
    }
}

proof fn a_drop_keeps_the_played_bars(
  before: Score,
  after: Score,
  name: PartName,
  instrument: Instrument,
  seen: [PartBar],
  latest: [PartBar],
) {
  require before.has_repeats_apart(), after.has_repeats_apart(), after.is_left_by(before)
  require before.has_all_played(name, instrument, seen),
    after.has_all_played(name, instrument, latest)
  claim uncut(latest) == uncut(seen)

  prove every was in seen {
    every now in latest {
      if was.label == now.label { was == now }
    }
  } by {
    a_drop_moves_no_mark(before, after, was.label, was.signs.mark, now.signs.mark)
    a_drop_moves_no_repeat_sign(before, after, was.label, was.signs, now.signs)
  }

  prove every bar in uncut(seen) { uncut(latest).has(bar) }
  prove every bar in uncut(latest) { uncut(seen).has(bar) }

  same_members_sorted(uncut(latest), uncut(seen), (a, b) => a.label < b.label)
}

proof fn shown_repeats_avoid_cuts(score: Score, bars: [PartBar]) {
  require score.has_signed(bars)
  claim repeats_avoid_cuts(bars)
}
