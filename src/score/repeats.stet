// Repeats and vamps. A repeat is kept under its first bar, even while that's cut, and where its
// signs are shown is worked out from the cuts.
part of score

// A repeat holds every label from its key through `last`, so it holds bars that are inserted later.
pub data Repeat { last: Label, passes: Passes }

// Whether there's a repeat under `first` that holds this label.
pub spec fn Score.holds(self, first: Label, label: Label) -> Bool {
  @repeats.row(first) is some(repeat) and first <= label <= repeat.last
}

pub spec fn Score.holds_any_of(self, first: Label, passage: Passage) -> Bool {
  @repeats.row(first) is some(repeat) and first <= passage.last and passage.first <= repeat.last
}

// The same as `holds`, given that repeats are apart. This is true of at most one, even if they
// aren't.
pub spec fn Score.is_in_repeat(self, first: Label, label: Label) -> Bool {
  claim if @has_repeats_apart() { result == @holds(first, label) }

  @holds(first, label) and every other: Label {
    if first < other <= label { @repeats.row(other) is none }
  }
}

pub spec fn Score.is_wholly_cut(self, first: Label) -> Bool {
  every label: Label { not (@holds(first, label) and @plays(label)) }
}

// Each repeat that nobody could see still has no bar to play.
pub spec fn Score.brings_back_no_repeat_of(self, before: Score) -> Bool {
  opaque
  every first: Label {
    if before.is_wholly_cut(first) { @is_wholly_cut(first) }
  }
}

fn Score.repeat_under(self, first: Label) -> Repeat {
  @repeats.get(first) else panic("that's one of the table's keys")
}

// Returns the first bar of the repeat that holds this one.
fn Score.repeat_holding(self, label: Label) -> Label? {
  claim every first: Label { @is_in_repeat(first, label) == (result == first) }

  first = try @repeats.all().through(label).reversed().limit(1).keys().first()
  if label <= @repeat_under(first).last { first } else { none }
}

// A new bar in a repeat that's wholly cut would bring it back, though nobody could see it there.
fn Score.check_outside_cut_repeats(self, label: Label) {
  claim fails == any first: Label { @is_in_repeat(first, label) and @is_wholly_cut(first) }

  first = @repeat_holding(label) else return
  last = @repeat_under(first).last
  if first_played(@bars.all().from(first).through(last)) is not none { return }
  prove @is_wholly_cut(first)
  fail Rejection.overlap(Passage { first, last })
}

// Returns the first bar of each repeat that holds one of these, in order.
fn Score.repeats_in(self, passage: Passage) -> List<Label> {
  claim if succeeds {
    every first in result { @repeats.row(first) is not none }
  }

  claim if succeeds {
    every at in 1..result.size { result[at - 1] < result[at] }
  }

  claim if succeeds {
    @bars.row(passage.first) is not none and @bars.row(passage.last) is not none
  }

  claim if succeeds and @has_repeats_apart() {
    every first: Label { result.has(first) == @holds_any_of(first, passage) }
  }

  _ = @labels_in(passage, max_passage_bars)  // This refuses missing bars and long ranges.
  start = @repeat_holding(passage.first) else passage.first
  @repeats.all().from(start).through(passage.last).keys()
}

pub fn Score.repeat(edit self, passage: Passage, passes: Passes) {
  require passage.first <= passage.last
  claim if succeeds and (old self).has_repeats_apart() { @has_repeats_apart() }
  claim if succeeds and (old self).has_signs_on_bars() { @has_signs_on_bars() }
  claim if succeeds { @is_revised_from(old self) }

  if @repeats_in(passage).first() is some(first) {
    other = Passage { first, last: @repeat_under(first).last }
    if other != passage { fail Rejection.overlap(other) }
  }

  repeat = Repeat { last: passage.last, passes }
  if @repeats.get(passage.first) == repeat { return }
  @repeats.put(passage.first, repeat)
  @revise_every_part()
}

pub fn Score.unrepeat(edit self, passage: Passage) {
  claim if succeeds and (old self).has_repeats_apart() {
    every first: Label {
      @repeats.row(first)
        == if (old self).holds_any_of(first, passage) { none } else { (old @repeats).row(first) }
    }
  }

  claim if succeeds { @is_revised_from(old self) }

  firsts = @repeats_in(passage)
  if firsts.is_empty() { return }
  for done, first in firsts {
    invariant every other: Label {
      @repeats.row(other)
        == if firsts[..done].has(other) { none } else { (old @repeats).row(other) }
    }

    @repeats.remove(first)
  }

  prove @repeats.row(firsts[0]) != (old @repeats).row(firsts[0])
  @revise_every_part()
}

// ## Where the signs are shown

pub spec fn Score.is_begin_due(self, label: Label, passes: Passes?) -> Bool {
  if passes is none {
    return every first: Label {
      not (@is_in_repeat(first, label) and @is_first_played_from(first, label))
    }
  }

  any first: Label {
    @is_in_repeat(first, label)
      and @is_first_played_from(first, label)
      and @repeats.row(first)?.passes == passes
  }
}

// Whether this is the last bar that isn't cut, in the repeat under `first`.
pub spec fn Score.ends_repeat(self, first: Label, label: Label) -> Bool {
  @is_in_repeat(first, label) and @plays(label) and every other: Label {
    if label < other and @holds(first, other) { not @plays(other) }
  }
}

pub spec fn Score.is_then_due(self, label: Label, back_to: Label?) -> Bool {
  target = back_to else return every first: Label { not @ends_repeat(first, label) }
  any first: Label {
    @ends_repeat(first, label) and @is_first_played_from(first, target)
  }
}

fn Score.begin_sign(self, label: Label) -> Passes? {
  claim @is_begin_due(label, result)

  first = try @repeat_holding(label)
  if @comes_first_from(first, label) { @repeat_under(first).passes } else { none }
}

// If this is a repeat's last bar that isn't cut, returns its first.
fn Score.back_sign(self, label: Label) -> Label? {
  claim @is_then_due(label, result)

  first = try @repeat_holding(label)
  if not @is_played(label) { return none }
  last = @repeat_under(first).last
  if first_played(@bars.all().after(label).through(last)) is not none { return none }
  prove @ends_repeat(first, label)

  target = first_played(@bars.all().from(first).before(label)) else label
  prove @is_first_played_from(first, target)
  target
}

// ## The order of playing

// The bars that the conductor takes, up to the last of these, with every pass written out. This
// goes by the repeats as they're kept, and not by their signs.
pub spec fn Score.conducted(self, labels: [Label], vamps: [Size]) -> [Label] {
  label = labels.last() else return []
  earlier = @conducted(labels[..labels.size - 1], vamps)
  if not @plays(label) { return earlier }
  (first, repeat) =
    @repeats.entries().first_where(row => @ends_repeat(row.0, label)) else return earlier + [label]
  pass = labels.filter(other => @holds(first, other) and @plays(other))
  earlier + [label] + copies(times_back(repeat.passes, vamps, labels.size - 1), pass)
}

// A player who follows the signs plays the conductor's bars, however long each vamp runs.
pub proof fn a_player_stays_with_the_conductor(score: Score, name: PartName, vamps: [Size]) {
  require score.has_repeats_apart()
  claim if score.bars_of(name) returns bars {
    labels_played(performed(bars, vamps))
      == score.conducted(score.bars.entries().map(row => row.0), vamps)
  }

  if score.bars_of(name) returns bars {
    signs_lead_as_the_conductor_does(
      score,
      bars,
      score.bars.entries().map(row => row.0),
      vamps,
      bars.size,
    )
  }
}
