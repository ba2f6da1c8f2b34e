// Repeats and vamps. A repeat is kept under its first bar, even while that's cut, and where its
// signs are shown is worked out from the cuts.
part of score

// A repeat holds every label from its key through `last`, so it holds bars that are inserted later.
pub data Repeat { last: Label, passes: Passes }

// Whether there's a repeat under `first` that holds this label.
pub spec fn Score.holds(self, first: Label, label: Label) -> Bool {
  @repeats.row(first) is some(repeat) and first <= label <= repeat.last
}

pub spec fn Score.holds_any_of(self, first: Label, passage: Passage) -> Bool {
  @repeats.row(first) is some(repeat) and first <= passage.last and passage.first <= repeat.last
}

// No two repeats share a bar.
pub spec fn Score.has_repeats_apart(self) -> Bool {
  every first: Label {
    if @repeats.row(first) is some(repeat) {
      first <= repeat.last and every other: Label {
        if first < other <= repeat.last { @repeats.row(other) is none }
      }
    }
  }
}

fn Score.repeat_under(self, first: Label) -> Repeat {
  @repeats.get(first) else panic("that's one of the table's keys")
}

// Returns the first bar of the repeat that holds this one.
fn Score.repeat_holding(self, label: Label) -> Label? {
  first = try @repeats.all().through(label).reversed().limit(1).keys().first()
  if label <= @repeat_under(first).last { first } else { none }
}

// Returns the first bar of each repeat that holds one of these, in order.
fn Score.repeats_in(self, passage: Passage) -> List<Label> {
  _ = @labels_in(passage, max_passage_bars)
  start = @repeat_holding(passage.first) else passage.first
  @repeats.all().from(start).through(passage.last).keys()
}

pub fn Score.repeat(edit self, passage: Passage, passes: Passes) {
  if @repeats_in(passage).first() is some(first) {
    other = Passage { first, last: @repeat_under(first).last }
    if other != passage { fail Rejection.overlap(other) }
  }

  repeat = Repeat { last: passage.last, passes }
  if @repeats.get(passage.first) == repeat { return }
  @repeats.put(passage.first, repeat)
  mark_changed(edit @parts, @parts.all().keys())
}

pub fn Score.unrepeat(edit self, passage: Passage) {
  firsts = @repeats_in(passage)
  if firsts.is_empty() { return }
  for first in firsts { @repeats.remove(first) }
  mark_changed(edit @parts, @parts.all().keys())
}

// ## Where the signs are shown

fn Score.begin_sign(self, label: Label) -> Passes? {
  first = try @repeat_holding(label)
  if @comes_first_from(first, label) { @repeat_under(first).passes } else { none }
}

// If this is a repeat's last bar that isn't cut, returns its first.
fn Score.back_sign(self, label: Label) -> Label? {
  first = try @repeat_holding(label)
  if not @is_played(label) { return none }
  for row in @bars.all().after(label).through(@repeat_under(first).last) {
    if not row.read(bar => bar.is_cut) { return none }
  }

  for row in @bars.all().from(first).before(label) {
    if not row.read(bar => bar.is_cut) { return row.key() }
  }

  label
}
