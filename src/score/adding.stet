// Adds silent bars, under labels that no bar has had.
part of score

pub type BarCount = Int where it >= 1

// Whether a bar has this label, or had it until it was dropped.
pub spec fn Score.has_used(self, label: Label) -> Bool {
  @bars.row(label) is not none or @dropped.row(label) is not none
}

// Whether this score is `before` with silent bars under these labels, which rise, and which no bar
// had.
pub spec fn Score.adds(self, before: Score, labels: [Label]) -> Bool {
  not labels.is_empty()
    and (every at in 1..labels.size { labels[at - 1] < labels[at] })
    and every label: Label {
      if labels.has(label) {
        not before.has_used(label) and @bars.row(label) is some(bar) and bar.is_blank()
      } else {
        identical(@bars.row(label), before.bars.row(label))
      }
    }
}

pub spec fn Score.ends_before(self, label: Label) -> Bool {
  every other: Label { not @has_used(other) or other.number < label.number }
}

// Whether these are plain numbers, which count on from the highest that any bar has had.
pub spec fn Score.goes_on_with(self, labels: [Label]) -> Bool {
  first = labels.first() else return false
  (every at, label in labels {
    label.letters.is_empty() and label.number == first.number + at
  })
    and @ends_before(first)
    and (first.number == 1
      or any other: Label { @has_used(other) and other.number + 1 == first.number })
}

// Whether this label is `after`'s number with letters, and only cut bars come between the two.
pub spec fn Score.is_played_next(self, after: Label, label: Label) -> Bool {
  after < label
    and label.number == after.number
    and not label.letters.is_empty()
    and every other: Label {
      if @bars.row(other) is some(bar) and after < other < label { bar.is_cut }
    }
}

// Adds numbered bars at the end, and returns their labels.
pub fn Score.append(edit self, count: BarCount) -> List<Label> {
  claim if succeeds {
    result.size == count and @adds(old self, result) and (old self).goes_on_with(result)
  }

  claim if succeeds {
    every label in result { @bars.row(label) is some(bar) and bar.doubles_nothing() }
  }

  claim if succeeds and (old self).has_signs_on_bars() { @brings_back_no_repeat_of(old self) }
  claim if succeeds { @is_revised_from(old self) }

  @check_room_for(count)
  last_number = max(highest_number(@bars), highest_number(@dropped))
  labels = List.filled_by(count, at => Label { number: last_number + u32(at + 1) })
  @add_bars(labels)
  labels
}

fn highest_number<V: Copy + Owned>(rows: store.Table<Label, V>) -> u32 {
  rows.all().reversed().limit(1).keys().first()?.number else 0
}

// Adds lettered bars after a bar, or after 0 for the very start, and returns their labels.
pub fn Score.insert(edit self, after: Label, count: BarCount) -> List<Label> {
  claim if succeeds { result.size == count and @adds(old self, result) }
  claim if succeeds {
    every label in result { (old self).is_played_next(after, label) }
  }

  claim if succeeds and (old self).is_well_formed() { @brings_back_no_repeat_of(old self) }

  claim if succeeds { @is_revised_from(old self) }

  @check_room_for(count)
  if after != (Label { number: 0 }) and @bar(after).is_cut { fail Rejection.bar_is_cut(after) }

  (last_cut, next) = @gap_after(after)
  start = @last_dropped_in_gap(last_cut, next)
  var labels = List<Label>()
  for done in 0..count {
    invariant labels.size == done
    invariant every label in labels {
      start < label
        and label.number == start.number
        and not label.letters.is_empty()
        and not (next is some(limit) and limit <= label)
    }

    previous = labels.last() else start
    labels.push(previous.inserted_before(next) else fail Rejection.no_letters_left(after))
  }

  // No bar comes between the new ones, so a repeat holds all of them or none.
  prove if @has_signs_on_bars() {
    every label in labels {
      every first: Label {
        if @holds(first, label) { @holds(first, labels[0]) }
      }
    }
  }

  @check_outside_cut_repeats(labels[0])
  @add_bars(labels)
  labels
}

// Returns the labels that an insert goes between. Letters go on from those of any inserts that were
// cut here, so after a cut 12A comes 12B.
fn Score.gap_after(self, after: Label) -> (Label, Label?) {
  claim after <= result.0 and result.0.number == after.number
  claim every other: Label {
    if @bars.row(other) is some(bar) and after < other {
      (other <= result.0 and bar.is_cut) or (result.1 is some(next) and next <= other)
    }
  }

  var previous = after
  for row in @bars.all().after(after) {
    invariant after <= previous and previous.number == after.number
    invariant every other: Label {
      if @bars.row(other) is some(bar) and after < other {
        if _rest.rows_left().has(other) {
          previous < other
        } else {
          other <= previous and bar.is_cut
        }
      }
    }

    if row.key().number != after.number or not row.read(bar => bar.is_cut) {
      return (previous, row.key())
    }

    previous = row.key()
  }

  (previous, none)
}

// Letters go on from those of dropped bars too. Returns `start` if the gap has none of its number.
fn Score.last_dropped_in_gap(self, start: Label, next: Label?) -> Label {
  claim start <= result and result.number == start.number
  claim every other: Label {
    if @dropped.row(other) is not none and other.number == start.number and result < other {
      next is some(limit) and limit <= other
    }
  }

  var last = start
  for row in @dropped.all().after(start).before(next) {
    invariant start <= last and last.number == start.number
    invariant every other: Label {
      if @dropped.row(other) is not none
          and start < other
          and not (next is some(limit) and limit <= other) {
        _rest.rows_left().has(other) == (last < other)
      }
    }

    if row.key().number != start.number { break }
    last = row.key()
  }

  last
}

fn Score.add_bars(edit self, labels: [Label]) {
  proved require every label in labels { not @has_used(label) }
  proved require every at in 1..labels.size { labels[at - 1] < labels[at] }
  claim @adds(old self, labels)
  claim if (old self).ends_before(labels[0]) {
    every label in labels { @bars.row(label) is some(bar) and bar.doubles_nothing() }
  }

  claim @is_revised_from(old self)

  blank = @blank_bar_at(labels[0])
  for label in labels { @bars.insert(label, blank) }
  @revise_every_part()
}

// A new bar takes after the one that's played before it, or at the very start, the one after it.
fn Score.blank_bar_at(self, label: Label) -> Bar {
  claim result.is_blank()
  claim if @ends_before(label) { result.doubles_nothing() }

  match (@played_before(label), @played_after(label)) {
    (some(previous), some(next)) => previous.blank_before(next)
    (some(neighbor), none) | (none, some(neighbor)) => neighbor.blank_copy()
    (none, none) => Bar()
  }
}

fn Score.played_before(self, label: Label) -> Bar? {
  @bars.get(try first_played(@bars.all().before(label).reversed()))
}

fn Score.played_after(self, label: Label) -> Bar? {
  claim if @ends_before(label) { result is none }

  @bars.get(try first_played(@bars.all().after(label)))
}

fn Score.check_room_for(self, count: BarCount) {
  if count > max_bars - @bars.size() { fail Rejection.over_limit(max_bars, "bars") }
}
