// Gathers a part's silent bars into counted rests.
import ./label { Label, Passage, is_counted_after }
import ./measure { Measure }
import ./signs { Signs }

// A bar that's cut has no measure.
pub data PartBar { label: Label, measure: Measure?, signs: Signs }

pub spec fn uncut(bars: [PartBar]) -> [PartBar] { bars.filter(bar => bar.measure is not none) }

// One line of a part, which stands for `count` bars that are all alike. It's a bar to play, a
// counted rest or a cut. `signs.back_to` is its last bar's, and its other signs are its first's.
pub data Entry { bars: Passage, count: Size, measure: Measure?, signs: Signs }

// What a player gets by counting the entries out, bar by bar.
spec fn counted_out(entries: [Entry]) -> [Measure?] {
  entries.flat_map(entry => bars_alike(entry.count, entry.measure))
}

spec fn bars_alike(count: Int, measure: Measure?) -> [Measure?] {
  if count <= 0 { [] } else { bars_alike(count - 1, measure) + [measure] }
}

// A player goes by the notes and rests on the page, and the conductor goes by the meter.
pub spec fn played_ticks(measure: Measure?) -> Int {
  if measure is some(played) { played.notes.sum(note => note.ticks) } else { 0 }
}

pub spec fn conducted_ticks(measure: Measure?) -> Int {
  if measure is some(played) { played.setting.meter.ticks() } else { 0 }
}

pub spec fn has_a_note(measure: Measure?) -> Bool {
  measure is some(played) and any note in played.notes { not note.pitches.is_empty() }
}

pub spec fn has_line_for(entries: [Entry], bar: PartBar) -> Bool {
  any entry in entries {
    entry.bars.first == bar.label and entry.measure == bar.measure
  }
}

// Whether the entries take these bars in order, each with the labels and signs of its own.
pub spec fn are_labeled_as(entries: [Entry], bars: [PartBar]) -> Bool {
  entry = entries.last() else return bars.is_empty()
  start = bars.size - entry.count
  0 <= start < bars.size
    and entry.bars.first == bars[start].label
    and entry.bars.last == bars[bars.size - 1].label
    and (entry.measure is none or is_countable(bars, start))
    and has_signs_of(entry, bars, start)
    and are_labeled_as(entries[..entries.size - 1], bars[..start])
}

// Whether a player who counts on from the bar at `start` calls each later one by its label.
spec fn is_countable(bars: [PartBar], start: Int) -> Bool {
  every at in 1..bars.size {
    at <= start or is_counted_after(bars[at - 1].label, bars[at].label)
  }
}

// Whether the entry shows every sign of the bars from `start` on, and no other.
spec fn has_signs_of(entry: Entry, bars: [PartBar], start: Int) -> Bool {
  first = bars.get(start) else return false
  entry.signs == (Signs { ..first.signs, back_to: bars[bars.size - 1].signs.back_to })
    and every at in 1..bars.size {
      at <= start or has_no_sign_between(bars[at - 1].signs, bars[at].signs)
    }
}

spec fn has_no_sign_between(signs: Signs, next: Signs) -> Bool {
  signs.back_to is none and next.begin is none and next.mark is none
}

// Two cuts could be one line, and so could two rests that are alike, if counting leads from the
// first to the second and no sign comes between them.
spec fn could_be_joined(entry: Entry, next: Entry) -> Bool {
  next.measure == entry.measure
    and not has_a_note(entry.measure)
    and has_no_sign_between(entry.signs, next.signs)
    and (entry.measure is none or is_counted_after(entry.bars.last, next.bars.first))
}

pub fn gather(bars: [PartBar]) -> List<Entry> {
  // Counting out the rests gives back every bar, in order.
  claim counted_out(result) == bars.map(bar => bar.measure)

  // The player finishes with the conductor.
  claim result.sum(entry => entry.count * played_ticks(entry.measure))
    == bars.sum(bar => conducted_ticks(bar.measure))

  // A bar with a note in it always has a line of its own.
  claim every entry in result { entry.count == 1 or not has_a_note(entry.measure) }
  claim every bar in bars { not has_a_note(bar.measure) or has_line_for(result, bar) }

  // Each line has its first and last bars' labels, and counting a rest gives those in between.
  // No counted rest hides a mark or a repeat sign.
  claim are_labeled_as(result, bars)

  // Every rest and cut is gathered as far as it can be.
  claim every at in 1..result.size { not could_be_joined(result[at - 1], result[at]) }

  var entries = List<Entry>()
  for at, bar in bars {
    invariant counted_out(entries) == bars[..at].map(done => done.measure)
    invariant are_labeled_as(entries, bars[..at])

    // A bar with a note always begins a new entry.
    invariant every i in 0..at {
      not has_a_note(bars[i].measure) or has_line_for(entries, bars[i])
    }

    // An entry is only begun where the last one can't go on.
    invariant every i in 1..entries.size { not could_be_joined(entries[i - 1], entries[i]) }

    if entries.last() is some(last) and last.goes_on_to(bar) {
      spec earlier = entries[..entries.size - 1]
      edit entry = entries[entries.size - 1]
      entry.bars.last = bar.label
      entry.count += 1
      entry.signs.back_to = bar.signs.back_to
      prove entries[..entries.size - 1] == earlier
    } else {
      entries.push(Entry {
        bars: Passage { first: bar.label, last: bar.label },
        count: 1,
        measure: bar.measure,
        signs: bar.signs,
      })
    }
  }

  entries
}

pub fn has_notes(measure: Measure?) -> Bool { measure is some(played) and not played.is_silent() }

// A rest ends wherever a player has something to see: a new key, meter, tempo or instrument, a cut,
// a sign, or a label that counting wouldn't lead to.
fn Entry.goes_on_to(self, bar: PartBar) -> Bool {
  if has_notes(bar.measure) or bar.measure != @measure { return false }
  if @signs.back_to is not none or bar.signs.begin is not none or bar.signs.mark is not none {
    return false
  }

  bar.measure is none or @bars.last.counts_on_to(bar.label)
}
