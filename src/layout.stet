// Gathers a part's silent bars into counted rests.
import ./label { Label, Passage }
import ./measure { Measure }

// A bar that's cut has no measure.
pub data PartBar { label: Label, measure: Measure? }

// One line of a part, which stands for `count` bars that are all alike. It's a bar to play, a
// counted rest or a cut.
pub data Entry { bars: Passage, count: Size, measure: Measure? }

// What a player gets by counting the entries out, bar by bar.
spec fn counted_out(entries: [Entry]) -> [Measure?] {
  entries.flat_map(entry => repeated(entry.count, entry.measure))
}

spec fn repeated(count: Int, measure: Measure?) -> [Measure?] {
  if count <= 0 { [] } else { repeated(count - 1, measure) + [measure] }
}

// A player goes by the notes and rests on the page, and the conductor goes by the meter.
spec fn played_ticks(measure: Measure?) -> Int {
  if measure is some(played) { played.notes.sum(note => note.ticks) } else { 0 }
}

spec fn conducted_ticks(measure: Measure?) -> Int {
  if measure is some(played) { played.setting.meter.ticks() } else { 0 }
}

pub fn gather(bars: [PartBar]) -> List<Entry> {
  // Counting out the rests gives back every bar, in order.
  claim counted_out(result) == bars.map(bar => bar.measure)

  // The player finishes with the conductor.
  claim result.sum(entry => entry.count * played_ticks(entry.measure))
    == bars.sum(bar => conducted_ticks(bar.measure))

  // A bar with a note in it always has a line of its own.
  claim every entry in result { entry.count == 1 or not has_notes(entry.measure) }

  var entries = List<Entry>()
  for at, bar in bars {
    invariant counted_out(entries) == bars[..at].map(done => done.measure)

    if entries.last() is some(last) and last.goes_on_to(bar) {
      spec earlier = entries[..entries.size - 1]
      spec count = last.count
      prove counted_out(entries) == counted_out(earlier) + repeated(count, bar.measure)
      edit entry = entries[entries.size - 1]
      entry.bars.last = bar.label
      entry.count += 1
      prove entries[..entries.size - 1] == earlier
      prove counted_out(entries) == counted_out(earlier) + repeated(count + 1, bar.measure)
    } else {
      entries.push(Entry {
        bars: Passage { first: bar.label, last: bar.label },
        count: 1,
        measure: bar.measure,
      })
    }
  }

  entries
}

fn has_notes(measure: Measure?) -> Bool { measure is some(played) and not played.is_silent() }

// A rest ends wherever a player has something to see: a new key, meter, tempo or instrument, a cut,
// or a label that counting wouldn't lead to.
fn Entry.goes_on_to(self, bar: PartBar) -> Bool {
  if has_notes(bar.measure) or bar.measure != @measure { return false }
  bar.measure is none or @bars.last.counts_on_to(bar.label)
}
