// A part as its reader sees it. Each line begins with its bars, so no two are the same.
import ./label { Label }
import ./layout { Entry, PartBar }
import ./measure { Measure, View }
import ./warnings { RushedSwap }

pub fn lines(bars: [PartBar], view: View) -> List<Text> {
  rushed_swaps = warnings.rushed_swaps(bars)
  var sheet = List<Text>()
  for entry in layout.gather(bars) {
    label = entry.bars.first
    sheet.push(entry_line(entry, view))
    if entry.measure is some(measure) { sheet.append(note_warnings(label, measure)) }
    if rushed_swaps.get(label) is some(rushed) { sheet.push(swap_warning(label, rushed)) }
  }

  sheet
}

fn entry_line(entry: Entry, view: View) -> Text {
  measure = entry.measure else return "{entry.bars} cut"
  if measure.is_silent() {
    return "{entry.bars} rest {entry.count} {measure.text(view)}"
  }

  "{entry.bars} play {measure.text(view)}"
}

fn note_warnings(label: Label, measure: Measure) -> List<Text> {
  found = [("chord", warnings.oversized_chords(measure)), ("range", warnings.out_of_range(measure))]
  found.filter_map(((kind, positions)) => {
    if positions.is_empty() { return none }
    some("{label} warn {kind} at note {positions.map(at => "{at + 1}").join(" ")}")
  })
}

fn swap_warning(label: Label, rushed: RushedSwap) -> Text {
  times = "has {rushed.available.ms()}ms needs {rushed.needed.ms()}ms"
  "{label} warn swap {rushed.from.name} to {rushed.to.name} {times}"
}
