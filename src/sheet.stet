// A part as its reader sees it. Each line begins with its bars, so no two are the same.
import ./label { Label }
import ./layout { Entry, PartBar, has_a_note }
import ./measure { Measure, View }
import ./part { PartName }
import ./performance { has_orderly_repeats }
import ./score { Score }
import ./warnings { RushedSwap }

pub data Sheet { view: View, revision: Int, lines: List<Text> }

pub fn Sheet.new(score: Score, part: PartName, view: View) -> Sheet {
  claim if succeeds {
    result.view == view and not score.has_changed(part, result.revision)
  }

  claim if succeeds {
    every entry in layout.gather(score.bars_of(part)) { result.lines.has(entry_line(entry, view)) }
  }

  Sheet { view, revision: score.part(part).revision, lines: lines_of(score.bars_of(part), view) }
}

pub data Changes { removed: List<Text>, added: List<Text> }

pub fn Sheet.changes_since(self, earlier: Sheet) -> Changes {
  // Whoever applies the changes has this sheet's lines, and no others.
  claim every line: Text {
    @lines.has(line)
      == (result.added.has(line) or (earlier.lines.has(line) and not result.removed.has(line)))
  }

  // A line that's on both sheets isn't sent.
  claim every line in result.added { not earlier.lines.has(line) }
  claim every line in result.removed { earlier.lines.has(line) and not @lines.has(line) }

  Changes { removed: without(earlier.lines, @lines), added: without(@lines, earlier.lines) }
}

fn without(lines: [Text], others: [Text]) -> List<Text> {
  excluded = Set.of(others)
  lines.filter(line => not excluded.has(line))
}

pub fn Changes.lines(self) -> List<Text> {
  @removed.map(line => "- {line}") + @added.map(line => "+ {line}")
}

// ## Lines

fn lines_of(bars: [PartBar], view: View) -> List<Text> {
  proved require bars.all_distinct(bar => bar.label), has_orderly_repeats(bars)
  claim every entry in layout.gather(bars) { result.has(entry_line(entry, view)) }

  // Every sign reaches the page, on the bar that it belongs to.
  claim every entry in layout.gather(bars) {
    every line in entry.signs.opening_lines(entry.bars.first) { result.has(line) }
  }

  claim every entry in layout.gather(bars) {
    if entry.signs.closing_line(entry.bars.last) is some(line) { result.has(line) }
  }

  // Every warning that's found reaches the page.
  claim every bar in bars {
    if has_a_note(bar.measure) and bar.measure is some(measure) {
      every line in note_warnings(bar.label, measure) { result.has(line) }
    }
  }

  claim every rushed in warnings.rushed_swaps(bars) { result.has(swap_warning(rushed)) }

  claim every bar in bars {
    if has_a_note(bar.measure) and warnings.broken_ties(bars).get(bar.label) is some(positions) {
      result.has(note_warning(bar.label, "tie", positions))
    }
  }

  rushed_swaps = by_bar(warnings.rushed_swaps(bars))
  broken_ties = warnings.broken_ties(bars)
  var sheet = List<Text>()
  entries = layout.gather(bars)
  for done, entry in entries {
    invariant every i in 0..done { sheet.has(entry_line(entries[i], view)) }
    invariant every i in 0..done {
      every line in entries[i].signs.opening_lines(entries[i].bars.first) { sheet.has(line) }
    }

    invariant every i in 0..done {
      if entries[i].signs.closing_line(entries[i].bars.last) is some(line) { sheet.has(line) }
    }

    invariant every i in 0..done {
      if entries[i].measure is some(measure) {
        every line in note_warnings(entries[i].bars.first, measure) { sheet.has(line) }
      }
    }

    invariant every i in 0..done {
      if rushed_swaps.get(entries[i].bars.first) is some(rushed) {
        every swap in rushed { sheet.has(swap_warning(swap)) }
      }
    }

    invariant every i in 0..done {
      if broken_ties.get(entries[i].bars.first) is some(positions) {
        sheet.has(note_warning(entries[i].bars.first, "tie", positions))
      }
    }

    // A bar's lines are in the order of their text, which is how a subscriber sorts them.
    label = entry.bars.first
    sheet.append(entry.signs.opening_lines(label))
    sheet.push(entry_line(entry, view))
    if entry.signs.closing_line(entry.bars.last) is some(line) { sheet.push(line) }
    if entry.measure is some(measure) { sheet.append(note_warnings(label, measure)) }
    if rushed_swaps.get(label) is some(rushed) { sheet.append(rushed.map(swap_warning)) }
    if broken_ties.get(label) is some(positions) {
      sheet.push(note_warning(label, "tie", positions))
    }
  }

  sheet
}

fn by_bar(swaps: [RushedSwap]) -> Map<Label, List<RushedSwap>> {
  claim every swap in swaps { result.get(swap.bar) is some(group) and group.has(swap) }

  swaps.sorted_by(swap => swap.from.name).group_by(swap => swap.bar)
}

fn entry_line(entry: Entry, view: View) -> Text {
  measure = entry.measure else return "{entry.bars} cut"
  if measure.is_silent() {
    return "{entry.bars} rest {entry.count} {measure.text(view)}"
  }

  "{entry.bars} play {measure.text(view)}"
}

fn note_warnings(label: Label, measure: Measure) -> List<Text> {
  claim result.size
    == (if warnings.oversized_chords(measure).is_empty() { 0 } else { 1 })
      + (if warnings.out_of_range(measure).is_empty() { 0 } else { 1 })

  found = [("chord", warnings.oversized_chords(measure)), ("range", warnings.out_of_range(measure))]
  found.filter_map(((kind, positions)) => {
    if positions.is_empty() { return none }
    some(note_warning(label, kind, positions))
  })
}

fn note_warning(label: Label, kind: Str, positions: [Size]) -> Text {
  "{label} warn {kind} at note {positions.map(at => "{at + 1}").join(" ")}"
}

fn swap_warning(rushed: RushedSwap) -> Text {
  times = "has {rushed.available.ms()}ms needs {rushed.needed.ms()}ms"
  "{rushed.bar} warn swap {rushed.from.name} to {rushed.to.name} {times}"
}
