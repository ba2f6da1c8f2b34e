// A part as its reader sees it. Each line begins with its bars, so no two are the same.
import ./layout { Entry, PartBar }
import ./measure { View }

pub fn lines(bars: [PartBar], view: View) -> List<Text> {
  layout.gather(bars).map(entry => entry_line(entry, view))
}

fn entry_line(entry: Entry, view: View) -> Text {
  measure = entry.measure else return "{entry.bars} cut"
  if measure.is_silent() {
    return "{entry.bars} rest {entry.count} {measure.text(view)}"
  }

  "{entry.bars} play {measure.text(view)}"
}
