// The requests that only read the score.
import ./bar { Bar }
import ./label { Passage }
import ./part { PartName }
import ./protocol { Query }
import ./score { Score }
import ./sheet { Sheet }

const max_bars_shown = 50  // This keeps a reply to a few megabytes.

// Returns the reply.
pub fn run(score: Score, query: Query) -> Text {
  lines = match query {
    :parts => score.parts.all().map(row => "{row.key()} {row.value().instrument.name}")
    :score(passage) => full_score(score, passage)
    :show(part, view) => Sheet(score, part, view).lines
  }

  protocol.listing("OK", lines)
}

fn full_score(score: Score, passage: Passage) -> List<Text> {
  var lines = List<Text>()
  for label in score.labels_in(passage, max_bars_shown) {
    bar = score.bar(label)
    if bar.is_cut {
      lines.push("{label} cut")
      continue
    }

    lines.push("{label} bar {bar.setting}")
    signs = score.signs_on(label)
    lines.append(signs.opening_lines(label))
    if signs.closing_line(label) is some(line) { lines.push(line) }
    for (name, part) in score.parts.all().to_list() {
      if bar.doubling(name) is some(doubling) {
        lines.push("{label} double {name} {doubling.source} {doubling.octaves}")
      }

      if bar.measure(name, part.instrument) is some(measure) and not measure.is_silent() {
        lines.push("{label} part {name} {measure.text(:concert)}")
      }
    }
  }

  lines
}

// ## Memory

// About how many bytes it takes to work out a reply.
pub fn memory_for(score: Score, query: Query) -> Int {
  match query {
    :parts => 0
    :score(passage) => {
      parts = score.parts.all().keys()
      score.labels_in(passage, max_bars_shown).sum(label => {
        bar = score.bar(label)
        parts.sum(part => memory_for_line(bar, part))
      })
    }
    :show(part, _) => score.bars.size() * memory_for_signs
      + score.bars.all().map(row => row.read(bar => memory_for_line(bar, part))).sum()
  }
}

// For each bar. This was measured with the longest mark, a repeat and a rushed swap on every one.
const memory_for_signs = 1_024

// The fullest part was measured at about 165 bytes for each notehead, with every note flagged
// twice.
fn memory_for_line(bar: Bar, part: PartName) -> Int { 512 + 170 * bar.notehead_count(part) }
