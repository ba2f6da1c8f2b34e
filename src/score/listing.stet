// Lists the score's bars as one part has them, each with the signs that are shown on it.
part of score

// Whether these are all of the score's bars in order, each with what it gives this part.
pub spec fn Score.is_listed_as(self, name: PartName, bars: [PartBar]) -> Bool {
  part = @parts.row(name) else return false
  rows = @bars.entries()
  bars.size == rows.size and every at in 0..rows.size {
    bars[at].label == rows[at].0
      and rows[at].1.gives(name, part.instrument, bars[at].measure)
      and @shows(bars[at].label, bars[at].signs)
  }
}

// Every bar of the score, as one part has it.
pub fn Score.bars_of(self, name: PartName) -> List<PartBar> {
  claim succeeds == @parts.has(name)
  claim if succeeds { @is_listed_as(name, result) }
  claim if succeeds { result.all_distinct(bar => bar.label) }
  claim if succeeds { has_orderly_repeats(result) }
  claim if succeeds {
    every at, (_, bar) in @bars.entries() {
      result[at].measure == bar.measure(name, @part(name).instrument)
    }
  }

  claim if succeeds { result.sum(bar => conducted_ticks(bar.measure)) == @ticks() }

  instrument = @part(name).instrument
  spec rows = @bars.entries()
  var bars = List<PartBar>()
  for row in @bars.all() {
    invariant bars.size <= rows.size
    invariant every at in 0..rows.size { _rest.rows_left().has(rows[at].0) == (at >= bars.size) }
    invariant every at, listed in bars {
      listed.label == rows[at].0
        and rows[at].1.gives(name, instrument, listed.measure)
        and listed.measure == rows[at].1.measure(name, instrument)
        and @shows(listed.label, listed.signs)
    }

    prove bars.size < rows.size and row.key() == rows[bars.size].0
    measure = row.read(bar => bar.measure(name, instrument))
    bars.push(PartBar { label: row.key(), measure, signs: @signs_on(row.key()) })
  }

  proof shown_repeats_are_orderly(self, bars)
  bars
}

// How long the conductor takes over the bars that aren't cut.
spec fn Score.ticks(self) -> Int {
  @bars.entries().sum(((_, bar)) => if bar.is_cut { 0 } else { bar.setting.meter.ticks() })
}

// Every part, with its rests counted out, lasts exactly as long as the score.
pub proof fn a_part_lasts_as_long_as_the_score(score: Score, name: PartName) {
  claim if score.bars_of(name) returns bars {
    gather(bars).sum(entry => entry.count * played_ticks(entry.measure)) == score.ticks()
  }
}

// ## Signs

// Whether these are the signs that are due on a bar.
pub spec fn Score.shows(self, label: Label, signs: Signs) -> Bool {
  opaque
  @is_mark_due(label, signs.mark)
    and @is_begin_due(label, signs.begin)
    and @is_then_due(label, signs.back_to)
}

pub fn Score.signs_on(self, label: Label) -> Signs {
  claim @shows(label, result)

  // This spares a score with no signs three searches for each bar.
  if @marks.size() == 0 and @repeats.size() == 0 { return Signs {} }
  Signs {
    begin: @begin_sign(label),
    mark: if @mark_shown_on(label) is some(put) { @marks.get(put) } else { none },
    back_to: @back_sign(label),
  }
}
