// The one score, which is all that the server saves. Each of its jobs has a file in score/.
part proofs/drops, proofs/score
part score/adding, score/cuts, score/drops, score/editing, score/listing
part score/marks, score/repeats, score/revisions

import server/saved_state
import server/store
import ./bar { Bar }
import ./instrument { Instrument }
import ./label { Label, Passage }
import ./layout { PartBar, conducted_ticks, gather, played_ticks, uncut }
import ./part { Part, PartName }
import ./performance {
  copies, has_orderly_repeats, labels_played, performed, repeated_bars, repeats_avoid_cuts,
  times_back,
}
import ./rejection { BarFault, Rejection }
import ./signs { MarkWords, Passes, Signs }
import ./sound { is_silence }
import ./warnings { are_same_swaps, are_same_ties, broken_ties, rushed_swaps }

const max_parts = 64
const max_bars = 5_000
const max_passage_bars = 500  // Other writers wait while one change goes through this many.

type Bars = store.Table<Label, Bar>

pub type Score {
  pub readonly parts: store.Table<PartName, Part> = store.Table(max_rows: max_parts),
  pub readonly bars: store.Table<Label, Bar> = store.Table(max_rows: max_bars),
  pub readonly marks: store.Table<Label, MarkWords> = store.Table(),
  pub readonly repeats: store.Table<Label, Repeat> = store.Table(),
  pub readonly dropped: store.Table<Label, ()> = store.Table(),  // so that no label is used again
}

pub Score is store.Tables

pub Score is saved_state.Stored {
  // This runs after every change, and nothing is saved if a rule is broken.
  fn rules(before: Score, after: Score, edit tx: saved_state.Tx) {
    // These share one pass over the bars, since each pass adds a third to the largest edit's time.
    bars_come_and_go = after.bars.all_changes(before.bars, (label, was, now) => {
      bar = was else return not before.dropped.has(label)
      now is not none or (bar.is_cut and after.dropped.has(label))
    })

    kept_bars_come_and_go = tx.keeps_rule(
      "only a cut bar is dropped, its label is kept, and no new bar gets it",
      bars_come_and_go,
    )
    proved require kept_bars_come_and_go

    labels_stay = after.dropped.all_changes(before.dropped, (_, _, now) => now is not none)
    kept_labels_stay = tx.keeps_rule("a dropped bar's label is never forgotten", labels_stay)
    proved require kept_labels_stay
  }
}

pub const database = saved_state.Database<Score>.new()

pub fn Score.new() -> Score {
  claim result.is_well_formed()

  Score {}
}

// ## What every score keeps true

// A new score is well formed, and `commands.run` keeps it so.
pub spec fn Score.is_well_formed(self) -> Bool { @has_repeats_apart() and @has_signs_on_bars() }

// No two repeats share a bar.
pub spec fn Score.has_repeats_apart(self) -> Bool {
  every first: Label {
    if @repeats.row(first) is some(repeat) {
      first <= repeat.last and every other: Label {
        if first < other <= repeat.last { @repeats.row(other) is none }
      }
    }
  }
}

// Every mark is kept on a bar of the score, and every repeat begins and ends on one.
pub spec fn Score.has_signs_on_bars(self) -> Bool {
  every label: Label {
    (@marks.row(label) is none or @bars.row(label) is not none)
      and if @repeats.row(label) is some(repeat) {
        @bars.row(label) is not none and @bars.row(repeat.last) is not none
      }
  }
}

// ## Parts

pub fn Score.part(self, name: PartName) -> Part {
  @parts.get(name) else fail Rejection.no_part(name)
}

pub fn Score.check_has_part(self, name: PartName) { _ = @part(name) }

pub fn Score.add_part(edit self, name: PartName, instrument: Instrument) {
  if @parts.has(name) { fail Rejection.part_exists }
  if @parts.size() >= max_parts { fail Rejection.over_limit(max_parts, "parts") }
  @parts.insert(name, Part { instrument })
}

// ## Bars

pub fn Score.bar(self, label: Label) -> Bar { @bars.get(label) else fail Rejection.no_bar(label) }

spec fn are_rising(labels: [Label]) -> Bool {
  every at, label in labels {
    every earlier in 0..at { labels[earlier] < label }
  }
}

pub fn Score.labels_in(self, passage: Passage, limit: Size) -> List<Label> {
  claim if succeeds {
    every label: Label {
      result.has(label) == (passage.has(label) and @bars.row(label) is not none)
    }
  }

  claim if succeeds { result.all_distinct(label => label) }
  claim if succeeds { are_rising(result) }
  claim if succeeds {
    @bars.row(passage.first) is not none and @bars.row(passage.last) is not none
  }

  if not @bars.has(passage.first) { fail Rejection.no_bar(passage.first) }
  if not @bars.has(passage.last) { fail Rejection.no_bar(passage.last) }
  labels = @bars.all().from(passage.first).through(passage.last).keys()
  if labels.size > limit { fail Rejection.over_limit(limit, "bars at once") }
  labels
}
