// The requests that change the score. Each edits a draft, which is discarded if it's refused.
import ./bar { Bar }
import ./effects
import ./label { Label, Passage }
import ./protocol { Command, Target }
import ./rejection { BarFault, Rejection }
import ./score { Score }

// Returns the reply.
pub fn run(edit score: Score, command: Command) -> Text {
  claim if succeeds { effects.is_carried_out(command, old score, score) }
  claim if succeeds { effects.adds_as_asked(command, old score, score) }
  claim if succeeds { effects.has_marks_as_asked(command, old score, score) }
  claim if succeeds and (old score).has_repeats_apart() {
    effects.has_repeats_as_asked(command, old score, score) and score.has_repeats_apart()
  }

  claim if succeeds and (old score).is_well_formed() {
    score.is_well_formed() and if command is :drop(_) { score.is_left_by(old score) }
  }

  claim if succeeds and (old score).is_well_formed() {
    if command is :append(_) | :insert(_, _) { score.brings_back_no_repeat_of(old score) }
  }

  claim if succeeds { score.adds_no_extremes_to(old score) }
  claim if succeeds { score.is_revised_from(old score) }

  match command {
    :add_part(name, instrument) => score.add_part(name, instrument)
    :append(count) => return added(score.append(count))
    :insert(after, count) => return added(score.insert(after, count))
    :cut(passage) => score.edit_bars(passage, bar => bar.set_cut(true))
    :restore(passage) => score.edit_bars(passage, bar => bar.set_cut(false))
    :drop(passage) => score.drop(passage)
    :set_key(passage, key) => score.edit_bars(passage, bar => bar.set_key(key))
    :set_meter(passage, meter) => score.edit_bars(passage, bar => bar.set_meter(meter))
    :set_tempo(passage, tempo) => score.edit_bars(passage, bar => bar.set_tempo(tempo))
    :transpose(passage, semitones) => score.edit_bars(passage, bar => bar.transpose(semitones))
    :write(target, notes) => edit_notes(edit score, target, (bar, transposition) => {
      bar.write(target.part, notes, transposition)
    })
    :repitch(target, at, pitches) => edit_notes(edit score, target, (bar, transposition) => {
      bar.repitch(target.part, at, pitches, transposition)
    })
    :clear(part, passage) => {
      score.check_has_part(part)
      score.edit_bars(passage, bar => bar.clear(part))
    }
    :double(part, passage, doubling) => {
      score.check_has_part(part)
      score.check_has_part(doubling.source)
      score.edit_bars(passage, bar => bar.double(part, doubling))
    }
    :undouble(part, passage) => {
      score.check_has_part(part)
      score.edit_bars(passage, bar => bar.undouble(part))
    }
    :swap(part, passage, instrument) => {
      score.check_has_part(part)
      score.edit_bars(passage, bar => bar.swap_to(part, instrument))
    }
    :mark(label, words) => score.mark(label, words)
    :unmark(passage) => score.unmark(passage)
    :repeat(passage, passes) => score.repeat(passage, passes)
    :unrepeat(passage) => score.unrepeat(passage)
  }

  "OK"
}

fn added(labels: [Label]) -> Text { "OK {labels.map(label => label.text()).join(" ")}" }

// Gives `make_edit` the bar, and how many semitones above their sound the client's notes are.
fn edit_notes(edit score: Score, target: Target, make_edit: fn(edit Bar, i16) fails BarFault) {
  part = score.part(target.part)
  if score.bar(target.bar).is_cut { fail Rejection.bar_is_cut(target.bar) }
  score.edit_bars(Passage { first: target.bar, last: target.bar }, bar => {
    instrument = target.written_for else return make_edit(edit bar, 0)

    // Someone may have swapped the instrument since the client last saw this bar.
    if instrument != bar.instrument(target.part, part.instrument) { fail BarFault.other_instrument }
    make_edit(edit bar, instrument.transposition)
  })
}
