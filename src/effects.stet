// What each command does to the score. Only claims use this.
import ./bar { Bar, is_repitched, leaves_others_alone }
import ./label { Label, Passage }
import ./measure { Setting }
import ./protocol { Command, Target }
import ./score { Repeat, Score }
import ./sound { is_silence }

// Each label goes on naming its own bar, which changes only if the command names it, and only as
// the command asks. No bar appears except by APPEND or INSERT, and none goes except by DROP.
pub spec fn is_carried_out(command: Command, before: Score, after: Score) -> Bool {
  every label: Label {
    if command is :drop(bars) and bars.has(label) and before.has_cut(label) {
      after.bars.row(label) is none
    } else if before.bars.row(label) is some(was) {
      after.bars.row(label) is some(now)
        and if names(command, label) {
          has_effect(command, before, was, now)
        } else {
          identical(now, was)
        }
    } else {
      if after.bars.row(label) is some(added) { is_new_bar_for(command, before, label, added) }
    }
  }
}

// PART adds its player, and APPEND and INSERT add as many silent bars as were asked for.
pub spec fn adds_as_asked(command: Command, before: Score, after: Score) -> Bool {
  match command {
    :add_part(name, instrument) =>
      before.parts.row(name) is none and after.parts.row(name)?.instrument == instrument
    :append(count) | :insert(_, count) => any labels: List<Label> {
      labels.size == count and after.adds(before, labels)
    }
    else => true
  }
}

// Only MARK, UNMARK and DROP change the marks, so a cut keeps them for RESTORE.
pub spec fn has_marks_as_asked(command: Command, before: Score, after: Score) -> Bool {
  every put: Label {
    match command {
      :mark(label, words) if label == put => after.marks.row(put) == words
      :unmark(bars) if before.has_mark_in(put, bars) => after.marks.row(put) is none
      :drop(_) => if before.has_signs_on_bars() { after.has_mark_left_by(before, put) }
      else => after.marks.row(put) == before.marks.row(put)
    }
  }
}

// The same goes for repeats, and REPEAT, VAMP, UNREPEAT and DROP.
pub spec fn has_repeats_as_asked(command: Command, before: Score, after: Score) -> Bool {
  every first: Label {
    match command {
      :repeat(bars, passes) if bars.first == first => after.repeats.row(first)
          == (Repeat { last: bars.last, passes })
        and (before.repeats.row(first)?.last else bars.last) == bars.last
      :unrepeat(bars) if before.holds_any_of(first, bars) => after.repeats.row(first) is none
      :drop(_) => if before.has_signs_on_bars() { after.has_repeat_left_by(before, first) }
      else => after.repeats.row(first) == before.repeats.row(first)
    }
  }
}

spec fn is_new_bar_for(command: Command, before: Score, label: Label, bar: Bar) -> Bool {
  match command {
    :append(_) => label.letters.is_empty() and before.ends_before(label) and bar.doubles_nothing()
    :insert(after, _) => before.is_played_next(after, label)
    else => false
  }
}

spec fn names(command: Command, label: Label) -> Bool {
  match command {
    :add_part(_, _) | :append(_) | :insert(_, _) | :drop(_) => false
    :mark(_, _) | :unmark(_) | :repeat(_, _) | :unrepeat(_) => false
    :write(target, _) | :repitch(target, _, _) => label == target.bar
    :cut(bars)
      | :restore(bars)
      | :set_key(bars, _)
      | :set_meter(bars, _)
      | :set_tempo(bars, _)
      | :transpose(bars, _)
      | :clear(_, bars)
      | :double(_, bars, _)
      | :undouble(_, bars)
      | :swap(_, bars, _) => bars.has(label)
  }
}

spec fn has_effect(command: Command, score: Score, was: Bar, now: Bar) -> Bool {
  match command {
    :add_part(_, _) | :append(_) | :insert(_, _) | :drop(_) => false
    :mark(_, _) | :unmark(_) | :repeat(_, _) | :unrepeat(_) => false
    :cut(_) => now.is_cut and now.setting == was.setting and keeps_music(was, now)
    :restore(_) => not now.is_cut and now.setting == was.setting and keeps_music(was, now)
    :set_key(_, key) => is_reset(was, now, Setting { ..was.setting, key }) and keeps_music(was, now)
    :set_tempo(_, tempo) =>
      is_reset(was, now, Setting { ..was.setting, tempo }) and keeps_music(was, now)
    :set_meter(_, meter) => is_reset(was, now, Setting { ..was.setting, meter })
      and now.has_players_of(was)
      and now.has_notes_of(was)
    :transpose(_, semitones) => is_reset(was, now, Setting { ..was.setting, key: now.setting.key })
      and now.setting.key.is_minor == was.setting.key.is_minor
      and (7 * (now.setting.key.sharps - was.setting.key.sharps) - semitones) % 12 == 0
      and now.has_players_of(was)
      and now.sounds_above(was, semitones)
    :write(target, notes) => is_edit_for(target, score, was, now)
      and now.sounds_as_written(target.part, notes, transposition(target))
    :repitch(target, at, pitches) => is_edit_for(target, score, was, now)
      and is_repitched(
        was.heard(target.part),
        now.heard(target.part),
        at,
        pitches,
        transposition(target),
      )
    :clear(part, _) => leaves_others_alone(was, now, part) and is_silence(now.heard(part))
    :double(part, _, doubling) => leaves_others_alone(was, now, part)
      and now.doubling(part) == doubling
      and now.keeps_own_notes_of(was)
    :undouble(part, _) => leaves_others_alone(was, now, part)
      and now.doubling(part) is none
      and now.heard(part) == was.heard(part)
    :swap(part, _, instrument) => is_reset(was, now, was.setting)
      and now.sounds_like(was)
      and now.is_swapped_from(was, part, instrument)
  }
}

spec fn keeps_music(was: Bar, now: Bar) -> Bool { now.has_parts_of(was) and now.sounds_like(was) }

spec fn is_reset(was: Bar, now: Bar, setting: Setting) -> Bool {
  now.is_cut == was.is_cut and now.setting == setting
}

// The bar isn't cut, the player has the instrument that the notes are for, and no other part is
// edited, not even one that this part was doubling.
spec fn is_edit_for(target: Target, score: Score, was: Bar, now: Bar) -> Bool {
  part = score.parts.row(target.part) else return false
  not was.is_cut
    and (target.written_for is none
      or target.written_for == was.in_hand(target.part, part.instrument))
    and leaves_others_alone(was, now, target.part)
    and now.doubling(target.part) is none
}

spec fn transposition(target: Target) -> Int {
  if target.written_for is some(instrument) { instrument.transposition } else { 0 }
}
