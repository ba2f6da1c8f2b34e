// A part's revision rises when the part changes, so that only then do its subscribers look again.
part of score

// Whether a part has the same bars in both, with the same in each.
spec fn all_look_same(bars: Bars, others: Bars, name: PartName, instrument: Instrument) -> Bool {
  every label: Label {
    look_same(bars.row(label), others.row(label), name, instrument)
  }
}

spec fn look_same(bar: Bar?, other: Bar?, name: PartName, instrument: Instrument) -> Bool {
  first = bar else return other is none
  second = other else return false
  first.measure(name, instrument) == second.measure(name, instrument)
}

pub spec fn Score.keeps_signs_of(self, other: Score) -> Bool {
  every label: Label {
    @marks.row(label) == other.marks.row(label) and @repeats.row(label) == other.repeats.row(label)
  }
}

// Each part stays, with its instrument. Its revision rises if its bars look different or the marks
// or repeats have changed, and only then.
pub spec fn Score.is_revised_from(self, before: Score) -> Bool {
  every name: PartName {
    if before.parts.row(name) is some(was) {
      @parts.row(name) is some(now)
        and now.instrument == was.instrument
        and now.revision >= was.revision
        and (now.revision == was.revision)
          == (all_look_same(@bars, before.bars, name, was.instrument) and @keeps_signs_of(before))
    }
  }
}

pub fn Score.has_changed(self, name: PartName, since: Int) -> Bool {
  @parts.get(name)?.revision != since
}

// A subscriber who isn't told that their part has changed still has every bar of it as it is.
pub proof fn an_unrevised_part_is_as_it_was(before: Score, after: Score, name: PartName) {
  require after.is_revised_from(before)
  claim if before.parts.row(name) is some(part)
      and not after.has_changed(name, part.revision)
      and before.bars_of(name) returns seen
      and after.bars_of(name) returns latest {
    latest == seen
  }

  if before.parts.row(name) is some(part) and not after.has_changed(name, part.revision) {
    same_labels_are_listed_alike(before.bars, after.bars)
    if before.bars_of(name) returns seen and after.bars_of(name) returns latest {
      prove every at in 0..seen.size {
        latest[at].label == seen[at].label and latest[at].measure == seen[at].measure
      }

      prove every (label, _) in before.bars.entries() { after.plays(label) == before.plays(label) }
      prove every at in 0..seen.size { latest[at].signs == seen[at].signs } by {
        same_cuts_show_same_signs(before, after, seen[at].label, seen[at].signs, latest[at].signs)
      }
    }
  }
}

// Raises these parts' revisions, which wakes their subscribers.
fn revise(edit parts: store.Table<PartName, Part>, names: [PartName]) {
  claim every name: PartName {
    if (old parts).row(name) is some(was) {
      parts.row(name) is some(now)
        and now.instrument == was.instrument
        and now.revision >= was.revision
        and (now.revision > was.revision) == names.has(name)
    }
  }

  for name in names {
    if not parts.update(name, part => { part.revision += 1 }) { panic("parts are never removed") }
  }
}

// A bar that comes or goes is in every part, and so is a mark or a repeat.
fn Score.revise_every_part(edit self) { revise(edit @parts, @parts.all().keys()) }
