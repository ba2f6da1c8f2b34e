// Looks past cuts, for the bars that are played.
part of score

pub spec fn Score.plays(self, label: Label) -> Bool {
  @bars.row(label) is some(bar) and not bar.is_cut
}

pub spec fn Score.has_cut(self, label: Label) -> Bool {
  @bars.row(label) is some(bar) and bar.is_cut
}

// Whether every bar from `start` up to `label` is cut, and `label` isn't.
pub spec fn Score.is_first_played_from(self, start: Label, label: Label) -> Bool {
  start <= label and @plays(label) and every other: Label {
    if start <= other < label { not @plays(other) }
  }
}

fn Score.is_played(self, label: Label) -> Bool { @bars.read(label, bar => bar.is_cut) == false }

// Returns the first bar that a walk reaches, forward or backward, that isn't cut.
fn first_played(take walk: store.Iter<Label, Bar>) -> Label? {
  proved require not walk.has_started, walk.plan.is_exact, not walk.plan.is_limited
  proved require every label: Label {
    walk.plan.rows.get(label) is none or walk.rows_left().has(label)
  }

  spec plan = old walk.plan
  claim if result is some(found) { plan.rows.get(found) is some(bar) and not bar.is_cut }
  claim every label: Label {
    if plan.rows.get(label) is some(bar) and not bar.is_cut {
      result is some(found) and not plan.has_before(label, found)
    }
  }

  for row in take walk {
    if not row.read(bar => bar.is_cut) { return row.key() }
  }

  none
}

// Whether this is the first bar from `start` on that isn't cut. It looks backward, so that asking
// it of every bar goes through each cut just once.
fn Score.comes_first_from(self, start: Label, label: Label) -> Bool {
  claim if start <= label { result == @is_first_played_from(start, label) }

  @is_played(label) and first_played(@bars.all().from(start).before(label).reversed()) is none
}
