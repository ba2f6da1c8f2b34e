// Looks past cuts, for the bars that are played.
part of score

pub spec fn Score.plays(self, label: Label) -> Bool {
  @bars.row(label) is some(bar) and not bar.is_cut
}

// Whether every bar from `start` up to `label` is cut, and `label` isn't.
pub spec fn Score.is_first_played_from(self, start: Label, label: Label) -> Bool {
  start <= label and @plays(label) and every other: Label {
    if start <= other < label { not @plays(other) }
  }
}

fn Score.is_played(self, label: Label) -> Bool { @bars.read(label, bar => bar.is_cut) == false }

// Whether this is the first bar from `start` on that isn't cut. It looks backward, so that asking
// it of every bar goes through each cut just once.
fn Score.comes_first_from(self, start: Label, label: Label) -> Bool {
  claim if start <= label { result == @is_first_played_from(start, label) }

  if not @is_played(label) { return false }
  for row in @bars.all().from(start).before(label).reversed() {
    prove start <= row.key() < label and @plays(row.key()) != row.read(bar => bar.is_cut)
    if not row.read(bar => bar.is_cut) { return false }
  }

  true
}
