// Makes one edit to each bar of a passage, and revises the parts that it changes.
part of score

// No part is given a pitch outside C-1 to G9, in any bar, whether it's cut or not.
pub spec fn Score.adds_no_extremes_to(self, before: Score) -> Bool {
  opaque
  every label: Label {
    if @bars.row(label) is some(now) {
      if before.bars.row(label) is some(was) {
        now.adds_no_extremes_to(was)
      } else {
        every part: PartName { is_silence(now.heard(part)) }
      }
    }
  }
}

fn edited(bar: Bar, make_edit: fn(edit Bar) fails BarFault) -> Bar {
  var draft = bar
  make_edit(edit draft)
  draft
}

// Cut bars are edited too, so that they match their neighbors if they're restored.
pub fn Score.edit_bars(edit self, passage: Passage, make_edit: fn(edit Bar) fails BarFault) {
  claim if succeeds {
    (old @bars).row(passage.first) is not none and (old @bars).row(passage.last) is not none
  }

  // Each bar of the passage is edited once, under its own label, and the others are left alone.
  claim if succeeds {
    every label: Label {
      if passage.has(label) and (old @bars).row(label) is some(was) {
        edited(was, make_edit) returns _
          and identical(@bars.row(label), some(edited(was, make_edit)))
      } else {
        identical(@bars.row(label), (old @bars).row(label))
      }
    }
  }

  claim if succeeds { @adds_no_extremes_to(old self) }
  claim if succeeds { @is_revised_from(old self) }

  parts = @parts.all().to_list()
  var changed = Set<PartName>()
  labels = @labels_in(passage, max_passage_bars)
  for done, label in labels {
    invariant every other: Label {
      if labels[..done].has(other) and (old @bars).row(other) is some(was) {
        edited(was, make_edit) returns _
          and identical(@bars.row(other), some(edited(was, make_edit)))
      } else {
        identical(@bars.row(other), (old @bars).row(other))
      }
    }

    invariant every other: Label {
      if (old @bars).row(other) is some(was) and @bars.row(other) is some(now) {
        now.adds_no_extremes_to(was)
      }
    }

    invariant every name: PartName {
      if @parts.row(name) is some(part) {
        changed.has(name) != all_look_same(@bars, old @bars, name, part.instrument)
      }
    }

    before = @bar(label)
    bar = edited(before, make_edit) catch fault { fail Rejection.in_bar(label, fault) }
    if bar.part_with_new_extreme(before) is some(name) {
      fail Rejection.extreme_doubling(label, name)
    }

    add_changed_parts(edit changed, parts, before, bar)
    @bars.put(label, bar)
  }

  names = changed.keys()
  prove every name: PartName { names.has(name) == changed.has(name) }
  revise(edit @parts, names)
}

fn add_changed_parts(
  edit changed: Set<PartName>,
  parts: [(PartName, Part)],
  before: Bar,
  bar: Bar,
) {
  claim every name: PartName {
    changed.has(name)
      == ((old changed).has(name) or any (other, part) in parts {
        other == name and not look_same(bar, before, name, part.instrument)
      })
  }

  for (name, part) in parts {
    if changed.has(name) { continue }
    if bar.measure(name, part.instrument) != before.measure(name, part.instrument) {
      changed.add(name)
    }
  }
}
