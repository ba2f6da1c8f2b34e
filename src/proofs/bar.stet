// Lemmas about what is heard through a chain of doublings.
part of bar

proof fn spare_links_are_unused(bar: Bar, part: PartName, links: Int) {
  claim bar.heard_within(part, links).is_empty()
    or bar.heard_within(part, links + 1) == bar.heard_within(part, links)
  decreases links

  if links > 0 and bar.doublings.get(part) is some(link) {
    spare_links_are_unused(bar, link.source, links - 1)
  }
}

proof fn doublings_are_raised_too(
  before: Bar,
  after: Bar,
  part: PartName,
  links: Int,
  semitones: Int,
) {
  require identical(after.doublings, before.doublings)
  require every player: PartName {
    after.own_sounds(player) == raised(before.own_sounds(player), semitones)
  }

  claim after.heard_within(part, links) == raised(before.heard_within(part, links), semitones)
  decreases links

  if links > 0 and before.doublings.get(part) is some(link) {
    doublings_are_raised_too(before, after, link.source, links - 1, semitones)
    sound.raises_add_up(before.heard_within(link.source, links - 1), semitones, 12 * link.octaves)
    sound.raises_add_up(before.heard_within(link.source, links - 1), 12 * link.octaves, semitones)
  }
}

proof fn doublings_keep_their_notes_too(before: Bar, after: Bar, part: PartName, links: Int) {
  require identical(after.doublings, before.doublings)
  require every player: PartName {
    without_final_rests(after.own_sounds(player)) == without_final_rests(before.own_sounds(player))
  }

  claim without_final_rests(after.heard_within(part, links))
    == without_final_rests(before.heard_within(part, links))
  decreases links

  if links > 0 and before.doublings.get(part) is some(link) {
    doublings_keep_their_notes_too(before, after, link.source, links - 1)
    sound.raising_keeps_final_rests(before.heard_within(link.source, links - 1), 12 * link.octaves)
  }
}

proof fn equal_bars_sound_alike(before: Bar, after: Bar, part: PartName, links: Int) {
  require after.notes == before.notes, after.doublings == before.doublings
  require after.setting.meter == before.setting.meter
  claim after.heard_within(part, links) == before.heard_within(part, links)
  decreases links

  if links > 0 and before.doublings.get(part) is some(link) {
    equal_bars_sound_alike(before, after, link.source, links - 1)
  }
}

proof fn doubled_silence_is_silent(bar: Bar, part: PartName, links: Int) {
  require bar.notes.is_empty()
  claim is_silence(bar.heard_within(part, links))
  decreases links

  if links > 0 and bar.doublings.get(part) is some(link) {
    doubled_silence_is_silent(bar, link.source, links - 1)
  }
}
