// Lemmas about what is heard through a chain of doublings.
part of bar

proof fn spare_links_are_unused(bar: Bar, part: PartName, links: Int) {
  claim bar.heard_within(part, links).is_empty()
    or bar.heard_within(part, links + 1) == bar.heard_within(part, links)
  decreases links

  if links > 0 and bar.doublings.get(part) is some(link) {
    spare_links_are_unused(bar, link.source, links - 1)
  }
}
