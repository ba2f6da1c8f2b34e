// Lemmas about the table of bars.
part of score

proof fn same_labels_are_listed_alike(bars: Bars, others: Bars) {
  require every label: Label { (bars.row(label) is none) == (others.row(label) is none) }
  claim bars.entries().map(row => row.0) == others.entries().map(row => row.0)

  same_members_sorted(
    bars.entries().map(row => row.0),
    others.entries().map(row => row.0),
    (a, b) => a < b,
  )
}
