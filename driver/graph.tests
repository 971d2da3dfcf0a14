import ./helpers { SmallSpace, small_lot }

test "each pair counts once, in both directions" (pairs: List<(SmallSpace, SmallSpace)>) {
  layout = small_lot(pairs)
  graph = Graph.new(layout)
  expect graph.size() == 12
  for a in 0..12 {
    for b in 0..12 {
      is_listed = layout.adjacent.has((a, b)) or layout.adjacent.has((b, a))
      expect graph.neighbors(a).count(space => space == b) == Int(is_listed)
    }
  }
}
