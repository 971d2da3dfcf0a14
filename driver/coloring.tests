import ../layout { Layout }
import ./helpers { SmallSpace, small_lot }

fn colors_needed(layout: Layout) -> Int { Set.of(color(Graph.new(layout))).size }

test "adjacent loops get different colors" (pairs: List<(SmallSpace, SmallSpace)>) {
  layout = small_lot(pairs)
  colors = color(Graph.new(layout))
  expect colors.size == 12
  expect layout.adjacent.all(((a, b)) => colors[a] != colors[b])
}

test "ordinary lots get the fewest colors possible" {
  expect colors_needed(Layout.grid(0, 0)) == 0
  expect colors_needed(Layout.grid(1, 1)) == 1
  expect colors_needed(Layout.grid(1, 40)) == 2
  expect colors_needed(Layout.grid(each(2, 3, 10), each(2, 7, 30))) == 4
}

test "a numbering that would cost a greedy coloring six colors takes two" {
  var pairs = List<(SmallSpace, SmallSpace)>()
  for even in 0..12 by 2 {
    for odd in 1..12 by 2 {
      if odd != even + 1 { pairs.push((even, odd)) }
    }
  }

  expect colors_needed(small_lot(pairs)) == 2
}
