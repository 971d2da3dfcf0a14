test "a grid joins each loop to those beside, behind and diagonal to it" {
  layout = Layout.grid(2, 2)
  expect layout.size() == 4
  expect layout.adjacent == [(0, 1), (0, 2), (0, 3), (1, 2), (1, 3), (2, 3)]
}

test "a grid's rows don't wrap around" {
  expect Layout.grid(1, 3).adjacent == [(0, 1), (1, 2)]
  expect not Layout.grid(2, 3).adjacent.has((2, 3))
  expect Layout.grid(each(0..4), each(0..4)).bad_pair() is none
}

test "a pair has to name two different spaces of the lot" {
  pair: (Size, Size) = each((1, 1), (0, 2), (2, 0))
  expect Layout { frequencies: [50_000, 50_000], adjacent: [(0, 1), pair] }.bad_pair() == pair
}
