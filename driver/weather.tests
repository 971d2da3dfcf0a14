import ../layout { Layout }
import ./helpers { SmallSpace, small_lot }

// The estimate for the second space in a row of four.
fn second_of(samples: [Sample]) -> Ppb? {
  drift_at(1, samples, Graph.new(Layout.grid(1, 4)), across_lot(samples))
}

test second_of {
  [:empty(10), :empty(1), :empty(30), :empty(99)]   => 1
  [:empty(10), :covered(1), :empty(30), :empty(99)] => 20
  [:empty(10), :unknown, :covered(30), :empty(99)]  => 10
  [:covered(10), :covered(1), :unknown, :empty(99)] => 1
  [:covered(10), :unknown, :unknown, :empty(90)]    => 10
  [:unknown, :unknown, :unknown, :covered(90)]      => 90
  [:unknown, :unknown, :unknown, :unknown]          => none
}

// The plain version, which searches the layout's pairs.
fn plain_drift(space: Size, layout: Layout, own: [i16?], is_empty: [Bool]) -> Int? {
  var nearby = List<Int>(), adjacent = List<Int>(), everywhere = List<Int>()
  for other in 0..12 {
    drift = own[other] else continue
    everywhere.push(drift)
    is_adjacent = layout.adjacent.has((space, other)) or layout.adjacent.has((other, space))
    if is_adjacent { adjacent.push(drift) }
    if is_adjacent and is_empty[other] { nearby.push(drift) }
  }

  if own[space] is some(drift) and (is_empty[space] or nearby.is_empty()) { return Int(drift) }
  if not nearby.is_empty() { return nearby.sum() / nearby.size }
  if not adjacent.is_empty() { return adjacent.sum() / adjacent.size }
  if everywhere.is_empty() { none } else { everywhere.sum() / everywhere.size }
}

test "agrees with the plain version" (
  pairs: List<(SmallSpace, SmallSpace)>,
  own: [i16?; 12],
  is_empty: [Bool; 12],
) {
  layout = small_lot(pairs)
  samples = List<Sample>.filled_by(12, space => {
    drift = own[space] else return :unknown
    if is_empty[space] { :empty(drift) } else { :covered(drift) }
  })

  for space in 0..12 {
    estimate = drift_at(space, samples, Graph.new(layout), across_lot(samples))
    expect estimate == plain_drift(space, layout, own, is_empty)
  }
}
