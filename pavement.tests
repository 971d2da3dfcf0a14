// Times 1,000 cycles of each loop, which at 50 kHz take 20 ms, or 320,000 ticks.
fn measure(edit pavement: Pavement, spaces: [Size], gate: Duration = 25ms) -> u32? {
  with Card = edit pavement {
    for space in spaces { Card.arm(space, 1_000) }
    Card.energize(spaces)
    Card.wait(gate)
    Card.switch_off()
    Card.ticks(spaces[0])
  }
}

fn is_near(ticks: u32?, expected: Int) -> Bool {
  ticks is some(n) and (Int(n) - expected).abs() <= 4
}

test "metal and warmth both raise a loop's frequency, so its cycles take fewer ticks" {
  var pavement = Pavement.new(Layout.grid(1, 1))
  expect is_near(measure(edit pavement, [0]), 320_000)
  pavement.spaces[0] = Conditions { metal_ppm: 1_200.0 }
  expect is_near(measure(edit pavement, [0]), 319_616)
  pavement.spaces[0] = Conditions { degrees: 20.0 }
  expect is_near(measure(edit pavement, [0]), 319_616)
}

test "adjacent loops disturb each other, and others don't" {
  var pavement = Pavement.new(Layout.grid(1, 3))
  expect is_near(measure(edit pavement, [0, 2]), 320_000) and pavement.collisions == 0
  pavement.pass(1s)
  expect is_near(measure(edit pavement, [0, 1]), 319_712) and pavement.collisions == 2
}

test "a loop that has just been switched off still disturbs its neighbor" {
  var pavement = Pavement.new(Layout.grid(1, 2))
  _ = measure(edit pavement, [1])
  expect is_near(measure(edit pavement, [0]), 319_712) and pavement.collisions == 1
}

test "a loop gives no count if it's cut, or is switched off too soon" {
  var pavement = Pavement.new(Layout.grid(1, 1))
  expect measure(edit pavement, [0], 19ms) is none
  pavement.spaces[0].damage = :cut
  expect measure(edit pavement, [0]) is none
}

test "noise spreads the counts as far as it's set to" {
  var pavement = Pavement.new(Layout.grid(1, 1))
  (ppm, ticks) = each((0.0, 0), (50.0, 31))
  pavement.noise_ppm = ppm
  var counts = List<Int>()
  for _ in 0..500 { counts.push(measure(edit pavement, [0]) else 0) }
  expect (counts.max() else 0) - (counts.min() else 0) == ticks
}
