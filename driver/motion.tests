import ../settings { Settings }

const each_second = Limits.new(Settings {}, 1s)

fn at_rest() -> Motion { Motion { movement: :resting(0), still_for: 1h } }

test "a loop stops once it has held still for the settling time" {
  var motion = at_rest()
  for reading in [2_000_000, 4_950_000, 5_000_000, 5_000_000] {
    motion.observe(reading, each_second)
    expect motion.movement == :moving
  }

  motion.observe(5_000_000, each_second)
  expect motion.movement == :stopped and motion.level == 5_000_000
  motion.observe(5_001_000, each_second)
  expect motion.movement == :resting(1_000)
}

test "the fastest weather is drift, however far it goes" {
  var motion = at_rest()
  step = each(4_000, -4_000)
  for second in 1..=2_000 {
    motion.observe(second * step, each_second)
    expect motion.movement == :resting(step)
  }
}

test "a movement is a change of more than noise and weather together" {
  var still = at_rest(), moved = at_rest()
  sign = each(1, -1)
  still.observe(104_000 * sign, each_second)
  moved.observe(104_001 * sign, each_second)
  expect still.movement == :resting(4_000 * sign) and moved.movement == :moving
}

test "after a gap between scans, even a small change isn't taken for drift" {
  var motion = at_rest()
  motion.observe(50_000, Limits.new(Settings {}, 26s))
  expect motion.movement == :moving
}
