import ../settings { Settings }

const each_second = Limits.new(Settings {}, 1s)

// Runs one scan a second with the same reading, and the same drift lent by the neighbors.
fn Tracker.hold(edit self, ppm: Int, seconds: Int, lent: Ppb? = 0) {
  for _ in 0..seconds {
    @observe(ppm * 1_000, each_second)
    @update(lent, each_second)
  }
}

fn Tracker.go_blind(edit self, seconds: Int, lent: Ppb?) {
  for _ in 0..seconds {
    @miss(each_second)
    @update(lent, each_second)
  }
}

fn parked(ppm: Int) -> Tracker {
  var tracker = Tracker.new()
  tracker.hold(0, 5)
  tracker.hold(ppm, 10)
  tracker
}

test "a space is taken in one scan, and given up after the settling time" {
  var tracker = parked(0)
  tracker.hold(600, 1)
  expect tracker.contents == :vehicle
  tracker.hold(0, 3)
  expect tracker.contents == :vehicle
  tracker.hold(0, 1)
  expect tracker.contents == :empty
}

test "a signal between the two thresholds changes nothing" {
  expect parked(590).contents == :empty
  var tracker = parked(1_000)
  tracker.hold(400, 10)
  expect tracker.contents == :vehicle
  tracker.hold(0, 10)
  expect tracker.contents == :empty
}

test "no borrowed drift frees a space, at rest or through a fault, however wrong it is" {
  var tracker = parked(each(700, 1_200))
  ppm = tracker.motion.level / 1_000
  lent = each(4_000, -4_000, 1_000_000)
  tracker.hold(ppm, 2_000, lent)
  expect tracker.contents == :vehicle
  tracker.go_blind(300, lent)
  tracker.hold(ppm, 100, lent)
  expect tracker.contents == :vehicle
}

test "neighbors in other weather neither hide a departure nor invent one" {
  var tracker = parked(2_000)
  tracker.hold(2_000, 2_000, each(4_000, -4_000))
  tracker.hold(800, 10)
  expect tracker.contents == :vehicle
  tracker.hold(0, 10)
  expect tracker.contents == :empty
}

test "a hundred outages in cooling weather don't wear a load away" {
  var tracker = parked(1_200)
  for outage in 1..=100 {
    tracker.go_blind(50, none)
    tracker.hold(1_200 - outage * 200, 10, none)
    expect tracker.contents == :vehicle and not tracker.is_lost(each_second)
  }

  expect tracker.load == 1_200_000
}

test "a truck becomes a trailer when its tractor has been gone a while, until one comes back" {
  var tracker = parked(6_000)
  tracker.hold(1_200, 30)
  expect tracker.contents == :truck
  tracker.hold(1_200, 1)
  expect tracker.contents == :trailer
  tracker.hold(5_000, 10)
  expect tracker.contents == :truck
}

test "a car isn't a trailer, and nor is a light truck that shifts a little" {
  var car = parked(1_200), truck = parked(3_000)
  car.hold(1_200, 100)
  truck.hold(2_500, 100)
  expect car.contents == :vehicle and truck.contents == :truck
}

// Generated traffic found a loose loop that gave four such readings in a row.
test "a car isn't a trailer after its loop reads like a truck for a moment" {
  var tracker = parked(1_500)
  tracker.hold(5_000, 4)
  tracker.hold(1_500, 100)
  expect tracker.contents == :vehicle
}

test "a baseline lasts 75 seconds on its own, and ten minutes on borrowed drift" {
  var tracker = parked(0)
  lent: Ppb? = each(none, 0)
  tracker.go_blind(if lent is none { 75 } else { 600 }, lent)
  expect not tracker.is_lost(each_second)
  tracker.go_blind(1, lent)
  expect tracker.is_lost(each_second)
}

// This is where the law about traffic in proved.stet starts from.
test "a vehicle is parked 30 s after its move, or 90 s after a fall that traffic follows" {
  var tracker = parked(6_000)
  tracker.hold(6_000, 21)
  expect tracker.band.course == :standing and tracker.doubt.of_baseline == 0
  expect tracker.band.low == 6_000_000 and tracker.band.high == 6_000_000

  tracker.hold(1_200, 1)
  for second in 1..=90 {
    expect tracker.band.course == :falling
    tracker.hold(1_200 + second % 2 * 300, 1)
  }

  expect tracker.band.course == :standing and tracker.contents == :trailer
}

test "the smallest car isn't lost when a neighbor leaves just after it has come" {
  var tracker = parked(300)
  tracker.hold(300, 1_000)
  tracker.hold(900, each(1, 10, 29, 60))
  tracker.hold(600, 1_000)
  expect tracker.contents == :vehicle
  tracker.hold(0, 4)
  expect tracker.contents == :empty
}

test "the smallest car isn't lost if the weather is cooling its loop as a neighbor leaves" {
  var tracker = parked(300)
  tracker.hold(300, 1_000)
  for second in 0..100 {
    tracker.hold(900 - second * 4 - if second < 20 { 0 } else { 300 }, 1, -4_000)
    expect tracker.contents == :vehicle
  }
}

// Generated traffic found a loose loop that began like the smallest car, as the weather warmed.
test "an erratic loop is empty again even if it settles from below" {
  var tracker = parked(0)
  for ppm in [610, 4_000, -400] { tracker.hold(ppm, 1) }
  tracker.hold(40, 4)
  expect tracker.contents == :empty
}

test "once a vehicle has gone, the baseline doesn't follow a loop that sinks" {
  var tracker = parked(1_200)
  tracker.hold(0, 100)
  tracker.hold(-500, 10)
  expect tracker.baseline == 0
}

test "traffic that changes during each of a hundred outages doesn't wear a load away" {
  var tracker = parked(1_200)
  tracker.hold(1_200, 100)
  for outage in 1..=100 {
    tracker.hold(1_500 - (outage - 1) * 200, 100)
    tracker.go_blind(50, -4_000)
    tracker.hold(1_200 - outage * 200, 10)
    expect tracker.contents == :vehicle and tracker.load == 1_200_000
  }
}

test "a crawl is seen out with the shortest settling time" {
  limits = Limits.new(Settings { settle_time: 2s }, 1s)
  var tracker = parked(1_200)
  tracker.hold(1_200, 100)
  for second in 1..=160 {
    tracker.observe(max(1_200_000 - second * 8_000, 0), limits)
    tracker.update(0, limits)
  }

  expect tracker.contents == :empty
}

// Whatever is left may be a part of a vehicle, such as a high trailer's.
test "a weak remainder isn't lost when its loop cools just after the move, and the neighbors don't" {
  var tracker = parked(1_200)
  tracker.hold(1_200, 100)
  remainder = each(400, 450, 599)
  tracker.hold(remainder, 4)
  lent = each(0, 4_000)
  for second in 1..=100 {
    tracker.hold(remainder - second * 4, 1, lent)
    expect tracker.contents == :vehicle
  }
}

// Traffic keeps the baseline from being corrected, while the neighbors cool 30 ppm a minute slower.
test "a car isn't lost in an outage that follows minutes of traffic in a cloudburst" {
  var tracker = parked(800)
  tracker.hold(800, 100)
  tracker.hold(1_100, 1_000)
  for second in 1..=400 {
    passing = if second % 2 == 0 and second < 290 { 150_000 } else { 0 }
    if 290 <= second < 350 {
      tracker.miss(each_second)
    } else {
      tracker.observe(800_000 + passing - second * 3_500, each_second)
    }

    tracker.update(-3_000, each_second)
    expect tracker.contents == :vehicle
  }

  expect tracker.load == 800_000
}

// Changes the reading evenly, and then holds it for two minutes.
fn Tracker.crawl(edit self, from: Int, to: Int, seconds: Int, limits: Limits = each_second) {
  for second in 1..=seconds + 120 {
    @observe((from + (to - from) * min(second, seconds) / seconds) * 1_000, limits)
    @update(0, limits)
  }
}

// A generated rush found this and the next: the end of one move cut the next one in two.
test "a car is seen to come, however soon after the last vehicle left" {
  var tracker = parked(1_200)
  tracker.hold(1_200, 100)
  tracker.hold(0, each(4..40))
  if each(true, false) {
    tracker.crawl(0, 750, 30)
  } else {
    tracker.hold(300, 60)
    tracker.hold(650, 1)
  }

  expect tracker.contents == :vehicle
}

test "a car is seen to leave, however soon after it came" {
  var tracker = parked(650)
  tracker.hold(650, each(0..30))
  tracker.crawl(650, 0, 15)
  expect tracker.contents == :empty
}

// A generated rush found a crawl whose last steps were each too small to count as a fall.
test "a crawl is seen out if its last steps are small, and each is weighed" {
  limits = Limits.new(Settings { settle_time: 2s }, 2s)
  var tracker = parked(1_200)
  tracker.hold(1_200, 100)
  for step in [420, 325, 230, 135, 40] {
    for noise in [-10, 0] {
      tracker.observe((step + noise) * 1_000, limits)
      tracker.update(0, limits)
    }
  }

  expect tracker.contents == :empty
}
