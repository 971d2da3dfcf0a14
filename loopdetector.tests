import ./pavement { Pavement }

fn refusal(settings: Settings) -> Detector { Detector.new(Layout.grid(2, 2), settings) }

test "a layout or settings that can't work are refused" {
  expect Detector.new(Layout { frequencies: [50_000], adjacent: [(0, 1)] }) fails :bad_pair(0, 1)
  expect refusal(Settings { gate: 0s }) fails :too_coarse(0)
  expect refusal(Settings { gate: 4ms }) fails :too_coarse(0)
  expect refusal(Settings { gate: 5ms }) succeeds
  expect refusal(Settings { gate: 200ms }) fails TooSlow { groups: 4, .. }
  expect refusal(Settings { truck: 1_199 }) fails :weak_truck
  expect refusal(Settings { drift_per_minute: 1_501 }) fails :fast_weather
  expect refusal(Settings { local_drift_per_minute: 241 }) fails :fast_local_drift
}

test "a settling time under 2 s is refused, and the error says so" {
  expect refusal(Settings { settle_time: each(0s, 1s, 1_999ms) }) fails :short_settle_time
  expect refusal(Settings { settle_time: 2s }) succeeds
  expect "{SetupError.short_settle_time}" == "`settle_time` has to be at least 2s"
}

test "a lot of no spaces can be scanned" with Card = Pavement.new(Layout.grid(0, 0)) {
  var detector = Detector.new(Layout.grid(0, 0))
  expect detector.scan() == []
  expect detector.counts() == Counts { free: 0, occupied: 0, faulty: 0 }
}

test "no space is free until it's calibrated" with Card = Pavement.new(Layout.grid(1, 2)) {
  var detector = Detector.new(Layout.grid(1, 2))
  expect detector.scan() == []
  expect detector.counts() == Counts { free: 0, occupied: 0, faulty: 2 }

  detector.calibrate(1)
  Card.pass(3s)
  expect detector.scan() == [Event { space: 1, change: :restored, status: :free }]
  expect detector.counts() == Counts { free: 1, occupied: 0, faulty: 1 }

  detector.reset(1)
  expect detector.scan() == [Event { space: 1, change: :failed, status: :faulty(:uncalibrated) }]
}

test "a long stall or a restarted card loses the calibration"
    with Card = Pavement.new(Layout.grid(1, 1)) {
  var detector = Detector.new(Layout.grid(1, 1))
  _ = detector.scan()
  detector.calibrate(0)
  Card.pass(3s)
  _ = detector.scan()
  expect detector.status(0) == :free

  Card.uptime.answer_next(each(0s, 2m, 100_000h))
  _ = detector.scan()
  expect detector.status(0) == :faulty(:uncalibrated)
}

test "a space that's reset and calibrated between two scans is reported as a departure"
    with Card = Pavement.new(Layout.grid(1, 1)) {
  var detector = Detector.new(Layout.grid(1, 1))
  _ = detector.scan()
  detector.calibrate(0)
  Card.spaces[0].metal_ppm = 700.0
  for _ in 0..5 {
    Card.pass(1s)
    _ = detector.scan()
  }

  expect detector.status(0) == :occupied

  detector.reset(0)
  detector.calibrate(0)
  expect detector.scan() == [Event { space: 0, change: :departed, status: :free }]
}
