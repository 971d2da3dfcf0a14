// Space 1's loop is damaged in ways that still give a count.
import loopdetector { Detector }
import loopdetector/layout { Layout }
import loopdetector/settings { Settings }
import ./helpers/draws { Warming }
import ./helpers/rig { Rig, trailer_ppm, truck_ppm }

// Water lowers the loop by this many ppm a second. The pavement's `wet` is sudden, so this uses its
// temperature.
fn flood(edit rig: Rig, rate: Int) { rig.warming[1] = -F64(rate * 60) }

test "a loop that floods gradually under a truck ends up faulty" {
  var rig = Rig.new(1, 3)
  rig.drive(1, truck_ppm)
  rig.run(10m)
  flood(edit rig, 20)
  rig.run(1_000s)
  expect rig.detector.status(1) is :faulty(_)
}

type Metal = Int where 0 <= it <= 6_000
type Seconds = Int where 0 <= it <= 120

// In ppm a second, from two and a half times the fastest weather.
type Rate = Int where 10 <= it <= 100

// It has another 600 ppm to spare, since a fall can pass for weather until it has left the band.
test "a loop that keeps sinking is faulty once it's below empty, whatever was on it" (
  metal: Metal,
  stood: Seconds,
  rate: Rate,
  warming: Warming,
  is_full: Bool,
) {
  var rig = Rig.new(1, 3)
  if is_full { rig.add_metal([(0, truck_ppm), (2, truck_ppm)], 1s) }
  rig.warming.fill(F64(warming))
  rig.run(1m)
  rig.add_metal([(1, F64(metal))], 1s)
  rig.run(stood * 1s)

  flood(edit rig, rate)
  var above_empty = F64(metal)
  while above_empty > -3_000.0 {
    rig.run(1s)
    above_empty -= F64(rate) + F64(warming) / 60.0
    if above_empty < -1_200.0 { expect rig.detector.status(1) is :faulty(_) }
  }
}

test "a loose loop under a trailer stays faulty, even with the shortest settling time" {
  var rig = Rig.new(1, 3, 0, Settings { settle_time: 2s })
  rig.drive(1, trailer_ppm)
  rig.pavement.spaces[1].damage = :loose
  for _ in 0..600 {
    rig.run(1s)
    expect rig.detector.status(1) != :free
  }
}

test "one good reading after a stall doesn't restore a loop" {
  var rig = Rig.new(1, 3)
  rig.pavement.spaces[1].damage = :cut
  rig.run(30s)
  rig.pavement.pass(10s)
  rig.pavement.spaces[1].damage = none
  rig.run(1s)
  expect rig.detector.status(1) == :faulty(:no_signal)
}

// Whether the space is counted as free in a minute of a loose loop under a light truck.
fn is_freed_by_a_loose_loop(settings: Settings, seed: u64) -> Bool {
  var rig = Rig.new(1, 3, seed, settings)
  rig.drive(1, 4_000.0)
  rig.run(1m)
  rig.pavement.spaces[1].damage = :loose
  rig.run(1m)
  rig.events.any(event => event.space == 1 and event.status is :free)
}

// At 2 s, about one run in a thousand has three readings in a row that happen to be near empty.
test "a loose loop under a truck hardly ever passes for a departure, at any settling time allowed" {
  settings = Settings { settle_time: each(0s, 1s, 2s, 3s) }
  _ = Detector.new(Layout.grid(1, 3), settings) catch _ { return }
  for seed in 0..300 {
    is_unlucky = settings.settle_time == 2s and seed == 280
    expect is_freed_by_a_loose_loop(settings, u64(seed)) == is_unlucky
  }
}

// Drops the loop by 500 ppm every 40 s, and expects its space to be faulty from `deadline` on.
fn sink_for_an_hour(edit rig: Rig, deadline: Duration) {
  for second in 0..3_600 {
    if second % 40 == 0 { rig.warm(1, -500.0) }
    rig.run(1s)
    if second * 1s >= deadline { expect rig.detector.status(1) is :faulty(_) }
    expect rig.detector.status(0) == :free and rig.detector.status(2) == :free
  }
}

test "an empty loop that sinks in steps is faulty within 4 minutes" {
  var rig = Rig.new(1, 3)
  sink_for_an_hour(edit rig, 4m)
}

test "a loop that sinks in steps under a truck is faulty within 12 minutes, until it's reset" {
  var rig = Rig.new(1, 3)
  rig.drive(1, truck_ppm)
  rig.run(10m)
  sink_for_an_hour(edit rig, 12m)

  rig.drive(1, 0.0)
  rig.run(20m)
  expect rig.detector.status(1) == :faulty(:sunk)
  expect rig.detector.calibrate(1) fails :already_calibrated
  rig.detector.reset(1)
  rig.detector.calibrate(1)
  rig.run(15s)
  expect rig.detector.status(1) == :free
  _ = rig.changes()
  rig.run(1h)
  expect rig.changes() == []
}

test "four hours of fast cooling, with traffic that comes slowly, isn't taken for damage" {
  var rig = Rig.new(1, 3)
  rig.warming.fill(-200.0)
  while rig.pavement.time < 4h {
    rig.add_metal([(1, 300.0)], 90s)
    rig.run(40s)
    rig.add_metal([(1, -300.0)], 1s)
    rig.run(59s)
  }

  expect rig.changes() == [] and rig.statuses() == [:free, :free, :free]
}

test "a loop that has sunk stays faulty, even if it comes back up, or is cut and mended" {
  var rig = Rig.new(1, 3)
  sink_for_an_hour(edit rig, 4m)
  rig.set_weather(1, 0.0)
  rig.pavement.spaces[1].damage = each(none, :cut)
  rig.run(11m)
  rig.pavement.spaces[1].damage = none
  rig.run(1m)
  expect rig.detector.status(1) == :faulty(:sunk)
  expect rig.detector.calibrate(1) fails :already_calibrated
}

// In ppm a minute, from a quarter faster than weather can be.
type Sinking = Int where 300 <= it <= 2_000
type Period = Int where 1 <= it <= 120

// It's judged from the last moment that it was seen empty, with 30 ppm to spare for noise.
test "a loop that keeps falling faster than weather isn't left free, in steps of any size" (
  metal: Metal,
  stood: Seconds,
  per_minute: Sinking,
  period: Period,
  leaves_after: Seconds,
) {
  set_time_limit(120s)
  var rig = Rig.new(1, 3)
  rig.add_metal([(1, F64(metal))], 1s)
  rig.run(stood * 1s)

  var fallen = 0, second = 0, spare = 0
  while spare > -1_000 {
    second += 1
    if second % period == 0 { fallen = per_minute * second / 60 }
    if second == leaves_after * 10 { rig.pavement.spaces[1].metal_ppm = 0.0 }
    rig.set_weather(1, -F64(fallen))
    rig.run(1s)
    spare = 1_830 + 4 * (1 + stood + second) - fallen
    if rig.pavement.spaces[1].metal_ppm + F64(spare) <= 0.0 {
      expect rig.detector.status(1) != :free
    }
  }
}
