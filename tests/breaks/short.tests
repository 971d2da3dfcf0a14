// A break is short enough for each loop to carry on by itself.
import loopdetector/card { Card }
import loopdetector/layout { Layout }
import ../helpers/draws { Warming }
import ../helpers/rig { Rig, truck_ppm }

test "what came and went in a short break is reported once, whatever the card's clock shows" {
  var rig = Rig.busy()
  rig.restart(30s, each(0s, rig.pavement.time + 24h))
  rig.pavement.spaces[0].metal_ppm = 0.0
  rig.pavement.spaces[8].metal_ppm = truck_ppm
  rig.run(15s)
  expect rig.changes() == [(8, :arrived), (0, :departed)]
  rig.run(10m)
  expect rig.changes() == [] and rig.detector.status(6) == :dropped_trailer
}

fn add_everywhere(edit rig: Rig, ppm: F64) {
  for edit here in rig.pavement.spaces { here.metal_ppm += ppm }
}

fn miss_a_scan(edit rig: Rig) {
  for edit here in rig.pavement.spaces { here.damage = :cut }
  rig.run(1s)
  for edit here in rig.pavement.spaces { here.damage = none }
}

fn expect_as_it_was(edit rig: Rig, start: Rig) {
  rig.run(2m)
  expect rig.statuses() == start.statuses()
  expect rig.events.all(event => event.change is :failed | :restored)
}

test "light traffic after a restart loses nothing, and nor does a scan with no counts" {
  start = Rig.with_trucks()
  var rig = copy start
  rig.restart(each(60s, 66s, 70s, 73s, 74s, 300s))
  if each(true, false) {
    for second in 0..16 by 2 {
      add_everywhere(edit rig, if second % 4 == 0 { 200.0 } else { -200.0 })
      rig.run(2s)
    }
  } else {
    rig.run(1s)
    miss_a_scan(edit rig)
  }

  expect_as_it_was(edit rig, start)
}

test "scans that are a millisecond early or late after a restart lose nothing" {
  start = Rig.with_trucks()
  var rig = copy start
  rig.restart(72.5s)
  for jitter in [each(-1ms, 0ms, 1ms), each(-1ms, 0ms, 1ms), each(-1ms, 0ms, 1ms)] {
    rig.events.append(with Card = edit rig.pavement { rig.detector.scan() })
    rig.pavement.pass(1s + jitter - rig.detector.scan_time())
  }

  expect_as_it_was(edit rig, start)
}

test "three restarts in a row lose nothing, though each has a scan with no counts after it" {
  start = Rig.with_trucks()
  var rig = copy start
  for _ in 0..3 {
    rig.restart(70s)
    rig.run(1s)
    miss_a_scan(edit rig)
    rig.run(118s)
  }

  expect rig.statuses() == start.statuses()
  expect rig.events.all(event => event.change is :failed | :restored)
}

test "a truck that takes 20 s to go or come straight after a restart is seen" {
  var rig = Rig.with_trucks()
  rig.restart(each(60s, 73s))
  leaves = each(true, false)
  rig.add_metal([if leaves { (0, -truck_ppm) } else { (8, truck_ppm) }], 20s)
  rig.run(2m)
  expect rig.changes() == if leaves { [(0, :departed)] } else { [(8, :arrived)] }
}

test "what came and went in a restart of 70 s is reported as usual" {
  var rig = Rig.with_trucks()
  rig.restart(70s)
  rig.pavement.spaces[0].metal_ppm = 0.0
  rig.put(8, truck_ppm, 2m)
  expect rig.changes() == [(8, :arrived), (0, :departed)]
}

test "a lot that's too small to bridge a break is kept through one of 70 s" {
  var start = Rig.on(Layout.grid(1, 2))
  start.put(0, truck_ppm, 10m)
  start.events.clear()
  var rig = copy start
  rig.restart(70s)
  expect_as_it_was(edit rig, start)
}

type Seconds = Int where 1 <= it <= 73
type TrafficPpm = Int where 0 <= it <= 200
type Scan = Int where 0 <= it < 40
type Jitter = Int where 0 <= it <= 20

// The weather goes on through the break, and after it.
fn restart_in(edit rig: Rig, warming: Warming, seconds: Seconds) {
  rig.warming.fill(F64(warming))
  rig.warm_all(F64(warming * (seconds - 1)) / 60.0)
  rig.restart(seconds * 1s)
}

test "no short restart loses a space, whatever light traffic and one missed scan do after it" (
  seconds: Seconds,
  warming: Warming,
  scans: [(TrafficPpm, Jitter); 40],
  missed: Scan?,
) {
  set_time_limit(120s)
  start = Rig.with_trucks()
  var rig = copy start
  restart_in(edit rig, warming, seconds)
  for done, (traffic, jitter) in scans {
    add_everywhere(edit rig, F64(traffic))
    if done == missed { miss_a_scan(edit rig) } else { rig.run(1s) }
    add_everywhere(edit rig, -F64(traffic))
    rig.pavement.pass(jitter * 1ms)
  }

  // Traffic can take an empty space if the lot warms fast through a stall, as LIMITS.md says.
  if warming <= 120 { return expect_as_it_was(edit rig, start) }
  rig.run(2m)
  expect rig.statuses()[..7] == start.statuses()[..7] and rig.detector.counts().faulty == 0
}

type Slowness = Int where 1 <= it <= 40

// The weakest that a restart of 73 s could already tell from the fastest cooling, with 30 ppm to
// spare.
type Trailer = Int where 730 <= it <= 1_200
type Car = Int where 930 <= it <= 1_200

// Waiting longer for a loop lets more weather in, which mustn't give a wrong answer instead.
test "a vehicle that moves straight after a restart is followed rightly, or not at all" (
  seconds: Seconds,
  warming: Warming,
  slowness: Slowness,
  trailer: Trailer,
  car: Car,
) {
  set_time_limit(120s)
  var rig = Rig.with_trucks()
  restart_in(edit rig, warming, seconds)
  rig.add_metal([(0, F64(trailer) - truck_ppm), (3, -truck_ppm), (11, F64(car))], slowness * 1s)
  rig.warming.fill(0.0)
  rig.run(2m)
  expect rig.detector.status(0) is :dropped_trailer | :faulty(_)
  expect rig.detector.status(3) is :free | :faulty(_)
  expect rig.detector.status(11) is :occupied | :faulty(_)
}
