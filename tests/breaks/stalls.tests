// A scan hangs partway, and the world goes on meanwhile.
import loopdetector/status { Event }
import ../helpers/rig { Rig, truck_ppm }
import ../helpers/stalling_card { Stall, last_place, scan_through }

// A scan of a row of three makes twelve calls that can take time. A stall comes after this many of
// them: the first group is measured in the fifth, and the second in the tenth.
type Place = Int where 0 <= it <= 12

// With no metal, the middle space stays empty.
fn row_of_three(metal: F64) -> Rig {
  var rig = Rig.new(1, 3)
  if metal > 0.0 { rig.park(1, metal) } else { rig.run(10m) }
  rig
}

test "a car stands through a stall in which the lot cools and the traffic leaves" {
  var rig = row_of_three(850.0)
  rig.add_metal([(1, 300.0)], 1s)
  rig.run(10m)
  stall = Stall { time: 60s, warming_ppm: -230.0, additions: [(1, -300.0)] }
  scan_through(edit rig, stall, each(0..=12))
  rig.run(10m)
  expect rig.changes() == []

  rig.drive(1, 0.0, 1s)
  rig.run(1m)
  expect rig.changes() == [(1, :departed)]
}

test "what came and went in a stall is reported once" {
  var rig = row_of_three(truck_ppm)
  stall = Stall { time: each(20s, 60s), additions: [(0, truck_ppm), (1, -truck_ppm)] }
  scan_through(edit rig, stall, each(0..=12))
  rig.run(14s)
  expect rig.changes() == [(0, :arrived), (1, :departed)]
  rig.run(10m)
  expect rig.changes() == []
}

// A scan that takes this long, and then a second before the next.
fn scan_slowly(edit rig: Rig, time: Duration, place: Place) {
  scan_through(edit rig, Stall { time: time - rig.detector.scan_time() }, place)
  rig.pavement.pass(rig.detector.scan_time())
}

test "a card whose every scan takes 2 s, or 20, sees a truck in and out" {
  var rig = row_of_three(0.0)
  time = each(2s, 20s)
  place = each(0..=12)
  for metal in [0.0, truck_ppm, 0.0] {
    rig.pavement.spaces[1].metal_ppm = metal
    for _ in 0..15m / (time + 1s) { scan_slowly(edit rig, time, place) }
  }

  expect rig.changes() == [(1, :arrived), (1, :departed)]
}

// These two would fail if a scan's overrun were allowed for again in the next scan.
test "a slow card still sees the slowest crawls out" {
  (ppm, seconds) = each((700.0, 80), (1_200.0, 200))
  var rig = row_of_three(ppm)
  place = each(0, 7, 12)
  for second in 0..600 by 3 {
    rig.pavement.spaces[1].metal_ppm = ppm * F64(max(seconds - second, 0)) / F64(seconds)
    scan_slowly(edit rig, 2s, place)
  }

  expect rig.changes() == [(1, :departed)]
}

test "a slow card still finds a loop that sinks only a quarter faster than weather" {
  var rig = row_of_three(0.0)
  place = each(0, 7, 12)
  for second in 0..1_900 by 3 {
    if second % 30 == 0 { rig.set_weather(1, -5.0 * F64(second)) }
    scan_slowly(edit rig, 2s, place)
  }

  expect rig.detector.status(1) is :faulty(_)
}

test "a stall of 80 s loses every calibration" {
  var rig = row_of_three(each(0.0, truck_ppm))
  scan_through(edit rig, Stall { time: 80s }, each(0..=12))
  rig.run(1s)
  expect rig.statuses() == List.filled(3, :faulty(:uncalibrated))
}

test "a stall in the scan that finds a loop mended doesn't count as steady time" {
  var rig = row_of_three(0.0)
  rig.pavement.spaces[1].damage = :cut
  rig.run(30s)
  rig.pavement.spaces[1].damage = none
  scan_through(edit rig, Stall { time: 10s }, 0)
  rig.run(8s)
  expect rig.detector.status(1) == :faulty(:no_signal)
  rig.run(1s)
  expect rig.detector.status(1) == :free
}

test "a weak remainder that's just settling stands through a stall in which the lot cools" {
  var rig = row_of_three(1_200.0)
  rig.add_metal([(1, -750.0)], 1s)
  rig.run(each(0..5) * 1s)
  scan_through(edit rig, Stall { time: 22s, warming_ppm: -85.0 }, each(0..=12))
  rig.run(10m)
  expect rig.changes() == []
}

type Seconds = Int where 1 <= it <= 80
type Pause = Int where 0 <= it <= 40

// The weather and the traffic are at their limits, where they're likeliest to do harm.
const weathers = [-4.0, 0.0, 4.0]  // in ppm a second
const traffic_ppm = 300.0

table Load | ppm: F64 {
  nothing  | 0.0
  small    | 650.0
  car      | 850.0
  van      | 1_500.0
  truck    | truck_ppm
}

fn lot_in_traffic(load: Load, is_busy: Bool) -> Rig {
  var rig = row_of_three(load.ppm)
  if is_busy { rig.add_metal([(1, traffic_ppm)], 1s) }
  rig.run(10m)
  rig
}

// A stall in which the traffic leaves, or else comes.
fn stall_of(seconds: Int, weather: F64, was_busy: Bool) -> Stall {
  Stall {
    time: seconds * 1s,
    warming_ppm: F64(seconds) * weather,
    additions: [(1, if was_busy { -traffic_ppm } else { traffic_ppm })],
  }
}

// Each stall is followed by a while in which the scans are on time.
type Stalls = List<(Seconds, Place, Pause)> where it.size <= 6

test "nothing comes or goes because of stalls, wherever they fall" (load: Load, stalls: Stalls) {
  set_time_limit(120s)
  start = lot_in_traffic(load, true)
  for weather in weathers {
    // Traffic that comes as the lot warms can take an empty space, as LIMITS.md says.
    if load is :nothing and weather > 0.0 { continue }
    var rig = copy start
    for done, (seconds, place, pause) in stalls {
      scan_through(edit rig, stall_of(seconds, weather, done % 2 == 0), place)
      rig.run(pause * 1s)
    }

    rig.run(2m)
    for event in rig.events {
      expect event.status is :faulty(_) or event.status == start.detector.status(event.space)
    }
  }
}

const arrival = Event { space: 1, change: :arrived, status: :occupied }

// With no noise, a lot reads alike whenever the stall comes.
fn compare_stalls(start: Rig, stall: Stall) {
  var between = copy start
  between.pavement.noise_ppm = 0.0
  between.run(1m)
  quiet = copy between
  stall.happen(edit between.pavement)
  between.run(2m)
  for place in 0..=12 {
    var inside = copy quiet
    scan_through(edit inside, stall, place)
    inside.run(2m)

    // It may do better. A stall's warming can show up a car that leaving traffic would have hidden.
    if between.events == [] and between.pavement.spaces[1].metal_ppm == Load.car.ppm {
      if quiet.detector.status(1) is :free and inside.events == [arrival] { continue }
    }

    expect (place, inside.statuses()) == (place, between.statuses())
    if between.events.all(event => event.change != :failed) {
      expect inside.events == between.events
    }
  }
}

test "a stall inside a scan is reported as the same one between two scans is" (
  from: Load,
  to: Load,
  was_busy: Bool,
  seconds: Seconds,
) {
  set_time_limit(120s)
  start = lot_in_traffic(from, was_busy)
  for weather in weathers {
    var stall = stall_of(seconds, weather, was_busy)
    stall.additions.push((1, to.ppm - from.ppm))
    compare_stalls(start, stall)
  }
}

test "the longest stall that keeps a calibration is the same inside a scan as between two" {
  start = lot_in_traffic(:truck, false)
  for seconds in 70..=76 {
    compare_stalls(start, Stall { time: seconds * 1s })
    compare_stalls(start, Stall {
      time: seconds * 1s,
      additions: [(0, truck_ppm), (1, -truck_ppm)],
    })
  }
}

// A tractor leaves its trailer in traffic, which then goes during a stall in which the lot cools.
fn drop_before_a_stall(trailer: F64, pause: Duration, seconds: Int, place: Place?) -> List<Event> {
  var rig = lot_in_traffic(:truck, true)
  rig.add_metal([(1, trailer - truck_ppm)], 1s)
  rig.run(pause)
  _ = rig.changes()
  stall = stall_of(seconds, -4.0, true)
  if place is some(inside) {
    scan_through(edit rig, stall, inside)
  } else {
    stall.happen(edit rig.pavement)
  }

  rig.run(5m)
  rig.events
}

test "a weak trailer that has just been dropped stands through a stall, as it would with none" {
  events = drop_before_a_stall(850.0, 10s, each(0, 60), each(none, 0, 12))
  expect events.map(event => event.change) == [:trailer_dropped]
}

// Generated stalls found that the gap only showed in the next scan, when the fall had been read.
test "a trailer that has just been dropped stands through a stall that's barely a gap" {
  events = drop_before_a_stall(750.0, 1s, each(23..=26), each(none, 0, 12))
  expect events.map(event => event.change) == [:trailer_dropped]
}

// From LIMITS.md's 700 ppm, under which traffic alone can do it, with room for noise.
type Trailer = Int where 750 <= it <= 1_200

test "a stall never frees a trailer, however soon after it was dropped" (
  trailer: Trailer,
  pause: Pause,
  seconds: Seconds,
  place: Place?,
) {
  events = drop_before_a_stall(F64(trailer), pause * 1s, seconds, place)
  expect not events.any(event => event.space == 1 and event.status is :free)
}

// Generated breaks found this. The traffic that came in the stall hid its cooling from the
// weighing.
test "a trailer that has just been dropped stands through a stall, and the traffic that follows it" {
  (trailer, seconds, cooling) = each((750.0, 25, 64.0), (750.0, 40, 160.0), (900.0, 70, 280.0))
  var rig = lot_in_traffic(:truck, true)
  rig.add_metal([(1, trailer - truck_ppm - traffic_ppm)], 1s)
  _ = rig.changes()
  rig.run(each(0s, 5s))
  stall = Stall { time: seconds * 1s, warming_ppm: -cooling, additions: [(1, traffic_ppm)] }
  if each(none, 0, 12) is some(place) {
    scan_through(edit rig, stall, place)
  } else {
    stall.happen(edit rig.pavement)
  }

  rig.run(7s)
  rig.add_metal([(1, -traffic_ppm)], 1s)
  rig.run(5m)
  expect rig.changes() == [(1, :trailer_dropped)]

  rig.drive(1, 0.0, 1s)
  expect rig.changes() == [(1, :departed)]
}

// Generated breaks found this. The trailer is weighed in the very scan that stalled.
test "a new trailer whose loop has been calm for a while stands through a stall inside a scan" {
  var rig = lot_in_traffic(:truck, true)
  rig.add_metal([(1, 720.0 - truck_ppm)], 1s)
  rig.run(8s)
  rig.add_metal([(1, -traffic_ppm)], 1s)
  rig.run(14s)
  rig.add_metal([(1, traffic_ppm)], 1s)
  _ = rig.changes()
  scan_through(edit rig, stall_of(24, -4.0, true), each(0..=12))
  rig.run(5m)
  expect rig.changes() == [(1, :trailer_dropped)]
}

// Generated breaks found this. The cooling that the neighbors had lent made the fall seem too large
// for traffic.
test "a new trailer stands through three stalls in a row, of which only the last is a gap" {
  var rig = lot_in_traffic(:truck, true)
  rig.add_metal([(1, 750.0 - truck_ppm)], 1s)
  rig.run(each(0..4) * 1s)
  _ = rig.changes()
  scan_through(edit rig, stall_of(20, -4.0, true), 0)
  scan_through(edit rig, stall_of(20, -4.0, false), 0)
  stall_of(15, -4.0, true).happen(edit rig.pavement)
  rig.run(5m)
  expect rig.changes() == [(1, :trailer_dropped)]
}

test "a new trailer with no loop to lend it drift stands through a stall that's under a gap" {
  var rig = Rig.new(1, 1)
  rig.drive(0, truck_ppm, 1s)
  rig.run(1m)
  rig.add_metal([(0, traffic_ppm)], 1s)
  rig.run(10m)
  rig.add_metal([(0, 740.0 - truck_ppm)], 1s)
  rig.run(each(0s, 10s))
  _ = rig.changes()
  stall = Stall { time: 23s, warming_ppm: -92.0, additions: [(0, -traffic_ppm)] }
  if each(none, 0, last_place(rig)) is some(place) {
    scan_through(edit rig, stall, place)
  } else {
    stall.happen(edit rig.pavement)
  }

  rig.run(5m)
  expect rig.changes() == [(0, :trailer_dropped)]
}
