// A vehicle stands in space 1, while others come and go in space 2 and in the aisle.
import loopdetector/status { Change, Status }
import ./helpers/draws { Warming }
import ./helpers/rig { Rig, trailer_ppm, truck_ppm }

// What the pavement itself lets space 1 sense of a truck in space 2.
const spill_ppm = 30.0

// How long a truck takes to come into space 2 and to go, and what it adds to space 1's loop in all.
data Visit { coming: Duration = 40s, going: Duration = 5s, ppm: F64 = 200.0 }

// A truck came to space 1, and what it has left there has stood for ten minutes.
fn lot_before_visits(metal: F64, trucks: [Size] = []) -> Rig {
  var rig = Rig.new(2, 3)
  for space in trucks { rig.drive(space, truck_ppm) }
  rig.drive(1, truck_ppm)
  rig.run(1m)
  rig.drive(1, metal)
  rig.run(10m)
  _ = rig.changes()
  rig
}

fn come(edit rig: Rig, visit: Visit) {
  rig.add_metal([(2, truck_ppm), (1, visit.ppm - spill_ppm)], visit.coming)
}

fn go(edit rig: Rig, visit: Visit) {
  rig.add_metal([(2, -truck_ppm), (1, spill_ppm - visit.ppm)], visit.going)
}

fn stand_through(edit rig: Rig, visits: Int, visit: Visit, status: Status) {
  for _ in 0..visits {
    come(edit rig, visit)
    rig.run(15m)
    go(edit rig, visit)
    rig.run(15m)
    expect rig.changes() == [(2, :arrived), (2, :departed)]
    expect rig.detector.status(1) == status
  }
}

fn leave(edit rig: Rig, metal: F64, time: Duration = 10s) {
  rig.add_metal([(1, -metal)], time)
  rig.run(1m)
  expect rig.changes() == [(1, :departed)]
  expect rig.detector.status(1) == :free
}

test "a trailer stands through visits that come slowly and go quickly, or the other way" {
  set_time_limit(120s)
  var rig = lot_before_visits(trailer_ppm)
  stand_through(edit rig, 24, each(Visit {}, Visit { coming: 5s, going: 40s }), :dropped_trailer)
  leave(edit rig, trailer_ppm)
}

test "a truck stands through visits" {
  set_time_limit(120s)
  var rig = lot_before_visits(truck_ppm)
  stand_through(edit rig, 24, Visit {}, :occupied)
  leave(edit rig, truck_ppm)
}

test "a truck stands while others pass in the aisle" {
  var rig = lot_before_visits(truck_ppm)
  for _ in 0..20 {
    rig.add_metal([(1, 150.0)], 5s)
    rig.add_metal([(1, -150.0)], 5s)
    rig.run(90s)
  }

  expect rig.changes() == []
  leave(edit rig, truck_ppm)
}

test "a trailer stands through the heaviest visits, in a full lot that's cooling" {
  set_time_limit(120s)
  var rig = lot_before_visits(trailer_ppm, trucks: [0, 3, 4, 5])
  rig.warming.fill(-2.0)
  stand_through(edit rig, 24, Visit { ppm: 300.0 }, :dropped_trailer)
  leave(edit rig, trailer_ppm)
}

test "a trailer leaves during a visit, and its space stays free when the visitor goes" {
  set_time_limit(120s)
  var rig = lot_before_visits(trailer_ppm)
  stand_through(edit rig, 23, Visit {}, :dropped_trailer)
  come(edit rig, Visit {})
  rig.run(10m)
  expect rig.changes() == [(2, :arrived)]
  leave(edit rig, trailer_ppm)
  rig.run(4m)
  go(edit rig, Visit {})
  rig.run(15m)
  expect rig.changes() == [(2, :departed)]
}

test "after many visits, a truck is seen to drop its trailer, which then crawls out" {
  set_time_limit(120s)
  var rig = lot_before_visits(truck_ppm)
  stand_through(edit rig, 24, Visit {}, :occupied)
  rig.drive(1, trailer_ppm)
  rig.run(5m)
  expect rig.changes() == [(1, :trailer_dropped)]
  leave(edit rig, trailer_ppm, 90s)
}

// Other vehicles come to add `ppm` to space 1's loop, which takes `seconds`, and then they pause.
// The slowest of them pass for weather, and the busiest never let the loop be still.
data Passing { ppm: TrafficPpm, seconds: Seconds, pause: Pause }

type TrafficPpm = Int where 0 <= it <= 300
type Seconds = Int where 1 <= it <= 120
type Pause = Int where 0 <= it <= 120
type Traffic = List<Passing> where 2 <= it.size <= 5

table Vehicle | ppm: F64    | status: Status {
  small_car   | 650.0       | :occupied
  trailer     | trailer_ppm | :dropped_trailer
  truck       | truck_ppm   | :occupied
}

// Repeats the traffic for half an hour, so that any error that it leaves adds up.
fn endure(edit rig: Rig, traffic: [Passing]) {
  end = rig.pavement.time + 30m
  var added = 0
  while rig.pavement.time < end {
    for Passing { ppm, seconds, pause } in traffic {
      rig.add_metal([(1, F64(ppm - added))], seconds * 1s)
      rig.run(pause * 1s)
      added = ppm
    }
  }
}

test "a vehicle stands through any traffic, and is then seen to leave" (
  vehicle: Vehicle,
  traffic: Traffic,
  warming: Warming,
  is_full: Bool,
) {
  set_time_limit(120s)
  var rig = Rig.new(1, 3)

  // The neighbors' own 60 ppm would take the traffic past its limit, so it goes into the baseline.
  if is_full { rig.add_metal([(0, truck_ppm), (2, truck_ppm)], 1s) }
  rig.run(1m)
  if vehicle is :trailer { rig.drive(1, truck_ppm) }
  rig.drive(1, vehicle.ppm, 5s)
  rig.run(1m)
  _ = rig.changes()

  rig.warming.fill(F64(warming))
  endure(edit rig, traffic)
  expect rig.changes() == []
  expect rig.detector.status(1) == vehicle.status
  leave(edit rig, vehicle.ppm)
}

test "an empty space stays free through any traffic, and then sees a truck in and out" (
  traffic: Traffic,
) {
  set_time_limit(120s)
  var rig = Rig.new(1, 3)
  endure(edit rig, traffic)
  expect rig.changes() == []

  rig.add_metal([(1, truck_ppm)], 10s)
  rig.run(1m)
  expect rig.changes() == [(1, :arrived)]
  leave(edit rig, truck_ppm)
}

// Trucks pass so closely that the loop is never still, while its own metal changes evenly.
fn drive_in_a_stream(edit rig: Rig, change: F64, seconds: Int) {
  for second in 0..600 {
    own = if second < seconds { change / F64(seconds) } else { 0.0 }
    rig.add_metal([(1, own + if second % 4 < 2 { 150.0 } else { -150.0 })], 1s)
  }
}

test "traffic that never stops hides no event, and adds none" {
  var rig = Rig.new(1, 3)
  rig.scans_per_second = each(1, 10)
  seconds = each(1, 20, 90)
  drive_in_a_stream(edit rig, truck_ppm, seconds)
  expect rig.changes() == [(1, :arrived)]
  drive_in_a_stream(edit rig, trailer_ppm - truck_ppm, seconds)
  expect rig.changes() == [(1, :trailer_dropped)]
  drive_in_a_stream(edit rig, -trailer_ppm, seconds)
  expect rig.changes() == [(1, :departed)]
}

test "a trailer that crawls out among passing trucks departs once" {
  var rig = lot_before_visits(trailer_ppm)
  offset = each(0..20)
  for second in 0..200 {
    phase = (second + offset) % 20
    aisle = if phase < 5 { 60.0 } else if phase < 10 { -60.0 } else { 0.0 }
    own = if 20 <= second < 110 { -trailer_ppm / 90.0 } else { 0.0 }
    rig.add_metal([(1, own + if second + offset < 20 { 0.0 } else { aisle })], 1s)
  }

  expect rig.changes() == [(1, :departed)]
}

test "slow crawls are still seen out" {
  (ppm, time) = each((700.0, 80s), (1_200.0, 200s), (1_500.0, 4m), (truck_ppm, 12m))
  var rig = Rig.new(1, 3)
  rig.drive(1, ppm, 1s)
  rig.run(10m)
  expect rig.changes() == [(1, :arrived)]
  leave(edit rig, ppm, time)
}

// The status of a trailer's space after it has left in equal steps, five minutes apart.
fn after_leaving_in(steps: Int) -> Status {
  var rig = lot_before_visits(trailer_ppm)
  for _ in 0..steps {
    rig.add_metal([(1, -trailer_ppm / F64(steps))], 2s)
    rig.run(5m)
  }

  rig.detector.status(1)
}

// Steps of 300 ppm could be traffic, which came as slowly as the weather cooled.
test after_leaving_in {
  3 => :free
  4 => :dropped_trailer
}

test "a vehicle that comes in steps as small as traffic's still takes the space" {
  var rig = Rig.new(1, 3)
  pause = each(10s, 1m, 5m)
  for _ in 0..4 {
    rig.add_metal([(1, 300.0)], 2s)
    rig.run(pause)
  }

  expect rig.changes() == [(1, :arrived)]
}
