// Things that happen at a truck stop, from the pavement to the attendant's count.
import loopdetector/status { Counts }
import ./helpers/rig { Rig, trailer_ppm, truck_ppm }

test "a truck arrives, drops its trailer, collects it and leaves" {
  var rig = Rig.new(1, 3)
  rig.drive(1, truck_ppm)
  expect rig.changes() == [(1, :arrived)]

  rig.drive(1, trailer_ppm)
  rig.run(1m)
  expect rig.changes() == [(1, :trailer_dropped)]
  expect rig.detector.counts() == Counts { free: 2, occupied: 1, faulty: 0 }

  rig.drive(1, truck_ppm)
  rig.drive(1, 0.0)
  expect rig.changes() == [(1, :trailer_collected), (1, :departed)]
}

test "a truck is seen in and out, at any speed from a jump to a five-minute crawl, in a cloudburst" {
  var rig = Rig.new(1, 3)
  rig.warming.fill(each(-180.0, 0.0, 180.0))
  time = each(1s, 1m, 5m)
  rig.drive(1, truck_ppm, time)
  rig.drive(1, 0.0, time)
  expect rig.changes() == [(1, :arrived), (1, :departed)]
}

// The night moves a loop by up to nearly twice a trailer's signal.
test "nothing is forgotten in a cold night, with empty neighbors or in a full lot" {
  set_time_limit(120s)
  var rig = Rig.new(1, 3)
  rig.drive(0, truck_ppm)
  rig.drive(1, truck_ppm)
  rig.drive(1, trailer_ppm)
  rig.drive(2, each(0.0, truck_ppm))
  rig.run(1m)
  _ = rig.changes()

  rig.warming = [-1.8, -2.4, -3.0]
  rig.run(12h)
  expect rig.changes() == []

  rig.drive(0, 0.0)
  rig.drive(1, 0.0)
  expect rig.changes() == [(0, :departed), (1, :departed)]
}

test "sun or rain on the neighbors alone doesn't lose a sheltered trailer" {
  var rig = Rig.new(1, 3)
  rig.drive(1, truck_ppm)
  rate = each(-180.0, 180.0)
  rig.warming = [rate, 0.0, rate]
  rig.run(10m)
  rig.drive(1, trailer_ppm)
  rig.run(1m)
  expect rig.statuses() == [:free, :dropped_trailer, :free]
  rig.drive(1, 0.0)
  expect rig.statuses() == [:free, :free, :free]
}

test "an empty space stays free between eight trucks" {
  var rig = Rig.new(3, 3)
  for metal in [truck_ppm, 0.0] {
    for space in 0..9 {
      if space != 4 { rig.drive(space, metal) }
    }
  }

  expect rig.events.size == 16 and rig.events.all(event => event.space != 4)
}

test "a lot of a thousand spaces fills and empties at once, with some loops cut" {
  set_time_limit(120s)
  var rig = Rig.new(20, 50)
  for space, edit here in rig.pavement.spaces {
    if space % 100 == 0 { here.damage = :cut } else { here.metal_ppm = truck_ppm }
  }

  rig.run(1s)
  expect rig.detector.counts() == Counts { free: 0, occupied: 990, faulty: 10 }
  rig.run(1m)
  for edit here in rig.pavement.spaces { here.metal_ppm = 0.0 }
  rig.run(4s)
  expect rig.detector.counts() == Counts { free: 990, occupied: 0, faulty: 10 }
}

test "a car that backs most of the way out to straighten up is seen to come back" {
  var rig = Rig.new(1, 3)
  rig.drive(1, 800.0, 2s)
  rig.run(1m)
  rig.drive(1, 370.0, 2s)
  rig.drive(1, 800.0, 2s)
  expect rig.changes() == [(1, :arrived), (1, :departed), (1, :arrived)]
}

type Metal = Int where 700 <= it <= 1_500
type Remainder = Int where 0 <= it < 400
type Seconds = Int where 1 <= it <= 10
type Pause = Int where 0 <= it <= 20

// Anything less than 400 ppm on top of the remainder could be traffic, noise and weather.
test "a vehicle takes the space, whatever the last one has only just left on the loop" (
  first: Metal,
  remainder: Remainder,
  pause: Pause,
  second: Metal,
  seconds: Seconds,
) {
  metal = F64(max(second, remainder + 400 + 4 * seconds))
  var rig = Rig.new(1, 3)
  rig.drive(1, F64(first), 1s)
  rig.run(1m)
  rig.add_metal([(1, F64(remainder - first))], seconds * 1s)
  rig.run(pause * 1s)
  rig.drive(1, metal, seconds * 1s)
  rig.run(2m)
  expect rig.detector.status(1) == :occupied

  rig.drive(1, 0.0, 1s)
  expect rig.detector.status(1) == :free
}
