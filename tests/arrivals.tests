// A vehicle comes at once onto a free loop, whose baseline may still hold something that has left.
import loopdetector/layout { Layout }
import ./helpers/draws { Warming }
import ./helpers/rig { Rig, truck_ppm }

test "a car is counted just after something weak has left, and is seen to leave" {
  (presence, weak, stay, pause, car) = each(
    (600, 500.0, 30m, 20s, 900.0),
    (600, 300.0, 30m, 20s, 800.0),
    (900, 700.0, 5m, 30s, 1_000.0),
    (600, 500.0, 30m, 2s, 1_200.0),
  )
  var rig = Rig.empty(presence)
  rig.put(8, weak, stay)
  rig.put(8, 0.0, pause)
  expect rig.changes() == []
  rig.put(8, car, 1s)
  expect rig.changes() == [(8, :arrived)]
  rig.run(10m)
  expect rig.changes() == []
  rig.put(8, 0.0, 15s)
  expect rig.changes() == [(8, :departed)]
  rig.run(15m)
  expect rig.changes() == []
}

test "an empty loop that drops by less than a vehicle and comes back gives no event" {
  var rig = Rig.empty()
  rig.put(8, -500.0, 20s)
  rig.put(8, 0.0, 15m)
  expect rig.changes() == []
}

type Weak = Int where 0 <= it <= 550
type Stay = Int where 0 <= it <= 900
type Leaving = Int where 1 <= it <= 20
type Pause = Int where 9 <= it <= 100
type Car = Int where 630 <= it <= 1_500

fn lot_after(weak: Weak, stay: Stay, leaving: Leaving, pause: Pause, warming: Warming) -> Rig {
  var rig = Rig.row()
  rig.warming.fill(F64(warming))
  rig.run(1m)
  rig.put(1, F64(weak), stay * 1s)
  rig.add_metal([(1, -F64(weak))], leaving * 1s)
  rig.run(pause * 1s)
  expect rig.changes() == []
  rig
}

test "a car that comes at once is counted, kept and seen to leave, whatever stood there before" (
  weak: Weak,
  stay: Stay,
  leaving: Leaving,
  pause: Pause,
  warming: Warming,
  car: Car,
  stood: Stay,
) {
  set_time_limit(120s)
  var rig = lot_after(weak, stay, leaving, pause, warming)
  rig.put(1, F64(car), 1s)
  expect rig.changes() == [(1, :arrived)]
  rig.run(stood * 1s)
  expect rig.changes() == []
  rig.put(1, 0.0, 3m)
  expect rig.changes() == [(1, :departed)]
}

test "something weak that has just left isn't taken off the next truck's trailer" (
  weak: Weak,
  stay: Stay,
  pause: Pause,
  warming: Warming,
) {
  set_time_limit(120s)
  var rig = lot_after(weak, stay, 1, pause, warming)
  rig.put(1, truck_ppm, 1m)
  rig.put(1, 600.0, 1m)
  expect rig.changes() == [(1, :arrived), (1, :trailer_dropped)]
}

test "something weak that has just left doesn't hide a car that comes in a break" {
  var rig = lot_after(500, 900, 1, 10, 0)
  rig.restart(each(1s, 30s, 73s, 80s))
  rig.put(1, 900.0, 5m)
  expect rig.detector.status(1) == :occupied
  rig.put(1, 0.0, 15s)
  expect rig.detector.status(1) == :free
}
