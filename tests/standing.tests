// A vehicle is already there when `presence` is changed.
import loopdetector/layout { Layout }
import loopdetector/settings { Settings }
import loopdetector/status { Status }
import ./helpers/rig { Rig, truck_ppm }
import ./helpers/stalling_card { Stall }

// The smallest car, beside traffic that came too slowly to be seen.
fn car_in_traffic() -> Rig {
  var rig = Rig.row_with(620.0, 600)
  rig.add_metal([(1, 300.0)], 3m)
  rig.run(15m)
  rig
}

// Leaves no empty loop to lend its drift.
fn fill_the_rest(edit rig: Rig) {
  for space in [0, 2, 3, 4, 5, 6] { rig.pavement.spaces[space].metal_ppm = 2_000.0 }
  rig.run(2m)
  rig.events.clear()
}

fn expect_to_see_it_leave(edit rig: Rig) {
  rig.drive(1, 0.0, 1s)
  expect rig.changes() == [(1, :departed)]
}

test "traffic that was within the old limit doesn't free a car by leaving, before or after a cut" {
  var rig = car_in_traffic()
  leaves_at = each(-5, -1, 0, 3_600)
  for second in -5..=3_600 {
    if second == 0 { rig.set_presence(500) }
    rig.add_metal([(1, if second == leaves_at { -300.0 } else { 0.0 })], 1s)
  }

  rig.run(10m)
  expect rig.changes() == []
  expect_to_see_it_leave(edit rig)
}

test "nor does it by leaving in a break, while the car's loop cools more than the rest" {
  var rig = car_in_traffic()
  rig.set_presence(500)
  seconds = each(20, 50, 70, 300)
  rig.pavement.spaces[1].metal_ppm -= 300.0
  rig.warm(1, -4.0 * F64(seconds))
  rig.restart(seconds * 1s)
  rig.run(10m)
  expect not rig.events.any(event => event.space == 1 and event.status is :free)
}

test "a faulty loop under an old vehicle has to be steady by the new value" {
  var rig = Rig.row_with(truck_ppm, 900)
  rig.set_presence(400)
  rig.pavement.spaces[1].damage = :cut
  rig.run(1s)
  rig.pavement.spaces[1].damage = none
  for second in 0..60 {
    rig.add_metal([(1, if second % 2 == 0 { 400.0 } else { -400.0 })], 1s)
  }

  expect rig.changes() == [(1, :failed)]
  rig.run(10s)
  expect rig.changes() == [(1, :restored)]
}

test "the next vehicle goes by the lower value, however soon it comes" {
  var rig = Rig.row_with(2_000.0, 900)
  rig.set_presence(400)
  rig.pavement.spaces[1].metal_ppm = 0.0
  rig.run(each(0s, 2s, 4s, 1m))
  rig.pavement.spaces[1].metal_ppm = 450.0
  rig.run(5m)
  expect rig.detector.status(1) == :occupied
  rig.events.clear()
  expect_to_see_it_leave(edit rig)
}

test "a vehicle that's too weak for a raised value is kept, and is then seen to leave" {
  (ppm, before, after) = each((500.0, 400, 900), (650.0, 600, 1_500), (900.0, 600, 1_500))
  var rig = Rig.row_with(ppm, before)
  if each(false, true) { fill_the_rest(edit rig) }
  rig.set_presence(after)
  rig.warming.fill(each(-180.0, 0.0, 180.0))
  rig.run(each(0s, 2h))
  expect rig.changes() == []
  rig.drive(1, 0.0, each(1s, 20s))
  expect rig.changes() == [(1, :departed)]

  // The space is then like any other.
  rig.drive(1, ppm, 1s)
  expect rig.changes() == []
  rig.drive(1, F64(after) + 100.0, 1s)
  expect rig.changes() == [(1, :arrived)]
}

test "so is one that's only driving across as the value is raised" {
  var rig = Rig.row(400)
  rig.add_metal([(1, 500.0)], 1s)
  rig.set_presence(900)
  rig.run(each(0s, 2s, 5s))
  rig.drive(1, 0.0, 1s)
  expect rig.changes() == [(1, :arrived), (1, :departed)]
}

test "such a vehicle stands through traffic at the new limit, however it comes" {
  var rig = Rig.row_with(500.0, 400)
  if each(false, true) { fill_the_rest(edit rig) }
  rig.set_presence(900)
  time = each(1s, 1m, 3m, 30m)
  for _ in 0..3 {
    rig.add_metal([(1, 450.0)], time)
    rig.run(20m)
    rig.add_metal([(1, -450.0)], 1s)
    rig.run(5m)
  }

  expect rig.changes() == []
}

test "or if that traffic comes in a break" {
  var rig = Rig.row_with(500.0, 400)
  rig.set_presence(900)
  rig.pavement.spaces[1].metal_ppm += 450.0
  rig.restart(each(20s, 100s, 10m))
  rig.run(20m)
  rig.add_metal([(1, -450.0)], 1s)
  rig.run(5m)
  expect rig.detector.status(1) == :occupied
}

test "once it has had such traffic, its space stays occupied until the next vehicle has gone" {
  var rig = Rig.row_with(500.0, 400)
  rig.set_presence(900)
  for ppm in [950.0, 500.0, 0.0, truck_ppm] {
    rig.drive(1, ppm, 1s)
    rig.run(5m)
  }

  expect rig.changes() == []
  expect_to_see_it_leave(edit rig)
}

test "if it leaves in a long break, its space isn't left occupied" {
  var rig = Rig.row_with(500.0, 400)
  rig.set_presence(900)
  rig.pavement.spaces[1].metal_ppm = 0.0
  rig.restart(5m)
  rig.run(1m)
  expect rig.detector.status(1) == :faulty(:uncalibrated)
}

test "a weak trailer that has just been dropped isn't freed by a raise, or by a stall after it" {
  var rig = Rig.row_with(truck_ppm, 600)
  rig.pavement.spaces[1].metal_ppm = 500.0
  rig.run(each(1s, 5s, 20s))
  rig.set_presence(900)
  seconds = each(0, 60)
  Stall { time: seconds * 1s, warming_ppm: -4.0 * F64(seconds) }.happen(edit rig.pavement)
  rig.run(5m)
  expect rig.changes() == [(1, :trailer_dropped)]
  expect_to_see_it_leave(edit rig)
}

test "a stronger vehicle goes by a raised value at once" {
  (ppm, remainder) = each((620.0, 0.0), (truck_ppm, 500.0))
  var rig = Rig.row_with(ppm, 400)
  rig.set_presence(900)
  rig.warming[1] = -30.0
  for _ in 0..10 {
    rig.add_metal([(1, 450.0)], 3m)
    rig.run(10m)
    rig.add_metal([(1, -450.0)], 1s)
  }

  expect rig.changes() == []
  rig.warming[1] = 0.0
  rig.run(5m)
  rig.drive(1, remainder, 1s)
  expect rig.changes() == [(1, :departed)]
}

test "a vehicle that was ignored is counted after a cut, even if it has been written off" {
  var rig = Rig.row()
  rig.warming.fill(each(-180.0, 0.0, 180.0))
  rig.add_metal([(1, 500.0)], 1s)
  rig.run(each(40s, 10m, 2h))
  if each(false, true) {
    rig.restart(5m)
    rig.run(1m)
    rig.events.clear()
  }

  rig.set_presence(400)
  rig.run(1s)
  expect rig.changes() == [(1, :arrived)]
  rig.run(1m)
  expect_to_see_it_leave(edit rig)
  rig.drive(1, 500.0, 1s)
  expect rig.changes() == [(1, :arrived)]
}

test "one that has gone by then leaves no trace, and the next is seen" {
  var rig = Rig.row()
  rig.add_metal([(1, 500.0)], 1s)
  rig.run(each(1m, 1h))
  rig.add_metal([(1, -500.0)], each(1s, 20s, 1m))
  rig.run(each(0s, 10s, 1h))
  rig.set_presence(400)
  rig.run(each(1s, 10m))
  expect rig.changes() == []
  rig.add_metal([(1, 500.0)], 1s)
  expect rig.changes() == [(1, :arrived)]
}

test "one that was small enough for traffic isn't remembered, and leaves its space faulty" {
  var rig = Rig.row(900)
  rig.add_metal([(1, 500.0)], 1s)
  rig.run(1h)
  rig.set_presence(400)
  rig.run(1m)
  expect rig.changes() == []
  rig.drive(1, 0.0, 1s)
  expect rig.detector.status(1) == :faulty(:below_empty)
}

test "one that leaves just after a cut to under a third of its signal has its loop taken for sunk" {
  var rig = Rig.row(1_500)
  rig.add_metal([(1, 1_400.0)], 1s)
  rig.run(1h)
  rig.set_presence(400)
  (time, status) = each((10s, Status.faulty(:sunk)), (1m, Status.free))
  rig.run(time)
  rig.drive(1, 0.0, 1s)
  expect rig.detector.status(1) == status
}
