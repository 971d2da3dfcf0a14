// `presence` is cut, before a vehicle comes or under one that has been counted.
import ../helpers/rig { Rig, truck_ppm }

test "a lower value sees a pickup that the old one missed" {
  var rig = Rig.with_trucks()
  is_changed = each(true, false)
  if is_changed { rig.set_presence(400) }
  rig.put(8, 500.0, 1s)
  expect rig.changes() == if is_changed { [(8, :arrived)] } else { [] }
  rig.run(1m)
  rig.put(8, 0.0, 15s)
  expect rig.changes() == if is_changed { [(8, :departed)] } else { [] }
}

// The smallest car, beside traffic that came too slowly to be seen.
fn car_in_traffic() -> Rig {
  var rig = Rig.row_with(620.0, 600)
  rig.add_metal([(1, 300.0)], 3m)
  rig.run(15m)
  rig
}

test "traffic that was within the old limit doesn't free a car by leaving, before or after a cut" {
  var rig = car_in_traffic()
  leaves_at = each(-5, -1, 0, 3_600)
  for second in -5..=3_600 {
    if second == 0 { rig.set_presence(500) }
    rig.add_metal([(1, if second == leaves_at { -300.0 } else { 0.0 })], 1s)
  }

  rig.run(10m)
  expect rig.changes() == []
  rig.expect_to_see_leave(1)
}

test "old traffic that leaves in a break after a cut doesn't free a car whose loop cools" {
  var rig = car_in_traffic()
  rig.set_presence(500)
  seconds = each(20, 50, 70, 300)
  rig.pavement.spaces[1].metal_ppm -= 300.0
  rig.warm(1, -4.0 * F64(seconds))
  rig.restart(seconds * 1s)
  rig.run(10m)
  expect not rig.events.any(event => event.space == 1 and event.status is :free)
}

test "after a cut, a faulty loop under an old vehicle has to be steady by the new value" {
  var rig = Rig.row_with(truck_ppm, 900)
  rig.set_presence(400)
  rig.pavement.spaces[1].damage = :cut
  rig.run(1s)
  rig.pavement.spaces[1].damage = none
  for second in 0..60 {
    rig.add_metal([(1, if second % 2 == 0 { 400.0 } else { -400.0 })], 1s)
  }

  expect rig.changes() == [(1, :failed)]
  rig.run(10s)
  expect rig.changes() == [(1, :restored)]
}

test "after a cut, the next vehicle goes by the lower value, however soon it comes" {
  var rig = Rig.row_with(2_000.0, 900)
  rig.set_presence(400)
  rig.pavement.spaces[1].metal_ppm = 0.0
  rig.run(each(0s, 2s, 4s, 1m))
  rig.pavement.spaces[1].metal_ppm = 450.0
  rig.run(5m)
  expect rig.detector.status(1) == :occupied
  rig.events.clear()
  rig.expect_to_see_leave(1)
}
