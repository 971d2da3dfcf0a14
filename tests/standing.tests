// A vehicle is already there when `presence` is changed.
import loopdetector/layout { Layout }
import loopdetector/settings { Settings }
import ./rig { Rig, truck_ppm }

// A vehicle that has stood on space 1 for 10 minutes.
fn lot_with(ppm: F64, presence: Int) -> Rig {
  var rig = Rig.on(Layout.grid(1, 7), settings: Settings { presence })
  rig.add_metal([(1, ppm)], 1s)
  rig.run(10m)
  expect rig.changes() == [(1, :arrived)]
  rig
}

// The smallest car, beside traffic that came too slowly to be seen.
fn car_in_traffic() -> Rig {
  var rig = lot_with(620.0, 600)
  rig.add_metal([(1, 300.0)], 3m)
  rig.run(15m)
  rig
}

fn expect_to_see_it_leave(edit rig: Rig) {
  rig.drive(1, 0.0, 1s)
  expect rig.changes() == [(1, :departed)]
}

test "traffic that was within the old limit doesn't free a car by leaving, before or after a cut" {
  var rig = car_in_traffic()
  leaves_at = each(-5, -1, 0, 3_600)
  for second in -5..=3_600 {
    if second == 0 { rig.set_presence(500) }
    rig.add_metal([(1, if second == leaves_at { -300.0 } else { 0.0 })], 1s)
  }

  rig.run(10m)
  expect rig.changes() == []
  expect_to_see_it_leave(edit rig)
}

test "nor does it by leaving in a break, while the car's loop cools more than the rest" {
  var rig = car_in_traffic()
  rig.set_presence(500)
  seconds = each(20, 50, 70, 300)
  rig.pavement.spaces[1].metal_ppm -= 300.0
  rig.pavement.spaces[1].degrees -= F64(seconds) * 4.0 / 60.0
  rig.restart(seconds * 1s)
  rig.run(10m)
  expect not rig.events.any(event => event.space == 1 and event.status is :free)
}

test "a faulty loop under an old vehicle has to be steady by the new value" {
  var rig = lot_with(truck_ppm, 900)
  rig.set_presence(400)
  rig.pavement.spaces[1].damage = :cut
  rig.run(1s)
  rig.pavement.spaces[1].damage = none
  for second in 0..60 {
    rig.add_metal([(1, if second % 2 == 0 { 400.0 } else { -400.0 })], 1s)
  }

  expect rig.changes() == [(1, :failed)]
  rig.run(10s)
  expect rig.changes() == [(1, :restored)]
}

test "the next vehicle goes by the lower value, however soon it comes" {
  var rig = lot_with(2_000.0, 900)
  rig.set_presence(400)
  rig.pavement.spaces[1].metal_ppm = 0.0
  rig.run(each(0s, 2s, 4s, 1m))
  rig.pavement.spaces[1].metal_ppm = 450.0
  rig.run(5m)
  expect rig.detector.status(1) == :occupied
  rig.events.clear()
  expect_to_see_it_leave(edit rig)
}
