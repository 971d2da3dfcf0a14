// A vehicle comes at once onto a free loop, whose baseline may still hold something that has left.
import ./rig { Rig }

test "a car is counted just after something weak has left, and is seen to leave" {
  (presence, weak, stay, pause, car) = each(
    (600, 500.0, 30m, 20s, 900.0),
    (600, 300.0, 30m, 20s, 800.0),
    (900, 700.0, 5m, 30s, 1_000.0),
  )
  var rig = Rig.empty(presence)
  rig.put(8, weak, stay)
  rig.put(8, 0.0, pause)
  expect rig.changes() == []
  rig.put(8, car, 1s)
  expect rig.changes() == [(8, :arrived)]
  rig.run(10m)
  expect rig.changes() == []
  rig.put(8, 0.0, 15s)
  expect rig.changes() == [(8, :departed)]
  rig.run(15m)
  expect rig.changes() == []
}

test "an empty loop that drops by less than a vehicle and comes back gives no event" {
  var rig = Rig.empty()
  rig.put(8, -500.0, 20s)
  rig.put(8, 0.0, 15m)
  expect rig.changes() == []
}
