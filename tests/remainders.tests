// A truck leaves something behind that's too weak to count, and `presence` is then cut.
import ./rig { Rig, truck_ppm }

fn lot_with_remainder(presence: Int, ppm: F64) -> Rig {
  var rig = Rig.empty(presence)
  rig.put(8, truck_ppm, 10m)
  rig.put(8, ppm, 10m)
  expect rig.changes() == [(8, :arrived), (8, :departed)]
  rig
}

test "a cut finds a trailer that the old value missed, and sees it taken away" {
  (before, trailer, after) = each((900, 550.0, 450), (1_500, 900.0, 600))
  var rig = lot_with_remainder(before, trailer)
  rig.set_presence(after)
  rig.run(1s)
  expect rig.changes() == [(8, :arrived)]
  rig.run(1h)
  rig.put(8, truck_ppm, 1m)
  expect rig.changes() == []
  rig.put(8, 0.0, 15s)
  expect rig.changes() == [(8, :departed)]
  rig.run(15m)
  expect rig.changes() == []
}

test "a cut doesn't find one that has been taken away" {
  (before, trailer, after) = each((900, 550.0, 450), (1_500, 900.0, 600))
  var rig = lot_with_remainder(before, trailer)
  rig.put(8, truck_ppm, 1m)
  rig.put(8, 0.0, 10m)
  expect rig.changes() == [(8, :arrived), (8, :departed)]
  rig.set_presence(after)
  rig.run(15m)
  expect rig.changes() == []
}
