// `presence` is raised while a tractor is leaving its trailer.
import ./rig { Rig, truck_ppm }

fn lot_with_truck() -> Rig {
  var rig = Rig.empty()
  rig.put(8, truck_ppm, 10m)
  expect rig.changes() == [(8, :arrived)]
  rig
}

test "a raise as a tractor pulls clear doesn't free its trailer's space" {
  var rig = lot_with_truck()
  rig.put(8, 1_100.0, 10s)
  rig.set_presence(1_200)
  rig.run(2s)
  rig.put(8, 750.0, 1h)
  expect rig.changes() == [(8, :trailer_dropped)]
  rig.put(8, truck_ppm, 1m)
  rig.put(8, 0.0, 15s)
  expect rig.changes() == [(8, :trailer_collected), (8, :departed)]
}

test "nor does one just after the drop, if traffic follows" {
  var rig = lot_with_truck()
  rig.put(8, 800.0, 12s)
  rig.set_presence(1_500)
  rig.run(9s)
  rig.put(8, 1_100.0, 10s)
  rig.put(8, 800.0, 10m)
  expect rig.changes() == [(8, :trailer_dropped)]
}
