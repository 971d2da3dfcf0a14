// A raise leaves a vehicle faint, which is too weak for the new value to count.
import ../helpers/rig { Rig, truck_ppm }

// Leaves no empty loop to lend its drift.
fn fill_the_rest(edit rig: Rig) {
  for space in [0, 2, 3, 4, 5, 6] { rig.pavement.spaces[space].metal_ppm = 2_000.0 }
  rig.run(2m)
  rig.events.clear()
}

test "a vehicle that's too weak for a raised value is kept, and is then seen to leave" {
  (ppm, before, after) = each((500.0, 400, 900), (650.0, 600, 1_500), (900.0, 600, 1_500))
  var rig = Rig.row_with(ppm, before)
  if each(false, true) { fill_the_rest(edit rig) }
  rig.set_presence(after)
  rig.warming.fill(each(-180.0, 0.0, 180.0))
  rig.run(each(0s, 2h))
  expect rig.changes() == []
  rig.drive(1, 0.0, each(1s, 20s))
  expect rig.changes() == [(1, :departed)]

  // The space is then like any other.
  rig.drive(1, ppm, 1s)
  expect rig.changes() == []
  rig.drive(1, F64(after) + 100.0, 1s)
  expect rig.changes() == [(1, :arrived)]
}

test "a faint vehicle that's only driving across as the value is raised is seen to leave" {
  var rig = Rig.row(400)
  rig.add_metal([(1, 500.0)], 1s)
  rig.set_presence(900)
  rig.run(each(0s, 2s, 5s))
  rig.drive(1, 0.0, 1s)
  expect rig.changes() == [(1, :arrived), (1, :departed)]
}

test "a faint vehicle stands through traffic at the new limit, however it comes" {
  var rig = Rig.row_with(500.0, 400)
  if each(false, true) { fill_the_rest(edit rig) }
  rig.set_presence(900)
  time = each(1s, 1m, 3m, 30m)
  for _ in 0..3 {
    rig.add_metal([(1, 450.0)], time)
    rig.run(20m)
    rig.add_metal([(1, -450.0)], 1s)
    rig.run(5m)
  }

  expect rig.changes() == []
}

test "a faint vehicle stands through traffic at the new limit that comes in a break" {
  var rig = Rig.row_with(500.0, 400)
  rig.set_presence(900)
  rig.pavement.spaces[1].metal_ppm += 450.0
  rig.restart(each(20s, 100s, 10m))
  rig.run(20m)
  rig.add_metal([(1, -450.0)], 1s)
  rig.run(5m)
  expect rig.detector.status(1) == :occupied
}

test "after heavy traffic, a faint vehicle's space stays occupied until the next one has gone" {
  var rig = Rig.row_with(500.0, 400)
  rig.set_presence(900)
  for ppm in [950.0, 500.0, 0.0, truck_ppm] {
    rig.drive(1, ppm, 1s)
    rig.run(5m)
  }

  expect rig.changes() == []
  rig.expect_to_see_leave(1)
}

test "a faint vehicle that leaves in a long break doesn't leave its space occupied" {
  var rig = Rig.row_with(500.0, 400)
  rig.set_presence(900)
  rig.pavement.spaces[1].metal_ppm = 0.0
  rig.restart(5m)
  rig.run(1m)
  expect rig.detector.status(1) == :faulty(:uncalibrated)
}
