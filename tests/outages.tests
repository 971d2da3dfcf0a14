// Space 1's loop is cut for minutes, and has only its neighbors to tell it of the weather.
import loopdetector/status { Status }
import ./rig { Rig, trailer_ppm, truck_ppm }

fn cut(edit rig: Rig) { rig.pavement.spaces[1].damage = :cut }

fn mend(edit rig: Rig) {
  rig.pavement.spaces[1].damage = none
  rig.run(15s)
}

test "an empty space is free after an outage in which it cooled and a neighbor came" {
  var rig = Rig.new(1, 3)
  rig.run(1m)
  cut(edit rig)
  rig.warming.fill(-2.0)
  rig.run(310s)
  rig.warming.fill(0.0)
  rig.add_metal([(1, 300.0)], 5s)
  mend(edit rig)
  expect rig.detector.status(1) == :free
}

fn drop_trailer(edit rig: Rig) {
  rig.drive(1, truck_ppm)
  rig.drive(1, trailer_ppm)
  rig.run(5m)
  _ = rig.changes()
}

// The traffic's slow coming passes for weather and is lent, but its quick going isn't.
test "a trailer isn't lost in an outage because of the traffic beside its neighbor" {
  var rig = Rig.new(1, 3)
  rig.drive(2, truck_ppm)
  drop_trailer(edit rig)
  cut(edit rig)
  rig.warming.fill(-1.2)
  for _ in 0..3 {
    rig.add_metal([(0, 300.0)], 80s)
    rig.add_metal([(0, -300.0)], 2s)
    rig.run(35s)
  }

  mend(edit rig)
  expect rig.detector.status(1) is :dropped_trailer | :faulty(_)
}

test "a trailer that leaves in an outage frees its space, unless weather could read the same" {
  (time, warming, status) = each(
    (3m, 0.0, Status.free),
    (8m, -3.0, Status.free),
    (8m, 0.0, Status.faulty(:uncalibrated)),
    (8m, 2.5, Status.faulty(:uncalibrated)),
  )
  var rig = Rig.new(1, 3)
  drop_trailer(edit rig)
  cut(edit rig)
  rig.warming.fill(warming)
  rig.add_metal([(1, -trailer_ppm)], time)
  mend(edit rig)
  expect rig.detector.status(1) == status
}
