// A loop is broken for minutes, and has only its neighbors to tell it of the weather.
import loopdetector/status { Status }
import ./helpers/draws { Warming }
import ./helpers/rig { Rig, trailer_ppm, truck_ppm }

fn cut(edit rig: Rig) { rig.pavement.spaces[1].damage = :cut }

fn mend(edit rig: Rig) {
  rig.pavement.spaces[1].damage = none
  rig.run(15s)
}

test "an empty space is free after an outage in which it cooled and a neighbor came" {
  var rig = Rig.new(1, 3)
  rig.run(1m)
  cut(edit rig)
  rig.warming.fill(-120.0)
  rig.run(310s)
  rig.warming.fill(0.0)
  rig.add_metal([(1, 300.0)], 5s)
  mend(edit rig)
  expect rig.detector.status(1) == :free
}

fn drop_trailer(edit rig: Rig) {
  rig.drive(1, truck_ppm)
  rig.drive(1, trailer_ppm)
  rig.run(5m)
  _ = rig.changes()
}

// The traffic's slow coming passes for weather and is lent, but its quick going isn't.
test "a trailer isn't lost in an outage because of the traffic beside its neighbor" {
  var rig = Rig.new(1, 3)
  rig.drive(2, truck_ppm)
  drop_trailer(edit rig)
  cut(edit rig)
  rig.warming.fill(-72.0)
  for _ in 0..3 {
    rig.add_metal([(0, 300.0)], 80s)
    rig.add_metal([(0, -300.0)], 2s)
    rig.run(35s)
  }

  mend(edit rig)
  expect rig.detector.status(1) is :dropped_trailer | :faulty(_)
}

test "a trailer that leaves in an outage frees its space, unless weather could read the same" {
  (time, warming, status) = each(
    (3m, 0.0, Status.free),
    (8m, -180.0, Status.free),
    (8m, 0.0, Status.faulty(:uncalibrated)),
    (8m, 150.0, Status.faulty(:uncalibrated)),
  )
  var rig = Rig.new(1, 3)
  drop_trailer(edit rig)
  cut(edit rig)
  rig.warming.fill(warming)
  rig.add_metal([(1, -trailer_ppm)], time)
  mend(edit rig)
  expect rig.detector.status(1) == status
}

// A row in which every space but the second has a truck, and the sun is out at one end.
test "the last free space is still free after an outage in weather that differs along the lot" {
  var rig = Rig.new(1, 20)
  for space, edit here in rig.pavement.spaces {
    if space != 1 { here.metal_ppm = truck_ppm }
  }

  rig.run(5m)
  for space in 0..8 { rig.warming[space] = 210.0 - 27.0 * F64(space) }
  cut(edit rig)
  rig.run(7m)
  mend(edit rig)
  expect rig.detector.status(1) == :free
}

// Only borrowing can do this: the loop drifts by more than a trailer's signal while it's dead.
test "a loop that's broken through a cloudburst comes back knowing what's on it" {
  var rig = Rig.new(1, 3)
  metal = each(0.0, trailer_ppm)
  rig.drive(1, metal)
  _ = rig.changes()

  rig.pavement.spaces[1].damage = each(:cut, :shorted, :wet, :loose)
  rig.warming.fill(each(-180.0, 180.0))
  rig.run(8m)
  expect rig.detector.status(1) is :faulty(_)
  rig.pavement.spaces[1].damage = none
  rig.run(10s)
  expect rig.statuses() == [:free, if metal == 0.0 { :free } else { :occupied }, :free]
}

test "a loop that has been broken for too long needs an attendant" {
  var rig = Rig.new(1, 2)
  rig.pavement.spaces[0].damage = :cut
  rig.run(11m)
  rig.pavement.spaces[0].damage = none
  rig.run(1m)
  expect rig.statuses() == [:faulty(:uncalibrated), :free]

  rig.detector.calibrate(0)
  rig.run(3s)
  expect rig.statuses() == [:free, :free]
}

// In ppm a minute. By default a loop may drift by 30 more than its neighbor.
type Slope = Int where -24 <= it <= 24
type Seconds = Int where 1 <= it <= 540

test "a loop whose neighbors work comes back as it was, whatever the rest of the lot is doing" (
  has_trailer: Bool,
  is_taken: [Bool; 12],
  first: Warming,
  slope: Slope,
  seconds: Seconds,
) {
  var rig = Rig.new(1, 12)
  for space, edit here in rig.pavement.spaces {
    if space != 1 and is_taken[space] { here.metal_ppm = truck_ppm }
  }

  if has_trailer { drop_trailer(edit rig) } else { rig.run(5m) }
  for space, edit warming in rig.warming { warming = F64((first + slope * space).clamp(-240, 240)) }

  cut(edit rig)
  rig.run(seconds * 1s)
  mend(edit rig)
  expect rig.detector.status(1) == if has_trailer { :dropped_trailer } else { :free }
}
