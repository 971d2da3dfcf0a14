// A cut finds something that was too weak to count. It came by itself, or a truck left it behind.
import loopdetector/status { Change, Status }
import ../helpers/draws { Percent, Warming }
import ../helpers/rig { Rig, truck_ppm }

test "a weak vehicle that has just come is counted by the first scan after a cut, even in a restart" {
  var rig = Rig.with_trucks()
  rig.put(8, 500.0, each(1s, 10s, 1m))
  rig.set_presence(400)
  if each(true, false) { rig.restart(1s) }
  rig.run(1s)
  expect rig.changes() == [(8, :arrived)]
  rig.put(8, 0.0, 15s)
  expect rig.changes() == [(8, :departed)]
}

test "a vehicle that was ignored is counted after a cut, even if it has been written off" {
  var rig = Rig.row()
  rig.warming.fill(each(-180.0, 0.0, 180.0))
  rig.add_metal([(1, 500.0)], 1s)
  rig.run(each(40s, 10m, 2h))
  if each(false, true) {
    rig.restart(5m)
    rig.run(1m)
    rig.events.clear()
  }

  rig.set_presence(400)
  rig.run(1s)
  expect rig.changes() == [(1, :arrived)]
  rig.run(1m)
  rig.expect_to_see_leave(1)
  rig.drive(1, 500.0, 1s)
  expect rig.changes() == [(1, :arrived)]
}

test "an ignored vehicle that has gone before a cut leaves no trace, and the next is seen" {
  var rig = Rig.row()
  rig.add_metal([(1, 500.0)], 1s)
  rig.run(each(1m, 1h))
  rig.add_metal([(1, -500.0)], each(1s, 20s, 1m))
  rig.run(each(0s, 10s, 1h))
  rig.set_presence(400)
  rig.run(each(1s, 10m))
  expect rig.changes() == []
  rig.add_metal([(1, 500.0)], 1s)
  expect rig.changes() == [(1, :arrived)]
}

test "a cut doesn't find what was small enough for traffic, whose going then leaves a fault" {
  var rig = Rig.row(900)
  rig.add_metal([(1, 500.0)], 1s)
  rig.run(1h)
  rig.set_presence(400)
  rig.run(1m)
  expect rig.changes() == []
  rig.drive(1, 0.0, 1s)
  expect rig.detector.status(1) == :faulty(:below_empty)
}

test "a vehicle that leaves just after a cut to under a third of its signal passes for sinking" {
  var rig = Rig.row(1_500)
  rig.add_metal([(1, 1_400.0)], 1s)
  rig.run(1h)
  rig.set_presence(400)
  (time, status) = each((10s, Status.faulty(:sunk)), (1m, Status.free))
  rig.run(time)
  rig.drive(1, 0.0, 1s)
  expect rig.detector.status(1) == status
}

fn lot_with_remainder(presence: Int, ppm: F64) -> Rig {
  var rig = Rig.empty(presence)
  rig.put(8, truck_ppm, 10m)
  rig.put(8, ppm, 10m)
  expect rig.changes() == [(8, :arrived), (8, :departed)]
  rig
}

test "a cut finds a trailer that the old value missed, and sees it taken away" {
  (before, trailer, after) = each((900, 550.0, 450), (1_500, 900.0, 600))
  var rig = lot_with_remainder(before, trailer)
  rig.set_presence(after)
  rig.run(1s)
  expect rig.changes() == [(8, :arrived)]
  rig.run(1h)
  rig.put(8, truck_ppm, 1m)
  expect rig.changes() == []
  rig.put(8, 0.0, 15s)
  expect rig.changes() == [(8, :departed)]
  rig.run(15m)
  expect rig.changes() == []
}

test "a cut doesn't find a missed trailer that has been taken away" {
  (before, trailer, after) = each((900, 550.0, 450), (1_500, 900.0, 600))
  var rig = lot_with_remainder(before, trailer)
  rig.put(8, truck_ppm, 1m)
  rig.put(8, 0.0, 10m)
  expect rig.changes() == [(8, :arrived), (8, :departed)]
  rig.set_presence(after)
  rig.run(15m)
  expect rig.changes() == []
}

test "a cut straight after a departure finds what was left, once it has been steady for 9 s" {
  var rig = Rig.empty(900)
  rig.put(8, truck_ppm, 10m)
  pause = each(4..=9) * 1s
  rig.put(8, 550.0, pause)
  rig.set_presence(450)
  rig.run(10s - pause)
  expect rig.changes() == [(8, :arrived), (8, :departed), (8, :arrived)]
}

// The generated test found this. The loop's cooling passed for the signal's going, by the new
// value.
test "what a cut uncovers isn't written off again in the same scan" {
  var rig = Rig.empty(1_200)
  if each(false, true) { rig.put(8, 2_000.0, 2m) }
  rig.put(8, 760.0, 40s)
  rig.warming.fill(-30.0)
  rig.run(each(110..150) * 1s)
  rig.events.clear()
  rig.set_presence(600)
  rig.run(1s)
  expect rig.changes() == [(8, :arrived)]
}

type Presence = Int where 1_200 <= it <= 1_500
type Seconds = Int where 1 <= it <= 20
type Pause = Int where 5 <= it <= 300

// What was on the loop before the weak signal.
type Origin = nothing | car | truck

// The model knows only what's on the loop at the cut. A weak signal is more than traffic could be,
// and less than a departure leaves, with 30 ppm to spare.
test "a cut counts a weak signal if it's there, however it got there" (
  presence: Presence,
  size: Percent,
  origin: Origin,
  seconds: Seconds,
  pause: Pause,
  has_gone: Bool,
  warming: Warming,
) {
  set_time_limit(120s)
  weak = F64(presence * 7 / 12 + 30 + (presence / 12 - 60) * size / 100)
  var rig = Rig.row(presence, noise_ppm: 5.0)
  rig.run(1m)
  match origin {
    :nothing => rig.put(1, weak, 1s)
    :car | :truck => {
      rig.put(1, if origin is :car { 2_000.0 } else { 4_000.0 }, 2m)
      rig.add_metal([(1, weak - rig.pavement.spaces[1].metal_ppm)], seconds * 1s)
    }
  }

  rig.warming.fill(F64(warming))
  rig.run(pause * 1s)
  if has_gone { rig.put(1, 0.0, pause * 1s) }
  rig.events.clear()

  // A crawl's last step never frees a space, so it may not have been given up.
  was_missed = not has_gone and rig.detector.status(1) is :free

  // What a vehicle has only just left has to be steady first, or it could be the end of a crawl.
  rig.set_presence(presence / 2)
  rig.run(if origin is not :nothing and pause < 30 { 20s } else { 1s })
  expect rig.changes() == if was_missed { [(1, Change.arrived)] } else { [] }
  rig.run(pause * 1s)
  rig.put(1, 0.0, 2m)
  expect rig.changes() == if has_gone { [] } else { [(1, Change.departed)] }
}
