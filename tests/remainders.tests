// A truck leaves something behind that's too weak to count, and `presence` is then cut.
import loopdetector/layout { Layout }
import loopdetector/settings { Settings }
import loopdetector/status { Change }
import ./rig { Rig, truck_ppm }

fn lot_with_remainder(presence: Int, ppm: F64) -> Rig {
  var rig = Rig.empty(presence)
  rig.put(8, truck_ppm, 10m)
  rig.put(8, ppm, 10m)
  expect rig.changes() == [(8, :arrived), (8, :departed)]
  rig
}

test "a cut finds a trailer that the old value missed, and sees it taken away" {
  (before, trailer, after) = each((900, 550.0, 450), (1_500, 900.0, 600))
  var rig = lot_with_remainder(before, trailer)
  rig.set_presence(after)
  rig.run(1s)
  expect rig.changes() == [(8, :arrived)]
  rig.run(1h)
  rig.put(8, truck_ppm, 1m)
  expect rig.changes() == []
  rig.put(8, 0.0, 15s)
  expect rig.changes() == [(8, :departed)]
  rig.run(15m)
  expect rig.changes() == []
}

test "a cut doesn't find one that has been taken away" {
  (before, trailer, after) = each((900, 550.0, 450), (1_500, 900.0, 600))
  var rig = lot_with_remainder(before, trailer)
  rig.put(8, truck_ppm, 1m)
  rig.put(8, 0.0, 10m)
  expect rig.changes() == [(8, :arrived), (8, :departed)]
  rig.set_presence(after)
  rig.run(15m)
  expect rig.changes() == []
}

type Presence = Int where 1_200 <= it <= 1_500
type Percent = Int where 0 <= it <= 100
type Seconds = Int where 1 <= it <= 20
type Pause = Int where 5 <= it <= 300

// In tenths of a degree a minute, up to the default limit of 240 ppm a minute.
type Warming = Int where -35 <= it <= 35

// What was on the loop before the weak signal.
type Origin = nothing | car | truck

// The model knows only what's on the loop at the cut. A weak signal is more than traffic could be,
// and less than a departure leaves, with 30 ppm to spare.
test "a cut counts a weak signal if it's there, however it got there" (
  presence: Presence,
  size: Percent,
  origin: Origin,
  seconds: Seconds,
  pause: Pause,
  has_gone: Bool,
  tenths: Warming,
) {
  set_time_limit(120s)
  weak = F64(presence * 7 / 12 + 30 + (presence / 12 - 60) * size / 100)
  var rig = Rig.on(Layout.grid(1, 7), settings: Settings { presence }, noise_ppm: 5.0)
  rig.run(1m)
  match origin {
    :nothing => rig.put(1, weak, 1s)
    :car | :truck => {
      rig.put(1, if origin is :car { 2_000.0 } else { 4_000.0 }, 2m)
      rig.add_metal([(1, weak - rig.pavement.spaces[1].metal_ppm)], seconds * 1s)
    }
  }

  rig.warming.fill(F64(tenths) / 10.0)
  rig.run(pause * 1s)
  if has_gone { rig.put(1, 0.0, pause * 1s) }
  rig.events.clear()

  rig.set_presence(presence / 2)
  rig.run(1s)
  expect rig.changes() == if has_gone { [] } else { [(1, Change.arrived)] }
  rig.run(pause * 1s)
  rig.put(1, 0.0, 2m)
  expect rig.changes() == if has_gone { [] } else { [(1, Change.departed)] }
}
