// `presence` is raised, before a vehicle comes, under one or in the middle of its move.
import loopdetector/status { Change }
import ../helpers/draws { Percent }
import ../helpers/rig { Rig, truck_ppm }
import ../helpers/stalling_card { Stall }

test "a higher value ignores a weaker signal, and still sees a car come and a truck go" {
  var rig = Rig.with_trucks()
  rig.set_presence(900)
  rig.run(10m)
  rig.put(8, 700.0, 1m)
  rig.put(8, 0.0, 1m)
  expect rig.changes() == []
  rig.put(9, 1_000.0, 1s)
  expect rig.changes() == [(9, :arrived)]
  rig.put(0, 0.0, 15s)
  expect rig.changes() == [(0, :departed)]
}

test "a vehicle that's strong enough for a raised value goes by it at once" {
  (ppm, remainder) = each((620.0, 0.0), (truck_ppm, 500.0))
  var rig = Rig.row_with(ppm, 400)
  rig.set_presence(900)
  rig.warming[1] = -30.0
  for _ in 0..10 {
    rig.add_metal([(1, 450.0)], 3m)
    rig.run(10m)
    rig.add_metal([(1, -450.0)], 1s)
  }

  expect rig.changes() == []
  rig.warming[1] = 0.0
  rig.run(5m)
  rig.drive(1, remainder, 1s)
  expect rig.changes() == [(1, :departed)]
}

test "a weak trailer that has just been dropped isn't freed by a raise, or by a stall after it" {
  var rig = Rig.row_with(truck_ppm, 600)
  rig.pavement.spaces[1].metal_ppm = 500.0
  rig.run(each(1s, 5s, 20s))
  rig.set_presence(900)
  seconds = each(0, 60)
  Stall { time: seconds * 1s, warming_ppm: -4.0 * F64(seconds) }.happen(edit rig.pavement)
  rig.run(5m)
  expect rig.changes() == [(1, :trailer_dropped)]
  rig.expect_to_see_leave(1)
}

fn lot_with_truck() -> Rig {
  var rig = Rig.empty()
  rig.park(8, truck_ppm)
  rig
}

test "a raise as a tractor pulls clear doesn't free its trailer's space" {
  var rig = lot_with_truck()
  rig.put(8, 1_100.0, 10s)
  rig.set_presence(1_200)
  rig.run(2s)
  rig.put(8, 750.0, 1h)
  expect rig.changes() == [(8, :trailer_dropped)]
  rig.put(8, truck_ppm, 1m)
  rig.put(8, 0.0, 15s)
  expect rig.changes() == [(8, :trailer_collected), (8, :departed)]
}

test "a raise just after a drop doesn't free the trailer's space, even if traffic follows" {
  var rig = lot_with_truck()
  rig.put(8, 800.0, 12s)
  rig.set_presence(1_500)
  rig.run(9s)
  rig.put(8, 1_100.0, 10s)
  rig.put(8, 800.0, 10m)
  expect rig.changes() == [(8, :trailer_dropped)]
}

// The generated test found that the wider band ended such a crawl's move, and the old value with
// it.
test "a raise in a drop that takes 8 minutes doesn't free the trailer's space" {
  var rig = lot_with_truck()
  raised_at = each(15, 160)
  for second in 1..=480 {
    rig.put(8, truck_ppm - 10.0 * F64(second), 1s)
    if second == raised_at { rig.set_presence(1_500) }
  }

  rig.put(8, 750.0, 10m)
  expect rig.changes() == [(8, :trailer_dropped)]
}

test "once a drop with a raise in it is over, the next move goes by the new value" {
  var rig = lot_with_truck()
  rig.put(8, 1_500.0, 10s)
  rig.set_presence(1_200)
  rig.run(1m)
  rig.put(8, truck_ppm, 1m)
  rig.put(8, 750.0, 15s)
  expect rig.changes() == [(8, :trailer_dropped), (8, :trailer_collected), (8, :departed)]
}

test "a truck that has only just stopped is kept through a raise, a long break and traffic" {
  var rig = Rig.empty()
  rig.put(8, truck_ppm, 5s)
  expect rig.changes() == [(8, :arrived)]
  rig.set_presence(1_200)
  rig.restart(5m)
  rig.put(8, truck_ppm + 250.0, 1s)
  expect rig.detector.status(8) == :faulty(:coming_back)
  rig.events.clear()
  rig.run(14s)
  expect rig.changes().has((8, :restored)) and rig.detector.status(8) == :occupied
  rig.put(8, truck_ppm, 10m)
  expect rig.changes() == []
  rig.put(8, 0.0, 15s)
  expect rig.changes() == [(8, :departed)]
}

test "a move with two raises in it goes by the value from before both" {
  (left, change) = each((500.0, Change.trailer_dropped), (300.0, Change.departed))
  var rig = lot_with_truck()
  rig.put(8, 1_100.0, 5s)
  rig.set_presence(900)
  rig.run(5s)
  rig.set_presence(1_500)
  rig.run(2s)
  rig.put(8, left, 1m)
  expect rig.changes() == [(8, change)]
  rig.run(10m)
  expect rig.changes() == []
}

type Raised = Int where 700 <= it <= 1_500
type Trailer = Int where 500 <= it <= 1_000
type Partway = Int where 1_000 <= it <= 1_800
type Seconds = Int where 1 <= it <= 480
type Pause = Int where 0 <= it <= 20
type TrafficPpm = Int where 0 <= it <= 300

// A tractor pulls forward, pauses and pulls clear. After another pause, traffic passes for 10 s.
data Drop {
  partway: Partway,
  forward: Seconds,
  pause: Pause,
  trailer: Trailer,
  clear: Seconds,
  lull: Pause,
  traffic: TrafficPpm,
}

// The signal in each second of the drop.
fn Drop.signals(self) -> List<F64> {
  var signals = List<F64>()
  var from = truck_ppm
  for (to, seconds, pause) in [(@partway, @forward, @pause), (@trailer, @clear / 32 + 1, @lull)] {
    for second in 1..=seconds {
      signals.push(from + (F64(to) - from) * F64(second) / F64(seconds))
    }

    from = F64(to)
    signals.grow_by(pause, from)
  }

  signals + List.filled(10, from + F64(@traffic)) + [from]
}

// By the old value these are all dropped trailers. The truck may have come under a higher one.
test "no raise turns a drop into a departure, wherever in it the raise falls" (
  drop: Drop,
  first: Raised?,
  raised: Raised,
  moment: Percent,
) {
  set_time_limit(120s)
  var rig = Rig.row()
  rig.set_presence(first else 600)
  rig.put(1, truck_ppm, 2m)
  rig.set_presence(600)
  rig.run(1m)

  // The drop has begun once it has taken the loop further than noise could.
  signals = drop.signals()
  begun = signals.find_where(signal => signal < truck_ppm - 150.0) else panic("it ends lower")
  for second, signal in signals {
    rig.put(1, signal, 1s)
    if second == begun + (signals.size - 1 - begun) * moment / 100 { rig.set_presence(raised) }
  }

  rig.run(5m)
  expect rig.changes() == [(1, :arrived), (1, :trailer_dropped)]
  rig.put(1, truck_ppm, 1m)
  rig.put(1, 0.0, 15s)
  expect rig.changes() == [(1, :trailer_collected), (1, :departed)]
}
