// `presence` is raised, before a vehicle comes, under one or in the middle of its move.
import loopdetector/status { Change, Status }
import ../helpers/draws { Percent, Warming }
import ../helpers/rig { Rig, truck_ppm }
import ../helpers/stalling_card { Stall, scan_through }

test "a higher value ignores a weaker signal, and still sees a car come and a truck go" {
  var rig = Rig.with_trucks()
  rig.set_presence(900)
  rig.run(10m)
  rig.put(8, 700.0, 1m)
  rig.put(8, 0.0, 1m)
  expect rig.changes() == []
  rig.put(9, 1_000.0, 1s)
  expect rig.changes() == [(9, :arrived)]
  rig.put(0, 0.0, 15s)
  expect rig.changes() == [(0, :departed)]
}

test "a vehicle that's strong enough for a raised value goes by it at once" {
  (ppm, remainder) = each((620.0, 0.0), (truck_ppm, 500.0))
  var rig = Rig.row_with(ppm, 400)
  rig.set_presence(900)
  rig.warming[1] = -30.0
  for _ in 0..10 {
    rig.add_metal([(1, 450.0)], 3m)
    rig.run(10m)
    rig.add_metal([(1, -450.0)], 1s)
  }

  expect rig.changes() == []
  rig.warming[1] = 0.0
  rig.run(5m)
  rig.drive(1, remainder, 1s)
  expect rig.changes() == [(1, :departed)]
}

test "a weak trailer that has just been dropped isn't freed by a raise, or by a stall after it" {
  var rig = Rig.row_with(truck_ppm, 600)
  rig.pavement.spaces[1].metal_ppm = 500.0
  rig.run(each(1s, 5s, 20s))
  rig.set_presence(900)
  seconds = each(0, 60)
  Stall { time: seconds * 1s, warming_ppm: -4.0 * F64(seconds) }.happen(edit rig.pavement)
  rig.run(5m)
  expect rig.changes() == [(1, :trailer_dropped)]
  rig.expect_to_see_leave(1)
}

fn lot_with_truck() -> Rig {
  var rig = Rig.empty()
  rig.park(8, truck_ppm)
  rig
}

test "a raise as a tractor pulls clear doesn't free its trailer's space" {
  var rig = lot_with_truck()
  rig.put(8, 1_100.0, 10s)
  rig.set_presence(1_200)
  rig.run(2s)
  rig.put(8, 750.0, 1h)
  expect rig.changes() == [(8, :trailer_dropped)]
  rig.put(8, truck_ppm, 1m)
  rig.put(8, 0.0, 15s)
  expect rig.changes() == [(8, :trailer_collected), (8, :departed)]
}

test "a raise just after a drop doesn't free the trailer's space, even if traffic follows" {
  var rig = lot_with_truck()
  rig.put(8, 800.0, 12s)
  rig.set_presence(1_500)
  rig.run(9s)
  rig.put(8, 1_100.0, 10s)
  rig.put(8, 800.0, 10m)
  expect rig.changes() == [(8, :trailer_dropped)]
}

// The generated test found that the wider band ended such a crawl's move, and the old value with
// it.
test "a raise in a drop that takes 8 minutes doesn't free the trailer's space" {
  var rig = lot_with_truck()
  raised_at = each(15, 160)
  for second in 1..=480 {
    rig.put(8, truck_ppm - 10.0 * F64(second), 1s)
    if second == raised_at { rig.set_presence(1_500) }
  }

  rig.put(8, 750.0, 10m)
  expect rig.changes() == [(8, :trailer_dropped)]
}

test "once a drop with a raise in it is over, the next move goes by the new value" {
  var rig = lot_with_truck()
  rig.put(8, 1_500.0, 10s)
  rig.set_presence(1_200)
  rig.run(1m)
  rig.put(8, truck_ppm, 1m)
  rig.put(8, 750.0, 15s)
  expect rig.changes() == [(8, :trailer_dropped), (8, :trailer_collected), (8, :departed)]
}

test "a truck that has only just stopped is kept through a raise, a long break and traffic" {
  var rig = Rig.empty()
  rig.put(8, truck_ppm, 5s)
  expect rig.changes() == [(8, :arrived)]
  rig.set_presence(1_200)
  rig.restart(5m)
  rig.put(8, truck_ppm + 250.0, 1s)
  expect rig.detector.status(8) == :faulty(:coming_back)
  rig.events.clear()
  rig.run(14s)
  expect rig.changes().has((8, :restored)) and rig.detector.status(8) == :occupied
  rig.put(8, truck_ppm, 10m)
  expect rig.changes() == []
  rig.put(8, 0.0, 15s)
  expect rig.changes() == [(8, :departed)]
}

test "a move with two raises in it goes by the value from before both" {
  (left, change) = each((500.0, Change.trailer_dropped), (300.0, Change.departed))
  var rig = lot_with_truck()
  rig.put(8, 1_100.0, 5s)
  rig.set_presence(900)
  rig.run(5s)
  rig.set_presence(1_500)
  rig.run(2s)
  rig.put(8, left, 1m)
  expect rig.changes() == [(8, change)]
  rig.run(10m)
  expect rig.changes() == []
}

type Raised = Int where 700 <= it <= 1_500
type Trailer = Int where 500 <= it <= 1_000
type Partway = Int where 1_000 <= it <= 1_800
type Seconds = Int where 1 <= it <= 480
type Pause = Int where 0 <= it <= 20
type TrafficPpm = Int where 0 <= it <= 300

// A tractor pulls forward, pauses and pulls clear. After another pause, traffic passes for 10 s.
data Drop {
  partway: Partway,
  forward: Seconds,
  pause: Pause,
  trailer: Trailer,
  clear: Seconds,
  lull: Pause,
  traffic: TrafficPpm,
}

// The signal in each second of the drop.
fn Drop.signals(self) -> List<F64> {
  var signals = List<F64>()
  var from = truck_ppm
  for (to, seconds, pause) in [(@partway, @forward, @pause), (@trailer, @clear / 32 + 1, @lull)] {
    for second in 1..=seconds {
      signals.push(from + (F64(to) - from) * F64(second) / F64(seconds))
    }

    from = F64(to)
    signals.grow_by(pause, from)
  }

  signals + List.filled(10, from + F64(@traffic)) + [from]
}

// By the old value these are all dropped trailers. The truck may have come under a higher one.
test "no raise turns a drop into a departure, wherever in it the raise falls" (
  drop: Drop,
  first: Raised?,
  raised: Raised,
  moment: Percent,
) {
  set_time_limit(120s)
  var rig = Rig.row()
  rig.set_presence(first else 600)
  rig.put(1, truck_ppm, 2m)
  rig.set_presence(600)
  rig.run(1m)

  // The drop has begun once it has taken the loop further than noise could.
  signals = drop.signals()
  begun = signals.find_where(signal => signal < truck_ppm - 150.0) else panic("it ends lower")
  for second, signal in signals {
    rig.put(1, signal, 1s)
    if second == begun + (signals.size - 1 - begun) * moment / 100 { rig.set_presence(raised) }
  }

  rig.run(5m)
  expect rig.changes() == [(1, :arrived), (1, :trailer_dropped)]
  rig.put(1, truck_ppm, 1m)
  rig.put(1, 0.0, 15s)
  expect rig.changes() == [(1, :trailer_collected), (1, :departed)]
}

type Truck = Int where 3_200 <= it <= 8_000
type Place = Int where 0 <= it <= 16

// A break of this length is long, and can be bridged, under every raised value.
type LongSeconds = Int where 190 <= it <= 540

// A truck stops in 4 s, and its move is over in 30.
type Stood = Int where 4 <= it <= 45

// Traffic changes to a share of the raised value's limit, over some seconds or during a long break.
// The break is a restart, unless it has a place inside a scan.
type Disturbance = passing(Percent, Pause) | pause(Percent, LongSeconds, Place?)
type Disturbances = List<Disturbance> where it.size <= 8

// Returns how far the traffic changed in each break.
fn disturb(edit rig: Rig, truck: Truck, disturbances: [Disturbance]) -> List<F64> {
  var changes = List<F64>()
  for disturbance in disturbances {
    (:passing(share, _) | :pause(share, _, _)) = disturbance
    metal = F64(truck + rig.settings.presence * share / 200)
    additions: List<(Size, F64)> = [(1, metal - rig.pavement.spaces[1].metal_ppm)]
    match disturbance {
      :passing(_, seconds) => rig.add_metal(additions, (1 + seconds) * 1s)
      :pause(_, seconds, place) => {
        changes.push(additions[0].1.abs())
        warming_ppm = rig.warming[1] * F64(seconds) / 60.0
        stall = Stall { time: seconds * 1s, warming_ppm, additions }
        if place is some(calls) {
          scan_through(edit rig, stall, calls)
        } else {
          stall.happen(edit rig.pavement)
          rig.restart(stall.time + 1s)
        }

        rig.run(15s)
      }
    }
  }

  changes
}

// Most of the laws leave this truck out, since it's watched until its move is over. Traffic that
// leaves just before the raise has that happen to a truck that's standing, too.
test "a truck that has stopped is kept through any raise, traffic and long breaks" (
  truck: Truck,
  stood: Stood,
  had_traffic: Bool,
  raised: Raised,
  warming: Warming,
  disturbances: Disturbances,
) {
  set_time_limit(120s)
  var rig = Rig.row()

  // A lot whose weather is at the limit, with noise on top, isn't bridged.
  rig.warming.fill(F64(warming) * 0.9)
  rig.run(1m)
  rig.park(1, F64(truck) + if had_traffic { 200.0 } else { 0.0 }, stood * 1s)
  if had_traffic { rig.put(1, F64(truck), 1s) }
  rig.set_presence(raised)
  changes = disturb(edit rig, truck, disturbances)
  rig.run(2m)

  said = rig.events.filter(event => event.space == 1).map(event => event.status)

  // The first break ends the watch. But traffic that's past the old limit in it leaves the two
  // values in dispute, which loses the calibration, as NOTES.md says.
  if changes.first() is some(change) and change > 300.0 and said.last() == :faulty(:uncalibrated) {
    expect said.size <= 2 and said.all(status => status is :faulty(_))
    return
  }

  expect said == changes.flat_map(_ => [Status.faulty(:coming_back), :occupied])
  rig.events.clear()
  rig.expect_to_see_leave(1)
}
