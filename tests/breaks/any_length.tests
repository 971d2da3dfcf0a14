// What holds of a break of any length: a restart is like a stall, and neither forgets a vehicle.
import loopdetector { Detector }
import loopdetector/card { Card }
import loopdetector/pavement { Damage }
import loopdetector/settings { Settings }
import loopdetector/status { Change }
import ../helpers/draws { GridSpace, Load, Share }
import ../helpers/rig { Rig, trailer_ppm, truck_ppm }
import ../helpers/stalling_card { Stall, scan_through }

test "a detector that's resumed after every scan reports what one that never stops does" {
  var steady = Rig.busy()
  var restarted = copy steady.detector
  var changes = List<(Size, Change)>()
  for second in 1..=800 {
    steady.pavement.spaces[8].metal_ppm = match second {
      1..=30 => truck_ppm * F64(second) / 30.0
      31..=330 | 631..=690 => truck_ppm
      331..=630 => trailer_ppm
      else => 0.0
    }

    // It's given the same counts, and its card's clock always shows zero.
    var twin = copy steady
    twin.detector = Detector.resume(steady.layout, Settings {}, restarted.save(), 1s)
    with Card = edit twin.pavement {
      Card.uptime.answer_next(0s)
      Card.uptime.answer_next(twin.detector.scan_time())
      twin.events = twin.detector.scan()
    }

    restarted = twin.detector
    steady.run(1s)
    expect twin.events == steady.events and restarted.save() == steady.detector.save()
    changes.append(steady.changes())
  }

  expect changes == [(8, :arrived), (8, :trailer_dropped), (8, :trailer_collected), (8, :departed)]
}

// After how many of its calls a scan of the rig's usual lot stalls.
type Place = Int where 0 <= it <= 29

type Seconds = Int where 0 <= it <= 500
type Scans = Int where 1 <= it <= 40
type Presence = Int where 200 <= it <= 1_500

type Step =
  | scan(Scans)
  | pause(Seconds)
  | stall(Seconds, Place)
  | move(GridSpace, Load)
  | warm(Share)
  | damage(GridSpace, Damage?)
  | reset(GridSpace)
  | calibrate(GridSpace)
  | change(Presence)

type Steps = List<Step> where it.size <= 30

test "a restart before any scan gives the same statuses and events as a stall" (steps: Steps) {
  set_time_limit(120s)
  var running = Rig.busy()
  var restarted = copy running.detector
  var last_start = running.pavement.time - 1s
  for step in steps + [Step.scan(15)] {
    match step {
      :pause(seconds) => running.pavement.pass(seconds * 1s)
      :move(space, load) => running.pavement.spaces[space].metal_ppm = load.ppm
      :warm(share) => running.warm_all(6.0 * F64(share))
      :damage(space, damage) => running.pavement.spaces[space].damage = damage
      :reset(space) => {
        running.detector.reset(space)
        restarted.reset(space)
      }
      :calibrate(space) => {
        running.detector.calibrate(space) catch _ {}
        restarted.calibrate(space) catch _ {}
      }
      :change(presence) => {
        running.set_presence(presence)
        restarted.set_presence(presence)
      }
      :stall(seconds, place) =>
        scan_both(edit running, edit restarted, edit last_start, seconds, place)
      :scan(scans) => for _ in 0..scans {
        scan_both(edit running, edit restarted, edit last_start, 0, 0)
      }
    }
  }
}

// One scan of the running detector, and one of the other, resumed on a copy of the same pavement.
fn scan_both(
  edit running: Rig,
  edit restarted: Detector,
  edit last_start: Duration,
  seconds: Int,
  place: Place,
) {
  running.events.clear()
  var twin = copy running
  break_time = running.pavement.time - last_start
  twin.detector = Detector.resume(twin.layout, twin.settings, restarted.save(), break_time)
  last_start = running.pavement.time

  scan_through(edit running, Stall { time: seconds * 1s }, place)
  scan_through(edit twin, Stall { time: seconds * 1s }, place)
  expect twin.events == running.events and twin.statuses() == running.statuses()
  restarted = twin.detector
}

// A break, in which the traffic on space 0 comes or goes. The rest of the lot changes by up to
// 2,000 ppm together, whatever the weather is. Then there's a while with no break.
data Break { seconds: Seconds, place: Place?, weather: Share, others: Share, scans: Scans }

type Breaks = List<Break> where it.size <= 4

// From LIMITS.md's 700 ppm, under which traffic alone can free it, with room for noise.
type Trailer = Int where 750 <= it <= 1_200

fn stand_through(trailer: Int, stood: Int, breaks: [Break], has_lenders: Bool) {
  var rig = Rig.new(1, 7)
  if not has_lenders {
    for space in 1..7 { rig.detector.reset(space) }
  }

  rig.add_metal([(0, truck_ppm)], 1s)
  rig.run(1m)
  rig.add_metal([(0, 300.0)], 1s)
  rig.run(3m)
  rig.add_metal([(0, F64(trailer) - truck_ppm)], 1s)
  rig.run(stood * 1s)
  rig.events.clear()

  var overrun = 0s
  for done, pause in breaks {
    var stall = Stall {
      time: pause.seconds * 1s,
      warming_ppm: 0.04 * F64(pause.seconds * pause.weather),
      additions: [(0, if done % 2 == 0 { -300.0 } else { 300.0 })],
    }

    // Space 1 stays as it is, so that no more spills onto space 0.
    for space in 2..7 { stall.additions.push((space, 20.0 * F64(pause.others))) }
    if pause.place is some(place) {
      scan_through(edit rig, stall, place % 17)
    } else {
      stall.happen(edit rig.pavement)
      rig.restart(overrun + stall.time + 1s)
      rig.run(1s)
    }

    rig.run((pause.scans - 1) * 1s)
    overrun = if pause.place is not none and pause.scans == 1 { stall.time } else { 0s }
  }

  rig.run(3m)
  expect not rig.events.any(event => event.space == 0 and event.status is :free)
}

test "no break frees a trailer that stood through it, whatever the rest of the lot did" (
  trailer: Trailer,
  stood: Scans,
  breaks: Breaks,
  has_lenders: Bool,
) {
  set_time_limit(120s)
  stand_through(trailer, stood, breaks, has_lenders)
}
