// Generated breaks: against the rule as it's written, against a stall, and against the worst lot.
import loopdetector { Detector }
import loopdetector/card { Card }
import loopdetector/pavement { Damage, Pavement }
import loopdetector/status { Status }
import ./helpers/rig { Rig, car_ppm, trailer_ppm, truck_ppm }
import ./helpers/stalling_card { Stall, scan_through }

type Space = Int where 0 <= it < 12
type Place = Int where 0 <= it <= 29

// A percentage of the fastest weather, or of some other limit, either way.
type Share = Int where -100 <= it <= 100

table Load | ppm: F64 {
  nothing  | 0.0
  car      | car_ppm
  trailer  | trailer_ppm
  truck    | truck_ppm
}

// What a loop reads, in ppm, with no noise.
fn ppm_at(rig: Rig, space: Int) -> F64 {
  var ppm = rig.weather(space) + rig.pavement.spaces[space].metal_ppm
  for (a, b) in rig.layout.adjacent {
    if a == space { ppm += rig.pavement.spaces[b].metal_ppm * 0.005 }
    if b == space { ppm += rig.pavement.spaces[a].metal_ppm * 0.005 }
  }

  ppm
}

// What the rule says each space comes back as, or none if counting ticks could tip it.
fn model(before: Rig, after: Rig, seconds: Int) -> List<Status>? {
  is_cut = after.pavement.spaces.map(here => here.damage is :cut)
  changes = List.filled_by(12, space => ppm_at(after, space) - ppm_at(before, space))
  counted = List
    .filled_by(12, space => space)
    .filter(space => before.detector.status(space) is not :faulty(_) and not is_cut[space])
  median =
    counted.map(space => changes[space]).sorted_by(ppm => ppm).get((counted.size - 1) / 2) else 0.0
  allowed = 4.0 * F64(seconds)
  agreeing = counted.count(space => (changes[space] - median).abs() <= 350.0)
  is_bridged = seconds <= 480
    and agreeing >= 5
    and 3 * agreeing >= 2 * counted.size
    and median.abs() <= allowed

  var margins = [median.abs() - allowed] + List<F64>()
  var statuses = List<Status>()
  for space, change in changes {
    margins.extend([(change - median).abs() - 350.0, change.abs() - allowed - 350.0])
    was = before.detector.status(space)
    metal = after.pavement.spaces[space].metal_ppm
    statuses.push(
      if is_cut[space] {
        :faulty(:no_signal)
      } else if not is_bridged or not counted.has(space) {
        :faulty(:uncalibrated)
      } else if (change - median).abs() <= 350.0 {
        was
      } else if change.abs() <= allowed + 350.0 {
        :faulty(:uncalibrated)
      } else if metal == 0.0 {
        :free
      } else if metal < truck_ppm and space <= 6 {
        :dropped_trailer
      } else {
        :occupied
      }
    )
  }

  if margins.any(margin => margin.abs() < 15.0) { none } else { statuses }
}

type LongSeconds = Int where 74 <= it <= 490
type Moves = List<(Space, Load)> where it.size <= 7
type Few = List<Space> where it.size <= 4

test "a long break ends as the rule says" (
  seconds: LongSeconds,
  weather: Share,
  shade: [Share; 12],
  moves: Moves,
  discarded: Few,
  cut: Few,
) {
  set_time_limit(120s)
  var before = Rig.busy()
  before.pavement.noise_ppm = 0.0
  for space in discarded { before.detector.reset(space) }
  before.run(1m)

  // The weather goes up to a tenth past its limit, and each loop has up to 100 ppm of its own.
  var rig = copy before
  for space in 0..12 {
    rig.warm(space, 0.044 * F64(seconds * weather) + F64(shade[space]))
  }

  for (space, load) in moves { rig.pavement.spaces[space].metal_ppm = load.ppm }
  for space in cut { rig.pavement.spaces[space].damage = :cut }
  expected = model(before, rig, seconds) else return
  rig.restart(seconds * 1s)
  rig.run(1m)
  expect rig.statuses() == expected
  expect not rig.events.any(event => event.change is :arrived | :departed)
}

type Seconds = Int where 0 <= it <= 500
type Scans = Int where 1 <= it <= 40
type Presence = Int where 200 <= it <= 1_500

type Step =
  | scan(Scans)
  | pause(Seconds)
  | stall(Seconds, Place)
  | move(Space, Load)
  | warm(Share)
  | damage(Space, Damage?)
  | reset(Space)
  | calibrate(Space)
  | change(Presence)

type Steps = List<Step> where it.size <= 30

test "a restart before any scan gives the same statuses and events as a stall" (steps: Steps) {
  set_time_limit(120s)
  var running = Rig.busy()
  var restarted = copy running.detector
  var last_start = running.pavement.time - 1s
  for step in steps + [Step.scan(15)] {
    match step {
      :pause(seconds) => running.pavement.pass(seconds * 1s)
      :move(space, load) => running.pavement.spaces[space].metal_ppm = load.ppm
      :warm(share) => running.warm_all(6.0 * F64(share))
      :damage(space, damage) => running.pavement.spaces[space].damage = damage
      :reset(space) => {
        running.detector.reset(space)
        restarted.reset(space)
      }
      :calibrate(space) => {
        running.detector.calibrate(space) catch _ {}
        restarted.calibrate(space) catch _ {}
      }
      :change(presence) => {
        running.set_presence(presence)
        restarted.set_presence(presence)
      }
      :stall(seconds, place) =>
        scan_both(edit running, edit restarted, edit last_start, seconds, place)
      :scan(scans) => for _ in 0..scans {
        scan_both(edit running, edit restarted, edit last_start, 0, 0)
      }
    }
  }
}

// One scan of the running detector, and one of the other, resumed on a copy of the same pavement.
fn scan_both(
  edit running: Rig,
  edit restarted: Detector,
  edit last_start: Duration,
  seconds: Int,
  place: Place,
) {
  running.events.clear()
  var twin = copy running
  break_time = running.pavement.time - last_start
  twin.detector = Detector.resume(twin.layout, twin.settings, restarted.save(), break_time)
  last_start = running.pavement.time

  scan_through(edit running, Stall { time: seconds * 1s }, place)
  scan_through(edit twin, Stall { time: seconds * 1s }, place)
  expect twin.events == running.events and twin.statuses() == running.statuses()
  restarted = twin.detector
}

// A break, in which the traffic on space 0 comes or goes. The rest of the lot changes by up to
// 2,000 ppm together, whatever the weather is. Then there's a while with no break.
data Break { seconds: Seconds, place: Place?, weather: Share, others: Share, scans: Scans }

type Breaks = List<Break> where it.size <= 4

// From README.md's 700 ppm, under which traffic alone can free it, with room for noise.
type Trailer = Int where 750 <= it <= 1_200

fn stand_through(trailer: Int, stood: Int, breaks: [Break], has_lenders: Bool) {
  var rig = Rig.new(1, 7)
  if not has_lenders {
    for space in 1..7 { rig.detector.reset(space) }
  }

  rig.add_metal([(0, truck_ppm)], 1s)
  rig.run(1m)
  rig.add_metal([(0, 300.0)], 1s)
  rig.run(3m)
  rig.add_metal([(0, F64(trailer) - truck_ppm)], 1s)
  rig.run(stood * 1s)
  rig.events.clear()

  var overrun = 0s
  for done, pause in breaks {
    var stall = Stall {
      time: pause.seconds * 1s,
      warming_ppm: 0.04 * F64(pause.seconds * pause.weather),
      additions: [(0, if done % 2 == 0 { -300.0 } else { 300.0 })],
    }

    // Space 1 stays as it is, so that no more spills onto space 0.
    for space in 2..7 { stall.additions.push((space, 20.0 * F64(pause.others))) }
    if pause.place is some(place) {
      scan_through(edit rig, stall, place % 17)
    } else {
      stall.happen(edit rig.pavement)
      rig.restart(overrun + stall.time + 1s)
      rig.run(1s)
    }

    rig.run((pause.scans - 1) * 1s)
    overrun = if pause.place is not none and pause.scans == 1 { stall.time } else { 0s }
  }

  rig.run(3m)
  expect not rig.events.any(event => event.space == 0 and event.status is :free)
}

test "no break frees a trailer that stood through it, whatever the rest of the lot did" (
  trailer: Trailer,
  stood: Scans,
  breaks: Breaks,
  has_lenders: Bool,
) {
  set_time_limit(120s)
  stand_through(trailer, stood, breaks, has_lenders)
}
