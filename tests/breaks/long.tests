// Scanning stops for minutes, and the world goes on meanwhile.
import loopdetector { Detector }
import loopdetector/settings { Settings }
import loopdetector/status { Change, Counts, Event, Status }
import ../helpers/rig { Rig, trailer_ppm, truck_ppm }
import ../helpers/stalling_card { Stall, last_place, scan_through }

const coming_back = Status.faulty(:coming_back)
const uncalibrated = Status.faulty(:uncalibrated)

type Kind = restart | stall

// Has the next scan start this long after the last one did.
fn pause(edit rig: Rig, length: Duration, kind: Kind = :restart) {
  match kind {
    :restart => rig.restart(length)
    :stall => rig.pavement.pass(length - 1s / rig.scans_per_second)
  }
}

// Expects every space to be coming back in the next scan, and to have come back within 15 s.
fn expect_back(edit rig: Rig, statuses: [Status]) {
  rig.run(1s)
  expect rig.statuses() == List.filled(12, coming_back)
  expect replace(edit rig.events, []).map(event => event.change) == List.filled(12, Change.failed)
  rig.run(14s)
  rig.events.sort_by(event => event.space)
  expect rig.events
    == List.filled_by(12, space => Event { space, change: :restored, status: statuses[space] })
  rig.events.clear()
}

test "a lot that cools in a break comes back as it was, and sees its weakest vehicles leave" {
  var rig = Rig.busy()
  before = rig.statuses()
  pause(edit rig, 5m, each(Kind.all))
  rig.warm_all(-1_000.0)
  expect_back(edit rig, before)
  expect rig.detector.counts() == Counts { free: 4, occupied: 8, faulty: 0 }

  rig.run(10m)
  rig.drive(6, 0.0)
  rig.drive(7, 0.0)
  expect rig.changes() == [(6, :departed), (7, :departed)]
}

fn lot_after_four_moves() -> Rig {
  var rig = Rig.busy()
  pause(edit rig, 5m, each(Kind.all))
  rig.warm_all(500.0)
  for (space, ppm) in [(0, 0.0), (1, trailer_ppm), (6, 0.0), (8, truck_ppm)] {
    rig.pavement.spaces[space].metal_ppm = ppm
  }

  rig
}

test "vehicles that moved in a break are weighed, unless weather could read the same" {
  var rig = lot_after_four_moves()
  rig.run(15s)
  expect [0, 8, 6].map(space => rig.detector.status(space)) == [:free, :occupied, uncalibrated]
  expect rig.detector.counts() == Counts { free: 4, occupied: 7, faulty: 1 }
  rig.run(45s)
  expect rig.detector.status(1) == :dropped_trailer
  rig.run(10m)
  expect not rig.events.any(event => event.change is :arrived | :departed)
}

test "a break is not bridged if only seven of twelve agree" {
  var rig = lot_after_four_moves()
  rig.pavement.spaces[2].metal_ppm = 0.0
  for time in [1s, 10m] {
    rig.run(time)
    expect rig.statuses() == List.filled(12, uncalibrated)
  }
}

test "a break of exactly 8 minutes is bridged, and a longer one isn't" {
  var rig = Rig.busy()
  before = rig.statuses()
  kind = each(Kind.all)
  pause(edit rig, 8m, kind)
  expect_back(edit rig, before)
  pause(edit rig, 8m + 1us, kind)
  rig.run(1s)
  expect rig.statuses() == List.filled(12, uncalibrated)
}

test "a break that's unknown, negative or too long loses every calibration" {
  var rig = Rig.busy()
  rig.restart(each(none, -1s, -1us, 8m + 1s, 8m + 1us, Duration.from_seconds(Int.max_value())))
  for time in [1s, 10m] {
    rig.run(time)
    expect rig.statuses() == List.filled(12, :faulty(:uncalibrated))
  }
}

test "a trailer whose loop doesn't warm with the rest is never taken to have left" {
  var rig = Rig.busy()
  var expected = rig.statuses()
  expected[6] = uncalibrated
  pause(edit rig, 5m)
  rig.warm_all(1_000.0)
  rig.set_weather(6, 0.0)
  rig.run(15s)
  expect rig.statuses() == expected
  rig.run(10m)
  expect rig.events.filter(event => event.space == 6).map(event => event.status) == [uncalibrated]
}

test "a loop that had sunk stays sunk, and one that's cut in a break loses its calibration" {
  var rig = Rig.busy()
  var expected = rig.statuses()
  for _ in 0..6 {
    rig.warm(9, -500.0)
    rig.run(40s)
  }

  expected[9] = :faulty(:sunk)
  expect rig.statuses() == expected
  pause(edit rig, 5m)
  rig.pavement.spaces[10].damage = :cut
  rig.run(15s)
  expected[10] = :faulty(:no_signal)
  expect rig.statuses() == expected

  rig.pavement.spaces[10].damage = none
  rig.run(15s)
  expected[10] = uncalibrated
  expect rig.statuses() == expected
  expect rig.detector.calibrate(9) fails :already_calibrated
  rig.detector.reset(9)
  expect rig.detector.calibrate(9) succeeds
}

// The limits are those of the driver before it could bridge a break.
test "a break is bridged just when it would have lost the calibrations, at any pace" {
  (scans_per_second, longest) = each((1, 73s), (2, 72.5s), (10, 72.1s))
  var rig = Rig.busy()
  before = rig.statuses()
  rig.scans_per_second = scans_per_second
  rig.run(1s)
  kind = each(Kind.all)
  pause(edit rig, longest, kind)
  rig.run(1m)
  expect rig.changes() == []
  pause(edit rig, longest + each(1ms, 1s, 3s), kind)
  expect_back(edit rig, before)
}

test "two short breaks with no time to settle between them make a long one" {
  var rig = Rig.busy()
  before = rig.statuses()
  pause(edit rig, 60s)
  rig.run(2s)
  pause(edit rig, 60s)
  expect_back(edit rig, before)
}

test "the limits of a break follow the settings" {
  var rig = Rig.busy(Settings { presence: 700, local_drift_per_minute: 20, settle_time: 10s })
  var expected = rig.statuses()
  expected[0] = :free
  pause(edit rig, 14m)
  rig.pavement.spaces[0].metal_ppm = 0.0
  rig.warm(11, 380.0)
  rig.run(35s)
  expect rig.statuses() == expected
  pause(edit rig, 14m + 1s)
  rig.run(1s)
  expect rig.statuses() == List.filled(12, uncalibrated)
}

test "a lot that cools in a stall inside a scan comes back too, wherever the stall falls" {
  start = Rig.busy()
  for place in 0..=last_place(start) {
    var rig = copy start
    scan_through(edit rig, Stall { time: 5m - 1s, warming_ppm: -1_000.0 }, place)
    expect_back(edit rig, start.statuses())
    rig.run(10m)
    rig.drive(6, 0.0)
    rig.drive(7, 0.0)
    expect rig.changes() == [(6, :departed), (7, :departed)]
  }
}

test "a stall of any length ends the same inside a scan as between two, even with a restart after it" {
  start = Rig.busy()
  seconds = each(71, 72, 73, 74, 76, 300, 479, 480)
  stall = Stall {
    time: seconds * 1s,
    warming_ppm: F64(seconds),
    additions: [(0, -truck_ppm), (8, truck_ppm)],
  }

  var between = copy start
  stall.happen(edit between.pavement)
  between.run(1m)
  expect between.detector.counts().faulty == if seconds < 480 { 0 } else { 12 }

  for place in 0..=last_place(start) {
    for restarts in [false, true] {
      var inside = copy start
      scan_through(edit inside, stall, place)
      if restarts { inside.restart(stall.time + 1s) }
      inside.run(1m)
      expect inside.statuses() == between.statuses()
      expect inside.events.count(event => event.change is :restored)
        == between.events.count(event => event.change is :restored)
    }
  }
}

test "stalls inside one scan after another add up to one break" {
  var rig = Rig.busy()
  before = rig.statuses()
  (scans, is_bridged) = each((4, true), (5, false))
  for _ in 0..scans {
    scan_through(edit rig, Stall { time: 100s, warming_ppm: -390.0 }, 9)
  }

  if is_bridged {
    expect_back(edit rig, before)
  } else {
    expect rig.statuses() == List.filled(12, uncalibrated)
  }
}

test "a count that's only missing in the scan that stalled doesn't lose a calibration" {
  var rig = Rig.busy()
  before = rig.statuses()
  rig.pavement.spaces[8].damage = :cut
  scan_through(edit rig, Stall { time: 5m }, 0)
  expect rig.detector.status(8) == :faulty(:no_signal)
  rig.pavement.spaces[8].damage = none
  rig.run(15s)
  expect rig.statuses() == before
}

test "a move that hadn't settled before a break is weighed as it was last seen" {
  var rig = Rig.busy()
  var expected = rig.statuses()
  (space, ppm, status) = each(
    (0, 0.0, Status.free),
    (6, 0.0, Status.free),
    (0, trailer_ppm, Status.dropped_trailer),
    (6, truck_ppm, Status.occupied),
    (8, 700.0, Status.occupied),
  )
  expected[space] = status
  rig.pavement.spaces[space].metal_ppm = ppm
  rig.run(each(1s, 3s, 20s))
  pause(edit rig, 8m)
  rig.warm_all(each(-1_900.0, 0.0, 1_900.0))
  rig.run(1m)
  expect rig.statuses() == expected

  rig.drive(space, 0.0, 1s)
  expect rig.detector.status(space) == :free
}

test "a truck that's halfway in or out at either end of a break is followed" {
  var rig = Rig.busy()
  var expected = rig.statuses()
  rig.add_metal([(0, -3_000.0), (8, 3_000.0)], 15s)
  pause(edit rig, 8m)
  rig.warm_all(each(-500.0, 500.0))
  rig.add_metal([(0, -3_000.0), (8, 3_000.0), (1, -3_000.0), (9, 3_000.0)], 1s)
  rig.add_metal([(1, -3_000.0), (9, 3_000.0)], 15s)
  rig.run(15s)
  for space in [0, 1] { expected[space] = :free }
  for space in [8, 9] { expected[space] = :occupied }
  expect rig.statuses() == expected
}

test "a loop that's wet after a break keeps its car, even if the lot's weather is wrong" {
  var rig = Rig.busy()
  pause(edit rig, 5m)
  for space in 0..12 {
    rig.set_weather(space, if space == 7 { -300.0 } else { 300.0 })
  }

  rig.pavement.spaces[7].damage = :wet
  rig.run(20s)
  expect rig.detector.status(7) == :faulty(:below_empty)
  rig.pavement.spaces[7].damage = none
  rig.run(10m)
  expect not rig.events.any(event => event.space == 7 and event.status is :free)
}

test "a loop that sinks a little in each of many breaks is found to have sunk" {
  var rig = Rig.busy()
  kind = each(Kind.all)
  for _ in 0..8 {
    pause(edit rig, 80s, kind)
    rig.warm_all(-300.0)
    rig.warm(9, -320.0)
    rig.run(12s)
  }

  expect rig.detector.status(9) == :faulty(:sunk)
  expect rig.detector.counts() == Counts { free: 3, occupied: 8, faulty: 1 }
}

test "a space that's still coming back isn't counted in the next break" {
  var rig = Rig.busy()
  pause(edit rig, 5m)
  rig.run(5s)
  pause(edit rig, 5m)
  rig.run(1s)
  expect rig.statuses() == List.filled(12, uncalibrated)
}

test "the save from before a long break bridges a second one that comes before the spaces are back" {
  var rig = Rig.busy()
  before = rig.statuses()
  earlier = rig.detector.save()
  pause(edit rig, 3m)
  rig.run(5s)
  expect rig.statuses() == List.filled(12, coming_back)

  rig.events.clear()
  rig.detector = Detector.resume(rig.layout, rig.settings, earlier, 3m + 5s + 3m)
  expect_back(edit rig, before)
}
