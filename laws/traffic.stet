// A vehicle that stands still is never forgotten, however many others come and go around it.
//
// In a busy lot, here and in the other laws, the ground is a floor: the lowest that the loop could
// have read, with no other vehicle near and the noise at its lowest. Only the weather moves that.
part of proved

// Other vehicles may add half of `presence` to a loop, and noise spreads it by another twelfth.
spec fn spread(settings: Settings) -> Int {
  settings.presence * 500 + settings.presence * 1_000 / 12
}

// Whether only traffic and noise are between a floor and a reading.
spec fn is_above(floor: Ground, reading: Int, settings: Settings) -> Bool {
  floor.level <= reading <= floor.level + spread(settings)
}

// Whether weather, traffic and noise are all that move a loop in one scan, if it gives a reading.
spec fn is_stood_through(
  space: Space,
  floor: Ground,
  busy: GroundScan,
  settings: Settings,
) -> Bool {
  is_weather(floor, busy.ground, busy.scan, settings)
    and if space.reading(busy.scan.count) is some(reading) {
      is_above(busy.ground, reading, settings)
    }
}

spec fn is_only_traffic(
  space: Space,
  start: Ground,
  scans: [GroundScan],
  settings: Settings,
) -> Bool {
  every done, busy in scans {
    is_stood_through(space, ground_after(done, start, scans), busy, settings)
  }
}

// Whether a scan comes in time, and gives a reading.
spec fn is_read_in_time(space: Space, scan: Scan, settings: Settings) -> Bool {
  is_in_time(scan, settings) and space.reading(scan.count) is not none
}

spec fn is_unbroken(space: Space, scans: [GroundScan], settings: Settings) -> Bool {
  every busy in scans { is_read_in_time(space, busy.scan, settings) }
}

// Whether a tracker has a vehicle, and a band that weather and traffic can't leave.
spec fn is_standing(tracker: Tracker, floor: Ground, settings: Settings) -> Bool {
  unseen = floor.late + (tracker.band.unseen else 0)
  tracker.contents is not :empty
    and tracker.band.course is :standing
    and floor.level - unseen <= tracker.band.low
    and tracker.band.high <= floor.level + spread(settings) + unseen
}

spec fn is_parked(space: Space, floor: Ground, settings: Settings) -> Bool {
  space.is_parked(
    floor.level - floor.late,
    floor.level + floor.late + spread(settings),
    Limits.new(settings, 0s),
  )
}

// A parked vehicle keeps its status, however often others come and go around it, at whatever speed,
// and whatever the neighbors lend it.
pub fn stand_in_traffic(
  edit detector: Detector,
  at: Size,
  start: Ground,
  scans: [GroundScan],
) -> List<Status> {
  proved require at < detector.size()
    and is_parked(space_of(detector, at), start, detector.settings)
  proved require is_only_traffic(space_of(detector, at), start, scans, detector.settings)
  proved require is_unbroken(space_of(detector, at), scans, detector.settings)

  claim every status in result { status == (old detector).status(at) }

  spec first = space_of(detector, at)
  spec settings = detector.settings
  var statuses = List<Status>()
  for done, busy in scans {
    invariant space_of(detector, at).reads_like(first) and detector.status(at) == first.status

    // The vehicle stays parked, above a floor that moves with the weather.
    invariant is_parked(space_of(detector, at), ground_after(done, start, scans), settings)

    spec was = space_of(detector, at)
    if scan_lot(edit detector, at) != busy.scan { break }
    proof step_in_traffic(
      was,
      space_of(detector, at),
      ground_after(done, start, scans),
      busy,
      settings,
    )
    statuses.push(detector.status(at))
  }

  statuses
}

proof fn step_in_traffic(
  was: Space,
  now: Space,
  floor: Ground,
  busy: GroundScan,
  settings: Settings,
) {
  require is_next(was, now, busy.scan, settings) and is_parked(was, floor, settings)
  require is_read_in_time(was, busy.scan, settings) and is_stood_through(was, floor, busy, settings)

  claim now.reads_like(was) and now.status == was.status and is_parked(now, busy.ground, settings)
}
