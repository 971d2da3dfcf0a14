// A vehicle that stands still is never forgotten, however many others come and go around it.
part of proved

// One scan of a loop in a busy lot. `floor` is the lowest that it could have read: with no other
// vehicle near, and the noise at its lowest. Only the weather moves that.
pub data BusyScan { scan: Scan, floor: Ground }

// Other vehicles may add half of `presence` to a loop, and noise spreads it by another twelfth.
spec fn spread(settings: Settings) -> Int {
  settings.presence * 500 + settings.presence * 1_000 / 12
}

// Whether only traffic and noise are between a floor and a reading.
spec fn is_above(floor: Ground, reading: Int, settings: Settings) -> Bool {
  floor.level <= reading <= floor.level + spread(settings)
}

spec fn floor_after(done: Int, start: Ground, scans: [BusyScan]) -> Ground {
  if 0 < done <= scans.size { scans[done - 1].floor } else { start }
}

// Whether weather, traffic and noise are all that move a loop, in the scans that give a reading.
spec fn is_only_traffic(
  space: Space,
  start: Ground,
  scans: [BusyScan],
  settings: Settings,
) -> Bool {
  every done, busy in scans {
    is_weather(floor_after(done, start, scans), busy.floor, busy.scan, settings)
      and if space.reading(busy.scan.count) is some(reading) {
        is_above(busy.floor, reading, settings)
      }
  }
}

// Whether every scan comes in time, and gives a reading.
spec fn is_unbroken(space: Space, scans: [BusyScan], settings: Settings) -> Bool {
  every busy in scans {
    is_in_time(busy.scan, settings) and space.reading(busy.scan.count) is not none
  }
}

spec fn is_parked(space: Space, floor: Ground, settings: Settings) -> Bool {
  space.is_parked(
    floor.level - floor.late,
    floor.level + floor.late + spread(settings),
    Limits.new(settings, 0s),
  )
}

// A parked vehicle keeps its status, however often others come and go around it, at whatever speed,
// and whatever the neighbors lend it.
pub fn stand_in_traffic(
  edit detector: Detector,
  at: Size,
  start: Ground,
  scans: [BusyScan],
) -> List<Status> {
  proved require at < detector.size()
    and is_parked(space_of(detector, at), start, detector.settings)
  proved require is_only_traffic(space_of(detector, at), start, scans, detector.settings)
  proved require is_unbroken(space_of(detector, at), scans, detector.settings)

  claim every status in result { status == (old detector).status(at) }

  spec first = space_of(detector, at)
  spec settings = detector.settings
  var statuses = List<Status>()
  for done, busy in scans {
    invariant space_of(detector, at).reads_like(first) and detector.status(at) == first.status

    // The vehicle stays parked, above a floor that moves with the weather.
    invariant is_parked(space_of(detector, at), floor_after(done, start, scans), settings)

    spec was = space_of(detector, at)
    if scan_lot(edit detector, at) != busy.scan { break }
    proof step_in_traffic(
      was,
      space_of(detector, at),
      floor_after(done, start, scans),
      busy,
      settings,
    )
    statuses.push(detector.status(at))
  }

  statuses
}

proof fn step_in_traffic(
  was: Space,
  now: Space,
  floor: Ground,
  busy: BusyScan,
  settings: Settings,
) {
  require is_next(was, now, busy.scan, settings) and is_parked(was, floor, settings)
  require is_in_time(busy.scan, settings) and is_weather(floor, busy.floor, busy.scan, settings)
  require was.reading(busy.scan.count) is some(reading) and is_above(busy.floor, reading, settings)

  claim now.reads_like(was) and now.status == was.status and is_parked(now, busy.floor, settings)
}
