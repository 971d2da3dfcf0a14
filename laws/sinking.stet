// A loop that keeps falling faster than weather is never left counted as free. `Detector` has the
// claim that a loop that has sunk stays faulty until it's reset.
part of proved

// How far the weather can have gone between the start of the first scan and the start of one more.
spec fn weather_until(at: Int, scans: [Scan], settings: Settings) -> Int {
  if not 0 < at < scans.size { return 0 }
  weather_until(at - 1, scans, settings) + distance(settings.drift_per_minute, scans[at].elapsed)
}

// Whether a count reads three times `presence` below `ceiling`, even if it was read late.
spec fn is_far_below(ceiling: Int, space: Space, scan: Scan, settings: Settings) -> Bool {
  space.reading(scan.count) is some(reading)
    and ceiling - reading
      >= 3_000 * settings.presence + distance(settings.drift_per_minute, scan.overrun)
}

// After any scan in which a space is free, it's never free with its loop far below that reading, on
// top of the weather since. What stands on it, fails or is lent meanwhile makes no difference.
pub fn never_free_far_below(edit detector: Detector, at: Size, scans: [Scan]) -> List<Status> {
  spec first = space_of(old detector, at)
  spec settings = old detector.settings

  proved require at < detector.size()

  claim result.size <= scans.size
  claim every later, status in result {
    if result[0] is :free and first.reading(scans[0].count) is some(start) {
      status is not :free
        or not is_far_below(
          start - weather_until(later, scans, settings),
          first,
          scans[later],
          settings,
        )
    }
  }

  var statuses = List<Status>()
  for done, scan in scans {
    invariant statuses.size == done
    invariant if done > 0
        and statuses[0] is :free
        and first.reading(scans[0].count) is some(start) {
      remembers(space_of(detector, at), start - weather_until(done - 1, scans, settings))
    }

    spec was = space_of(detector, at)
    if scan_lot(edit detector, at) != scan { break }
    spec ceiling = (first.reading(scans[0].count) else 0) - weather_until(done - 1, scans, settings)
    proof step_below(was, space_of(detector, at), first, ceiling, scan, settings)
    statuses.push(detector.status(at))
  }

  statuses
}

spec fn remembers(space: Space, ceiling: Int) -> Bool {
  space.tracker() is none or (space.highest_free() is some(highest) and highest >= ceiling)
}

proof fn step_below(
  was: Space,
  now: Space,
  first: Space,
  ceiling: Int,
  scan: Scan,
  settings: Settings,
) {
  spec lower = ceiling - distance(settings.drift_per_minute, scan.elapsed)

  require is_next(was, now, scan, settings) and (was.tracker() is none or was.reads_like(first))

  claim now.tracker() is none or now.reads_like(first)
  claim if now.status is :free {
    first.reading(scan.count) is some(reading) and remembers(now, reading)
  }

  claim if remembers(was, ceiling) {
    remembers(now, lower)
      and not (now.status is :free and is_far_below(lower, first, scan, settings))
  }
}

// From its calibration on, weather and traffic never have a loop taken for sunk, however far the
// weather goes, and whatever stalls, outages or borrowed drift there are.
pub fn never_sink_in_weather(
  edit detector: Detector,
  at: Size,
  start: Ground,
  scans: [GroundScan],
) -> List<Status> {
  proved require at < detector.size()
  proved require not space_of(detector, at).has_sunk
    and space_of(detector, at).highest_free() is none
  proved require is_only_traffic(space_of(detector, at), start, scans, detector.settings)

  claim if result.size == scans.size { not space_of(detector, at).has_sunk }

  // A space that has just been reset keeps its old fault until it has settled.
  claim if (old detector).status(at) != :faulty(:sunk) {
    every status in result { status != :faulty(:sunk) }
  }

  spec first = space_of(detector, at)
  spec settings = detector.settings
  var statuses = List<Status>()
  for done, busy in scans {
    // The highest free reading stays within traffic of a floor that moves with the weather.
    invariant is_afloat(space_of(detector, at), first, ground_after(done, start, scans), settings)

    spec was = space_of(detector, at)
    if scan_lot(edit detector, at) != busy.scan { break }
    proof step_afloat(
      was,
      space_of(detector, at),
      first,
      ground_after(done, start, scans),
      busy,
      settings,
    )
    statuses.push(detector.status(at))
  }

  statuses
}

spec fn is_afloat(space: Space, first: Space, floor: Ground, settings: Settings) -> Bool {
  not space.has_sunk
    and (space.status != :faulty(:sunk) or first.status == :faulty(:sunk))
    and (space.tracker() is none or space.reads_like(first))
    and if space.highest_free() is some(highest) {
      highest <= floor.level + floor.late + spread(settings)
    }
}

proof fn step_afloat(
  was: Space,
  now: Space,
  first: Space,
  floor: Ground,
  busy: GroundScan,
  settings: Settings,
) {
  require is_next(was, now, busy.scan, settings) and is_afloat(was, first, floor, settings)
  require is_stood_through(first, floor, busy, settings)

  claim is_afloat(now, first, busy.ground, settings)
}
