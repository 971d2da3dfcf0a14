// How a law runs the real `Detector.scan`, on any card and any lot.
//
// A law is about one space, and is given a list of scans for that space's loop. It runs for as long
// as the card gives just those, so it covers every card that does. The other loops may read
// anything.
part of proved

// One scan of one loop: the card's time since the scan before started, how much longer than planned
// this one took, the count that the loop gave, the drift that it borrowed, and what the rest of the
// lot made of a long break. After a restart, the time since the scan before is the caller's.
pub data Scan { elapsed: Wait, overrun: Wait, count: u32?, drift: Ppb?, crossing: Crossing? }

// Where the weather had taken a loop at the moment that it was read. That may have been at any time
// in a scan's overrun, and `late` is how far weather can go in the part of it that came first.
pub data Ground { level: Ppb, late: Size }

// One scan of one loop, and where the weather had taken it. Each law says how far its readings may
// be from that.
pub data GroundScan { scan: Scan, ground: Ground }

spec fn ground_after(done: Int, start: Ground, scans: [GroundScan]) -> Ground {
  if 0 < done <= scans.size { scans[done - 1].ground } else { start }
}

spec fn limits_of(scan: Scan, settings: Settings) -> Limits {
  Limits.new(settings, scan.elapsed, scan.overrun)
}

spec fn space_of(detector: Detector, at: Size) -> Space { detector.lot.spaces[at] }

// How far apart noise can put two readings: a sixth of `presence`.
spec fn noise_spread(settings: Settings) -> Int { settings.presence * 1_000 / 6 }

// How far a rate in ppm a minute goes in some time. No loop can lose more than its whole frequency.
spec fn distance(per_minute: Int, time: Duration) -> Int {
  min((time.micros() * per_minute + 59_999) / 60_000, 1_000_000_000)
}

// Whether a scan comes before the weather could have gone further than noise does, and overruns by
// no more than that: 25 s by default.
spec fn is_in_time(scan: Scan, settings: Settings) -> Bool {
  distance(settings.drift_per_minute, scan.elapsed) <= noise_spread(settings)
    and distance(settings.drift_per_minute, scan.overrun) <= noise_spread(settings)
}

// How far the weather can go between two readings of a loop.
spec fn reach(was: Ground, now: Ground, scan: Scan, settings: Settings) -> Int {
  distance(settings.drift_per_minute, scan.elapsed) + now.late - was.late
}

// The weather may take a loop any distance, but no faster than the settings say.
spec fn is_weather(was: Ground, now: Ground, scan: Scan, settings: Settings) -> Bool {
  now.late <= distance(settings.drift_per_minute, scan.overrun)
    and (now.level - was.level).abs() <= reach(was, now, scan, settings)
}

// Whether one scan takes a space from `was` to `now`.
spec fn is_next(was: Space, now: Space, scan: Scan, settings: Settings) -> Bool {
  opaque

  was.is_sound(Limits.new(settings, 0s))
    and now.is_after(was, scan.count, scan.drift, scan.crossing, limits_of(scan, settings))
}

// Scans the whole lot, and returns what the card gave for one space.
fn scan_lot(edit detector: Detector, at: Size) -> Scan {
  proved require at < detector.size()

  claim detector.size() == (old detector).size() and detector.settings == old detector.settings
  claim is_next(space_of(old detector, at), space_of(detector, at), result, detector.settings)

  earlier = copy detector
  _ = detector.scan()
  now = detector.last_scan else panic("a scan notes its time")
  Scan {
    elapsed: earlier.time_until(now),
    overrun: detector.overrun,
    count: detector.ticks[at],
    drift: detector.lot.lent_to(at),
    crossing: detector.crossing,
  }
}
