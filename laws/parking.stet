// A vehicle that stands still comes to be parked, which is where the laws about traffic start.
part of proved

// How much less the weather did in one scan than it might have. The band closes in by this much.
spec fn lull_in(busy: GroundScan, floor: Ground, settings: Settings) -> Int {
  reach(floor, busy.ground, busy.scan, settings) - (busy.ground.level - floor.level).abs()
}

spec fn lull(at: Int, start: Ground, scans: [GroundScan], settings: Settings) -> Int {
  if not 0 <= at < scans.size { return 0 }
  lull_in(scans[at], ground_after(at, start, scans), settings)
}

spec fn micros_in(scans: [GroundScan]) -> Int { scans.sum(busy => busy.scan.elapsed.micros()) }

// The longest that it takes to end a move and to recognize a trailer: 90 s by default.
spec fn micros_to_park(settings: Settings) -> Int {
  max(max(30 * settings.settle_time.micros(), 90_000_000), settings.trailer_time.micros())
}

// The band's width, which is that of traffic unless `presence` has been cut under the vehicle.
spec fn width_of(space: Space, settings: Settings) -> Int {
  former = (if space.tracker() is some(tracker) { tracker.earlier.for_band } else { none }) else 0
  max(former / 2 + former / 12, spread(settings))
}

// Whatever a vehicle did before it stood still, and in any traffic, it's parked within a set time
// if its space stays occupied. The first `closing` scans let the band forget the vehicle's move,
// which by default takes 88 s in steady weather, and 175 s in weather that's half as fast as the
// limit. If scans overrun, by at most `overrun`, it may take that much longer, and the band has
// that much more weather to forget.
pub fn come_to_rest(
  edit detector: Detector,
  at: Size,
  start: Ground,
  scans: [GroundScan],
  closing: Size,
  overrun: Wait,
) -> List<Status> {
  proved require at < detector.size() and closing <= scans.size
  proved require space_of(detector, at).tracker() is some(tracker)
    and tracker.contents is not :empty
    and tracker.earlier.watch is none
    and tracker.earlier.for_move is none
    and is_above(start, tracker.band.reading, detector.settings)
    and tracker.band.slack <= distance(detector.settings.drift_per_minute, overrun)
    and tracker.band.calm_for >= -overrun
  proved require every busy in scans { busy.scan.overrun <= overrun }
  proved require is_only_traffic(space_of(detector, at), start, scans, detector.settings)
  proved require is_unbroken(space_of(detector, at), scans, detector.settings)
  proved require range_list(0, closing).sum(each => lull(each, start, scans, detector.settings))
    >= width_of(space_of(detector, at), detector.settings)
      + distance(detector.settings.drift_per_minute, overrun)
  proved require micros_to_park(detector.settings) + overrun.micros()
    <= micros_in(scans[closing..])
    <= (100_000h).micros()

  claim if result.size == scans.size
      and every status in result { status is :occupied | :dropped_trailer } {
    is_parked(space_of(detector, at), ground_after(scans.size, start, scans), detector.settings)
  }

  spec first = space_of(detector, at)
  spec settings = detector.settings
  spec widest = width_of(first, settings) + distance(settings.drift_per_minute, overrun)
  spec least = -overrun.micros()
  spec var excess = widest
  spec var calm = least
  var statuses = List<Status>()
  for done, busy in scans {
    invariant statuses.size == done and space_of(detector, at).reads_like(first)
    invariant if done <= closing {
      calm == least
        and excess
          <= max(widest - range_list(0, done).sum(each => lull(each, start, scans, settings)), 0)
    } else {
      excess == 0 and calm == least + micros_in(scans[closing..done])
    }

    invariant is_settling(
      space_of(detector, at),
      ground_after(done, start, scans),
      excess,
      calm,
      settings,
    )

    spec was = space_of(detector, at)
    if scan_lot(edit detector, at) != busy.scan { break }
    statuses.push(detector.status(at))
    if detector.status(at) is :free | :faulty(_) { break }

    proof step_to_rest(
      was,
      space_of(detector, at),
      ground_after(done, start, scans),
      excess,
      calm,
      least,
      busy,
      settings,
    )
    spec excess = max(excess - lull(done, start, scans, settings), 0)
    spec calm += if done < closing { 0 } else { busy.scan.elapsed.micros() }
  }

  statuses
}

// The band reaches at most `excess` past what traffic can do, and has held every reading for
// `calm`.
spec fn is_closing(
  tracker: Tracker,
  floor: Ground,
  excess: Int,
  calm: Int,
  settings: Settings,
) -> Bool {
  tracker.contents is not :empty
    and tracker.earlier.watch is none
    and tracker.earlier.for_move is none
    and tracker.band.low >= floor.level - floor.late - excess
    and tracker.band.high <= floor.level + floor.late + spread(settings) + excess
    and tracker.band.calm_for.micros() >= calm
}

spec fn is_settling(
  space: Space,
  floor: Ground,
  excess: Int,
  calm: Int,
  settings: Settings,
) -> Bool {
  space.tracker() is some(tracker)
    and is_closing(tracker, floor, excess, calm, settings)
    and if calm >= micros_to_park(settings) { is_parked(space, floor, settings) }
}

proof fn step_to_rest(
  was: Space,
  now: Space,
  floor: Ground,
  excess: Int,
  calm: Int,
  least: Int,
  busy: GroundScan,
  settings: Settings,
) {
  spec left = max(excess - lull_in(busy, floor, settings), 0)
  spec later = calm + busy.scan.elapsed.micros()

  require is_next(was, now, busy.scan, settings) and now.status is :occupied | :dropped_trailer
  require is_read_in_time(was, busy.scan, settings) and is_stood_through(was, floor, busy, settings)
  require least <= calm and least <= -busy.scan.overrun.micros()
  require excess >= 0 and is_settling(was, floor, excess, calm, settings)

  claim now.reads_like(was) and is_settling(now, busy.ground, left, least, settings)
  claim if excess == 0 and later <= (100_000h).micros() {
    is_settling(now, busy.ground, left, later, settings)
  }

  // The search is much shorter for one half of the scan at a time.
  prove busy.scan.crossing is none

  spec halfway = was.observed(busy.scan.count, limits_of(busy.scan, settings))
  prove not halfway.has_fault() and halfway.reads_like(was)
  prove halfway.tracker() is some(tracker)
    and is_closing(tracker, busy.ground, left, least, settings)
  spec limits = limits_of(busy.scan, settings)
  prove if excess == 0
      and was.tracker() is some(earlier)
      and was.reading(busy.scan.count) is some(reading) {
    (reading - earlier.band.reading).abs() <= limits.sway + limits.drift + limits.slack
  }

  prove if excess == 0 and later <= (100_000h).micros() {
    halfway.tracker() is some(tracker) and tracker.band.calm_for.micros() >= later
  }

  prove now.tracker() is some(tracker) and is_closing(tracker, busy.ground, left, least, settings)
  if excess == 0 and later <= (100_000h).micros() and now.tracker() is some(tracker) {
    prove tracker.band.calm_for.micros() >= later
    if later >= micros_to_park(settings) {
      prove tracker.band.course is :standing
      prove tracker.is_recognized(Limits.new(settings, 0s))
      prove now.is_sound(Limits.new(settings, 0s)) by {
        space.stays_sound(
          was, now, busy.scan.count, busy.scan.drift, settings, busy.scan.elapsed,
          busy.scan.overrun,
        )
      }
    }
  }
}
