// A vehicle that stands still comes to be parked, which is where the laws about traffic start.
part of proved

// How much less the weather did in one scan than it might have. The band closes in by this much.
spec fn lull(at: Int, start: Ppb, scans: [BusyScan], settings: Settings) -> Int {
  if not 0 <= at < scans.size { return 0 }
  distance(settings.drift_per_minute, scans[at].scan.elapsed)
    - (scans[at].floor - floor_after(at, start, scans)).abs()
}

spec fn micros_in(scans: [BusyScan]) -> Int { scans.sum(busy => busy.scan.elapsed.micros()) }

// The longest that it takes to end a move and to recognize a trailer: 90 s by default.
spec fn micros_to_park(settings: Settings) -> Int {
  max(max(30 * settings.settle_time.micros(), 90_000_000), settings.trailer_time.micros())
}

// Whatever a vehicle did before it stood still, and in any traffic, it's parked within a set time
// if its space stays occupied. The first `closing` scans let the band forget the vehicle's move,
// which by default takes 88 s in steady weather, and 175 s in weather that's half as fast as the
// limit.
pub fn come_to_rest(
  edit detector: Detector,
  at: Size,
  start: Ppb,
  scans: [BusyScan],
  closing: Size,
) -> List<Status> {
  proved require at < detector.size() and closing <= scans.size
  proved require space_of(detector, at).tracker() is some(tracker)
    and tracker.contents is not :empty
    and start <= tracker.band.reading <= start + spread(detector.settings)
  proved require is_only_traffic(space_of(detector, at), start, scans, detector.settings)
  proved require is_unbroken(space_of(detector, at), scans, detector.settings)
  proved require range_list(0, closing).sum(each => lull(each, start, scans, detector.settings))
    >= spread(detector.settings)
  proved require micros_to_park(detector.settings)
    <= micros_in(scans[closing..])
    <= (100_000h).micros()

  claim if result.size == scans.size
      and every status in result { status is :occupied | :dropped_trailer } {
    is_parked(space_of(detector, at), floor_after(scans.size, start, scans), detector.settings)
  }

  spec first = space_of(detector, at)
  spec settings = detector.settings
  spec var excess = spread(settings)
  spec var calm = 0
  var statuses = List<Status>()
  for done, busy in scans {
    invariant statuses.size == done and space_of(detector, at).reads_like(first)
    invariant 0 <= excess <= spread(settings) and 0 <= calm <= (100_000h).micros()
    invariant if done <= closing {
      calm == 0
        and excess <= max(
          spread(settings) - range_list(0, done).sum(each => lull(each, start, scans, settings)),
          0,
        )
    } else {
      excess == 0 and calm == micros_in(scans[closing..done])
    }

    invariant is_settling(
      space_of(detector, at),
      floor_after(done, start, scans),
      excess,
      calm,
      settings,
    )

    spec was = space_of(detector, at)
    if scan_lot(edit detector, at) != busy.scan { break }
    statuses.push(detector.status(at))
    if detector.status(at) is :free | :faulty(_) { break }

    proof step_to_rest(
      was,
      space_of(detector, at),
      floor_after(done, start, scans),
      excess,
      calm,
      busy,
      settings,
    )
    spec excess = max(excess - lull(done, start, scans, settings), 0)
    spec calm += if done < closing { 0 } else { busy.scan.elapsed.micros() }
  }

  statuses
}

// The band reaches at most `excess` past what traffic can do, and has held every reading for
// `calm`.
spec fn is_settling(space: Space, floor: Int, excess: Int, calm: Int, settings: Settings) -> Bool {
  space.tracker() is some(tracker)
    and tracker.contents is not :empty
    and tracker.band.low >= floor - excess
    and tracker.band.high <= floor + spread(settings) + excess
    and tracker.band.calm_for.micros() >= calm
    and if calm >= micros_to_park(settings) { is_parked(space, floor, settings) }
}

proof fn step_to_rest(
  was: Space,
  now: Space,
  floor: Int,
  excess: Int,
  calm: Int,
  busy: BusyScan,
  settings: Settings,
) {
  spec left = max(
    excess - distance(settings.drift_per_minute, busy.scan.elapsed) + (busy.floor - floor).abs(),
    0,
  )
  spec later = calm + busy.scan.elapsed.micros()

  require is_next(was, now, busy.scan, settings) and now.status is :occupied | :dropped_trailer
  require is_in_time(busy.scan, settings) and is_weather(busy.floor - floor, busy.scan, settings)
  require was.reading(busy.scan.count) is some(reading)
    and busy.floor <= reading <= busy.floor + spread(settings)
  require excess >= 0 and is_settling(was, floor, excess, calm, settings)

  claim now.reads_like(was) and is_settling(now, busy.floor, left, 0, settings)
  claim if excess == 0 and later <= (100_000h).micros() {
    is_settling(now, busy.floor, left, later, settings)
  }
}
