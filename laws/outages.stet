// A vehicle that stands still isn't forgotten while its loop gives no readings.
part of proved

// A parked vehicle's space is only ever faulty or as it was, in any traffic, however often its loop
// is broken, wherever the scans stall, and whatever the neighbors lend it.
pub fn stand_through_outages(
  edit detector: Detector,
  at: Size,
  start: Ground,
  scans: [GroundScan],
) -> List<Status> {
  proved require at < detector.size()
    and is_parked(space_of(detector, at), start, detector.settings)
  proved require is_only_traffic(space_of(detector, at), start, scans, detector.settings)

  claim every status in result { status == (old detector).status(at) or status is :faulty(_) }

  spec first = space_of(detector, at)
  spec settings = detector.settings
  var statuses = List<Status>()
  for done, busy in scans {
    // Either the calibration is lost for good, or the vehicle is remembered.
    invariant if space_of(detector, at).tracker() is some(tracker) {
      space_of(detector, at).reads_like(first)
        and is_remembered(tracker, first.status, ground_after(done, start, scans), settings)
    }

    spec was = space_of(detector, at)
    if scan_lot(edit detector, at) != busy.scan { break }
    proof step_through_outages(
      was,
      space_of(detector, at),
      first,
      ground_after(done, start, scans),
      busy,
      settings,
    )
    statuses.push(detector.status(at))
  }

  statuses
}

// Whether a vehicle is standing, and is still taken for what it was.
spec fn is_remembered(tracker: Tracker, status: Status, floor: Ground, settings: Settings) -> Bool {
  is_standing(tracker, floor, settings)
    and tracker.is_recognized(Limits.new(settings, 0s))
    and tracker.earlier.watch is none
    and status == status_of(tracker.contents)
}

proof fn step_through_outages(
  was: Space,
  now: Space,
  first: Space,
  floor: Ground,
  busy: GroundScan,
  settings: Settings,
) {
  require is_next(was, now, busy.scan, settings)
  require is_stood_through(first, floor, busy, settings)
  require if was.tracker() is some(tracker) {
    was.reads_like(first) and is_remembered(tracker, first.status, floor, settings)
  }

  claim now.status == first.status or now.status is :faulty(_)
  claim if now.tracker() is some(tracker) {
    now.reads_like(first) and is_remembered(tracker, first.status, busy.ground, settings)
  }

  // The search is much shorter for one half of the scan at a time.
  if busy.scan.crossing is none {
    spec halfway = was.observed(busy.scan.count, limits_of(busy.scan, settings))
    prove if halfway.tracker() is some(tracker) {
      halfway.reads_like(first) and is_remembered(tracker, first.status, busy.ground, settings)
    }
  } else {
    prove now.status is :faulty(_)
  }
}

// Nothing comes or goes in a scan that has no reading to show for it, whatever the loop is lent.
pub proof fn a_broken_count_moves_no_vehicle(
  was: Space,
  now: Space,
  scan: Scan,
  settings: Settings,
) {
  require is_next(was, now, scan, settings) and was.reading(scan.count) is none

  claim if now.tracker() is some(tracker) { was.tracker()?.contents == tracker.contents }
}
