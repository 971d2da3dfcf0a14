// No break frees the space of a vehicle that stood still through it, and a restart forgets nothing.
// `stand_through_outages` has a parked vehicle through any breaks, long or short.
part of proved

// A vehicle that has stopped, for as little as one scan, and then stands through a long break,
// never has its space freed, then or later. The lot's weather may be taken to be anything.
pub fn stand_through_a_long_break(
  edit detector: Detector,
  at: Size,
  start: Ground,
  scans: [GroundScan],
) -> List<Status> {
  proved require at < detector.size() and detector.status(at) is not :faulty(_)
  proved require space_of(detector, at).tracker() is some(tracker)
    and stood_before_break(tracker, start, detector.settings)
  proved require scans.size > 0 and scans[0].scan.crossing is not none
  proved require is_only_traffic(space_of(detector, at), start, scans, detector.settings)

  claim every status in result { status is not :free }

  spec first = space_of(detector, at)
  spec settings = detector.settings
  var statuses = List<Status>()
  for done, busy in scans {
    invariant if done == 0 {
      space_of(detector, at) == first
    } else {
      is_kept(space_of(detector, at), first, ground_after(done, start, scans), settings)
    }

    spec was = space_of(detector, at)
    if scan_lot(edit detector, at) != busy.scan { break }
    spec floor = ground_after(done, start, scans)
    proof if done == 0 or was.is_interrupted() {
      step_into_a_break(was, space_of(detector, at), first, floor, busy, settings)
    } else {
      step_after_a_break(was, space_of(detector, at), first, floor, busy, settings)
    }

    statuses.push(detector.status(at))
  }

  statuses
}

// Whether a vehicle has no move still to be weighed, and its last reading was above `floor` by no
// more than traffic, apart from the weather since.
spec fn stood_before_break(tracker: Tracker, floor: Ground, settings: Settings) -> Bool {
  unseen = floor.late + (tracker.band.unseen else 0)
  tracker.contents is not :empty
    and is_not_faint(tracker, settings)
    and (tracker.band.course is :standing or not tracker.is_moving(Limits.new(settings, 0s)))
    and floor.level - unseen <= tracker.band.reading <= floor.level + spread(settings) + unseen
}

// A raise has every moving vehicle watched until its move is over, but one that's strong enough
// can't turn out to be faint. The end of a move may still correct its load by `presence`.
// `stand_through_changes` has a faint one.
spec fn is_not_faint(tracker: Tracker, settings: Settings) -> Bool {
  presence = settings.presence * 1_000
  correction = if tracker.band.course is :standing { 0 } else { presence }
  tracker.earlier.watch is none
    or tracker.load - correction >= max(tracker.earlier.for_band else 0, presence) * 2 / 3
}

// Whether a vehicle is standing, and any watch on it is sure to end before its next reading counts.
spec fn is_clear_of_watch(tracker: Tracker, floor: Ground, settings: Settings) -> Bool {
  is_standing(tracker, floor, settings)
    and is_not_faint(tracker, settings)
    and (tracker.earlier.watch is none or tracker.band.high == tracker.band.reading)
}

// Either the calibration is lost for good, or the vehicle is remembered.
spec fn is_kept(space: Space, first: Space, floor: Ground, settings: Settings) -> Bool {
  if space.tracker() is some(tracker) {
    space.reads_like(first)
      and if space.is_interrupted() {
        stood_before_break(tracker, floor, settings)
      } else {
        is_clear_of_watch(tracker, floor, settings)
      }
  }
}

proof fn step_into_a_break(
  was: Space,
  now: Space,
  first: Space,
  floor: Ground,
  busy: GroundScan,
  settings: Settings,
) {
  require is_next(was, now, busy.scan, settings) and is_stood_through(first, floor, busy, settings)
  require busy.scan.crossing is not none or was.is_interrupted()
  require if was.tracker() is some(tracker) {
    was.reads_like(first) and stood_before_break(tracker, floor, settings)
  }

  claim now.status is not :free and is_kept(now, first, busy.ground, settings)
}

proof fn step_after_a_break(
  was: Space,
  now: Space,
  first: Space,
  floor: Ground,
  busy: GroundScan,
  settings: Settings,
) {
  require is_next(was, now, busy.scan, settings) and is_stood_through(first, floor, busy, settings)
  require not was.is_interrupted()
  require if was.tracker() is some(tracker) {
    was.reads_like(first) and is_clear_of_watch(tracker, floor, settings)
  }

  claim now.status is not :free and is_kept(now, first, busy.ground, settings)

  // The search is much shorter for one half of the scan at a time.
  if busy.scan.crossing is none {
    spec halfway = was.observed(busy.scan.count, limits_of(busy.scan, settings))
    prove if halfway.tracker() is some(tracker) {
      halfway.has_fault() or tracker.earlier.watch is none
    }

    prove if halfway.tracker() is some(tracker) {
      halfway.reads_like(first) and is_clear_of_watch(tracker, busy.ground, settings)
    }
  } else {
    prove now.status is :faulty(_)
  }
}

// A resumed detector has all that the saved one knew of its spaces and its scans, and its next scan
// takes the break for the time since the last, whatever the card's clock shows.
pub fn restart(
  detector: Detector,
  layout: Layout,
  settings: Settings,
  break_time: Wait,
) -> Detector {
  claim if succeeds {
    result.lot.spaces == detector.lot.spaces
      and result.timing == detector.timing
      and result.break_time == break_time
  }

  // Nor is it ever resumed with other settings, or on other loops.
  claim if succeeds {
    settings == detector.settings
      and layout.frequencies == detector.frequencies
      and result.lot.graph == detector.lot.graph
  }

  Detector.resume(layout, settings, detector.save(), break_time)
}
