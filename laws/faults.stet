// A broken loop is never counted as free. `Detector.scan` has the claim about a count that's
// missing or out of range.
part of proved

// Whether a count is missing, out of range, or more than `presence` below the empty loop's.
spec fn is_bad(space: Space, count: u32?, settings: Settings) -> Bool {
  space.reading(count) is none
    or (space.reading(count) is some(reading)
      and space.tracker() is some(tracker)
      and reading < tracker.baseline - settings.presence * 1_000)
}

// Whether a loop gave two good counts in a row, no further apart than traffic and weather allow.
spec fn is_steady(space: Space, count: u32?, next: Scan, settings: Settings) -> Bool {
  space.reading(count) is some(was)
    and space.reading(next.count) is some(now)
    and (now - was).abs()
      <= spread(settings)
        + distance(settings.drift_per_minute, next.elapsed)
        + distance(settings.drift_per_minute, next.overrun)
}

// Three settling times, but at least 9 s.
spec fn micros_to_restore(settings: Settings) -> Int {
  max((settings.settle_time * 3).micros(), 9_000_000)
}

// A scan has stalled if it overran by more than the time since the last one started. What begins in
// it is timed from its end, so as of its start, a count of microseconds is below zero.
spec fn from_zero(scan: Scan) -> Int {
  if scan.overrun > scan.elapsed { -scan.overrun.micros() } else { 0 }
}

// What one more scan makes of the microseconds for which a loop has been steady.
spec fn steady_after(
  micros: Int,
  space: Space,
  count: u32?,
  next: Scan,
  settings: Settings,
) -> Int {
  if not is_steady(space, count, next, settings) { return from_zero(next) }
  max(micros + next.elapsed.micros(), 0)
}

// For how many microseconds a loop has been steady, as one scan starts. The first scan starts the
// count.
spec fn steady_for(at: Int, space: Space, scans: [Scan], settings: Settings) -> Int {
  if not 0 <= at < scans.size { return 0 }
  if at == 0 { return from_zero(scans[0]) }
  micros = steady_for(at - 1, space, scans, settings)
  steady_after(micros, space, scans[at - 1].count, scans[at], settings)
}

// A loop that gives a bad count is faulty in that scan, whatever came before. It stays so until it
// has been seen to be steady for long enough, with no missing count, count out of range or jump.
pub fn stay_faulty(edit detector: Detector, at: Size, scans: [Scan]) -> List<Status> {
  proved require at < detector.size() and scans.size > 0
  proved require is_bad(space_of(detector, at), scans[0].count, detector.settings)
  proved require every each in 1..scans.size {
    steady_for(each, space_of(detector, at), scans, detector.settings)
      < micros_to_restore(detector.settings)
  }

  claim every status in result { status is :faulty(_) }

  spec first = space_of(detector, at)
  spec settings = detector.settings
  var statuses = List<Status>()
  for done, scan in scans {
    invariant if done == 0 {
      space_of(detector, at) == first
    } else {
      is_waiting(
        space_of(detector, at),
        first,
        scans[done - 1].count,
        steady_for(done - 1, first, scans, settings),
      )
    }

    spec was = space_of(detector, at)
    if scan_lot(edit detector, at) != scan { break }
    proof if done == 0 {
      step_to_a_fault(was, space_of(detector, at), scan, settings)
    } else {
      step_while_faulty(
        was,
        space_of(detector, at),
        first,
        scans[done - 1].count,
        steady_for(done - 1, first, scans, settings),
        scan,
        settings,
      )
    }

    statuses.push(detector.status(at))
  }

  statuses
}

// Whether a loop is moving, and has been steady for at most `micros` as of the count that it last
// had.
spec fn is_unsettled(space: Space, first: Space, count: u32?, micros: Int) -> Bool {
  if space.tracker() is some(tracker) {
    longest = max(tracker.motion.still_for.micros(), tracker.band.calm_for.micros())
    space.reads_like(first)
      and tracker.motion.movement is :moving
      and if tracker.band.is_stale() {
        longest <= 0
      } else {
        longest <= micros and first.reading(count) == tracker.band.reading
      }
  }
}

// A loop that a long break has interrupted only starts to wait when the break ends.
spec fn is_waiting(space: Space, first: Space, count: u32?, micros: Int) -> Bool {
  space.status is :faulty(_)
    and if space.is_interrupted() {
      space.reads_like(first)
    } else {
      is_unsettled(space, first, count, micros)
        and if space.tracker() is some(tracker) { tracker.motion.is_suspect }
    }
}

proof fn step_to_a_fault(was: Space, now: Space, scan: Scan, settings: Settings) {
  require is_next(was, now, scan, settings) and is_bad(was, scan.count, settings)

  claim is_waiting(now, was, scan.count, from_zero(scan))
}

proof fn step_while_faulty(
  was: Space,
  now: Space,
  first: Space,
  count: u32?,
  micros: Int,
  scan: Scan,
  settings: Settings,
) {
  spec later = steady_after(micros, first, count, scan, settings)

  require is_next(was, now, scan, settings) and is_waiting(was, first, count, micros)
  require later < micros_to_restore(settings)

  claim is_waiting(now, first, scan.count, later)

  // The search is much shorter for one half of the scan at a time.
  if scan.crossing is none {
    spec halfway = was.observed(scan.count, limits_of(scan, settings))
    prove is_waiting(halfway, first, scan.count, later)
  } else if not now.is_interrupted() and now.tracker() is some(tracker) {
    prove tracker.motion.is_suspect and tracker.motion.movement is :moving
    prove now.reads_like(first)
    prove tracker.band.is_stale() or first.reading(scan.count) == tracker.band.reading
  }
}

// A taken space isn't counted as free while its loop jumps about, even before it's found faulty. At
// any settings, the loop has to be steady for 2 s first.
pub fn stay_taken(edit detector: Detector, at: Size, scans: [Scan]) -> List<Status> {
  proved require at < detector.size() and scans.size > 0
  proved require detector.status(at) is :occupied | :dropped_trailer

  // This leaves out a space that an attendant has calibrated since the last scan.
  proved require space_of(detector, at).tracker()?.contents != :empty
  proved require not is_steady(
    space_of(detector, at),
    space_of(detector, at).count(),
    scans[0],
    detector.settings,
  )
  proved require every each in 1..scans.size {
    steady_for(each, space_of(detector, at), scans, detector.settings) < 2_000_000
  }

  claim every status in result { status is not :free }

  spec first = space_of(detector, at)
  spec settings = detector.settings
  var statuses = List<Status>()
  for done, scan in scans {
    invariant if done == 0 {
      space_of(detector, at) == first
    } else {
      is_held(
        space_of(detector, at),
        first,
        scans[done - 1].count,
        steady_for(done - 1, first, scans, settings),
      )
    }

    spec was = space_of(detector, at)
    if scan_lot(edit detector, at) != scan { break }
    proof if done == 0 {
      step_to_a_jump(was, space_of(detector, at), scan, settings)
    } else {
      step_while_jumping(
        was,
        space_of(detector, at),
        first,
        scans[done - 1].count,
        steady_for(done - 1, first, scans, settings),
        scan,
        settings,
      )
    }

    statuses.push(detector.status(at))
  }

  statuses
}

spec fn is_held(space: Space, first: Space, count: u32?, micros: Int) -> Bool {
  is_waiting(space, first, count, micros)
    or (space.status is not :free
      and not space.is_interrupted()
      and space.tracker()?.contents != :empty
      and is_unsettled(space, first, count, micros))
}

spec fn is_halfway_held(space: Space, first: Space, count: u32?, micros: Int) -> Bool {
  (space.status is not :free or space.tracker() is none)
    and not space.is_interrupted()
    and space.tracker()?.contents != :empty
    and is_unsettled(space, first, count, micros)
}

proof fn step_to_a_jump(was: Space, now: Space, scan: Scan, settings: Settings) {
  require is_next(was, now, scan, settings) and not is_steady(was, was.count(), scan, settings)
  require was.status is not :faulty(_) and was.tracker()?.contents != :empty

  claim is_held(now, was, scan.count, from_zero(scan))

  if scan.crossing is none {
    spec halfway = was.observed(scan.count, limits_of(scan, settings))
    prove is_halfway_held(halfway, was, scan.count, from_zero(scan))
  }
}

proof fn step_while_jumping(
  was: Space,
  now: Space,
  first: Space,
  count: u32?,
  micros: Int,
  scan: Scan,
  settings: Settings,
) {
  spec later = steady_after(micros, first, count, scan, settings)

  require is_next(was, now, scan, settings) and is_held(was, first, count, micros)
  require later < settings.settle_time.micros()

  claim is_held(now, first, scan.count, later)

  if is_waiting(was, first, count, micros) {
    step_while_faulty(was, now, first, count, micros, scan, settings)
  } else if scan.crossing is none {
    spec halfway = was.observed(scan.count, limits_of(scan, settings))
    prove is_halfway_held(halfway, first, scan.count, later)
  }
}

// This doesn't go by the baseline, which is the driver's own idea of empty. An empty loop can read
// up to `presence` above it, so a fall of twice that is always too far.
pub proof fn a_free_loop_that_sinks_is_faulty(
  was: Space,
  now: Space,
  scan: Scan,
  settings: Settings,
) {
  require is_next(was, now, scan, settings) and was.status is :free

  // This leaves out the first scan after a change, when a vehicle of the old `presence` may leave.
  require was.tracker() is some(tracker) and tracker.earlier.for_band is none
  require was.reading(was.count()) is some(earlier)
    and was.reading(scan.count) is some(reading)
    and earlier - reading >= 2 * settings.presence * 1_000 + noise_spread(settings)

  // In a long break the fall may be the lot's weather, so the space may only have to wait.
  claim now.status is :faulty(_)
  claim if scan.crossing is none { now.status == :faulty(:below_empty) }
}
