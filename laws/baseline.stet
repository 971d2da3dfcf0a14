// An occupied space never becomes free through baseline adjustment alone.
part of proved

// A space that has been taken is never free again unless its own loop falls by more than noise.
// The other loops, the clock and the times at which this loop is broken make no difference.
pub fn keep_until_it_falls(edit detector: Detector, at: Size, scans: [Scan]) -> List<Status> {
  spec first = space_of(old detector, at)
  spec noise = noise_spread(old detector.settings)

  proved require at < detector.size() and detector.status(at) is :free
  proved require never_falls(space_of(detector, at), scans, noise_spread(detector.settings))

  claim is_never_freed(result)

  var statuses = List<Status>()
  for done, scan in scans {
    invariant if space_of(detector, at).tracker() is some(tracker) {
      space_of(detector, at).reads_like(first)
        and (tracker.contents is not :empty
          or every status in statuses { status is :free | :faulty(_) })
        and tracker.motion.level >= top(tracker) - noise
        and every later in done..scans.size {
          if first.reading(scans[later].count) is some(now) { now >= top(tracker) - noise }
        }
    }

    spec was = space_of(detector, at)
    if scan_lot(edit detector, at) != scan { break }
    spec limits = limits_of(scan, detector.settings)
    proof step_without_a_fall(
      was,
      space_of(detector, at),
      first,
      scan.count,
      scan.drift,
      scan.crossing,
      limits,
    )
    statuses.push(detector.status(at))
  }

  statuses
}

// No reading is below the space's last one, or more than `noise` below any before it.
spec fn never_falls(space: Space, scans: [Scan], noise: Int) -> Bool {
  every later, scan in scans {
    if space.reading(scan.count) is some(now) {
      space.reading(space.count()) is some(start) and now >= start and every earlier in 0..later {
        if space.reading(scans[earlier].count) is some(was) { now >= was - noise }
      }
    }
  }
}

spec fn is_never_freed(statuses: [Status]) -> Bool {
  every later, status in statuses {
    if status is :free {
      every earlier in 0..later { statuses[earlier] is :free | :faulty(_) }
    }
  }
}

// The highest level that a fall could be measured from.
spec fn top(tracker: Tracker) -> Int {
  if tracker.contents is :empty {
    tracker.motion.level
  } else {
    max(tracker.motion.level, tracker.parked_level)
  }
}

proof fn step_without_a_fall(
  was: Space,
  now: Space,
  first: Space,
  count: u32?,
  drift: Ppb?,
  crossing: Crossing?,
  limits: Limits,
) {
  require now.is_after(was, count, drift, crossing, limits)
  require if was.tracker() is some(tracker) {
    was.reads_like(first)
      and tracker.motion.level >= top(tracker) - limits.stillness
      and if first.reading(count) is some(reading) { reading >= top(tracker) - limits.stillness }
  }

  claim if now.status is not :faulty(_) {
    now.tracker() is some(tracker) and (now.status is :free) == (tracker.contents is :empty)
  }

  claim if now.tracker() is some(tracker) {
    was.tracker() is some(earlier)
      and now.reads_like(first)
      and (earlier.contents is :empty or tracker.contents is not :empty)
      and tracker.motion.level >= top(tracker) - limits.stillness
      and top(tracker) <= max(top(earlier), first.reading(count) else top(earlier))
  }
}

// One scan of one tracker: its reading if it gave a good one, and the drift that it was lent.
pub data Adjustment { reading: Ppb?, drift: Ppb?, limits: Limits }

// A tracker keeps its vehicle while its own readings stay within the noise, whatever it's lent and
// however often its loop fails. `keep_until_it_falls` has to start from a free space, and
// `stand_all_night` from a vehicle that has stopped, with every count coming in time. This one can
// start in the middle of a move or an outage, and lets readings fall below the first. Each scan may
// also have any limits, and not just those that some settings give.
pub fn adjust_baseline(edit tracker: Tracker, scans: [Adjustment], low: Ppb, high: Ppb) {
  proved require tracker.contents is not :empty
  proved require low <= tracker.motion.level <= high and low <= tracker.parked_level <= high
  proved require every scan in scans {
    high - low <= scan.limits.stillness
      and if scan.reading is some(reading) { low <= reading <= high }
  }

  claim tracker.contents is not :empty

  for scan in scans {
    invariant low <= tracker.motion.level <= high and low <= tracker.parked_level <= high

    if scan.reading is some(reading) {
      tracker.observe(reading, scan.limits)
    } else {
      tracker.miss(scan.limits)
    }

    tracker.update(scan.drift, scan.limits)
  }
}
