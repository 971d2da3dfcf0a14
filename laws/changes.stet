// A change of `presence` forgets no vehicle, and one that comes after it goes by the new value.
part of proved

// A standing vehicle's space is never freed, however often `presence` is changed, and to whatever.
// Traffic is within the limit of `settings`, which may be those from before the changes. Outages,
// breaks and borrowed drift make no difference. Each of `presences` is asked for just before a
// scan.
pub fn stand_through_changes(
  edit detector: Detector,
  at: Size,
  settings: Settings,
  start: Ground,
  scans: [GroundScan],
  presences: [Ppm],
) -> List<Status> {
  proved require at < detector.size() and detector.status(at) is not :faulty(_)
  proved require detector.settings.drift_per_minute == settings.drift_per_minute
  proved require space_of(detector, at).tracker() is some(tracker)
    and is_guarded(tracker, start, settings, detector.settings)
  proved require is_only_traffic(space_of(detector, at), start, scans, settings)
  proved require presences.size == scans.size

  claim every status in result { status is not :free }

  spec first = space_of(detector, at)
  var statuses = List<Status>()
  for done, busy in scans {
    invariant if space_of(detector, at).tracker() is some(tracker) {
      space_of(detector, at).reads_like(first)
        and is_guarded(tracker, ground_after(done, start, scans), settings, detector.settings)
    }

    spec earlier = space_of(detector, at)
    spec in_force = detector.settings
    detector.set_presence(presences[done]) catch _ {}
    spec was = space_of(detector, at)
    proof if detector.settings != in_force {
      step_over_a_change(
        earlier,
        was,
        ground_after(done, start, scans),
        settings,
        in_force,
        detector.settings,
      )
    }

    if scan_lot(edit detector, at) != busy.scan { break }
    proof step_after_a_change(
      was,
      space_of(detector, at),
      first,
      ground_after(done, start, scans),
      busy,
      settings,
      detector.settings,
    )
    statuses.push(detector.status(at))
  }

  statuses
}

// Whether a vehicle is standing, and goes by no less a `presence` than that of `settings`.
spec fn is_guarded(
  tracker: Tracker,
  floor: Ground,
  settings: Settings,
  in_force: Settings,
) -> Bool {
  least = settings.presence * 1_000
  is_standing(tracker, floor, settings)
    and (tracker.earlier.for_band else in_force.presence * 1_000) >= least
    and (tracker.earlier.watch?.presence else least) >= least
}

proof fn step_over_a_change(
  was: Space,
  now: Space,
  floor: Ground,
  settings: Settings,
  before: Settings,
  after: Settings,
) {
  require now.has_retuned(was, Limits.new(before, 0s), Limits.new(after, 0s))
  require if was.tracker() is some(tracker) { is_guarded(tracker, floor, settings, before) }

  claim if now.tracker() is some(tracker) { is_guarded(tracker, floor, settings, after) }
}

proof fn step_after_a_change(
  was: Space,
  now: Space,
  first: Space,
  floor: Ground,
  busy: GroundScan,
  settings: Settings,
  in_force: Settings,
) {
  require is_next(was, now, busy.scan, in_force) and is_stood_through(first, floor, busy, settings)
  require in_force.drift_per_minute == settings.drift_per_minute
  require if was.tracker() is some(tracker) {
    was.reads_like(first) and is_guarded(tracker, floor, settings, in_force)
  }

  claim now.status is not :free
  claim if now.tracker() is some(tracker) {
    now.reads_like(first) and is_guarded(tracker, busy.ground, settings, in_force)
  }

  // The search is much shorter for one half of the scan at a time.
  if busy.scan.crossing is none {
    spec halfway = was.observed(busy.scan.count, limits_of(busy.scan, in_force))
    prove if halfway.tracker() is some(tracker) {
      halfway.reads_like(first) and is_guarded(tracker, busy.ground, settings, in_force)
    }
  } else {
    prove now.status is :faulty(_)
  }
}

spec fn keeps_an_earlier_value(tracker: Tracker) -> Bool {
  tracker.earlier.for_band is not none
    or tracker.earlier.watch is not none
    or tracker.earlier.for_move is not none
}

// No space is free with the signal that's now a vehicle's, and a vehicle that takes an empty one
// keeps nothing of an earlier `presence`. Only a change can give it anything to keep.
pub proof fn a_new_vehicle_goes_by_the_new_value(
  was: Space,
  now: Space,
  scan: Scan,
  settings: Settings,
) {
  require is_next(was, now, scan, settings)

  claim if now.status is :free {
    now.tracker() is some(tracker)
      and tracker.motion.level - tracker.baseline < settings.presence * 1_000
  }

  claim if was.tracker() is some(earlier) and now.tracker() is some(tracker) {
    has_come = earlier.contents is :empty and tracker.contents is not :empty
    if has_come or not keeps_an_earlier_value(earlier) { not keeps_an_earlier_value(tracker) }
  }
}
