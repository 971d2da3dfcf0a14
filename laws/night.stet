// A truck that stands still all night is never forgotten, whatever the temperature does.
//
// No other vehicle is near, and the ground is what the loop would read with no noise.
part of proved

// Whether a vehicle has stopped, for as little as one scan, on a loop that has seen only noise
// since. If it's too weak for a raised `presence`, the noise has to be within its old band.
spec fn has_stopped(tracker: Tracker, ground: Ground, max_noise: Int) -> Bool {
  margin = max_noise + ground.late
  tracker.contents is not :empty
    and tracker.motion.movement is not :moving
    and tracker.motion.advance <= ground.late
    and (tracker.motion.level - ground.level).abs() <= margin - tracker.motion.advance
    and (tracker.band.reading - ground.level).abs() <= max_noise
    and (if tracker.earlier.watch is some(watch) { 2 * max_noise <= watch.sway() })
    and if tracker.band.course is :standing {
      ground.level - margin <= tracker.band.low and tracker.band.high <= ground.level + margin
    }
}

// Whether a vehicle was never a truck, or was weighed clearly on its own side of the limits for
// one. If its move is over, it has had the one correction that's left to come.
spec fn is_clear(tracker: Tracker, settings: Settings) -> Bool {
  margin = if tracker.band.course is :standing { 0 } else { settings.presence * 1_000 }
  match tracker.contents {
    :empty => false
    :vehicle => true
    :truck => tracker.load - margin >= (settings.truck - settings.presence) * 1_000
    :trailer => tracker.load + margin < settings.truck * 1_000
  }
}

// A vehicle that has stopped is never forgotten, however weak its signal is. Its loop isn't found
// faulty either, and it isn't taken for a trailer, or a trailer for a truck. The neighbors may lend
// it anything.
pub fn stand_all_night(
  edit detector: Detector,
  at: Size,
  start: Ground,
  max_noise: Ppb,
  scans: [GroundScan],
) -> List<Status> {
  proved require at < detector.size() and detector.status(at) is not :faulty(_)
  proved require 2 * max_noise <= noise_spread(detector.settings)
  proved require space_of(detector, at).tracker() is some(tracker)
    and has_stopped(tracker, start, max_noise)
  proved require every done, night in scans {
    is_calm(
      space_of(detector, at),
      ground_after(done, start, scans),
      max_noise,
      night,
      detector.settings,
    )
  }

  claim every status in result { status is :occupied | :dropped_trailer }
  claim if space_of(old detector, at).tracker() is some(tracker)
      and is_clear(tracker, old detector.settings) {
    every status in result { status == (old detector).status(at) }
  }

  spec first = space_of(detector, at)
  spec settings = detector.settings
  spec was_clear = first.tracker() is some(tracker) and is_clear(tracker, settings)
  var statuses = List<Status>()
  for done, night in scans {
    invariant space_of(detector, at).reads_like(first) and detector.status(at) is not :faulty(_)
    invariant space_of(detector, at).tracker() is some(tracker)
      and has_stopped(tracker, ground_after(done, start, scans), max_noise)
      and if was_clear {
        is_clear(tracker, settings) and detector.status(at) == first.status
      }

    spec was = space_of(detector, at)
    if scan_lot(edit detector, at) != night.scan { break }
    proof step_at_night(
      was,
      space_of(detector, at),
      ground_after(done, start, scans),
      max_noise,
      night,
      settings,
    )
    statuses.push(detector.status(at))
  }

  statuses
}

// Whether a scan and its reading come in time, and only weather and noise have moved the loop from
// `ground`.
spec fn is_calm(
  space: Space,
  ground: Ground,
  max_noise: Int,
  night: GroundScan,
  settings: Settings,
) -> Bool {
  is_in_time(night.scan, settings)
    and reach(ground, night.ground, night.scan, settings) <= noise_spread(settings)
    and is_weather(ground, night.ground, night.scan, settings)
    and space.reading(night.scan.count) is some(reading)
    and (reading - night.ground.level).abs() <= max_noise
}

proof fn step_at_night(
  was: Space,
  now: Space,
  ground: Ground,
  max_noise: Int,
  night: GroundScan,
  settings: Settings,
) {
  require is_next(was, now, night.scan, settings) and was.status is not :faulty(_)
  require 2 * max_noise <= noise_spread(settings)
    and is_calm(was, ground, max_noise, night, settings)
  require was.tracker() is some(tracker) and has_stopped(tracker, ground, max_noise)

  claim now.reads_like(was) and now.status is :occupied | :dropped_trailer
  claim now.tracker() is some(tracker) and has_stopped(tracker, night.ground, max_noise)
  claim if was.tracker() is some(earlier) and is_clear(earlier, settings) {
    now.status == was.status and now.tracker() is some(tracker) and is_clear(tracker, settings)
  }

  // The search is much shorter for one half of the scan at a time.
  prove night.scan.crossing is none

  spec halfway = was.observed(night.scan.count, limits_of(night.scan, settings))
  prove not halfway.has_fault() and halfway.reads_like(was)
  prove halfway.tracker() is some(tracker) and was.tracker()?.contents == tracker.contents
  if halfway.tracker() is some(tracker) and was.tracker() is some(before) {
    spec margin = max_noise + night.ground.late
    prove tracker.earlier.watch is none or tracker.earlier.watch == before.earlier.watch
    prove was.reading(night.scan.count) == tracker.band.reading
    prove not before.band.is_stale()
    if before.band.course is :standing {
      prove tracker.band.high <= night.ground.level + margin or tracker.band.course is not :standing
      prove tracker.band.course is :standing
      prove night.ground.level - margin <= tracker.band.low
    } else {
      prove tracker.band.course is not :standing
    }

    prove tracker.motion.movement is not :moving
    prove tracker.motion.advance <= night.ground.late
    prove has_stopped(tracker, night.ground, max_noise)
  }
}
