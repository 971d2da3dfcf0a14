// Laws about a whole series of scans. This file and its parts are only here for their proofs.
part laws/replay, laws/baseline, laws/traffic, laws/outages

import ./driver/limits { Limits, Ppb }
import ./driver/space { Space }
import ./driver/tracker { Tracker }
import ./loopdetector { Detector, time_since }
import ./settings { Settings, Wait }
import ./status { Status }

// One scan of a loop under a parked truck: how the weather has moved it, and the reading's noise.
pub data NightScan { weather: Ppb, noise: Ppb, drift: Ppb?, limits: Limits }

// Whether a loop has seen nothing but noise since its vehicle's move was over, if it's over yet.
spec fn is_alone(tracker: Tracker, level: Int, max_noise: Int) -> Bool {
  tracker.band.course is not :standing
    or (level - max_noise <= tracker.band.low and tracker.band.high <= level + max_noise)
}

// A truck that stands still is never forgotten. The weather may take its loop any distance, so long
// as it's no faster than the settings say, and the neighbors may lend it anything.
pub fn stand_all_night(edit tracker: Tracker, scans: [NightScan], start: Ppb, max_noise: Ppb) {
  proved require tracker.contents is not :empty and tracker.motion.movement is not :moving
  proved require (tracker.motion.level - start).abs() <= max_noise
  proved require is_alone(tracker, start, max_noise)
  proved require every scan in scans {
    scan.weather.abs() <= scan.limits.drift
      and scan.noise.abs() <= max_noise
      and 2 * max_noise <= scan.limits.stillness <= scan.limits.sway
      and not scan.limits.is_after_gap()
  }

  claim tracker.contents is not :empty

  var true_level = start
  for scan in scans {
    invariant tracker.contents is not :empty and tracker.motion.movement is not :moving
    invariant (tracker.motion.level - true_level).abs() <= max_noise
    invariant is_alone(tracker, true_level, max_noise)

    true_level += scan.weather
    tracker.observe(true_level + scan.noise, scan.limits)
    tracker.update(scan.drift, scan.limits)
  }
}
