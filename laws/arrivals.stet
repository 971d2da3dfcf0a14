// A vehicle that comes at once onto a still, free loop is counted, whatever stood there before.
part of proved

// This goes by the loop's own counts, and not by the baseline, which is the driver's idea of empty.
pub proof fn a_sudden_vehicle_is_counted(was: Space, now: Space, scan: Scan, settings: Settings) {
  require is_next(was, now, scan, settings) and was.status is :free
  require was.tracker() is some(tracker) and tracker.motion.still_for >= 9s
  require was.reading(was.count()) is some(earlier)
    and was.reading(scan.count) is some(reading)
    and reading - earlier >= settings.presence * 1_000

  claim now.status is not :free
  claim if scan.crossing is none and now.tracker() is some(tracker) and not now.has_fault() {
    tracker.contents is not :empty
  }
}
