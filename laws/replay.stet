// How a law runs the real `Detector.scan`, on any card and any lot.
//
// A law is about one space, and is given a list of scans for that space's loop. It runs for as long
// as the card gives just those, so it covers every card that does. The other loops may read
// anything.
part of proved

// One scan of one loop: the card's time since the scan before, and the count that it gave.
pub data Scan { elapsed: Wait, count: u32? }

spec fn space_of(detector: Detector, at: Size) -> Space { detector.lot.spaces[at] }

// How far apart noise can put two readings: a sixth of `presence`.
spec fn noise_spread(settings: Settings) -> Int { settings.presence * 1_000 / 6 }

// Scans the whole lot, and returns what the card gave for one space.
fn scan_lot(edit detector: Detector, at: Size) -> Scan {
  proved require at < detector.size()

  claim detector.size() == (old detector).size() and detector.settings == old detector.settings
  claim space_of(detector, at).follows(
    space_of(old detector, at),
    result.count,
    detector.lot.lent[at],
    Limits.new(detector.settings, result.elapsed),
  )

  earlier = detector.last_scan
  _ = detector.scan()
  now = detector.last_scan else panic("a scan notes its time")
  Scan { elapsed: time_since(earlier else now, now), count: detector.ticks[at] }
}
