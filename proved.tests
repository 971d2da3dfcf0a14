// A law that stopped at its first scan, or asked for a start that never comes, would say nothing.
import ./card { Card }
import ./pavement { Pavement }

data Site { detector: Detector, pavement: Pavement }

// Scans once a second, and returns what the middle space was given.
fn Site.run(edit self, seconds: Int) -> List<Scan> {
  var scans = List<Scan>()
  for _ in 0..seconds {
    @pavement.pass(1s - @detector.scan_time())
    scans.push(with Card = edit @pavement { scan_lot(edit @detector, 1) })
  }

  scans
}

fn site_with(metal_ppm: F64) -> Site {
  layout = Layout.grid(1, 3)
  var site = Site { detector: Detector.new(layout), pavement: Pavement.new(layout) }
  _ = site.run(1)
  for at in 0..3 { site.detector.calibrate(at) }
  _ = site.run(40)
  site.pavement.spaces[1].metal_ppm = metal_ppm
  site
}

test "a law sees the card's own times and counts" {
  var site = site_with(6_000.0)
  [scan] = site.run(1) else panic("there was one scan")
  expect scan.elapsed == 1s and scan.overrun == 0s
  expect scan.count == with Card = edit site.pavement { Card.ticks(1) }
}

fn check_that_it_has_stopped(detector: Detector, level: Ppb) {
  tested claim space_of(detector, 1).tracker() is some(tracker)
    and has_stopped(tracker, Ground { level, late: 0 }, 25_000)
}

test "the law about the night starts from the scan in which a vehicle has settled" {
  ppm = each(650, 6_000)
  var site = site_with(F64(ppm))
  _ = site.run(4)
  check_that_it_has_stopped(site.detector, ppm * 1_000)
}

test "a law gets past a scan that the card really gives" {
  var site = site_with(6_000.0)
  _ = site.run(40)
  var rehearsal = copy site
  floor = Ground { level: 5_900_000, late: 0 }
  scans = rehearsal.run(1).map(scan => GroundScan { scan, ground: floor })
  site.pavement.pass(1s - site.detector.scan_time())
  statuses = with Card = edit site.pavement {
    stand_in_traffic(edit site.detector, 1, floor, scans)
  }

  expect statuses == [:occupied]
}

fn check_that_it_stood(detector: Detector, floor: Ground) {
  tested claim space_of(detector, 1).tracker() is some(tracker)
    and stood_before_break(tracker, floor, detector.settings)
}

test "the law about a long break gets past one that's really bridged, just after a vehicle stopped" {
  layout = Layout.grid(1, 5)
  var site = Site { detector: Detector.new(layout), pavement: Pavement.new(layout) }
  _ = site.run(1)
  for at in 0..5 { site.detector.calibrate(at) }
  _ = site.run(40)

  // A truck that's still watched after a raise is covered too.
  (ppm, presence) = each((700, 600), (6_000, 1_200))
  site.pavement.spaces[1].metal_ppm = F64(ppm)
  _ = site.run(4)
  site.detector.set_presence(presence)

  site.detector = restart(site.detector, layout, Settings { presence }, 5m)
  var rehearsal = copy site
  floor = Ground { level: (ppm - 100) * 1_000, late: 0 }
  check_that_it_stood(site.detector, floor)
  scans = rehearsal.run(1).map(scan => GroundScan { scan, ground: floor })
  site.pavement.pass(1s - site.detector.scan_time())
  statuses = with Card = edit site.pavement {
    stand_through_a_long_break(edit site.detector, 1, floor, scans)
  }

  expect statuses == [:faulty(:coming_back)]
}

test "the law about changes gets past a real one, in either direction" {
  var site = site_with(700.0)
  _ = site.run(40)
  presence = each(300, 1_500)
  var rehearsal = copy site
  rehearsal.detector.set_presence(presence)
  floor = Ground { level: 600_000, late: 0 }
  scans = rehearsal.run(1).map(scan => GroundScan { scan, ground: floor })
  site.pavement.pass(1s - site.detector.scan_time())
  statuses = with Card = edit site.pavement {
    stand_through_changes(edit site.detector, 1, Settings {}, floor, scans, [presence])
  }

  expect statuses == [:occupied] and site.detector.settings.presence == presence
}
