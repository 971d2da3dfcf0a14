// A truck crawls in, while no other loop can tell the weather.
import ./rig { Rig, trailer_ppm, truck_ppm }

// What the other loops are doing. In light traffic, none of them is quiet for long enough to lend.
type Others = quiet | in_traffic | uncalibrated

data Lot { rig: Rig, others: Others, second: Int = 0 }

fn Lot.new(others: Others) -> Lot {
  var lot = Lot { rig: Rig.empty(), others }
  for space in 0..12 {
    if others is :uncalibrated and space != 8 { lot.rig.detector.reset(space) }
  }

  lot.hold(2m)
  lot.rig.events.clear()
  lot
}

// Changes space 8's signal evenly.
fn Lot.drive(edit self, ppm: F64, time: Duration = 1s) {
  from = @rig.pavement.spaces[8].metal_ppm
  for done in 1..=time.seconds() {
    traffic = if @others is :in_traffic and @second % 20 < 2 { 150.0 } else { 0.0 }
    for edit here in @rig.pavement.spaces { here.metal_ppm = traffic }
    @rig.put(8, from + (ppm - from) * F64(done) / F64(time.seconds()), 1s)
    @second += 1
  }
}

fn Lot.hold(edit self, time: Duration) { @drive(@rig.pavement.spaces[8].metal_ppm, time) }

fn Lot.cool(edit self, ppm_a_minute: Int) { @rig.warming.fill(-F64(ppm_a_minute) / 60.0) }

fn drop_after_a_crawl(others: Others, cooling: Int, crawl: Duration) -> Lot {
  var lot = Lot.new(others)
  lot.cool(cooling)
  lot.drive(truck_ppm, crawl)
  lot.hold(1m)
  lot.cool(0)
  lot.hold(30m)
  lot.drive(trailer_ppm)
  lot.hold(30m)
  lot
}

test "a truck that crawled in with no loop to lend drift drops its trailer" {
  (cooling, crawl) = each((120, 4m), (0, 7m))
  var lot = drop_after_a_crawl(each(Others.in_traffic, Others.uncalibrated), cooling, crawl)
  expect lot.rig.changes() == [(8, :arrived), (8, :trailer_dropped)]
}

test "one that took a minute, or came into a quiet lot, is followed until it has gone" {
  (others, crawl) = each((Others.in_traffic, 1m), (Others.quiet, 4m))
  var lot = drop_after_a_crawl(others, 120, crawl)
  expect lot.rig.changes() == [(8, :arrived), (8, :trailer_dropped)]
  for ppm in [truck_ppm, 0.0] {
    lot.drive(ppm)
    lot.hold(1m)
  }

  lot.hold(15m)
  expect lot.rig.changes() == [(8, :trailer_collected), (8, :departed)]
}
