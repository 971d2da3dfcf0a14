// A vehicle crawls in and out, with or without other loops to tell the weather.
import ./helpers/draws { Percent, Warming }
import ./helpers/rig { Rig, trailer_ppm, truck_ppm }

// What the other loops are doing. In light traffic, none of them is quiet for long enough to lend.
type Others = quiet | full | in_traffic | uncalibrated

data Lot { rig: Rig, others: Others, second: Int = 0 }

fn Lot.new(others: Others) -> Lot {
  var lot = Lot { rig: Rig.empty(), others }
  for space in 0..12 {
    if others is :uncalibrated and space != 8 { lot.rig.detector.reset(space) }
  }

  lot.hold(2m)
  lot.rig.events.clear()
  lot
}

// Changes space 8's signal evenly.
fn Lot.drive(edit self, ppm: F64, time: Duration = 1s) {
  from = @rig.pavement.spaces[8].metal_ppm
  for done in 1..=time.seconds() {
    around = match @others {
      :full => 2_000.0
      :in_traffic if @second % 20 < 2 => 150.0
      else => 0.0
    }

    for edit here in @rig.pavement.spaces { here.metal_ppm = around }
    @rig.put(8, from + (ppm - from) * F64(done) / F64(time.seconds()), 1s)
    @second += 1
  }
}

fn Lot.hold(edit self, time: Duration) { @drive(@rig.pavement.spaces[8].metal_ppm, time) }

fn Lot.cool(edit self, ppm_a_minute: Int) { @rig.warming.fill(-F64(ppm_a_minute)) }

fn drop_after_a_crawl(others: Others, cooling: Int, crawl: Duration) -> Lot {
  var lot = Lot.new(others)
  lot.cool(cooling)
  lot.drive(truck_ppm, crawl)
  lot.hold(1m)
  lot.cool(0)
  lot.hold(30m)
  lot.drive(trailer_ppm)
  lot.hold(30m)
  lot
}

// What's left reads just as an empty loop would, had the lot warmed during the crawl.
test "a truck that crawled in with no loop to lend drift doesn't free its trailer's space" {
  (cooling, crawl) = each((120, 4m), (0, 7m))
  var lot = drop_after_a_crawl(each(Others.in_traffic, Others.uncalibrated), cooling, crawl)
  expect lot.rig.changes() == [(8, :arrived), (8, :failed)]
  expect lot.rig.detector.status(8) == :faulty(:uncalibrated)
}

test "a trailer that's dropped after a crawl is reported, if no weather could read the same" {
  var lot = Lot.new(each(Others.in_traffic, Others.uncalibrated))
  lot.cool(120)
  lot.drive(truck_ppm, 4m)
  lot.cool(0)
  lot.hold(5m)
  lot.drive(1_800.0)
  lot.hold(1m)
  expect lot.rig.changes() == [(8, :arrived), (8, :trailer_dropped)]
}

test "a truck that crawled for a minute, or into a quiet lot, is followed until it has gone" {
  (others, crawl) = each((Others.in_traffic, 1m), (Others.quiet, 4m))
  var lot = drop_after_a_crawl(others, 120, crawl)
  expect lot.rig.changes() == [(8, :arrived), (8, :trailer_dropped)]
  for ppm in [truck_ppm, 0.0] {
    lot.drive(ppm)
    lot.hold(1m)
  }

  lot.hold(15m)
  expect lot.rig.changes() == [(8, :trailer_collected), (8, :departed)]
}

test "a truck that takes a minute to come and a minute to go needs no loop to lend it drift" {
  var lot = Lot.new(each(Others.in_traffic, Others.uncalibrated))
  for ppm in [truck_ppm, 0.0] {
    lot.drive(ppm, 1m)
    lot.hold(5m)
  }

  expect lot.rig.changes() == [(8, :arrived), (8, :departed)]
}

test "the slowest truck that LIMITS.md allows in steady weather keeps the weakest trailer" {
  var lot = Lot.new(each(Others.all))
  lot.drive(truck_ppm, 12m)
  lot.hold(5m)
  lot.drive(700.0, each(1s, 11m))
  lot.hold(5m)
  expect lot.rig.detector.status(8) is :dropped_trailer | :faulty(_)
}

test "a restart's weather in the middle of a crawl doesn't free a trailer's space" {
  var lot = Lot.new(each(Others.all))
  lot.cool(240)
  lot.drive(2_000.0, 30s)
  seconds = each(1, 30, 70)
  lot.rig.warm_all(-4.0 * F64(seconds - 1))
  lot.rig.pavement.spaces[8].metal_ppm = 5_500.0
  lot.rig.restart(seconds * 1s)
  lot.drive(truck_ppm, 2s)
  lot.cool(0)
  lot.hold(5m)
  lot.drive(750.0)
  lot.hold(5m)
  expect not lot.rig.events.any(event => event.space == 8 and event.status is :free)
}

// Generated traffic found that each crawl passed partly for drift, until the space stayed occupied.
test "cars that crawl out, one after another, leave nothing behind in a full lot" {
  var rig = Rig.new(1, 3)
  rig.drive(0, truck_ppm)
  rig.drive(2, truck_ppm)
  rig.run(1m)
  _ = rig.changes()
  for seconds in 50..90 {
    rig.drive(1, 1_500.0, 1s)
    rig.drive(1, 0.0, seconds * 1s)
    expect rig.changes() == [(1, :arrived), (1, :departed)]
  }
}

// Generated traffic found that what each crawl left behind built up, with no rest between them.
test "cars that crawl in and straight out again leave nothing behind" {
  var rig = Rig.new(2, 3, 2_188_404_881)
  rig.warming.fill(each(0.0, 210.0, -210.0))
  for _ in 0..20 {
    rig.drive(4, 1_500.0, 77s)
    rig.drive(4, 0.0, 77s)
    expect rig.changes() == [(4, :arrived), (4, :departed)]
  }
}

type Truck = Int where 3_200 <= it <= 8_000
type Trailer = Int where 700 <= it <= 1_800

// How slow one move is, the weather during it, and whether the vehicle then stands for long.
data Move { slowness: Percent, warming: Warming, rests: Bool }

// The slowest move is LIMITS.md's 720 ppm a minute.
fn Lot.move(edit self, ppm: Int, move: Move) {
  longest = (F64(ppm) - @rig.pavement.spaces[8].metal_ppm).abs().to_int_clamped(0, 8_000) / 12
  @cool(-move.warming)
  @drive(F64(ppm), (1 + (longest - 1) * move.slowness * move.slowness / 10_000) * 1s)
  @cool(0)
  @hold(if move.rests { 2m } else { 15s })
}

type Moves = List<Move> where 2 <= it.size <= 4

test "no weather during a truck's moves frees the space under its trailer" (
  others: Others,
  truck: Truck,
  trailer: Trailer,
  moves: Moves,
) {
  set_time_limit(120s)
  var lot = Lot.new(others)
  for done, move in moves {
    lot.move(if done % 2 == 0 { truck } else { trailer }, move)
  }

  lot.hold(2m)
  expect lot.rig.detector.status(8) != :free
  expect not lot.rig.events.any(event => event.space == 8 and event.status is :free)
}

// This keeps the one above honest. Only a loop with no lender may lose its calibration instead.
test "a truck that crawls in, and out in steady weather, doesn't leave its space taken" (
  others: Others,
  truck: Truck,
  coming: Move,
  going: Percent,
) {
  set_time_limit(120s)
  var lot = Lot.new(others)
  lot.move(min(truck, 6_000), coming)
  lot.move(0, Move { slowness: going, warming: 0, rests: true })
  lot.hold(10m)
  status = lot.rig.detector.status(8)
  expect status is :free or (status == :faulty(:uncalibrated) and others is not :quiet | :full)
}
