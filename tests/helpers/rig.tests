// A calibrated detector on a simulated lot, used only as another program could use it.
import loopdetector { Detector }
import loopdetector/card { Card }
import loopdetector/layout { Layout }
import loopdetector/pavement { Pavement }
import loopdetector/settings { Ppm, Settings }
import loopdetector/status { Change, Event, Status }

pub const truck_ppm = 6_000.0
pub const trailer_ppm = 1_200.0
pub const car_ppm = 900.0

// The tests give weather in ppm, as the settings do. The pavement takes it in degrees.
const ppm_per_degree = 60.0

pub fn degrees_for(ppm: F64) -> F64 { ppm / ppm_per_degree }

pub data Rig {
  layout: Layout,
  settings: Settings,
  detector: Detector,
  pavement: Pavement,
  // How fast each loop is warming, in ppm a minute.
  warming: List<F64>,
  scans_per_second: Int = 1,
  events: List<Event> = [],
}

pub fn Rig.new(
  rows: Size,
  columns: Size,
  seed: u64 = 0,
  settings: Settings = Settings {},
  noise_ppm: F64 = 10.0,
) -> Rig {
  var layout = Layout.grid(rows, columns)
  for space, edit frequency in layout.frequencies { frequency = 30_000 + space % 7 * 9_001 }
  Rig.on(layout, seed, settings, noise_ppm)
}

pub fn Rig.on(
  layout: Layout,
  seed: u64 = 0,
  settings: Settings = Settings {},
  noise_ppm: F64 = 10.0,
) -> Rig {
  var rig = Rig {
    layout,
    settings,
    detector: Detector.new(layout, settings),
    pavement: Pavement.new(layout, seed, settings.clock_hertz),
    warming: List.filled(layout.size(), 0.0),
  }

  rig.pavement.noise_ppm = noise_ppm
  rig.run(1s)
  for space in 0..layout.size() { rig.detector.calibrate(space) }
  rig.run(settings.settle_time + 2s)
  rig.events.clear()
  rig
}

// Two rows of six spaces, which have all been empty for 10 minutes.
pub fn Rig.empty(presence: Ppm = 600, seed: u64 = 0) -> Rig {
  var rig = Rig.on(Layout.grid(2, 6), seed, Settings { presence })
  rig.run(10m)
  rig
}

// The same lot with six trucks and a dropped trailer, which have all stood for 10 minutes.
pub fn Rig.with_trucks() -> Rig {
  var rig = Rig.empty()
  rig.park_trucks(1_800.0)
  expect rig.detector.counts().free == 5
  rig
}

// Such a lot with loops of several frequencies, a weaker trailer, and a car on space 7.
pub fn Rig.busy(settings: Settings = Settings {}, seed: u64 = 0) -> Rig {
  var rig = Rig.new(2, 6, seed, settings)
  rig.pavement.spaces[7].metal_ppm = car_ppm
  rig.park_trucks(trailer_ppm)
  expect rig.detector.counts().free == 4
  rig
}

fn Rig.park_trucks(edit self, trailer: F64) {
  for space in 0..=6 { @pavement.spaces[space].metal_ppm = truck_ppm }
  @run(1m)
  @put(6, trailer, 10m)
  expect @detector.status(6) == :dropped_trailer
  @events.clear()
}

// One row of seven spaces, which is enough to bridge a break.
pub fn Rig.row(presence: Ppm = 600, noise_ppm: F64 = 10.0) -> Rig {
  Rig.on(Layout.grid(1, 7), settings: Settings { presence }, noise_ppm: noise_ppm)
}

// That row with a vehicle that has stood on space 1 for 10 minutes.
pub fn Rig.row_with(ppm: F64, presence: Ppm) -> Rig {
  var rig = Rig.row(presence)
  rig.park(1, ppm)
  rig
}

// Scans for a while, and checks what has to hold after every scan.
pub fn Rig.run(edit self, time: Duration) {
  period = 1s / @scans_per_second
  for _ in 0..time / period {
    for space in 0..@warming.size {
      @warm(space, @warming[space] * period.float_seconds() / 60.0)
    }

    start = @pavement.time
    @events.append(with Card = edit @pavement { @detector.scan() })
    expect @pavement.time - start <= 1s
    @pavement.pass(start + period - @pavement.time)

    counts = @detector.counts()
    expect counts.free + counts.occupied + counts.faulty == @pavement.spaces.size
    expect @pavement.collisions == 0 and not @pavement.is_energized()
    for space, here in @pavement.spaces {
      if here.damage is :cut | :shorted | :wet { expect @detector.status(space) is :faulty(_) }
    }
  }
}

// Saves the detector and resumes it, on a card whose clock starts again from `uptime`.
pub fn Rig.restart(edit self, break_time: Duration?, uptime: Duration = 0s) {
  @restart_from(@detector.save(), break_time, uptime)
}

// Does the same with a save that has been made already, and has the detector's statuses.
pub fn Rig.restart_from(edit self, saved: [u8], break_time: Duration?, uptime: Duration = 0s) {
  statuses = @statuses()
  @detector = Detector.resume(@layout, @settings, saved, break_time)
  expect @statuses() == statuses

  var pavement = Pavement.new(@layout, u64(@pavement.time.micros()), @settings.clock_hertz)
  pavement.spaces = @pavement.spaces
  pavement.noise_ppm = @pavement.noise_ppm
  pavement.pass(uptime)
  @pavement = pavement
}

// Changes `presence`, and checks that no status changes and that a save can be resumed at once.
pub fn Rig.set_presence(edit self, presence: Ppm) {
  statuses = @statuses()
  @detector.set_presence(presence)
  @settings.presence = presence
  expect @statuses() == statuses
  expect Detector.resume(@layout, @settings, @detector.save(), 1s) succeeds
}

// How far the weather has moved a loop in all.
pub fn Rig.weather(self, space: Size) -> F64 { @pavement.spaces[space].degrees * ppm_per_degree }

pub fn Rig.set_weather(edit self, space: Size, ppm: F64) {
  @pavement.spaces[space].degrees = degrees_for(ppm)
}

// Moves a loop at once, as weather does in a break. Water that lowers a loop reads the same.
pub fn Rig.warm(edit self, space: Size, ppm: F64) {
  @pavement.spaces[space].degrees += degrees_for(ppm)
}

pub fn Rig.warm_all(edit self, ppm: F64) {
  for space in 0..@pavement.spaces.size { @warm(space, ppm) }
}

// Puts this much metal on a space at once, and scans for a while.
pub fn Rig.put(edit self, space: Size, ppm: F64, time: Duration) {
  @pavement.spaces[space].metal_ppm = ppm
  @run(time)
}

// Has a vehicle come at once and stand for a while, and checks that nothing else is reported.
pub fn Rig.park(edit self, space: Size, ppm: F64, time: Duration = 10m) {
  @put(space, ppm, 1s + time)
  expect @changes() == [(space, :arrived)]
}

// Changes the metal above a space gradually, as a moving vehicle does.
pub fn Rig.drive(edit self, space: Size, ppm: F64, time: Duration = 20s) {
  from = @pavement.spaces[space].metal_ppm
  for second in 1..=time.seconds() {
    @pavement.spaces[space].metal_ppm = from + (ppm - from) * F64(second) / F64(time.seconds())
    @run(1s)
  }

  // It takes 3 s to settle, or 9 s to recognize a tractor. A last step that's about the size of the
  // noise may only be noticed two scans late.
  @run(2s + if ppm == truck_ppm { 9s } else { 3s })
}

// Has a vehicle go at once, and checks that its departure is all that's reported.
pub fn Rig.expect_to_see_leave(edit self, space: Size) {
  @drive(space, 0.0, 1s)
  expect @changes() == [(space, :departed)]
}

// Adds to the metal above several spaces at once, evenly over a time.
pub fn Rig.add_metal(edit self, additions: [(Size, F64)], time: Duration) {
  for _ in 0..time.seconds() {
    for (space, ppm) in additions {
      @pavement.spaces[space].metal_ppm += ppm / F64(time.seconds())
    }

    @run(1s)
  }
}

// Returns the changes since this was last called.
pub fn Rig.changes(edit self) -> List<(Size, Change)> {
  replace(edit @events, []).map(event => (event.space, event.change))
}

pub fn Rig.statuses(self) -> List<Status> {
  List.filled_by(@detector.size(), space => @detector.status(space))
}
