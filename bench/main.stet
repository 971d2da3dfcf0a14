// Times the driver's own work on large lots, with a card that answers at once.
import loopdetector { Detector }
import loopdetector/card { Card }
import loopdetector/layout { Layout }
import loopdetector/settings { Settings }

// Its counts are noisy, and once `is_busy` is set, two spaces in three hold a truck.
type InstantCard { time: Duration = 0s, is_busy: Bool = false }

InstantCard is Card {
  fn arm(self, _space: Size, _cycles: Int) {}
  fn energize(self, _spaces: [Size]) {}
  fn switch_off(self) {}
  fn wait(edit self, time: Duration) { @time += time }
  fn uptime(self) -> Duration { @time }

  fn ticks(self, space: Size) -> u32? {
    noise = (space + @time.ms()) % 5
    has_truck = @is_busy and space % 3 != 0
    u32(noise + if has_truck { 318_000 } else { 320_000 })
  }
}

fn scan(edit detector: Detector, edit card: InstantCard, times: Int) {
  with Card = edit card {
    for _ in 0..times { _ = detector.scan() }
  }
}

fn time_lot(rows: Size, columns: Size) {
  start = Clock.monotonic()
  layout = Layout.grid(rows, columns)
  var detector = Detector.new(layout)
  setup = Clock.monotonic() - start

  var card = InstantCard {}
  scan(edit detector, edit card, 1)
  for space in 0..detector.size() { detector.calibrate(space) }
  scan(edit detector, edit card, 40)
  card.is_busy = true
  scan(edit detector, edit card, 350)

  scans = 50_000_000 / detector.size()
  settled = Clock.monotonic()
  scan(edit detector, edit card, scans)
  work = (Clock.monotonic() - settled) / scans

  Console.print(
    "{detector.size()} spaces, {detector.counts().free} free: set up in {setup}, "
      + "and a scan takes {work} of work and {detector.scan_time()} of waiting"
  )

  time_restart(detector, layout, edit card)
  time_change(edit detector, edit card)
}

fn time_change(edit detector: Detector, edit card: InstantCard) {
  start = Clock.monotonic()
  detector.set_presence(400)
  has_changed = Clock.monotonic()
  scan(edit detector, edit card, 100)

  Console.print(
    "  `presence` is cut in {has_changed - start}. A scan then takes "
      + "{(Clock.monotonic() - has_changed) / 100} of work, and {detector.counts().free} are free"
  )
}

fn time_restart(detector: Detector, layout: Layout, edit card: InstantCard) {
  start = Clock.monotonic()
  saved = detector.save()
  has_saved = Clock.monotonic()
  var resumed = Detector.resume(layout, Settings {}, saved, 5m)
  has_resumed = Clock.monotonic()
  scan(edit resumed, edit card, 1)
  bridging = Clock.monotonic() - has_resumed
  scan(edit resumed, edit card, 100)

  Console.print(
    "  {saved.size} bytes are saved in {has_saved - start}, and resumed in {has_resumed - has_saved}. "
      + "Bridging takes {bridging} of work, and {resumed.counts().free} come back free"
  )
}

fn main() {
  time_lot(20, 50)
  time_lot(1_000, 1_000)
}
