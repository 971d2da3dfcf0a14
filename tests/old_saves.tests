// A save from an earlier driver is resumed, and goes on as one from today's does.
//
// The files in old_saves/ were made at each test's restart, by the driver of commit 0cb0b79.
import codec
import loopdetector { Detector }
import loopdetector/layout { Layout }
import loopdetector/settings { Settings }
import ./helpers/rig { Rig, truck_ppm }

const raised_in_a_drop: [u8] = embed "old_saves/raised_in_a_drop.save"
const missed_trailer: [u8] = embed "old_saves/missed_trailer.save"
const slow_crawl: [u8] = embed "old_saves/slow_crawl.save"
const quick_crawl: [u8] = embed "old_saves/quick_crawl.save"

// Tries a restart from the detector's own save, and from the earlier driver's.
fn restart_both_ways(edit rig: Rig, old_save: [u8], break_time: Duration) {
  if each(false, true) { rig.restart_from(old_save, break_time) } else { rig.restart(break_time) }
}

test "a restart remembers the value that a drop began under" {
  var rig = Rig.empty()
  rig.put(8, truck_ppm, 10m)
  expect rig.changes() == [(8, :arrived)]
  rig.put(8, 1_100.0, 10s)
  rig.set_presence(1_200)
  restart_both_ways(edit rig, raised_in_a_drop, 1s)
  rig.run(2s)
  rig.put(8, 750.0, 1m)
  expect rig.changes() == [(8, :trailer_dropped)]
  rig.run(10m)
  expect rig.changes() == []
}

test "a restart remembers a trailer that was too weak to count, so that a cut finds it" {
  var rig = Rig.empty(900)
  rig.put(8, truck_ppm, 10m)
  rig.put(8, 550.0, 10m)
  expect rig.changes() == [(8, :arrived), (8, :departed)]
  restart_both_ways(edit rig, missed_trailer, each(1s, 30s))
  rig.run(1m)
  expect rig.changes() == []
  rig.set_presence(450)
  rig.run(1s)
  expect rig.changes() == [(8, :arrived)]
  rig.run(10m)
  expect rig.changes() == []
}

// A truck crawls onto the only calibrated space, and leaves its trailer there after a restart.
fn drop_after_a_crawl(crawl: Duration, old_save: [u8]) -> Rig {
  var rig = Rig.empty()
  for space in 0..12 {
    if space != 8 { rig.detector.reset(space) }
  }

  rig.run(1s)
  rig.events.clear()
  rig.add_metal([(8, truck_ppm)], crawl)
  rig.run(10m)
  expect rig.changes() == [(8, :arrived)]
  restart_both_ways(edit rig, old_save, 1s)
  rig.run(1m)
  rig.put(8, 1_200.0, 10m)
  rig
}

test "a restart remembers how much weather nothing measured during a crawl" {
  var slow = drop_after_a_crawl(7m, slow_crawl)
  expect slow.changes() == [(8, :failed)] and slow.detector.status(8) == :faulty(:uncalibrated)
  var quick = drop_after_a_crawl(30s, quick_crawl)
  expect quick.changes() == [(8, :trailer_dropped)]
}

// A truck and a free space, from the driver as it was before `presence` could be changed.
const first_format =
  "bG9vcGRldGVjdG9yIDEKhQ4T4HxMoBi0P7+J/RGHE2g9ikhXw8HHZNit53L9GsDGLRuAw8kBGgAk9Bm4CxlYAhjw"
    + "GdAHGB4ZIE7pAlDDUMOiBtNKeEzbfRewpM167RoA4gTgGozaBADAhf2EojZxbc17SqkAOh+5A45UG0wiDSzTLQ43"
    + "unXtgtiDMqGuqe6/ZNWM52XxhUAfDiuxVER8iI4bwESEA8F+6zmfDwAahoNbAOAahoNbh9AlDSbFeSCEvMOgxKzP"
    + "GnB6WxuAAnUDGnB6Wxo7nFsAwE814Bomk1s5iTTAikjgAAAae7tbAOAAGv/hBBoA4gTgGvPhBADAaHeEojZxbc17"
    + "SqkAGUiGjlQbTCINLNMtDje6de2C2IMyoa6p7r9k1YznZfGFQB8OK7FURHyIjhuAHSwEwX7rGaAPABkTZQDgGUiG"
    + "h9AlDSbFeSCEvMOgxKzPGUlcG4AdLAQZSIYZSIYAwE814BkTZRkTZcBJpuAAAAAA4AAa/uEEgrkiBO8aQEIP4IIk"
    + "c3y0QgEAQwABAvDkrDFmJ52a"

test "a save from before `presence` could be changed is resumed, and can have it changed" {
  var rig = Rig.on(Layout.grid(1, 2))
  rig.pavement.spaces[0].metal_ppm = truck_ppm
  saved = codec.from_base64(first_format) else panic("it's base64")
  rig.detector = Detector.resume(rig.layout, Settings {}, saved, 1s)
  rig.set_presence(each(400, 600, 900))
  rig.run(1m)
  expect rig.changes() == [] and rig.statuses() == [:occupied, :free]
  rig.drive(0, 0.0)
  expect rig.changes() == [(0, :departed)]
}
