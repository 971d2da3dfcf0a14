// Which saves are resumed, and which are refused.
import crc
import loopdetector { Detector, ResumeError }
import loopdetector/layout { Layout }
import loopdetector/settings { Settings }
import ./helpers/rig { Rig, truck_ppm }

test "a detector can be saved before its first scan, whether it's new or resumed" {
  rig = Rig.busy()
  saved = each(Detector.new(rig.layout), rig.detector).save()
  expect Detector.resume(rig.layout, Settings {}, saved, each(none, 5m)).save() == saved
}

test "a save that's cut short, added to or changed in any byte is refused" {
  rig = Rig.busy()
  saved = rig.detector.save()
  for at in 0..saved.size {
    expect Detector.resume(rig.layout, Settings {}, saved[..at], 1s) fails ResumeError.damaged
    for flips in [1, 0x80, 0xff] {
      var changed = copy saved
      changed[at] ^= u8(flips)
      expect Detector.resume(rig.layout, Settings {}, changed, 1s) fails ResumeError.damaged
    }
  }

  expect Detector.resume(rig.layout, Settings {}, saved + [0], 1s) fails ResumeError.damaged
  expect Detector.resume(rig.layout, Settings {}, "free: 4", 1s) fails ResumeError.other_format
}

test "a save is refused for another layout or other settings" {
  rig = Rig.busy()
  saved = rig.detector.save()
  var retuned = copy rig.layout
  retuned.frequencies[11] += 1
  var parted = copy rig.layout
  _ = parted.adjacent.pop()
  for layout in [retuned, parted, Layout.grid(2, 5), Layout.grid(0, 0)] {
    expect Detector.resume(layout, Settings {}, saved, 1s) fails ResumeError.other_layout
  }

  for settings in [Settings { presence: 700 }, Settings { trailer_time: 31s }] {
    expect Detector.resume(rig.layout, settings, saved, 1s) fails ResumeError.other_settings
  }
}

test "the same pairs, listed differently, are the same layout" {
  var rig = Rig.busy()
  rig.layout.adjacent = rig.layout.adjacent.reversed().flat_map(((a, b)) => [(b, a), (b, a)])
  rig.restart(1s)
  rig.run(1m)
  expect rig.changes() == []
}

// Gives bytes the checksum that a save ends with.
fn reseal(edit saved: List<u8>) {
  saved.truncate(saved.size - 8)
  saved.put_le64(crc.crc64(0, saved))
}

// If a forgery is accepted, the detector has to go on working, whatever it then reports.
fn try_forgery(start: Rig, take saved: List<u8>, changes_presence: Bool = false) -> Bool {
  reseal(edit saved)
  var rig = copy start
  rig.detector = Detector.resume(rig.layout, rig.settings, saved, 1s) catch _ { return false }
  rig.run(4s)
  if changes_presence {
    rig.settings.presence = 300
    rig.detector.set_presence(300)
  }

  rig.pavement.spaces[0].metal_ppm = 0.0
  rig.pavement.spaces[1].damage = :cut
  rig.restart(5m)
  rig.run(2s)
  true
}

fn small_lot() -> Rig {
  var rig = Rig.new(1, 2)
  rig.drive(0, truck_ppm, 1s)
  rig
}

test "no byte causes a panic, even if the checksum is made to match" {
  set_time_limit(120s)
  rig = small_lot()
  saved = rig.detector.save()
  expect try_forgery(rig, saved)
  for at in 0..saved.size - 8 {
    for byte in 0..=255 {
      var forged = copy saved
      forged[at] = u8(byte)
      _ = try_forgery(rig, forged)
    }
  }
}

// A car that's too weak for a raised `presence`, beside something that was too weak to count.
fn changed_lot() -> Rig {
  var rig = Rig.new(1, 2)
  rig.add_metal([(0, 700.0), (1, 500.0)], 1s)
  rig.run(1m)
  rig.set_presence(1_500)
  rig
}

// In the save's encoding, an integer's first byte has its sign and says how many bytes follow.
test "no number causes a panic, however large it's made" {
  changes_presence = each(false, true)
  rig = if changes_presence { changed_lot() } else { small_lot() }
  saved = rig.detector.save()
  for at in 0..saved.size - 16 {
    if saved[at] >= 64 { continue }
    size = 1 + max(Int(saved[at] % 32) - 23, 0)
    for first in [u8(31), 63] {
      for number in [u64(1) << 56, u64(1) << 60, (u64(1) << 63) - 1] {
        forged = concat([saved[..at], [first], number.le_bytes(), saved[at + size..]])
        _ = try_forgery(rig, forged, changes_presence)
      }
    }
  }
}
