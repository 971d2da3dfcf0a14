// `presence` is changed on a running detector.
import loopdetector { Detector, ResumeError, SetupError, TooSlow }
import loopdetector/layout { Layout }
import loopdetector/settings { Settings }
import loopdetector/status { Status }
import ./helpers/rig { Rig, truck_ppm }

test "a higher value ignores a weaker signal, and still sees a car come and a truck go" {
  var rig = Rig.with_trucks()
  rig.set_presence(900)
  rig.run(10m)
  rig.put(8, 700.0, 1m)
  rig.put(8, 0.0, 1m)
  expect rig.changes() == []
  rig.put(9, 1_000.0, 1s)
  expect rig.changes() == [(9, :arrived)]
  rig.put(0, 0.0, 15s)
  expect rig.changes() == [(0, :departed)]
}

test "a lower value sees a pickup that the old one missed" {
  var rig = Rig.with_trucks()
  is_changed = each(true, false)
  if is_changed { rig.set_presence(400) }
  rig.put(8, 500.0, 1s)
  expect rig.changes() == if is_changed { [(8, :arrived)] } else { [] }
  rig.run(1m)
  rig.put(8, 0.0, 15s)
  expect rig.changes() == if is_changed { [(8, :departed)] } else { [] }
}

test "a change that's refused, or that's to the value in force, changes nothing" {
  var rig = Rig.with_trucks()
  saved = rig.detector.save()
  expect rig.detector.set_presence(1_501) fails :weak_truck
  expect rig.detector.save() == saved
  expect rig.detector.set_presence(140) fails :too_coarse(0)
  expect rig.detector.save() == saved
  expect rig.detector.set_presence(90) fails :fast_weather
  expect rig.detector.save() == saved
  rig.set_presence(600)
  expect rig.detector.save() == saved
}

fn refusal_of(call: fn() fails SetupError) -> SetupError? {
  call() catch e { return e }
  none
}

test "a value is refused just when a new detector would be, and with the same error" {
  layout = Layout { frequencies: [50_000, 1_049, 30_000], adjacent: [(0, 1)] }
  var detector = Detector.new(layout)
  for presence in 1..=1_600 {
    expect refusal_of(() => detector.set_presence(presence)) == refusal_of(() => {
      _ = Detector.new(layout, Settings { presence }) catch TooSlow(_) { panic("600 wasn't") }
    })
  }
}

test "a save holds the value in force, even with no scan since the change" {
  var rig = Rig.with_trucks()
  before = rig.detector.save()
  rig.set_presence(900)
  after = rig.detector.save()
  (saved, own, other) = each((before, 600, 900), (after, 900, 600))
  expect Detector.resume(
    rig.layout,
    Settings { presence: other },
    saved,
    1s,
  ) fails ResumeError.other_settings
  rig.detector = Detector.resume(rig.layout, Settings { presence: own }, saved, 1s)
  rig.run(10m)
  expect rig.changes() == []
}

test "the longest break that's bridged follows the new value" {
  var rig = Rig.with_trucks()
  before = rig.statuses()
  (presence, longest) = each((900, 12m), (400, 5m + 20s))
  rig.set_presence(presence)
  rig.run(each(0s, 1m))
  is_longer = each(false, true)
  rig.pavement.pass(if is_longer { longest } else { longest - 1s })
  rig.run(15s)
  expect rig.statuses()
    == if is_longer { List.filled(12, Status.faulty(:uncalibrated)) } else { before }
}

fn status_after_drop(presence: Int, ppm: F64) -> Status {
  var rig = Rig.with_trucks()
  rig.set_presence(presence)
  rig.warm(8, -ppm)
  rig.run(1s)
  status = rig.detector.status(8)
  rig.run(5m)
  expect rig.events.all(event => event.status == status)
  status
}

test status_after_drop {
  400, 500.0 => :faulty(:below_empty)
  900, 700.0 => :free
}

test "trying one value after another reports nothing, and a trailer is then seen to leave" {
  var rig = Rig.with_trucks()
  for presence in [900, 400, 600] {
    rig.set_presence(presence)
    rig.run(1m)
  }

  expect rig.changes() == []
  rig.put(6, 0.0, 15s)
  expect rig.changes() == [(6, :departed)]
}

test "a weak vehicle that has just come is counted by the first scan after a cut, even in a restart" {
  var rig = Rig.with_trucks()
  rig.put(8, 500.0, each(1s, 10s, 1m))
  rig.set_presence(400)
  if each(true, false) { rig.restart(1s) }
  rig.run(1s)
  expect rig.changes() == [(8, :arrived)]
  rig.put(8, 0.0, 15s)
  expect rig.changes() == [(8, :departed)]
}

test "a change before every scan hides no crawl" {
  var rig = Rig.with_trucks()
  for second in 0..120 {
    rig.set_presence(if second % 2 == 0 { 400 } else { 900 })
    rig.put(6, max(1_800.0 - 20.0 * F64(second), 0.0), 1s)
  }

  expect rig.changes() == [(6, :departed)]
}

test "a change before every scan hides no sinking loop" {
  var rig = Rig.with_trucks()
  for second in 0..600 {
    rig.set_presence(if second % 2 == 0 { 600 } else { 700 })
    if second % 40 == 0 { rig.warm(9, -500.0) }
    rig.run(1s)
  }

  expect rig.changes() == [(9, :failed)] and rig.detector.status(9) == :faulty(:sunk)
}
