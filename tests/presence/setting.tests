// Which values `set_presence` takes, and the saves and limits that follow from one.
import loopdetector { Detector, ResumeError, SetupError, TooSlow }
import loopdetector/layout { Layout }
import loopdetector/settings { Settings }
import loopdetector/status { Status }
import ../helpers/rig { Rig }

test "a change that's refused, or that's to the value in force, changes nothing" {
  var rig = Rig.with_trucks()
  saved = rig.detector.save()
  expect rig.detector.set_presence(1_501) fails :weak_truck
  expect rig.detector.save() == saved
  expect rig.detector.set_presence(140) fails :too_coarse(0)
  expect rig.detector.save() == saved
  expect rig.detector.set_presence(90) fails :fast_weather
  expect rig.detector.save() == saved
  rig.set_presence(600)
  expect rig.detector.save() == saved
}

fn refusal_of(call: fn() fails SetupError) -> SetupError? {
  call() catch e { return e }
  none
}

test "a value is refused just when a new detector would be, and with the same error" {
  layout = Layout { frequencies: [50_000, 1_049, 30_000], adjacent: [(0, 1)] }
  var detector = Detector.new(layout)
  for presence in 1..=1_600 {
    expect refusal_of(() => detector.set_presence(presence)) == refusal_of(() => {
      _ = Detector.new(layout, Settings { presence }) catch TooSlow(_) { panic("600 wasn't") }
    })
  }
}

test "a save holds the value in force, even with no scan since the change" {
  var rig = Rig.with_trucks()
  before = rig.detector.save()
  rig.set_presence(900)
  after = rig.detector.save()
  (saved, own, other) = each((before, 600, 900), (after, 900, 600))
  expect Detector.resume(
    rig.layout,
    Settings { presence: other },
    saved,
    1s,
  ) fails ResumeError.other_settings
  rig.detector = Detector.resume(rig.layout, Settings { presence: own }, saved, 1s)
  rig.run(10m)
  expect rig.changes() == []
}

test "the longest break that's bridged follows the new value" {
  var rig = Rig.with_trucks()
  before = rig.statuses()
  (presence, longest) = each((900, 12m), (400, 5m + 20s))
  rig.set_presence(presence)
  rig.run(each(0s, 1m))
  is_longer = each(false, true)
  rig.pavement.pass(if is_longer { longest } else { longest - 1s })
  rig.run(15s)
  expect rig.statuses()
    == if is_longer { List.filled(12, Status.faulty(:uncalibrated)) } else { before }
}

fn status_after_drop(presence: Int, ppm: F64) -> Status {
  var rig = Rig.with_trucks()
  rig.set_presence(presence)
  rig.warm(8, -ppm)
  rig.run(1s)
  status = rig.detector.status(8)
  rig.run(5m)
  expect rig.events.all(event => event.status == status)
  status
}

test status_after_drop {
  400, 500.0 => :faulty(:below_empty)
  900, 700.0 => :free
}
