// Generated changes of `presence`, among vehicles, traffic, weather and breaks.
import loopdetector/layout { Layout }
import loopdetector/settings { Settings }
import loopdetector/status { Change }
import ./rig { Rig, truck_ppm }
import ./stalling { Stall, scan_through }

type Presence = Int where 300 <= it <= 1_500
type Percent = Int where 0 <= it <= 100
type Seconds = Int where 1 <= it <= 300
type Place = Int where 0 <= it <= 16

// In tenths of a degree a minute, up to the default limit of 240 ppm a minute.
type Warming = Int where -35 <= it <= 35

type Step =
  | change(Presence)
  | traffic(Percent, Seconds, Bool)
  | wait(Seconds)
  | pause(Seconds, Place?)

type Steps = List<Step> where it.size <= 20

fn lot(presence: Presence, warming: Warming) -> Rig {
  var rig = Rig.on(Layout.grid(1, 7), settings: Settings { presence }, noise_ppm: 5.0)
  rig.warming.fill(F64(warming) / 10.0)
  rig.run(1m)
  rig
}

// Traffic on space 1 goes up to half of the value in force, or of `calm_below` if that's less.
fn play(edit rig: Rig, steps: [Step], calm_below: Presence) {
  var traffic = 0
  for step in steps {
    match step {
      :change(presence) => rig.set_presence(presence)
      :wait(seconds) => rig.run(seconds * 1s)
      :traffic(share, seconds, is_quick) => {
        next = min(rig.settings.presence, calm_below) * share / 200
        rig.add_metal([(1, F64(next - traffic))], if is_quick { 1s } else { seconds * 1s })
        traffic = next
      }
      :pause(seconds, place) => {
        stall = Stall { time: seconds * 1s, warming_ppm: rig.warming[1] * F64(seconds) }
        if place is some(calls) {
          scan_through(edit rig, stall, calls)
        } else {
          stall.happen(edit rig.pavement)
        }

        rig.run(1s)
      }
    }
  }
}

// A vehicle stands on space 1, from a little over `presence` to three times that.
fn lot_with(presence: Presence, size: Percent, warming: Warming) -> Rig {
  var rig = lot(presence, warming)
  rig.add_metal([(1, F64(presence + 30 + presence * size * size / 5_000))], 1s)
  rig.run(2m)
  expect rig.changes() == [(1, :arrived)]
  rig
}

test "no changes free a vehicle that stands still" (
  presence: Presence,
  size: Percent,
  warming: Warming,
  steps: Steps,
) {
  set_time_limit(120s)
  var rig = lot_with(presence, size, warming)
  play(edit rig, steps, 1_500)
  rig.run(3m)
  expect not rig.events.any(event => event.space == 1 and event.status is :free)
}

type Try = (Presence, Seconds?)
type Tries = List<Try> where it.size <= 8

fn try_values(edit rig: Rig, tries: [Try]) {
  for (presence, seconds) in tries {
    rig.set_presence(presence)
    rig.run((seconds else 0) * 1s)
  }
}

test "a vehicle is seen to leave after any changes" (
  presence: Presence,
  size: Percent,
  warming: Warming,
  tries: Tries,
) {
  set_time_limit(120s)
  var rig = lot_with(presence, size, warming)
  try_values(edit rig, tries)
  rig.drive(1, 0.0, 1s)
  rig.run(2m)
  expect rig.changes() == [(1, :departed)]
}

// The model knows only the last value. A signal is a tenth over it, or a tenth under.
test "a vehicle that comes after any changes is judged by the last" (
  presence: Presence,
  had_truck: Bool,
  warming: Warming,
  tries: Tries,
  counts: Bool,
  stay: Seconds,
) {
  set_time_limit(120s)
  var rig = lot(presence, warming)
  if had_truck { rig.drive(1, truck_ppm, 1s) }
  try_values(edit rig, tries)
  if had_truck { rig.drive(1, 0.0, 1s) }
  rig.events.clear()

  rig.add_metal([(1, F64(rig.settings.presence) * if counts { 1.1 } else { 0.9 })], 1s)
  expect rig.changes() == if counts { [(1, Change.arrived)] } else { [] }
  rig.run(stay * 1s)
  rig.drive(1, 0.0, 1s)
  expect rig.changes() == if counts { [(1, Change.departed)] } else { [] }
}
