// `presence` is changed again and again, among vehicles, traffic, weather and breaks.
import loopdetector/status { Change }
import ../helpers/draws { Percent, Warming }
import ../helpers/rig { Rig, truck_ppm }
import ../helpers/stalling_card { Stall, scan_through }

test "trying one value after another reports nothing, and a trailer is then seen to leave" {
  var rig = Rig.with_trucks()
  for presence in [900, 400, 600] {
    rig.set_presence(presence)
    rig.run(1m)
  }

  expect rig.changes() == []
  rig.put(6, 0.0, 15s)
  expect rig.changes() == [(6, :departed)]
}

test "a change before every scan hides no crawl" {
  var rig = Rig.with_trucks()
  for second in 0..120 {
    rig.set_presence(if second % 2 == 0 { 400 } else { 900 })
    rig.put(6, max(1_800.0 - 20.0 * F64(second), 0.0), 1s)
  }

  expect rig.changes() == [(6, :departed)]
}

test "a change before every scan hides no sinking loop" {
  var rig = Rig.with_trucks()
  for second in 0..600 {
    rig.set_presence(if second % 2 == 0 { 600 } else { 700 })
    if second % 40 == 0 { rig.warm(9, -500.0) }
    rig.run(1s)
  }

  expect rig.changes() == [(9, :failed)] and rig.detector.status(9) == :faulty(:sunk)
}

type Presence = Int where 300 <= it <= 1_500
type Seconds = Int where 1 <= it <= 300
type Place = Int where 0 <= it <= 16

type Step =
  | change(Presence)
  | traffic(Percent, Seconds, Bool)
  | wait(Seconds)
  | pause(Seconds, Place?)

type Steps = List<Step> where it.size <= 20

fn row_in_weather(presence: Presence, warming: Warming) -> Rig {
  var rig = Rig.row(presence, noise_ppm: 5.0)
  rig.warming.fill(F64(warming))
  rig.run(1m)
  rig
}

// Traffic comes up to half of the value that's then in force, and may stay on through a cut.
fn play(edit rig: Rig, steps: [Step]) {
  var traffic = 0
  for step in steps {
    match step {
      :change(presence) => rig.set_presence(presence)
      :wait(seconds) => rig.run(seconds * 1s)
      :traffic(share, seconds, is_quick) => {
        next = rig.settings.presence * share / 200
        rig.add_metal([(1, F64(next - traffic))], if is_quick { 1s } else { seconds * 1s })
        traffic = next
      }
      :pause(seconds, place) => {
        stall = Stall { time: seconds * 1s, warming_ppm: rig.warming[1] * F64(seconds) / 60.0 }
        if place is some(calls) {
          scan_through(edit rig, stall, calls)
        } else {
          stall.happen(edit rig.pavement)
        }

        rig.run(1s)
      }
    }
  }
}

// A vehicle stands on space 1, from a little over `presence` to three times that.
fn row_with_a_car(presence: Presence, size: Percent, warming: Warming) -> Rig {
  var rig = row_in_weather(presence, warming)
  rig.park(1, F64(presence + 30 + presence * size * size / 5_000), 2m)
  rig
}

fn stand_through(presence: Presence, size: Percent, warming: Warming, steps: [Step]) {
  var rig = row_with_a_car(presence, size, warming)
  play(edit rig, steps)
  rig.run(3m)
  expect not rig.events.any(event => event.space == 1 and event.status is :free)
}

test "no changes free a vehicle that stands still" (
  presence: Presence,
  size: Percent,
  warming: Warming,
  steps: Steps,
) {
  set_time_limit(120s)
  stand_through(presence, size, warming, steps)
}

// A longer search found each of these ways to free a car, with traffic that was within the limit.
test "traffic and weather don't add up to a weak vehicle's going" {
  (presence, size, warming, steps) = each<(Presence, Percent, Warming, Steps)>(
    (
      636,
      28,
      -108,
      [
        :traffic(100, 265, false),
        :change(1_216),
        :traffic(51, 1, true),
        :pause(81, none),
        :traffic(100, 1, true),
        :traffic(0, 38, false),
      ],
    ),
    (
      393,
      11,
      102,
      [
        :change(916),
        :traffic(100, 210, false),
        :change(1_367),
        :traffic(91, 124, false),
        :traffic(0, 1, true),
      ],
    ),
    (
      528,
      13,
      -174,
      [
        :traffic(100, 234, false),
        :wait(300),
        :change(1_068),
        :traffic(90, 265, false),
        :pause(101, some(4)),
        :traffic(7, 1, true),
      ],
    ),
    (
      445,
      27,
      -204,
      [
        :change(749),
        :traffic(79, 200, false),
        :change(1_244),
        :traffic(100, 161, false),
        :traffic(0, 1, true),
        :pause(121, none),
      ],
    ),
    (
      328,
      19,
      -192,
      [
        :change(817),
        :traffic(100, 158, false),
        :traffic(58, 1, true),
        :pause(73, none),
        :wait(47),
        :change(970),
        :traffic(100, 1, true),
        :wait(7),
        :traffic(0, 1, true),
      ],
    ),
  )
  stand_through(presence, size, warming, steps)
}

type Try = (Presence, Seconds?)
type Tries = List<Try> where it.size <= 8

fn try_values(edit rig: Rig, tries: [Try]) {
  for (presence, seconds) in tries {
    rig.set_presence(presence)
    rig.run((seconds else 0) * 1s)
  }
}

test "a vehicle is seen to leave after any changes" (
  presence: Presence,
  size: Percent,
  warming: Warming,
  tries: Tries,
) {
  set_time_limit(120s)
  var rig = row_with_a_car(presence, size, warming)
  try_values(edit rig, tries)
  rig.drive(1, 0.0, 1s)
  rig.run(2m)
  expect rig.changes() == [(1, :departed)]
}

// The model knows only the last value. A signal is a tenth over it, or a tenth under.
test "a vehicle that comes after any changes is judged by the last" (
  presence: Presence,
  had_truck: Bool,
  warming: Warming,
  tries: Tries,
  counts: Bool,
  stay: Seconds,
) {
  set_time_limit(120s)
  var rig = row_in_weather(presence, warming)
  if had_truck { rig.drive(1, truck_ppm, 1s) }
  try_values(edit rig, tries)
  if had_truck { rig.drive(1, 0.0, 1s) }
  rig.events.clear()

  // A truck spills 30 ppm onto its neighbors, which lend that back as drift while it leaves.
  margin = F64(rig.settings.presence) / 10.0 + if had_truck { 30.0 } else { 0.0 }
  rig.add_metal([(1, F64(rig.settings.presence) + if counts { margin } else { -margin })], 1s)
  expect rig.changes() == if counts { [(1, Change.arrived)] } else { [] }
  rig.run(stay * 1s)
  rig.drive(1, 0.0, 1s)
  expect rig.changes() == if counts { [(1, Change.departed)] } else { [] }
}
