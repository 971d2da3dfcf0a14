// Generated long breaks, against a plain model of the rule for bridging them.
import loopdetector/status { Status }
import ../helpers/draws { GridSpace, Load, Share }
import ../helpers/rig { Rig, truck_ppm }

// What a loop reads, in ppm, with no noise.
fn ppm_at(rig: Rig, space: Int) -> F64 {
  var ppm = rig.weather(space) + rig.pavement.spaces[space].metal_ppm
  for (a, b) in rig.layout.adjacent {
    if a == space { ppm += rig.pavement.spaces[b].metal_ppm * 0.005 }
    if b == space { ppm += rig.pavement.spaces[a].metal_ppm * 0.005 }
  }

  ppm
}

// What the rule says each space comes back as, or none if counting ticks could tip it.
fn model(before: Rig, after: Rig, seconds: Int) -> List<Status>? {
  is_cut = after.pavement.spaces.map(here => here.damage is :cut)
  changes = List.filled_by(12, space => ppm_at(after, space) - ppm_at(before, space))
  counted = List
    .filled_by(12, space => space)
    .filter(space => before.detector.status(space) is not :faulty(_) and not is_cut[space])
  median =
    counted.map(space => changes[space]).sorted_by(ppm => ppm).get((counted.size - 1) / 2) else 0.0
  allowed = 4.0 * F64(seconds)
  agreeing = counted.count(space => (changes[space] - median).abs() <= 350.0)
  is_bridged = seconds <= 480
    and agreeing >= 5
    and 3 * agreeing >= 2 * counted.size
    and median.abs() <= allowed

  var margins = [median.abs() - allowed] + List<F64>()
  var statuses = List<Status>()
  for space, change in changes {
    margins.extend([(change - median).abs() - 350.0, change.abs() - allowed - 350.0])
    was = before.detector.status(space)
    metal = after.pavement.spaces[space].metal_ppm
    statuses.push(
      if is_cut[space] {
        :faulty(:no_signal)
      } else if not is_bridged or not counted.has(space) {
        :faulty(:uncalibrated)
      } else if (change - median).abs() <= 350.0 {
        was
      } else if change.abs() <= allowed + 350.0 {
        :faulty(:uncalibrated)
      } else if metal == 0.0 {
        :free
      } else if metal < truck_ppm and space <= 6 {
        :dropped_trailer
      } else {
        :occupied
      }
    )
  }

  if margins.any(margin => margin.abs() < 15.0) { none } else { statuses }
}

type LongSeconds = Int where 74 <= it <= 490
type Moves = List<(GridSpace, Load)> where it.size <= 7
type Few = List<GridSpace> where it.size <= 4

test "a long break ends as the rule says" (
  seconds: LongSeconds,
  weather: Share,
  shade: [Share; 12],
  moves: Moves,
  discarded: Few,
  cut: Few,
) {
  set_time_limit(120s)
  var before = Rig.busy()
  before.pavement.noise_ppm = 0.0
  for space in discarded { before.detector.reset(space) }
  before.run(1m)

  // The weather goes up to a tenth past its limit, and each loop has up to 100 ppm of its own.
  var rig = copy before
  for space in 0..12 {
    rig.warm(space, 0.044 * F64(seconds * weather) + F64(shade[space]))
  }

  for (space, load) in moves { rig.pavement.spaces[space].metal_ppm = load.ppm }
  for space in cut { rig.pavement.spaces[space].damage = :cut }
  expected = model(before, rig, seconds) else return
  rig.restart(seconds * 1s)
  rig.run(1m)
  expect rig.statuses() == expected
  expect not rig.events.any(event => event.change is :arrived | :departed)
}
