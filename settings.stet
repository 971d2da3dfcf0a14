// What the driver has to be told about its card, its vehicles and its weather.

pub module

pub type ClockRate = Int where 1 <= it <= 1_000_000_000

// A part of a scan, which can't be longer than the second that the whole has.
pub type Interval = Duration where 0s <= it <= 1s

pub type Wait = Duration where it >= 0s

// A change in a loop's frequency, in parts per million. A loop that's further off than this is
// broken.
pub type Ppm = Int where 1 <= it <= 100_000

pub data Settings {
  // The card's reference clock.
  clock_hertz: ClockRate = 16_000_000,
  // How long each group is measured for. A longer gate is finer, but leaves time for fewer groups.
  gate: Interval = 20ms,
  // How long a loop goes on disturbing its neighbors after it's switched off.
  ring_down: Interval = 2ms,
  // The weakest signal that's a vehicle. A change of a sixth of this is a movement.
  presence: Ppm = 600,
  // The weakest signal of a truck with its tractor. A lone trailer's is less by `presence` or more.
  truck: Ppm = 3_000,
  // The fastest that weather moves a loop's frequency. Anything faster is taken for metal.
  drift_per_minute: Ppm = 240,
  // The fastest that a loop drifts apart from its neighbors, as it does in a truck's shade.
  local_drift_per_minute: Ppm = 30,
  // How long a signal has to hold still before it's believed to have stopped. It has to be at
  // least 2 s, or an erratic loop could pass for a departure.
  settle_time: Wait = 3s,
  // How long a trailer has to stand still without its tractor before it counts as dropped.
  trailer_time: Wait = 30s,
}
