// What the driver has to be told about its card, its vehicles and its weather.

pub module

pub type ClockRate = Int where 1 <= it <= 1_000_000_000

// A part of a scan, which can't be longer than the second that the whole has.
pub type Interval = Duration where 0s <= it <= 1s

pub data Settings {
  // The card's reference clock.
  clock_hertz: ClockRate = 16_000_000,
  // How long each group is measured for. A longer gate is finer, but leaves time for fewer groups.
  gate: Interval = 20ms,
  // How long a loop goes on disturbing its neighbors after it's switched off.
  ring_down: Interval = 2ms,
}
