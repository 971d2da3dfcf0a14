// The settings, worked out for one scan in the units that the driver computes in.
import ../settings { Ppm, Settings }

// A change in a loop's frequency, in parts per billion. One scan's drift is far less than one ppm.
pub type Ppb = Int
pub type Margin = Int where 0 <= it <= whole

const whole = 1_000_000_000

pub data Limits {
  // The time since the last scan, and the furthest that weather can have moved a loop in it.
  elapsed: Duration,
  drift: Margin,
  // How far a reading may stray, by noise, from a loop over which nothing is moving.
  stillness: Margin,
  settle_time: Duration,
}

pub fn Limits.new(settings: Settings, elapsed: Duration) -> Limits {
  require elapsed >= 0s

  presence = settings.presence * 1_000
  Limits {
    elapsed,
    drift: drift_in(elapsed, settings.drift_per_minute),
    stillness: presence / 6,
    settle_time: settings.settle_time,
  }
}

// Whether the last scan was so long ago that a movement could pass for weather.
pub fn Limits.is_after_gap(self) -> Bool { @drift > @stillness }

// Rounds up, so that quick scans still allow some drift. A loop can't lose more than its whole
// frequency.
fn drift_in(time: Duration, per_minute: Ppm) -> Margin {
  require time >= 0s

  Int(min((i128(time.micros()) * per_minute + 59_999) / 60_000, whole))
}
