// The settings, worked out for one scan in the units that the driver computes in.
//
// The driver has five words for time in which a loop isn't read. The numbers are the defaults.
// - An *overrun* is the time by which a scan took longer than planned. Each loop may have been read
//   that much late. A card that's always slow has one in every scan.
// - A *stall* is a delay that's out of the ordinary for the card. It can be inside a scan, as an
//   overrun that's longer than the time since the last scan, or between two scans.
// - A *gap* is a delay of any kind that's so long, at over 25 s, that a movement could pass for its
//   weather. It's what one loop goes by.
// - A *break* is a stall or a restart, as the whole lot goes by it. It's long if it would lose
//   every calibration, and breaks.stet then tries to bridge it.
// - An *outage* is a run of scans in which one loop gives no good reading. Scanning goes on, so
//   the other loops can lend it their drift.
import ../settings { Ppm, Settings, Wait }

// A change in a loop's frequency, in parts per billion. One scan's drift is far less than one ppm.
pub type Ppb = Int
pub type Margin = Int where 0 <= it <= whole

const whole = 1_000_000_000

pub data Limits {
  // The time since the last scan started, and the furthest that weather can have moved a loop in
  // it.
  elapsed: Duration,
  drift: Margin,
  // How much of that its neighbors may not have shared.
  local_drift: Margin,
  // The weather in the time by which this scan overran, since each loop may have been read that
  // much late. The next scan's `drift` includes it, so it's only allowed for in judging this scan's
  // readings, and is never added up.
  slack: Margin,
  // That time, if it's longer than `elapsed`. A wait that begins in such a scan runs from its end.
  // A card that's always slow has no stalls, as it reads each loop about as late as the last time.
  stall: Wait,
  // The weather in a second, which is how often scans are due.
  drift_a_second: Margin,
  // The value in force, which is the signal at which a space is taken.
  presence: Margin,
  // The signals at which a tractor has come and has gone.
  truck: Margin,
  trailer: Ppb,
  // How far a loop may fall, beyond what weather can do, before it can't be free.
  sinking: Margin,
  // How uncertain a baseline may become before it's no use.
  max_doubt: Margin,
  // How much more it may after a short break: the weather until the loops can lend drift again.
  grace: Margin,
  // How far a reading may stray, by noise, from a loop over which nothing is moving.
  stillness: Margin,
  // How far readings may differ, by other traffic and noise, under a vehicle that stands still.
  sway: Margin,
  settle_time: Duration,
  trailer_time: Duration,
  // Longer than an erratic loop holds still by chance, however short the settling time is. A loop
  // has to be steady for this long after a fault.
  steady_time: Wait,
  // How long a loop has to be still before its drift is believed. A crawling vehicle seems to stop
  // and rest again and again, but never for this long, however short the settling time is. It's
  // also how long the readings have to stay within `sway` before a vehicle's move is over.
  quiet_time: Duration,
}

pub fn Limits.new(settings: Settings, elapsed: Duration, overrun: Duration = 0s) -> Limits {
  require elapsed >= 0s and overrun >= 0s

  presence = settings.presence * 1_000
  quiet_time = max(settings.settle_time * 10, 30s)
  Limits {
    elapsed,
    drift: drift_in(elapsed, settings.drift_per_minute),
    local_drift: drift_in(elapsed, settings.local_drift_per_minute),
    slack: drift_in(overrun, settings.drift_per_minute),
    stall: if overrun > elapsed { overrun } else { 0s },
    drift_a_second: drift_in(1s, settings.drift_per_minute),
    presence: presence,
    truck: settings.truck * 1_000,
    trailer: settings.truck * 1_000 - presence,
    sinking: presence * 3,
    max_doubt: presence / 2,
    grace: drift_in(quiet_time, settings.drift_per_minute),
    stillness: stillness_at(presence),
    sway: sway_at(presence),
    settle_time: settings.settle_time,
    trailer_time: settings.trailer_time,
    steady_time: max(settings.settle_time * 3, 9s),
    quiet_time,
  }
}

// The signal under which a space is given up. The gap from `presence` prevents chatter.
pub fn departure_at(presence: Margin) -> Margin { presence * 2 / 3 }

pub fn stillness_at(presence: Margin) -> Margin { presence / 6 }

pub fn sway_at(presence: Margin) -> Margin { presence / 2 + presence / 12 }

// Whether the last reading may have been so long ago that a movement could pass for weather.
pub fn Limits.is_after_gap(self) -> Bool { @has_gap_before() or @has_gap_inside() }

pub fn Limits.has_gap_before(self) -> Bool { @drift > @stillness }

pub fn Limits.has_gap_inside(self) -> Bool { @slack > @stillness }

// Nothing is followed through a gap inside a scan, so the next scan is sure to add all of its
// weather to a loop's doubt.
pub fn Limits.doubt_to_come(self) -> Margin {
  if @has_gap_inside() { @slack } else { 0 }
}

// Whether this scan stalled, or came over a second later than even a slow card's would.
pub fn Limits.is_after_stall(self) -> Bool { @stall > 0s or @drift > @slack + 2 * @drift_a_second }

// Whether a saved number leaves room for a scan's sums. The fastest weather that the settings allow
// would take centuries to carry one further.
pub fn fits(number: Ppb?) -> Bool { -(1 << 56) <= (number else 0) <= 1 << 56 }

// Rounds up, so that quick scans still allow some drift. A loop can't lose more than its whole
// frequency.
fn drift_in(time: Duration, per_minute: Ppm) -> Margin {
  require time >= 0s

  Int(min((i128(time.micros()) * per_minute + 59_999) / 60_000, whole))
}
