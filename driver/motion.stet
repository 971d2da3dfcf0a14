// Tells vehicles from weather by speed: weather moves a loop slowly, and metal moves it quickly.
// Whose metal it was is for band.stet to say.
//
// This module sees only a loop's own readings. It knows nothing of baselines or neighbors.
import ./limits { Limits, Ppb }

// A loop is `stopped` for the one scan that ends a movement. A resting one holds that scan's drift.
pub type Movement = moving | stopped | resting(Ppb)

pub type Motion {
  // The reading with its noise smoothed away.
  pub readonly level: Ppb = 0,
  pub readonly movement: Movement = :moving,
  pub readonly still_for: Duration = 0s,
  // Whether a reading has been missed since the loop last stopped.
  pub readonly is_suspect: Bool = false,
}

pub fn Motion.new() -> Motion { Motion {} }

pub fn Motion.observe(edit self, reading: Ppb, limits: Limits) {
  change = reading - @level
  if limits.is_after_gap() or change.abs() > limits.stillness + limits.drift {
    return @restart(reading)
  }

  drift = change.clamp(-limits.drift, limits.drift)
  @level += drift
  @still_for += limits.elapsed
  if @movement is not :moving {
    @movement = :resting(drift)
  } else if @still_for >= if @is_suspect { limits.steady_time } else { limits.settle_time } {
    // Take up the last of the movement now, or it would pass for drift later.
    @level = reading
    @movement = :stopped
    @is_suspect = false
  }
}

// Takes in a reading that doesn't show the loop to have been still since the last one.
pub fn Motion.restart(edit self, reading: Ppb) {
  @level = reading
  @unsettle()
}

// Notes a scan that gave no good reading.
pub fn Motion.miss(edit self) {
  @unsettle()
  @is_suspect = true
}

// Whether the loop has been still for so long that nothing can be crawling over it.
pub fn Motion.is_quiet(self, limits: Limits) -> Bool { @still_for >= limits.quiet_time }

// Makes the loop hold still for the whole settling time again.
pub fn Motion.unsettle(edit self) {
  @movement = :moving
  @still_for = 0s
}
