// Tells vehicles from weather by speed: weather moves a loop slowly, and metal moves it quickly.
// Whose metal it was is for band.stet to say.
//
// This module sees only a loop's own readings. It knows nothing of baselines or neighbors.
import bytes { Bytes }
import ./limits { Limits, Ppb }

// A loop is `stopped` for the one scan that ends a movement. A resting one holds that scan's drift.
pub type Movement = moving | stopped | resting(Ppb)

pub type Motion {
  // The reading with its noise smoothed away.
  pub readonly level: Ppb = 0,
  pub readonly movement: Movement = :moving,
  // This runs to the start of the last scan, so it starts below zero in one that stalled.
  pub readonly still_for: Duration = 0s,
  // Whether a reading has been missed since the loop last stopped.
  pub readonly is_suspect: Bool = false,
  // How much of the next scan's drift the level has had already, to keep up with a late reading.
  pub readonly advance: Ppb = 0,
}

pub Motion is Bytes

pub fn Motion.new() -> Motion { Motion {} }

pub fn Motion.observe(edit self, reading: Ppb, limits: Limits) {
  change = reading - @level
  due = max(limits.drift - @advance, 0)
  @advance = max(change.abs() - limits.stillness - due, 0)
  if limits.is_after_gap() or @advance > limits.slack { return @restart(reading, limits) }

  drift = change.clamp(-due - @advance, due + @advance)
  @level += drift
  @still_for += limits.elapsed
  wait = if @is_suspect { limits.steady_time } else { limits.settle_time }

  // A loop doesn't stop in a stall, whose weather would be weighed before the baseline has had it.
  if @movement is not :moving {
    @movement = :resting(drift)
  } else if @still_for >= wait and limits.stall == 0s {
    // Take up the last of the movement now, or it would pass for drift later.
    @level = reading
    @movement = :stopped
    @is_suspect = false
  }
}

// Takes in a reading that doesn't show the loop to have been still since the last one.
pub fn Motion.restart(edit self, reading: Ppb, limits: Limits) {
  @level = reading
  @advance = 0
  @unsettle(limits)
}

// Brings the level as near to the last reading as new limits say that noise could have left it.
pub fn Motion.retune(edit self, reading: Ppb, limits: Limits) {
  @level = @level.clamp(reading - limits.stillness, reading + limits.stillness)
}

// Notes a scan that gave no good reading.
pub fn Motion.miss(edit self, limits: Limits) {
  @unsettle(limits)
  @is_suspect = true
}

// Whether the loop has been still for so long that nothing can be crawling over it.
pub fn Motion.is_quiet(self, limits: Limits) -> Bool { @still_for >= limits.quiet_time }

// Makes the loop hold still for the whole settling time again.
pub fn Motion.unsettle(edit self, limits: Limits) {
  @movement = :moving
  @still_for = -limits.stall
}
