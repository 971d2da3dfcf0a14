// Follows metal that's on a free loop and too weak to count. A departure may have left it behind,
// or it may have come by itself.
//
// The baseline is raised over it, or it would add up with traffic to an arrival. This remembers how
// much has been written off that way, since the vehicle may come back or `presence` may be cut.
// An arrival clears all of it.
import ./band { Band }
import ./limits { Limits, Ppb }
import ./motion { Motion }

pub data Remainder {
  // How far the baseline has been moved for a vehicle that has given up the space, and may still be
  // crawling off the loop. It's kept from the departure until the end of that move.
  leaving: Ppb? = none,
  // The signal that a cut should count. It's set at the end of each move, or by a cut that comes
  // before then, and is forgotten if the loop dips or misses a reading.
  ignored: Ppb? = none,
}

// How much of a vehicle that's leaving has gone into the baseline.
pub fn Remainder.written_off(self) -> Ppb { max(@leaving else 0, 0) }

// How far a vehicle that's leaving has taken the baseline below where it started.
pub fn Remainder.overshoot(self) -> Ppb { -min(@leaving else 0, 0) }

// Writes off what a departure has left. It mustn't pass for an arrival when traffic adds to it, or
// carry over to the next vehicle's load.
pub fn Remainder.depart(edit self, edit baseline: Ppb, level: Ppb, limits: Limits) {
  @leaving = 0
  @move_baseline(edit baseline, max(baseline, level - limits.stillness))
}

// A departure raised the baseline, so it follows the loop down as the vehicle goes.
pub fn Remainder.follow_down(edit self, edit baseline: Ppb, level: Ppb) {
  @move_baseline(edit baseline, min(baseline, level))
}

// Notes what a move has left on the loop. `has_come` is whether it lifted an empty one.
pub fn Remainder.end_move(edit self, signal: Ppb, has_come: Bool, limits: Limits) {
  @ignored = if has_come or @is_left(signal, limits) { signal + @written_off() } else { none }
  @leaving = none
}

// Something that's ignored may leave too slowly to take the loop out of its band.
pub fn Remainder.watch(edit self, band: Band) {
  if @ignored is some(signal) and band.high - band.reading > signal / 3 { @ignored = none }
}

// It may also leave unseen.
pub fn Remainder.miss(edit self) { @ignored = none }

// Lowers the baseline again at a cut. What the higher value wrote off mustn't hide a vehicle, or
// read as below empty once it has gone.
pub fn Remainder.uncover(edit self, edit baseline: Ppb, level: Ppb, band: Band, before: Limits) {
  @move_baseline(edit baseline, band.reading.clamp(baseline - @written_off(), baseline))
  standing = if band.course is :falling { 0 } else { @ignored else 0 }
  baseline = min(baseline, band.reading - standing)
  if @is_left(level - baseline, before) { @ignored = level - baseline + @written_off() }
}

// Finishes a cut that came just after a departure, once what was left is steady. Until then it may
// be the last of a vehicle that's crawling out.
pub fn Remainder.uncover_if_steady(
  edit self,
  edit baseline: Ppb,
  motion: Motion,
  band: Band,
  limits: Limits,
) {
  if @ignored is none or @leaving is none { return }

  // The level lags behind a crawl that's too slow to have unsettled it yet.
  is_level = motion.level - band.reading <= limits.stillness / 2
  if max(band.calm_for, if is_level { motion.still_for } else { 0s }) >= limits.steady_time {
    @move_baseline(edit baseline, baseline - @written_off())
  }
}

// Whether a vehicle that's leaving has left more behind than traffic could be.
fn Remainder.is_left(self, signal: Ppb, limits: Limits) -> Bool {
  @leaving is not none and signal + @written_off() > limits.sway
}

// Does nothing unless a vehicle is leaving.
fn Remainder.move_baseline(edit self, edit baseline: Ppb, to: Ppb) {
  moved = @leaving else return
  @leaving = moved + to - baseline
  baseline = to
}
