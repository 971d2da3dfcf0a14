// Tells a loop's own vehicle from other traffic by size. Traffic can be as quick as a vehicle or as
// slow as weather, but it only ever moves a loop within a narrow band.
//
// This module sees only a loop's own readings. It knows nothing of baselines or neighbors. It's
// told its `sway`, since that may be an earlier `presence`'s and not the one in `limits`.
import bytes { Bytes }
import ./limits { Limits, Margin, Ppb }

// Which way the readings last left the band, until they've stayed in it for the quiet time.
pub type Course = standing | rising | falling

pub type Band {
  pub readonly reading: Ppb = 0,
  // The highest and lowest readings, each brought nearer by all that weather can have done since.
  pub readonly high: Ppb = 0,
  pub readonly low: Ppb = 0,
  pub readonly course: Course = :standing,
  // How long every reading has been in the band, counted as Motion's `still_for` is.
  pub readonly calm_for: Duration = 0s,
  // If scans have been missed since `reading`, how far weather is allowed to have gone in them.
  pub readonly unseen: Ppb? = none,
  // How much wider the band was for `reading`, which may have been taken late.
  pub readonly slack: Ppb = 0,
}

pub fn Band.new() -> Band { Band {} }

pub fn Band.observe(edit self, reading: Ppb, sway: Margin, limits: Limits) {
  weather = limits.drift + (@unseen else 0)

  // A band that an earlier `presence` keeps wide can hold a jump, but isn't calm in it.
  is_jump =
    sway > limits.sway and (reading - @reading).abs() > limits.sway + limits.drift + limits.slack
  @reading = reading
  @high = max(@high - weather, reading)
  @low = min(@low + weather, reading)
  @calm_for += limits.elapsed
  if @is_stale() or limits.is_after_gap() or is_jump { @calm_for = -limits.stall }
  @unseen = none
  @slack = limits.slack
  if reading - @low > @width(sway) { @rise(sway, limits) }
  if @high - reading > @width(sway) { @fall(sway, limits) }
}

fn Band.width(self, sway: Margin) -> Ppb { sway + @slack }

// Brings each edge within a new width of the last reading.
pub fn Band.fit(edit self, sway: Margin) {
  @high = min(@high, @reading + @width(sway))
  @low = max(@low, @reading - @width(sway))
}

// Keeps a fall as near to the band's edge as it was, when the band widens by this much.
pub fn Band.stretch_fall(edit self, widening: Ppb) {
  if @course is :falling { @high += widening }
}

// The most that the loop can be thought to read with no vehicle on it. A late reading adds nothing.
pub fn Band.top(self, limits: Limits) -> Ppb { min(@high, @reading + limits.sway) }

// Notes a scan that gave no good reading. A move that's under way gets no allowance for weather,
// which could hide the rest of it.
pub fn Band.miss(edit self, limits: Limits) {
  @calm_for = 0s
  @unseen = (@unseen else 0) + if @course is :standing { limits.drift } else { 0 }
}

// Notes a scan whose reading is left out, because a long break fell inside it.
pub fn Band.skip(edit self, limits: Limits) { @unseen = (@unseen else 0) + limits.drift }

pub fn Band.is_stale(self) -> Bool { @unseen is not none }

// A vehicle drags the band along, and stays at its edge, so the rest of even a crawl is seen.
pub fn Band.rise(edit self, sway: Margin, limits: Limits) {
  @low = @reading - @width(sway)
  @course = :rising
  @calm_for = -limits.stall
}

pub fn Band.fall(edit self, sway: Margin, limits: Limits) {
  @high = @reading + @width(sway)
  @course = :falling
  @calm_for = -limits.stall
}

// Whether the last reading is at the band's edge.
pub fn Band.is_dragged(self, sway: Margin) -> Bool {
  max(@reading - @low, @high - @reading) >= @width(sway)
}

// Starts again from the first reading after a long break.
pub fn Band.restart(edit self, reading: Ppb, course: Course, sway: Margin, limits: Limits) {
  self = Band { reading, high: reading, low: reading, calm_for: -limits.stall, slack: limits.slack }

  match course {
    :standing => {}
    :rising => @rise(sway, limits)
    :falling => @fall(sway, limits)
  }
}

// Ends a vehicle's move, and leaves the whole band to traffic again.
pub fn Band.rest(edit self) {
  @high = @reading
  @low = @reading
  @course = :standing
}

// Whether a vehicle may be starting to leave, or to come: weather can't yet explain the distance
// from the highest reading, or from the lowest.
pub fn Band.has_dipped(self) -> Bool { @reading < @high }

pub fn Band.has_lifted(self) -> Bool { @reading > @low }

// A band as it's written in a save, where `former` holds the tracker's `earlier.for_band`.
pub data SavedBand {
  reading: Ppb = 0,
  high: Ppb = 0,
  low: Ppb = 0,
  course: Course = :standing,
  calm_for: Duration = 0s,
  unseen: Ppb? = none,
  slack: Ppb = 0,
  former: Margin? = none,
}

pub SavedBand is Bytes

pub fn Band.saved(self, former: Margin?) -> SavedBand {
  Band { reading, high, low, course, calm_for, unseen, slack } = self
  SavedBand { reading, high, low, course, calm_for, unseen, slack, former }
}

pub fn Band.from_saved(saved: SavedBand) -> Band {
  SavedBand { reading, high, low, course, calm_for, unseen, slack, .. } = saved
  Band { reading, high, low, course, calm_for, unseen, slack }
}
