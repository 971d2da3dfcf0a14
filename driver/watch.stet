// Watches for the going of a faint vehicle, which is one that a raised `presence` would take for
// gone already. The wider band would take its going for traffic.
import bytes { Bytes }
import ./band { Band }
import ./limits { Limits, Margin, Ppb, sway_at }

pub type Watch {
  // The value that the vehicle went by before the raise.
  pub readonly presence: Margin,
  // The baseline, but with no more traffic written off.
  pub readonly floor: Ppb,
}

pub Watch is Bytes

pub fn Watch.new(presence: Margin, floor: Ppb) -> Watch { Watch { presence, floor } }

pub fn Watch.sway(self) -> Margin { sway_at(@presence) }

pub fn Watch.follow(edit self, drift: Ppb, baseline: Ppb) { @floor = min(@floor + drift, baseline) }

// The loop has to fall as the old value required. What's left has to be small, and less than if the
// vehicle had stayed and all the traffic that `floor` may have started with had gone.
pub fn Watch.has_gone(self, band: Band, load: Ppb, limits: Limits) -> Bool {
  // The floor has yet to follow this scan's weather, which may have been cooling.
  left = band.reading - @floor + limits.drift + limits.slack

  // A vehicle that has only just come has no load yet, but took the space with at least this.
  signal = if load == 0 { @presence } else { load }
  band.high - band.reading > @sway() + band.slack and left < min(@presence / 3, signal - @sway())
}

// Whether there's more traffic than the old value allowed. Weather may hide in that, and then the
// traffic's going would read just like the vehicle's.
pub fn Watch.is_crowded(self, reading: Ppb, load: Ppb) -> Bool { reading - @floor > load + @sway() }
