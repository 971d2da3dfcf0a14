// What a vehicle keeps of the values that `presence` had before it was changed.
//
// A new vehicle goes by the value in force alone, which is `limits.presence`. But that value could
// free the space of one that was here already, or miss its going. So such a vehicle keeps a higher
// value for what counts as traffic, and a lower one for what counts as gone. It can have both.
//
// `keep_band` and `keep_for` start keeping a value, at the change. `catch_up` and `release` give it
// up, before a later reading.
import ./band { Band }
import ./limits { Limits, Margin, Ppb, departure_at, sway_at }
import ./watch { Watch }

pub data Earlier {
  // The value that sets the band's width. Every loop has this from a change until its next reading.
  // After that, it's only kept under a vehicle, and only if it's higher than the value in force.
  for_band: Margin? = none,
  // After a raise during a move, the lowest value that the move has had. It's kept until the move
  // is over, and the vehicle leaves by it.
  for_move: Margin? = none,
  // After a raise, the value that the band had until then. It's kept while the vehicle is faint, or
  // its move may yet leave it so. The vehicle leaves by this too, if it's the lowest.
  watch: Watch? = none,
}

// What these rules need to know of the vehicle that's on a loop.
pub data Vehicle { load: Ppb, is_moving: Bool }

// Whether this value would take the vehicle for gone.
fn Vehicle.is_faint_at(self, presence: Margin) -> Bool { @load < departure_at(presence) }

fn Vehicle.is_unweighed(self, band: Band) -> Bool { band.course is not :standing and @is_moving }

// Nearly every scan finds nothing kept.
pub fn Earlier.is_empty(self) -> Bool { @for_band is none and @for_move is none and @watch is none }

// How much traffic and noise the band holds.
pub fn Earlier.band_sway(self, limits: Limits) -> Margin {
  if @for_band is some(presence) { sway_at(presence) } else { limits.sway }
}

// The most that the vehicle can change its loop by, and still be taken for traffic.
pub fn Earlier.vehicle_sway(self, limits: Limits) -> Margin {
  @watch?.sway() else @band_sway(limits)
}

// The value that the vehicle leaves by.
pub fn Earlier.lowest(self, limits: Limits) -> Margin {
  kept = min(@watch?.presence else limits.presence, @for_move else limits.presence)
  min(kept, limits.presence)
}

// Notes a change of `presence` on any loop.
pub fn Earlier.keep_band(edit self, before: Limits) { @for_band = @for_band else before.presence }

// Notes what else the change means for a vehicle that's here.
pub fn Earlier.keep_for(
  edit self,
  vehicle: Vehicle,
  band: Band,
  baseline: Ppb,
  before: Limits,
  after: Limits,
) {
  if after.presence > before.presence and is_under_way(band, before) {
    @for_move = min(@for_move else before.presence, before.presence)
  }

  presence = @for_band else before.presence
  if after.presence > presence
      and (vehicle.is_faint_at(after.presence) or @is_load_open(vehicle, band)) {
    // The baseline may not yet have followed traffic that has gone, or a stall's cooling.
    floor = if vehicle.is_unweighed(band) {
      baseline
    } else {
      min(baseline, band.reading - vehicle.load)
    }

    @watch = @watch else Watch.new(presence, floor)
  }
}

// A fall that's more than noise may be the start of a move, though it's still within the band.
fn is_under_way(band: Band, limits: Limits) -> Bool {
  band.course is not :standing or band.high - band.reading > limits.stillness / 2
}

// Gives up every value, on an empty loop.
pub fn Earlier.release(edit self, edit band: Band, limits: Limits) {
  if @for_band is not none { band.fit(limits.sway) }
  self = Earlier {}
}

// Gives up each value that a vehicle no longer needs, before `reading` is taken in.
pub fn Earlier.catch_up(
  edit self,
  vehicle: Vehicle,
  edit band: Band,
  reading: Ppb,
  limits: Limits,
) {
  // It only ever gives values up, and never widens a standing vehicle's band.
  claim @for_band is none or @for_band == old @for_band
  claim @for_move is none or @for_move == old @for_move
  claim @watch is none or @watch == old @watch
  claim band.low >= old band.low
  claim if band.course is :standing or old @for_move is none { band.high <= old band.high }

  if band.course is :standing and not band.has_dipped() { @for_move = none }
  if @for_band is some(presence) and not needs_width(presence, vehicle, band, limits) {
    @release_band(edit band, limits)
  }

  if @watch is some(watch) and not @needs_watch(watch, vehicle, band, reading, limits) {
    @watch = none
  }
}

// Traffic that a higher value allowed may still be on the loop, and its going mustn't pass for the
// vehicle's. That's over once a move has left what that value would take for a departure.
fn needs_width(presence: Margin, vehicle: Vehicle, band: Band, limits: Limits) -> Bool {
  presence > limits.presence
    and (band.course is :standing or vehicle.is_moving or not vehicle.is_faint_at(presence))
}

// Gives the band the width of the value in force. A wider one would hide the next part of a crawl,
// and so end its move and `for_move` too soon.
fn Earlier.release_band(edit self, edit band: Band, limits: Limits) {
  if @for_move is not none { band.stretch_fall(max(limits.sway - @band_sway(limits), 0)) }
  band.fit(limits.sway)
  @for_band = none
}

// A false free is worse than a missed departure, so a vehicle in heavy traffic is left to the band.
fn Earlier.needs_watch(
  self,
  watch: Watch,
  vehicle: Vehicle,
  band: Band,
  reading: Ppb,
  limits: Limits,
) -> Bool {
  if band.course is :standing and watch.is_crowded(reading, vehicle.load) { return false }
  vehicle.is_faint_at(@for_band else limits.presence) or @is_load_open(vehicle, band)
}

// Whether a move may still change the load. Even a truck may then turn out to leave a faint
// trailer.
fn Earlier.is_load_open(self, vehicle: Vehicle, band: Band) -> Bool {
  vehicle.is_unweighed(band) or @for_move is not none
}
