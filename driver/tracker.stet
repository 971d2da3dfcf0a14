// Follows one calibrated loop: what it would read if it were empty, and what's standing on it.
//
// Each scan calls `observe` or `miss`, and then `update`. In between, the loops lend their drift.
// The parts in tracker/ weigh a move once it stops, bridge a long break, and read and write saves.
part tracker/weighing, tracker/bridging, tracker/saved, tracker/specs

import bytes { Bytes }
import ./band { Band, Course, SavedBand }
import ./doubt { Doubt }
import ./earlier { Earlier, Vehicle }
import ./limits { Limits, Margin, Ppb, departure_at, fits }
import ./motion { Motion }
import ./remainder { Remainder }
import ./watch { Watch }

// A loop that has been still for 9 s when a vehicle comes may only have been read for 8 of them.
const still_before_arrival = 8s

// A `vehicle` is anything that hasn't stopped here with a tractor's signal, such as a car. Only
// what was a `truck` can become a `trailer`.
pub type Contents = empty | vehicle | truck | trailer

// What has happened since the loop last stopped. `weigh` takes it into account, and clears it. A
// long break also clears the last two.
pub data Pending {
  // Whether the band has been falling. It may have risen again since.
  was_falling: Bool = false,
  // If there has been an outage under a standing vehicle, how far the reading before it was above
  // the baseline.
  before_outage: Ppb? = none,
  // The same for a gap during a vehicle's move.
  before_gap: Ppb? = none,
}

pub type Tracker {
  // The loop's own readings, judged by their speed and by their size.
  pub readonly motion: Motion = Motion.new(),
  pub readonly band: Band = Band.new(),
  pub readonly contents: Contents = :empty,
  // What the loop would read if it were empty. The signal is the level above this.
  pub readonly baseline: Ppb = 0,
  // The signal of what's standing here, as of its last move. Traffic doesn't change it.
  pub readonly load: Ppb = 0,
  // The loop's own level before any fall that's under way. No baseline goes into this.
  pub readonly parked_level: Ppb = 0,
  // An empty loop's highest level since it was last seen to come back down.
  peak: Ppb = 0,
  pub readonly pending: Pending = Pending {},
  // The weather that nothing measured.
  pub readonly doubt: Doubt = Doubt {},
  // Whether the readings can't tell a vehicle's move from the weather. It's never cleared, since
  // the space loses its calibration in the same scan.
  is_disputed: Bool = false,
  // What's on a free loop, and too weak to count.
  remainder: Remainder = Remainder {},
  // What's kept of earlier values of `presence`.
  pub readonly earlier: Earlier = Earlier {},
}

// Starts on an empty loop, whose readings are measured from its present frequency.
pub fn Tracker.new() -> Tracker { Tracker {} }

// Notes a change of `presence`. Nothing is decided until the loop is next read.
pub fn Tracker.retune(edit self, before: Limits, after: Limits) {
  @earlier.keep_band(before)
  @motion.retune(@band.reading, after)

  if @contents is not :empty {
    vehicle = @vehicle(after)
    @earlier.keep_for(vehicle, @band, @baseline, before, after)
    if not vehicle.is_moving { @baseline = min(@baseline, @band.top(after)) }
  } else if after.presence < before.presence and not @band.is_stale() {
    @remainder.uncover(edit @baseline, @motion.level, @band, before)
  }
}

// Gives up what's kept of an earlier `presence`, as far as that can't lose track of a vehicle.
pub inline fn Tracker.catch_up(edit self, reading: Ppb, limits: Limits) {
  if @earlier.is_empty() { return }
  if @contents is :empty {
    @earlier.release(edit @band, limits)
  } else {
    @earlier.catch_up(@vehicle(limits), edit @band, reading, limits)
  }
}

fn Tracker.vehicle(self, limits: Limits) -> Vehicle {
  Vehicle { load: @load, is_moving: @is_moving(limits) }
}

pub fn Tracker.observe(edit self, reading: Ppb, limits: Limits) {
  @catch_up(reading, limits)
  is_sudden = @is_sudden_arrival(reading, limits)
  if is_sudden { @forget_what_left() }

  was_standing = @band.course is :standing
  if @band.is_stale() { @motion.restart(reading, limits) } else { @motion.observe(reading, limits) }

  if not was_standing and @has_had_gap(limits) {
    @pending.before_gap = @pending.before_gap else (@band.reading - @baseline)
  }

  sway = @earlier.band_sway(limits)
  @band.observe(reading, sway, limits)
  if @earlier.watch is some(watch)
      and @band.course is not :falling
      and watch.has_gone(@band, @load, limits) {
    @band.fall(sway, limits)
  }

  if @band.course is :falling { @pending.was_falling = true }

  // A crawl can leave the band between two of its steps, and still has to be weighed.
  if was_standing and @band.course is not :standing { @motion.unsettle(limits) }
  if is_sudden {
    @arrive(limits)
  } else {
    @remainder.uncover_if_steady(edit @baseline, @motion, @band, limits)
  }
}

// A stall that's too short for a gap counts as one if the loop moved in it.
fn Tracker.has_had_gap(self, limits: Limits) -> Bool {
  limits.is_after_gap() or (limits.is_after_stall() and @motion.movement is :moving)
}

// Whether a still, empty loop has risen by a vehicle's signal since its last reading. It takes a
// while for the baseline to follow something that has left, so this doesn't go by that.
fn Tracker.is_sudden_arrival(self, reading: Ppb, limits: Limits) -> Bool {
  @contents is :empty
    and @motion.still_for >= still_before_arrival
    and reading - @band.reading >= limits.presence
}

// Has a sudden arrival weighed from where the loop stood just before it.
fn Tracker.forget_what_left(edit self) { @baseline = min(@baseline, @motion.level) }

// Notes a scan that gave no good reading.
pub fn Tracker.miss(edit self, limits: Limits) {
  @motion.miss(limits)
  @band.miss(limits)
  @remainder.miss()
  if @contents is not :empty and @band.course is :standing and @pending.before_outage is none {
    @pending.before_outage = @band.reading - @baseline
  }
}

// Traffic may never let a loop be still, so one that stays in its band counts as having stopped.
pub fn Tracker.is_moving(self, limits: Limits) -> Bool {
  @motion.movement is :moving and @band.calm_for <= limits.steady_time
}

// Whether a vehicle has only just moved. A crawl rests between its steps, and what the loop does in
// those rests isn't weather.
pub fn Tracker.may_be_crawling(self, limits: Limits) -> Bool {
  @band.course is not :standing and @band.calm_for <= limits.steady_time
}

// Whether this scan may be part of a crawl. A gap only is if the move went on through it.
fn Tracker.crawls_in_scan(self, limits: Limits) -> Bool {
  @may_be_crawling(limits)
    and (not limits.is_after_gap()
      or (@pending.before_gap is not none and @band.is_dragged(@earlier.band_sway(limits))))
}

// Metal only raises the frequency. So such a reading is damage, or the space wasn't empty when it
// was calibrated. A sinking loop reads like a vehicle that's leaving, so the limit doesn't follow
// one.
pub fn Tracker.is_below_empty(self, reading: Ppb, limits: Limits) -> Bool {
  reading < @baseline + @remainder.overshoot() - limits.presence
}

// Whether weather that the driver couldn't follow may now be hiding a vehicle, or imitating one.
pub fn Tracker.is_lost(self, limits: Limits) -> Bool { @doubt.is_too_great(limits) or @is_disputed }

// Moves the baseline by this scan's drift, if anything is known of it, and decides what's here.
pub inline fn Tracker.update(edit self, drift: Ppb?, limits: Limits) {
  // Whatever the drift, a space is only given up when its own loop has left the band, and fallen.
  claim if old @contents is not :empty and @contents is :empty {
    @motion.level < old @parked_level - limits.stillness and old @band.course is not :standing
  }

  // A space with a vehicle's signal is never left empty.
  claim if @contents is :empty and not @band.is_stale() {
    @motion.level - @baseline < limits.presence
  }

  // The two parts of being sound that this has to keep, or bring about.
  claim if (old self).is_near_reading(limits) { @is_near_reading(limits) }
  claim if (old self).is_observed() { @is_weighed(limits) }

  // While the loop is moving, it only looks for an arrival.
  claim if (old self).is_moving(limits) {
    @motion.movement is :moving
      and @motion.is_suspect == old @motion.is_suspect
      and (@motion.still_for == old @motion.still_for or @motion.still_for == -limits.stall)
      and (@band.calm_for == old @band.calm_for or @band.calm_for == -limits.stall)
  }

  // Under a vehicle that stays, the band is at most put to rest.
  claim if old @contents is not :empty
      and @contents is not :empty
      and (old self).is_near_reading(limits)
      and limits.stillness < limits.presence {
    @band.calm_for == old @band.calm_for
      and (@band == old @band or (@band.low == @band.reading and @band.high == @band.reading))
  }

  if drift is none and @crawls_in_scan(limits) { @doubt.crawl(limits) }
  if @motion.movement is :resting(own) {
    @drift_by(if @may_be_crawling(limits) { drift } else { drift else own }, limits)
  } else {
    @drift_by(drift, limits)
    @doubt.coast(is_lent: drift is not none, limits)
    if not @is_moving(limits) { @weigh_or_wait(limits) }
  }

  // What a cut has just uncovered has to be counted before it can be written off again.
  @check_for_arrival(limits)
  if not @is_moving(limits) {
    if @band.course is not :standing { @finish_move(limits) }
    if @band.course is :standing { @trim(limits) }

    // Metal only raises a loop, so no borrowed drift can make it read far below empty.
    if @band.course is :standing or @contents is not :empty {
      @baseline = min(@baseline, @band.top(limits))
    }
  }

  @check_for_arrival(limits)
  if @contents is not :empty and not @is_moving(limits) { @check_for_tractor(limits) }
}

// A space is taken by its first reading, but is only given up when the movement has stopped.
fn Tracker.check_for_arrival(edit self, limits: Limits) {
  if @contents is :empty and @has_arrived(limits) { @arrive(limits) }
}

fn Tracker.arrive(edit self, limits: Limits) {
  @contents = :vehicle
  @parked_level = @motion.level
  @remainder = Remainder {}
  @doubt.forget_gaps()
  @motion.unsettle(limits)
  @band.rise(@earlier.band_sway(limits), limits)
}

// Only a vehicle can lift the loop out of its band. It may be the one that was leaving, so then
// what was written off as it left counts again.
fn Tracker.has_arrived(self, limits: Limits) -> Bool {
  written_off = if @band.course is :rising { @remainder.written_off() } else { 0 }
  not @band.is_stale() and @signal() + written_off >= limits.presence
}

// The waits keep an erratic loop from passing for a tractor, and a truck that pauses on its way out
// from passing for a trailer.
fn Tracker.check_for_tractor(edit self, limits: Limits) {
  stood_for = max(@motion.still_for, @band.calm_for)
  if @load >= limits.truck {
    if stood_for >= limits.steady_time { @contents = :truck }
  } else if @contents is :truck and @load < limits.trailer {
    if stood_for >= limits.trailer_time { @contents = :trailer }
  }
}

fn Tracker.signal(self) -> Ppb { @motion.level - @baseline }

// Weather that nothing measured may have been cooling, which mustn't pass for a faint vehicle's
// going.
fn Tracker.drift_by(edit self, drift: Ppb?, limits: Limits) {
  @baseline += drift else 0
  if edit @earlier.watch is some(watch) { watch.follow(drift else -limits.drift, @baseline) }
}

// While a vehicle stands its load is constant, so the loop's own level shows where the baseline is.
// This corrects for traffic, and for the weather that its neighbors don't share.
fn Tracker.trim(edit self, limits: Limits) {
  own = @motion.level - @load
  if @motion.is_quiet(limits) {
    @baseline += (own - @baseline).clamp(-limits.local_drift, limits.local_drift)
  }

  // A small change may be the start of a crawl, so it's left in the signal until the band shows
  // that it wasn't.
  if not @band.has_dipped() {
    @baseline = min(@baseline, own)
    @parked_level = @motion.level
  }

  @remainder.watch(@band)

  // An empty loop also has to have come back down, or it would miss a vehicle that comes in steps.
  @peak = max(@peak, @motion.level)
  has_returned = @motion.level < @peak - limits.stillness / 2
  if not @band.has_lifted() and (@contents is not :empty or has_returned) {
    @baseline = max(@baseline, own)
    @peak = @motion.level
  }
}
