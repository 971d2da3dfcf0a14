// Follows one calibrated loop: what it would read if it were empty, and what's standing on it.
//
// Each scan calls `observe` or `miss`, and then `update`. In between, the loops lend their drift.
import ./limits { Limits, Ppb }
import ./motion { Motion }

// A `vehicle` is anything that hasn't stopped here with a tractor's signal, such as a car. Only
// what was a `truck` can become a `trailer`.
pub type Contents = empty | vehicle | truck | trailer

pub type Tracker {
  pub readonly motion: Motion = Motion.new(),
  pub readonly contents: Contents = :empty,
  // What the loop would read if it were empty. The signal is the level above this.
  pub readonly baseline: Ppb = 0,
  // How wrong the baseline may have gone since the loop was last still.
  doubt: Ppb = 0,
  // How far borrowed drift had taken the baseline from the loop's own, when it was last at rest.
  disagreement: Ppb = 0,
  // The signal of what's standing here, as of its last stop.
  load: Ppb = 0,
  // The loop's own level when a vehicle arrived, or was last still. No baseline goes into this.
  pub readonly parked_level: Ppb = 0,
}

// Whether a vehicle has come to rest and been recognized, with its loop between `low` and `high`.
pub spec fn Tracker.is_parked(self, low: Int, high: Int, limits: Limits) -> Bool {
  is_recognized = match @contents {
    :empty => false
    :vehicle => true
    :truck => @load >= limits.trailer
    :trailer => @load < limits.truck
  }

  is_recognized
    and @doubt == 0
    and @motion.movement is not :moving
    and low <= @motion.level <= high
    and @baseline <= high
}

// Starts on an empty loop, whose readings are measured from its present frequency.
pub fn Tracker.new() -> Tracker { Tracker {} }

pub fn Tracker.observe(edit self, reading: Ppb, limits: Limits) { @motion.observe(reading, limits) }

// Notes a scan that gave no good reading.
pub fn Tracker.miss(edit self) { @motion.miss() }

// Whether weather that the driver couldn't follow may now be hiding a vehicle, or imitating one.
pub fn Tracker.is_lost(self, limits: Limits) -> Bool { @doubt > limits.max_doubt }

// Moves the baseline by this scan's drift, if anything is known of it, and decides what's here.
pub fn Tracker.update(edit self, drift: Ppb?, limits: Limits) {
  // Whatever the drift, a space is only given up when its own loop has fallen.
  claim if old @contents is not :empty and @contents is :empty {
    @motion.level < old @parked_level - limits.stillness
  }

  // A space with a vehicle's signal is never left empty.
  claim if @contents is :empty { @motion.level - @baseline < limits.arrival }

  match @motion.movement {
    :moving => @coast(drift, limits)
    :stopped => {
      @coast(drift, limits)
      @weigh(limits)
    }
    :resting(own) => {
      @baseline += drift else own
      @trim(limits)
    }
  }

  // A space is taken at once, but is only given up when the movement has stopped.
  if @contents is :empty and @signal() >= limits.arrival {
    @contents = :vehicle
    @parked_level = @motion.level
    @motion.unsettle()
  }

  if @contents is not :empty and @motion.movement is not :moving { @check_for_tractor(limits) }
}

// The waits keep an erratic loop from passing for a tractor, and a truck that pauses on its way out
// from passing for a trailer.
fn Tracker.check_for_tractor(edit self, limits: Limits) {
  if @load >= limits.truck {
    if @motion.still_for >= limits.steady_time { @contents = :truck }
  } else if @contents is :truck and @load < limits.trailer {
    if @motion.still_for >= limits.trailer_time { @contents = :trailer }
  }
}

fn Tracker.signal(self) -> Ppb { @motion.level - @baseline }

// Carries the baseline through a scan in which the loop's own reading says nothing of the weather.
fn Tracker.coast(edit self, drift: Ppb?, limits: Limits) {
  @baseline += drift else 0
  @doubt += if drift is none { limits.drift } else { limits.local_drift }
}

// Decides what a movement has left on the loop.
fn Tracker.weigh(edit self, limits: Limits) {
  // A small step may be part of a crawl, in which case the neighbors were right, and the loop's own
  // drift was the vehicle's doing. Otherwise they were in other weather, so take back what they
  // lent.
  step = (@motion.level - @parked_level).abs()
  if not limits.stillness <= step < limits.arrival { @baseline -= @disagreement }

  if (@signal() - @load).abs() <= @doubt + limits.stillness / 2 {
    // Nothing has changed. Blame the baseline, or each disturbance would add its error to the load.
    @baseline = @motion.level - @load
  } else if @contents is not :empty {
    @load = @signal()
  }

  // A low signal isn't enough, since the baseline may be what moved. The loop itself has to fall.
  has_fallen = @motion.level < @parked_level - limits.stillness
  if has_fallen and @load < limits.departure {
    @contents = :empty
    @load = 0
  }

  @parked_level = @motion.level
  @doubt = 0
  @disagreement = 0
}

// While nothing moves the load is constant, so the loop's own level shows where the baseline is.
// This corrects for the weather that its neighbors don't share.
fn Tracker.trim(edit self, limits: Limits) {
  own = @motion.level - @load
  if @motion.is_quiet(limits) {
    @baseline += (own - @baseline).clamp(-limits.local_drift, limits.local_drift)
  }

  if @contents is not :empty {
    @disagreement = (@baseline - own).clamp(-limits.max_disagreement, limits.max_disagreement)
    @baseline = own + @disagreement
  }

  @parked_level = @motion.level
}
