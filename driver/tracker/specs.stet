// The terms that claims about a tracker use. None of this runs.
part of tracker

// What holds of every tracker between two scans.
pub spec fn Tracker.is_sound(self, limits: Limits) -> Bool {
  @is_near_reading(limits) and @is_weighed(limits) and not @is_disputed
}

// The level and the band stay close to the last reading.
pub spec fn Tracker.is_near_reading(self, limits: Limits) -> Bool {
  (@motion.level - @band.reading).abs() <= limits.stillness
    and @band.reading - @earlier.band_sway(limits) - @band.slack <= @band.low <= @band.reading
    and @band.reading <= @band.high <= @band.reading + @earlier.band_sway(limits) + @band.slack
    and @band.slack >= 0
    and @motion.advance >= 0
    and (@band.unseen else 0) >= 0
}

// An empty loop has no vehicle's signal, once it has been read with this `presence`. One that has
// stopped has nothing left to decide.
pub spec fn Tracker.is_weighed(self, limits: Limits) -> Bool {
  @fits_contents()
    and (if @contents is :empty {
      @band.is_stale()
        or @earlier.for_band is not none
        or @motion.level - @baseline < limits.presence
    })
    and if not @is_moving(limits) {
      @is_decided()
        and (@contents is :empty or @baseline <= min(@band.high, @band.reading + limits.sway))
    }
}

// Only a vehicle's outage is noted, and only an empty loop has a vehicle that's leaving.
pub spec fn Tracker.fits_contents(self) -> Bool {
  if @contents is :empty { @pending.before_outage is none } else { @remainder.leaving is none }
}

pub spec fn Tracker.is_decided(self) -> Bool {
  @doubt.of_baseline == 0 and @pending.before_gap is none and @pending.before_outage is none
}

// What `update` needs of a tracker. A loop at rest isn't weighed, so it can have nothing to decide.
pub spec fn Tracker.is_observed(self) -> Bool {
  @fits_contents() and if @motion.movement is :resting(_) { @is_decided() }
}

// Whether there's a vehicle whose load fits what it's taken for.
pub spec fn Tracker.is_recognized(self, limits: Limits) -> Bool {
  match @contents {
    :empty => false
    :vehicle => true
    :truck => @load >= limits.trailer
    :trailer => @load < limits.truck
  }
}

// Whether a vehicle has come to rest and been recognized, with its loop between `low` and `high`.
// That leaves out one that's too weak for a raised `presence`.
pub spec fn Tracker.is_parked(self, low: Int, high: Int, limits: Limits) -> Bool {
  @is_recognized(limits)
    and @earlier.watch is none
    and @doubt.of_baseline == 0
    and @band.course is :standing
    and @band.calm_for > limits.steady_time
    and low <= @band.low
    and @band.high <= high
    and @baseline <= @band.high
}

// Whether the loop has just been read after a long break, and has all of its wait still to come.
pub spec fn Tracker.has_restarted(self, reading: Ppb, limits: Limits) -> Bool {
  @motion.level == reading
    and @motion.advance == 0
    and @motion.movement is :moving
    and @motion.is_suspect
    and @motion.still_for == -limits.stall
    and @band.reading == reading
    and @band.calm_for == -limits.stall
    and @band.slack == limits.slack
    and not @band.is_stale()
    and @pending.before_outage is none
}
