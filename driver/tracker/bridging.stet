// The scans of a long break, which call one of these in place of `observe` and `update`.
part of tracker

// Notes a scan that has a long break inside it. The tracker stays as the last whole scan left it.
pub fn Tracker.skip(edit self, limits: Limits) { @band.skip(limits) }

// Takes in the first reading after a long break in which nothing came or went. All of the change
// goes into the baseline, so the load owes nothing to the lot's weather.
pub fn Tracker.stay_through(edit self, reading: Ppb, weather: Ppb, limits: Limits) {
  claim @has_restarted(reading, limits) and @parked_level == reading
  claim @band.course is :standing and @band.low == reading and @band.high == reading
  claim if @contents is :empty {
    @baseline == reading
  } else {
    @remainder.leaving == old @remainder.leaving or @remainder.leaving is none
  }

  // Only a move that was still to be weighed can change what's here, and only by a fall of its own.
  claim @contents == old @contents
    or (@contents is :empty
      and (old self).is_moving(limits)
      and old @band.course is not :standing
      and old @motion.level < old @parked_level - limits.stillness)
  claim if old @band.course is :standing { @load == old @load }

  // A move that was under way ended where it was last seen, which may have been after a stall.
  if @is_moving(limits) {
    @doubt.read_late(@band.slack)
    @weigh(limits)
  }

  if @band.course is not :standing { @end_move(limits) }

  @restart(reading, :standing, limits)
  @baseline = if @contents is :empty { reading } else { reading - @load }
  @parked_level = reading
  @peak = reading
  if edit @earlier.watch is some(watch) { watch.follow(weather, @baseline) }
}

// Takes in the first reading after a long break in which a vehicle moved. It's weighed once the
// loop is steady.
pub fn Tracker.move_through(edit self, reading: Ppb, weather: Ppb, limits: Limits) {
  claim @has_restarted(reading, limits) and @is_near_reading(limits)
  claim if (old self).is_weighed(limits) { @is_weighed(limits) }
  claim if old @contents is not :empty { @contents == old @contents }

  has_fallen = reading < @band.reading
  is_sudden = @is_sudden_arrival(reading - weather, limits)
  if is_sudden { @forget_what_left() }
  @drift_by(weather, limits)
  @parked_level = max(@parked_level, max(@motion.level, reading))
  @pending.was_falling = @pending.was_falling or has_fallen
  @doubt.forget_gaps()
  @restart(reading, if has_fallen { :falling } else { :rising }, limits)
  if is_sudden { @arrive(limits) } else { @check_for_arrival(limits) }
}

// After a long break, a loop has to be steady for as long as after any other fault.
fn Tracker.restart(edit self, reading: Ppb, course: Course, limits: Limits) {
  @motion.miss(limits)
  @motion.restart(reading, limits)
  @band.restart(reading, course, @earlier.band_sway(limits), limits)
  @pending.before_outage = none
  @pending.before_gap = none
}
