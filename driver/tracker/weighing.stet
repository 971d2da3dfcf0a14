// Decides what's on a loop each time that it stops, and once more when a vehicle's move is over.
part of tracker

// A fall that's in doubt may yet become clear, if the vehicle is still crawling out.
fn Tracker.weigh_or_wait(edit self, limits: Limits) {
  is_blurred = @has_fallen(limits) and @doubt.blurs(@signal(), @earlier.lowest(limits))
  if is_blurred and @may_be_crawling(limits) { @motion.unsettle(limits) } else { @weigh(limits) }
}

// Decides what a movement has left on the loop.
fn Tracker.weigh(edit self, limits: Limits) {
  if @pending.before_outage is some(before) { @judge_outage(before, limits) }
  @update_load(limits)
  if @depends_on_weather(limits) { @is_disputed = true }
  if @has_departed(limits) { @depart(limits) }
  if @band.course is :falling { @remainder.follow_down(edit @baseline, @motion.level) }
  if @band.course is not :standing { @update_parked_level(limits) }

  @doubt.settle()
  @pending = Pending {}
}

// After an outage, the band and the baseline have to agree that a vehicle moved. The band allows
// for any weather, so it can miss a move, and the baseline's lenders can be misled by their own
// traffic. The baseline may have been off before the outage, so only the change since then counts.
fn Tracker.judge_outage(edit self, before: Ppb, limits: Limits) {
  step = (@band.reading - @baseline - before).abs()
  if step <= @doubt.of_baseline + @earlier.vehicle_sway(limits) {
    @band.rest()
  } else if @band.course is :standing {
    @is_disputed = true
  }
}

// Puts a change in the signal down to a vehicle's move, or to the baseline's error.
fn Tracker.update_load(edit self, limits: Limits) {
  change = @signal() - @load
  has_changed = change.abs() > @doubt.of_baseline + limits.stillness / 2
  correction = if has_changed { 0 } else { change }
  if @pending.before_gap is not none { @doubt.add_gap(correction, limits) }
  @doubt.weigh(has_changed)

  if not has_changed {
    // Blame the baseline, or each disturbance would add its error to the load.
    @baseline = @motion.level - @load
  } else if @contents is not :empty and @band.course is not :standing {
    fall = (@pending.before_gap else @load) - @signal()
    sway = @earlier.band_sway(limits)
    @baseline -= @doubt.take_cooling(fall, @signal(), @departure(limits), sway, limits)
    @load = @signal()
  }
}

// Whether weather that nothing measured could be what hides a vehicle, or imitates one. It may have
// come during a crawl, or in the extra time that the loop was given after a short break.
fn Tracker.depends_on_weather(self, limits: Limits) -> Bool {
  extra = @doubt.grace_used(limits)
  if @contents is :empty {
    return extra > 0 and @band.course is :rising and not @has_arrived(limits)
  }

  @has_fallen(limits)
    and (@doubt.blurs(@load, @earlier.lowest(limits)) or (@load - @departure(limits)).abs() < extra)
}

// The signal under which the vehicle that's here has gone.
fn Tracker.departure(self, limits: Limits) -> Margin { departure_at(@earlier.lowest(limits)) }

// A low signal isn't enough, since the baseline may be what moved. The loop itself has to fall.
fn Tracker.has_departed(self, limits: Limits) -> Bool {
  @has_fallen(limits) and @load < @departure(limits)
}

fn Tracker.depart(edit self, limits: Limits) {
  @contents = :empty
  @load = 0
  @doubt.forget_load()
  @remainder.depart(edit @baseline, @motion.level, limits)
}

// Once too little is left for a vehicle, a crawl's steps add up until they make a fall.
fn Tracker.update_parked_level(edit self, limits: Limits) {
  is_nearly_gone = @load < @departure(limits)
  @parked_level = if is_nearly_gone { max(@parked_level, @motion.level) } else { @motion.level }
}

// Whether the loop has fallen under a vehicle. A small step only counts as part of a fall that has
// left the band.
fn Tracker.has_fallen(self, limits: Limits) -> Bool {
  @contents is not :empty
    and @pending.was_falling
    and @band.course is not :standing
    and @motion.level < @parked_level - limits.stillness
}

// Ends a vehicle's move, once it can no longer be crawling. A loop that isn't quiet is given
// longer, since traffic may be hiding a part of a crawl, or the next move may have begun.
fn Tracker.finish_move(edit self, limits: Limits) {
  if @band.calm_for < limits.quiet_time * if @motion.is_quiet(limits) { 1 } else { 3 } { return }
  @end_move(limits)
}

fn Tracker.end_move(edit self, limits: Limits) {
  // A crawl's last step looks like weather, so it corrects the load but never gives up the space.
  // Nor can it be as much as a tractor, so anything more is the baseline's error.
  own = @motion.level - @load
  @baseline = @baseline.clamp(own - limits.presence, own + limits.presence)
  @parked_level = @motion.level
  @weigh(limits)
  @remainder.end_move(@signal(), has_come: @contents is :empty and @band.course is :rising, limits)
  @band.rest()
  @doubt.forget_gaps()

  // What can't be a truck has no trailer to leave behind.
  if @contents is :empty or (@contents is :vehicle and @load + @doubt.of_load < limits.trailer) {
    @doubt.forget_load()
  }

  // The next vehicle may have begun to come, so the one that left mustn't count as a peak.
  @peak = @motion.level
}
