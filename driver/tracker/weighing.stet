// Decides what's on a loop each time that it stops, and once more when a vehicle's move is over.
part of tracker

// A fall that's in doubt may yet become clear, if the vehicle is still crawling out.
fn Tracker.weigh_or_wait(edit self, limits: Limits) {
  if @is_unclear(@signal(), limits) and @may_be_crawling(limits) {
    @motion.unsettle(limits)
  } else {
    @weigh(limits)
  }
}

// Decides what a movement has left on the loop.
fn Tracker.weigh(edit self, limits: Limits) {
  if @pending.before_outage is some(before) { @judge_outage(before, limits) }
  @update_load(limits)
  if @is_unclear(@load, limits) or @turns_on_grace(limits) { @is_disputed = true }
  if @has_departed(limits) { @depart(limits) }
  if @band.course is :falling { @remainder.follow_down(edit @baseline, @motion.level) }
  if @band.course is not :standing { @update_parked_level(limits) }

  @doubt = 0
  @grace = 0
  @pending = Pending {}
}

// After an outage, the band and the baseline have to agree that a vehicle moved. The band allows
// for any weather, so it can miss a move, and the baseline's lenders can be misled by their own
// traffic. The baseline may have been off before the outage, so only the change since then counts.
fn Tracker.judge_outage(edit self, before: Ppb, limits: Limits) {
  step = (@band.reading - @baseline - before).abs()
  if step <= @doubt + @earlier.vehicle_sway(limits) {
    @band.rest()
  } else if @band.course is :standing {
    @is_disputed = true
  }
}

// Puts a change in the signal down to a vehicle's move, or to the baseline's error.
fn Tracker.update_load(edit self, limits: Limits) {
  if @pending.before_gap is not none { @unseen_cooling += @doubt + limits.slack }
  change = @signal() - @load
  if change.abs() <= @doubt + limits.stillness / 2 {
    // Nothing has changed. Blame the baseline, or each disturbance would add its error to the load.
    @baseline = @motion.level - @load
    if @pending.before_gap is not none { @unseen_cooling += change }
  } else {
    @load_doubt += @move_doubt
    if @contents is not :empty and @band.course is not :standing {
      @allow_for_gap(limits)
      @load = @signal()
    }
  }

  @move_doubt = 0
}

// The signal under which the vehicle that's here has gone.
fn Tracker.departure(self, limits: Limits) -> Margin { departure_at(@earlier.lowest(limits)) }

// A low signal isn't enough, since the baseline may be what moved. The loop itself has to fall.
fn Tracker.has_departed(self, limits: Limits) -> Bool {
  @contents is not :empty and @has_fallen(limits) and @load < @departure(limits)
}

fn Tracker.depart(edit self, limits: Limits) {
  @contents = :empty
  @load = 0
  @load_doubt = 0
  @remainder.depart(edit @baseline, @motion.level, limits)
}

// Once too little is left for a vehicle, a crawl's steps add up until they make a fall.
fn Tracker.update_parked_level(edit self, limits: Limits) {
  is_nearly_gone = @load < @departure(limits)
  @parked_level = if is_nearly_gone { max(@parked_level, @motion.level) } else { @motion.level }
}

// Until a vehicle's move is over, the band takes any fall for more of it. But the vehicle may have
// stood still through a gap, if the fall is no more than weather and traffic could make. Then the
// weather mustn't be what leaves too little for a vehicle, now or when more traffic goes.
fn Tracker.allow_for_gap(edit self, limits: Limits) {
  fall = (@pending.before_gap else @load) - @signal()
  if fall > @doubt + limits.slack + @earlier.band_sway(limits) { @unseen_cooling = 0 }

  cooling = min(fall, @unseen_cooling)
  if @signal() < @departure(limits) <= @signal() + cooling {
    @baseline -= cooling
    @unseen_cooling -= cooling
  }
}

// Whether a fall to this signal could have left a vehicle or an empty space, depending on the
// weather that nothing measured.
fn Tracker.is_unclear(self, signal: Ppb, limits: Limits) -> Bool {
  if @contents is :empty or not @has_fallen(limits) { return false }

  // A crawl only shows once it has left the band, which is up to an eighth of a truck's signal.
  doubt = (@load_doubt + @move_doubt) * 9 / 8

  // What seems to be a vehicle may be that weather alone, on an empty loop that noise has raised.
  if signal >= @departure(limits) {
    return signal < doubt + stillness_at(@earlier.lowest(limits))
  }

  // A slower start hides more than that, so a signal below empty proves no more than none.
  max(signal, 0) + doubt >= @earlier.lowest(limits)
}

// Whether the doubt that's past its limit could be what hides a vehicle, or imitates one.
fn Tracker.turns_on_grace(self, limits: Limits) -> Bool {
  excess = min(@doubt - limits.max_doubt, @grace)
  if excess <= 0 { return false }
  if @contents is :empty { return @band.course is :rising and not @has_arrived(limits) }
  @has_fallen(limits) and (@load - @departure(limits)).abs() < excess
}

// A small step only counts as part of a fall that has left the band.
fn Tracker.has_fallen(self, limits: Limits) -> Bool {
  @pending.was_falling
    and @band.course is not :standing
    and @motion.level < @parked_level - limits.stillness
}

// Ends a vehicle's move, once it can no longer be crawling. A loop that isn't quiet is given
// longer, since traffic may be hiding a part of a crawl, or the next move may have begun.
fn Tracker.finish_move(edit self, limits: Limits) {
  if @band.calm_for < limits.quiet_time * if @motion.is_quiet(limits) { 1 } else { 3 } { return }
  @end_move(limits)
}

fn Tracker.end_move(edit self, limits: Limits) {
  // A crawl's last step looks like weather, so it corrects the load but never gives up the space.
  // Nor can it be as much as a tractor, so anything more is the baseline's error.
  own = @motion.level - @load
  @baseline = @baseline.clamp(own - limits.presence, own + limits.presence)
  @parked_level = @motion.level
  @weigh(limits)
  @remainder.end_move(@signal(), has_come: @contents is :empty and @band.course is :rising, limits)
  @band.rest()
  @unseen_cooling = 0

  // What can't be a truck has no trailer to leave behind.
  if @contents is :empty or (@contents is :vehicle and @load + @load_doubt < limits.trailer) {
    @load_doubt = 0
  }

  // The next vehicle may have begun to come, so the one that left mustn't count as a peak.
  @peak = @motion.level
}
