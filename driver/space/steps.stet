// What one scan or change makes of a space, for the proofs to build on. The driver calls none of
// it.
part of space

// The space after the first half of a scan, after the second, after a scan of a long break, and
// after a change of `presence`.
pub fn Space.observed(self, count: u32?, limits: Limits) -> Space {
  var next = copy self
  next.observe(count, limits)
  next
}

pub fn Space.updated(self, drift: Ppb?, limits: Limits) -> Space {
  var next = copy self
  next.update(drift, limits)
  next
}

pub fn Space.crossed(self, count: u32?, crossing: Crossing, limits: Limits) -> Space {
  var next = copy self
  next.cross(count, crossing, limits)
  next
}

pub fn Space.retuned(self, before: Limits, after: Limits) -> Space {
  var next = copy self
  next.retune(before, after)
  next
}

pub spec fn Space.has_retuned(self, was: Space, before: Limits, after: Limits) -> Bool {
  was.retuned(before, after) returns _ and self == was.retuned(before, after)
}

pub spec fn Space.has_crossed(
  self,
  was: Space,
  count: u32?,
  crossing: Crossing,
  limits: Limits,
) -> Bool {
  opaque

  was.crossed(count, crossing, limits) returns _ and self == was.crossed(count, crossing, limits)
}

pub spec fn Space.has_observed(self, was: Space, count: u32?, limits: Limits) -> Bool {
  was.observed(count, limits) returns _ and self == was.observed(count, limits)
}

// Whether this is what one whole scan makes of a space.
pub spec fn Space.follows(self, was: Space, count: u32?, drift: Ppb?, limits: Limits) -> Bool {
  opaque

  was.observed(count, limits) returns _
    and was.observed(count, limits).updated(drift, limits) returns _
    and self == was.observed(count, limits).updated(drift, limits)
}

// Whether this is what any scan makes of a space. A long break only starts with a gap, and a space
// that it interrupts takes no other scan until it ends.
pub spec fn Space.is_after(
  self,
  was: Space,
  count: u32?,
  drift: Ppb?,
  crossing: Crossing?,
  limits: Limits,
) -> Bool {
  if crossing is some(step) {
    @has_crossed(was, count, step, limits) and (limits.is_after_gap() or was.status is :faulty(_))
  } else {
    @follows(was, count, drift, limits) and not was.is_interrupted()
  }
}

pub proof fn stays_sound(
  was: Space,
  now: Space,
  count: u32?,
  drift: Ppb?,
  settings: Settings,
  elapsed: Duration,
  overrun: Duration,
) {
  require elapsed >= 0s and overrun >= 0s
  require now.follows(was, count, drift, Limits.new(settings, elapsed, overrun))
  require was.is_sound(Limits.new(settings, 0s))

  claim now.is_sound(Limits.new(settings, 0s))
  claim if was.tracker() is none { now.tracker() is none and now.status is :faulty(_) }
  claim if was.has_sunk { now.has_sunk and now.status is :faulty(_) }
  claim if now.is_interrupted() { was.is_interrupted() }

  // The search is much shorter for one part at a time.
  spec halfway = was.observed(count, Limits.new(settings, elapsed, overrun))
  prove if halfway.tracker() is some(tracker) { tracker.is_near_reading(Limits.new(settings, 0s)) }
  prove if halfway.tracker() is some(tracker) { tracker.is_observed() }
  if now.tracker() is some(tracker) {
    prove tracker.is_near_reading(Limits.new(settings, 0s))
    prove tracker.is_weighed(Limits.new(settings, 0s))
  }
}

pub proof fn crosses_soundly(
  was: Space,
  now: Space,
  count: u32?,
  crossing: Crossing,
  settings: Settings,
  elapsed: Duration,
  overrun: Duration,
) {
  require elapsed >= 0s and overrun >= 0s
  require now.has_crossed(was, count, crossing, Limits.new(settings, elapsed, overrun))
  require was.is_sound(Limits.new(settings, 0s))

  claim now.is_sound(Limits.new(settings, 0s))
  claim if was.tracker() is none { now.tracker() is none }
  claim now.has_sunk == was.has_sunk

  if now.tracker() is some(tracker) {
    prove tracker.is_near_reading(Limits.new(settings, 0s))
    prove tracker.is_weighed(Limits.new(settings, 0s))
  }
}
