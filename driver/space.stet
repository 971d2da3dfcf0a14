// One space: turns its loop's counts into readings, and keeps it faulty until they can be trusted.
part space/specs, space/steps

import bytes { Bytes }
import ../settings { Settings }
import ../status { Fault, Status }
import ./bridge { Crossing, Verdict }
import ./limits { Limits, Ppb, fits }
import ./tracker { Contents, Tracker }
import ./weather { Sample }

pub type Space {
  // This only changes in `update`, so that every change is reported.
  pub readonly status: Status = :faulty(:uncalibrated),
  pub readonly rated_ticks: Int,
  // The last scan's count, if it was in range.
  ticks: Ticks? = none,
  // What was wrong with the last scan's count.
  fault: Fault? = none,
  calibration: Calibration? = none,
  // Whether the calibration was discarded because the loop sank. Only `reset` clears this.
  pub readonly has_sunk: Bool = false,
}

pub Space is Bytes

type Ticks = u32 where it > 0

// Readings are relative to the empty loop, so that loops of any frequency can share their drift.
data Calibration {
  empty_ticks: Ticks,
  tracker: Tracker,
  // The highest reading with which the space was free, less all that weather can have done since.
  highest_free: Ppb? = none,
  // Whether the space is only faulty because of a long break that's unfinished.
  is_interrupted: Bool = false,
}

pub type CalibrationError = no_reading | already_calibrated

CalibrationError is Shown {
  fn text(self) -> Text {
    match self {
      :no_reading => "the last scan got no good reading from this loop"
      :already_calibrated => "this space has to be reset before it's calibrated again"
    }
  }
}

pub fn Space.new(rated_ticks: Int) -> Space { Space { rated_ticks } }

// Tests a space that was read from a save, which may hold anything.
pub fn Space.is_valid(self, rated_ticks: Int, limits: Limits) -> Bool {
  require rated_ticks >= 0

  claim never panics

  // Nothing is refused that a scan could have left, unless a number in it is out of all reason.
  claim result == (@rated_ticks == rated_ticks and @is_bounded() and @is_sound(limits))

  if @rated_ticks != rated_ticks or in_range(@ticks, rated_ticks) != @ticks { return false }
  calibration = @calibration else return true
  tracker = calibration.tracker
  if @has_sunk or not fits(calibration.highest_free) or not tracker.is_valid(limits) {
    return false
  }

  if @status is :faulty(_) { return true }

  ticks = @ticks else return false
  reading_of(ticks, calibration.empty_ticks) == tracker.band.reading
    and not tracker.band.is_stale()
    and (tracker.contents is :empty or @status == shown_as(tracker.contents))
}

// Takes the last scan's count as what the loop reads when it's empty.
pub fn Space.calibrate(edit self) fails CalibrationError {
  if @calibration is not none or @has_sunk { fail :already_calibrated }
  empty_ticks = @ticks else fail :no_reading
  @calibration = Calibration { empty_ticks, tracker: Tracker.new() }
}

pub fn Space.reset(edit self) {
  @calibration = none
  @has_sunk = false
}

pub fn Space.retune(edit self, before: Limits, after: Limits) {
  if edit @calibration is some(calibration) { calibration.tracker.retune(before, after) }
}

// The first half of a scan, which takes in the loop's own count.
pub fn Space.observe(edit self, count: u32?, limits: Limits) {
  claim @rated_ticks == old @rated_ticks
  claim if is_broken(count, @rated_ticks) { @has_fault() }
  claim if (old self).tracker() is some(was) {
    @tracker() is some(now)
      and ((now.contents == was.contents and now.parked_level == was.parked_level)
        or (was.contents is :empty and now.contents is :vehicle))
  }

  @note_count(count)
  edit calibration = @calibration else return
  edit tracker = calibration.tracker
  ticks = @ticks else return tracker.miss(limits)
  reading = reading_of(ticks, calibration.empty_ticks)

  if tracker.is_below_empty(reading, limits) {
    @fault = :below_empty
    tracker.miss(limits)
  } else {
    tracker.observe(reading, limits)
  }
}

fn Space.note_count(edit self, count: u32?) {
  @ticks = in_range(count, @rated_ticks)
  @fault = if count is none { :no_signal } else if @ticks is none { :out_of_range } else { none }
}

fn reading_of(ticks: Ticks, empty_ticks: Ticks) -> Ppb {
  (Int(empty_ticks) - ticks) * 1_000_000_000 / ticks
}

fn in_range(count: u32?, rated_ticks: Int) -> Ticks? {
  ticks = try Ticks.of(try count)
  if (rated_ticks - ticks).abs() <= rated_ticks / 10 { ticks } else { none }
}

// The drift that the loop measured for itself in this scan, which takes a loop that's long at rest.
pub fn Space.sample(self, limits: Limits) -> Sample {
  tracker = @calibration?.tracker else return :unknown
  :resting(drift) = tracker.motion.movement else return :unknown
  if not tracker.motion.is_quiet(limits) or tracker.may_be_crawling(limits) { return :unknown }

  // A faint vehicle has to borrow even in a full lot, or slow traffic would pass for its weather.
  if tracker.earlier.watch is not none { return :unknown }
  if tracker.contents is :empty { :empty(drift) } else { :covered(drift) }
}

// The second half of a scan, once the drift is known.
pub fn Space.update(edit self, drift: Ppb?, limits: Limits) {
  claim @rated_ticks == old @rated_ticks
  claim if (old self).has_fault() { @status is :faulty(_) }

  // Only a calibrated loop whose tracker finds it empty is free.
  claim if @status is :free { @tracker() is some(tracker) and tracker.contents is :empty }

  // Whatever the drift, a space that held something is only free if its own loop has fallen.
  claim if (old self).tracker() is some(was) and was.contents is not :empty and @status is :free {
    was.motion.level < was.parked_level - limits.stillness
  }

  if edit @calibration is some(calibration) {
    calibration.tracker.update(drift, limits)
    if calibration.tracker.is_lost(limits) { @calibration = none }
  }

  @status = @next_status(limits)
  @check_for_sinking(limits)
}

// How wrong the baseline may be, if there is one.
pub fn Space.doubt(self) -> Ppb? { @calibration?.tracker.doubt.of_baseline }

// How far the loop has changed over a long break, if it's one of those that are counted.
pub fn Space.change(self, count: u32?) -> Ppb? {
  calibration = try @calibration
  if not @was_working() { return none }
  ticks = try in_range(count, @rated_ticks)
  reading_of(ticks, calibration.empty_ticks) - calibration.tracker.band.reading
}

// Whether the space wasn't faulty before the long break that's being crossed.
fn Space.was_working(self) -> Bool { @status is not :faulty(_) or @is_interrupted() }

pub fn Space.is_interrupted(self) -> Bool { @calibration?.is_interrupted else false }

// Takes the place of both halves, in a scan that's part of a long break or ends it.
pub fn Space.cross(edit self, count: u32?, crossing: Crossing, limits: Limits) {
  claim @rated_ticks == old @rated_ticks and @status is :faulty(_)
  claim if @is_interrupted() { crossing is :unfinished }

  @note_count(count)
  if crossing is :unfinished and @was_working() {
    @interrupt(limits)
  } else if crossing is :bridged(weather) and @change(count) is some(change) {
    @bridge(change, weather, limits)
  } else {
    @calibration = none
  }

  is_coming_back = @fault is none and @calibration is not none
  @status = if is_coming_back { :faulty(:coming_back) } else { @next_status(limits) }
  @check_for_sinking(limits)
}

fn Space.interrupt(edit self, limits: Limits) {
  edit calibration = @calibration else return
  calibration.is_interrupted = true
  calibration.tracker.skip(limits)
}

fn Space.bridge(edit self, change: Ppb, weather: Ppb, limits: Limits) {
  claim if (old self).tracker() is some(was) and was.is_sound(limits) and limits.presence > 0 {
    if @tracker() is some(now) { now.is_sound(limits) }
  }

  edit calibration = @calibration else return
  calibration.is_interrupted = false
  edit tracker = calibration.tracker
  reading = tracker.band.reading + change
  allowed = (tracker.band.unseen else 0) + limits.drift + limits.slack
  tracker.catch_up(reading - weather, limits)

  // If a vehicle keeps an earlier `presence`, both values have to say that it stayed, or moved.
  own_limits = Limits { ..limits, sway: tracker.earlier.vehicle_sway(limits) }
  verdict = bridge.verdict(change, weather, allowed, limits)
  is_disputed = verdict != bridge.verdict(change, weather, allowed, own_limits)
  match if is_disputed { Verdict.unclear } else { verdict } {
    :agrees => tracker.stay_through(reading, weather, limits)
    :unclear => {
      @calibration = none
      return
    }

    // No vehicle's move explains this, so it's the start of an outage, and the vehicle is kept.
    :moved if tracker.is_below_empty(reading - weather, limits) => {
      tracker.miss(limits)
      tracker.update(weather, limits)
      @fault = :below_empty
    }
    :moved => tracker.move_through(reading, weather, limits)
  }

  if tracker.is_lost(limits) { @calibration = none }
}

// The baseline follows a loop that sinks in small steps, so this goes by the readings alone.
fn Space.check_for_sinking(edit self, limits: Limits) {
  edit calibration = @calibration else return
  if edit calibration.highest_free is some(highest) { highest -= limits.drift }
  if @status is not :free { return }

  reading = calibration.tracker.band.reading
  highest = max(calibration.highest_free else reading, reading)
  calibration.highest_free = highest
  if highest - reading >= limits.sinking + limits.slack {
    @calibration = none
    @has_sunk = true
    @status = :faulty(:sunk)
  }
}

fn Space.next_status(self, limits: Limits) -> Status {
  if @fault is some(fault) { return :faulty(fault) }
  calibration = @calibration else return :faulty(if @has_sunk { :sunk } else { :uncalibrated })

  // A fault lasts until the loop holds still, so one that comes and goes is never free in between.
  if @status is :faulty(_) and calibration.tracker.is_moving(limits) { return @status }

  shown_as(calibration.tracker.contents)
}

fn shown_as(contents: Contents) -> Status {
  match contents {
    :empty => :free
    :vehicle | :truck => :occupied
    :trailer => :dropped_trailer
  }
}
