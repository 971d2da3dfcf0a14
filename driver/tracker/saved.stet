// How a tracker is written in a save, and tested when it's read back.
part of tracker

// The names and the shape that saves use, which let the tracker's own fields be regrouped without
// changing a byte. A field that an older save lacks gets its default.
pub data SavedTracker {
  motion: Motion = Motion.new(),
  band: SavedBand = SavedBand {},
  contents: Contents = :empty,
  baseline: Ppb = 0,
  doubt: Ppb = 0,
  load: Ppb = 0,
  parked_level: Ppb = 0,
  peak: Ppb = 0,
  was_falling: Bool = false,
  before_outage: Ppb? = none,
  before_gap: Ppb? = none,
  unseen_cooling: Ppb = 0,
  is_disputed: Bool = false,
  leaving: Ppb? = none,
  ignored: Ppb? = none,
  faint: Watch? = none,
  raised_from: Margin? = none,
  move_doubt: Ppb = 0,
  load_doubt: Ppb = 0,
  grace: Margin = 0,
}

pub SavedTracker is Bytes

// The law `restart` proves that nothing is lost on the way there and back.
pub Tracker is StandIn {
  fn stand_in(self) -> SavedTracker {
    SavedTracker {
      motion: @motion,
      band: @band.saved(@earlier.for_band),
      contents: @contents,
      baseline: @baseline,
      doubt: @doubt.of_baseline,
      load: @load,
      parked_level: @parked_level,
      peak: @peak,
      was_falling: @pending.was_falling,
      before_outage: @pending.before_outage,
      before_gap: @pending.before_gap,
      unseen_cooling: @doubt.cooling,
      is_disputed: @is_disputed,
      leaving: @remainder.leaving,
      ignored: @remainder.ignored,
      faint: @earlier.watch,
      raised_from: @earlier.for_move,
      move_doubt: @doubt.of_move,
      load_doubt: @doubt.of_load,
      grace: @doubt.grace,
    }
  }

  fn from_stand_in(take saved: SavedTracker) -> Tracker? {
    Tracker {
      motion: saved.motion,
      band: Band.from_saved(saved.band),
      contents: saved.contents,
      baseline: saved.baseline,
      load: saved.load,
      parked_level: saved.parked_level,
      peak: saved.peak,
      pending: Pending {
        was_falling: saved.was_falling,
        before_outage: saved.before_outage,
        before_gap: saved.before_gap,
      },
      doubt: Doubt {
        of_baseline: saved.doubt,
        grace: saved.grace,
        of_move: saved.move_doubt,
        cooling: saved.unseen_cooling,
        of_load: saved.load_doubt,
      },
      is_disputed: saved.is_disputed,
      remainder: Remainder { leaving: saved.leaving, ignored: saved.ignored },
      earlier: Earlier {
        for_band: saved.band.former,
        for_move: saved.raised_from,
        watch: saved.faint,
      },
    }
  }
}

// Tests a tracker that was read from a save, which may hold anything.
pub fn Tracker.is_valid(self, limits: Limits) -> Bool {
  claim result == (@is_bounded() and @is_sound(limits))

  if not @is_bounded() or @is_disputed { return false }

  reading = @band.reading
  width = @earlier.band_sway(limits) + @band.slack
  if (@motion.level - reading).abs() > limits.stillness { return false }
  if not (0 <= reading - @band.low <= width and 0 <= @band.high - reading <= width) { return false }
  if @band.slack < 0 or @motion.advance < 0 or (@band.unseen else 0) < 0 { return false }

  if @contents is :empty {
    if @pending.before_outage is not none { return false }
    if not @band.is_stale() and @earlier.for_band is none and @signal() >= limits.presence {
      return false
    }
  } else if @remainder.leaving is not none {
    return false
  }

  if @is_moving(limits) { return true }
  if @doubt.of_baseline != 0
      or @pending.before_gap is not none
      or @pending.before_outage is not none {
    return false
  }

  @contents is :empty or @baseline <= @band.top(limits)
}

pub fn Tracker.is_bounded(self) -> Bool {
  fits(@motion.level)
    and fits(@motion.advance)
    and fits(@band.reading)
    and fits(@band.high)
    and fits(@band.low)
    and fits(@band.unseen)
    and fits(@band.slack)
    and fits(@baseline)
    and fits(@doubt.of_baseline)
    and fits(@load)
    and fits(@doubt.of_move)
    and fits(@doubt.of_load)
    and fits(@parked_level)
    and fits(@peak)
    and fits(@pending.before_outage)
    and fits(@pending.before_gap)
    and fits(@doubt.cooling)
    and fits(@remainder.leaving)
    and fits(@remainder.ignored)
    and fits(@earlier.watch?.floor)
}
