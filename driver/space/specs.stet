// The terms that claims about a space use. None of this runs.
part of space

// A loop is broken if it gives no count, or one that's more than a tenth off its rating.
pub spec fn is_broken(count: u32?, rated_ticks: Int) -> Bool {
  not (count is some(ticks) and 9 * rated_ticks <= 10 * ticks <= 11 * rated_ticks)
}

pub spec fn Space.has_fault(self) -> Bool { @fault is not none }

pub spec fn Space.tracker(self) -> Tracker? { @calibration?.tracker }

pub spec fn Space.highest_free(self) -> Ppb? { try (try @calibration).highest_free }

// What holds of every space between two scans.
pub spec fn Space.is_sound(self, limits: Limits) -> Bool {
  (@count() is none or not is_broken(@count(), @rated_ticks))
    and if @tracker() is some(tracker) {
      tracker.is_sound(limits)
        and not @has_sunk
        and (tracker.contents is :empty
          or @status is :faulty(_)
          or @status == status_of(tracker.contents))
        and if @status is not :faulty(_) {
          @reading(@count()) == tracker.band.reading and not tracker.band.is_stale()
        }
    }
}

pub spec fn Space.is_bounded(self) -> Bool {
  fits(@highest_free()) and if @tracker() is some(tracker) { tracker.is_bounded() }
}

// The count that the last scan gave, if it was in range.
pub spec fn Space.count(self) -> u32? { @ticks }

// Whether two spaces have the same rating and calibration, so that a count reads alike in both.
pub spec fn Space.reads_like(self, other: Space) -> Bool {
  @rated_ticks == other.rated_ticks and @calibration?.empty_ticks == other.calibration?.empty_ticks
}

// What a count reads as, if the space is calibrated and the count is in range.
pub spec fn Space.reading(self, count: u32?) -> Int? {
  calibration = try @calibration
  ticks = try count
  if ticks == 0 or is_broken(ticks, @rated_ticks) { return none }
  (Int(calibration.empty_ticks) - ticks) * 1_000_000_000 / ticks
}

// Whether a vehicle has come to rest and been reported, with its loop between `low` and `high`.
pub spec fn Space.is_parked(self, low: Int, high: Int, limits: Limits) -> Bool {
  @tracker() is some(tracker)
    and tracker.is_parked(low, high, limits)
    and @status == status_of(tracker.contents)
}

pub spec fn status_of(contents: Contents) -> Status {
  if contents is :empty {
    :free
  } else if contents is :trailer {
    :dropped_trailer
  } else {
    :occupied
  }
}
