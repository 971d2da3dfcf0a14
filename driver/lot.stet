// All the spaces together. It's given each scan's counts, and never touches the card.
import ../status { Change, Counts, Event, Status }
import ./bridge { Crossing }
import ./graph { Graph }
import ./limits { Limits, Ppb }
import ./space { CalibrationError, Space, is_broken }
import ./weather { Sample }

pub type Lot {
  pub readonly spaces: List<Space>,
  pub readonly graph: Graph,
  // Only used during an update. It's kept so that a quiet scan allocates nothing.
  samples: List<Sample>,
}

// Whether a change is what an attendant would call the step between two statuses.
spec fn describes(change: Change, was: Status, now: Status) -> Bool {
  match change {
    :arrived => was is :free and now is :occupied
    :departed => was is :occupied | :dropped_trailer and now is :free
    :trailer_dropped => was is :occupied and now is :dropped_trailer
    :trailer_collected => was is :dropped_trailer and now is :occupied
    :failed => now is :faulty(_) and now != was
    :restored => was is :faulty(_) and now is not :faulty(_)
  }
}

// Whether there's one event for each space whose status changed, and no other, in order of space.
pub spec fn reports(events: [Event], was: [Space], now: [Space]) -> Bool {
  was.size == now.size
    and (every event in events {
      event.space < now.size
        and event.status == now[event.space].status
        and describes(event.change, was[event.space].status, event.status)
    })
    and (every at in 0..now.size {
      now[at].status == was[at].status or any event in events { event.space == at }
    })
    and every later in 0..events.size {
      every earlier in 0..later { events[earlier].space < events[later].space }
    }
}

pub fn Lot.new(rated_ticks: [Int], take graph: Graph) -> Lot {
  require rated_ticks.size == graph.size()

  spaces = rated_ticks.map(ticks => Space.new(ticks))
  Lot { spaces, graph, samples: List.filled(rated_ticks.size, Sample.unknown) }
}

// Takes up the spaces of a save. Returns false if they're not what this lot's could have become.
pub fn Lot.restore(edit self, take spaces: List<Space>, limits: Limits) -> Bool {
  claim @spaces.size == old @spaces.size
  claim if result {
    @spaces == old spaces and every space in @spaces { space.is_sound(limits) }
  }

  if spaces.size != @spaces.size { return false }
  for at, space in spaces {
    if not space.is_valid(@spaces[at].rated_ticks, limits) { return false }
  }

  @spaces = spaces
  true
}

pub fn Lot.calibrate(edit self, space: Size) fails CalibrationError { @spaces[space].calibrate() }

pub fn Lot.reset(edit self, space: Size) { @spaces[space].reset() }

// Notes a change of `presence`.
pub fn Lot.retune(edit self, before: Limits, after: Limits) {
  claim @spaces.size == old @spaces.size
  claim every at, space in @spaces { space.has_retuned(old @spaces[at], before, after) }

  for edit space in @spaces { space.retune(before, after) }
}

// Takes in one count for each space, and returns an event for each status that changed.
pub fn Lot.update(edit self, counts: [u32?], limits: Limits) -> List<Event> {
  require counts.size == @spaces.size
  proved require every space in @spaces { space.is_sound(limits) }

  claim reports(result, old @spaces, @spaces)
  claim @spaces.size == old @spaces.size

  // The other spaces can only affect a space by the drift that they lend it.
  claim every at, space in @spaces {
    space.follows(old @spaces[at], counts[at], @lent_to(at), limits)
  }

  claim every at, space in @spaces {
    space.rated_ticks == old @spaces[at].rated_ticks
      and if is_broken(counts[at], space.rated_ticks) { space.status is :faulty(_) }
  }

  for at, edit space in @spaces {
    space.observe(counts[at], limits)
    @samples[at] = space.sample(limits)
  }

  lot_drift = weather.across_lot(@samples)
  var events = List<Event>()
  for at, edit space in @spaces {
    // The spaces before this one have had both halves of the scan, and the rest only the first.
    invariant every done in 0..at {
      @spaces[done].follows(old @spaces[done], counts[done], @lent_to(done), limits)
    }

    invariant every later in at..@spaces.size {
      @spaces[later].has_observed(old @spaces[later], counts[later], limits)
    }

    invariant reports(events, old @spaces[..at], @spaces[..at])
    invariant every later in at..@spaces.size { @spaces[later].status == old @spaces[later].status }

    previous = space.status
    space.update(weather.drift_at(at, @samples, @graph, lot_drift), limits)
    if space.status != previous {
      events.push(Event { space: at, change: change(previous, space.status), status: space.status })
    }
  }

  events
}

// Takes the place of `update`, in a scan that's part of a long break or ends it.
pub fn Lot.cross(edit self, counts: [u32?], crossing: Crossing, limits: Limits) -> List<Event> {
  require counts.size == @spaces.size

  claim reports(result, old @spaces, @spaces)
  claim every at, space in @spaces {
    space.has_crossed(old @spaces[at], counts[at], crossing, limits)
      and space.status is :faulty(_)
      and if space.is_interrupted() { crossing is :unfinished }
  }

  var events = List<Event>()
  for at, edit space in @spaces {
    previous = space.status
    space.cross(counts[at], crossing, limits)
    if space.status != previous {
      events.push(Event { space: at, change: :failed, status: space.status })
    }
  }

  events
}

// The drift that a space was given in the last update. Only the claims and the laws use this.
pub fn Lot.lent_to(self, at: Size) -> Ppb? {
  weather.drift_at(at, @samples, @graph, weather.across_lot(@samples))
}

// Names the step between two different statuses.
table change(previous: Status, next: Status) -> Change {
  _                | :faulty(_)       => :failed
  :faulty(_)       | _                => :restored
  _                | :free            => :departed
  _                | :dropped_trailer => :trailer_dropped
  :dropped_trailer | :occupied        => :trailer_collected
  _                | :occupied        => :arrived
}

pub fn Lot.counts(self) -> Counts {
  claim result.free + result.occupied + result.faulty == @spaces.size
  claim result.free == @spaces.count(space => space.status is :free)
  claim result.faulty == @spaces.count(space => space.status is :faulty(_))

  var counts = Counts { free: 0, occupied: 0, faulty: 0 }
  for space in @spaces {
    match space.status {
      :free => counts.free += 1
      :occupied | :dropped_trailer => counts.occupied += 1
      :faulty(_) => counts.faulty += 1
    }
  }

  counts
}
