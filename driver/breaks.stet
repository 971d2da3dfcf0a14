// Finds the long breaks in scanning, and decides whether each is bridged.
import bytes { Bytes }
import ../settings { Settings, Wait }
import ./bridge { Crossing }
import ./limits { Limits, Ppb }
import ./space { Space }

type Pace = Duration where it > 0s

pub type Timing {
  // The time between the last two scans that had no gap between them.
  pace: Pace = 1s,
  // If the last scan left a long break unfinished, how long after the last whole scan it started.
  pub readonly unfinished: Wait? = none,
}

pub Timing is Bytes

pub fn Timing.new() -> Timing { Timing {} }

// Every space is faulty while a break is unfinished, and none waits for the end of one that's over.
pub fn Timing.suits(self, space: Space) -> Bool {
  if @unfinished is none { not space.is_interrupted() } else { space.status is :faulty(_) }
}

// Returns none for a scan that each space takes in by itself. That includes one that shows a break
// to be too long from the start, which loses every calibration that way.
pub fn Timing.judge(
  edit self,
  spaces: [Space],
  counts: [u32?],
  settings: Settings,
  elapsed: Wait,
  overrun: Wait,
) -> Crossing? {
  require counts.size == spaces.size

  claim (@unfinished is not none) == (result is some(:unfinished))
  claim if old @unfinished is not none {
    result is not none
  } else if result is not none {
    Limits.new(settings, elapsed, overrun).is_after_gap()
  }

  limits = Limits.new(settings, elapsed, overrun)
  if not limits.is_after_gap() { @pace = Pace.of(elapsed) else @pace }

  earlier = @unfinished.take()
  if earlier is none and not @is_long(spaces, settings, limits) { return none }

  so_far = (earlier else 0s) + elapsed
  length = if limits.has_gap_inside() {
    length_of(so_far, overrun)
  } else {
    length_of(earlier else 0s, elapsed)
  }

  if is_too_long(length, settings) {
    return if earlier is none { none } else { :lost }
  }

  if limits.has_gap_inside() {
    @unfinished = so_far
    return :unfinished
  }

  end_break(spaces, counts, Limits.new(settings, so_far, overrun))
}

// `limits` are for all the time since the last whole scan.
fn end_break(spaces: [Space], counts: [u32?], limits: Limits) -> Crossing {
  var changes = List<Ppb>()
  for at, space in spaces {
    if space.change(counts[at]) is some(change) { changes.push(change) }
  }

  weather = bridge.lot_weather(changes, limits.drift + limits.slack, limits) else return :lost
  :bridged(weather)
}

// The length of a break, from the time before a stalled scan began and the time since. The second
// that led up to that scan is let off, so that a stall is as long inside a scan as between two.
fn length_of(before: Duration, since: Duration) -> Duration { max(before - 1s, 0s) + since }

// Whether a gap would take every loop's doubt past its limit. No loop lends drift just after one,
// so doubt goes on growing until the last scan before the loops have settled.
//
// A loop's `grace` is left out on purpose. It's for the traffic or the missed scan that may follow
// a short break, and a break that needed it just to count as short would leave none for those.
fn Timing.is_long(self, spaces: [Space], settings: Settings, limits: Limits) -> Bool {
  if not limits.is_after_gap() { return false }

  least = spaces.filter_map(space => space.doubt()).min() else return false
  settling = Limits.new(settings, (settings.settle_time - 1us).round_down(@pace))
  least + limits.drift + limits.doubt_to_come() + settling.drift > limits.max_doubt
}

// A break may last four fifths of the time for which borrowed drift is trusted.
fn is_too_long(length: Duration, settings: Settings) -> Bool {
  limits = Limits.new(settings, length)
  5 * limits.local_drift > 4 * limits.max_doubt
}
