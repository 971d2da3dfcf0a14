// Finds the long breaks in scanning, and decides whether each is bridged.
import bytes { Bytes }
import ../settings { Settings }
import ./bridge { Crossing }
import ./limits { Limits, Ppb }
import ./space { Space }

type Pace = Duration where it > 0s

pub type Timing {
  // The time between the last two scans that had no gap between them.
  pace: Pace = 1s,
}

pub Timing is Bytes

pub fn Timing.new() -> Timing { Timing {} }

// Returns none for a scan that each space takes in by itself. That includes one after a break
// that's too long, which loses every calibration that way.
pub fn Timing.judge(
  edit self,
  spaces: [Space],
  counts: [u32?],
  settings: Settings,
  limits: Limits,
) -> Crossing? {
  require counts.size == spaces.size

  if not limits.is_after_gap() {
    @pace = Pace.of(limits.elapsed) else @pace
    return none
  }

  if limits.has_gap_inside() or not @is_long(spaces, settings, limits) { return none }
  if is_too_long(limits.elapsed, settings) { return none }

  var changes = List<Ppb>()
  for at, space in spaces {
    if space.change(counts[at]) is some(change) { changes.push(change) }
  }

  weather = bridge.lot_weather(changes, limits.drift + limits.slack, limits) else return :lost
  :bridged(weather)
}

// Whether a gap would lose every calibration. No loop lends drift just after one, so doubt goes on
// growing until the last scan before the loops have settled.
fn Timing.is_long(self, spaces: [Space], settings: Settings, limits: Limits) -> Bool {
  least = spaces.filter_map(space => space.doubt()).min() else return false
  settling = Limits.new(settings, (settings.settle_time - 1us).round_down(@pace))
  least + limits.drift + settling.drift > limits.max_doubt
}

// A break may last four fifths of the time for which borrowed drift is trusted.
fn is_too_long(length: Duration, settings: Settings) -> Bool {
  limits = Limits.new(settings, length)
  5 * limits.local_drift > 4 * limits.max_doubt
}
