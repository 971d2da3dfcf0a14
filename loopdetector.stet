// A driver for the wire loops under a truck stop's parking spaces.
//
// Provide the Card port, call `scan` at least once a second, and `calibrate` each space when an
// attendant sees that it's empty.

pub module

import ./card { Card }
import ./driver/breaks { Timing }
import ./driver/bridge { Crossing }
import ./driver/graph { Graph }
import ./driver/limits { Limits }
import ./driver/lot { Lot }
import ./driver/memory { Memory }
import ./driver/scanner { Scanner }
import ./driver/space
import ./layout { Hertz, Layout }
import ./settings { Ppm, Settings, Wait }
import ./status { Counts, Event, Status }

pub type CalibrationError = space.CalibrationError
pub type ResumeError = memory.ResumeError
pub type TooSlow = scanner.TooSlow

pub type SetupError =
  | bad_pair(Size, Size)
  | too_coarse(Size)
  | weak_truck
  | short_settle_time
  | fast_weather
  | fast_local_drift

SetupError is Shown {
  fn text(self) -> Text {
    match self {
      :bad_pair(a, b) => "{a} and {b} aren't two different spaces of the lot"
      :too_coarse(at) => "loop {at} counts too few ticks to resolve `presence`: try a longer gate"
      :weak_truck => "`truck` has to be at least twice `presence`, to leave room for a trailer"
      :short_settle_time => "`settle_time` has to be at least {min_settle_time}"
      :fast_weather => "`drift_per_minute` could pass for a movement within `settle_time`"
      :fast_local_drift => "`local_drift_per_minute` can't be more than `drift_per_minute`"
    }
  }
}

// Noise has to be small beside a movement, so a movement has to change a count by this much.
const ticks_per_movement = 8

// In any less, a loose loop often holds still by chance, and passes for a departure.
const min_settle_time = 2s

// Stands for a time that isn't known, and so may be as long as any.
const any_time = Duration.from_seconds(Int.max_value())

pub type Detector {
  internal readonly settings: Settings,
  internal readonly frequencies: List<Hertz>,
  scanner: Scanner,
  internal readonly lot: Lot,
  internal readonly ticks: List<u32?>,
  // When the last scan started, and how much longer than `scan_time` it took.
  internal readonly last_scan: Duration? = none,
  internal readonly overrun: Wait = 0s,
  // What the last scan made of a long break, if it was part of one.
  internal readonly crossing: Crossing? = none,
  internal readonly timing: Timing = Timing.new(),
  // From resuming until the first scan, the time between that scan and the last one that was saved.
  internal readonly break_time: Wait? = none,
}
  claim @scanner.ring_down == @settings.ring_down and @ticks.size == @lot.spaces.size
  claim @settings.settle_time >= min_settle_time
  claim every each in @lot.spaces { each.is_sound(Limits.new(@settings, 0s)) }
  claim every each in @lot.spaces { @timing.suits(each) }
  claim every pub method {
    @scanner.adjacent == old @scanner.adjacent
      and @settings == Settings { ..old @settings, presence: @settings.presence }
      and @size() == (old self).size()
  }

  claim every pub method except [set_presence] { @settings == old @settings }

  // Only a scan changes a status, so no change goes without its event.
  claim every pub method except [scan] {
    every at in 0..@size() { @status(at) == (old self).status(at) }
  }

  // A loop that has sunk has no calibration, and can't be given one until it's reset.
  claim every pub method except [reset] {
    every at, each in old @lot.spaces {
      if each.has_sunk {
        @lot.spaces[at].has_sunk and @lot.spaces[at].tracker() is none
      }
    }
  }

// Plans the scan, without touching the card. Every space is faulty until it's calibrated.
pub fn Detector.new(layout: Layout, settings: Settings = Settings {}) -> Detector
    fails SetupError | TooSlow {
  claim if succeeds {
    result.scanner.adjacent == layout.adjacent
      and result.settings == settings
      and result.size() == layout.size()
  }

  claim if succeeds {
    every each in result.lot.spaces { each.status is :faulty(_) and each.tracker() is none }
  }

  if layout.bad_pair() is some((a, b)) { fail SetupError.bad_pair(a, b) }

  rated_ticks = layout.frequencies.map(frequency => scanner.rated_ticks(frequency, settings))
  check_settings(settings, rated_ticks)

  graph = Graph.new(layout)
  Detector {
    settings,
    frequencies: layout.frequencies,
    scanner: Scanner.new(layout, graph, settings),
    lot: Lot.new(rated_ticks, graph),
    ticks: List.filled(layout.size(), none),
  }
}

fn check_settings(settings: Settings, rated_ticks: [Int]) fails SetupError {
  if settings.truck < 2 * settings.presence { fail SetupError.weak_truck }
  if settings.settle_time < min_settle_time { fail SetupError.short_settle_time }

  // With a scan each second, this is the longest that settling takes.
  settling = Limits.new(settings, settings.settle_time + 1s)
  if settling.is_after_gap() { fail SetupError.fast_weather }
  if settings.local_drift_per_minute > settings.drift_per_minute {
    fail SetupError.fast_local_drift
  }

  too_few =
    rated_ticks.find_where(ticks => ticks * settling.stillness / 1_000_000_000 < ticks_per_movement)
  if too_few is some(at) { fail SetupError.too_coarse(at) }
}

// Changes `presence` from the next scan on, and keeps every calibration. It refuses what `new`
// would. A save that's made after this can only be resumed with the new value.
pub fn Detector.set_presence(edit self, presence: Ppm) fails SetupError uses nothing {
  claim if succeeds { @settings.presence == presence }
  claim if fails or presence == old @settings.presence { identical(self, old self) }

  // Each space keeps its calibration, and whatever is taken to be standing there.
  claim every at, each in @lot.spaces {
    each.reads_like(old @lot.spaces[at])
      and each.tracker()?.contents == (old @lot.spaces[at]).tracker()?.contents
  }

  claim every at, each in @lot.spaces {
    @settings == old @settings
      or each.has_retuned(
        old @lot.spaces[at],
        Limits.new(old @settings, 0s),
        Limits.new(@settings, 0s),
      )
  }

  if presence == @settings.presence { return }

  changed = Settings { ..@settings, presence }
  check_settings(changed, @lot.spaces.map(each => each.rated_ticks))
  @lot.retune(Limits.new(@settings, 0s), Limits.new(changed, 0s))
  @settings = changed
}

// Returns all that the detector remembers, for the caller to store and give to `resume`.
pub fn Detector.save(self) -> List<u8> {
  Memory {
    settings: @settings,
    frequencies: @frequencies,
    graph: @lot.graph,
    spaces: @lot.spaces,
    timing: @timing,
  }.encode()
}

// Makes a detector that goes on as the saved one would after a stall. `break_time` runs from the
// start of the last scan before the save to the start of the next scan, by the caller's own clock.
// One that's unknown or negative is too long, so the next scan loses every calibration.
pub fn Detector.resume(
  layout: Layout,
  settings: Settings,
  saved: [u8],
  break_time: Duration?,
) -> Detector fails ResumeError | SetupError | TooSlow {
  var detector = Detector.new(layout, settings)
  remembered = Memory.decode(saved)
  if remembered.frequencies != layout.frequencies or remembered.graph != detector.lot.graph {
    fail ResumeError.other_layout
  }

  if remembered.settings != settings { fail ResumeError.other_settings }

  // A checksum only catches accidents, and other damage mustn't make a later scan panic either.
  if not remembered.spaces.all(each => remembered.timing.suits(each))
      or not detector.lot.restore(take remembered.spaces, Limits.new(settings, 0s)) {
    fail ResumeError.damaged
  }

  detector.timing = remembered.timing
  detector.break_time = if break_time is some(time) and time >= 0s { time } else { any_time }
  detector
}

// Measures every loop, and returns an event for each space whose status changed.
pub fn Detector.scan(edit self) -> List<Event> uses Card {
  // Loops that interfere are never energized together, and each group is off before the next is on.
  claim before Card.energize(spaces) { scanner.are_apart(spaces, old @scanner.adjacent) }
  claim before Card.energize(_) { Card.switch_off.calls.size == Card.energize.calls.size + 1 }

  // A group has stopped ringing before the next is on. The second claim puts that wait in order.
  claim before Card.energize(_) { scanner.has_rung_down(old @settings.ring_down) }
  claim before Card.switch_off() { Card.wait.calls.size == 2 * Card.energize.calls.size }

  // A scan leaves a tenth of its second for work.
  claim Card.wait.calls.sum(call => call.args.time.micros()) <= 900_000

  // Each change of status is reported once, by its right name, and nothing else is.
  claim lot.reports(result, old @lot.spaces, @lot.spaces)

  // Every loop is read, and a broken one is never counted as free.
  claim every at in 0..@ticks.size {
    any Card.ticks(asked) returned count { asked == at and @ticks[at] == count }
  }

  claim every at, each in @lot.spaces {
    if space.is_broken(@ticks[at], each.rated_ticks) { each.status is :faulty(_) }
  }

  // Nor is a space that nobody has calibrated, and a scan never calibrates one by itself.
  claim every at, each in @lot.spaces {
    if old @lot.spaces[at].tracker() is none {
      each.tracker() is none and each.status is :faulty(_)
    }
  }

  // The card's clock is read before the first loop is measured, and after the last.
  claim Card.uptime.calls.size == 2
  claim before Card.switch_off() { Card.uptime.calls.size == 1 }
  claim @last_scan is some(start)
    and Card.uptime.calls[0].result == start
    and last Card.uptime returned end
    and @overrun == max(time_since(start, end) - @scan_time(), 0s)

  // Each space goes by its own count and the card's clock, and by the drift that it's lent or what
  // the lot makes of a long break.
  claim @last_scan is some(now) and every at, each in @lot.spaces {
    each.is_after(
      old @lot.spaces[at],
      @ticks[at],
      @lot.lent_to(at),
      @crossing,
      Limits.new(@settings, (old self).time_until(now), @overrun),
    )
  }

  now = Card.uptime()
  elapsed = @time_until(now)
  @last_scan = now
  @break_time = none
  @scanner.measure(edit @ticks)
  @overrun = max(time_since(now, Card.uptime()) - @scan_time(), 0s)
  limits = Limits.new(@settings, elapsed, @overrun)
  @crossing = @timing.judge(@lot.spaces, @ticks, @settings, elapsed, @overrun)
  events = match @crossing {
    none => @lot.update(@ticks, limits)
    some(crossing) => @lot.cross(@ticks, crossing, limits)
  }

  prove every at, each in @lot.spaces {
    each.is_after(old @lot.spaces[at], @ticks[at], @lot.lent_to(at), @crossing, limits)
      and each.is_sound(Limits.new(@settings, 0s))
      and @timing.suits(each)
      and (each.has_sunk or not old @lot.spaces[at].has_sunk)
      and if old @lot.spaces[at].tracker() is none {
        each.tracker() is none and each.status is :faulty(_)
      }
  } by {
    spec was = old @lot.spaces[at]
    if @crossing is some(crossing) {
      space.crosses_soundly(was, each, @ticks[at], crossing, @settings, elapsed, @overrun)
    } else {
      space.stays_sound(was, each, @ticks[at], @lot.lent_to(at), @settings, elapsed, @overrun)
    }
  }

  events
}

// The time from the start of the last scan to the start of one that the card's clock puts at `now`.
internal fn Detector.time_until(self, now: Duration) -> Wait {
  @break_time else time_since(@last_scan else now, now)
}

// If the card's clock has gone back, the card has restarted, and may have been off for any time.
fn time_since(earlier: Duration, now: Duration) -> Duration {
  claim if 0s <= earlier <= now { result.micros() == now.micros() - earlier.micros() }
  claim if now < earlier { result >= 100_000h }

  if now >= earlier { now - earlier } else { any_time }
}

// Says that a space was empty during the last scan. It becomes free once its loop has settled.
pub fn Detector.calibrate(edit self, at: Size) fails CalibrationError {
  require at < @size()

  // It only ever changes a space that has no calibration, so it can't free a parked truck's.
  claim every other, each in old @lot.spaces {
    if other != at or each.tracker() is not none { @lot.spaces[other] == each }
  }

  spec was = old @lot.spaces[at]
  claim succeeds == (was.tracker() is none and not was.has_sunk and was.count() is not none)

  @lot.calibrate(at)
}

// Discards a space's calibration, as after a repair. It's faulty from the next scan on.
pub fn Detector.reset(edit self, at: Size) {
  require at < @size()

  claim every other, each in @lot.spaces {
    if other == at {
      each.tracker() is none and not each.has_sunk
    } else {
      each == old @lot.spaces[other]
    }
  }

  @lot.reset(at)
}

pub fn Detector.size(self) -> Size { @lot.spaces.size }

// A space's status as of the last scan.
pub fn Detector.status(self, at: Size) -> Status {
  require at < @size()

  @lot.spaces[at].status
}

pub fn Detector.counts(self) -> Counts {
  claim result.free + result.occupied + result.faulty == @size()
  claim result.free == @lot.spaces.count(each => each.status is :free)
  claim result.faulty == @lot.spaces.count(each => each.status is :faulty(_))

  @lot.counts()
}

// The sets of loops that are energized together, in the order that they're scanned.
pub fn Detector.groups(self) -> [List<Size>] { @scanner.groups }

// How long one scan waits for the card.
pub fn Detector.scan_time(self) -> Duration { @scanner.time() }
