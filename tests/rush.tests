// A rush hour at a generated site. The settings, the noise and each vehicle's size and speed are
// drawn, and six spaces follow their own plans at the same time.
import loopdetector/pavement { Conditions, Damage }
import loopdetector/settings { Settings }
import loopdetector/status { Change, Status }
import ./helpers/draws { Percent }
import ./helpers/rig { Rig }

fn between(least: F64, most: F64, percent: Percent) -> F64 {
  least + (most - least) * F64(percent) / 100.0
}

fn whole(least: Int, most: Int, percent: Percent) -> Int { least + (most - least) * percent / 100 }

data Site {
  presence: Percent,
  truck: Percent,
  heaviest: Percent,
  drift: Percent,
  local_drift: Percent,
  settle_time: Percent,
  trailer_time: Percent,
  gate: Percent,
  clock: Percent,
  noise: Percent,
  is_hurried: Bool,
}

fn Site.settings(self) -> Settings {
  presence = whole(300, 1_500, @presence)
  drift = whole(presence / 10, presence * 6 / 10, @drift)
  Settings {
    clock_hertz: whole(16_000_000, 80_000_000, @clock),
    gate: whole(15, 20, @gate) * 1ms,
    presence,
    truck: whole(presence * 4, presence * 6, @truck),
    drift_per_minute: drift,
    local_drift_per_minute: whole(1, drift / 4, @local_drift),
    settle_time: whole(2, 6, @settle_time) * 1s,
    trailer_time: whole(10, 60, @trailer_time) * 1s,
  }
}

// Up to LIMITS.md's limit for a loop in traffic, less what counting whole ticks adds to it.
fn Site.noise_ppm(self) -> F64 { between(0.0, F64(@settings().presence) / 24.0 - 2.5, @noise) }

fn Site.heaviest_ppm(self) -> F64 {
  between(F64(@settings().truck + @settings().presence), F64(@settings().presence * 10), @heaviest)
}

// How far a vehicle has to be from a limit to be weighed on the right side of it. Five neighbors
// may move along with it, and the start and the end of its own move may each pass for weather.
fn Site.margin(self) -> F64 {
  5.0 * 0.005 * @heaviest_ppm() + 2.0 * @noise_ppm() + F64(@settings().presence) / 3.0
}

// How long a loop has to be steady to be restored, or for a tractor to be recognized.
fn Site.steady_time(self) -> Duration { max(@settings().settle_time * 3, 9s) }

type Kind = nothing | car | truck | trailer

table Outage | damage: Damage {
  cut        | :cut
  shorted    | :shorted
  wet        | :wet
}

type Act = move(Bool, Percent, Percent) | outage(Outage, Percent) | wait(Percent)
type Plan = List<Act> where it.size <= 8

// The two things that can happen next in a space, and how each should be reported.
table next(kind: Kind, choice: Bool) -> (Kind, Change, Status) {
  :nothing | true  => (:truck, :arrived, :occupied)
  :nothing | false => (:car, :arrived, :occupied)
  :truck   | true  => (:trailer, :trailer_dropped, :dropped_trailer)
  :trailer | true  => (:truck, :trailer_collected, :occupied)
  _        | _     => (:nothing, :departed, :free)
}

fn signal(site: Site, kind: Kind, size: Percent) -> F64 {
  Settings { presence, truck, .. } = site.settings()
  weakest = F64(presence) + site.margin()
  match kind {
    :nothing => 0.0
    :car => between(weakest, F64(truck) - site.margin(), size)
    :trailer => between(weakest, F64(truck - presence) - site.margin(), size)
    :truck => between(F64(truck) + site.margin(), site.heaviest_ppm(), size)
  }
}

// What's really in a space for one second. While it's changing, the driver may say `or_else`.
data Second { metal_ppm: F64, damage: Damage? = none, status: Status, or_else: Status? = none }

// The model, which plays one space's plan out.
data Story { seconds: List<Second>, changes: List<Change> = [], kind: Kind = :nothing }

fn Story.at(self, second: Int) -> Second { @seconds[min(second, @seconds.size - 1)] }

fn Story.hold(edit self, second: Second, time: Duration) {
  @seconds.grow_by(time.seconds(), second)
}

fn Story.move(edit self, site: Site, choice: Bool, size: Percent, slowness: Percent) {
  settings = site.settings()
  was = @at(@seconds.size)
  (kind, change, status) = next(@kind, choice)
  metal_ppm = signal(site, kind, size)

  // The slowest move is four times as fast as weather, or takes 90 s.
  longest = (metal_ppm - was.metal_ppm).abs() * 15.0 / F64(settings.drift_per_minute)
  length = whole(1, longest.to_int_clamped(1, 90), slowness)
  for second in 1..=length {
    partway = was.metal_ppm + (metal_ppm - was.metal_ppm) * F64(second) / F64(length)
    @hold(Second { metal_ppm: partway, status, or_else: was.status }, 1s)
  }

  // Noise or a neighbor can start the wait again.
  wait = match kind {
    :truck => site.steady_time()
    :trailer => settings.settle_time * 3 + settings.trailer_time
    else => settings.settle_time * 3
  }

  @hold(Second { metal_ppm, status, or_else: was.status }, wait * 2 + 5s)
  @hold(Second { metal_ppm, status }, 1s)
  @kind = kind
  @changes.push(change)
}

fn Story.outage(edit self, site: Site, damage: Damage, time: Duration) {
  was = @at(@seconds.size)
  fault: Status = :faulty(match damage {
    :cut => :no_signal
    :shorted => :out_of_range
    else => :below_empty
  })

  @hold(Second { ..was, damage, status: fault }, time)
  @hold(Second { ..was, or_else: fault }, site.steady_time() * 2 + 5s)
  @hold(was, 1s)
  @changes.extend([:failed, :restored])
}

fn story_of(site: Site, plan: [Act]) -> Story {
  var story = Story { seconds: [Second { metal_ppm: 0.0, status: :free }] }
  for act in plan {
    match act {
      :move(choice, size, slowness) => story.move(site, choice, size, slowness)
      :outage(outage, length) => story.outage(site, outage.damage, whole(1, 60, length) * 1s)
      :wait(length) => story.hold(story.at(story.seconds.size), whole(1, 200, length) * 1s)
    }
  }

  story
}

// The fourth column stays empty, so that there's always a loop to lend the others its drift.
const busy_spaces = [0, 1, 2, 4, 5, 6]

// The weather is up to seven eighths of its limit, and every third loop differs by its shade.
fn set_weather(edit rig: Rig, settings: Settings, warmth: Percent) {
  fastest = F64(settings.drift_per_minute) * 0.875
  shade = F64(min(settings.local_drift_per_minute, settings.drift_per_minute / 8))
  for space, edit warming in rig.warming {
    warming = between(-fastest, fastest, warmth) - if space % 3 == 1 { shade } else { 0.0 }
  }
}

fn play(site: Site, plans: [Plan], weather: [Percent], seed: u64) {
  settings = site.settings()
  var rig = Rig.new(2, 4, seed, settings, site.noise_ppm())
  if site.is_hurried { rig.scans_per_second = 4 }
  rig.run(1m)
  stories = plans.map(plan => story_of(site, plan))
  for second in 0..(stories.map(story => story.seconds.size).max() else 0) + 120 {
    set_weather(edit rig, settings, weather[second / 100 % weather.size])
    for at, story in stories {
      Second { metal_ppm, damage, .. } = story.at(second)
      edit here = rig.pavement.spaces[busy_spaces[at]]
      here = Conditions { ..here, metal_ppm, damage }
    }

    rig.run(1s)
    for at, story in stories {
      Second { status, or_else, .. } = story.at(second)
      said = rig.detector.status(busy_spaces[at])
      if said != or_else { expect (at, second, said) == (at, second, status) }
    }
  }

  for at, story in stories {
    expect rig.events.filter(event => event.space == busy_spaces[at]).map(event => event.change)
      == story.changes
  }

  expect rig.events.size == stories.sum(story => story.changes.size)
}

test "the driver reports what really happened in a rush, at any site" (
  site: Site,
  plans: [Plan; 6],
  weather: [Percent; 3],
  seed: u64,
) {
  set_time_limit(120s)
  play(site, plans, weather, seed)
}
