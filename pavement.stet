// A simulated lot with its detector card, for demos and tests. Its time passes only when asked to.

pub module

import random
import ./card { Card }
import ./layout { Layout }

const ppm_per_degree = 60.0

// The share of the metal above a loop that each adjacent loop also senses.
const spill = 0.005

// How far a loop is pulled by an adjacent one that's oscillating.
const crosstalk_ppm = 900.0

// How long a loop goes on oscillating after it's switched off.
const ring_time = 1ms

// A cut loop doesn't oscillate, a shorted one runs far too fast, a wet one runs a little slow, and
// a loose one jumps about.
pub type Damage = cut | shorted | wet | loose

// What the world is doing to one loop.
pub data Conditions {
  degrees: F64 = 0.0,    // how much warmer it is than when its frequency was rated, in Celsius
  metal_ppm: F64 = 0.0,  // how far the metal above it raises its frequency
  damage: Damage? = none,
}

type Loop {
  hertz: F64,
  neighbors: List<Size> = [],
  cycles: Int = 0,
  ticks: u32? = none,
  is_on: Bool = false,
  rings_until: Duration = 0s,
}

pub type Pavement {
  pub spaces: List<Conditions>,
  // How far noise can take each reading, either way.
  pub noise_ppm: F64 = 10.0,
  pub readonly time: Duration = 0s,
  // How often a loop has been energized while an adjacent one was oscillating.
  pub readonly collisions: Int = 0,
  clock_hertz: F64,
  loops: List<Loop>,
  // Each loop that's on, and when it will have completed its cycles.
  running: List<Measurement> = [],
  rng: random.Rng,
}

data Measurement { space: Size, ticks: u32?, ends: Duration }

pub fn Pavement.new(layout: Layout, seed: u64 = 0, clock_hertz: Int = 16_000_000) -> Pavement {
  require layout.bad_pair() is none

  var loops = layout.frequencies.map(hertz => Loop { hertz: F64(hertz) })
  for (a, b) in layout.adjacent {
    loops[a].neighbors.push_unique(b)
    loops[b].neighbors.push_unique(a)
  }

  spaces = List.filled(layout.size(), Conditions {})
  Pavement { spaces, clock_hertz: F64(clock_hertz), loops, rng: random.new(seed) }
}

// Lets time go by, as it does between two scans.
pub fn Pavement.pass(edit self, time: Duration) {
  require time >= 0s

  @time += time
}

pub fn Pavement.is_energized(self) -> Bool { not @running.is_empty() }

// How far a loop's frequency is from its rating, or none if it doesn't oscillate.
fn Pavement.shift_ppm(edit self, space: Size) -> F64? {
  here = @spaces[space]
  var ppm = here.degrees * ppm_per_degree + here.metal_ppm + (2.0 * @rng.float() - 1.0) * @noise_ppm
  for neighbor in @loops[space].neighbors {
    ppm += @spaces[neighbor].metal_ppm * spill
    if @loops[neighbor].is_on or @time < @loops[neighbor].rings_until {
      ppm += crosstalk_ppm
      @collisions += 1
    }
  }

  damage = here.damage else return ppm
  match damage {
    :cut => none
    :shorted => ppm + 400_000.0
    :wet => ppm - 20_000.0
    :loose => ppm + (2.0 * @rng.float() - 1.0) * 5_000.0
  }
}

fn Pavement.start_measurement(edit self, space: Size) -> Measurement {
  ppm = @shift_ppm(space) else return Measurement { space, ticks: none, ends: @time }
  seconds = F64(@loops[space].cycles) / (@loops[space].hertz * (1.0 + ppm / 1e6))
  length = Duration.from_float_seconds(seconds) else panic("conditions have to be finite")
  ticks = (seconds * @clock_hertz).floor().to_int() else panic("conditions have to be finite")
  Measurement { space, ticks: u32.of(ticks), ends: @time + length }
}

pub Pavement is Card {
  fn arm(edit self, space: Size, cycles: Int) {
    @loops[space].cycles = cycles
    @loops[space].ticks = none
  }

  fn energize(edit self, spaces: [Size]) {
    for space in spaces { @loops[space].is_on = true }
    for space in spaces {
      measurement = @start_measurement(space)
      @running.push(measurement)
    }
  }

  fn switch_off(edit self) {
    for Measurement { space, ticks, ends } in @running {
      edit stopped = @loops[space]
      stopped.is_on = false
      stopped.rings_until = @time + ring_time
      if ends <= @time { stopped.ticks = ticks }
    }

    @running.clear()
  }

  fn wait(edit self, time: Duration) { @pass(time) }

  fn ticks(self, space: Size) -> u32? { @loops[space].ticks }

  fn uptime(self) -> Duration { @time }
}
