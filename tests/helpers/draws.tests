// What the generated tests of several subjects draw.
import ./rig { car_ppm, trailer_ppm, truck_ppm }

// How far something is from the least that it may be to the most.
pub type Percent = Int where 0 <= it <= 100

// In ppm a minute, up to the default limit.
pub type Warming = Int where -240 <= it <= 240

// A percentage of the fastest weather, or of some other limit, either way.
pub type Share = Int where -100 <= it <= 100

// One of the twelve spaces of the rig's usual lot.
pub type GridSpace = Int where 0 <= it < 12

pub table Load | ppm: F64 {
  nothing      | 0.0
  car          | car_ppm
  trailer      | trailer_ppm
  truck        | truck_ppm
}
