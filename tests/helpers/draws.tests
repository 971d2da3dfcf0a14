// What the generated tests of several subjects draw.

// How far something is from the least that it may be to the most.
pub type Percent = Int where 0 <= it <= 100

// In ppm a minute, up to the default limit.
pub type Warming = Int where -240 <= it <= 240
