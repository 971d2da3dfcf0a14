import ../settings { Settings }

// In ppm, for a break of five minutes.
const five_minutes = Limits.new(Settings {}, 5m)

fn weather_in(changes: [Int]) -> Int? {
  in_ppb = changes.map(ppm => ppm * 1_000)
  lot_weather(in_ppb, five_minutes.drift, five_minutes).map(ppb => ppb / 1_000)
}

test weather_in {
  []                                       => none
  [0, 0, 0, 0]                             => none
  [0, 0, 0, 0, 0]                          => 0
  [0, 0, 0, 0, 351]                        => none
  [-350, 0, 350, 0, 0]                     => 0
  [60, 10, 40, 30, 50, 20]                 => 30  // the lower of the middle two
  [-60, -10, -40, -30, -50, -20]           => -40
  [9_000, 0, 0, 0, 0, 0, -9_000]           => 0
  [9_000, 0, 0, 0, 0, 0, -9_000, 9_000]    => none  // five of eight
  [9_000, 0, 0, 0, 0, 0, 0, -9_000, 9_000] => 0     // exactly two thirds
  [1_200, 1_200, 1_200, 1_500, 1_500]      => 1_200
  [1_201, 1_201, 1_201, 1_000, 1_000]      => none
  [-1_201, -1_201, -1_201, -1_000, -1_000] => none
}

fn verdict_in_warming(ppm: Int) -> Verdict {
  verdict(ppm * 1_000, 500_000, five_minutes.drift, five_minutes)
}

test verdict_in_warming {
  -1_551 => :moved
  -1_550 => :unclear
  149    => :unclear
  150    => :agrees
  850    => :agrees
  851    => :unclear
  1_550  => :unclear
  1_551  => :moved
}
