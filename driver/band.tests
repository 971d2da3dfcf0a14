import ../settings { Settings }

const each_second = Limits.new(Settings {}, 1s)

fn course_after(ppbs: [Ppb]) -> Course {
  var band = Band.new()
  for reading in ppbs { band.observe(reading, each_second.sway, each_second) }
  band.course
}

// The band is 350 ppm wide, and the weather may add 4 ppm in each scan.
test course_after {
  [354_000]                => :standing
  [354_001]                => :rising
  [-354_000]               => :standing
  [-354_001]               => :falling
  [300_000, 0, 300_000, 0] => :standing
  [200_000, 358_000]       => :standing
  [200_000, 358_001]       => :rising
  [200_000, -154_001]      => :falling
  [6_000_000, 5_700_000]   => :rising
}

test "a crawl that has left the band never seems calm" {
  var band = Band.new()
  step = each(6_000, -6_000)
  for second in 1..=300 {
    band.observe(second * step, each_second.sway, each_second)
    expect (band.calm_for == 0s) == (second > 175)
  }
}
