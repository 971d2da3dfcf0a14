// Space 1's loop is damaged in ways that still give a count.
import ./rig { Rig, truck_ppm }

// Water lowers the loop by this many ppm a second. The pavement's `wet` is sudden, so this uses its
// temperature, which moves a loop by 60 ppm a degree.
fn flood(edit rig: Rig, rate: Int) { rig.warming[1] = -F64(rate) }

test "a loop that floods gradually under a truck ends up faulty" {
  var rig = Rig.new(1, 3)
  rig.drive(1, truck_ppm)
  rig.run(10m)
  flood(edit rig, 20)
  rig.run(1_000s)
  expect rig.detector.status(1) is :faulty(_)
}
