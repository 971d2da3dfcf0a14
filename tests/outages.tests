// Space 1's loop is cut for minutes, and has only its neighbors to tell it of the weather.
import ./rig { Rig }

fn cut(edit rig: Rig) { rig.pavement.spaces[1].damage = :cut }

fn mend(edit rig: Rig) {
  rig.pavement.spaces[1].damage = none
  rig.run(15s)
}

test "an empty space is free after an outage in which it cooled and a neighbor came" {
  var rig = Rig.new(1, 3)
  rig.run(1m)
  cut(edit rig)
  rig.warming.fill(-2.0)
  rig.run(310s)
  rig.warming.fill(0.0)
  rig.add_metal([(1, 300.0)], 5s)
  mend(edit rig)
  expect rig.detector.status(1) == :free
}
