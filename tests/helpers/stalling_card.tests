// A card that hangs partway through a scan.
import loopdetector/card { Card }
import loopdetector/pavement { Pavement }
import ./rig { Rig, degrees_for }

// What happens while a scan hangs: every loop warms, and some get more metal or less.
pub data Stall { time: Duration, warming_ppm: F64 = 0.0, additions: List<(Size, F64)> = [] }

pub fn Stall.happen(self, edit pavement: Pavement) {
  pavement.pass(@time)
  for edit here in pavement.spaces { here.degrees += degrees_for(@warming_ppm) }
  for (space, ppm) in @additions { pavement.spaces[space].metal_ppm += ppm }
}

type StallingCard { pavement: Pavement, stall: Stall, place: Size, calls: Int = 0 }

fn StallingCard.pass_on(edit self, call: fn(edit Pavement)) {
  if @calls == 0 and @place == 0 { @stall.happen(edit @pavement) }
  call(edit @pavement)
  @calls += 1
  if @calls == @place { @stall.happen(edit @pavement) }
}

StallingCard is Card {
  fn arm(edit self, space: Size, cycles: Int) {
    @pass_on((edit card) => with Card = edit card { Card.arm(space, cycles) })
  }

  fn energize(edit self, spaces: [Size]) {
    @pass_on((edit card) => with Card = edit card { Card.energize(spaces) })
  }

  fn switch_off(edit self) {
    @pass_on((edit card) => with Card = edit card { Card.switch_off() })
  }

  fn wait(edit self, time: Duration) { @pass_on((edit card) => card.pass(time)) }

  fn ticks(self, space: Size) -> u32? {
    with Card = copy @pavement { Card.ticks(space) }
  }

  fn uptime(self) -> Duration { @pavement.time }
}

// A stall comes after any number of a scan's calls that can take time, up to this many.
pub fn last_place(rig: Rig) -> Size { 1 + rig.detector.size() + 4 * rig.detector.groups().size }

// One scan with a stall in it, and the rest of its second.
pub fn scan_through(edit rig: Rig, stall: Stall, place: Size) {
  var card = StallingCard { pavement: rig.pavement, stall, place }
  rig.events.append(with Card = edit card { rig.detector.scan() })
  expect card.calls == last_place(rig) and card.pavement.collisions == 0
  rig.pavement = card.pavement
  rig.pavement.pass(1s - rig.detector.scan_time())
}
