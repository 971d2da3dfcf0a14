// A night at a small truck stop, on the simulated pavement. It cools by 30 degrees, which moves
// every loop by more than a trailer does.
import loopdetector { Detector }
import loopdetector/card { Card }
import loopdetector/layout { Layout }
import loopdetector/pavement { Pavement }
import loopdetector/status { Event }

const dusk = 18h
const dawn = 30h

type Happening = truck | trailer | nothing | wire_cut | wire_mended | attendant_checks

// When it happens, counting from midnight on the first day, and in which space.
const script: List<(Duration, Size, Happening)> = [
  (18h + 10m, 0, :truck),
  (18h + 45m, 1, :truck),
  (19h + 30m, 6, :truck),
  (19h + 50m, 6, :trailer),
  (22h + 15m, 4, :truck),
  (23h + 40m, 3, :wire_cut),
  (26h, 3, :wire_mended),
  (26h + 5m, 3, :attendant_checks),
  (28h + 30m, 1, :nothing),
  (29h + 10m, 6, :truck),
  (29h + 25m, 6, :nothing),
]

fn main() {
  layout = Layout.grid(2, 4)
  var pavement = Pavement.new(layout)
  var detector = Detector.new(layout)
  Console.print("{detector.groups().size} scan groups cover the lot in {detector.scan_time()}")

  // The lot opens empty, so the attendant can vouch for every space.
  _ = with Card = edit pavement { detector.scan() }
  for space in 0..detector.size() { detector.calibrate(space) }

  for second in dusk.seconds()..dawn.seconds() {
    now = second * 1s
    for edit space in pavement.spaces { space.degrees -= 30.0 / (dawn - dusk).float_seconds() }
    for (time, space, happening) in script {
      if time == now { act(edit pavement, edit detector, space, happening) }
    }

    pavement.pass(1s - detector.scan_time())
    events = with Card = edit pavement { detector.scan() }
    for event in events { report(now, detector, event) }
  }

  counts = detector.counts()
  Console.print("At dawn: {counts.free} free, {counts.occupied} occupied, {counts.faulty} faulty")
}

fn act(edit pavement: Pavement, edit detector: Detector, space: Size, happening: Happening) {
  edit here = pavement.spaces[space]
  match happening {
    :truck => here.metal_ppm = 6_000.0
    :trailer => here.metal_ppm = 1_200.0
    :nothing => here.metal_ppm = 0.0
    :wire_cut => here.damage = :cut
    :wire_mended => here.damage = none
    :attendant_checks => detector.calibrate(space)
  }
}

fn report(now: Duration, detector: Detector, event: Event) {
  minutes = now.seconds() / 60
  clock = "{(minutes / 60 % 24).zero_pad(2)}:{(minutes % 60).zero_pad(2)}"
  var map = ""
  for space in 0..detector.size() {
    map.add(match detector.status(space) {
      :free => "."
      :occupied => "#"
      :dropped_trailer => "t"
      :faulty(_) => "!"
    })
  }

  reason = if event.status is :faulty(fault) { ", as {fault.meaning}" } else { "" }
  Console.print("{clock}  {map}  space {event.space}: {event.change}{reason}")
}
