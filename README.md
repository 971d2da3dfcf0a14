# loopdetector
A driver for the wire loops under a truck stop's parking spaces. It counts the free spaces, and
reports arrivals, departures and dropped trailers. It follows the temperature's drift without
forgetting a truck that has stood still all night, however many others come and go around it.

## Using it
Add the package to your program with `stet add DIR local/loopdetector`. This example runs on the
simulated pavement. For real hardware, provide the six operations of the `Card` port in card.stet.

```stet
import local/loopdetector { Detector }
import local/loopdetector/card { Card }
import local/loopdetector/layout { Layout }
import local/loopdetector/pavement { Pavement }

fn main() {
  layout = Layout.grid(2, 10)
  var pavement = Pavement.new(layout)
  var detector = Detector.new(layout)

  // Calibrate only the spaces that somebody can see are empty. Here that's all of them.
  _ = with Card = edit pavement { detector.scan() }
  for space in 0..detector.size() { detector.calibrate(space) }
  with Card = edit pavement {
    for _ in 0..40 { _ = detector.scan() }  // The loops take three seconds to settle.
  }

  pavement.spaces[7].metal_ppm = 6_000.0  // A truck pulls in.
  events = with Card = edit pavement { detector.scan() }
  for event in events { Console.print("space {event.space}: {event.change}") }
  Console.print("{detector.counts().free} free")
}
```
It prints `space 7: arrived` and `19 free`. demo/main.stet plays a whole night: build it with
`stet build demo/main.stet -o tmp/demo`, and run tmp/demo.

| Call | What it does |
|-|-|
| `Detector.new(layout, settings)` | Plans the scan groups. It fails if the lot can't be measured finely enough within a second. settings.stet explains each setting. |
| `scan()` | Measures every loop, and returns an event for each status that changed. Call it at least once a second. |
| `calibrate(space)` | Says that a space was empty during the last scan. Until then it counts as faulty. |
| `reset(space)` | Discards a space's calibration, as after a repair. |
| `status(space)`, `counts()` | One space's status, and the numbers of free, occupied and faulty spaces. |
| `groups()`, `scan_time()` | The loops that are energized together, and how long a scan waits for the card. |

## How it works
- **Scanning.** The interference graph is colored, and each color is measured at once, by counting
  the clock ticks that a fixed number of each loop's cycles take. A grid takes four groups and 98 ms.
- **Drift.** Weather is slow and vehicles are quick. An empty loop follows its own slow changes.
  An occupied, disturbed or broken loop borrows the drift of its empty neighbors, and a parked
  vehicle's own reading corrects that for its shade. With no empty neighbor, a loop uses its
  own drift, or else the lot's.
- **Speed.** bench/main.stet measured 19 µs of work for a scan of 1,000 spaces, and 23 ms for a
  million, which took 0.9 s and 340 MB to set up. The card's own time is on top of that.

## Other traffic
**The limit.** Other vehicles may together add up to half of `presence` (300 ppm by default) to a
loop, from the next spaces or from the aisle, however often and at whatever speed.

**The rule.** A standing vehicle has only moved once its loop has changed by more than 350 ppm
(seven twelfths of `presence`), on top of what `drift_per_minute` allows in the time that it took.
Anything less is taken for traffic, and the space stays as it was. From then on every step counts,
so that a crawl is followed to its end. The vehicle is standing again after 30 s without such a
change, or up to 90 s if traffic keeps the loop busy.

So a space stays occupied if its vehicle leaves in steps of 300 ppm with minutes between them, or
hardly faster than weather. In steady weather, a 1,200 ppm trailer is seen out if it takes up to
200 s, and a 700 ppm car if it takes up to 80 s. Arrivals don't wait for this rule.

Traffic that changes while a vehicle is itself moving is weighed along with it. Once is harmless to a
vehicle that comes and goes briskly. But when the traffic is near its limit:
- A space can stay occupied, or turn faulty, after its vehicle has gone. That takes such a change
  during two or more of the vehicle's moves, or during a crawl out.
- A signal that has just fallen to under about 700 ppm is taken for a departure, if a neighbor leaves
  before the vehicle is standing again. The errors of a stay's moves add up, so with three or more
  such changes the same could happen to a trailer as it's dropped.

An empty space can also be taken by traffic that keeps coming quickly and going slowly, while the
weather warms fast enough to hide its going. That reads just like a vehicle that comes in steps.

## What's proved
- No two loops that the layout calls adjacent are energized together, and each group is switched off
  before the next is on. This rests on a check of the coloring, which runs on every `Detector.new`.
- Whatever drift it borrows, an occupied space only becomes free when its own loop's reading has
  fallen, or when an attendant resets and calibrates it.
- With no other traffic, a loop under a vehicle that has come to rest is never found empty, however
  far the weather takes it, so long as the drift is within `drift_per_minute`, the noise is within a
  twelfth of `presence`, and the scans keep coming. That's proved of one loop's readings
  (proved.stet). Turning ticks into readings, and settings into thresholds, is only tested.
- A vehicle that's standing, and has been reported, keeps its status through any traffic within the
  limit, any weather within `drift_per_minute` and any borrowed drift. Here the noise has to be within
  a twenty-fourth of `presence`, and every scan has to come in time and give a count. That's proved
  of one space's counts. That a vehicle counts as standing soon after it stops, and the drift that's
  allowed in one scan, are only tested.
- Free, occupied and faulty spaces add up to the size of the lot, and match the spaces' statuses.
- Every scan reads every loop. One that gives no count, or a count that's more than a tenth off
  the one expected of it, is faulty in that same scan. Working out the expected count is only tested.
- A scan asks the card to wait for at most 0.9 s in all.

## What's only tested
That empty spaces are found free and stay so in traffic, that the events are right, the wait for
loops to stop ringing, the borrowing of drift, the other kinds of fault and recovery from them. The
tests compare the driver with what's really on the simulated pavement, through nights, cloudbursts,
outages and generated traffic. It has never run on real loops, so the default thresholds will need
tuning on site.

One loop can't tell everything apart. Damage that exactly mimics a departure looks like one, and
metal that moves as slowly as weather is taken for weather. If a space is ever stuck as occupied,
`reset` and `calibrate` it.
