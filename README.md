# loopdetector
This package counts the free spaces at a truck stop. It's a driver for the wire loops under the
parking spaces, and reports each arrival, departure and dropped trailer. It follows the temperature
without forgetting a truck that has stood still all night, however many others come and go around
it. It keeps its count through a restart or a power cut of up to 8 minutes.

It has only ever run on a simulated pavement, so its default thresholds will need tuning on site.
Every number on this page is for those defaults. [LIMITS.md](LIMITS.md) lists what the driver can
get wrong.

## Counting free spaces
Add the package to your program with `stet add DIR local/loopdetector`. Then describe the lot,
calibrate each space while it's empty, and call `scan` at least once a second.

```stet
import local/loopdetector { Detector }
import local/loopdetector/card { Card }
import local/loopdetector/layout { Layout }
import local/loopdetector/pavement { Pavement }

fn main() {
  layout = Layout.grid(2, 10)
  var pavement = Pavement.new(layout)
  var detector = Detector.new(layout)

  // Calibrate only the spaces that somebody can see are empty. Here that's all of them.
  _ = with Card = edit pavement { detector.scan() }
  for space in 0..detector.size() { detector.calibrate(space) }
  with Card = edit pavement {
    for _ in 0..40 { _ = detector.scan() }  // The loops take three seconds to settle.
  }

  pavement.spaces[7].metal_ppm = 6_000.0  // A truck pulls in.
  events = with Card = edit pavement { detector.scan() }
  for event in events { Console.print("space {event.space}: {event.change}") }
  Console.print("{detector.counts().free} free")
}
```
It prints `space 7: arrived` and `19 free`.

That example runs on the simulated pavement. For real hardware, provide the six operations of the
`Card` port in card.stet. If your lot isn't a grid, give a `Layout` its own list of adjacent pairs,
which says both which loops interfere and which share their weather. To watch a whole night, build
the demo with `stet build demo/main.stet -o tmp/demo`, and run tmp/demo.

| Call | What it does |
|-|-|
| `Detector.new(layout, settings)` | It plans the scan. It fails if the lot can't be measured finely enough within a second, or if the settings can't work, as with a `settle_time` under 2 s. settings.stet explains each setting. |
| `scan()` | It measures every loop, and returns an event for each status that changed. |
| `counts()` | It returns the numbers of free, occupied and faulty spaces. A dropped trailer counts as occupied. |
| `status(space)` | It says whether one space is `free`, `occupied`, a `dropped_trailer` or `faulty`. |
| `calibrate(space)` | It tells the driver that a space was empty during the last scan. It refuses a space that's calibrated already. |
| `reset(space)` | It discards a space's calibration, as after a repair. |
| `save()` | It returns the detector's memory as bytes for you to store, and changes nothing. |
| `Detector.resume(layout, settings, saved, break_time)` | It makes a detector from a save. It fails as `damaged`, `other_format`, `other_layout` or `other_settings`, or as `new` would. |
| `set_presence(presence)` | It changes the sensitivity, and keeps the calibrations. It fails as `new` would, and then changes nothing. |
| `groups()`, `scan_time()` | These return the loops that are energized together, and how long a scan waits for the card. |

## What an attendant should do
A space that the driver can't vouch for is `faulty`, and is never counted as free. It gives a
`failed` event, and later a `restored` one with its new status. **Only calibrate a space that you
can see is empty,** since one reading can't tell a truck from a loop that runs a little fast.

| Fault | What it means | What to do |
|-|-|-|
| `uncalibrated` | Nobody has confirmed what the space reads when it's empty, or the driver has lost track of that. Every space starts this way unless it's resumed from a save. | Wait until it's empty, and `calibrate` it. |
| `no_signal` | The loop doesn't oscillate, as when its wire is cut. | Have the loop and its wiring repaired. |
| `out_of_range` | The loop is more than a tenth off its rated frequency, as when it's shorted. | Check its frequency in the layout, and have it repaired if that's right. |
| `below_empty` | The loop reads 600 ppm lower than an empty one should. It may be wet, or it may have been calibrated under a vehicle that has now left. | If the loop is damaged, have it repaired. Otherwise `reset` and `calibrate` it while it's empty. |
| `sunk` | The loop has fallen further than weather could take it, as when it slowly floods. This never clears by itself. | Have it repaired, and then `reset` and `calibrate` it while it's empty. |
| `coming_back` | Scanning has had a long break. | Do nothing. The space comes back once its loop has been steady for 9 s. |

A loop that's mended comes back by itself once it has been steady for 9 s. But if it was broken for
over 10 minutes, or for over 75 s with no other loop to tell it the weather, it comes back
`uncalibrated`.

**If an empty space is stuck** as occupied or as a dropped trailer, `reset` and `calibrate` it. The
driver gives no warning of this, so compare the count with the lot now and then. If a space is free
with a vehicle on it, `reset` it at once, and `calibrate` it when the vehicle has gone.

## How it works
Metal above a loop raises its frequency by a *signal*, which is measured in parts per million (ppm).
In the simulation a truck gives 6,000 ppm, a trailer 1,200 and a car 900. A degree of warmth gives
60.

- **Scanning.** Adjacent loops disturb each other, so the driver colors the graph of them, and
  measures one color at a time. It counts the clock ticks that a fixed number of each loop's cycles
  take. A grid takes four groups and 98 ms.
- **Weather.** The driver keeps a *baseline* for each loop, which is what it would read if it were
  empty. Weather is slow, at up to 240 ppm a minute, and vehicles are quick. So an empty loop
  follows its own slow changes, which are its *drift*. An occupied, disturbed or broken loop borrows
  the drift of its empty neighbors, and a parked vehicle's own reading corrects that for its shade.
  With no empty neighbor, a loop uses its own drift, or else its occupied neighbors', or else the
  lot's.
- **Vehicles.** A space is taken in the first scan with a signal of 600 ppm, which is the setting
  `presence`. It's free again once the signal is under 400 ppm and has been still for 3 s. A truck's
  strong signal that falls to a weak one for 30 s is a dropped trailer, until a tractor has stood
  there for 9 s. A weak signal that was never a truck's, such as a car's, is just occupied.
- **Traffic.** Other vehicles may add up to 300 ppm to a loop, from the next spaces or from the
  aisle. A change that small never moves a standing vehicle.
- **Interruptions.** An *outage* is a time in which one loop gives no good reading. A *break* is one
  in which the whole lot isn't scanned, because the program restarts or because it *stalls*, between
  scans or inside one. Each loop carries on by itself after a break of up to 73 s. A longer one, of
  up to 8 minutes, is *bridged* if most loops changed alike, since that shows what the weather did.

## Saving and resuming
Save the detector as it runs, so that a restart doesn't need an attendant to see every space empty.

```stet
import local/loopdetector { Detector }
import local/loopdetector/card { Card }
import local/loopdetector/layout { Layout }
import local/loopdetector/pavement { Pavement }
import local/loopdetector/settings { Settings }

// Scans for 15 s, and returns the card's time at the start of the last scan.
fn scan_a_while(edit detector: Detector, edit pavement: Pavement) -> Duration {
  var started = pavement.time
  for _ in 0..15 {
    pavement.pass(1s - detector.scan_time())
    started = pavement.time
    _ = with Card = edit pavement { detector.scan() }
  }

  started
}

fn main() {
  layout = Layout.grid(2, 10)
  var pavement = Pavement.new(layout)
  var detector = Detector.new(layout)
  _ = scan_a_while(edit detector, edit pavement)
  for space in 0..detector.size() { detector.calibrate(space) }
  pavement.spaces[7].metal_ppm = 6_000.0

  // Store these two together. On real hardware, take the time from a clock that survives a power cut.
  last_scan = scan_a_while(edit detector, edit pavement)
  saved = detector.save()

  // The power is off for five minutes, and a second truck pulls in.
  pavement.pass(5m)
  pavement.spaces[8].metal_ppm = 6_000.0

  // The break ends when the next scan starts, so scan straight away.
  detector = Detector.resume(layout, Settings {}, saved, pavement.time - last_scan) catch e {
    Log.line("every space has to be calibrated again: {e}")
    Detector.new(layout)
  }

  _ = with Card = edit pavement { detector.scan() }
  Console.print("space 7: {detector.status(7)}")
  _ = scan_a_while(edit detector, edit pavement)
  Console.print("{detector.counts().free} free")
}
```
It prints `space 7: faulty(coming_back)` and `18 free`.

The break runs from the start of the last scan before the save to the start of the first scan after
resuming, by your own clock. The card's clock may show anything by then. The detector has the saved
statuses, and goes on as the saved one would after a stall of that length. If you don't know the
break, pass `none`, which loses every calibration. Don't guess, since too short a break can make
weather pass for a departure.

**Save** after each scan that returns events, after `calibrate`, `reset` or `set_presence`, before a
planned stop, and otherwise every 10 s or so. A save's age is part of the break, so one that's
3 minutes old leaves only 5 for the power cut. Replace the stored save in one step, as `io.save`
does, since half a save is refused.

But after a long break, **keep the earlier save until the spaces have come back**, which is when
none is `coming_back`. A space that's coming back isn't counted in the next break, so with a save
from those seconds, a second long power cut loses every calibration. Keep the earlier save's time
too: the break then runs from that, through both cuts. If one unsteady loop holds out, save once the
rest are back.

## Changing the sensitivity
Call `set_presence` between any two scans, as often as you like. It doesn't touch the card, and no
status changes until the next scan. Any vehicle that comes after that is judged by the new value,
and those that are there already are kept, so judge a value by the ones that come.

```stet
import local/loopdetector { Detector }
import local/loopdetector/layout { Layout }
import local/loopdetector/settings { Settings }

fn main() {
  layout = Layout.grid(2, 10)
  var settings = Settings {}
  var detector = Detector.new(layout, settings)

  for presence in [400, 140] {
    detector.set_presence(presence) catch e {
      Console.print("{presence} is refused: {e}")
      continue
    }

    settings.presence = presence
  }

  // Store the value with the save, which is only resumed with that value.
  saved = detector.save()
  detector = Detector.resume(layout, settings, saved, 1s)
  Console.print("{detector.size()} spaces are resumed at {settings.presence}")
}
```
It prints that 140 is refused, as too fine for the loops, and that 20 spaces are resumed at 400.

**Store the value with each save,** and save after a change. Under any other value a save is refused
as `other_settings`, so a program that starts again from its old settings loses the lot. If you're
keeping an earlier save while spaces come back, keep its value too.

A lower value, or *cut*, tolerates less traffic and shorter breaks. Cut in steps of no more than
half, a few minutes apart, and `reset` and `calibrate` any space that a cut leaves faulty. A *raise*
can leave a vehicle *faint*, which is under two thirds of the new value, and the driver then watches
for its going by the old one. Read [the limits of a change](LIMITS.md#changes-of-presence) before
you make one on site.

## What's proved
In short, loops that interfere are never energized together, the counts add up, and a loop whose
count is missing or out of range is never free. A vehicle that stands still is kept, within the
limits that each law below gives. Nothing proves that a vehicle is seen to leave. All of this holds
for any settings.

### Of every call
These claims are in loopdetector.stet.
- No two loops that the layout calls adjacent are energized together. This rests on a check of the
  coloring, which runs on every `Detector.new`.
- Each group is switched off, and the card is asked to wait for `ring_down`, before the next is on.
  A scan asks it to wait for at most 0.9 s in all. The time that the work takes is only measured.
- Free, occupied and faulty spaces add up to the size of the lot, and match the spaces' statuses.
- Only a scan changes a status. It returns one event for each space whose status changed, with the
  right name for that change, and no other events.
- Every scan reads every loop. One that gives no count, or a count that's more than a tenth off the
  one expected of it, is faulty in that same scan. Working out the expected count is only tested,
  and so is arming and energizing each loop before it's read.
- A space is faulty until it's calibrated, and `calibrate` leaves a calibrated space alone. A loop
  that has sunk can't be calibrated until it's reset.
- `set_presence` changes no other setting, and nothing else changes any. The call never uses the
  card, and discards no calibration or vehicle, though the scans after it may. If it's refused, or
  the value is already in force, it changes nothing at all. That it refuses just what `new` does is
  only tested.
- No bytes cause a panic as a save is read and its spaces are tested. If `resume` accepts them, the
  rules above hold of that detector too. That it scans by the layout and settings that you passed is
  only tested.

### Of a restart
The law `restart` says that a save is only resumed if you pass the settings and frequencies that it
was made with. All that's known of each space, and which are its neighbors, is then as it was saved.
That it's refused for other adjacent pairs, and accepted when everything matches, is only tested.

### Of one space, through any series of scans
These laws are in laws/. Each is about the real `Detector.scan`, with any card, and the other loops
may read anything. They use these words:
- A vehicle has *stopped* once the driver has counted it and its loop has then settled, which takes
  3 s, or 10 s in busy traffic. It's *standing* once its move is over, 30 to 90 s after it last
  moved. It's *parked* once it has also been recognized as a car, a truck or a trailer.
- *Weather* is anything within `drift_per_minute`, however far it goes. *Traffic* is up to 300 ppm.
- A scan's *overrun* is how much longer than planned it takes, and the loop may be read at any
  moment of that. A scan is *in time* if it's within 25 s of the last, and overruns by no more than
  that.
- A loop is *broken* if its count is missing or more than a tenth off. One that's only loose may not
  be.

Unless a law needs its scans in time, it covers stalls and long breaks, whatever the lot's weather
is taken to be, and may start with the first scan after resuming. No law runs through a `reset` or a
`calibrate`, and only `stand_through_changes` runs through `set_presence`. The others can start
again after a change, unless the table says otherwise. But after a raise, those marked † leave out a
faint vehicle, and one whose move was under way at the raise and isn't yet over. If such a truck has
stopped, `stand_through_a_long_break` proves that it's kept from a long break on. Otherwise that's
only tested.

| Law | What it says | Where it stops |
|-|-|-|
| `keep_until_it_falls` | A free space that's then taken is never free again unless its own loop falls. Borrowed drift, stalls and broken counts make no difference. | A fall is a reading that's over 100 ppm below an earlier one, or at all below the one that it started from. So this leaves out cooling. |
| `stand_all_night` | With no other traffic, a vehicle that has stopped is never found gone or faulty, in any weather and with any borrowed drift. That includes a remainder weaker than `presence`, from the scan in which it stops. A car or a truck doesn't become a trailer, and a trailer isn't collected. | Noise is within 50 ppm, and every scan comes in time with a count, read within 25 s of the last. Until its move is over, a truck has to have been weighed at 3,000 ppm or more, and a trailer at under 2,400. Under a faint vehicle, noise also has to be within half of its old band. |
| `come_to_rest` † | A vehicle that keeps still, in traffic, is parked within 3 minutes in steady weather, or 4.5 in weather at half the limit. If scans overrun, add up to twice the longest overrun, or three times in that weather. The next two laws start from there. | It supposes that the space stays occupied meanwhile, which is only proved with no traffic. It gives no time for weather that stays right at the limit, and takes longer for a vehicle that keeps a wider band after a cut. Noise and scans are as in the next law. |
| `stand_in_traffic` † | A parked vehicle keeps its status through any traffic within the limit, any weather and any borrowed drift. | Noise is within 25 ppm, and every scan comes in time with a count. |
| `stand_through_outages` † | In the same traffic and noise, with any missed counts, stalls between or inside scans, and borrowed drift, a parked vehicle's space is only ever faulty or as it was. | The calibration may be lost. |
| `stand_through_a_long_break` | A vehicle that has stopped before a long break never has its space freed, then or later, while it keeps still. | Traffic and noise are as above. The calibration may be lost. It's for a break that the driver tries to bridge, so not one of over 8 minutes. After a raise, it covers any vehicle that was weighed at 3,000 ppm or more. It leaves out a weaker one that's faint, or could be once its move is over. |
| `stand_through_changes` | A standing vehicle is never freed by any series of changes, with any outages, breaks and borrowed drift. | It has to be standing before the first change, and not just stopped. Traffic and noise stay within the limits of the value from before the changes. The calibration may be lost. |
| `a_new_vehicle_goes_by_the_new_value` | No space is free while the driver sees a signal of the `presence` in force. A vehicle that takes an empty space keeps none of an earlier value's limits. | The signal is measured from the driver's own idea of empty, which isn't proved right. It can include something that was too weak to count, and then a vehicle that's strong enough can be missed. |
| `a_sudden_vehicle_is_counted` | If a free loop has been still for 9 s, and its count then rises by 600 ppm in one scan, the space is taken or faulty in that scan, whatever the baseline was. | "Still" is by the driver's own timer. That the vehicle is then weighed rightly and seen to leave is only tested, and so is its coming in a long break. |
| `a_broken_count_moves_no_vehicle` | Nothing is taken to have come or gone in a scan whose count is missing or out of range. | It says nothing of the scans that follow. |
| `stay_faulty` | A loop is faulty as soon as it's broken or reads 600 ppm below empty. It stays so until it has given good counts for 9 s, with no jump of more than traffic and weather could make. | The 9 s run from the end of a scan that stalled, but on a card that's always slow, from the start. "Empty" is the driver's own baseline. Apart from that, a free loop is proved faulty if it drops by 1,300 ppm in one scan, other than the first after a change. The next law covers one that sinks gradually. |
| `never_free_far_below` | After any scan in which a space is free, it's never free with its loop 1,800 ppm below that reading, on top of the weather since. Vehicles, outages, stalls and borrowed drift make no difference. | The weather since includes the later scan's overrun. That the space is then `sunk` is only tested. |
| `never_sink_in_weather` | From its calibration on, an empty loop is never taken for sunk in any weather, traffic, outages or stalls. | Noise is within 25 ppm. It ends at the first change of `presence`, and doesn't start again until the space is next calibrated. With vehicles coming and going on it, this is only tested. |
| `stay_taken` | Once a taken space's loop jumps by more than traffic and weather could make it, the space isn't free until the loop has been steady for 2 s. | The 2 s are timed as in `stay_faulty`. A loose loop can be that steady by chance, as LIMITS.md says. |

## What's only tested
The tests compare the driver with what's really on the simulated pavement, through nights,
cloudbursts, outages and generated traffic. Only they check the following, within the limits in
LIMITS.md.
- A vehicle is weighed rightly as it comes, stops and goes, so the statuses follow what really
  happens. That includes a vehicle that moves during an outage, or just before one.
- Empty spaces are found free, and stay so in traffic.
- Weather during a crawl doesn't turn a dropped trailer into a departure, whether or not another
  loop can lend drift.
- Borrowed drift is near the truth.
- A loop is restored once it's steady, and a calibration is lost when it should be.
- A stall inside a scan brings the same events and faults as one between scans, and a restart the
  same as a stall. A slow card sees vehicles come and go.
- A vehicle stands through a short break that comes before it's parked, or a long one that comes
  before it has stopped. Traffic or a missed scan after a short break loses no calibration.
- The right breaks are bridged, and each space comes back as it should. A plain model checks that.
- After a change of `presence`, a vehicle is still seen to leave, one that wasn't yet standing is
  kept, and a faint one is kept in more traffic than its old limit. A cut counts what had been too
  weak before.
- A truck that has only just stopped at a raise is kept through traffic, and through the long breaks
  that follow.
- Damage to a save is found, and a forged save can't make a later scan panic. Saves from earlier
  versions of the driver are resumed.

tests/rush.tests also draws the settings, the noise and each vehicle's size and speed, and has six
spaces change at once. Its vehicles keep a third of `presence` from each threshold, on top of noise
and their neighbors, and its moves are at least four times as fast as weather.

## Speed
bench/main.stet measured these times. The card's own time is on top of a scan's, and storing a save
is on top of making it. A scan that bridges a break takes about as long as another, and
`set_presence` half as long.

| Spaces | A scan | A save's size | Saving | Resuming |
|-|-|-|-|-|
| 1,000 | 32 µs | 190 KB | 0.3 ms | 0.8 ms |
| 1,000,000 | 60 ms | 205 MB | 0.4 s | 1.7 s |

A million spaces take 1 s and about 460 MB to set up.

## Working on the driver
NOTES.md has the rules that must always hold, and .ci/run has the checks that a change has to pass.

| Where | What's there |
|-|-|
| loopdetector.stet | This has the calls that users make. The files beside it have the types that they need. |
| driver/ | A scan goes from scanner.stet through lot.stet and space.stet to tracker.stet, which follows one loop. limits.stet has the thresholds, and the words for time in which a loop isn't read. |
| laws/ | These are the proofs about a series of scans. Those that take a long search are saved in proofs/. |
| tests/ | These use the package as another program would, with a file or a folder for each subject. They start from helpers/rig.tests. |
| saved/ | `stet accept` records the shape of a save here. |
