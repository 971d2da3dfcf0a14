# loopdetector
A driver for the wire loops under a truck stop's parking spaces. It counts the free spaces, and
reports arrivals, departures and dropped trailers. It follows the temperature's drift without
forgetting a truck that has stood still all night, however many others come and go around it,
and keeps its count through a restart or a power cut of up to 8 minutes.

## Using it
Add the package to your program with `stet add DIR local/loopdetector`. This example runs on the
simulated pavement. For real hardware, provide the six operations of the `Card` port in card.stet.

```stet
import local/loopdetector { Detector }
import local/loopdetector/card { Card }
import local/loopdetector/layout { Layout }
import local/loopdetector/pavement { Pavement }

fn main() {
  layout = Layout.grid(2, 10)
  var pavement = Pavement.new(layout)
  var detector = Detector.new(layout)

  // Calibrate only the spaces that somebody can see are empty. Here that's all of them.
  _ = with Card = edit pavement { detector.scan() }
  for space in 0..detector.size() { detector.calibrate(space) }
  with Card = edit pavement {
    for _ in 0..40 { _ = detector.scan() }  // The loops take three seconds to settle.
  }

  pavement.spaces[7].metal_ppm = 6_000.0  // A truck pulls in.
  events = with Card = edit pavement { detector.scan() }
  for event in events { Console.print("space {event.space}: {event.change}") }
  Console.print("{detector.counts().free} free")
}
```
It prints `space 7: arrived` and `19 free`. demo/main.stet plays a whole night: build it with
`stet build demo/main.stet -o tmp/demo`, and run tmp/demo.

| Call | What it does |
|-|-|
| `Detector.new(layout, settings)` | Plans the scan groups. It fails if the lot can't be measured finely enough within a second, or if `settle_time` is under 2 s. settings.stet explains each setting. |
| `scan()` | Measures every loop, and returns an event for each status that changed. Call it at least once a second. |
| `calibrate(space)` | Says that a space was empty during the last scan. Until then it counts as faulty. |
| `reset(space)` | Discards a space's calibration, as after a repair. A loop that has `sunk` needs this before it's calibrated. |
| `set_presence(presence)` | Changes that one setting from the next scan on, and keeps the calibrations. It fails as `new` would, and then changes nothing. |
| `status(space)`, `counts()` | One space's status, and the numbers of free, occupied and faulty spaces. |
| `save()` | Returns the detector's memory as bytes, for you to store. It changes nothing. |
| `Detector.resume(layout, settings, saved, break_time)` | Makes a detector from a save. It fails as `damaged`, `other_format`, `other_layout` or `other_settings`, or as `new` would. |
| `groups()`, `scan_time()` | The loops that are energized together, and how long a scan waits for the card. |

## Changing the sensitivity
Call `set_presence` between any two scans, as often as you like. It doesn't touch the card, and no
status changes until the next scan. From then on, every limit that's worked out from `presence` follows
the new value, and any vehicle that comes is judged by it. The numbers on this page are for 600 ppm,
and those for departures, traffic, faults and breaks scale with it.

```stet
import local/loopdetector { Detector }
import local/loopdetector/layout { Layout }
import local/loopdetector/settings { Settings }

fn main() {
  layout = Layout.grid(2, 10)
  var settings = Settings {}
  var detector = Detector.new(layout, settings)

  for presence in [400, 140] {
    detector.set_presence(presence) catch e {
      Console.print("{presence} is refused: {e}")
      continue
    }

    settings.presence = presence
  }

  // Store the value with the save, which is only resumed with that value.
  saved = detector.save()
  detector = Detector.resume(layout, settings, saved, 1s)
  Console.print("{detector.size()} spaces are resumed at {settings.presence}")
}
```
It prints that 140 is refused, as too fine for the loops, and that 20 spaces are resumed at 400.

**Before you use it on site:**
- **Store the value with each save,** and save after a change. Under any other value a save is refused as
  `other_settings`, so a program that starts again from its old settings loses the lot. If you're keeping
  an earlier save while spaces come back, keep its value too.
- **Judge a value by the vehicles that come after it,** since those that are there already are kept.
- **A lower value tolerates less.** At 400, traffic may add only 200 ppm, a loop is faulty 400 ppm below
  empty, and a break may last 5 minutes 20 s. At 900 those are 450, 900 and 12 minutes. A cut during an
  outage or a long break can so lose a calibration. The limit for a trailer is `truck` less `presence`,
  so a cut can also have a light truck reported as a dropped trailer.

**After a cut,** a vehicle that was already counted keeps the highest limit for traffic that it has
stood under, so that old traffic can't free it by going. It also has to leave as briskly as that limit
asks (see "Other traffic"). So after trying a much higher value, a weak vehicle that crawls out can
leave its space occupied.

Something that was too weak to count arrives in the next scan, if it's strong enough now. But it's been
written off into the baseline, and is only remembered if it changed its loop by more than traffic could
(350 ppm at 600), with no outage and little traffic since. Otherwise its space stays free, and can be
`below_empty` once it has gone. A weak vehicle that takes that space within minutes can be missed. So
`reset` and `calibrate` any space that a cut leaves faulty. Cut in steps of no more than half, a few
minutes apart: if something of three times the new value has just left a free loop, it's taken for `sunk`.

The same goes for a trailer that was so weak that its tractor's going gave `departed`. If it has only just
been dropped, it arrives once it has been steady for 9 s, since it could be the end of a crawl.

**During a raise,** a move that's under way is only a departure if it would be by the old value. That
lasts until the move is over, 30 to 90 s after its last step. A fall is under way once it's 50 ppm more
than weather could be.

**After a raise,** a vehicle that the new value wouldn't count stays occupied until it leaves, which it
may have to do briskly. If it's under two thirds of that value it's *faint*, and its going is no bigger
than the traffic that's now allowed. So it's watched by the old value, and has gone once its loop falls
to nearly empty.
- The watch is given up if its loop rises by more than the old value allowed for traffic, which can
  also be shade or a stall's unknown weather. A departure can be missed with less than that, from a
  third of the old value on, or if the vehicle is under a sixth of the new one. The space then stays
  occupied until another vehicle has come and gone under the raised value, or it's reset and calibrated.
- Traffic of more than the old limit can still free it, but only by creeping in while the loop cools more
  than its neighbors, or has none to lend it drift, and then leaving at once. That reads just like the
  vehicle's going.
- If it leaves in a bridged break, its space usually loses its calibration.

## Saving and resuming
```stet
import local/loopdetector { Detector }
import local/loopdetector/card { Card }
import local/loopdetector/layout { Layout }
import local/loopdetector/pavement { Pavement }
import local/loopdetector/settings { Settings }

// Scans for 15 s, and returns the card's time at the start of the last scan.
fn scan_a_while(edit detector: Detector, edit pavement: Pavement) -> Duration {
  var started = pavement.time
  for _ in 0..15 {
    pavement.pass(1s - detector.scan_time())
    started = pavement.time
    _ = with Card = edit pavement { detector.scan() }
  }

  started
}

fn main() {
  layout = Layout.grid(2, 10)
  var pavement = Pavement.new(layout)
  var detector = Detector.new(layout)
  _ = scan_a_while(edit detector, edit pavement)
  for space in 0..detector.size() { detector.calibrate(space) }
  pavement.spaces[7].metal_ppm = 6_000.0

  // Store these two together. On real hardware, take the time from a clock that survives a power cut.
  last_scan = scan_a_while(edit detector, edit pavement)
  saved = detector.save()

  // The power is off for five minutes, and a second truck pulls in.
  pavement.pass(5m)
  pavement.spaces[8].metal_ppm = 6_000.0

  // The break ends when the next scan starts, so scan straight away.
  detector = Detector.resume(layout, Settings {}, saved, pavement.time - last_scan) catch e {
    Log.line("every space has to be calibrated again: {e}")
    Detector.new(layout)
  }

  _ = with Card = edit pavement { detector.scan() }
  Console.print("space 7: {detector.status(7)}")
  _ = scan_a_while(edit detector, edit pavement)
  Console.print("{detector.counts().free} free")
}
```
It prints `space 7: faulty(coming_back)` and `18 free`.

The *break* runs from the start of the last scan before the save to the start of the first scan after
resuming, by your own clock. The card's clock may show anything by then. The detector has the saved
statuses, and goes on as the saved one would after a stall of that length. If you don't know the
break, pass `none`, which loses every calibration. Don't guess: too short a break can make weather
pass for a departure.

A save of 1,000 spaces is about 190 KB. bench/main.stet measured 0.3 ms to make one and 0.8 ms to
resume it. For a million spaces it's 205 MB, 0.5 s and 1.7 s. Storing it is on top of that. Saves from
earlier versions of the driver are still resumed, but those can't read today's.

**When to save.** Save after each scan that returns events, after `calibrate`, `reset` or
`set_presence`, before a planned stop, and otherwise every 10 s or so. A save's age is part of the
break, so one that's 3 minutes old leaves only 5 for the power cut. Replace the stored save in one step,
as `io.save` does, since half a save is refused.

But after a long break, **keep the earlier save until the spaces have come back**, which is when none
is `coming_back`. A space that's coming back isn't counted in the next break, so with a save from those
seconds, a second long power cut loses every calibration. Keep the earlier save's time too: the break
then runs from that, through both cuts. If one unsteady loop holds out, save once the rest are back.

**An old save** knows nothing of the scans and calls that came after it.
- It forgets a later `calibrate`, `reset` or `set_presence`, and that a loop has since sunk or lost its
  calibration.
- After a short break, it reports again the arrivals and departures that it had missed. After a long
  one, they show in the `restored` events. A dropped trailer or a fault can be reported again too.
- It can't tell two lots apart if they have the same layout and settings, so store each lot's apart.

## Long breaks
Restarts and stalls are treated alike. After a break of up to 73 s, each loop carries on by itself, and
what came and went is reported as usual. One of over 8 minutes loses every calibration. That's four
fifths of the time that borrowed drift is trusted. In between, the break may be *bridged*.

Even after the longest short break, a loop has 30 s to settle. With a scan each second, that's enough for
any traffic within the limit and one missed scan, or for a truck that takes 20 s to come or go. A space
still loses its calibration if the weather in that extra time could change what a move is taken for.

**The rule.** Count each space that wasn't faulty before the break, and has a count in range in the
first whole scan after it. The median of their changes is the lot's weather, and a loop *agrees* if its
change is within 350 ppm of that. The break is bridged if at least five agree, and two thirds of those
counted, and the median is within `drift_per_minute`. Otherwise every calibration is lost.

| In a bridged break, a loop that | Comes back |
|-|-|
| agrees | with what it had |
| changed by over 350 ppm more than `drift_per_minute` allows | with what's there now, weighed with the lot's weather |
| did neither, or wasn't counted | uncalibrated, or still `sunk` |

A space is faulty, as `coming_back`, until its loop has been steady for 9 s. It needs no attendant.
What came or went shows only in its `restored` event, and a trailer counts as dropped 30 s on.

**Its limits.**
- Weak vehicles that fill most of the lot in one break pass for weather, and their spaces come back
  free. That takes vehicles of no more than weather could do: 1,200 ppm in 5 minutes, or 1,920 in 8.
  If they all leave instead, their spaces come back occupied. Either way, the loops that really stayed
  the same lose their calibrations, and other moves are weighed wrongly by that much.
- A weak vehicle that comes or goes alone usually costs its space the calibration. If its loop's own
  weather, or traffic, hides all but 350 ppm of it, it isn't seen at all. Nor is one vehicle that
  replaces a similar one.
- A vehicle that moved is weighed with its loop's own weather unknown, and with any change in traffic.
  In 8 minutes those can be 240 and 300 ppm, so a vehicle of under 1,150 ppm that came can be missed,
  a trailer of under 950 that was dropped can be taken for a departure, or a space can stay occupied.
- A lot with fewer than five working loops is never bridged, and nor is one in which over a third of
  the spaces changed, or whose weather differs widely from end to end.
- A second long break, before the spaces have come back from the first, loses their calibrations,
  unless you resume the save from before the first.

## How it works
- **Scanning.** The interference graph is colored, and each color is measured at once, by counting
  the clock ticks that a fixed number of each loop's cycles take. A grid takes four groups and 98 ms.
- **Drift.** Weather is slow and vehicles are quick. An empty loop follows its own slow changes.
  An occupied, disturbed or broken loop borrows the drift of its empty neighbors, and a parked
  vehicle's own reading corrects that for its shade. With no empty neighbor, a loop uses its
  own drift, or else its occupied neighbors', or else the lot's.
- **Sinking.** A space can't be free if its loop reads 1,800 ppm (three times `presence`) or more
  below any scan in which it was free since it was calibrated, on top of what `drift_per_minute`
  allows for the time between. Where it would have been free it's faulty, as `sunk`, until it's reset
  and calibrated. Loops aren't compared with their neighbors for this.
- **Stalls.** The card's clock is read before and after each scan. A loop may have been read at any
  time in a scan's overrun, so that reading is allowed the weather of all of it, and the time is
  still only counted once. A stall inside a scan can put an event a few seconds later than one between
  scans. A card that's always slow works as long as its scans start within 25 s of each other.
- **Speed.** bench/main.stet measured 32 µs of work for a scan of 1,000 spaces, and 60 ms for a
  million, which took 1 s and about 460 MB to set up. A scan that bridges a break takes about as
  long, and `set_presence` half as long. The card's own time is on top of that.

## Other traffic
**The limit.** Other vehicles may together add up to half of `presence` (300 ppm by default) to a
loop, from the next spaces or from the aisle, however often and at whatever speed.

**The rule.** A standing vehicle has only moved once its loop has changed by more than 350 ppm
(seven twelfths of `presence`), on top of what `drift_per_minute` allows in the time that it took.
Anything less is taken for traffic, and the space stays as it was. From then on every step counts,
so that a crawl is followed to its end. The vehicle is standing again after 30 s without such a
change, or up to 90 s if traffic keeps the loop busy.

So a space stays occupied if its vehicle leaves in steps of 300 ppm with minutes between them, or
hardly faster than weather. In steady weather, a 1,200 ppm trailer is seen out if it takes up to
200 s, and a 700 ppm car if it takes up to 80 s. Arrivals don't wait for this rule. But the
start and the end of a crawl can pass for weather, so a vehicle that crawls in may be missed if it's
only a little stronger than `presence`. And if a vehicle waits with less than `presence` on a free
loop, that much may be written off. One of under 1,200 ppm can then be missed when it pulls in,
such as an 800 ppm car that backs out to 370 ppm and waits there for a minute. That's the price of
not letting traffic and error build up into an arrival.

Traffic that changes while a vehicle is itself moving is weighed along with it. So is a change in the
90 s before or after the move, or in the 10 minutes before an arrival. Once is harmless to a vehicle
that comes and goes briskly, unless it's weak. But with 200 ppm of traffic or more:
- A car of under about 900 ppm can be missed, if traffic leaves just as it comes.
- A space can stay occupied, or turn faulty, after its vehicle has gone. That takes such a change
  during two or more of the vehicle's moves, or during a crawl out. Freeing such spaces would also
  free some under weak trailers, and a false free is the worse answer.
- For the same reason a crawl's last step never frees a space, as it reads just like a weak remainder
  whose loop cools. If a neighbor that adds 300 ppm arrives while a trailer takes 90 s to crawl out,
  the space stays occupied about 3 times in 10.
- A signal that has just fallen to under about 700 ppm is taken for a departure, if a neighbor leaves
  before the vehicle is standing again. The errors of a stay's moves add up, so with three or more
  such changes the same could happen to a trailer as it's dropped.

An empty space can also be taken by traffic that keeps coming quickly and going slowly, while the
weather warms fast enough to hide its going. That reads just like a vehicle that comes in steps. So
does traffic that comes during long stalls in which the lot warms.

## Sudden and slow moves
**At once.** If a free loop has been still for 9 s, and then rises by 600 ppm from one scan to the next, a
vehicle has arrived, whatever left before. One that's slower, or follows sooner, is measured from a
baseline that may still hold what left. So it's only sure to be counted if it has 600 ppm more than that:
1,100 after 500 ppm has gone. That lasts for about 35 s after something too weak to count, or up to 90 s
if traffic keeps the loop busy. After a neighbor's 300 ppm, it fades over 75 s.

**How slow a move can be.** One that changes its loop by no more than 240 ppm a minute, weather included,
passes for weather. So does some of one that's under twice as fast as that, and a truck that's then
weighed too light can free its space by dropping its trailer. So each move has to be at least this fast:

| Weather | Slowest move | For a 6,000 ppm truck |
|-|-|-|
| steady | 480 ppm a minute | 12 minutes |
| any within the limit | 720 ppm a minute | 8 minutes |

Within that, a trailer of 700 ppm or more is never taken for a departure because of the lot's weather.
Borrowed drift is trusted, so add 30 ppm for each minute that a truck crawls in the deepest shade.

**With no loop to lend drift,** the weather during a move isn't known. That's so if traffic passes every
other loop at least every 30 s, or none of them is calibrated. The most that it can have been is added up
over the stay, at about 270 ppm for each minute of moving. If the signal then falls to where it could be a
trailer or an empty space, the space loses its calibration. So in steady weather, a truck that takes a
minute to come and a minute to go is still seen to leave, but a slower one can need an attendant.
Warming leaves it less time, and a crawl out in fast warming can leave the space occupied.

## What's proved
These hold for any settings, and the numbers are for the default ones.

**Of every call** (loopdetector.stet):
- No two loops that the layout calls adjacent are energized together. This rests on a check of the
  coloring, which runs on every `Detector.new`.
- Each group is switched off, and the card is asked to wait for `ring_down`, before the next is on.
  A scan asks it to wait for at most 0.9 s in all. The time that the work takes is only measured.
- Free, occupied and faulty spaces add up to the size of the lot, and match the spaces' statuses.
- Only a scan changes a status. It returns one event for each space whose status changed, with the
  right name for that change, and no other events.
- Every scan reads every loop. One that gives no count, or a count that's more than a tenth off
  the one expected of it, is faulty in that same scan. Working out the expected count is only tested,
  and so is arming and energizing each loop before it's read.
- A space is faulty until it's calibrated, and `calibrate` leaves a calibrated space alone. A loop that
  has sunk can't be calibrated until it's reset.
- `set_presence` changes no other setting, and nothing else changes any. The call never uses the card,
  and discards no calibration or vehicle, though the scans after it may. If it's refused, or the value is
  already in force, it changes nothing at all. That it refuses just what `new` does is only tested.
- No bytes cause a panic as a save is read and its spaces are tested. If `resume` accepts them, the
  rules above hold of that detector too. That it scans by the layout and settings that you passed is
  only tested.

**Of a restart** (`restart`, in laws/breaks.stet): a save is only resumed if you pass the settings and
frequencies that it was made with. All that's known of each space, and which are its neighbors, is then
as it was saved. That it's refused for other adjacent pairs, and accepted when everything matches, is
only tested.

**Of one space through any series of scans** (laws/). Each law is about the real `Detector.scan`, with any
card, and the other loops may read anything. Most say that a vehicle is kept. None says that one is seen
to leave. They use these words:
- A vehicle has *stopped* once the driver has counted it and its loop has then settled, which takes 3 s,
  or 10 s in busy traffic. It's *standing* once its move is over, 30 to 90 s after it last moved. It's
  *parked* once it has also been recognized as a car, a truck or a trailer.
- *Weather* is anything within `drift_per_minute`, however far it goes. *Traffic* is up to 300 ppm.
- A scan is *in time* if it's within 25 s of the last, and overruns by no more than that. A *stall* may
  fall between scans or inside one, with the loop read at any moment of it.
- A loop is *broken* if its count is missing or more than a tenth off. One that's only loose may not be.

Unless a law needs its scans in time, it covers stalls and long breaks, whatever the lot's weather is
taken to be, and may start with the first scan after resuming. No law runs through a `reset` or a
`calibrate`, and only `stand_through_changes` runs through `set_presence`. The others can start again
after a change, unless the table says otherwise. But after a raise, those marked † leave out a faint
vehicle, and one whose move was under way at the raise and isn't yet over.

| Law | What it says | Where it stops |
|-|-|-|
| `keep_until_it_falls` | A free space that's then taken is never free again unless its own loop falls. Borrowed drift, stalls and broken counts make no difference. | A fall is a reading that's over 100 ppm below an earlier one, or at all below the one that it started from. So this leaves out cooling. |
| `stand_all_night` | With no other traffic, a vehicle that has stopped is never found gone or faulty, in any weather and with any borrowed drift. That includes a remainder weaker than `presence`, from the scan in which it stops. A car or a truck doesn't become a trailer, and a trailer isn't collected. | Noise is within 50 ppm, and every scan comes in time with a count, read within 25 s of the last. Until its move is over, a truck has to have been weighed at 3,000 ppm or more, and a trailer at under 2,400. Under a faint vehicle, noise also has to be within half of its old band. |
| `come_to_rest` † | A vehicle that keeps still, in traffic, is parked within 3 minutes in steady weather, or 4.5 in weather at half the limit. If scans overrun, add up to twice the longest overrun, or three times in that weather. The next two laws start from there. | It supposes that the space stays occupied meanwhile, which is only proved with no traffic. It gives no time for weather that stays right at the limit, and takes longer for a vehicle that keeps a wider band after a cut. Noise and scans are as in the next law. |
| `stand_in_traffic` † | A parked vehicle keeps its status through any traffic within the limit, any weather and any borrowed drift. | Noise is within 25 ppm, and every scan comes in time with a count. |
| `stand_through_outages` † | In the same traffic and noise, with any missed counts, stalls between or inside scans, and borrowed drift, a parked vehicle's space is only ever faulty or as it was. | The calibration may be lost. |
| `stand_through_a_long_break` † | A vehicle that has stopped before a long break never has its space freed, then or later, while it keeps still. | Traffic and noise are as above. The calibration may be lost. It's for a break that the driver tries to bridge, so not one of over 8 minutes. |
| `stand_through_changes` | A standing vehicle is never freed by any series of changes, with any outages, breaks and borrowed drift. | It has to be standing before the first change, and not just stopped. Traffic and noise stay within the limits of the value from before the changes. The calibration may be lost. |
| `a_new_vehicle_goes_by_the_new_value` | No space is free while the driver sees a signal of the `presence` in force. A vehicle that takes an empty space keeps none of an earlier value's limits. | The signal is measured from the driver's own idea of empty, which isn't proved right. It can include something that was too weak to count, and then a vehicle that's strong enough can be missed. |
| `a_sudden_vehicle_is_counted` | If a free loop has been still for 9 s, and its count then rises by 600 ppm in one scan, the space is taken or faulty in that scan, whatever the baseline was. | "Still" is by the driver's own timer. That the vehicle is then weighed rightly and seen to leave is only tested, and so is its coming in a long break. |
| `a_broken_count_moves_no_vehicle` | Nothing is taken to have come or gone in a scan whose count is missing or out of range. | It says nothing of the scans that follow. |
| `stay_faulty` | A loop is faulty as soon as it's broken or reads 600 ppm below empty. It stays so until it has given good counts for 9 s, with no jump of more than traffic and weather could make. | The 9 s run from the end of a scan that stalled, but on a card that's always slow, from the start. "Empty" is the driver's own baseline. Apart from that, a free loop is proved faulty if it drops by 1,300 ppm in one scan, other than the first after a change. The next law covers one that sinks gradually. |
| `never_free_far_below` | After any scan in which a space is free, it's never free with its loop 1,800 ppm below that reading, on top of the weather since. Vehicles, outages, stalls and borrowed drift make no difference. | The weather since includes the later scan's overrun. That the space is then `sunk` is only tested. |
| `never_sink_in_weather` | From its calibration on, an empty loop is never taken for sunk in any weather, traffic, outages or stalls. | Noise is within 25 ppm. It ends at the first change of `presence`, and doesn't start again until the space is next calibrated. With vehicles coming and going on it, this is only tested. |
| `stay_taken` | Once a taken space's loop jumps by more than traffic and weather could make it, the space isn't free until the loop has been steady for 2 s. | The 2 s are timed as in `stay_faulty`. A loose loop can be that steady by chance. In a minute of jumping by 5,000 ppm under a truck, it passed for a departure in 10 runs of 10,000 with a `settle_time` of 2 s, and in none with 3 s. |

## What's only tested
- That a vehicle is weighed rightly as it comes, stops and goes, and so that the statuses follow what
  really happens. That includes a vehicle that moves during an outage, or just before one.
- That weather during a crawl doesn't turn a dropped trailer into a departure, and the limits for slow
  moves. tests/crawls.tests generates those, with and without loops that can lend drift.
- That empty spaces are found free, and stay so in traffic.
- That a loop is restored once it's steady, and when a calibration is lost.
- That a stall inside a scan brings the same events and faults as one between scans, and that a slow
  card sees vehicles come and go. Right at a threshold, noise can still tip the two differently.
- That a vehicle stands through a short break that comes before it's parked, or a long one that comes
  before it has stopped. If no loop can lend drift, a card that's always slow can raise the 700 ppm
  above by as much as 100. A vehicle that moves during a stall of 25 to 73 s is weighed with none of that
  weather known, so a weak one can be missed, or its space left occupied.
- That traffic or a missed scan after a short break loses no calibration.
- Which breaks are bridged, and what each space comes back as. tests/restarts.tests has a plain model.
- What a change of `presence` does to whatever was there already: that a vehicle is still seen to leave,
  that one that wasn't yet standing is kept, that a faint one is kept in more traffic than its old limit,
  and that a cut counts what had been written off, and nothing else. tests/tuning.tests, raises.tests and
  remainders.tests generate these. But in bugs 3 and 4 of REVIEWS.md, a cut leaves an empty space taken.
- That a restart brings the same statuses and events as a stall.
- That damage is found. A 64-bit checksum finds any change within 8 bytes in a row, and all but
  certainly any other. It doesn't stop a forgery, and that one can't make a later scan panic is only
  tested.
- That borrowed drift is near the truth. It may not be if a lender has slow traffic of its own, or if
  no neighbor can lend. It's trusted for 10 minutes, and a vehicle that moves in an outage, or just
  before one, is weighed by it alone. So one can be missed, as a trailer was that came in a 6-minute
  outage while slow traffic misled the only lender.

The tests compare the driver with what's really on the simulated pavement, through nights,
cloudbursts, outages and generated traffic. tests/rush.tests also draws the settings, the noise and
each vehicle's size and speed, and has six spaces change at once. Its vehicles keep a third of
`presence` from each threshold, on top of noise and their neighbors, and its moves are at least four
times as fast as weather. The driver has never run on real loops, so the default thresholds will
need tuning on site.

One loop can't tell everything apart. A sinking loop can look like a departure for a while, until it's
600 ppm below empty or has sunk by 1,800. At 500 ppm every 40 s, a truck's space is free for 3 to 4
minutes, and the nearer the rate is to weather's, the longer it takes. Metal or damage that's no faster
than weather is taken for weather. If a space is ever stuck as occupied, `reset` and `calibrate` it.
