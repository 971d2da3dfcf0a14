# Limits
One loop can't tell everything apart. This page says where the driver can be wrong, and where it
gives up and asks for an attendant. Where it has to choose, it leaves a space taken, since a false
free is the worse answer. [README.md](README.md) explains the words, and says what to do about a
space that's wrong.

The numbers are for the default settings. Those for departures, traffic, faults and breaks scale
with `presence`, which is 600 ppm.

## Traffic
Other vehicles may together add up to half of `presence`, or 300 ppm, to a loop, however often and
at whatever speed.

A standing vehicle has only moved once its loop has changed by more than 350 ppm (seven twelfths of
`presence`), on top of what `drift_per_minute` allows in the time that it took. Anything less is
taken for traffic, and the space stays as it was. From then on every step counts, so that a crawl is
followed to its end. The vehicle is standing again after 30 s without such a change, or up to 90 s
if traffic keeps the loop busy.

So a space stays occupied if its vehicle leaves in steps of 300 ppm with minutes between them, or
hardly faster than weather. In steady weather, a 1,200 ppm trailer is seen out if it takes up to
200 s, and a 700 ppm car if it takes up to 80 s. Arrivals don't wait for this rule. But the start
and the end of a crawl can pass for weather, so a vehicle that crawls in may be missed if it's only
a little stronger than `presence`. And if a vehicle waits with less than `presence` on a free loop,
that much may be written off. One of under 1,200 ppm can then be missed when it pulls in, such as an
800 ppm car that backs out to 370 ppm and waits there for a minute. That's the price of not letting
traffic and error build up into an arrival.

Traffic that changes while a vehicle is itself moving is weighed along with it. So is a change in
the 90 s before or after the move, or in the 10 minutes before an arrival. Once is harmless to a
vehicle that comes and goes briskly, unless it's weak. But with 200 ppm of traffic or more:
- A car of under about 900 ppm can be missed, if traffic leaves just as it comes.
- A space can stay occupied, or turn faulty, after its vehicle has gone. That takes such a change
  during two or more of the vehicle's moves, or during a crawl out. Freeing such spaces would also
  free some under weak trailers, and a false free is the worse answer.
- For the same reason a crawl's last step never frees a space, as it reads just like a weak
  remainder whose loop cools. If a neighbor that adds 300 ppm arrives while a trailer takes 90 s to
  crawl out, the space stays occupied about 3 times in 10.
- A signal that has just fallen to under about 700 ppm is taken for a departure, if a neighbor
  leaves before the vehicle is standing again. The errors of a stay's moves add up, so with three or
  more such changes the same could happen to a trailer as it's dropped.

An empty space can also be taken by traffic that keeps coming quickly and going slowly, while the
weather warms fast enough to hide its going. That reads just like a vehicle that comes in steps. So
does traffic that comes during long stalls in which the lot warms.

## Sudden and slow moves
If a free loop has been still for 9 s, and then rises by 600 ppm from one scan to the next, a
vehicle has arrived, whatever left before. One that's slower, or follows sooner, is measured from a
baseline that may still hold what left. So it's only sure to be counted if it has 600 ppm more than
that: 1,100 after 500 ppm has gone. That lasts for about 35 s after something too weak to count, or
up to 90 s if traffic keeps the loop busy. After a neighbor's 300 ppm, it fades over 75 s.

**A move can be too slow.** One that changes its loop by no more than 240 ppm a minute, weather
included, passes for weather. So does some of one that's under twice as fast as that, and a truck
that's then weighed too light can free its space by dropping its trailer. So each move has to be at
least this fast:

| Weather | Slowest move | For a 6,000 ppm truck |
|-|-|-|
| steady | 480 ppm a minute | 12 minutes |
| any within the limit | 720 ppm a minute | 8 minutes |

Within that, a trailer of 700 ppm or more is never taken for a departure because of the lot's
weather. Borrowed drift is trusted, so add 30 ppm for each minute that a truck crawls in the deepest
shade.

**With no loop to lend drift,** the weather during a move isn't known. That's so if traffic passes
every other loop at least every 30 s, or none of them is calibrated. The most that it can have been
is added up over the stay, at about 270 ppm for each minute of moving. If the signal then falls to
where it could be a trailer or an empty space, the space loses its calibration. So in steady
weather, a truck that takes a minute to come and a minute to go is still seen to leave, but a slower
one can need an attendant. Warming leaves it less time, and a crawl out in fast warming can leave
the space occupied.

Metal or damage that's no faster than weather is taken for weather.

## Outages
Borrowed drift is trusted for 10 minutes, and a vehicle that moves in an outage, or just before one,
is weighed by it alone. It may be wrong if a lender has slow traffic of its own, or if no neighbor
can lend. So a vehicle can be missed, as a trailer was that came in a 6-minute outage while slow
traffic misled the only lender.

An outage can also leave an empty space taken, with no warning:
- **The lot warms during it.** In warming of 120 ppm a minute, a 900 ppm car that has only just come
  leaves in an outage of 7 minutes, and its space is restored as occupied. A car that has stood for
  an hour leaves its space occupied too, if it goes 2 to 8 s after an outage of 9 minutes has ended.
  An empty loop that's loose for 5 minutes in that weather ended as occupied in 6 runs of 200, until
  a truck had come and gone.
- **It falls in a crawl.** If one count is missed while a 1,200 ppm trailer takes 90 s to crawl out,
  the space can be restored as a dropped trailer. The next truck there doesn't clear it.

## Damaged loops
**A sinking loop** can look like a departure for a while, until it's 600 ppm below empty or has
sunk. At 500 ppm every 40 s, a truck's space is free for 3 to 4 minutes, and the nearer the rate is
to weather's, the longer it takes. A loop has sunk once it reads 1,800 ppm (three times `presence`)
or more below any scan in which its space was free since it was calibrated, on top of what
`drift_per_minute` allows for the time between. It's then `sunk` where it would have been free.
Loops aren't compared with their neighbors for this.

**A loose loop** can be steady by chance, and so pass for a departure. In a minute of jumping by
5,000 ppm under a truck, that happened in 10 runs of 10,000 with a `settle_time` of 2 s, and in none
with 3 s. It's much likelier if the card is slow. With scans that take 3 s, a minute of it freed a
4,000 ppm truck's space in 32 runs of 1,000, and with scans of 10 s, five minutes did in 141. None
was still free 10 minutes after the loop was mended.

## Stalls and short breaks
The card's clock is read before and after each scan. A loop may have been read at any time in a
scan's overrun, so that reading is allowed the weather of all of it, and the time is still only
counted once.
- A stall inside a scan can put an event a few seconds later than one between scans. Right at a
  threshold, noise can tip the two differently.
- A card that's always slow works as long as its scans start within 25 s of each other. If no loop
  can lend drift, such a card can raise the 700 ppm that a trailer needs by as much as 100.
- After a break of up to 73 s, what came and went is reported as usual. But a vehicle that moves
  during one of 25 s or more is weighed with none of that weather known, so a weak one can be
  missed, or its space left occupied.
- Even after the longest short break, a loop has 30 s to settle. With a scan each second, that's
  enough for any traffic within the limit and one missed scan, or for a truck that takes 20 s to
  come or go. A space still loses its calibration if the weather in that extra time could change
  what a move is taken for.

## Long breaks
A break of over 8 minutes loses every calibration. That's four fifths of the time that borrowed
drift is trusted. One between 73 s and that is bridged by this rule.

Count each space that wasn't faulty before the break, and has a count in range in the first whole
scan after it. The median of their changes is the lot's weather, and a loop *agrees* if its change
is within 350 ppm of that. The break is bridged if at least five agree, and two thirds of those
counted, and the median is within `drift_per_minute`. Otherwise every calibration is lost.

| In a bridged break, a loop that | Comes back |
|-|-|
| agrees | with what it had |
| changed by over 350 ppm more than `drift_per_minute` allows | with what's there now, weighed with the lot's weather |
| did neither, or wasn't counted | uncalibrated, or still `sunk` |

A space is faulty, as `coming_back`, until its loop has been steady for 9 s. It needs no attendant.
What came or went shows only in its `restored` event, and a trailer counts as dropped 30 s on.

Bridging can go wrong in these ways:
- Weak vehicles that fill most of the lot in one break pass for weather, and their spaces come back
  free. That takes vehicles of no more than weather could do: 1,200 ppm in 5 minutes, or 1,920 in 8.
  If they all leave instead, their spaces come back occupied. Either way, the loops that really
  stayed the same lose their calibrations, and other moves are weighed wrongly by that much.
- A weak vehicle that comes or goes alone usually costs its space the calibration. If its loop's own
  weather, or traffic, hides all but 350 ppm of it, it isn't seen at all. Nor is one vehicle that
  replaces a similar one.
- A space can be free under a weak car that was partway in when the break began, since its move is
  weighed as it was last seen. A 900 ppm car that's 13 s into a 20 s arrival is missed after a break
  of 2 minutes, with no weather or traffic to hide it. It's counted if the break lasts 1 minute.
- A vehicle that moved is weighed with its loop's own weather unknown, and with any change in
  traffic. In 8 minutes those can be 240 and 300 ppm, so a vehicle of under 1,150 ppm that came can
  be missed, a trailer of under 950 that was dropped can be taken for a departure, or a space can
  stay occupied.
- A lot with fewer than five working loops is never bridged, and nor is one in which over a third of
  the spaces changed, or whose weather differs widely from end to end.
- A second long break, before the spaces have come back from the first, loses their calibrations,
  unless you resume the save from before the first.

## Saves
**An old save** knows nothing of the scans and calls that came after it.
- It forgets a later `calibrate`, `reset` or `set_presence`, and that a loop has since sunk or lost
  its calibration.
- After a short break, it reports again the arrivals and departures that it had missed. After a long
  one, they show in the `restored` events. A dropped trailer or a fault can be reported again too.

A save can't tell two lots apart if they have the same layout and settings, so store each lot's
apart. Its 64-bit checksum finds any change within 8 bytes in a row, and all but certainly any
other, but it doesn't stop a forgery. Saves from earlier versions of the driver are still resumed,
but those may not read today's.

## Changes of presence
**A lower value tolerates less.** At 400, traffic may add only 200 ppm, a loop is faulty 400 ppm
below empty, and a break may last 5 minutes 20 s. At 900 those are 450, 900 and 12 minutes. So a cut
during an outage or a long break can lose a calibration. The limit for a trailer is `truck` less
`presence`, so a cut can also have a light truck reported as a dropped trailer.

**After a cut,** a vehicle that was already counted keeps the highest limit for traffic that it has
stood under, so that old traffic can't free it by going. It also has to leave as briskly as that
limit asks (see "Traffic"). So after trying a much higher value, a weak vehicle that crawls out can
leave its space occupied.

Something that was too weak to count arrives in the next scan, if it's strong enough now. But it's
been written off into the baseline, and is only remembered if it changed its loop by more than
traffic could (350 ppm at 600), with no outage and little traffic since. Otherwise its space stays
free, and can be `below_empty` once it has gone. A weak vehicle that takes that space within minutes
can be missed. If something of three times the new value has just left a free loop, the loop is
taken for `sunk`.

A trailer that was so weak that its tractor's going gave `departed` is remembered in the same way.
If it has only just been dropped, it arrives once it has been steady for 9 s, since it could be the
end of a crawl.

**A cut can leave an empty space taken,** with no warning:
- Traffic that was there when a truck came can be left behind as a dropped trailer when it goes,
  even if that traffic went hours before. That's so with 290 ppm of traffic and a cut to 400, or
  with 420 ppm and a cut from 900 to 600. The next truck there doesn't clear it.
- Something that was too weak to count can be reported as arriving, hours after it has gone. That's
  so if 500 ppm leaves evenly over 90 s before a cut to 400, or if 560 ppm leaves in a restart of
  105 s before a cut from 900 to 400. It also follows a missed trailer that takes 5 minutes to creep
  away. A truck that then comes and goes leaves the space as a dropped trailer.

**During a raise,** a move that's under way is only a departure if it would be by the old value.
That lasts until the move is over, 30 to 90 s after its last step. A fall is under way once it's
50 ppm more than weather could be.

**After a raise,** a vehicle that the new value wouldn't count stays occupied until it leaves, which
it may have to do briskly. If it's under two thirds of that value it's *faint*, and its going is no
bigger than the traffic that's now allowed. So it's watched by the old value, and has gone once its
loop falls to nearly empty.
- The watch is given up if its loop rises by more than the old value allowed for traffic, which can
  also be shade or a stall's unknown weather. A departure can be missed with less than that, from a
  third of the old value on, or if the vehicle is under a sixth of the new one. The space then stays
  occupied until another vehicle has come and gone under the raised value, or it's reset and
  calibrated.
- Traffic of more than the old limit can still free it, but only by creeping in while the loop cools
  more than its neighbors, or has none to lend it drift, and then leaving at once. That reads just
  like the vehicle's going.
- If it leaves in a bridged break, its space usually loses its calibration.
