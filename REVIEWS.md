# Reviews

## 2027-01-09, of 929fb7d
I called the library from programs that aren't committed. They ran README.md's three examples, the
benchmark's million spaces, lots of 0 to 1,500 loops that all interfere, and cases at the edges of
`set_presence`. About 60,000 random runs mixed trucks, trailers and cars of 1,300 ppm or more with
weather, outages, restarts and changes, and resumed a save after each step. None of those panicked,
had its own save refused or ended with a vehicle's space free. Bug 5 came from them.

### Bugs
Each case is on space 8 of `Layout.grid(2, 6)`, on the simulated pavement, calibrated and then empty
for 10 minutes. There's a scan each second, and steady weather and default settings unless it says
otherwise. Signals are `metal_ppm`, and change at once. Each bug's first input ran with 100 seeds.

**1. A cut doesn't find a trailer that the old value took for a departure, so its space stays free.**
- Input: `presence` is 900. A 6,000 ppm truck stands for 10 minutes, and drops a 550 ppm trailer,
  which rightly gives `departed`. 10 minutes later, `set_presence(450)`. A 900 ppm trailer and a cut
  from 1,500 to 600 go the same way.
- Right: `arrived` in the next scan. README.md says so of anything that "changed its loop by more than
  traffic could, with no outage and little traffic since", and a 550 ppm vehicle that comes by itself
  does get it. Missed trailers are also the likeliest reason for an installer to cut.
- Seen, in all 100: no event, and the space is still free an hour later. When a tractor then takes the
  trailer away, there's no `departed`. The space is `below_empty`, and then loses its calibration.

**2. A raise during a trailer's drop frees the space with the trailer on it.**
- Input: a 6,000 ppm truck stands for 10 minutes. The signal falls to 1,100 as its tractor pulls
  forward. 10 s later, `set_presence(1_200)`. 2 s after that the tractor is clear, and 750 ppm stays.
  It's the same if the trailer is dropped at once, the raise comes 2 to 20 s later, and 290 ppm of
  traffic leaves 5 s after that.
- Right: `trailer_dropped`, as without the raise. NOTES.md says that a move that's under way at a raise
  "only ends as a departure if it would by the old value", which here takes under 400 ppm.
- Seen, in all 100: `departed`, and the space is still free an hour later.

**3. After a cut, a truck leaves and its empty space holds a dropped trailer for good.**
- Input: 290 ppm of traffic comes, and 30 s later a 6,000 ppm truck. The traffic goes after 10 minutes.
  An hour later, `set_presence(400)`. An hour after that, the truck leaves at once. With a cut from 900
  to 600, 420 ppm of traffic does the same.
- Right: one `departed` (rule 8), as without the cut. The traffic was within the limit and is long
  gone, and README.md says that one such change is harmless to a vehicle that comes and goes briskly.
- Seen, in all 100: `trailer_dropped`, with nothing on the loop. The next truck there gives
  `trailer_collected` and `trailer_dropped`, and the space is still taken 8 hours later.

**4. A cut reports the arrival of something that left hours ago, and the space stays taken for good.**
- Input: 500 ppm stands for 5 minutes, and leaves evenly over 90 s, with no event. 2 hours later,
  `set_presence(400)`. It also happens with 560 ppm that leaves during a restart of 105 s, and a cut
  from 900 to 400.
- Right: no event. The loop has read empty for 2 hours.
- Seen, in 97 of 100: `arrived`. A truck that then comes and goes leaves it a `dropped_trailer`, and
  it's still that 8 hours later.

**5. An empty space comes back from an outage as occupied, if the lot is warming.**
- Input: every loop warms by 2 degrees a minute, which is half the limit. A 900 ppm car comes. 20 s
  later the loop is cut, and the car leaves. The loop is mended after 7 minutes, and the warming stops
  a minute after that.
- Right: free, as it is in steady weather. Or else uncalibrated, as it is if the car had stood for 5
  minutes: NOTES.md says so where the neighbors' drift shows a move that weather alone could explain.
- Seen, in all 100: `restored` as occupied, and it's still that 2 hours later. An empty loop that's
  `loose` for 5 minutes in that weather ends the same way in 6 runs of 200, until a truck has come
  and gone.

### Known gaps, for the owner to decide
README.md or NOTES.md names each of these. I saw each, and none gives a warning unless it says so.

A space is free with a vehicle on it:
- At 900, 700 ppm stands for 5 minutes and goes, and a 1,000 ppm car comes 30 s later. The car is
  missed, and the space is `below_empty` when it leaves. That's the ticket's first case with a longer
  stay, and goes against its second must-hold. It needs no change: at 600, a 900 ppm car is missed
  20 s after 500 ppm that stood for half an hour has gone.
- At 900, 500 ppm stands for half an hour, and isn't counted by a cut to 450. Its space is `below_empty`
  when it goes, and a 600 ppm vehicle that comes a minute later has it restored as free.
- An 800 ppm car is missed if 290 ppm of traffic leaves as it comes. A 650 ppm trailer is taken for a
  departure if that traffic leaves 10 s after the drop.
- After a raise to 1,500, a 700 ppm car is freed if 550 ppm of traffic creeps in over 20 minutes, while
  its loop cools by 30 ppm a minute more than the others, and then leaves at once.
- If 1,100 ppm vehicles fill an empty lot in a break of 5 minutes, every space comes back free.
- A loop that sinks by 500 ppm every 40 s under a trailer is free for 197 s before it's `sunk`.

An empty space is lost until an attendant sees to it:
- After a raise to 1,500, an 800 ppm car isn't seen to leave if 400 ppm of traffic has come and gone, or
  if its loop has warmed by 15 ppm a minute more than the others for half an hour.
- After 1,500 was tried for one scan, a 1,200 ppm vehicle that crawls out in 90 s, an hour later, isn't
  seen to leave. With no change, that's so if it takes 5 minutes.
- A cut from 1,500 to 200, just after 700 ppm of traffic has left, has the loop reported as `sunk`.

## 2027-01-09, second review, of 826d9fd
The first review looked mostly at `set_presence`, so this one never calls it. From programs that aren't
committed, I tried crawls of up to 9 minutes, lots in which no loop can lend drift, slow cards, uneven
scans, and about a million short random runs that put an outage or a break in the middle of a move.

I found nothing wrong in the demo, in four months of a busy lot with restarts, in 5,000 odd layouts and
card settings, or in 3,000 random orders of `reset`, `calibrate` and `resume`. All of 30,000 saves made
by the driver of 950446c, from before `set_presence`, were resumed with their statuses.

### Bugs
The cases are set up as in the first review, whose numbers these follow. Each ran with 100 seeds.

**6. With no loop to lend drift, a truck that crawled in frees its space by dropping its trailer.**
- Input: 150 ppm of traffic passes each other loop for 2 s in every 20. While the lot cools by 2 degrees
  a minute, a 6,000 ppm truck comes in evenly over 4 minutes. The cooling stops a minute later. After 8
  hours the truck drops a 1,200 ppm trailer. It's the same in steady weather if it takes 7 minutes to
  come, and with no traffic if 8 is the only calibrated space, as it may be at first in a full lot.
- Right: `trailer_dropped`, as in a quiet lot. Or else a lost calibration, as when the truck takes 2
  minutes. README.md only warns that a crawl in can hide a vehicle that's little over `presence`.
- Seen, in all 100: `departed`, and the space is still free an hour later. When the trailer is collected
  and taken away, the space is `below_empty`, and then loses its calibration.

**7. A restart of 66 to 73 s can lose every calibration, where a longer one loses none.**
- Input: the ticket's lot is saved, and resumed with a break of 70 s. No vehicle moves. For the next
  15 s, 200 ppm of traffic is on every loop for 2 s in every 4. Or there's no traffic, and the card gives
  no counts in the second scan. The first does it from 67 s on, and the second from 66.
- Right: every space is as it was, as it is after a break of 60 s, 74 s or 5 minutes. README.md says that
  the count is kept through a restart of up to 8 minutes, and that each loop carries on after up to 73 s.
- Seen, in all 100: all 12 spaces are `uncalibrated`, and need an attendant.
- Scans that are 1 s apart, give or take 1 ms, are enough: a break of 72.5 s then lost the lot in 23 runs.
  One space is lost in all 100 if its truck takes 20 s to come or go straight after a break of 55 to 73 s.

**8. With no loop to lend drift, a truck that crawls out leaves a dropped trailer for good.**
- Input: the traffic of bug 6, or 8 as the only calibrated space, in steady weather. A 6,000 ppm truck
  stands for 10 minutes, and leaves evenly over 4.
- Right: one `departed` (rule 8), as in a quiet lot, or else a lost calibration. README.md only excuses a
  vehicle that's hardly faster than weather, and this one is six times as fast as the limit.
- Seen, in all 100: `trailer_dropped`, and the empty space is still taken 8 hours later. The next truck
  there gives `trailer_collected` and `trailer_dropped`.

**9. One missed count, as a trailer crawls out, leaves it in the space for good.**
- Input: a dropped trailer of 1,200 ppm stands for 10 minutes, and leaves evenly over 90 s. The loop is
  `cut` for the 30th scan of those alone.
- Right: the space ends free, as it does with no missed count. Two thirds of the move come after the
  outage, and README.md says that such a trailer is seen out if it takes up to 200 s.
- Seen, in all 100: `restored` as a dropped trailer, with no `departed` in 8 hours. The next truck there
  doesn't clear it.

**Bug 5 is wider than it says.** The car needn't have just come, or leave in the outage. A 900 ppm car
stands for an hour, and its loop is cut for 9 minutes in the same warming. If it leaves 2, 5 or 8 s after
the loop is mended, its space is still occupied 2 hours later, in all 100.

### Known gaps, for the owner to decide
Each leaves a space free with a vehicle on it, with no warning.
- NOTES.md weighs an unsettled move as it was last seen before a long break. So a 900 ppm car that's
  13 s into a 20 s arrival at the start of a break of 2 minutes is missed, in all 100, with no weather or
  traffic to hide it. It's counted if the break lasts 1 minute.
- README.md says that a loose loop never passed for a departure in 10,000 runs, and that a slow card
  works. If each scan takes 3 s, a minute of `loose` under a 4,000 ppm truck frees its space in 32 runs of
  1,000. At 10 s, 5 minutes of it do in 141. None was still free 10 minutes after the loop was mended.
