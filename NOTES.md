# Notes

## Open questions about the spec
There are none.

## Rules that must always hold
Times and signals on this page are for the default settings.
1. Loops that interfere are never energized together.
2. Every scan covers the whole lot, within a second.
3. Free, occupied and faulty spaces always add up to the size of the lot.
4. A broken loop is never counted as free, and nor is one left so that keeps falling faster than
   weather.
5. An occupied space never becomes free through baseline adjustment alone.
6. A vehicle that stands still is never forgotten. That holds all night, whatever the temperature
   does and however many others come and go around it. It holds through any break, wherever a stall
   falls and whatever the rest of the lot did meanwhile.
7. Each arrival, departure and dropped trailer is reported once. Where a change of `presence` sets
   this against rule 6, rule 6 wins, so a space can stay occupied.
8. A vehicle that comes at once onto a still, free loop is counted, whatever stood there before.
9. Neither weather during a truck's crawl nor a raise of `presence` turns a dropped trailer into a
   departure. For a crawl, that has these limits:
   - The trailer is 700 ppm or more, and each move is at least 720 ppm a minute, or 480 in steady
     weather. Keeping the rule for every signal would cost calibrations after ordinary moves.
   - Borrowed drift is trusted through the crawl.
   - With no loop to lend drift, a weak signal after a long crawl loses the calibration, even if the
     weather was really steady. It reads just like an empty space after a warm crawl, which would
     otherwise stay taken for good with no warning.
10. A restart gives the same statuses and events as a stall of the same length.
11. Light traffic or one missed scan after a restart never loses a lot that a longer restart would
    keep.
12. A damaged save, or another lot's, is never resumed.
13. A change of `presence` that's refused, or that's to the value in force, changes nothing.
14. A vehicle that comes after a change of `presence` is judged by the new value. But a space that's
    `below_empty` after a cut may miss a weak one.

## Other rules
These are the ones that SPEC.md, README.md and its page LIMITS.md don't give.

### Vehicles
- A truck that drives across a space is reported in and out, and one that replaces another within
  3 s isn't reported.
- If traffic never lets a loop be still, 10 s with no more than traffic on it count as still.
- A shorter settling time doesn't shorten the 9 s that restore a loop or collect a trailer. The 9 s
  of stillness before a sudden arrival don't follow the settling time at all.
- A vehicle that's too weak to have been a truck, in any weather, doesn't carry the unknown weather
  of its arrival over to its departure.

### Faults and calibration
- A faulty loop's 9 s run from its first good reading. What came or went while it was faulty isn't
  reported as an arrival or a departure.
- A loop that has sunk shows as `sunk`, unless its count is missing or out of range. It lends no
  drift.
- A loop that keeps moving by more than traffic could loses its calibration as a broken one does,
  after 10 minutes or 75 s. A break of over 25 s counts toward those 75 s, less up to 30 s if the
  loop was still within them when the break ended.
- A loop also loses its calibration if its neighbors' drift says that a vehicle moved during an
  outage, but weather alone could explain its own readings. In steady weather, that's so when a
  1,200 ppm trailer leaves in an outage of more than 3.5 minutes.
- A space that's reset and calibrated between two scans is never faulty for that. If it was
  occupied, the next scan reports a departure. If it was faulty, it needs only 3 s to be restored.
- Naming a space that isn't in the lot is the caller's bug, and panics.

### Stalls and breaks
- A break that's negative loses every calibration, and so does a card's clock that goes back under a
  running detector.
- A break is long if it would use up every loop's 75 s even with the quickest settling, at the pace
  of the scans before it. That's over 73 s with a scan each second, over about 72 s with quicker
  ones, and less if the loops haven't settled since the last break.
- A scan that overruns is still used. If it overran by more than the time since the last one
  started, a wait that begins in it, such as the 3 s before a departure, runs from its end.
- A scan with a long break inside it isn't whole. Its counts only show which loops are broken, and
  the spaces that may come back show `coming_back` already.
- If scanning stalls before a vehicle's move is over, and its loop falls by no more than weather and
  traffic could make it, then or later in that move, the space is only given up if it would be had
  the stall been in the fastest cooling.
- In bridging, the median of an even number of changes is the lower of the middle two. A space that
  has been reset since the last scan isn't counted.
- If a loop agrees, a truck that left a second before a long break comes back as a free space.
- A loop that has moved in a bridged break, and reads 600 ppm below empty in the lot's weather, is
  `below_empty`. It's then in an outage like any other, and keeps its vehicle.
- How a layout's adjacent pairs are listed doesn't matter to a save.

### Changes of `presence`
- If `presence` is raised more than once in a move, the move goes by the lowest value.
- A cut takes a free loop that's below its baseline for empty, since the old value had accepted it.
- In a bridged break, a vehicle that keeps an earlier value has only stayed, or moved, if both
  values say so. Otherwise its space loses its calibration.
