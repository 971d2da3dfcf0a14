# Notes

## Open questions about the spec
- **How does the driver learn what an empty space reads?** One reading can't tell a truck from a
  loop that runs a little fast, and taking the first reading as empty would forget every parked
  truck at a restart. So a person has to see each space empty, and until then it counts as faulty.
  That's also so after a restart, since nothing is saved, and the weather has moved meanwhile.
- **What is a dropped trailer to a single loop?** It's taken to be a truck's strong signal that
  falls to a weak one and stays there. It counts as occupied.
- **Which loops are neighbors?** One list of adjacent pairs says both which loops interfere and
  which share their weather.

## Rules that must always hold
1. Loops that interfere are never energized together.
2. An occupied space never becomes free through baseline adjustment alone.
3. A truck that stands still all night is never forgotten, whatever the temperature does.
4. Free, occupied and faulty spaces always add up to the size of the lot.
5. A broken loop is never counted as free.
6. Every scan covers the whole lot, within a second.
7. Each arrival, departure and dropped trailer is reported once.
