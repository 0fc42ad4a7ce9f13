# Notes

## Open questions about the spec
- **Does the bus leave at a known second?** The spec says "one bus", so it does. The best junctions
  for a bus that leaves a little later may differ. To cover a range of starts, begin the route with
  a stop whose delays are that range. That wait then counts in the journey time, but not in a saving.
- **Who pays for an extension?** The cross street does, in the same cycle, so the bus's next green
  starts on time. A red is never cut short, and there are no queues: a bus goes as soon as it's green.
- **What does "best" mean?** The shortest mean journey, to the end of the route. A light beyond the
  end isn't known, so a route should include every light that could take a gain back.
- **Are delays related?** Each stop's delay is taken to be independent of the others, and of how
  late the bus is.

## Rules that must always hold
1. An extension never cuts the cross street below its minimum green, or lasts longer than the team
   allows.
2. The bus never crosses on red, and never waits at a green.
3. Arrival chances total exactly one at every junction, and each second's chance is exact.
4. Seconds gained at one light and lost waiting at the next are never claimed as savings.
5. Equipping a junction never makes the bus later.
6. No other choice of as many candidates saves more than the one that's recommended.

## Other rules
- A green of 30 s from offset 0 covers seconds 0 to 29. A bus that arrives in second 30 needs an
  extension of 1 s. Crossing takes no time.
- A green is held only if that gets the bus through, and only until it has crossed.
- `plan` never recommends a junction that adds nothing. Between equal savings it takes the fewest
  junctions, and then those that come first on the route.
- `--equip` takes any signal on the route, even one that isn't a candidate.
- Signal names have to differ, and are compared exactly. An unknown field is refused.
- A delay may be listed twice, and its odds then add up. A delay with odds of 0 never happens, so it
  doesn't count as the fastest or the slowest.
- The median and "95% within" are the first second by which at least that share of journeys has
  ended.
- Figures are rounded to the nearest only as they're printed, so two printed means may differ from
  the printed saving by 0.01 s. What's possible but rare prints as `<0.1%`, `>99.9%` or `<0.01 s`.
- In `arrivals`, a point's rounded chances total exactly one too, so each may be off by up to one in
  its last place.
- A control character in a name prints as U+FFFD in a report. In `arrivals`, a name that a
  spreadsheet would take for a formula also gets a `'` in front.
- A corridor is refused if its departure, its travel times, the longest possible delay at each stop
  and a whole red at each light add up to more than a 64-bit number holds.
