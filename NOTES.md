# Notes

## Rules that must always hold
1. A green is held only if that gets the bus through, and for the fewest whole steps that do. On
   every departure, the whole hold leaves the cross street its minimum green, and lasts no longer
   than the team allows. A step is never cut short to fit, so a bus whose last step doesn't fit gets
   no hold.
2. The bus never crosses on red, and never waits at a green.
3. Arrival chances total exactly one at every junction, for one departure or a whole timetable, and
   each second's chance is exact.
4. Seconds gained at one light and lost waiting at the next are never claimed as savings.
5. Equipping a junction never makes the bus later.
6. No other choice within the budget saves the riders more than the one that's recommended.
7. A timetable's chances, means and savings are exactly those of its single departures, weighted by
   riders.
8. Time before a bus leaves is never journey time.
9. No bus, whenever it arrives, leaves a cross street less than "At worst", and that's never below
   its minimum.
10. How a stop's delays are split into rows changes no figure and no recommendation.

## Other rules
### Lights and stops
- A green of 30 s from offset 0 covers seconds 0 to 29, so a bus that arrives in second 30 needs 1 s
  more. Crossing takes no time.
- The cross street pays for a hold in the same cycle, so the bus's next green starts on time. A red
  is never cut short, and there are no queues: a bus goes as soon as it's green.
- Each stop's delay is independent of the others, and of how late the bus is.
- A delay with odds of 0 never happens, so it doesn't count as the fastest or the slowest.

### Plans
- `plan` recommends any saving above zero, even one that prints as `<0.01 s`.
- What a signal can spare is the lesser of `max_extension` and `cross_green` less `cross_min_green`.
  A signal that can spare less than one step, or nothing, is accepted. Only `plan` names such
  candidates, in the route's order, and it does so even if the plan saves no time.
- `--equip` takes any signal on the route, even one that isn't a candidate.

### Names and refusals
- No name can be blank. Names are compared exactly, so "A" and "A " are different.
- A period may be named "Overall". The report's own `Overall` is always the last row.
- A control character in a name prints as U+FFFD. In `arrivals`, a name that a spreadsheet would
  take for a formula also gets a `'` in front.
- An unknown field is refused. The message gives the line of its name, the object that it's in, the
  name, and any field that it may be a misspelling of.
- A corridor is refused if its latest departure, its travel times, the longest possible delay at
  each stop and a whole red at each light add up to more than a 64-bit number holds. A period's
  `last` counts only if a bus leaves then.

### Printed figures
- Figures are rounded to the nearest only as they're printed. So two printed means may differ from
  the printed saving by 0.01 s, and `Overall`'s rider time may differ from the sum of its rows.
- What's possible but rare prints as `<0.1%`, `>99.9%`, `<0.01 s` or `<0.01 h`.
- `Overall` counts a departure once for each period that has it.
- A timetable of just one departure is still a timetable: it has the table of periods, and
  `arrivals` reduces its `out_of`. With `departure`, `out_of` isn't reduced.
- `arrivals` is plain UTF-8, with no byte-order mark. A point's rounded chances total exactly one,
  so each may be off by up to one in its last place.
