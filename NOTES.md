# Notes

## Open questions about the spec
None. The owner has settled the earlier ones, which are under "Decisions".

## Rules that must always hold
1. On every departure, an extension never cuts the cross street below its minimum green, or lasts
   longer than the team allows.
2. The bus never crosses on red, and never waits at a green.
3. Arrival chances total exactly one at every junction, for one departure or a whole timetable, and
   each second's chance is exact.
4. Seconds gained at one light and lost waiting at the next are never claimed as savings.
5. Equipping a junction never makes the bus later.
6. No other choice within the budget saves the riders more than the one that's recommended.
7. A timetable's chances, means and savings are exactly those of its single departures, weighted by
   riders.
8. Time before a bus leaves is never journey time.
9. Every hold is a whole number of its signal's steps, and one step fewer wouldn't have got the bus
   through.
10. A corridor without `extension_step` gets the answers of controllers that can hold a green for
    any number of seconds.
11. No bus, whenever it arrives, leaves a cross street less than "At worst", and that's never below
    its minimum.
12. How a stop's delays are split into rows changes no figure and no recommendation.

## Other rules
### Decisions
- Departures and travel times are exact. A bus that may leave in any second is a period of a
  `timetable` without `every`.
- The cross street pays for an extension in the same cycle, so the bus's next green starts on time.
  A red is never cut short, and there are no queues: a bus goes as soon as it's green.
- A last step that doesn't fit gives no hold. So with a step of 4 and room for 10 s, the longest
  hold is 8 s, and a bus that needs 9 s gets none and stops.
- "Green held" is a share of riders, since a period without `every` doesn't say how many buses run.
- "Best" means the shortest mean journey to the route's end, which is where the file says. A light
  beyond it isn't known, so a route should include every light that could take a gain back.
- `plan` recommends any saving above zero, even one that prints as `<0.01 s`.
- Each stop's delay is independent of the others, and of how late the bus is.
- The search has no cap on its time or memory.
- `arrivals` is plain UTF-8, with no byte-order mark.
- Names, including periods' names, are compared exactly, so "A" and "A " are different.

### Timetables
- A period's name can't be blank, like any other name. It may be "Overall", and the report's own
  `Overall` is always the last row.
- `Overall` counts a departure once for each period that has it, and so does the limit of 100,000.
  Its rider time comes from the exact saving, so it may differ from the sum of the printed rows.
- `--period` keeps the file's order, whatever order the options come in.
- A corridor with `departure` has no table of periods, and `arrivals` doesn't reduce its `out_of`.
  A timetable of one departure has the table, and is reduced.

### Signals, figures and names
- A green of 30 s from offset 0 covers seconds 0 to 29. A bus that arrives in second 30 needs 1 s
  more, and so one step. Crossing takes no time.
- A green is held only if that gets the bus through, and only to the end of the step in which it
  crosses. The cross street pays for all of that step.
- Rule 1 is about the whole hold, and a step is never cut short to meet it.
- An `extension_step` that's longer than any allowed hold is accepted, and that signal never holds
  its green. If it's a candidate, `plan` says so first, even if the plan saves no time. Those lines
  are in the route's order, and the other commands don't print them.
- What a signal can spare is the lesser of `max_extension` and `cross_green` less `cross_min_green`.
  It may be 0, and `plan` names such a candidate too.
- `plan` never recommends a junction that adds nothing. Between equal savings it takes the fewest
  junctions, and then those that come first on the route.
- `--equip` takes any signal on the route, even one that isn't a candidate.
- Signal names have to differ.
- An unknown field is refused. The message gives the line of its name, the object that it's in, the
  name, and any field that it may be a misspelling of.
- A delay may be listed twice, and its odds then add up, even past 64 bits. A delay with odds of 0
  never happens, so it doesn't count as the fastest or the slowest.
- The median and "95% within" are the first second by which at least that share of journeys has
  ended.
- Figures are rounded to the nearest only as they're printed, so two printed means may differ from
  the printed saving by 0.01 s. What's possible but rare prints as `<0.1%`, `>99.9%`, `<0.01 s`
  or `<0.01 h`.
- In `arrivals`, a point's rounded chances total exactly one too, so each may be off by up to one in
  its last place.
- A control character in a name prints as U+FFFD in a report. In `arrivals`, a name that a
  spreadsheet would take for a formula also gets a `'` in front.
- A corridor is refused if its latest departure, its travel times, the longest possible delay at
  each stop and a whole red at each light add up to more than a 64-bit number holds. A period's
  `last` counts only if a bus leaves then.
