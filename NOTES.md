# Notes

## Open questions about the spec
- **Does the bus leave at a known second?** The spec says "one bus", so it does, and that can decide
  what's bought. In examples/caracas.json, Calle 32 + Calle 34 saves 6.83 s, but nothing if the bus
  leaves 30 s later. Over all starts it saves 1.77 s, and Calle 45 + Calle 63 is best, with 6.34 s.
  README.md shows how to cover a range of starts. `plan` could do so by default.
- **Who pays for an extension?** The cross street does, in the same cycle, so the bus's next green
  starts on time. A red is never cut short, and there are no queues: a bus goes as soon as it's green.
- **What does "best" mean?** The shortest mean journey, to the end of the route. A light beyond the
  end isn't known, so a route should include every light that could take a gain back. If the
  example ended at Calle 34, its saving would be 25.45 s and not 6.83 s.
- **Are delays related?** Each stop's delay is taken to be independent of the others, and of how
  late the bus is.
- **How short is "a short candidate list"?** There's no limit, and no warning: a long list with a
  large budget can take minutes or use up the memory (README.md has figures). `plan` could refuse a
  search above some size, but would then refuse some that a larger machine can finish.
- **Is `arrivals` for scripts or for Excel?** It's plain UTF-8, which suits scripts. Excel needs a
  byte-order mark to show a name such as "Américas" properly, and a script may take that mark for
  part of the first heading. A spreadsheet also rounds a long `ways` or `out_of`.
- **Should names that look alike be refused?** They're compared exactly, so "A" and "A " are two
  signals, though a report shows no difference. Two that differ only in a control character get the
  same name in `arrivals` too.

## Rules that must always hold
1. An extension never cuts the cross street below its minimum green, or lasts longer than the team
   allows.
2. The bus never crosses on red, and never waits at a green.
3. Arrival chances total exactly one at every junction, and each second's chance is exact.
4. Seconds gained at one light and lost waiting at the next are never claimed as savings.
5. Equipping a junction never makes the bus later.
6. No other choice of as many candidates saves more than the one that's recommended.

## Other rules
- A green of 30 s from offset 0 covers seconds 0 to 29. A bus that arrives in second 30 needs an
  extension of 1 s. Crossing takes no time.
- A green is held only if that gets the bus through, and only until it has crossed.
- `plan` never recommends a junction that adds nothing. Between equal savings it takes the fewest
  junctions, and then those that come first on the route.
- `--equip` takes any signal on the route, even one that isn't a candidate.
- Signal names have to differ. An unknown field is refused.
- A delay may be listed twice, and its odds then add up. A delay with odds of 0 never happens, so it
  doesn't count as the fastest or the slowest.
- The median and "95% within" are the first second by which at least that share of journeys has
  ended.
- Figures are rounded to the nearest only as they're printed, so two printed means may differ from
  the printed saving by 0.01 s. What's possible but rare prints as `<0.1%`, `>99.9%` or `<0.01 s`.
- In `arrivals`, a point's rounded chances total exactly one too, so each may be off by up to one in
  its last place.
- A control character in a name prints as U+FFFD in a report. In `arrivals`, a name that a
  spreadsheet would take for a formula also gets a `'` in front.
- A corridor is refused if its departure, its travel times, the longest possible delay at each stop
  and a whole red at each light add up to more than a 64-bit number holds.
