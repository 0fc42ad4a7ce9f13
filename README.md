# Green Lights for the Bus

This command helps a signal team choose which junctions to equip with bus priority, when it can
afford only a few. An equipped junction holds its green a little longer for a bus that would just
miss it.

You describe a route's signals, travel times, boarding delays and timetable in a file. The program
works out the exact chance that a bus reaches each light in each second, and finds the junctions
that would save the riders the most time. It judges them together, so seconds that are gained at one
light and lost at the next don't count as a saving.

## Making a plan
From the top of the project, build the program, and ask for the best two junctions on an example
route. The example's figures are made up.

    stet release -o out/green-lights
    out/green-lights plan examples/caracas-day.json --junctions 2

The second command prints this:

    Best choice of up to 2 junctions  Junctions  Mean saving
    Calle 45                                  1       3.26 s
    Calle 45 + Calle 63                       2       6.50 s

    Equipping Calle 45 + Calle 63 saves 6.50 s on the mean journey.

    Signal    Stop chance  Equipped  Mean wait  Equipped
    Calle 32        49.4%     49.4%    11.39 s   11.39 s
    Calle 34         6.9%      6.9%     3.12 s    3.12 s
    Calle 45        52.7%     43.0%    16.93 s   10.99 s
    Calle 53        38.6%     34.8%    10.93 s   11.32 s
    Calle 57         0.0%      0.0%     0.00 s    0.00 s
    Calle 63        18.5%     16.0%     3.25 s    2.30 s

    Journey        Today  Equipped
    Mean        431.33 s  424.84 s
    Fastest        352 s     352 s
    Median         428 s     422 s
    95% within     496 s     492 s
    Slowest        540 s     534 s

    Signal    Green held  Cross green  If on time  At worst  Minimum
    Calle 45        9.7%         57 s        42 s      42 s     40 s
    Calle 63        5.7%         54 s        42 s      42 s     35 s

    Period        Departures  Riders     Today  Equipped  Saving  Rider time saved
    Morning peak        3600   12000  431.69 s  425.35 s  6.34 s           21.13 h
    Midday               162   18000  430.69 s  423.91 s  6.78 s           33.89 h
    Evening peak        7200   20000  431.69 s  425.35 s  6.34 s           35.22 h
    Overall            10962   50000  431.33 s  424.84 s  6.50 s           90.24 h

The first table gives the best choice of each size. The others set today's figures beside those for
the last choice, which is the one that's recommended.

- Every chance, mean and percentile is for one rider drawn from the whole timetable, whose journey
  is timed from their own bus's departure. "Fastest" and "Slowest" cover every departure.
- "Green held" is the share of riders whose bus gets through by a hold. It isn't a share of buses,
  since a period may not say how many buses run.
- "If on time" and "At worst" say how little green a cross street can be left. "If on time" is for
  the file's buses, with its departures, travel times and delays. "At worst" is for a bus that
  arrives in any second at all: it's the cross green less the longest hold that the signal can give.
- "Rider time saved" is the riders times the exact saving.

## What the figures assume
**The figures, savings and plan hold only for the departures, travel times, delays and lights in the
file,** and with `--period`, only for those periods. Departures and travel times are taken as exact.
Buses that are a few seconds off either may save much less, and may leave a cross street less than
"If on time", but never less than "At worst". So leave a period's `every` out unless the buses keep
to the second.

**The journey ends where the file's route does.** A light beyond that may take a saving back, so
include every light that could.

**Buses never meet.** Each runs alone, so none queues behind another, takes its riders, or uses a
green that was held for it. NOTES.md has the smaller assumptions, under "Lights and stops".

## The commands
    out/green-lights plan examples/caracas-day.json --junctions 2 --period "Morning peak"
    out/green-lights forecast examples/caracas-day.json
    out/green-lights forecast examples/caracas-day.json --equip "Calle 34" --equip "Calle 63"
    out/green-lights arrivals examples/caracas-day.json --equip "Calle 34"

- `plan` finds the candidates that shorten the riders' mean journey most, and shows their forecast.
  It makes one choice for all the periods. It begins with a line for each candidate that can never
  hold its green, because it can spare less than one step. `-n` is short for `--junctions`.
- `forecast` shows the chance of stopping at each light and the journey times. With `--equip`, it
  sets them beside today's, and shows what the extensions cost each cross street.
- `arrivals` lists, as CSV, the chance of reaching each signal and the route's end in each second of
  the clock. The exact chance is `ways` divided by `out_of`, and `chance` is that to nine places.
  For a timetable, each point's `out_of` is the smallest that keeps its `ways` whole.
- With `--period NAME`, which can be repeated, each of them answers as if the file had only those
  periods. The whole file still has to be valid.

The exit code is 1 for a mistake in the corridor or in the name of a signal or a period, and 2 for a
wrong option or a file that can't be read. It's 101 if the output can't be written.

## The corridor's file
A corridor is a JSON file, or `-` for standard input. Times are whole seconds, on one clock that
all the signals share, such as seconds since midnight.

```json
{
  "timetable": [
    {"name": "Peak", "first": 25200, "last": 28799, "every": 180, "riders": 9000},
    {"name": "Evening", "first": 68400, "last": 71999, "riders": 1500}
  ],
  "candidates": ["A"],
  "route": [
    {"type": "stop", "name": "Portal",
     "delays": [{"seconds": 10, "odds": 1}, {"seconds": 17, "odds": 3}]},
    {"type": "travel", "seconds": 15},
    {"type": "signal", "name": "A", "cycle": 60, "offset": 0, "green": 30,
     "cross_green": 24, "cross_min_green": 18, "max_extension": 10, "extension_step": 4}
  ]
}
```

| Field | Meaning |
|-|-|
| `timetable` | Periods with different names. They may overlap, and come in any order. They have at most 100,000 departures in all, and one that's in two periods counts in both |
| `first`, `last`, `every` | Buses begin the route at `first`, and every `every` seconds after it, up to and including `last`. `every` may be left out, and is then 1, for a bus that may leave in any second |
| `riders` | The whole period's total, shared equally among its departures |
| `departure` | In place of `timetable`, the one second at which one bus begins the route |
| `candidates` | The signals that `plan` may choose from. It may be left out |
| `odds` | A whole number, relative to the stop's other delays: a percentage, or a count of buses |
| `cycle`, `offset` | The bus's green begins at `offset`, and at every whole cycle before and after it |
| `green`, `cross_green` | The bus's green and the cross street's. The rest of the cycle never changes |
| `cross_min_green` | The least green that the cross street may be left |
| `max_extension` | The longest that the bus's green may be held, if the cross street can spare it |
| `extension_step` | The controller holds its green this many seconds at a time. It's a whole number, at least 1. It may be left out, and is then 1 |

A signal holds its green for the fewest whole steps that get the bus through. The bus crosses in the
second that it arrives, but the cross street pays for the whole hold. The whole hold also has to fit
within `max_extension` and `cross_min_green`. So A, which can spare 6 s, holds its green for 4 s for
a bus that needs 1 to 4 s, and stops one that needs 5 s. At worst, its cross street keeps 20 s.

A stop's delays may be a log with a row for each observed bus. Rows with the same `seconds` are
added up as they're read.

With `departure`, as in examples/caracas.json, every answer is for exactly that second, and there's
no table of periods. The best junctions for a bus that leaves half a minute later may be quite
different, so use a timetable to decide what to buy.

## What's proved
The compiler proves what follows for every corridor. These rules are about each light, whenever a
bus arrives:
- A held green never cuts the cross street below its minimum green, or passes `max_extension`.
- The bus crosses only on green, and never waits at one. An equipped junction stops it only if no
  allowed number of whole steps would let it through.
- Every hold is a whole number of its signal's steps, and one step fewer wouldn't have got the bus
  through. With a step of 1, it's just the seconds that the bus needs.
- No bus leaves the cross street less than "At worst", and a bus in some second leaves it just that.
  It's never below the minimum green, or above "If on time".

These are about the figures, where "exact" means just what following every combination of delays
would give:
- Each second's arrival chance is exact, and they total one at every junction and at the end.
- Adding up a stop's rows keeps each delay's total odds, and changes no journey. A delay is left
  with one row, unless its odds pass 64 bits.
- Each light's stop chance, mean wait and chance of a held green are exact.
- A period has just the departures that its `first`, `last` and `every` give. They share its riders
  equally, and none is lost to rounding.
- A timetable's chances, mean journey and saving are exactly those of its single departures,
  weighted by riders. So is each period's own mean journey. Even "Green held" is a share of riders,
  and not of buses.
- Each journey is timed from its own bus's departure, and is no longer than the travel times, the
  longest delay at each stop and a whole red at each light.
- "Median" and "95% within" are the shortest times within which at least that share of riders
  finish. "Fastest" and "Slowest" are the shortest and longest journeys that can happen.
- "If on time" is the least green that any of the file's buses can leave the cross street, with each
  hold counted to the end of its step.

These are about savings and the plan:
- The overall saving is exactly the fall in the riders' mean time to the end of the route. Seconds
  that a later light on the route takes back are no part of it.
- Equipping more junctions never raises the mean journey, or any departure's chance of missing a
  deadline.
- No choice of candidates within the budget saves the riders more than the one that `plan`
  recommends, and every choice of fewer junctions saves less. Each smaller choice that it lists is
  the best of its size too. If it lists none, no choice within the budget saves anything.

These are about names and limits:
- A corridor is refused if two signals or two periods share a name, if a candidate is listed twice
  or isn't a signal on the route, or if it has more than 100,000 departures.
- The names given to `--equip` or `--period` are refused if one is unknown or listed twice, and
  accepted otherwise. `--period` keeps just those periods, in the file's order.

The proofs make the same assumptions as the figures, and their model is in src/journeys.stet and
src/signal.stet. They start from the corridor as it was read, and stop at exact numbers and lists of
names, before those are turned into text. They don't rule out a crash, or limit time or memory.

## What's only tested
- The commands pass on the right budget, signals and periods, and each name and figure is printed in
  its own row and column, such as the 95th percentile beside "95% within". Forecast reports are
  compared with a slow model on generated corridors and timetables, and `plan`'s table of choices
  with examples.
- `plan` begins by naming just the candidates that can never hold their greens.
- The table of periods adds up the departures and riders, and works out each row's saving and rider
  time from the right means and riders.
- `arrivals` reduces a timetable's `ways` and `out_of` as far as they go, and changes no chance.
- A tie between choices of the same size goes to the junctions that come first on the route.
- The printed decimals are right, and the rounded chances in `arrivals` total one. Only the step
  that rounds a fraction to the nearest unit is proved.
- The JSON is read as it's described above, a valid corridor is accepted, and each mistake gets its
  message and exit code.
- An accepted corridor gets an answer and not a crash, even at the very end of the clock.
- A plan for every second of a day takes under a minute, on the Caracas route and on one of 24
  signals. slow/whole_day.py checks a route of 40 signals, and has to be run by hand.
- A timetable of 40 repeats of the lights costs little more than one repeat, and a log of delays
  little more than its totals.

## What's checked as it runs
- A signal plan that doesn't fit its cycle, or is already below its minimum green, is refused as
  it's read. So is a stop with no possible delay, a period that ends before it begins, and a
  corridor that has both a `departure` and a `timetable`, or neither.
- If a sum of seconds overflowed, or the search lacked a second or a size of choice that it needs,
  the program would stop, and print no answer.

## Time and memory
`plan` tries every combination, so keep the list of candidates short and the budget small. Nothing
limits its time or memory. These rough figures are for four idle cores, one departure, and 60
different delays at each stop:

| Junctions | Candidates | Signals | Time | Memory |
|-|-|-|-|-|
| 5 | 20 | 40 | 0.5 s | 0.1 GB |
| 20 | 20 | 40 | 8 s | 0.2 GB |
| 6 | 30 | 60 | 15 s | 2 GB |
| 5 | 40 | 40 | 16 s | 3.5 GB |
| 24 | 24 | 40 | 150 s | 0.7 GB |

A timetable costs the search more, by the length of time that its buses cover. These are for 5
junctions:

| Route | Departures | Time | Memory |
|-|-|-|-|
| Caracas | 86,400, one in each second of a day | 1 s | 0.2 GB |
| Caracas | 100,000, each in its own period | 1.5 s | 0.4 GB |
| Caracas | 100,000, ten minutes apart | 20 s | 2.7 GB |
| 20 candidates among 40 signals | 60, a minute apart | 3 s | 0.6 GB |
| 20 candidates among 40 signals | 360, three minutes apart | 55 s | 7.3 GB |

The lights repeat after the least common multiple of their cycles, and buses that leave a whole
number of repeats apart are timed only once, whatever periods they're in. **Lights that don't repeat
within the timetable are slow,** since each departure then has to be followed by itself. These are
for the 40 signals, and a bus in any second of a day:

| Cycles | Repeat after | Command | Time | Memory |
|-|-|-|-|-|
| 90, 100 and 120 s | 1,800 s | `forecast` | 5 s | 0.3 GB |
| 90, 100 and 120 s | 1,800 s | `plan -n 1` | 14 s | 0.5 GB |
| Those, and 127, 131 and 137 s | over a century | `forecast` | 2 minutes | 0.3 GB |

A log of delays costs little more than its totals. With 5,000 rows and 60 different delays at each
stop, examples/caracas-day.json takes about a second to plan.

## Working on the program
A change has to pass `stet prove --thorough` and `stet test --thorough --scripts`. NOTES.md has the
rules that it has to keep.

Each module in src/ begins by saying what it's for, and most have tests beside them. The tests in
src/commands/ run whole commands, and the scripts in test/ run the built program on large corridors.
The slow models in src/model.tests and test/model.py, and the spec functions that the claims use,
repeat the program's logic on purpose. Keep them apart from it, so that one slip can't change both.
