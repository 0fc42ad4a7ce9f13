# Green Lights for the Bus

Carries a bus's exact arrival-time odds through a corridor of signals and stops, and finds where
holding a green light would save the most.

Build it with `stet release -o out/green-lights`, and then:

    out/green-lights plan examples/caracas.json --junctions 3
    out/green-lights forecast examples/caracas.json
    out/green-lights forecast examples/caracas.json --equip "Calle 34" --equip "Calle 63"
    out/green-lights arrivals examples/caracas.json --equip "Calle 34"

- `plan` finds the candidates that shorten the mean journey most, and shows their forecast.
- `forecast` shows the chance of stopping at each light and the journey times. With `--equip`, it
  sets them beside today's, and shows what the extensions cost each cross street.
- `arrivals` lists, as CSV, the chance of reaching each signal and the route's end in each second.
  The exact chance is `ways` divided by `out_of`, and `chance` is that to nine places.

The example's figures are made up. Its plan begins as below: the bus gains 25 s at the first two
lights, but later ones take most of that back.

    Best choice of up to 3 junctions  Junctions  Mean saving
    Calle 34                                  1       6.24 s
    Calle 32 + Calle 34                       2       6.83 s
    Equipping more of the candidates, up to 3, saves nothing further.

    Equipping Calle 32 + Calle 34 saves 6.83 s on the mean journey.

    Signal    Stop chance  Equipped  Mean wait  Equipped
    Calle 32        20.0%      0.0%     8.20 s    0.00 s
    Calle 34        55.0%     20.0%    24.85 s    7.60 s
    Calle 45        25.0%     80.0%     8.62 s   23.94 s

The exit code is 1 for a mistake in the corridor or in a signal's name, and 2 for a wrong option or
a file that can't be read. It's 101 if the output can't be written.

## The corridor
A corridor is a JSON file, or `-` for standard input. Times are whole seconds, on one clock that
all the signals share, such as seconds since midnight.

```json
{
  "departure": 0,
  "candidates": ["A"],
  "route": [
    {"type": "stop", "name": "Portal",
     "delays": [{"seconds": 10, "odds": 1}, {"seconds": 17, "odds": 3}]},
    {"type": "travel", "seconds": 15},
    {"type": "signal", "name": "A", "cycle": 60, "offset": 0, "green": 30,
     "cross_green": 24, "cross_min_green": 18, "max_extension": 10}
  ]
}
```

| Field | Meaning |
|-|-|
| `departure` | When the bus begins the first step of the route |
| `candidates` | The signals that `plan` may choose from. It's the only field that may be left out |
| `odds` | A whole number, relative to the stop's other delays: a percentage, or a count of buses |
| `cycle`, `offset` | The bus's green begins at `offset`, and at every whole cycle before and after it |
| `green`, `cross_green` | The bus's green and the cross street's. The rest of the cycle never changes |
| `cross_min_green` | The least green that the cross street may be left |
| `max_extension` | The longest that the bus's green may be held, if the cross street can spare it |

Every answer is for a bus that leaves in exactly the second of `departure`, and the best junctions
for one that leaves half a minute later may be quite different. To cover a range of starts, begin the
route with a stop that has a delay for each second of that range. That wait then counts in the
journey time, but not in a saving.

`plan` tries every combination, so keep the list of candidates short and the budget small. Nothing
limits its time or memory. These rough figures are for four cores, and 60 delays at each stop:

| Junctions | Candidates | Signals | Time | Memory |
|-|-|-|-|-|
| 5 | 20 | 40 | 1.5 s | 0.1 GB |
| 20 | 20 | 40 | 25 s | 0.2 GB |
| 6 | 30 | 60 | 45 s | 2 GB |
| 5 | 40 | 40 | 45 s | 3.5 GB |
| 24 | 24 | 40 | over 3 minutes | 0.7 GB |

## What's proved
- An extension never cuts the cross street below its minimum green, or passes `max_extension`.
- The bus crosses only on green, and never waits at one. An equipped junction stops it only if no
  allowed extension would let it through.
- Arrival chances total exactly one at every junction and at the end. Each second's chance is the
  one that following every combination of delays would give.
- A saving is exactly the fall in the mean time to the end of the route, so seconds that a later
  light takes back are no part of it.
- Equipping more junctions never raises the mean journey, or the chance of missing any deadline.
- No choice of candidates within the budget saves more than the one that the search recommends, and
  every choice of fewer junctions saves less. Each smaller choice that it lists is the best of its
  size too. If it lists none, no choice within the budget saves anything.
- Each light's stop chance, mean wait and chance of a held green are exactly those that following
  every combination of delays would give.
- A cross street's green "at worst" is exact: no bus leaves it less, and some bus leaves it that.
- A percentile is the first possible journey time by which that share of journeys has ended. No
  journey is faster than the 0th, or slower than the 100th.
- A corridor is accepted only if its signals' names differ, and each candidate is a different one of
  them. A list of signals to equip is accepted just when each is a different signal on the route.

The proofs start from the corridor as it was read, and stop at exact numbers and lists of names,
before they're turned into text. They're about the model in src/journeys.stet and src/signal.stet,
whose assumptions are at the top of NOTES.md. They cover the runs that finish: they don't rule out a
crash, or limit time or memory.

## What's only tested
- That the commands pass on the right budget and signals, and that each name and figure is printed
  in its own row and column, such as the 95th percentile beside "95% within". Forecast reports are
  compared with a slow model on generated corridors, and `plan`'s table of choices with examples.
- That a tie between choices of the same size goes to the junctions that come first on the route.
- The printed decimals, and that the rounded chances in `arrivals` total one. Only the step that
  rounds a fraction to the nearest unit is proved.
- Reading the JSON, accepting a valid corridor, and the messages and exit codes.
- That an accepted corridor gets an answer and not a crash, even at the very end of the clock.

## What's checked as it runs
- A signal plan that doesn't fit its cycle, or is already below its minimum green, is refused as
  it's read. So is a stop with no possible delay.
- If a sum of seconds overflowed, or the search lacked a second or a size of choice that it needs,
  the program would stop, and print no answer.
