# Reviews
Both bugs below have since been fixed, and the owner has settled all seven questions. NOTES.md has
the answers.

## 2027-01-08, at 17742fe
I found no wrong figure and no crash, and one bug of speed.

### What I tried
- 4,000 random corridors through all three commands, against a separate model in exact fractions.
  Every table cell, CSV row and recommendation agreed. They had steps, ties, overlapping periods,
  `--period`, odds of 0, numbers up to 2^63 - 1, and departures near the end of the clock.
- Odd steps (0, `4.0`, `"4"`, `null`, 2^63), repeated and misspelled fields, a byte-order mark,
  UTF-16, and files that were empty, cut short, doubled or deeply nested. Each was read rightly or
  refused, and a mistake in a long file was given its own line.
- Names with commas, quotes, formulas, accents and control characters, wrong options, and a full
  output device.
- Timetables of up to a day on routes of 20 and 40 signals, and the gaps that are listed below.

### Bug: a whole day on a long route takes minutes where seconds would do
**Input.** README.md's route of 20 candidates among 40 signals, with one period for a day and
`every` left out. From the project's top:

```sh
python3 - > day.json <<'END'
import json
exec(open("test/long_corridor.py").read().split("def with_steps")[0])
corridor = make_corridor(signals=40, candidates=20, delays=60)
del corridor["departure"]
corridor["timetable"] = [{"name": "D", "first": 0, "last": 86399, "riders": 9000}]
print(json.dumps(corridor))
END
tmp/main forecast day.json
tmp/main plan day.json -n 1
```

**Right answer.** The same reports, in seconds. The route's cycles are 90, 100 and 120 s, so its
lights repeat every 1,800 s. With `"last": 1799`, the program prints the same reports but for the
`Departures` column, and takes 7 s for `forecast` and 13 s for `plan`.

**What it did.** `forecast` took 5 min 12 s and `plan -n 1` took 10 min 7 s, on four busy cores,
with nothing printed meanwhile. The figures were right. A release build is no faster. With the
timetable of examples/caracas-day.json on this route, `plan -n 2` took 89 s.

The owner's decision that the search has no cap doesn't cover this, since `forecast` searches
nothing. README.md doesn't warn of it either. It says that a timetable costs most when its buses are
minutes apart, yet `plan -n 5` for its 360 buses three minutes apart took 112 s here.

### For the owner to decide
These follow from README.md and NOTES.md, so they aren't bugs, but each could mislead the team.

1. **Should a timetable's buses be taken to leave on the very second?** README.md warns of this for
   a `departure`, and says to use a timetable. But one with `every` can be just as sensitive. These
   are from `plan -n 2` on the Caracas route, with one period whose `last` is 28799:

   | `first` | `every` | Recommends | Saving |
   |-|-|-|-|
   | 25200 | 180 | Calle 34 + Calle 63 | 30.31 s |
   | 25205 | 180 | Calle 34 + Calle 63 | 10.42 s |
   | 25230 | 180 | Calle 53 | 0.60 s |
   | 25200 | 1 | Calle 45 + Calle 63 | 6.34 s |

2. **Should "At worst" cover a bus that's off its timetable?** It covers only the listed departures
   and delays. Equip Calle 45 and Calle 63 for the first row above, and it says that Calle 45's
   cross street keeps all of its 57 s. With `every` left out, it says 42 s. The team shows this
   figure to the people who look after the cross streets. The minimum green is kept either way.
3. **Should "Green held" count buses, and not riders?** Ten buses with 9,900 riders that are never
   held, and ten with 100 riders that always are, give 1.0%. The cross street pays for half of the
   buses, and the figure stands in its table.
4. **Should a step that can never be used get a warning?** In examples/caracas-day.json, a step of
   40 at Calle 45, mistyped for 4, is accepted. `plan -n 2` drops that junction, the best of all,
   and recommends Calle 34 + Calle 63 for 3.22 s, with no word of why.
5. **Is it enough that only NOTES.md says to include the lights further on?** In
   examples/two-lights.json, equipping A saves 0.00 s. With B left off the route, it saves 21.00 s.

## 2027-01-08, at 5190849
A second review of the same code, which looked where the one above didn't. I found no wrong figure
and no crash, and one more bug of speed. The bug above is still open.

### What I tried
- 600 random corridors with 6 to 9 candidates, against a separate search of every choice. All the
  listed choices agreed, including 47 ties. Some holds took the cross street's whole green.
- On those, changes that should change no answer: moving the clock to a Unix time, reordering the
  candidates, delays, periods and `--equip`, scaling the odds, and listing each delay or period
  twice. `plan`'s forecast was always that of `forecast --equip`.
- Files reached through links, a loop of links and slow pipes, odd file names, a folder, closed
  input and output, the program's own output as its input, and one corridor inside another.
- Sorted and escaped JSON keys, CR LF, lists in place of objects, an empty route, repeated options,
  and names that look like options or lists. Each was read rightly or refused.
- Large input of other shapes: 446 periods of different sizes, 30,001 `--period` options, 200
  candidates with `-n 1`, and 5,000 delays at each stop. Only the last was slow. `arrivals` for two
  weeks on the 40-signal route wrote 4.6 GB in 54 s, and needed 7 GB of memory.
- README.md's build command and first example in a fresh clone, and one core against four.

### Bug: delays listed one bus to a row take minutes where seconds would do
**Input.** examples/caracas-day.json, with a log of 5,000 observed buses at each of its four stops,
each as a row with odds of 1. NOTES.md allows this: a delay may be listed twice, and its odds add
up. There are only 60 different delays, and the file is 0.6 MB. From the project's top:

```sh
python3 - <<'END'
import collections, json
corridor = json.load(open("examples/caracas-day.json"))
seen = [10 + bus % 60 for bus in range(5000)]
for name, rows in [("log", [(s, 1) for s in seen]), ("counts", collections.Counter(seen).items())]:
    for step in corridor["route"]:
        if step["type"] == "stop":
            step["delays"] = [{"seconds": s, "odds": n} for s, n in rows]
    json.dump(corridor, open(f"tmp/{name}.json", "w"))
END
tmp/main plan tmp/log.json -n 2
tmp/main plan tmp/counts.json -n 2
```

**Right answer.** The same report in seconds, since counts.json is the same corridor with each
delay's rows added up. For that file, `plan` takes 4 s and `forecast` takes 2 s.

**What it did.** For log.json, `plan` took 3 min 30 s on four cores. In a release build it took
3 min 11 s, and `forecast`, which searches nothing, took 67 s. The reports were the same as for
counts.json, byte for byte. README.md doesn't say to add the rows up first.

### For the owner to decide
These aren't bugs, and they follow on from the five above.

6. **Should the team be warned that travel times are taken as exact?** README.md's warning names
   departures, delays and lights, but not travel. In examples/caracas-day.json, Calle 45 + Calle 63
   saves 6.50 s. With every `travel` 2 s shorter it saves 3.98 s. With every one 2 s longer it saves
   9.48 s, and the best single junction is Calle 63, not Calle 45.
7. **Should `plan` recommend a junction that saves next to nothing?** In examples/caracas.json with
   a `departure` of 25241, `plan -n 5` recommends Calle 63, which "saves <0.01 s". The figure is
   right, but no saving above zero is too small to be recommended.
