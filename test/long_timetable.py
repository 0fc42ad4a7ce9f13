#!/usr/bin/env python3
"""Runs the built program, $PROGRAM, on the longest timetables, along the Caracas route."""
import csv
import math
from collections import defaultdict
from fractions import Fraction

from corridors import caracas_day, with_steps
from model import Journeys, choices, departures
from program import run

EXAMPLE = caracas_day()


def rounded(value, unit):
    hundredths = math.floor(value * 100 + Fraction(1, 2))
    if value and not hundredths:
        return f"<0.01 {unit}"
    return f"{hundredths // 100}.{hundredths % 100:02} {unit}"


def period_row(journeys, name, periods, equipped):
    riders, total = journeys.riders_by_phase(periods), sum(period["riders"] for period in periods)
    before, after = journeys.rider_seconds(riders, ()), journeys.rider_seconds(riders, equipped)
    means = " ".join(rounded(seconds / total, "s") for seconds in (before, after, before - after))
    count = sum(len(departures(period)) for period in periods)
    return f"{name} {count} {total} {means} {rounded((before - after) / 3600, 'h')}"


def check_plan(journeys, timetable):
    corridor = {**EXAMPLE, "route": journeys.route, "timetable": timetable}
    plan = run(corridor, "plan", "--junctions", "2", timeout=60).output
    lines = [" ".join(line.split()) for line in plan.splitlines()]
    riders = journeys.riders_by_phase(timetable)
    affordable = choices(corridor["candidates"], 2)
    best = min(affordable, key=lambda choice: journeys.rider_seconds(riders, choice))
    assert any(line.startswith(f"Equipping {' + '.join(best)} saves ") for line in lines)

    for label, percent in [("Fastest", 0), ("Median", 50), ("95% within", 95), ("Slowest", 100)]:
        before, after = (journeys.percentile(riders, choice, percent) for choice in ((), best))
        assert f"{label} {before} s {after} s" in lines

    rows = [period_row(journeys, period["name"], [period], best) for period in timetable]
    assert lines[-len(rows) - 1:] == rows + [period_row(journeys, "Overall", timetable, best)]


def check_arrivals(timetable):
    ways, out_of = defaultdict(list), {}
    arrivals = run({**EXAMPLE, "timetable": timetable}, "arrivals", timeout=60).output
    for row in csv.DictReader(arrivals.splitlines()):
        ways[row["name"]].append(int(row["ways"]))
        out_of[row["name"]] = int(row["out_of"])
    assert len(ways) == 7
    for name, counts in ways.items():
        assert sum(counts) == out_of[name] and math.gcd(*counts) == 1


whole_day = [{"name": "Day", "first": 0, "last": 86399, "riders": 200_000}]
most_periods = [{"name": f"P{n}", "first": n, "last": n, "riders": n + 1} for n in range(100_000)]

# Every period has a different number of departures, so the riders split into very fine fractions.
most_lengths = [
    {"name": f"P{n}", "first": 7 * n, "last": 8 * n - 1, "riders": 2**63 - n} for n in range(1, 447)
]

caracas = Journeys(EXAMPLE["route"])
for case in (EXAMPLE["timetable"], whole_day, most_periods, most_lengths):
    check_plan(caracas, case)
check_arrivals(whole_day)
check_arrivals(most_lengths)

# The same day, with every green held 4 s at a time.
check_plan(Journeys(with_steps(EXAMPLE, [4])["route"]), whole_day)
