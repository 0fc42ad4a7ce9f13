#!/usr/bin/env python3
"""Runs the built program, $PROGRAM, on the longest timetables, along the Caracas route."""
import csv
import itertools
import math
from collections import Counter, defaultdict
from fractions import Fraction
from functools import cache

from corridors import caracas_day
from program import run

EXAMPLE = caracas_day()
COMMON_CYCLE = math.lcm(*(step.get("cycle", 1) for step in EXAMPLE["route"]))


def longest_hold(signal):
    room = min(signal["max_extension"], signal["cross_green"] - signal["cross_min_green"])
    return max(range(0, room + 1, signal.get("extension_step", 1)))


@cache
def journey_times(departure, equipped):
    """The chance of each journey time, worked out without the program."""
    ways = Counter({departure: 1})
    for step in EXAMPLE["route"]:
        following = Counter()
        for second, count in ways.items():
            if step["type"] == "travel":
                following[second + step["seconds"]] += count
            elif step["type"] == "stop":
                for delay in step["delays"]:
                    following[second + delay["seconds"]] += count * delay["odds"]
            else:
                green = step["green"]
                if step["name"] in equipped:
                    green += longest_hold(step)
                phase = (second - step["offset"]) % step["cycle"]
                following[second if phase < green else second - phase + step["cycle"]] += count
        ways = following
    return {end - departure: Fraction(count, ways.total()) for end, count in ways.items()}


def departures(period):
    return range(period["first"], period["last"] + 1, period.get("every", 1))


def riders_by_phase(timetable):
    """The lights repeat, so two buses that leave a common cycle apart take the same time."""
    riders = defaultdict(Fraction)
    for period in timetable:
        phases = Counter(departure % COMMON_CYCLE for departure in departures(period))
        for phase, buses in phases.items():
            riders[phase] += Fraction(period["riders"] * buses, len(departures(period)))
    return riders


@cache
def mean_journey(departure, equipped):
    return sum(time * chance for time, chance in journey_times(departure, equipped).items())


def rider_seconds(riders, equipped):
    return sum(count * mean_journey(phase, equipped) for phase, count in riders.items())


def percentile(riders, equipped, percent):
    by_time = defaultdict(Fraction)
    for phase, count in riders.items():
        for time, chance in journey_times(phase, equipped).items():
            by_time[time] += count * chance
    needed, times = sum(riders.values()) * percent / 100, sorted(by_time)
    ended = itertools.accumulate(by_time[time] for time in times)
    return next(time for time, so_far in zip(times, ended) if so_far >= needed)


def rounded(value, unit):
    hundredths = math.floor(value * 100 + Fraction(1, 2))
    if value and not hundredths:
        return f"<0.01 {unit}"
    return f"{hundredths // 100}.{hundredths % 100:02} {unit}"


def period_row(name, periods, equipped):
    riders, total = riders_by_phase(periods), sum(period["riders"] for period in periods)
    before, after = rider_seconds(riders, ()), rider_seconds(riders, equipped)
    means = " ".join(rounded(seconds / total, "s") for seconds in (before, after, before - after))
    count = sum(len(departures(period)) for period in periods)
    return f"{name} {count} {total} {means} {rounded((before - after) / 3600, 'h')}"


def check_plan(timetable):
    plan = run({**EXAMPLE, "timetable": timetable}, "plan", "--junctions", "2", timeout=60).output
    lines = [" ".join(line.split()) for line in plan.splitlines()]
    riders = riders_by_phase(timetable)
    choices = [c for size in range(3) for c in itertools.combinations(EXAMPLE["candidates"], size)]
    best = min(choices, key=lambda choice: rider_seconds(riders, choice))
    assert any(line.startswith(f"Equipping {' + '.join(best)} saves ") for line in lines)

    for label, percent in [("Fastest", 0), ("Median", 50), ("95% within", 95), ("Slowest", 100)]:
        before, after = percentile(riders, (), percent), percentile(riders, best, percent)
        assert f"{label} {before} s {after} s" in lines

    rows = [period_row(period["name"], [period], best) for period in timetable]
    assert lines[-len(rows) - 1:] == rows + [period_row("Overall", timetable, best)]


def check_arrivals(timetable):
    ways, out_of = defaultdict(list), {}
    arrivals = run({**EXAMPLE, "timetable": timetable}, "arrivals", timeout=60).output
    for row in csv.DictReader(arrivals.splitlines()):
        ways[row["name"]].append(int(row["ways"]))
        out_of[row["name"]] = int(row["out_of"])
    assert len(ways) == 7
    for name, counts in ways.items():
        assert sum(counts) == out_of[name] and math.gcd(*counts) == 1


whole_day = [{"name": "Day", "first": 0, "last": 86399, "riders": 200_000}]
most_periods = [{"name": f"P{n}", "first": n, "last": n, "riders": n + 1} for n in range(100_000)]

# Every period has a different number of departures, so the riders split into very fine fractions.
most_lengths = [
    {"name": f"P{n}", "first": 7 * n, "last": 8 * n - 1, "riders": 2**63 - n} for n in range(1, 447)
]

for case in (EXAMPLE["timetable"], whole_day, most_periods, most_lengths):
    check_plan(case)
check_arrivals(whole_day)
check_arrivals(most_lengths)

# The same day, with every green held 4 s at a time. The cached journeys are for steps of 1 s.
for step in EXAMPLE["route"]:
    if step["type"] == "signal":
        step["extension_step"] = 4
journey_times.cache_clear()
mean_journey.cache_clear()
check_plan(whole_day)
