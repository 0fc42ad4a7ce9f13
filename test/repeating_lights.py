#!/usr/bin/env python3
"""Checks that a timetable of any shape costs little more than one repeat of the route's lights."""
import random

from corridors import long_route
from model import common_cycle
from program import run

REPEATS = 40


def draw_route(rng):
    corridor = long_route(signals=24, candidates=3, delays=60)
    cycles = rng.sample([60, 72, 80, 90, 120], 2)
    for step in corridor["route"]:
        if step["type"] == "signal":
            step.update(cycle=rng.choice(cycles), green=30, cross_green=30)
    return corridor


def draw_timetable(rng, count, length):
    """Periods that begin and end anywhere, may overlap, and come in any order."""
    start = rng.randrange(10**9)
    cuts = [start, *sorted(rng.sample(range(start + 1, start + length), count - 1)), start + length]
    timetable = [
        {
            "name": f"From {first}", "first": first, "last": end + rng.randrange(-1, 20),
            "every": rng.choice([1, 1, 2, 7]), "riders": rng.randint(1, 9000),
        }
        for first, end in zip(cuts, cuts[1:])
    ]
    return rng.sample(timetable, count)


rng = random.Random(1)
for count in (1, 3, 24, 200):
    corridor = draw_route(rng)
    repeat = common_cycle(corridor["route"])
    once = [{"name": "Once", "first": 0, "last": repeat - 1, "riders": 1}]
    timetable = draw_timetable(rng, count, REPEATS * repeat)
    for arguments in (["forecast"], ["plan", "-n", "1"]):
        short = run({**corridor, "timetable": once}, *arguments).processor_seconds
        long = run({**corridor, "timetable": timetable}, *arguments).processor_seconds
        assert long < 4 * short, f"{arguments[0]}, {count} periods: {long:.1f} s, not {short:.1f} s"
