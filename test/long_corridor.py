#!/usr/bin/env python3
"""Runs the built program, $PROGRAM, on corridors whose odds are far too fine for 64 bits."""
import csv
from collections import Counter
from fractions import Fraction

from corridors import long_route, with_steps
from model import choices, mean_end
from program import run


def recommendation(corridor, budget):
    """The junctions that plan recommends, and the saving that it claims."""
    lines = run(corridor, "plan", "--junctions", str(budget)).output.splitlines()
    line = next(line for line in lines if line.endswith("on the mean journey."))
    names, rest = line.removeprefix("Equipping ").split(" saves ")
    return names.split(" + "), Fraction(rest.split()[0])


def check_search(corridor):
    best = min(choices(corridor["candidates"], 3), key=lambda choice: mean_end(corridor, choice))
    assert recommendation(corridor, 3)[0] == list(best)


def check_long_corridor(corridor):
    equipped, saving = recommendation(corridor, 5)
    end = mean_end(corridor, equipped)
    assert abs(saving - (mean_end(corridor, []) - end)) <= Fraction(1, 200)

    exact, rounded, listed_end = Counter(), Counter(), 0
    options = [word for name in equipped for word in ("--equip", name)]
    for row in csv.DictReader(run(corridor, "arrivals", *options).output.splitlines()):
        chance = Fraction(int(row["ways"]), int(row["out_of"]))
        exact[row["name"]] += chance
        rounded[row["name"]] += Fraction(row["chance"])
        if row["point"] == "end":
            listed_end += int(row["second"]) * chance
    assert list(exact.values()) == list(rounded.values()) == [1] * 41
    assert listed_end == end


# Most of these steps don't divide the limit of 12 s, and one is beyond it.
STEPS = [5, 7, 4, 13, 8]

short = {"departure": 25200, **long_route(signals=14, candidates=9, delays=20)}
long = {"departure": 25200, **long_route(signals=40, candidates=20, delays=60)}
check_search(short)
check_search(with_steps(short, STEPS))
check_long_corridor(long)
check_long_corridor(with_steps(long, STEPS))
