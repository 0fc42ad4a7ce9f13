"""The corridors that the scripts share."""
import itertools
import json
import random
from pathlib import Path


def caracas_day():
    return json.loads((Path(__file__).parent.parent / "examples/caracas-day.json").read_text())


def long_route(signals, candidates, delays):
    """A route and its candidates, to which the caller adds a departure or a timetable.

    There's a stop before every other signal. The figures are drawn, but are the same in each run.
    """
    rng = random.Random(1)
    route = []
    for index in range(signals):
        if index % 2 == 0:
            odds = [{"seconds": 10 + k, "odds": rng.randint(1, 5000)} for k in range(delays)]
            route.append({"type": "stop", "name": f"P{index}", "delays": odds})
        route.append({"type": "travel", "seconds": rng.randint(20, 60)})
        cycle, green = rng.choice([90, 100, 120]), rng.randint(35, 55)
        route.append({
            "type": "signal", "name": f"S{index}", "cycle": cycle, "offset": rng.randrange(cycle),
            "green": green, "cross_green": cycle - green - 8, "cross_min_green": 25,
            "max_extension": 12,
        })
    names = [f"S{index * signals // candidates}" for index in range(candidates)]
    return {"candidates": names, "route": route}


def with_steps(corridor, steps):
    """The corridor, with its signals taking each of these as their `extension_step` in turn."""
    upcoming = itertools.cycle(steps)
    route = [
        {**step, "extension_step": next(upcoming)} if step["type"] == "signal" else step
        for step in corridor["route"]
    ]
    return {**corridor, "route": route}
