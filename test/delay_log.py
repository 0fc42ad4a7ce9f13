#!/usr/bin/env python3
"""Checks that delays cost about the same time, and get the same answer, in any number of rows."""
from collections import Counter

from corridors import caracas_day
from program import run

EXAMPLE = caracas_day()


def with_delays(rows):
    """The example, with these (seconds, odds) at each stop."""
    delays = [{"seconds": seconds, "odds": odds} for seconds, odds in rows]
    route = [{**step, "delays": delays} if "delays" in step else step for step in EXAMPLE["route"]]
    return {**EXAMPLE, "route": route}


def check_rows(rows):
    totals = Counter()
    for seconds, odds in rows:
        totals[seconds] += odds

    for arguments in (["arrivals"], ["forecast"], ["plan", "-n", "2"]):
        added_up = run(with_delays(totals.items()), *arguments)
        logged = run(with_delays(rows), *arguments)
        assert logged.output == added_up.output
        short, long = added_up.processor_seconds, logged.processor_seconds
        assert long < 3 * short, f"{arguments[0]}: {long:.1f} s, not {short:.1f} s"


check_rows([(10 + bus % 60, 1) for bus in range(5000)])
