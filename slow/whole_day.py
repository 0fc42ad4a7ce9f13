#!/usr/bin/env python3
"""Times the built program on a whole day along 40 signals. Run it on four idle cores, as in

    PROGRAM=tmp/main slow/whole_day.py
"""
import sys
from pathlib import Path

sys.path.append(str(Path(__file__).parent.parent / "test"))
from corridors import long_route
from program import run

CORRIDOR = long_route(signals=40, candidates=20, delays=60)


def figures(label, periods, *arguments):
    """The report without its table of periods. It has to come within a minute."""
    timetable = [
        {"name": f"From {first}", "first": first, "last": last, "riders": 9000}
        for first, last in periods
    ]
    result = run({**CORRIDOR, "timetable": timetable}, *arguments, timeout=60)
    print(f"{arguments[0]}, {label}: {result.seconds:.0f} s")
    return result.output.split("\nPeriod ")[0]


quarters = [(first, first + 899) for first in range(0, 86400, 900)]
for arguments in (["forecast"], ["plan", "-n", "1"]):
    # The lights repeat every 1,800 s, and each of these has its riders evenly over that.
    expected = figures("half an hour", [(0, 1799)], *arguments)
    assert figures("a day", [(0, 86399)], *arguments) == expected
    assert figures("a day in quarters of an hour", quarters, *arguments) == expected
    figures("a day that begins and ends partway", [(777, 86000)], *arguments)
