#!/usr/bin/env python3
"""Checks a plan for a day that begins and ends partway through a repeat of the lights.

The corridor and the expected plan are a case that the owner supplied, with the ticket that asked
for a whole day in under a minute. The route's figures mean nothing in themselves. Its lights repeat
every 180 s, and neither period covers a whole number of those. The program printed this plan even
when it followed each departure by itself, so the plan doesn't rest on the timing by phase.
"""
from program import run

# The odds of delays from 10 to 39 s, for a stop before every other signal.
ODDS = [
    "40 17 48 23 45 48 42 34 2 30 50 16 42 4 11 8 24 31 16 25 35 7 37 16 1 47 14 27 18 12",
    "1 1 14 50 14 11 11 19 21 13 35 44 41 14 12 45 13 25 20 2 24 27 11 10 17 5 22 20 39 38",
    "21 12 31 31 46 12 4 17 2 48 23 26 2 36 27 24 25 38 1 29 3 46 12 40 13 8 49 16 30 23",
    "28 6 14 22 33 40 24 10 22 18 45 35 6 20 44 21 20 12 6 41 10 47 45 20 31 11 47 4 6 39",
    "42 27 10 4 41 3 32 22 14 9 47 37 9 41 27 7 11 28 24 10 4 27 19 10 30 40 11 34 30 32",
    "25 35 12 41 32 22 12 6 32 18 33 36 33 24 5 50 23 45 38 43 3 49 20 24 36 46 43 18 32 17",
    "43 18 30 19 33 42 44 23 23 18 42 23 48 27 23 12 45 29 24 22 34 10 34 11 13 24 31 19 45 6",
    "11 38 29 40 42 12 15 49 44 12 41 46 3 31 15 11 4 9 8 21 12 31 13 36 3 27 30 23 25 43",
    "18 27 8 45 36 24 3 36 40 20 7 19 35 33 22 38 19 23 9 27 27 37 42 35 24 30 10 11 39 25",
    "43 1 25 7 21 37 40 35 10 21 41 37 25 28 28 15 32 19 31 46 25 25 11 39 39 17 48 20 32 17",
    "2 8 43 40 29 16 19 3 9 26 1 31 35 36 18 16 31 3 16 32 18 10 47 19 19 32 39 31 34 42",
    "46 22 40 19 47 34 2 30 23 24 44 48 38 9 3 1 17 36 30 44 7 44 35 13 1 28 50 28 39 37",
]

# The travel time to each signal, and its cycle, offset and green.
SIGNALS = [
    (44, 60, 8, 26), (59, 90, 16, 27), (20, 90, 39, 26), (42, 90, 89, 32), (52, 90, 59, 29),
    (26, 90, 4, 29), (54, 90, 30, 25), (58, 90, 58, 29), (40, 90, 37, 29), (50, 90, 14, 27),
    (38, 90, 74, 27), (20, 90, 41, 29), (46, 60, 19, 31), (59, 90, 25, 25), (59, 60, 15, 28),
    (43, 60, 25, 30), (56, 90, 17, 28), (58, 60, 52, 30), (46, 60, 19, 30), (51, 90, 61, 27),
    (58, 60, 48, 25), (28, 90, 68, 29), (60, 90, 60, 31), (45, 60, 29, 29),
]

PLAN = """\
Best choice of up to 1 junction  Junctions  Mean saving
S4                                       1      14.80 s

Equipping S4 saves 14.80 s on the mean journey.

Signal  Stop chance  Equipped  Mean wait  Equipped
S0            56.7%     56.7%     9.92 s    9.92 s
S1            68.3%     68.3%    19.10 s   19.10 s
S2            52.2%     52.2%    27.41 s   27.41 s
S3            52.3%     52.3%     4.18 s    4.18 s
S4            25.6%      3.8%    14.19 s    1.77 s
S5            39.4%     21.0%     2.85 s    2.94 s
S6           100.0%     99.1%    30.89 s   26.67 s
S7           100.0%    100.0%    60.00 s   59.99 s
S8            63.8%     63.8%     6.46 s    6.46 s
S9           100.0%    100.0%    14.82 s   14.82 s
S10           35.6%     35.6%     2.31 s    2.31 s
S11          100.0%    100.0%    31.53 s   31.53 s
S12           46.7%     46.5%     6.31 s    6.10 s
S13          100.0%    100.0%    29.23 s   29.44 s
S14           52.7%     52.3%     7.23 s    6.95 s
S15           97.3%     97.5%    20.03 s   20.13 s
S16           79.8%     81.0%    23.76 s   24.23 s
S17           37.7%     35.3%     3.13 s    2.93 s
S18           55.7%     53.8%     6.81 s    6.45 s
S19           92.7%     93.1%    32.37 s   33.04 s
S20           65.1%     66.5%    11.72 s   12.11 s
S21           56.7%     58.6%    29.38 s   30.37 s
S22           36.5%     37.0%     5.32 s    5.17 s
S23           59.8%     60.7%     6.49 s    6.62 s

Journey         Today   Equipped
Mean        1812.27 s  1797.48 s
Fastest        1566 s     1566 s
Median         1813 s     1798 s
95% within     1913 s     1900 s
Slowest        2021 s     1941 s

Signal  Green held  Cross green  If on time  At worst  Minimum
S4           21.8%         57 s        45 s      45 s     15 s

Period   Departures  Riders      Today   Equipped   Saving  Rider time saved
Day           85901   90000  1812.27 s  1797.47 s  14.80 s          369.88 h
Night           914    4000  1812.42 s  1797.56 s  14.86 s           16.51 h
Overall       86815   94000  1812.27 s  1797.48 s  14.80 s          386.39 h
"""

route = []
for index, (travel, cycle, offset, green) in enumerate(SIGNALS):
    if index % 2 == 0:
        odds = ODDS[index // 2].split()
        delays = [{"seconds": 10 + k, "odds": int(count)} for k, count in enumerate(odds)]
        route.append({"type": "stop", "name": f"P{index}", "delays": delays})
    route.append({"type": "travel", "seconds": travel})
    route.append({
        "type": "signal", "name": f"S{index}", "cycle": cycle, "offset": offset, "green": green,
        "cross_green": cycle - green - 4, "cross_min_green": 15, "max_extension": 12,
    })

timetable = [
    {"name": "Day", "first": 100, "last": 86000, "riders": 90000},
    {"name": "Night", "first": 80003, "last": 86399, "every": 7, "riders": 4000},
]
corridor = {"timetable": timetable, "candidates": ["S4", "S23"], "route": route}
assert run(corridor, "plan", "-n", "1", timeout=60).output == PLAN
