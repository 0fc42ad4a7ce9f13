"""A slow model of the bus, for the scripts. It shares nothing with the program or its tests."""
import itertools
import math
from collections import Counter, defaultdict
from fractions import Fraction
from functools import cache


def longest_hold(signal):
    room = min(signal["max_extension"], signal["cross_green"] - signal["cross_min_green"])
    return max(range(0, room + 1, signal.get("extension_step", 1)))


def ways_to_end(route, departure, equipped):
    """The odds of each second in which a bus may end the route."""
    ways = Counter({departure: 1})
    for step in route:
        following = Counter()
        for second, count in ways.items():
            if step["type"] == "travel":
                following[second + step["seconds"]] += count
            elif step["type"] == "stop":
                for delay in step["delays"]:
                    following[second + delay["seconds"]] += count * delay["odds"]
            else:
                green = step["green"]
                if step["name"] in equipped:
                    green += longest_hold(step)
                phase = (second - step["offset"]) % step["cycle"]
                following[second if phase < green else second - phase + step["cycle"]] += count
        ways = following
    return ways


def mean_end(corridor, equipped):
    """The mean second at which the bus of a corridor with a `departure` ends the route."""
    ways = ways_to_end(corridor["route"], corridor["departure"], equipped)
    return Fraction(sum(second * count for second, count in ways.items()), ways.total())


def choices(candidates, budget):
    """Every choice within the budget, in the order that settles a tie."""
    return [c for size in range(budget + 1) for c in itertools.combinations(candidates, size)]


def common_cycle(route):
    return math.lcm(*(step.get("cycle", 1) for step in route))


def departures(period):
    return range(period["first"], period["last"] + 1, period.get("every", 1))


class Journeys:
    """Times the riders of any timetable along one route, and remembers each bus that it follows."""

    def __init__(self, route):
        self.route = route
        self.cycle = common_cycle(route)

    @cache
    def times(self, departure, equipped):
        """The chance of each journey time."""
        ways = ways_to_end(self.route, departure, equipped)
        return {end - departure: Fraction(count, ways.total()) for end, count in ways.items()}

    @cache
    def mean(self, departure, equipped):
        return sum(time * chance for time, chance in self.times(departure, equipped).items())

    def riders_by_phase(self, timetable):
        """The lights repeat, so two buses that leave a common cycle apart take the same time."""
        riders = defaultdict(Fraction)
        for period in timetable:
            phases = Counter(departure % self.cycle for departure in departures(period))
            for phase, buses in phases.items():
                riders[phase] += Fraction(period["riders"] * buses, len(departures(period)))
        return riders

    def rider_seconds(self, riders, equipped):
        return sum(count * self.mean(phase, equipped) for phase, count in riders.items())

    def percentile(self, riders, equipped, percent):
        by_time = defaultdict(Fraction)
        for phase, count in riders.items():
            for time, chance in self.times(phase, equipped).items():
                by_time[time] += count * chance
        needed, times = sum(riders.values()) * percent / 100, sorted(by_time)
        ended = itertools.accumulate(by_time[time] for time in times)
        return next(time for time, so_far in zip(times, ended) if so_far >= needed)
