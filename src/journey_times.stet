// How long the riders' journeys take, each timed from its own bus's departure.
import big { Integer }
import parallel
import ./corridor { Step }
import ./fraction { Fraction }
import ./journeys { Measure, Timing, tally, time_each, time_riders }
import ./repeats { is_common_cycle }
import ./riders
import ./signal { Name, PositiveSeconds, Seconds }
import ./spread { Pool, Spread, onward, onward_time, sum_of_lengths }
import ./timetable { Period }

// These are lengths of journeys, and not seconds of the clock.
pub data JourneyTimes { overall: Spread, period_means: List<Fraction> }

// Whether these are just what timing every journey of every departure would give.
pub spec fn JourneyTimes.is_exact(
  self,
  route: [Step],
  equipped: [Name],
  periods: [Period],
) -> Bool {
  (every timing: Timing {
    sum_of_lengths(@overall.ways, timing) == time_riders(route, equipped, periods, timing)
  })
    and @period_means.size == periods.size
    and every at, mean in @period_means { is_mean_of(mean, route, equipped, periods[at]) }
}

pub spec fn is_mean_of(mean: Fraction, route: [Step], equipped: [Name], period: Period) -> Bool {
  mean.numerator.value() == time_each(period.exact_departures(), route, equipped, :duration)
    and mean.denominator.value() == time_each(period.exact_departures(), route, equipped, :count)
}

pub fn JourneyTimes.mean(self) -> Fraction { mean_time(@overall) }

pub fn mean_time(times: Spread) -> Fraction {
  claim result.numerator.value() == sum_of_lengths(times.ways, :duration)
  claim result.denominator.value() == sum_of_lengths(times.ways, :count)

  times.mean(time => time)
}

// Two buses that end in the same second may have left at different times, so a spread of all the
// buses on the clock can't say how long a journey took. So one bus is followed by itself for each
// phase of the lights, and stands for every departure in that phase, whatever its period.
pub fn by_phase(periods: [Period], route: [Step], equipped: [Name]) -> JourneyTimes {
  require periods.size > 0

  claim result.is_exact(route, equipped, periods)

  cycle = repeats.common_cycle(route)
  phases = riders.start_phase(periods, cycle).ways.entry_list()
  var overall = Pool(), means = Map<Seconds, Fraction>(), done: Size = 0
  while done < phases.size {
    invariant done <= phases.size and are_means(means, route, equipped)
    invariant every timing: Timing {
      sum_of_lengths(overall.ways, timing) == onward_time(phases[..done], route, equipped, timing)
    }

    batch = phases[done..].first_items(batch_size)
    add_times(edit overall, edit means, batch, route, equipped)
    done += batch.size
  }

  JourneyTimes {
    overall: overall.finish(),
    period_means: periods.map(period => period_mean(period, cycle, means)),
  }
}

// Whether each of these is the mean journey of a bus that leaves in its second.
spec fn are_means(means: Map<Seconds, Fraction>, route: [Step], equipped: [Name]) -> Bool {
  every second, mean in means {
    mean.numerator.value() == tally(route, equipped, second, Timing.duration.from(second))
      and mean.denominator.value() == tally(route, equipped, second, Timing.count.from(second))
  }
}

// Enough phases to keep every core busy, and few enough to hold their spreads at once.
const batch_size = 512

fn add_times(
  edit pool: Pool,
  edit means: Map<Seconds, Fraction>,
  phases: [MapEntry<Seconds, Integer>],
  route: [Step],
  equipped: [Name],
) {
  claim if are_means(old means, route, equipped) { are_means(means, route, equipped) }
  claim every timing: Timing {
    sum_of_lengths(pool.ways, timing)
      == sum_of_lengths((old pool).ways, timing) + onward_time(phases, route, equipped, timing)
  }

  each_bus = parallel.map(phases, phase => times_of(phase.key, route, equipped))
  for at, times in each_bus {
    invariant if are_means(old means, route, equipped) { are_means(means, route, equipped) }
    invariant every timing: Timing {
      sum_of_lengths(pool.ways, timing)
        == sum_of_lengths((old pool).ways, timing)
          + onward_time(phases[..at], route, equipped, timing)
    }

    pool.add(times, phases[at].value)
    means[phases[at].key] = mean_time(times)
  }
}

fn period_mean(period: Period, cycle: PositiveSeconds?, means: Map<Seconds, Fraction>) -> Fraction {
  claim every route: List<Step>, equipped: List<Name> {
    if is_common_cycle(route, cycle) and are_means(means, route, equipped) {
      is_mean_of(result, route, equipped, period)
    }
  }

  // Every bus's mean is out of the same total odds, so adding up both parts averages them.
  var seconds = Integer.from_int(0), odds = Integer.from_int(0)
  departures = period.departures()
  for at, departure in departures {
    invariant every route: List<Step>, equipped: List<Name> {
      if is_common_cycle(route, cycle) and are_means(means, route, equipped) {
        seconds.value() == time_each(departures[..at], route, equipped, :duration)
          and odds.value() == time_each(departures[..at], route, equipped, :count)
      }
    }

    mean = means[repeats.phase(departure, cycle)]
    seconds = seconds.add(mean.numerator)
    odds = odds.add(mean.denominator)
  }

  Fraction(seconds, odds)
}

fn times_of(departure: Seconds, route: [Step], equipped: [Name]) -> Spread {
  claim every timing: Timing {
    sum_of_lengths(result.ways, timing) == tally(route, equipped, departure, timing.from(departure))
  }

  var position = Spread.certain(departure)
  for at, step in route {
    invariant every measure: Measure {
      onward(position.ways.entry_list(), route[at..], equipped, measure)
        == tally(route, equipped, departure, measure)
    }

    prove route[at..] == [step] + route[at + 1..]
    position = position.after(step, equipped)
  }

  position.since(departure)
}
