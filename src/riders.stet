// One rider, drawn from a whole timetable: when their bus leaves, and how long their journey takes.
import big { Integer }
import parallel
import ./corridor { Step }
import ./fraction { Fraction }
import ./journeys { Measure, Timing, tally, tally_each, tally_riders, time_each, time_riders }
import ./signal { Name, Seconds }
import ./spread { Pool, Spread, onward }
import ./timetable { Period }

pub fn start(periods: [Period]) -> Spread {
  require periods.size > 0

  // Whatever follows from here is what follows from each departure, weighted by its riders.
  claim every steps: List<Step>, equipped: List<Name>, measure: Measure {
    onward(result.ways.entry_list(), steps, equipped, measure)
      == tally_riders(steps, equipped, periods, measure)
  }

  weights = timetable.weights(periods)
  var pool = Pool()
  for at, period in periods {
    invariant every steps: List<Step>, equipped: List<Name>, measure: Measure {
      onward(pool.ways.entry_list(), steps, equipped, measure) == periods[..at].sum(
        each => each.weight_in(periods)
          * tally_each(each.exact_departures(), steps, equipped, measure)
      )
    }

    add_departures(edit pool, period.departures(), weights[at])
  }

  pool.finish()
}

fn add_departures(edit pool: Pool, departures: [Seconds], weight: Integer) {
  claim every steps: List<Step>, equipped: List<Name>, measure: Measure {
    onward(pool.ways.entry_list(), steps, equipped, measure)
      == onward((old pool).ways.entry_list(), steps, equipped, measure)
        + weight.value() * tally_each(departures, steps, equipped, measure)
  }

  for departure in departures { pool.add(Spread.certain(departure), weight) }
}

// These are seconds from the rider's own departure, and not seconds on the clock.
pub data JourneyTimes { overall: Spread, period_means: List<Fraction> }

// Whether these are just what timing every journey of every departure would give.
pub spec fn JourneyTimes.is_exact(
  self,
  route: [Step],
  equipped: [Name],
  periods: [Period],
) -> Bool {
  (every timing: Timing {
    @overall.sum_of(timing.from(0)) == time_riders(route, equipped, periods, timing)
  })
    and @period_means.size == periods.size
    and every at, mean in @period_means { is_mean_of(mean, route, equipped, periods[at]) }
}

pub spec fn is_mean_of(mean: Fraction, route: [Step], equipped: [Name], period: Period) -> Bool {
  mean.numerator.value() == time_each(period.exact_departures(), route, equipped, :duration)
    and mean.denominator.value() == time_each(period.exact_departures(), route, equipped, :count)
}

pub fn JourneyTimes.mean(self) -> Fraction { mean_time(@overall) }

pub fn mean_time(times: Spread) -> Fraction {
  claim result.numerator.value() == times.sum_of(Timing.duration.from(0))
  claim result.denominator.value() == times.sum_of(Timing.count.from(0))

  times.mean(time => time)
}

// Two buses that end in the same second may have left at different times, so a spread of all the
// buses on the clock can't say how long a journey took. Each departure is followed by itself.
pub fn journey_times(periods: [Period], route: [Step], equipped: [Name]) -> JourneyTimes {
  require periods.size > 0

  claim result.is_exact(route, equipped, periods)

  weights = timetable.weights(periods)
  var overall = Pool(), period_means = List<Fraction>()
  for at, period in periods {
    invariant period_means.size == at
    invariant every index, mean in period_means {
      is_mean_of(mean, route, equipped, periods[index])
    }

    invariant every timing: Timing {
      onward(overall.ways.entry_list(), [], [], timing.from(0)) == periods[..at].sum(
        each => each.weight_in(periods)
          * time_each(each.exact_departures(), route, equipped, timing)
      )
    }

    times = pooled_times(period.departures(), route, equipped)
    proof spread.sums_agree(times)
    overall.add(times, weights[at])
    period_means.push(mean_time(times))
  }

  JourneyTimes { overall: overall.finish(), period_means }
}

// Enough departures to keep every core busy, and few enough to hold their spreads at once.
const batch_size = 512

fn pooled_times(departures: [Seconds], route: [Step], equipped: [Name]) -> Spread {
  require departures.size > 0
  claim every timing: Timing {
    result.sum_of(timing.from(0)) == time_each(departures, route, equipped, timing)
  }

  var pool = Pool(), done: Size = 0
  while done < departures.size {
    invariant done <= departures.size
    invariant every timing: Timing {
      onward(pool.ways.entry_list(), [], [], timing.from(0))
        == time_each(departures[..done], route, equipped, timing)
    }

    batch = departures[done..].first_items(batch_size)
    prove departures[..done + batch.size] == departures[..done] + batch
    add_times(edit pool, batch, route, equipped)
    done += batch.size
  }

  pool.finish()
}

fn add_times(edit pool: Pool, departures: [Seconds], route: [Step], equipped: [Name]) {
  claim every timing: Timing {
    onward(pool.ways.entry_list(), [], [], timing.from(0))
      == onward((old pool).ways.entry_list(), [], [], timing.from(0))
        + time_each(departures, route, equipped, timing)
  }

  each_bus = parallel.map(departures, departure => times_of(departure, route, equipped))
  for at, times in each_bus {
    invariant every timing: Timing {
      onward(pool.ways.entry_list(), [], [], timing.from(0))
        == onward((old pool).ways.entry_list(), [], [], timing.from(0))
          + time_each(departures[..at], route, equipped, timing)
    }

    proof spread.sums_agree(times)
    pool.add(times, Integer.from_int(1))
  }
}

fn times_of(departure: Seconds, route: [Step], equipped: [Name]) -> Spread {
  claim every timing: Timing {
    result.sum_of(timing.from(0)) == tally(route, equipped, departure, timing.from(departure))
  }

  var position = Spread.certain(departure)
  for at, step in route {
    invariant every measure: Measure {
      onward(position.ways.entry_list(), route[at..], equipped, measure)
        == tally(route, equipped, departure, measure)
    }

    prove route[at..] == [step] + route[at + 1..]
    position = position.after(step, equipped)
  }

  proof spread.sums_agree(position)
  position.since(departure)
}

// What a saving of this many seconds each comes to for all of these riders, in hours.
pub fn hours_saved(riders: Integer, saving: Fraction) -> Fraction {
  claim result.numerator.value() == saving.numerator.value() * riders.value()
  claim result.denominator.value() == saving.denominator.value() * 3600

  saving.times(Fraction(copy riders, Integer.from_int(3600)))
}
