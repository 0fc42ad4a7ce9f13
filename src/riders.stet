// One rider, drawn from a whole timetable: when their bus leaves, and how long their journey takes.
import big { Integer }
import parallel
import ./corridor { Step }
import ./fraction { Fraction }
import ./signal { Name, Seconds }
import ./spread { Pool, Spread }
import ./timetable { Period }

pub fn start(periods: [Period]) -> Spread {
  require periods.size > 0

  weights = timetable.weights(periods)
  var pool = Pool()
  for at, period in periods {
    for departure in period.departures() { pool.add(Spread.certain(departure), weights[at]) }
  }

  pool.finish()
}

// These are seconds from the rider's own departure, and not seconds on the clock.
pub data JourneyTimes { overall: Spread, period_means: List<Fraction> }

pub fn JourneyTimes.mean(self) -> Fraction { @overall.mean(time => time) }

// Two buses that end in the same second may have left at different times, so a spread of all the
// buses on the clock can't say how long a journey took. Each departure is followed by itself.
pub fn journey_times(periods: [Period], route: [Step], equipped: [Name]) -> JourneyTimes {
  require periods.size > 0

  weights = timetable.weights(periods)
  var overall = Pool(), period_means = List<Fraction>()
  for at, period in periods {
    times = pooled_times(period.departures(), route, equipped)
    overall.add(times, weights[at])
    period_means.push(times.mean(time => time))
  }

  JourneyTimes { overall: overall.finish(), period_means }
}

// Enough departures to keep every core busy, and few enough to hold their spreads at once.
const batch_size = 512

fn pooled_times(departures: [Seconds], route: [Step], equipped: [Name]) -> Spread {
  require departures.size > 0

  one = Integer.from_int(1)
  var pool = Pool(), done: Size = 0
  while done < departures.size {
    batch = departures[done..].first_items(batch_size)
    each_bus = parallel.map(batch, departure => end_of(departure, route, equipped).since(departure))
    for times in each_bus { pool.add(times, one) }
    done += batch.size
  }

  pool.finish()
}

fn end_of(departure: Seconds, route: [Step], equipped: [Name]) -> Spread {
  var position = Spread.certain(departure)
  for step in route { position = position.after(step, equipped) }
  position
}

// What a saving of this many seconds each comes to for all of these riders, in hours.
pub fn hours_saved(riders: Integer, saving: Fraction) -> Fraction {
  saving.times(Fraction(copy riders, Integer.from_int(3600)))
}
