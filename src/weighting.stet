// What's true of each departure's journeys is true of a timetable's riders. None of it is ever run.
import ./corridor { Corridor, Step }
import ./journeys { Measure, Timing, tally, tally_each, tally_riders, time_each, time_riders }
import ./signal { Name }
import ./timetable { Period }

// A corridor with a `departure` counts that one bus, once.
pub proof fn one_departure(corridor: Corridor, departure: Int, steps: [Step], equipped: [Name]) {
  require corridor.departure is some(second) and second == departure

  spec periods = corridor.periods()
  claim periods.size == 1 and periods[0].exact_departures() == [departure]
  claim every measure: Measure {
    tally_riders(steps, equipped, periods, measure) == tally(steps, equipped, departure, measure)
  }

  claim every timing: Timing {
    time_riders(steps, equipped, periods, timing)
        == tally(steps, equipped, departure, timing.from(departure))
      and time_each(periods[0].exact_departures(), steps, equipped, timing)
        == tally(steps, equipped, departure, timing.from(departure))
  }

  prove periods[0].weight_in(periods) == 1
}

// A choice that measures no more than another on any departure measures no more for the riders.
pub proof fn no_more_for_riders(
  steps: [Step],
  one: [Name],
  other: [Name],
  periods: [Period],
  measure: Measure,
) {
  require every second: Int {
    tally(steps, one, second, measure) <= tally(steps, other, second, measure)
  }

  claim tally_riders(steps, one, periods, measure) <= tally_riders(steps, other, periods, measure)

  prove every period in periods {
    period.weight_in(periods) * tally_each(period.exact_departures(), steps, one, measure)
      <= period.weight_in(periods) * tally_each(period.exact_departures(), steps, other, measure)
  } by {
    prove period.weight_in(periods) >= 0
    prove tally_each(period.exact_departures(), steps, one, measure)
      <= tally_each(period.exact_departures(), steps, other, measure)
  }
}

// Equipping more junctions never makes the riders later, on average.
pub proof fn never_later(steps: [Step], more: [Name], fewer: [Name], periods: [Period]) {
  claim if every name in fewer { more.has(name) } {
    tally_riders(steps, more, periods, :end_second)
      <= tally_riders(steps, fewer, periods, :end_second)
  }

  if not every name in fewer { more.has(name) } { return }
  prove every second: Int {
    tally(steps, more, second, :end_second) <= tally(steps, fewer, second, :end_second)
  } by {
    journeys.never_later(steps, more, second, fewer, second, :end_second)
  }

  no_more_for_riders(steps, more, fewer, periods, :end_second)
}

// The riders' odds add up to the same, whatever is equipped.
pub proof fn same_count(steps: [Step], one: [Name], other: [Name], periods: [Period]) {
  claim tally_riders(steps, one, periods, :count) == time_riders(steps, other, periods, :count)

  prove every second: Int {
    tally(steps, one, second, :count) == tally(steps, other, second, :count)
  } by {
    journeys.same_count(steps, one, second, other, second)
  }

  prove every period in periods {
    tally_each(period.exact_departures(), steps, one, :count)
      == time_each(period.exact_departures(), steps, other, :count)
  }
}

// The riders' journeys are shorter by just as much as they end sooner.
pub proof fn sooner_is_shorter(steps: [Step], one: [Name], other: [Name], periods: [Period]) {
  claim time_riders(steps, one, periods, :duration) - time_riders(steps, other, periods, :duration)
    == tally_riders(steps, one, periods, :end_second)
      - tally_riders(steps, other, periods, :end_second)

  prove every second: Int {
    tally(steps, one, second, :time_since(second))
        - tally(steps, other, second, :time_since(second))
      == tally(steps, one, second, :end_second) - tally(steps, other, second, :end_second)
  } by {
    time_is_end_less_start(steps, one, second, second)

    // Both choices take off the same start, the same number of times.
    time_is_end_less_start(steps, other, second, second)
    journeys.same_count(steps, one, second, other, second)
  }

  prove every period in periods {
    time_each(period.exact_departures(), steps, one, :duration)
        - time_each(period.exact_departures(), steps, other, :duration)
      == tally_each(period.exact_departures(), steps, one, :end_second)
        - tally_each(period.exact_departures(), steps, other, :end_second)
  } by {
    same_difference(
      period.exact_departures(),
      second => tally(steps, one, second, Timing.duration.from(second)),
      second => tally(steps, other, second, Timing.duration.from(second)),
      second => tally(steps, one, second, :end_second),
      second => tally(steps, other, second, :end_second),
    )
  }
}

proof fn same_difference<T: Exact>(
  items: [T],
  a: fn(T) -> Int,
  b: fn(T) -> Int,
  c: fn(T) -> Int,
  d: fn(T) -> Int,
) {
  require every item in items { a(item) - b(item) == c(item) - d(item) }
  claim items.sum(a) - items.sum(b) == items.sum(c) - items.sum(d)
  decreases items.size

  if items.size > 0 { same_difference(items[..items.size - 1], a, b, c, d) }
}

proof fn time_is_end_less_start(steps: [Step], equipped: [Name], second: Int, start: Int) {
  claim tally(steps, equipped, second, :time_since(start))
    == tally(steps, equipped, second, :end_second) - start * tally(steps, equipped, second, :count)
  decreases steps.size

  if steps.size == 0 { return }
  rest = steps[1..]
  match steps[0] {
    :travel(travel) => time_is_end_less_start(rest, equipped, second + travel.seconds, start)
    :stop(stop) => {
      prove every delay in stop.delays {
        delay.odds * tally(rest, equipped, second + delay.seconds, :time_since(start))
          == delay.odds * tally(rest, equipped, second + delay.seconds, :end_second)
            - start * (delay.odds * tally(rest, equipped, second + delay.seconds, :count))
      } by {
        time_is_end_less_start(rest, equipped, second + delay.seconds, start)
      }

      same_difference(
        stop.delays,
        delay => delay.odds * tally(rest, equipped, second + delay.seconds, :end_second),
        delay => delay.odds * tally(rest, equipped, second + delay.seconds, :time_since(start)),
        delay => start * (delay.odds * tally(rest, equipped, second + delay.seconds, :count)),
        _ => 0,
      )
      sum_scaled(
        stop.delays,
        start,
        delay => delay.odds * tally(rest, equipped, second + delay.seconds, :count),
        delay => start * (delay.odds * tally(rest, equipped, second + delay.seconds, :count)),
      )
    }
    :signal(light) =>
      time_is_end_less_start(rest, equipped, light.leaving(second, equipped.has(light.name)), start)
  }
}

// Whether this is at least the travel times, a delay at each stop and a whole red at each light,
// whichever delays happen.
pub spec fn covers_route(steps: [Step], seconds: Int) -> Bool {
  decreases steps.size

  if steps.size == 0 { return seconds >= 0 }
  match steps[0] {
    :travel(travel) => covers_route(steps[1..], seconds - travel.seconds)
    :stop(stop) => every delay in stop.delays {
      delay.odds == 0 or covers_route(steps[1..], seconds - delay.seconds)
    }
    :signal(light) => covers_route(steps[1..], seconds - (light.cycle - light.green))
  }
}

// Time before a bus leaves is never journey time. However late or far apart the departures are, no
// rider's journey is longer than the route itself can take.
pub proof fn no_longer_than_the_route(
  steps: [Step],
  equipped: [Name],
  periods: [Period],
  limit: Int,
) {
  require covers_route(steps, limit)

  claim time_riders(steps, equipped, periods, :within(limit))
    == time_riders(steps, equipped, periods, :count)

  prove every second: Int {
    tally(steps, equipped, second, :ends_by(second + limit))
      == tally(steps, equipped, second, :count)
  } by {
    all_end_by(steps, equipped, second, limit, second + limit)
  }

  prove every period in periods {
    time_each(period.exact_departures(), steps, equipped, :within(limit))
      == time_each(period.exact_departures(), steps, equipped, :count)
  }
}

proof fn all_end_by(steps: [Step], equipped: [Name], second: Int, limit: Int, deadline: Int) {
  require covers_route(steps, limit), second + limit <= deadline
  claim tally(steps, equipped, second, :ends_by(deadline)) == tally(steps, equipped, second, :count)
  decreases steps.size

  if steps.size == 0 { return }
  rest = steps[1..]
  match steps[0] {
    :travel(travel) =>
      all_end_by(rest, equipped, second + travel.seconds, limit - travel.seconds, deadline)
    :stop(stop) => {
      prove every delay in stop.delays {
        delay.odds * tally(rest, equipped, second + delay.seconds, :ends_by(deadline))
          == delay.odds * tally(rest, equipped, second + delay.seconds, :count)
      } by {
        if delay.odds > 0 {
          all_end_by(rest, equipped, second + delay.seconds, limit - delay.seconds, deadline)
        }
      }
    }
    :signal(light) => {
      leaving = light.leaving(second, equipped.has(light.name))
      all_end_by(rest, equipped, leaving, limit - (light.cycle - light.green), deadline)
    }
  }
}
