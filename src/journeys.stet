// What the program's answers mean, for claims. It follows every combination of delays by itself,
// with no merging of seconds, and is never run.
import ./corridor { Delay, Step }
import ./signal { Name, Signal }
import ./timetable { Period }

// Something to measure about the second at which a journey ends.
pub spec type Measure =
  | count                                // 1 for every journey
  | ends_at(Int)                         // 1 if it ends in this second
  | ends_by(Int)                         // 1 if it ends no later than this second
  | ends_after(Int)                      // 1 if it ends later than this second
  | end_second                           // the second itself
  | time_since(Int)                      // how long after this second it ends
  | stops_at(Signal, is_equipped: Bool)  // 1 if this light then stops the bus
  | wait_at(Signal, is_equipped: Bool)   // how long the bus then stands there
  | held_at(Signal, is_equipped: Bool)   // 1 if it then gets through only by an extension

pub spec fn Measure.of(self, second: Int) -> Int {
  match self {
    :count => 1
    :ends_at(wanted) => if second == wanted { 1 } else { 0 }
    :ends_by(deadline) => if second <= deadline { 1 } else { 0 }
    :ends_after(deadline) => if second > deadline { 1 } else { 0 }
    :end_second => second
    :time_since(start) => second - start
    :stops_at(light, is_equipped) => if light.stops(second, is_equipped) { 1 } else { 0 }
    :wait_at(light, is_equipped) => light.leaving(second, is_equipped) - second
    :held_at(light, is_equipped) => if light.holds_beyond(0, second, is_equipped) { 1 } else { 0 }
  }
}

// Adds up `measure` over every journey through `steps` that begins at `second`, each multiplied by
// the odds of all its delays.
pub spec fn tally(steps: [Step], equipped: [Name], second: Int, measure: Measure) -> Int {
  decreases steps.size

  if steps.size == 0 { return measure.of(second) }
  rest = steps[1..]
  match steps[0] {
    :travel(travel) => tally(rest, equipped, second + travel.seconds, measure)
    :stop(stop) => {
      stop.delays.sum(delay => delay.odds * tally(rest, equipped, second + delay.seconds, measure))
    }
    :signal(signal) => {
      tally(rest, equipped, signal.leaving(second, equipped.has(signal.name)), measure)
    }
  }
}

// The same, for a bus that's first held up by one of `delays`.
pub spec fn tally_after(
  delays: [Delay],
  steps: [Step],
  equipped: [Name],
  second: Int,
  measure: Measure,
) -> Int {
  delays.sum(delay => delay.odds * tally(steps, equipped, second + delay.seconds, measure))
}

// The same, for a bus that leaves at each of these seconds.
pub spec fn tally_each(
  departures: [Int],
  steps: [Step],
  equipped: [Name],
  measure: Measure,
) -> Int {
  departures.sum(departure => tally(steps, equipped, departure, measure))
}

// The same, for every departure of a timetable, each weighted by its riders.
pub spec fn tally_riders(
  steps: [Step],
  equipped: [Name],
  periods: [Period],
  measure: Measure,
) -> Int {
  periods.sum(period => {
    period.weight_in(periods) * tally_each(period.exact_departures(), steps, equipped, measure)
  })
}

// Something to measure about how long a journey takes.
pub spec type Timing =
  | count        // 1 for every journey
  | within(Int)  // 1 if it takes no longer than this
  | duration     // the time that it takes

pub spec fn Timing.from(self, departure: Int) -> Measure {
  match self {
    :count => :count
    :within(limit) => :ends_by(departure + limit)
    :duration => :time_since(departure)
  }
}

// These are `tally_each` and `tally_riders`, with each journey timed from its own departure.
pub spec fn time_each(departures: [Int], steps: [Step], equipped: [Name], timing: Timing) -> Int {
  departures.sum(departure => tally(steps, equipped, departure, timing.from(departure)))
}

pub spec fn time_riders(steps: [Step], equipped: [Name], periods: [Period], timing: Timing) -> Int {
  periods.sum(period => {
    period.weight_in(periods) * time_each(period.exact_departures(), steps, equipped, timing)
  })
}

// The odds of all the journeys add up to the same, whatever the signals do.
pub proof fn same_count(
  steps: [Step],
  equipped: [Name],
  second: Int,
  other_equipped: [Name],
  other_second: Int,
) {
  claim tally(steps, equipped, second, :count) == tally(steps, other_equipped, other_second, :count)
  decreases steps.size

  if steps.size == 0 { return }
  rest = steps[1..]
  match steps[0] {
    :travel(travel) => same_count(
      rest,
      equipped,
      second + travel.seconds,
      other_equipped,
      other_second + travel.seconds,
    )
    :stop(stop) => {
      prove every delay in stop.delays {
        tally(rest, equipped, second + delay.seconds, :count)
          == tally(rest, other_equipped, other_second + delay.seconds, :count)
      } by {
        same_count(
          rest,
          equipped,
          second + delay.seconds,
          other_equipped,
          other_second + delay.seconds,
        )
      }
    }
    :signal(light) => same_count(
      rest,
      equipped,
      light.leaving(second, equipped.has(light.name)),
      other_equipped,
      light.leaving(other_second, other_equipped.has(light.name)),
    )
  }
}

// Equipping more junctions, or setting off sooner, never raises the mean end of the journey, or the
// chance of ending after any deadline.
pub proof fn never_later(
  steps: [Step],
  more: [Name],
  early: Int,
  fewer: [Name],
  late: Int,
  measure: Measure,
) {
  require early <= late, every name in fewer { more.has(name) }
  require measure is :end_second | :ends_after(_)
  claim tally(steps, more, early, measure) <= tally(steps, fewer, late, measure)
  decreases steps.size

  if steps.size == 0 { return }
  rest = steps[1..]
  match steps[0] {
    :travel(travel) =>
      never_later(rest, more, early + travel.seconds, fewer, late + travel.seconds, measure)
    :stop(stop) => {
      prove every delay in stop.delays {
        delay.odds * tally(rest, more, early + delay.seconds, measure)
          <= delay.odds * tally(rest, fewer, late + delay.seconds, measure)
      } by {
        never_later(rest, more, early + delay.seconds, fewer, late + delay.seconds, measure)
      }
    }
    :signal(light) => {
      // The bus that is ahead at this light is still ahead after it.
      signal.never_overtaken(light, early, more.has(light.name), late, fewer.has(light.name))
      never_later(
        rest,
        more,
        light.leaving(early, more.has(light.name)),
        fewer,
        light.leaving(late, fewer.has(light.name)),
        measure,
      )
    }
  }
}
