// One bus's whole journey, with some of the signals equipped.
import ./corridor { Corridor, Step }
import ./fraction { Fraction }
import ./journeys { Measure, tally }
import ./signal { Crossing, Name, Seconds, Signal }
import ./spread { Spread, onward }

// A signal on the route, and when the bus gets there.
pub data Junction { signal: Signal, is_equipped: Bool, arrivals: Spread }

pub data Forecast {
  departure: Seconds,
  junctions: List<Junction>,
  end: Spread,  // when the bus finishes the last step
}

// Whether `junctions` has the route's signals in order, each with its exact arrivals.
pub spec fn lists_each_signal(
  junctions: [Junction],
  route: [Step],
  equipped: [Name],
  departure: Int,
) -> Bool {
  step = route.last() else return junctions.size == 0
  before = route[..route.size - 1]
  :signal(signal) = step else return lists_each_signal(junctions, before, equipped, departure)
  junction = junctions.last() else return false

  junction.signal == signal
    and junction.is_equipped == equipped.has(signal.name)
    and junction.arrivals.is_exact(before, equipped, departure)
    and lists_each_signal(junctions[..junctions.size - 1], before, equipped, departure)
}

pub fn run(corridor: Corridor, equipped: [Name]) -> Forecast {
  claim result.departure == corridor.departure
  claim result.end.is_exact(corridor.route, equipped, corridor.departure)
  claim lists_each_signal(result.junctions, corridor.route, equipped, corridor.departure)

  var junctions = List<Junction>(), position = Spread.certain(corridor.departure)
  for at, step in corridor.route {
    invariant lists_each_signal(junctions, corridor.route[..at], equipped, corridor.departure)
    invariant every end in at..=corridor.route.size {
      every measure: Measure {
        onward(position.ways.entry_list(), corridor.route[at..end], equipped, measure)
          == tally(corridor.route[..end], equipped, corridor.departure, measure)
      }
    }

    prove corridor.route[at..at] == []
    prove position.is_exact(corridor.route[..at], equipped, corridor.departure)
    prove every end in at + 1..=corridor.route.size {
      corridor.route[at..end] == [step] + corridor.route[at + 1..end]
    }

    if step is :signal(signal) {
      junctions.push(Junction {
        signal,
        is_equipped: equipped.has(signal.name),
        arrivals: position,
      })
    }

    position = position.after(step, equipped)
  }

  Forecast { departure: corridor.departure, junctions, end: position }
}

// In the order of the route.
pub fn Forecast.equipped_names(self) -> List<Name> {
  @junctions.filter_map(junction => if junction.is_equipped { junction.signal.name } else { none })
}

pub fn Forecast.mean_journey(self) -> Fraction { @end.mean(second => second - @departure) }

// The time within which this share of journeys end. 0 gives the fastest, and 100 the slowest.
pub fn Forecast.journey_percentile(self, percent: Int) -> Seconds {
  require 0 <= percent <= 100

  claim @end.is_percentile(@departure + result, percent)

  @end.percentile(percent) - @departure
}

// This is measured only at the end of the route, so a gain that a later light takes back is no part
// of it.
pub fn saving(unequipped: Forecast, equipped: Forecast) -> Fraction {
  unequipped.mean_journey().minus(equipped.mean_journey())
}

// A saving is exactly how much sooner the journeys end, on average, and it's never negative.
pub proof fn saving_is_end_to_end(corridor: Corridor, equipped: [Name]) {
  spec saved = saving(run(corridor, []), run(corridor, equipped))

  claim saved.numerator.value() * tally(corridor.route, [], corridor.departure, :count)
    == saved.denominator.value() * (
      tally(corridor.route, [], corridor.departure, :end_second)
        - tally(corridor.route, equipped, corridor.departure, :end_second)
    )
  claim saved.numerator.value() >= 0

  journeys.same_count(corridor.route, [], corridor.departure, equipped, corridor.departure)
  journeys.never_later(
    corridor.route,
    equipped,
    corridor.departure,
    [],
    corridor.departure,
    :end_second,
  )
  mean_journey_is_exact(run(corridor, []), corridor.route, [])
  mean_journey_is_exact(run(corridor, equipped), corridor.route, equipped)
}

// The mean journey is the mean of every journey's end, less the departure.
pub proof fn mean_journey_is_exact(forecast: Forecast, route: [Step], equipped: [Name]) {
  require forecast.end.is_exact(route, equipped, forecast.departure)

  spec count = tally(route, equipped, forecast.departure, :count)

  claim forecast.mean_journey().denominator.value() == count
  claim forecast.mean_journey().numerator.value()
    == tally(route, equipped, forecast.departure, :end_second) - forecast.departure * count

  spec entries = forecast.end.ways.entry_list()
  spread.exact_chance(forecast.end, route, equipped, forecast.departure, 0)
  prove onward(entries, [], equipped, :end_second)
    == entries.sum(entry => entry.value.value() * entry.key)
}

pub fn Junction.stop_chance(self) -> Fraction {
  claim @arrivals.has_mean(:stops_at(@signal, @is_equipped), result)

  // It's a chance, and it's 0 only if no bus can be stopped here.
  claim 0 <= result.numerator.value() <= result.denominator.value()
  claim every second, _ in @arrivals.ways {
    if @signal.stops(second, @is_equipped) { result.numerator.value() > 0 }
  }

  @arrivals.chance(second => @crossing(second).wait > 0)
}

pub fn Junction.mean_wait(self) -> Fraction {
  claim @arrivals.has_mean(:wait_at(@signal, @is_equipped), result)

  // The mean wait is never longer than one red light.
  claim 0
    <= result.numerator.value()
    <= (@signal.cycle - @signal.green) * result.denominator.value()

  spec red = @signal.cycle - @signal.green
  spec entries = @arrivals.ways.entry_list()
  spec wait = Measure.wait_at(@signal, @is_equipped)
  proof sum_le(
    entries,
    entry => entry.value.value() * wait.of(entry.key),
    entry => entry.value.value() * red,
  )
  @arrivals.mean(second => @crossing(second).wait)
}

pub fn Junction.extension_chance(self) -> Fraction {
  claim @arrivals.has_mean(:held_at(@signal, @is_equipped), result)

  @arrivals.chance(second => @crossing(second).extension > 0)
}

// The least green that this bus can leave the cross street.
pub fn Junction.shortest_cross_green(self) -> Seconds {
  claim @signal.cross_min_green <= result <= @signal.cross_green

  // No bus takes more from the cross street than this says, and some bus takes that much.
  spec taken = @signal.cross_green - result
  claim every second, _ in @arrivals.ways { not @signal.holds_beyond(taken, second, @is_equipped) }
  claim taken == 0
    or any second, _ in @arrivals.ways { @signal.holds_beyond(taken - 1, second, @is_equipped) }

  var shortest = @signal.cross_green
  for second, _ in @arrivals.ways {
    shortest = min(shortest, @signal.cross_green - @crossing(second).extension)
  }

  shortest
}

fn Junction.crossing(self, arrival: Seconds) -> Crossing { @signal.crossing(arrival, @is_equipped) }
