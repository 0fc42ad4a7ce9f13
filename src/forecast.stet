// The whole journey, with some of the signals equipped.
import ./corridor { Corridor, Step }
import ./fraction { Fraction }
import ./journey_times { JourneyTimes }
import ./journeys { Measure, tally_riders, time_riders }
import ./riders
import ./signal { Crossing, Name, Seconds, Signal }
import ./spread { Spread, onward }
import ./timetable { Period }
import ./weighting

// A signal on the route, and when the bus gets there.
pub data Junction { signal: Signal, is_equipped: Bool, arrivals: Spread }

// Its chances are for one rider, drawn from the whole timetable, and its seconds are on the clock.
pub type Forecast {
  pub readonly corridor: Corridor,
  pub readonly equipped: List<Name>,
  pub readonly junctions: List<Junction>,
  pub readonly end: Spread,  // when the bus finishes the last step
}
  claim @end.is_exact(@corridor.route, @equipped, @corridor.periods())
  claim lists_each_signal(@junctions, @corridor.route, @equipped, @corridor.periods())

// Whether `junctions` has the route's signals in order, each with its exact arrivals.
pub spec fn lists_each_signal(
  junctions: [Junction],
  route: [Step],
  equipped: [Name],
  periods: [Period],
) -> Bool {
  step = route.last() else return junctions.size == 0
  before = route[..route.size - 1]
  :signal(signal) = step else return lists_each_signal(junctions, before, equipped, periods)
  junction = junctions.last() else return false

  junction.signal == signal
    and junction.is_equipped == equipped.has(signal.name)
    and junction.arrivals.is_exact(before, equipped, periods)
    and lists_each_signal(junctions[..junctions.size - 1], before, equipped, periods)
}

pub fn run(corridor: Corridor, equipped: [Name]) -> Forecast {
  claim result.corridor == corridor and result.equipped == equipped

  periods = corridor.periods()
  var junctions = List<Junction>(), position = riders.start(periods)
  for at, step in corridor.route {
    invariant lists_each_signal(junctions, corridor.route[..at], equipped, periods)
    invariant every end in at..=corridor.route.size {
      every measure: Measure {
        onward(position.ways.entry_list(), corridor.route[at..end], equipped, measure)
          == tally_riders(corridor.route[..end], equipped, periods, measure)
      }
    }

    prove corridor.route[at..at] == []
    proof spread.sums_agree(position)
    prove position.is_exact(corridor.route[..at], equipped, periods)
    prove every end in at + 1..=corridor.route.size {
      corridor.route[at..end] == [step] + corridor.route[at + 1..end]
    }

    if step is :signal(signal) {
      junctions.push(Junction {
        signal,
        is_equipped: equipped.has(signal.name),
        arrivals: position,
      })
    }

    position = position.after(step, equipped)
  }

  proof spread.sums_agree(position)
  Forecast { corridor, equipped, junctions, end: position }
}

// In the order of the route.
pub fn Forecast.equipped_names(self) -> List<Name> {
  @junctions.filter_map(junction => if junction.is_equipped { junction.signal.name } else { none })
}

// This is slow for a long timetable, so it's worked out only for the forecasts that show it.
pub fn Forecast.journey_times(self) -> JourneyTimes {
  claim result.is_exact(@corridor.route, @equipped, @corridor.periods())

  // With one departure, `end` already has every journey, so the route needn't be followed again.
  if @corridor.departure is some(departure) {
    overall = @end.since(departure)
    proof weighting.one_departure(@corridor, departure, @corridor.route, @equipped)
    return JourneyTimes { overall, period_means: [journey_times.mean_time(overall)] }
  }

  journey_times.by_phase(@corridor.periods(), @corridor.route, @equipped)
}

// This is measured only at the end of the route, so a gain that a later light takes back is no part
// of it. Both forecasts have the same departures, so those cancel out.
pub fn saving(unequipped: Forecast, equipped: Forecast) -> Fraction {
  spec route = unequipped.corridor.route
  spec periods = unequipped.corridor.periods()
  spec fewer = unequipped.equipped
  spec more = equipped.equipped

  // It's exactly how much shorter the riders' journeys are, on average.
  claim if equipped.corridor == unequipped.corridor {
    result.numerator.value() * time_riders(route, fewer, periods, :count)
      == result.denominator.value() * (
        time_riders(route, fewer, periods, :duration) - time_riders(route, more, periods, :duration)
      )
  }

  // Equipping more junctions never makes it negative.
  claim if equipped.corridor == unequipped.corridor and every name in fewer { more.has(name) } {
    result.numerator.value() >= 0
  }

  proof weighting.same_count(route, fewer, fewer, periods)
  proof weighting.same_count(route, more, fewer, periods)
  proof weighting.sooner_is_shorter(route, fewer, more, periods)
  proof weighting.never_later(route, more, fewer, periods)
  unequipped.mean_end().minus(equipped.mean_end())
}

fn Forecast.mean_end(self) -> Fraction {
  spec periods = @corridor.periods()
  claim result.numerator.value() == tally_riders(@corridor.route, @equipped, periods, :end_second)
  claim result.denominator.value() == tally_riders(@corridor.route, @equipped, periods, :count)

  proof spread.sums_agree(@end)
  prove @end.sum_of(:end_second) == tally_riders(@corridor.route, @equipped, periods, :end_second)
  @end.mean(second => second)
}

pub fn Junction.stop_chance(self) -> Fraction {
  claim @arrivals.has_mean(:stops_at(@signal, @is_equipped), result)

  // It's a chance, and it's 0 only if no bus can be stopped here.
  claim 0 <= result.numerator.value() <= result.denominator.value()
  claim every second, _ in @arrivals.ways {
    if @signal.stops(second, @is_equipped) { result.numerator.value() > 0 }
  }

  @arrivals.chance(second => @crossing(second).wait > 0)
}

pub fn Junction.mean_wait(self) -> Fraction {
  claim @arrivals.has_mean(:wait_at(@signal, @is_equipped), result)

  // The mean wait is never longer than one red light.
  claim 0
    <= result.numerator.value()
    <= (@signal.cycle - @signal.green) * result.denominator.value()

  spec red = @signal.cycle - @signal.green
  spec entries = @arrivals.ways.entry_list()
  spec wait = Measure.wait_at(@signal, @is_equipped)
  proof sum_le(
    entries,
    entry => entry.value.value() * wait.of(entry.key),
    entry => entry.value.value() * red,
  )
  @arrivals.mean(second => @crossing(second).wait)
}

pub fn Junction.extension_chance(self) -> Fraction {
  claim @arrivals.has_mean(:held_at(@signal, @is_equipped), result)

  @arrivals.chance(second => @crossing(second).extension > 0)
}

// The least green that the file's buses can leave the cross street, if they keep to its times.
pub fn Junction.on_time_cross_green(self) -> Seconds {
  claim @signal.cross_min_green <= @signal.worst_cross_green() <= result <= @signal.cross_green

  // What it takes from the cross street is whole steps. No bus takes more, and some bus needs the
  // last of them.
  spec taken = @signal.cross_green - result
  claim @signal.is_whole_steps(taken)
  claim every second, _ in @arrivals.ways { not @signal.holds_beyond(taken, second, @is_equipped) }
  claim taken == 0 or any second, _ in @arrivals.ways {
    @signal.holds_beyond(taken - @signal.extension_step, second, @is_equipped)
  }

  var shortest = @signal.cross_green
  for second, _ in @arrivals.ways {
    shortest = min(shortest, @signal.cross_green - @crossing(second).extension)
  }

  shortest
}

fn Junction.crossing(self, arrival: Seconds) -> Crossing { @signal.crossing(arrival, @is_equipped) }
