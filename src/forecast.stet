// One bus's whole journey, with some of the signals equipped.
import ./corridor { Corridor }
import ./fraction { Fraction }
import ./signal { Crossing, Name, Seconds, Signal }
import ./spread { Spread }

// A signal on the route, and when the bus gets there.
pub data Junction { signal: Signal, is_equipped: Bool, arrivals: Spread }

pub data Forecast {
  departure: Seconds,
  junctions: List<Junction>,
  end: Spread,  // when the bus finishes the last step
}

pub fn run(corridor: Corridor, equipped: [Name]) -> Forecast {
  var junctions = List<Junction>(), position = Spread.certain(corridor.departure)
  for step in corridor.route {
    if step is :signal(signal) {
      junctions.push(Junction {
        signal,
        is_equipped: equipped.has(signal.name),
        arrivals: position,
      })
    }

    position = position.after(step, equipped)
  }

  Forecast { departure: corridor.departure, junctions, end: position }
}

// In the order of the route.
pub fn Forecast.equipped_names(self) -> List<Name> {
  @junctions.filter_map(junction => if junction.is_equipped { junction.signal.name } else { none })
}

pub fn Forecast.mean_journey(self) -> Fraction { @end.mean(second => second - @departure) }

// The time within which this share of journeys end. 0 gives the fastest, and 100 the slowest.
pub fn Forecast.journey_percentile(self, percent: Int) -> Seconds {
  require 0 <= percent <= 100

  @end.percentile(percent) - @departure
}

// This is measured only at the end of the route, so a gain that a later light takes back is no part
// of it.
pub fn saving(unequipped: Forecast, equipped: Forecast) -> Fraction {
  unequipped.mean_journey().minus(equipped.mean_journey())
}

pub fn Junction.stop_chance(self) -> Fraction {
  @arrivals.chance(second => @crossing(second).wait > 0)
}

pub fn Junction.mean_wait(self) -> Fraction { @arrivals.mean(second => @crossing(second).wait) }

pub fn Junction.extension_chance(self) -> Fraction {
  @arrivals.chance(second => @crossing(second).extension > 0)
}

// The least green that this bus can leave the cross street.
pub fn Junction.shortest_cross_green(self) -> Seconds {
  claim result >= @signal.cross_min_green

  var shortest = @signal.cross_green
  for second, _ in @arrivals.ways {
    shortest = min(shortest, @signal.cross_green - @crossing(second).extension)
  }

  shortest
}

fn Junction.crossing(self, arrival: Seconds) -> Crossing { @signal.crossing(arrival, @is_equipped) }
