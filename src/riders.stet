// When the bus leaves, for one rider who's drawn from a whole timetable.
import big { Integer }
import ./corridor { Step }
import ./journeys { Measure, Timing, tally_each, tally_riders, time_each, time_riders }
import ./repeats { is_common_cycle }
import ./signal { Name, PositiveSeconds, Seconds }
import ./spread { Pool, Spread, onward, onward_time }
import ./timetable { Period }

// The second of the clock in which the rider's bus leaves.
pub fn start(periods: [Period]) -> Spread {
  require periods.size > 0

  // Whatever follows from here is what follows from each departure, weighted by its riders.
  claim every steps: List<Step>, equipped: List<Name>, measure: Measure {
    onward(result.ways.entry_list(), steps, equipped, measure)
      == tally_riders(steps, equipped, periods, measure)
  }

  start_phase(periods, none)
}

// The phase in which the rider's bus leaves, for lights that repeat after `cycle`. With no cycle,
// each second of the clock is a phase of its own.
pub fn start_phase(periods: [Period], cycle: PositiveSeconds?) -> Spread {
  require periods.size > 0

  // The phases keep how long the journeys take. Only the clock's own seconds keep when they end.
  claim every steps: List<Step>, equipped: List<Name>, timing: Timing {
    if is_common_cycle(steps, cycle) {
      onward_time(result.ways.entry_list(), steps, equipped, timing)
        == time_riders(steps, equipped, periods, timing)
    }
  }

  claim every steps: List<Step>, equipped: List<Name>, measure: Measure {
    if cycle is none {
      onward(result.ways.entry_list(), steps, equipped, measure)
        == tally_riders(steps, equipped, periods, measure)
    }
  }

  weights = timetable.weights(periods)
  var pool = Pool()
  for at, period in periods {
    invariant every steps: List<Step>, equipped: List<Name>, timing: Timing {
      if is_common_cycle(steps, cycle) {
        onward_time(pool.ways.entry_list(), steps, equipped, timing) == periods[..at].sum(
          each => each.weight_in(periods)
            * time_each(each.exact_departures(), steps, equipped, timing)
        )
      }
    }

    invariant every steps: List<Step>, equipped: List<Name>, measure: Measure {
      if cycle is none {
        onward(pool.ways.entry_list(), steps, equipped, measure) == periods[..at].sum(
          each => each.weight_in(periods)
            * tally_each(each.exact_departures(), steps, equipped, measure)
        )
      }
    }

    add_departures(edit pool, period.departures(), cycle, weights[at])
  }

  pool.finish()
}

fn add_departures(
  edit pool: Pool,
  departures: [Seconds],
  cycle: PositiveSeconds?,
  weight: Integer,
) {
  claim every steps: List<Step>, equipped: List<Name>, timing: Timing {
    if is_common_cycle(steps, cycle) {
      onward_time(pool.ways.entry_list(), steps, equipped, timing)
        == onward_time((old pool).ways.entry_list(), steps, equipped, timing)
          + weight.value() * time_each(departures, steps, equipped, timing)
    }
  }

  claim every steps: List<Step>, equipped: List<Name>, measure: Measure {
    if cycle is none {
      onward(pool.ways.entry_list(), steps, equipped, measure)
        == onward((old pool).ways.entry_list(), steps, equipped, measure)
          + weight.value() * tally_each(departures, steps, equipped, measure)
    }
  }

  for departure in departures { pool.add_second(repeats.phase(departure, cycle), weight) }
}
