// One rider, drawn from a whole timetable: when their bus leaves.
import big { Integer }
import ./corridor { Step }
import ./journeys { Measure, Timing, tally, tally_each, tally_riders, time_each, time_riders }
import ./repeats { is_common_cycle }
import ./signal { Name, PositiveSeconds, Seconds }
import ./spread { Pool, Spread, onward }
import ./timetable { Period }

pub fn start(periods: [Period]) -> Spread {
  require periods.size > 0

  // Whatever follows from here is what follows from each departure, weighted by its riders.
  claim every steps: List<Step>, equipped: List<Name>, measure: Measure {
    onward(result.ways.entry_list(), steps, equipped, measure)
      == tally_riders(steps, equipped, periods, measure)
  }

  weights = timetable.weights(periods)
  var pool = Pool()
  for at, period in periods {
    invariant every steps: List<Step>, equipped: List<Name>, measure: Measure {
      onward(pool.ways.entry_list(), steps, equipped, measure) == periods[..at].sum(
        each => each.weight_in(periods)
          * tally_each(each.exact_departures(), steps, equipped, measure)
      )
    }

    add_departures(edit pool, period.departures(), weights[at])
  }

  pool.finish()
}

fn add_departures(edit pool: Pool, departures: [Seconds], weight: Integer) {
  claim every steps: List<Step>, equipped: List<Name>, measure: Measure {
    onward(pool.ways.entry_list(), steps, equipped, measure)
      == onward((old pool).ways.entry_list(), steps, equipped, measure)
        + weight.value() * tally_each(departures, steps, equipped, measure)
  }

  for departure in departures { pool.add(Spread.certain(departure), weight) }
}

// Adds up `timing` over the journeys that begin in these seconds, each multiplied by its weight.
pub spec fn time_weighted(
  starts: [MapEntry<Seconds, Integer>],
  route: [Step],
  equipped: [Name],
  timing: Timing,
) -> Int {
  starts.sum(
    start => start.value.value() * tally(route, equipped, start.key, timing.from(start.key))
  )
}

pub fn weights_by_phase(periods: [Period], cycle: PositiveSeconds?) -> Map<Seconds, Integer> {
  claim every route: List<Step>, equipped: List<Name>, timing: Timing {
    if is_common_cycle(route, cycle) {
      time_weighted(result.entry_list(), route, equipped, timing)
        == time_riders(route, equipped, periods, timing)
    }
  }

  weights = timetable.weights(periods)
  var phases = Map<Seconds, Integer>()
  for at, period in periods {
    invariant every route: List<Step>, equipped: List<Name>, timing: Timing {
      if is_common_cycle(route, cycle) {
        time_weighted(phases.entry_list(), route, equipped, timing) == periods[..at].sum(
          each => each.weight_in(periods)
            * time_each(each.exact_departures(), route, equipped, timing)
        )
      }
    }

    add_phases(edit phases, period.departures(), cycle, weights[at])
  }

  phases
}

fn add_phases(
  edit phases: Map<Seconds, Integer>,
  departures: [Seconds],
  cycle: PositiveSeconds?,
  weight: Integer,
) {
  claim every route: List<Step>, equipped: List<Name>, timing: Timing {
    if is_common_cycle(route, cycle) {
      time_weighted(phases.entry_list(), route, equipped, timing)
        == time_weighted((old phases).entry_list(), route, equipped, timing)
          + weight.value() * time_each(departures, route, equipped, timing)
    }
  }

  for departure in departures {
    add_weight(edit phases, repeats.phase(departure, cycle), weight)
  }
}

fn add_weight(edit phases: Map<Seconds, Integer>, phase: Seconds, weight: Integer) {
  claim every route: List<Step>, equipped: List<Name>, timing: Timing {
    time_weighted(phases.entry_list(), route, equipped, timing)
      == time_weighted((old phases).entry_list(), route, equipped, timing)
        + weight.value() * tally(route, equipped, phase, timing.from(phase))
  }

  edit total = phases.get_or_insert(phase, Integer.from_int(0))
  total = total.add(weight)

  spec before = (old phases).entry_list()
  spec now = phases[phase]
  prove phases.entry_list() == map_with_entry(before, phase, now)
  prove every route: List<Step>, equipped: List<Name>, timing: Timing {
    time_weighted(phases.entry_list(), route, equipped, timing)
      == time_weighted(before, route, equipped, timing)
        + weight.value() * tally(route, equipped, phase, timing.from(phase))
  } by {
    map_sum_with(
      before,
      phase,
      now,
      start => start.value.value() * tally(route, equipped, start.key, timing.from(start.key)),
    )
  }
}
