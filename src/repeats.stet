// A route's lights repeat, so buses that leave a whole number of repeats apart fare the same.
import ./corridor { Step }
import ./journeys { Timing, tally }
import ./signal { Name, PositiveSeconds, Seconds }

// Whether this many seconds is a whole number of cycles of each light among `steps`.
pub spec fn repeats_after(steps: [Step], seconds: Int) -> Bool {
  every step in steps {
    if step is :signal(light) { seconds % light.cycle == 0 }
  }
}

pub spec fn is_common_cycle(route: [Step], cycle: PositiveSeconds?) -> Bool {
  if cycle is some(seconds) { repeats_after(route, seconds) }
}

// The shortest time after which all the lights repeat, or none if that's longer than the clock.
pub fn common_cycle(route: [Step]) -> PositiveSeconds? {
  claim is_common_cycle(route, result)

  var common: PositiveSeconds = 1
  for step in route {
    if step is :signal(light) {
      common = try common.checked_mul(light.cycle / light.cycle.gcd(common))
    }
  }

  common
}

// The first second of the clock in which a bus could leave and fare just as this one does.
pub fn phase(departure: Seconds, cycle: PositiveSeconds?) -> Seconds {
  claim every route: List<Step>, equipped: List<Name>, timing: Timing {
    if is_common_cycle(route, cycle) {
      tally(route, equipped, result, timing.from(result))
        == tally(route, equipped, departure, timing.from(departure))
    }
  }

  seconds = cycle else return departure
  earliest = departure % seconds
  prove every route: List<Step>, equipped: List<Name>, timing: Timing {
    if repeats_after(route, seconds) {
      tally(route, equipped, earliest, timing.from(earliest))
        == tally(route, equipped, departure, timing.from(departure))
    }
  } by {
    same_times(route, equipped, earliest, earliest, departure - earliest, timing)
  }

  earliest
}

// A bus that left `shift` seconds later, and is still just that far behind, takes as long.
proof fn same_times(
  steps: [Step],
  equipped: [Name],
  departure: Int,
  second: Int,
  shift: Int,
  timing: Timing,
) {
  require repeats_after(steps, shift)
  claim tally(steps, equipped, second + shift, timing.from(departure + shift))
    == tally(steps, equipped, second, timing.from(departure))
  decreases steps.size

  if steps.size == 0 { return }
  rest = steps[1..]
  match steps[0] {
    :travel(travel) => same_times(rest, equipped, departure, second + travel.seconds, shift, timing)
    :stop(stop) => {
      prove every delay in stop.delays {
        tally(rest, equipped, second + shift + delay.seconds, timing.from(departure + shift))
          == tally(rest, equipped, second + delay.seconds, timing.from(departure))
      } by {
        same_times(rest, equipped, departure, second + delay.seconds, shift, timing)
      }
    }
    :signal(light) => {
      is_equipped = equipped.has(light.name)
      signal.same_each_cycle(light, second, shift, is_equipped)
      same_times(rest, equipped, departure, light.leaving(second, is_equipped), shift, timing)
    }
  }
}
