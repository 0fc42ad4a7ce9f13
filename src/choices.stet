// What makes one choice of junctions better than another, for claims. None of it is ever run.
import ./corridor { Corridor, Step, has_distinct_signals, signals_in }
import ./journeys { Measure, tally, tally_riders }
import ./signal { Name }
import ./weighting

// The mean second at which a rider ends the route, times a factor that no choice changes.
// By `weighting.sooner_is_shorter`, a choice lowers this by just the journey time that it saves.
pub spec fn total_time(corridor: Corridor, equipped: [Name]) -> Int {
  tally_riders(corridor.route, equipped, corridor.periods(), :end_second)
}

// Whether the team could equip these.
pub spec fn is_affordable(corridor: Corridor, budget: Int, equipped: [Name]) -> Bool {
  equipped.size <= budget and every name in equipped { corridor.candidates.has(name) }
}

// Whether `larger` has more junctions than `smaller`, and saves more.
pub spec fn is_step_up(corridor: Corridor, smaller: [Name], larger: [Name]) -> Bool {
  smaller.size < larger.size and total_time(corridor, larger) < total_time(corridor, smaller)
}

// Whether `choice` has no more junctions than `rival`, and saves at least as much.
pub spec fn matches(corridor: Corridor, choice: [Name], rival: [Name]) -> Bool {
  choice.size <= rival.size and total_time(corridor, choice) <= total_time(corridor, rival)
}

// Whether each of these is a candidate, and a signal among `steps`.
pub spec fn is_chosen_from(steps: [Step], candidates: [Name], equipped: [Name]) -> Bool {
  every name in equipped { candidates.has(name) and signals_in(steps).has(name) }
}

// Whether two choices equip the same signals among `steps`.
pub spec fn agree_on(steps: [Step], one: [Name], other: [Name]) -> Bool {
  every name in signals_in(steps) { one.has(name) == other.has(name) }
}

// The signals among `steps` that a choice equips, in the order of the route.
pub spec fn picked(steps: [Step], equipped: [Name]) -> [Name] {
  signals_in(steps).filter(name => equipped.has(name))
}

// Putting a choice in that order makes it no larger, and changes no journey.
pub proof fn picked_is_as_good(corridor: Corridor, budget: Int, choice: [Name]) {
  require has_distinct_signals(corridor.route), is_affordable(corridor, budget, choice)

  claim is_affordable(
    corridor,
    min(choice.size, corridor.candidates.size),
    picked(corridor.route, choice),
  )
  claim total_time(corridor, picked(corridor.route, choice)) == total_time(corridor, choice)

  ordered = picked(corridor.route, choice)
  pigeonhole(ordered, name => name, choice)
  pigeonhole(ordered, name => name, corridor.candidates)
  prove every second: Int {
    tally(corridor.route, ordered, second, :end_second)
      == tally(corridor.route, choice, second, :end_second)
  } by {
    same_equipment_same_journeys(corridor.route, ordered, choice, second, :end_second)
  }

  weighting.no_more_for_riders(corridor.route, ordered, choice, corridor.periods(), :end_second)
  weighting.no_more_for_riders(corridor.route, choice, ordered, corridor.periods(), :end_second)
}

// A choice matters only by which of the signals it equips, and not by their order in its list.
pub proof fn same_equipment_same_journeys(
  steps: [Step],
  one: [Name],
  other: [Name],
  second: Int,
  measure: Measure,
) {
  require agree_on(steps, one, other)
  claim tally(steps, one, second, measure) == tally(steps, other, second, measure)
  decreases steps.size

  if steps.size == 0 { return }
  rest = steps[1..]
  match steps[0] {
    :travel(travel) =>
      same_equipment_same_journeys(rest, one, other, second + travel.seconds, measure)
    :stop(stop) => {
      prove every delay in stop.delays {
        tally(rest, one, second + delay.seconds, measure)
          == tally(rest, other, second + delay.seconds, measure)
      } by {
        same_equipment_same_journeys(rest, one, other, second + delay.seconds, measure)
      }
    }
    :signal(light) => same_equipment_same_journeys(
      rest,
      one,
      other,
      light.leaving(second, one.has(light.name)),
      measure,
    )
  }
}

// A cut leaves each signal on one side of it.
pub proof fn signals_split(steps: [Step], cut: Int) {
  require 0 <= cut <= steps.size
  claim signals_in(steps) == signals_in(steps[..cut]) + signals_in(steps[cut..])
  claim if has_distinct_signals(steps) {
    has_distinct_signals(steps[cut..])
      and every name in signals_in(steps[..cut]) { not signals_in(steps[cut..]).has(name) }
  }
}

// What one step adds to the signals on each side of it.
pub proof fn signals_around(steps: [Step], at: Int) {
  require 0 <= at < steps.size

  claim signals_in(steps[..at + 1]) == signals_in(steps[..at]) + steps[at].signals()
  claim signals_in(steps[at..]) == steps[at].signals() + signals_in(steps[at + 1..])
  claim if has_distinct_signals(steps) and steps[at] is :signal(signal) {
    not signals_in(steps[..at]).has(signal.name)
      and not signals_in(steps[at + 1..]).has(signal.name)
  }
}
