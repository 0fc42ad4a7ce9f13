import ./fraction { in_lowest_terms }
import ./model { Blocks, DrawnPeriods, FewBlocks, Small }
import ./parts { light, road }

test "a forecast agrees with following every journey" (departure: Small, blocks: Blocks) {
  expect_model(model.corridor_of(departure, blocks))
}

test "a timetable's forecast agrees with following every journey" (
  drawn: DrawnPeriods,
  blocks: FewBlocks,
) {
  expect_model(model.timetabled(drawn, blocks))
}

fn expect_model(corridor: Corridor) {
  forecast = run(corridor, corridor.candidates)
  all = model.journeys(corridor, corridor.candidates)

  times = forecast.journey_times()
  expect in_lowest_terms(times.mean())
    == in_lowest_terms(model.mean(all, journey => journey.time()))
  expect times.overall.percentile(0) == all.map(journey => journey.time()).min()
  expect times.overall.percentile(100) == all.map(journey => journey.time()).max()
  expect forecast.junctions.size == corridor.signal_names().size

  for at, junction in forecast.junctions {
    // The model's odds also count the stops after this junction, so compare in lowest terms.
    for (found, expected) in [
      (junction.stop_chance(), model.chance(all, journey => journey.visits[at].wait > 0)),
      (junction.mean_wait(), model.mean(all, journey => journey.visits[at].wait)),
      (
        junction.extension_chance(),
        model.chance(all, journey => journey.visits[at].cross_green < junction.signal.cross_green),
      ),
    ] {
      expect in_lowest_terms(found) == in_lowest_terms(expected)
    }

    expect junction.on_time_cross_green()
      == all.map(journey => journey.visits[at].cross_green).min()
    expect junction.arrivals.seconds()
      == Set.of(all.map(journey => journey.visits[at].arrival)).keys().sorted()
    for second, ways in junction.arrivals.ways {
      expect in_lowest_terms(Fraction(ways, junction.arrivals.out_of))
        == in_lowest_terms(model.chance(all, journey => journey.visits[at].arrival == second))
    }
  }
}

test "seconds gained at one light and lost at the next aren't a saving" {
  // A's extension gains 28 s, but the bus then reaches B at 52 instead of 80. B is red until 85.
  corridor = Corridor { departure: 32, route: [light("A", 0, 30), road(20), light("B", 25, 15)] }
  unequipped = run(corridor, [])
  equipped = run(corridor, ["A"])
  expect unequipped.junctions.map(junction => junction.mean_wait().as_seconds())
    == ["28.00 s", "5.00 s"]
  expect equipped.junctions.map(junction => junction.mean_wait().as_seconds())
    == ["0.00 s", "33.00 s"]
  expect saving(unequipped, equipped).as_seconds() == "0.00 s"
}

test "equipping junctions never makes the bus later" (departure: Small, blocks: Blocks) {
  corridor = model.corridor_of(departure, blocks)
  some_equipped = run(corridor, corridor.candidates)
  all_equipped = run(corridor, corridor.signal_names())
  expect not saving(some_equipped, all_equipped).numerator.negative
  sooner = all_equipped.journey_times().overall
  later = some_equipped.journey_times().overall
  for percent in 0..=100 by 10 {
    expect sooner.percentile(percent) <= later.percentile(percent)
  }
}

test "an empty route takes no time" {
  expect run(Corridor { departure: 9, route: [] }, []).journey_times().mean().as_seconds()
    == "0.00 s"
}
