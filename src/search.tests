import random
import ./model { Blocks, DrawnPeriods, FewBlocks, Small }
import ./parts { light, road }

// Every subset, with those that have an earlier name ahead of those that don't.
fn subsets(names: [Name]) -> List<List<Name>> {
  first = names.first() else return [[]]
  rest = subsets(names[1..])
  rest.map(subset => List.filled(1, copy first) + subset) + rest
}

fn plain_best_choices(corridor: Corridor, budget: Size) -> List<List<Name>> {
  scored = subsets(corridor.candidates).map(subset => {
    (subset, model.journeys(corridor, subset).sum(journey => journey.odds * journey.time()))
  })

  var choices = List<List<Name>>()
  for size in 1..=budget {
    (best, _) = scored
        .filter(((subset, _)) => subset.size <= size)
        .min_by(((subset, total)) => (total, subset.size))
      else panic("there's the empty subset")
    if best.size == size { choices.push(best) }
  }

  choices
}

test "the search agrees with trying every subset" (
  departure: Small,
  blocks: Blocks,
  budget: Small,
) {
  var corridor = model.corridor_of(departure, blocks)
  expect best_choices(corridor, budget) == plain_best_choices(corridor, budget)

  corridor.candidates = corridor.signal_names()
  expected = plain_best_choices(corridor, budget + 1)
  corridor.candidates.reverse()
  expect best_choices(corridor, budget + 1) == expected
}

test "the search agrees with trying every subset, whatever the order of the route's steps" (
  departure: Small,
  blocks: Blocks,
  seed: u64,
) {
  var corridor = model.corridor_of(departure, blocks), rng = random.new(seed)
  rng.shuffle(edit corridor.route)
  corridor.candidates = corridor.signal_names()
  expect best_choices(corridor, blocks.size) == plain_best_choices(corridor, blocks.size)
}

test "the search agrees with trying every subset for a timetable" (
  drawn: DrawnPeriods,
  blocks: FewBlocks,
  budget: Small,
) {
  var corridor = model.timetabled(drawn, blocks)
  corridor.candidates = corridor.signal_names()
  expect best_choices(corridor, budget) == plain_best_choices(corridor, budget)
}

test "two junctions that save nothing alone are found together" {
  route: List<Step> = [light("A", 0, 30), road(20), light("B", 25, 25)]
  corridor = Corridor { departure: 32, route, candidates: ["A", "B"] }
  expect best_choices(corridor, 1).is_empty()
  expect best_choices(corridor, 2) == [["A", "B"]]
}

test "the best pair needn't include the best single junction" {
  // Unequipped, the bus leaves A at 60, B at 85 and C at 120. Holding C makes that 95. Holding A
  // and B brings it to C at 62, on an earlier green.
  route: List<Step> = [light("A", 0, 30), road(20), light("B", 25, 25), road(10), light("C", 0, 30)]
  corridor = Corridor { departure: 32, route, candidates: ["A", "B", "C"] }
  expect best_choices(corridor, Size.max_items()) == [["C"], ["A", "B"]]
}

test "a tie goes to the junction that comes first" {
  // Either extension has the bus waiting at C for the green at 70. With neither, it gets there
  // at 72.
  route: List<Step> = [light("A", 35, 30), road(10), light("B", 7, 33), road(5), light("C", 10, 10)]

  // The bus always finds these green. As candidates, they put A and B on each side of the cut.
  before = List.filled_by(each(0, 1), index => light("Before {index}", 0, 30))
  after = List.filled_by(each(0, 2), index => light("After {index}", 0, 30))

  var corridor = Corridor { departure: 10, route: before + route + after }
  corridor.candidates = corridor.signal_names().filter(name => name != "C").reversed()
  expect best_choices(corridor, 2) == [["A"]]
  expect best_choices(Corridor { ..corridor, candidates: ["B"] }, 2) == [["B"]]
}
