// Finds the candidates to equip.
//
// Junctions can't be ranked one at a time, since a second light may waste a gain, or may be useless
// until the first is equipped. So every combination is scored by when the bus ends the whole route.
//
// To make that quick, the route is cut between the two halves of the candidates. Each choice before
// the cut is carried forward once, and each choice after it is worked backward once. Scoring a pair
// of them then takes one pass over the seconds at the cut.
import big { Integer }
import parallel
import ./corridor { Corridor, Step }
import ./signal { Name, Seconds }
import ./spread { Spread }

// A choice of the candidates before the cut, and when it brings the bus there.
data Head { equipped: List<Name>, position: Spread }

// A choice of the candidates after the cut. For a bus that's at the cut in a given second, `ends`
// has the mean second at which it ends the route, times the total odds of the stops on the way.
data Tail { equipped: List<Name>, ends: Map<Seconds, Integer> }

// A score is the mean second at which the route ends, times a factor that all choices share.
data Scored { equipped: List<Name>, score: Integer }

// Returns the best choice of each size up to `budget`, smallest first, and leaves out any that
// saves no more than a smaller one. A tie goes to the junctions that come first on the route.
pub fn best_choices(corridor: Corridor, budget: Size) -> List<List<Name>> {
  most = min(budget, corridor.candidates.size)
  cut = find_cut(corridor)
  heads = carry_forward(corridor, cut, most)
  tails = work_backward(corridor, cut, most, heads)

  var best = List<Scored?>.filled(most + 1, none)
  for found in parallel.map(heads, head => best_with(head, tails, most)) {
    for choice in found {
      if choice is some(scored) { keep_if_best(edit best, scored) }
    }
  }

  var worthwhile = List<Scored>()
  for choice in best {
    scored = choice else panic("there are enough candidates for a choice of each size")
    if improves(scored, worthwhile.last()) { worthwhile.push(scored) }
  }

  // The first is to equip nothing.
  worthwhile[1..].map(scored => scored.equipped)
}

// The position on the route of the middle candidate.
fn find_cut(corridor: Corridor) -> Size {
  var positions = List<Size>()
  for at, step in corridor.route {
    if candidate_at(step, corridor) is not none { positions.push(at) }
  }

  if positions.is_empty() { corridor.route.size } else { positions[positions.size / 2] }
}

fn candidate_at(step: Step, corridor: Corridor) -> Name? {
  if step is :signal(signal) and corridor.candidates.has(signal.name) { signal.name } else { none }
}

// Both this and `work_backward` list a choice that equips a junction ahead of one that skips it.
// That order is what settles ties.
fn carry_forward(corridor: Corridor, cut: Size, most: Size) -> List<Head> {
  var heads: List<Head> = [Head { equipped: [], position: Spread.certain(corridor.departure) }]
  for step in corridor.route[..cut] {
    if candidate_at(step, corridor) is some(name) {
      var branched = List<Head>()
      for head in take heads {
        if head.equipped.size < most {
          branched.push(Head { ..head, equipped: head.equipped + [name] })
        }

        branched.push(head)
      }

      heads = branched
    }

    heads.parallel_each((_, edit head) => head.position = head.position.after(step, head.equipped))
  }

  heads
}

fn work_backward(corridor: Corridor, cut: Size, most: Size, heads: [Head]) -> List<Tail> {
  steps = corridor.route[cut..]
  reachable = reachable_seconds(heads, steps, corridor.candidates)
  ends = Map.of(reachable[steps.size], second => (second, Integer.from_int(second)))

  var tails: List<Tail> = [Tail { equipped: [], ends }]
  for at, step in reverse steps {
    if candidate_at(step, corridor) is some(name) {
      var branched = tails.filter(tail => tail.equipped.size < most)
      for edit tail in branched { tail.equipped.insert(0, copy name) }
      branched.append(tails)
      tails = branched
    }

    tails.parallel_each((_, edit tail) => tail.ends = ends_before(step, tail, reachable[at]))
  }

  tails
}

// The seconds in which the bus may begin each step, and then end the last, whatever is equipped.
fn reachable_seconds(heads: [Head], steps: [Step], candidates: [Name]) -> List<List<Seconds>> {
  var seconds = Set<Seconds>()
  for head in heads { seconds.extend(head.position.ways.keys()) }

  var reachable: List<List<Seconds>> = [seconds.keys()]
  for at, step in steps {
    seconds.clear()
    for second in reachable[at] {
      for delay in step.delays(second, []) + step.delays(second, candidates) {
        if delay.odds > 0 { seconds.add(second + delay.seconds) }
      }
    }

    reachable.push(seconds.keys())
  }

  reachable
}

// Moves a tail's `ends` from just after `step` to just before it.
fn ends_before(step: Step, tail: Tail, seconds: [Seconds]) -> Map<Seconds, Integer> {
  Map.of(seconds, second => {
    var sum = Integer.from_int(0)
    for delay in step.delays(second, tail.equipped) {
      if delay.odds > 0 {
        sum = sum.add(tail.ends[second + delay.seconds].mul_int(delay.odds))
      }
    }

    (second, sum)
  })
}

// The best choice of each size that begins with `head`.
fn best_with(head: Head, tails: [Tail], most: Size) -> List<Scored?> {
  var best = List<Scored?>.filled(most + 1, none)
  for tail in tails {
    if head.equipped.size + tail.equipped.size > most { continue }

    var score = Integer.from_int(0)
    for second, ways in head.position.ways { score = score.add(ways.mul(tail.ends[second])) }
    keep_if_best(edit best, Scored { equipped: copy head.equipped + tail.equipped, score })
  }

  best
}

fn keep_if_best(edit best_by_size: [Scored?], scored: Scored) {
  edit best = best_by_size[scored.equipped.size]
  if improves(scored, best) { best = scored }
}

fn improves(scored: Scored, other: read Scored?) -> Bool {
  rival = other else return true
  scored.score.compare(rival.score) < 0
}
