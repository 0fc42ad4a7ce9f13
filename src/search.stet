// Finds the candidates to equip.
//
// Junctions can't be ranked one at a time, since a second light may waste a gain, or may be useless
// until the first is equipped. So every combination is scored by when the bus ends the whole route.
// No choice changes when the riders leave, so the earliest mean end is the shortest mean journey.
//
// To make that quick, the route is cut between the two halves of the candidates. Each choice before
// the cut is carried forward once, and each choice after it is worked backward once. Scoring a pair
// of them then takes one pass over the seconds at the cut.
part proofs/search

import big { Integer }
import parallel
import ./choices {
  agree_on, is_affordable, is_chosen_from, is_step_up, matches, picked, total_time,
}
import ./corridor { Corridor, Delay, Step, has_distinct_signals }
import ./journeys { tally, tally_after }
import ./riders
import ./signal { Name, Seconds }
import ./spread { Spread, onward }

// A choice of the candidates before the cut, and when it brings the bus there.
data Head { equipped: List<Name>, position: Spread }

// A choice of the candidates after the cut. For a bus that's at the cut in a given second, `ends`
// has the mean second at which it ends the route, times the total odds of the stops on the way.
data Tail { equipped: List<Name>, ends: Map<Seconds, Integer> }

// A score is the mean second at which the route ends, times a factor that all choices share.
data Scored { equipped: List<Name>, score: Integer }

// Returns the best choice of each size up to `budget`, smallest first, and leaves out any that
// saves no more than a smaller one. A tie goes to the junctions that come first on the route.
pub fn best_choices(corridor: Corridor, budget: Int) -> List<List<Name>> {
  require budget >= 0
  proved require has_distinct_signals(corridor.route)

  // Each choice is within the budget and saves some time.
  claim every choice in result {
    is_affordable(corridor, budget, choice)
      and total_time(corridor, choice) < total_time(corridor, [])
  }

  // Each has more junctions than those before it, and saves more.
  claim every at, choice in result {
    every earlier in 0..at { is_step_up(corridor, result[earlier], choice) }
  }

  // Whatever else the team could equip saves no time, or else one of these has no more junctions
  // and saves at least as much.
  claim every rival: List<Name> {
    if is_affordable(corridor, budget, rival) {
      matches(corridor, [], rival) or any choice in result { matches(corridor, choice, rival) }
    }
  }

  // So nothing of a choice's size saves more than it does, and anything smaller saves less.
  claim every choice in result {
    every rival: List<Name> {
      if is_affordable(corridor, choice.size, rival) {
        matches(corridor, choice, rival) or is_step_up(corridor, rival, choice)
      }
    }
  }

  // And nothing within the budget saves more than the last, which is the one to recommend.
  claim every rival: List<Name> {
    if is_affordable(corridor, budget, rival) {
      total_time(corridor, result.last() else []) <= total_time(corridor, rival)
    }
  }

  best = best_of_each_size(corridor, budget)
  var worthwhile = List<Scored>()
  for size, choice in best {
    invariant every kept in worthwhile { kept.is_exact(corridor) and kept.equipped.size < size }
    invariant if size > 0 { worthwhile.size > 0 and worthwhile[0].equipped == [] }
    invariant every at, kept in worthwhile {
      every earlier in 0..at {
        is_step_up(corridor, worthwhile[earlier].equipped, kept.equipped)
      }
    }

    invariant every earlier in 0..size {
      best[earlier] is some(passed)
        and any kept in worthwhile { matches(corridor, kept.equipped, passed.equipped) }
    }

    scored = choice else panic("there are enough candidates for a choice of each size")
    if improves(scored, worthwhile.last()) { worthwhile.push(scored) }
  }

  // The first is to equip nothing.
  worthwhile[1..].map(scored => scored.equipped)
}

fn best_of_each_size(corridor: Corridor, budget: Int) -> List<Scored?> {
  require budget >= 0
  proved require has_distinct_signals(corridor.route)
  claim result.size <= budget + 1 and are_exact(result, corridor)
  claim every rival: List<Name> {
    if is_affordable(corridor, budget, rival) {
      any choice in result {
        choice is some(scored) and matches(corridor, scored.equipped, rival)
      }
    }
  }

  most = min(budget, corridor.candidates.size)
  cut = find_cut(corridor)
  heads = carry_forward(corridor, cut, most)
  tails = work_backward(corridor, cut, most, heads)
  found = parallel.map(heads, head => best_with(head, tails, most))
  prove every at, by_size in found { are_exact(by_size, corridor) } by {
    pairs_are_exact(corridor, cut, heads[at], tails, by_size)
  }

  var best = List<Scored?>.filled(most + 1, none)
  for at, by_size in found {
    invariant are_exact(best, corridor)
    invariant every head in heads[..at] { beats_pairs(best, head, tails, most) }

    keep_each_best(edit best, by_size)
  }

  prove every rival: List<Name> {
    if is_affordable(corridor, budget, rival) {
      any choice in best {
        choice is some(scored) and matches(corridor, scored.equipped, rival)
      }
    }
  } by {
    rival_was_tried(corridor, cut, most, heads, tails, best, rival)
  }

  best
}

// The position on the route of the middle candidate.
fn find_cut(corridor: Corridor) -> Size {
  var positions = List<Size>()
  for at, step in corridor.route {
    if candidate_at(step, corridor) is not none { positions.push(at) }
  }

  if positions.is_empty() { corridor.route.size } else { positions[positions.size / 2] }
}

fn candidate_at(step: Step, corridor: Corridor) -> Name? {
  if step is :signal(signal) and corridor.candidates.has(signal.name) { signal.name } else { none }
}

fn carry_forward(corridor: Corridor, cut: Size, most: Size) -> List<Head> {
  require cut <= corridor.route.size
  proved require has_distinct_signals(corridor.route)
  claim every head in result { head.is_exact(corridor, cut, cut) }
  claim has_every_head(result, corridor, corridor.route[..cut], most)

  var heads: List<Head> = [Head { equipped: [], position: riders.start(corridor.periods()) }]
  for at, step in corridor.route[..cut] {
    // Each head is true of the steps so far.
    invariant every head in heads { head.is_exact(corridor, at, at) }

    // No way to equip those steps lacks a head.
    invariant has_every_head(heads, corridor, corridor.route[..at], most)

    spec undecided = heads
    if candidate_at(step, corridor) is some(name) { heads = branch_heads(heads, name, most) }
    prove every branch in heads { branch.is_exact(corridor, at + 1, at) } by {
      head_decides(corridor, at, undecided, branch)
    }

    proof no_head_is_missed(corridor, at, most, undecided, heads)
    spec decided = heads
    move_heads(edit heads, step)
    prove every index, head in heads { head.is_exact(corridor, at + 1, at + 1) } by {
      head_moves(corridor, at, decided[index], head)
    }
  }

  heads
}

// Both this and `branch_tails` list a choice that equips a junction ahead of one that skips it.
// That order is what settles ties.
fn branch_heads(take heads: List<Head>, name: Name, most: Size) -> List<Head> {
  claim every branch in result {
    any head in old heads { branch.is_branch(head, [name]) }
  }

  claim has_head_branches(result, old heads, [name], most)

  var branched = List<Head>()
  for head in take heads {
    if head.equipped.size < most {
      branched.push(Head { ..head, equipped: head.equipped + [name] })
    }

    branched.push(head)
  }

  branched
}

fn move_heads(edit heads: [Head], step: Step) {
  claim every at, head in heads {
    head.equipped == (old heads)[at].equipped
      and head.position.follows((old heads)[at].position, step, head.equipped)
  }

  heads.parallel_each((_, edit head) => head.position = head.position.after(step, head.equipped))
}

fn work_backward(corridor: Corridor, cut: Size, most: Size, heads: [Head]) -> List<Tail> {
  require cut <= corridor.route.size
  proved require has_distinct_signals(corridor.route)
  claim every tail in result {
    tail.is_exact(corridor.route[cut..], corridor.candidates, 0, 0)
  }

  claim has_every_tail(result, corridor, corridor.route[cut..], most)

  steps = corridor.route[cut..]
  reachable = reachable_seconds(heads, steps, corridor.candidates)
  ends = Map.of(reachable[steps.size], second => (second, Integer.from_int(second)))

  var tails: List<Tail> = [Tail { equipped: [], ends }]
  for at, step in reverse steps {
    invariant every tail in tails { tail.is_exact(steps, corridor.candidates, at, at) }
    invariant has_every_tail(tails, corridor, steps[at..], most)

    spec undecided = tails
    if candidate_at(step, corridor) is some(name) { tails = branch_tails(tails, name, most) }
    prove every branch in tails { branch.is_exact(steps, corridor.candidates, at, at + 1) } by {
      tail_decides(steps, corridor.candidates, at, undecided, branch)
    }

    proof no_tail_is_missed(corridor, steps, at, most, undecided, tails)
    move_tails(edit tails, step, reachable[at])
  }

  tails
}

fn branch_tails(take tails: List<Tail>, name: Name, most: Size) -> List<Tail> {
  claim every branch in result {
    any tail in old tails { branch.is_branch(tail, [name]) }
  }

  claim has_tail_branches(result, old tails, [name], most)

  var branched = List<Tail>()
  for tail in tails {
    if tail.equipped.size < most {
      var branch = tail
      branch.equipped.insert(0, copy name)
      branched.push(branch)
    }
  }

  branched.append(tails)
  branched
}

fn move_tails(edit tails: [Tail], step: Step, seconds: [Seconds]) {
  claim every at, tail in tails {
    tail.equipped == (old tails)[at].equipped and leads_to(tail.ends, step, (old tails)[at])
  }

  tails.parallel_each((_, edit tail) => tail.ends = ends_before(step, tail, seconds))
}

// The seconds in which the bus may begin each step, and then end the last, whatever is equipped.
fn reachable_seconds(heads: [Head], steps: [Step], candidates: [Name]) -> List<List<Seconds>> {
  var seconds = Set<Seconds>()
  for head in heads { seconds.extend(head.position.ways.keys()) }

  var reachable: List<List<Seconds>> = [seconds.keys()]
  for at, step in steps {
    seconds.clear()
    for second in reachable[at] {
      for delay in step.delays(second, []) + step.delays(second, candidates) {
        if delay.odds > 0 { seconds.add(second + delay.seconds) }
      }
    }

    reachable.push(seconds.keys())
  }

  reachable
}

// Moves a tail's `ends` from just after `step` to just before it.
fn ends_before(step: Step, tail: Tail, seconds: [Seconds]) -> Map<Seconds, Integer> {
  claim leads_to(result, step, tail)

  Map.of(seconds, second => (second, end_after(step.delays(second, tail.equipped), second, tail)))
}

// The end for a bus that's held up from `second` by one of `delays`, and then reaches the tail.
fn end_after(delays: [Delay], second: Seconds, tail: Tail) -> Integer {
  claim every rest: List<Step> {
    if are_ends(tail.ends, rest, tail.equipped) {
      result.value() == tally_after(delays, rest, tail.equipped, second, :end_second)
    }
  }

  var sum = Integer.from_int(0)
  for at, delay in delays {
    invariant every rest: List<Step> {
      if are_ends(tail.ends, rest, tail.equipped) {
        sum.value() == tally_after(delays[..at], rest, tail.equipped, second, :end_second)
      }
    }

    if delay.odds > 0 {
      sum = sum.add(tail.ends[second + delay.seconds].mul_int(delay.odds))
    }
  }

  sum
}

// The best choice of each size that begins with `head`.
fn best_with(head: Head, tails: [Tail], most: Size) -> List<Scored?> {
  claim result.size == most + 1 and are_pairs(result, head, tails)
  claim beats_pairs(result, head, tails, most)

  var best = List<Scored?>.filled(most + 1, none)
  for tail in tails {
    if head.equipped.size + tail.equipped.size <= most { keep_if_best(edit best, pair(head, tail)) }
  }

  best
}

fn pair(head: Head, tail: Tail) -> Scored {
  claim result.is_pair(head, tail)

  var score = Integer.from_int(0)
  for second, ways in head.position.ways { score = score.add(ways.mul(tail.ends[second])) }
  Scored { equipped: copy head.equipped + tail.equipped, score }
}

fn keep_each_best(edit best_by_size: [Scored?], others: [Scored?]) {
  proved require others.size == best_by_size.size
  proved require every size, other in others {
    if other is some(scored) { scored.equipped.size == size }
  }

  claim every size, best in best_by_size {
    identical(best, better((old best_by_size)[size], others[size]))
  }

  for at, other in others {
    invariant every size, best in best_by_size {
      identical(
        best,
        if size < at {
          better((old best_by_size)[size], others[size])
        } else {
          (old best_by_size)[size]
        },
      )
    }

    if other is some(scored) { keep_if_best(edit best_by_size, scored) }
  }
}

fn keep_if_best(edit best_by_size: [Scored?], scored: Scored) {
  edit best = best_by_size[scored.equipped.size]
  if improves(scored, best) { best = scored }
}

fn improves(scored: Scored, other: read Scored?) -> Bool {
  rival = other else return true
  scored.score.compare(rival.score) < 0
}
