// Why the search's scores are exact, and why it misses no choice.
part of search

// The head has made its choice for the first `decided` steps, and the bus has taken the first `at`.
// However the choice goes on, its position gives that choice's true total.
spec fn Head.is_exact(self, corridor: Corridor, decided: Int, at: Int) -> Bool {
  0 <= at <= decided <= corridor.route.size
    and is_chosen_from(corridor.route[..decided], corridor.candidates, @equipped)
    and every whole: List<Name> {
      if agree_on(corridor.route[..decided], @equipped, whole) {
        onward(@position.ways.entry_list(), corridor.route[at..], whole, :end_second)
          == total_time(corridor, whole)
      }
    }
}

// The tail has made its choice from step `decided` on, and has true ends for a bus at step `at`.
spec fn Tail.is_exact(self, steps: [Step], candidates: [Name], decided: Int, at: Int) -> Bool {
  0 <= decided <= at <= steps.size
    and is_chosen_from(steps[decided..], candidates, @equipped)
    and are_ends(@ends, steps[at..], @equipped)
}

spec fn are_ends(ends: Map<Seconds, Integer>, steps: [Step], equipped: [Name]) -> Bool {
  every second, end in ends { end.value() == tally(steps, equipped, second, :end_second) }
}

spec fn Scored.is_exact(self, corridor: Corridor) -> Bool {
  is_chosen_from(corridor.route, corridor.candidates, @equipped)
    and @score.value() == total_time(corridor, @equipped)
}

// The step's signal, if it has one that's a candidate.
spec fn offered(step: Step, candidates: [Name]) -> [Name] {
  if step.is_equipped(candidates) { step.signals() } else { [] }
}

spec fn Head.is_branch(self, head: Head, added: [Name]) -> Bool {
  identical(@position, head.position)
    and (@equipped == head.equipped or @equipped == head.equipped + added)
}

spec fn Tail.is_branch(self, tail: Tail, added: [Name]) -> Bool {
  identical(@ends, tail.ends) and (@equipped == tail.equipped or @equipped == added + tail.equipped)
}

// If the tail's ends are true just after `step`, these are true just before it.
spec fn leads_to(ends: Map<Seconds, Integer>, step: Step, tail: Tail) -> Bool {
  every rest: List<Step> {
    if are_ends(tail.ends, rest, tail.equipped) { are_ends(ends, [step] + rest, tail.equipped) }
  }
}

// Equipping a signal, or not, changes nothing for a bus that hasn't reached it.
proof fn head_decides(corridor: Corridor, at: Int, heads: [Head], branch: Head) {
  require 0 <= at < corridor.route.size, has_distinct_signals(corridor.route)
  require every head in heads { head.is_exact(corridor, at, at) }
  require any head in heads {
    branch.is_branch(head, offered(corridor.route[at], corridor.candidates))
  }

  claim branch.is_exact(corridor, at + 1, at)

  head = heads.first_where(
    each => branch.is_branch(each, offered(corridor.route[at], corridor.candidates))
  ) else return
  choices.signals_around(corridor.route, at)
  prove every whole: List<Name> {
    if agree_on(corridor.route[..at + 1], branch.equipped, whole) {
      agree_on(corridor.route[..at], head.equipped, whole)
    }
  }
}

proof fn head_moves(corridor: Corridor, at: Int, head: Head, moved: Head) {
  require 0 <= at < corridor.route.size, head.is_exact(corridor, at + 1, at)
  require moved.equipped == head.equipped,
    moved.position.follows(head.position, corridor.route[at], head.equipped)
  claim moved.is_exact(corridor, at + 1, at + 1)
}

// Nor does it change anything for a bus that has passed it.
proof fn tail_decides(steps: [Step], candidates: [Name], at: Int, tails: [Tail], branch: Tail) {
  require 0 <= at < steps.size, has_distinct_signals(steps)
  require every tail in tails { tail.is_exact(steps, candidates, at + 1, at + 1) }
  require any tail in tails { branch.is_branch(tail, offered(steps[at], candidates)) }
  claim branch.is_exact(steps, candidates, at, at + 1)

  tail =
    tails.first_where(each => branch.is_branch(each, offered(steps[at], candidates))) else return
  rest = steps[at + 1..]
  choices.signals_around(steps, at)
  prove every second, end in branch.ends {
    end.value() == tally(rest, branch.equipped, second, :end_second)
  } by {
    choices.same_equipment_same_journeys(rest, branch.equipped, tail.equipped, second, :end_second)
  }
}

// What `pair` adds up for a head and a tail.
spec fn paired_total(head: Head, tail: Tail) -> Int {
  head.position.ways.entry_list().sum(
    entry => entry.value.value()
      * (if tail.ends.get(entry.key) is some(end) { end.value() } else { 0 })
  )
}

// Whether the tail has an end for each second in which the head can reach the cut.
spec fn meets(head: Head, tail: Tail) -> Bool {
  every second, _ in head.position.ways { tail.ends.has(second) }
}

spec fn Scored.is_pair(self, head: Head, tail: Tail) -> Bool {
  @equipped == head.equipped + tail.equipped
    and @score.value() == paired_total(head, tail)
    and meets(head, tail)
}

// One pass over the seconds at the cut gives what following the whole route would.
proof fn pair_is_exact(corridor: Corridor, cut: Int, head: Head, tail: Tail) {
  require 0 <= cut <= corridor.route.size, has_distinct_signals(corridor.route)
  require head.is_exact(corridor, cut, cut)
  require tail.is_exact(corridor.route[cut..], corridor.candidates, 0, 0)
  require meets(head, tail), head.equipped.size + tail.equipped.size <= Size.max_items()
  claim is_chosen_from(corridor.route, corridor.candidates, head.equipped + tail.equipped)
  claim paired_total(head, tail) == total_time(corridor, head.equipped + tail.equipped)

  whole = head.equipped + tail.equipped
  rest = corridor.route[cut..]
  choices.signals_split(corridor.route, cut)
  prove every second, end in tail.ends {
    end.value() == tally(rest, whole, second, :end_second)
  } by {
    choices.same_equipment_same_journeys(rest, tail.equipped, whole, second, :end_second)
  }

  prove paired_total(head, tail)
    == onward(head.position.ways.entry_list(), rest, whole, :end_second)
}

spec fn are_pairs(by_size: [Scored?], head: Head, tails: [Tail]) -> Bool {
  every size, choice in by_size {
    if choice is some(scored) {
      scored.equipped.size == size and any tail in tails { scored.is_pair(head, tail) }
    }
  }
}

spec fn are_exact(by_size: [Scored?], corridor: Corridor) -> Bool {
  every size, choice in by_size {
    if choice is some(scored) { scored.equipped.size == size and scored.is_exact(corridor) }
  }
}

proof fn pairs_are_exact(
  corridor: Corridor,
  cut: Int,
  head: Head,
  tails: [Tail],
  found: [Scored?],
) {
  require 0 <= cut <= corridor.route.size, has_distinct_signals(corridor.route)
  require head.is_exact(corridor, cut, cut), are_pairs(found, head, tails)
  require every tail in tails {
    tail.is_exact(corridor.route[cut..], corridor.candidates, 0, 0)
  }

  claim are_exact(found, corridor)

  prove every choice in found {
    if choice is some(scored) { scored.is_exact(corridor) }
  } by {
    if choice is some(scored)
        and tails.first_where(each => scored.is_pair(head, each)) is some(tail) {
      pair_is_exact(corridor, cut, head, tail)
    }
  }
}

spec fn has_head(heads: [Head], equipped: [Name]) -> Bool {
  any head in heads { head.equipped == equipped }
}

spec fn has_tail(tails: [Tail], equipped: [Name]) -> Bool {
  any tail in tails { tail.equipped == equipped }
}

// Whether there's a head for each way to equip up to `most` of the candidates among `steps`.
spec fn has_every_head(heads: [Head], corridor: Corridor, steps: [Step], most: Int) -> Bool {
  every rival: List<Name> {
    if is_affordable(corridor, most, picked(steps, rival)) { has_head(heads, picked(steps, rival)) }
  }
}

spec fn has_every_tail(tails: [Tail], corridor: Corridor, steps: [Step], most: Int) -> Bool {
  every rival: List<Name> {
    if is_affordable(corridor, most, picked(steps, rival)) { has_tail(tails, picked(steps, rival)) }
  }
}

// Whether each head goes on without `added`, and also with it if there's room.
spec fn has_head_branches(branched: [Head], heads: [Head], added: [Name], most: Int) -> Bool {
  every head in heads {
    has_head(branched, head.equipped)
      and (head.equipped.size >= most or has_head(branched, head.equipped + added))
  }
}

spec fn has_tail_branches(branched: [Tail], tails: [Tail], added: [Name], most: Int) -> Bool {
  every tail in tails {
    has_tail(branched, tail.equipped)
      and (tail.equipped.size >= most or has_tail(branched, added + tail.equipped))
  }
}

proof fn no_head_is_missed(
  corridor: Corridor,
  at: Int,
  most: Int,
  heads: [Head],
  branched: [Head],
) {
  require 0 <= at < corridor.route.size, has_every_head(heads, corridor, corridor.route[..at], most)
  require has_head_branches(branched, heads, offered(corridor.route[at], corridor.candidates), most)
  claim has_every_head(branched, corridor, corridor.route[..at + 1], most)
}

proof fn no_tail_is_missed(
  corridor: Corridor,
  steps: [Step],
  at: Int,
  most: Int,
  tails: [Tail],
  branched: [Tail],
) {
  require 0 <= at < steps.size, has_every_tail(tails, corridor, steps[at + 1..], most)
  require has_tail_branches(branched, tails, offered(steps[at], corridor.candidates), most)
  claim has_every_tail(branched, corridor, steps[at..], most)

  prove every rival: List<Name> {
    if is_affordable(corridor, most, picked(steps[at..], rival)) {
      has_tail(branched, picked(steps[at..], rival))
    }
  }
}

// Whether no pair of `head` and one of `tails` scores better than the choice of its size.
spec fn beats_pairs(by_size: [Scored?], head: Head, tails: [Tail], most: Int) -> Bool {
  every tail in tails {
    if head.equipped.size + tail.equipped.size <= most { beats_pair(by_size, head, tail) }
  }
}

spec fn beats_pair(by_size: [Scored?], head: Head, tail: Tail) -> Bool {
  size = head.equipped.size + tail.equipped.size
  meets(head, tail)
    and size < by_size.size
    and by_size[size] is some(best)
    and best.score.value() <= paired_total(head, tail)
}

// The one with the lower score, or `first` if they tie.
spec fn better(first: Scored?, second: Scored?) -> Scored? {
  one = first else return second
  other = second else return first
  if other.score.value() < one.score.value() { second } else { first }
}

// Any choice is one of the heads and one of the tails, so the best of its size is no worse.
proof fn rival_was_tried(
  corridor: Corridor,
  cut: Int,
  most: Int,
  heads: [Head],
  tails: [Tail],
  best: [Scored?],
  rival: List<Name>,
) {
  require 0 <= cut <= corridor.route.size, has_distinct_signals(corridor.route)
  require is_affordable(corridor, Size.max_items(), rival),
    most >= min(rival.size, corridor.candidates.size)
  require are_exact(best, corridor)
  require has_every_head(heads, corridor, corridor.route[..cut], most)
  require has_every_tail(tails, corridor, corridor.route[cut..], most)
  require every head in heads {
    head.is_exact(corridor, cut, cut) and beats_pairs(best, head, tails, most)
  }

  require every tail in tails {
    tail.is_exact(corridor.route[cut..], corridor.candidates, 0, 0)
  }

  claim any choice in best {
    choice is some(scored) and matches(corridor, scored.equipped, rival)
  }

  front = picked(corridor.route[..cut], rival)
  back = picked(corridor.route[cut..], rival)
  choices.signals_split(corridor.route, cut)

  // The rival, in the order of the route, is its part before the cut and then its part after.
  prove picked(corridor.route, rival) == front + back
  choices.picked_is_as_good(corridor, rival.size, rival)

  head = heads.first_where(each => each.equipped == front) else return
  tail = tails.first_where(each => each.equipped == back) else return
  prove beats_pair(best, head, tail)
  pair_is_exact(corridor, cut, head, tail)
}
