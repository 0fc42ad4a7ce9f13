// Exact chances over whole seconds. Most are seconds of the clock, in which the bus may reach one
// point of the route. Those from `Spread.since` are lengths, which a journey may take.
import big { Integer }
import ./corridor { Delay, Step }
import ./fraction { Fraction }
import ./journeys { Measure, Timing, tally, tally_after, tally_riders }
import ./signal { Name, Seconds }
import ./timetable { Period }

// The chance of a second is its `ways` divided by `out_of`. These are big integers, since each stop
// multiplies `out_of` by its total odds. The seconds are in no special order.
pub type Spread { pub readonly ways: Map<Seconds, Integer>, pub readonly out_of: Integer }
  // The chances total exactly one.
  claim @out_of.value() > 0 and total(@ways) == @out_of.value()

  // Only the seconds that can happen are listed.
  claim all_possible(@ways)

pub spec fn total(ways: Map<Seconds, Integer>) -> Int {
  ways.entry_list().sum(entry => entry.value.value())
}

pub spec fn all_possible(ways: Map<Seconds, Integer>) -> Bool {
  every _, count in ways { count.value() > 0 }
}

// Adds up `measure` over every journey that goes on from these seconds through `steps`.
pub spec fn onward(
  entries: [MapEntry<Seconds, Integer>],
  steps: [Step],
  equipped: [Name],
  measure: Measure,
) -> Int {
  entries.sum(entry => entry.value.value() * tally(steps, equipped, entry.key, measure))
}

// The same, with each journey timed from the second that it goes on from.
pub spec fn onward_time(
  entries: [MapEntry<Seconds, Integer>],
  steps: [Step],
  equipped: [Name],
  timing: Timing,
) -> Int {
  entries.sum(
    entry => entry.value.value() * tally(steps, equipped, entry.key, timing.from(entry.key))
  )
}

// Adds up `measure` over these seconds, each multiplied by its ways. With no steps left, a journey
// ends in the second where it is, and no signal's equipment matters.
pub spec fn sum_over(entries: [MapEntry<Seconds, Integer>], measure: Measure) -> Int {
  onward(entries, [], [], measure)
}

pub spec fn Spread.sum_of(self, measure: Measure) -> Int { sum_over(@ways.entry_list(), measure) }

// `sum_of` is a plain sum over the spread's seconds, whichever signals are equipped.
pub proof fn sums_agree(spread: Spread) {
  claim every equipped: List<Name>, measure: Measure {
    onward(spread.ways.entry_list(), [], equipped, measure) == spread.sum_of(measure)
  }

  claim every measure: Measure {
    spread.sum_of(measure)
      == spread.ways.entry_list().sum(entry => entry.value.value() * measure.of(entry.key))
  }

  claim spread.sum_of(:count) == spread.out_of.value()
}

// Adds up `timing` over seconds that are lengths of journeys. A length is the second in which its
// journey would end, if it began at second 0.
pub spec fn sum_of_lengths(lengths: Map<Seconds, Integer>, timing: Timing) -> Int {
  sum_over(lengths.entry_list(), timing.from(0))
}

// Whether this is just what following every journey of every departure through `steps` would give.
pub spec fn Spread.is_exact(self, steps: [Step], equipped: [Name], periods: [Period]) -> Bool {
  every measure: Measure {
    @sum_of(measure) == tally_riders(steps, equipped, periods, measure)
  }
}

// What that means for the two numbers that make up a second's chance.
pub proof fn exact_chance(
  spread: Spread,
  steps: [Step],
  equipped: [Name],
  periods: [Period],
  second: Int,
) {
  require spread.is_exact(steps, equipped, periods)

  claim spread.out_of.value() == tally_riders(steps, equipped, periods, :count)
  claim (if spread.ways.get(second) is some(ways) { ways.value() } else { 0 })
    == tally_riders(steps, equipped, periods, :ends_at(second))

  prove spread.sum_of(:count) == total(spread.ways)
  prove spread.sum_of(:ends_at(second))
    == spread.ways.entry_list()
      .sum(entry => if entry.key == second { entry.value.value() } else { 0 })
}

pub fn Spread.certain(second: Seconds) -> Spread {
  claim every steps: List<Step>, equipped: List<Name>, measure: Measure {
    onward(result.ways.entry_list(), steps, equipped, measure)
      == tally(steps, equipped, second, measure)
  }

  var ways = Map<Seconds, Integer>()
  ways[second] = Integer.from_int(1)
  Spread { ways, out_of: Integer.from_int(1) }
}

// Whether this is `before`, one step on. Merging the journeys that meet in the same second changes
// nothing that follows, whichever of the other signals are equipped.
pub spec fn Spread.follows(self, before: Spread, step: Step, equipped: [Name]) -> Bool {
  every rest: List<Step>, whole: List<Name>, measure: Measure {
    if step.is_equipped(whole) == step.is_equipped(equipped) {
      onward(@ways.entry_list(), rest, whole, measure)
        == onward(before.ways.entry_list(), [step] + rest, whole, measure)
    }
  }
}

// When the bus finishes `step`, if this is when it begins it.
pub fn Spread.after(self, step: Step, equipped: [Name]) -> Spread {
  claim result.follows(self, step, equipped)

  var next = Map<Seconds, Integer>()
  for at in 0..@ways.size {
    invariant total(next)
      == @ways.entry_list()[..at].sum(entry => entry.value.value()) * step.exact_total_odds()
    invariant every rest: List<Step>, whole: List<Name>, measure: Measure {
      if step.is_equipped(whole) == step.is_equipped(equipped) {
        onward(next.entry_list(), rest, whole, measure)
          == onward(@ways.entry_list()[..at], [step] + rest, whole, measure)
      }
    }

    second = @ways.key_at(at)
    scatter(edit next, second, @ways.value_at(at), step.delays(second, equipped))
  }

  Spread { ways: next, out_of: @out_of.mul(step.total_odds()) }
}

// Adds to `next` each second that a bus can reach from `second`, where it can be in `ways` ways.
fn scatter(edit next: Map<Seconds, Integer>, second: Seconds, ways: Integer, delays: [Delay]) {
  proved require ways.value() > 0 and all_possible(next)
  claim all_possible(next)
  claim total(next) == total(old next) + ways.value() * delays.sum(delay => delay.odds)
  claim every rest: List<Step>, equipped: List<Name>, measure: Measure {
    onward(next.entry_list(), rest, equipped, measure)
      == onward((old next).entry_list(), rest, equipped, measure)
        + ways.value() * tally_after(delays, rest, equipped, second, measure)
  }

  for at, delay in delays {
    invariant total(next) == total(old next) + ways.value() * delays[..at].sum(each => each.odds)
    invariant every rest: List<Step>, equipped: List<Name>, measure: Measure {
      onward(next.entry_list(), rest, equipped, measure)
        == onward((old next).entry_list(), rest, equipped, measure)
          + ways.value() * tally_after(delays[..at], rest, equipped, second, measure)
    }

    if delay.odds == 0 { continue }
    add_ways(edit next, second + delay.seconds, ways.mul_int(delay.odds))
  }
}

fn add_ways(edit next: Map<Seconds, Integer>, second: Seconds, ways: Integer) {
  proved require ways.value() > 0 and all_possible(next)
  claim all_possible(next) and total(next) == total(old next) + ways.value()
  claim every rest: List<Step>, equipped: List<Name>, measure: Measure {
    onward(next.entry_list(), rest, equipped, measure)
      == onward((old next).entry_list(), rest, equipped, measure)
        + ways.value() * tally(rest, equipped, second, measure)
  }

  claim every rest: List<Step>, equipped: List<Name>, timing: Timing {
    onward_time(next.entry_list(), rest, equipped, timing)
      == onward_time((old next).entry_list(), rest, equipped, timing)
        + ways.value() * tally(rest, equipped, second, timing.from(second))
  }

  edit reached = next.get_or_insert(second, Integer.from_int(0))
  reached = reached.add(ways)

  spec before = (old next).entry_list()
  spec now = next[second]
  prove next.entry_list() == map_with_entry(before, second, now)
  prove every rest: List<Step>, equipped: List<Name>, measure: Measure {
    onward(next.entry_list(), rest, equipped, measure)
      == onward(before, rest, equipped, measure)
        + ways.value() * tally(rest, equipped, second, measure)
  } by {
    one_second_grows(
      before,
      second,
      now,
      ways.value(),
      start => tally(rest, equipped, start, measure),
    )
  }

  prove every rest: List<Step>, equipped: List<Name>, timing: Timing {
    onward_time(next.entry_list(), rest, equipped, timing)
      == onward_time(before, rest, equipped, timing)
        + ways.value() * tally(rest, equipped, second, timing.from(second))
  } by {
    one_second_grows(
      before,
      second,
      now,
      ways.value(),
      start => tally(rest, equipped, start, timing.from(start)),
    )
  }
}

// Adding to one second's ways adds that many of its `value` to a sum over all the seconds.
proof fn one_second_grows(
  entries: [MapEntry<Seconds, Integer>],
  second: Seconds,
  now: Integer,
  added: Int,
  value: fn(Seconds) -> Int,
) {
  require now.value()
    == added + (if map_get(entries, second) is some(was) { was.value() } else { 0 })
  claim map_with_entry(entries, second, now).sum(entry => entry.value.value() * value(entry.key))
    == entries.sum(entry => entry.value.value() * value(entry.key)) + added * value(second)

  map_sum_with(entries, second, now, entry => entry.value.value() * value(entry.key))
}

// How long the journeys take that end in these seconds, if they all begin at `start`. None of the
// seconds may be before that.
pub fn Spread.since(self, start: Seconds) -> Spread {
  claim every timing: Timing {
    sum_of_lengths(result.ways, timing) == @sum_of(timing.from(start))
  }

  var shifted = Map<Seconds, Integer>()
  for at in 0..@ways.size {
    invariant total(shifted) == @ways.entry_list()[..at].sum(entry => entry.value.value())
    invariant every timing: Timing {
      sum_of_lengths(shifted, timing) == sum_over(@ways.entry_list()[..at], timing.from(start))
    }

    add_ways(edit shifted, @ways.key_at(at) - start, @ways.value_at(at))
  }

  Spread { ways: shifted, out_of: @out_of }
}

// The same chances, with the smallest `out_of` that keeps all the ways whole.
pub fn Spread.reduced(self) -> Spread {
  var common = big.Nat.zero()
  for _, ways in @ways { common = common.gcd(ways.magnitude) }

  factor = common.to_integer()
  var smaller = Map<Seconds, Integer>()
  for at in 0..@ways.size {
    invariant total(smaller) * factor.value()
      == @ways.entry_list()[..at].sum(entry => entry.value.value())

    add_ways(edit smaller, @ways.key_at(at), divide_evenly(@ways.value_at(at), factor))
  }

  Spread { ways: smaller, out_of: divide_evenly(@out_of, factor) }
}

fn divide_evenly(ways: Integer, factor: Integer) -> Integer {
  require factor.sign() > 0
  claim result.value() * factor.value() == ways.value()

  division = ways.div_rem_floor(factor) else panic("a common factor isn't 0")
  if not division.remainder.is_zero() { panic("a common factor goes evenly") }
  take division.quotient
}

// A Spread that's still being added up, and so may be empty. It gathers a timetable's departures,
// or the lengths of several buses' journeys.
pub type Pool { pub readonly ways: Map<Seconds, Integer>, pub readonly out_of: Integer }
  claim total(@ways) == @out_of.value() and all_possible(@ways)

pub fn Pool.new() -> Pool { Pool { ways: Map(), out_of: Integer.from_int(0) } }

pub fn Pool.add_second(edit self, second: Seconds, ways: Integer) {
  require ways.sign() > 0

  claim every steps: List<Step>, equipped: List<Name>, measure: Measure {
    onward(@ways.entry_list(), steps, equipped, measure)
      == onward((old @ways).entry_list(), steps, equipped, measure)
        + ways.value() * tally(steps, equipped, second, measure)
  }

  claim every steps: List<Step>, equipped: List<Name>, timing: Timing {
    onward_time(@ways.entry_list(), steps, equipped, timing)
      == onward_time((old @ways).entry_list(), steps, equipped, timing)
        + ways.value() * tally(steps, equipped, second, timing.from(second))
  }

  add_ways(edit @ways, second, ways)
  @out_of = @out_of.add(ways)
}

// Each of the spread's ways counts `weight` times.
pub fn Pool.add(edit self, spread: Spread, weight: Integer) {
  require weight.sign() > 0

  claim @out_of.value() == old @out_of.value() + weight.value() * spread.out_of.value()
  claim every steps: List<Step>, equipped: List<Name>, measure: Measure {
    onward(@ways.entry_list(), steps, equipped, measure)
      == onward((old @ways).entry_list(), steps, equipped, measure)
        + weight.value() * onward(spread.ways.entry_list(), steps, equipped, measure)
  }

  for at in 0..spread.ways.size {
    invariant total(@ways)
      == total(old @ways)
        + weight.value() * spread.ways.entry_list()[..at].sum(entry => entry.value.value())
    invariant every steps: List<Step>, equipped: List<Name>, measure: Measure {
      onward(@ways.entry_list(), steps, equipped, measure)
        == onward((old @ways).entry_list(), steps, equipped, measure)
          + weight.value() * onward(spread.ways.entry_list()[..at], steps, equipped, measure)
    }

    add_ways(edit @ways, spread.ways.key_at(at), spread.ways.value_at(at).mul(weight))
  }

  @out_of = @out_of.add(spread.out_of.mul(weight))
}

pub fn Pool.finish(take self) -> Spread {
  require @out_of.sign() > 0
  claim identical(result.ways, old @ways) and result.out_of == old @out_of

  Spread { ways: take @ways, out_of: take @out_of }
}

pub spec fn Spread.has_mean(self, measure: Measure, mean: Fraction) -> Bool {
  mean.numerator.value() == @sum_of(measure) and mean.denominator.value() == @out_of.value()
}

pub fn Spread.mean(self, measure: fn(Seconds) -> Int) -> Fraction {
  claim result.numerator.value()
    == @ways.entry_list().sum(entry => entry.value.value() * measure(entry.key))
  claim result.denominator == @out_of

  var sum = Integer.from_int(0)
  for second, ways in @ways { sum = sum.add(ways.mul_int(measure(second))) }
  Fraction(sum, @out_of)
}

pub fn Spread.chance(self, happens: fn(Seconds) -> Bool) -> Fraction {
  @mean(second => if happens(second) { 1 } else { 0 })
}

// The seconds that can happen, earliest first.
pub fn Spread.seconds(self) -> List<Seconds> {
  claim every second in result { @ways.has(second) }
  claim every second, _ in @ways { result.has(second) }
  claim every later in 0..result.size {
    every earlier in 0..later { result[earlier] < result[later] }
  }

  @ways.keys().sorted()
}

// Whether this second and those before it have at least this chance between them.
pub spec fn Spread.has_share_by(self, second: Int, percent: Int) -> Bool {
  100 * @sum_of(:ends_by(second)) >= percent * @out_of.value()
}

// Whether this is the first second that can happen for which that's so.
pub spec fn Spread.is_percentile(self, second: Int, percent: Int) -> Bool {
  (any possible, _ in @ways { possible == second })
    and @has_share_by(second, percent)
    and every earlier, _ in @ways {
      if earlier < second { not @has_share_by(earlier, percent) }
    }
}

// The first second that, with those before it, has at least this chance. For 0, it's the earliest
// that can happen.
pub fn Spread.percentile(self, percent: Int) -> Seconds {
  require 0 <= percent <= 100

  claim @is_percentile(result, percent)

  // No second is earlier than the earliest, or later than the latest.
  claim if percent == 0 {
    every second, _ in @ways { result <= second }
  }

  claim if percent == 100 {
    every second, _ in @ways { second <= result }
  }

  seconds = @seconds()
  needed = @out_of.mul_int(percent)
  var so_far = Integer.from_int(0)
  for at, second in seconds {
    invariant so_far.value() == if at == 0 { 0 } else { @sum_of(:ends_by(seconds[at - 1])) }
    invariant every earlier in 0..at { not @has_share_by(seconds[earlier], percent) }
    invariant at == 0 or percent > 0

    proof next_second(self, if at == 0 { -1 } else { seconds[at - 1] }, second)
    proof none_later(self, second)
    so_far = so_far.add(@ways[second])
    if so_far.mul_int(100).compare(needed) >= 0 { return second }
  }

  panic("the chances total one")
}

// From one possible second to the next, the ways so far grow by just that second's.
proof fn next_second(spread: Spread, previous: Int, second: Seconds) {
  require previous < second, spread.ways.has(second)
  require every other, _ in spread.ways { other <= previous or second <= other }
  claim spread.sum_of(:ends_by(second))
    == spread.sum_of(:ends_by(previous)) + spread.ways[second].value()
  claim spread.sum_of(:ends_by(-1)) == 0
}

// Once the chances so far total one, no later second is possible.
proof fn none_later(spread: Spread, second: Seconds) {
  claim if spread.has_share_by(second, 100) {
    every other, _ in spread.ways { other <= second }
  }
}
