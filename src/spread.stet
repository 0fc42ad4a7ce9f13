// The exact chance that the bus is at one point of the route in each second.
import big { Integer }
import ./corridor { Delay, Step }
import ./fraction { Fraction }
import ./signal { Name, Seconds }

// The chance of a second is its `ways` divided by `out_of`. These are big integers, since `out_of`
// is the product of the total odds of all the stops so far. The seconds are in no special order.
pub type Spread { pub readonly ways: Map<Seconds, Integer>, pub readonly out_of: Integer }
  // The chances total exactly one.
  claim @out_of.value() > 0 and total(@ways) == @out_of.value()

  // Only the seconds that can happen are listed.
  claim all_possible(@ways)

pub spec fn total(ways: Map<Seconds, Integer>) -> Int {
  ways.entry_list().sum(entry => entry.value.value())
}

pub spec fn all_possible(ways: Map<Seconds, Integer>) -> Bool {
  every _, count in ways { count.value() > 0 }
}

pub fn Spread.certain(second: Seconds) -> Spread {
  var ways = Map<Seconds, Integer>()
  ways[second] = Integer.from_int(1)
  Spread { ways, out_of: Integer.from_int(1) }
}

// When the bus finishes `step`, if this is when it begins it.
pub fn Spread.after(self, step: Step, equipped: [Name]) -> Spread {
  var next = Map<Seconds, Integer>()
  for at in 0..@ways.size {
    invariant all_possible(next)
    invariant total(next)
      == @ways.entry_list()[..at].sum(entry => entry.value.value()) * step.exact_total_odds()

    second = @ways.key_at(at)
    scatter(edit next, second, @ways.value_at(at), step.delays(second, equipped))
  }

  Spread { ways: next, out_of: @out_of.mul(step.total_odds()) }
}

// Adds to `next` each second that a bus can reach from `second`, where it can be in `ways` ways.
fn scatter(edit next: Map<Seconds, Integer>, second: Seconds, ways: Integer, delays: [Delay]) {
  proved require ways.value() > 0 and all_possible(next)
  claim all_possible(next)
  claim total(next) == total(old next) + ways.value() * delays.sum(delay => delay.odds)

  for at, delay in delays {
    invariant all_possible(next)
    invariant total(next) == total(old next) + ways.value() * delays[..at].sum(each => each.odds)

    if delay.odds == 0 { continue }
    edit reached = next.get_or_insert(second + delay.seconds, Integer.from_int(0))
    reached = reached.add(ways.mul_int(delay.odds))
  }
}

pub fn Spread.mean(self, measure: fn(Seconds) -> Int) -> Fraction {
  var sum = Integer.from_int(0)
  for second, ways in @ways { sum = sum.add(ways.mul_int(measure(second))) }
  Fraction(sum, @out_of)
}

pub fn Spread.chance(self, happens: fn(Seconds) -> Bool) -> Fraction {
  @mean(second => if happens(second) { 1 } else { 0 })
}

// The seconds that can happen, earliest first.
pub fn Spread.seconds(self) -> List<Seconds> { @ways.keys().sorted() }

// The first second by which the bus has arrived with at least this chance. For 0, it's the earliest
// that can happen.
pub fn Spread.percentile(self, percent: Int) -> Seconds {
  require 0 <= percent <= 100

  needed = @out_of.mul_int(percent)
  var so_far = Integer.from_int(0)
  for second in @seconds() {
    so_far = so_far.add(@ways[second])
    if so_far.mul_int(100).compare(needed) >= 0 { return second }
  }

  panic("the chances total one")
}
