// When the buses leave, and how many of the riders each one carries.
import big { Integer }
import json { Json }
import ./signal { Name, PositiveSeconds, Seconds }

pub const max_departures = 100_000

pub type Riders = Int where it >= 1
pub type Timetable = List<Period> where it.size > 0, "needs at least one period"

// Buses leave at `first`, and every `interval` seconds after it, up to and including `last`.
pub data Period {
  name: Name,
  first: Seconds,
  last: Seconds,
  interval: PositiveSeconds = 1,
  riders: Riders,  // shared equally among the departures
}
  where first <= last, "has a last that's before its first",
    (last - first) / interval < max_departures, "has more than 100,000 departures"

pub Period is Json { interval as "every" }

pub fn Period.departure_count(self) -> Size { (@last - @first) / @interval + 1 }

pub fn Period.departures(self) -> List<Seconds> {
  claim result == @exact_departures() and result.size == @departure_count()

  List.filled_by(@departure_count(), index => @first + index * @interval)
}

pub fn Period.latest_departure(self) -> Seconds {
  claim result == @exact_departures().last()

  @last - (@last - @first) % @interval
}

// A departure that's in two periods counts twice.
pub fn departure_count(periods: [Period]) -> Int { periods.sum(period => period.departure_count()) }

pub fn rider_count(periods: [Period]) -> Integer {
  var total = Integer.from_int(0)
  for period in periods { total = total.add_int(period.riders) }
  total
}

pub spec fn Period.exact_departures(self) -> [Int] {
  range_list(0, (@last - @first) / @interval + 1).map(index => @first + index * @interval)
}

// The riders on each of the period's departures, times a factor that all the periods share.
pub spec fn Period.weight_in(self, periods: [Period]) -> Int {
  exact_parts(periods) / @departure_count() * @riders
}

pub spec fn exact_parts(periods: [Period]) -> Int {
  claim result > 0

  period = periods.last() else return 1
  parts = exact_parts(periods[..periods.size - 1])
  if parts % period.departure_count() == 0 { parts } else { parts * period.departure_count() }
}

// How much each departure counts, for each period. A bus may carry a fraction of a rider, so these
// are its riders times a factor that makes them all whole.
pub fn weights(periods: [Period]) -> List<Integer> {
  claim result.size == periods.size
  claim every at, weight in result { weight.value() == periods[at].weight_in(periods) }

  parts = parts_per_rider(periods)
  periods.map(
    period => divide_floored(parts, period.departure_count()).quotient.mul_int(period.riders)
  )
}

// A multiple of each period's number of departures. It doesn't grow when a number repeats, so it
// stays small even if there are thousands of periods.
fn parts_per_rider(periods: [Period]) -> Integer {
  claim result.value() == exact_parts(periods)

  var parts = Integer.from_int(1)
  for period in periods {
    count = period.departure_count()
    if not divide_floored(parts, count).remainder.is_zero() { parts = parts.mul_int(count) }
  }

  parts
}

fn divide_floored(parts: Integer, count: Size) -> big.Division {
  claim if parts.value() > 0 and count > 0 {
    result.quotient.value() == parts.value() / count
      and result.remainder.value() == parts.value() % count
  }

  parts.div_rem_floor(Integer.from_int(count)) else panic("a period has a departure")
}

// A period has one bus in each second from `first` to `last` that's a whole number of intervals
// after `first`, and no others.
pub proof fn leaves_on_schedule(period: Period, second: Int) {
  spec departures = period.exact_departures()

  claim departures.has(second)
    == (period.first <= second <= period.last and (second - period.first) % period.interval == 0)
  claim every at in 1..departures.size { departures[at - 1] < departures[at] }
  claim departures.size == period.departure_count()

  index = (second - period.first) / period.interval
  prove if period.first <= second <= period.last
      and (second - period.first) % period.interval == 0 {
    departures[index] == second
  }
}

// A period's departures add up to exactly its riders, on the scale that all periods share. So no
// rider is lost to rounding, and no departure is left out.
pub proof fn no_rider_is_lost(periods: [Period], at: Int) {
  require 0 <= at < periods.size

  spec period = periods[at]
  claim period.weight_in(periods) * period.departure_count() == period.riders * exact_parts(periods)
  claim period.weight_in(periods) > 0

  parts_divide(periods, at)
}

proof fn parts_divide(periods: [Period], at: Int) {
  require 0 <= at < periods.size
  claim exact_parts(periods) % periods[at].departure_count() == 0
  decreases periods.size

  before = periods[..periods.size - 1]
  if at < before.size { parts_divide(before, at) }
}
